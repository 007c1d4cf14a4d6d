# Reviews

## 2027-01-09, at 17ade79
One small bug, and one gap for the owner to decide. All of it was seen in the built program, on a terminal.

### Bug: a held Enter gets her caught on the way back from Ctrl-Z
- **Input.** Start the game from bash, with an empty folder. On Along the Stripe, take the suggested patches and glide east six times, south once and north once. Aim south: it says "Enter would get her caught!" Press Ctrl-Z, type `fg`, and hold Enter.
- **Right answer.** She's still hunting, at turn 8. Rule 8 in NOTES.md is "A held key never gets her caught", and NOTES.md drops such a preview elsewhere "since Enter also leads back from those". With `?` or `q` in place of Ctrl-Z and `fg`, the same held Enter does leave her at turn 8.
- **What it did.** The Enter that ran `fg` repeated into the game and made the move: "Caught!", at turn 9. `u` takes it back, so nothing is lost.

### For the owner to decide
- **Should quitting check that the save is still there?** Win First Crab. While the game is still open, cut `save` short, delete it or delete its folder. Press `q` `q`. The game exits with 0 and no warning, and the next start has no stars on any reef. Yet the game still had them: with one `u` between cutting the save short and quitting, they come back. This follows NOTES.md, which compares with "what was last saved", and someone who deletes a save may want it gone. But README.md says that quitting loses nothing.
- The open question in NOTES.md stands. A held `U` stops at a strike, and Enter redoes it, as described there.

### Tried, with no bug found
- About 4,500 random actions on reefs chosen at random: moves with typed numbers and `c`, undo, redo, restart, the list, and stopping and starting the program. After each undo, redo or return, the board was compared with the one first seen there. Each turn's marks and hunters' lines were compared with its preview's. Twelve strikes were redone.
- Ending by `q`, Ctrl-C, SIGINT, SIGTERM, SIGHUP, SIGQUIT, SIGKILL and a closed terminal, even while suspended. A second copy, and piping the game into itself.
- A save that's empty, cut short, a folder, a pipe, over the size limit for files, or replaced during play. A folder that's reached through a link, or has an odd name. An empty or relative `XDG_STATE_HOME`, and no `HOME`. A `save` that's itself a link is never written, and the game says "Not saved: access is denied."
- Pasted text, Alt and control keys, Esc with a key right behind it, NO_COLOR, and windows from 1 by 1 to 300 by 100.
- 5,000 and 20,000 turns. The game starts in under 20 ms, and an undo takes 3 to 6 ms.

### Noticed
- Holding `U` to the end of a won hunt leaves "Nothing to redo." in place of the result and its stars, until another key is pressed. The ticket asks for that message.
- Backspace undoes, on purpose, but the help doesn't say so.
