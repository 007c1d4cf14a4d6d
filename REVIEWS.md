# Reviews

## 2027-01-09, second review, at 937a11f
Two bugs, both only on a slow disk, and one gap for the owner to decide. All of it was seen in the built program, on a terminal. The code hasn't changed since the review below, so its bug and its questions stand.

To slow the disk, start the game like this, and wait for the list. Each save then takes 4 seconds.

    strace -D -f -qq -o /dev/null -e inject=fsync:delay_enter=2000000 tmp/main

### Bug 1: on a slow disk, a closed terminal or SIGTERM loses a win
- **Input.** With an empty folder, on First Crab, glide 14 east, 3 south, 3 north and 10 west, and quit. Start again on the slow disk, open the reef, and glide west twice within a second: "Home and fed! ★★★ New best!" Close the terminal straight away, or send SIGTERM. Start again.
- **Right answer.** The list shows three stars and 32. Rule 12 in NOTES.md and README.md both say that "Quitting, Ctrl-C, SIGTERM and a closed terminal lose nothing". README.md makes an exception for a slow disk only for a kill. Ctrl-C at the same moment does keep the win.
- **What it did.** The list shows no stars, and a hunt at turn 31. The game never showed "Not saved", and with the terminal closed the player gets no warning at all.
- **One stall is enough.** With `delay_enter=8000000:when=1`, only the first save of the run stalls, for 8 seconds. Both turns are then lost. After SIGTERM, standard error has "stopped: the grace period after a signal ran out" and "cleanup failed: …", but not the game's "your latest progress wasn't saved", which NOTES.md calls for.
- With saves of 3 seconds or less, two quick turns weren't lost.

### Bug 2: the question on quitting says that saved progress "will be lost"
- **Input.** Win on the slow disk as above, press `q` `q`, and wait 20 seconds.
- **Right answer.** Once the save is written there's nothing to lose, by NOTES.md, so the game shouldn't go on saying that there is.
- **What it did.** It asked after 5 seconds, as it should. At 20 seconds it still said "Your latest progress couldn't be saved, and will be lost: the disk is too slow." A copy of the folder taken then had the three stars. Nothing is lost.

### For the owner to decide
- **Should a held Enter carry on from a win into another reef's preview?** On Along the Stripe, play 20 turns, undo them all, aim south and go to the list. Win First Crab, and hold the winning Enter for ten repeats. It passes the result and the list, opens Along the Stripe, and makes the move that was left there. `u` takes that back, but the 20 turns to redo are gone for good. Each step follows NOTES.md, which keeps any preview that wouldn't get her caught.

### Tried, with no bug found
- About 28,000 keys, singly and in bursts, on all eight reefs, against a model of the rules and keys that was written in Python. It compared the views, crabs, her marks, the forecast and the hunters' lines, and the list's rows across wins and new starts.
- Every place and shape that she can reach on each reef, in that model. She's cut off from the den in just five, all on The Last Rock, and each meets the game's test for being wedged in.
- A full disk, a quota, a read-only disk, and errors in writing, syncing, renaming, locking and setting a damaged save aside. A kill at each step of a save, and while a key is held. Four copies started at once on a new folder.
- A save with a win and a hunt on every reef, written by the program as it was before redoing.
- `bg`, `kill %1`, SIGTSTP, SIGSTOP, starting in the background, and a resize or a second copy while suspended.
- Ten settings of TERM, a window with no size, keypad and function keys, and folders with `..`, a newline or bytes that aren't UTF-8 in their names.

### Noticed
- If the disk hangs, so does `y` at the question on quitting. With a stall of 40 seconds, the game took 45 to end, and Ctrl-C didn't hurry it. The progress was saved.
- While the terminal takes no output, SIGTERM hadn't ended the game after 10 seconds. Its progress was already saved.
- Keypad 5 without Num Lock (`ESC [ E`) doesn't close a question, so a `y` after it still forgets the reef. Shift with an arrow doesn't close the help. A Backspace that's sent as Ctrl-H doesn't undo.

## 2027-01-09, at 17ade79
One small bug, and one gap for the owner to decide. All of it was seen in the built program, on a terminal.

### Bug: a held Enter gets her caught on the way back from Ctrl-Z
- **Input.** Start the game from bash, with an empty folder. On Along the Stripe, take the suggested patches and glide east six times, south once and north once. Aim south: it says "Enter would get her caught!" Press Ctrl-Z, type `fg`, and hold Enter.
- **Right answer.** She's still hunting, at turn 8. Rule 8 in NOTES.md is "A held key never gets her caught", and NOTES.md drops such a preview elsewhere "since Enter also leads back from those". With `?` or `q` in place of Ctrl-Z and `fg`, the same held Enter does leave her at turn 8.
- **What it did.** The Enter that ran `fg` repeated into the game and made the move: "Caught!", at turn 9. `u` takes it back, so nothing is lost.

### For the owner to decide
- **Should quitting check that the save is still there?** Win First Crab. While the game is still open, cut `save` short, delete it or delete its folder. Press `q` `q`. The game exits with 0 and no warning, and the next start has no stars on any reef. Yet the game still had them: with one `u` between cutting the save short and quitting, they come back. This follows NOTES.md, which compares with "what was last saved", and someone who deletes a save may want it gone. But README.md says that quitting loses nothing.
- The open question in NOTES.md stands. A held `U` stops at a strike, and Enter redoes it, as described there.

### Tried, with no bug found
- About 4,500 random actions on reefs chosen at random: moves with typed numbers and `c`, undo, redo, restart, the list, and stopping and starting the program. After each undo, redo or return, the board was compared with the one first seen there. Each turn's marks and hunters' lines were compared with its preview's. Twelve strikes were redone.
- Ending by `q`, Ctrl-C, SIGINT, SIGTERM, SIGHUP, SIGQUIT, SIGKILL and a closed terminal, even while suspended. A second copy, and piping the game into itself.
- A save that's empty, cut short, a folder, a pipe, over the size limit for files, or replaced during play. A folder that's reached through a link, or has an odd name. An empty or relative `XDG_STATE_HOME`, and no `HOME`. A `save` that's itself a link is never written, and the game says "Not saved: access is denied."
- Pasted text, Alt and control keys, Esc with a key right behind it, NO_COLOR, and windows from 1 by 1 to 300 by 100.
- 5,000 and 20,000 turns. The game starts in under 20 ms, and an undo takes 3 to 6 ms.

### Noticed
- Holding `U` to the end of a won hunt leaves "Nothing to redo." in place of the result and its stars, until another key is pressed. The ticket asks for that message.
- Backspace undoes, on purpose, but the help doesn't say so.
