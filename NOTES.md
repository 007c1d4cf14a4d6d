# Notes

## Open questions
None.

## Rules that must always hold
1. **She stays whole.** The octopus always covers six different cells, joined side to side, and never lies on rock.
2. **Only two patches change color in a turn.** The others carry their old color to wherever they land.
3. **Hunters are fair.** A hunter's suspicion rises only for mismatches that its kind can perceive and that lie in its view.
4. **The preview never lies.** The patches that it marks are exactly those that stand out once the move is made, and no move is made without one. A redone turn had its preview when it was first made.
5. **Along a stripe is cheap, and across it is glaring.**
6. **Every reef can be won,** within its par and without being noticed.
7. **Typed numbers are obeyed.** After two different numbers are typed over a suggestion, just those two patches are repainted.
8. **A hunter's line lists exactly the patches in its view,** whether they match or not.
9. **A held key never gets her caught, and an Enter that's held on the way back to a hunt never costs turns to redo.** So only Enter makes a move that would get her caught. The list, the help, a question, Ctrl-Z and a signal that stops the game each drop a preview that would do either harm, and keep any other.
10. **Redoing only retraces what was undone.** It leads only to a position that was really reached on that reef, and undo then takes back just that turn or restart.
11. **A hunt comes back exactly as it was left.** The same keys, undo and redo included, then play it just as if the game had never quit. What the next start finds was really reached, however the game was stopped, even while saving.
12. **Progress is never lost by accident or in silence.**
    - Quitting and Ctrl-C lose nothing that can be saved. A closed terminal or a signal that can be caught loses nothing that can be saved within a minute. A kill loses at most the last second.
    - While there's progress that couldn't be saved, no run of `q` and Enter ends the game. The question on quitting never goes on saying that saved progress will be lost.
    - Short of a kill, the game ends either with the progress on the disk or by saying that it isn't saved. The owner accepts one limit: if the disk hangs in the rename of a save, a signal ends the game without its own message.
13. **No keys but `x` and then `y` ever make a best result worse.**
14. **A damaged save is never played or lost,** and one that couldn't be read or set aside is never written over.
15. **Only one copy of the game writes to a folder,** and it touches nothing outside that folder.

## Other rules
These are the ones that neither SPEC.md nor README.md gives.

### The hunt
- In a turn, she moves and repaints, then the hunters move, and then they look. One that noticed something on the last turn holds its place and its gaze. A strike counts even on the turn in which she gets home.
- Hunters swim above her, so they never block her, and sharing a cell with one does no harm.
- Any patch can eat a crab or reach the den. Crabs don't move, and the den doesn't hide her.
- She can squeeze into a dead end that she can't leave. The game says so, and undo frees her.

### Keys
- Keys count the same however quickly they come. So Alt with a letter is Esc and then that letter.
- A number paints its patch in the color of the ground that it lands on. `c` keeps the suggested `*`s, of which the lower number counts as the older. After either key they're the player's own, until a move or a spread is aimed afresh.
- A redone turn repaints as it did before. In the preview of a redone strike, the `*`s are the player's own, and changing them makes it a new turn.
- A turn or restart that's made by hand is new, even if it's the same as the one that was undone. `r` at turn 0 restarts nothing, so it drops nothing.
- With nothing to redo, `U` says so, unless the hunt is over.
- Leaving a reef keeps its hunt. One that's over is restarted when it's opened again, by a redo if its restart had been undone.
- A reef has something to forget if it has a best, or anything to undo or redo.
- A question outlasts a resize. Any key but a small `y` closes it and does nothing else, apart from Ctrl-C, Ctrl-Z and Ctrl-L, which end, suspend and redraw the program. Signals end it without asking.
- In a window smaller than 80 by 24, only `q` works, as it does on the list.

### The screen
- A view's signs show on every cell in it, even the den, unless she or a hunter covers them. A hunter's cell shows its letter, which way it faces and some of its ground, though she or a crab covers the letter and the ground.
- In any shape, at least three quarters of her characters have their patch's fill, unless a mark or a hunter covers them. Each patch's texture always shows, and her rim makes her easy to find, with or without color.
- A hunter's line has its letter, sign, name, sense, meter and gain, and then the patches in its view in rising order, all for the previewed turn if there is one. Nothing in it is cut off at 80 by 24.
- A preview says if it eats a crab or gets her home, unless it gets her caught.
- A win names the stars that it missed, and says "New best" until the next undo or restart, or until she leaves the reef. The list shows each reef's best, and the turn of a hunt that's under way.
- With 5,000 turns to undo or redo, keys feel instant.

### The save
- The game starts on the list, at the reef of the last turn, undo, redo or restart. If the save is damaged or can't be read, it starts afresh and says so. With no terminal, it exits with 1 and leaves the save alone. A second copy says that one is running, and exits with 1.
- A save that has failed, gone or been damaged is written again at the next change, at `q` on the list, at Ctrl-Z and when the game ends. A game with no best and nothing to undo or redo puts nothing back.
- Two lots of progress are never merged. If a save that couldn't be read becomes readable during play, or another is put in the folder, even an older one of its own, the game leaves it alone and says "Not saved".
- Progress counts as unsaved while a save is under way, or while a reef's best, hunt or turns to redo differ from the save on the disk, even by having been forgotten. A save that can't be read counts as gone.
- The question on quitting says "isn't saved yet" while any save is under way. It then changes by itself, to "now saved" or to the reason for failing, and stays up. Only `y` and Ctrl-Z try again while it's up.
- Unsaved progress doesn't change the exit status. A signal that would end a program, and can be caught, ends the game by that signal as soon as it has saved or given up. Its minute counts from the first signal, and another doesn't shorten it.
