# Notes

## Open questions
None.

## Rules that must always hold
1. **She stays whole.** The octopus always covers six different cells, joined side to side, and never lies on rock.
2. **Only two patches change color in a turn.** The others carry their old color to wherever they land.
3. **Hunters are fair.** A hunter's suspicion rises only for mismatches that its kind can perceive and that lie in its view.
4. **The preview never lies.** The patches that it marks are exactly those that stand out once the move is made, and no move is made without one.
5. **Along a stripe is cheap, and across it is glaring.**
6. **Every reef can be won,** within its par and without being noticed.
7. **Typed numbers are obeyed.** After two different numbers are typed over a suggestion, just those two patches are repainted.
8. **A hunter's line lists exactly the patches in its view,** whether they match or not.
9. **A held key never gets her caught, and an Enter that's held on the way back to a hunt never costs turns to redo.** So only Enter makes a move that would get her caught. The list, the help, a question, Ctrl-Z and a signal that stops the game each drop a preview that would do either harm, and keep any other.
10. **Redoing only retraces what was undone.** It leads only to a position that was really reached on that reef, and undo then takes back just that turn or restart.
11. **A hunt comes back exactly as it was left.** The same keys, undo and redo included, then play it just as if the game had never quit. What the next start finds was really reached, however the game was stopped, even while saving.
12. **Progress is never lost by accident or in silence.**
    - Quitting and Ctrl-C lose nothing that can be saved. A closed terminal or a signal that can be caught loses nothing that can be saved within a minute. A kill loses at most the last second.
    - While there's progress that couldn't be saved, no run of `q` and Enter ends the game. The question on quitting never goes on saying that saved progress will be lost.
    - Short of a kill, the game ends either with the progress on the disk or by saying that it isn't saved. The owner accepts one limit: if the disk hangs in the rename of a save, a signal ends the game without its own message.
13. **No keys but `x` and then `y` ever make a best result worse.**
14. **A damaged save is never played or lost,** and one that couldn't be read or set aside is never written over.
15. **Only one copy of the game writes to a folder,** and it touches nothing outside that folder.

## Other rules
- In a turn, she moves and repaints, then the hunters move, and then they look.
- A broken outline is an outer side of a wrong patch where the seabed is one color on both sides, so that she draws a line that shouldn't be there. A wrong patch among speckles draws few such lines, and one on plain sand draws many.
- A view is the cell below the hunter and a right-angled wedge ahead, out to that hunter's range. Rock blocks it.
- A view's signs show on every cell in it, even the den, except where she or a hunter is drawn over them.
- A hunter's line has its letter, sign, name, sense, meter and gain, and then the patches in its view, in rising order. During a preview, it's for the previewed turn. Nothing in it is cut off at 80 by 24.
- A hunter's cell shows its letter, which way it faces, and some of its ground by both fill and texture. She or a crab covers the letter and the ground, and the den has no ground to show.
- A hunter that noticed something holds its place and its gaze on the next turn. On a turn when it notices nothing, its suspicion falls by 1.
- Hunters swim above her, so they never block her, and sharing a cell with one does no harm.
- Any patch can eat a crab or reach the den. Crabs don't move, and the den doesn't hide her.
- A strike counts even on the turn in which she gets home.
- Keys count the same however quickly they come. So Alt with a letter is Esc and then that letter, since a terminal sends them alike.
- While the `*`s are the game's suggestion, a number drops them all and puts one on that patch alone, in the color of the ground that it lands on, even if it was suggested. `c` keeps them, and recolors the newest. After either key they're the player's own.
- Aiming another move or another spread brings back the suggestion, as does `e` when there's only one way to spread. A visit to the menu, the help or the question doesn't. Of two patches that are suggested, the lower number counts as the older.
- She can squeeze into a dead end that she can't leave. The game says so, and undo frees her.
- Undo is unlimited and costs no stars, and a restart can be undone too.
- A redone turn had its preview when it was first made, so it gets no other unless it ends in a strike. That preview's `*`s are the player's own, and changing them makes it a new turn.
- With nothing to redo, `U` says so during a hunt, and changes nothing on the screen once the hunt is over.
- A turn or restart that's made by hand is new, and drops what could be redone, even if it's the same as the one that was undone. `r` at turn 0 restarts nothing, so it drops nothing.
- Leaving a reef keeps its hunt. One that's over starts afresh when it's opened again, and undo brings it back. If its restart had been undone, opening it redoes that, so the turns after it can still be redone.
- Two lots of progress are never merged. If a save that couldn't be read becomes readable during play, or another is put in the folder, even an older one of its own, the game leaves it alone, and says "Not saved" for the rest of the run.
- "New best" stays until the next undo or restart, or until she leaves the reef.
- A preview that gets her caught says nothing of a crab or of home.
- A patch's texture shows even under a hunter.
- In any shape, at least three quarters of her characters have the fill that their patch wears, unless a mark or a hunter covers them. She's easy to find, with or without color.
- Every reef is open from the start.
- The game starts at the reef of the last turn, undo, redo or restart. Opening a hunt that's over counts, since that restarts it. A key that changes nothing doesn't, and nor does forgetting.
- A reef has something to forget if it has a best, or anything to undo or redo. A preview alone doesn't count.
- With 5,000 turns to undo or redo, keys feel instant, and the game starts within a second.
- A save that has gone is put back at the next change, at q on the list, at Ctrl-Z and when the game ends. A game with no best and nothing to undo or redo puts nothing back.
- If progress still isn't saved when the game ends, it says so on standard error, and its exit status stays the same. q and Ctrl-Z wait up to 5 seconds for a slow disk, and q then asks.
- A signal that can be caught, and that would end a program, ends the game by that signal once it has saved or given up. Its minute counts from the first signal, and another doesn't shorten it.
- In a window smaller than 80 by 24, no move can be made, since its preview might be cut off. Only q works there, as it does on the list of reefs.
- There's something to lose when a reef's best, its hunt or what it has to redo differs from the save on the disk, even by having been forgotten, or while a save is under way. A save that can't be read counts as gone. Then q asks before it quits, and says why. Otherwise it quits at once.
- The question on quitting says that progress isn't saved yet while any save is under way, even one that follows a failure. It changes by itself when that ends, to "now saved" or to the reason for failing, and stays up. Only y and Ctrl-Z try again while it's up.
- A question, about quitting or forgetting, stays up when the window is resized. Only a small y agrees. Any other key closes it and does nothing else, apart from Ctrl-C, Ctrl-Z and Ctrl-L, which still end, suspend and redraw the program. Signals end it without asking.
