# Notes

## Open questions about the spec
- **What is a "broken outline"?** Here it's an outer side of a wrong patch where the seabed is one color on both sides, so that she draws a line that shouldn't be there. A wrong patch among speckles draws few such lines, and one on plain sand draws many.
- **Should progress be kept?** The spec doesn't ask for it, so the program touches no files, and every reef is open from the start.
- **Should quitting ask first?** It doesn't. But `q` is next to `w` and `a`, which are pressed twice to move, and `q` twice in a hunt quits and loses every star. So does one `q` if the window has become too small. It could ask whenever there's something to lose.
- **Should a number ever take a suggested patch off?** It does, as it would one that the player chose. So with 1 and 2 suggested, typing `1` `3` repaints 2 and 3. The other way is that typed numbers always replace the suggestion, and dropping a suggested patch takes two presses.
- **May she and the hunters hide what's under them?** They do. Both cover a cell's view signs, and a hunter covers its ground too, so the color under one that never moves shows only when she previews a move onto it. The preview's `!!` is still exact. Showing it all would take larger cells, and so a larger window.

## Rules that must always hold
1. **She stays whole.** The octopus always covers six different cells, joined side to side, and never lies on rock.
2. **Only two patches change color in a turn.** The others carry their old color to wherever they land.
3. **Hunters are fair.** A hunter's suspicion rises only for mismatches that its kind can perceive and that lie in its view.
4. **The preview never lies.** The patches that it marks are exactly those that stand out once the move is made, and no move is made without one.
5. **Along a stripe is cheap, and across it is glaring.**
6. **Every reef can be won,** within its par and without being noticed.

## Other rules
- In a turn, she moves and repaints, then the hunters move, and then they look.
- A view is the cell below the hunter and a right-angled wedge ahead, out to that hunter's range. Rock blocks it.
- A view's signs show on every cell in it, even the den, except where she or a hunter is drawn over them.
- A hunter that noticed something holds its place and its gaze on the next turn. On a turn when it notices nothing, its suspicion falls by 1.
- Hunters swim above her, so they never block her, and sharing a cell with one does no harm.
- Any patch can eat a crab or reach the den. Crabs don't move, and the den doesn't hide her.
- A strike counts even on the turn in which she gets home.
- A move that would get her caught can be made only with Enter, so that a held key can't do it. Opening the menu or the help drops its preview, since Enter also leads back from those. Any other preview is kept.
- Keys count the same however quickly they come. So Alt with a letter is Esc and then that letter, since a terminal sends them alike.
- Aiming another move brings back the suggested patches. Of two that are suggested, the lower number counts as the older.
- She can squeeze into a dead end that she can't leave. The game says so, and undo frees her.
- Undo is unlimited and costs no stars, and a restart can be undone too.
- Leaving a reef keeps its hunt until the program ends. One that's over starts afresh when it's opened again, and undo brings it back. A reef shows the most stars of any one hunt.
- In a window smaller than 80 by 24, no move can be made, since its preview might be cut off. Only q works there, and it quits.
