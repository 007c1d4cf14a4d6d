# Notes

## Open questions about the spec
- **What is a "broken outline"?** Here it's an outer side of a wrong patch where the seabed is one color on both sides, so that she draws a line that shouldn't be there. A wrong patch among speckles draws few such lines, and one on plain sand draws many.
- **Should progress be kept?** The spec doesn't ask for it, so the program touches no files, and every reef is open from the start.

## Rules that must always hold
1. **She stays whole.** The octopus always covers six different cells, joined side to side, and never lies on rock.
2. **Only two patches change color in a turn.** The others carry their old color to wherever they land.
3. **Hunters are fair.** A hunter's suspicion rises only for mismatches that its kind can perceive and that lie in its view.
4. **The preview never lies.** The patches that it marks are exactly those that stand out once the move is made, and no move is made without one.
5. **Along a stripe is cheap, and across it is glaring.**
6. **Every reef can be won,** within its par and without being noticed.
