# Wearing the Last Rock

A stealth puzzle for the terminal. Sneak an octopus out of her den, cover every crab, and get home.

Her body is six patches, which carry their colors with them, and she can repaint only two in a turn. So moving along a stripe is free, and crossing it leaves her glaringly wrong. There are eight reefs. Each has three stars: for getting home, for never being noticed and for making par.

    stet build
    tmp/main

It needs a UTF-8 terminal of at least 80 by 24. With fewer than 256 colors, or with NO_COLOR set, it draws the ground by texture alone. It saves nothing.

## Playing
A move's key previews it: the board shows where she and the hunters will be, with `!!` on each patch that will stand out. Press the same key again, or Enter, to go.

| Key | What it does |
|-|-|
| arrows | Glide: all of her moves one cell. |
| `w` `a` `s` `d` | Squeeze: her head moves, and the rest follows it in a line. |
| `e` | Spread into a block beside her head. `e` again tries another way, and Enter goes. |
| space | Rest, and only repaint. |
| `1` to `6` | Choose which patches to repaint, in place of the two that are suggested. 1 is her head. |
| `c` | Try another color on the patch that was chosen last. |
| Esc, `u`, `r` | Drop the preview, undo, restart. |
| `?`, `q` | Help, and back to the list of reefs, where `q` quits. |

A hunter's sign marks the cells in its view. It strikes when its suspicion reaches 6.

| Hunter | Gains 1 suspicion for |
|-|-|
| ● wrasse | each patch of the wrong hue |
| ◐ shark | each patch that's pale on dark, or dark on pale |
| ◇ moray | each outer side of a wrong patch where the ground has no edge |

## What's proved
- She always covers six different cells, joined side to side, and never lies on rock.
- At most two patches change color in a turn, and the others keep theirs.
- A hunter's suspicion rises only if a patch in its view differs from the ground: in hue for a wrasse, in brightness for a shark, and in any way for a moray. A wrasse or a shark gains exactly 1 for each such patch.
- The preview holds exactly what its move would do, and apart from undoing and restarting, no command changes the hunt to anything but the preview.

## What's only tested
- Which cells are in a view, a moray's count of sides and the hunters' rounds, against a slow model.
- That the screen marks just the patches that then stand out, under random keys.
- That moving along stripes leaves her right, and crossing them leaves her wrong.
- That every reef can be won unseen within its par, by playing a recorded route.
- Reading a map, where each move takes her, the suggested patches, crabs, stars, undo, the menu and the terminal's handling.

The reefs' maps and rounds are checked as the program starts. It isn't proved free of panics.
