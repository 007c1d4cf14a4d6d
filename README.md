# Wearing the Last Rock

This is a stealth puzzle for the terminal. You sneak an octopus out of her den, cover every crab, and get her home.

Her body is six patches, which carry their colors with them, and she can repaint only two in a turn. So moving along a stripe is free, and crossing it leaves her glaringly wrong. There are eight reefs, which you can play in any order. Each has three stars: for getting home, for never being noticed and for making par.

Build it and start it like this:

    stet build
    tmp/main

It needs a UTF-8 terminal of at least 80 by 24. With fewer than 256 colors, or with NO_COLOR set, it draws the ground by texture alone.

## Your first hunt
A move's key previews the move, and the same key again makes it. So each glide takes two presses. Start a new game, and press these keys to open First Crab, glide 14 cells east and aim south:

```
Enter  once
→      28 times
↓      once
```

```
First Crab                                  Crabs 0/1   Turn 14, par 32   Unseen
▓▒▓▓▓▒▓▓▓▒▓▓▓▒▓▓.   .   .   .   '   '   '   '   ▓▒▓▓▓▒▓▓▓▒▓▓▓▒▓▓▓▒▓▓▓▒▓▓▓▒▓▓▓▒▓▓
▓▓▓▒▓▓▓▒▓▓▓▒▓▓▓▒  .   .   .   .   '   '   '   ' ▓▓▓▒▓▓▓▒▓▓▓▒▓▓▓▒▓▓▓▒▓▓▓▒▓▓▓▒▓▓▓▒
▓▒▓▓▓▒▓▓.   .   .   .   .   .   '   '   '   '   '   .   .   ▓▒▓▓▓▒▓▓▓▒▓▓▓▒▓▓▓▒▓▓
▓▓▓▒▓▓▓▒  .   .   .   .   .   .   '   '   ' ≈≈'   '   .   . ▓▓▓▒▓▓▓▒▓▓▓▒▓▓▓▒▓▓▓▒
▓▒▓▓.   .   .   .   .   .   .   '   '   '   '   '   .   .   .   .   .   ▓▒▓▓▓▒▓▓
▓▓▓▒  .   .   .   .   .   .   .   '   '   ' ≈≈'   '   .   .   .   .   . ▓▓▓▒▓▓▓▒
.   .   .   ╭──╮.   .   .   .   '   '   '   '   '   .   .   .   .   .   .   ▓▒▓▓
  .   .   . home  .   .   .   .   '   '   ' ≈≈'   '   .   .   .   .   .   . ▓▓▓▒
.   .   .   .   .   .   .   .   '   '   '   '   '   .   .   (5.~~4.~▟◉◉▙.   .
  .   .   .   .   .   .   .   .   '   '   ' ≈≈'   '   .   . )       .)(.  .   .
▓▒▓▓.   .   .   .   .   .   .   '   '   '   '   '   .   .   (6.  3-  2-)-   -
▓▓▓▒  .   .   .   .   .   .   .   '   '   ' ≈≈'   '   .   . ╯≠≠╰╯)*╰╯)*╰  -   -
▓▒▓▓▓▒▓▓.   .   .   .   .   '   '   '   '   \●●/'   .   -   -   -   -   -   -
▓▓▓▒▓▓▓▒  .   .   .   .   .   '   '   '   '  A'   '   .   -   -   -   -   -   -
▓▒▓▓▓▒▓▓▓▒▓▓▓▒▓▓.   .   .   '   '   '   '●  '●  ▓▒▓▓▓▒▓▓-   -   -   -   -   -
▓▓▓▒▓▓▓▒▓▓▓▒▓▓▓▒  .   .   .   '   '   '   '   ' ▓▓▓▒▓▓▓▒  -   -   - V°°V  -   -
▓▒▓▓▓▒▓▓▓▒▓▓▓▒▓▓▓▒▓▓▓▒▓▓'   '   '   '●  '●  ▓▒▓▓▓▒▓▓▓▒▓▓▓▒▓▓-   -   -   -   ▓▒▓▓
▓▓▓▒▓▓▓▒▓▓▓▒▓▓▓▒▓▓▓▒▓▓▓▒  '   '   '   '   ' ▓▓▓▒▓▓▓▒▓▓▓▒▓▓▓▒  -   -   -   - ▓▓▓▒
 PREVIEW  Glide south: nothing stands out. Same key or Enter goes.
1  . = .     2* - = -     3* - = -      4  . = .     5  . = .     6  . ≠ -
A● wrasse color □□□□□□

←↑↓→ glide  wasd squeeze  e spread  spc rest  1-6 paint  u undo  q menu  ? help
```

She's on the right, with `◉◉` for her head and numbers on her other patches. The crab is `V°°V`, and the wrasse marked A has a `●` on each cell in its view. The game suggests repainting the patches with a `*`. A wrong patch has `≠≠`, or `!!` if a hunter will notice it. Now fetch the crab and go home:

```
↓      5 times
↑      6 times
←      24 times
```

The line below the reef then says:

```
Home and fed! ★★★ New best!
```

## Playing
| Key | What it does |
|-|-|
| arrows | She glides, so that all of her moves one cell. |
| `w` `a` `s` `d` | She squeezes. Her head moves, and the rest follows it in a line. |
| `e` | She spreads into a block beside her head. `e` again tries another way, and Enter goes. |
| space | She rests, and only repaints. |
| Enter, Esc | Enter makes the previewed move, and Esc drops it. |
| `1` to `6` | The first number replaces the suggested `*`s with one on that patch, where 1 is her head. Later numbers add or remove a `*`, and a third replaces the oldest. |
| `c` | This tries another color on the patch with the newest `*`, or on her head if none has one. |
| `u`, `r` | `u` or Backspace undoes, without limit and at no cost in stars. `r` restarts, which can be undone too. |
| `U` | This redoes what was last undone, until a new turn or restart on that reef. It only previews a turn that got her caught, which Enter then redoes. |
| `?`, `q` | `?` shows the help. `q` goes back to the list of reefs, where it quits. If progress isn't saved, it asks first, and only `y` quits. |
| `x` | On the list, this forgets a reef's best, hunt, undo and redo. It asks first, and only `y` forgets. |

A hunter sees the cell below it and a right-angled wedge ahead, as far as its range, unless rock is in the way. When it notices her, it stays to stare. Its suspicion falls by 1 on a turn when it notices nothing, and at 6 it strikes.

| Hunter | It gains 1 suspicion for |
|-|-|
| ● wrasse | each patch of the wrong hue |
| ◐ shark | each patch that's pale on dark, or dark on pale |
| ◇ moray | each outer side of a wrong patch where the ground has no edge |

## Saving
The game saves by itself, in `$XDG_STATE_HOME/lastrock`, or else in `~/.local/state/lastrock`. It keeps each reef's hunt, with all that can be undone or redone, but no preview. It also keeps each reef's best, which is the win with the most stars and then the fewest turns. If saving fails, the hunt says "Not saved" and the list says why. A damaged save is kept as `damaged-1`, `damaged-2` and so on, and the list says so.

The game waits for a slow disk within these limits:
- `q` and Ctrl-Z wait for up to 5 seconds. Then `q` asks whether to quit, and Ctrl-Z suspends the game.
- Ctrl-C, and `y` at that question, wait for as long as the save takes.
- After a closed terminal or a signal that it can catch, it waits for up to a minute.
- A kill loses only what was still being written. That's under a second of play, unless a save takes over half a second.

If the game ends with progress that isn't saved, it says so on standard error. There's one exception: a disk that hangs just as a save is renamed into place freezes the game. A signal still ends it after 65 seconds, but standard error then says only that its time ran out.

## What's proved
`stet prove` shows that these hold on any reef, and not just the eight.

- She always covers six different cells, joined side to side, and never lies on rock. At most two patches change color in a turn.
- Hunters see, gain suspicion and strike just as described above. The patches that are listed for a hunter are exactly those in its view.
- If she matches the ground, a glide along a stripe needs no repainting and goes unnoticed. One that takes every patch onto another color leaves at least four wrong.
- A preview is exactly what its move would do, and a new turn is played just when you confirm its preview. Two different numbers over a suggestion repaint just those two patches.
- Repeating a move or redoing a turn never gets her caught. A preview that would get her caught, or drop turns to redo, is never left behind the list, the help or a question, or by suspending.
- Undoing brings back the hunt as it was, and redoing only retraces what was undone.
- A win gets the stars that it has earned, and no command in a hunt makes a best worse. Forgetting a reef changes no other.
- An undamaged save brings back each reef's best, hunt, undo and redo exactly, so long as the reefs and the rules haven't changed. A save with any one byte changed is refused.
- Quitting asks first unless all progress is in the save that the game takes to be on the disk, and no other save is under way.

## What's only tested
The proofs cover actions such as confirming and undoing, and what's in a save. They leave out the keyboard, the screen, the disk and the reading of the reefs' maps, and they don't show that the game never crashes or hangs. `stet test --scripts` tests these:

- Each key or signal leads to its action, and the screen shows the right thing. That includes the example above.
- Short of a kill, the game ends with its progress on the disk or says that it isn't, even if the disk is slow, full or hung. A kill or a power cut leaves the old save or the new. The minute's limit for a terminal that closes without a signal was only tried by hand.
- Each color has the hue and shade that it looks like, and each of the eight reefs can be won unseen within its par.
- The suggested patches are the ones that hunters would notice least.
- The game starts within a second with 5,000 turns to undo or redo.

NOTES.md has the finer rules, and AGENTS.md is a guide to the code.
