# Wearing the Last Rock

A stealth puzzle for the terminal. Sneak an octopus out of her den, cover every crab, and get home.

Her body is six patches, which carry their colors with them, and she can repaint only two in a turn. So moving along a stripe is free, and crossing it leaves her glaringly wrong. There are eight reefs. Each has three stars: for getting home, for never being noticed and for making par.

    stet build
    tmp/main

It needs a UTF-8 terminal of at least 80 by 24. With fewer than 256 colors, or with NO_COLOR set, it draws the ground by texture alone.

## Playing
A move's key previews it: the board shows where she and the hunters will be, with `!!` on each patch that will stand out, and `*` on up to two that it suggests repainting. It also says if the move eats a crab or gets her home. Press the same key again, or Enter, to go.

She has a thin magenta rim and a domed head, and only her eyes and outer corners are solid. Each patch has the fill and the texture of the color that it wears, and all but her head have a number.

| Key | What it does |
|-|-|
| arrows | Glide: all of her moves one cell. |
| `w` `a` `s` `d` | Squeeze: her head moves, and the rest follows it in a line. |
| `e` | Spread into a block beside her head. `e` again tries another way, and Enter goes. |
| space | Rest, and only repaint. |
| `1` to `6` | Drop the suggested `*`s, and put one on that patch alone. 1 is her head. After that the `*`s are your own: a number adds or removes one, and a third replaces the oldest. Aiming another move brings back the suggestion. |
| `c` | Try another color on the patch that has the newest `*`, or on her head if none has one. Suggested `*`s stay, and become your own. |
| Esc, `u`, `r` | Drop the preview, undo, restart. Backspace also undoes. |
| `U` | Redo the turn or restart that was last undone, with the same repainting. Hold it to run forward. It stops at a turn that got her caught and previews it, and Enter redoes that one. Each reef keeps its own turns to redo, until a new turn or restart there drops them. |
| `?`, `q` | Help, and back to the list of reefs, where `q` quits. If there's progress that isn't saved, it asks first, and only `y` quits. If the disk is just slow, the question says so, and changes once the progress is saved. |
| `x` | On the list, forget the selected reef's best, hunt, undo and redo for good. It asks first, and only `y` forgets. |

The list, the help, a question and Ctrl-Z each drop a preview that would get her caught or drop turns to redo, so that a held Enter can't make it on the way back.

A hunter's sign marks the cells in its view. It strikes when its suspicion reaches 6. Its line below the board ends with the patches in its view, whether they match or not: `[124]` is 1, 2 and 4. On the board, the ground that's under a hunter shows beside its letter.

| Hunter | Gains 1 suspicion for |
|-|-|
| ● wrasse | each patch of the wrong hue |
| ◐ shark | each patch that's pale on dark, or dark on pale |
| ◇ moray | each outer side of a wrong patch where the ground has no edge |

## What's kept
The game saves by itself, in `$XDG_STATE_HOME/lastrock`, or else in `~/.local/state/lastrock`. It keeps each reef's best and its hunt, with all that can be undone or redone, but no preview. It starts on the list, at the reef that was played last.

A reef's best is its win with the most stars, and among those the fewest turns. The list shows its stars and turns, and the turn of a hunt that's under way. A win names the stars that it missed, and says if it's a new best.

Quitting and Ctrl-C wait for the last save, however long it takes. After a closed terminal, SIGTERM or any other signal that it can catch, the game waits for up to a minute, and ends as soon as it has saved. If it ends with progress that isn't saved, it says so on standard error. A kill loses only what was still being written, which is under a second of play unless the disk takes over half a second for a save.

| Trouble | What happens |
|-|-|
| The save is damaged | It's kept in the folder as `damaged-1`, `damaged-2` and so on. The game starts afresh, and the list says so. |
| The save is deleted or damaged during play | The game writes it again when it ends, if not before, and keeps a damaged one as above. If it can't, the progress counts as unsaved, so `q` asks. |
| Another good save is put in its place | It's left alone, and the progress counts as unsaved. |
| Saving fails | The hunt says "Not saved", and the list says why. The game tries again at each change and on quitting. |
| The save can't be read | The game starts afresh, the list says so, and that save isn't written over. Mend the cause, and start again to use it. |
| A copy is already running | The second says so on standard error, and exits with 1. |

## What's proved
These hold on any reef, and not just the eight.

- **Her body.** She always covers six different cells, joined side to side, and never lies on rock. A glide and a squeeze take each patch where it should go, and a spread fills the block beside her head. The rules allow a move just when she fits and the hunt isn't over. That aiming never refuses such a move is only tested.
- **Her skin.** At most two patches change color in a turn, and the others keep theirs.
- **Views.** A hunter sees just the cell below it and the wedge ahead, out to its range, apart from rock and what's behind rock. Its list of patches has exactly those in that view, in rising order.
- **Suspicion.** A hunter gains exactly what the table above says for the patches in its view, and loses 1 on a turn when that's nothing. It strikes at 6. It takes one step of its round on each turn, unless it has just noticed something.
- **Stripes.** If she matches the ground, a glide that keeps every patch on its own color needs no repainting, and nobody notices it. One that takes every patch onto another color leaves at least four wrong, however she repaints.
- **The preview** is exactly what its move would do, and a patch stands out in it just when it gives some hunter suspicion.
- **Making a move.** A new turn is played just when you confirm its preview: with Enter, or by aiming the same move again if that won't get her caught. Dropping a preview plays nothing.
- **A held Enter.** A move that would get her caught, or drop turns to redo, is never left waiting behind the list, the help or a question, or by suspending. Each of those keeps any other preview. That Ctrl-Z and a signal that stops the game count as suspending is only tested.
- **Undoing** brings back the hunt as it was before the last turn or restart.
- **Redoing.** A redo brings back just the hunt that the last undo left, by the same move and repainting, and undo then takes back just that. It never leads anywhere that she hasn't been. One that would get her caught is only previewed, and Enter then redoes it. A new turn or restart drops all that could be redone. Aiming, dropping a preview, and opening the list, the help, a question or a reef drop none of it.
- **A hunt's result.** No command leaves a notice, such as "Nothing to redo.", on a hunt that's over.
- **Typed numbers.** While the `*`s are the game's suggestion, a number replaces them with one on its own patch, in the color of the ground there. Two different numbers repaint just those two patches. Once the `*`s are your own, a number adds or removes one, and a third replaces the oldest.
- **Quitting.** The game quits without asking just when every reef's best, hunt and turns to redo are the same as in the save that it takes to be on the disk, and no other save is under way. That it looks at the disk first is only tested. Asking and going back change nothing, apart from dropping a preview as above.
- **Crabs and home.** A turn removes just the crabs that she covers. She's home when none are left, she covers the den and nobody has struck.
- **Progress.** No command in a hunt makes a best worse or changes another reef, and nor does opening the list, the help or a question. A hunt that's under way is kept when it's left and opened again.
- **Best results.** A win has three stars, less one for being noticed and one for going over par. It becomes the best, and is marked as new, just when it's the first, has more stars, or has as many in fewer turns.
- **Forgetting.** The game offers to forget a reef just when it has a best, or anything to undo or redo. Forgetting leaves that reef with none of those, and changes no other.
- **Coming back.** An undamaged save brings back each reef's best, hunt, undo and redo exactly, so long as the reefs and the rules haven't changed. The game then starts on the list, at the reef of the last turn, undo, redo or restart.
- **Damage.** A save with any one byte changed is refused.
- **The palette.** No two grounds have the same fill or the same texture, and no two kinds of hunter have the same sign.

## Where the proofs stop
- They cover actions, such as confirming, undoing and quitting, but not the keyboard or the screen. That a key, even Enter, leads to its action on the right hunt is only tested, and so is all drawing.
- They cover what's in a save. When it's written, and what happens to it on the disk, is only tested. It's proved only that the game locks the folder and reads the old save before writing, and doesn't write after failing to set a damaged one aside.
- They begin with a reef's data. Reading a map or a round from its text is only tested, and so is each color's hue and shade.
- A disk that hangs just as a save is being renamed into place freezes the game. A signal still ends it after 65 seconds, but standard error then says only that its time ran out.
- The game isn't proved never to crash or hang.

## What's only tested
- That each key does what the table above says, however quickly it follows another, and that the others do nothing.
- That the screen shows the previewed turn: each cell of the board with its fill, the hunters and their views, the forecast, the row of patches, and each hunter's meter and list of patches. It's read back on every turn of each reef's route, on the way to a strike, and under random keys. The shape of her rim and the menu's chart have only a few examples.
- That in each of her 284 shapes, at least 36 of her 48 characters have their patch's fill, and some are reversed so that she shows without color. That's counted on open sand, with no marks or hunters.
- That a hunter's cell shows its ground, and that the longest hunters' lines fit at 80 by 24.
- That no key makes a move in a window that's too small, or while the help or a question is open.
- That `q` follows the rule for quitting, so that no run of `q` and Enter ends a game whose progress couldn't be saved. That the question says whether the save is slow, written or has failed, and changes by itself. That a question outlasts a resize, that only `y` agrees to it, and that Ctrl-C and SIGTERM don't wait for it.
- That no keys but `x` and then `y` forget a reef.
- That after quitting, Ctrl-C, a signal or the end of the input, progress is on the disk or the game says that it isn't, even if the disk is slow, full or hung. That it's there a second after a change. That a kill, a power cut or a failure during a save leaves the old save or the new. The minute's limit for a terminal that closes without a signal was only tried by hand.
- Each row of the table of trouble, and that a save that's cut short or isn't the game's is refused. That a save from before there was redoing still opens.
- That the built program starts within a second with 5,000 turns to undo or to redo. The time that a key then takes was only measured by hand, at about 2 ms.
- What a preview says of crabs and home, the result's line, and the list's rows and messages.
- That every reef can be won unseen within its par, by playing a recorded route.
- That each ground's fill looks like its hue and shade.
- The suggested patches, the color that `c` gives, which patch goes where in a spread, the order of spreads and colors, being wedged in, the menu and the terminal's handling.

## What's checked as the program starts
It stops if a map or a round has an unknown letter, if a round is empty or doesn't end where it began, or if she doesn't fit at a den.
