// Types the example in README.md into the real program, just as it's shown there.
import server/scenarios { wait }
import ./keyboard { down, left, right, up }
import ./machine { on_a_machine, shown_after, start }

const readme: Str = embed "../README.md"

// What's between each pair of fences.
fn code_blocks() -> List<Text> {
  var blocks = List<Text>(), is_inside = false
  for piece in readme.split_text("```\n") {
    if is_inside { blocks.push(piece) }
    is_inside = not is_inside
  }

  blocks
}

// Reads a line such as "Enter  once" or "→  28 times".
fn keys_in(line: Str) -> Text {
  (name, count) = match line.words().list() {
    [key, "once"] => (key, 1)
    [key, number, "times"] => (key, number.to_int() else panic("it isn't a count"))
    else => panic("it isn't a line of keys")
  }

  sent = match name {
    "Enter" => "\r"
    "↑" => up
    "↓" => down
    "→" => right
    "←" => left
    else => panic("the example has a new key")
  }

  sent.repeat(count)
}

fn trimmed_lines(screen: Str) -> List<Text> { screen.lines().map(line => Text(line.trim_end())) }

test "the example in README.md does what it says" with scenarios {
  [keys_out, halfway, keys_home, result] = code_blocks() else panic("the example has changed shape")
  on_a_machine(() => {
    game = start()
    for line in keys_out.lines() { game.type_text(keys_in(line)) }
    wait(1s)
    expect trimmed_lines(shown_after(game.terminal_output().bytes)) == trimmed_lines(halfway)

    for line in keys_home.lines() { game.type_text(keys_in(line)) }
    wait(1s)
    expect trimmed_lines(shown_after(game.terminal_output().bytes))[19] == result.trim()
  })
}
