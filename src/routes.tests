// Ways round the reefs.
import ./keyboard { down, left, right, up }

// For each reef, in order, a route that gets her home unseen with the suggested strokes.
//
// A letter is a turn: ^ > v < glide, w d s a squeeze, and a digit n is the spread that n presses of
// e aim.
pub const routes: List<Text> = [
  ">>>>d>d>8>>vv>>vaaw<aaa<a8^<<",
  ">>>>>>>>>5avssd4aaaww8<<<<",
  "dssdddddw>>ddds56waaasaaaaa3^<",
  ">ddsssdd>v>dd>4>dd>ww^w2waaaa<a<<<<5<<",
  ">>>>>>d>dd3>dddd5aa7<<<<<<<<<<<",
  ">>>ww>>ddddd4a>>vv>><aaa2ssa3<v<<w6<<^<",
  ">>>>dddd>>>d>6ssv153<v<<<aa3<<<aa<3^^",
  ">>dddd>d>>>>>>>2s1ss2avaa<<<4waaaaa<<<<sss^^^",
]

// Two more ways round First Crab. The long one is unseen and just makes par, and the short one is
// noticed.
pub const long_way = ">>>>>>>>>>>>>>vvv^^^<<<<<<<<<<<<"
pub const short_way = "4>>>>>>>>>>>>vvv5^<<<<<<<<<<<"

// The keys that a player would press for a route.
pub fn keys_for(route: Str) -> Text {
  route.char_list().map(letter => keys_to_aim(letter) + "\r").join("")
}

fn keys_to_aim(letter: Char) -> Text {
  if letter.to_digit(10) is some(presses) { return "e".repeat(presses) }
  match letter {
    '^' => up
    'v' => down
    '>' => right
    '<' => left
    else => "{letter}"
  }
}
