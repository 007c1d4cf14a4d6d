// The colors of the seabed, which are also all that the octopus can wear.

pub type Hue = sand | weed | coral
pub type Shade = pale | dark

// `letter` stands for the color in a map.
pub table Color | hue: Hue | shade: Shade | letter: Char {
  pale_sand     | :sand    | :pale        | '.'
  dark_sand     | :sand    | :dark        | ':'
  pale_weed     | :weed    | :pale        | 'w'
  dark_weed     | :weed    | :dark        | 'W'
  pale_coral    | :coral   | :pale        | 'c'
  dark_coral    | :coral   | :dark        | 'C'
}

pub fn Color.from_letter(letter: Char) -> Color? {
  for color in Color.all {
    if color.letter == letter { return color }
  }

  none
}
