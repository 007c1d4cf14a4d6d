// A terminal's colors from 16 to 231 are a cube, with six levels each of red, green and blue.
fn levels_of(color: Color) -> (Int, Int, Int) {
  :numbered(number) = ground(color).background else panic("it isn't a numbered color")
  expect 16 <= number <= 231
  place = Int(number) - 16
  (place / 36, place / 6 % 6, place % 6)
}

test "a ground looks like the hue and the shade that hunters take it for" {
  color = each(Color.all)
  (red, green, blue) = levels_of(color)
  expect color.name == "{color.shade.name}_{color.hue.name}"
  expect match color.hue {
    :sand => red > green > blue
    :weed => green > red and green > blue
    :coral => red > blue > green
  }

  expect [red, green, blue].all(level => (level >= 3) == (color.shade is :pale))
}
