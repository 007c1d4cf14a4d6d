// How things look on a terminal. Hue and shade also show in the texture, so that the game can be
// played without color.
import extra/tui { Style }
import ./color { Color }

pub const rock = Style { color: :numbered(238), background: :numbered(234) }

table fill(color: Color) -> u8 {
  :pale_sand  => 223
  :dark_sand  => 94
  :pale_weed  => 151
  :dark_weed  => 22
  :pale_coral => 218
  :dark_coral => 89
}

// A neighbor of the fill, so that the texture stays in the background.
table grain(color: Color) -> u8 {
  :pale_sand  => 180
  :dark_sand  => 136
  :pale_weed  => 108
  :dark_weed  => 28
  :pale_coral => 175
  :dark_coral => 132
}

pub table texture(color: Color) -> Str {
  :pale_sand  => "."
  :dark_sand  => ":"
  :pale_weed  => "'"
  :dark_weed  => "\""
  :pale_coral => "-"
  :dark_coral => "="
}

pub fn ground(color: Color) -> Style {
  Style { color: :numbered(grain(color)), background: :numbered(fill(color)) }
}
