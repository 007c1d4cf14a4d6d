// How things look on a terminal. Hue and shade also show in the texture, so that the game can be
// played without color.
import extra/tui { Run, Style }
import ./color { Color }
import ./senses { Kind }

pub const rock = Style { color: :numbered(238), background: :numbered(234) }

table fill(color: Color) -> u8 {
  :pale_sand  => 223
  :dark_sand  => 94
  :pale_weed  => 151
  :dark_weed  => 22
  :pale_coral => 218
  :dark_coral => 89
}

// A neighbor of the fill, so that the texture stays in the background.
table grain(color: Color) -> u8 {
  :pale_sand  => 180
  :dark_sand  => 136
  :pale_weed  => 108
  :dark_weed  => 28
  :pale_coral => 175
  :dark_coral => 132
}

pub table texture(color: Color) -> Str {
  :pale_sand  => "."
  :dark_sand  => ":"
  :pale_weed  => "'"
  :dark_weed  => "\""
  :pale_coral => "-"
  :dark_coral => "+"
}

pub fn ground(color: Color) -> Style {
  Style { color: :numbered(grain(color)), background: :numbered(fill(color)) }
}

// Text that has to be easy to read on this color.
pub fn ink(color: Color) -> Style {
  Style {
    ..ground(color),
    color: :numbered(if color.shade is :pale { 16 } else { 231 }),
    bold: true,
  }
}

// Her eyes and her outer corners. Nothing else on the board is reversed, so she's easy to find
// without color too.
pub const highlight = Style {
  color: :numbered(201),
  background: :numbered(16),
  bold: true,
  reverse: true,
}

// The rest of her outline, against the color that the patch wears.
pub fn rim(color: Color) -> Style { Style { ..ink(color), color: highlight.color } }

pub fn swatch(color: Color) -> Run { Run { text: " {texture(color)} ", style: ink(color) } }

pub const alarm = Style { color: :numbered(231), background: :numbered(196), bold: true }
pub const crab = Style { color: :numbered(16), background: :numbered(208), bold: true }
pub const den = Style { color: :numbered(230), background: :numbered(16), bold: true }
pub const banner = Style { reverse: true, bold: true }
pub const muted = Style { dim: true }
pub const strong = Style { bold: true }
pub const warning = Style { color: :red, bold: true }
pub const success = Style { color: :green, bold: true }

// The mark that a hunter leaves on each cell in its view, and which is also its eye.
pub table sign(kind: Kind) -> Str {
  :wrasse => "●"
  :shark  => "◐"
  :moray  => "◇"
}

table hunter_fill(kind: Kind) -> u8 {
  :wrasse => 21
  :shark  => 61
  :moray  => 30
}

pub fn hunter(kind: Kind) -> Style {
  Style { color: :numbered(231), background: :numbered(hunter_fill(kind)), bold: true }
}

// Marks a view. It's softer than `ink`, so that she stays the boldest thing on the reef.
pub fn watched(color: Color) -> Style {
  Style { ..ground(color), color: :numbered(if color.shade is :pale { 25 } else { 117 }) }
}

// The player can tell any two grounds apart, with color or without it.
pub proof fn grounds_look_different(a: Color, b: Color) {
  require a != b

  claim ground(a).background != ground(b).background
  claim texture(a) != texture(b)
}

// A color has one fill wherever it's drawn, so a patch looks like the ground just when it matches.
// Nothing else on the board has that fill, and what's written on it can be read.
pub proof fn a_fill_means_one_color(color: Color, kind: Kind) {
  spec background = ground(color).background

  claim every style in [
    ground(color),
    ink(color),
    rim(color),
    watched(color),
    swatch(color).style,
  ] {
    style.background == background and style.color != background
  }

  claim every style in [rock, alarm, crab, den, hunter(kind)] { style.background != background }
  claim highlight.reverse and highlight.color != background
}

pub proof fn hunters_look_different(a: Kind, b: Kind) {
  require a != b

  claim sign(a) != sign(b) and hunter(a).background != hunter(b).background
}
