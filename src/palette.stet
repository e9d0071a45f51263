// The game's colors. On a terminal that has none, characters still give the arc, shape and strain.
import colors { ColorSupport }
import extra/tui { Color, Style }
import ./pot { Wetness }

pub const gold: Color = :rgb(255, 205, 80)
pub const water: Color = :rgb(90, 170, 255)
pub const green: Color = :rgb(120, 210, 130)
pub const red: Color = :rgb(235, 70, 60)
pub const soot: Color = :rgb(48, 30, 24)
pub const chalk: Color = :rgb(165, 175, 215)
pub const wood: Color = :rgb(150, 135, 115)

pub const plain = Style {}
pub const faint = Style { dim: true }
pub const strong = Style { bold: true }
pub const alarm = Style { color: red, bold: true, reverse: true }

pub const unmade_mark = Style { color: soot, background: chalk, bold: true }

pub const sprite_glyph = "@"
pub const sprite = Style { color: soot, background: :rgb(170, 255, 235), bold: true }

pub fn ink(color: Color) -> Style { Style { color } }

// Clay is dark red when it's wet, and pales as it dries. `light` is a percentage.
pub fn clay(wetness: Wetness, light: Int = 100) -> Color {
  :rgb(
    channel(222 - wetness * 6 / 10, light),
    channel(196 - wetness * 12 / 10, light),
    channel(168 - wetness * 12 / 10, light),
  )
}

fn channel(level: Int, light: Int) -> u8 { u8((level * light / 100).clamp(0, 255)) }

// The ink of a dent, a bump or a fleck. Among 16 colors, the nearest to any dark brown is the
// clay's own red.
pub fn crease(wetness: Wetness, support: ColorSupport) -> Color {
  if support is :ansi16 { :black } else { clay(wetness, 50) }
}

// The inside of the pot. With 16 colors, soot too would be red.
pub fn hollow(support: ColorSupport) -> Color {
  if support is :ansi16 { :black } else { soot }
}

// These are numbered colors, since a blended sea green turns blotchy on a 256-color terminal.
pub table glaze(light: Int) -> Color {
  0..=66    => :numbered(23)
  67..=84   => :numbered(30)
  85..=100  => :numbered(37)
  101..=110 => :numbered(73)
  else      => :numbered(116)
}
