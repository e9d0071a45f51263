// Draws the pot's surface, unrolled. It slides to the right as the wheel turns, and carries her
// along.
import colors { ColorSupport }
import extra/tui { Frame, Style }
import ./grid { Column, Spot, columns, rings }
import ./labels { sign_of_miss }
import ./orders { Target }
import ./palette
import ./pot { Pot, strain_limit }
import ./studio { Studio }
import ./wheel { angle_per_column }

const cell_width = 2
pub const width = columns * cell_width

pub const arc_glyph = "═"

pub fn draw(work: Studio, target: Target, support: ColorSupport) -> Frame {
  var frame = Frame.new((width, rings))
  turned = left_edge(work, 0)
  for ring in 0..rings {
    for along in 0..width {
      spot = Spot { ring, column: along / cell_width }
      (glyph, style) = look(work, target, spot, is_left_half: along % cell_width == 0, support)
      frame.put((along + turned) % width, rings - 1 - ring, glyph, style)
    }
  }

  frame
}

// Where a column's first character is, now that the wheel has turned.
pub fn left_edge(work: Studio, column: Column) -> Int {
  (column * cell_width + work.wheel.angle * cell_width / angle_per_column) % width
}

// She takes up only half of her cell, so even the shortest arc shows beside her.
fn look(
  work: Studio,
  target: Target,
  spot: Spot,
  is_left_half: Bool,
  support: ColorSupport,
) -> (Str, Style) {
  // Nothing else is ever drawn in place of the arc, and nothing else looks like it.
  claim (result.0 == arc_glyph or result.0 == palette.sprite_glyph)
    == (work.next_arc() is some(arc) and arc.covers(spot))

  if work.next_arc() is some(arc) and arc.covers(spot) {
    if spot == arc.center and is_left_half { return (palette.sprite_glyph, palette.sprite) }
    if not work.pot.at(spot).is_soft() { return (arc_glyph, palette.ink(palette.gold)) }
    return (arc_glyph, Style { color: palette.soot, background: palette.gold })
  }

  clay_look(work.pot, target, spot, is_left_half, support)
}

const digits: [Str; 9] = ["1", "2", "3", "4", "5", "6", "7", "8", "9"]

fn clay_look(
  pot: Pot,
  target: Target,
  spot: Spot,
  is_left_half: Bool,
  support: ColorSupport,
) -> (Str, Style) {
  relief = pot.relief(spot) else return (" ", palette.plain)
  if pot.strain(spot) > strain_limit { return ("!", palette.alarm) }
  if target.miss(pot, spot) is some(miss) and miss != 0 {
    glyph = if is_left_half { sign_of_miss(miss) } else { digits[min(miss.abs(), 9) - 1] }
    return (glyph, palette.unmade_mark)
  }

  // Without some flecks, a round pot wouldn't seem to turn.
  is_flecked = is_left_half and (spot.column * 3 + spot.ring * spot.ring) % 7 == 0
  wetness = pot.at(spot).wetness
  glyph: Str = match relief.sign() {
    -1 => if is_left_half { "(" } else { ")" }
    1 => if is_left_half { "/" } else { "\\" }
    else => if is_flecked { "~" } else { "─" }
  }

  light = 100 + 10 * relief.clamp(-3, 3)
  color = if glyph == "─" { palette.clay(wetness, 88) } else { palette.crease(wetness, support) }
  (glyph, Style { color, background: palette.clay(wetness, light) })
}
