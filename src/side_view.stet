// Paints a picture of a pot from the side. A character is two units of radius wide.
import extra/tui { Color, Frame, Style }
import ./grid { Ring, rings }
import ./pot { max_radius }

// There's room for her to stand outside the widest wall.
pub const axis = max_radius / 2 + 1
pub const width = 2 * axis

// Half of a character. Only a solid one shows on a terminal that has no colors.
pub type Pixel = solid(Color) | backdrop(Color)

fn Pixel.color(self) -> Color {
  match self {
    :solid(color) | :backdrop(color) => color
  }
}

// `pixel_at` takes a distance from the axis, which is negative on the left and is never 0.
pub fn paint(pixel_at: fn(Ring, Int) -> Pixel) -> Frame {
  var frame = Frame.new((width, rings))
  for ring in 0..rings {
    for column in 0..width {
      offset = 2 * (column - axis) + (if column < axis { 0 } else { 1 })
      (left, right) = (pixel_at(ring, offset), pixel_at(ring, offset + 1))
      (glyph, style) = if column < axis {
        character(left, "▌", right, "▐")
      } else {
        character(right, "▐", left, "▌")
      }

      frame.put(column, rings - 1 - ring, glyph, style)
    }
  }

  frame
}

// If both halves are solid, the character is the outer one, so the edge shows without colors too.
fn character(outer: Pixel, outer_glyph: Str, inner: Pixel, inner_glyph: Str) -> (Str, Style) {
  match (outer, inner) {
    (:solid(color), _) if outer == inner => ("█", Style { color, background: color })
    (:solid(color), _) => (outer_glyph, Style { color, background: inner.color() })
    (_, :solid(color)) => (inner_glyph, Style { color, background: outer.color() })
    else => (" ", Style { background: outer.color() })
  }
}
