// Draws the pot from the side. A character is two units of radius wide.
import colors { ColorSupport }
import extra/tui { Color, Frame, Style }
import ./grid { Column, Ring, Spot, columns, rings }
import ./orders { Order, Target }
import ./palette
import ./pot { Cell, Pot, Radius, max_radius }
import ./studio { Studio }

// There's room for her to stand outside the widest wall.
const axis = max_radius / 2 + 1
pub const width = 2 * axis

// Half of a character. Only a solid one shows on a terminal that has no colors.
type Pixel = solid(Color) | backdrop(Color)

fn Pixel.color(self) -> Color {
  match self {
    :solid(color) | :backdrop(color) => color
  }
}

// `pixel_at` takes a distance from the axis, which is negative on the left and is never 0.
fn paint(pixel_at: fn(Ring, Int) -> Pixel) -> Frame {
  var frame = Frame.new((width, rings))
  for ring in 0..rings {
    for column in 0..width {
      offset = 2 * (column - axis) + (if column < axis { 0 } else { 1 })
      (left, right) = (pixel_at(ring, offset), pixel_at(ring, offset + 1))
      (glyph, style) = if column < axis {
        character(left, "▌", right, "▐")
      } else {
        character(right, "▐", left, "▌")
      }

      frame.put(column, rings - 1 - ring, glyph, style)
    }
  }

  frame
}

// If both halves are solid, the character is the outer one, so the edge shows without colors too.
fn character(outer: Pixel, outer_glyph: Str, inner: Pixel, inner_glyph: Str) -> (Str, Style) {
  match (outer, inner) {
    (:solid(color), _) if outer == inner => ("█", Style { color, background: color })
    (:solid(color), _) => (outer_glyph, Style { color, background: inner.color() })
    (_, :solid(color)) => (inner_glyph, Style { color, background: outer.color() })
    else => (" ", Style { background: outer.color() })
  }
}

// The right wall is cut where she stands. The left is cut wherever the wheel has turned to, so it
// wobbles if the pot is out of round.
pub fn cross_section(work: Studio, target: Target, support: ColorSupport) -> Frame {
  right = work.her_column()
  left = grid.around(work.wheel.nearest_column() + columns / 2)
  var frame = paint((ring, offset) => {
    spot = Spot { ring, column: if offset < 0 { left } else { right } }
    section_pixel(work.pot.at(spot), target.radius(spot), offset.abs(), support)
  })

  if work.place is :wall(feet, side) {
    cell = work.pot.at(feet)
    reach = if side is :outside { cell.radius.ceil_div(2) } else { inner_radius(cell) / 2 - 1 }
    frame.put(axis + reach, rings - 1 - feet.ring, palette.sprite_glyph, palette.sprite)
  }

  frame
}

// Walls are drawn thinner than they are, so that there's always room for her inside.
fn inner_radius(cell: Cell) -> Int { max(cell.radius - cell.thickness.ceil_div(2), 2) }

fn section_pixel(cell: Cell, wanted: Radius?, distance: Int, support: ColorSupport) -> Pixel {
  if wanted is some(radius) and distance == radius {
    is_met = cell.thickness > 0 and cell.radius == radius
    return :solid(if is_met { palette.green } else { palette.chalk })
  }

  if cell.thickness == 0 or distance > cell.radius { return :backdrop(:usual) }
  if distance > inner_radius(cell) {
    :solid(palette.clay(cell.wetness))
  } else {
    :backdrop(palette.hollow(support))
  }
}

pub fn sketch(order: Order, has_colors: Bool) -> Frame {
  target = Target { order, turn: 0 }
  uncut(target, spot => target.radius(spot), spot => target.mark(spot), is_glazed: true, has_colors)
}

pub fn portrait(pot: Pot, order: Order, is_glazed: Bool, has_colors: Bool) -> Frame {
  uncut(
    order.target(pot, start: 0),
    spot => if pot.has_clay(spot) { pot.at(spot).radius } else { none },
    spot => pot.relief(spot),
    is_glazed,
    has_colors,
  )
}

// The columns at the left and right edges of a pot on the shelf. Its boldest mark is on the right,
// where the edge shows it even without colors. The left isn't quite opposite, since a flute on both
// edges would look like a round pot.
fn edges(target: Target, relief_at: fn(Spot) -> Int?) -> (Column, Column) {
  marks = target.order.marks()
  boldest = marks.max_by(mark => {
    in_column = marks.filter(other => other.offset == mark.offset)
    in_column.sum(other => other.relief * (relief_at(other.spot(target.turn)) else 0))
  }) else return (0, columns / 2)

  right = boldest.spot(target.turn).column
  (grid.around(right - 7), right)
}

// A whole pot, with the marks on its face in relief.
fn uncut(
  target: Target,
  radius_at: fn(Spot) -> Radius?,
  relief_at: fn(Spot) -> Int?,
  is_glazed: Bool,
  has_colors: Bool,
) -> Frame {
  (left, right) = edges(target, relief_at)
  paint((ring, offset) => {
    edge = if offset < 0 { left } else { right }
    radius = radius_at(Spot { ring, column: edge }) else return :backdrop(:usual)
    if offset.abs() > radius { return :backdrop(:usual) }

    // A character of two shades would lose the one that's its background, and leave a slit.
    if not has_colors { return :solid(:usual) }

    // Each half of the face has four columns.
    from_edge = 4 * (radius - offset.abs()) / radius
    spot = Spot { ring, column: grid.around(edge - offset.sign() * from_edge) }
    relief = if target.mark(spot) is none { 0 } else { relief_at(spot) else 0 }

    // It's lit from the left. A glaze leaves the foot bare.
    light = 115 - (offset * 45 / radius + 18).abs() + 10 * relief.clamp(-4, 4)
    if not is_glazed { return :solid(palette.clay(0, light)) }
    :solid(if ring == 0 { palette.clay(70, light) } else { palette.glaze(light) })
  })
}
