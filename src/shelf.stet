// Draws whole pots, for the shelf in the list of orders and in the verdict.
import colors { ColorSupport }
import extra/tui { Frame }
import ./grid { Column, Spot, columns }
import ./orders { Order, Target }
import ./palette
import ./pot { Pot, Radius }
import ./side_view { paint }

pub fn sketch(order: Order, support: ColorSupport) -> Frame {
  target = Target { order, turn: 0 }
  uncut(target, spot => target.radius(spot), spot => target.mark(spot), is_glazed: true, support)
}

pub fn portrait(pot: Pot, order: Order, is_glazed: Bool, support: ColorSupport) -> Frame {
  uncut(
    order.target(pot, start: 0),
    spot => if pot.has_clay(spot) { pot.at(spot).radius } else { none },
    spot => pot.relief(spot),
    is_glazed,
    support,
  )
}

// The columns at the left and right edges of a pot on the shelf. Its boldest mark is on the right,
// where the edge shows it even without colors. The left isn't quite opposite, since a flute on both
// edges would look like a round pot.
fn edges(target: Target, relief_at: fn(Spot) -> Int?) -> (Column, Column) {
  marks = target.order.marks()
  boldest = marks.max_by(mark => {
    in_column = marks.filter(other => other.offset == mark.offset)
    in_column.sum(other => other.relief * (relief_at(other.spot(target.turn)) else 0))
  }) else return (0, columns / 2)

  right = boldest.spot(target.turn).column
  (grid.around(right - 7), right)
}

// A whole pot, with the marks on its face in relief.
fn uncut(
  target: Target,
  radius_at: fn(Spot) -> Radius?,
  relief_at: fn(Spot) -> Int?,
  is_glazed: Bool,
  support: ColorSupport,
) -> Frame {
  (left, right) = edges(target, relief_at)
  paint((ring, offset) => {
    edge = if offset < 0 { left } else { right }
    radius = radius_at(Spot { ring, column: edge }) else return :backdrop(:usual)
    if offset.abs() > radius { return :backdrop(:usual) }

    // A character of two shades would lose the one that's its background, and leave a slit.
    if support is :plain | :no_color { return :solid(:usual) }

    // Each half of the face has four columns.
    from_edge = 4 * (radius - offset.abs()) / radius
    spot = Spot { ring, column: grid.around(edge - offset.sign() * from_edge) }
    relief = if target.mark(spot) is none { 0 } else { relief_at(spot) else 0 }

    // It's lit from the left. A glaze leaves the foot bare.
    light = 115 - (offset * 45 / radius + 18).abs() + 10 * relief.clamp(-4, 4)
    if not is_glazed { return :solid(palette.clay(0, light)) }
    :solid(if ring == 0 { palette.clay(70, light) } else { palette.glaze(light) })
  })
}
