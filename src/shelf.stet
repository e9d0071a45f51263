// Draws whole pots, for the shelf in the list of orders and in the verdict.
import colors { ColorSupport }
import extra/tui { Color, Frame }
import ./grid { Column, Ring, Spot, columns, rings }
import ./orders { Order, Target }
import ./palette
import ./pot { Pot, Radius }
import ./side_view { paint }

// A pot on the shelf. If `her_pot` is none, it's the one that the order describes.
type Exhibit { target: Target, her_pot: read Pot?, is_glazed: Bool }

pub fn sketch(order: Order, support: ColorSupport) -> Frame {
  Exhibit { target: Target { order, turn: 0 }, her_pot: none, is_glazed: true }.draw(support)
}

pub fn portrait(pot: Pot, order: Order, is_glazed: Bool, support: ColorSupport) -> Frame {
  Exhibit { target: order.target(pot, start: 0), her_pot: pot, is_glazed }.draw(support)
}

const columns_per_half_face = columns / 4

fn Exhibit.draw(self, support: ColorSupport) -> Frame {
  (left, right) = @edges()
  (left_radii, right_radii) = (@radii(left), @radii(right))
  paint((ring, offset) => {
    (edge, radii) = if offset < 0 { (left, left_radii[..]) } else { (right, right_radii[..]) }
    radius = radii[ring] else return :backdrop(:usual)
    if offset.abs() > radius { return :backdrop(:usual) }

    // A character of two shades would lose the one that's its background, and leave a slit.
    if support is :plain | :no_color { return :solid(:usual) }

    // Only the order's marks stand out on the face.
    from_edge = columns_per_half_face * (radius - offset.abs()) / radius
    spot = Spot { ring, column: grid.around(edge - offset.sign() * from_edge) }
    relief = if @target.mark(spot) is none { 0 } else { @relief(spot) else 0 }
    :solid(@color(ring, light_at(offset, radius, relief)))
  })
}

// One column's radii, from the bottom ring up. They're none above the rim.
fn Exhibit.radii(self, column: Column) -> List<Radius?> {
  List.filled_by(rings, ring => {
    spot = Spot { ring, column }
    pot = @her_pot else return @target.radius(spot)
    if pot.has_clay(spot) { pot.at(spot).radius } else { none }
  })
}

fn Exhibit.relief(self, spot: Spot) -> Int? {
  if @her_pot is some(pot) { pot.relief(spot) } else { @target.mark(spot) }
}

// The columns at the left and right edges. The boldest mark is on the right, where the edge shows
// it even without colors. The left isn't quite opposite, since a flute on both edges would look
// like a round pot.
fn Exhibit.edges(self) -> (Column, Column) {
  marks = @target.order.marks()
  boldest = marks.max_by(mark => {
    in_column = marks.filter(other => other.offset == mark.offset)
    in_column.sum(other => other.relief * (@relief(other.spot(@target.turn)) else 0))
  }) else return (0, columns / 2)

  right = boldest.spot(@target.turn).column
  (grid.around(right - (columns / 2 - 1)), right)
}

// Light is a percentage of a color's own brightness. It comes from the left, so the highlight is
// left of the axis, and the pot is in more shade the further it is from there.
const highlight = 115
const shade_at_axis = 18
const shade_per_radius = 45

// A dent is darker, and a bump is brighter, up to the boldest that any order asks for.
const light_per_relief = 10
const boldest_relief = 4

fn light_at(offset: Int, radius: Radius, relief: Int) -> Int {
  shade = (shade_at_axis + offset * shade_per_radius / radius).abs()
  highlight - shade + light_per_relief * relief.clamp(-boldest_relief, boldest_relief)
}

// A glaze leaves the foot bare, and firing turns that as dark as clay that's this wet.
const fired_foot_wetness = 70

fn Exhibit.color(self, ring: Ring, light: Int) -> Color {
  if not @is_glazed { return palette.clay(wetness: 0, light) }
  if ring == 0 { palette.clay(fired_foot_wetness, light) } else { palette.glaze(light) }
}
