// Draws the pot in play, cut through to show its wall against the order's outline.
import colors { ColorSupport }
import extra/tui { Frame }
import ./grid { Spot, columns, rings }
import ./orders { Target }
import ./palette
import ./pot { Cell, Radius }
import ./side_view { Pixel, axis, paint }
import ./studio { Studio }

// The right wall is cut where she stands. The left is cut wherever the wheel has turned to, so it
// wobbles if the pot is out of round.
pub fn cross_section(work: Studio, target: Target, support: ColorSupport) -> Frame {
  right = work.her_column()
  left = grid.around(work.wheel.nearest_column() + columns / 2)
  var frame = paint((ring, offset) => {
    spot = Spot { ring, column: if offset < 0 { left } else { right } }
    section_pixel(work.pot.at(spot), target.radius(spot), offset.abs(), support)
  })

  if work.place is :wall(feet, side) {
    cell = work.pot.at(feet)
    reach = if side is :outside { cell.radius.ceil_div(2) } else { inner_radius(cell) / 2 - 1 }
    frame.put(axis + reach, rings - 1 - feet.ring, palette.sprite_glyph, palette.sprite)
  }

  frame
}

// Walls are drawn thinner than they are, so that there's always room for her inside.
fn inner_radius(cell: Cell) -> Int { max(cell.radius - cell.thickness.ceil_div(2), 2) }

fn section_pixel(cell: Cell, wanted: Radius?, distance: Int, support: ColorSupport) -> Pixel {
  if wanted is some(radius) and distance == radius {
    is_met = cell.thickness > 0 and cell.radius == radius
    return :solid(if is_met { palette.green } else { palette.chalk })
  }

  if cell.thickness == 0 or distance > cell.radius { return :backdrop(:usual) }
  if distance > inner_radius(cell) {
    :solid(palette.clay(cell.wetness))
  } else {
    :backdrop(palette.hollow(support))
  }
}
