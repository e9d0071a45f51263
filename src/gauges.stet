// Draws a row for each ring, which says what the ring needs and how near it is to slumping.
import extra/tui { Frame, Style }
import ./grid { Ring, Spot, columns, rings }
import ./orders { Target }
import ./palette
import ./pot { Cell, Pot, Radius, strain_limit }

pub const heading = "need over wet thk strain"

pub fn draw(pot: Pot, target: Target) -> Frame {
  var frame = Frame.new((heading.size, rings))
  for ring in 0..rings {
    row = rings - 1 - ring
    spots = List.filled_by(columns, column => Spot { ring, column })
    unmarked = spots.filter(spot => target.mark(spot) is none).map(spot => pot.at(spot))
    (advice, style) = need(unmarked, target.order.radius(ring))
    frame.put(0, row, advice, style)
    if pot.ring(ring).is_empty() { continue }

    spot = weakest_spot(pot, ring)
    cell = pot.at(spot)
    frame.put(6, row, padded(pot.overhang(spot), 3), palette.faint)
    frame.append(padded(cell.wetness, 4) + padded(cell.thickness, 4), palette.faint)

    strain = pot.strain(spot)
    flag: Str = if strain > strain_limit { "!" } else { "" }
    frame.put(19, row, "{padded(strain, 4)}{flag}", strain_style(strain))
  }

  frame
}

fn padded(number: Int, width: Size) -> Text { "{number}".pad_start(width) }

fn weakest_spot(pot: Pot, ring: Ring) -> Spot {
  // The ring's one reading never hides a cell that's about to slump.
  claim result.ring == ring
  claim every column in 0..columns {
    if pot.is_overloaded(Spot { ring, column }) { pot.strain(result) > strain_limit }
  }

  // It's a cell of the wall, and no other in the ring is under more strain.
  claim every column in 0..columns {
    spot = Spot { ring, column }
    if pot.has_clay(spot) {
      pot.has_clay(result) and pot.strain(spot) <= pot.strain(result)
    }
  }

  var weakest = Spot { ring, column: 0 }
  for column in 0..columns {
    spot = Spot { ring, column }
    if not pot.has_clay(weakest) or pot.strain(spot) > pot.strain(weakest) { weakest = spot }
  }

  weakest
}

fn strain_style(strain: Int) -> Style {
  if strain > strain_limit { return palette.alarm }
  palette.ink(if strain > strain_limit * 2 / 3 { palette.gold } else { palette.green })
}

// `cells` are the ring's unmarked ones, with clay or without.
fn need(cells: [Cell], wanted: Radius?) -> (Text, Style) {
  filled = cells.count(cell => cell.thickness > 0)
  radius = wanted else return (if filled == 0 { "" } else { "tamp" }, palette.plain)
  if filled < cells.size { return ("raise", palette.plain) }
  if cells.all(cell => cell.radius == radius) { return ("ok", palette.ink(palette.green)) }

  excess = (cells.sum(cell => cell.radius) + cells.size / 2) / cells.size - radius
  advice: Text = match excess.sign() {
    1 => "in {excess}"
    -1 => "out {-excess}"
    else => "lumpy"
  }

  (advice, palette.plain)
}
