// A slow, plain judge, written from the words of the ticket that added marks. It shares no code
// with the real one.
import ./grid { Spot, columns, ring_spots, rings }
import ./orders { Order }
import ./pot { Pot }

// Rings count from 1 here, and `offset` counts from the leftmost mark. It's 0 for an unmarked cell.
table mark_at(order: Order, ring: Int, offset: Int) -> Int {
  :mug     | 3 or 4 | 0 or 1            => -4
  :jug     | 8      | 0 or 2            => 2
  :jug     | 8      | 1                 => 4
  :jug     | 7      | 1                 => 2
  :planter | 1..=3  | 0 or 4 or 8 or 12 => -4
  :planter | 4      | 0 or 4 or 8 or 12 => -2
  _        | _      | _                 => 0
}

pub fn mark(order: Order, turn: Int, spot: Spot) -> Int {
  mark_at(order, spot.ring + 1, (spot.column - turn + columns) % columns)
}

pub fn relief(pot: Pot, spot: Spot) -> Int {
  radii = ring_spots(spot.ring).filter(it => pot.at(it).thickness > 0).map(it => pot.at(it).radius)
  pot.at(spot).radius - radii.sorted()[radii.size / 2]
}

fn points(miss: Int) -> Int { [10, 8, 5, 2].get(miss.abs()) else 0 }

pub data Tally {
  turn: Int,
  mark_points: Int = 0,
  marked_cells: Int = 0,
  shape_points: Int = 0,
  shape_cells: Int = 0,
}

fn tally(order: Order, pot: Pot, turn: Int) -> Tally {
  var sums = Tally { turn }
  for ring in 0..rings {
    for spot in ring_spots(ring) {
      (cell, wanted) = (pot.at(spot), mark(order, turn, spot))
      if wanted != 0 {
        sums.marked_cells += 1
        if cell.thickness > 0 { sums.mark_points += points(wanted - relief(pot, spot)) }
      } else if ring < order.radii.size {
        sums.shape_cells += 1
        if cell.thickness > 0 { sums.shape_points += points(order.radii[ring] - cell.radius) }
      } else if cell.thickness > 0 {
        sums.shape_cells += 1
      }
    }
  }

  sums
}

pub fn judge(order: Order, pot: Pot, her_column: Int) -> Tally {
  going_left =
    List.filled_by(columns, steps => tally(order, pot, (her_column - steps + columns) % columns))
  going_left.sorted_by(it => (-it.mark_points, -it.shape_points))[0]
}

pub fn Tally.shape(self) -> Int { 10 * @shape_points / @shape_cells }

pub fn Tally.marks(self) -> Int? {
  if @marked_cells == 0 { none } else { 10 * @mark_points / @marked_cells }
}
