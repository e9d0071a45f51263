// How the clay dries, and how a thimble wets it.
part of pot

pub fn Pot.dry(edit self) {
  claim every spot: Spot { has_same_shape((old self).at(spot), @at(spot)) }
  claim every spot: Spot { @at(spot).wetness == max((old self).at(spot).wetness - 1, 0) }

  for edit cell in @cells { cell.wetness = max(cell.wetness - 1, 0) }
}

const wetness_per_thimble = 40

// Water wets the arc, and runs down the wall below it.
pub fn Pot.pour(edit self, arc: Arc) {
  claim every spot: Spot { has_same_shape((old self).at(spot), @at(spot)) }
  claim is_watered_once(old self, self, arc)

  for at, edit cell in @cells {
    if at / columns <= arc.center.ring and arc.spans(at % columns) {
      cell.wetness = min(cell.wetness + wetness_per_thimble, 100)
    }
  }
}

// The average over all of the clay. It's rounded up, so it's 0 only once every cell is dry.
pub fn Pot.wetness(self) -> Int {
  claim never panics
  claim (result == 0) == every cell in @cells { cell.thickness == 0 or cell.wetness == 0 }

  // The sum can't overflow on the way, since no cell has more than all of the clay.
  prove every n in 0..=@cells.size {
    0 <= @cells[..n].sum(cell => cell.thickness * cell.wetness) <= n * 100 * total_clay
  }

  @cells.sum(cell => cell.thickness * cell.wetness).ceil_div(total_clay)
}

// The 40 repeats `wetness_per_thimble` on purpose, so that a slip there fails a proof.
pub spec fn is_watered_once(before: Pot, after: Pot, arc: Arc) -> Bool {
  every spot: Spot {
    water = if spot.ring <= arc.center.ring and arc.spans(spot.column) { 40 } else { 0 }
    after.at(spot).wetness == min(before.at(spot).wetness + water, 100)
  }
}
