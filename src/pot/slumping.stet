// The strain on the wall, and how a cell slumps once it has been over the limit for a second.
part of pot

pub const strain_limit = 50

// How far the cell stands out from the one below it, or in from it.
pub fn Pot.overhang(self, spot: Spot) -> Int {
  claim result == (@at(spot).radius - @support_radius(spot)).abs()

  below = spot.neighbor(:down) else return 0
  (@at(spot).radius - @at(below).radius).abs()
}

// This is the number on the screen. It's rounded up, so that it's over the limit exactly when the
// unrounded one is.
pub fn Pot.strain(self, spot: Spot) -> Int {
  claim (result > strain_limit) == @is_overloaded(spot)
  claim if @has_clay(spot) {
    load = @overhang(spot) * @at(spot).wetness
    (result - 1) * @at(spot).thickness < load <= result * @at(spot).thickness
  } else {
    result == 0
  }

  cell = @at(spot)
  if cell.thickness == 0 { 0 } else { (@overhang(spot) * cell.wetness).ceil_div(cell.thickness) }
}

pub fn Pot.ticks_over(self, spot: Spot) -> Int { @counts[index(spot)] }

// Whether the next tick slumps this cell.
pub fn Pot.is_due(self, spot: Spot) -> Bool {
  // The 20 repeats `warning_ticks` on purpose, so that a slip there fails a proof.
  claim result == (@is_overloaded(spot) and @ticks_over(spot) == 20)

  @ticks_over(spot) == warning_ticks and @strain(spot) > strain_limit
}

// Slumps the cells that are due, and counts a tick against the others that are over the limit. Both
// go by the pot as the tick finds it. Returns whether anything slumped.
pub fn Pot.tick(edit self) -> Bool {
  claim is_slumped_once(old self, self) and has_counted_tick(old self, self)
  claim result == any spot: Spot { (old self).is_due(spot) }

  counts = List.filled_by(rings * columns, at => @next_count(spot_at(at)))
  has_fallen = @slump()
  @counts = counts
  has_fallen
}

fn Pot.next_count(self, spot: Spot) -> TicksOver {
  if @strain(spot) <= strain_limit or @is_due(spot) { 0 } else { @ticks_over(spot) + 1 }
}

// Each cell that's due sags halfway to the one below, and drops a third of its clay on it.
fn Pot.slump(edit self) -> Bool {
  claim every spot: Spot {
    (old self).is_due(spot) != stands((old self).at(spot), @at(spot))
  }

  // A wall that has dried is safe, whatever its shape.
  claim every spot: Spot {
    if (old self).at(spot).wetness == 0 { stands((old self).at(spot), @at(spot)) }
  }

  claim is_slumped_once(old self, self)
  claim result == any spot: Spot { (old self).is_due(spot) }

  // No cell vanishes or appears, and none sags away from where the one below it was, or past it.
  claim every spot: Spot {
    (was, support) = ((old self).at(spot).radius, (old self).support_radius(spot))
    @has_clay(spot) == (old self).has_clay(spot)
      and min(was, support) <= @at(spot).radius <= max(was, support)
  }

  before = copy self
  for at in 0..rings * columns {
    invariant every spot: Spot { has_slumped(before, @at(spot), spot, at) }
    invariant every spot: Spot {
      if index(spot) < at and before.is_due(spot) {
        @has_clay(spot) and @at(spot).radius != before.at(spot).radius
      } else {
        stands(before.at(spot), @at(spot))
      }
    }

    from = spot_at(at)
    if before.is_due(from) and from.neighbor(:down) is some(below) {
      cell = before.at(from)
      support = before.at(below).radius
      @cells[at].radius = support + (cell.radius - support) / 2
      @move_clay(from, below, cell.thickness / 3)
    }
  }

  self != before
}

// The bottom ring sits on the wheel, and so overhangs nothing.
pub spec fn Pot.support_radius(self, spot: Spot) -> Int {
  @at(Spot { ring: max(spot.ring - 1, 0), column: spot.column }).radius
}

pub spec fn Pot.is_overloaded(self, spot: Spot) -> Bool {
  if spot.ring == 0 { return false }
  cell = @at(spot)
  below = @at(Spot { ring: spot.ring - 1, column: spot.column })
  cell.thickness > 0
    and (cell.radius - below.radius).abs() * cell.wetness > strain_limit * cell.thickness
}

// A cell's count starts again when a tick finds it within the limit, and when it slumps.
pub spec fn has_counted_tick(before: Pot, after: Pot) -> Bool {
  every spot: Spot {
    is_waiting = before.is_overloaded(spot) and not before.is_due(spot)
    after.ticks_over(spot) == (if is_waiting { before.ticks_over(spot) + 1 } else { 0 })
  }
}

pub spec fn has_same_counts(before: Pot, after: Pot) -> Bool { after.counts == before.counts }

// All that one slump does.
pub spec fn is_slumped_once(before: Pot, after: Pot) -> Bool {
  every spot: Spot { has_slumped(before, after.at(spot), spot, rings * columns) }
}

// Whether this is the cell at `spot`, once the first `done` cells have had their turn to slump. The
// half here, and the third in `dropped`, repeat those in `slump` on purpose.
spec fn has_slumped(before: Pot, after: Cell, spot: Spot, done: Int) -> Bool {
  was = before.at(spot)
  caught = if spot.neighbor(:up) is some(above) { before.dropped(above, done) } else { 0 }
  overhang = was.radius - before.support_radius(spot)
  sag = if before.falls(spot, done) { overhang - overhang / 2 } else { 0 }
  after.thickness == was.thickness - before.dropped(spot, done) + caught
    and after.radius == was.radius - sag
    and after.wetness == was.wetness
}

spec fn Pot.falls(self, spot: Spot, done: Int) -> Bool { index(spot) < done and @is_due(spot) }

spec fn Pot.dropped(self, spot: Spot, done: Int) -> Int {
  if @falls(spot, done) { @at(spot).thickness / 3 } else { 0 }
}
