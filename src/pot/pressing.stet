// What one step does to the clay: the wall gives way, and clay is squeezed into neighboring cells.
part of pot

pub type Side = outside | inside

// One footfall: the wall gives way from `side`, and clay is squeezed toward `flow`.
pub data Press { arc: Arc, side: Side, flow: Direction }

pub fn Pot.press(edit self, press: Press) {
  // Clay outside the arc isn't pressed.
  claim every spot: Spot {
    if not press.arc.covers(spot) { stands(old @at(spot), @at(spot)) }
  }

  claim is_pressed_once(old self, self, press)

  // The wall never moves toward her foot, or more than two units away from it.
  claim every spot: Spot {
    narrowed_by = (old self).at(spot).radius - @at(spot).radius
    if (old self).has_clay(spot) {
      if press.side is :outside { 0 <= narrowed_by <= 2 } else { -2 <= narrowed_by <= 0 }
    }
  }

  // The whole arc is pressed at once, so each amount comes from the pot as it was.
  before = copy self
  @bend(press.arc, press.side)
  for column in 0..columns {
    invariant every spot: Spot {
      if not press.arc.covers(spot) { stands(before.at(spot), @at(spot)) }
    }

    invariant every spot: Spot {
      @at(spot).thickness
        == before.at(spot).thickness
          - (if spot.column < column { before.outflow(press, spot) } else { 0 })
          + before.inflow(press, spot, column)
    }

    invariant every spot: Spot { has_pressed_shape(before, @at(spot), press, spot) }

    from = Spot { ring: press.arc.center.ring, column }
    if from.neighbor(press.flow) is some(to) { @move_clay(from, to, before.outflow(press, from)) }
  }
}

// A pressed cell gives its neighbor one unit, and about a third of any more that it has than the
// neighbor does, so walking evens a wall out.
fn Pot.outflow(self, press: Press, spot: Spot) -> Size {
  claim result <= @at(spot).thickness
  claim if not @is_soft_under(press.arc, spot) { result == 0 }

  // Soft clay always gives, if it has a unit to spare and a wall to push it into.
  claim if press.arc.covers(spot) and @at(spot).wetness > 0 and @at(spot).thickness > 1 {
    if spot.neighbor(press.flow) is some(next) and @has_clay(next) { result >= 1 }
  }

  // It gives into the air too, if it would rest on clay there. The rim's last unit only goes down.
  claim (result > 0)
    == (@is_soft_under(press.arc, spot)
      and spot.neighbor(press.flow) is some(next)
      and (next.ring == 0 or @has_clay(Spot { ring: next.ring - 1, column: next.column }))
      and (@at(spot).thickness > 1 or (press.flow is :down and @is_rim(spot))))

  cell = @at(spot)
  if not press.arc.covers(spot) or not cell.is_soft() { return 0 }
  to = spot.neighbor(press.flow) else return 0
  if to.neighbor(:down) is some(support) and not @has_clay(support) { return 0 }

  // Only the rim can be trodden away altogether, so the wall never gets a hole.
  spare = if press.flow is :down and @is_rim(spot) { cell.thickness } else { cell.thickness - 1 }
  surplus = max(cell.thickness - @at(to).thickness, 0)
  min(1 + (surplus + 1) / 3, spare)
}

// On an arc this short, her weight sinks twice as deep.
pub const max_dent_length = 3

// Her foot sinks in from the clay that stands out furthest toward it, and misses whatever lies
// deeper. That's how a step on a fast wheel makes a dented ring round again.
fn Pot.bend(edit self, arc: Arc, side: Side) {
  claim every spot: Spot { @at(spot).thickness == (old self).at(spot).thickness }
  claim every spot: Spot { arc.covers(spot) or @at(spot) == (old self).at(spot) }
  claim every spot: Spot { @at(spot).wetness == (old self).at(spot).wetness }
  claim every spot: Spot {
    prominence(@at(spot).radius, side) == (old self).prominence_after(arc, side, spot)
  }

  var narrowest: Radius = max_radius, widest: Radius = min_radius
  for column in 0..columns {
    invariant prominence(if side is :outside { widest } else { narrowest }, side)
      == @peak(arc, side, column)

    cell = @at(Spot { ring: arc.center.ring, column })
    if arc.spans(column) and cell.is_soft() {
      narrowest = min(narrowest, cell.radius)
      widest = max(widest, cell.radius)
    }
  }

  depth = if arc.length <= max_dent_length { 2 } else { 1 }
  for column in 0..columns {
    spot = Spot { ring: arc.center.ring, column }
    cell = @at(spot)
    if arc.spans(column) and cell.is_soft() {
      @cells[index(spot)].radius = match side {
        :outside => min(cell.radius, max(widest - depth, min_radius))
        :inside => max(cell.radius, min(narrowest + depth, max_radius))
      }
    }
  }
}

// All that one press does. Each cell loses what's squeezed out of it, and gains only what its
// neighbor loses.
pub spec fn is_pressed_once(before: Pot, after: Pot, press: Press) -> Bool {
  every spot: Spot {
    after.at(spot).thickness
        == before.at(spot).thickness
          - before.outflow(press, spot)
          + before.inflow(press, spot, columns)
      and has_pressed_shape(before, after.at(spot), press, spot)
  }
}

// A new cell has the radius and the wetness of the one that its clay came from.
spec fn has_pressed_shape(before: Pot, after: Cell, press: Press, spot: Spot) -> Bool {
  if before.at(spot).thickness == 0 and after.thickness == 0 { return true }
  origin = if before.has_clay(spot) {
    spot
  } else {
    spot.neighbor(grid.opposite(press.flow)) else spot
  }

  after.wetness == before.at(origin).wetness
    and prominence(after.radius, press.side)
      == before.prominence_after(press.arc, press.side, origin)
}

// What a press squeezes into this spot from its neighbor, if that's in the first `done` columns.
spec fn Pot.inflow(self, press: Press, spot: Spot, done: Int) -> Int {
  source = spot.neighbor(grid.opposite(press.flow)) else return 0
  if source.column < done { @outflow(press, source) } else { 0 }
}

// How far a wall stands out toward her foot, counted from the furthest that she could push it.
pub spec fn prominence(radius: Int, side: Side) -> Int {
  if side is :outside { radius - min_radius } else { max_radius - radius }
}

pub spec fn Pot.is_soft_under(self, arc: Arc, spot: Spot) -> Bool {
  arc.covers(spot) and @at(spot).thickness > 0 and @at(spot).wetness > 0
}

// The greatest prominence of the arc's soft clay, in the first `done` columns.
spec fn Pot.peak(self, arc: Arc, side: Side, done: Int) -> Int {
  claim result >= 0
  claim every spot: Spot {
    if spot.column < done <= columns and @is_soft_under(arc, spot) {
      prominence(@at(spot).radius, side) <= result
    }
  }

  claim result == 0 or any spot: Spot {
    @is_soft_under(arc, spot) and prominence(@at(spot).radius, side) == result
  }

  if done <= 0 or done > columns { return 0 }
  spot = Spot { ring: arc.center.ring, column: done - 1 }
  here = if @is_soft_under(arc, spot) { prominence(@at(spot).radius, side) } else { 0 }
  max(here, @peak(arc, side, done - 1))
}

// Where one step on this arc leaves a cell. The depths repeat those in `bend` on purpose, and the 3
// repeats `max_dent_length`, so that a slip there fails a proof.
spec fn Pot.prominence_after(self, arc: Arc, side: Side, spot: Spot) -> Int {
  was = prominence(@at(spot).radius, side)
  if not @is_soft_under(arc, spot) { return was }
  depth = if arc.length <= 3 { 2 } else { 1 }
  min(was, max(@peak(arc, side, columns) - depth, 0))
}
