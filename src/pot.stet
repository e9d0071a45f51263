// The clay on the wheel, and everything that can change it.
import ./grid { Arc, Column, Direction, Ring, Spot, columns, rings }

pub const min_radius = 4
pub const max_radius = 22

pub type Radius = Int where min_radius <= it <= max_radius
pub type Wetness = Int where 0 <= it <= 100

// `thickness` counts whole units of clay. In a cell that has none, the other fields mean nothing.
pub data Cell { thickness: Size, radius: Radius, wetness: Wetness }

pub fn Cell.is_soft(self) -> Bool { @thickness > 0 and @wetness > 0 }

// The potter leaves a squat cylinder.
const starting_rings = 6
const starting_cell = Cell { thickness: 12, radius: 12, wetness: 80 }
pub const total_clay = starting_rings * columns * starting_cell.thickness

// A cell stands through this many ticks over the limit, which is a second, and slumps on the next.
const warning_ticks = 20
type TicksOver = Int where 0 <= it <= warning_ticks

// `counts` has the ticks in a row that have found each place over the limit. They're kept apart
// from the cells, so that they don't travel with the clay.
pub type Pot { cells: List<Cell>, counts: List<TicksOver> }
  claim @cells.size == rings * columns and @counts.size == rings * columns

  // Nothing but time hurries a slump, or puts it off.
  claim every method except [tick] { @counts == old @counts }

  // No clay is ever made or lost.
  claim @cells.sum(cell => cell.thickness) == total_clay

  // The wall has no holes, and all of its clay rests on the wheel or on more clay.
  claim every at in 0..columns { @cells[at].thickness > 0 }
  claim every at in columns..@cells.size {
    @cells[at].thickness == 0 or @cells[at - columns].thickness > 0
  }

pub fn Pot.new() -> Pot {
  wall = List.filled(starting_rings * columns, starting_cell)
  air = List.filled((rings - starting_rings) * columns, Cell { ..starting_cell, thickness: 0 })
  Pot { cells: wall + air, counts: List.filled(rings * columns, 0) }
}

fn index(spot: Spot) -> Size { spot.ring * columns + spot.column }

fn spot_at(at: Int) -> Spot { Spot { ring: at / columns, column: at % columns } }

pub fn Pot.at(self, spot: Spot) -> Cell { @cells[index(spot)] }

pub fn Pot.has_clay(self, spot: Spot) -> Bool { @at(spot).thickness > 0 }

// Whether there's no clay directly above this spot.
pub fn Pot.is_rim(self, spot: Spot) -> Bool {
  claim result == (spot.ring == rings - 1 or @cells[index(spot) + columns].thickness == 0)

  not (spot.neighbor(:up) is some(above) and @has_clay(above))
}

// Returns the cells of a ring that have clay.
pub fn Pot.ring(self, ring: Ring) -> List<Cell> {
  @cells[ring * columns..(ring + 1) * columns].filter(cell => cell.thickness > 0)
}

// How far a cell stands out from its ring's median radius. It's none if the cell has no clay.
pub fn Pot.relief(self, spot: Spot) -> Int? {
  if not @has_clay(spot) { return none }
  radii = @ring(spot.ring).map(cell => cell.radius).sorted()
  @at(spot).radius - radii[radii.size / 2]
}

// In each ring, all of the clay has that ring's radius.
pub spec fn Pot.has_round_rings(self, ring_radii: [Int; rings]) -> Bool {
  every spot: Spot {
    not @has_clay(spot) or @at(spot).radius == ring_radii[spot.ring]
  }
}

pub proof fn round_rings_have_no_relief(pot: Pot, ring_radii: [Int; rings], spot: Spot) {
  require pot.has_round_rings(ring_radii)

  claim if pot.relief(spot) is some(relief) { relief == 0 }

  if not pot.has_clay(spot) { return }
  radius = ring_radii[spot.ring]
  prove pot.at(spot).radius == radius
  row = pot.cells[spot.ring * columns..(spot.ring + 1) * columns]
  prove every column in 0..columns {
    row[column].thickness == 0 or row[column].radius == radius
  } by {
    other = Spot { ..spot, column }
    prove row[column] == pot.at(other)
    prove not pot.has_clay(other) or pot.at(other).radius == ring_radii[other.ring]
  }

  prove every cell in pot.ring(spot.ring) { cell.radius == radius }
  radii = pot.ring(spot.ring).map(cell => cell.radius)
  prove every each_radius in radii.sorted() { each_radius == radius }
}

// The same pot, facing `angle` columns further right.
pub spec fn is_turned(pot: Pot, turned: Pot, angle: Column) -> Bool {
  every spot: Spot { turned.at(spot.turned(angle)) == pot.at(spot) }
}

pub proof fn turning_keeps_cells(pot: Pot, turned: Pot, angle: Column, ring: Ring) {
  require is_turned(pot, turned, angle)

  claim is_permutation(pot.ring(ring), turned.ring(ring))

  row = pot.cells[ring * columns..(ring + 1) * columns]
  turned_row = turned.cells[ring * columns..(ring + 1) * columns]
  prove every column in 0..columns { turned_row[grid.around(column + angle)] == row[column] } by {
    prove turned.at(Spot { ring, column }.turned(angle)) == pot.at(Spot { ring, column })
  }

  (front, back) = (row[..columns - angle], row[columns - angle..])
  prove turned_row == back + front
}

pub proof fn turning_keeps_relief(pot: Pot, turned: Pot, angle: Column, spot: Spot) {
  require is_turned(pot, turned, angle)

  claim turned.relief(spot.turned(angle)) == pot.relief(spot)

  turning_keeps_cells(pot, turned, angle, spot.ring)
  permutation_map(pot.ring(spot.ring), turned.ring(spot.ring), cell => cell.radius)
  radii = pot.ring(spot.ring).map(cell => cell.radius)
  turned_radii = turned.ring(spot.ring).map(cell => cell.radius)
  prove is_permutation(radii.sorted(), turned_radii.sorted())
  permutation_sorted(radii.sorted(), turned_radii.sorted(), (a, b) => a < b)
  prove radii.sorted() == turned_radii.sorted()
}

pub type Side = outside | inside

// One footfall: the wall gives way from `side`, and clay is squeezed toward `flow`.
pub data Press { arc: Arc, side: Side, flow: Direction }

pub fn Pot.press(edit self, press: Press) {
  // Clay outside the arc isn't pressed.
  claim every spot: Spot {
    if not press.arc.covers(spot) { stands(old @at(spot), @at(spot)) }
  }

  claim is_pressed_once(old self, self, press)

  // The wall never moves toward her foot, or more than two units away from it.
  claim every spot: Spot {
    narrowed_by = (old self).at(spot).radius - @at(spot).radius
    if (old self).has_clay(spot) {
      if press.side is :outside { 0 <= narrowed_by <= 2 } else { -2 <= narrowed_by <= 0 }
    }
  }

  // The whole arc is pressed at once, so each amount comes from the pot as it was.
  before = copy self
  @bend(press.arc, press.side)
  for column in 0..columns {
    invariant every spot: Spot {
      if not press.arc.covers(spot) { stands(before.at(spot), @at(spot)) }
    }

    invariant every spot: Spot {
      @at(spot).thickness
        == before.at(spot).thickness
          - (if spot.column < column { before.outflow(press, spot) } else { 0 })
          + before.inflow(press, spot, column)
    }

    invariant every spot: Spot { has_pressed_shape(before, @at(spot), press, spot) }

    from = Spot { ring: press.arc.center.ring, column }
    if from.neighbor(press.flow) is some(to) { @move_clay(from, to, before.outflow(press, from)) }
  }
}

// All that one press does. Each cell loses what's squeezed out of it, and gains only what its
// neighbor loses.
pub spec fn is_pressed_once(before: Pot, after: Pot, press: Press) -> Bool {
  every spot: Spot {
    after.at(spot).thickness
        == before.at(spot).thickness
          - before.outflow(press, spot)
          + before.inflow(press, spot, columns)
      and has_pressed_shape(before, after.at(spot), press, spot)
  }
}

// A new cell has the radius and the wetness of the one that its clay came from.
spec fn has_pressed_shape(before: Pot, after: Cell, press: Press, spot: Spot) -> Bool {
  if before.at(spot).thickness == 0 and after.thickness == 0 { return true }
  origin = if before.has_clay(spot) {
    spot
  } else {
    spot.neighbor(grid.opposite(press.flow)) else spot
  }

  after.wetness == before.at(origin).wetness
    and prominence(after.radius, press.side)
      == before.prominence_after(press.arc, press.side, origin)
}

// The cell may have gained clay, but the clay that it had is where it was.
pub spec fn stands(before: Cell, after: Cell) -> Bool {
  after.thickness >= before.thickness and (before.thickness == 0 or after.radius == before.radius)
}

// What a press squeezes into this spot from its neighbor, if that's in the first `done` columns.
spec fn Pot.inflow(self, press: Press, spot: Spot, done: Int) -> Int {
  source = spot.neighbor(grid.opposite(press.flow)) else return 0
  if source.column < done { @outflow(press, source) } else { 0 }
}

// A pressed cell gives its neighbor one unit, and about a third of any more that it has than the
// neighbor does, so walking evens a wall out.
fn Pot.outflow(self, press: Press, spot: Spot) -> Size {
  claim result <= @at(spot).thickness
  claim if not @is_soft_under(press.arc, spot) { result == 0 }

  // Soft clay always gives, if it has a unit to spare and a wall to push it into.
  claim if press.arc.covers(spot) and @at(spot).wetness > 0 and @at(spot).thickness > 1 {
    if spot.neighbor(press.flow) is some(next) and @has_clay(next) { result >= 1 }
  }

  // It gives into the air too, if it would rest on clay there. The rim's last unit only goes down.
  claim (result > 0)
    == (@is_soft_under(press.arc, spot)
      and spot.neighbor(press.flow) is some(next)
      and (next.ring == 0 or @has_clay(Spot { ring: next.ring - 1, column: next.column }))
      and (@at(spot).thickness > 1 or (press.flow is :down and @is_rim(spot))))

  cell = @at(spot)
  if not press.arc.covers(spot) or not cell.is_soft() { return 0 }
  to = spot.neighbor(press.flow) else return 0
  if to.neighbor(:down) is some(support) and not @has_clay(support) { return 0 }

  // Only the rim can be trodden away altogether, so the wall never gets a hole.
  spare = if press.flow is :down and @is_rim(spot) { cell.thickness } else { cell.thickness - 1 }
  surplus = max(cell.thickness - @at(to).thickness, 0)
  min(1 + (surplus + 1) / 3, spare)
}

// Clay that starts a new cell brings its radius and its wetness along.
fn Pot.move_clay(edit self, from: Spot, to: Spot, units: Size) {
  proved require from != to and units <= @at(from).thickness
  proved require units == 0 or to.ring == 0 or @cells[index(to) - columns].thickness > 0
  proved require units == 0
    or units < @at(from).thickness
    or (to.ring < from.ring and @is_rim(from))

  source = @at(from)
  target = if @has_clay(to) { @at(to) } else { Cell { ..source, thickness: 0 } }
  @cells[index(from)].thickness -= units
  @cells[index(to)] = Cell { ..target, thickness: target.thickness + units }
}

// On an arc this short, her weight sinks twice as deep.
pub const max_dent_length = 3

// Her foot sinks in from the clay that stands out furthest toward it, and misses whatever lies
// deeper. That's how a step on a fast wheel makes a dented ring round again.
fn Pot.bend(edit self, arc: Arc, side: Side) {
  claim every spot: Spot { @at(spot).thickness == (old self).at(spot).thickness }
  claim every spot: Spot { arc.covers(spot) or @at(spot) == (old self).at(spot) }
  claim every spot: Spot { @at(spot).wetness == (old self).at(spot).wetness }
  claim every spot: Spot {
    prominence(@at(spot).radius, side) == (old self).prominence_after(arc, side, spot)
  }

  var narrowest: Radius = max_radius, widest: Radius = min_radius
  for column in 0..columns {
    invariant prominence(if side is :outside { widest } else { narrowest }, side)
      == @peak(arc, side, column)

    cell = @at(Spot { ring: arc.center.ring, column })
    if arc.spans(column) and cell.is_soft() {
      narrowest = min(narrowest, cell.radius)
      widest = max(widest, cell.radius)
    }
  }

  depth = if arc.length <= max_dent_length { 2 } else { 1 }
  for column in 0..columns {
    spot = Spot { ring: arc.center.ring, column }
    cell = @at(spot)
    if arc.spans(column) and cell.is_soft() {
      @cells[index(spot)].radius = match side {
        :outside => min(cell.radius, max(widest - depth, min_radius))
        :inside => max(cell.radius, min(narrowest + depth, max_radius))
      }
    }
  }
}

// How far a wall stands out toward her foot, counted from the furthest that she could push it.
pub spec fn prominence(radius: Int, side: Side) -> Int {
  if side is :outside { radius - min_radius } else { max_radius - radius }
}

pub spec fn Pot.is_soft_under(self, arc: Arc, spot: Spot) -> Bool {
  arc.covers(spot) and @at(spot).thickness > 0 and @at(spot).wetness > 0
}

// The greatest prominence of the arc's soft clay, in the first `done` columns.
spec fn Pot.peak(self, arc: Arc, side: Side, done: Int) -> Int {
  claim result >= 0
  claim every spot: Spot {
    if spot.column < done <= columns and @is_soft_under(arc, spot) {
      prominence(@at(spot).radius, side) <= result
    }
  }

  claim result == 0 or any spot: Spot {
    @is_soft_under(arc, spot) and prominence(@at(spot).radius, side) == result
  }

  if done <= 0 or done > columns { return 0 }
  spot = Spot { ring: arc.center.ring, column: done - 1 }
  here = if @is_soft_under(arc, spot) { prominence(@at(spot).radius, side) } else { 0 }
  max(here, @peak(arc, side, done - 1))
}

// Where one step on this arc leaves a cell.
spec fn Pot.prominence_after(self, arc: Arc, side: Side, spot: Spot) -> Int {
  was = prominence(@at(spot).radius, side)
  if not @is_soft_under(arc, spot) { return was }
  depth = if arc.length <= 3 { 2 } else { 1 }
  min(was, max(@peak(arc, side, columns) - depth, 0))
}

// What one step did to the pot.
pub data Footprint { before: Pot, after: Pot }

// Gives the cells that a step changed their old shape. A slump may since have moved clay into or
// out of them, so this returns false, and changes nothing, if it would make or lose any.
pub fn Pot.erase(edit self, footprint: Footprint) -> Bool {
  proved require fills_same_cells(footprint.after, self)

  claim result == (old self).can_erase(footprint)
  claim if result { is_erased_once(old self, self, footprint) } else { self == old self }
  claim if result { fills_same_cells(footprint.before, self) }

  // It always works unless something else has moved the wall.
  claim if has_same_wall(footprint.after, old self) { result }

  proof an_unmoved_wall_can_be_erased(self, footprint)

  // Taken back at once, a step leaves no trace, even if it wore a cell down into wetter clay.
  if @cells == footprint.after.cells {
    @cells = footprint.before.cells
    return true
  }

  cells = List.filled_by(rings * columns, at => @cell_without(footprint, spot_at(at)))
  proof owed_clay_adds_up(self, footprint, cells)

  // The sum can't overflow on the way, since no cell has more than all of the clay.
  prove every cell in cells { cell.thickness <= total_clay }
  prove every n in 0..=cells.size {
    0 <= cells[..n].sum(cell => cell.thickness) <= n * total_clay
  }

  if cells.sum(cell => cell.thickness) != total_clay { return false }
  @cells = cells
  true
}

fn Pot.cell_without(self, footprint: Footprint, spot: Spot) -> Cell {
  (was, pressed) = (footprint.before.at(spot), footprint.after.at(spot))
  if was.thickness == pressed.thickness and was.radius == pressed.radius { return @at(spot) }
  if @has_clay(spot) { return Cell { ..was, wetness: @at(spot).wetness } }

  below = spot.neighbor(:down) else panic("the bottom ring always has clay")
  Cell { ..was, wetness: @at(below).wetness }
}

pub spec fn fills_same_cells(before: Pot, after: Pot) -> Bool {
  every spot: Spot { after.has_clay(spot) == before.has_clay(spot) }
}

// The cell whose shape this spot is to have, once the step is taken back.
spec fn Pot.shape_owed(self, footprint: Footprint, spot: Spot) -> Cell {
  was = footprint.before.at(spot)
  if has_same_shape(was, footprint.after.at(spot)) { @at(spot) } else { was }
}

pub spec fn Pot.can_erase(self, footprint: Footprint) -> Bool {
  range_list(0, rings * columns).sum(at => @shape_owed(footprint, spot_at(at)).thickness)
    == total_clay
}

proof fn owed_clay_adds_up(pot: Pot, footprint: Footprint, cells: [Cell]) {
  require cells.size == rings * columns
  require every at, cell in cells {
    cell.thickness == pot.shape_owed(footprint, spot_at(at)).thickness
  }

  claim pot.can_erase(footprint) == (cells.sum(cell => cell.thickness) == total_clay)
}

proof fn an_unmoved_wall_can_be_erased(pot: Pot, footprint: Footprint) {
  claim if has_same_wall(footprint.after, pot) { pot.can_erase(footprint) }

  if not has_same_wall(footprint.after, pot) { return }

  owed_clay_adds_up(pot, footprint, footprint.before.cells)
}

// All that taking a step back does to the pot.
pub spec fn is_erased_once(before: Pot, after: Pot, footprint: Footprint) -> Bool {
  if before.cells == footprint.after.cells { return after.cells == footprint.before.cells }
  every spot: Spot {
    source = if before.has_clay(spot) { spot } else { spot.neighbor(:down) else spot }
    has_same_shape(before.shape_owed(footprint, spot), after.at(spot))
      and (not after.has_clay(spot) or after.at(spot).wetness == before.at(source).wetness)
  }
}

pub const strain_limit = 50

// How far the cell stands out from the one below it, or in from it.
pub fn Pot.overhang(self, spot: Spot) -> Int {
  claim result == (@at(spot).radius - @support_radius(spot)).abs()

  below = spot.neighbor(:down) else return 0
  (@at(spot).radius - @at(below).radius).abs()
}

// The bottom ring sits on the wheel, and so overhangs nothing.
pub spec fn Pot.support_radius(self, spot: Spot) -> Int {
  @at(Spot { ring: max(spot.ring - 1, 0), column: spot.column }).radius
}

// This is the number on the screen. It's rounded up, so that it's over the limit exactly when the
// unrounded one is.
pub fn Pot.strain(self, spot: Spot) -> Int {
  claim (result > strain_limit) == @is_overloaded(spot)
  claim if @has_clay(spot) {
    load = @overhang(spot) * @at(spot).wetness
    (result - 1) * @at(spot).thickness < load <= result * @at(spot).thickness
  } else {
    result == 0
  }

  cell = @at(spot)
  if cell.thickness == 0 { 0 } else { (@overhang(spot) * cell.wetness).ceil_div(cell.thickness) }
}

pub spec fn Pot.is_overloaded(self, spot: Spot) -> Bool {
  if spot.ring == 0 { return false }
  cell = @at(spot)
  below = @at(Spot { ring: spot.ring - 1, column: spot.column })
  cell.thickness > 0
    and (cell.radius - below.radius).abs() * cell.wetness > strain_limit * cell.thickness
}

pub fn Pot.ticks_over(self, spot: Spot) -> Int { @counts[index(spot)] }

// Whether the next tick slumps this cell.
pub fn Pot.is_due(self, spot: Spot) -> Bool {
  claim result == (@is_overloaded(spot) and @ticks_over(spot) == 20)

  @ticks_over(spot) == warning_ticks and @strain(spot) > strain_limit
}

// Slumps the cells that are due, and counts a tick against the others that are over the limit. Both
// go by the pot as the tick finds it. Returns whether anything slumped.
pub fn Pot.tick(edit self) -> Bool {
  claim is_slumped_once(old self, self) and has_counted_tick(old self, self)
  claim result == any spot: Spot { (old self).is_due(spot) }

  counts = List.filled_by(rings * columns, at => @next_count(spot_at(at)))
  has_fallen = @slump()
  @counts = counts
  has_fallen
}

fn Pot.next_count(self, spot: Spot) -> TicksOver {
  if @strain(spot) <= strain_limit or @is_due(spot) { 0 } else { @ticks_over(spot) + 1 }
}

// A cell's count starts again when a tick finds it within the limit, and when it slumps.
pub spec fn has_counted_tick(before: Pot, after: Pot) -> Bool {
  every spot: Spot {
    is_waiting = before.is_overloaded(spot) and not before.is_due(spot)
    after.ticks_over(spot) == (if is_waiting { before.ticks_over(spot) + 1 } else { 0 })
  }
}

pub spec fn has_same_counts(before: Pot, after: Pot) -> Bool { after.counts == before.counts }

// Each cell that's due sags halfway to the one below, and drops a third of its clay on it.
fn Pot.slump(edit self) -> Bool {
  claim every spot: Spot {
    (old self).is_due(spot) != stands((old self).at(spot), @at(spot))
  }

  // A wall that has dried is safe, whatever its shape.
  claim every spot: Spot {
    if (old self).at(spot).wetness == 0 { stands((old self).at(spot), @at(spot)) }
  }

  claim is_slumped_once(old self, self)
  claim result == any spot: Spot { (old self).is_due(spot) }

  // No cell vanishes or appears, and none sags away from where the one below it was, or past it.
  claim every spot: Spot {
    (was, support) = ((old self).at(spot).radius, (old self).support_radius(spot))
    @has_clay(spot) == (old self).has_clay(spot)
      and min(was, support) <= @at(spot).radius <= max(was, support)
  }

  before = copy self
  for at in 0..rings * columns {
    invariant every spot: Spot { has_slumped(before, @at(spot), spot, at) }
    invariant every spot: Spot {
      if index(spot) < at and before.is_due(spot) {
        @has_clay(spot) and @at(spot).radius != before.at(spot).radius
      } else {
        stands(before.at(spot), @at(spot))
      }
    }

    from = spot_at(at)
    if before.is_due(from) and from.neighbor(:down) is some(below) {
      cell = before.at(from)
      support = before.at(below).radius
      @cells[at].radius = support + (cell.radius - support) / 2
      @move_clay(from, below, cell.thickness / 3)
    }
  }

  self != before
}

// All that one slump does.
pub spec fn is_slumped_once(before: Pot, after: Pot) -> Bool {
  every spot: Spot { has_slumped(before, after.at(spot), spot, rings * columns) }
}

// Whether this is the cell at `spot`, once the first `done` cells have had their turn to slump.
spec fn has_slumped(before: Pot, after: Cell, spot: Spot, done: Int) -> Bool {
  was = before.at(spot)
  caught = if spot.neighbor(:up) is some(above) { before.dropped(above, done) } else { 0 }
  overhang = was.radius - before.support_radius(spot)
  sag = if before.falls(spot, done) { overhang - overhang / 2 } else { 0 }
  after.thickness == was.thickness - before.dropped(spot, done) + caught
    and after.radius == was.radius - sag
    and after.wetness == was.wetness
}

spec fn Pot.falls(self, spot: Spot, done: Int) -> Bool { index(spot) < done and @is_due(spot) }

spec fn Pot.dropped(self, spot: Spot, done: Int) -> Int {
  if @falls(spot, done) { @at(spot).thickness / 3 } else { 0 }
}

pub fn Pot.dry(edit self) {
  claim every spot: Spot { has_same_shape((old self).at(spot), @at(spot)) }
  claim every spot: Spot { @at(spot).wetness == max((old self).at(spot).wetness - 1, 0) }

  for edit cell in @cells { cell.wetness = max(cell.wetness - 1, 0) }
}

const wetness_per_thimble = 40

// Water wets the arc, and runs down the wall below it.
pub fn Pot.pour(edit self, arc: Arc) {
  claim every spot: Spot { has_same_shape((old self).at(spot), @at(spot)) }
  claim is_watered_once(old self, self, arc)

  for at, edit cell in @cells {
    if at / columns <= arc.center.ring and arc.spans(at % columns) {
      cell.wetness = min(cell.wetness + wetness_per_thimble, 100)
    }
  }
}

pub spec fn is_watered_once(before: Pot, after: Pot, arc: Arc) -> Bool {
  every spot: Spot {
    water = if spot.ring <= arc.center.ring and arc.spans(spot.column) { 40 } else { 0 }
    after.at(spot).wetness == min(before.at(spot).wetness + water, 100)
  }
}

pub spec fn has_same_shape(before: Cell, after: Cell) -> Bool {
  after.thickness == before.thickness and after.radius == before.radius
}

pub spec fn has_same_wall(before: Pot, after: Pot) -> Bool {
  every spot: Spot { has_same_shape(before.at(spot), after.at(spot)) }
}

// The average over all of the clay. It's rounded up, so it's 0 only once every cell is dry.
pub fn Pot.wetness(self) -> Int {
  claim never panics
  claim (result == 0) == every cell in @cells { cell.thickness == 0 or cell.wetness == 0 }

  // The sum can't overflow on the way, since no cell has more than all of the clay.
  prove every n in 0..=@cells.size {
    0 <= @cells[..n].sum(cell => cell.thickness * cell.wetness) <= n * 100 * total_clay
  }

  @cells.sum(cell => cell.thickness * cell.wetness).ceil_div(total_clay)
}
