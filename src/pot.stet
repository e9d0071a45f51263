// The clay on the wheel, and everything that can change it.
import ./grid { Arc, Direction, Ring, Spot, columns, rings }

pub const min_radius = 4
pub const max_radius = 22

pub type Radius = Int where min_radius <= it <= max_radius
pub type Wetness = Int where 0 <= it <= 100

// `clay` counts whole units, and is the wall's thickness there. In a cell that has none, the other
// fields mean nothing.
pub data Cell { clay: Size, radius: Radius, wetness: Wetness }

pub fn Cell.is_soft(self) -> Bool { @clay > 0 and @wetness > 0 }

// The potter leaves a squat cylinder.
const starting_rings = 6
const starting_cell = Cell { clay: 12, radius: 12, wetness: 80 }
pub const total_clay = starting_rings * columns * starting_cell.clay

pub type Pot { cells: List<Cell> }
  claim @cells.size == rings * columns

  // No clay is ever made or lost.
  claim @cells.sum(cell => cell.clay) == total_clay

pub fn Pot.new() -> Pot {
  wall = List.filled(starting_rings * columns, starting_cell)
  air = List.filled((rings - starting_rings) * columns, Cell { ..starting_cell, clay: 0 })
  Pot { cells: wall + air }
}

fn index(spot: Spot) -> Size { spot.ring * columns + spot.column }

pub fn Pot.at(self, spot: Spot) -> Cell { @cells[index(spot)] }

pub fn Pot.has_clay(self, spot: Spot) -> Bool { @at(spot).clay > 0 }

// Whether there's no clay directly above this spot.
pub fn Pot.is_rim(self, spot: Spot) -> Bool {
  not (spot.neighbor(:up) is some(above) and @has_clay(above))
}

// Returns the cells of a ring that have clay.
pub fn Pot.ring(self, ring: Ring) -> List<Cell> {
  @cells[ring * columns..(ring + 1) * columns].filter(cell => cell.clay > 0)
}

pub type Side = outside | inside

// One footfall: the wall gives way from `side`, and clay is squeezed toward `flow`.
pub data Press { arc: Arc, side: Side, flow: Direction }

pub fn Pot.press(edit self, press: Press) {
  // Clay outside the arc isn't pressed.
  claim every spot: Spot {
    if not press.arc.covers(spot) { stands(old @at(spot), @at(spot)) }
  }

  // Each cell loses what's squeezed out of it, and gains only what its neighbor loses.
  claim every spot: Spot {
    @at(spot).clay
      == (old self).at(spot).clay
        - (old self).outflow(press, spot)
        + (old self).inflow(press, spot, columns)
  }

  // The whole arc is pressed at once, so each amount comes from the pot as it was.
  before = copy self
  @bend(press.arc, press.side)
  for column in 0..columns {
    invariant every spot: Spot {
      if not press.arc.covers(spot) { stands(before.at(spot), @at(spot)) }
    }

    invariant every spot: Spot {
      @at(spot).clay
        == before.at(spot).clay
          - (if spot.column < column { before.outflow(press, spot) } else { 0 })
          + before.inflow(press, spot, column)
    }

    from = Spot { ring: press.arc.center.ring, column }
    if from.neighbor(press.flow) is some(to) { @move_clay(from, to, before.outflow(press, from)) }
  }
}

// The cell may have gained clay, but the clay that it had is where it was.
pub spec fn stands(before: Cell, after: Cell) -> Bool {
  after.clay >= before.clay and (before.clay == 0 or after.radius == before.radius)
}

// What a press squeezes into this spot from its neighbor, if that's in the first `done` columns.
spec fn Pot.inflow(self, press: Press, spot: Spot, done: Int) -> Int {
  source = spot.neighbor(grid.opposite(press.flow)) else return 0
  if source.column < done { @outflow(press, source) } else { 0 }
}

// A pressed cell gives its neighbor one unit, and about a third of any more that it has than the
// neighbor does, so walking evens a wall out.
fn Pot.outflow(self, press: Press, spot: Spot) -> Size {
  claim result <= @at(spot).clay
  claim if not press.arc.covers(spot) { result == 0 }

  cell = @at(spot)
  if not press.arc.covers(spot) or not cell.is_soft() { return 0 }
  to = spot.neighbor(press.flow) else return 0
  if to.neighbor(:down) is some(support) and not @has_clay(support) { return 0 }

  // Only the rim can be trodden away altogether, so the wall never gets a hole.
  spare = if press.flow is :down and @is_rim(spot) { cell.clay } else { cell.clay - 1 }
  surplus = max(cell.clay - @at(to).clay, 0)
  min(1 + (surplus + 1) / 3, spare)
}

// Clay that starts a new cell brings its radius and its wetness along.
fn Pot.move_clay(edit self, from: Spot, to: Spot, units: Size) {
  require from != to and units <= @at(from).clay

  source = @at(from)
  target = if @has_clay(to) { @at(to) } else { Cell { ..source, clay: 0 } }
  @cells[index(from)].clay -= units
  @cells[index(to)] = Cell { ..target, clay: target.clay + units }
}

// On an arc this short, her weight sinks twice as deep.
pub const max_dent_length = 3

// Her foot sinks in from the clay that stands out furthest toward it, and misses whatever lies
// deeper. That's how a step on a fast wheel makes a dented ring round again.
fn Pot.bend(edit self, arc: Arc, side: Side) {
  claim every spot: Spot { @at(spot).clay == (old self).at(spot).clay }
  claim every spot: Spot { arc.covers(spot) or @at(spot) == (old self).at(spot) }

  var narrowest: Radius = max_radius, widest: Radius = min_radius
  for column in 0..columns {
    cell = @at(Spot { ring: arc.center.ring, column })
    if arc.spans(column) and cell.is_soft() {
      narrowest = min(narrowest, cell.radius)
      widest = max(widest, cell.radius)
    }
  }

  depth = if arc.length <= max_dent_length { 2 } else { 1 }
  for column in 0..columns {
    spot = Spot { ring: arc.center.ring, column }
    cell = @at(spot)
    if arc.spans(column) and cell.is_soft() {
      @cells[index(spot)].radius = match side {
        :outside => min(cell.radius, max(widest - depth, min_radius))
        :inside => max(cell.radius, min(narrowest + depth, max_radius))
      }
    }
  }
}
