// The clay on the wheel. Each way of changing it has a part of its own.
part pot/pressing, pot/taking_back, pot/slumping, pot/water, pot/symmetry

import ./grid { Arc, Column, Direction, Ring, Spot, columns, rings }

pub const min_radius = 4
pub const max_radius = 22

pub type Radius = Int where min_radius <= it <= max_radius
pub type Wetness = Int where 0 <= it <= 100

// `thickness` counts whole units of clay. In a cell that has none, the other fields mean nothing.
pub data Cell { thickness: Size, radius: Radius, wetness: Wetness }

pub fn Cell.is_soft(self) -> Bool { @thickness > 0 and @wetness > 0 }

// The potter leaves a squat cylinder.
const starting_rings = 6
const starting_cell = Cell { thickness: 12, radius: 12, wetness: 80 }
pub const total_clay = starting_rings * columns * starting_cell.thickness

// A cell stands through this many ticks over the limit, which is a second, and slumps on the next.
const warning_ticks = 20
type TicksOver = Int where 0 <= it <= warning_ticks

// `counts` has the ticks in a row that have found each place over the limit. They're kept apart
// from the cells, so that they don't travel with the clay.
pub type Pot { cells: List<Cell>, counts: List<TicksOver> }
  claim @cells.size == rings * columns and @counts.size == rings * columns

  // Nothing but time hurries a slump, or puts it off.
  claim every method except [tick] { @counts == old @counts }

  // No clay is ever made or lost.
  claim @cells.sum(cell => cell.thickness) == total_clay

  // The wall has no holes, and all of its clay rests on the wheel or on more clay.
  claim every at in 0..columns { @cells[at].thickness > 0 }
  claim every at in columns..@cells.size {
    @cells[at].thickness == 0 or @cells[at - columns].thickness > 0
  }

pub fn Pot.new() -> Pot {
  wall = List.filled(starting_rings * columns, starting_cell)
  air = List.filled((rings - starting_rings) * columns, Cell { ..starting_cell, thickness: 0 })
  Pot { cells: wall + air, counts: List.filled(rings * columns, 0) }
}

fn index(spot: Spot) -> Size { spot.ring * columns + spot.column }

fn spot_at(at: Int) -> Spot { Spot { ring: at / columns, column: at % columns } }

pub fn Pot.at(self, spot: Spot) -> Cell { @cells[index(spot)] }

pub fn Pot.has_clay(self, spot: Spot) -> Bool { @at(spot).thickness > 0 }

// Whether there's no clay directly above this spot.
pub fn Pot.is_rim(self, spot: Spot) -> Bool {
  claim result == (spot.ring == rings - 1 or @cells[index(spot) + columns].thickness == 0)

  not (spot.neighbor(:up) is some(above) and @has_clay(above))
}

// Returns the cells of a ring that have clay.
pub fn Pot.ring(self, ring: Ring) -> List<Cell> {
  @cells[ring * columns..(ring + 1) * columns].filter(cell => cell.thickness > 0)
}

// How far a cell stands out from its ring's median radius. It's none if the cell has no clay.
pub fn Pot.relief(self, spot: Spot) -> Int? {
  if not @has_clay(spot) { return none }
  radii = @ring(spot.ring).map(cell => cell.radius).sorted()
  @at(spot).radius - radii[radii.size / 2]
}

// Clay that starts a new cell brings its radius and its wetness along.
fn Pot.move_clay(edit self, from: Spot, to: Spot, units: Size) {
  proved require from != to and units <= @at(from).thickness
  proved require units == 0 or to.ring == 0 or @cells[index(to) - columns].thickness > 0
  proved require units == 0
    or units < @at(from).thickness
    or (to.ring < from.ring and @is_rim(from))

  source = @at(from)
  target = if @has_clay(to) { @at(to) } else { Cell { ..source, thickness: 0 } }
  @cells[index(from)].thickness -= units
  @cells[index(to)] = Cell { ..target, thickness: target.thickness + units }
}

pub spec fn has_same_shape(before: Cell, after: Cell) -> Bool {
  after.thickness == before.thickness and after.radius == before.radius
}

pub spec fn has_same_wall(before: Pot, after: Pot) -> Bool {
  every spot: Spot { has_same_shape(before.at(spot), after.at(spot)) }
}

// The cell may have gained clay, but the clay that it had is where it was.
pub spec fn stands(before: Cell, after: Cell) -> Bool {
  after.thickness >= before.thickness and (before.thickness == 0 or after.radius == before.radius)
}
