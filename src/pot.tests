import ./grid { ArcLength, Column }

// One step, without the sprite or the wheel. Other modules' tests shape their pots with this too.
pub fn tread(
  edit pot: Pot,
  ring: Ring,
  side: Side,
  flow: Direction,
  length: ArcLength = columns,
  column: Column = 0,
) {
  pot.press(Press { arc: Arc { center: Spot { ring, column }, length }, side, flow })
}

fn Pot.cell(self, ring: Ring, column: Column) -> Cell { @at(Spot { ring, column }) }

fn Pot.is_round(self, ring: Ring, thickness: Int, radius: Int) -> Bool {
  @ring(ring).count(cell => cell.thickness == thickness and cell.radius == radius) == columns
}

test "a whole ring narrows from outside, and widens from inside" {
  var pot = Pot.new()
  tread(edit pot, 1, :outside, :left)
  tread(edit pot, 3, :inside, :up)
  expect pot.is_round(1, thickness: 12, radius: 11)
  expect pot.is_round(3, thickness: 11, radius: 13)
  expect pot.is_round(4, thickness: 13, radius: 12)
}

test "a short arc leaves a dent, with its clay beside it" {
  var pot = Pot.new()
  tread(edit pot, 2, :outside, :left, length: 1)
  expect pot.cell(2, 0) == Cell { thickness: 11, radius: 10, wetness: 80 }
  expect pot.cell(2, 15) == Cell { thickness: 13, radius: 12, wetness: 80 }
  expect pot.cell(2, 1) == starting_cell
}

test "a cell passes on one unit, and about a third of any more that it has than its neighbor" {
  (surplus, passed) = each((-6, 1), (0, 1), (1, 1), (2, 2), (4, 2), (5, 3), (7, 3), (8, 4))
  var pot = Pot.new()
  thicker = Spot { ring: 2, column: if surplus > 0 { 0 } else { 1 } }
  pot.move_clay(Spot { ring: 0, column: 8 }, thicker, surplus.abs())
  before = copy pot
  tread(edit pot, 2, :outside, :right, length: 1)
  expect pot.cell(2, 0).thickness == before.cell(2, 0).thickness - passed
  expect pot.cell(2, 1).thickness == before.cell(2, 1).thickness + passed
}

test "relief is measured from the ring's median, which is the larger of two middle radii" {
  (length, pressed, untouched) = each((7, -1, 0), (8, -1, 0), (9, 0, 1))
  var pot = Pot.new()
  tread(edit pot, 2, :outside, :left, length)
  expect pot.relief(Spot { ring: 2, column: 0 }) == pressed
  expect pot.relief(Spot { ring: 2, column: 8 }) == untouched
  expect pot.relief(Spot { ring: 6, column: 0 }) is none
}

test "pressing the whole ring takes a dent out" {
  var pot = Pot.new()
  tread(edit pot, 2, :outside, :up, length: 1)
  for _ in 0..2 { tread(edit pot, 2, :inside, :right) }
  expect pot.ring(2).all(cell => cell.radius == 12)
}

test "clay squeezed past the rim makes a new ring, which can be trodden down again" {
  var pot = Pot.new()
  tread(edit pot, 5, :outside, :up)
  expect pot.is_round(5, thickness: 7, radius: 11) and pot.is_round(6, thickness: 5, radius: 11)
  for _ in 0..5 { tread(edit pot, 6, :outside, :down) }
  expect pot.is_round(5, thickness: 12, radius: 11) and pot.ring(6).is_empty()
}

test "the wall stops at its narrowest and its widest" {
  var pot = Pot.new()
  for _ in 0..30 {
    tread(edit pot, 0, :outside, :down)
    tread(edit pot, 2, :inside, :up)
  }

  expect pot.is_round(0, thickness: 12, radius: 4) and pot.is_round(2, thickness: 1, radius: 22)
}

test "no presses make a hole, or leave clay in the air" (presses: List<(Press, u8)>) {
  var pot = Pot.new()
  for (press, repeats) in presses {
    for _ in 0..=repeats % 16 { pot.press(press) }
    expect pot.ring(0).size == columns
    for at in columns..pot.cells.size {
      expect pot.cells[at].thickness == 0 or pot.cells[at - columns].thickness > 0
    }
  }
}

// The top ring stands out by `overhang`.
fn flared(overhang: Int) -> Pot {
  var pot = Pot.new()
  for _ in 0..overhang { tread(edit pot, 5, :inside, :left) }
  pot
}

// Ticks without drying, and returns how many ticks it took for something to slump.
fn Pot.ticks_to_slump(edit self) -> Int? {
  for ticks in 1..=100 {
    if @tick() { return ticks }
  }

  none
}

test "a wall holds at the limit, and slumps just over it" {
  rim = Spot { ring: 5, column: 0 }
  var pot = flared(8)
  for _ in 0..4 { pot.dry() }
  var drier = copy pot
  drier.dry()
  expect drier.strain(rim) == 50 and pot.strain(rim) == 51
  expect drier.ticks_to_slump() is none and drier.is_round(5, thickness: 12, radius: 20)
  expect pot.ticks_to_slump() == 21
  expect pot.is_round(5, thickness: 8, radius: 16) and pot.is_round(4, thickness: 16, radius: 12)
}

test "a slump that overloads the ring above leaves it a second of its own" {
  var pot = flared(10)
  for _ in 0..10 { tread(edit pot, 4, :inside, :left) }
  tread(edit pot, 5, :inside, :up)
  tread(edit pot, 5, :inside, :up)
  expect pot.ticks_to_slump() == 21 and pot.cell(4, 0).radius == 17 and pot.cell(5, 0).radius == 22
  expect pot.ticks_to_slump() == 21 and pot.cell(5, 0).radius == 19
}

test "a cell that's still over the limit after it slumps gets another second" {
  var pot = flared(10)
  for _ in 0..3 { tread(edit pot, 5, :inside, :down) }
  expect pot.ticks_to_slump() == 21 and pot.strain(Spot { ring: 5, column: 0 }) > 50
  expect pot.ticks_to_slump() == 21
}

test "only a tick that finds a cell within the limit starts its count again" {
  (ticks_within, ticks_left) = each((0, 11), (1, 21))
  var pot = flared(8)
  for _ in 0..10 { expect not pot.tick() }
  tread(edit pot, 5, :outside, :left)
  for _ in 0..ticks_within { expect not pot.tick() }
  tread(edit pot, 5, :inside, :left)
  expect pot.ticks_to_slump() == ticks_left
}

test "clay that starts a new cell doesn't bring its count along" {
  var pot = flared(8)
  for _ in 0..10 { expect not pot.tick() }
  tread(edit pot, 5, :inside, :up)
  expect pot.ticks_over(Spot { ring: 5, column: 0 }) == 10
  expect pot.ring(6).size == columns and pot.ticks_over(Spot { ring: 6, column: 0 }) == 0
}

test "dry clay doesn't give" (press: Press) {
  var pot = Pot.new()
  for _ in 0..80 { pot.dry() }
  before = copy pot
  pot.press(press)
  expect pot.wetness() == 0
  for ring in 0..rings { expect pot.ring(ring) == before.ring(ring) }
}

test "water runs down from the arc, and soaks in only so far" {
  var pot = Pot.new()
  for _ in 0..30 { pot.dry() }
  arc = Arc { center: Spot { ring: 2, column: 0 }, length: 3 }
  pot.pour(arc)
  expect pot.cell(2, 15).wetness == 90 and pot.cell(0, 1).wetness == 90
  expect pot.cell(3, 0).wetness == 50 and pot.cell(2, 2).wetness == 50
  pot.pour(arc)
  expect pot.cell(2, 0).wetness == 100
}
