// Places on the pot's wall, which is a stack of rings that are each cut into columns.

pub const rings = 12
pub const columns = 16

// Ring 0 sits on the wheel.
pub type Ring = Int where 0 <= it < rings
pub type Column = Int where 0 <= it < columns
pub data Spot { ring: Ring, column: Column }
pub type Direction = up | down | left | right

pub table opposite(direction: Direction) -> Direction {
  :up    => :down
  :down  => :up
  :left  => :right
  :right => :left
}

// Counts columns around the pot, in either direction.
pub fn around(column: Int) -> Column { column.floor_mod(columns) }

pub spec fn columns_rightward(from: Column, to: Column) -> Int {
  if from <= to { to - from } else { to + columns - from }
}

pub spec fn Spot.turned(self, angle: Column) -> Spot {
  Spot { ring: @ring, column: around(@column + angle) }
}

// There's no neighbor below the bottom ring or above the top one.
pub fn Spot.neighbor(self, direction: Direction) -> Spot? {
  claim if result is some(next) {
    rings_apart = (next.ring - @ring).abs()
    columns_apart = (next.column - @column).abs()
    rings_apart + min(columns_apart, columns - columns_apart) == 1
  }

  claim (result is none)
    == ((direction is :down and @ring == 0) or (direction is :up and @ring == rings - 1))

  claim if result is some(next) {
    match direction {
      :up => next.ring == @ring + 1
      :down => next.ring == @ring - 1
      :left => columns_rightward(next.column, @column) == 1
      :right => columns_rightward(@column, next.column) == 1
    }
  }

  match direction {
    :up => Spot { ring: try Ring.of(@ring + 1), column: @column }
    :down => Spot { ring: try Ring.of(@ring - 1), column: @column }
    :left => Spot { ring: @ring, column: around(@column - 1) }
    :right => Spot { ring: @ring, column: around(@column + 1) }
  }
}

pub type ArcLength = Int where 1 <= it <= columns

// A run of cells in one ring. If its length is even, the extra cell is right of the center.
pub data Arc { center: Spot, length: ArcLength }

pub fn Arc.spans(self, column: Column) -> Bool {
  // It has its center, and the other `length - 1` columns are shared between the two sides.
  claim result
    == (columns_rightward(@center.column, column) <= @length / 2
      or columns_rightward(column, @center.column) <= (@length - 1) / 2)

  first = @center.column - (@length - 1) / 2
  around(column - first) < @length
}

pub fn Arc.covers(self, spot: Spot) -> Bool {
  claim if spot.ring == @center.ring { result == @spans(spot.column) } else { not result }
  claim if spot == @center { result }
  claim if @length == 1 { result == (spot == @center) }
  claim if @length == columns { result == (spot.ring == @center.ring) }

  spot.ring == @center.ring and @spans(spot.column)
}
