// Places on the pot's wall, which is a stack of rings that are each cut into columns.

pub const rings = 12
pub const columns = 16

// Ring 0 sits on the wheel.
pub type Ring = Int where 0 <= it < rings
pub type Column = Int where 0 <= it < columns
pub data Spot { ring: Ring, column: Column }
pub type Direction = up | down | left | right

pub table opposite(direction: Direction) -> Direction {
  :up    => :down
  :down  => :up
  :left  => :right
  :right => :left
}

// Counts columns around the pot, in either direction.
pub fn around(column: Int) -> Column { column.floor_mod(columns) }

// There's no neighbor below the bottom ring or above the top one.
pub fn Spot.neighbor(self, direction: Direction) -> Spot? {
  claim if result is some(next) {
    rings_apart = (next.ring - @ring).abs()
    columns_apart = (next.column - @column).abs()
    rings_apart + min(columns_apart, columns - columns_apart) == 1
  }

  match direction {
    :up => Spot { ring: try Ring.of(@ring + 1), column: @column }
    :down => Spot { ring: try Ring.of(@ring - 1), column: @column }
    :left => Spot { ring: @ring, column: around(@column - 1) }
    :right => Spot { ring: @ring, column: around(@column + 1) }
  }
}

pub type ArcLength = Int where 1 <= it <= columns

// A run of cells in one ring. If its length is even, the extra cell is right of the center.
pub data Arc { center: Spot, length: ArcLength }

pub fn Arc.spans(self, column: Column) -> Bool {
  first = @center.column - (@length - 1) / 2
  around(column - first) < @length
}

pub fn Arc.covers(self, spot: Spot) -> Bool {
  claim if spot == @center { result }
  claim if @length == 1 { result == (spot == @center) }
  claim if @length == columns { result == (spot.ring == @center.ring) }

  spot.ring == @center.ring and @spans(spot.column)
}
