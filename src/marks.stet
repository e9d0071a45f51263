// The cells that an order wants sunk or standing out.
import ./grid { Column, Ring, Spot }

type Relief = Int where -4 <= it <= 4

// `offset` counts columns to the right of the leftmost mark.
pub data Mark { ring: Ring, offset: Column, relief: Relief }

// Where the mark is on the pot, if the leftmost one is in column `turn`.
pub fn Mark.spot(self, turn: Column) -> Spot {
  Spot { ring: @ring, column: grid.around(turn + @offset) }
}

const thumb_rest_marks: List<Mark> = [
  Mark { ring: 2, offset: 0, relief: -4 },
  Mark { ring: 2, offset: 1, relief: -4 },
  Mark { ring: 3, offset: 0, relief: -4 },
  Mark { ring: 3, offset: 1, relief: -4 },
]

const spout_marks: List<Mark> = [
  Mark { ring: 6, offset: 1, relief: 2 },
  Mark { ring: 7, offset: 0, relief: 2 },
  Mark { ring: 7, offset: 1, relief: 4 },
  Mark { ring: 7, offset: 2, relief: 2 },
]

const flute_marks: List<Mark> = flute(0) + flute(4) + flute(8) + flute(12)

fn flute(offset: Column) -> List<Mark> {
  List.filled_by(4, ring => Mark { ring, offset, relief: if ring < 3 { -4 } else { -2 } })
}

pub table Decoration | marks: [Mark] {
  thumb_rest         | thumb_rest_marks
  spout              | spout_marks
  flutes             | flute_marks
}
