pub fn ring_spots(ring: Int) -> List<Spot> {
  List.filled_by(columns, column => Spot { ring, column })
}

pub fn all_spots() -> List<Spot> { List.filled_by(rings, ring_spots).flat_map(ring => ring) }

test "the wall joins up sideways, and ends at the top and the bottom" {
  corner = Spot { ring: 0, column: 0 }
  expect corner.neighbor(:left) == Spot { ring: 0, column: 15 }
  expect corner.neighbor(:up) == Spot { ring: 1, column: 0 }
  expect corner.neighbor(:down) is none
  expect Spot { ring: 11, column: 0 }.neighbor(:up) is none
}

test "an arc reaches across the seam" {
  arc = Arc { center: Spot { ring: 2, column: 0 }, length: 4 }
  column = each(0..columns)
  expect arc.spans(column) == [15, 0, 1, 2].has(column)
}

test "an arc spans as many columns as it is long" (arc: Arc) {
  var spanned = 0
  for column in 0..columns {
    if arc.spans(column) { spanned += 1 }
  }

  expect spanned == arc.length
}
