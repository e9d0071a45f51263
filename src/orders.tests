import ./grid { Arc, ArcLength, Direction, Spot }
import ./pot { Press, Side }

fn tread(edit clay: Pot, ring: Ring, side: Side, flow: Direction, length: ArcLength = columns) {
  clay.press(Press { arc: Arc { center: Spot { ring, column: 0 }, length }, side, flow })
}

fn cup(too_wide_by: Int) -> Pot {
  var clay = Pot.new()
  for ring, wanted in Order.cup.radii {
    for _ in wanted + too_wide_by..12 { tread(edit clay, ring, :outside, :left) }
  }

  clay
}

test "the untouched pot fills no order" { expect each(Order.all).percent_match(Pot.new()) < 50 }

test "a closer pot is a better match" {
  (miss, percent, stars) = each((0, 100, 3), (1, 80, 1), (2, 50, 0), (3, 20, 0))
  expect Order.cup.percent_match(cup(miss)) == percent and Order.cup.stars(cup(miss)) == stars
}

test "the stars come at 80%, 90% and 97%" {
  // Each cell that's two units too narrow costs a little over half a percent.
  (dents, percent, stars) =
    each((5, 97, 3), (6, 96, 2), (19, 90, 2), (20, 89, 1), (38, 80, 1), (39, 79, 0))
  var clay = cup(0)
  for at in 0..dents {
    arc = Arc { center: Spot { ring: at / columns, column: at % columns }, length: 1 }
    clay.press(Press { arc, side: :outside, flow: :left })
  }

  expect Order.cup.percent_match(clay) == percent and Order.cup.stars(clay) == stars
}

test "one dent spoils a perfect match" {
  var clay = cup(0)
  tread(edit clay, 3, :outside, :left, length: 1)
  expect Order.cup.percent_match(clay) == 99
}

test "a ring too many counts against the pot" {
  var clay = cup(0)
  tread(edit clay, 5, :outside, :up)
  tread(edit clay, 5, :inside, :left)
  expect Order.cup.percent_match(clay) == 85
}
