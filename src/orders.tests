import random
import ./grid { Arc, Direction, Spot }
import ./model
import ./pot { Press, Side, tread }

fn cup(too_wide_by: Int) -> Pot {
  var pot = Pot.new()
  for ring, wanted in Order.cup.radii {
    for _ in wanted + too_wide_by..12 { tread(edit pot, ring, :outside, :left) }
  }

  pot
}

test "the untouched pot fills no order" {
  expect each(Order.all).score(Pot.new()).percent_match() < 50
}

test "a closer pot is a better match" {
  (miss, percent, stars) = each((0, 100, 3), (1, 80, 1), (2, 50, 0), (3, 20, 0))
  expect Order.cup.score(cup(miss)).percent_match() == percent
    and Order.cup.stars(cup(miss)) == stars
}

test "the stars come at 80%, 90% and 97%" {
  // Each cell that's two units too narrow costs a little over half a percent.
  (dents, percent, stars) =
    each((5, 97, 3), (6, 96, 2), (19, 90, 2), (20, 89, 1), (38, 80, 1), (39, 79, 0))
  var pot = cup(0)
  for at in 0..dents {
    tread(edit pot, at / columns, :outside, :left, length: 1, column: at % columns)
  }

  expect Order.cup.score(pot).percent_match() == percent and Order.cup.stars(pot) == stars
}

test "one dent spoils a perfect match" {
  var pot = cup(0)
  tread(edit pot, 3, :outside, :left, length: 1)
  expect Order.cup.score(pot).percent_match() == 99
}

test "a ring too many counts against the pot" {
  var pot = cup(0)
  tread(edit pot, 5, :outside, :up)
  tread(edit pot, 5, :inside, :left)
  expect Order.cup.score(pot).percent_match() == 85
}

// Steps of every kind, with most of them dents, so that some look like marks. With one seed, every
// `facing` gives the same pot, turned by that many columns.
fn trodden_pot(seed: u32, facing: Column = 0) -> Pot {
  var rng = random.new(seed), pot = Pot.new()
  for ring in 5..5 + rng.below(4) {
    for _ in 0..2 { tread(edit pot, ring, :outside, :up) }
  }

  for _ in 0..rng.below(60) {
    center = Spot { ring: rng.below(9), column: grid.around(facing + rng.below(6)) }
    length = if rng.below(4) == 0 { rng.between(1, columns) } else { 1 }
    side: Side = if rng.below(2) == 0 { :outside } else { :inside }
    press = Press { arc: Arc { center, length }, side, flow: Direction.all[rng.below(4)] }
    for _ in 0..rng.between(1, 3) { pot.press(press) }
  }

  pot
}

test "the turn and the scores are those of a plain judge" (seed: u32, her_column: Column) {
  pot = trodden_pot(seed)
  for order in Order.all {
    expected = model.judge(order, pot, her_column)
    expect order.target(pot, her_column).turn == expected.turn
    expect order.score(pot) == Score { shape: expected.shape(), marks: expected.marks() }
    expect order.score(pot).percent_match() == min(expected.shape(), expected.marks() else 100)
  }
}

test "which way the pot faces never changes its scores" (seed: u32, facing: Column) {
  (pot, turned) = (trodden_pot(seed), trodden_pot(seed, facing))
  for order in Order.all { expect order.score(turned) == order.score(pot) }
}

test "a round pot of just the right shape earns no star for an order with marks" {
  (order, marks) = each((Order.mug, 0), (Order.jug, 37), (Order.planter, 12))
  var pot = Pot.new()
  for ring in 5..order.radii.size - 1 { tread(edit pot, ring, :outside, :up) }
  for ring, wanted in order.radii {
    while pot.ring(ring)[0].radius > wanted { tread(edit pot, ring, :outside, :left) }
    while pot.ring(ring)[0].radius < wanted { tread(edit pot, ring, :inside, :left) }
  }

  expect order.score(pot) == Score { shape: 100, marks } and order.stars(pot) == 0
}
