import ./layout
import ./orders { Order }
import ./player { Player }
import ./pot { tread }

fn reading(pot: Pot, order: Order, ring: Ring) -> Text {
  draw(pot, order.target(pot, start: 0)).text().lines()[rings - 1 - ring].words().list().join(" ")
}

test "each ring says what it needs" {
  expect reading(Pot.new(), :jar, 0) == "in 1 0 80 12 0"
  expect reading(Pot.new(), :jar, 3) == "out 6 0 80 12 0"
  expect reading(Pot.new(), :jar, 6) == "raise"
  expect reading(Pot.new(), :jar, 9) == ""

  var cells = Pot.new().ring(0)
  expect need(cells, 12).0 == "ok" and need(cells, none).0 == "tamp"
  expect need(cells[1..] + [Cell { ..cells[0], thickness: 0 }], 12).0 == "raise"
  cells[3].radius = 10
  expect need(cells, 12).0 == "lumpy"
}

test "a ring's need leaves out its marked cells" {
  var pot = Pot.new()
  for (column, advice) in [(0, "ok"), (4, "ok"), (8, "ok"), (12, "ok"), (13, "lumpy")] {
    for _ in 0..2 { tread(edit pot, 0, :outside, :up, length: 1, column) }
    expect reading(pot, :planter, 0).starts_with(advice)
  }

  // With the flutes counted in, the ring's mean would be 11, and it would need "out 3".
  for column in [0, 4, 8, 12] {
    for _ in 0..2 { tread(edit pot, 1, :outside, :up, length: 1, column) }
  }

  expect reading(pot, :planter, 1).starts_with("out 2")
}

test "one deep dent sets off its ring's warning" {
  var pot = Pot.new()
  column = each(0..columns)
  for _ in 0..3 { tread(edit pot, 3, :outside, :left, length: 1, column) }
  expect reading(pot, :cup, 3) == "in 3 6 80 9 54!"
}

test "a strain is gold above two thirds of the limit, and green below" {
  (seconds, strain, color) = each((0, "34", palette.gold), (1, "33", palette.green))
  var player = Player.new()
  player.press("kkUUULLLLL")
  player.skip_seconds(seconds)
  row = player.frame(:true_color).runs()[layout.ring_row(3)]
  number = row.last_where(run => not run.text.is_blank()) else panic("the row is blank")
  expect number.text.trim() == strain and number.style.color == color
}
