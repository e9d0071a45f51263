import ./grid { Arc }
import ./pot { Press }

fn reading(clay: Pot, order: Order, ring: Ring) -> Text {
  draw(clay, order).text().lines()[rings - 1 - ring].words().list().join(" ")
}

test "each ring says what it needs" {
  expect reading(Pot.new(), :jar, 0) == "in 1 0 80 12 0"
  expect reading(Pot.new(), :jar, 3) == "out 6 0 80 12 0"
  expect reading(Pot.new(), :jar, 6) == "raise"
  expect reading(Pot.new(), :jar, 9) == ""

  var cells = Pot.new().ring(0)
  expect need(cells, 12).0 == "ok" and need(cells, none).0 == "tamp"
  expect need(cells[1..], 12).0 == "raise"
  cells[3].radius = 10
  expect need(cells, 12).0 == "lumpy"
}

test "one deep dent sets off its ring's warning" {
  var clay = Pot.new()
  arc = Arc { center: Spot { ring: 3, column: each(0..columns) }, length: 1 }
  for _ in 0..3 { clay.press(Press { arc, side: :outside, flow: :left }) }
  expect reading(clay, :cup, 3) == "in 3 6 80 9 54!"
}
