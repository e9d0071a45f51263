// The hint, once a mark has gone too far.
import ./model
import ./orders { Order }
import ./studio { Step }
import ./grid { all_spots }
import ./player { Player }
import /test/keys { jug_shape, mug_shape, planter_shape, spout, thumb_rest }

// She's on one of the marks, and the wheel is slow.
fn Player.finished(order: Order) -> Player {
  var player = Player.new(order)
  match order.decoration() else panic("it has no marks") {
    :thumb_rest => player.press(mug_shape + thumb_rest)
    :spout => player.press(jug_shape + spout)
    :flutes => {
      player.press(planter_shape)
      for flute in [0, 4, 8, 12] {
        player.press("k")
        while player.app.work.her_column() != flute { player.skip(1) }
        player.press("UbbbUUUDDDD")
      }

      player.press("U")
    }
  }

  expect player.screen().contains("shape 100%  marks 100%")
  player
}

test "after one step too many, the hint says to tread it back from the other side" {
  (order, key, marks, number, advice) = each(
    (Order.mug, "L", 87, "+2", "+ from inside"),
    (Order.jug, "x", 87, "Her cell needs -2", "- from outside"),
    (Order.planter, "L", 96, "+2", "+ from inside"),
  )
  var player = Player.finished(order)
  player.press(key)
  expect player.screen().contains("marks {marks}%") and player.screen().count(number) == 1
  expect player.hint() == "A mark has gone too far, so brake to one cell, and tread each {advice}."
}

test "while any mark falls short, the usual advice stays" {
  var player = Player.new(:mug)
  player.press("{mug_shape}bbbxxx")
  expect player.screen().contains("Her cell needs +2") and player.screen().count("-4") == 3
  expect player.hint()
    == "For the thumb rest, brake with b to one cell, and tread each - from outside."
}

// Each marked cell's mark and its relief, by the plain judge. They all have to have clay.
fn Player.marked_cells(self) -> List<(Int, Int)> {
  (order, clay) = (@app.order, @app.work.pot)
  turn = model.judge(order, clay, @app.work.her_column()).turn
  all_spots()
    .filter(spot => model.mark(order, turn, spot) != 0)
    .map(spot => (model.mark(order, turn, spot), model.relief(clay, spot)))
}

fn Player.expect_useful_hint(edit self) {
  hint = @hint()
  if not hint.contains("tread") { return }

  cells = @marked_cells()
  is_any_short = cells.any(((mark, relief)) => if mark < 0 { relief > mark } else { relief < mark })
  expect hint.contains("too far") != is_any_short

  // She's only sent to a number that's there, and from the side that mends it.
  if hint.contains("each -") {
    expect hint.ends_with("from outside.") and cells.any(((mark, relief)) => relief > mark)
  } else if hint.contains("each +") {
    expect hint.ends_with("from inside.") and cells.any(((mark, relief)) => relief < mark)
  } else {
    expect is_any_short
  }
}

test "however she strays over finished marks, the hint says what would mend them" (
  path: List<Step>,
) {
  set_time_limit(120s)
  for order in [Order.mug, :jug, :planter] {
    var player = Player.finished(order)
    for step in path.first_items(10) {
      player.act(:step(step))
      player.expect_useful_hint()
    }
  }
}
