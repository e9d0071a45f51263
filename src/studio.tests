import ./player { Player }
import /test/keys { fetch_water }

test "she climbs the outside, crosses the rim and can't leave by the inside" {
  var player = Player.new()
  player.press("UUUUUU")
  expect player.app.work.place == :wall(Spot { ring: 5, column: 8 }, :outside)
  player.press("U")
  expect player.app.work.place == :wall(Spot { ring: 5, column: 8 }, :inside)
  expect player.app.work.pot.ring(6).is_empty()
  player.press("DDDDDDD")
  expect player.app.work.place == :wall(Spot { ring: 0, column: 8 }, :inside)
}

test "the same step shapes a ring, an arc or a dent as the wheel coasts down" {
  (seconds, cells, radius) = each((0, 16, 11), (16, 8, 11), (25, 1, 10))
  var player = Player.new()
  player.skip_seconds(seconds)
  player.press("UU")
  bottom = player.app.work.pot.ring(0)
  expect bottom.count(cell => cell.radius == radius and cell.thickness == 11) == cells
  expect bottom.count(cell => cell.radius == 12 and cell.thickness == 12) == 16 - cells
}

test "she drops off the end of a ragged rim" {
  var player = Player.new()
  player.skip_seconds(45)
  player.press("UUUUUU_U")
  expect player.app.work.place is :wall(Spot { ring: 6, .. }, :outside)
  player.press("LLLLL")
  expect player.app.work.place is :wall(Spot { ring: 5, .. }, :outside)
}

test "she drops a ring when she tamps the rim away from under herself" {
  var player = Player.new()
  player.press("UUUUUU_Uxxxxxxx")
  expect player.app.work.pot.ring(6).is_empty()
  expect player.app.work.place == :wall(Spot { ring: 5, column: 8 }, :outside)
}

test "a kick works from beside the wheel, and is explained anywhere else" {
  var player = Player.new()
  player.skip_seconds(50)
  player.press("k")
  expect player.app.work.wheel.speed == 250
  player.press(each("U", "L") + "k")
  expect player.app.work.wheel.speed == 250 and player.app.work.notice == :far_from_wheel
  player.skip_seconds(4)
  expect player.app.work.notice is none
}

test "she carries one thimble at a time, until the bowl is empty" {
  var player = Player.new()
  for trip in 1..=starting_thimbles {
    player.skip_seconds(40)
    player.press("{fetch_water}{fetch_water}w")
    expect player.app.work.has_water and player.app.work.notice == :nothing_to_wet
    player.press("kkUww")
    work = player.app.work
    expect work.pot.ring(0).all(cell => cell.wetness == 80)
    expect work.notice == (if trip < starting_thimbles { :thimble_empty } else { :bowl_empty })
    player.press("D")
  }

  player.press("LLLL")
  expect not player.app.work.has_water and player.app.work.notice == :bowl_empty
  player.press("RRRR")
  expect not player.app.work.has_water and player.app.work.notice is none
}

type Move = step(Step) | take_back | kick | brake | pour | wait

test "she always has clay or the floor under her feet" (moves: List<(Move, u8)>) {
  var player = Player.new()
  player.press("UUUUUU")
  for (move, repeats) in moves {
    for _ in 0..=repeats % 16 {
      match move {
        :step(step) => player.act(:step(step))
        :take_back => player.act(:take_back)
        :kick => player.act(:kick)
        :brake => player.act(:brake)
        :pour => player.act(:pour)
        :wait => player.skip_seconds(1)
      }

      if player.app.work.place is :wall(feet, _) { expect player.app.work.pot.has_clay(feet) }
    }
  }
}
