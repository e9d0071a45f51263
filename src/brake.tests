// b halves the wheel's speed.
import ./layout
import ./player { Player }
import ./pot { Pot }

test "the brake shortens the arc, and presses nothing" {
  var player = Player.new()
  player.press("bU")
  expect player.app.work.wheel.speed == 300
  expect player.screen().contains("presses 9 of the ring's 16 cells")
  player.press("b")
  expect player.app.work.wheel.speed == 150
  expect player.screen().contains("dents 1 of the ring's 16 cells")
  expect player.app.work.pot == Pot.new() and player.app.work.notice is none
}

test "the brake works on either side of the wall, and rounds down until the wheel is still" {
  var player = Player.new()
  player.press(each("", "UUU", "UUUUUUUD"))
  before = copy player.app.work
  for halvings in 1..=11 {
    player.press("b")
    expect player.app.work.wheel.speed == before.wheel.speed >> halvings
    expect player.app.work.pot == before.pot and player.app.work.place == before.place
  }
}

test "away from the wheel, a notice says why she can't brake" {
  var player = Player.new()
  player.press("L".repeat(each(1..=4)) + "b")
  expect player.app.work.wheel.speed == 600
  expect player.screen().contains("on the pot, or on the floor by the wheel, to brake it.")
}

test "a brake that arrives with a tick acts before the wheel slows" {
  var player = Player.new()
  player.press("U")
  player.wait(2)
  player.press_with_tick("b")
  expect player.app.work.wheel.speed == 598 / 2 - 1
}

test "the line of keys and the help give b" {
  var player = Player.new()
  keys = player.line(layout.keys_row)
  expect keys.contains("b brake") and keys.ends_with("q quit")
  player.press("p")
  expect player.screen().contains("b       Brake the wheel")
}
