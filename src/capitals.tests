// With Caps Lock on, every letter still works.
import ./player { Player }

test "K kicks, P pauses, and Q and then Y quits" {
  var player = Player.new()
  speed = player.app.work.wheel.speed
  player.press("K")
  expect player.app.work.wheel.speed == speed + 250
  player.press("P")
  expect player.app.phase == :paused
  player.press("Q")
  expect not player.session.has_quit()
  player.press("Y")
  expect player.session.has_quit()
}
