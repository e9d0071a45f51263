// A pot that's under way is only thrown away after a question.
import ./player { Player, waist }
import ./studio { Studio }

fn Player.at_waist() -> Player {
  var player = Player.new()
  player.press(waist)
  player.wait(25)
  player
}

fn Player.question(edit self) -> Text? {
  try @screen().lines().first_where(line => line.contains("pot will be lost"))
}

fn Player.is_in_pause(edit self) -> Bool {
  @app.phase is :paused and @question() is none and not @session.has_quit()
}

test "Alt-r asks before it starts again, and Alt-o before it shows the orders" {
  var player = Player.at_waist()
  work = copy player.app.work
  player.press("\x1br")
  expect player.question() is some(line) and line.contains("Start again?")
  player.press("np")
  expect player.app.phase == :working and player.app.work == work

  player.press("\x1br")
  player.press("y")
  expect player.app.phase == :working and player.app.work == Studio.new()

  player.press("\x1bo")
  expect player.question() is some(line) and line.contains("the orders?")
  player.press("y")
  expect player.screen().contains("▸ cup")
}

test "in play q asks, a second q returns to the pause, and only y quits" {
  var player = Player.at_waist()
  player.press(each("q", "\x1bq"))
  expect player.question() is some(line) and line.contains("Quit?")
  player.press("q")
  expect player.is_in_pause()
  player.press("q")
  expect not player.session.has_quit()
  player.press("y")
  expect player.session.has_quit()
}
