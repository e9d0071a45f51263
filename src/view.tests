// A Session runs the view with no terminal.
const up = "\x1b[A"
const down = "\x1b[B"
const right = "\x1b[C"
const left = "\x1b[D"

type Player { app: App, session: ui.Session }

fn Player.new() -> Player {
  var player = Player { app: App.new(), session: ui.Session.new((80, 24)) }
  _ = player.screen()
  player
}

fn Player.screen(edit self) -> Text {
  @session.render((edit provider) => with ui.View = edit provider { show(edit @app) }).text()
}

fn Player.press(edit self, keys: Str) {
  @session.send_keys(keys)
  _ = @screen()
}

fn Player.wait(edit self, ticks: Int) {
  for _ in 0..ticks {
    @session.advance(50ms)
    _ = @screen()
  }
}

test "each key does its job" {
  var player = Player.new(), work = studio.Studio.new()
  player.press("k{left.repeat(4)}{right.repeat(4)}{up.repeat(3)} {down}xw")
  work.act(:kick)
  for _ in 0..4 { work.step(:walk(:left)) }
  for _ in 0..4 { work.step(:walk(:right)) }
  for _ in 0..3 { work.step(:walk(:up)) }
  work.step(:pull)
  work.step(:walk(:down))
  work.step(:tamp)
  work.act(:pour)
  expect player.app.work == work
}

test "the wheel coasts and the clay dries while no key is pressed" {
  var player = Player.new()
  player.wait(20)
  expect player.app.work.wheel.speed == 580 and player.app.work.pot.wetness() == 79
}

test "a key that arrives together with a tick presses the arc that was on the screen" {
  var player = Player.new()
  player.press(up)
  player.wait(200)
  expect player.screen().count(surface.arc_mark) == 31
  player.session.advance(50ms)
  player.press(up)
  expect player.app.work.pot.ring(0).all(cell => cell.radius == 11)
  expect player.app.work.wheel.speed == 395
}
