// Plays the game for the tests, in a Session, which runs the view with no terminal.
//
// `press` and `wait` go through the view, as real keys and real time do. Drawing is most of their
// cost, so for long games there are `act` and `skip`, which go straight to the App.
//
// An action goes inside the last tick, between its slump and its slowing of the wheel, if the two
// have the same time. So the clock moves on before every key or action, except in the methods that
// have `tick` in their names.
import colors { ColorSupport }
import extra/term_ui as ui
import extra/tui { Frame }
import ./app { App }
import ./orders { Order }
import ./studio { Action }
import ./view
import /test/keys { typed }
import ./layout

// The tests keep their own idea of how fast the game's clock runs.
pub const ticks_per_second = 20
const tick_length = 1s / ticks_per_second

// This is long enough to tell two events apart, and too short to set off the view's timer.
const instant = 1us

pub type Player { pub app: App, pub session: ui.Session, now: Duration = 0s }

pub fn Player.new(order: Order = :cup) -> Player {
  var player = Player.at_title()
  player.press("D".repeat(Int(order)) + "\r")
  player
}

pub fn Player.at_title() -> Player {
  var player = Player { app: App.new(), session: ui.Session.new((80, 24)) }
  _ = player.screen()
  player
}

pub fn Player.frame(edit self, support: ColorSupport) -> Frame {
  @session.render((edit provider) => with ui.View = edit provider { view.show(edit @app, support) })
}

pub fn Player.screen(edit self) -> Text { @frame(:true_color).text() }

pub fn Player.line(edit self, row: Int) -> Text { @screen().lines()[row] }

pub fn Player.next_step(edit self) -> Text { @line(layout.next_step_row) }

// A notice takes the hint's place while it lasts.
pub fn Player.hint(edit self) -> Text { @line(layout.hint_row) }

fn Player.advance(edit self, time: Duration) {
  @now += time
  @session.advance(time)
}

pub fn Player.press(edit self, keys: Str) { @send(typed(keys)) }

// This is for tests of the keyboard itself, where R has to be the letter.
pub fn Player.send(edit self, bytes: Str) { @send_after(instant, bytes) }

// Runs one tick, and the keys arrive with it, so nothing is drawn in between.
pub fn Player.press_with_tick(edit self, keys: Str) { @send_after(tick_length, typed(keys)) }

fn Player.send_after(edit self, delay: Duration, bytes: Str) {
  @advance(delay)
  @session.send_keys(bytes, uses_alt: false)  // as in main
  _ = @screen()
}

pub fn Player.wait(edit self, ticks: Int) {
  for _ in 0..ticks {
    @advance(tick_length)
    _ = @screen()
  }
}

pub fn Player.act(edit self, action: Action) {
  @advance(instant)
  @app.act(action, @now)
}

// The action goes inside the last tick, unless a `press` or an `act` has come since.
pub fn Player.act_in_last_tick(edit self, action: Action) { @app.act(action, @now) }

// Each of these ticks takes only an instant, or the view would add one of its own. They run even
// in a pause, so use `wait` to test whether time passes.
pub fn Player.skip(edit self, ticks: Int) {
  for _ in 0..ticks {
    @advance(instant)
    @app.tick(@now)
  }
}

pub fn Player.skip_seconds(edit self, seconds: Int) { @skip(seconds * ticks_per_second) }

pub fn Player.expect_scores(edit self, shape: Int, marks: Int) {
  expect @line(layout.order_row).contains("match {min(shape, marks)}% ")
  expect @line(layout.scores_row).trim() == "shape {shape}%  marks {marks}%"
}
