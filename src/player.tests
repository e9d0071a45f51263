// Plays the game through its keys, in a Session, which runs the view with no terminal.
import colors { ColorSupport }
import extra/term_ui as ui
import extra/tui { Frame }
import ./app { App }
import ./orders { Order }
import ./view
import /test/keys { typed }

pub data Player { app: App, session: ui.Session }

pub fn Player.new(order: Order = :cup) -> Player {
  var player = Player.at_title()
  player.press("D".repeat(Int(order)) + "\r")
  player
}

pub fn Player.at_title() -> Player {
  var player = Player { app: App.new(), session: ui.Session.new((80, 24)) }
  _ = player.screen()
  player
}

pub fn Player.frame(edit self, support: ColorSupport) -> Frame {
  @session.render((edit provider) => with ui.View = edit provider { view.show(edit @app, support) })
}

pub fn Player.screen(edit self) -> Text { @frame(:true_color).text() }

pub fn Player.press(edit self, keys: Str) { @send(typed(keys)) }

// This is for tests of the keyboard itself, where R has to be the letter. The clock moves a little
// first, or the keys would count as arriving with the last tick.
pub fn Player.send(edit self, bytes: Str) {
  @session.advance(1us)
  @session.send_keys(bytes, uses_alt: false)  // as in main
  _ = @screen()
}

// Nothing is drawn between the tick and the keys.
pub fn Player.press_with_tick(edit self, keys: Str) {
  @session.advance(50ms)
  @press(keys)
}

pub fn Player.wait(edit self, ticks: Int) {
  for _ in 0..ticks {
    @session.advance(50ms)
    _ = @screen()
  }
}
