// Plays the game through its keys, in a Session, which runs the view with no terminal.
import colors { ColorSupport }
import extra/term_ui as ui
import extra/tui { Frame }
import ./app { App }
import ./orders { Order }
import ./view

pub const up = "\x1b[A"
pub const down = "\x1b[B"
pub const right = "\x1b[C"
pub const left = "\x1b[D"

// Narrows the third ring, until one more step would put the ring above it over the limit.
pub const waist: Text = "kk" + up.repeat(3) + left.repeat(7)

// Makes a perfect cup.
pub const cup: Text = up + [4, 3, 2, 2, 2, 2].map(steps => left.repeat(steps) + up).join("")

// These are for `play`. Each makes a round pot of just the right shape, and then its marks.
pub const mug_shape = "kULLULULUUULDDD"
pub const thumb_rest = "bbbRULDRULD"
pub const jug_shape = "kkU_U_U_U_U_U_U_UUDDDDDDDLULLULLLULLLULLUUULUDDDDDDDDkkUUUUUUUUU"
pub const spout = "bbbRDURL"
pub const planter_shape = "kkUUUUUUUDDDDDLULLULLLULLLLULLLLULLLLLUDDDDDD"

pub data Player { app: App, session: ui.Session }

pub fn Player.new(order: Order = :cup) -> Player {
  var player = Player.at_title()
  player.press(down.repeat(Int(order)) + "\r")
  player
}

pub fn Player.at_title() -> Player {
  var player = Player { app: App.new(), session: ui.Session.new((80, 24)) }
  _ = player.screen()
  player
}

pub fn Player.frame(edit self, support: ColorSupport) -> Frame {
  @session.render((edit provider) => with ui.View = edit provider { view.show(edit @app, support) })
}

pub fn Player.screen(edit self) -> Text { @frame(:true_color).text() }

// The clock moves a little first, or the keys would count as arriving with the last tick.
pub fn Player.press(edit self, keys: Str) {
  @session.advance(1us)
  @session.send_keys(keys, uses_alt: false)  // as in main
  _ = @screen()
}

// Spells keys as a ticket does: U, D, L and R are the arrows, and _ is space.
pub fn typed(script: Str) -> Text {
  script
    .replace("D", down)
    .replace("U", up)
    .replace("L", left)
    .replace("R", right)
    .replace("_", " ")
}

pub fn Player.play(edit self, script: Str) { @press(typed(script)) }

// Nothing is drawn between the tick and the keys.
pub fn Player.press_with_tick(edit self, keys: Str) {
  @session.advance(50ms)
  @press(keys)
}

pub fn Player.wait(edit self, ticks: Int) {
  for _ in 0..ticks {
    @session.advance(50ms)
    _ = @screen()
  }
}
