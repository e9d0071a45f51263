// Which screen is shown, and what each key does.
import extra/term_ui as ui
import extra/tui { Key }
import ./app { App }
import ./profile
import ./studio { Action, ticks_per_second }
import ./surface

const action_keys: List<(Key, Action)> = [
  (:up, :step(:walk(:up))),
  (:down, :step(:walk(:down))),
  (:left, :step(:walk(:left))),
  (:right, :step(:walk(:right))),
  (:char(' '), :step(:pull)),
  (:char('x'), :step(:tamp)),
  (:char('k'), :kick),
  (:char('w'), :pour),
]

// This runs again after every key or timer, so it changes the state only inside a handler.
pub fn show(edit app: App) {
  play(edit app)
  if ui.is_pressed(:char('q')) { ui.quit() }
  ui.canvas((edit frame) => {
    frame.put_frame(0, 0, surface.draw(app.work))
    frame.put_frame(surface.width, 0, profile.cross_section(app.work, app.order))
  })
}

fn play(edit app: App) {
  for (key, action) in action_keys {
    if ui.is_pressed(key) { app.act(action, ui.elapsed()) }
  }

  if ui.every("tick", 1s / ticks_per_second) { app.tick(ui.elapsed()) }
}
