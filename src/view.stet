// Which screen is shown, and what each key does.
import extra/term_ui as ui
import extra/tui { Frame, Key }
import ./app { App }
import ./pages
import ./studio { Action, ticks_per_second }
import ./workshop

const width = 80
const height = 24

const action_keys: List<(Key, Action)> = [
  (:up, :step(:walk(:up))),
  (:down, :step(:walk(:down))),
  (:left, :step(:walk(:left))),
  (:right, :step(:walk(:right))),
  (:char(' '), :step(:pull)),
  (:char('x'), :step(:tamp)),
  (:char('k'), :kick),
  (:char('w'), :pour),
]

// This runs again after every key or timer, so it changes the state only inside a handler.
pub fn show(edit app: App) {
  ui.with_size((columns, rows) => {
    fits = columns >= width and rows >= height

    // q is next to w, so one slip mustn't cost a pot.
    if ui.is_pressed(:char('q')) {
      if fits and app.phase is :working { app.pause() } else { ui.quit() }
    }

    // The game waits, since the arc or the limit might be out of sight.
    if not fits {
      return ui.text("Paused. The studio needs a terminal of {width} by {height}. Press q to quit.")
    }

    match app.phase {
      :choosing => choose(edit app)
      :working => play(edit app)
      :paused => {
        // Esc doesn't resume, since a step just behind it would come before the arc was drawn.
        if ui.is_pressed(:char('p')) { app.resume() }
        if ui.is_pressed(:char('r')) { app.start() }
        if ui.is_pressed(:char('o')) { app.show_orders() }
      }
      :judged => {
        if ui.is_pressed(:char('r')) { app.start() }
        if ui.is_pressed(:enter) { app.show_orders() }
      }
    }

    ui.canvas((edit frame) => {
      frame.put_frame((columns - width) / 2, (rows - height) / 2, draw(app))
    })
  })
}

fn draw(app: App) -> Frame {
  var frame = Frame.new((width, height))
  match app.phase {
    :choosing => pages.draw_orders(edit frame, app)
    :working => workshop.draw(edit frame, app.work, app.order)
    :paused => pages.draw_help(edit frame)
    :judged => pages.draw_verdict(edit frame, app.work.pot, app.order)
  }

  frame
}

fn choose(edit app: App) {
  if ui.is_pressed(:up) { app.move_choice(-1) }
  if ui.is_pressed(:down) { app.move_choice(1) }
  if ui.is_pressed(:enter) { app.start() }
}

fn play(edit app: App) {
  for (key, action) in action_keys {
    if ui.is_pressed(key) { app.act(action, ui.elapsed()) }
  }

  if ui.is_pressed(:enter) { app.finish_if_good() }
  if ui.is_pressed(:char('p')) or ui.is_pressed(:escape) { app.pause() }
  if ui.every("tick", 1s / ticks_per_second) { app.tick(ui.elapsed()) }
}
