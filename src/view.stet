// Which screen is shown, and what each key does.
import colors { ColorSupport }
import extra/term_ui as ui
import extra/tui { Frame, Key }
import ./app { App, Exit }
import ./pages
import ./studio { Action, ticks_per_second }
import ./workshop

const width = 80
const height = 24

const action_keys: List<(Key, Action)> = [
  (:up, :step(:walk(:up))),
  (:down, :step(:walk(:down))),
  (:left, :step(:walk(:left))),
  (:right, :step(:walk(:right))),
  (:char(' '), :step(:pull)),
  (:char('x'), :step(:tamp)),
  (:char('z'), :take_back),
  (:char('k'), :kick),
  (:char('b'), :brake),
  (:char('w'), :pour),
]

// A capital does what its small letter does.
fn is_pressed(key: Key) -> Bool {
  ui.is_pressed(key) or (key is :char(letter) and ui.is_pressed(:char(letter.upper_ascii())))
}

// This runs again after every key or timer, so it changes the state only inside a handler.
pub fn show(edit app: App, support: ColorSupport) {
  ui.with_size((columns, rows) => {
    // The game waits, since the arc or the limit might be out of sight.
    if columns < width or rows < height { return wait_for_room(edit app) }

    // Esc O may begin an arrow key, so this is the one letter whose Alt doesn't arrive as Esc.
    if app.is_pot_under_way() and ui.is_pressed(:char('O'), mods: :alt) { app.ask(:show_orders) }

    match app.phase {
      :choosing => choose(edit app)
      :working => play(edit app)
      :paused => {
        // Esc doesn't resume, since a step just behind it would come before the arc was drawn.
        if is_pressed(:char('p')) { app.resume() }
        if is_pressed(:char('r')) { app.ask(:start_again) }
        if is_pressed(:char('o')) { app.ask(:show_orders) }
        if is_pressed(:char('q')) { app.ask(:quit) }
      }
      :asking(exit) => answer(edit app, exit)
      :judged => {
        if is_pressed(:char('r')) { app.start() }
        if is_pressed(:enter) { app.show_orders() }
        if is_pressed(:char('q')) { ui.quit() }
      }
    }

    ui.canvas((edit frame) => {
      frame.put_frame((columns - width) / 2, (rows - height) / 2, draw(app, support))
    })
  })
}

// Any question but the one about quitting waits behind the notice.
fn wait_for_room(edit app: App) {
  if app.phase is :asking(:quit) {
    answer(edit app, :quit)
  } else if is_pressed(:char('q')) {
    if app.is_pot_under_way() { app.ask(:quit) } else { ui.quit() }
  }

  if app.phase is :asking(:quit) { return ui.styled_text(pages.question_row(:quit)) }
  ui.text("Paused. The studio needs a terminal of {width} by {height}. Press q to quit.")
}

fn draw(app: App, support: ColorSupport) -> Frame {
  var frame = Frame.new((width, height))
  match app.phase {
    :choosing => pages.draw_orders(edit frame, app, support)
    :working => workshop.draw(edit frame, app.work, app.order, support)
    :paused => pages.draw_pause(edit frame)
    :asking(exit) => pages.draw_question(edit frame, exit)
    :judged => pages.draw_verdict(edit frame, app.work.pot, app.order, support)
  }

  frame
}

fn choose(edit app: App) {
  if is_pressed(:up) { app.move_choice(-1) }
  if is_pressed(:down) { app.move_choice(1) }
  if is_pressed(:enter) { app.start() }
  if is_pressed(:char('q')) { ui.quit() }
}

fn play(edit app: App) {
  for (key, action) in action_keys {
    if is_pressed(key) { app.act(action, ui.elapsed()) }
  }

  if is_pressed(:enter) { app.finish_if_good() }
  if is_pressed(:char('p')) or is_pressed(:escape) { app.pause() }
  if is_pressed(:char('q')) { app.ask(:quit) }
  if ui.every("tick", 1s / ticks_per_second) { app.tick(ui.elapsed()) }
}

fn answer(edit app: App, exit: Exit) {
  if is_pressed(:char('y')) {
    match exit {
      :start_again => app.start()
      :show_orders => app.show_orders()
      :quit => ui.quit()
    }
  }

  // Any other key means no, even one that has no name. Ctrl-C is left to interrupt the program.
  ui.on_event(event => {
    is_no = event is :key(_, _) | :unknown(_) and event is not :key(:char('c'), :ctrl)
    if is_no { app.pause() }
    is_no
  })
}
