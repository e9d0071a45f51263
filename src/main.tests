// These tests run the real main on a fake terminal. Time is simulated, so waiting takes no time.
import sim
import sockets { FakeSignals }
import system { FakeEnv, FakeLog, FakeStdin, FakeStdout }
import unix { FakeTerminal }
import extra/tui
import ./eyes { is_wall_unlike_hollow, visible_surface }
import ./orders { Order }
import ./player { Player }
import /test/keys { cup, jug_shape, mug_shape, spout, thumb_rest, typed, waist }
import ./layout

with Env = FakeEnv { vars: Map.of_pairs([("TERM", "xterm-256color")]) },
  Log = FakeLog.new(),
  Signals = FakeSignals.new(),
  Stdin = FakeStdin { input: [], stays_open: true },
  Stdout, Console = FakeStdout.new(),
  Terminal = FakeTerminal.new()

const escape = "\x1b"
const end_of_frame = "\x1b[?2026l"

fn press_at(time: Duration, keys: Str) { Stdin.after(time, typed(keys)) }

test "q and y quit, and the terminal is put back" {
  // If a key were lost, the program would rightly keep running.
  run_as_written()
  press_at(1s, "\r")
  press_at(2s, "qy")
  expect main() == 0 and Terminal.mode is :normal
  expect Stdout.out.contains("Next step")
}

test "a second q returns to the pause, and the program runs on" {
  run_as_written()
  press_at(1s, "\rqq")
  press_at(2s, "qy")
  expect main() == 0

  question = "Quit? This pot will be lost.   y yes   any other key no"
  last_lines = drawn_screens()[2..].map(screen => "{screen.lines()[layout.keys_row].trim()}")
  expect last_lines == [question, "p carry on   r start again   o orders   q quit", question]
}

test "a strain is drawn before it slumps the wall, however near to the tick her step comes" {
  run_as_written()
  press_at(1s, "\rUUUUUUULLLLLLLL")
  press_at(each(1999ms, 2s, 2001ms), "L")
  press_at(3200ms, "qy")
  expect main() == 0

  (before_slump, rest) = Stdout.out.cut_bytes("The wall slumped!")
  expect rest is not none and (before_slump.contains("56!") or before_slump.contains("55!"))
}

test "a wall stands for a second by the clock, however near to a tick her step comes" {
  run_as_written()
  sim.set_max_delay(0ms)
  step_time = each(1951ms, 1999ms, 2s, 2001ms, 2525ms)
  (wait, has_slumped) = each((1s, false), (1051ms, true))
  press_at(1s, "\r{waist}")
  press_at(step_time, "L")
  press_at(step_time + wait, "\x03")
  expect main() == 130
  expect Stdout.out.contains("The wall slumped!") == has_slumped
}

test "Esc pauses, even if a step comes hard on its heels" {
  run_as_written()
  press_at(1s, "\r")
  press_at(2s, escape)
  press_at(2030ms, "_")
  press_at(3s, "\x03")
  expect main() == 130 and Stdout.out.contains("Paused")
}

// Each frame that a terminal would have shown, in order.
fn drawn_frames() -> List<tui.Frame> {
  output = Stdout.out.utf8_lossy()
  var pane = tui.Pane.new(80, 24, 0), frames = List<tui.Frame>()
  for frame in output.split_text(end_of_frame).list().first_items(output.count(end_of_frame)) {
    _ = pane.push(frame + end_of_frame)
    frames.push(pane.frame(0))
  }

  frames
}

// Their text, without repeats.
fn drawn_screens() -> List<Text> {
  var screens = drawn_frames().map(frame => frame.text())
  screens.dedup()
  screens
}

// The same, for a player who waits for the screen after every key.
fn patient_screens(keys: [Text]) -> List<Text> {
  var player = Player.at_title()
  var screens: List<Text> = [player.screen()]
  for at, key in keys {
    player.press(key)

    // Only the next byte tells Esc from an arrow. If that byte is a whole key, it comes before the
    // pause can be drawn.
    is_hurried =
      key == escape and keys.get(at + 1) is some(next) and not typed(next).starts_with(escape)
    if not (is_hurried and player.app.phase is :paused) { screens.push(player.screen()) }
  }

  screens.dedup()
  screens
}

const most_keys: List<Char> = "UDLR_xzkbw\r{escape}proy".char_list()

test "each key's screen is drawn, however closely the next one follows" (
  choices: List<(u8, Bool)>,
) {
  run_as_written()
  sim.set_max_delay(0ms)
  var keys: List<Text> = ["\r", "U"], now = 1s
  press_at(now, keys.join(""))

  // They all come before the first tick. The unused j settles what a last Esc was.
  for (choice, is_later) in choices.first_items(20) {
    key = "{most_keys[choice % most_keys.size]}"
    if is_later { now += 2ms }
    press_at(now, key)
    keys.push(key)
  }

  press_at(now + 1ms, "j")
  keys.push("j")
  press_at(now + 2ms, "\x03")
  expect main() == 130
  expect drawn_screens() == patient_screens(keys)
}

test "three steps that arrive together each have their arc drawn first" {
  run_as_written()
  press_at(1s, "\r")
  press_at(2010ms, "UUU")
  press_at(2200ms, "\x03")
  expect main() == 130

  var rows = drawn_screens().filter_map(text => text.lines().find_where(line => line.contains("═")))
  rows.dedup()
  expect rows == [0, 1, 2].map(layout.ring_row)
}

test "Esc and a quick step can't press the clay from behind the help" {
  run_as_written()
  press_at(1s, "\rUp")
  press_at(2s, "{escape}_")
  press_at(2200ms, "\x03")
  expect main() == 130
  expect drawn_screens().last() is some(screen) and screen.contains("Paused")
}

// What's on the screen, some time after these keys.
fn frame_after(keys: Str, wait: Duration) -> tui.Frame {
  press_at(1s, keys)
  press_at(1s + wait, "\x03")
  expect main() == 130
  drawn_frames().last() else panic("nothing was drawn")
}

fn screen_after(keys: Str, wait: Duration = 1s) -> Text { frame_after(keys, wait).text() }

// README.md walks a newcomer through these keys. A Session wouldn't take Ctrl-J for Enter.
test "a first cup earns three stars, typed at once or as slowly as one key a second" {
  run_as_written()
  gap = each(0s, 350ms, 1s)
  enter = each("\r", "\n")
  var now = 1s
  for key in "\rkkULLLLULLLULLULLULLULLU{enter}\x03".chars {
    press_at(now, "{key}")
    now += gap
  }

  expect main() == 130
  expect drawn_screens().last() is some(page) and page.contains("The cup is done.  ★★★  100% match")
}

// The shelf is 24 characters wide, and starts at column `shelf_left`.
fn expect_solid_pot(screen: Str, shelf_left: Int, left_radii: [Int], right_radii: [Int]) {
  for ring, radius in left_radii {
    glyphs = screen.lines()[layout.ring_row_on_shelf(ring)].pad_end(80).char_list()
    left_half = "▐".repeat(radius % 2) + "█".repeat(radius / 2)
    right_half = "█".repeat(right_radii[ring] / 2) + "▌".repeat(right_radii[ring] % 2)
    row = left_half.pad_start(12) + right_half.pad_end(12)
    expect glyphs[shelf_left..shelf_left + 24] == row.char_list()
  }
}

fn expect_solid_round_pot(screen: Str, shelf_left: Int, radii: [Int]) {
  expect_solid_pot(screen, shelf_left, radii, radii)
}

fn marked_edge(order: Order) -> List<Int> {
  match order {
    :mug => [9, 10, 6, 6, 10, 10]
    :jug => [10, 12, 13, 13, 12, 10, 11, 14]
    :planter => [8, 10, 11, 14, 16, 17]
    else => order.radii.map(radius => Int(radius))
  }
}

test "under NO_COLOR, each order on the shelf is solid, and its right edge shows any marks" {
  run_as_written()
  Env.vars["NO_COLOR"] = "1"
  order = each(Order.all)
  expect_solid_pot(screen_after("D".repeat(Int(order))), 38, order.radii, marked_edge(order))
}

test "under NO_COLOR, both pots in the verdict are solid, whether or not hers is fired" {
  run_as_written()
  Env.vars["NO_COLOR"] = "1"
  is_fired = each(true, false)
  screen = if is_fired { screen_after("\r{cup}\r") } else { screen_after("\r", wait: 90s) }
  expect screen.contains(if is_fired { "The cup is done." } else { "The clay has dried." })
  expect_solid_round_pot(screen, 12, if is_fired { [7, 8, 9, 9, 9, 9] } else { [12; 6] })
  expect_solid_round_pot(screen, 44, Order.cup.radii)
}

test "under NO_COLOR, both jugs in the verdict show a spout" {
  run_as_written()
  Env.vars["NO_COLOR"] = "1"
  screen = screen_after("UU\r{jug_shape}{spout}\r")
  expect screen.contains("The jug is done.  ★★★")
  for shelf_left in [12, 44] {
    expect_solid_pot(screen, shelf_left, Order.jug.radii, marked_edge(:jug))
  }
}

test "in color, the shading still changes every half character" {
  run_as_written()
  Env.vars["TERM"] = each("xterm", "xterm-256color")
  (keys, pots) = each(("\r{cup}\r", 2), ("", 1))
  expect screen_after(keys).lines()[layout.ring_row_on_shelf(0)].count("▐▌▌▌▐▐▐▌") == pots
}

test "with 16 colors, dents and flecks can be seen, and the wall differs from its hollow" {
  run_as_written()
  Env.vars["TERM"] = each("xterm", "screen", "linux")
  screen = frame_after("\rkUUUbbbLLL", wait: 10ms)
  expect visible_surface(screen, 2).contains("()()()")
  for ring in 0..6 {
    expect visible_surface(screen, ring).contains("~") and is_wall_unlike_hollow(screen, ring)
  }
}

test "with 16 colors, a finished thumb rest can be seen" {
  run_as_written()
  Env.vars["TERM"] = "xterm"
  screen = frame_after("UUU\r{mug_shape}{thumb_rest}", wait: 10ms)
  expect visible_surface(screen, 3).contains("()()") and visible_surface(screen, 2).contains("@═()")
}

test "Ctrl-C quits even from a question, and isn't a success" {
  run_as_written()
  press_at(1s, each("", "\r", "\rp", "\rpr", "\rpo", "\rq") + "\x03")
  expect main() == 130
}

test "the terminal is put back after SIGTERM" {
  run_as_written()  // If the signal were lost, the program would rightly keep running.
  Signals.after(1s, :term)
  _ = main()
  expect Terminal.mode is :normal and Signals.exit_signal == :term
}

test "it says so if there's no terminal" {
  Terminal.attached = false
  expect main() == 1 and Log.lines.any(line => line.contains("can't use the terminal"))
}
