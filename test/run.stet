// Makes a cup and a mug in the built program, PROGRAM, on a terminal of its own, and checks what it
// draws.
import exec
import net
import settings
import tasks
import extra/tui
import ./keys { cup, mug_shape, thumb_rest, typed }

fn press(terminal: net.Conn, keys: Str) { terminal.add(typed(keys).bytes) }

// Plays the program's output on `screen`, which is a terminal emulator, until that shows `text`.
fn wait_for(terminal: net.Conn, edit screen: tui.Pane, text: Str) {
  while not screen.frame(0).text().contains(text) {
    output = tasks.limit_waits(10s, () => terminal.next()) catch _ { none }
    _ = screen.push(output else panic("it didn't show {text}, but {screen.frame(0).text()}"))
  }
}

fn main() {
  program = settings.program("PROGRAM") else panic("PROGRAM isn't set")
  options = exec.Start {
    input: :terminal,
    output: :terminal,
    rows: 24,
    columns: 80,
    input_permit: exec.any_input(),
  }

  :started(child) = exec.start(program, options) else panic("it didn't start")
  terminal = Exec.stream(child, :input) else panic("it has no terminal")
  var screen = tui.Pane.new(80, 24, 0)
  wait_for(terminal, edit screen, "Footsteps on the Clay")
  press(terminal, "\r")
  wait_for(terminal, edit screen, "79%")
  wait_for(terminal, edit screen, "p pause  q quit")  // This ends in the screen's last corner.
  press(terminal, "kkU")
  wait_for(terminal, edit screen, "presses the whole ring")
  press(terminal, cup.trim_prefix("U"))
  wait_for(terminal, edit screen, "match 100%")
  press(terminal, "\r")
  wait_for(terminal, edit screen, "In the morning")

  press(terminal, "\rDDDDD\r")
  wait_for(terminal, edit screen, "shape 44%  marks 0%")
  press(terminal, mug_shape)
  wait_for(terminal, edit screen, "shape 100%  marks 0%")
  press(terminal, thumb_rest)
  wait_for(terminal, edit screen, "marks 100%")
  press(terminal, "L")
  wait_for(terminal, edit screen, "marks 87%")
  press(terminal, "z\r")
  wait_for(terminal, edit screen, "The mug is done.  ★★★")
  press(terminal, "q")

  // Read to the end, since it can't end while the terminal's buffer is full.
  while tasks.limit_waits(10s, () => terminal.next()) is not none {}
  if not exec.wait_for_end(child) is :exited(0) { panic("it didn't end cleanly") }
}
