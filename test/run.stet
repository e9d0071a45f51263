// Makes a cup and a mug in the built program, PROGRAM, on a terminal of its own, and checks what it
// draws.
import exec
import net
import settings
import tasks
import extra/tui

const up = "\x1b[A"
const down = "\x1b[B"
const right = "\x1b[C"
const left = "\x1b[D"

// Plays the program's output on `screen`, which is a terminal emulator, until that shows `text`.
fn wait_for(terminal: net.Conn, edit screen: tui.Pane, text: Str) {
  while not screen.frame(0).text().contains(text) {
    output = tasks.limit_waits(10s, () => terminal.next()) catch _ { none }
    _ = screen.push(output else panic("it didn't show {text}, but {screen.frame(0).text()}"))
  }
}

fn main() {
  program = settings.program("PROGRAM") else panic("PROGRAM isn't set")
  options = exec.Start {
    input: :terminal,
    output: :terminal,
    rows: 24,
    columns: 80,
    input_permit: exec.any_input(),
  }

  :started(child) = exec.start(program, options) else panic("it didn't start")
  terminal = Exec.stream(child, :input) else panic("it has no terminal")
  var screen = tui.Pane.new(80, 24, 0)
  wait_for(terminal, edit screen, "Footsteps on the Clay")
  terminal.add("\r".bytes)
  wait_for(terminal, edit screen, "79%")
  wait_for(terminal, edit screen, "p pause  q quit")  // This ends in the screen's last corner.
  terminal.add("kk{up}".bytes)
  wait_for(terminal, edit screen, "presses the whole ring")
  terminal.add("{left}{left}{left}{left}{up}{left}{left}{left}{up}".bytes)
  terminal.add("{left}{left}{up}".repeat(4).bytes)
  wait_for(terminal, edit screen, "match 100%")
  terminal.add("\r".bytes)
  wait_for(terminal, edit screen, "In the morning")

  terminal.add("\r{down.repeat(5)}\r".bytes)
  wait_for(terminal, edit screen, "shape 44%  marks 0%")
  terminal.add("k{up}{left}{left}{up}{left}{up}{left}{up.repeat(3)}{left}{down.repeat(3)}".bytes)
  wait_for(terminal, edit screen, "shape 100%  marks 0%")
  terminal.add("bbb{"{right}{up}{left}{down}".repeat(2)}".bytes)
  wait_for(terminal, edit screen, "marks 100%")
  terminal.add(left.bytes)
  wait_for(terminal, edit screen, "marks 87%")
  terminal.add("z\r".bytes)
  wait_for(terminal, edit screen, "The mug is done.  ★★★")
  terminal.add("q".bytes)

  // Read to the end, since it can't end while the terminal's buffer is full.
  while tasks.limit_waits(10s, () => terminal.next()) is not none {}
  if not exec.wait_for_end(child) is :exited(0) { panic("it didn't end cleanly") }
}
