// A pot that's under way is only thrown away after a question.
import ./player { Player }
import ./studio { Studio }
import /test/keys { waist }

fn Player.at_waist() -> Player {
  var player = Player.new()
  player.press(waist)
  player.wait(25)
  player
}

fn Player.question(edit self) -> Text? {
  try @screen().lines().first_where(line => line.contains("pot will be lost"))
}

fn Player.is_in_pause(edit self) -> Bool {
  @app.phase is :paused and @question() is none and not @session.has_quit()
}

test "Alt-r asks before it starts again, and Alt-o before it shows the orders" {
  var player = Player.at_waist()
  work = copy player.app.work
  player.press("\x1br")
  expect player.question() is some(line) and line.contains("Start again?")
  player.press("np")
  expect player.app.phase == :working and player.app.work == work

  player.press("\x1br")
  player.press("y")
  expect player.app.phase == :working and player.app.work == Studio.new()

  player.press("\x1bo")
  expect player.question() is some(line) and line.contains("the orders?")
  player.press("y")
  expect player.screen().contains("▸ cup")
}

test "in play q asks, a second q returns to the pause, and only y quits" {
  var player = Player.at_waist()
  player.press(each("q", "\x1bq"))
  expect player.question() is some(line) and line.contains("Quit?")
  player.press("q")
  expect player.is_in_pause()
  player.press("q")
  expect not player.session.has_quit()
  player.press("y")
  expect player.session.has_quit()
}

// What a terminal sends for each ASCII key but Ctrl-C, and for some of every other kind.
fn keystrokes() -> List<Text> {
  ascii = List.filled_by(128, code => "{Char(u8(code))}").filter(key => key != "\x03")
  sequences = [
    "[A", "[B", "[C", "[D", "OA", "[1;3A", "[1;5C", "[E", "[H", "[Z", "[3~", "OP", "[15~",
  ]
  ascii + sequences.map(sequence => "\x1b{sequence}") + ["é", "Я"]
}

test "no one keystroke loses the pot, in play or in the pause, at any size, with Alt or without" {
  var player = Player.new()
  player.press("UUU" + each("", "p"))
  player.session.resize(each((80, 24), (80, 23), (1, 1)))
  worked_ring = player.app.work.pot.ring(0).map(cell => cell.radius)
  expect worked_ring != Studio.new().pot.ring(0).map(cell => cell.radius)

  // She left that ring two steps ago, so neither a step nor z can change its radius.
  player.send(each("", "\x1b") + each(keystrokes()))
  expect player.app.phase is not :choosing | :judged and not player.session.has_quit()
  expect player.app.work.pot.ring(0).map(cell => cell.radius) == worked_ring
}

// Tries every sequence of this many keys and resizes.
fn expect_no_loss_unasked(before: Player, is_small: Bool, events_left: Int) {
  if events_left == 0 { return }

  var resized = copy before
  resized.session.resize(if is_small { (80, 24) } else { (40, 10) })
  expect_no_loss_unasked(resized, not is_small, events_left - 1)
  for key in ["q", "y", "p", "r", "o"] {
    var player = copy before
    is_asked = player.question() is not none
    player.press(key)
    is_lost = player.session.has_quit()
      or player.app.phase is :choosing
      or player.app.work != before.app.work
    expect is_lost == (is_asked and key == "y")
    if not is_lost { expect_no_loss_unasked(player, is_small, events_left - 1) }
  }
}

test "however keys and resizes mix, just y to a question that's on the screen loses the pot" {
  var player = Player.new()
  player.press("UUU")
  expect_no_loss_unasked(player, is_small: false, events_left: 4)
}

test "any key but y returns from a question to the pause, and does nothing more" {
  var player = Player.new()
  player.press(waist + "p")
  work = copy player.app.work
  asking_key = each("r", "o", "q")
  for key in keystrokes().filter(key => key is not "y" | "Y") {
    player.press(asking_key)
    expect player.question() is not none
    player.send(key)
    expect player.is_in_pause() and player.app.work == work
  }
}

test "no time passes during a question" {
  var player = Player.at_waist()
  work = copy player.app.work
  player.press(each("pr", "po", "pq", "q"))
  player.wait(30)
  expect player.question() is not none and player.app.work == work
}

test "a question about starting again or the orders can't be answered in a small terminal" {
  var player = Player.at_waist()
  player.press(each("pr", "po"))
  player.session.resize((79, 24))
  player.press(each("y", "n"))
  player.session.resize((80, 24))
  expect player.question() is not none and not player.session.has_quit()
}

fn Player.is_at_notice(edit self) -> Bool {
  @screen().contains("The studio needs a terminal") and @question() is none
}

test "in a small terminal q asks too, and only y quits" {
  var player = Player.new()
  player.press("UUU")
  work = copy player.app.work
  player.session.resize((80, 23))
  player.press("q")
  expect not player.session.has_quit()
  expect player.question() == "Quit? This pot will be lost.   y yes   any other key no"

  key = each("y", "q", "n")
  player.press(key)
  expect player.session.has_quit() == (key == "y")
  if key == "y" { return }

  expect player.is_at_notice()
  player.session.resize((80, 24))
  player.wait(5)
  expect player.is_in_pause()
  player.press("p")
  expect player.app.phase == :working and player.app.work == work
}

test "in a small terminal q replaces a hidden question, and any key but y returns to the notice" {
  var player = Player.new()
  player.press("UUU" + each("", "p", "pr", "po"))
  work = copy player.app.work
  player.session.resize((80, 23))
  player.press("y")
  expect player.is_at_notice()
  for key in keystrokes().filter(key => key is not "y" | "Y") + ["\x1by", "\x1bO"] {
    player.press("q")
    expect player.question() is some(line) and line.contains("Quit?")
    player.send(key)
    expect player.is_at_notice() and player.is_in_pause() and player.app.work == work
  }
}

test "a question about quitting stays open across a resize, either way" {
  sizes = each([(80, 24), (80, 23)], [(80, 23), (80, 24)])
  var player = Player.at_waist()
  player.session.resize(sizes[0])
  player.press("q")
  player.session.resize(sizes[1])
  expect player.question() is some(line) and line.contains("Quit?")
  player.press("y")
  expect player.session.has_quit()
}

test "a tiny terminal shows as much of the question as there's room for" {
  (size, words) = each(
    ((12, 10), "Quit? This pot will be lost. y yes any other key no"),
    ((30, 1), "Quit? This pot will be lost."),
    ((6, 1), "Quit?"),
  )
  var player = Player.new()
  player.session.resize(size)
  player.press("q")
  expect player.screen().words().list().join(" ").starts_with(words)
}
