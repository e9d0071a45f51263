// The keys and the clock, and what happens when they arrive together.
import ./app { Phase }
import ./player { Player }
import ./surface
import /test/keys { cup, fetch_water, play_keys }

test "each key does its job" {
  var player = Player.new(), work = studio.Studio.new()
  player.press("k{fetch_water}UUU_Dxw")
  work.act(:kick)
  for _ in 0..4 { work.act(:step(:walk(:left))) }
  for _ in 0..4 { work.act(:step(:walk(:right))) }
  for _ in 0..3 { work.act(:step(:walk(:up))) }
  work.act(:step(:pull))
  work.act(:step(:walk(:down)))
  work.act(:step(:tamp))
  work.act(:pour)
  expect player.app.work == work
}

test "the wheel coasts and the clay dries while no key is pressed" {
  var player = Player.new()
  player.wait(20)
  expect player.app.work.wheel.speed == 580 and player.app.work.pot.wetness() == 79
}

// She's on the bottom ring, and the next tick takes the wheel below the speed for a whole ring.
fn Player.at_last_whole_ring() -> Player {
  var player = Player.new()
  player.press("U")
  player.wait(200)
  player
}

test "a key that arrives together with a tick presses the arc that was on the screen" {
  var player = Player.at_last_whole_ring()
  expect player.screen().count(surface.arc_glyph) == 31
  player.press_with_tick("U")
  expect player.app.work.pot.ring(0).all(cell => cell.radius == 11)
  expect player.app.work.wheel.speed == 395
}

test "a key that arrives just after a tick presses the shorter arc that the tick drew" {
  var player = Player.at_last_whole_ring()
  player.wait(1)
  expect player.screen().count(surface.arc_glyph) == 29
  player.press("U")
  expect player.app.work.pot.ring(0).count(cell => cell.radius == 11) == 15
}

test "several keys that arrive with one tick each act once, in order, and the tick counts once" {
  keys = each("UL_x", "DkkUU", "D{fetch_water}Uw")
  var together = Player.at_last_whole_ring(), apart = Player.at_last_whole_ring()
  together.press_with_tick(keys)
  apart.press(keys)
  apart.wait(1)
  expect together.app.work == apart.app.work
}

test "a pause that arrives with a tick keeps that tick, and the keys before it" {
  var player = Player.at_last_whole_ring()
  player.press_with_tick("UpU")
  player.wait(5)
  expect player.app.phase == :paused and player.app.work.wheel.speed == 395
  expect player.app.work.pot.ring(0).all(cell => cell.radius == 11)

  // The tick has been drawn by now, so her next step mustn't go back before it.
  player.press("p")
  expect player.screen().contains("presses 15 of the ring's 16 cells")
  player.press("L")
  expect player.app.work.pot.ring(1).count(cell => cell.radius == 11) == 15
}

test "a step after a pause that was never drawn presses the arc that's still on the screen" {
  var player = Player.at_last_whole_ring()
  player.press_with_tick("ppU")
  expect player.app.work.pot.ring(0).all(cell => cell.radius == 11)
  expect player.app.work.wheel.speed == 395
}

test "a fresh start that arrives with a tick doesn't bring the old pot back" {
  var player = Player.on_flared_rim(9), fresh = Player.new()
  player.press_with_tick(each("pry", "poy\r") + "kUU")
  fresh.press("kUU")
  expect player.app.phase == :working and player.app.work == fresh.app.work
}

// She's inside the rim, which has stood out by `overhang` for a second. The next tick slumps it if
// it's overloaded, and dries the clay too.
fn Player.on_flared_rim(overhang: Int) -> Player {
  var player = Player.new()
  player.wait(ticks_per_second - 1)
  player.press("UUUUUUU" + "L".repeat(overhang))
  player.wait(ticks_per_second)
  player
}

test "a step that arrives with a tick can't slump a wall that the screen gave as safe" {
  var player = Player.on_flared_rim(8)
  expect player.screen().contains("8  79  13    49")
  player.press_with_tick("L")
  expect player.screen().contains("9  78  13    54!") and not player.screen().contains("slumped")
  player.wait(ticks_per_second)
  expect not player.screen().contains("slumped")
  player.wait(1)
  expect player.screen().contains("The wall slumped!")
}

test "a wall that the screen gave as overloaded slumps once, whatever keys arrive with the tick" {
  steps = each(0..3)
  var player = Player.on_flared_rim(9)
  expect player.screen().contains("9  79  13    55!")
  player.press_with_tick("L".repeat(steps))
  expect player.screen().contains("The wall slumped!")
  expect player.app.work.pot.ring(5).all(cell => cell.thickness == 9 and cell.radius == 15 + steps)
  expect player.app.work.pot.ring(4).all(cell => cell.thickness == 16 and cell.wetness == 78)
}

test "a strain over the limit is shown, and then the wall slumps" {
  var player = Player.new()
  player.press("UUUUUUULLLLLLLL")
  expect player.screen().contains("8  80  13    50") and not player.screen().contains("!")
  player.press("L")
  expect player.screen().contains("9  80  13    56!")
  player.wait(21)
  expect player.screen().contains("The wall slumped!")
}

test "the game waits while the terminal is too small to show the arc" {
  var player = Player.new()
  player.session.resize(each((79, 24), (80, 23)))
  expect player.screen().contains("Paused")
  player.press("U")
  player.wait(5)
  expect player.app.work == studio.Studio.new()
  player.session.resize((120, 40))
  expect player.screen().contains("Next step")
}

test "a screen of any size can be drawn" (columns: u8, rows: u8) {
  var player = Player.new()
  player.session.resize((Int(columns), Int(rows)))
  expect player.screen().contains("Next step") == (columns >= 80 and rows >= 24)
}

test "water that arrives with the last tick of drying saves the pot, and a tick later it's too late" {
  (ticks, phase, wetness) = each((1599, Phase.working, 1 + 40 - 1), (1600, Phase.judged, 0))
  var player = Player.new()
  player.press("{fetch_water}U")
  player.skip(ticks)
  player.press_with_tick("w")
  player.wait(1)
  expect player.app.phase == phase
  expect player.app.work.pot.ring(0).map(cell => cell.wetness).max() == wetness
}

test "nothing moves during a pause" {
  var player = Player.new()
  player.press("pUk")
  player.wait(30)
  expect player.screen().contains("Paused")
  player.press("p")
  expect player.app.phase == :working and player.app.work == studio.Studio.new()
}

test "a pause lets her start again, or pick another order" {
  var player = Player.new()
  player.press("UUpry")
  expect player.app.phase == :working and player.app.work == studio.Studio.new()
  player.press("poy")
  expect player.screen().contains("▸ cup")
}

test "whatever she does, the arc and the limit stay on the screen" (choices: List<u8>) {
  var player = Player.new()
  player.press("UUUUUU")
  for choice in choices.first_items(30) {
    player.skip(choice / 8)
    player.press(play_keys[choice % play_keys.size])

    screen = player.screen()
    glyphs = if player.app.work.next_arc() is some(arc) { 2 * arc.length - 1 } else { 0 }
    expect screen.count(surface.arc_glyph) == glyphs
    expect screen.contains("Next step") and screen.contains("slumps if strain > 50")
  }
}

test "q quits at once from the orders and the verdict" {
  var choosing = Player.at_title(), judged = Player.new()
  choosing.press("q")
  judged.press(cup)
  judged.press("\rq")
  expect choosing.session.has_quit() and judged.session.has_quit()
}

test "q quits at once while the terminal is too small, if no pot is under way" {
  var player = Player.at_title()
  player.press(each("", "\r{cup}\r", "\rUpoy"))
  player.session.resize(each((80, 23), (40, 10), (1, 1)))
  player.press("q")
  expect player.session.has_quit()
}
