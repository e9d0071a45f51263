// The orders with marks, played through their keys.
import ./grid { Ring, Spot, columns, rings }
import ./layout
import ./orders { Order }
import ./player { Player }
import /test/keys { cup, jug_shape, mug_shape }

fn Player.radii(self, ring: Ring) -> List<Int> {
  @app.work.pot.ring(ring).map(cell => Int(cell.radius))
}

// The numbers on the surface, from left to right, of a ring that's counted from 0.
fn Player.numbers(edit self, ring: Ring) -> Text {
  glyphs = @line(layout.ring_row(ring)).pad_end(32).char_list()[..32].map(glyph => "{glyph}")
  numbers = List.filled_by(32, at => glyphs[at] + glyphs[(at + 1) % 32])
  numbers.filter(number => number[0] is '-' | '+').join(" ")
}

// The characters of a ring's surface that start just above the ^.
fn Player.above_pointer(edit self, ring: Ring, length: Int) -> Text {
  lines = @screen().lines().map(line => line.char_list())
  along = lines[layout.pointer_row].find('^') else panic("there's no ^")
  lines[layout.ring_row(ring)][along..along + length].map(glyph => "{glyph}").join("")
}

fn Player.expect_three_stars(edit self) {
  expect @screen().count(" ok ") == @app.order.radii.size
  @press("\r")
  expect @screen().contains("The {@app.order.name} is done.  ★★★  100% match")
  expect @screen().contains("shape 100%  marks 100%")
}

test "a new order with marks shows both of its scores" {
  (order, shape, marks) = each((Order.mug, 44, 0), (Order.jug, 59, 0), (Order.planter, 25, 12))
  var player = Player.new(order)
  player.expect_scores(shape, marks)
}

test "on a round pot, the marks start above the ^ and stay there as the wheel turns" {
  var player = Player.new(:mug)
  player.wait(each(0, 1, 2, 25))
  for ring in 0..rings {
    expect player.numbers(ring) == if ring is 2 | 3 { "-4 -4" } else { "" }
    if ring is 2 | 3 { expect player.above_pointer(ring, 4) == "-4-4" }
  }
}

test "a mark that has no clay shows no number" {
  var player = Player.new(:jug)
  for ring in 0..rings { expect player.numbers(ring) == "" }
}

test "the next step says what her cell needs, and the cell shows it once she has left" {
  var player = Player.new(:mug)
  player.press(mug_shape)
  expect player.next_step()
    == "Next step: presses the whole ring in, from outside. Her cell needs -4"
  player.press("bbbR")
  expect player.numbers(2) == "-2" and player.numbers(3) == "-4 -4"
  player.press("ULD")
  expect player.next_step().ends_with("Her cell needs -2")
  player.press("RULD")
  expect player.next_step().ends_with("Her cell is right") and player.screen().count("()") == 3
  player.press("D")
  expect player.next_step().ends_with("from outside")
}

test "a number stops at 9 on the surface, and is given in full after even the longest step" {
  (bumps, need) = each((2, ". Her cell needs -8"), (3, ". Cell needs -10"))
  var player = Player.new(:mug)

  // She has waited, so that the bump is too stiff to be flagged.
  player.skip_seconds(50)
  player.press("kkkUUUUUUUDDDbbb" + "_".repeat(bumps))
  expect player.next_step().ends_with(need)
  expect "Next step: presses 15 of the ring's 16 cells out, from inside{need}".size <= 80
  player.press("R")
  expect player.numbers(2) == "-9"
}

test "an order without marks shows only its match" {
  var player = Player.new()
  expect not player.screen().contains("shape") and not player.screen().contains("marks")
  player.press("{cup}\r")
  expect not player.screen().contains("shape") and not player.screen().contains("marks")
}

test "a round mug can't be finished until it has its thumb rest, wherever that is" {
  (ticks, column) = each((0, 3), (40, 8))
  var player = Player.new(:mug)
  player.wait(ticks)
  player.press(mug_shape)
  for ring, radius in [9, 10, 10, 10, 10, 10] {
    expect player.radii(ring) == List.filled(columns, radius)
  }

  expect player.app.work.place == :wall(Spot { ring: 2, column }, :outside)
  player.expect_scores(100, 0)
  expect player.screen().count(" ok ") == 6
  player.press("\r")
  expect player.app.phase == :working

  for (keys, marks) in [("bbbR", 12), ("ULD", 50), ("RULD", 100)] {
    player.press(keys)
    player.expect_scores(100, marks)
  }

  dented = List.filled_by(columns, at => if at == column or at == column + 1 { 6 } else { 10 })
  expect player.radii(2) == dented and player.radii(3) == dented
  player.expect_three_stars()
}

test "a thumb rest in a pot that's too wide earns no star" {
  var player = Player.new(:mug)
  player.press("kUUUbbbRULDRULD")
  player.expect_scores(55, 100)
  expect player.screen().contains("☆☆☆")
}

test "a spout is trodden from inside the rim" {
  var player = Player.new(:jug)
  player.press(jug_shape)
  expect player.app.work.place is :wall(Spot { ring: 7, .. }, :inside)
  player.expect_scores(100, 37)
  player.press("bbbR")
  player.expect_scores(100, 50)
  expect player.next_step().ends_with("Her cell needs +4")
  player.press("DURL")
  player.expect_scores(100, 100)

  rim = player.radii(7)
  tip = rim.find(14) else panic("the spout has no tip")
  expect rim[(tip + 15) % 16] == 12 and rim[(tip + 1) % 16] == 12
  expect rim.count(radius => radius == 10) == 13
  player.expect_three_stars()
}

test "flutes are trodden one at a time, as the wheel brings them round" {
  var player = Player.new(:planter)
  player.press("bbUUUUDDDD")
  expect List.filled_by(4, ring => player.radii(ring)[8]) == [8, 8, 8, 10]
  player.expect_scores(25, 34)
  expect player.numbers(0) == "-4 -4 -4" and player.numbers(3) == "-2 -2 -2"
  expect player.above_pointer(0, 2) == "()"
  player.press("k")
  player.wait(25)
  expect player.above_pointer(0, 2) == "-4"
  player.press("UbUUUDDDD")
  player.expect_scores(25, 56)
}

test "a fast step wears a flute away" {
  var player = Player.new(:planter)
  player.press("bbUUUUDDDDkkUD")
  expect player.radii(0) == List.filled_by(columns, at => if at == 8 { 8 } else { 11 })
  player.expect_scores(22, 33)
  expect player.above_pointer(0, 2) == "-1"
}

test "a pot that dries shows both scores in its verdict" {
  var player = Player.new(:planter)
  while player.app.phase is :working { player.skip(1) }
  expect player.screen().contains("The clay has dried.  ☆☆☆  12% match")
  expect player.screen().contains("shape 25%  marks 12%")
}

test "the help says to make marks last, and all of it fits" {
  var player = Player.new(:mug)
  player.press("p")
  expect player.screen().contains("marks last, since fast steps wear them away")
  expect player.screen().lines()[21].ends_with("out by 2.") and player.screen().lines()[22] == ""
}
