// The orders with marks, played through their keys.
import ./grid { Ring, Spot, columns }
import ./orders { Order }
import ./player { Player, cup, jug_shape, mug_shape }

fn Player.expect_scores(edit self, shape: Int, marks: Int) {
  lines = @screen().lines().map(line => "{line}")
  expect lines[0].contains("match {min(shape, marks)}% ")
  expect lines[2].trim() == "shape {shape}%  marks {marks}%"
}

fn Player.radii(self, ring: Ring) -> List<Int> {
  @app.work.pot.ring(ring).map(cell => Int(cell.radius))
}

fn Player.expect_three_stars(edit self) {
  @press("\r")
  expect @screen().contains("The {@app.order.name} is done.  ★★★  100% match")
  expect @screen().contains("shape 100%  marks 100%")
}

test "a new order with marks shows both of its scores" {
  (order, shape, marks) = each((Order.mug, 44, 0), (Order.jug, 59, 0), (Order.planter, 25, 12))
  var player = Player.new(order)
  player.expect_scores(shape, marks)
}

test "an order without marks shows only its match" {
  var player = Player.new()
  expect not player.screen().contains("shape") and not player.screen().contains("marks")
  player.press("{cup}\r")
  expect not player.screen().contains("shape") and not player.screen().contains("marks")
}

test "a round mug can't be finished until it has its thumb rest, wherever that is" {
  (ticks, column) = each((0, 3), (40, 8))
  var player = Player.new(:mug)
  player.wait(ticks)
  player.play(mug_shape)
  for ring, radius in [9, 10, 10, 10, 10, 10] {
    expect player.radii(ring) == List.filled(columns, radius)
  }

  expect player.app.work.place == :wall(Spot { ring: 2, column }, :outside)
  player.expect_scores(100, 0)
  player.press("\r")
  expect player.app.phase == :working

  for (keys, marks) in [("bbbR", 12), ("ULD", 50), ("RULD", 100)] {
    player.play(keys)
    player.expect_scores(100, marks)
  }

  dented = List.filled_by(columns, at => if at == column or at == column + 1 { 6 } else { 10 })
  expect player.radii(2) == dented and player.radii(3) == dented
  player.expect_three_stars()
}

test "a thumb rest in a pot that's too wide earns no star" {
  var player = Player.new(:mug)
  player.play("kUUUbbbRULDRULD")
  player.expect_scores(55, 100)
  expect player.screen().contains("☆☆☆")
}

test "a spout is trodden from inside the rim" {
  var player = Player.new(:jug)
  player.play(jug_shape)
  expect player.app.work.place is :wall(Spot { ring: 7, .. }, :inside)
  player.expect_scores(100, 37)
  player.play("bbbR")
  player.expect_scores(100, 50)
  player.play("DURL")
  player.expect_scores(100, 100)

  rim = player.radii(7)
  tip = rim.find(14) else panic("the spout has no tip")
  expect rim[(tip + 15) % 16] == 12 and rim[(tip + 1) % 16] == 12
  expect rim.count(radius => radius == 10) == 13
  player.expect_three_stars()
}

test "flutes are trodden one at a time, as the wheel brings them round" {
  var player = Player.new(:planter)
  player.play("bbUUUUDDDD")
  expect List.filled_by(4, ring => player.radii(ring)[8]) == [8, 8, 8, 10]
  player.expect_scores(25, 34)
  player.play("k")
  player.wait(25)
  player.play("UbUUUDDDD")
  player.expect_scores(25, 56)
}

test "a fast step wears a flute away" {
  var player = Player.new(:planter)
  player.play("bbUUUUDDDDkkUD")
  expect player.radii(0) == List.filled_by(columns, at => if at == 8 { 8 } else { 11 })
  player.expect_scores(22, 33)
}

test "a pot that dries shows both scores in its verdict" {
  var player = Player.new(:planter)
  while player.app.phase is :working { player.app.tick(0s) }
  expect player.screen().contains("The clay has dried.  ☆☆☆  12% match")
  expect player.screen().contains("shape 25%  marks 12%")
}
