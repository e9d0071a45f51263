// A cell that goes over the limit has a second of its own before it slumps.
import ./grid { Ring, columns, rings }
import ./player { Player, left, right, up, waist }

// The strain that's shown beside a ring.
fn Player.strain(edit self, ring: Ring) -> Text {
  line = @screen().lines()[15 - ring]
  line.words().list().last() else panic("the ring has no reading")
}

fn Player.shape(self, ring: Ring) -> List<(Int, Int)> {
  @app.work.pot.ring(ring).map(cell => (cell.radius, cell.clay))
}

fn round(radius: Int, thickness: Int) -> List<(Int, Int)> {
  List.filled(columns, (radius, thickness))
}

fn Player.expect_to_stand(edit self, ticks: Int) {
  shapes = List.filled_by(rings, ring => @shape(ring))
  for _ in 0..ticks {
    @wait(1)
    for ring in 0..rings { expect @shape(ring) == shapes[ring] }
  }
}

test "a step on the last tick of a second still gets a whole second's warning" {
  var player = Player.new()
  player.press(waist)
  player.wait(19)
  player.press(left)
  expect player.strain(3) == "54!"
  player.expect_to_stand(20)
  expect player.shape(3) == round(12, thickness: 12) and player.strain(3) == "53!"
  player.wait(1)
  expect player.shape(3) == round(8, thickness: 8)
  expect player.shape(2) == round(4, thickness: 17)
}

test "a wall can be saved at the very end of its second" {
  var player = Player.new()
  player.press(waist + left)
  player.wait(20)
  player.press(up)
  expect player.shape(3) == round(12, thickness: 13) and player.strain(3) == "49"
  player.expect_to_stand(100)
}

test "the second waits during a pause" {
  var player = Player.new()
  player.press(waist + left)
  player.wait(10)
  player.press("p")
  player.wait(100)
  player.press("p")
  player.expect_to_stand(10)
  player.wait(1)
  expect player.shape(3) == round(8, thickness: 8)
}

test "cells that water puts over the limit get their second, and slump together" {
  var player = Player.new()
  player.press(left.repeat(4) + right.repeat(4) + waist + up)
  player.wait(10)
  player.press("w")
  expect player.strain(2) == "59!" and player.strain(3) == "62!"
  player.expect_to_stand(20)
  player.wait(1)
  expect player.shape(1) == round(11, thickness: 16)
  expect player.shape(2) == round(8, thickness: 12)
  expect player.shape(3) == round(8, thickness: 9)
}
