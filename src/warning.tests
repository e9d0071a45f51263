// A cell that goes over the limit has a second of its own before it slumps.
import random
import ./grid { Ring, Spot, columns, rings }
import ./player { Player, ticks_per_second }
import ./pot { Cell }
import ./studio { Action }
import /test/keys { fetch_water, too_narrow_waist, waist }
import ./layout

// The strain that's shown beside a ring.
fn Player.strain(edit self, ring: Ring) -> Text {
  line = @line(layout.ring_row(ring))
  line.words().list().last() else panic("the ring has no reading")
}

fn Player.shape(self, ring: Ring) -> List<(Int, Int)> {
  @app.work.pot.ring(ring).map(cell => (cell.radius, cell.thickness))
}

fn round(radius: Int, thickness: Int) -> List<(Int, Int)> {
  List.filled(columns, (radius, thickness))
}

fn Player.expect_to_stand(edit self, ticks: Int) {
  shapes = List.filled_by(rings, ring => @shape(ring))
  for _ in 0..ticks {
    @wait(1)
    for ring in 0..rings { expect @shape(ring) == shapes[ring] }
  }
}

test "a step on the last tick of a second still gets a whole second's warning" {
  var player = Player.new()
  player.press(waist)
  player.wait(19)
  player.press("L")
  expect player.strain(3) == "54!"
  player.expect_to_stand(20)
  expect player.shape(3) == round(12, thickness: 12) and player.strain(3) == "53!"
  player.wait(1)
  expect player.shape(3) == round(8, thickness: 8)
  expect player.shape(2) == round(4, thickness: 17)
}

test "a wall can be saved at the very end of its second" {
  var player = Player.new()
  player.press(too_narrow_waist)
  player.wait(20)
  player.press("U")
  expect player.shape(3) == round(12, thickness: 13) and player.strain(3) == "49"
  player.expect_to_stand(100)
}

test "the second waits during a pause" {
  var player = Player.new()
  player.press(too_narrow_waist)
  player.wait(10)
  player.press("p")
  player.wait(100)
  player.press("p")
  player.expect_to_stand(10)
  player.wait(1)
  expect player.shape(3) == round(8, thickness: 8)
}

test "cells that water puts over the limit get their second, and slump together" {
  var player = Player.new()
  player.press("{fetch_water}{waist}U")
  player.wait(10)
  player.press("w")
  expect player.strain(2) == "59!" and player.strain(3) == "62!"
  player.expect_to_stand(20)
  player.wait(1)
  expect player.shape(1) == round(11, thickness: 16)
  expect player.shape(2) == round(8, thickness: 12)
  expect player.shape(3) == round(8, thickness: 9)
}

test "the help says that there's a second to save the wall" {
  var player = Player.new()
  player.press("p")
  expect player.screen().words().list().join(" ").contains("you have a second to save the wall")
}

// Times each cell's warning, from the cells alone. `over_since` has the tick on which it began.
type Timekeeper {
  player: Player,
  ticks: Int = 0,
  over_since: List<Int?> = List.filled(rings * columns, none),
  slumps: Int = 0,
  rescues: Int = 0,
}

fn is_over_limit(cell: Cell, below: Cell) -> Bool {
  cell.thickness > 0 and (cell.radius - below.radius).abs() * cell.wetness > 50 * cell.thickness
}

fn Timekeeper.tick(edit self) {
  before = copy @player.app.work.pot
  @player.skip(1)
  @ticks += 1
  for at, edit since in @over_since {
    spot = Spot { ring: at / columns, column: at % columns }
    cell = before.at(spot)
    has_slumped = @player.app.work.pot.at(spot).radius != cell.radius
    if is_over_limit(cell, before.at(Spot { ..spot, ring: max(spot.ring - 1, 0) })) {
      start = since else @ticks
      expect has_slumped == (@ticks - start == ticks_per_second)
      since = if has_slumped { none } else { start }
      if has_slumped { @slumps += 1 }
    } else {
      expect not has_slumped
      if since is not none { @rescues += 1 }
      since = none
    }
  }
}

const reckless_actions: List<Action> = [
  :step(:walk(:up)),
  :step(:walk(:up)),
  :step(:walk(:down)),
  :step(:walk(:left)),
  :step(:walk(:right)),
  :step(:pull),
  :step(:pull),
  :step(:tamp),
  :take_back,
  :pour,
]

// She starts on the wall with her thimble full, and the wheel at any speed.
fn time_reckless_game(seed: u32) -> Timekeeper {
  var rng = random.new(seed), keeper = Timekeeper { player: Player.new() }
  keeper.player.skip(rng.below(450))
  keeper.player.press("{fetch_water}UUUU")
  for _ in 0..25 {
    action = rng.choice(reckless_actions) else panic("there are choices")
    is_with_tick = rng.below(2) == 0
    for _ in 0..rng.between(1, 5) {
      if is_with_tick { keeper.player.act_in_last_tick(action) } else { keeper.player.act(action) }
    }

    if rng.below(4) == 0 {
      keeper.player.app.pause()
      keeper.player.app.resume()
    }

    for _ in 0..rng.below(15) { keeper.tick() }
  }

  keeper
}

test "whatever she does, a cell slumps just when it has been over the limit for a second" (
  seed: u32,
) {
  _ = time_reckless_game(seed)
}

test "those games have walls that slump, and walls that are saved" {
  games = List.filled_by(40, seed => time_reckless_game(u32(seed)))
  expect games.sum(game => game.slumps) >= 100 and games.sum(game => game.rescues) >= 100
}
