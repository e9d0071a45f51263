// Compares z with a plain model, written from its ticket's words, all through careless games.
import random
import ./grid { Direction, Spot, all_spots }
import ./player { Player }
import ./pot { Cell, Pot }
import ./studio { Place, Step }

// Only the cells that have clay.
type Wall = Map<Spot, Cell>

fn wall_of(pot: Pot) -> Wall {
  Map.of(all_spots().filter(spot => pot.has_clay(spot)), spot => (spot, pot.at(spot)))
}

fn shape(wall: Wall, spot: Spot) -> (Int, Int)? {
  cell = try wall.get(spot)
  (cell.radius, cell.thickness)
}

fn total(wall: Wall) -> Int { wall.values().sum(cell => cell.thickness) }

data Memory { place: Place, before: Wall, after: Wall }

fn Memory.undo(self, now: Wall) -> Wall {
  if now == @after { return @before }

  var wall = now
  for spot in all_spots().filter(spot => shape(@before, spot) != shape(@after, spot)) {
    if @before.get(spot) is some(cell) {
      source = if now.has(spot) { spot } else { Spot { ..spot, ring: spot.ring - 1 } }
      wall[spot] = Cell { ..cell, wetness: (now.get(source) else panic("it's in the air")).wetness }
    } else {
      _ = wall.swap_remove(spot)
    }
  }

  wall
}

type Outcome = nothing | refused | undone | undone_after_slump | cell_gone | cell_back

// A game, and what the model remembers of her last step in it.
type Game { player: Player, memory: Memory? = none }

fn Game.step(edit self, step: Step) {
  (place, before) = (@player.app.work.place, wall_of(@player.app.work.pot))
  @player.act(:step(step))
  after = wall_of(@player.app.work.pot)
  @memory = if place is :floor(_) { none } else { Memory { place, before, after } }
}

fn Game.take_back(edit self) -> Outcome {
  work = copy @player.app.work
  @player.act(:take_back)
  after = @player.app.work
  expect after.wheel == work.wheel and after.has_water == work.has_water
  expect after.thimbles_in_bowl == work.thimbles_in_bowl

  is_unchanged = after.pot == work.pot and after.place == work.place
  memory = @memory else {
    expect is_unchanged and after.notice == :no_last_step
    return :nothing
  }

  wall = wall_of(work.pot)
  wanted = memory.undo(wall)
  has_slumped = all_spots().any(spot => shape(wall, spot) != shape(memory.after, spot))
  if total(wanted) != total(wall) {
    expect has_slumped and is_unchanged and after.notice == :slumped_since
    return :refused
  }

  expect wall_of(after.pot) == wanted and after.place == memory.place
  @memory = none
  match (wanted.size - wall.size).sign() {
    -1 => :cell_gone
    1 => :cell_back
    else => if has_slumped { :undone_after_slump } else { :undone }
  }
}

const steps: List<Step> = [
  :walk(:up),
  :walk(:up),
  :walk(:down),
  :walk(:left),
  :walk(:right),
  :pull,
  :tamp,
  :tamp,
]

// She starts at the rim with her thimble full, and the wheel at any speed.
fn play_careless_game(seed: u32) -> List<Outcome> {
  var rng = random.new(seed), game = Game { player: Player.new() }, outcomes = List<Outcome>()
  game.player.skip(rng.below(450))
  for (direction, times) in [(Direction.left, 4), (:right, 4), (:up, 6)] {
    for _ in 0..times { game.step(:walk(direction)) }
  }

  for _ in 0..20 {
    step = rng.choice(steps) else panic("there are choices")
    for _ in 0..rng.below(9) { game.step(step) }
    match rng.below(8) {
      0 => game.player.act(:pour)
      1 => game.player.act(:kick)
      2 => game.player.act(:brake)
      3 => {}
      else => game.player.skip(rng.below(40))
    }

    outcomes.push(game.take_back())
  }

  outcomes
}

test "whatever she has done, z does what the model does" (seed: u32) {
  _ = play_careless_game(seed)
}

test "those games have every outcome of z" {
  outcomes = List.filled_by(40, seed => play_careless_game(u32(seed))).flat_map(game => game)
  for outcome in Outcome.all { expect outcomes.count(it => it == outcome) >= 3 }
}
