// Compares z with a plain model, written from its ticket's words, all through careless games.
import random
import ./app { App }
import ./grid { Direction, Spot, rings }
import ./model { ring_spots }
import ./pot { Cell, Pot }
import ./studio { Action, Place, Step }

// Only the cells that have clay.
type Wall = Map<Spot, Cell>

fn all_spots() -> List<Spot> { List.filled_by(rings, ring_spots).flat_map(ring => ring) }

fn wall_of(clay: Pot) -> Wall {
  Map.of(all_spots().filter(spot => clay.has_clay(spot)), spot => (spot, clay.at(spot)))
}

fn shape(wall: Wall, spot: Spot) -> (Int, Int)? {
  cell = try wall.get(spot)
  (cell.radius, cell.clay)
}

fn total(wall: Wall) -> Int { wall.values().sum(cell => cell.clay) }

data Memory { place: Place, before: Wall, after: Wall }

fn Memory.undo(self, now: Wall) -> Wall {
  if now == @after { return @before }

  var wall = now
  for spot in all_spots().filter(spot => shape(@before, spot) != shape(@after, spot)) {
    if @before.get(spot) is some(cell) {
      source = if now.has(spot) { spot } else { Spot { ..spot, ring: spot.ring - 1 } }
      wall[spot] = Cell { ..cell, wetness: (now.get(source) else panic("it's in the air")).wetness }
    } else {
      _ = wall.swap_remove(spot)
    }
  }

  wall
}

type Outcome = nothing | refused | undone | undone_after_slump | cell_gone | cell_back

type Game { app: App, now: Duration = 0s, memory: Memory? = none }

fn Game.act(edit self, action: Action) { @app.act(action, @now + 1ms) }

fn Game.wait(edit self, ticks: Int) {
  for _ in 0..ticks {
    @now += 50ms
    @app.tick(@now)
  }
}

fn Game.step(edit self, step: Step) {
  (place, before) = (@app.work.place, wall_of(@app.work.pot))
  @act(:step(step))
  after = wall_of(@app.work.pot)
  @memory = if place is :floor(_) { none } else { Memory { place, before, after } }
}

fn Game.take_back(edit self) -> Outcome {
  work = copy @app.work
  @act(:take_back)
  expect @app.work.wheel == work.wheel and @app.work.has_water == work.has_water
  expect @app.work.thimbles_in_bowl == work.thimbles_in_bowl

  is_unchanged = @app.work.pot == work.pot and @app.work.place == work.place
  memory = @memory else {
    expect is_unchanged and @app.work.notice == :no_last_step
    return :nothing
  }

  wall = wall_of(work.pot)
  wanted = memory.undo(wall)
  has_slumped = all_spots().any(spot => shape(wall, spot) != shape(memory.after, spot))
  if total(wanted) != total(wall) {
    expect has_slumped and is_unchanged and @app.work.notice == :slumped_since
    return :refused
  }

  expect wall_of(@app.work.pot) == wanted and @app.work.place == memory.place
  @memory = none
  match (wanted.size - wall.size).sign() {
    -1 => :cell_gone
    1 => :cell_back
    else => if has_slumped { :undone_after_slump } else { :undone }
  }
}

const steps: List<Step> = [
  :walk(:up),
  :walk(:up),
  :walk(:down),
  :walk(:left),
  :walk(:right),
  :pull,
  :tamp,
  :tamp,
]

// She starts at the rim with her thimble full, and the wheel at any speed.
fn play_careless_game(seed: u32) -> List<Outcome> {
  var rng = random.new(seed), game = Game { app: App.new() }, outcomes = List<Outcome>()
  game.app.start()
  game.wait(rng.below(450))
  for (direction, times) in [(Direction.left, 4), (:right, 4), (:up, 6)] {
    for _ in 0..times { game.step(:walk(direction)) }
  }

  for _ in 0..20 {
    step = rng.choice(steps) else panic("there are choices")
    for _ in 0..rng.below(9) { game.step(step) }
    match rng.below(8) {
      0 => game.act(:pour)
      1 => game.act(:kick)
      2 => game.act(:brake)
      3 => {}
      else => game.wait(rng.below(40))
    }

    outcomes.push(game.take_back())
  }

  outcomes
}

test "whatever she has done, z does what the model does" (seed: u32) {
  _ = play_careless_game(seed)
}

test "those games have every outcome of z" {
  outcomes = List.filled_by(40, seed => play_careless_game(u32(seed))).flat_map(game => game)
  for outcome in Outcome.all { expect outcomes.count(it => it == outcome) >= 3 }
}
