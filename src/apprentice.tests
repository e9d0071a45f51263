// A simple player, who presses three keys a second, shows that the orders can be made in time.
import ./app { App }
import ./grid { Ring, Spot, columns, rings }
import ./model
import ./orders { Order }
import ./pot { Side }
import ./studio { Action, Step, ticks_per_second }
import ./wheel { max_speed, ring_speed }
import /test/keys { jug_shape, mug_shape, planter_shape, spout, thumb_rest }

const ticks_per_key = 7

type Apprentice { app: App, now: Duration = 0s }

// Every key, even a pour, takes its time.
fn Apprentice.act(edit self, action: Action) {
  @app.act(action, @now + 1ms)
  @wait()
}

fn Apprentice.wait(edit self) {
  for _ in 0..ticks_per_key {
    @now += 1s / ticks_per_second
    @app.tick(@now)
  }
}

fn Apprentice.step(edit self, step: Step) { @act(:step(step)) }

fn Apprentice.is_done(self) -> Bool {
  @app.order.stars(@app.work.pot) == 3 or @app.work.pot.wetness() == 0
}

fn Apprentice.stance(self) -> (Spot, Side) {
  :wall(feet, side) = @app.work.place else panic("she isn't on the wall")
  (feet, side)
}

fn Apprentice.ring(self) -> Ring { @stance().0.ring }

// How much wider than the order a ring is. It's 0 for one that she hasn't raised yet.
fn Apprentice.excess(self, ring: Ring) -> Int {
  cells = @app.work.pot.ring(ring)
  if cells.is_empty() { return 0 }
  (cells.sum(cell => cell.radius) + cells.size / 2) / cells.size - @app.order.radii[ring]
}

fn Apprentice.can_pull(self) -> Bool {
  cell = @app.work.pot.at(@stance().0)
  cell.is_soft() and cell.clay >= 6 and @app.work.pot.ring(@app.order.radii.size - 1).is_empty()
}

// Treads her ring toward the order, while there's speed to get home on. She leaves it one too
// wide, since her last step will be on the way down the outside.
fn Apprentice.shape(edit self) {
  for _ in 0..3 {
    is_needed = if @stance().1 is :outside { @excess(@ring()) > 1 } else { @excess(@ring()) < 0 }
    if not is_needed or @app.work.wheel.speed < ring_speed + 12 * @ring() { return }
    @step(:walk(:left))
  }
}

fn Apprentice.prepare(edit self) {
  if @app.work.pot.wetness() < 35 {
    for _ in 0..4 { @step(:walk(:left)) }
    for _ in 0..4 { @step(:walk(:right)) }
  }

  while @app.work.wheel.speed < max_speed - 50 { @act(:kick) }
}

// Brings clay up from below while the pot is too short.
fn Apprentice.climb_outside(edit self) {
  @step(:walk(:up))
  while not @app.work.pot.is_rim(@stance().0) or @can_pull() {
    if @can_pull() { @step(:pull) }
    @step(:walk(:up))
  }
}

fn Apprentice.widen(edit self) {
  var lowest = 0
  while lowest <= @ring() and @excess(lowest) > 0 { lowest += 1 }
  if lowest > @ring() { return }

  @step(:walk(:up))
  while @ring() > lowest { @step(:walk(:down)) }
  while @stance().1 is :inside {
    @shape()
    @step(:walk(:up))
  }
}

fn Apprentice.make_trip(edit self) {
  @climb_outside()
  @act(:pour)
  @widen()
  while @app.work.place is :wall(_, _) and not @is_done() {
    @shape()
    @step(:walk(:down))
  }
}

table action_for(key: Char) -> Action {
  'U'  => :step(:walk(:up))
  'D'  => :step(:walk(:down))
  'L'  => :step(:walk(:left))
  'R'  => :step(:walk(:right))
  '_'  => :step(:pull)
  'k'  => :kick
  else => :brake
}

fn Apprentice.recite(edit self, keys: Str) {
  for key in keys.chars { @act(action_for(key)) }
}

fn Apprentice.make_shape(edit self) {
  while not @is_done() {
    @prepare()
    @make_trip()
  }
}

// She has learned the orders with marks by heart, since a stray step would spoil one.
fn Apprentice.make(edit self) {
  match @app.order {
    :mug => @recite(mug_shape + thumb_rest)
    :jug => @recite(jug_shape + spout)
    :planter => {
      @recite(planter_shape)
      for flute in [0, 4, 8, 12] {
        @recite("k")
        while @app.work.her_column() != flute { @wait() }
        @recite("UbbUUUDDDD")
      }
    }
    else => @make_shape()
  }
}

test "every order can be made, for three stars, before the clay dries" {
  order = each(Order.all)
  var apprentice = Apprentice { app: App.new() }
  apprentice.app.move_choice(Int(order))
  apprentice.app.start()
  apprentice.make()
  expect apprentice.app.phase == :working and apprentice.app.work.pot.wetness() > 0
  apprentice.app.finish_if_good()
  expect apprentice.app.phase == :judged and apprentice.app.best_stars(order) == 3

  // A score that was too kind would pass all of that, so measure the pot too.
  turn = model.judge(order, apprentice.app.work.pot, her_column: 0).turn
  for ring in 0..rings {
    cells = apprentice.app.work.pot.ring(ring)
    if order.radii.get(ring) is some(wanted) {
      expect cells.size == columns
      for column, cell in cells {
        expect (cell.radius - wanted - model.mark(order, turn, Spot { ring, column })).abs() <= 1
      }
    } else {
      expect cells.is_empty()
    }
  }
}
