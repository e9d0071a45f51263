// A simple player, who presses three keys a second, shows that the orders can be made in time.
import ./grid { Ring, Spot, columns, rings }
import ./model
import ./orders { Order }
import ./player { Player }
import ./pot { Side }
import ./wheel { max_speed, ring_speed }
import /test/keys { fetch_water, jug_shape, mug_shape, planter_shape, spout, thumb_rest }

const ticks_per_key = 7

// Every key, even a pour, takes its time.
fn Player.press_slowly(edit self, keys: Str) {
  for key in keys.chars {
    expect @app.phase == :working
    @press("{key}")
    @skip(ticks_per_key)
  }
}

fn Player.is_done(self) -> Bool {
  @app.order.stars(@app.work.pot) == 3 or @app.work.pot.wetness() == 0
}

fn Player.stance(self) -> (Spot, Side) {
  :wall(feet, side) = @app.work.place else panic("she isn't on the wall")
  (feet, side)
}

fn Player.ring(self) -> Ring { @stance().0.ring }

// How much wider than the order a ring is. It's 0 for one that she hasn't raised yet.
fn Player.excess(self, ring: Ring) -> Int {
  cells = @app.work.pot.ring(ring)
  if cells.is_empty() { return 0 }
  (cells.sum(cell => cell.radius) + cells.size / 2) / cells.size - @app.order.radii[ring]
}

fn Player.can_pull(self) -> Bool {
  cell = @app.work.pot.at(@stance().0)
  cell.is_soft()
    and cell.thickness >= 6
    and @app.work.pot.ring(@app.order.radii.size - 1).is_empty()
}

// Treads her ring toward the order, while there's speed to get home on. She leaves it one too
// wide, since her last step will be on the way down the outside.
fn Player.shape(edit self) {
  for _ in 0..3 {
    is_needed = if @stance().1 is :outside { @excess(@ring()) > 1 } else { @excess(@ring()) < 0 }
    if not is_needed or @app.work.wheel.speed < ring_speed + 12 * @ring() { return }
    @press_slowly("L")
  }
}

fn Player.prepare(edit self) {
  if @app.work.pot.wetness() < 35 { @press_slowly(fetch_water) }
  while @app.work.wheel.speed < max_speed - 50 { @press_slowly("k") }
}

// Brings clay up from below while the pot is too short.
fn Player.climb_outside(edit self) {
  @press_slowly("U")
  while not @app.work.pot.is_rim(@stance().0) or @can_pull() {
    if @can_pull() { @press_slowly("_") }
    @press_slowly("U")
  }
}

fn Player.widen(edit self) {
  var lowest = 0
  while lowest <= @ring() and @excess(lowest) > 0 { lowest += 1 }
  if lowest > @ring() { return }

  @press_slowly("U")
  while @ring() > lowest { @press_slowly("D") }
  while @stance().1 is :inside {
    @shape()
    @press_slowly("U")
  }
}

fn Player.make_trip(edit self) {
  @climb_outside()
  @press_slowly("w")
  @widen()
  while @app.work.place is :wall(_, _) and not @is_done() {
    @shape()
    @press_slowly("D")
  }
}

fn Player.make_shape(edit self) {
  while not @is_done() {
    @prepare()
    @make_trip()
  }
}

// She has learned the orders with marks by heart, since a stray step would spoil one.
fn Player.make(edit self) {
  match @app.order {
    :mug => @press_slowly(mug_shape + thumb_rest)
    :jug => @press_slowly(jug_shape + spout)
    :planter => {
      @press_slowly(planter_shape)
      for flute in [0, 4, 8, 12] {
        @press_slowly("k")
        while @app.work.her_column() != flute { @skip(ticks_per_key) }
        @press_slowly("UbbUUUDDDD")
      }
    }
    else => @make_shape()
  }
}

test "every order can be made, for three stars, before the clay dries" {
  order = each(Order.all)
  var apprentice = Player.new(order)
  apprentice.make()
  expect apprentice.app.phase == :working and apprentice.app.work.pot.wetness() > 0
  apprentice.press("\r")
  expect apprentice.app.phase == :judged and apprentice.app.best_stars(order) == 3

  // A score that was too kind would pass all of that, so measure the pot too.
  turn = model.judge(order, apprentice.app.work.pot, her_column: 0).turn
  for ring in 0..rings {
    cells = apprentice.app.work.pot.ring(ring)
    if order.radii.get(ring) is some(wanted) {
      expect cells.size == columns
      for column, cell in cells {
        expect (cell.radius - wanted - model.mark(order, turn, Spot { ring, column })).abs() <= 1
      }
    } else {
      expect cells.is_empty()
    }
  }
}
