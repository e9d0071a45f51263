fn Studio.walk(edit self, direction: Direction, steps: Int = 1) {
  for _ in 0..steps { @step(:walk(direction)) }
}

fn Studio.wait(edit self, seconds: Int) {
  for _ in 0..seconds * ticks_per_second { @tick() }
}

fn Studio.fetch_water(edit self) {
  @walk(:left, 4)
  @walk(:right, 4)
}

test "she climbs the outside, crosses the rim and can't leave by the inside" {
  var studio = Studio.new()
  studio.walk(:up, 6)
  expect studio.place == :wall(Spot { ring: 5, column: 8 }, :outside)
  studio.walk(:up)
  expect studio.place == :wall(Spot { ring: 5, column: 8 }, :inside)
  expect studio.pot.ring(6).is_empty()
  studio.walk(:down, 7)
  expect studio.place == :wall(Spot { ring: 0, column: 8 }, :inside)
}

test "the same step shapes a ring, an arc or a dent as the wheel coasts down" {
  (seconds, cells, radius) = each((0, 16, 11), (16, 8, 11), (25, 1, 10))
  var studio = Studio.new()
  studio.wait(seconds)
  studio.walk(:up, 2)
  expect studio.pot.ring(0).count(cell => cell.radius == radius and cell.clay == 11) == cells
  expect studio.pot.ring(0).count(cell => cell.radius == 12 and cell.clay == 12) == 16 - cells
}

test "she drops off the end of a ragged rim" {
  var studio = Studio.new()
  studio.wait(45)
  studio.walk(:up, 6)
  studio.step(:pull)
  studio.walk(:up)
  expect studio.place is :wall(Spot { ring: 6, .. }, :outside)
  studio.walk(:left, 5)
  expect studio.place is :wall(Spot { ring: 5, .. }, :outside)
}

test "she drops a ring when she tamps the rim away from under herself" {
  var studio = Studio.new()
  studio.walk(:up, 6)
  studio.step(:pull)
  studio.walk(:up)
  for _ in 0..7 { studio.step(:tamp) }
  expect studio.pot.ring(6).is_empty()
  expect studio.place == :wall(Spot { ring: 5, column: 8 }, :outside)
}

test "a kick works from beside the wheel, and is explained anywhere else" {
  var studio = Studio.new()
  studio.wait(50)
  studio.kick()
  expect studio.wheel.speed == 250
  studio.walk(each(Direction.up, Direction.left))
  studio.kick()
  expect studio.wheel.speed == 250 and studio.notice == :far_from_wheel
  studio.wait(4)
  expect studio.notice is none
}

test "she carries one thimble at a time, until the bowl is empty" {
  var studio = Studio.new()
  for trip in 1..=starting_thimbles {
    studio.wait(40)
    studio.fetch_water()
    studio.fetch_water()
    studio.pour()
    expect studio.has_water and studio.notice == :nothing_to_wet
    studio.kick()
    studio.kick()
    studio.walk(:up)
    studio.pour()
    studio.pour()
    expect studio.pot.ring(0).all(cell => cell.wetness == 80)
    expect studio.notice == (if trip < starting_thimbles { :thimble_empty } else { :bowl_empty })
    studio.walk(:down)
  }

  studio.fetch_water()
  expect not studio.has_water and studio.notice == :bowl_empty
}

type Move = step(Step) | take_back | kick | brake | pour | wait

test "she always has clay or the floor under her feet" (moves: List<(Move, u8)>) {
  var studio = Studio.new()
  studio.walk(:up, 6)
  for (move, repeats) in moves {
    for _ in 0..=repeats % 16 {
      match move {
        :step(step) => studio.step(step)
        :take_back => studio.take_back()
        :kick => studio.kick()
        :brake => studio.brake()
        :pour => studio.pour()
        :wait => studio.wait(1)
      }

      if studio.place is :wall(feet, _) { expect studio.pot.has_clay(feet) }
    }
  }
}
