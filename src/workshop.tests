import random
import ./grid { Spot }
import ./studio { Action, ticks_per_second }
import ./player { Player }
import /test/keys { use_a_thimble }

test "space isn't said to raise a ring where it would only narrow the rim" {
  (rings_raised, pulls, reason) = each((5, 1, "too thin"), (6, 3, "no higher"))
  var player = Player.new()
  player.press("kkUUUUUU")
  expect player.screen().contains("space raises a new ring")
  player.press("{"_".repeat(pulls)}U".repeat(rings_raised))
  expect not player.screen().contains("space raises") and player.screen().contains(reason)
}

test "she isn't sent to a bowl that's empty" {
  var player = Player.new()
  player.press("{use_a_thimble.repeat(4)}Uw")
  expect not player.screen().contains("She fills it") and player.screen().contains("bowl is empty")
}

fn advice(work: Studio) -> Text {
  var frame = Frame.new((80, 24))
  draw(edit frame, work, :cup, :true_color)
  frame.text().lines()[21]
}

fn after(take work: Studio, action: Action) -> Studio {
  work.act(action)
  work
}

fn expect_whole_pot_wetted(work: Studio) {
  wetted = after(work, :pour).pot
  for at in 0..rings * columns {
    spot = Spot { ring: at / columns, column: at % columns }
    cell = work.pot.at(spot)
    if cell.clay > 0 {
      expect wetted.at(spot).wetness == min(cell.wetness + 40, 100)
    }
  }
}

fn expect_advice_to_work(work: Studio) {
  words = advice(work)
  if words.contains("the bowl") { expect work.thimbles_in_bowl > 0 and not work.has_water }
  if words.contains("Press Enter") { expect Order.cup.stars(work.pot) > 0 }

  :wall(feet, side) = work.place else return
  above = feet.neighbor(:up)
  if words.contains("↑ crosses") {
    expect after(work, :step(:walk(:up))).place is :wall(_, new_side) and new_side != side
    does_rise = above is some(spot) and after(work, :step(:pull)).pot.has_clay(spot)
    expect words.contains("space raises") == does_rise
  }

  if words.contains("won't give") {
    expect after(work, :step(:pull)).pot.at(feet) == work.pot.at(feet)
  }

  if words.contains("wet the whole pot") and work.pot.is_rim(feet) { expect_whole_pot_wetted(work) }
}

test "a pour from the low side of a ragged rim isn't said to wet the whole pot" {
  is_ragged = each(false, true)
  var work = Studio.new()
  for _ in 0..4 { work.step(:walk(:left)) }
  for _ in 0..4 { work.step(:walk(:right)) }
  for _ in 0..55 * ticks_per_second { work.tick() }
  for _ in 0..6 { work.step(:walk(:up)) }
  work.step(:walk(:left))
  if is_ragged { work.step(:pull) }
  for _ in 0..6 { work.step(:walk(:down)) }
  for _ in 0..4 { work.act(:kick) }
  for _ in 0..6 { work.step(:walk(:up)) }
  expect advice(work).starts_with("Pour") and advice(work).contains("whole pot") != is_ragged
  expect_advice_to_work(work)
}

const careless_actions: List<Action> = [
  :step(:walk(:up)),
  :step(:walk(:down)),
  :step(:walk(:left)),
  :step(:walk(:right)),
  :step(:pull),
  :step(:tamp),
  :kick,
  :brake,
  :pour,
]

test "whatever the hint line advises works" (seed: u32) {
  var rng = random.new(seed), work = Studio.new()

  // Each trip is to the bowl, up to the rim for a while, and back down.
  for _ in 0..6 {
    expect_advice_to_work(work)
    for _ in 0..4 { work.step(:walk(:left)) }
    for _ in 0..4 { work.step(:walk(:right)) }
    for _ in 0..rng.between(4, 30) * ticks_per_second { work.tick() }
    for _ in 0..rng.below(4) { work.act(:kick) }
    expect_advice_to_work(work)
    for _ in 0..6 { work.step(:walk(:up)) }
    for _ in 0..rng.between(1, 5) {
      work.act(rng.choice(careless_actions) else panic("there are choices"))
      expect_advice_to_work(work)
      while work.notice is not none { work.tick() }
      work.step(:pull)
      work.step(:walk(:up))
    }

    while work.place is :wall(_, side) {
      work.step(:walk(if side is :inside { :up } else { :down }))
    }
  }
}
