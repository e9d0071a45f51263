import random
import ./grid { all_spots }
import ./studio { Action }
import ./player { Player }
import /test/keys { fetch_water, use_a_thimble }

test "space isn't said to raise a ring where it would only narrow the rim" {
  (rings_raised, pulls, reason) = each((5, 1, "too thin"), (6, 3, "no higher"))
  var player = Player.new()
  player.press("kkUUUUUU")
  expect player.screen().contains("space raises a new ring")
  player.press("{"_".repeat(pulls)}U".repeat(rings_raised))
  expect not player.screen().contains("space raises") and player.screen().contains(reason)
}

test "she isn't sent to a bowl that's empty" {
  var player = Player.new()
  player.press("{use_a_thimble.repeat(4)}Uw")
  expect not player.screen().contains("She fills it") and player.screen().contains("bowl is empty")
}

fn after(take work: Studio, action: Action) -> Studio {
  work.act(action)
  work
}

fn expect_whole_pot_wetted(work: Studio) {
  wetted = after(work, :pour).pot
  for spot in all_spots() {
    cell = work.pot.at(spot)
    if cell.clay > 0 {
      expect wetted.at(spot).wetness == min(cell.wetness + 40, 100)
    }
  }
}

fn expect_to_work(words: Str, work: Studio) {
  if words.contains("the bowl") { expect work.thimbles_in_bowl > 0 and not work.has_water }
  if words.contains("Press Enter") { expect Order.cup.stars(work.pot) > 0 }

  :wall(feet, side) = work.place else return
  above = feet.neighbor(:up)
  if words.contains("↑ crosses") {
    expect after(work, :step(:walk(:up))).place is :wall(_, new_side) and new_side != side
    does_rise = above is some(spot) and after(work, :step(:pull)).pot.has_clay(spot)
    expect words.contains("space raises") == does_rise
  }

  if words.contains("won't give") {
    expect after(work, :step(:pull)).pot.at(feet) == work.pot.at(feet)
  }

  if words.contains("wet the whole pot") and work.pot.is_rim(feet) { expect_whole_pot_wetted(work) }
}

// A notice hides the hint, so this tries both.
fn Player.expect_advice_to_work(edit self) {
  work = copy @app.work
  words = hint(work, @app.order.target(work.pot, work.her_column()), @app.order.score(work.pot))
  expect_to_work(words, work)
  if work.notice is some(notice) {
    expect_to_work(notice.message, work)
  } else if @app.phase is :working {
    expect @hint() == words
  }
}

test "a pour from the low side of a ragged rim isn't said to wet the whole pot" {
  is_ragged = each(false, true)
  var player = Player.new()
  player.press(fetch_water)
  player.skip_seconds(55)
  player.press("UUUUUUL")
  if is_ragged { player.press("_") }
  player.press("DDDDDDkkkkUUUUUU")
  expect player.hint().starts_with("Pour")
  expect player.hint().contains("whole pot") != is_ragged
  player.expect_advice_to_work()
}

const careless_actions: List<Action> = [
  :step(:walk(:up)),
  :step(:walk(:down)),
  :step(:walk(:left)),
  :step(:walk(:right)),
  :step(:pull),
  :step(:tamp),
  :kick,
  :brake,
  :pour,
]

test "whatever the hint line advises works" (seed: u32) {
  var rng = random.new(seed), player = Player.new()

  // Each trip is to the bowl, up to the rim for a while, and back down.
  for _ in 0..6 {
    player.expect_advice_to_work()
    for _ in 0..4 { player.act(:step(:walk(:left))) }
    for _ in 0..4 { player.act(:step(:walk(:right))) }
    player.skip_seconds(rng.between(4, 30))
    for _ in 0..rng.below(4) { player.act(:kick) }
    player.expect_advice_to_work()
    for _ in 0..6 { player.act(:step(:walk(:up))) }
    for _ in 0..rng.between(1, 5) {
      player.act(rng.choice(careless_actions) else panic("there are choices"))
      player.expect_advice_to_work()
      while player.app.work.notice is not none and player.app.phase is :working { player.skip(1) }
      player.act(:step(:pull))
      player.act(:step(:walk(:up)))
    }

    while player.app.work.place is :wall(_, side) {
      player.act(:step(:walk(if side is :inside { :up } else { :down })))
    }
  }
}
