// Every test of the hint line: that its advice works, which hint comes first, and those on marks.
import random
import ./grid { all_spots }
import ./model
import ./orders { Order }
import ./player { Player }
import ./studio { Action, Step }
import /test/keys { cup, fetch_water, jug_shape, mug_shape, planter_shape, spout, thumb_rest }

fn hint_after(keys: Str) -> Text {
  var player = Player.new()
  player.press(keys)
  player.hint()
}

test hint_after {
  ""         => "Press ↑ beside the wheel to climb on. Another kick or two buys more time."
  "U"        => "Walk ← or → to work this ring. The clay moves the way that she does."
  "b"        => "Stand by the wheel, and kick it a few times with k."
  "Ub"       => "The wheel is slow. Climb down and kick it."
  "UUUUUUUb" => "The wheel is slow. The way down to it is back up and over the rim."
}

test "space isn't said to raise a ring where it would only narrow the rim" {
  (rings_raised, pulls, reason) = each((5, 1, "too thin"), (6, 3, "no higher"))
  var player = Player.new()
  player.press("kkUUUUUU")
  expect player.screen().contains("space raises a new ring")
  player.press("{"_".repeat(pulls)}U".repeat(rings_raised))
  expect not player.screen().contains("space raises") and player.screen().contains(reason)
}

fn after(take work: Studio, action: Action) -> Studio {
  work.act(action)
  work
}

fn expect_whole_pot_wetted(work: Studio) {
  wetted = after(work, :pour).pot
  for spot in all_spots() {
    cell = work.pot.at(spot)
    if cell.thickness > 0 {
      expect wetted.at(spot).wetness == min(cell.wetness + 40, 100)
    }
  }
}

fn expect_to_work(words: Str, work: Studio) {
  if words.contains("the bowl") { expect work.thimbles_in_bowl > 0 and not work.has_water }
  if words.contains("Press Enter") { expect Order.cup.stars(work.pot) > 0 }

  :wall(feet, side) = work.place else return
  above = feet.neighbor(:up)
  if words.contains("↑ crosses") {
    expect after(work, :step(:walk(:up))).place is :wall(_, new_side) and new_side != side
    does_rise = above is some(spot) and after(work, :step(:pull)).pot.has_clay(spot)
    expect words.contains("space raises") == does_rise
  }

  if words.contains("won't give") {
    expect after(work, :step(:pull)).pot.at(feet) == work.pot.at(feet)
  }

  if words.contains("wet the whole pot") and work.pot.is_rim(feet) { expect_whole_pot_wetted(work) }
}

// A notice hides the hint, so this tries both.
fn Player.expect_advice_to_work(edit self) {
  work = copy @app.work
  words = hint(work, @app.order.target(work.pot, work.her_column()), @app.order.score(work.pot))
  expect_to_work(words, work)
  if work.notice is some(notice) {
    expect_to_work(notice.message, work)
  } else if @app.phase is :working {
    expect @hint() == words
  }
}

test "a pour from the low side of a ragged rim isn't said to wet the whole pot" {
  is_ragged = each(false, true)
  var player = Player.new()
  player.press(fetch_water)
  player.skip_seconds(55)
  player.press("UUUUUUL")
  if is_ragged { player.press("_") }
  player.press("DDDDDDkkkkUUUUUU")
  expect player.hint().starts_with("Pour")
  expect player.hint().contains("whole pot") != is_ragged
  player.expect_advice_to_work()
}

const careless_actions: List<Action> = [
  :step(:walk(:up)),
  :step(:walk(:down)),
  :step(:walk(:left)),
  :step(:walk(:right)),
  :step(:pull),
  :step(:tamp),
  :kick,
  :brake,
  :pour,
]

test "whatever the hint line advises works" (seed: u32) {
  var rng = random.new(seed), player = Player.new()

  // Each trip is to the bowl, up to the rim for a while, and back down.
  for _ in 0..6 {
    player.expect_advice_to_work()
    for _ in 0..4 { player.act(:step(:walk(:left))) }
    for _ in 0..4 { player.act(:step(:walk(:right))) }
    player.skip_seconds(rng.between(4, 30))
    for _ in 0..rng.below(4) { player.act(:kick) }
    player.expect_advice_to_work()
    for _ in 0..6 { player.act(:step(:walk(:up))) }
    for _ in 0..rng.between(1, 5) {
      player.act(rng.choice(careless_actions) else panic("there are choices"))
      player.expect_advice_to_work()
      while player.app.work.notice is not none and player.app.phase is :working { player.skip(1) }
      player.act(:step(:pull))
      player.act(:step(:walk(:up)))
    }

    while player.app.work.place is :wall(_, side) {
      player.act(:step(:walk(if side is :inside { :up } else { :down })))
    }
  }
}

const call_to_fetch = "The clay is drying. Fetch water from the bowl, left along the floor."

test "dry clay under her feet comes before the call to fetch water" {
  var player = Player.new()
  player.press("{fetch_water}UwUU")
  player.skip_seconds(79)
  expect player.hint() == call_to_fetch
  player.skip_seconds(1)
  expect player.hint() == "The clay is dry here, and won't give without water."
}

test "three stars come before the call to fetch water, and that before a mark that's too deep" {
  var player = Player.new(:mug)
  player.press(mug_shape + thumb_rest)
  player.skip_seconds(51)
  expect player.hint() == "That's worth all three stars. Press Enter to finish."
  player.press("L")
  expect player.hint() == call_to_fetch
}

test "she's still warned of a slow wheel once the pot is good enough" {
  var player = Player.new()
  player.press(cup)
  player.press("LL")
  expect player.screen().contains("go on for more stars")
  player.skip_seconds(10)
  expect player.screen().contains("The wheel is slow")
}

test "drying clay comes before the marks" {
  var player = Player.new(:mug)
  player.press(mug_shape)
  player.skip_seconds(51)
  expect player.hint().contains("Fetch water")
}

test "the hint stays with the marks until they're as good as the shape" {
  var player = Player.new(:mug)
  player.press("{mug_shape}bbbRULDRUL")
  player.expect_scores(100, 87)
  expect player.hint().contains("thumb rest")
  player.press("D")
  expect player.hint().contains("all three stars")
}

test "the wheel is still said to be slow while the shape is what's lacking" {
  (keys, shape, marks) = each(("kUUUbbb", 55, 0), ("kULLULULUUUDDDbbbRULDRULD", 96, 100))
  var player = Player.new(:mug)
  player.press(keys)
  player.expect_scores(shape, marks)
  expect player.hint().contains("The wheel is slow")
}

test "once the shape is made, the hint says how to make the marks, at any speed" {
  (order, shape, advice) = each(
    (
      Order.mug,
      mug_shape,
      "For the thumb rest, brake with b to one cell, and tread each - from outside.",
    ),
    (
      Order.jug,
      jug_shape,
      "For the spout, brake with b to one cell, and tread each + from inside.",
    ),
    (
      Order.planter,
      planter_shape,
      "Flutes: kick, climb on as one passes ^, brake to one cell, tread up and down.",
    ),
  )
  var player = Player.new(order)
  player.press(shape)
  for _ in 0..4 {
    expect player.hint() == advice
    player.press("b")
  }
}

test "the hint for flutes says to brake to one cell, which keeps the planter's shape" {
  var player = Player.new(:planter)
  player.press(planter_shape)
  player.expect_scores(100, 12)
  expect player.hint().contains("brake to one cell") and player.hint().ends_with("up and down.")
  player.press("kUbb")
  expect not player.next_step().contains("dents 1 of")
  player.press("b")
  expect player.next_step().contains("dents 1 of")
  player.press("UUUDDDD")
  player.expect_scores(100, 34)
}

// She takes the hint at its word, so she brakes just once unless it says how far.
fn Player.brake_as_told(edit self) {
  hint = @hint()
  expect hint.contains("brake") and hint.ends_with(".")
  @press("b")
  while hint.contains("to one cell") and not @next_step().contains("dents 1 of") { @press("b") }
}

test "braking as a hint says and then treading helps the marks, and doesn't harm the shape" {
  order = each(Order.all.filter(it => not it.marks().is_empty()))
  (to_first_mark, treading) = match order.decoration() else panic("it has marks") {
    :thumb_rest => ("{mug_shape}", "RULD")
    :spout => ("{jug_shape}", "RDUR")
    :flutes => ("{planter_shape}kU", "UUUDDDD")
  }

  var player = Player.new(order)
  player.press(to_first_mark)
  player.skip(each(0..10) * 100)
  before = order.score(player.app.work.pot)
  player.brake_as_told()
  player.press(treading)
  after = order.score(player.app.work.pot)
  expect after.shape == before.shape and after.percent_match() > before.percent_match()
}

test "she isn't told to tread a spout that has no clay" {
  var player = Player.new(:jug)
  player.press(jug_shape)
  while not player.app.work.pot.ring(7).is_empty() { player.press("x") }
  player.expect_scores(89, 12)
  expect player.hint()
    == "The wall is too low for the spout. Bring clay up, and raise it with space."
  player.press("_")
  expect player.hint().starts_with("For the spout, brake")
}

// She's on one of the marks, and the wheel is slow.
fn Player.finished(order: Order) -> Player {
  var player = Player.new(order)
  match order.decoration() else panic("it has no marks") {
    :thumb_rest => player.press(mug_shape + thumb_rest)
    :spout => player.press(jug_shape + spout)
    :flutes => {
      player.press(planter_shape)
      for flute in [0, 4, 8, 12] {
        player.press("k")
        while player.app.work.her_column() != flute { player.skip(1) }
        player.press("UbbbUUUDDDD")
      }

      player.press("U")
    }
  }

  expect player.screen().contains("shape 100%  marks 100%")
  player
}

test "after one step too many, the hint says to tread it back from the other side" {
  (order, key, marks, number, advice) = each(
    (Order.mug, "L", 87, "+2", "+ from inside"),
    (Order.jug, "x", 87, "Her cell needs -2", "- from outside"),
    (Order.planter, "L", 96, "+2", "+ from inside"),
  )
  var player = Player.finished(order)
  player.press(key)
  expect player.screen().contains("marks {marks}%") and player.screen().count(number) == 1
  expect player.hint() == "A mark has gone too far, so brake to one cell, and tread each {advice}."
}

test "while any mark falls short, the usual advice stays" {
  var player = Player.new(:mug)
  player.press("{mug_shape}bbbxxx")
  expect player.screen().contains("Her cell needs +2") and player.screen().count("-4") == 3
  expect player.hint()
    == "For the thumb rest, brake with b to one cell, and tread each - from outside."
}

// Each marked cell's mark and its relief, by the plain judge. They all have to have clay.
fn Player.marked_cells(self) -> List<(Int, Int)> {
  (order, pot) = (@app.order, @app.work.pot)
  turn = model.judge(order, pot, @app.work.her_column()).turn
  all_spots()
    .filter(spot => model.mark(order, turn, spot) != 0)
    .map(spot => (model.mark(order, turn, spot), model.relief(pot, spot)))
}

fn Player.expect_useful_hint(edit self) {
  hint = @hint()
  if not hint.contains("tread") { return }

  cells = @marked_cells()
  is_any_short = cells.any(((mark, relief)) => if mark < 0 { relief > mark } else { relief < mark })
  expect hint.contains("too far") != is_any_short

  // She's only sent to a number that's there, and from the side that mends it.
  if hint.contains("each -") {
    expect hint.ends_with("from outside.") and cells.any(((mark, relief)) => relief > mark)
  } else if hint.contains("each +") {
    expect hint.ends_with("from inside.") and cells.any(((mark, relief)) => relief < mark)
  } else {
    expect is_any_short
  }
}

test "however she strays over finished marks, the hint says what would mend them" (
  path: List<Step>,
) {
  set_time_limit(120s)
  for order in [Order.mug, :jug, :planter] {
    var player = Player.finished(order)
    for step in path.first_items(10) {
      player.act(:step(step))
      player.expect_useful_hint()
    }
  }
}
