// A notice that refuses something goes at her next action. Rings count from 0 here.
import ./grid { Spot }
import ./player { Player }
import ./studio { Notice }
import /test/keys { fetch_water, play_keys, too_narrow_waist, use_a_thimble }

// It's none if the line has a hint.
fn Player.notice(edit self) -> Notice? {
  line = @hint()
  expect not line.is_blank()
  try Notice.all.first_where(notice => notice.message == line)
}

fn notice_after(keys: Str) -> Notice? {
  var player = Player.new()
  player.press(keys)
  player.notice()
}

test notice_after {
  "Uz"         => :no_last_step
  "UzU"        => none
  "UzUz"       => none
  "UzUzz"      => :no_last_step
  "Lk"         => :far_from_wheel
  "LkR"        => none
  "LkRk"       => none
  "Lkb"        => :far_from_brake
  "LbRb"       => none
  "LU"         => :far_from_pot
  "LURU"       => none
  "LLLLw"      => :nothing_to_wet
  "LLLLwRRRRU" => none
}

test "a z that works isn't shown as refused because of an earlier slump" {
  var player = Player.new()
  player.press(too_narrow_waist)
  player.wait(21)
  player.press("z")
  expect player.notice() == :slumped_since
  player.press("U")
  expect player.notice() is none
  player.press("z")
  expect player.notice() is none and player.app.work.place is :wall(Spot { ring: 2, .. }, _)
}

test "a step doesn't hide the notice of a slump" {
  var player = Player.new()
  player.press(too_narrow_waist)
  player.wait(21)
  player.press("U")
  expect player.notice() == :slumped
}

// Brings up the notice in a new cup.
fn Player.shown(notice: Notice) -> Player {
  var player = Player.new()
  if notice is :slumped | :slumped_since {
    player.press(too_narrow_waist)
    player.wait(21)
  }

  player.press(match notice {
    :slumped => ""
    :far_from_wheel => "UUk"
    :far_from_brake => "Lb"
    :far_from_pot => "LU"
    :thimble_filled => "LLLL"
    :thimble_empty => "w"
    :bowl_empty => "{use_a_thimble.repeat(4)}LLLL"
    :nothing_to_wet => "{fetch_water}w"
    :poured => "{fetch_water}Uw"
    :no_last_step | :slumped_since => "z"
  })

  expect player.notice() == notice
  player
}

// Returns how many ticks that took.
fn Player.outwait_notice(edit self) -> Int {
  var ticks = 0
  while @app.work.notice is not none {
    @skip(1)
    ticks += 1
  }

  ticks
}

test "after a refusal, any action gives the notice that it would have given later, or none" {
  refusal = each(Notice.all.filter(it => it is not :slumped | :thimble_filled | :poured))
  refused = Player.shown(refusal)
  var later = copy refused
  expect later.outwait_notice() == 61
  for key in play_keys {
    var hasty = copy refused, with_tick = copy refused, patient = copy later
    hasty.press(key)
    with_tick.press_with_tick(key)
    patient.press(key)
    expect hasty.notice() == patient.notice() and with_tick.notice() == patient.notice()
  }
}

test "the notices of a slump, a full thimble and a pour last their three seconds as she steps" {
  // The tick that slumps the wall counts as one.
  (notice, ticks) = each((Notice.slumped, 60), (Notice.thimble_filled, 61), (Notice.poured, 61))
  var player = Player.shown(notice)
  player.press("RRRRbUUz")
  expect player.notice() == notice and player.outwait_notice() == ticks
}

test "she isn't sent to a bowl that's empty" {
  var player = Player.new()
  player.press("{use_a_thimble.repeat(4)}Uw")
  expect not player.screen().contains("She fills it") and player.screen().contains("bowl is empty")
}
