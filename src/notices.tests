// A notice that refuses something goes at her next action. Rings count from 0 here.
import ./grid { Spot }
import ./player { Player }
import ./studio { Notice }

// It's none if the line has a hint.
fn Player.notice(edit self) -> Notice? {
  line: Text = @screen().lines()[21]
  expect not line.is_blank()
  try Notice.all.first_where(notice => notice.message == line)
}

fn notice_after(script: Str) -> Notice? {
  var player = Player.new()
  player.play(script)
  player.notice()
}

test notice_after {
  "Uz"         => :no_last_step
  "UzU"        => none
  "UzUz"       => none
  "UzUzz"      => :no_last_step
  "Lk"         => :far_from_wheel
  "LkR"        => none
  "LkRk"       => none
  "Lkb"        => :far_from_brake
  "LbRb"       => none
  "LU"         => :far_from_pot
  "LURU"       => none
  "LLLLw"      => :nothing_to_wet
  "LLLLwRRRRU" => none
}

const to_slump = "kkUUULLLLLLLL"

test "a z that works isn't shown as refused because of an earlier slump" {
  var player = Player.new()
  player.play(to_slump)
  player.wait(21)
  player.play("z")
  expect player.notice() == :slumped_since
  player.play("U")
  expect player.notice() is none
  player.play("z")
  expect player.notice() is none and player.app.work.place is :wall(Spot { ring: 2, .. }, _)
}

test "a step doesn't hide the notice of a slump" {
  var player = Player.new()
  player.play(to_slump)
  player.wait(21)
  player.play("U")
  expect player.notice() == :slumped
}
