// The words and meters around the pot, on the screen of play.
import ./layout
import ./player { Player }
import /test/keys { fetch_water, use_a_thimble }

test "the screen gives the limit, and says what the next step will press" {
  var player = Player.new()
  expect player.screen().contains("slumps if strain > 50")
  expect player.screen().contains("Next step: presses nothing")
  player.press("U")
  expect player.screen().contains("Next step: presses the whole ring in")
  player.press("UUUUUU" + "L".repeat(70))
  expect player.screen().contains("Next step: presses 9 of the ring's 16 cells out")
  player.press("L".repeat(40))
  expect player.screen().contains("Next step: dents 1 of the ring's 16 cells out")
}

fn Player.meters(edit self) -> Text { @line(layout.meters_row).words().list().join(" ") }

test "the meters follow the wheel, the clay's average wetness and the water" {
  var player = Player.new()
  player.press(fetch_water)
  player.skip_seconds(20)
  expect player.meters() == "wheel ━━━········· dents wet ━━━━━━━━···· 60% thimble ● bowl ●●●○"

  // Half of the pot gets 40% wetter.
  player.press("kkkkUUUw")
  expect player.meters()
    == "wheel ━━━━━━━━━━━━ whole rings wet ━━━━━━━━━━·· 80% thimble ○ bowl ●●●○"
}

test "the wheel's meter follows the brake, and is empty only once the wheel is still" {
  (brakes, meter) = each(
    (1, "━━━━········ arcs"),
    (2, "━━·········· dents"),
    (9, "━··········· dents"),
    (10, "············ still"),
  )
  var player = Player.new()
  player.press("b".repeat(brakes))
  expect player.meters().starts_with("wheel {meter} wet")
}

test "the bowl is drawn with water in it until she takes the last thimble" {
  var player = Player.new()
  player.press(use_a_thimble.repeat(3))
  expect player.screen().contains(`\≈≈≈≈/`)
  player.press("LLLL")
  expect player.screen().contains(`\____/`)
  expect player.line(layout.meters_row).ends_with("thimble ●  bowl ○○○○")
}
