// The list of orders, and the verdict.
import ./player { Player }
import ./studio
import /test/keys { cup }

test "the list of orders wraps around, and Enter begins the chosen one" {
  var player = Player.at_title()
  player.press("DUU\r")
  expect player.screen().contains("A planter.")
}

test "the list shows all nine orders, clear of the advice below it" {
  var player = Player.at_title()
  player.press("D".repeat(each(0..9)))
  lines = player.screen().lines()
  names = ["cup", "bowl", "beaker", "jar", "bottle", "vase", "mug", "jug", "planter"]
  for place, name in names { expect lines[8 + place].contains("{name.pad_end(9)}☆☆☆") }
  expect lines[18].trim() == player.app.order.request and lines[20].contains("Every step presses")
}

test "Enter finishes only a pot that fills the order, and then offers the next order" {
  var player = Player.new()
  player.press("\r")
  expect player.app.phase == :working
  player.press(cup)
  player.press("\r")
  expect player.screen().contains("The cup is done.  ★★★  100% match")
  player.press("\r")
  expect player.screen().contains("cup      ★★★") and player.screen().contains("▸ bowl")
}

test "a pot of one or two stars can be finished, and earns just those" {
  (extra_steps, stars, verdict) = each((2, "★★☆", "smiles"), (3, "★☆☆", "shrugs"))
  var player = Player.new()
  player.press(cup)
  player.press("L".repeat(extra_steps) + "\r")
  expect player.screen().contains("The cup is done.  {stars}") and player.screen().contains(verdict)
  player.press("\r")
  expect player.screen().contains("cup      {stars}")
}

test "a pot that dries is judged as it stands, and a worse try doesn't cost stars" {
  var player = Player.new()
  player.press(cup)
  for headline in ["The cup is done.", "The clay has dried."] {
    player.skip_seconds(80)
    expect player.app.phase == :working
    player.wait(1)
    expect player.screen().contains(headline) and player.app.best_stars(:cup) == 3
    player.press("r")
    expect player.app.work == studio.Studio.new()
  }
}

test "a pot that earns no star is scrapped, and its order is offered again" {
  var player = Player.new(:bowl)
  while player.app.phase is :working { player.skip(1) }
  page = player.screen()
  expect page.contains("The clay has dried.  ☆☆☆  21% match")
  expect page.contains("In the morning the potter sighs, and puts it in the scrap bucket to soak.")
  player.press("\r")
  expect player.screen().contains("▸ bowl")
}
