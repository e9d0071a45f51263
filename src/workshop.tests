import ./player { Player, down, left, right, up }

test "space isn't said to raise a ring where it would only narrow the rim" {
  (rings_raised, pulls, reason) = each((5, 1, "too thin"), (6, 3, "no higher"))
  var player = Player.new()
  player.press("kk" + up.repeat(6))
  expect player.screen().contains("space raises a new ring")
  player.press("{" ".repeat(pulls)}{up}".repeat(rings_raised))
  expect not player.screen().contains("space raises") and player.screen().contains(reason)
}

test "she isn't sent to a bowl that's empty" {
  var player = Player.new()
  player.press("{left.repeat(4)}{right.repeat(4)}{up}w{down}".repeat(4) + "{up}w")
  expect not player.screen().contains("She fills it") and player.screen().contains("bowl is empty")
}
