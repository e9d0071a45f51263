// With Caps Lock on, every letter still works.
import ./player { Player }
import /test/keys { cup, fetch_water }

test "K kicks, P pauses, and Q and then Y quits" {
  var player = Player.new()
  speed = player.app.work.wheel.speed
  player.press("K")
  expect player.app.work.wheel.speed == speed + 250
  player.press("P")
  expect player.app.phase == :paused
  player.press("Q")
  expect not player.session.has_quit()
  player.press("Y")
  expect player.session.has_quit()
}

// She's on the wall with a full thimble, so that each letter of play has something to do.
const to_play: Text = "\r{fetch_water}UU"

test "on every screen, each capital does what its small letter does, with Alt or without" {
  keys = each("", to_play, "{to_play}p", "{to_play}pr", "{to_play}po", "{to_play}q", "\r{cup}\r")
  size = each((80, 24), (79, 24))
  alt = each("", "\x1b")
  letter = "{each("abcdefghijklmnopqrstuvwxyz".char_list())}"
  outcomes = [letter, letter.upper_ascii()].map(key => {
    var player = Player.at_title()
    player.press(keys)
    player.session.resize(size)
    player.send(alt + key)
    (player.session.has_quit(), player.app)
  })

  expect outcomes[0] == outcomes[1]
}
