// z takes back her last step. Rings count from 0 here.
import ./grid { Ring, Spot, columns, rings }
import ./player { Player }
import ./pot { Cell, Pot }
import ./studio { Studio }
import /test/keys { cup, fetch_water, mug_shape, thumb_rest, too_narrow_waist }
import ./layout

fn work_after(keys: Str) -> Studio {
  var player = Player.new()
  player.press(keys)
  player.app.work
}

// The cells that have clay, ring by ring.
fn wall(pot: Pot) -> List<List<Cell>> { List.filled_by(rings, ring => pot.ring(ring)) }

fn Player.expect_ring(self, ring: Ring, radius: Int, thickness: Int, wetness: Int = 80) {
  expect @app.work.pot.ring(ring) == List.filled(columns, Cell { thickness, radius, wetness })
}

fn Player.expect_refusal(edit self, notice: Str) {
  before = copy @app.work
  @press("z")
  expect @hint() == notice

  after = @app.work
  expect after.pot == before.pot and after.place == before.place and after.wheel == before.wheel
  expect after.has_water == before.has_water and after.thimbles_in_bowl == before.thimbles_in_bowl
}

const nothing = "There's nothing to take back."
const slumped = "That step can't be taken back, since a slump has moved its clay."

test "z takes back her last step, and only once" {
  var player = Player.new()
  player.press("UUU" + each("z", "Z"))
  expect player.app.work.pot == work_after("UU").pot
  expect player.app.work.place == work_after("UU").place
  expect player.app.work.place is :wall(Spot { ring: 1, .. }, :outside)
  player.expect_ring(1, radius: 12, thickness: 13)
  player.expect_ring(0, radius: 11, thickness: 11)
  expect player.app.work.wheel.speed == 592 and player.app.work.notice is none
  player.expect_refusal(nothing)
}

test "z mends a thumb rest after a stray step" {
  var player = Player.new(:mug)
  player.press(mug_shape + thumb_rest)
  place = player.app.work.place
  expect player.screen().contains("shape 100%  marks 100%")
  player.press("L")
  expect player.screen().contains("marks 87%")
  player.press("z")
  expect player.screen().contains("shape 100%  marks 100%")
  expect player.app.work.place == place and player.app.work.wheel.speed == 63
  player.press("\r")
  expect player.screen().contains("The mug is done.  ★★★")
}

test "z takes away a ring that she raised, and brings her back over the rim" {
  var player = Player.new()
  player.press("UUUUUU_")
  expect player.app.work.pot.ring(6).size == columns
  player.press("z")
  expect player.app.work.pot.ring(6).is_empty()
  player.expect_ring(5, radius: 12, thickness: 13)

  player.press("U")
  expect player.app.work.place is :wall(_, :inside)
  player.press("z")
  expect player.app.work.place == :wall(Spot { ring: 5, column: 8 }, :outside)
  player.expect_ring(5, radius: 12, thickness: 13)
  expect player.app.work.wheel.speed == 572
}

test "z brings back a ring that she wore away" {
  var player = Player.new()
  player.press("UUUUUU_Uxxxxxxx")
  expect player.app.work.pot.ring(6).is_empty()
  expect player.app.work.place is :wall(Spot { ring: 5, .. }, :outside)
  player.wait(40)
  player.press("z")
  player.expect_ring(6, radius: 5, thickness: 1, wetness: 78)
  expect player.app.work.place is :wall(Spot { ring: 6, .. }, :outside)
  expect player.app.work.pot.ring(5).all(cell => cell.thickness == 12)
}

// She waters all but the rim, and then wears that down to its last unit.
const drier_rim: Text = "{fetch_water}UUUUUU_wUxxxxxx"

test "a rim that's worn away and brought back at once has its own wetness" {
  var player = Player.new()
  player.press("{drier_rim}x")
  expect player.app.work.pot.ring(6).is_empty()
  player.press("z")
  player.expect_ring(6, radius: 5, thickness: 1, wetness: 80)
  expect player.app.work.pot == work_after(drier_rim).pot
}

test "a rim that's brought back later is as wet as the ring below it" {
  var player = Player.new()
  player.press("{drier_rim}x")
  player.wait(20)
  player.press("z")
  player.expect_ring(6, radius: 5, thickness: 1, wetness: 99)
}

test "z brings her up from the floor to the column that she left, and keeps her kick" {
  // In 40 ticks the ^ goes all the way round to her column again.
  (ticks, pointer, wetness, speed) = each((40, 8, 78, 806), (20, 0, 79, 826))
  var player = Player.new()
  player.press("UD")
  expect player.app.work.place is :floor(_)
  player.expect_ring(0, radius: 11, thickness: 12)
  player.press("k")
  player.wait(ticks)
  expect player.app.work.her_column() == pointer
  player.press("z")
  expect player.app.work.place == :wall(Spot { ring: 0, column: 8 }, :outside)
  for ring in 0..6 { player.expect_ring(ring, radius: 12, thickness: 12, wetness) }

  expect player.app.work.wheel.speed == speed
}

test "z undoes neither a pour nor the brake" {
  var player = Player.new()
  player.press("{fetch_water}UUwbz")
  expect player.app.work.place is :wall(Spot { ring: 0, .. }, :outside)
  for ring in 0..6 {
    player.expect_ring(ring, radius: 12, thickness: 12, wetness: if ring < 2 { 100 } else { 80 })
  }

  expect not player.app.work.has_water and player.app.work.thimbles_in_bowl == 3
  expect player.app.work.wheel.speed == 298
}

test "there's nothing to take back in a new pot, or after a step that began on the floor" {
  var player = Player.new()
  player.press(each("", "U", "UDU", "UDLR", "UUpry", "UUpoy\r", "UD_", "UDx", "UDD", "UDR"))
  player.expect_refusal(nothing)
}

test "z does nothing in the pause, and works after it" {
  var player = Player.new()
  player.press("UUpzp")
  expect player.app.work == work_after("UU")
  player.press("z")
  expect player.app.work.place is :wall(Spot { ring: 0, .. }, :outside)
  expect player.app.work.pot == Pot.new()
}

test "outside play, z is like any other unused key" {
  keys = each("", "\rUUp", "\rUUpr", "\rUUq", "\rUUpoy", "\r{cup}\r")
  outcomes = ["z", "j"].map(key => {
    var player = Player.at_title()
    player.press(keys)
    expect player.app.phase != :working
    player.press(key)
    player.app
  })

  expect outcomes[0] == outcomes[1]
}

test "z works on clay that has dried since" {
  var player = Player.new()
  player.press("{fetch_water}UwUUU")
  player.skip_seconds(80)
  player.press("z")
  player.expect_ring(2, radius: 12, thickness: 13, wetness: 0)
  player.expect_ring(3, radius: 12, thickness: 12, wetness: 0)
}

test "a z that arrives with a tick keeps that tick" {
  (earlier, together) = each(("UUU", "z"), ("UU", "Uz"))
  var player = Player.new(), patient = Player.new()
  player.press(earlier)
  player.wait(19)
  player.press_with_tick(together)
  patient.press("UU")
  patient.wait(20)
  expect wall(player.app.work.pot) == wall(patient.app.work.pot)
  expect player.app.work.place == patient.app.work.place and player.app.work.wheel.speed == 572
}

test "z saves a wall at the very end of its second" {
  var player = Player.new()
  player.press(too_narrow_waist)
  player.wait(20)
  player.press("z")
  player.wait(20)
  player.expect_ring(3, radius: 12, thickness: 12, wetness: 78)
}

test "z is refused if it would lose the clay that a slump dropped on the step's cells" {
  var player = Player.new()
  player.press(too_narrow_waist)
  player.wait(21)
  player.expect_ring(2, radius: 4, thickness: 17, wetness: 79)
  for _ in 0..2 { player.expect_refusal(slumped) }
}

test "z is refused if it would make again the clay that slumped off the step's cells" {
  var player = Player.new()
  player.press("UUUUUUULLLLLLLLL")
  player.wait(20)
  if each(true, false) { player.press_with_tick("z") } else { player.wait(1) }
  player.expect_ring(5, radius: 15, thickness: 9, wetness: 79)
  player.expect_refusal(slumped)
}

test "z works after a slump elsewhere, and leaves that as it is" {
  var player = Player.new()
  player.press(too_narrow_waist)
  player.press("DDL")
  player.wait(21)
  expect player.app.work.notice == :slumped
  fallen = wall(player.app.work.pot)
  player.press("z")
  expect player.app.work.pot.ring(0).all(cell => cell.radius == fallen[0][0].radius + 1)
  expect wall(player.app.work.pot)[1..] == fallen[1..]
}

test "z works after a slump from one of the step's cells to another" {
  var player = Player.new()
  player.press("UUUUUUULLLLLLLLx")
  player.wait(21)
  expect player.app.work.notice == :slumped
  player.press("z")
  player.expect_ring(5, radius: 19, thickness: 13, wetness: 79)
  player.expect_ring(4, radius: 11, thickness: 12, wetness: 79)
}

test "the line of keys and the help give z, and every other key" {
  var player = Player.new()
  expect player.line(layout.keys_row)
    == "arrows walk  space pull  x tamp  z undo  k kick  b brake  w wet  p pause  q quit"
  player.press("p")
  help = player.screen()
  expect help.contains("z       Take back her last step") and help.contains("the bowl, far left.")
  for key in ["arrows", "space", "x", "k", "b", "w", "Enter"] { expect help.contains("\n  {key} ") }
}
