// Reads the screen back after every event of a game, and compares it with the pot, and with what
// the next event does to the pot. The numbers are worked out here afresh, from the cells alone.
import random
import ./grid { Spot, all_spots, columns, ring_spots, rings }
import ./model
import ./orders { Order }
import ./player { Player, ticks_per_second }
import ./pot { Cell, Pot }
import ./studio { Studio }
import /test/keys { play_keys }
import ./layout

data Reading { overhang: Int, wetness: Int, thickness: Int, strain: Int }

// The 80 by 24 characters in the middle of the terminal.
type Screen { lines: List<List<Char>> }

fn Screen.new(text: Str, size: (Int, Int)) -> Screen {
  (left_edge, top) = ((size.0 - 80) / 2, (size.1 - 24) / 2)
  lines = text.lines()[top..top + 24].map(line => line.char_list() + List.filled(size.0, ' '))
  Screen { lines: lines.map(line => copy line[left_edge..left_edge + 80]) }
}

fn Screen.text_at(self, row: Int, from: Int, to: Int) -> Text {
  var text = ""
  for glyph in @lines[row][from..to] { text.push_char(glyph) }
  text.trim()
}

fn Screen.limit(self) -> Int {
  line = @text_at(layout.limit_row, 56, 80)
  number = line.strip_prefix("slumps if strain > ") else panic("there's no limit")
  number.to_int() else panic("the limit isn't a number")
}

// Each number is read from below its heading.
fn Screen.reading(self, ring: Int) -> Reading? {
  row = layout.ring_row(ring)
  Reading {
    overhang: try @text_at(row, 62, 65).to_int(),
    wetness: try @text_at(row, 65, 69).to_int(),
    thickness: try @text_at(row, 69, 73).to_int(),
    strain: try @text_at(row, 73, 79).to_int(),
  }
}

// The two characters of a cell on the surface, which slides along as the wheel turns.
fn Screen.glyphs(self, spot: Spot, work: Studio) -> (Char, Char) {
  along = 2 * spot.column + work.wheel.angle / 1000
  line = @lines[layout.ring_row(spot.ring)]
  (line[along % 32], line[(along + 1) % 32])
}

fn radius_below(pot: Pot, spot: Spot) -> Int {
  pot.at(Spot { ..spot, ring: max(spot.ring - 1, 0) }).radius
}

fn true_reading(pot: Pot, spot: Spot) -> Reading? {
  Cell { thickness, radius, wetness } = pot.at(spot)
  if thickness == 0 { return none }
  overhang = (radius - radius_below(pot, spot)).abs()
  Reading { overhang, wetness, thickness, strain: (overhang * wetness + thickness - 1) / thickness }
}

// Half of the arc is on each side of her, and the right gets any cell that's left over.
fn arc_spots(work: Studio) -> List<Spot> {
  :wall(feet, _) = work.place else return []
  length = work.wheel.arc_length()
  List.filled_by(length, i => Spot { ..feet, column: (feet.column + length / 2 - i + 16) % 16 })
}

fn expect_true_surface(screen: Screen, work: Studio) {
  arc = arc_spots(work)
  limit = screen.limit()
  for spot in all_spots() {
    glyphs = screen.glyphs(spot, work)
    if work.place is :wall(feet, _) and spot == feet {
      expect glyphs == ('@', '═')
    } else if arc.has(spot) {
      expect glyphs == ('═', '═')
    } else if true_reading(work.pot, spot) is some(reading) {
      expect glyphs.0 is not ' ' | '@' | '═' and glyphs.1 is not ' ' | '@' | '═'
      expect (glyphs == ('!', '!')) == (reading.strain > limit)
    } else {
      expect glyphs == (' ', ' ')
    }
  }
}

// The ^ is where she'd appear if she climbed on.
fn expect_true_pointer(screen: Screen, work: Studio) {
  expect screen.text_at(layout.pointer_row, 0, 32)
    == (if work.place is :floor(_) { "^" } else { "" })
  along = screen.lines[layout.pointer_row].find('^') else return
  var climber = work
  while climber.place != :floor(studio.wheel_tile) { climber.act(:step(:walk(:right))) }
  climber.act(:step(:walk(:up)))
  expect climber.place is :wall(feet, _)
    and along == (2 * feet.column + work.wheel.angle / 1000) % 32
}

fn expect_true_next_step(screen: Screen, work: Studio) {
  line = screen.text_at(layout.next_step_row, 0, 80)
  length = arc_spots(work).size
  expect line.contains(match length {
    0 => "nothing"
    16 => "the whole ring"
    else => " {length} of the ring's 16 cells"
  })

  step = line.cut('.').0
  expect step.ends_with("in, from outside") == (work.place is :wall(_, :outside))
  expect step.ends_with("out, from inside") == (work.place is :wall(_, :inside))
}

fn signed(number: Int) -> Text {
  if number < 0 { "{number}" } else { "+{number}" }
}

// Only a marked cell that's wrong has a number, and only if nothing is drawn over it.
fn expect_true_marks(screen: Screen, work: Studio, order: Order) {
  her_column = if work.place is :wall(feet, _) { feet.column } else { work.wheel.nearest_column() }
  turn = model.judge(order, work.pot, her_column).turn
  var ending = "", arc = arc_spots(work)
  for spot in all_spots() {
    reading = true_reading(work.pot, spot) else continue
    mark = model.mark(order, turn, spot)
    miss = if mark == 0 { 0 } else { mark - model.relief(work.pot, spot) }
    if mark != 0 and work.place is :wall(feet, _) and spot == feet {
      ending = if miss == 0 { "is right" } else { "needs {signed(miss)}" }
    }

    if arc.has(spot) or reading.strain > 50 { continue }
    (first, second) = screen.glyphs(spot, work)
    if miss != 0 {
      expect "{first}{second}" == signed(miss.clamp(-9, 9))
    } else if mark != 0 {
      expect "{first}{second}" == if mark < 0 { "()" } else { "/\\" }
    } else {
      expect first is not '-' | '+' and not second.is_digit()
    }
  }

  line = screen.text_at(layout.next_step_row, 0, 80)
  expect line.ends_with(ending) and line.contains(". ") == (ending != "")
}

fn expect_true_readings(screen: Screen, pot: Pot) {
  expect screen.text_at(layout.headings_row, 56, 80) == "need over wet thk strain"
  for ring in 0..rings {
    readings = ring_spots(ring).filter_map(spot => true_reading(pot, spot))
    if screen.reading(ring) is some(shown) {
      expect readings.has(shown) and readings.all(reading => reading.strain <= shown.strain)
      expect (screen.lines[layout.ring_row(ring)][79] == '!') == (shown.strain > screen.limit())
    } else {
      expect readings.is_empty()
    }
  }
}

// Just the cells that are due slump. Their ring's reading was over the limit, and the cell with
// that reading sags by half of the overhang that was shown. Returns how many rings slumped.
fn expect_slump_as_shown(screen: Screen, before: Pot, after: Pot, due: [Spot]) -> Int {
  var slumped_rings = 0
  for ring in 0..rings {
    shown = screen.reading(ring) else continue
    moved = ring_spots(ring).filter(spot => after.at(spot).radius != before.at(spot).radius)
    expect moved == due.filter(spot => spot.ring == ring)
    if moved.is_empty() { continue }

    expect shown.strain > screen.limit()
    for spot in moved.filter(spot => true_reading(before, spot) == shown) {
      expect (after.at(spot).radius - radius_below(before, spot)).abs() == shown.overhang / 2
    }

    slumped_rings += 1
  }

  slumped_rings
}

// Only a cell of the arc, or one that was due to slump in a ring that was flagged, can give.
fn expect_press_as_shown(screen: Screen, before: Studio, after: Pot, due: [Spot]) {
  for spot in all_spots() {
    (was, now) = (before.pot.at(spot), after.at(spot))
    if due.has(spot) {
      expect screen.lines[layout.ring_row(spot.ring)][79] == '!'
    } else if now.thickness < was.thickness or (was.thickness > 0 and now.radius != was.radius) {
      expect screen.glyphs(spot, before).1 == '═'
    }
  }
}

// Checks each screen that the player sees.
type Witness {
  player: Player,
  size: (Int, Int),
  screen: Screen,
  ticks: Int = 0,
  first_ticks_over: Map<Spot, Int> = Map(),
  slumped_rings: Int = 0,
}

fn Witness.new(size: (Int, Int) = (80, 24), order: Order = :cup) -> Witness {
  var player = Player.new(order)
  player.session.resize(size)
  screen = Screen.new(player.screen(), size)
  Witness { player, size, screen }
}

fn Witness.look(edit self) {
  @screen = Screen.new(@player.screen(), @size)
  expect_true_surface(@screen, @player.app.work)
  expect_true_pointer(@screen, @player.app.work)
  expect_true_next_step(@screen, @player.app.work)
  expect_true_marks(@screen, @player.app.work, @player.app.order)
  expect_true_readings(@screen, @player.app.work.pot)
}

fn Witness.overloaded_spots(self) -> List<Spot> {
  limit = @screen.limit()
  all_spots()
    .filter(spot => true_reading(@player.app.work.pot, spot) is some(it) and it.strain > limit)
}

// The cells that the next tick should slump.
fn Witness.due_spots(self) -> List<Spot> {
  @overloaded_spots().filter(spot => @first_ticks_over.get(spot) == @ticks - ticks_per_second)
}

// Call this just before each tick. It returns the cells that are due.
fn Witness.count_tick(edit self) -> List<Spot> {
  due = @due_spots()
  waiting = @overloaded_spots().filter(spot => not due.has(spot))
  @first_ticks_over = Map.of(waiting, spot => (spot, @first_ticks_over.get(spot) else @ticks))
  @ticks += 1
  due
}

fn Witness.press(edit self, key: Str, times: Int = 1) {
  for _ in 0..times {
    before = copy @player.app.work
    @player.press(key)
    expect_press_as_shown(@screen, before, @player.app.work.pot, due: [])
    @look()
  }
}

fn Witness.press_with_tick(edit self, key: Str) {
  before = copy @player.app.work
  due = @count_tick()
  @player.press_with_tick(key)
  expect_press_as_shown(@screen, before, @player.app.work.pot, due)
  @look()
}

fn Witness.tick(edit self) {
  before = copy @player.app.work.pot
  due = @count_tick()
  @player.wait(1)
  @slumped_rings += expect_slump_as_shown(@screen, before, @player.app.work.pot, due)
  @look()
}

// Runs the clock unwatched, to the last frame before a slump is due or the second ends. Drawing is
// most of the cost.
fn Witness.skip_to_slump(edit self) {
  while (@ticks + 1) % ticks_per_second != 0 and @due_spots().is_empty() {
    _ = @count_tick()
    @player.skip(1)
  }

  @look()
}

fn Witness.wait(edit self, seconds: Int) {
  end = (@ticks / ticks_per_second + seconds) * ticks_per_second
  while @ticks < end {
    @skip_to_slump()
    @tick()
  }
}

// z is an event of its own, since it changes cells outside the arc.
const keys_but_z: List<Text> = play_keys.filter(key => key != "z")

type KeyIndex = Int where 0 <= it < 9
type Repeats = Int where 1 <= it <= 8

type Event =
  | key(KeyIndex, Repeats)
  | key_with_tick(KeyIndex)
  | key_with_slump(KeyIndex)
  | take_back
  | tick
  | second

fn Witness.play(edit self, event: Event) {
  match event {
    :key(index, repeats) => @press(keys_but_z[index], repeats)
    :key_with_tick(index) => @press_with_tick(keys_but_z[index])
    :key_with_slump(index) => {
      @skip_to_slump()
      @press_with_tick(keys_but_z[index])
    }
    :take_back => {
      @player.press("z")
      @look()
    }
    :tick => @tick()
    :second => @wait(1)
  }
}

test "the screen is true from the floor to the top ring, on any terminal that's large enough" {
  var witness = Witness.new(each((80, 24), (81, 25), (133, 50)))
  witness.press("k", 2)
  witness.press("U", 6)
  for _ in 0..6 {
    witness.press("_", 3)
    witness.press("U")
  }

  expect witness.player.app.work.place is :wall(Spot { ring: 11, .. }, :outside)
  witness.wait(3)
  expect witness.slumped_rings > 0
}

test "the arc is drawn where it is at every length, as the wheel carries it over the seam" {
  var witness = Witness.new(), lengths = Set<Int>()
  witness.press("U")
  for _ in 0..30 {
    witness.player.skip(15)
    witness.look()
    lengths.add(arc_spots(witness.player.app.work).size)
  }

  expect lengths.size == columns
}

test "the ^ stays under the column where she'd climb on, for a whole turn of the wheel" {
  var witness = Witness.new()
  witness.press("L", each(0, 4))
  for _ in 0..60 { witness.tick() }
  witness.press("R", 4)
  along = witness.screen.lines[layout.pointer_row].find('^')
  witness.press("U")
  expect along is not none and witness.screen.lines[layout.ring_row(0)].find('@') == along
}

test "a ring's reading is that of its one deep dent, which then slumps" {
  var witness = Witness.new()
  witness.wait(23)
  witness.press("U", 4)
  witness.press("L", each(0, 5, 11))
  witness.press("_", 8)
  expect witness.screen.reading(3) is some(shown) and shown.strain > 50
  witness.wait(2)
  expect witness.slumped_rings > 0
}

test "of two dents in a ring, the reading is that of the one that she has wetted" {
  var witness = Witness.new()
  witness.press("L", 4)
  witness.press("R", 4)
  witness.wait(40)
  witness.press("U", 4)
  for _ in 0..2 {
    witness.press("L", 3)
    witness.press("_", 4)
  }

  witness.press("w")
  expect witness.screen.reading(3) is some(shown) and shown.wetness == 80 and shown.strain > 50
  witness.wait(1)
  witness.tick()
  expect witness.slumped_rings == 1
}

test "whatever she does, the screen is true" (
  order: Order,
  slowness: Repeats,
  events: List<Event>,
) {
  var witness = Witness.new(order: order)
  witness.wait(3 * slowness)
  witness.press("U", 4)
  for event in events.first_items(12) { witness.play(event) }
}

// Generated lists are short, and seldom leave the wall as ragged as a long game does.
test "the screen is true all through a long, careless game" {
  set_time_limit(120s)
  (seed, order) = each((1, Order.cup), (2, Order.mug), (3, Order.jug), (4, Order.planter))
  var rng = random.new(seed), witness = Witness.new(order: order)
  witness.press("k", 2)
  witness.press("L", 4)
  witness.press("R", 4)
  witness.press("U", 6)
  while witness.ticks < 60 * ticks_per_second {
    index = rng.choice([0, 0, 0, 1, 2, 2, 3, 4, 4, 5, 6, 7]) else panic("there are choices")
    witness.play(match rng.below(6) {
      0 => :second
      1 => :key_with_slump(index)
      2 => :key_with_tick(index)
      else => :key(index, rng.between(1, 4))
    })
  }

  expect witness.slumped_rings >= 10
}
