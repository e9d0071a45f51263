import ./model
import ./studio { Step }
import ./player { Player }
import /test/keys { jug_shape, mug_shape, spout, thumb_rest }

fn section(work: Studio, order: Order) -> Frame {
  cross_section(work, order.target(work.pot, work.her_column()), :true_color)
}

test "the profile shows the wall, the order's outline and which side she's on" {
  var player = Player.new()
  player.press("UUUUUU")
  expect section(player.app.work, :bowl).text().lines()[6].trim_end() == "  ▌   ███▌    ▐███@  ▐"
  player.press("U")
  expect section(player.app.work, :bowl).text().lines()[6].trim_end() == "  ▌   ▐███   @███▌   ▐"
}

test "the outline goes on above a wall that's too short" {
  expect section(Studio.new(), :beaker).text().lines()[3].trim_end() == "     ▌            ▐"
}

test "the outline allows for a mark where the wall is cut" {
  // She'd climb on at a flute, and there's another opposite it. Their outline is at 11, not 15.
  expect section(Studio.new(), :planter).text().lines()[9].trim_end() == "      ▌██      ██▐"
  expect section(Studio.new(), :jug).text().lines()[4].trim_end() == "       ▌         ▐"
}

test "a round pot isn't lopsided on a terminal that has no colors" {
  // The wall's radius is 12, and the outline is just inside it.
  expect section(Studio.new(), :jar).text().lines()[11].trim_end() == "      ▌██      ██▐"
}

// How far from the axis the characters reach. They're given from the axis outward.
fn inked_radius(glyphs: [Char], inner_half: Char) -> Int {
  at = glyphs.find_last_where(glyph => glyph != ' ') else return 0
  2 * at + (if glyphs[at] == inner_half { 1 } else { 2 })
}

fn expect_true_edges(work: Studio, order: Order) {
  lines = section(work, order).text().split('\n').list()
  near = work.wheel.nearest_column()
  hers = if work.place is :wall(feet, _) { feet.column } else { near }
  turn = model.judge(order, work.pot, hers).turn
  for ring in 0..rings {
    glyphs = lines[rings - 1 - ring].pad_end(width).char_list()
    sides = [(glyphs[..axis].reversed(), '▐', (near + 8) % 16), (copy glyphs[axis..], '▌', hers)]
    for (half, inner_half, column) in sides {
      cell = work.pot.at(Spot { ring, column })
      outline = (order.radii.get(ring) else 0) + model.mark(order, turn, Spot { ring, column })
      edge = max(if cell.thickness > 0 { cell.radius } else { 0 }, outline)
      if half.last_where(glyph => glyph != ' ') == '@' {
        expect work.place == :wall(Spot { ring, column }, :outside)
        expect inked_radius(half, inner_half) == cell.radius.round_up(2) + 2
      } else {
        expect inked_radius(half, inner_half) == edge
      }
    }
  }
}

test "the characters alone give each edge's radius" (order: Order, ticks: u8, path: List<Step>) {
  var player = Player.new()
  player.skip(2 * Int(ticks))
  expect_true_edges(player.app.work, order)
  player.press("UUUUUU")
  for step in path.first_items(30) {
    player.act(:step(step))
    player.skip(1)
    expect_true_edges(player.app.work, order)
  }
}

// The offsets from the axis that each row's characters cover, from the bottom ring up.
fn inked_offsets(picture: Frame) -> List<List<Int>> {
  lines = picture.text().split('\n').list()
  List.filled_by(rings, ring => {
    var offsets = List<Int>()
    for column, glyph in lines[rings - 1 - ring].char_list() {
      if glyph is '█' | '▌' { offsets.push(2 * (column - axis)) }
      if glyph is '█' | '▐' { offsets.push(2 * (column - axis) + 1) }
    }

    offsets
  })
}

fn radius_or_zero(pot: Pot, spot: Spot) -> Int {
  if pot.has_clay(spot) { pot.at(spot).radius } else { 0 }
}

test "without colors, any pot on the shelf is solid from edge to edge" (
  ticks: u8,
  path: List<Step>,
  is_glazed: Bool,
) {
  var player = Player.new()
  player.press("UUUUUU")
  player.skip(2 * Int(ticks))
  for step in path.first_items(30) {
    player.act(:step(step))
    pot = player.app.work.pot
    for ring, offsets in inked_offsets(portrait(pot, :cup, is_glazed, has_colors: false)) {
      left = radius_or_zero(pot, Spot { ring, column: 0 })
      right = radius_or_zero(pot, Spot { ring, column: 8 })
      expect offsets == List.filled_by(left + right, at => at - left)
    }
  }
}

test "without colors, a pot for an order with marks is solid too, however it came out" (
  ticks: u8,
  path: List<Step>,
) {
  var player = Player.new()
  player.press("UUUU")
  player.skip(3 * Int(ticks))
  for step in path.first_items(30) { player.act(:step(step)) }
  pot = player.app.work.pot
  for order in [Order.mug, :jug, :planter] {
    for offsets in inked_offsets(portrait(pot, order, is_glazed: false, has_colors: false)) {
      expect offsets == List.filled_by(offsets.size, at => offsets[0] + at)
    }
  }
}

// Waits until she'd climb on at this column.
fn Player.facing(order: Order, column: Column) -> Player {
  var player = Player.new(order)
  while player.app.work.her_column() != column { player.skip(1) }
  player
}

test "her finished pot looks just like the order, whichever way it faced" {
  (order, keys) = each((Order.mug, mug_shape + thumb_rest), (Order.jug, jug_shape + spout))
  var maker = Player.facing(order, each(0..columns))
  maker.press(keys)
  for has_colors in [false, true] {
    picture = portrait(maker.app.work.pot, order, is_glazed: true, has_colors)
    expect picture.runs() == sketch(order, has_colors).runs()
  }
}

test "the shelf shows the one mark that she has made, whichever way it faced" {
  (order, keys, right_radii) =
    each((Order.planter, "bbUUUUDDDD", [8, 8, 8, 10]), (Order.mug, "bbUUUUDD", [10, 10, 8, 10]))
  var maker = Player.facing(order, each(0..columns))
  maker.press(keys)
  rows = inked_offsets(portrait(maker.app.work.pot, order, is_glazed: false, has_colors: false))
  for ring, radius in right_radii {
    expect rows[ring] == List.filled_by(12 + radius, at => at - 12)
  }
}

test "in color, a flute runs down the planter's face" {
  darkest = palette.glaze(0)
  for ring in 1..6 {
    runs = sketch(:planter, has_colors: true).runs()[rings - 1 - ring]
    styles = runs.flat_map(run => List.filled(run.text.char_count(), run.style))
    expect (styles[axis - 1].color == darkest) == (ring < 3)
  }
}
