import ./grid { rings }
import ./player { Player }
import ./side_view { axis }
import ./studio { Step }
import /test/keys { jug_shape, mug_shape, spout, thumb_rest }

// The offsets from the axis that each row's characters cover, from the bottom ring up.
fn inked_offsets(picture: Frame) -> List<List<Int>> {
  lines = picture.text().split('\n').list()
  List.filled_by(rings, ring => {
    var offsets = List<Int>()
    for column, glyph in lines[rings - 1 - ring].char_list() {
      if glyph is '█' | '▌' { offsets.push(2 * (column - axis)) }
      if glyph is '█' | '▐' { offsets.push(2 * (column - axis) + 1) }
    }

    offsets
  })
}

fn radius_or_zero(pot: Pot, spot: Spot) -> Int {
  if pot.has_clay(spot) { pot.at(spot).radius } else { 0 }
}

test "without colors, any pot on the shelf is solid from edge to edge" (
  ticks: u8,
  path: List<Step>,
  is_glazed: Bool,
) {
  var player = Player.new()
  player.press("UUUUUU")
  player.skip(2 * Int(ticks))
  for step in path.first_items(30) {
    player.act(:step(step))
    pot = player.app.work.pot
    for ring, offsets in inked_offsets(portrait(pot, :cup, is_glazed, support: :no_color)) {
      left = radius_or_zero(pot, Spot { ring, column: 0 })
      right = radius_or_zero(pot, Spot { ring, column: 8 })
      expect offsets == List.filled_by(left + right, at => at - left)
    }
  }
}

test "without colors, a pot for an order with marks is solid too, however it came out" (
  ticks: u8,
  path: List<Step>,
) {
  var player = Player.new()
  player.press("UUUU")
  player.skip(3 * Int(ticks))
  for step in path.first_items(30) { player.act(:step(step)) }
  pot = player.app.work.pot
  for order in [Order.mug, :jug, :planter] {
    for offsets in inked_offsets(portrait(pot, order, is_glazed: false, support: :no_color)) {
      expect offsets == List.filled_by(offsets.size, at => offsets[0] + at)
    }
  }
}

// Waits until she'd climb on at this column.
fn Player.facing(order: Order, column: Column) -> Player {
  var player = Player.new(order)
  while player.app.work.her_column() != column { player.skip(1) }
  player
}

test "her finished pot looks just like the order, whichever way it faced" {
  (order, keys) = each((Order.mug, mug_shape + thumb_rest), (Order.jug, jug_shape + spout))
  var maker = Player.facing(order, each(0..columns))
  maker.press(keys)
  for support in ColorSupport.all {
    picture = portrait(maker.app.work.pot, order, is_glazed: true, support)
    expect picture.runs() == sketch(order, support).runs()
  }
}

test "the shelf shows the one mark that she has made, whichever way it faced" {
  (order, keys, right_radii) =
    each((Order.planter, "bbUUUUDDDD", [8, 8, 8, 10]), (Order.mug, "bbUUUUDD", [10, 10, 8, 10]))
  var maker = Player.facing(order, each(0..columns))
  maker.press(keys)
  rows = inked_offsets(portrait(maker.app.work.pot, order, is_glazed: false, support: :no_color))
  for ring, radius in right_radii {
    expect rows[ring] == List.filled_by(12 + radius, at => at - 12)
  }
}

test "in color, a flute runs down the planter's face" {
  darkest = palette.glaze(0)
  for ring in 1..6 {
    runs = sketch(:planter, :true_color).runs()[rings - 1 - ring]
    styles = runs.flat_map(run => List.filled(run.text.char_count(), run.style))
    expect (styles[axis - 1].color == darkest) == (ring < 3)
  }
}
