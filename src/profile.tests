import ./model
import ./orders { Order }
import ./player { Player }
import ./studio { Step }

fn section(work: Studio, order: Order) -> Frame {
  cross_section(work, order.target(work.pot, work.her_column()), :true_color)
}

test "the profile shows the wall, the order's outline and which side she's on" {
  var player = Player.new()
  player.press("UUUUUU")
  expect section(player.app.work, :bowl).text().lines()[6].trim_end() == "  ▌   ███▌    ▐███@  ▐"
  player.press("U")
  expect section(player.app.work, :bowl).text().lines()[6].trim_end() == "  ▌   ▐███   @███▌   ▐"
}

test "the outline goes on above a wall that's too short" {
  expect section(Studio.new(), :beaker).text().lines()[3].trim_end() == "     ▌            ▐"
}

test "the outline allows for a mark where the wall is cut" {
  // She'd climb on at a flute, and there's another opposite it. Their outline is at 11, not 15.
  expect section(Studio.new(), :planter).text().lines()[9].trim_end() == "      ▌██      ██▐"
  expect section(Studio.new(), :jug).text().lines()[4].trim_end() == "       ▌         ▐"
}

test "a round pot isn't lopsided on a terminal that has no colors" {
  // The wall's radius is 12, and the outline is just inside it.
  expect section(Studio.new(), :jar).text().lines()[11].trim_end() == "      ▌██      ██▐"
}

// How far from the axis the characters reach. They're given from the axis outward.
fn inked_radius(glyphs: [Char], inner_half: Char) -> Int {
  at = glyphs.find_last_where(glyph => glyph != ' ') else return 0
  2 * at + (if glyphs[at] == inner_half { 1 } else { 2 })
}

fn expect_true_edges(work: Studio, order: Order) {
  lines = section(work, order).text().split('\n').list()
  near = work.wheel.nearest_column()
  hers = if work.place is :wall(feet, _) { feet.column } else { near }
  turn = model.judge(order, work.pot, hers).turn
  for ring in 0..rings {
    glyphs = lines[rings - 1 - ring].pad_end(side_view.width).char_list()
    sides = [(glyphs[..axis].reversed(), '▐', (near + 8) % 16), (copy glyphs[axis..], '▌', hers)]
    for (half, inner_half, column) in sides {
      cell = work.pot.at(Spot { ring, column })
      outline = (order.radii.get(ring) else 0) + model.mark(order, turn, Spot { ring, column })
      edge = max(if cell.thickness > 0 { cell.radius } else { 0 }, outline)
      if half.last_where(glyph => glyph != ' ') == '@' {
        expect work.place == :wall(Spot { ring, column }, :outside)
        expect inked_radius(half, inner_half) == cell.radius.round_up(2) + 2
      } else {
        expect inked_radius(half, inner_half) == edge
      }
    }
  }
}

test "the characters alone give each edge's radius" (order: Order, ticks: u8, path: List<Step>) {
  var player = Player.new()
  player.skip(2 * Int(ticks))
  expect_true_edges(player.app.work, order)
  player.press("UUUUUU")
  for step in path.first_items(30) {
    player.act(:step(step))
    player.skip(1)
    expect_true_edges(player.app.work, order)
  }
}
