import ./grid { all_spots }
import ./player { Player }
import ./studio { Step }

const cup = Target { order: :cup, turn: 0 }

fn Player.on_wall(ticks: Int, steps_up: Int) -> Player {
  var player = Player.new()
  player.skip(ticks)
  player.press("U".repeat(steps_up))
  player
}

fn glyphs(work: Studio) -> List<List<Char>> {
  lines = draw(work, cup, :true_color).runs().map(runs => runs.map(run => run.text).join(""))
  lines.reversed().map(line => line.pad_end(width).char_list())
}

test "the wheel carries her to the right" {
  var player = Player.on_wall(0, 1)
  expect glyphs(player.app.work)[0].find('@') == 16
  player.skip(10)
  expect glyphs(player.app.work)[0].find('@') == 21
}

test "on a slow wheel she leaves a trail of dents" {
  expect draw(Player.on_wall(600, 4).app.work, cup, :true_color).text().count("()") == 3
}

test "a step presses just the cells that were drawn as the arc" (ticks: u8, path: List<Step>) {
  var player = Player.on_wall(Int(ticks) * 2, 5)
  for step in path {
    shown = glyphs(player.app.work)
    turned = player.app.work.wheel.angle / 1000
    before = copy player.app.work.pot
    player.act(:step(step))
    for spot in all_spots() {
      (was, now) = (before.at(spot), player.app.work.pot.at(spot))
      was_pressed =
        now.thickness < was.thickness or (was.thickness > 0 and now.radius != was.radius)
      if was_pressed {
        expect shown[spot.ring][(2 * spot.column + 1 + turned) % width] == '═'
      }
    }
  }
}

test "at every speed, as many cells are pressed as were drawn as the arc" {
  var player = Player.on_wall(each(0..60) * 10, 1)
  screen = draw(player.app.work, cup, :true_color).text()
  shown = (screen.count(arc_glyph) + screen.count(palette.sprite_glyph)) / cell_width
  player.press("_")
  expect shown > 0 and player.app.work.pot.ring(0).count(cell => cell.radius < 12) == shown
}
