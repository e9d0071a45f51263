import ./studio { Step }

const cup = Target { order: :cup, turn: 0 }

fn on_wall(ticks: Int, steps_up: Int) -> Studio {
  var work = Studio.new()
  for _ in 0..ticks { work.tick() }
  for _ in 0..steps_up { work.step(:walk(:up)) }
  work
}

fn marks(work: Studio) -> List<List<Char>> {
  lines = draw(work, cup, :true_color).runs().map(runs => runs.map(run => run.text).join(""))
  lines.reversed().map(line => line.pad_end(width).char_list())
}

test "the wheel carries her to the right" {
  var work = on_wall(0, 1)
  expect marks(work)[0].find('@') == 16
  for _ in 0..10 { work.tick() }
  expect marks(work)[0].find('@') == 21
}

test "on a slow wheel she leaves a trail of dents" {
  expect draw(on_wall(600, 4), cup, :true_color).text().count("()") == 3
}

test "a step presses just the cells that were marked" (ticks: u8, path: List<Step>) {
  var work = on_wall(Int(ticks) * 2, 5)
  for step in path {
    shown = marks(work)
    turned = work.wheel.angle / 1000
    before = copy work.pot
    work.step(step)
    for ring in 0..rings {
      for column in 0..columns {
        (was, now) = (before.at(Spot { ring, column }), work.pot.at(Spot { ring, column }))
        was_pressed = now.clay < was.clay or (was.clay > 0 and now.radius != was.radius)
        if was_pressed { expect shown[ring][(2 * column + 1 + turned) % width] == '═' }
      }
    }
  }
}

test "at every speed, as many cells are pressed as were marked" {
  var work = on_wall(each(0..60) * 10, 1)
  screen = draw(work, cup, :true_color).text()
  marked = (screen.count(arc_mark) + screen.count(palette.sprite_mark)) / cell_width
  work.step(:pull)
  expect marked > 0 and work.pot.ring(0).count(cell => cell.radius < 12) == marked
}
