// Whatever colors a terminal has, it hides nothing that's drawn on the pot.
import colors { ColorSupport }
import extra/tui { Frame }
import ./eyes { is_wall_unlike_hollow, visible_surface }
import ./grid { all_spots, rings }
import ./orders { Order }
import ./player { Player }
import ./studio { Action }
import /test/keys { fetch_water }
import ./layout

// The terminal library rounds each color to the nearest that the terminal has.
fn as_sent(frame: Frame, support: ColorSupport) -> Frame {
  var display = tui.Display.new(tui.Modes { palette: support }), pane = tui.Pane.new(80, 24, 0)
  _ = pane.push(display.draw(frame))
  pane.frame(0)
}

// The grooves of smooth clay are meant to be faint.
fn without_grooves(surface: Str) -> List<Char> {
  surface.replace("─", " ").pad_end(32).char_list()[..32]
}

fn Player.expect_all_visible(edit self) {
  drawn = @screen().lines().map(without_grooves)
  for support in ColorSupport.all {
    screen = as_sent(@frame(support), support)
    for ring in 0..rings {
      expect (support, without_grooves(visible_surface(screen, ring)))
        == (support, drawn[layout.ring_row(ring)])
      if @app.work.pot.ring(ring).size == grid.columns {
        expect (support, is_wall_unlike_hollow(screen, ring)) == (support, true)
      }
    }
  }
}

// Leaves her on the rim, with all of the clay 100% wet.
const soak: Text = "{fetch_water}UUUUUUw"

test "dents and bumps of every shade can be seen at every wetness, on any terminal" {
  var player = Player.new(:mug)
  player.press("{soak}bDDUUUDDbLLxLxxLDDLLxLUUUUULLDDLxLLxxxLLLLLL")
  for relief in -3..=3 {
    expect all_spots().any(spot => player.app.work.pot.relief(spot) == relief)
  }

  for glyphs in ["@═", "()", "/\\", "~", "-4", "!!"] { expect player.screen().contains(glyphs) }

  for wetness in reverse 0..=100 {
    expect player.app.work.pot.wetness() == wetness
    player.expect_all_visible()
    player.skip_seconds(1)
  }
}

type Seconds = Int where 0 <= it < 100

test "whatever she does, all of it can be seen on any terminal" (
  order: Order,
  seconds: Seconds,
  actions: List<Action>,
) {
  var player = Player.new(order)
  player.press(soak)
  player.skip_seconds(seconds)
  for action in actions { player.act(action) }
  player.expect_all_visible()
}

test "three dents stay in sight as the clay dries, with 16 colors" {
  var player = Player.new()
  player.press("kUUUbbbLLL")
  for _ in 0..80 {
    screen = as_sent(player.frame(:ansi16), :ansi16)

    // The wheel may have carried them over the seam.
    expect visible_surface(screen, 2).repeat(2).contains("()()()")
    expect visible_surface(screen, 2).contains("~") and is_wall_unlike_hollow(screen, 2)
    player.skip_seconds(1)
  }
}
