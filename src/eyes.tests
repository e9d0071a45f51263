// Reads the screen of play as a player sees it, in the colors that a terminal was sent.
import extra/tui { Color, Frame }
import ./grid { Ring }
import ./layout

data Character { glyph: Char, ink: Color, paper: Color }

const basic_colors: List<Color> = [:black, :red, :green, :yellow, :blue, :magenta, :cyan, :white]

// A bright color counts as its plain one. The Linux console has no bright backgrounds, and many
// terminals brighten bold text.
fn shown(color: Color, usual: Color) -> Color {
  match color {
    :usual => usual
    :numbered(number) if number < 16 => basic_colors[number % 8]
    else => color
  }
}

fn characters(screen: Frame, ring: Ring) -> List<Character> {
  row = screen.runs()[layout.ring_row(ring)].flat_map(run => {
    (ink, paper) = (shown(run.style.color, :white), shown(run.style.background, :black))
    run.text.char_list().map(glyph => Character { glyph, ink, paper })
  })

  row + List.filled(80 - row.size, Character { glyph: ' ', ink: :white, paper: :black })
}

// A ring of the surface, with a space for each character that's the color of its background.
pub fn visible_surface(screen: Frame, ring: Ring) -> Text {
  characters(screen, ring)[..32]
    .map(it => "{if it.ink == it.paper { ' ' } else { it.glyph }}")
    .join("")
}

// The character just left of the profile's axis is always in the hollow.
pub fn is_wall_unlike_hollow(screen: Frame, ring: Ring) -> Bool {
  row = characters(screen, ring)
  hollow = row[43]
  wall = row[32..56].filter(it => it.glyph is '█' | '▌' | '▐')
  hollow.glyph == ' ' and not wall.is_empty() and wall.all(it => it.ink != hollow.paper)
}
