// Draws the screens on which no time passes.
import colors { ColorSupport }
import extra/tui { Frame, Run, Style }
import ./app { App, Exit }
import ./grid { rings }
import ./labels { both_scores, star_row }
import ./orders { Order, Stars, star_thresholds }
import ./palette { faint, ink, plain, strong }
import ./pot { Pot, strain_limit }
import ./shelf
import ./side_view

const margin = 2

// The rows that the pages use, from the top down.
const title_row = 0
const scores_row = 1
const text_row = 2
const top_ring_row = 5
const first_order_row = 8
const shelf_row = top_ring_row + rings
const advice_row = 20
const keys_row = 23

const title = Style { color: palette.gold, bold: true }

fn put_lines(edit frame: Frame, top: Int, text: Str) {
  for row, line in text.lines() { frame.put(margin, top + row, line, plain) }
}

fn put_on_shelf(edit frame: Frame, left: Size, picture: Frame, caption: Str) {
  frame.put_frame(left, top_ring_row, picture)
  frame.put(left, shelf_row, "▀".repeat(side_view.width), ink(palette.wood))
  frame.put(left + (side_view.width - caption.size) / 2, shelf_row + 1, caption, faint)
}

const story = """
  The potter has gone home, and left his pot turning on the wheel. A studio
  sprite means to finish it, with no tool but her own weight.
  """

const first_advice = """
  Every step presses the clay: in from the outside, and out from the inside.
  A fast wheel shapes a ring, and a slow one dents it. In play, p shows more.
  """

pub fn draw_orders(edit frame: Frame, state: App, support: ColorSupport) {
  frame.put(margin, title_row, "Footsteps on the Clay", title)
  put_lines(edit frame, text_row, story)
  for place, order in Order.all {
    (pointer, style) = if order == state.order { ("▸", strong) } else { (" ", plain) }
    frame.put(8, first_order_row + place, "{pointer} {order.name.pad_end(9)}", style)
    frame.append(star_row(state.best_stars(order)), ink(palette.gold))
  }

  put_on_shelf(edit frame, 38, shelf.sketch(state.order, support), state.order.request)
  put_lines(edit frame, advice_row, first_advice)
  frame.put(margin, keys_row, "↑↓ choose an order   Enter begin   q quit", faint)
}

const help = """
  arrows  Walk. Each step presses the gold arc that she's standing on, and
          squeezes clay the way that she goes. At the rim, ↑ crosses over.
          Steps on the outside narrow the pot, and on the inside widen it.
  space   Step on the spot, and squeeze clay up. At the rim, that adds a ring.
  x       Step on the spot, and squeeze clay down. That can wear a rim away.
  z       Take back her last step, if she began it on the wall.
  k       Kick the wheel, from the floor beside it.
  b       Brake the wheel to half its speed, from the pot or beside the wheel.
  w       Pour her thimble on the arc and below. Fill it at the bowl, far left.
  Enter   Finish, once the match is {star_thresholds[0]}%. There are more stars at {star_thresholds[1]}% and {star_thresholds[2]}%.

  The profile's pale outline is the order. It turns green where it's met.
  Beside each ring are what it needs, and the overhang, wetness and thickness
  of its weakest cell. If their strain is over {strain_limit}, you have a second to save
  the wall before it slumps. So move neighboring rings a little at a time,
  bring clay up to a thin wall, and leave bold curves until it has stiffened.

  To mend a dent () or a bump /\\, step on its ring while the wheel is fast.
  Make an order's marks last, since fast steps wear them away. A cell with -4
  needs sinking by 4, and one with +2 needs pushing out by 2.
  """

fn put_help(edit frame: Frame) {
  frame.put(margin, title_row, "Paused", title)
  put_lines(edit frame, text_row, help)
}

pub fn draw_pause(edit frame: Frame) {
  put_help(edit frame)
  frame.put(margin, keys_row, "p carry on   r start again   o orders   q quit", faint)
}

table question(exit: Exit) -> Str {
  :start_again => "Start again?"
  :show_orders => "Go to the orders?"
  :quit        => "Quit?"
}

pub fn question_row(exit: Exit) -> List<Run> {
  [
    Run { text: "{question(exit)} This pot will be lost.", style: palette.alarm },
    Run { text: "   y yes   any other key no" },
  ]
}

pub fn draw_question(edit frame: Frame, exit: Exit) {
  put_help(edit frame)
  frame.put_row(margin, keys_row, question_row(exit))
}

table verdict(stars: Stars) -> Str {
  0 => "sighs, and puts it in the scrap bucket to soak."
  1 => "turns it over twice, shrugs, and fires it."
  2 => "smiles. He must have got further than he thought."
  3 => "gazes at it, and leaves out a saucer of cream."
}

pub fn draw_verdict(edit frame: Frame, pot: Pot, order: Order, support: ColorSupport) {
  score = order.score(pot)
  stars = score.stars()
  headline: Text = if stars == 0 { "The clay has dried." } else { "The {order.name} is done." }
  frame.put(
    margin,
    title_row,
    "{headline}  {star_row(stars)}  {score.percent_match()}% match",
    title,
  )
  frame.put(margin, scores_row, both_scores(score), plain)
  frame.put(margin, text_row, "In the morning the potter {verdict(stars)}", plain)
  portrait = shelf.portrait(pot, order, is_glazed: stars > 0, support)
  put_on_shelf(edit frame, 12, portrait, "her pot")
  put_on_shelf(edit frame, 44, shelf.sketch(order, support), "the order")
  frame.put(margin, keys_row, "Enter orders   r try again   q quit", faint)
}
