// Draws the screen on which the game is played.
import colors { ColorSupport }
import extra/tui { Color, Frame, Style }
import ./gauges
import ./grid { columns, rings }
import ./hints { hint }
import ./labels { both_scores, sign_of_miss, star_row }
import ./orders { Order, Score, Target, star_thresholds }
import ./palette { faint, ink, plain, strong }
import ./pot { max_dent_length, strain_limit }
import ./profile
import ./side_view
import ./studio { Studio, starting_thimbles }
import ./surface
import ./wheel { angle_per_column, max_speed }

// The screen's rows, from the top down.
const order_row = 0
const meters_row = 1
const scores_row = 2
const headings_row = 3
const top_ring_row = headings_row + 1
const wheel_head_row = top_ring_row + rings
const shaft_row = wheel_head_row + 1
const flywheel_row = shaft_row + 1
const floor_row = flywheel_row + 1
const next_step_row = 20
const hint_row = 21
const keys_row = 23

// The limit, and the two lines that explain it, are below the gauges.
const limit_row = wheel_head_row + 1

const profile_left = surface.width
const gauges_left = profile_left + side_view.width

pub fn draw(edit frame: Frame, work: Studio, order: Order, support: ColorSupport) {
  score = order.score(work.pot)
  target = order.target(work.pot, work.her_column())
  draw_order(edit frame, order, score)
  draw_meters(edit frame, work)

  frame.put(0, headings_row, "surface, unrolled", faint)
  frame.put_frame(0, top_ring_row, surface.draw(work, target, support))
  frame.put(profile_left + 9, headings_row, "profile", faint)
  frame.put_frame(profile_left, top_ring_row, profile.cross_section(work, target, support))
  frame.put(gauges_left, headings_row, gauges.heading, faint)
  frame.put_frame(gauges_left, top_ring_row, gauges.draw(work.pot, target))
  frame.put(gauges_left, limit_row, "slumps if strain > {strain_limit}", strong)
  frame.put(gauges_left, limit_row + 1, "strain = overhang ×", faint)
  frame.put(gauges_left, limit_row + 2, "wetness ÷ thickness", faint)
  draw_floor(edit frame, work)
  draw_advice(edit frame, work, target, score)
  frame.put(0, keys_row, keys, faint)
}

const keys = "arrows walk  space pull  x tamp  z undo  k kick  b brake  w wet  p pause  q quit"

fn draw_order(edit frame: Frame, order: Order, score: Score) {
  frame.put(0, order_row, "A {order.name}. ", strong)
  frame.append(order.request, faint)
  frame.put(gauges_left, order_row, "match {score.percent_match()}% ", strong)
  frame.append(star_row(score.stars()), ink(palette.gold))
  frame.append(" goal {star_thresholds[0]}%", faint)
  frame.put(gauges_left, scores_row, both_scores(score), plain)
}

fn draw_meters(edit frame: Frame, work: Studio) {
  frame.put(0, meters_row, "wheel ", plain)
  append_bar(edit frame, work.wheel.speed, max_speed, palette.gold)
  pace: Str = match work.wheel.arc_length() {
    _ if work.wheel.speed == 0 => "still"
    length if length <= max_dent_length => "dents"
    length if length < columns => "arcs"
    else => "whole rings"
  }

  frame.append(" {pace}", plain)

  frame.put(profile_left, meters_row, "wet ", plain)
  append_bar(edit frame, work.pot.wetness(), 100, palette.water)
  frame.append(" {work.pot.wetness()}%", plain)

  frame.put(gauges_left, meters_row, "thimble ", plain)
  frame.append(drops(if work.has_water { 1 } else { 0 }, 1), ink(palette.water))
  frame.append("  bowl ", plain)
  frame.append(drops(work.thimbles_in_bowl, starting_thimbles), ink(palette.water))
}

fn drops(full: Size, capacity: Size) -> Text { "●".repeat(full) + "○".repeat(capacity - full) }

fn append_bar(edit frame: Frame, amount: Int, capacity: Int, color: Color) {
  width = 12
  filled = (amount * width).ceil_div(capacity)
  frame.append("━".repeat(filled), Style { color, bold: true })
  frame.append("·".repeat(width - filled), faint)
}

fn draw_floor(edit frame: Frame, work: Studio) {
  wood = ink(palette.wood)
  frame.put(profile_left + 1, wheel_head_row, "▀".repeat(side_view.width - 2), wood)
  frame.put(profile_left + 11, wheel_head_row, "▜▛", wood)
  frame.put(profile_left + 11, shaft_row, "▐▌", wood)
  notch = work.wheel.angle / angle_per_column % 4
  for along in 0..18 {
    frame.put(
      profile_left + 3 + along,
      flywheel_row,
      if along % 4 == notch { "▒" } else { "█" },
      wood,
    )
  }

  frame.put(10, flywheel_row, "\\", wood)
  frame.append(if work.thimbles_in_bowl > 0 { "≈≈≈≈" } else { "____" }, ink(palette.water))
  frame.append("/", wood)
  frame.put(0, floor_row, "▔".repeat(gauges_left - 1), faint)
  if work.place is :floor(tile) {
    frame.put(17 + 4 * tile, flywheel_row, palette.sprite_glyph, palette.sprite)
    frame.put(surface.left_edge(work, work.her_column()), wheel_head_row, "^", ink(palette.gold))
  }
}

fn draw_advice(edit frame: Frame, work: Studio, target: Target, score: Score) {
  line = "Next step: {next_step(work)}{need_underfoot(work, target)}"
  frame.put(0, next_step_row, line, ink(palette.gold))
  if work.notice is some(notice) {
    frame.put(0, hint_row, notice.message, if notice is :slumped { palette.alarm } else { strong })
  } else {
    frame.put(0, hint_row, hint(work, target, score), plain)
  }
}

fn next_step(work: Studio) -> Text {
  arc = work.next_arc() else return "presses nothing, since she's on the floor"
  way: Str = if work.place is :wall(_, :inside) { "out, from inside" } else { "in, from outside" }
  if arc.length == columns { return "presses the whole ring {way}" }
  verb: Str = if arc.length <= max_dent_length { "dents" } else { "presses" }
  "{verb} {arc.length} of the ring's {columns} cells {way}"
}

// She hides the number of the cell that she's on.
fn need_underfoot(work: Studio, target: Target) -> Text {
  :wall(feet, _) = work.place else return ""
  miss = target.miss(work.pot, feet) else return ""
  if miss == 0 { return ". Her cell is right" }

  // After the longest step, the line has no room for both "Her" and a second digit.
  cell: Str = if miss.abs() <= 9 { "Her cell" } else { "Cell" }
  ". {cell} needs {sign_of_miss(miss)}{miss.abs()}"
}
