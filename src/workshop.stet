// Draws the screen on which the game is played.
import colors { ColorSupport }
import extra/tui { Color, Frame, Style }
import ./gauges
import ./grid { columns, rings }
import ./hints { hint }
import ./labels { both_scores, sign_of_miss, star_row }
import ./orders { Order, Score, Target, star_thresholds }
import ./palette { faint, ink, plain, strong }
import ./pot { max_dent_length, strain_limit }
import ./profile
import ./studio { Studio, starting_thimbles }
import ./surface
import ./wheel { angle_per_column, max_speed }

const pot_top = 4
const pot_bottom = pot_top + rings
const profile_left = surface.width
const gauges_left = profile_left + profile.width

pub fn draw(edit frame: Frame, work: Studio, order: Order, support: ColorSupport) {
  score = order.score(work.pot)
  target = order.target(work.pot, work.her_column())
  draw_order(edit frame, order, score)
  draw_meters(edit frame, work)

  frame.put(0, pot_top - 1, "surface, unrolled", faint)
  frame.put_frame(0, pot_top, surface.draw(work, target, support))
  frame.put(profile_left + 9, pot_top - 1, "profile", faint)
  frame.put_frame(profile_left, pot_top, profile.cross_section(work, target, support))
  frame.put(gauges_left, pot_top - 1, gauges.heading, faint)
  frame.put_frame(gauges_left, pot_top, gauges.draw(work.pot, target))
  frame.put(gauges_left, pot_bottom + 1, "slumps if strain > {strain_limit}", strong)
  frame.put(gauges_left, pot_bottom + 2, "strain = overhang ×", faint)
  frame.put(gauges_left, pot_bottom + 3, "wetness ÷ thickness", faint)
  draw_floor(edit frame, work)

  frame.put(0, 20, "Next step: {next_step(work)}{need_underfoot(work, target)}", ink(palette.gold))
  if work.notice is some(notice) {
    frame.put(0, 21, notice.message, if notice is :slumped { palette.alarm } else { strong })
  } else {
    frame.put(0, 21, hint(work, target, score), plain)
  }

  frame.put(
    0,
    23,
    "arrows walk  space pull  x tamp  z undo  k kick  b brake  w wet  p pause  q quit",
    faint,
  )
}

fn draw_order(edit frame: Frame, order: Order, score: Score) {
  frame.put(0, 0, "A {order.name}. ", strong)
  frame.append(order.request, faint)
  frame.put(gauges_left, 0, "match {score.percent_match()}% ", strong)
  frame.append(star_row(score.stars()), ink(palette.gold))
  frame.append(" goal {star_thresholds[0]}%", faint)
  frame.put(gauges_left, 2, both_scores(score), plain)
}

fn draw_meters(edit frame: Frame, work: Studio) {
  frame.put(0, 1, "wheel ", plain)
  append_bar(edit frame, work.wheel.speed, max_speed, palette.gold)
  pace: Str = match work.wheel.arc_length() {
    _ if work.wheel.speed == 0 => "still"
    length if length <= max_dent_length => "dents"
    length if length < columns => "arcs"
    else => "whole rings"
  }

  frame.append(" {pace}", plain)

  frame.put(profile_left, 1, "wet ", plain)
  append_bar(edit frame, work.pot.wetness(), 100, palette.water)
  frame.append(" {work.pot.wetness()}%", plain)

  frame.put(gauges_left, 1, "thimble ", plain)
  frame.append(drops(if work.has_water { 1 } else { 0 }, 1), ink(palette.water))
  frame.append("  bowl ", plain)
  frame.append(drops(work.thimbles_in_bowl, starting_thimbles), ink(palette.water))
}

fn drops(full: Size, capacity: Size) -> Text { "●".repeat(full) + "○".repeat(capacity - full) }

fn append_bar(edit frame: Frame, amount: Int, capacity: Int, color: Color) {
  width = 12
  filled = (amount * width).ceil_div(capacity)
  frame.append("━".repeat(filled), Style { color, bold: true })
  frame.append("·".repeat(width - filled), faint)
}

fn draw_floor(edit frame: Frame, work: Studio) {
  wood = ink(palette.wood)
  frame.put(profile_left + 1, pot_bottom, "▀".repeat(profile.width - 2), wood)
  frame.put(profile_left + 11, pot_bottom, "▜▛", wood)
  frame.put(profile_left + 11, pot_bottom + 1, "▐▌", wood)
  notch = work.wheel.angle / angle_per_column % 4
  for along in 0..18 {
    frame.put(
      profile_left + 3 + along,
      pot_bottom + 2,
      if along % 4 == notch { "▒" } else { "█" },
      wood,
    )
  }

  frame.put(10, pot_bottom + 2, "\\", wood)
  frame.append(if work.thimbles_in_bowl > 0 { "≈≈≈≈" } else { "____" }, ink(palette.water))
  frame.append("/", wood)
  frame.put(0, pot_bottom + 3, "▔".repeat(gauges_left - 1), faint)
  if work.place is :floor(tile) {
    frame.put(17 + 4 * tile, pot_bottom + 2, palette.sprite_glyph, palette.sprite)
    frame.put(surface.left_edge(work, work.her_column()), pot_bottom, "^", ink(palette.gold))
  }
}

fn next_step(work: Studio) -> Text {
  arc = work.next_arc() else return "presses nothing, since she's on the floor"
  way: Str = if work.place is :wall(_, :inside) { "out, from inside" } else { "in, from outside" }
  if arc.length == columns { return "presses the whole ring {way}" }
  verb: Str = if arc.length <= max_dent_length { "dents" } else { "presses" }
  "{verb} {arc.length} of the ring's {columns} cells {way}"
}

// She hides the number of the cell that she's on.
fn need_underfoot(work: Studio, target: Target) -> Text {
  :wall(feet, _) = work.place else return ""
  miss = target.miss(work.pot, feet) else return ""
  if miss == 0 { return ". Her cell is right" }

  // After the longest step, the line has no room for both "Her" and a second digit.
  cell: Str = if miss.abs() <= 9 { "Her cell" } else { "Cell" }
  ". {cell} needs {sign_of_miss(miss)}{miss.abs()}"
}
