// Decides what the hint line advises.
import ./grid { columns, rings }
import ./marks { Decoration }
import ./orders { Score, Target, star_thresholds }
import ./pot { Pot }
import ./studio { Studio }

// Several hints often apply at once. The first wins, and they're in this order for these reasons:
// - With three stars there's nothing left to do, so nothing else matters.
// - Dry clay doesn't give, so the lack of water comes before any advice on where to step.
// - Marks are made on a slow wheel, so she mustn't be told to kick it while she's at them.
// - A pour wets only the arc and what's below it, so the wheel has to be fast before she pours.
// - She's only invited to go on for more stars once the wheel and the clay are fit for it.
pub fn hint(work: Studio, target: Target, score: Score) -> Text {
  stars = score.stars()
  if stars == 3 {
    return "That's worth all three stars. Press Enter to finish."
  }

  if lack_of_water(work) is some(warning) { return warning }
  if advice_on_marks(work.pot, target, score) is some(advice) { return advice }
  if slow_wheel(work) is some(warning) { return warning }
  if advice_on_pouring(work) is some(advice) { return advice }
  if stars > 0 {
    return "That would fill the order. Press Enter to finish, or go on for more stars."
  }

  what_she_can_do_here(work)
}

fn is_drying(pot: Pot) -> Bool { pot.wetness() < 30 }

fn lack_of_water(work: Studio) -> Text? {
  if work.place is :wall(feet, _) and not work.pot.at(feet).is_soft() {
    return "The clay is dry here, and won't give without water."
  }

  if work.has_water or work.thimbles_in_bowl == 0 or not is_drying(work.pot) { return none }
  "The clay is drying. Fetch water from the bowl, left along the floor."
}

// It's none until the shape is good enough, and once the marks have caught up with it.
fn advice_on_marks(pot: Pot, target: Target, score: Score) -> Text? {
  decoration = try target.order.decoration()
  if score.shape < star_thresholds[0] or (try score.marks) >= score.shape { return none }
  spots = decoration.marks.map(mark => mark.spot(target.turn))
  if not spots.all(spot => pot.has_clay(spot)) {
    name = decoration.name.replace("_", " ")
    return "The wall is too low for the {name}. Bring clay up, and raise it with space."
  }

  if spots.any(spot => target.falls_short(pot, spot)) { return recipe(decoration) }
  "A mark has gone too far, so brake to one cell, and {remedy(decoration)}."
}

table recipe(decoration: Decoration) -> Str {
  :thumb_rest => "For the thumb rest, brake with b to one cell, and tread each - from outside."
  :spout      => "For the spout, brake with b to one cell, and tread each + from inside."
  :flutes     => "Flutes: kick, climb on as one passes ^, brake to one cell, tread up and down."
}

table remedy(decoration: Decoration) -> Str {
  :thumb_rest or :flutes => "tread each + from inside"
  :spout                 => "tread each - from outside"
}

fn slow_wheel(work: Studio) -> Text? {
  if work.wheel.arc_length() == columns { return none }
  match work.place {
    :floor(_) => "Stand by the wheel, and kick it a few times with k."
    :wall(_, :inside) => "The wheel is slow. The way down to it is back up and over the rim."
    :wall(_, :outside) => "The wheel is slow. Climb down and kick it."
  }
}

fn advice_on_pouring(work: Studio) -> Text? {
  if not work.has_water or not is_drying(work.pot) { return none }
  if has_ragged_rim(work.pot) {
    "Pour with w from the rim's highest point, since water only runs down."
  } else {
    "Pour from the rim with w, to wet the whole pot."
  }
}

fn has_ragged_rim(pot: Pot) -> Bool {
  for ring in 0..rings {
    if 0 < pot.ring(ring).size < columns { return true }
  }

  false
}

fn what_she_can_do_here(work: Studio) -> Text {
  match work.place {
    :floor(_) => "Press ↑ beside the wheel to climb on. Another kick or two buys more time."
    :wall(feet, _) if feet.ring == rings - 1 =>
      "At the rim, ↑ crosses to the other side. The wall can go no higher."
    :wall(feet, _) if work.pot.is_rim(feet) and work.pot.at(feet).thickness == 1 =>
      "At the rim, ↑ crosses over. It's too thin to raise, until she brings clay up."
    :wall(feet, _) if work.pot.is_rim(feet) =>
      "At the rim, ↑ crosses to the other side, and space raises a new ring."
    else => "Walk ← or → to work this ring. The clay moves the way that she does."
  }
}
