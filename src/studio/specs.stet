// The terms that the claims in studio.stet and app.stet use. The game runs none of this.
//
// They state each rule afresh, and don't share the helpers that carry it out, such as `flow_of` and
// `landing`. Keep it so, or one slip would change both the game and its check.
part of studio

// All that an action does to the pot. A kick, the brake and a step on the floor do nothing to it.
pub spec fn has_acted_once(before: Studio, after: Pot, action: Action) -> Bool {
  if action is :take_back and before.step_to_take_back() is some(step) {
    return pot.is_erased_once(before.pot, after, step.footprint)
  }

  :wall(feet, side) = before.place else return after == before.pot
  arc = Arc { center: feet, length: before.wheel.arc_length() }
  match action {
    :step(step) => {
      flow: Direction = match step {
        :walk(:up) if before.pot.is_rim(feet) => :right
        :walk(direction) => direction
        :pull => :up
        :tamp => :down
      }

      pot.is_pressed_once(before.pot, after, Press { arc, side, flow })
    }
    :pour if before.has_water =>
      pot.is_watered_once(before.pot, after, arc) and has_same_wall(before.pot, after)
    :pour | :kick | :brake | :take_back => after == before.pot
  }
}

spec fn Studio.step_to_take_back(self) -> WallStep? {
  if @last_step is some(step) and @pot.can_erase(step.footprint) { step } else { none }
}

// What an action does to her and to the wheel. No action changes a cell's count, or the beat of
// drying. The 4 and the 250 repeat the wheel's `drag_per_step` and `speed_per_kick` on purpose.
pub spec fn has_obeyed(before: Studio, after: Studio, action: Action) -> Bool {
  if not has_same_counts(before.pot, after.pot) { return false }
  if after.tick_in_second != before.tick_in_second { return false }
  if action is :kick | :brake | :pour and after.last_step != before.last_step { return false }
  match action {
    :step(step) => {
      is_at_bowl = step is :walk(:left) and after.place == :floor(bowl_tile)
      drag = if before.place is :wall(_, _) { 4 } else { 0 }
      has_walked(before, after, step)
        and has_remembered_step(before, after)
        and after.wheel.speed == max(before.wheel.speed - drag, 0)
        and after.has_water == (before.has_water or (is_at_bowl and before.thimbles_in_bowl > 0))
    }
    :take_back => has_gone_back(before, after)
      and after.wheel == before.wheel
      and after.has_water == before.has_water
      and after.thimbles_in_bowl == before.thimbles_in_bowl
    :kick => {
      gain = if before.place == :floor(wheel_tile) { 250 } else { 0 }
      after.wheel.speed == min(before.wheel.speed + gain, max_speed)
        and after.place == before.place
        and after.has_water == before.has_water
    }
    :brake => {
      is_in_reach = before.place is :wall(_, _) or before.place == :floor(wheel_tile)
      after.wheel.speed == (if is_in_reach { before.wheel.speed / 2 } else { before.wheel.speed })
        and after.wheel.angle == before.wheel.angle
        and after.place == before.place
        and after.has_water == before.has_water
    }
    :pour => after.has_water == (before.has_water and before.place is :floor(_))
      and after.place == before.place
      and after.wheel == before.wheel
  }
}

// She goes one tile or one cell the way that she's told, and drops only if there's no clay there.
spec fn has_walked(before: Studio, after: Studio, step: Step) -> Bool {
  match (before.place, step) {
    (:floor(tile), :walk(:left)) if tile > bowl_tile => after.place == :floor(tile - 1)
    (:floor(tile), :walk(:right)) if tile < wheel_tile => after.place == :floor(tile + 1)
    (:floor(tile), :walk(:up)) if tile == wheel_tile =>
      after.place == :wall(Spot { ring: 0, column: before.wheel.nearest_column() }, :outside)
    (:floor(_), _) => after.place == before.place
    (:wall(feet, side), :walk(:up)) if before.pot.is_rim(feet) =>
      after.place is :wall(spot, other_side) and spot == feet and other_side != side
    (:wall(feet, :outside), :walk(:down)) if feet.ring == 0 => after.place == :floor(wheel_tile)
    (:wall(feet, side), _) => {
      aim = if step is :walk(direction) { feet.neighbor(direction) else feet } else { feet }
      after.place is :wall(spot, same_side)
        and same_side == side
        and spot.column == aim.column
        and (spot == aim or (spot.ring < aim.ring and after.pot.is_rim(spot)))
    }
  }
}

spec fn has_remembered_step(before: Studio, after: Studio) -> Bool {
  step = after.last_step else return before.place is :floor(_)
  before.place == :wall(step.feet, step.side)
    and step.footprint.before == before.pot
    and step.footprint.after == after.pot
}

spec fn has_gone_back(before: Studio, after: Studio) -> Bool {
  if before.step_to_take_back() is some(step) {
    after.place == :wall(step.feet, step.side) and after.last_step is none
  } else {
    after.place == before.place and after.last_step == before.last_step
  }
}

spec fn is_soft_and_round(pot: Pot, ring: Int, radius: Int) -> Bool {
  every spot: Spot {
    cell = pot.at(spot)
    if spot.ring == ring {
      cell.thickness > 0 and cell.wetness > 0 and cell.radius == radius
    }
  }
}

// This repeats the column `is_refusal` on purpose.
pub spec fn Studio.shows_refusal(self) -> Bool {
  @notice is some(notice) and notice is not :slumped | :thimble_filled | :poured
}

// An action changed nothing, or only brought her to the bowl to be told that it's empty.
pub spec fn was_in_vain(before: Studio, after: Studio) -> Bool {
  is_at_empty_bowl = after.place == :floor(bowl_tile) and after.thimbles_in_bowl == 0
  after.pot == before.pot
    and after.wheel == before.wheel
    and after.has_water == before.has_water
    and (after.place == before.place or (is_at_empty_bowl and after.notice == :bowl_empty))
}

// Every tick slumps the cells that are due, and counts against the others that are overloaded.
pub spec fn has_begun_tick(before: Studio, after: Studio) -> Bool {
  is_last = before.tick_in_second == ticks_per_second - 1
  after.tick_in_second == (if is_last { 0 } else { before.tick_in_second + 1 })
    and pot.is_slumped_once(before.pot, after.pot)
    and pot.has_counted_tick(before.pot, after.pot)
    and after.wheel == before.wheel
    and after.place == before.place
    and after.last_step == before.last_step
    and after.has_water == before.has_water
}

// The wheel slows on every tick, and the clay dries on the last tick of each second. The speed that
// it loses repeats the wheel's `drag_per_tick` on purpose.
pub spec fn has_ended_tick(before: Studio, after: Studio) -> Bool {
  drying = if before.tick_in_second == 0 { 1 } else { 0 }
  has_same_wall(before.pot, after.pot)
    and has_same_counts(before.pot, after.pot)
    and after.wheel.speed == max(before.wheel.speed - 1, 0)
    and after.place == before.place
    and after.last_step == before.last_step
    and after.has_water == before.has_water
    and after.thimbles_in_bowl == before.thimbles_in_bowl
    and after.tick_in_second == before.tick_in_second
    and (after.notice is none or after.notice == before.notice)
    and every spot: Spot {
      after.pot.at(spot).wetness == max(before.pot.at(spot).wetness - drying, 0)
    }
}

// Nothing calls this. It's here for its claim, which couldn't make these calls itself.
pub fn a_step_taken_back_at_once_leaves_no_trace(before: Studio, step: Step) -> Bool {
  claim result or before.place is :floor(_)

  var work = copy before
  work.act(:step(step))
  work.act(:take_back)
  work.pot == before.pot and work.place == before.place
}
