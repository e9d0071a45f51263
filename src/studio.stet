// One night's work: the sprite, the wheel and the pot on it.
part studio/specs

import ./grid { Arc, Column, Direction, Spot }
import ./pot { Footprint, Pot, Press, Side, has_same_counts, has_same_wall, prominence, stands }
import ./wheel { Wheel, dent_speed, max_speed, ring_speed }

pub const ticks_per_second = 20
pub const starting_thimbles = 4

// The bowl is at the left end of the floor, and the wheel at the right.
pub const bowl_tile = 0
pub const wheel_tile = 4

type Tile = Int where bowl_tile <= it <= wheel_tile
type TickInSecond = Int where 0 <= it < ticks_per_second
pub type Place = floor(Tile) | wall(Spot, Side)

// `pull` and `tamp` are steps on the spot, which squeeze the clay up and down.
pub type Step = walk(Direction) | pull | tamp
pub type Action = step(Step) | take_back | kick | brake | pour

// A step on the wall, and where she pushed off for it. The footprint is shared, since every tick
// copies her work.
data WallStep { feet: Spot, side: Side, footprint: Frozen<Footprint> }

pub table Notice | is_refusal: Bool | message: Str {
  slumped        | false            | "The wall slumped! Its strain was over the limit."
  far_from_wheel | true             | "She has to stand on the floor by the wheel to kick it."
  far_from_brake | true             | "She has to be on the pot, or on the floor by the wheel, to brake it."
  far_from_pot   | true             | "She can only climb up from beside the wheel."
  thimble_filled | false            | "Her thimble is full. Water runs down from the arc that it's poured on."
  thimble_empty  | true             | "Her thimble is empty. She fills it at the bowl, on the floor."
  bowl_empty     | true             | "The bowl is empty."
  nothing_to_wet | true             | "She has to be on the pot to wet it."
  poured         | false            | "Water runs down the wall."
  no_last_step   | true             | "There's nothing to take back."
  slumped_since  | true             | "That step can't be taken back, since a slump has moved its clay."
}

pub type Studio {
  pub readonly pot: Pot,
  pub readonly wheel: Wheel = Wheel {},
  pub readonly place: Place = :floor(wheel_tile),
  pub readonly has_water: Bool = false,
  pub readonly thimbles_in_bowl: Size = starting_thimbles,
  pub readonly notice: Notice? = none,
  last_step: WallStep? = none,
  notice_ticks_left: Size = 0,
  tick_in_second: TickInSecond = 0,
}
  // She has to climb down to kick the wheel, and to fetch water.
  claim every method {
    @wheel.speed <= old @wheel.speed or old @place == :floor(wheel_tile)
  }
  claim every method {
    old @has_water or not @has_water or @place == :floor(bowl_tile)
  }

  // The only way down is from the outside of the bottom ring.
  claim every method {
    if old @place is :wall(feet, side) and @place is :floor(tile) {
      feet.ring == 0 and side is :outside and tile == wheel_tile
    }
  }

  // A cell only gets wetter by emptying her thimble, and the bowl is never refilled.
  claim every method {
    every spot: Spot {
      not ((old @pot).has_clay(spot) and @pot.has_clay(spot))
        or @pot.at(spot).wetness <= (old @pot).at(spot).wetness
        or (old @has_water and not @has_water)
    }
  }
  claim every method {
    @thimbles_in_bowl
      == old @thimbles_in_bowl - (if @has_water and not old @has_water { 1 } else { 0 })
  }

  // She never stands on air.
  claim if @place is :wall(feet, _) { @pot.has_clay(feet) }

  // Nor would she, or any clay, if she took her last step back. That step wetted and dried nothing.
  claim if @last_step is some(step) {
    (before, after) = (step.footprint.before, step.footprint.after)
    before.has_clay(step.feet) and pot.fills_same_cells(after, @pot) and every spot: Spot {
      not before.has_clay(spot) or before.at(spot).wetness == after.at(spot).wetness
    }
  }

pub fn Studio.new() -> Studio { Studio { pot: Pot.new() } }

fn Studio.announce(edit self, notice: Notice) {
  @notice = notice
  @notice_ticks_left = 3 * ticks_per_second
}

// On the floor, it's the column where she'd climb on.
pub fn Studio.her_column(self) -> Column {
  if @place is :wall(feet, _) { feet.column } else { @wheel.nearest_column() }
}

// She presses where she pushes off, so this is the same for every step that she could take.
pub fn Studio.next_arc(self) -> Arc? {
  claim (result is none) == (@place is :floor(_))
  claim if @place is :wall(feet, _) and result is some(arc) {
    arc.center == feet and arc.length == @wheel.arc_length()
  }

  :wall(center, _) = @place else return none
  Arc { center, length: @wheel.arc_length() }
}

pub fn Studio.act(edit self, action: Action) {
  claim has_acted_once(old self, @pot, action)
  claim action is :step(_) | :take_back or has_same_wall(old @pot, @pot)
  claim has_obeyed(old self, self, action)
  claim if @shows_refusal() { was_in_vain(old self, self) }

  if @notice is some(notice) and notice.is_refusal { @notice = none }
  match action {
    :step(step) => @step(step)
    :take_back => @take_back()
    :kick => @kick()
    :brake => @brake()
    :pour => @pour()
  }
}

fn Studio.step(edit self, step: Step) {
  // Only the arc that was announced is pressed.
  claim every spot: Spot {
    ((old self).next_arc() is some(shown) and shown.covers(spot))
      or stands((old @pot).at(spot), @pot.at(spot))
  }

  // All of that arc is pressed, once, and its clay goes only to neighbors.
  claim has_acted_once(old self, @pot, :step(step))
  claim has_obeyed(old self, self, :step(step))

  // On a fast wheel, a soft round ring moves by one unit all the way around.
  claim if old @place is :wall(feet, side) and old @wheel.speed >= ring_speed {
    radius = (old @pot).at(feet).radius
    if is_soft_and_round(old @pot, feet.ring, radius) {
      every spot: Spot {
        if spot.ring == feet.ring {
          prominence(@pot.at(spot).radius, side) == max(prominence(radius, side) - 1, 0)
        }
      }
    }
  }

  // On a slow one, the soft cell under her feet sinks by two, and no other cell moves.
  claim if old @place is :wall(feet, side) and old @wheel.speed <= dent_speed {
    was = (old @pot).at(feet)
    depth = if was.wetness > 0 { 2 } else { 0 }
    prominence(@pot.at(feet).radius, side) == max(prominence(was.radius, side) - depth, 0)
      and every spot: Spot { spot == feet or stands((old @pot).at(spot), @pot.at(spot)) }
  }

  match @place {
    :floor(tile) => {
      @last_step = none
      if step is :walk(direction) { @walk_floor(tile, direction) }
    }
    :wall(feet, side) => {
      arc = @next_arc() else panic("she's on the wall")
      is_crossing = step is :walk(:up) and @pot.is_rim(feet)
      before = copy @pot

      // Crossing smears the clay along the rim, so the wall only grows when she means it to.
      @pot.press(Press { arc, side, flow: if is_crossing { :right } else { flow_of(step) } })
      @last_step = WallStep { feet, side, footprint: Frozen.of(Footprint { before, after: @pot }) }
      @wheel.bear_step()
      @place = if is_crossing {
        :wall(feet, if side is :outside { :inside } else { :outside })
      } else {
        landing(@pot, feet, side, step)
      }
    }
  }
}

fn flow_of(step: Step) -> Direction {
  match step {
    :walk(direction) => direction
    :pull => :up
    :tamp => :down
  }
}

// If the rim is ragged, or she has trodden it away, she drops to the highest clay below her.
fn landing(pot: Pot, feet: Spot, side: Side, step: Step) -> Place {
  aim = if step is :walk(direction) { feet.neighbor(direction) } else { some(feet) }
  if aim is none and side is :outside { return :floor(wheel_tile) }

  var foothold = aim else feet
  while not pot.has_clay(foothold) {
    foothold = foothold.neighbor(:down) else panic("the bottom ring always has clay")
  }

  :wall(foothold, side)
}

fn Studio.walk_floor(edit self, tile: Tile, direction: Direction) {
  proved require @place == :floor(tile)

  match direction {
    :left => {
      @place = :floor(max(tile - 1, bowl_tile))
      @fill_thimble_if_at_bowl()
    }
    :right => @place = :floor(min(tile + 1, wheel_tile))
    :up if tile == wheel_tile => {
      @place = :wall(Spot { ring: 0, column: @wheel.nearest_column() }, :outside)
    }
    :up => @announce(:far_from_pot)
    :down => {}
  }
}

fn Studio.fill_thimble_if_at_bowl(edit self) {
  if @place != :floor(bowl_tile) or @has_water { return }
  if @thimbles_in_bowl == 0 { return @announce(:bowl_empty) }
  @thimbles_in_bowl -= 1
  @has_water = true
  @announce(:thimble_filled)
}

fn Studio.take_back(edit self) {
  // Only a slump can stand in the way, since nothing else moves the wall between her steps.
  claim if old @last_step is some(last) and has_same_wall(last.footprint.after, old @pot) {
    has_same_wall(last.footprint.before, @pot) and @place == :wall(last.feet, last.side)
  }

  step = @last_step else return @announce(:no_last_step)
  if not @pot.erase(step.footprint) { return @announce(:slumped_since) }
  @place = :wall(step.feet, step.side)
  @last_step = none
}

fn Studio.kick(edit self) {
  if @place == :floor(wheel_tile) { @wheel.kick() } else { @announce(:far_from_wheel) }
}

fn Studio.brake(edit self) {
  if @place is :floor(tile) and tile != wheel_tile { return @announce(:far_from_brake) }
  @wheel.brake()
}

fn Studio.pour(edit self) {
  if not @has_water {
    return @announce(if @thimbles_in_bowl > 0 { :thimble_empty } else { :bowl_empty })
  }

  arc = @next_arc() else return @announce(:nothing_to_wet)
  @pot.pour(arc)
  @has_water = false
  @announce(:poured)
}

// A tick has two halves, so that an action can go between them. This one has the slump, and leaves
// her next arc as it is.
pub fn Studio.begin_tick(edit self) {
  claim has_begun_tick(old self, self)
  claim @next_arc() == (old self).next_arc()

  @tick_in_second = (@tick_in_second + 1) % ticks_per_second
  if @pot.tick() { @announce(:slumped) }
}

// This half may shorten her next arc, and moves no clay.
pub fn Studio.end_tick(edit self) {
  claim has_ended_tick(old self, self)

  @wheel.coast()
  if @notice_ticks_left == 0 { @notice = none } else { @notice_ticks_left -= 1 }
  if @tick_in_second == 0 { @pot.dry() }
}
