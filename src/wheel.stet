// The kick wheel, whose speed decides how much clay one step presses.
import ./grid { ArcLength, Column, columns }

// Angles are in these units, and a speed is the angle that's turned in one tick.
pub const angle_per_column = 2000
const full_turn = columns * angle_per_column

pub const max_speed = 1000
pub const ring_speed = 400
pub const dent_speed = 160

const speed_per_kick = 250
const drag_per_tick = 1
const drag_per_step = 4

type Speed = Int where 0 <= it <= max_speed
type Angle = Int where 0 <= it < full_turn

// The potter has only just left, so it starts with a few seconds of whole rings left in it.
pub data Wheel { speed: Speed = 600, angle: Angle = 0 }

pub fn Wheel.coast(edit self) {
  @angle = (@angle + @speed) % full_turn
  @speed = max(@speed - drag_per_tick, 0)
}

pub fn Wheel.bear_step(edit self) { @speed = max(@speed - drag_per_step, 0) }

pub fn Wheel.kick(edit self) { @speed = min(@speed + speed_per_kick, max_speed) }

pub fn Wheel.brake(edit self) { @speed /= 2 }

// The column that's passing the place where she climbs on.
pub fn Wheel.nearest_column(self) -> Column { grid.around(columns / 2 - @angle / angle_per_column) }

pub fn Wheel.arc_length(self) -> ArcLength {
  claim (result == columns) == (@speed >= ring_speed)
  claim if @speed <= dent_speed { result == 1 }

  above_dent = @speed.clamp(dent_speed, ring_speed) - dent_speed
  1 + above_dent * (columns - 1) / (ring_speed - dent_speed)
}

test "the wheel coasts from rings through arcs to dents, and stops" {
  var wheel = Wheel {}, lengths = List<Int>()
  for _ in 0..1000 {
    wheel.coast()
    lengths.push(wheel.arc_length())
  }

  lengths.dedup()
  expect lengths == List.filled_by(columns, i => columns - i)

  stopped = wheel
  wheel.coast()
  expect wheel == stopped
}
