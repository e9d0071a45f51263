// The whole game's state. This module knows nothing about the screen.
import ./orders { Order }
import ./studio { Action, Studio }

type Tick { time: Duration, work_before: Studio }

pub type App {
  pub readonly order: Order = :cup,
  pub readonly work: Studio,
  last_tick: Tick? = none,
}

pub fn App.new() -> App { App { work: Studio.new() } }

pub fn App.tick(edit self, now: Duration) {
  @last_tick = Tick { time: now, work_before: @work }
  @work.tick()
}

pub fn App.act(edit self, action: Action, now: Duration) {
  // A tick that arrives together with a key is handled first, but hasn't been shown. The action
  // goes in ahead of it, or a step could press a shorter arc than the one on the screen.
  if edit @last_tick is some(tick) and tick.time == now {
    tick.work_before.act(action)
    @work = tick.work_before
    @work.tick()
  } else {
    @work.act(action)
  }
}
