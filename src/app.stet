// The whole game's state. This module knows nothing about the screen.
import ./orders { Order, Stars }
import ./studio { Action, Studio }

// `midway` is the work as it was between the tick's two halves.
type Tick { time: Duration, midway: Studio }

pub type Phase = choosing | working | paused | judged

pub type App {
  pub readonly phase: Phase = :choosing,
  pub readonly order: Order = :cup,
  pub readonly work: Studio,
  best: Map<Order, Stars> = Map(),
  last_tick: Tick? = none,
}

pub fn App.new() -> App { App { work: Studio.new() } }

pub fn App.best_stars(self, order: Order) -> Stars { @best.get(order) else 0 }

pub fn App.move_choice(edit self, places: Int) {
  @order = Order.all[(Int(@order) + places).floor_mod(Order.all.size)]
}

pub fn App.start(edit self) {
  @phase = :working
  @work = Studio.new()
  @last_tick = none
}

pub fn App.pause(edit self) { @phase = :paused }

pub fn App.resume(edit self) { @phase = :working }

// A stray Enter mustn't throw away a pot that's half made.
pub fn App.finish_if_good(edit self) {
  if @order.stars(@work.pot) > 0 { @judge() }
}

fn App.judge(edit self) {
  @phase = :judged
  @best[@order] = max(@best_stars(@order), @order.stars(@work.pot))
}

pub fn App.show_orders(edit self) {
  if @phase is :judged and @order.stars(@work.pot) > 0 { @move_choice(1) }
  @phase = :choosing
}

pub fn App.tick(edit self, now: Duration) {
  if @work.pot.wetness() == 0 { return @judge() }
  @work.begin_tick()
  @last_tick = Tick { time: now, midway: @work }
  @work.end_tick()
}

pub fn App.act(edit self, action: Action, now: Duration) {
  // A tick that arrives together with a key is handled first, but hasn't been shown. The action
  // goes in before the wheel slows, or a step could press a shorter arc than the one on the screen.
  // It goes in after the slump, or a wall could fall from a strain that was never on the screen.
  if edit @last_tick is some(tick) and tick.time == now {
    tick.midway.act(action)
    @work = tick.midway
    @work.end_tick()
  } else {
    @work.act(action)
  }
}
