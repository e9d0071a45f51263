// The whole game's state. This module knows nothing about the screen.
import ./orders { Order, Stars }
import ./studio { Action, Studio }

type Tick { time: Duration, work_before: Studio }

pub type Phase = choosing | working | paused | judged

pub type App {
  pub readonly phase: Phase = :choosing,
  pub readonly order: Order = :cup,
  pub readonly work: Studio,
  best: Map<Order, Stars> = Map(),
  last_tick: Tick? = none,
}

pub fn App.new() -> App { App { work: Studio.new() } }

pub fn App.best_stars(self, order: Order) -> Stars { @best.get(order) else 0 }

pub fn App.move_choice(edit self, places: Int) {
  @order = Order.all[(Int(@order) + places).floor_mod(Order.all.size)]
}

pub fn App.start(edit self) {
  @phase = :working
  @work = Studio.new()
  @last_tick = none
}

pub fn App.pause(edit self) { @phase = :paused }

pub fn App.resume(edit self) { @phase = :working }

// A stray Enter mustn't throw away a pot that's half made.
pub fn App.finish_if_good(edit self) {
  if @order.stars(@work.pot) > 0 { @judge() }
}

fn App.judge(edit self) {
  @phase = :judged
  @best[@order] = max(@best_stars(@order), @order.stars(@work.pot))
}

pub fn App.show_orders(edit self) {
  if @phase is :judged and @order.stars(@work.pot) > 0 { @move_choice(1) }
  @phase = :choosing
}

pub fn App.tick(edit self, now: Duration) {
  if @work.pot.wetness() == 0 { return @judge() }
  @last_tick = Tick { time: now, work_before: @work }
  @work.tick()
}

pub fn App.act(edit self, action: Action, now: Duration) {
  // A tick that arrives together with a key is handled first, but hasn't been shown. The action
  // goes in ahead of it, or a step could press a shorter arc than the one on the screen.
  if edit @last_tick is some(tick) and tick.time == now {
    tick.work_before.act(action)
    @work = tick.work_before
    @work.tick()
  } else {
    @work.act(action)
  }
}
