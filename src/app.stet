// The whole game's state. This module knows nothing about the screen.
import ./grid { Spot }
import ./orders { Order, Stars }
import ./pot { has_same_wall, stands }
import ./studio { Action, Studio, ticks_per_second, wheel_tile }

// `midway` is the work as it was between the tick's two halves.
type Tick { time: Duration, midway: Studio }

// The ways to leave a pot that's under way, which all lose it.
pub type Exit = start_again | show_orders | quit

pub type Phase = choosing | working | paused | asking(Exit) | judged

pub type App {
  pub readonly phase: Phase = :choosing,
  pub readonly order: Order = :cup,
  pub readonly work: Studio,
  best: Map<Order, Stars> = Map(),
  last_tick: Tick? = none,
}
  // Going back to the middle of the last tick never loses an action, or brings back an old pot.
  claim if @last_tick is some(tick) { studio.has_ended_tick(tick.midway, @work) }

  // A pause, a question, the menus and the verdict leave her work as it is.
  claim every method except [start, tick, act] { @work == old @work }

  // Only the menus change the order.
  claim every method except [move_choice, show_orders] { @order == old @order }

pub fn App.new() -> App { App { work: Studio.new() } }

pub fn App.best_stars(self, order: Order) -> Stars { @best.get(order) else 0 }

pub fn App.is_pot_under_way(self) -> Bool { @phase is :working | :paused | :asking(_) }

pub fn App.move_choice(edit self, places: Int) {
  @order = Order.all[(Int(@order) + places).floor_mod(Order.all.size)]
}

pub fn App.start(edit self) {
  claim every now: Duration { @work_for_key(now) == Studio.new() }

  @phase = :working
  @work = Studio.new()
  @last_tick = none
}

pub fn App.pause(edit self) { @phase = :paused }

pub fn App.resume(edit self) { @phase = :working }

pub fn App.ask(edit self, exit: Exit) { @phase = :asking(exit) }

// A stray Enter mustn't throw away a pot that's half made.
pub fn App.finish_if_good(edit self) {
  if @order.stars(@work.pot) > 0 { @judge() }
}

fn App.judge(edit self) {
  @phase = :judged
  @best[@order] = max(@best_stars(@order), @order.stars(@work.pot))
}

pub fn App.show_orders(edit self) {
  if @phase is :judged and @order.stars(@work.pot) > 0 { @move_choice(1) }
  @phase = :choosing
}

// The work that a key acts on, if it arrives at this time.
spec fn App.work_for_key(self, now: Duration) -> Studio {
  if @last_tick is some(tick) and tick.time == now { tick.midway } else { @work }
}

pub fn App.tick(edit self, now: Duration) {
  claim never panics

  // A key that arrives with this tick finds the arc that she had before it.
  claim if (old @work).pot.wetness() > 0 {
    studio.has_begun_tick(old @work, @work_for_key(now))
      and studio.has_ended_tick(@work_for_key(now), @work)
      and @work_for_key(now).next_arc() == (old @work).next_arc()
  } else {
    @phase is :judged and @work == old @work
  }

  // Time doesn't run out while any of the clay is soft.
  claim every spot: Spot {
    if (old @work).pot.at(spot).is_soft() { @phase == old @phase }
  }

  // A cell moves or loses clay just if it's over the limit, and has been for a second.
  claim every spot: Spot {
    was = (old @work).pot
    (was.is_overloaded(spot) and was.ticks_over(spot) == ticks_per_second)
      != stands(was.at(spot), @work.pot.at(spot))
  }

  if @work.pot.wetness() == 0 { return @judge() }
  @work.begin_tick()
  @last_tick = Tick { time: now, midway: @work }
  @work.end_tick()
}

pub fn App.act(edit self, action: Action, now: Duration) {
  claim never panics
  claim @phase == old @phase

  // The action is taken once, and the wall ends up as that alone leaves it, even during a tick.
  claim studio.has_acted_once((old self).work_for_key(now), @work_for_key(now).pot, action)
  claim studio.has_obeyed((old self).work_for_key(now), @work_for_key(now), action)
  claim has_same_wall(@work_for_key(now).pot, @work.pot)

  // So no key slumps a wall. Unless she takes a step back, just a step moves it, under the arc.
  claim pot.has_same_counts((old @work).pot, @work.pot)
  claim action is :step(_) | :take_back or has_same_wall((old @work).pot, @work.pot)
  claim action is :take_back or every spot: Spot {
    ((old self).work_for_key(now).next_arc() is some(shown) and shown.covers(spot))
      or stands((old @work).pot.at(spot), @work.pot.at(spot))
  }

  // An action that works is never shown as refused.
  claim if @work.shows_refusal() {
    studio.was_in_vain((old self).work_for_key(now), @work_for_key(now))
  }

  // Going back into a tick gains her no speed or water that she couldn't have had anyway.
  claim @work.wheel.speed <= (old @work).wheel.speed
    or (action is :kick and (old @work).place == :floor(wheel_tile))
  claim (old @work).has_water or not @work.has_water or @work.place == :floor(studio.bowl_tile)

  // Nor does taking a step back gain her any, or make any clay that's on the wall wetter.
  claim if action is :take_back {
    was = old @work
    @work.wheel.speed == was.wheel.speed
      and @work.has_water == was.has_water
      and @work.thimbles_in_bowl == was.thimbles_in_bowl
      and every spot: Spot {
        if was.pot.has_clay(spot) and @work.pot.has_clay(spot) {
          @work.pot.at(spot).wetness == was.pot.at(spot).wetness
        }
      }
  }

  // A tick that arrives together with a key is handled first, but hasn't been shown. The action
  // goes in before the wheel slows, or a step could press a shorter arc than the one on the screen.
  // It goes in after the slump, or a wall could fall from a strain that was never on the screen.
  if edit @last_tick is some(tick) and tick.time == now {
    tick.midway.act(action)
    @work = tick.midway
    @work.end_tick()
  } else {
    @last_tick = none
    @work.act(action)
  }
}
