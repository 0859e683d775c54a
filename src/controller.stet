// Decides who gets a green and for how long. Calls arrive between ticks, and lights change only at
// a tick.
part controller/lane
part controller/responders
part controller/taking_orders
part controller/ending_greens

import ./fairness { is_fair_change, was_green_after }
import ./lists { find_least }
import ./monitor { Mode }
import ./orders {
  is_denied, is_good_timing, takes_call, takes_emergency, takes_release, takes_split, takes_timing,
}
import ./plan { Movement, Name, Plan }
import ./rules {
  ends_on_time, tracks_traffic, has_reason_to_wait, has_rival_caller, is_outranked, is_proper_tick,
  lapses_on_time, starts_in_turn,
}
import ./safety { are_separated, keeps_time }
import ./signal { Signal, Tick, next_tick }
import ./timing { Timing, TimingRefusal }

// What the controller is told about the road, as it was at the last tick.
pub data Feedback {
  mode: Mode = :running,
  is_in_step: Bool = true,
  are_mains_green: Bool = true,  // those of the present timing, if there is one
}

pub fn Feedback.is_halted(self) -> Bool { @mode is not :running }

pub type Controller {
  pub readonly plan: Plan,
  pub readonly now: Tick = 0,
  pub readonly lanes: List<Lane>,
  pub readonly timing: Timing? = none,
  emergency_count: Int = 0,
}
  claim @lanes.size == @plan.size()
  claim every lane in @lanes { lane.is_consistent(@now) }
  claim every lane in @lanes {
    if lane.emergency is some(request) { request.place <= @emergency_count }
  }

  // No call is owed more than one full green.
  claim every at, lane in @lanes {
    if @plan.movements[at].kind is :vehicle(_, max_green) { lane.needed_until <= @now + max_green }
  }

  // No two emergencies share a place in line, so of two rivals, one always yields.
  claim every a, first in @lanes {
    every b, second in @lanes {
      if a != b and first.emergency is some(one) and second.emergency is some(other) {
        one.place != other.place
      }
    }
  }

  // It never asks for a conflict, so it doesn't lean on the monitor.
  claim are_separated(@plan, @lanes.map(lane => lane.signal))

  claim if @timing is some(timing) { is_good_timing(@plan, timing) }

  // A main that isn't green is always waiting.
  claim every at, lane in @lanes {
    if @timing is some(timing) and timing.mains.has(at) {
      lane.is_green() or lane.waiting_since is not none
    }
  }

  claim every method { is_fair_change(old self, self) }

pub fn Controller.new(plan: Plan) -> Controller {
  Controller { plan, lanes: List.filled(plan.size(), Lane {}) }
}

fn Controller.is_main(self, at: Size) -> Bool { @timing is some(timing) and timing.mains.has(at) }

// While it's halted, it ends every green and starts none, but still remembers calls. It keeps
// a timing's bands only while it's in step.
pub fn Controller.tick(edit self, feedback: Feedback = Feedback {}) {
  claim is_proper_tick(old self, self, feedback)

  // The intersection never locks up: it isn't all red while someone waits.
  claim if not feedback.is_halted() and every lane in @lanes { lane.signal.light is :red } {
    every lane in @lanes { lane.waiting_since is none and lane.emergency is none }
  }

  @expire_emergencies(feedback)
  @run_timers(feedback)
  prove every at in 0..@lanes.size { ends_on_time(old self, self, at, feedback) }
  if not feedback.is_halted() { @start_greens(feedback) }

  prove every at in 0..@lanes.size { ends_on_time(old self, self, at, feedback) }
  prove every at in 0..@lanes.size { starts_in_turn(old self, self, at, feedback) }
  prove every at in 0..@lanes.size { tracks_traffic(old self, self, at, feedback) }
}

fn Controller.start_greens(edit self, feedback: Feedback) {
  claim only_starts(old self, self) and is_fair_change(old self, self)
  claim every at in 0..@lanes.size { starts_in_turn(old self, self, at, feedback) }
  claim every at in 0..@lanes.size { has_reason_to_wait(self, at, feedback) }
  claim if every lane in @lanes { lane.signal.light is :red } {
    every lane in @lanes { lane.waiting_since is none and lane.emergency is none }
  }

  while @next_to_start(feedback) is some(at) {
    invariant only_starts(old self, self) and is_fair_change(old self, self)
    invariant every other in 0..@lanes.size { starts_in_turn(old self, self, other, feedback) }

    @lanes[at].start_green(@plan.movements[at], @now)
  }

  proof if every lane in @lanes { lane.signal.light is :red } { nobody_is_stuck(self, feedback) }
}

// Nothing has changed, except that some red lanes have turned green.
spec fn only_starts(before: Controller, after: Controller) -> Bool {
  identical(after.plan, before.plan)
    and after.timing == before.timing
    and after.now == before.now
    and every at, was in before.lanes {
      lane = after.lanes[at]
      lane == was
        or (was.signal.light is :red
          and lane.signal == Signal { light: :green, since: after.now }
          and lane.waiting_since is none
          and lane.needed_until
            == if was.waiting_since is none {
              was.needed_until
            } else {
              max(was.needed_until, after.now + after.plan.movements[at].min_green - 1)
            }
          and lane.last_end == was.last_end
          and lane.emergency == was.emergency
          and lane.bars == was.bars
          and lane.split == was.split)
    }
}

fn Controller.next_to_start(self, feedback: Feedback) -> Size? {
  claim if result is some(at) { at < @lanes.size }

  claim if result is none {
    every at in 0..@lanes.size {
      @may_start(at, feedback) returns _ and not @may_start(at, feedback)
    }
  }

  for at in 0..@lanes.size {
    invariant every done in 0..at {
      @may_start(done, feedback) returns _ and not @may_start(done, feedback)
    }

    if @may_start(at, feedback) { return at }
  }

  none
}

fn Controller.may_start(self, at: Size, feedback: Feedback) -> Bool {
  require at < @lanes.size

  claim result or has_reason_to_wait(self, at, feedback)

  if not @is_road_clear(at) or @must_yield(at) { return false }
  if @lanes[at].emergency is not none { return true }
  since = @lanes[at].waiting_since else return false
  not @owes_turn(at) and not @would_cut_in(at, since, feedback)
}

// Whether a rival has waited through some of this movement's last green, and is still waiting.
fn Controller.owes_turn(self, at: Size) -> Bool {
  require at < @lanes.size

  @lanes[at].last_end is some(end) and @has_rival_waiting(at, since: end.tick - 1)
}

// A movement may pass a rival that called earlier, but only while some green holds that rival up
// anyway. That's how southbound joins northbound's green while the side street waits. Calls in
// the same tick go by the plan's order. In step, it passes a main only if its turn can be over
// before the band.
fn Controller.would_cut_in(self, at: Size, since: Tick, feedback: Feedback) -> Bool {
  require at < @lanes.size

  is_too_late = feedback.is_in_step
    and @timing is some(timing)
    and timing.time_left(@now) < @plan.movements[at].shortest_turn()
  @any_rival(at, rival => {
    @lanes[rival].has_waited(if rival < at { since } else { since - 1 })
      and (not @faces_green(rival) or (is_too_late and @is_main(rival)))
  })
}

fn Controller.faces_green(self, at: Size) -> Bool {
  require at < @lanes.size

  @any_rival(at, rival => @lanes[rival].signal.light is :green)
}

fn Controller.is_road_clear(self, at: Size) -> Bool {
  require at < @lanes.size

  @lanes[at].signal.light is :red
    and not @any_rival(at, rival => @lanes[rival].signal.light is not :red)
}

fn Controller.has_rival_waiting(self, at: Size, since: Int) -> Bool {
  require at < @lanes.size

  claim result == has_rival_caller(self, at, since)

  @any_rival(at, rival => @lanes[rival].has_waited(since))
}

fn Controller.any_rival(self, at: Size, matches: fn(Size) -> Bool) -> Bool {
  require at < @lanes.size

  claim result == any other in 0..@lanes.size { @plan.are_rivals(at, other) and matches(other) }

  for other in 0..@lanes.size {
    if @plan.are_rivals(at, other) and matches(other) { return true }
  }

  false
}

// On an empty road, the earliest emergency may start, or if there's none, the earliest call. So if
// nobody may, nobody has asked.
proof fn nobody_is_stuck(controller: Controller, feedback: Feedback) {
  require every lane in controller.lanes { lane.signal.light is :red }
  require every at in 0..controller.lanes.size {
    controller.may_start(at, feedback) returns _ and not controller.may_start(at, feedback)
  }

  claim every lane in controller.lanes { lane.waiting_since is none and lane.emergency is none }

  lanes = controller.lanes
  if find_least(lanes.map(lane => lane.emergency?.place)) is some(first) {
    prove controller.may_start(first, feedback) returns _
      and not controller.may_start(first, feedback)
  }

  if find_least(lanes.map(lane => lane.waiting_since)) is some(first) {
    prove controller.may_start(first, feedback) returns _
      and not controller.may_start(first, feedback)
  }
}
