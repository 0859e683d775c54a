// Decides who gets a green and for how long. Calls arrive between ticks, and lights change only at
// a tick.
part controller/lane
part controller/responders
part controller/taking_orders
part controller/ending_greens
part controller/starting_greens
part controller/lemmas

import ./fairness { is_fair_change, was_green_after }
import ./lists { find_least }
import ./monitor { Mode }
import ./orders {
  is_denied, is_good_timing, takes_call, takes_emergency, takes_release, takes_split, takes_timing,
}
import ./plan { Movement, Name, Plan }
import ./rules {
  ends_on_time, tracks_traffic, has_reason_to_wait, has_rival_caller, is_outranked, is_proper_tick,
  lapses_on_time, starts_in_turn,
}
import ./safety { are_separated }
import ./signal { Signal, Tick, next_tick }
import ./timing { Timing, TimingRefusal }

// What the controller is told about the road, as it was at the last tick.
pub data Feedback {
  mode: Mode = :running,
  is_in_step: Bool = true,
  are_mains_green: Bool = true,  // those of the present timing, if there is one
}

pub fn Feedback.is_halted(self) -> Bool { @mode is not :running }

pub type Controller {
  pub readonly plan: Plan,
  pub readonly now: Tick = 0,
  pub readonly lanes: List<Lane>,
  pub readonly timing: Timing? = none,
  emergency_count: Int = 0,
}
  claim @lanes.size == @plan.size()
  claim every lane in @lanes { lane.is_consistent(@now) }
  claim every lane in @lanes {
    if lane.emergency is some(request) { request.place <= @emergency_count }
  }

  // No call is owed more than one full green.
  claim every at, lane in @lanes {
    if @plan.movements[at].kind is :vehicle(_, max_green) { lane.needed_until <= @now + max_green }
  }

  // No two emergencies share a place in line, so of two rivals, one always yields.
  claim every a, first in @lanes {
    every b, second in @lanes {
      if a != b and first.emergency is some(one) and second.emergency is some(other) {
        one.place != other.place
      }
    }
  }

  // It never asks for a conflict, so it doesn't lean on the monitor.
  claim are_separated(@plan, @lanes.map(lane => lane.signal))

  claim if @timing is some(timing) { is_good_timing(@plan, timing) }

  // A main that isn't green is always waiting.
  claim every at, lane in @lanes {
    if @timing is some(timing) and timing.mains.has(at) {
      lane.is_green() or lane.waiting_since is not none
    }
  }

  claim every method { is_fair_change(old self, self) }

pub fn Controller.new(plan: Plan) -> Controller {
  Controller { plan, lanes: List.filled(plan.size(), Lane {}) }
}

// While it's halted, it ends every green and starts none, but still remembers calls. It keeps
// a timing's bands only while it's in step.
pub fn Controller.tick(edit self, feedback: Feedback = Feedback {}) {
  claim is_proper_tick(old self, self, feedback)

  // The intersection never locks up: it isn't all red while someone waits.
  claim if not feedback.is_halted() and every lane in @lanes { lane.signal.light is :red } {
    every lane in @lanes { lane.waiting_since is none and lane.emergency is none }
  }

  @expire_emergencies(feedback)
  @run_timers(feedback)
  prove every at in 0..@lanes.size { ends_on_time(old self, self, at, feedback) }
  if not feedback.is_halted() { @start_greens(feedback) }

  prove every at in 0..@lanes.size { starts_in_turn(old self, self, at, feedback) }
  prove every at in 0..@lanes.size { tracks_traffic(old self, self, at, feedback) }
}

fn Controller.is_main(self, at: Size) -> Bool { @timing is some(timing) and timing.mains.has(at) }

fn Controller.has_rival_waiting(self, at: Size, since: Int) -> Bool {
  require at < @lanes.size

  claim result == has_rival_caller(self, at, since)

  @any_rival(at, rival => @lanes[rival].has_waited(since))
}

fn Controller.any_rival(self, at: Size, matches: fn(Size) -> Bool) -> Bool {
  require at < @lanes.size

  claim result == any other in 0..@lanes.size { @plan.are_rivals(at, other) and matches(other) }

  for other in 0..@lanes.size {
    if @plan.are_rivals(at, other) and matches(other) { return true }
  }

  false
}
