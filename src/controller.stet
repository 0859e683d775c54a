// Decides who gets a green and for how long. Calls arrive between ticks, and lights change only at
// a tick.
part controller/lane
part controller/responders

import ./fairness { is_fair_change, was_green_after }
import ./lists { find_least }
import ./monitor { Mode }
import ./orders {
  is_denied, is_good_timing, takes_call, takes_emergency, takes_release, takes_split, takes_timing,
}
import ./plan { Movement, Name, Plan }
import ./rules {
  ends_on_time, tracks_traffic, has_reason_to_wait, has_rival_caller, is_outranked, is_proper_tick,
  lapses_on_time, starts_in_turn,
}
import ./safety { are_separated, keeps_time }
import ./signal { Signal, Tick, next_tick }
import ./timing { Timing, TimingRefusal }

const max_split = 3000

// What the controller is told about the road, as it was at the last tick.
pub data Feedback {
  mode: Mode = :running,
  is_in_step: Bool = true,
  are_mains_green: Bool = true,  // those of the present timing, if there is one
}

pub fn Feedback.is_halted(self) -> Bool { @mode is not :running }

pub type Controller {
  pub readonly plan: Plan,
  pub readonly now: Tick = 0,
  pub readonly lanes: List<Lane>,
  pub readonly timing: Timing? = none,
  emergency_count: Int = 0,
}
  claim @lanes.size == @plan.size()
  claim every lane in @lanes { lane.is_consistent(@now) }
  claim every lane in @lanes {
    if lane.emergency is some(request) { request.place <= @emergency_count }
  }

  // No call is owed more than one full green.
  claim every at, lane in @lanes {
    if @plan.movements[at].kind is :vehicle(_, max_green) { lane.needed_until <= @now + max_green }
  }

  // No two emergencies share a place in line, so of two rivals, one always yields.
  claim every a, first in @lanes {
    every b, second in @lanes {
      if a != b and first.emergency is some(one) and second.emergency is some(other) {
        one.place != other.place
      }
    }
  }

  // It never asks for a conflict, so it doesn't lean on the monitor.
  claim are_separated(@plan, @lanes.map(lane => lane.signal))

  claim if @timing is some(timing) { is_good_timing(@plan, timing) }

  // A main that isn't green is always waiting.
  claim every at, lane in @lanes {
    if @timing is some(timing) and timing.mains.has(at) {
      lane.is_green() or lane.waiting_since is not none
    }
  }

  claim every method { is_fair_change(old self, self) }

pub fn Controller.new(plan: Plan) -> Controller {
  Controller { plan, lanes: List.filled(plan.size(), Lane {}) }
}

// A detector has pulsed, or a button has been pressed.
pub fn Controller.call(edit self, at: Size) {
  require at < @lanes.size

  claim @lanes[at].is_green() or @lanes[at].waiting_since is not none
  claim takes_call(old self, self, at)

  edit lane = @lanes[at]
  if @plan.movements[at].kind is :vehicle(extension, _) { lane.need_until(@now + extension) }
  lane.join_line(@now)
}

// Replaces any other timing. Each main calls, with no extension.
pub fn Controller.coordinate(edit self, timing: Timing) fails TimingRefusal {
  require timing.mains.all(main => main < @lanes.size)

  claim fails == not is_good_timing(old @plan, timing)
  claim if fails { identical(self, old self) } else { takes_timing(old self, self, timing) }

  if not timing.suits(@plan) { fail :bad_timing }
  @timing = timing
  for at, edit lane in @lanes {
    if timing.mains.has(at) { lane.join_line(@now) }
  }
}

pub fn Controller.drop_timing(edit self) {
  claim takes_timing(old self, self, none)

  @timing = none
}

// Replaces any other split. 0 drops it.
pub fn Controller.set_split(edit self, at: Size, ticks: Size) fails TimingRefusal {
  require at < @lanes.size

  claim fails == (ticks > 3000)
  claim if fails { identical(self, old self) } else { takes_split(old self, self, at, ticks) }

  if ticks > max_split { fail :bad_timing }
  @lanes[at].split = if ticks == 0 { none } else { ticks }
}

fn Controller.is_main(self, at: Size) -> Bool { @timing is some(timing) and timing.mains.has(at) }

// While it's halted, it ends every green and starts none, but still remembers calls. It keeps
// a timing's bands only while it's in step.
pub fn Controller.tick(edit self, feedback: Feedback = Feedback {}) {
  claim is_proper_tick(old self, self, feedback)

  // The intersection never locks up: it isn't all red while someone waits.
  claim if not feedback.is_halted() and every lane in @lanes { lane.signal.light is :red } {
    every lane in @lanes { lane.waiting_since is none and lane.emergency is none }
  }

  @expire_emergencies(feedback)
  @run_timers(feedback)
  prove every at in 0..@lanes.size { ends_on_time(old self, self, at, feedback) }
  if not feedback.is_halted() { @start_greens(feedback) }

  prove every at in 0..@lanes.size { ends_on_time(old self, self, at, feedback) }
  prove every at in 0..@lanes.size { starts_in_turn(old self, self, at, feedback) }
  prove every at in 0..@lanes.size { tracks_traffic(old self, self, at, feedback) }
}

fn Controller.run_timers(edit self, feedback: Feedback) {
  claim every at in 0..@lanes.size { ends_on_time(old self, self, at, feedback) }
  claim every at in 0..@lanes.size { tracks_traffic(old self, self, at, feedback) }

  now = next_tick(@now)
  @lanes = List.filled_by(@lanes.size, at => @lane_at_tick(at, now, feedback))
  @now = now
}

// Returns a lane as it will be at the tick `now`, before any green starts.
fn Controller.lane_at_tick(self, at: Size, now: Tick, feedback: Feedback) -> Lane {
  require at < @lanes.size

  var lane = @lanes[at]
  movement = @plan.movements[at]
  age = now - lane.signal.since
  match lane.signal.light {
    :green if feedback.is_halted() => lane.end_green(:flash, now)
    :green => if @reason_to_end(at, now, feedback) is some(reason) { lane.end_green(reason, now) }
    :yellow => if age >= movement.yellow { lane.signal = Signal { light: :clearance, since: now } }
    :clearance => if age >= movement.clearance { lane.signal = Signal { light: :red, since: now } }
    :red | :flashing_red => {}
  }

  if @is_main(at) { lane.join_line(now) }
  lane
}

// A vehicle's green rests until a rival wants the road. Its maximum is timed from that rival's
// call, and so is its split. In step, a main's goes on to the end of a band instead, and its
// rival's ends in time for one.
fn Controller.reason_to_end(self, at: Size, now: Tick, feedback: Feedback) -> EndReason? {
  require at < @lanes.size

  lane = @lanes[at]
  movement = @plan.movements[at]
  age = now - lane.signal.since
  if @must_yield(at) { return :emergency }
  if lane.emergency is not none or age < movement.min_green { return none }
  :vehicle(_, max_green) = movement.kind else return :walk_done
  if not @has_rival_waiting(at, since: now) { return none }
  if feedback.is_in_step and @timing is some(timing) and timing.mains.has(at) {
    // One that outlasted the band doesn't stay on alone, or the other mains would miss the next.
    past_band = timing.phase(now) - timing.band
    is_left_behind =
      past_band > 0 and not feedback.are_mains_green and @has_kept_waiting(at, now, past_band + 1)

    // If the timing keeps changing, its band may never end.
    is_due = past_band == 0 or is_left_behind or @has_kept_waiting(at, now, 2 * timing.cycle)
    return if is_due { :force_off } else { none }
  }

  if now > lane.needed_until { return :gap_out }
  if @has_kept_waiting(at, now, max_green) { return :max_out }
  if @has_used_split(at, now) { return :force_off }
  if feedback.is_in_step and @must_clear_for_band(at, now) { return :force_off }
  none
}

// Whether one more tick of green would run its clearance past its split.
fn Controller.has_used_split(self, at: Size, now: Tick) -> Bool {
  require at < @lanes.size

  movement = @plan.movements[at]
  @lanes[at].split is some(split)
    and @has_kept_waiting(at, now, max(split - movement.yellow - movement.clearance, 0))
}

// Whether one more tick of green would run its clearance into a rival main's band.
fn Controller.must_clear_for_band(self, at: Size, now: Tick) -> Bool {
  require at < @lanes.size

  movement = @plan.movements[at]
  @timing is some(timing)
    and timing.time_left(now) <= movement.yellow + movement.clearance
    and @any_rival(at, rival => @is_main(rival))
}

// Whether a rival has waited through that many ticks of this green.
fn Controller.has_kept_waiting(self, at: Size, now: Tick, ticks: Size) -> Bool {
  require at < @lanes.size

  now - @lanes[at].signal.since >= ticks and @has_rival_waiting(at, since: now - ticks)
}

fn Controller.start_greens(edit self, feedback: Feedback) {
  claim only_starts(old self, self) and is_fair_change(old self, self)
  claim every at in 0..@lanes.size { starts_in_turn(old self, self, at, feedback) }
  claim every at in 0..@lanes.size { has_reason_to_wait(self, at, feedback) }
  claim if every lane in @lanes { lane.signal.light is :red } {
    every lane in @lanes { lane.waiting_since is none and lane.emergency is none }
  }

  while @next_to_start(feedback) is some(at) {
    invariant only_starts(old self, self) and is_fair_change(old self, self)
    invariant every other in 0..@lanes.size { starts_in_turn(old self, self, other, feedback) }

    @lanes[at].start_green(@plan.movements[at], @now)
  }

  proof if every lane in @lanes { lane.signal.light is :red } { nobody_is_stuck(self, feedback) }
}

// Nothing has changed, except that some red lanes have turned green.
spec fn only_starts(before: Controller, after: Controller) -> Bool {
  identical(after.plan, before.plan)
    and after.timing == before.timing
    and after.now == before.now
    and every at, was in before.lanes {
      lane = after.lanes[at]
      lane == was
        or (was.signal.light is :red
          and lane.signal == Signal { light: :green, since: after.now }
          and lane.waiting_since is none
          and lane.needed_until
            == if was.waiting_since is none {
              was.needed_until
            } else {
              max(was.needed_until, after.now + after.plan.movements[at].min_green - 1)
            }
          and lane.last_end == was.last_end
          and lane.emergency == was.emergency
          and lane.bars == was.bars
          and lane.split == was.split)
    }
}

fn Controller.next_to_start(self, feedback: Feedback) -> Size? {
  claim if result is some(at) { at < @lanes.size }

  claim if result is none {
    every at in 0..@lanes.size {
      @may_start(at, feedback) returns _ and not @may_start(at, feedback)
    }
  }

  for at in 0..@lanes.size {
    invariant every done in 0..at {
      @may_start(done, feedback) returns _ and not @may_start(done, feedback)
    }

    if @may_start(at, feedback) { return at }
  }

  none
}

fn Controller.may_start(self, at: Size, feedback: Feedback) -> Bool {
  require at < @lanes.size

  claim result or has_reason_to_wait(self, at, feedback)

  if not @is_road_clear(at) or @must_yield(at) { return false }
  if @lanes[at].emergency is not none { return true }
  since = @lanes[at].waiting_since else return false
  not @owes_turn(at) and not @would_cut_in(at, since, feedback)
}

// Whether a rival has waited through some of this movement's last green, and is still waiting.
fn Controller.owes_turn(self, at: Size) -> Bool {
  require at < @lanes.size

  @lanes[at].last_end is some(end) and @has_rival_waiting(at, since: end.tick - 1)
}

// A movement may pass a rival that called earlier, but only while some green holds that rival up
// anyway. That's how southbound joins northbound's green while the side street waits. Calls in
// the same tick go by the plan's order. In step, it passes a main only if its turn can be over
// before the band.
fn Controller.would_cut_in(self, at: Size, since: Tick, feedback: Feedback) -> Bool {
  require at < @lanes.size

  is_too_late = feedback.is_in_step
    and @timing is some(timing)
    and timing.time_left(@now) < @plan.movements[at].shortest_turn()
  @any_rival(at, rival => {
    @lanes[rival].has_waited(if rival < at { since } else { since - 1 })
      and (not @faces_green(rival) or (is_too_late and @is_main(rival)))
  })
}

fn Controller.faces_green(self, at: Size) -> Bool {
  require at < @lanes.size

  @any_rival(at, rival => @lanes[rival].signal.light is :green)
}

fn Controller.is_road_clear(self, at: Size) -> Bool {
  require at < @lanes.size

  @lanes[at].signal.light is :red
    and not @any_rival(at, rival => @lanes[rival].signal.light is not :red)
}

fn Controller.has_rival_waiting(self, at: Size, since: Int) -> Bool {
  require at < @lanes.size

  claim result == has_rival_caller(self, at, since)

  @any_rival(at, rival => @lanes[rival].has_waited(since))
}

fn Controller.any_rival(self, at: Size, matches: fn(Size) -> Bool) -> Bool {
  require at < @lanes.size

  claim result == any other in 0..@lanes.size { @plan.are_rivals(at, other) and matches(other) }

  for other in 0..@lanes.size {
    if @plan.are_rivals(at, other) and matches(other) { return true }
  }

  false
}

// On an empty road, the earliest emergency may start, or if there's none, the earliest call. So if
// nobody may, nobody has asked.
proof fn nobody_is_stuck(controller: Controller, feedback: Feedback) {
  require every lane in controller.lanes { lane.signal.light is :red }
  require every at in 0..controller.lanes.size {
    controller.may_start(at, feedback) returns _ and not controller.may_start(at, feedback)
  }

  claim every lane in controller.lanes { lane.waiting_since is none and lane.emergency is none }

  lanes = controller.lanes
  if find_least(lanes.map(lane => lane.emergency?.place)) is some(first) {
    prove controller.may_start(first, feedback) returns _
      and not controller.may_start(first, feedback)
  }

  if find_least(lanes.map(lane => lane.waiting_since)) is some(first) {
    prove controller.may_start(first, feedback) returns _
      and not controller.may_start(first, feedback)
  }
}
