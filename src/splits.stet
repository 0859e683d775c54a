// The proofs that a split limits a rival's wait, and cuts no green short for nobody. No code runs
// these.
import ./controller { Controller }
import ./rules { has_rival_caller, is_main, is_running_tick }
import ./runs { is_step_while, stop_left }

// An order, or a tick that isn't halted and in which this movement isn't a main in step.
spec fn is_step_under_split(before: Controller, after: Controller, at: Int) -> Bool {
  is_step_while(before, after, is_in_step: false)
    or (is_step_while(before, after, is_in_step: true) and not is_main(before, at))
}

// It's still in the turn that it was in at `start`, and has no emergency of its own. Neither its
// split nor its shortest turn is more than that many ticks.
spec fn is_in_turn(state: Controller, at: Int, start: Int, ticks: Int) -> Bool {
  lane = state.lanes[at]
  movement = state.plan.movements[at]
  lane.signal.light is not :red
    and (if lane.is_green() { lane.signal.since <= start })
    and lane.emergency is none
    and lane.split is some(split)
    and max(split, movement.min_green + movement.yellow + movement.clearance) <= ticks
}

// Take any run within one turn of a movement with a split, throughout which a rival waits. It has
// at most `ticks` ticks, counting its first, however much traffic comes and however often the split
// changes.
pub proof fn turn_fits_its_split(run: [Controller], at: Size, rival: Size, ticks: Int) {
  require run.size > 0 and every state in run { at < state.lanes.size and rival < state.lanes.size }
  require every step in 1..run.size { is_step_under_split(run[step - 1], run[step], at) }
  require run[0].plan.are_rivals(at, rival)
  require every state in run {
    is_in_turn(state, at, run[0].now, ticks) and state.lanes[rival].waiting_since is not none
  }

  spec last = run[run.size - 1]
  claim last.now - run[0].now + 1 <= ticks

  // These three carry the induction.
  claim identical(last.plan, run[0].plan) and last.now >= run[0].now
  claim last.lanes[rival].waiting_since == run[0].lanes[rival].waiting_since
  claim last.now - run[0].now + 1 + stop_left(last, at) <= ticks

  if run.size > 1 {
    turn_fits_its_split(run[..run.size - 1], at, rival, ticks)
    step_uses_split(run[run.size - 2], last, at, run[0].now, ticks)
  }
}

proof fn step_uses_split(before: Controller, after: Controller, at: Size, start: Int, ticks: Int) {
  require at < before.lanes.size and is_step_under_split(before, after, at)
  require is_in_turn(before, at, start, ticks) and is_in_turn(after, at, start, ticks)
  require start <= before.now and has_rival_caller(before, at, start)
  require before.now - start + 1 + stop_left(before, at) <= ticks

  claim after.now - start + 1 + stop_left(after, at) <= ticks
}

// Whatever its split, a vehicle green goes on while no rival is waiting or has an emergency
// request.
pub proof fn green_rests_with_no_rival(
  before: Controller,
  after: Controller,
  at: Size,
  is_in_step: Bool,
) {
  require is_running_tick(before, after, is_in_step) and at < before.lanes.size
  require before.lanes[at].is_green() and before.plan.movements[at].kind is :vehicle(_, _)
  require every rival, lane in before.lanes {
    if before.plan.are_rivals(at, rival) { lane.waiting_since is none and lane.emergency is none }
  }

  claim after.lanes[at].is_green()
}
