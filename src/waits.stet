// The proofs that nobody waits for long, however much traffic keeps coming. No code runs these.
// They take the rules for one tick or one order to a run of any length.
import ./controller { Controller }
import ./fairness { is_fair_change }
import ./orders { takes_call, takes_emergency, takes_release }
import ./plan { Plan }
import ./rules { is_outranked, is_proper_tick }

// Each state comes from the one before by an order, or by a tick that isn't halted.
spec fn is_run(run: [Controller]) -> Bool {
  run.size > 0 and every step in 1..run.size { is_step(run[step - 1], run[step]) }
}

spec fn is_step(before: Controller, after: Controller) -> Bool {
  is_fair_change(before, after)
    and (is_proper_tick(before, after, is_halted: false) or is_order(before, after))
}

spec fn is_order(before: Controller, after: Controller) -> Bool {
  any at in 0..before.lanes.size {
    takes_call(before, after, at)
      or takes_emergency(before, after, at)
      or takes_release(before, after, at)
  }
}

// No movement's yellow and clearance together take more than that many ticks.
spec fn stops_within(plan: Plan, ticks: Int) -> Bool {
  every movement in plan.movements { movement.yellow + movement.clearance <= ticks }
}

// For how many ticks after this one it would show a yellow or a clearance, with no more green.
spec fn stop_left(state: Controller, at: Int) -> Int {
  movement = state.plan.movements[at]
  signal = state.lanes[at].signal
  shown = state.now - signal.since + 1
  match signal.light {
    :green => movement.yellow + movement.clearance
    :yellow => max(movement.yellow - shown, 0) + movement.clearance
    :clearance => max(movement.clearance - shown, 0)
    :red | :flashing_red => 0
  }
}

// It has an emergency request, and no rival has an earlier one, but it isn't green yet.
spec fn is_next_emergency(state: Controller, at: Int) -> Bool {
  0 <= at < state.lanes.size
    and state.lanes[at].emergency is not none
    and not is_outranked(state, at)
    and not state.lanes[at].is_green()
}

// This movement and each of its rivals is red, or could be after that many more ticks.
spec fn clears_within(state: Controller, at: Int, ticks: Int) -> Bool {
  ticks >= 0 and every other in 0..state.lanes.size {
    if other == at or state.plan.are_rivals(at, other) { stop_left(state, other) <= ticks }
  }
}

// Once no rival's emergency is ahead of it, an emergency waits for at most one yellow and one
// clearance.
pub proof fn emergency_is_served_in_time(run: [Controller], at: Size, longest_stop: Int) {
  require is_run(run) and stops_within(run[0].plan, longest_stop)
  require every state in run { is_next_emergency(state, at) }

  claim run[run.size - 1].now - run[0].now <= longest_stop

  // This carries the induction.
  claim clears_within(run[run.size - 1], at, run[0].now + longest_stop - run[run.size - 1].now)

  if run.size > 1 {
    before = run[run.size - 2]
    emergency_is_served_in_time(run[..run.size - 1], at, longest_stop)
    step_clears_road(before, run[run.size - 1], at, run[0].now + longest_stop - before.now)
  }
}

proof fn step_clears_road(before: Controller, after: Controller, at: Size, ticks: Int) {
  require is_step(before, after) and is_next_emergency(after, at)
  require clears_within(before, at, ticks)

  claim clears_within(after, at, ticks - (after.now - before.now))
}
