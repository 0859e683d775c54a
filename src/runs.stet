// What a run is, for the proofs that take the rules for one tick or one order to a run of any
// length. No code runs these.
import ./controller { Controller }
import ./fairness { is_fair_change }
import ./orders { takes_call, takes_emergency, takes_release, takes_split, takes_timing }
import ./plan { Name, Plan }
import ./rules { is_running_tick }

// Each state comes from the one before by an order, or by a tick that isn't halted.
pub spec fn is_run(run: [Controller]) -> Bool {
  run.size > 0 and every step in 1..run.size { is_step(run[step - 1], run[step]) }
}

// The junction may go in and out of step at any tick.
pub spec fn is_step(before: Controller, after: Controller) -> Bool {
  is_step_while(before, after, is_in_step: true) or is_step_while(before, after, is_in_step: false)
}

// An order, or a tick that isn't halted and that finds the junction in step or out of it, as given.
pub spec fn is_step_while(before: Controller, after: Controller, is_in_step: Bool) -> Bool {
  is_fair_change(before, after)
    and (is_running_tick(before, after, is_in_step) or is_order(before, after))
}

pub spec fn is_order(before: Controller, after: Controller) -> Bool {
  takes_timing(before, after, after.timing) or any at in 0..before.lanes.size {
    takes_call(before, after, at)
      or takes_split(before, after, at, after.lanes[at].split else 0)
      or any responder: Name? {
        takes_emergency(before, after, at, responder) or takes_release(before, after, at, responder)
      }
  }
}

// No movement's yellow and clearance together take more than that many ticks.
pub spec fn stops_within(plan: Plan, ticks: Int) -> Bool {
  every movement in plan.movements { movement.yellow + movement.clearance <= ticks }
}

// For how many ticks after this one it would show a yellow or a clearance, with no more green.
pub spec fn stop_left(state: Controller, at: Int) -> Int {
  movement = state.plan.movements[at]
  signal = state.lanes[at].signal
  shown = state.now - signal.since + 1
  match signal.light {
    :green => movement.yellow + movement.clearance
    :yellow => max(movement.yellow - shown, 0) + movement.clearance
    :clearance => max(movement.clearance - shown, 0)
    :red | :flashing_red => 0
  }
}
