// The proofs that each emergency vehicle answers only for its own stay. No code runs these.
import ./controller { Controller }
import ./orders { is_denied, takes_emergency, takes_release }
import ./plan { Name }
import ./waits { is_run }

// Take any run that begins as a vehicle joins a request, and lasts no longer than `emergency_max`.
// It doesn't release, and the request is sent again before each hold could run out. Whatever other
// vehicles do or have done, this one is neither withdrawn nor refused.
pub proof fn vehicle_keeps_its_place(run: [Controller], at: Size, vehicle: Name?) {
  require run.size > 1 and is_run(run) and every state in run { at < state.lanes.size }
  require not run[0].lanes[at].expects(vehicle) and not is_denied(run[0], at, vehicle)
  require takes_emergency(run[0], run[1], at, vehicle)
  require run[run.size - 1].now <= run[0].now + run[0].plan.emergency_max
  require every step in 2..run.size {
    before = run[step - 1]
    not takes_release(before, run[step], at, vehicle)
      and if before.lanes[at].emergency is some(request) {
        run[step].now <= request.renewed + before.plan.emergency_hold
      }
  }

  spec last = run[run.size - 1]
  claim last.lanes[at].expects(vehicle) and not is_denied(last, at, vehicle)

  // This carries the induction.
  claim identical(last.plan, run[0].plan)

  if run.size > 2 { vehicle_keeps_its_place(run[..run.size - 1], at, vehicle) }
}
