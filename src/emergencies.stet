// The proof that each responder answers only for its own stay. No code runs this.
import ./controller { Controller }
import ./orders { is_denied, takes_emergency, takes_release }
import ./plan { Name }
import ./runs { is_run, is_step }

// That responder doesn't release, and the request's hold doesn't run out.
spec fn is_still_coming(before: Controller, after: Controller, at: Int, responder: Name?) -> Bool {
  not takes_release(before, after, at, responder)
    and if before.lanes[at].emergency is some(request) {
      after.now <= request.renewed + before.plan.emergency_hold
    }
}

// It joined the request at that tick, and is neither withdrawn nor refused.
spec fn has_place(state: Controller, at: Int, responder: Name?, joined: Int) -> Bool {
  state.lanes[at].expects(responder)
    and not is_denied(state, at, responder)
    and state.lanes[at].emergency is some(request)
    and every other in request.responders {
      if other.name == responder { other.joined == joined }
    }
}

// Take any run that begins as a responder joins a request, in which it's still coming, and that
// lasts no longer than `emergency_max`. It keeps its place, whatever other responders do or have
// done.
pub proof fn responder_keeps_its_place(run: [Controller], at: Size, responder: Name?) {
  require run.size > 1 and is_run(run) and every state in run { at < state.lanes.size }
  require not run[0].lanes[at].expects(responder) and not is_denied(run[0], at, responder)
  require takes_emergency(run[0], run[1], at, responder)
  require every step in 2..run.size { is_still_coming(run[step - 1], run[step], at, responder) }
  require run[run.size - 1].now <= run[0].now + run[0].plan.emergency_max

  spec last = run[run.size - 1]
  claim has_place(last, at, responder, run[0].now)

  // This carries the induction.
  claim identical(last.plan, run[0].plan)

  if run.size > 2 {
    responder_keeps_its_place(run[..run.size - 1], at, responder)
    step_keeps_place(run[run.size - 2], last, at, responder, run[0].now)
  }
}

proof fn step_keeps_place(
  before: Controller,
  after: Controller,
  at: Size,
  responder: Name?,
  joined: Int,
) {
  require is_step(before, after) and at < before.lanes.size
  require has_place(before, at, responder, joined) and is_still_coming(before, after, at, responder)
  require after.now <= joined + before.plan.emergency_max

  claim has_place(after, at, responder, joined)
}
