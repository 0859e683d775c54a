// The proofs that an emergency gets its green in time, that no responder holds it for too long, and
// that each answers only for its own stay. No code runs these.
import ./controller { Controller }
import ./orders { is_denied, takes_emergency, takes_release }
import ./plan { Name }
import ./rules { is_outranked }
import ./runs { is_run, is_step, stop_left, stops_within }

// It has an emergency request, and no rival has an earlier one, but it isn't green yet.
spec fn is_next_emergency(state: Controller, at: Int) -> Bool {
  0 <= at < state.lanes.size
    and state.lanes[at].emergency is not none
    and not is_outranked(state, at)
    and not state.lanes[at].is_green()
}

// This movement and each of its rivals is red, or could be after that many more ticks.
spec fn clears_within(state: Controller, at: Int, ticks: Int) -> Bool {
  ticks >= 0 and every other in 0..state.lanes.size {
    if other == at or state.plan.are_rivals(at, other) { stop_left(state, other) <= ticks }
  }
}

// Once no rival's emergency is ahead of it, an emergency waits for at most one yellow and one
// clearance.
pub proof fn emergency_is_served_in_time(run: [Controller], at: Size, longest_stop: Int) {
  require is_run(run) and stops_within(run[0].plan, longest_stop)
  require every state in run { is_next_emergency(state, at) }

  claim run[run.size - 1].now - run[0].now <= longest_stop

  // This carries the induction.
  claim clears_within(run[run.size - 1], at, run[0].now + longest_stop - run[run.size - 1].now)

  if run.size > 1 {
    before = run[run.size - 2]
    emergency_is_served_in_time(run[..run.size - 1], at, longest_stop)
    step_clears_road(before, run[run.size - 1], at, run[0].now + longest_stop - before.now)
  }
}

proof fn step_clears_road(before: Controller, after: Controller, at: Size, ticks: Int) {
  require is_step(before, after) and is_next_emergency(after, at)
  require clears_within(before, at, ticks)

  claim clears_within(after, at, ticks - (after.now - before.now))
}

// However often it renews, no responder holds one green for more than `emergency_max` ticks. The
// run begins just before the ticks that it counts.
pub proof fn emergency_lets_go_in_time(run: [Controller], at: Size, responder: Name?) {
  require is_run(run) and every state in run { at < state.lanes.size }
  require every step in 1..run.size {
    run[step].lanes[at].is_green() and run[step].lanes[at].expects(responder)
  }

  spec last = run[run.size - 1]
  claim last.now - run[0].now <= run[0].plan.emergency_max

  // These two carry the induction.
  claim identical(last.plan, run[0].plan)
  claim if run.size > 1 {
    last.lanes[at].signal.since <= run[0].now + 1 and joined_by(last, at, responder, run[0].now)
  }

  if run.size > 1 {
    emergency_lets_go_in_time(run[..run.size - 1], at, responder)
    step_keeps_count(run[run.size - 2], last, at, responder, run[0].now)
  }
}

// If that responder is in the request, it has been since that tick, or longer.
spec fn joined_by(state: Controller, at: Int, responder: Name?, tick: Int) -> Bool {
  if state.lanes[at].emergency is some(request) {
    every other in request.responders {
      if other.name == responder { other.joined <= tick }
    }
  }
}

proof fn step_keeps_count(
  before: Controller,
  after: Controller,
  at: Size,
  responder: Name?,
  tick: Int,
) {
  require is_step(before, after)
    and at < before.lanes.size
    and joined_by(before, at, responder, tick)
  require before.now == tick or before.lanes[at].expects(responder)

  claim joined_by(after, at, responder, tick)
}

// That responder doesn't release, and the request's hold doesn't run out.
spec fn is_still_coming(before: Controller, after: Controller, at: Int, responder: Name?) -> Bool {
  not takes_release(before, after, at, responder)
    and if before.lanes[at].emergency is some(request) {
      after.now <= request.renewed + before.plan.emergency_hold
    }
}

// It joined the request at that tick, and is neither withdrawn nor refused.
spec fn has_place(state: Controller, at: Int, responder: Name?, joined: Int) -> Bool {
  state.lanes[at].expects(responder)
    and not is_denied(state, at, responder)
    and state.lanes[at].emergency is some(request)
    and every other in request.responders {
      if other.name == responder { other.joined == joined }
    }
}

// Take any run that begins as a responder joins a request, in which it's still coming, and that
// lasts no longer than `emergency_max`. It keeps its place, whatever other responders do or have
// done.
pub proof fn responder_keeps_its_place(run: [Controller], at: Size, responder: Name?) {
  require run.size > 1 and is_run(run) and every state in run { at < state.lanes.size }
  require not run[0].lanes[at].expects(responder) and not is_denied(run[0], at, responder)
  require takes_emergency(run[0], run[1], at, responder)
  require every step in 2..run.size { is_still_coming(run[step - 1], run[step], at, responder) }
  require run[run.size - 1].now <= run[0].now + run[0].plan.emergency_max

  spec last = run[run.size - 1]
  claim has_place(last, at, responder, run[0].now)

  // This carries the induction.
  claim identical(last.plan, run[0].plan)

  if run.size > 2 {
    responder_keeps_its_place(run[..run.size - 1], at, responder)
    step_keeps_place(run[run.size - 2], last, at, responder, run[0].now)
  }
}

proof fn step_keeps_place(
  before: Controller,
  after: Controller,
  at: Size,
  responder: Name?,
  joined: Int,
) {
  require is_step(before, after) and at < before.lanes.size
  require has_place(before, at, responder, joined) and is_still_coming(before, after, at, responder)
  require after.now <= joined + before.plan.emergency_max

  claim has_place(after, at, responder, joined)
}
