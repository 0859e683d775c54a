// The proof that a waiting movement is served before any rival is served twice. No code runs this.
// Each of the controller's methods proves `is_fair_change`, and the lemma at the end takes that
// from one change to a run of any length.
import ./controller { Controller, Lane }

pub spec fn is_fair_change(before: Controller, after: Controller) -> Bool {
  identical(after.plan, before.plan)
    and after.now >= before.now
    and after.lanes.size == before.lanes.size
    and every at, was in before.lanes {
      lane = after.lanes[at]
      keeps_call(was, lane)
        and remembers_end(was, lane, before.now)
        and if lane.is_green() and not was.is_green() and was.emergency is none {
          has_turn(before, at)
        }
    }
}

// Only a green ends a wait.
spec fn keeps_call(was: Lane, lane: Lane) -> Bool {
  if was.waiting_since is not none { lane.waiting_since == was.waiting_since or lane.is_green() }
}

spec fn remembers_end(was: Lane, lane: Lane, earlier_tick: Int) -> Bool {
  if was.is_green() and not lane.is_green() {
    was_green_after(lane, earlier_tick)
  } else {
    lane.last_end == was.last_end
  }
}

// It has called, and no rival that's waiting now has already waited through a green of its.
spec fn has_turn(controller: Controller, at: Int) -> Bool {
  lane = controller.lanes[at]
  lane.waiting_since is not none and every other, rival in controller.lanes {
    if controller.plan.are_rivals(at, other) and rival.waiting_since is some(called) {
      not was_green_after(lane, called)
    }
  }
}

// Whether the last green that ended was still showing when a call came in at that tick.
pub spec fn was_green_after(lane: Lane, tick: Int) -> Bool {
  lane.last_end is some(end) and end.tick > tick
}

// Take any run that begins with one movement waiting and its rival green, and in which the first is
// never served and the rival has no emergency. Once the rival's green has ended, it gets no other.
pub proof fn no_rival_is_served_twice(run: [Controller], waiter: Size, rival: Size) {
  require run.size > 0
  require every step in 1..run.size { is_fair_change(run[step - 1], run[step]) }
  require every state in run { waiter < state.lanes.size and rival < state.lanes.size }
  require run[0].plan.are_rivals(rival, waiter)
  require run[0].lanes[waiter].waiting_since is not none and run[0].lanes[rival].is_green()
  require every state in run {
    not state.lanes[waiter].is_green() and state.lanes[rival].emergency is none
  }

  claim every step in 1..run.size {
    if run[step].lanes[rival].is_green() { run[step - 1].lanes[rival].is_green() }
  }

  // These three carry the induction.
  claim identical(run[run.size - 1].plan, run[0].plan)
  claim run[run.size - 1].lanes[waiter].waiting_since == run[0].lanes[waiter].waiting_since
  claim if run[0].lanes[waiter].waiting_since is some(called) {
    lane = run[run.size - 1].lanes[rival]
    lane.is_green() or was_green_after(lane, called)
  }

  if run.size > 1 { no_rival_is_served_twice(run[..run.size - 1], waiter, rival) }
}
