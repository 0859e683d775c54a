// The rules for one tick of the controller, as claims state them. No code runs these, and they call
// none of the controller's. `before` and `after` are the controller on either side of the tick.
import ./controller { Bar, Controller, EndReason, Feedback }
import ./fairness { was_green_after }
import ./safety { keeps_time }
import ./timing { Timing }

pub spec fn is_proper_tick(before: Controller, after: Controller, feedback: Feedback) -> Bool {
  identical(after.plan, before.plan)
    and after.timing == before.timing
    and after.now == before.now + 1
    and every at, lane in after.lanes {
      keeps_time(after.plan.movements[at], before.lanes[at].signal, lane.signal, after.now)
        and ends_on_time(before, after, at, feedback)
        and clears_on_time(before, after, at)
        and starts_in_turn(before, after, at, feedback)
        and lapses_on_time(before, after, at, feedback)
        and tracks_traffic(before, after, at, feedback)
        and lane.split == before.lanes[at].split
        and if feedback.is_halted() {
          not lane.is_green()
        } else {
          has_reason_to_wait(after, at, feedback)
        }
    }
}

// A proper tick that isn't halted.
pub spec fn is_running_tick(before: Controller, after: Controller, is_in_step: Bool) -> Bool {
  any are_mains_green: Bool {
    is_proper_tick(before, after, Feedback { is_in_step, are_mains_green })
  }
}

// A green goes on only while it may, and otherwise ends for a reason that's true.
pub spec fn ends_on_time(
  before: Controller,
  after: Controller,
  at: Int,
  feedback: Feedback,
) -> Bool {
  lane = after.lanes[at]
  if not before.lanes[at].is_green() { return true }
  if lane.is_green() {
    return not feedback.is_halted() and may_stay_green(before, after, at, feedback)
  }

  lane.last_end is some(end)
    and end.tick == after.now
    and if feedback.is_halted() {
      end.reason is :flash
    } else {
      is_true_reason(before, after, at, end.reason, feedback)
    }
}

spec fn may_stay_green(before: Controller, after: Controller, at: Int, feedback: Feedback) -> Bool {
  if is_outranked(after, at) { return false }
  if is_protected(before, after, at) { return true }
  :vehicle(_, max_green) = before.plan.movements[at].kind else return false
  if feedback.is_in_step and is_main(before, at) {
    return not has_had_band(before, after, at, feedback)
  }

  if feedback.is_in_step and is_near_band(before, after, at) { return false }
  if has_had_split(before, after, at) { return false }
  if has_rival_caller(before, at, after.now) {
    after.now <= before.lanes[at].needed_until
      and not has_kept_rival_waiting(before, after, at, max_green)
  }
}

// These are the reasons in a tick that isn't halted.
pub spec fn is_true_reason(
  before: Controller,
  after: Controller,
  at: Int,
  why: EndReason,
  feedback: Feedback,
) -> Bool {
  kind = before.plan.movements[at].kind
  is_free = not is_outranked(after, at) and not is_protected(before, after, at)
  has_traffic = after.now <= before.lanes[at].needed_until
  keeps_band = feedback.is_in_step and is_main(before, at)
  match why {
    :flash => false
    :emergency => is_outranked(after, at)
    :walk_done => is_free and kind is :crossing
    :gap_out => is_free
      and not keeps_band
      and kind is :vehicle(_, _)
      and not has_traffic
      and has_rival_caller(before, at, after.now)
    :max_out => is_free
      and not keeps_band
      and kind is :vehicle(_, max_green)
      and has_traffic
      and has_kept_rival_waiting(before, after, at, max_green)
    :force_off if keeps_band =>
      is_free and kind is :vehicle(_, _) and has_had_band(before, after, at, feedback)
    :force_off => is_free
      and kind is :vehicle(_, max_green)
      and has_traffic
      and not has_kept_rival_waiting(before, after, at, max_green)
      and ((feedback.is_in_step and is_near_band(before, after, at))
        or has_had_split(before, after, at))
  }
}

pub spec fn is_main(controller: Controller, at: Int) -> Bool {
  controller.timing is some(timing) and any main in timing.mains { main == at }
}

pub spec fn begins_band(timing: Timing, tick: Int) -> Bool {
  opaque
  timing.cycle > 0 and (tick - timing.start).floor_mod(timing.cycle) == 0
}

pub spec fn is_in_band(timing: Timing, tick: Int) -> Bool {
  timing.cycle > 0 and (tick - timing.start).floor_mod(timing.cycle) < timing.band
}

pub spec fn time_left(timing: Timing, tick: Int) -> Int {
  opaque
  if timing.cycle == 0 or is_in_band(timing, tick) { return 0 }
  (timing.start - tick).floor_mod(timing.cycle)
}

// How many ticks ago the latest band was first over.
pub spec fn since_band(timing: Timing, tick: Int) -> Int {
  opaque

  claim if timing.cycle > 0 { 0 <= result < timing.cycle }

  if timing.cycle == 0 { 0 } else { (tick - timing.band - timing.start).floor_mod(timing.cycle) }
}

// It rivals a main, and the time left is no more than its yellow and its clearance.
spec fn is_near_band(before: Controller, after: Controller, at: Int) -> Bool {
  movement = before.plan.movements[at]
  before.timing is some(timing)
    and time_left(timing, after.now) <= movement.yellow + movement.clearance
    and any other in 0..before.lanes.size {
      before.plan.are_rivals(at, other) and is_main(before, other)
    }
}

// A rival is waiting on the first tick after a band, or has waited through two cycles of this
// green. Or, between bands, some main wasn't green, and a rival has waited through this green since
// the latest band's last tick.
spec fn has_had_band(before: Controller, after: Controller, at: Int, feedback: Feedback) -> Bool {
  timing = before.timing else return false
  (begins_band(timing, after.now - timing.band) and has_rival_caller(before, at, after.now))
    or has_kept_rival_waiting(before, after, at, 2 * timing.cycle)
    or (not is_in_band(timing, after.now)
      and not feedback.are_mains_green
      and has_kept_rival_waiting(before, after, at, since_band(timing, after.now) + 1))
}

// One rival has waited through all the green that the split leaves beside a yellow and a clearance.
spec fn has_had_split(before: Controller, after: Controller, at: Int) -> Bool {
  movement = before.plan.movements[at]
  before.lanes[at].split is some(split)
    and has_kept_rival_waiting(before, after, at, split - movement.yellow - movement.clearance)
}

// No ordinary call can end a green that has an emergency request, or is short of its minimum.
spec fn is_protected(before: Controller, after: Controller, at: Int) -> Bool {
  after.lanes[at].emergency is not none
    or after.now - before.lanes[at].signal.since < before.plan.movements[at].min_green
}

// One rival has waited through that many ticks of this green.
spec fn has_kept_rival_waiting(before: Controller, after: Controller, at: Int, ticks: Int) -> Bool {
  start = after.now - ticks
  before.lanes[at].signal.since <= start and has_rival_caller(before, at, start)
}

// A yellow or a clearance keeps nobody waiting for longer than the plan says.
spec fn clears_on_time(before: Controller, after: Controller, at: Int) -> Bool {
  signal = after.lanes[at].signal
  match signal.light {
    :yellow => after.now - signal.since < before.plan.movements[at].yellow
    :clearance => after.now - signal.since < before.plan.movements[at].clearance
    else => true
  }
}

// A green passes no rival's emergency but a later one. Without an emergency of its own, it passes
// an earlier caller only if some other green is holding that caller up, and it leaves time for that
// caller's band.
pub spec fn starts_in_turn(
  before: Controller,
  after: Controller,
  at: Int,
  feedback: Feedback,
) -> Bool {
  if before.lanes[at].is_green() or not after.lanes[at].is_green() { return true }
  not is_outranked(after, at)
    and if after.lanes[at].emergency is none {
      before.lanes[at].waiting_since is not none and every other in 0..before.lanes.size {
        if before.plan.are_rivals(at, other) and is_ahead(before, other, at) {
          is_held_up(after, other, besides: at)
            and not (feedback.is_in_step and would_delay_band(after, at, other))
        }
      }
    }
}

// A movement that has asked for a green is at red only while a rival has the road or the right to
// it.
pub spec fn has_reason_to_wait(controller: Controller, at: Int, feedback: Feedback) -> Bool {
  lane = controller.lanes[at]
  if lane.signal.light is not :red { return true }
  if lane.waiting_since is none and lane.emergency is none { return true }
  is_outranked(controller, at) or any other in 0..controller.lanes.size {
    controller.plan.are_rivals(at, other)
      and (controller.lanes[other].signal.light is not :red
        or (lane.emergency is none and goes_first(controller, other, at, feedback)))
  }
}

// The rival has waited through this movement's last green, or it's ahead and can't be passed.
spec fn goes_first(controller: Controller, rival: Int, at: Int, feedback: Feedback) -> Bool {
  controller.lanes[rival].waiting_since is some(called)
    and (was_green_after(controller.lanes[at], called)
      or (is_ahead(controller, rival, at) and not is_held_up(controller, rival, besides: at))
      or (is_ahead(controller, rival, at)
        and feedback.is_in_step
        and would_delay_band(controller, at, rival)))
}

// The rival is a main, and the time left is less than this movement's shortest turn.
spec fn would_delay_band(controller: Controller, at: Int, rival: Int) -> Bool {
  movement = controller.plan.movements[at]
  is_main(controller, rival)
    and controller.timing is some(timing)
    and time_left(timing, controller.now)
      < movement.min_green + movement.yellow + movement.clearance
}

// Both are waiting, and `first` called earlier, or in the same tick and comes earlier in the plan.
pub spec fn is_ahead(controller: Controller, first: Int, second: Int) -> Bool {
  controller.lanes[first].waiting_since is some(early)
    and controller.lanes[second].waiting_since is some(late)
    and (early < late or (early == late and first < second))
}

pub spec fn is_held_up(controller: Controller, at: Int, besides: Int) -> Bool {
  any other in 0..controller.lanes.size {
    other != besides
      and controller.plan.are_rivals(at, other)
      and controller.lanes[other].is_green()
  }
}

// A request stays as it is until it has had its hold, and then nobody is barred. That counts ticks
// of green, or any ticks once the monitor has tripped. Until then, each responder that has had its
// own maximum leaves it, and is barred for that many ticks, beginning with this one.
pub spec fn lapses_on_time(
  before: Controller,
  after: Controller,
  at: Int,
  feedback: Feedback,
) -> Bool {
  was = before.lanes[at]
  lane = after.lanes[at]
  plan = before.plan
  bars = was.bars.filter(bar => bar.until > before.now + 1)
  request = was.emergency else return lane.emergency is none and lane.bars == bars
  is_served = feedback.mode is :running and was.is_green()
  has_had_hold = (is_served and has_had_green(before, at, plan.emergency_hold, request.renewed))
    or (feedback.mode is :stopping(_) | :flashing(_)
      and request.renewed + plan.emergency_hold <= before.now)
  if has_had_hold { return lane.emergency is none and lane.bars == bars }
  if not is_served { return lane.emergency == request and lane.bars == bars }

  staying = request.responders.filter(
    responder => not has_had_green(before, at, plan.emergency_max, responder.joined)
  )
  leaving = request.responders.filter(
    responder => has_had_green(before, at, plan.emergency_max, responder.joined)
  )
  until = before.now + 1 + plan.emergency_max
  lane.bars == bars + leaving.map(responder => Bar { name: responder.name, until })
    and if lane.emergency is some(rest) {
      rest.place == request.place
        and rest.renewed == request.renewed
        and rest.responders == staying
        and staying.size > 0
    } else {
      staying.size == 0
    }
}

// By the next tick, this green will have shown for that many whole ticks after the tick `sent`.
spec fn has_had_green(controller: Controller, at: Int, ticks: Int, sent: Int) -> Bool {
  start = controller.now + 1 - ticks
  controller.lanes[at].signal.since <= start and sent < start
}

// A green answers a call with its minimum, or with what's left of a car's extension if that's
// longer. A tick makes no call but for a main whose green it ends, or for traffic that it cuts off.
// A flash cuts off the green's last tick too.
pub spec fn tracks_traffic(
  before: Controller,
  after: Controller,
  at: Int,
  feedback: Feedback,
) -> Bool {
  was = before.lanes[at]
  lane = after.lanes[at]
  if lane.is_green() and was.waiting_since is not none {
    return lane.waiting_since is none
      and lane.needed_until
        == max(was.needed_until, before.now + before.plan.movements[at].min_green)
  }

  calls_again = was.is_green()
    and not lane.is_green()
    and (is_main(before, at)
      or was.needed_until >= if feedback.is_halted() { before.now } else { after.now })
  lane.needed_until == was.needed_until
    and lane.waiting_since == if calls_again { after.now } else { was.waiting_since }
}

// Whether a rival that called at that tick, or earlier, is still waiting.
pub spec fn has_rival_caller(controller: Controller, at: Int, tick: Int) -> Bool {
  any other in 0..controller.lanes.size {
    controller.plan.are_rivals(at, other)
      and controller.lanes[other].waiting_since is some(called)
      and called <= tick
  }
}

// Whether a rival has an emergency request, and this movement has a later one or none.
pub spec fn is_outranked(controller: Controller, at: Int) -> Bool {
  any other in 0..controller.lanes.size {
    controller.plan.are_rivals(at, other)
      and controller.lanes[other].emergency is some(request)
      and if controller.lanes[at].emergency is some(own) { request.place < own.place }
  }
}
