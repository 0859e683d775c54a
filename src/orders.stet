// What each order does to the controller, as claims state it. No code runs these.
import ./controller { Controller, Emergency, Lane, Responder }
import ./plan { Name, Plan }
import ./timing { Timing }

// A call starts a wait unless it finds a green, and a second call doesn't lose the first's place.
// A car starts its extension at any light.
pub spec fn takes_call(before: Controller, after: Controller, at: Int) -> Bool {
  was = before.lanes[at]
  lane = after.lanes[at]
  changes_only(before, after, at)
    and lane == Lane { ..was, waiting_since: lane.waiting_since, needed_until: lane.needed_until }
    and lane.waiting_since
      == (if was.is_green() { none } else { was.waiting_since else before.now })
    and lane.needed_until == match before.plan.movements[at].kind {
      :vehicle(extension, _) => max(was.needed_until, before.now + extension)
      :crossing => was.needed_until
    }
}

// That responder is barred from the movement, or the request has no room for a ninth.
pub spec fn is_denied(controller: Controller, at: Int, responder: Name?) -> Bool {
  lane = controller.lanes[at]
  (any bar in lane.bars { bar.name == responder })
    or (lane.emergency is some(request)
      and request.responders.size >= 8
      and not lane.expects(responder))
}

// A new request goes behind all the others. One that's sent again, by any responder, keeps its
// place, and no responder's stay begins again.
pub spec fn takes_emergency(
  before: Controller,
  after: Controller,
  at: Int,
  responder: Name?,
) -> Bool {
  was = before.lanes[at]
  newcomer = Responder { name: responder, joined: before.now }
  changes_only(before, after, at)
    and after.lanes[at].emergency is some(request)
    and after.lanes[at] == Lane { ..was, emergency: request }
    and request.renewed == before.now
    and if was.emergency is some(earlier) {
      request.place == earlier.place
        and request.responders
          == if was.expects(responder) {
            earlier.responders
          } else {
            earlier.responders + [newcomer]
          }
    } else {
      request.responders == [newcomer] and every lane in before.lanes {
        if lane.emergency is some(other) { other.place < request.place }
      }
    }
}

// A request keeps its place and its hold until its last responder has released it.
pub spec fn takes_release(
  before: Controller,
  after: Controller,
  at: Int,
  responder: Name?,
) -> Bool {
  was = before.lanes[at]
  lane = after.lanes[at]
  earlier = was.emergency else return changes_only(before, after, at) and lane == was
  others = earlier.responders.filter(other => other.name != responder)
  changes_only(before, after, at)
    and lane == Lane { ..was, emergency: lane.emergency }
    and if lane.emergency is some(request) {
      request == Emergency { ..earlier, responders: request.responders }
        and request.responders == others
        and others.size > 0
    } else {
      others.size == 0
    }
}

// Its mains can be green together, and each has room for its minimum in a band, and for any one
// rival's shortest turn between two.
pub spec fn is_good_timing(plan: Plan, timing: Timing) -> Bool {
  0 < timing.band < timing.cycle <= 3000 and every place, at in timing.mains {
    at < plan.size()
      and not timing.mains[..place].has(at)
      and plan.movements[at].min_green <= timing.band
      and every other, rival in plan.movements {
        main = plan.movements[at]
        if plan.are_rivals(at, other) {
          not timing.mains.has(other)
            and timing.cycle - timing.band
              >= main.yellow + main.clearance + rival.min_green + rival.yellow + rival.clearance
        }
      }
  }
}

// Each new main that isn't green calls, with no extension. No call is dropped or loses its place.
pub spec fn takes_timing(before: Controller, after: Controller, timing: Timing?) -> Bool {
  after.timing == timing
    and after.now == before.now
    and after.lanes.size == before.lanes.size
    and every at, was in before.lanes {
      lane = after.lanes[at]
      calls = timing is some(new) and new.mains.has(at) and not was.is_green()
      lane == Lane { ..was, waiting_since: lane.waiting_since }
        and lane.waiting_since
          == if calls and was.waiting_since is none { before.now } else { was.waiting_since }
    }
}

// A split replaces any other, and 0 drops it. No light changes until the next tick.
pub spec fn takes_split(before: Controller, after: Controller, at: Int, ticks: Size) -> Bool {
  changes_only(before, after, at)
    and after.lanes[at] == Lane { ..before.lanes[at], split: if ticks > 0 { ticks } else { none } }
}

spec fn changes_only(before: Controller, after: Controller, at: Int) -> Bool {
  after.now == before.now
    and after.timing == before.timing
    and after.lanes.size == before.lanes.size
    and every other, was in before.lanes { other == at or after.lanes[other] == was }
}
