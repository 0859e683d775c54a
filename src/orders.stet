// What each order does to the controller, as claims state it. No code runs these.
import ./controller { Controller, Lane }

// A call starts a wait, or extends a vehicle's green. A second call doesn't lose the first's place.
pub spec fn takes_call(before: Controller, after: Controller, at: Int) -> Bool {
  was = before.lanes[at]
  lane = after.lanes[at]
  changes_only(before, after, at)
    and if not was.is_green() {
      lane == Lane { ..was, waiting_since: was.waiting_since else before.now }
    } else if before.plan.movements[at].kind is :vehicle(extension, _) {
      lane == Lane { ..was, needed_until: lane.needed_until }
        and lane.needed_until == max(was.needed_until, before.now + extension)
    } else {
      lane == was
    }
}

// A new request goes behind all the others, and one that's sent again keeps its place.
pub spec fn takes_emergency(before: Controller, after: Controller, at: Int) -> Bool {
  was = before.lanes[at]
  changes_only(before, after, at)
    and after.lanes[at].emergency is some(request)
    and after.lanes[at] == Lane { ..was, emergency: request }
    and request.renewed == before.now
    and if was.emergency is some(earlier) {
      request.place == earlier.place
    } else {
      every lane in before.lanes {
        if lane.emergency is some(other) { other.place < request.place }
      }
    }
}

pub spec fn takes_release(before: Controller, after: Controller, at: Int) -> Bool {
  changes_only(before, after, at)
    and after.lanes[at] == Lane { ..before.lanes[at], emergency: none }
}

spec fn changes_only(before: Controller, after: Controller, at: Int) -> Bool {
  after.now == before.now
    and after.lanes.size == before.lanes.size
    and every other, was in before.lanes { other == at or after.lanes[other] == was }
}
