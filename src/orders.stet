// What each order does to the controller, as claims state it. No code runs these.
import ./controller { Controller, Lane }

// A call starts a wait unless it finds a green, and a second call doesn't lose the first's place.
// A car starts its extension at any light.
pub spec fn takes_call(before: Controller, after: Controller, at: Int) -> Bool {
  was = before.lanes[at]
  lane = after.lanes[at]
  changes_only(before, after, at)
    and lane == Lane { ..was, waiting_since: lane.waiting_since, needed_until: lane.needed_until }
    and lane.waiting_since
      == (if was.is_green() { none } else { was.waiting_since else before.now })
    and lane.needed_until == match before.plan.movements[at].kind {
      :vehicle(extension, _) => max(was.needed_until, before.now + extension)
      :crossing => was.needed_until
    }
}

// A new request goes behind all the others, and one that's sent again keeps its place.
pub spec fn takes_emergency(before: Controller, after: Controller, at: Int) -> Bool {
  was = before.lanes[at]
  changes_only(before, after, at)
    and after.lanes[at].emergency is some(request)
    and after.lanes[at] == Lane { ..was, emergency: request }
    and request.renewed == before.now
    and if was.emergency is some(earlier) {
      request.place == earlier.place
    } else {
      every lane in before.lanes {
        if lane.emergency is some(other) { other.place < request.place }
      }
    }
}

pub spec fn takes_release(before: Controller, after: Controller, at: Int) -> Bool {
  changes_only(before, after, at)
    and after.lanes[at] == Lane { ..before.lanes[at], emergency: none }
}

spec fn changes_only(before: Controller, after: Controller, at: Int) -> Bool {
  after.now == before.now
    and after.lanes.size == before.lanes.size
    and every other, was in before.lanes { other == at or after.lanes[other] == was }
}
