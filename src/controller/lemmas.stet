// What the proof of `start_greens` needs. No code runs these.
part of controller

// Nothing has changed, except that some red lanes have turned green.
spec fn only_starts(before: Controller, after: Controller) -> Bool {
  identical(after.plan, before.plan)
    and after.timing == before.timing
    and after.now == before.now
    and every at, was in before.lanes {
      lane = after.lanes[at]
      lane == was
        or (was.signal.light is :red
          and lane.signal == Signal { light: :green, since: after.now }
          and lane.waiting_since is none
          and lane.needed_until
            == if was.waiting_since is none {
              was.needed_until
            } else {
              max(was.needed_until, after.now + after.plan.movements[at].min_green - 1)
            }
          and lane.last_end == was.last_end
          and lane.emergency == was.emergency
          and lane.bars == was.bars
          and lane.split == was.split)
    }
}

// On an empty road, the earliest emergency may start, or if there's none, the earliest call. So if
// nobody may, nobody has asked.
proof fn nobody_is_stuck(controller: Controller, feedback: Feedback) {
  require every lane in controller.lanes { lane.signal.light is :red }
  require every at in 0..controller.lanes.size {
    controller.may_start(at, feedback) returns _ and not controller.may_start(at, feedback)
  }

  claim every lane in controller.lanes { lane.waiting_since is none and lane.emergency is none }

  lanes = controller.lanes
  if find_least(lanes.map(lane => lane.emergency?.place)) is some(first) {
    prove controller.may_start(first, feedback) returns _
      and not controller.may_start(first, feedback)
  }

  if find_least(lanes.map(lane => lane.waiting_since)) is some(first) {
    prove controller.may_start(first, feedback) returns _
      and not controller.may_start(first, feedback)
  }
}
