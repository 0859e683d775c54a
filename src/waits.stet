// The proof that no ordinary caller waits for long, however much traffic keeps coming. No code runs
// this.
import ./controller { Controller, Feedback }
import ./fairness { is_fair_change, was_green_after }
import ./lists { find_least }
import ./plan { Plan }
import ./rules { has_reason_to_wait, has_rival_caller, is_main }
import ./runs { is_order, is_run, is_step, stop_left, stops_within }

// A movement's longest green once a rival is waiting, with its yellow and its clearance. `cycles`
// has, for each movement, the longest cycle under which it's a main, or 0.
spec fn full_turn(plan: Plan, at: Int, cycles: [Int]) -> Int {
  movement = plan.movements[at]
  green = match movement.kind {
    :vehicle(_, max_green) => max(max_green, 2 * cycles[at])
    :crossing => movement.min_green
  }

  green + movement.yellow + movement.clearance
}

spec fn full_cycle(plan: Plan, cycles: [Int]) -> Int {
  range_list(0, plan.size()).sum(at => full_turn(plan, at, cycles))
}

spec fn cycles_within(state: Controller, cycles: [Int]) -> Bool {
  cycles.size == state.lanes.size and every at, longest in cycles {
    if is_main(state, at) and state.timing is some(timing) { timing.cycle <= longest }
  }
}

// It's waiting, and there's no emergency anywhere.
spec fn waits_normally(state: Controller, at: Int) -> Bool {
  0 <= at < state.lanes.size
    and state.lanes[at].waiting_since is not none
    and every lane in state.lanes { lane.emergency is none }
}

spec fn has_begun_turn(state: Controller, at: Int, start: Int) -> Bool {
  state.lanes[at].is_green() or was_green_after(state.lanes[at], start)
}

// For how many more ticks this movement's one turn can hold up those who had called by `start`.
spec fn turn_left(state: Controller, at: Int, start: Int, cycles: [Int]) -> Int {
  lane = state.lanes[at]
  turn = full_turn(state.plan, at, cycles)
  if not has_begun_turn(state, at, start) { return turn }
  if not has_rival_caller(state, at, start) { return 0 }
  if not lane.is_green() { return stop_left(state, at) }
  max(max(lane.signal.since, start) + turn - state.now - 1, stop_left(state, at))
}

// Each tick that they wait uses up some of a turn, or of the stops that were under way at `start`.
spec fn wait_left(state: Controller, start: Int, longest_stop: Int, cycles: [Int]) -> Int {
  max(start + longest_stop - state.now, 0)
    + range_list(0, state.lanes.size).sum(at => turn_left(state, at, start, cycles))
}

// What's been waited since `start`, with all that can still come, is within the bound.
spec fn is_on_schedule(state: Controller, start: Int, longest_stop: Int, cycles: [Int]) -> Bool {
  waited = state.now - start
  waited >= 0
    and waited + wait_left(state, start, longest_stop, cycles)
      <= longest_stop + full_cycle(state.plan, cycles)
    and every at, lane in state.lanes {
      if lane.signal.light is not :red and not has_begun_turn(state, at, start) {
        waited + stop_left(state, at) <= longest_stop
      }
    }
}

// With no emergency, a wait lasts for at most one yellow and one clearance, and then one full turn
// of each movement, however often the timing changes.
pub proof fn call_is_served_in_time(
  run: [Controller],
  waiter: Size,
  longest_stop: Int,
  cycles: [Int],
) {
  require is_run(run) and stops_within(run[0].plan, longest_stop)
  require every state in run {
    waits_normally(state, waiter) and cycles_within(state, cycles)
  }

  claim run[run.size - 1].now - run[0].now <= longest_stop + full_cycle(run[0].plan, cycles)

  // These three carry the induction.
  claim identical(run[run.size - 1].plan, run[0].plan)
  claim run[run.size - 1].lanes[waiter].waiting_since == run[0].lanes[waiter].waiting_since
  claim is_on_schedule(run[run.size - 1], run[0].now, longest_stop, cycles)

  start = run[0].now
  last = run[run.size - 1]
  places = range_list(0, last.lanes.size)
  if run.size == 1 {
    sum_le(places, at => turn_left(last, at, start, cycles), at => full_turn(last.plan, at, cycles))
  } else {
    before = run[run.size - 2]
    call_is_served_in_time(run[..run.size - 1], waiter, longest_stop, cycles)
    if is_order(before, last) {
      order_keeps_schedule(before, last, start, longest_stop, cycles)
    } else {
      tick_keeps_schedule(before, last, waiter, start, longest_stop, cycles)
    }
  }

  sum_le(places, _ => 0, at => turn_left(last, at, start, cycles))
}

proof fn order_keeps_schedule(
  before: Controller,
  after: Controller,
  start: Int,
  longest_stop: Int,
  cycles: [Int],
) {
  require is_fair_change(before, after) and is_order(before, after)
  require cycles_within(before, cycles)
  require longest_stop >= 0 and is_on_schedule(before, start, longest_stop, cycles)

  claim is_on_schedule(after, start, longest_stop, cycles)

  places = range_list(0, after.lanes.size)
  if after.now == start {
    sum_le(
      places,
      at => turn_left(after, at, start, cycles),
      at => full_turn(after.plan, at, cycles),
    )
  } else {
    sum_le(
      places,
      at => turn_left(after, at, start, cycles),
      at => turn_left(before, at, start, cycles),
    )
  }
}

proof fn tick_keeps_schedule(
  before: Controller,
  after: Controller,
  waiter: Size,
  start: Int,
  longest_stop: Int,
  cycles: [Int],
) {
  require is_step(before, after) and not is_order(before, after)
  require waits_normally(before, waiter) and waits_normally(after, waiter)
  require after.lanes[waiter].waiting_since is some(called) and called <= start
  require cycles_within(before, cycles)
  require is_on_schedule(before, start, longest_stop, cycles)

  claim is_on_schedule(after, start, longest_stop, cycles)

  prove every at in 0..after.lanes.size { uses_turn(before, after, at, start, cycles) }

  // The earliest caller gives way to nobody, so it's kept waiting by a light that isn't red.
  if find_least(after.lanes.map(lane => lane.waiting_since)) is some(first) {
    prove has_reason_to_wait(after, first, Feedback { is_in_step: false })
  }

  prove any at in 0..after.lanes.size { is_in_the_way(after, at, start) }
  turns_shrink(before, after, start, after.lanes.size, cycles)
}

// Its light keeps someone waiting who had called by `start`, which may be its own traffic.
spec fn is_in_the_way(state: Controller, at: Int, start: Int) -> Bool {
  state.lanes[at].signal.light is not :red
    and (has_rival_caller(state, at, start) or not has_begun_turn(state, at, start))
}

spec fn uses_turn(
  before: Controller,
  after: Controller,
  at: Int,
  start: Int,
  cycles: [Int],
) -> Bool {
  used = turn_left(before, at, start, cycles) - turn_left(after, at, start, cycles)
  used >= if has_begun_turn(after, at, start) and is_in_the_way(after, at, start) { 1 } else { 0 }
}

proof fn turns_shrink(
  before: Controller,
  after: Controller,
  start: Int,
  count: Int,
  cycles: [Int],
) {
  require 0 <= count <= before.lanes.size and after.lanes.size == before.lanes.size
  require cycles.size == before.lanes.size
  require every at in 0..count { uses_turn(before, after, at, start, cycles) }

  spec used = range_list(0, count).sum(at => turn_left(before, at, start, cycles))
    - range_list(0, count).sum(at => turn_left(after, at, start, cycles))
  claim used >= 0
  claim every at in 0..count {
    if has_begun_turn(after, at, start) and is_in_the_way(after, at, start) { used >= 1 }
  }

  if count > 0 { turns_shrink(before, after, start, count - 1, cycles) }
}
