// The proofs that a band is kept, and the rule for watching it. No code runs these.
import ./band_watch { BandWatch }
import ./controller { Controller }
import ./monitor { Monitor }
import ./rules {
  begins_band, has_rival_caller, is_in_band, is_main, is_outranked, is_running_tick, since_band,
  time_left,
}
import ./runs { is_step_while }
import ./timing { Timing }

// Whether the watch has taken in the monitor's latest tick.
pub spec fn watches_tick(
  before: BandWatch,
  after: BandWatch,
  timing: Timing,
  road: Monitor,
) -> Bool {
  is_late = any at, signal in road.shown { timing.mains.has(at) and signal.light is not :green }
  is_first = begins_band(timing, road.now)
  is_last = begins_band(timing, road.now - timing.band + 1)
  after.bands == before.bands + (if is_first { 1 } else { 0 })
    and after.late == before.late + (if is_first and is_late { 1 } else { 0 })
    and after.is_in_step == if before.is_in_step { not (is_last and is_late) } else { not is_late }
}

// A rival has waited through more than that many ticks of this green.
spec fn has_held_up(state: Controller, at: Int, ticks: Int) -> Bool {
  start = state.now - ticks - 1
  state.lanes[at].is_green()
    and state.lanes[at].signal.since <= start
    and has_rival_caller(state, at, start)
}

// Between bands, this main is still green past its minimum, with no emergency of its own. It has
// kept a rival waiting since the latest band, and `road`, a tick earlier, showed another main not
// green. That one would have to wait for both of them.
pub spec fn strands_other_main(state: Controller, at: Int, road: Monitor) -> Bool {
  timing = state.timing else return false
  lane = state.lanes[at]
  is_main(state, at)
    and not is_in_band(timing, state.now)
    and lane.emergency is none
    and state.now - lane.signal.since >= state.plan.movements[at].min_green
    and has_held_up(state, at, since_band(timing, state.now))
    and any other, signal in road.shown {
      other != at and is_main(state, other) and signal.light is not :green
    }
}

// In step, a main's green ends during a band only for a rival's emergency, or once a rival has
// waited through two cycles of it.
pub proof fn band_yields_only_to_limit(
  before: Controller,
  after: Controller,
  timing: Timing,
  at: Size,
) {
  require is_running_tick(before, after, is_in_step: true)
  require before.timing == timing and at < before.lanes.size and is_in_band(timing, after.now)
  require is_main(before, at) and before.plan.movements[at].kind is :vehicle(_, _)
  require before.lanes[at].is_green() and not after.lanes[at].is_green()

  spec start = after.now - 2 * timing.cycle
  claim is_outranked(after, at)
    or (before.lanes[at].signal.since <= start and has_rival_caller(before, at, start))

  band_ends_each_cycle(timing, after.now)
}

// Take any run in step under one timing, in which no emergency of a main's own holds it past the
// end of a band. It may begin with that main green, if no rival has yet waited through more than a
// cycle of it. Only a rival's emergency ends that main's green during a band.
pub proof fn main_keeps_its_band(run: [Controller], timing: Timing, at: Size) {
  require run.size > 0
    and every step in 1..run.size { is_step_while(run[step - 1], run[step], is_in_step: true) }
  require every state in run { state.timing == timing and at < state.lanes.size }
  require is_main(run[0], at) and run[0].plan.movements[at].kind is :vehicle(_, _)
  require not has_held_up(run[0], at, timing.cycle)
  require every state in run {
    if begins_band(timing, state.now - timing.band) { state.lanes[at].emergency is none }
  }

  spec last = run[run.size - 1]
  claim if last.lanes[at].last_end is some(end) and end.tick > run[0].now {
    end.reason is :emergency or not is_in_band(timing, end.tick)
  }

  // These two carry the induction. The next band's end comes before the limit of two cycles.
  claim identical(last.plan, run[0].plan)
  claim not has_held_up(last, at, timing.cycle + since_band(timing, last.now))

  if run.size > 1 {
    main_keeps_its_band(run[..run.size - 1], timing, at)
    step_keeps_band(run[run.size - 2], last, timing, at)
  }
}

proof fn step_keeps_band(before: Controller, after: Controller, timing: Timing, at: Size) {
  require is_step_while(before, after, is_in_step: true)
    and before.timing == timing
    and at < before.lanes.size
  require is_main(before, at) and before.plan.movements[at].kind is :vehicle(_, _)
  require if begins_band(timing, after.now - timing.band) { after.lanes[at].emergency is none }
  require not has_held_up(before, at, timing.cycle + since_band(timing, before.now))

  claim not has_held_up(after, at, timing.cycle + since_band(timing, after.now))
  claim if after.lanes[at].last_end is some(end)
      and after.lanes[at].last_end != before.lanes[at].last_end {
    end.reason is :emergency or not is_in_band(timing, end.tick)
  }

  prove before.plan.movements[at].min_green <= timing.band

  band_ends_each_cycle(timing, before.now + 1)
}

proof fn band_ends_each_cycle(timing: Timing, tick: Int) {
  require timing.band < timing.cycle

  claim if begins_band(timing, tick - timing.band) {
    since_band(timing, tick) == 0 and not is_in_band(timing, tick)
  } else {
    since_band(timing, tick) == since_band(timing, tick - 1) + 1
  }
}

// After a tick in step, take a main's rival that's green past its minimum, with no emergency of its
// own. No band has this tick, or any tick of a yellow and a clearance that began at the next one.
pub proof fn rival_clears_before_band(
  before: Controller,
  after: Controller,
  timing: Timing,
  main: Size,
  rival: Size,
  tick: Int,
) {
  require is_running_tick(before, after, is_in_step: true)
  require before.timing == timing and main < before.lanes.size and rival < before.lanes.size
  require is_main(before, main) and before.plan.are_rivals(rival, main)
  require after.lanes[rival].is_green() and after.lanes[rival].emergency is none
  require after.now - after.lanes[rival].signal.since >= after.plan.movements[rival].min_green
  require after.now <= tick
  require tick
    <= after.now + after.plan.movements[rival].yellow + after.plan.movements[rival].clearance

  claim not is_in_band(timing, tick)

  no_band_in_time_left(timing, after.now, tick)
}

proof fn no_band_in_time_left(timing: Timing, now: Int, tick: Int) {
  require timing.band > 0 and now <= tick < now + time_left(timing, now)

  claim not is_in_band(timing, tick)
}
