// The proofs that a green neither gives up on a car that's still coming, nor maxes out for one that
// came before it. No code runs these.
import ./controller { Controller }
import ./orders { takes_call }
import ./rules { is_main }
import ./runs { is_run }

// Take any run that begins with a pulse, at any light, and lasts no longer than the extension. At
// its end that movement is green or waiting, and its last green didn't gap out in the meantime.
pub proof fn car_gets_its_extension(run: [Controller], at: Size, extension: Int) {
  require run.size > 1 and is_run(run)
  require at < run[0].lanes.size and takes_call(run[0], run[1], at)
  require run[0].plan.movements[at].kind is :vehicle(ticks, _) and ticks == extension
  require run[run.size - 1].now <= run[0].now + extension

  spec lane = run[run.size - 1].lanes[at]
  claim at < run[run.size - 1].lanes.size
  claim lane.is_green() or lane.waiting_since is not none
  claim if lane.last_end is some(end) and end.tick > run[0].now { end.reason is not :gap_out }

  // This carries the induction.
  claim lane.needed_until >= run[0].now + extension

  if run.size > 2 { car_gets_its_extension(run[..run.size - 1], at, extension) }
}

// Take any run that begins while a movement isn't green, and in which it gets no more pulses. None
// of its greens maxes out. Unless it's a main, it calls again only if a rival's emergency, a band
// or its split cut its green off.
pub proof fn one_car_gets_one_green(run: [Controller], at: Size, max_green: Int) {
  require is_run(run) and every state in run { at < state.lanes.size }
  require not run[0].lanes[at].is_green()
  require run[0].plan.movements[at].kind is :vehicle(_, ticks) and ticks == max_green
  require every step in 1..run.size { not takes_call(run[step - 1], run[step], at) }

  spec last = run[run.size - 1]
  spec lane = last.lanes[at]
  claim if lane.last_end is some(end) and end.tick > run[0].now {
    end.reason is :emergency
      or (end.reason is :force_off and any state in run {
        state.timing is not none or state.lanes[at].split is not none
      })
      or (end.reason is :gap_out
        and (lane.waiting_since is none or any state in run { is_main(state, at) }))
  }

  // These two carry the induction.
  claim identical(last.plan, run[0].plan) and last.now >= run[0].now
  claim if lane.is_green() { lane.needed_until < lane.signal.since + max_green }

  if run.size > 1 { one_car_gets_one_green(run[..run.size - 1], at, max_green) }
}
