// A timing lines the junction up with its neighbors, by keeping a band of green for the main street
// in every cycle.
import ./orders { is_good_timing }
import ./plan { Plan }
import ./rules
import ./signal { Signal, Tick }

const max_cycle = 3000

// A band lasts `band` ticks. One begins at `start`, and every `cycle` ticks before and after.
pub data Timing { cycle: Size, start: Tick, band: Size, mains: List<Size> }

pub type TimingRefusal = bad_timing

// Whether the mains can all be green for a band, with room for any one rival between two bands.
pub fn Timing.suits(self, plan: Plan) -> Bool {
  require @mains.all(main => main < plan.size())

  claim result == is_good_timing(plan, self)

  if not (0 < @band < @cycle <= max_cycle) { return false }
  for place, main in @mains {
    movement = plan.movements[main]
    if @mains[..place].has(main) or @band < movement.min_green { return false }

    room = @cycle - @band - movement.yellow - movement.clearance
    for other, rival in plan.movements {
      if plan.are_rivals(main, other) and (@mains.has(other) or room < rival.shortest_turn()) {
        return false
      }
    }
  }

  true
}

pub fn Timing.are_mains_green(self, shown: [Signal]) -> Bool {
  require @mains.all(main => main < shown.size)

  @mains.all(main => shown[main].light is :green)
}

// How many ticks before this one the latest band began.
pub fn Timing.phase(self, now: Tick) -> Int {
  require @cycle > 0

  claim 0 <= result < @cycle
  claim every ticks in 0..@cycle { (result == ticks) == rules.begins_band(self, now - ticks) }
  claim (result < @band) == rules.is_in_band(self, now)
  claim if result >= @band { result - @band == rules.since_band(self, now) }

  (now - @start).floor_mod(@cycle)
}

// The ticks until the next band begins, or 0 during a band.
pub fn Timing.time_left(self, now: Tick) -> Int {
  require @cycle > 0 and @band > 0

  claim result == rules.time_left(self, now)

  phase = @phase(now)
  if phase < @band { 0 } else { @cycle - phase }
}
