// Watches whether the mains are green for their bands. It goes by what the road sees.
import ./signal { Signal, Tick }
import ./timing { Timing }

pub type BandWatch {
  pub readonly is_in_step: Bool = true,  // as it will be for the next tick
  pub readonly bands: Int = 0,           // how many have begun under a timing
  pub readonly late: Int = 0,            // how many of those began with a main that wasn't green
}

pub fn BandWatch.new() -> BandWatch { BandWatch {} }

// `shown` has the lights of the tick `now`.
pub fn BandWatch.tick(edit self, timing: Timing, now: Tick, shown: [Signal]) {
  require timing.cycle > 0 and timing.mains.all(main => main < shown.size)

  are_all_green = timing.mains.all(main => shown[main].light is :green)
  phase = timing.phase(now)
  if phase == 0 {
    @bands += 1
    if not are_all_green { @late += 1 }
  }

  if are_all_green { @is_in_step = true } else if phase == timing.band - 1 { @is_in_step = false }
}

pub fn BandWatch.put_in_step(edit self) { @is_in_step = true }
