// Watches whether the mains are green for their bands. It goes by what the road sees.
import ./bands { watches_tick }
import ./monitor { Monitor }
import ./timing { Timing }

pub type BandWatch {
  pub readonly is_in_step: Bool = true,  // as it will be for the next tick
  pub readonly bands: Int = 0,           // how many have begun under a timing
  pub readonly late: Int = 0,            // how many of those began with a main that wasn't green
}

pub fn BandWatch.new() -> BandWatch { BandWatch {} }

pub fn BandWatch.tick(edit self, timing: Timing, road: Monitor) {
  require 0 < timing.band < timing.cycle and timing.mains.all(main => main < road.shown.size)

  claim watches_tick(old self, self, timing, road)

  are_mains_green = timing.are_mains_green(road.shown)
  phase = timing.phase(road.now)
  if phase == 0 {
    @bands += 1
    if not are_mains_green { @late += 1 }
  }

  if are_mains_green { @is_in_step = true } else if phase == timing.band - 1 { @is_in_step = false }
}

pub fn BandWatch.put_in_step(edit self) { @is_in_step = true }
