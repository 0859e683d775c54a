// The orders that come between ticks, apart from those for an emergency. None changes a light.
part of controller

const max_split = 3000

// A detector has pulsed, or a button has been pressed.
pub fn Controller.call(edit self, at: Size) {
  require at < @lanes.size

  claim @lanes[at].is_green() or @lanes[at].waiting_since is not none
  claim takes_call(old self, self, at)

  edit lane = @lanes[at]
  if @plan.movements[at].kind is :vehicle(extension, _) { lane.need_until(@now + extension) }
  lane.join_line(@now)
}

// Replaces any other timing. Each main calls, with no extension.
pub fn Controller.coordinate(edit self, timing: Timing) fails TimingRefusal {
  require timing.mains.all(main => main < @lanes.size)

  claim fails == not is_good_timing(old @plan, timing)
  claim if fails { identical(self, old self) } else { takes_timing(old self, self, timing) }

  if not timing.suits(@plan) { fail :bad_timing }
  @timing = timing
  for at, edit lane in @lanes {
    if timing.mains.has(at) { lane.join_line(@now) }
  }
}

pub fn Controller.drop_timing(edit self) {
  claim takes_timing(old self, self, none)

  @timing = none
}

// Replaces any other split. 0 drops it.
pub fn Controller.set_split(edit self, at: Size, ticks: Size) fails TimingRefusal {
  require at < @lanes.size

  claim fails == (ticks > 3000)
  claim if fails { identical(self, old self) } else { takes_split(old self, self, at, ticks) }

  if ticks > max_split { fail :bad_timing }
  @lanes[at].split = if ticks == 0 { none } else { ticks }
}
