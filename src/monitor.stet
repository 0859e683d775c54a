// Stands between the controller and the signal heads, and trusts nothing that it's asked to show.
// It keeps its own time and its own record of the lights, and uses none of the controller's code.
import ./plan { Movement, Plan }
import ./safety { are_separated, keeps_time }
import ./signal { Light, Signal, Tick, next_tick }

pub type Trip = ordered | conflict(Size, Size) | bad_sequence(Size)

// The controller's lights are shown only while it's `running`.
pub type Mode = starting | running | stopping(Trip) | flashing(Trip)

pub type Monitor {
  pub readonly plan: Plan,
  pub readonly now: Tick = 0,
  pub readonly mode: Mode = :starting,
  pub readonly shown: List<Signal>,

  // The lights can't tell this, since they flash on if a reset and a flash come within one tick.
  pub readonly flash_began: Tick = 0,
}
  // Rivals are never shown green together, whatever the controller asks for.
  claim are_separated(@plan, @shown)

  // Any movement may have been green when the last run of the server ended. So nothing is green
  // until every yellow and clearance could have run out.
  claim if any signal in @shown { signal.light is :green } {
    every movement in @plan.movements { @now > movement.yellow + movement.clearance }
  }

  // Each movement begins with a clearance that's as long as its yellow and its clearance together.
  claim every at, movement in @plan.movements {
    (@shown[at] == Signal { light: :clearance, since: 0 })
      == (@now < movement.yellow + movement.clearance)
  }
  claim if @mode is :running {
    every movement in @plan.movements { @now >= movement.yellow + movement.clearance }
  }

  // Lights change only as one tick passes, and then no yellow or clearance is cut short.
  claim every method {
    identical(@plan, old @plan)
      and if @now == old @now {
        @shown == old @shown
      } else {
        @now == old @now + 1 and every at, signal in @shown {
          keeps_time(@plan.movements[at], (old @shown)[at], signal, @now)
        }
      }
  }

  // Only a reset undoes a trip.
  claim every method except [reset] {
    if (old @mode).trip() is some(trip) { @mode.trip() == trip }
  }

  // A flash begins only as a tick passes, and `flash_began` is that tick for as long as it lasts.
  claim every method {
    if @mode is :flashing(_) {
      if (old @mode) is :flashing(_) {
        @flash_began == old @flash_began
      } else {
        @flash_began == @now and @now > old @now
      }
    }
  }

  claim if @mode is :flashing(_) {
    every signal in @shown { signal.light is :flashing_red }
  }
  claim if @mode is :starting {
    every signal in @shown { signal.light is not :green }
  }
  claim if @mode is :running {
    every signal in @shown { signal.light is not :flashing_red }
  }

// Anything may have been showing before a restart, so every movement begins with a clearance.
pub fn Monitor.new(plan: Plan) -> Monitor {
  Monitor { plan, shown: List.filled(plan.size(), Signal { light: :clearance, since: 0 }) }
}

pub fn Mode.trip(self) -> Trip? {
  match self {
    :stopping(trip) | :flashing(trip) => trip
    :starting | :running => none
  }
}

// An earlier trip keeps its cause.
pub fn Monitor.order_flash(edit self) {
  if @mode.trip() is none { @mode = :stopping(:ordered) }
}

// Returns false, and changes nothing, unless the lights are flashing.
pub fn Monitor.reset(edit self) -> Bool {
  if @mode is not :flashing(_) { return false }
  @mode = :starting
  true
}

// Whether it's flashing now, but hasn't been without a break since that tick.
pub fn Monitor.is_stale(self, tick: Tick) -> Bool {
  @mode is :flashing(_) and not (@flash_began <= tick <= @now)
}

// `wanted` has the light that the controller asks for on each movement.
pub fn Monitor.tick(edit self, wanted: [Light]) {
  require wanted.size == @shown.size

  claim @now == old @now + 1 and @shown.size == old @shown.size
  claim if @mode is :running {
    every at, signal in @shown { signal.light == wanted[at] }
  }

  claim if @mode is not :running {
    every signal in @shown { signal.light is not :green }
  }

  now = next_tick(@now)
  if @mode is :running and @find_fault(wanted, now) is some(trip) { @mode = :stopping(trip) }
  if @mode is :stopping(trip) and @shown.all(signal => signal.light is :red | :flashing_red) {
    @mode = :flashing(trip)
    @flash_began = now
  }

  @shown = List.filled_by(@shown.size, at => {
    light = match @mode {
      :running => wanted[at]
      :starting | :stopping(_) => toward_red(@shown[at], @plan.movements[at], now)
      :flashing(_) => Light.flashing_red
    }

    if light == @shown[at].light { @shown[at] } else { Signal { light, since: now } }
  })

  @now = now

  // The controller gets the lights back once it agrees that they're all red.
  if @mode is :starting
      and @shown.all(signal => signal.light is :red)
      and wanted.all(light => light is :red) {
    @mode = :running
  }
}

fn Monitor.find_fault(self, wanted: [Light], now: Tick) -> Trip? {
  require wanted.size == @shown.size

  // It finds a fault whenever there is one, and never otherwise.
  claim (result is none) == every at, light in wanted {
    find_conflict(@plan, wanted, at) is none
      and may_show(@shown[at], light, @plan.movements[at], now)
  }

  for at in 0..wanted.size {
    invariant every done in 0..at { find_conflict(@plan, wanted, done) is none }

    if find_conflict(@plan, wanted, at) is some(rival) { return :conflict(at, rival) }
  }

  for at, light in wanted {
    if not may_show(@shown[at], light, @plan.movements[at], now) { return :bad_sequence(at) }
  }

  none
}

// Returns a rival that hasn't stopped and cleared for this movement's green or yellow.
fn find_conflict(plan: Plan, wanted: [Light], at: Size) -> Size? {
  require at < wanted.size and wanted.size == plan.size()

  claim (result is none) == every other, light in wanted {
    if wanted[at] is :green | :yellow and plan.are_rivals(at, other) { light is :red }
  }

  if wanted[at] is not :green | :yellow { return none }
  for other, light in wanted {
    if plan.are_rivals(at, other) and light is not :red { return other }
  }

  none
}

fn may_show(signal: Signal, next: Light, movement: Movement, now: Tick) -> Bool {
  age = now - signal.since
  match (signal.light, next) {
    (:green, :green | :yellow) | (:yellow, :yellow) | (:clearance, :clearance) => true
    (:yellow, :clearance) => age >= movement.yellow
    (:clearance, :red | :green) => age >= movement.clearance
    (:red, :red | :green) => true
    else => false
  }
}

// The quickest way to a steady red that skips nothing.
fn toward_red(signal: Signal, movement: Movement, now: Tick) -> Light {
  age = now - signal.since
  match signal.light {
    :green => :yellow
    :yellow => if age >= movement.yellow { :clearance } else { :yellow }
    :clearance => if age >= clearance_length(signal, movement) { :red } else { :clearance }
    :red => :red
    :flashing_red => :clearance  // Drivers may still be crossing, as at a stop sign.
  }
}

// The clearance that the server starts with also stands in for a yellow that a restart cut off.
fn clearance_length(signal: Signal, movement: Movement) -> Int {
  if signal.since == 0 { movement.yellow + movement.clearance } else { movement.clearance }
}
