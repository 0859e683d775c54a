// Wires the controller to the monitor. The road sees only what the monitor shows.
part cabinet/claims

import ./band_watch { BandWatch }
import ./bands { strands_other_main, watches_tick }
import ./controller { Controller, EmergencyRefusal, EndReason, Feedback }
import ./end_log { EndLog, Entry }
import ./fairness { is_fair_change }
import ./monitor { Monitor }
import ./orders {
  is_denied, takes_call, takes_emergency, takes_release, takes_split, takes_timing, is_good_timing,
}
import ./plan { Name, Plan }
import ./rules { is_main, is_proper_tick, is_true_reason }
import ./signal { Light, Tick }
import ./timing { Timing, TimingRefusal }

pub type Cabinet {
  pub readonly controller: Controller,
  pub readonly monitor: Monitor,
  pub readonly ends: EndLog = EndLog(),
  pub readonly watch: BandWatch = BandWatch(),
  jammed: Set<Size> = Set(),  // the controller's outputs that are stuck on green
}
  claim identical(@monitor.plan, @controller.plan) and @monitor.now == @controller.now

  // While the monitor is running, the road sees the controller's lights, unless they're jammed.
  claim if @monitor.mode is :running {
    every at, lane in @controller.lanes {
      shown = @monitor.shown[at]
      @jammed.has(at) or shown == lane.signal or (shown.light is :red and lane.signal.light is :red)
    }
  }

  claim every method { is_fair_change(old @controller, @controller) }

  // The log gains one true entry for each green that leaves the road, and never changes otherwise.
  claim every method { reports_ends(old self, self, @plan().size()) }

pub fn Cabinet.new(plan: Plan) -> Cabinet {
  Cabinet { controller: Controller(plan), monitor: Monitor(plan) }
}

pub fn Cabinet.plan(self) -> read Plan { @controller.plan }

// All that a caller can do to the cabinet. Each Size is a movement's position in the plan.
pub type Order =
  | call(Size)
  | emergency(Size, responder: Name?)
  | release(Size, responder: Name?)
  | jam(Size)
  | flash
  | reset(seen: Tick?)  // a tick at which the caller saw the flash
  | coordinate(Timing)
  | free
  | split(Size, ticks: Size)

pub type Refusal = not_flashing | not_running | stale | tripped

pub fn Cabinet.obey(edit self, order: Order) fails Refusal | EmergencyRefusal | TimingRefusal {
  require if order is :call(at) | :emergency(at, _) | :release(at, _) | :jam(at) | :split(at, _) {
    at < @plan().size()
  }

  require if order is :coordinate(timing) { timing.mains.all(main => main < @plan().size()) }

  // An order is refused only in the wrong mode or flash, by a limit on emergencies or as a bad
  // timing or split, and then it changes nothing.
  spec mode = old @monitor.mode
  claim fails == match order {
    :emergency(at, responder) =>
      mode is :stopping(_) | :flashing(_) or is_denied(old @controller, at, responder)
    :jam(_) => mode is not :running
    :reset(seen) => mode is not :flashing(_)
      or (seen is some(tick) and (tick < old @monitor.flash_began or tick > old @monitor.now))
    :coordinate(timing) => not is_good_timing(old @controller.plan, timing)
    :split(_, ticks) => ticks > 3000
    :call(_) | :release(_, _) | :flash | :free => false
  }

  claim if fails { identical(self, old self) }

  // Otherwise it's carried out.
  claim if succeeds {
    match order {
      :call(at) => takes_call(old @controller, @controller, at)
      :emergency(at, responder) => takes_emergency(old @controller, @controller, at, responder)
      :release(at, responder) => takes_release(old @controller, @controller, at, responder)
      :coordinate(timing) => takes_timing(old @controller, @controller, timing)
      :free => takes_timing(old @controller, @controller, none)
      :split(at, ticks) => takes_split(old @controller, @controller, at, ticks)
      :jam(_) | :flash | :reset(_) => identical(@controller, old @controller)
    }
  }

  claim if succeeds {
    match order {
      :flash => @monitor.mode.trip() is not none
      :reset(_) => @monitor.mode is :starting and @jammed.is_empty()
      else => @monitor.mode == mode
    }
  }

  claim if order is not :jam(_) | :reset(_) { identical(@jammed, old @jammed) }

  // No order changes the counts of bands, and only `free` puts the junction back in step.
  claim @watch.bands == old @watch.bands and @watch.late == old @watch.late
  claim @watch.is_in_step == (old @watch.is_in_step or order is :free)

  // No order withdraws a responder's request but its own release.
  claim every at, was in old @controller.lanes {
    every responder: Name? {
      if was.expects(responder) and order != :release(at, responder) {
        @controller.lanes[at].expects(responder)
      }
    }
  }

  match order {
    :call(at) => @controller.call(at)
    :emergency(at, responder) => {
      // The driver has to know that no green is coming.
      if @monitor.mode.trip() is not none { fail :tripped }
      @controller.request_emergency(at, responder)
    }
    :release(at, responder) => @controller.release_emergency(at, responder)
    :jam(at) => {
      if @monitor.mode is not :running { fail :not_running }
      @jammed.add(at)
    }
    :flash => @monitor.order_flash()
    :reset(seen) => {
      if seen is some(tick) and @monitor.is_stale(tick) { fail :stale }
      if not @monitor.reset() { fail :not_flashing }
      @jammed = Set()
    }
    :coordinate(timing) => @controller.coordinate(timing)
    :free => {
      @controller.drop_timing()
      @watch.put_in_step()
    }
    :split(at, ticks) => @controller.set_split(at, ticks)
  }
}

pub fn Cabinet.tick(edit self) {
  claim @monitor.now == old @monitor.now + 1
  claim is_proper_tick(old @controller, @controller, (old self).feedback())
  claim watches_bands(old self, self)
  claim strands_no_main(old self, self)
  claim lapses_while_tripped(old self, self)
  claim raises_no_false_alarm(old self, self)
  claim waits_for_reset(old self, self)
  claim never_locks_up(old self, self)

  before = @monitor.shown
  @controller.tick(@feedback())
  outputs = List.filled_by(before.size, at => {
    if @jammed.has(at) { Light.green } else { @controller.lanes[at].signal.light }
  })

  @monitor.tick(outputs)
  if @controller.timing is some(timing) { @watch.tick(timing, @monitor) }

  // Settling this before the loop keeps its proof short.
  prove raises_no_false_alarm(old self, self)

  // The log is of what the road saw, which after a fault isn't what the controller meant.
  tick = @monitor.now
  for at, signal in before {
    invariant reports_ends(old self, self, at)

    if signal.light is :green and @monitor.shown[at].light is not :green {
      @ends.add(Entry { movement: at, tick, length: tick - signal.since, reason: @why_ended(at) })
    }
  }
}

fn Cabinet.feedback(self) -> Feedback {
  claim result.mode == @monitor.mode and result.is_in_step == @watch.is_in_step
  claim result.are_mains_green == every at, signal in @monitor.shown {
    if is_main(@controller, at) { signal.light is :green }
  }

  Feedback {
    mode: @monitor.mode,
    is_in_step: @watch.is_in_step,
    are_mains_green: @controller.timing is not some(timing)
      or timing.are_mains_green(@monitor.shown),
  }
}

fn Cabinet.why_ended(self, at: Size) -> EndReason {
  require at < @controller.lanes.size

  if @monitor.mode is not :running { return :flash }
  @controller.lanes[at].last_end?.reason else panic("the controller ended this green")
}
