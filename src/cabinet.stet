// Wires the controller to the monitor. The road sees only what the monitor shows.
import ./controller { Controller, EndReason }
import ./end_log { EndLog, Entry }
import ./monitor { Monitor }
import ./plan { Plan }
import ./signal { Light }

pub type Cabinet {
  pub readonly controller: Controller,
  pub readonly monitor: Monitor,
  pub readonly ends: EndLog = EndLog(),
  jammed: Set<Size> = Set(),  // the controller's outputs that are stuck on green
}

pub fn Cabinet.new(plan: Plan) -> Cabinet {
  Cabinet { controller: Controller(plan), monitor: Monitor(plan) }
}

pub fn Cabinet.plan(self) -> read Plan { @controller.plan }

// All that a caller can do to the cabinet. Each number is a movement's position in the plan.
pub type Order = call(Size) | emergency(Size) | release(Size) | jam(Size) | flash | reset

pub type Refusal = not_flashing | not_running | tripped

pub fn Cabinet.obey(edit self, order: Order) fails Refusal {
  match order {
    :call(at) => @controller.call(at)
    :emergency(at) => {
      // The driver has to know that no green is coming.
      if @monitor.mode.trip() is not none { fail :tripped }
      @controller.request_emergency(at)
    }
    :release(at) => @controller.release_emergency(at)
    :jam(at) => {
      if @monitor.mode is not :running { fail :not_running }
      @jammed.add(at)
    }
    :flash => @monitor.order_flash()
    :reset => {
      if not @monitor.reset() { fail :not_flashing }
      @jammed = Set()
    }
  }
}

pub fn Cabinet.tick(edit self) {
  before = @monitor.shown
  @controller.tick(is_halted: @monitor.mode is not :running)
  @monitor.tick(List.filled_by(before.size, at => @output(at)))

  // The log is of what the road saw, which after a fault isn't what the controller meant.
  tick = @monitor.now
  for at, signal in before {
    if signal.light is :green and @monitor.shown[at].light is not :green {
      @ends.add(Entry { movement: at, tick, length: tick - signal.since, reason: @why_ended(at) })
    }
  }
}

fn Cabinet.output(self, at: Size) -> Light {
  if @jammed.has(at) { :green } else { @controller.lanes[at].signal.light }
}

fn Cabinet.why_ended(self, at: Size) -> EndReason {
  if @monitor.mode is not :running { return :flash }
  @controller.lanes[at].last_end?.reason else panic("the controller ended this green")
}
