// Wires the controller to the monitor. The road sees only what the monitor shows.
import ./controller { Controller }
import ./monitor { Monitor }
import ./plan { Plan }

pub type Cabinet { pub readonly controller: Controller, pub readonly monitor: Monitor }

pub fn Cabinet.new(plan: Plan) -> Cabinet {
  Cabinet { controller: Controller(plan), monitor: Monitor(plan) }
}

pub fn Cabinet.plan(self) -> read Plan { @controller.plan }

// All that a caller can do to the cabinet. Each number is a movement's position in the plan.
pub type Order = call(Size) | emergency(Size) | release(Size) | flash | reset

pub type Refusal = not_flashing | tripped

pub fn Cabinet.obey(edit self, order: Order) fails Refusal {
  match order {
    :call(at) => @controller.call(at)
    :emergency(at) => {
      // The driver has to know that no green is coming.
      if @monitor.mode.trip() is not none { fail :tripped }
      @controller.request_emergency(at)
    }
    :release(at) => @controller.release_emergency(at)
    :flash => @monitor.order_flash()
    :reset => if not @monitor.reset() { fail :not_flashing }
  }
}

pub fn Cabinet.tick(edit self) {
  @controller.tick(is_halted: @monitor.mode is not :running)
  @monitor.tick(@controller.lanes.map(lane => lane.signal.light))
}
