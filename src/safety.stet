// The two safety rules, as claims state them. No code runs these.
import ./plan { Movement, Plan }
import ./signal { Signal }

// While a movement is green or yellow, each of its rivals is at a steady red, past its clearance.
pub spec fn are_separated(plan: Plan, signals: [Signal]) -> Bool {
  signals.size == plan.size() and every a in 0..signals.size {
    every b in 0..signals.size {
      if plan.are_rivals(a, b) and signals[a].light is :green | :yellow { signals[b].light is :red }
    }
  }
}

// Whether a head may show `after` at the tick `now`, if it showed `before` at the one before. A
// green leads only to a full yellow, and that only to a full clearance.
pub spec fn keeps_time(movement: Movement, before: Signal, after: Signal, now: Int) -> Bool {
  if after.light == before.light { return after.since == before.since }
  after.since == now and match before.light {
    :green => after.light is :yellow
    :yellow => after.light is :clearance and now - before.since >= movement.yellow
    :clearance => after.light is :red | :green and now - before.since >= movement.clearance
    :red => after.light is :green | :flashing_red
    :flashing_red => after.light is :clearance
  }
}
