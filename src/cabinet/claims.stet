// The rules for the log and for one tick of the cabinet, as its claims state them. No code runs
// these. `before` and `after` are the cabinet on either side of the change.
part of cabinet

// Whether the log has gained just the entries that are due for the first `count` movements.
spec fn reports_ends(before: Cabinet, after: Cabinet, count: Int) -> Bool {
  added = after.ends.history[before.ends.history.size..]
  before.ends.history.is_prefix_of(after.ends.history)
    and added.map(entry => Int(entry.movement))
      == range_list(0, count).filter(at => has_ended(before, after, at))
    and every entry in added { is_true_entry(before, after, entry) }
}

spec fn has_ended(before: Cabinet, after: Cabinet, at: Int) -> Bool {
  before.monitor.shown[at].light is :green and after.monitor.shown[at].light is not :green
}

spec fn is_true_entry(before: Cabinet, after: Cabinet, entry: Entry) -> Bool {
  entry.tick == after.monitor.now
    and entry.length == entry.tick - before.monitor.shown[entry.movement].since
    and if after.monitor.mode is :running {
      is_true_reason(
        before.controller,
        after.controller,
        entry.movement,
        entry.reason,
        before.feedback(),
      )
    } else {
      entry.reason is :flash and after.monitor.mode.trip() is not none
    }
}

// The watch takes in each tick under a timing, and no other.
spec fn watches_bands(before: Cabinet, after: Cabinet) -> Bool {
  timing = after.controller.timing else return after.watch == before.watch
  watches_tick(before.watch, after.watch, timing, after.monitor)
}

// In step, no main stays on alone after a band while others wait for it.
spec fn strands_no_main(before: Cabinet, after: Cabinet) -> Bool {
  if before.watch.is_in_step {
    every at in 0..after.controller.lanes.size {
      not strands_other_main(after.controller, at, before.monitor)
    }
  }
}

// Once the monitor has tripped, a request stands just until its hold has passed, and nobody is
// barred. So a reset finds none from long ago.
spec fn lapses_while_tripped(before: Cabinet, after: Cabinet) -> Bool {
  if before.monitor.mode.trip() is none { return true }
  every at, lane in after.controller.lanes {
    was = before.controller.lanes[at]
    is_fresh = was.emergency is some(request)
      and after.monitor.now <= request.renewed + after.controller.plan.emergency_hold
    lane.emergency == (if is_fresh { was.emergency } else { none })
      and every bar in lane.bars { was.bars.has(bar) }
  }
}

// With nothing jammed, a monitor that's running doesn't trip.
spec fn raises_no_false_alarm(before: Cabinet, after: Cabinet) -> Bool {
  if before.monitor.mode is :running and after.jammed.is_empty() { after.monitor.mode is :running }
}

// No tick undoes a trip, or lets a green show during one. That takes an order to reset.
spec fn waits_for_reset(before: Cabinet, after: Cabinet) -> Bool {
  (if before.monitor.mode.trip() is some(trip) { after.monitor.mode.trip() == trip })
    and (if after.monitor.mode is :starting { before.monitor.mode is :starting })
    and if after.monitor.mode is not :running {
      every signal in after.monitor.shown { signal.light is not :green }
    }
}

// In normal running, the road is never all red while someone waits.
spec fn never_locks_up(before: Cabinet, after: Cabinet) -> Bool {
  if before.monitor.mode is :running
      and after.jammed.is_empty()
      and every signal in after.monitor.shown { signal.light is :red } {
    every lane in after.controller.lanes { lane.waiting_since is none }
  }
}
