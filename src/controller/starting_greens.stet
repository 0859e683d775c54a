// The second half of a tick, in which each movement that has the right to a green gets one.
part of controller

fn Controller.start_greens(edit self, feedback: Feedback) {
  claim only_starts(old self, self) and is_fair_change(old self, self)
  claim every at in 0..@lanes.size { starts_in_turn(old self, self, at, feedback) }
  claim every at in 0..@lanes.size { has_reason_to_wait(self, at, feedback) }
  claim if every lane in @lanes { lane.signal.light is :red } {
    every lane in @lanes { lane.waiting_since is none and lane.emergency is none }
  }

  while @next_to_start(feedback) is some(at) {
    invariant only_starts(old self, self) and is_fair_change(old self, self)
    invariant every other in 0..@lanes.size { starts_in_turn(old self, self, other, feedback) }

    @lanes[at].start_green(@plan.movements[at], @now)
  }

  proof if every lane in @lanes { lane.signal.light is :red } { nobody_is_stuck(self, feedback) }
}

fn Controller.next_to_start(self, feedback: Feedback) -> Size? {
  claim if result is some(at) { at < @lanes.size }

  claim if result is none {
    every at in 0..@lanes.size {
      @may_start(at, feedback) returns _ and not @may_start(at, feedback)
    }
  }

  for at in 0..@lanes.size {
    invariant every done in 0..at {
      @may_start(done, feedback) returns _ and not @may_start(done, feedback)
    }

    if @may_start(at, feedback) { return at }
  }

  none
}

fn Controller.may_start(self, at: Size, feedback: Feedback) -> Bool {
  require at < @lanes.size

  claim result or has_reason_to_wait(self, at, feedback)

  if not @is_road_clear(at) or @must_yield(at) { return false }
  if @lanes[at].emergency is not none { return true }
  since = @lanes[at].waiting_since else return false
  not @owes_turn(at) and not @would_cut_in(at, since, feedback)
}

// Whether a rival has waited through some of this movement's last green, and is still waiting.
fn Controller.owes_turn(self, at: Size) -> Bool {
  require at < @lanes.size

  @lanes[at].last_end is some(end) and @has_rival_waiting(at, since: end.tick - 1)
}

// A movement may pass a rival that called earlier, but only while some green holds that rival up
// anyway. That's how southbound joins northbound's green while the side street waits. Calls in
// the same tick go by the plan's order. In step, it passes a main only if its turn can be over
// before the band.
fn Controller.would_cut_in(self, at: Size, since: Tick, feedback: Feedback) -> Bool {
  require at < @lanes.size

  is_too_late = feedback.is_in_step
    and @timing is some(timing)
    and timing.time_left(@now) < @plan.movements[at].shortest_turn()
  @any_rival(at, rival => {
    @lanes[rival].has_waited(if rival < at { since } else { since - 1 })
      and (not @faces_green(rival) or (is_too_late and @is_main(rival)))
  })
}

fn Controller.faces_green(self, at: Size) -> Bool {
  require at < @lanes.size

  @any_rival(at, rival => @lanes[rival].signal.light is :green)
}

fn Controller.is_road_clear(self, at: Size) -> Bool {
  require at < @lanes.size

  @lanes[at].signal.light is :red
    and not @any_rival(at, rival => @lanes[rival].signal.light is not :red)
}
