// The first half of a tick, in which greens, yellows and clearances end.
part of controller

fn Controller.run_timers(edit self, feedback: Feedback) {
  claim every at in 0..@lanes.size { ends_on_time(old self, self, at, feedback) }
  claim every at in 0..@lanes.size { tracks_traffic(old self, self, at, feedback) }

  now = next_tick(@now)
  @lanes = List.filled_by(@lanes.size, at => @lane_at_tick(at, now, feedback))
  @now = now
}

// Returns a lane as it will be at the tick `now`, before any green starts.
fn Controller.lane_at_tick(self, at: Size, now: Tick, feedback: Feedback) -> Lane {
  require at < @lanes.size

  var lane = @lanes[at]
  movement = @plan.movements[at]
  age = now - lane.signal.since
  match lane.signal.light {
    :green if feedback.is_halted() => lane.end_green(:flash, now)
    :green => if @reason_to_end(at, now, feedback) is some(reason) { lane.end_green(reason, now) }
    :yellow => if age >= movement.yellow { lane.signal = Signal { light: :clearance, since: now } }
    :clearance => if age >= movement.clearance { lane.signal = Signal { light: :red, since: now } }
    :red | :flashing_red => {}
  }

  if @is_main(at) { lane.join_line(now) }
  lane
}

// Returns none if the green goes on. Where several reasons are true, the first here is given. A
// vehicle movement's green rests until a rival wants the road, and its maximum and its split are
// timed from that rival's call.
fn Controller.reason_to_end(self, at: Size, now: Tick, feedback: Feedback) -> EndReason? {
  require at < @lanes.size

  lane = @lanes[at]
  movement = @plan.movements[at]
  age = now - lane.signal.since
  if @must_yield(at) { return :emergency }
  if lane.emergency is not none or age < movement.min_green { return none }
  :vehicle(_, max_green) = movement.kind else return :walk_done
  if not @has_rival_waiting(at, since: now) { return none }

  // In step, a main neither gaps out nor maxes out, and it ignores its split.
  if feedback.is_in_step and @timing is some(timing) and timing.mains.has(at) {
    return if @must_force_main_off(at, now, timing, feedback) { :force_off } else { none }
  }

  if now > lane.needed_until { return :gap_out }
  if @has_kept_waiting(at, now, max_green) { return :max_out }
  if @has_used_split(at, now) { return :force_off }
  if feedback.is_in_step and @must_clear_for_band(at, now) { return :force_off }
  none
}

// A main in step that has had its minimum gives way to a waiting rival in three ways.
fn Controller.must_force_main_off(
  self,
  at: Size,
  now: Tick,
  timing: Timing,
  feedback: Feedback,
) -> Bool {
  require at < @lanes.size
  proved require @timing == timing

  // Its band has just ended.
  past_band = timing.phase(now) - timing.band
  if past_band == 0 { return true }

  // It outlasted the band, and another main has gone. If it stayed on alone, the others would miss
  // the next band.
  if past_band > 0 and not feedback.are_mains_green and @has_kept_waiting(at, now, past_band + 1) {
    return true
  }

  // It has reached the limit of two cycles. If the timing keeps changing, its band may never end.
  @has_kept_waiting(at, now, 2 * timing.cycle)
}

// Whether one more tick of green would run its clearance past its split.
fn Controller.has_used_split(self, at: Size, now: Tick) -> Bool {
  require at < @lanes.size

  movement = @plan.movements[at]
  @lanes[at].split is some(split)
    and @has_kept_waiting(at, now, max(split - movement.yellow - movement.clearance, 0))
}

// Whether one more tick of green would run its clearance into a rival main's band.
fn Controller.must_clear_for_band(self, at: Size, now: Tick) -> Bool {
  require at < @lanes.size

  movement = @plan.movements[at]
  @timing is some(timing)
    and timing.time_left(now) <= movement.yellow + movement.clearance
    and @any_rival(at, rival => @is_main(rival))
}

// Whether a rival has waited through that many ticks of this green.
fn Controller.has_kept_waiting(self, at: Size, now: Tick, ticks: Size) -> Bool {
  require at < @lanes.size

  now - @lanes[at].signal.since >= ticks and @has_rival_waiting(at, since: now - ticks)
}
