// Decides who gets a green and for how long. Calls arrive between ticks, and lights change only at
// a tick.
import ./plan { Movement, Plan }
import ./signal { Signal }

pub type EndReason = gap_out | max_out | walk_done

pub data GreenEnd { tick: Int, reason: EndReason }

// All that the controller knows about one movement. Every time here is a tick's number.
pub data Lane {
  signal: Signal = Signal { light: :red, since: 0 },
  waiting_since: Int? = none,
  needed_until: Int = 0,  // the last tick for which its traffic needs the green that it has
  last_end: GreenEnd? = none,
}

pub type Controller {
  pub readonly plan: Plan,
  pub readonly now: Int = 0,
  pub readonly lanes: List<Lane>,
}

pub fn Controller.new(plan: Plan) -> Controller {
  Controller { plan, lanes: List.filled(plan.size(), Lane {}) }
}

// A detector has pulsed, or a button has been pressed.
pub fn Controller.call(edit self, at: Size) {
  edit lane = @lanes[at]
  if lane.signal.light is :green {
    if @plan.movements[at].kind is :vehicle(extension, _) {
      lane.needed_until = max(lane.needed_until, @now + extension)
    }
  } else if lane.waiting_since is none {
    lane.waiting_since = @now
  }
}

pub fn Controller.tick(edit self) {
  @run_timers()
  while @next_to_start() is some(at) { @start_green(at) }
}

fn Controller.run_timers(edit self) {
  now = @now + 1
  @lanes = List.filled_by(@lanes.size, at => @lane_at_tick(at, now))
  @now = now
}

// Returns a lane as it will be at the tick `now`, before any green starts.
fn Controller.lane_at_tick(self, at: Size, now: Int) -> Lane {
  var lane = @lanes[at]
  movement = @plan.movements[at]
  age = now - lane.signal.since
  match lane.signal.light {
    :green => if @reason_to_end(at, now) is some(reason) { lane.end_green(reason, now) }
    :yellow => if age >= movement.yellow { lane.signal = Signal { light: :clearance, since: now } }
    :clearance => if age >= movement.clearance { lane.signal = Signal { light: :red, since: now } }
    :red => {}
  }

  lane
}

// A vehicle's green rests until a rival wants the road. Its maximum is timed from that rival's
// call.
fn Controller.reason_to_end(self, at: Size, now: Int) -> EndReason? {
  lane = @lanes[at]
  movement = @plan.movements[at]
  age = now - lane.signal.since
  if age < movement.min_green { return none }
  :vehicle(_, max_green) = movement.kind else return :walk_done
  if not @has_rival_waiting(at, since: now) { return none }
  if now > lane.needed_until { return :gap_out }
  if age >= max_green and @has_rival_waiting(at, since: now - max_green) { return :max_out }
  none
}

fn Lane.end_green(edit self, reason: EndReason, now: Int) {
  @signal = Signal { light: :yellow, since: now }
  @last_end = GreenEnd { tick: now, reason }

  // A car that's caught by the yellow has already passed the detector, and won't call again.
  if now <= @needed_until { @waiting_since = now }
}

fn Controller.next_to_start(self) -> Size? {
  for at in 0..@lanes.size {
    if @may_start(at) { return at }
  }

  none
}

fn Controller.may_start(self, at: Size) -> Bool {
  since = @lanes[at].waiting_since else return false
  @is_road_clear(at) and not @owes_turn(at) and not @would_cut_in(at, since)
}

// Whether a rival has waited through some of this movement's last green, and is still waiting.
fn Controller.owes_turn(self, at: Size) -> Bool {
  @lanes[at].last_end is some(end) and @has_rival_waiting(at, since: end.tick - 1)
}

// A movement may pass a rival that called earlier, but only while some green holds that rival up
// anyway. That's how southbound joins northbound's green while the side street waits.
fn Controller.would_cut_in(self, at: Size, since: Int) -> Bool {
  @any_rival(at, rival => @lanes[rival].has_waited(since - 1) and not @faces_green(rival))
}

fn Controller.faces_green(self, at: Size) -> Bool {
  @any_rival(at, rival => @lanes[rival].signal.light is :green)
}

fn Controller.start_green(edit self, at: Size) {
  edit lane = @lanes[at]
  lane.signal = Signal { light: :green, since: @now }
  lane.waiting_since = none
}

fn Controller.is_road_clear(self, at: Size) -> Bool {
  @lanes[at].signal.light is :red
    and not @any_rival(at, rival => @lanes[rival].signal.light is not :red)
}

fn Controller.has_rival_waiting(self, at: Size, since: Int) -> Bool {
  @any_rival(at, rival => @lanes[rival].has_waited(since))
}

// Whether it has been waiting since that tick, or longer.
fn Lane.has_waited(self, since: Int) -> Bool { @waiting_since is some(called) and called <= since }

fn Controller.any_rival(self, at: Size, matches: fn(Size) -> Bool) -> Bool {
  for other in 0..@lanes.size {
    if @plan.are_rivals(at, other) and matches(other) { return true }
  }

  false
}
