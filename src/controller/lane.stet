// One movement, as the controller keeps it.
part of controller

pub type EndReason = gap_out | max_out | force_off | walk_done | emergency | flash

pub data GreenEnd { tick: Tick, reason: EndReason }

// All that the controller knows about one movement.
pub data Lane {
  signal: Signal = Signal { light: :red, since: 0 },
  waiting_since: Tick? = none,
  needed_until: Int = 0,  // the last tick for which its traffic needs a green
  last_end: GreenEnd? = none,
  emergency: Emergency? = none,
  bars: List<Bar> = [],
  split: Size? = none,  // the most ticks that its turn may take, once a rival is waiting
}

spec fn Lane.is_consistent(self, now: Tick) -> Bool {
  @signal.light is not :flashing_red
    and @signal.since <= now
    and (if @last_end is some(end) { end.tick <= now })
    and (if @emergency is some(request) {
      every responder in request.responders { responder.joined <= now }
    })
    and if @waiting_since is some(called) {
      @signal.light is not :green and called <= now and not was_green_after(self, called)
    } else {
      @is_green() or @needed_until <= now  // No traffic is left behind without a call.
    }
}

pub spec fn Lane.is_green(self) -> Bool { @signal.light is :green }

// A second call doesn't lose the first's place.
fn Lane.join_line(edit self, now: Tick) {
  if @signal.light is not :green and @waiting_since is none { @waiting_since = now }
}

// Whether it has been waiting since that tick, or longer.
fn Lane.has_waited(self, since: Int) -> Bool { @waiting_since is some(called) and called <= since }

fn Lane.need_until(edit self, tick: Int) { @needed_until = max(@needed_until, tick) }

fn Lane.start_green(edit self, movement: Movement, now: Tick) {
  @signal = Signal { light: :green, since: now }
  if @waiting_since is not none { @need_until(now + movement.min_green - 1) }
  @waiting_since = none
}

fn Lane.end_green(edit self, reason: EndReason, now: Tick) {
  @signal = Signal { light: :yellow, since: now }
  @last_end = GreenEnd { tick: now, reason }

  // Traffic that's caught by the yellow has already called, and won't call again.
  // Before a flash, the monitor may have refused to show the green's last tick too.
  first_lost_tick = if reason is :flash { now - 1 } else { now }
  if first_lost_tick <= @needed_until { @waiting_since = now }
}
