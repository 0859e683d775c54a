// The books on emergencies: who shares each request, which request goes first, and when one lapses
// or a responder overstays.
part of controller

const max_responders = 8

// The one request that a movement's responders share. It keeps its place in line when it's
// renewed.
pub data Emergency {
  place: Int,
  renewed: Tick,
  responders: List<Responder>,  // those that have neither released it nor overstayed
}

// An ambulance or the like, which shares a request. The protocol calls it a VEHICLE, but in the
// code that word is only for a kind of movement. Those with no name count as one.
pub data Responder { name: Name?, joined: Tick }

// A responder that overstayed, and the first tick at which it may ask again.
pub data Bar { name: Name?, until: Int }

pub type EmergencyRefusal = overstayed | too_many

pub spec fn Lane.expects(self, responder: Name?) -> Bool {
  @emergency is some(request) and any other in request.responders { other.name == responder }
}

pub fn Controller.request_emergency(edit self, at: Size, responder: Name? = none)
    fails EmergencyRefusal {
  require at < @lanes.size

  claim fails == is_denied(old self, at, responder)
  claim if fails {
    identical(self, old self)
  } else {
    takes_emergency(old self, self, at, responder)
  }

  if @lanes[at].bars.any(bar => bar.name == responder) { fail :overstayed }
  newcomer = Responder { name: responder, joined: @now }
  if edit @lanes[at].emergency is some(request) {
    if not request.responders.any(other => other.name == responder) {
      if request.responders.size >= max_responders { fail :too_many }
      request.responders.push(newcomer)
    }

    request.renewed = @now
  } else {
    @emergency_count += 1
    @lanes[at].emergency = Emergency {
      place: @emergency_count,
      renewed: @now,
      responders: [newcomer],
    }
  }
}

pub fn Controller.release_emergency(edit self, at: Size, responder: Name? = none) {
  require at < @lanes.size

  claim takes_release(old self, self, at, responder)

  edit request = @lanes[at].emergency else return
  request.responders.retain(other => other.name != responder)
  if request.responders.is_empty() { @lanes[at].emergency = none }
}

fn Controller.expire_emergencies(edit self, feedback: Feedback) {
  claim @timing == old @timing
  claim every at, was in old @lanes {
    lane = @lanes[at]
    lane == Lane { ..was, emergency: lane.emergency, bars: lane.bars }
      and lapses_on_time(old self, self, at, feedback)
  }

  for edit lane in @lanes {
    lane.bars.retain(bar => bar.until > @now + 1)
    match feedback.mode {
      :starting => {}
      :running => if lane.signal.light is :green { lane.limit_request(@plan, @now) }

      // No green is coming, and by a late reset the responder would be long gone.
      :stopping(_) | :flashing(_) => if lane.emergency is some(request)
          and @now - request.renewed >= @plan.emergency_hold {
        lane.emergency = none
      }
    }
  }
}

// A release can be lost on the way, so a request lapses once it has had its share of green. A
// sender can be stuck too, so a responder that stays up to the maximum is barred for a while.
fn Lane.limit_request(edit self, plan: Plan, now: Tick) {
  request = @emergency else return
  if @ticks_held(request.renewed, now) >= plan.emergency_hold {
    @emergency = none
    return
  }

  overstayed =
    request.responders.filter(responder => @ticks_held(responder.joined, now) >= plan.emergency_max)
  responders =
    request.responders.filter(responder => @ticks_held(responder.joined, now) < plan.emergency_max)
  @bars += overstayed.map(responder => Bar {
    name: responder.name,
    until: now + 1 + plan.emergency_max,
  })

  @emergency = if responders.is_empty() { none } else { Emergency { ..request, responders } }
}

// How much of this green will have come after a request by the end of the tick `now`. The tick
// during which it was sent was already partly over, and doesn't count.
fn Lane.ticks_held(self, sent: Tick, now: Tick) -> Int { now + 1 - max(sent + 1, @signal.since) }

// Whether a rival has asked for emergency passage, and this movement didn't ask first.
fn Controller.must_yield(self, at: Size) -> Bool {
  require at < @lanes.size

  claim result == is_outranked(self, at)

  @any_rival(at, rival => @lanes[rival].outranks(@lanes[at]))
}

fn Lane.outranks(self, other: Lane) -> Bool {
  request = @emergency else return false
  other_request = other.emergency else return true
  request.place < other_request.place
}
