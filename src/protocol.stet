// A request is one datagram, `ID COMMAND [ARGUMENTS]`, and so is its reply, which begins with
// `ok ID` or `error ID`.
import ./cabinet { Cabinet, Order, Refusal }
import ./controller { EmergencyRefusal }
import ./monitor { Mode, Trip }
import ./plan { Name, Plan }
import ./timing { Timing, TimingRefusal }

pub const max_request_size = 512
const max_ends_per_reply = 16

type BadRequest = bad_command | unknown_movement | wrong_kind

// Returns none for a datagram that doesn't begin with an id. A reply never does, so two servers
// can't be tricked into answering each other forever.
pub fn answer(edit cabinet: Cabinet, datagram: [u8]) -> Text? {
  words = (try datagram.utf8()).words().list()
  id = try (try words.first()).to_u64()
  details = run_command(edit cabinet, words[1..]) catch e {
    return match e {
      BadRequest(reason) => "error {id} {reason.name}\n"
      Refusal(reason) => "error {id} {reason.name}\n"
      EmergencyRefusal(reason) => "error {id} {reason.name}\n"
      TimingRefusal(reason) => "error {id} {reason.name}\n"
    }
  }

  "ok {id}\n{details}"
}

// Returns the lines of the reply that follow the first.
fn run_command(edit cabinet: Cabinet, words: [Str]) -> Text {
  match words {
    ["lights"] => describe_lights(cabinet)
    ["timing"] =>
      "{describe_timing(cabinet)}\nbands {cabinet.watch.bands} late {cabinet.watch.late}\n"
    ["splits"] => describe_splits(cabinet)
    ["ends"] => describe_ends(cabinet, after: 0)
    ["ends", after] => describe_ends(cabinet, parse_size(after) else fail BadRequest.bad_command)
    else => {
      cabinet.obey(parse_order(cabinet.plan(), words))
      ""
    }
  }
}

fn parse_size(word: Str) -> Size? { Size.of(try word.parse_digits(10)) }

fn parse_order(plan: Plan, words: [Str]) -> Order fails BadRequest {
  match words {
    ["pulse", name] => :call(find_vehicle_movement(plan, name))
    ["press", name] => :call(find_crossing(plan, name))
    ["emergency", name, ..] => {
      responder = parse_responder_name(words[2..])
      :emergency(find_vehicle_movement(plan, name), responder)
    }
    ["release", name, ..] => {
      responder = parse_responder_name(words[2..])
      :release(find_vehicle_movement(plan, name), responder)
    }
    ["jam", name] => :jam(find_movement(plan, name))
    ["flash"] => :flash
    ["reset"] => :reset(none)
    ["reset", tick] => :reset(parse_size(tick) else fail :bad_command)
    ["coordinate", cycle, start, band, _, ..] => :coordinate(Timing {
      cycle: parse_size(cycle) else fail :bad_command,
      start: parse_size(start) else fail :bad_command,
      band: parse_size(band) else fail :bad_command,
      mains: words[4..].map(name => find_vehicle_movement(plan, name)),
    })
    ["free"] => :free
    ["split", name, number] => {
      ticks = parse_size(number) else fail :bad_command
      :split(find_vehicle_movement(plan, name), ticks)
    }
    else => fail :bad_command
  }
}

// A responder needn't give its name.
fn parse_responder_name(words: [Str]) -> Name? fails BadRequest {
  match words {
    [] => none
    [word] => Name.of(word) else fail :bad_command
    else => fail :bad_command
  }
}

fn find_movement(plan: Plan, name: Str) -> Size fails BadRequest {
  plan.find(name) else fail :unknown_movement
}

fn find_vehicle_movement(plan: Plan, name: Str) -> Size fails BadRequest {
  at = find_movement(plan, name)
  if plan.movements[at].kind is :crossing { fail :wrong_kind }
  at
}

fn find_crossing(plan: Plan, name: Str) -> Size fails BadRequest {
  at = find_movement(plan, name)
  if plan.movements[at].kind is not :crossing { fail :wrong_kind }
  at
}

fn describe_lights(cabinet: Cabinet) -> Text {
  plan = cabinet.plan()
  var text = "tick {cabinet.monitor.now} {describe_mode(plan, cabinet.monitor.mode)}\n"
  for at, lane in cabinet.controller.lanes {
    text.add("{plan.name(at)} {cabinet.monitor.shown[at].light.name}")
    if lane.waiting_since is not none { text.add(" waiting") }
    if lane.emergency is not none { text.add(" emergency") }
    text.add("\n")
  }

  text
}

fn describe_mode(plan: Plan, mode: Mode) -> Text {
  match mode {
    :starting => "starting"
    :running => "running"
    :stopping(trip) => "stopping {describe_trip(plan, trip)}"
    :flashing(trip) => "flashing {describe_trip(plan, trip)}"
  }
}

fn describe_trip(plan: Plan, trip: Trip) -> Text {
  match trip {
    :ordered => "ordered"
    :conflict(a, b) => "conflict {plan.name(a)} {plan.name(b)}"
    :bad_sequence(at) => "bad_sequence {plan.name(at)}"
  }
}

fn describe_timing(cabinet: Cabinet) -> Text {
  timing = cabinet.controller.timing else return "free"
  state = if cabinet.watch.is_in_step { "in_step" } else { "out_of_step" }
  var text = "{state} {timing.cycle} {timing.start} {timing.band}"
  for main in timing.mains.sorted() { text.add(" {cabinet.plan().name(main)}") }

  text
}

fn describe_splits(cabinet: Cabinet) -> Text {
  var text = ""
  for at, lane in cabinet.controller.lanes {
    if lane.split is some(ticks) { text.add("{cabinet.plan().name(at)} {ticks}\n") }
  }

  text
}

fn describe_ends(cabinet: Cabinet, after: Size) -> Text {
  var text = "latest {cabinet.ends.latest}\n"
  for (number, entry) in cabinet.ends.page(after, max_ends_per_reply) {
    name = cabinet.plan().name(entry.movement)
    text.add("{number} {name} {entry.reason.name} tick {entry.tick} length {entry.length}\n")
  }

  text
}
