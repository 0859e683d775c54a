// A request is one datagram, `ID COMMAND [ARGUMENT]`, and so is its reply, which begins with
// `ok ID` or `error ID`.
import ./controller { Controller }
import ./plan { Plan }

pub const max_request_size = 512

type Refusal = bad_command | unknown_movement | wrong_kind

// Returns none for a datagram that doesn't begin with an id. A reply never does, so two servers
// can't be tricked into answering each other forever.
pub fn answer(edit controller: Controller, datagram: [u8]) -> Text? {
  words = (try datagram.utf8()).words().list()
  id = try (try words.first()).to_u64()
  details = run_command(edit controller, words[1..]) catch refusal {
    return "error {id} {refusal.name}\n"
  }

  "ok {id}\n{details}"
}

// Returns the lines of the reply that follow the first.
fn run_command(edit controller: Controller, words: [Str]) -> Text fails Refusal {
  match words {
    ["lights"] => return describe_lights(controller)
    ["pulse", name] => controller.call(find_vehicle(controller.plan, name))
    ["press", name] => controller.call(find_crossing(controller.plan, name))
    ["emergency", name] => controller.request_emergency(find_vehicle(controller.plan, name))
    ["release", name] => controller.release_emergency(find_vehicle(controller.plan, name))
    else => fail :bad_command
  }

  ""
}

fn find_movement(plan: Plan, name: Str) -> Size fails Refusal {
  plan.find(name) else fail :unknown_movement
}

fn find_vehicle(plan: Plan, name: Str) -> Size fails Refusal {
  at = find_movement(plan, name)
  if plan.movements[at].kind is :crossing { fail :wrong_kind }
  at
}

fn find_crossing(plan: Plan, name: Str) -> Size fails Refusal {
  at = find_movement(plan, name)
  if plan.movements[at].kind is not :crossing { fail :wrong_kind }
  at
}

fn describe_lights(controller: Controller) -> Text {
  var text = "tick {controller.now}\n"
  for at, lane in controller.lanes {
    text.add("{controller.plan.movements[at].name} {lane.signal.light.name}")
    if lane.waiting_since is not none { text.add(" waiting") }
    if lane.emergency is not none { text.add(" emergency") }
    text.add("\n")
  }

  text
}
