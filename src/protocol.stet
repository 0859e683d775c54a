// A request is one datagram, `ID COMMAND [ARGUMENT]`, and so is its reply, which begins with
// `ok ID` or `error ID`.
import ./plan { Plan }

pub const max_request_size = 512

type Refusal = bad_command

// Returns none for a datagram that doesn't begin with an id. A reply never does, so two servers
// can't be tricked into answering each other forever.
pub fn answer(plan: Plan, datagram: [u8]) -> Text? {
  words = (try datagram.utf8()).words().list()
  id = try (try words.first()).to_u64()
  details = run_command(plan, words[1..]) catch refusal { return "error {id} {refusal.name}\n" }
  "ok {id}\n{details}"
}

// Returns the lines of the reply that follow the first.
fn run_command(plan: Plan, words: [Str]) -> Text fails Refusal {
  match words {
    ["lights"] => plan.movements.map(movement => "{movement.name} red\n").join("")
    else => fail :bad_command
  }
}
