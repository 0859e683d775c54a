// A cabinet as its callers see it, for the tests that reach it only through the protocol. They run
// its ticks by hand.
import ./cabinet { Cabinet }
import ./protocol
import ./samples { read_plan }

pub type Junction { cabinet: Cabinet }

pub fn Junction.new(plan_json: Str) -> Junction {
  Junction { cabinet: Cabinet(read_plan(plan_json)) }
}

// By then it has finished starting on any of the tests' small plans, and every light is red.
pub fn at_tick_10(plan_json: Str) -> Junction {
  var junction = Junction(plan_json)
  junction.run_to(10)
  junction
}

pub fn Junction.now(self) -> Int { @cabinet.monitor.now }

pub fn Junction.tick(edit self) { @cabinet.tick() }

pub fn Junction.ask(edit self, command: Str) -> Text {
  protocol.answer(edit @cabinet, "1 {command}") else panic("there's no reply")
}

// Gives an order that has to be accepted, and then runs some ticks.
pub fn Junction.give(edit self, command: Str, ticks: Int = 0) {
  expect @ask(command) == "ok 1\n"
  for _ in 0..ticks { @tick() }
}

// Runs to that tick. A `busy` movement gets a pulse before each one.
pub fn Junction.run_to(edit self, tick: Int, busy: Str? = none) {
  while @now() < tick {
    if busy is some(name) { @give("pulse {name}") }
    @tick()
  }
}

// Runs to that tick, and expects it to be the first of a green for those movements.
pub fn Junction.turns_green(edit self, tick: Int, names: [Str], busy: Str? = none) {
  @run_to(tick - 1, busy)
  expect names.all(name => not @shows("{name} green"))
  @run_to(tick, busy)
  expect names.all(name => @shows("{name} green"))
}

// Whether the reply to `lights` has just that line.
pub fn Junction.shows(edit self, line: Str) -> Bool { @ask("lights").lines().has(line) }

// Whether the reply to `timing` is just those two lines.
pub fn Junction.reports(edit self, state: Str, counts: Str) -> Bool {
  @ask("timing") == "ok 1\n{state}\n{counts}\n"
}

// The greens that have ended, as the reply to `ends` has them.
pub fn Junction.log(edit self) -> List<Text> { @ask("ends").lines()[2..].map(line => copy line) }
