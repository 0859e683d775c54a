// Runs the built server on the largest plan, with real sockets and a real clock, while other
// callers flood it.
import net
import tasks
import ./launch { connect }

const movement_count = 64
const yellow_ticks = 15
const clearance_ticks = 5

fn name(at: Int) -> Text { "{at}".pad_start(32, 'm') }

// Even movements may all run together, and so may odd ones.
fn largest_plan() -> Text {
  times = `"min_green":1,"extension":5,"max_green":50`
  vehicles = List.filled_by(movement_count, at => {
    "\{\"name\":\"{name(at)}\",{times},\"yellow\":{yellow_ticks},\"clearance\":{clearance_ticks}}"
  })

  groups = List.filled_by(2, side => {
    List.filled_by(movement_count / 2, at => "\"{name(2 * at + side)}\"").join(",")
  })

  "\{\"vehicles\":[{vehicles.join(",")}],\"together\":[[{groups.join("],[")}]]}"
}

// A flood can crowd a datagram out, so this asks again until it's answered.
fn ask(port: net.Port, command: Str) -> Text {
  socket = connect(port)
  for _ in 0..200 {
    _ = Udp.write(socket, "1 {command}")
    var reply = List<u8>()
    if tasks.limit_waits(50ms, () => Udp.receive(socket, edit reply, 65_000)) is :ok(_, _) {
      if not reply.starts_with("ok 1\n") { panic("a request was refused") }
      return reply.utf8_lossy()
    }
  }

  panic("the server didn't answer")
}

fn wait_for_green(port: net.Port, at: Int) {
  deadline = Clock.monotonic() + 20s
  while not ask(port, "lights").contains("{name(at)} green") {
    if Clock.monotonic() > deadline { panic("the green never came") }
    _ = tasks.sleep(5ms)
  }
}

fn all_ends(port: net.Port) -> Text {
  var lines = List<Text>()
  loop {
    reply = ask(port, "ends {lines.size}")
    entries = reply.lines()[2..]
    if entries.is_empty() { return lines.join("\n") }
    for entry in entries { lines.push(entry) }
  }
}

// Pulses every detector and polls, without reading a reply, until it's canceled.
fn flood(port: net.Port) {
  socket = connect(port)
  while tasks.sleep(0s) is :woke {
    for at in 0..movement_count {
      _ = Udp.write(socket, "2 pulse {name(at)}")
      _ = Udp.write(socket, "3 lights")
    }
  }
}

fn time_emergency(port: net.Port) {
  _ = ask(port, "emergency {name(0)}")
  wait_for_green(port, 0)
  _ = ask(port, "emergency {name(1)}")

  began = Clock.monotonic()
  _ = ask(port, "release {name(0)}")
  wait_for_green(port, 1)
  took = Clock.monotonic() - began
  Console.line("the yellow and the clearance took {took}")
  if took < 100ms * (yellow_ticks + clearance_ticks) { panic("they were cut short") }

  if ask(port, "lights").lines().size != 2 + movement_count { panic("some lights are missing") }
  if not all_ends(port).contains("{name(0)} emergency") { panic("the end wasn't reported") }
}

// Sets the shortest cycle that the plan allows, with as many mains as fit in one request. The flood
// would keep them green until they maxed out, and only the end of a band forces one off.
fn keep_band(port: net.Port) {
  _ = ask(port, "release {name(1)}")
  mains = List.filled_by(14, at => name(2 * at)).join(" ")
  timing = "{2 * (yellow_ticks + clearance_ticks) + 2} 0 1 {mains}"
  _ = ask(port, "coordinate {timing}")
  if not ask(port, "timing").contains("_step {timing}\n") { panic("the timing wasn't reported") }

  deadline = Clock.monotonic() + 30s
  while not all_ends(port).contains("{name(0)} force_off") {
    if Clock.monotonic() > deadline { panic("the main was never forced off") }
    _ = tasks.sleep(100ms)
  }
}

// With no timing, the flood would keep every green until it maxed out, and only a split forces one
// off.
fn keep_splits(port: net.Port) {
  _ = ask(port, "free")
  green_ticks = 7
  splits = List.filled_by(
    movement_count,
    at => "{name(at)} {green_ticks + yellow_ticks + clearance_ticks}",
  )
  for split in splits { _ = ask(port, "split {split}") }
  if ask(port, "splits") != "ok 1\n{splits.join("\n")}\n" { panic("the splits weren't reported") }

  earlier = all_ends(port).size
  deadline = Clock.monotonic() + 30s
  while not all_ends(port)[earlier..]
      .lines()
      .any(end => end.contains(" force_off ") and end.ends_with(" length {green_ticks}")) {
    if Clock.monotonic() > deadline { panic("no green was held to its split") }
    _ = tasks.sleep(100ms)
  }
}

// Gives that order on every movement for 8 vehicles, whose names are as long as they can be.
// Returns how many movements then have a request.
fn order_for_full_fleets(port: net.Port, command: Str) -> Int {
  for at in 0..movement_count {
    for vehicle in 0..8 { _ = ask(port, "{command} {name(at)} {name(vehicle)}") }
  }

  ask(port, "lights").count(" emergency\n")
}

fn main() {
  server = launch.start(largest_plan())
  port = server.port
  if order_for_full_fleets(port, "emergency") != movement_count { panic("a request was lost") }
  if order_for_full_fleets(port, "release") != 0 { panic("a request wasn't released") }

  tasks.cancel_when(
    () => {
      time_emergency(port)
      keep_band(port)
      keep_splits(port)
      server.stop()
    },
    () => flood(port),
  )
}
