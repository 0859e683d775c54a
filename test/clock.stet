// Stalls the built server, and watches it catch up by the real clock. A busy machine can make a
// tick look longer than it was, but never shorter.
import net
import tasks
import ./launch

const plan = """
  \{
    "vehicles": [
      \{"name":"a", "min_green":3, "extension":2, "max_green":20, "yellow":3, "clearance":2},
      \{"name":"c", "min_green":3, "extension":2, "max_green":20, "yellow":3, "clearance":2}
    ],
    "together": []
  }
  """

fn ask(socket: net.Socket, command: Str) -> Text {
  _ = Udp.write(socket, "1 {command}")
  var reply = List<u8>()
  :ok(_, _) = tasks.limit_waits(20s, () => Udp.receive(socket, edit reply, 1000))
    else panic("the server didn't answer")
  reply.utf8_lossy()
}

data Poll { sent: MonotonicTime, answered: MonotonicTime, tick: Int, is_clearing: Bool }

fn poll(socket: net.Socket) -> Poll {
  _ = tasks.sleep(1ms)
  sent = Clock.monotonic()
  lights = ask(socket, "lights")
  Poll {
    sent,
    answered: Clock.monotonic(),
    tick: lights.words().get(3)?.to_int() else panic("the reply has no tick"),
    is_clearing: lights.contains(" yellow") or lights.contains(" clearance"),
  }
}

// Each tick began after the last poll that showed an earlier one, and ended before the first that
// showed a later one.
fn check_lengths(polls: [Poll]) {
  ticks = polls.chunks_by(poll => poll.tick).map(same => (same[0], same[same.size - 1]))
  for at in 1..ticks.size - 1 {
    seen = ticks[at].0
    longest = ticks[at + 1].0.answered - ticks[at - 1].1.sent
    if longest < if seen.is_clearing { 100ms } else { 95ms } {
      panic("tick {seen.tick} lasted for at most {longest}")
    }
  }
}

fn main() {
  server = launch.start(plan)
  socket = launch.connect(server.port)

  // The server started between `server.launched` and this reply.
  var polls: List<Poll> = [poll(socket)]
  while polls[polls.size - 1].tick < 10 { polls.push(poll(socket)) }
  for name in ["a", "c"] { _ = ask(socket, "pulse {name}") }
  _ = Exec.signal(server.process, :stop, false)
  _ = tasks.sleep(500ms)
  _ = Exec.signal(server.process, :cont, false)

  // It has to catch up, and then go on for a while without running ahead.
  var on_time = Set<Int>()
  while on_time.size < 30 {
    seen = poll(socket)
    polls.push(seen)
    if seen.answered - server.launched < 100ms * seen.tick {
      panic("tick {seen.tick} came too soon")
    }

    if seen.sent - polls[0].answered < 100ms * (seen.tick + 1) { on_time.add(seen.tick) }
    if seen.sent - server.launched > 50s { panic("it never caught up") }
  }

  Console.line("it had caught up by tick {on_time.keys()[0]}")
  check_lengths(polls)
  server.stop()
}
