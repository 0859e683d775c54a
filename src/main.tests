// These tests run the real main on a simulated network and clock.
import random
import sim
import tasks
import server/scenarios {
  becomes_true, checkpoint, run_command, send_sigterm, udp_connect_to, wait, write_bytes,
  write_file,
}
import ./samples { crossroads_json, main_street_json, two_rivals_json }

with scenarios

fn with_server(scenario: fn(), plan_json: Str = crossroads_json) {
  scenarios.run(
    main,
    settings: ["--listen", "127.0.0.1:8090", "--plan", "plan.json"],
    files: [("plan.json", plan_json)],
    () => {
      udp_connect_to("caller", 8090)
      wait(550ms)  // The lights begin with a clearance.
      scenario()
    },
  )
}

// Returns the reply, or nothing if there's none within a second.
fn ask(request: [u8], caller: Str = "caller") -> Text {
  write_bytes(caller, request, 1s).bytes().utf8_lossy()
}

fn shows(line: Str) -> Bool { ask("1 lights").lines().has(line) }

// Reads the tick from a reply to `lights`.
fn tick_of(lights: Str) -> Int {
  ["ok", _, "tick", tick, ..] = lights.words().list() else panic("the reply has no tick")
  tick.to_int() else panic("the tick isn't a number")
}

fn current_tick() -> Int { tick_of(ask("1 lights")) }

test "a pulse brings a green, which a caller sees by polling" {
  with_server(() => {
    expect ask("7 pulse east") == "ok 7\n"
    wait(1s)
    [status, tick, ..] = ask("8 lights\n").lines() else panic("the reply is too short")
    expect status == "ok 8" and tick.starts_with("tick 1")
    expect shows("east green") and shows("north red")
    expect ask("9 pulse nowhere") == "error 9 unknown_movement\n"
  })
}

test "a button brings a walk, and only a crossing has one" {
  with_server(() => {
    expect ask("1 pulse walk") == "error 1 wrong_kind\n"
    expect ask("2 press north") == "error 2 wrong_kind\n"
    expect ask("3 press walk") == "ok 3\n"
    expect becomes_true(300ms, () => shows("walk green"))
  })
}

test "a caller asks for emergency passage, and releases it" {
  with_server(() => {
    expect ask("1 emergency walk") == "error 1 wrong_kind\n"
    expect ask("2 emergency east") == "ok 2\n"
    expect ask("3 pulse north") == "ok 3\n"
    wait(150ms)  // Lights change only at a tick.
    expect shows("east green emergency") and shows("north red waiting")
    expect ask("4 release east") == "ok 4\n"
    wait(700ms)
    expect shows("north green") and shows("east red")
  })
}

test "a caller orders a flash, and resets it" {
  with_server(() => {
    expect ask("1 reset") == "error 1 not_flashing\n"
    expect ask("2 flash") == "ok 2\n"
    expect ask("3 lights").contains(" stopping ordered\n")
    wait(150ms)
    expect ask("4 lights").contains(" flashing ordered\n") and shows("walk flashing_red")
    expect ask("5 emergency east") == "error 5 tripped\n"
    expect ask("6 reset") == "ok 6\n"
    expect ask("7 lights").contains(" starting\n")
    wait(400ms)
    expect ask("8 lights").contains(" running\n") and shows("walk red")
  })
}

test "a caller jams an output, and sees the monitor catch it" {
  with_server(() => {
    expect ask("1 emergency east") == "ok 1\n"
    wait(150ms)
    expect ask("2 jam north") == "ok 2\n"
    wait(100ms)
    expect ask("3 lights").contains(" stopping conflict north east\nnorth red\n")
    wait(1s)
    expect ask("4 lights").contains(" flashing conflict north east\nnorth flashing_red\n")
  })
}

test "a caller learns why each green ended" {
  with_server(() => {
    expect ask("1 ends") == "ok 1\nlatest 0\n"
    start = current_tick()
    expect ask("2 pulse north") == "ok 2\n" and ask("3 press walk") == "ok 3\n"
    wait(2s)
    first = "1 north gap_out tick {start + 5} length 4\n"
    second = "2 walk walk_done tick {start + 14} length 4\n"
    expect ask("4 ends") == "ok 4\nlatest 2\n{first}{second}"
    expect ask("5 ends 1") == "ok 5\nlatest 2\n{second}"
    for bad in ["-1", "x", "9".repeat(18), "9".repeat(30)] {
      expect ask("6 ends {bad}") == "error 6 bad_command\n"
    }
  })
}

test "callers that pulse at the same time are all answered, and all served" {
  with_server(() => {
    names = ["north", "south", "east", "west"]
    for name in names { udp_connect_to(name, 8090) }
    replies =
      simulate(only: [], () => tasks.map_index(4, i => ask("{i} pulse {names[i]}", names[i])))
    expect replies == ["ok 0\n", "ok 1\n", "ok 2\n", "ok 3\n"]
    expect ask("1 lights").contains("waiting")
    wait(5s)
    expect not ask("1 lights").contains("waiting")
  })
}

test "of ten vehicles that ask at the same time, eight share the green until the last has gone" {
  with_server(() => {
    names = List.filled_by(10, i => "v{i}")
    for name in names { udp_connect_to(name, 8090) }
    replies =
      simulate(only: [], () => tasks.map(names, name => ask("1 emergency east {name}", name)))
    expect replies.count(reply => reply == "ok 1\n") == 8
    expect replies.count(reply => reply == "error 1 too_many\n") == 2

    last = names[replies.find("ok 1\n") else panic("none was taken")]
    others = names.filter(name => name != last)
    releases =
      simulate(only: [], () => tasks.map(others, name => ask("2 release east {name}", name)))
    expect releases.all(reply => reply == "ok 2\n")
    wait(150ms)
    expect shows("east green emergency")
    expect ask("3 release east {last}") == "ok 3\n" and shows("east green")
  })
}

test "of timings that are set at the same time, one stands whole and its band is kept" {
  with_server(() => {
    timings = ["30 0 8 north south", "31 1 9 east west", "32 2 10 north"]
    for i in 0..3 { udp_connect_to("manager{i}", 8090) }
    replies = simulate(only: [], () => {
      tasks.map_index(3, i => ask("1 coordinate {timings[i]}", "manager{i}"))
    })

    expect replies.all(reply => reply == "ok 1\n")
    wait(10s)
    reply = ask("2 timing")
    expect timings.any(timing => reply.starts_with("ok 2\nin_step {timing}\nbands 3 late 0\n"))
    expect ask("3 free") == "ok 3\n" and ask("4 timing") == "ok 4\nfree\nbands 3 late 0\n"
  })
}

test "splits that are set at the same time all stand, but only one for each movement" {
  with_server(() => {
    splits = ["west 9", "north 12", "east 8", "north 14"]
    for i in 0..4 { udp_connect_to("manager{i}", 8090) }
    replies =
      simulate(only: [], () => tasks.map_index(4, i => ask("1 split {splits[i]}", "manager{i}")))
    expect replies.all(reply => reply == "ok 1\n")
    reply = ask("2 splits")
    expect [12, 14].any(ticks => reply == "ok 2\nnorth {ticks}\neast 8\nwest 9\n")
  })
}

test "the server doesn't hurry through a yellow to make up for a stall" {
  with_server(() => {
    expect ask("1 pulse north") == "ok 1\n"
    wait(200ms)
    expect ask("2 emergency east") == "ok 2\n"
    before = current_tick()
    scenarios.main_host().pause(5s)
    wait(5s)
    expect current_tick() == before + 1 and shows("north yellow waiting")
  })
}

// What a caller saw of one tick. Times are in ms, from just before the server started.
data SeenTick { number: Int, began: Int, lights: Text }

// A caller that polls every millisecond. It has a socket of its own, since `ask` takes time.
type Stopwatch { socket: net.Socket, ticks: List<SeenTick> = [] }

fn Stopwatch.new() -> Stopwatch {
  sim.set_max_delay(0s)
  :ok(socket) = Udp.connect("127.0.0.1", 8090) else panic("couldn't open a socket")
  var stopwatch = Stopwatch { socket }

  // Leave out the tick that had already begun.
  while stopwatch.ticks.size < 2 { stopwatch.poll() }
  _ = stopwatch.ticks.remove(0)
  stopwatch
}

fn Stopwatch.latest(self) -> SeenTick { @ticks.last() else panic("it hasn't polled") }

fn Stopwatch.ask(self, command: Str) -> Text {
  _ = Udp.write(@socket, "1 {command}")
  var reply = List<u8>()
  _ = tasks.limit_waits(10s, () => Udp.receive(@socket, edit reply, 1000))
  reply.utf8_lossy()
}

fn Stopwatch.poll(edit self) {
  _ = tasks.sleep(1ms)

  // A tick that's due in this millisecond may come just after the first reply.
  _ = @ask("lights")
  lights = @ask("lights")
  number = tick_of(lights)
  if @ticks.last()?.number != number {
    @ticks.push(SeenTick { number, began: scenarios.now(), lights })
  }
}

fn Stopwatch.run_to(edit self, tick: Int) {
  while @latest().number < tick { @poll() }
}

// Returns each tick that it saw end, with its length.
fn Stopwatch.lengths(self) -> List<(SeenTick, Int)> {
  List.filled_by(@ticks.size - 1, at => (@ticks[at], @ticks[at + 1].began - @ticks[at].began))
}

test "the count of ticks makes up for a stall, by ticks of at least 95 ms" {
  with_server(plan_json: main_street_json, () => {
    var stopwatch = Stopwatch()
    stopwatch.run_to(10)
    scenarios.main_host().pause(500ms)
    while scenarios.now() < 20_000 { stopwatch.poll() }
    expect stopwatch.lengths().all(((_, length)) => length >= 95)
    expect stopwatch.latest().number is 199 | 200
  })
}

test "while the count is behind, each tick of a yellow and a clearance still lasts 100 ms" {
  with_server(plan_json: main_street_json, () => {
    var stopwatch = Stopwatch()
    stopwatch.run_to(10)
    expect stopwatch.ask("pulse a") == "ok 1\n" and stopwatch.ask("pulse c") == "ok 1\n"
    stopwatch.run_to(11)
    scenarios.main_host().pause(500ms)
    stopwatch.run_to(21)
    for (tick, length) in stopwatch.lengths() {
      expect tick.lights.contains("a yellow") == (14 <= tick.number <= 16)
      expect tick.lights.contains("a clearance") == (17 <= tick.number <= 18)
      if tick.number > 11 {
        expect length == if 14 <= tick.number <= 18 { 100 } else { 95 }
      }
    }
  })
}

test "whatever the stalls and the lights, each tick comes as soon as it may" (seed: u64) {
  with_server(() => {
    var rng = random.new(seed), stopwatch = Stopwatch(), stall_ends = Set<Int>()
    start = stopwatch.latest().began - 100 * stopwatch.latest().number
    expect 0 <= start < 50

    orders = ["pulse north", "pulse east", "press walk", "emergency west", "flash", "reset"]
    for _ in 0..12 {
      _ = stopwatch.ask(orders[rng.below(orders.size)])
      for _ in 0..rng.below(1000) { stopwatch.poll() }
      if rng.below(2) == 0 {
        stall = 1 + rng.below([10, 120, 3000][rng.below(3)])
        stall_ends.add(scenarios.now() + stall)
        scenarios.main_host().pause(stall * 1ms)
        stopwatch.poll()
      }
    }

    for at, (tick, length) in stopwatch.lengths() {
      next = stopwatch.ticks[at + 1]
      is_clearing = tick.lights.contains(" yellow") or tick.lights.contains(" clearance")
      shortest = if is_clearing { 100 } else { 95 }
      due = start + 100 * next.number
      expect next.number == tick.number + 1 and next.began >= due and length >= shortest

      // Only catching up, or a stall, makes it late.
      expect next.began == due or length == shortest or stall_ends.has(next.began)
    }
  })
}

test "steady polling neither delays the ticks nor hurries them" {
  with_server(() => {
    before = current_tick()
    began = checkpoint().at
    for _ in 0..100 {
      _ = ask("1 lights")
      wait(10ms)
    }

    // Each poll takes a little time too.
    ticks = current_tick() - before
    elapsed_ms = checkpoint().at - began
    expect (100 * ticks - elapsed_ms).abs() < 100
  })
}

test "a bad command is refused, and a datagram that isn't a request gets no reply" {
  with_server(() => {
    expect ask("7 dance") == "error 7 bad_command\n"
    expect ask("7") == "error 7 bad_command\n"
    for junk in ["lights", "error 7 bad_command\n", " ", "-1 lights"] { expect ask(junk) == "" }
    expect ask([0xff, 0]) == ""
    expect ask("7 lights{" ".repeat(600)}") == ""
    expect ask("8 lights").starts_with("ok 8\n")
  })
}

test "a request may have 512 bytes, and a longer one isn't carried out" {
  with_server(() => {
    expect ask("1 flash".pad_end(513)) == ""
    expect ask("2 lights".pad_end(512)).contains(" running\n")
  })
}

test "a bad option, or an address that's taken, stops the server from starting" {
  with_server(() => {
    expect run_command("--plan plan.json").exit_code == 2
    expect run_command("--listen 127.0.0.1:8090 --plan plan.json").exit_code == 2
  })
}

test "a bad plan stops the server from starting" {
  with_server(() => {
    write_file("bad.json", crossroads_json.replace(`k"]`, `"]`))
    write_file("typo.json", crossroads_json.replace("emergency_hold", "emergency_hld"))
    write_file("extension.json", two_rivals_json.replace(`"extension":2`, `"extension":7`))
    write_file("max.json", two_rivals_json.replace(`"emergency_max": 12`, `"emergency_max": 5`))

    result = run_command("--listen 127.0.0.1:8091 --plan bad.json")
    expect result.exit_code == 2 and result.stderr.contains("isn't a movement")
    expect run_command("--listen 127.0.0.1:8091 --plan missing.json").exit_code == 2
    expect run_command("--listen 127.0.0.1:8091 --plan typo.json").exit_code == 2
    expect run_command("--listen 127.0.0.1:8091 --plan extension.json").exit_code == 2
    expect run_command("--listen 127.0.0.1:8091 --plan max.json").exit_code == 2
  })
}

test "the server stops promptly when it's told to" {
  with_server(() => {
    since = checkpoint()
    send_sigterm()
    expect since.exit_codes() == [0] and checkpoint().at - since.at < 1000
  })
}

test "a socket that fails while it's serving ends the server with exit code 1" {
  with_server(() => {
    since = checkpoint()
    Udp.receive.answer_next(each(:closed, :malformed))
    wait(1s)
    expect since.exit_codes() == [1]
  })
}
