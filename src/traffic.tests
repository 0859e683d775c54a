// Random traffic on random intersections. A bystander sends the requests, judges the replies and
// what the road sees, and has a referee judge the controller. Neither shares any logic with the
// cabinet.
import random { Rng }
import ./cabinet { Cabinet }
import ./controller { EndReason }
import ./plan { Crossing, Name, Plan, PlanFile, Ticks, Vehicle }
import ./protocol
import ./referee { Mode, Movement, Referee, Timing, movements_of }
import ./signal { Light }

const vehicle_count = 5
const movement_count = vehicle_count + 2
const run_length = 300

// The most that a random plan gives a movement.
const longest_min_green = 4
const longest_yellow = 4
const longest_clearance = 3

fn random_file(edit rng: Rng) -> PlanFile {
  emergency_hold = 1 + rng.below(8)
  emergency_max: Ticks? = if rng.below(4) == 0 { none } else { emergency_hold + 1 + rng.below(8) }
  var file = PlanFile { vehicles: [], together: [], emergency_hold, emergency_max }
  for at in 0..movement_count {
    name = "m{at}"
    green = 1 + rng.below(longest_min_green)
    yellow = 1 + rng.below(longest_yellow)
    clearance = 1 + rng.below(longest_clearance)
    if at < vehicle_count {
      max_green = green + rng.below(6)
      extension = 1 + rng.below(max_green)
      file.vehicles.push(Vehicle {
        name,
        min_green: green,
        extension,
        max_green,
        yellow,
        clearance,
      })
    } else {
      file.crossings.push(Crossing { name, walk: green, dont_walk: yellow, clearance })
    }
  }

  for _ in 0..rng.below(15) {
    file.together.push(["m{rng.below(movement_count)}", "m{rng.below(movement_count)}"])
  }

  file
}

// What the bystander has noted about one movement's signal head.
type Notes {
  light: Light = :clearance,
  length: Int = 1,  // how many ticks it has shown that light
  is_waiting: Bool = false,
  waited: Int = 0,  // how many ticks of normal running in a row it has waited through
}

// A responder with no name is "".
type Order =
  | call(Int)
  | emergency(Int, responder: Text)
  | release(Int, responder: Text)
  | jam(Int)
  | flash
  | reset(tick: Int?)
  | coordinate(Timing)
  | free
  | split(Int, ticks: Int)

type Bystander {
  movements: List<Movement>,
  longest_greens: List<Int>,
  cabinet: Cabinet,
  referee: Referee,
  notes: List<Notes>,
  now: Int = 0,
  mode: Mode = :starting,
  jammed: Set<Int> = Set(),
  end_count: Int = 0,
  flashing_ticks: Set<Int> = Set(),  // those whose poll showed a flash that hasn't been reset
  timing: Timing? = none,
  is_in_step: Bool = true,
  band_count: Int = 0,
  late_count: Int = 0,
}

fn Bystander.new(file: PlanFile) -> Bystander {
  movements = movements_of(file)
  notes = movements.map(_ => Notes {})
  longest_greens = movements.map(movement => movement.max_green)
  Bystander {
    movements,
    longest_greens,
    cabinet: Cabinet(Plan(file)),
    referee: Referee(file),
    notes,
  }
}

// A yellow and a clearance may be under way, and then every movement may have one full turn.
fn Bystander.longest_wait(self) -> Int {
  stops = @movements.map(movement => movement.yellow + movement.clearance)
  (stops.max() else 0) + stops.sum() + @longest_greens.sum()
}

fn Bystander.ask(edit self, command: Str) -> Text {
  protocol.answer(edit @cabinet, "1 {command}") else panic("there's no reply")
}

fn Bystander.command(self, order: Order) -> Text {
  match order {
    :call(at) if @movements[at].extension is none => "press {@movements[at].name}"
    :call(at) => "pulse {@movements[at].name}"
    :emergency(at, responder) => "emergency {@movements[at].name} {responder}"
    :release(at, responder) => "release {@movements[at].name} {responder}"
    :jam(at) => "jam {@movements[at].name}"
    :flash => "flash"
    :reset(none) => "reset"
    :reset(some(tick)) => "reset {tick}"
    :coordinate(timing) => "coordinate {@describe(timing, timing.mains)}"
    :free => "free"
    :split(at, ticks) => "split {@movements[at].name} {ticks}"
  }
}

fn Bystander.describe(self, timing: Timing, mains: [Int]) -> Text {
  "{timing.cycle} {timing.start} {timing.band} {mains.map(at => copy @movements[at].name).join(" ")}"
}

fn Bystander.refusal(self, order: Order) -> Text? {
  match order {
    :emergency(_, _) if @mode is :stopping | :flashing => "tripped"
    :emergency(at, responder) => @referee.emergency_refusal(at, responder)
    :jam(_) if @mode is not :running => "not_running"
    :reset(_) if @mode is not :flashing => "not_flashing"
    :reset(some(tick)) if not @flashing_ticks.has(tick) => "stale"
    :coordinate(timing) if not @referee.allows(timing) => "bad_timing"
    :split(at, _) if @movements[at].extension is none => "wrong_kind"
    :split(_, ticks) if ticks > 3000 => "bad_timing"
    else => none
  }
}

fn Bystander.give(edit self, order: Order) {
  reply = @ask(@command(order))
  if @refusal(order) is some(reason) {
    expect reply == "error 1 {reason}\n"
    return
  }

  expect reply == "ok 1\n"
  match order {
    :call(at) => {
      @referee.call(at)
      if @notes[at].light is not :green { @notes[at].is_waiting = true }
    }
    :emergency(at, responder) => @referee.request_emergency(at, responder)
    :release(at, responder) => @referee.release_emergency(at, responder)
    :jam(at) => @jammed.add(at)
    :flash => if @mode is not :flashing { @mode = :stopping }
    :reset(_) => {
      @mode = :starting
      @flashing_ticks = Set()
      @jammed = Set()
    }
    :coordinate(timing) => {
      @timing = timing
      @referee.set_timing(timing)
      for at in timing.mains {
        @longest_greens[at] = max(@longest_greens[at], 2 * timing.cycle)
      }
    }
    :free => {
      @timing = none
      @is_in_step = true
      @referee.set_timing(none)
    }
    :split(at, ticks) => @referee.set_split(at, ticks)
  }
}

fn Bystander.tick(edit self) {
  is_normal = @mode is :running
    and @jammed.is_empty()
    and every at in 0..@notes.size { not @referee.has_emergency(at) }

  @cabinet.tick()
  @now += 1
  meant = @cabinet.controller.lanes.map(lane => lane.signal.light)
  lights = @cabinet.monitor.shown.map(signal => signal.light)
  road = @notes.map(notes => notes.light)
  reasons = @referee.tick(meant, road, @mode, @is_in_step)
  @follow_monitor(meant, lights)
  @check_ends(lights, reasons)
  @check_poll(lights)
  @follow_bands(lights)
  @check_timing()
  @check_splits()
  if @mode is :flashing { @flashing_ticks.add(@now) }
  longest_wait = @longest_wait()
  for at, light in lights {
    @check_safety(at, lights)
    edit notes = @notes[at]
    if light is :green { notes.is_waiting = false }
    is_waiting = notes.is_waiting or @referee.is_waiting(at)
    notes.waited = if is_waiting and is_normal { notes.waited + 1 } else { 0 }
    expect notes.waited <= longest_wait
    notes.length = if light == notes.light { notes.length + 1 } else { 1 }
    notes.light = light
  }
}

// The monitor trips just when a jam would do harm, flashes as soon as the road is clear, and gives
// the lights back as soon as it's clear again.
fn Bystander.follow_monitor(edit self, meant: [Light], lights: [Light]) {
  wanted = List.filled_by(meant.size, at => if @jammed.has(at) { Light.green } else { meant[at] })
  if @mode is :running and @jammed.any(at => @is_green_unsafe(at, wanted)) { @mode = :stopping }
  if @mode is :stopping and @notes.all(notes => notes.light is :red | :flashing_red) {
    @mode = :flashing
  }

  match @mode {
    :running => expect lights == wanted
    :flashing => expect lights.all(light => light is :flashing_red)
    :starting | :stopping => expect lights.all(light => light is :yellow | :clearance | :red)
  }

  if @mode is :starting and (lights + meant).all(light => light is :red) { @mode = :running }
}

fn Bystander.is_green_unsafe(self, at: Int, wanted: [Light]) -> Bool {
  notes = @notes[at]
  notes.light is :yellow
    or (notes.light is :clearance and notes.length < @movements[at].clearance)
    or @movements[at].rivals.any(rival => wanted[rival] is not :red)
}

// Each green that left the road at this tick is reported once, and nothing else is.
fn Bystander.check_ends(edit self, lights: [Light], reasons: [EndReason?]) {
  seen = @end_count
  var lines = ""
  for at, notes in @notes {
    if notes.light is not :green or lights[at] is :green { continue }
    reason = if @mode is :running { reasons[at] else panic("it wasn't due") } else { :flash }
    @end_count += 1
    lines.add(
      "{@end_count} {@movements[at].name} {reason.name} tick {@now} length {notes.length}\n"
    )
  }

  expect @ask("ends {seen}") == "ok 1\nlatest {@end_count}\n{lines}"
}

fn Bystander.check_poll(edit self, lights: [Light]) {
  var lines = ""
  for at, light in lights {
    waiting = if @referee.is_waiting(at) { " waiting" } else { "" }
    emergency = if @referee.has_emergency(at) { " emergency" } else { "" }
    lines.add("{@movements[at].name} {light.name}{waiting}{emergency}\n")
  }

  reply = @ask("lights")
  expect reply.starts_with("ok 1\ntick {@now} {@mode.name}") and reply.ends_with("\n{lines}")
  expect reply.count("\n") == 2 + lights.size
}

fn Bystander.follow_bands(edit self, lights: [Light]) {
  timing = @timing else return
  is_late = timing.mains.any(main => lights[main] is not :green)
  if timing.begins_band_at(@now) { @band_count += 1 }
  if timing.begins_band_at(@now) and is_late { @late_count += 1 }
  if not @is_in_step or timing.begins_band_at(@now + 1 - timing.band) { @is_in_step = not is_late }
}

fn Bystander.check_timing(edit self) {
  state = if @is_in_step { "in_step" } else { "out_of_step" }
  line = @timing.map(timing => "{state} {@describe(timing, timing.mains.sorted())}") else "free"
  expect @ask("timing") == "ok 1\n{line}\nbands {@band_count} late {@late_count}\n"
}

fn Bystander.check_splits(edit self) {
  var lines = ""
  for at, movement in @movements {
    if @referee.split(at) != 0 { lines.add("{movement.name} {@referee.split(at)}\n") }
  }

  expect @ask("splits") == "ok 1\n{lines}"
}

fn Bystander.check_safety(self, at: Int, lights: [Light]) {
  notes = @notes[at]
  movement = @movements[at]
  light = lights[at]
  if light is :green | :yellow { expect movement.rivals.all(rival => lights[rival] is :red) }
  if light is :flashing_red { expect lights.all(other => other is :flashing_red) }
  match notes.light {
    :green => expect light is :green | :yellow
    :yellow => expect light == if notes.length < movement.yellow { :yellow } else { :clearance }
    :clearance if @now < movement.yellow + movement.clearance => expect light is :clearance
    :clearance if notes.length < movement.clearance => expect light is :clearance
    :clearance => expect light is :red | :green
    :red => expect light is :red | :green | :flashing_red
    :flashing_red => expect light is :flashing_red | :clearance
  }
}

// Frees any jam. Before the reset, it waits out a yellow and a clearance, the one tick of all red
// that follows them, and two ticks of flashing.
fn Bystander.flash_and_reset(edit self) {
  @give(:flash)
  for _ in 0..longest_yellow + longest_clearance + 1 + 2 { @tick() }
  @give(:reset(none))
}

// With no more traffic, everyone who has called is served, even if each has to go twice. A green
// then has just its minimum, but each turn gets a spare tick, since the last car's extension or a
// reset's clearance may still be running at first.
fn Bystander.check_everyone_is_served(edit self) {
  turn = longest_min_green + longest_yellow + longest_clearance + 1
  for _ in 0..2 * movement_count * turn { @tick() }
  expect every at, notes in @notes { not notes.is_waiting and not @referee.is_waiting(at) }
}

// The orders that a run has besides its calls.
type Trouble = nothing | emergencies | everything

fn random_responder(edit rng: Rng, fleet_size: Int) -> Text {
  number = rng.below(fleet_size)
  if number == 0 { "" } else { "v{number}" }
}

fn random_order(edit rng: Rng, trouble: Trouble, fleet_size: Int, now: Int) -> Order {
  responder = random_responder(edit rng, fleet_size)
  match rng.below(if trouble is :everything { 20 } else { 12 }) {
    0..=4 => :emergency(rng.below(vehicle_count), responder)
    5..=11 => :release(rng.below(vehicle_count), responder)
    12 => :flash
    13 => :jam(rng.below(movement_count))
    14..=15 => :reset(none)
    16 => :reset(rng.below(now + 1))
    else => :reset(max(now + 1 - rng.below(5), 0))
  }
}

// Most often it's the present timing with a new start, so that a main can miss the end of its band
// again and again. Most other mains may run together. Many are still refused, and some only just.
fn Bystander.random_timing(self, edit rng: Rng) -> Timing {
  if @timing is some(timing) and rng.below(20) > 0 {
    return Timing { ..timing, start: @now + rng.below(timing.cycle - timing.band) }
  }

  var mains: List<Int> = [rng.below(vehicle_count)]
  for _ in 0..rng.below(8) {
    at = rng.below(vehicle_count)
    can_join = mains.all(main => main != at and not @movements[main].rivals.has(at))
    if can_join or rng.below(20) == 0 { mains.push(at) }
  }

  band = rng.below(10)
  Timing { cycle: band + 8 + rng.below(16), start: rng.below(1000), band, mains }
}

// A turn takes 3 to 16 ticks, so some splits are too short for one, and some too long to matter.
fn random_split(edit rng: Rng) -> Order {
  ticks = if rng.below(5) == 0 { [0, 0, 3000, 3001][rng.below(4)] } else { 1 + rng.below(16) }
  :split(rng.below(movement_count), ticks)
}

// Some movements are empty and some are jammed with cars. Half of the runs with emergencies have a
// movement that's asked for at every tick. `timing_percent` is how often a tick has an order about
// the timing, and `split_percent` is the same for a split.
fn Bystander.run_traffic(
  edit self,
  edit rng: Rng,
  trouble: Trouble,
  timing_percent: Int = 0,
  split_percent: Int = 0,
) {
  percents = List.filled_by(movement_count, _ => [0, 2, 10, 40, 100][rng.below(5)])
  order_percent = if trouble is :nothing { 0 } else { [10, 33, 60][rng.below(3)] }
  fleet_size = [1, 3, 30][rng.below(3)]
  stuck = if trouble is :nothing or rng.below(2) == 0 { none } else { rng.below(vehicle_count) }
  for _ in 0..run_length {
    if stuck is some(at) {
      @give(:emergency(at, random_responder(edit rng, fleet_size)))
    }

    for at, percent in percents {
      if rng.below(100) < percent { @give(:call(at)) }
    }

    if rng.below(100) < timing_percent {
      @give(if rng.below(40) == 0 { :free } else { :coordinate(@random_timing(edit rng)) })
    }

    if rng.below(100) < split_percent { @give(random_split(edit rng)) }

    while rng.below(100) < order_percent {
      @give(random_order(edit rng, trouble, fleet_size, @now))
    }

    @tick()
  }
}

test "normal running is safe and fair, and each green ends when it should" (seed: u64) {
  var rng = random.new(seed)
  var bystander = Bystander(random_file(edit rng))
  bystander.run_traffic(edit rng, :nothing)
  bystander.check_everyone_is_served()
  expect bystander.cabinet.monitor.mode is :running
}

test "emergencies come and go by the rules, and running is normal once they lapse" (seed: u64) {
  var rng = random.new(seed)
  var bystander = Bystander(random_file(edit rng))
  bystander.run_traffic(edit rng, :emergencies)
  bystander.run_traffic(edit rng, :nothing)
  expect every at in 0..movement_count { not bystander.referee.has_emergency(at) }
  bystander.check_everyone_is_served()
  expect bystander.cabinet.monitor.mode is :running
}

test "no mix of orders and faults breaks a rule, and running is normal after a reset" (seed: u64) {
  var rng = random.new(seed)
  var bystander = Bystander(random_file(edit rng))
  bystander.run_traffic(edit rng, :everything)
  bystander.flash_and_reset()

  // New traffic could hide a call that was lost, so try without it too.
  var quiet = copy bystander
  for at in 0..vehicle_count {
    for responder in quiet.referee.responders(at) { quiet.give(:release(at, responder)) }
  }

  quiet.check_everyone_is_served()

  bystander.run_traffic(edit rng, :nothing)
  bystander.check_everyone_is_served()
  expect bystander.cabinet.monitor.mode is :running
}

test "every rule holds however often the timing changes, and running is normal after" (seed: u64) {
  var rng = random.new(seed)
  var bystander = Bystander(random_file(edit rng))
  trouble = Trouble.all[rng.below(3)]
  bystander.run_traffic(edit rng, trouble, timing_percent: [3, 15, 100][rng.below(3)])
  bystander.flash_and_reset()

  // The last timing stays as it is.
  bystander.run_traffic(edit rng, :nothing)
  bystander.give(:free)
  bystander.check_everyone_is_served()
  expect bystander.cabinet.monitor.mode is :running
}

test "every rule holds however often the splits change, with or without a timing" (seed: u64) {
  var rng = random.new(seed)
  var bystander = Bystander(random_file(edit rng))
  trouble = Trouble.all[rng.below(3)]
  timing_percent = [0, 3, 15][rng.below(3)]
  bystander.run_traffic(edit rng, trouble, timing_percent, split_percent: [5, 100][rng.below(2)])
  bystander.flash_and_reset()

  // The last splits stay as they are.
  bystander.run_traffic(edit rng, :nothing)
  bystander.give(:free)
  bystander.check_everyone_is_served()
  expect bystander.cabinet.monitor.mode is :running
}

// Here a side street often has a chance to join another's green as the band comes near.
test "light and heavy traffic keep to the rules of one timing on a main street" (seed: u64) {
  var rng = random.new(seed)
  together: List<List<Name>> = [["m0", "m1", "m5"], ["m2", "m3", "m4", "m6"]]
  var bystander = Bystander(PlanFile { ..random_file(edit rng), together })
  cycle = 26 + rng.below(10)
  bystander.give(:coordinate(Timing { cycle, start: 0, band: 4 + rng.below(5), mains: [0, 1] }))
  for _ in 0..2 { bystander.run_traffic(edit rng, :nothing) }
  expect bystander.band_count == 2 * run_length / cycle
}

test "in endless traffic on 64 rival movements, each waits for one turn of every other" {
  vehicles = List.filled_by(64, at => {
    Vehicle { name: "m{at}", min_green: 1, extension: 2, max_green: 3, yellow: 2, clearance: 1 }
  })

  var bystander = Bystander(PlanFile { vehicles, together: [] }), longest = 0
  for _ in 0..2 * 64 * 6 {
    for at in 0..64 { bystander.give(:call(at)) }
    bystander.tick()
    for notes in bystander.notes { longest = max(longest, notes.waited) }
  }

  // Its own yellow and clearance come first.
  expect longest == 3 + 63 * 6
}
