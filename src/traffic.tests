// Random traffic on random intersections, judged by a bystander who knows only the plan's file, the
// orders and the lights. It shares no logic with the controller or the monitor.
import random { Rng }
import ./cabinet { Cabinet, Order }
import ./end_log { Entry }
import ./plan { Crossing, Plan, PlanFile, Vehicle }
import ./signal { Light }

const vehicle_count = 5
const movement_count = vehicle_count + 2
const run_length = 300

fn random_file(edit rng: Rng) -> PlanFile {
  var file = PlanFile { vehicles: [], together: [], emergency_hold: 1 + rng.below(8) }
  for at in 0..movement_count {
    name = "m{at}"
    green = 1 + rng.below(4)
    yellow = 1 + rng.below(4)
    clearance = 1 + rng.below(3)
    if at < vehicle_count {
      extension = 1 + rng.below(4)
      max_green = green + rng.below(6)
      file.vehicles.push(Vehicle {
        name,
        min_green: green,
        extension,
        max_green,
        yellow,
        clearance,
      })
    } else {
      file.crossings.push(Crossing { name, walk: green, dont_walk: yellow, clearance })
    }
  }

  for _ in 0..rng.below(15) {
    file.together.push(["m{rng.below(movement_count)}", "m{rng.below(movement_count)}"])
  }

  file
}

// What the bystander has noted about one movement.
type Notes {
  rivals: List<Int>,
  yellow: Int,
  clearance: Int,
  light: Light = :clearance,
  length: Int = 1,  // how many ticks it has shown that light
  waited: Int? = none,
  passed_by: Set<Int> = Set(),  // the rivals that have been green during this wait
  since_pulse: Int? = none,     // how many ticks ago its green last saw a car
}

type Bystander { file: PlanFile, cabinet: Cabinet, notes: List<Notes>, is_normal: Bool }

fn Bystander.new(file: PlanFile, is_normal: Bool) -> Bystander {
  timings = file.vehicles.map(v => (v.yellow, v.clearance))
    + file.crossings.map(c => (c.dont_walk, c.clearance))
  var notes = List<Notes>()
  for at, (yellow, clearance) in timings {
    var rivals = List<Int>()
    for other in 0..movement_count {
      is_listed = file.together.any(group => group.has("m{at}") and group.has("m{other}"))
      if other != at and not is_listed { rivals.push(other) }
    }

    notes.push(Notes { rivals, yellow, clearance })
  }

  Bystander { file, cabinet: Cabinet(Plan(file)), notes, is_normal }
}

fn Bystander.call(edit self, at: Size) {
  @cabinet.obey(:call(at))
  if @notes[at].light is :green {
    @notes[at].since_pulse = 0
  } else if @notes[at].waited is none {
    @notes[at].waited = 0
    @notes[at].passed_by = Set.of(@notes[at].rivals.filter(rival => @notes[rival].light is :green))
  }
}

fn Bystander.tick(edit self) {
  seen = @cabinet.ends.latest
  @cabinet.tick()
  lights = @cabinet.monitor.shown.map(signal => signal.light)
  ends = @cabinet.ends.page(after: seen, max_count: 100).map(((_, entry)) => entry)
  for edit notes in @notes {
    notes.waited = notes.waited.map(ticks => ticks + 1)
    notes.since_pulse = notes.since_pulse.map(ticks => ticks + 1)
  }

  for at, light in lights {
    @check_safety(at, lights)
    reported = ends.filter(entry => entry.movement == at)
    has_ended = @notes[at].light is :green and light is not :green
    expect reported.map(entry => entry.length) == if has_ended { [@notes[at].length] } else { [] }
    if @is_normal and @notes[at].light is :green { @check_green(at, reported.first()) }
  }

  for entry in ends {
    if @is_normal and entry.reason is :max_out {
      @notes[entry.movement].waited = 0
      @notes[entry.movement].passed_by = Set()
    }
  }

  for at, light in lights {
    if light is :green and @notes[at].light is not :green { @note_green(at) }
    @notes[at].length = if light == @notes[at].light { @notes[at].length + 1 } else { 1 }
    @notes[at].light = light
  }
}

fn Bystander.check_safety(self, at: Int, lights: [Light]) {
  notes = @notes[at]
  light = lights[at]
  if light is :green | :yellow { expect notes.rivals.all(rival => lights[rival] is :red) }
  if light is :flashing_red { expect lights.all(other => other is :flashing_red) }
  match notes.light {
    :green => expect light is :green | :yellow
    :yellow => expect light == if notes.length < notes.yellow { :yellow } else { :clearance }
    :clearance if notes.length < notes.clearance => expect light is :clearance
    :clearance => expect light is :red | :green
    :red => expect light is :red | :green | :flashing_red
    :flashing_red => expect light is :flashing_red | :clearance
  }
}

// In normal running a green ends exactly when it's due, and for the reason that's given.
fn Bystander.check_green(self, at: Int, end: Entry?) {
  notes = @notes[at]
  reason = end?.reason
  vehicle = @file.vehicles.get(at) else {
    walk = @file.crossings[at - vehicle_count].walk
    expect reason == if notes.length == walk { :walk_done } else { none }
    return
  }

  longest_wait = notes.rivals.filter_map(rival => @notes[rival].waited).max()
  if notes.length < vehicle.min_green or longest_wait is none {
    expect reason is none
  } else if not (notes.since_pulse is some(ticks) and ticks <= vehicle.extension) {
    expect reason == :gap_out
  } else if longest_wait is some(ticks) and min(ticks, notes.length) >= vehicle.max_green {
    expect reason == :max_out
  } else {
    expect reason is none
  }
}

fn Bystander.note_green(edit self, at: Int) {
  if @is_normal {
    expect @notes[at].waited is not none
    for rival in copy @notes[at].rivals {
      if @notes[rival].waited is not none { expect @notes[rival].passed_by.add(at) }
    }
  }

  @notes[at].waited = none
  @notes[at].since_pulse = none
}

// With no more traffic, everyone who has called is served, even if each has to go twice.
fn Bystander.check_everyone_is_served(edit self) {
  for _ in 0..2 * movement_count * 12 { @tick() }
  expect @notes.all(notes => notes.waited is none)
}

fn random_order(edit rng: Rng) -> Order {
  match rng.below(20) {
    0 => :flash
    1 => :jam(rng.below(movement_count))
    2..=7 => :reset
    8..=12 => :emergency(rng.below(vehicle_count))
    else => :release(rng.below(vehicle_count))
  }
}

// Some movements are empty and some are jammed with cars.
fn Bystander.run_traffic(edit self, edit rng: Rng) {
  percents = List.filled_by(movement_count, _ => [0, 2, 10, 40, 100][rng.below(5)])
  for _ in 0..run_length {
    for at, percent in percents {
      if rng.below(100) < percent { @call(at) }
    }

    // A refused order is as good a test as any.
    while not @is_normal and rng.below(3) == 0 {
      @cabinet.obey(random_order(edit rng)) catch _ {}
    }

    @tick()
  }
}

test "normal running is safe and fair, and each green ends when it should" (seed: u64) {
  var rng = random.new(seed)
  var bystander = Bystander(random_file(edit rng), is_normal: true)
  bystander.run_traffic(edit rng)
  bystander.check_everyone_is_served()
  expect bystander.cabinet.monitor.mode is :running
}

test "no mix of orders and faults makes the lights unsafe, or loses a call" (seed: u64) {
  var rng = random.new(seed)
  var bystander = Bystander(random_file(edit rng), is_normal: false)
  bystander.run_traffic(edit rng)

  bystander.cabinet.obey(:flash)
  for _ in 0..10 { bystander.tick() }
  bystander.cabinet.obey(:reset)
  for at in 0..vehicle_count { bystander.cabinet.obey(:release(at)) }
  bystander.check_everyone_is_served()
}
