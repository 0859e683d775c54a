// Judges the controller's lights by README.md and NOTES.md, whatever the monitor does with them. It
// knows only the plan's file, the orders and the lights, and shares no logic with the controller.
import ./controller { EndReason }
import ./plan { PlanFile }
import ./signal { Light }

// What the plan's file says about one movement.
pub data Movement {
  name: Text,
  rivals: List<Int>,
  min_green: Int,
  max_green: Int,
  extension: Int?,  // none for a crossing
  yellow: Int,
  clearance: Int,
}

pub fn movements_of(file: PlanFile) -> List<Movement> {
  var movements = file.vehicles.map(vehicle => Movement {
    name: vehicle.name,
    rivals: [],
    min_green: vehicle.min_green,
    max_green: vehicle.max_green,
    extension: vehicle.extension,
    yellow: vehicle.yellow,
    clearance: vehicle.clearance,
  })

  for crossing in file.crossings {
    movements.push(Movement {
      name: crossing.name,
      rivals: [],
      min_green: crossing.walk,
      max_green: crossing.walk,
      extension: none,
      yellow: crossing.dont_walk,
      clearance: crossing.clearance,
    })
  }

  names = movements.map(movement => copy movement.name)
  for edit movement in movements {
    for other, name in names {
      is_listed = file.together.any(group => group.has(movement.name) and group.has(name))
      if name != movement.name and not is_listed { movement.rivals.push(other) }
    }
  }

  movements
}

// What a `coordinate` command says.
pub data Timing { cycle: Int, start: Int, band: Int, mains: List<Int> }

pub fn Timing.begins_band_at(self, tick: Int) -> Bool { (tick - @start) % @cycle == 0 }

fn Timing.has_band_at(self, tick: Int) -> Bool {
  any ago in 0..@band { @begins_band_at(tick - ago) }
}

// How many ticks ago a band last had a tick, or 0 during one.
fn Timing.ticks_since_band(self, tick: Int) -> Int {
  var ago = 0
  while not @has_band_at(tick - ago) { ago += 1 }
  ago
}

// Whether a band has any of that many ticks, beginning with this one.
fn Timing.has_band_within(self, tick: Int, count: Int) -> Bool {
  any later in 0..count { @has_band_at(tick + later) }
}

pub type Mode = starting | running | stopping | flashing

// What the referee has noted about one movement.
type Notes {
  light: Light = :red,
  length: Int = 1,  // how many ticks it has shown that light
  waited: Int? = none,
  passed_by: Set<Int> = Set(),  // the rivals that have been green during this wait
  was_called: Bool = false,     // whether its green ended a wait
  since_pulse: Int? = none,     // how many ticks ago it last saw a car
  held: Int = 0,                // how many ticks of this green came after its emergency request
  since_request: Int = 0,       // how many whole ticks have passed since that was last sent
  split: Int = 0,

  // The responders that are still coming, and how much of this green each has had.
  responders: Map<Text, Int> = Map(),

  // Those that overstayed, and for how many more ticks each may not ask, counting this one.
  refused: Map<Text, Int> = Map(),
}

pub type Referee {
  movements: List<Movement>,
  emergency_hold: Int,
  emergency_max: Int,
  notes: List<Notes>,
  emergencies: List<Int> = [],  // in the order that they were asked for
  now: Int = 0,
  timing: Timing? = none,
  kept_timing: Timing? = none,  // the same at this tick, unless it's out of step
}

pub fn Referee.new(file: PlanFile) -> Referee {
  movements = movements_of(file)
  emergency_hold: Int = file.emergency_hold
  emergency_max: Int = file.emergency_max else (4 * emergency_hold)
  Referee { movements, emergency_hold, emergency_max, notes: movements.map(_ => Notes {}) }
}

pub fn Referee.is_waiting(self, at: Int) -> Bool { @notes[at].waited is not none }

pub fn Referee.has_emergency(self, at: Int) -> Bool { @emergencies.has(at) }

pub fn Referee.call(edit self, at: Int) {
  @notes[at].since_pulse = 0
  @start_wait(at)
}

fn Referee.start_wait(edit self, at: Int) {
  if @notes[at].light is not :green and not @is_waiting(at) {
    @notes[at].waited = 0
    @notes[at].passed_by = Set.of(@green_rivals(at))
  }
}

pub fn Referee.responders(self, at: Int) -> List<Text> { @notes[at].responders.keys() }

// Returns why that request has to be refused, while the monitor hasn't tripped.
pub fn Referee.emergency_refusal(self, at: Int, responder: Str) -> Text? {
  if @notes[at].refused.has(responder) { return "overstayed" }
  responders = @notes[at].responders
  if responders.size == 8 and not responders.has(responder) { "too_many" } else { none }
}

pub fn Referee.request_emergency(edit self, at: Int, responder: Str) {
  @emergencies.push_unique(at)
  if not @notes[at].responders.has(responder) { @notes[at].responders[responder] = 0 }
  @notes[at].held = 0
  @notes[at].since_request = 0
}

pub fn Referee.release_emergency(edit self, at: Int, responder: Str) {
  @notes[at].responders.swap_remove(responder)
  if @notes[at].responders.is_empty() { @forget_emergency(at) }
}

fn Referee.forget_emergency(edit self, at: Int) {
  @emergencies.retain(other => other != at)
  @notes[at].responders = Map()
}

pub fn Referee.allows(self, timing: Timing) -> Bool {
  mains = timing.mains.map(at => @movements[at])
  longest_minimum = mains.map(main => main.min_green).max() else 0
  gaps = mains.flat_map(main => {
    main.rivals.map(rival => main.yellow + main.clearance + @shortest_turn(rival))
  })

  timing.cycle <= 3000
    and Set.of(timing.mains).size == mains.size
    and not mains.any(main => main.rivals.any(rival => timing.mains.has(rival)))
    and longest_minimum <= timing.band <= timing.cycle - (gaps.max() else 1)
}

fn Referee.shortest_turn(self, at: Int) -> Int {
  @movements[at].min_green + @movements[at].yellow + @movements[at].clearance
}

pub fn Referee.set_timing(edit self, timing: Timing?) {
  @timing = timing
  for at in 0..@notes.size {
    if @is_main(at) { @start_wait(at) }
  }
}

pub fn Referee.split(self, at: Int) -> Int { @notes[at].split }

pub fn Referee.set_split(edit self, at: Int, ticks: Int) { @notes[at].split = ticks }

fn Referee.is_main(self, at: Int) -> Bool { @timing is some(timing) and timing.mains.has(at) }

// Checks one tick's lights. `road` is what the road saw at the tick before. Returns, for each
// movement, why its green ended, if it did.
pub fn Referee.tick(
  edit self,
  lights: [Light],
  road: [Light],
  mode: Mode,
  is_in_step: Bool,
) -> List<EndReason?> {
  is_halted = mode is not :running
  @now += 1
  @kept_timing = if is_in_step { @timing } else { none }
  for edit notes in @notes {
    notes.waited = notes.waited.map(ticks => ticks + 1)
    notes.since_pulse = notes.since_pulse.map(ticks => ticks + 1)
    for _, edit ticks in notes.refused { ticks -= 1 }
    notes.refused.retain((_, ticks) => ticks > 0)
  }

  if not is_halted {
    for at in copy @emergencies {
      if @notes[at].held >= @emergency_hold { @forget_emergency(at) }
      for responder, held in copy @notes[at].responders {
        if held >= @emergency_max {
          @release_emergency(at, responder)
          @notes[at].refused[responder] = @emergency_max
        }
      }
    }
  }

  if mode is :stopping | :flashing {
    for at in copy @emergencies {
      if @notes[at].since_request >= @emergency_hold { @forget_emergency(at) }
    }
  }

  reasons = List.filled_by(lights.size, at => @due_reason(at, road, is_halted))
  for at, light in lights {
    if @notes[at].light is :green {
      expect light == if reasons[at] is none { :green } else { :yellow }
    }

    // A green runs to its maximum only for a car that came during it.
    if reasons[at] == :max_out {
      expect @notes[at].since_pulse is some(ticks) and ticks <= @notes[at].length
    }

    if reasons[at] is some(reason) and (@is_main(at) or @cuts_off_traffic(at, reason)) {
      @notes[at].waited = 0
      @notes[at].passed_by = Set()
    }
  }

  var started = List<Int>()
  for at, light in lights {
    if light is :green and @notes[at].light is not :green { started.push(at) }
    @check_clearing(at, light)
    edit notes = @notes[at]
    notes.length = if light == notes.light { notes.length + 1 } else { 1 }
    notes.held = if light is :green { notes.held + 1 } else { 0 }
    notes.since_request += 1
    for _, edit held in notes.responders {
      held = if light is :green { held + 1 } else { 0 }
    }

    notes.light = light
  }

  if is_halted { expect started.is_empty() } else { @check_starts(started) }
  reasons
}

// The monitor sees to it that these last long enough. They mustn't keep anyone waiting any longer.
fn Referee.check_clearing(self, at: Int, light: Light) {
  notes = @notes[at]
  movement = @movements[at]
  if notes.light is :yellow {
    expect (light is :yellow) == (notes.length < movement.yellow)
  }

  if notes.light is :clearance {
    expect (light is :clearance) == (notes.length < movement.clearance)
  }
}

// Each green that started had the right to, and nobody who is still at red had.
fn Referee.check_starts(edit self, started: [Int]) {
  // A green can only excuse one that starts after it, so the new ones must have some order.
  var unexplained = copy started
  while not unexplained.is_empty() {
    next = unexplained.find_where(at => @has_right_of_way(at, unexplained))
    expect next is not none
    @note_green(unexplained.remove(next else return))
  }

  for at, notes in @notes {
    if notes.light is :red { expect not @has_right_of_way(at, unexplained: []) }
  }
}

fn Referee.has_right_of_way(self, at: Int, unexplained: [Int]) -> Bool {
  rivals = @movements[at].rivals
  if rivals.any(rival => @notes[rival].light is not :red) or @is_outranked(at) { return false }
  if @has_emergency(at) { return true }
  waited = @notes[at].waited else return false
  rivals.all(rival => {
    rival_waited = @notes[rival].waited else return true
    is_ahead = rival_waited > waited or (rival_waited == waited and rival < at)
    is_held_up = @green_rivals(rival).any(green => not unexplained.has(green))
    delays_band = @is_main(rival)
      and @kept_timing is some(timing)
      and timing.has_band_within(@now, @shortest_turn(at))
    not @notes[rival].passed_by.has(at) and ((is_held_up and not delays_band) or not is_ahead)
  })
}

// Returns why this movement's green has to end at this tick, or none if it mustn't.
fn Referee.due_reason(self, at: Int, road: [Light], is_halted: Bool) -> EndReason? {
  notes = @notes[at]
  movement = @movements[at]
  if notes.light is not :green { return none }
  if is_halted { return :flash }
  if @is_outranked(at) { return :emergency }
  if @has_emergency(at) or notes.length < movement.min_green { return none }
  if movement.extension is none { return :walk_done }
  longest_wait = try movement.rivals.filter_map(rival => @notes[rival].waited).max()
  if @kept_timing is some(timing) and @is_main(at) {
    is_starved = min(longest_wait, notes.length) >= 2 * timing.cycle
    is_left_behind = 0 < timing.ticks_since_band(@now) <= min(longest_wait, notes.length)
      and timing.mains.any(main => main != at and road[main] is not :green)
    is_due = is_starved or is_left_behind or timing.begins_band_at(@now - timing.band)
    return if is_due { :force_off } else { none }
  }

  if not @is_extended(at, ticks_ago: 0) { return :gap_out }
  if min(longest_wait, notes.length) >= movement.max_green { return :max_out }
  turn_if_it_stays = min(longest_wait, notes.length) + 1 + movement.yellow + movement.clearance
  if notes.split != 0 and turn_if_it_stays > notes.split { return :force_off }
  is_in_the_way = movement.rivals.any(rival => @is_main(rival))
    and @kept_timing is some(timing)
    and timing.has_band_within(@now, 1 + movement.yellow + movement.clearance)
  if is_in_the_way { :force_off } else { none }
}

// A flash takes back the green's last tick too, since the monitor may have refused to show it.
fn Referee.cuts_off_traffic(self, at: Int, reason: EndReason) -> Bool {
  ticks_ago = if reason is :flash { 1 } else { 0 }
  notes = @notes[at]
  (notes.was_called and notes.length - ticks_ago < @movements[at].min_green)
    or @is_extended(at, ticks_ago)
}

fn Referee.is_extended(self, at: Int, ticks_ago: Int) -> Bool {
  @movements[at].extension is some(extension)
    and @notes[at].since_pulse is some(ticks)
    and ticks - ticks_ago <= extension
}

// Whether a rival is ahead of it in the line of emergencies, which it needn't be in.
fn Referee.is_outranked(self, at: Int) -> Bool {
  place = @emergencies.find(at) else @emergencies.size
  @emergencies[..place].any(other => @movements[at].rivals.has(other))
}

fn Referee.green_rivals(self, at: Int) -> List<Int> {
  @movements[at].rivals.filter(rival => @notes[rival].light is :green)
}

fn Referee.note_green(edit self, at: Int) {
  for rival in @movements[at].rivals { @notes[rival].passed_by.add(at) }
  @notes[at].was_called = @is_waiting(at)
  @notes[at].waited = none
}
