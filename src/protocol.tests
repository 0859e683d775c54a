import ./samples { crossroads, example_json, main_street_json, read_plan, two_rivals_json }

fn Cabinet.ask(edit self, command: Str) -> Text {
  answer(edit self, "1 {command}") else panic("there's no reply")
}

// Gives an order that has to be accepted, and then runs some ticks.
fn Cabinet.give(edit self, command: Str, ticks: Int = 0) {
  expect @ask(command) == "ok 1\n"
  for _ in 0..ticks { @tick() }
}

fn Cabinet.run_to(edit self, tick: Int) {
  while @monitor.now < tick { @tick() }
}

fn Cabinet.shows(edit self, line: Str) -> Bool { @ask("lights").lines().has(line) }

fn two_rivals_at_tick_10(plan_json: Str = two_rivals_json) -> Cabinet {
  var cabinet = Cabinet(read_plan(plan_json))
  cabinet.run_to(10)
  cabinet
}

test "the log comes 16 greens at a time" {
  var cabinet = Cabinet(crossroads())
  cabinet.give("release north", ticks: 10)
  for _ in 0..17 { cabinet.give("press walk", ticks: 10) }

  lines = List.filled_by(17, at => "{at + 1} walk walk_done tick {15 + 10 * at} length 4\n")
  expect cabinet.ask("ends") == "ok 1\nlatest 17\n{lines[..16].join("")}"
  expect cabinet.ask("ends 16") == "ok 1\nlatest 17\n{lines[16]}"
  expect cabinet.ask("ends 17") == "ok 1\nlatest 17\n"
}

test "a poll names the movement whose jam would have cut its yellow short" {
  var cabinet = Cabinet(crossroads())
  cabinet.give("press walk", ticks: 10)
  cabinet.give("jam walk", ticks: 1)
  expect cabinet.ask("lights").lines()[1] == "tick 11 stopping bad_sequence walk"
  cabinet.give("flash", ticks: 4)
  expect cabinet.ask("lights").lines()[1] == "tick 15 flashing bad_sequence walk"
}

test "a bad request says what's wrong with it, and changes nothing" {
  (command, reason) = each(
    ("pulse walk", "wrong_kind"),
    ("press north", "wrong_kind"),
    ("emergency walk", "wrong_kind"),
    ("release walk", "wrong_kind"),
    ("press nowhere", "unknown_movement"),
    ("emergency North", "unknown_movement"),
    ("release eas", "unknown_movement"),
    ("jam 0", "unknown_movement"),
    ("release", "bad_command"),
    ("pulse north south", "bad_command"),
    ("emergency walk engine", "wrong_kind"),
    ("emergency north engine 2", "bad_command"),
    ("emergency north {"v".repeat(33)}", "bad_command"),
    ("release east é", "bad_command"),
    ("release nowhere v.1", "bad_command"),
    ("flash north", "bad_command"),
    ("reset -1", "bad_command"),
    ("reset {"9".repeat(18)}", "bad_command"),
    ("reset 1 2", "bad_command"),
    ("free north", "bad_command"),
    ("timing 1", "bad_command"),
  )

  var cabinet = Cabinet(crossroads())
  cabinet.give("emergency east", ticks: 6)
  var untouched = copy cabinet
  expect cabinet.ask(command) == "error 1 {reason}\n"
  cabinet.tick()
  untouched.tick()
  expect cabinet.ask("lights") == untouched.ask("lights")
}

test "after a restart, traffic waits for anyone who may still be crossing" {
  var cabinet = Cabinet(read_plan(example_json.utf8_lossy()))
  expect cabinet.ask("emergency north") == "ok 1\n"
  for tick in 0..=140 {
    expect cabinet.shows("tick {tick} {if tick < 140 { "starting" } else { "running" }}")
    expect cabinet.shows("north {if tick < 50 { "clearance" } else { "red" }} emergency")
    expect cabinet.shows("cross_main {if tick < 140 { "clearance" } else { "red" }}")
    cabinet.tick()
  }

  expect cabinet.shows("north green emergency")
}

// Returns a cabinet at tick 14. Two vehicles asked for `a`, and only the engine has released it.
fn with_medic_still_coming() -> Cabinet {
  var cabinet = two_rivals_at_tick_10()
  for command in ["emergency a engine", "emergency a medic", "pulse b"] { cabinet.give(command) }
  cabinet.run_to(11)
  expect cabinet.shows("a green emergency")
  cabinet.run_to(12)
  cabinet.give("release a engine", ticks: 1)
  cabinet.give("release a engine")
  cabinet.give("release a", ticks: 1)
  expect cabinet.shows("a green emergency")
  cabinet
}

test "a request stands until every vehicle that asked has released it" {
  var cabinet = with_medic_still_coming()
  cabinet.give("release a medic")
  cabinet.run_to(19)
  expect cabinet.ask("ends") == "ok 1\nlatest 1\n1 a gap_out tick 15 length 4\n"
  expect cabinet.shows("b red waiting")
  cabinet.run_to(20)
  expect cabinet.shows("b green")
}

test "a request that lapses forgets its vehicles" {
  var cabinet = with_medic_still_coming()
  cabinet.run_to(15)
  expect cabinet.shows("a green emergency")
  cabinet.run_to(16)
  expect cabinet.shows("a yellow")
  cabinet.run_to(17)
  cabinet.give("emergency a engine", ticks: 1)
  expect cabinet.shows("a yellow emergency")
  cabinet.give("release a engine")
  expect cabinet.shows("a yellow")
}

test "a request holds up to 8 vehicles" {
  var cabinet = two_rivals_at_tick_10()
  for number in 1..=8 { cabinet.give("emergency a v{number}") }
  expect cabinet.ask("emergency a v9") == "error 1 too_many\n"
  expect cabinet.ask("emergency a") == "error 1 too_many\n"
  cabinet.give("emergency a v3")
  cabinet.give("emergency b v9")
  expect cabinet.ask("emergency a v.1") == "error 1 bad_command\n"
}

// Asks for an emergency on `a` at each tick before that one, and expects that reply every time.
fn Cabinet.keep_asking(edit self, until: Int, reply: Str = "ok 1\n") {
  while @monitor.now < until {
    expect @ask("emergency a") == reply
    @tick()
  }
}

test "a stuck sender loses its green at emergency_max, and is refused for as long again" {
  var cabinet = two_rivals_at_tick_10()
  cabinet.give("pulse b")
  cabinet.keep_asking(until: 23)
  first = "1 a gap_out tick 23 length 12\n"
  expect cabinet.ask("ends") == "ok 1\nlatest 1\n{first}"
  cabinet.keep_asking(until: 28, reply: "error 1 overstayed\n")
  expect cabinet.shows("b green")
  cabinet.keep_asking(until: 35, reply: "error 1 overstayed\n")
  cabinet.keep_asking(until: 36)
  expect cabinet.ask("ends") == "ok 1\nlatest 2\n{first}2 b emergency tick 36 length 8\n"
}

test "with no emergency_max, a stuck sender loses its green after four holds" {
  var cabinet = two_rivals_at_tick_10(two_rivals_json.replace(",\n  \"emergency_max\": 12", ""))
  cabinet.give("pulse b")
  cabinet.keep_asking(until: 31)
  expect cabinet.ask("ends") == "ok 1\nlatest 1\n1 a gap_out tick 31 length 20\n"
}

test "a rival's emergency gets past a stuck sender, and tripped comes before overstayed" {
  var cabinet = two_rivals_at_tick_10()
  cabinet.keep_asking(until: 12)
  cabinet.give("emergency b")
  cabinet.keep_asking(until: 23)
  cabinet.keep_asking(until: 28, reply: "error 1 overstayed\n")
  expect cabinet.shows("b green emergency")
  expect cabinet.ask("emergency a") == "error 1 overstayed\n"
  cabinet.give("emergency a medic")
  cabinet.give("flash")
  expect cabinet.ask("emergency a") == "error 1 tripped\n"
}

test "nothing is refused if the hold runs out on the same tick as emergency_max" {
  var cabinet = two_rivals_at_tick_10()
  cabinet.give("pulse b")
  for tick in [10, 14, 17] {
    cabinet.run_to(tick)
    cabinet.give("emergency a")
  }

  cabinet.run_to(22)
  expect cabinet.shows("a green emergency")
  cabinet.run_to(23)
  expect cabinet.shows("a yellow")
  cabinet.give("emergency a")
}

test "a late copy of a reset doesn't end a newer flash" {
  var cabinet = two_rivals_at_tick_10()
  cabinet.give("flash", ticks: 1)
  expect cabinet.shows("tick 11 flashing ordered")
  cabinet.run_to(12)
  cabinet.give("reset 11")
  expect cabinet.ask("reset 11") == "error 1 not_flashing\n"
  cabinet.run_to(15)
  expect cabinet.shows("tick 15 running")
  cabinet.run_to(20)
  cabinet.give("flash", ticks: 2)
  for tick in [11, 20, 23] { expect cabinet.ask("reset {tick}") == "error 1 stale\n" }
  expect cabinet.ask("reset x") == "error 1 bad_command\n"
  cabinet.give("reset 21")
}

test "a flash is a new one even if it's ordered before the lights have stopped flashing" {
  var cabinet = two_rivals_at_tick_10()
  cabinet.give("flash", ticks: 2)
  cabinet.give("reset 12")
  cabinet.give("flash", ticks: 1)
  for tick in [11, 12] { expect cabinet.ask("reset {tick}") == "error 1 stale\n" }
  cabinet.give("reset 13")
}

fn main_street_at_tick_10(plan_json: Str = main_street_json) -> Cabinet {
  var cabinet = Cabinet(read_plan(plan_json))
  cabinet.run_to(10)
  cabinet
}

// Returns a cabinet at tick 12. Its bands are ticks 20 to 27, 50 to 57, and so on.
fn coordinated(plan_json: Str = main_street_json) -> Cabinet {
  var cabinet = main_street_at_tick_10(plan_json)
  cabinet.give("coordinate 30 20 8 b a", ticks: 1)
  expect cabinet.shows("a green") and cabinet.shows("b green")
  cabinet.run_to(12)
  cabinet
}

test "a bad timing says what's wrong with it, and changes nothing" {
  (arguments, reason) = each(
    ("30 20 8", "bad_command"),
    ("30 -1 8 a", "bad_command"),
    ("30 20 x z", "bad_command"),
    ("{"9".repeat(18)} 20 8 a", "bad_command"),
    ("0 0 0 x z", "wrong_kind"),
    ("30 20 8 z x", "unknown_movement"),
    ("30 20 8 a a z", "unknown_movement"),
    ("3001 20 8 a", "bad_timing"),
    ("0 0 0 a", "bad_timing"),
    ("30 20 30 a", "bad_timing"),
    ("30 20 8 a a", "bad_timing"),
    ("30 20 8 a c", "bad_timing"),
    ("30 20 2 a", "bad_timing"),
    ("22 20 8 a", "bad_timing"),
  )

  var cabinet = if each(false, true) { coordinated() } else { main_street_at_tick_10() }
  var untouched = copy cabinet
  expect cabinet.ask("coordinate {arguments}") == "error 1 {reason}\n"
  expect cabinet.ask("timing") == untouched.ask("timing")
  expect cabinet.ask("lights") == untouched.ask("lights")
}

test "a timing that only just fits is taken, and its main calls" {
  var cabinet = main_street_at_tick_10()
  cabinet.give("coordinate {each("23 20 8", "3000 20 3", "30 {1 << 56} 8")} a")
  expect cabinet.shows("a red waiting") and cabinet.shows("b red")
}

test "a main with no rival needs no room between its bands" {
  var cabinet = two_rivals_at_tick_10(two_rivals_json.replace("[],", `[["a", "b"]],`))
  expect cabinet.ask("coordinate 3 0 3 a") == "error 1 bad_timing\n"
  cabinet.give("coordinate 4 0 3 a")
}

test "a main calls when a flash ends its green, and that call outlasts the timing" {
  var cabinet = coordinated()
  cabinet.run_to(16)
  cabinet.give("flash", ticks: 8)
  expect cabinet.shows("a flashing_red waiting")
  cabinet.give(each("free", "coordinate 30 20 8 c"))
  cabinet.give("reset", ticks: 4)
  expect cabinet.shows("a green") and cabinet.shows("b green")
}

fn Cabinet.reports(edit self, state: Str, counts: Str) -> Bool {
  @ask("timing") == "ok 1\n{state}\n{counts}\n"
}

test "a timing is reported with its mains in the plan's order, and the counts outlast it" {
  var cabinet = main_street_at_tick_10()
  expect cabinet.reports("free", "bands 0 late 0")
  cabinet.give("coordinate 30 20 8 b a")
  cabinet.run_to(19)
  expect cabinet.reports("in_step 30 20 8 a b", "bands 0 late 0")
  cabinet.run_to(20)
  expect cabinet.reports("in_step 30 20 8 a b", "bands 1 late 0")
  cabinet.give("free", ticks: 40)
  expect cabinet.reports("free", "bands 1 late 0")

  // This band's first tick came before its timing.
  cabinet.give("coordinate 30 60 8 a", ticks: 29)
  expect cabinet.reports("in_step 30 60 8 a", "bands 1 late 0")
}

test "a timing outlasts a flash that puts it out of step, which free ends and a new one doesn't" {
  var cabinet = coordinated()
  cabinet.give("flash")
  cabinet.run_to(26)
  expect cabinet.reports("in_step 30 20 8 a b", "bands 1 late 1")
  cabinet.run_to(27)
  expect cabinet.reports("out_of_step 30 20 8 a b", "bands 1 late 1")

  var freed = copy cabinet
  freed.give("free")
  freed.give("coordinate 40 0 8 a")
  expect freed.reports("in_step 40 0 8 a", "bands 1 late 1")

  cabinet.give("coordinate 40 0 8 a")
  cabinet.give("reset", ticks: 3)
  expect cabinet.reports("out_of_step 40 0 8 a", "bands 1 late 1")
  cabinet.tick()
  expect cabinet.shows("a green") and cabinet.reports("in_step 40 0 8 a", "bands 1 late 1")
}

// The greens that have ended, as the log has them.
fn Cabinet.log(edit self) -> List<Text> { @ask("ends").lines()[2..].map(line => copy line) }

// Runs to that tick, and expects it to be the first of a green for those movements.
fn Cabinet.turns_green(edit self, tick: Int, names: [Str]) {
  @run_to(tick - 1)
  expect names.all(name => not @shows("{name} green"))
  @tick()
  expect names.all(name => @shows("{name} green"))
}

test "the mains give way after their band, and come back by themselves" {
  var cabinet = coordinated()
  cabinet.give("pulse c")
  cabinet.run_to(28)
  expect cabinet.shows("a yellow waiting")
  cabinet.turns_green(41, ["a", "b"])
  cabinet.run_to(60)
  expect cabinet.log() == [
    "1 a force_off tick 28 length 17",
    "2 b force_off tick 28 length 17",
    "3 c gap_out tick 36 length 3",
  ]
  expect cabinet.reports("in_step 30 20 8 a b", "bands 2 late 0")
}

test "a call in a band's last tick is served after that band" {
  var cabinet = coordinated()
  cabinet.run_to(27)
  cabinet.give("pulse c")
  cabinet.turns_green(33, ["c"])
}

test "a call just after a band waits for the next one to end, unless the timing is dropped" {
  var cabinet = coordinated()
  cabinet.run_to(28)
  cabinet.give("pulse c", ticks: 7)

  var freed = copy cabinet
  freed.give("free")
  expect freed.reports("free", "bands 1 late 0")
  freed.turns_green(41, ["c"])
  expect freed.log()[0] == "1 a gap_out tick 36 length 25" and freed.shows("a red")

  cabinet.turns_green(63, ["c"])
  expect cabinet.log()[0] == "1 a force_off tick 58 length 47"
}

test "a band that never ends keeps a rival waiting for only two cycles" {
  var cabinet = main_street_at_tick_10()
  for tick in 10..72 {
    if tick == 12 { cabinet.give("pulse c") }
    cabinet.give("coordinate 30 {tick} 8 a b", ticks: 1)
  }

  expect cabinet.log()[0] == "1 a force_off tick 72 length 61"
}

test "a main that's short of its minimum at the end of a band stays for another cycle" {
  var cabinet = main_street_at_tick_10()
  cabinet.give("coordinate 30 4 8 a", ticks: 1)
  cabinet.give("pulse c", ticks: 31)
  expect cabinet.log() == ["1 a force_off tick 42 length 31"]
}

test "once its emergency has held a main for two cycles, its green ends even during a band" {
  var cabinet = main_street_at_tick_10(main_street_json.replace(`hold": 5`, `hold": 100`))
  for command in ["coordinate 30 20 8 a", "emergency a", "pulse c"] { cabinet.give(command) }
  cabinet.run_to(82)
  cabinet.give("release a", ticks: 1)
  expect cabinet.log() == ["1 a force_off tick 83 length 72"]
}

// Returns a cabinet at tick 29. `c` called at that tick, and emergencies have held those mains from
// tick 25 until now, past the end of a band.
fn with_mains_held(mains: [Str], called: Int = 12) -> Cabinet {
  var cabinet = coordinated()
  for tick in 12..29 {
    if tick == called { cabinet.give("pulse c") }
    if tick == 25 {
      for main in mains { cabinet.give("emergency {main}") }
    }

    cabinet.tick()
  }

  for main in mains { cabinet.give("release {main}") }
  cabinet
}

test "a main that's held past its band follows the other, and both make the next band" {
  var cabinet = with_mains_held(["a"])
  cabinet.turns_green(43, ["a", "b"])
  cabinet.run_to(60)
  expect cabinet.log() == [
    "1 b force_off tick 28 length 17",
    "2 a force_off tick 30 length 19",
    "3 c gap_out tick 38 length 3",
  ]
  expect cabinet.reports("in_step 30 20 8 a b", "bands 2 late 0")
}

test "both mains stay for another cycle if both were held, or if the call came after the band" {
  var cabinet = if each(true, false) {
    with_mains_held(["a", "b"])
  } else {
    with_mains_held(["a"], called: 28)
  }

  cabinet.run_to(60)
  expect cabinet.log() == ["1 a force_off tick 58 length 47", "2 b force_off tick 58 length 47"]
}

test "a call in a band's last tick is enough for a held main to follow the other" {
  var cabinet = with_mains_held(["a"], called: 27)
  cabinet.tick()
  expect cabinet.log() == ["1 b force_off tick 28 length 17", "2 a force_off tick 30 length 19"]
}

test "a held main doesn't follow one that's jammed on green" {
  var cabinet = coordinated()
  for command in ["pulse c", "jam b"] { cabinet.give(command) }
  cabinet.run_to(25)
  cabinet.give("emergency a")
  cabinet.run_to(57)
  expect cabinet.log().is_empty()
}

// Runs to that tick, with a pulse on `busy` before each one.
fn Cabinet.run_busy_to(edit self, tick: Int, busy: Str = "c") {
  while @monitor.now < tick { @give("pulse {busy}", ticks: 1) }
}

// As `turns_green`, with a pulse on `busy` before each tick.
fn Cabinet.turns_green_busy(edit self, tick: Int, names: [Str], busy: Str = "c") {
  @run_busy_to(tick - 1, busy)
  @give("pulse {busy}")
  @turns_green(tick, names)
}

test "a busy side street is forced off just in time for the band, and calls again" {
  var cabinet = coordinated()
  cabinet.turns_green_busy(33, ["c"])
  cabinet.run_busy_to(45)
  expect cabinet.log()[2..] == ["3 c force_off tick 45 length 12"]
  expect cabinet.shows("c yellow waiting")
  cabinet.turns_green_busy(50, ["a", "b"])
  cabinet.run_busy_to(58)
  expect cabinet.log()[3] == "4 a force_off tick 58 length 8"
}

test "a max_out comes before a force_off on the same tick" {
  var cabinet = coordinated(main_street_json.replace(`"max_green":20`, `"max_green":12`))
  cabinet.run_busy_to(45)
  expect cabinet.log()[2..] == ["3 c max_out tick 45 length 12"]
}

test "a walk that's ahead of the mains makes them late, and puts the junction out of step" {
  var cabinet = coordinated()
  cabinet.run_busy_to(13)
  cabinet.give("press x")
  cabinet.turns_green_busy(50, ["x"])
  expect cabinet.log()[2..] == ["3 c force_off tick 45 length 12"]
  for tick in 56..=60 {
    cabinet.run_busy_to(tick)
    state = if 57 <= tick <= 59 { "out_of_step" } else { "in_step" }
    expect cabinet.reports("{state} 30 20 8 a b", "bands 2 late 1")
    for main in ["a", "b"] { expect cabinet.shows("{main} green") == (tick == 60) }
  }
}

test "a late main follows the other as soon as it has had its minimum" {
  var cabinet =
    main_street_at_tick_10(main_street_json.replace(`"a", "min_green":3`, `"a", "min_green":6`))
  cabinet.give("coordinate 30 20 13 a b", ticks: 2)
  cabinet.run_busy_to(13)
  cabinet.give("press x")
  cabinet.turns_green_busy(60, ["a", "b"])
  cabinet.turns_green_busy(80, ["a", "b"])
  cabinet.run_busy_to(85)
  expect cabinet.log()[4..] == [
    "5 b force_off tick 63 length 3",
    "6 a force_off tick 66 length 6",
    "7 c force_off tick 75 length 4",
  ]
  expect cabinet.reports("in_step 30 20 13 a b", "bands 3 late 1")
}

test "an emergency breaks a band, and nothing is forced off until the mains are back" {
  var cabinet = coordinated()
  cabinet.run_busy_to(21)
  cabinet.give("emergency c")
  cabinet.run_busy_to(26)
  expect cabinet.shows("c red waiting emergency")
  cabinet.run_busy_to(27)
  expect cabinet.shows("c green emergency")
  expect cabinet.log()[0] == "1 a emergency tick 22 length 11"
  expect cabinet.reports("out_of_step 30 20 8 a b", "bands 1 late 0")
  cabinet.turns_green_busy(52, ["a", "b"])
  cabinet.run_busy_to(58)
  expect cabinet.log()[2..4] == ["3 c max_out tick 47 length 20", "4 a force_off tick 58 length 6"]
}

test "a movement passes the mains if its shortest turn just fits before the band" {
  var cabinet = coordinated()
  cabinet.run_busy_to(41)
  cabinet.give("pulse d")
  cabinet.turns_green_busy(42, ["d"])
  cabinet.turns_green_busy(50, ["a", "b"])
  expect cabinet.log()[3] == "4 d gap_out tick 45 length 3"
}

test "a movement that calls one tick too late to fit waits until after the band" {
  var cabinet = coordinated()
  cabinet.run_busy_to(42)
  cabinet.give("pulse d")
  cabinet.turns_green_busy(50, ["a", "b"])
  expect cabinet.shows("d red waiting")
  cabinet.turns_green_busy(63, ["d"])
}

test "out of step, a movement passes the mains however little time is left" {
  var cabinet = coordinated()
  cabinet.run_busy_to(21)
  cabinet.give("emergency c")
  cabinet.run_busy_to(45)
  cabinet.give("pulse d")
  cabinet.turns_green_busy(46, ["d"])
}

test "a bad split says what's wrong with it, and changes nothing" {
  (command, reason) = each(
    ("split a", "bad_command"),
    ("split z -1", "bad_command"),
    ("split a 12 13", "bad_command"),
    ("split a {"9".repeat(18)}", "bad_command"),
    ("splits a", "bad_command"),
    ("split z 3001", "unknown_movement"),
    ("split x 3001", "wrong_kind"),
    ("split x 0", "wrong_kind"),
    ("split a 3001", "bad_timing"),
    ("split a {1 << 56}", "bad_timing"),
  )

  var cabinet = main_street_at_tick_10()
  expect cabinet.ask(command) == "error 1 {reason}\n"
  expect cabinet.ask("splits") == "ok 1\n"

  cabinet.give("split a 12")
  expect cabinet.ask(command) == "error 1 {reason}\n"
  expect cabinet.ask("splits") == "ok 1\na 12\n"
}

test "a split replaces any other, and 0 drops it" {
  var cabinet = Cabinet(read_plan(main_street_json))
  for command in ["split a 12", "split b 1", "split a 015"] { cabinet.give(command) }
  expect cabinet.ask("splits") == "ok 1\na 15\nb 1\n"
  cabinet.give("split a 0")
  expect cabinet.ask("splits") == "ok 1\nb 1\n"
}

test "splits are listed in the plan's order, and outlast a flash, a timing and free" {
  var cabinet = main_street_at_tick_10()
  cabinet.give("flash")
  cabinet.give("split c 3000")
  cabinet.give("split a 12")
  for command in ["split b 0", "reset", "coordinate 30 20 8 a b", "free"] {
    cabinet.give(command, ticks: 1)
    expect cabinet.ask("splits") == "ok 1\na 12\nc 3000\n"
  }
}

// Returns a cabinet at tick 11, in which `a` has that split and has just turned green, and `c` is
// waiting.
fn with_split(ticks: Int) -> Cabinet {
  var cabinet = main_street_at_tick_10()
  cabinet.give("split a {ticks}")
  cabinet.give("pulse c")
  cabinet.turns_green_busy(11, ["a"], busy: "a")
  cabinet
}

test "a busy movement's whole turn fits in its split, and it calls again" {
  var cabinet = with_split(12)
  cabinet.run_busy_to(18, busy: "a")
  expect cabinet.log() == ["1 a force_off tick 18 length 7"]
  expect cabinet.shows("a yellow waiting")
  cabinet.turns_green_busy(23, ["c"], busy: "a")
  cabinet.turns_green_busy(31, ["a"], busy: "a")
}

test "a split ends nothing until a rival calls, and is timed from that call" {
  var cabinet = main_street_at_tick_10()
  cabinet.give("split a 12")
  cabinet.run_busy_to(30, busy: "a")
  cabinet.give("pulse c")
  cabinet.turns_green_busy(42, ["c"], busy: "a")
  expect cabinet.log() == ["1 a force_off tick 37 length 26"]
}

test "a split never makes a green longer, and a max_out comes first on the same tick" {
  (ticks, end) = each(
    (24, "force_off tick 30 length 19"),
    (25, "max_out tick 31 length 20"),
    (40, "max_out tick 31 length 20"),
  )

  var cabinet = with_split(ticks)
  cabinet.run_busy_to(31, busy: "a")
  expect cabinet.log() == ["1 a {end}"]
}

test "a gap_out comes before a split on the same tick" {
  var cabinet = with_split(12)
  cabinet.run_busy_to(16, busy: "a")
  cabinet.run_to(18)
  expect cabinet.log() == ["1 a gap_out tick 18 length 7"] and cabinet.shows("a yellow")
}

test "a split that's too short for a turn cuts neither the minimum, the yellow nor the clearance" {
  var cabinet = with_split(each(1..=8))
  cabinet.turns_green_busy(19, ["c"], busy: "a")
  expect cabinet.log() == ["1 a force_off tick 14 length 3"]
}

test "a new split counts from the next tick, even for a turn that's under way" {
  (ticks, end, rival_starts) = each(
    (15, "force_off tick 21 length 10", 26),
    (0, "max_out tick 31 length 20", 36),
    (8, "force_off tick 15 length 4", 20),
  )

  var cabinet = with_split(12)
  cabinet.run_busy_to(14, busy: "a")
  cabinet.give("split a {ticks}")
  cabinet.turns_green_busy(rival_starts, ["c"], busy: "a")
  expect cabinet.log() == ["1 a {end}"]
}

test "a green ignores its split until its own emergency is over" {
  var cabinet = with_split(12)
  cabinet.run_busy_to(15, busy: "a")
  cabinet.give("emergency a")
  cabinet.run_busy_to(21, busy: "a")
  expect cabinet.log() == ["1 a force_off tick 21 length 10"]
}

// Returns a cabinet at tick 13, in which `c` and then `x` wait for the mains. Its bands are ticks
// 20 to 27, 60 to 67, and so on.
fn with_two_waiting_for_mains(orders: [Str]) -> Cabinet {
  var cabinet = main_street_at_tick_10()
  cabinet.give("coordinate 40 20 8 a b")
  for order in orders { cabinet.give(order) }
  cabinet.run_to(12)
  cabinet.run_busy_to(13)
  cabinet.give("press x")
  cabinet
}

test "a side street's split leaves room for a walk before the band, and a main ignores its own" {
  var cabinet = with_two_waiting_for_mains(["split c 17", "split a 10"])
  cabinet.turns_green_busy(50, ["x"])
  expect cabinet.log() == [
    "1 a force_off tick 28 length 17",
    "2 b force_off tick 28 length 17",
    "3 c force_off tick 45 length 12",
  ]
  cabinet.turns_green_busy(60, ["a", "b"])
  cabinet.run_busy_to(61)
  expect cabinet.reports("in_step 40 20 8 a b", "bands 2 late 0")
}

test "without its split, the side street makes that band late" {
  var cabinet = with_two_waiting_for_mains([])
  cabinet.run_busy_to(61)
  expect cabinet.log()[2] == "3 c max_out tick 53 length 20"
  expect cabinet.reports("in_step 40 20 8 a b", "bands 2 late 1")
}

// Here `d` runs with `a`, and its emergency keeps `b` red past the end of a band.
test "a main's split counts again once the junction is out of step" {
  var cabinet = main_street_at_tick_10(main_street_json.replace(`["c", "d"]`, `["a", "d"]`))
  for order in ["split a 10", "emergency d", "coordinate 30 7 8 a b"] { cabinet.give(order) }
  cabinet.give("pulse c")
  cabinet.run_busy_to(14, busy: "a")
  expect cabinet.reports("out_of_step 30 7 8 a b", "bands 0 late 0")
  cabinet.run_busy_to(16, busy: "a")
  expect cabinet.log()[0] == "1 a force_off tick 16 length 5"
}

// Runs to that tick. Before each one, every sender asks for an emergency on `a`. A sender is its
// name, and the tick at which it's first refused for 20 ticks.
fn Cabinet.run_stuck_to(edit self, tick: Int, senders: [(Str, Int)] = [("stuck", 31)]) {
  while @monitor.now < tick {
    for (name, refused_at) in senders {
      is_refused = refused_at <= @monitor.now < refused_at + 20
      expect @ask("emergency a {name}")
        == if is_refused { "error 1 overstayed\n" } else { "ok 1\n" }
    }

    @tick()
  }
}

test "an ambulance that joins a stuck sender's request keeps its green for the whole hold" {
  var cabinet = main_street_at_tick_10()
  cabinet.give("pulse c")
  cabinet.run_stuck_to(30)
  cabinet.give("emergency a medic")
  cabinet.run_stuck_to(35)
  expect cabinet.shows("a green emergency")
  cabinet.run_stuck_to(40)
  expect cabinet.shows("c red waiting")
  cabinet.run_stuck_to(41)
  expect cabinet.shows("c green")
  cabinet.run_stuck_to(52)
  expect cabinet.log()[0] == "1 a gap_out tick 36 length 25"
}

test "an ambulance gets a green while a stuck sender is being refused" {
  var cabinet = main_street_at_tick_10()
  cabinet.give("pulse c")
  cabinet.run_stuck_to(40)
  cabinet.give("emergency a medic")
  cabinet.run_stuck_to(45)
  expect cabinet.shows("a red emergency")
  cabinet.run_stuck_to(46)
  expect cabinet.shows("a green emergency")
  cabinet.run_stuck_to(52)
  expect cabinet.log() == ["1 a gap_out tick 31 length 20", "2 c emergency tick 41 length 5"]
}

test "each of two stuck senders overstays by its own count, even one with no name" {
  var cabinet = main_street_at_tick_10()
  cabinet.give("pulse c")
  cabinet.run_stuck_to(15)
  cabinet.run_stuck_to(57, senders: [("stuck", 31), ("", 36)])
  expect cabinet.log() == ["1 a gap_out tick 36 length 25", "2 c emergency tick 52 length 11"]
}

test "three stuck senders can take turns to hold one green" {
  var cabinet = main_street_at_tick_10()
  cabinet.give("pulse c")
  for tick in 10..200 {
    for (name, start) in [("one", 10), ("two", 24), ("three", 38)] {
      if tick >= start { _ = cabinet.ask("emergency a {name}") }
    }

    cabinet.tick()
    expect cabinet.shows("a green emergency")
  }
}

// Returns a cabinet at that tick, which has been flashing since `c` asked for passage at tick 10.
fn flashing_after_emergency(tick: Int) -> Cabinet {
  var cabinet = main_street_at_tick_10()
  for command in ["emergency c", "flash", "pulse a"] { cabinet.give(command) }
  cabinet.run_to(tick)
  cabinet
}

test "an emergency from long before a reset gets no green" {
  var cabinet = flashing_after_emergency(600)
  cabinet.give("reset")
  cabinet.turns_green(604, ["a"])
  expect cabinet.shows("c red")
}

test "a request lapses after its hold during a flash, and nobody is refused for that" {
  var cabinet = flashing_after_emergency(15)
  expect cabinet.shows("c flashing_red emergency")
  cabinet.tick()
  expect cabinet.shows("c flashing_red")
  cabinet.give("reset")
  cabinet.turns_green(20, ["a"])
  cabinet.run_to(30)
  cabinet.give("emergency c")
}

test "a request that still stands at the reset gets its green for a whole hold" {
  var cabinet = flashing_after_emergency(15)
  cabinet.give("reset")
  cabinet.run_to(18)
  expect cabinet.shows("c red emergency")
  cabinet.tick()
  expect cabinet.shows("c green emergency")
  cabinet.turns_green(29, ["a"])
}
