// Timings as a caller sees them: which are taken, how they're reported, and how the mains and their
// rivals keep a band.
import ./junction { Junction, at_tick_10 }
import ./samples { main_street_json, two_rivals_json }

// Returns a junction at tick 12. Its bands are ticks 20 to 27, 50 to 57, and so on.
fn coordinated(plan_json: Str = main_street_json) -> Junction {
  var junction = at_tick_10(plan_json)
  junction.give("coordinate 30 20 8 b a", ticks: 1)
  expect junction.shows("a green") and junction.shows("b green")
  junction.run_to(12)
  junction
}

// Returns a junction at tick 29. Emergencies have held those mains from tick 25, past the end of a
// band, and have just been released. `c` has been waiting since the tick `c_called_at`.
fn with_mains_held(mains: [Str], c_called_at: Int = 12) -> Junction {
  var junction = coordinated()
  for tick in 12..29 {
    if tick == c_called_at { junction.give("pulse c") }
    if tick == 25 {
      for main in mains { junction.give("emergency {main}") }
    }

    junction.tick()
  }

  for main in mains { junction.give("release {main}") }
  junction
}

test "a bad timing says what's wrong with it, and changes nothing" {
  (arguments, reason) = each(
    ("30 20 8", "bad_command"),
    ("30 -1 8 a", "bad_command"),
    ("30 20 x z", "bad_command"),
    ("{"9".repeat(18)} 20 8 a", "bad_command"),
    ("0 0 0 x z", "wrong_kind"),
    ("30 20 8 z x", "unknown_movement"),
    ("30 20 8 a a z", "unknown_movement"),
    ("3001 20 8 a", "bad_timing"),
    ("0 0 0 a", "bad_timing"),
    ("30 20 30 a", "bad_timing"),
    ("30 20 8 a a", "bad_timing"),
    ("30 20 8 a c", "bad_timing"),
    ("30 20 2 a", "bad_timing"),
    ("22 20 8 a", "bad_timing"),
  )

  var junction = if each(false, true) { coordinated() } else { at_tick_10(main_street_json) }
  var untouched = copy junction
  expect junction.ask("coordinate {arguments}") == "error 1 {reason}\n"
  expect junction.ask("timing") == untouched.ask("timing")
  expect junction.ask("lights") == untouched.ask("lights")
}

test "a timing that only just fits is taken, and its main calls" {
  var junction = at_tick_10(main_street_json)
  junction.give("coordinate {each("23 20 8", "3000 20 3", "30 {1 << 56} 8")} a")
  expect junction.shows("a red waiting") and junction.shows("b red")
}

test "a main with no rival needs no room between its bands" {
  var junction = at_tick_10(two_rivals_json.replace("[],", `[["a", "b"]],`))
  expect junction.ask("coordinate 3 0 3 a") == "error 1 bad_timing\n"
  junction.give("coordinate 4 0 3 a")
}

test "a main calls when a flash ends its green, and that call outlasts the timing" {
  var junction = coordinated()
  junction.run_to(16)
  junction.give("flash", ticks: 8)
  expect junction.shows("a flashing_red waiting")
  junction.give(each("free", "coordinate 30 20 8 c"))
  junction.give("reset", ticks: 4)
  expect junction.shows("a green") and junction.shows("b green")
}

test "a timing is reported with its mains in the plan's order, and the counts outlast it" {
  var junction = at_tick_10(main_street_json)
  expect junction.reports("free", "bands 0 late 0")
  junction.give("coordinate 30 20 8 b a")
  junction.run_to(19)
  expect junction.reports("in_step 30 20 8 a b", "bands 0 late 0")
  junction.run_to(20)
  expect junction.reports("in_step 30 20 8 a b", "bands 1 late 0")
  junction.give("free", ticks: 40)
  expect junction.reports("free", "bands 1 late 0")

  // This band's first tick came before its timing.
  junction.give("coordinate 30 60 8 a", ticks: 29)
  expect junction.reports("in_step 30 60 8 a", "bands 1 late 0")
}

test "a timing outlasts a flash that puts it out of step, which free ends and a new one doesn't" {
  var junction = coordinated()
  junction.give("flash")
  junction.run_to(26)
  expect junction.reports("in_step 30 20 8 a b", "bands 1 late 1")
  junction.run_to(27)
  expect junction.reports("out_of_step 30 20 8 a b", "bands 1 late 1")

  var freed = copy junction
  freed.give("free")
  freed.give("coordinate 40 0 8 a")
  expect freed.reports("in_step 40 0 8 a", "bands 1 late 1")

  junction.give("coordinate 40 0 8 a")
  junction.give("reset", ticks: 3)
  expect junction.reports("out_of_step 40 0 8 a", "bands 1 late 1")
  junction.tick()
  expect junction.shows("a green") and junction.reports("in_step 40 0 8 a", "bands 1 late 1")
}

test "the mains give way after their band, and come back by themselves" {
  var junction = coordinated()
  junction.give("pulse c")
  junction.run_to(28)
  expect junction.shows("a yellow waiting")
  junction.turns_green(41, ["a", "b"])
  junction.run_to(60)
  expect junction.log() == [
    "1 a force_off tick 28 length 17",
    "2 b force_off tick 28 length 17",
    "3 c gap_out tick 36 length 3",
  ]
  expect junction.reports("in_step 30 20 8 a b", "bands 2 late 0")
}

test "a call in a band's last tick is served after that band" {
  var junction = coordinated()
  junction.run_to(27)
  junction.give("pulse c")
  junction.turns_green(33, ["c"])
}

test "a call just after a band waits for the next one to end, unless the timing is dropped" {
  var junction = coordinated()
  junction.run_to(28)
  junction.give("pulse c", ticks: 7)

  var freed = copy junction
  freed.give("free")
  expect freed.reports("free", "bands 1 late 0")
  freed.turns_green(41, ["c"])
  expect freed.log()[0] == "1 a gap_out tick 36 length 25" and freed.shows("a red")

  junction.turns_green(63, ["c"])
  expect junction.log()[0] == "1 a force_off tick 58 length 47"
}

test "a band that never ends keeps a rival waiting for only two cycles" {
  var junction = at_tick_10(main_street_json)
  for tick in 10..72 {
    if tick == 12 { junction.give("pulse c") }
    junction.give("coordinate 30 {tick} 8 a b", ticks: 1)
  }

  expect junction.log()[0] == "1 a force_off tick 72 length 61"
}

test "a main that's short of its minimum at the end of a band stays for another cycle" {
  var junction = at_tick_10(main_street_json)
  junction.give("coordinate 30 4 8 a", ticks: 1)
  junction.give("pulse c", ticks: 31)
  expect junction.log() == ["1 a force_off tick 42 length 31"]
}

test "once its emergency has held a main for two cycles, its green ends even during a band" {
  var junction = at_tick_10(main_street_json.replace(`hold": 5`, `hold": 100`))
  for command in ["coordinate 30 20 8 a", "emergency a", "pulse c"] { junction.give(command) }
  junction.run_to(82)
  junction.give("release a", ticks: 1)
  expect junction.log() == ["1 a force_off tick 83 length 72"]
}

test "a main that's held past its band follows the other, and both make the next band" {
  var junction = with_mains_held(["a"])
  junction.turns_green(43, ["a", "b"])
  junction.run_to(60)
  expect junction.log() == [
    "1 b force_off tick 28 length 17",
    "2 a force_off tick 30 length 19",
    "3 c gap_out tick 38 length 3",
  ]
  expect junction.reports("in_step 30 20 8 a b", "bands 2 late 0")
}

test "both mains stay for another cycle if both were held, or if the call came after the band" {
  var junction = if each(true, false) {
    with_mains_held(["a", "b"])
  } else {
    with_mains_held(["a"], c_called_at: 28)
  }

  junction.run_to(60)
  expect junction.log() == ["1 a force_off tick 58 length 47", "2 b force_off tick 58 length 47"]
}

test "a call in a band's last tick is enough for a held main to follow the other" {
  var junction = with_mains_held(["a"], c_called_at: 27)
  junction.tick()
  expect junction.log() == ["1 b force_off tick 28 length 17", "2 a force_off tick 30 length 19"]
}

test "a held main doesn't follow one that's jammed on green" {
  var junction = coordinated()
  for command in ["pulse c", "jam b"] { junction.give(command) }
  junction.run_to(25)
  junction.give("emergency a")
  junction.run_to(57)
  expect junction.log().is_empty()
}

test "a busy side street is forced off just in time for the band, and calls again" {
  var junction = coordinated()
  junction.turns_green(33, ["c"], busy: "c")
  junction.run_to(45, busy: "c")
  expect junction.log()[2..] == ["3 c force_off tick 45 length 12"]
  expect junction.shows("c yellow waiting")
  junction.turns_green(50, ["a", "b"], busy: "c")
  junction.run_to(58, busy: "c")
  expect junction.log()[3] == "4 a force_off tick 58 length 8"
}

test "a max_out comes before a force_off on the same tick" {
  var junction = coordinated(main_street_json.replace(`"max_green":20`, `"max_green":12`))
  junction.run_to(45, busy: "c")
  expect junction.log()[2..] == ["3 c max_out tick 45 length 12"]
}

test "a walk that's ahead of the mains makes them late, and puts the junction out of step" {
  var junction = coordinated()
  junction.run_to(13, busy: "c")
  junction.give("press x")
  junction.turns_green(50, ["x"], busy: "c")
  expect junction.log()[2..] == ["3 c force_off tick 45 length 12"]
  for tick in 56..=60 {
    junction.run_to(tick, busy: "c")
    state = if 57 <= tick <= 59 { "out_of_step" } else { "in_step" }
    expect junction.reports("{state} 30 20 8 a b", "bands 2 late 1")
    for main in ["a", "b"] { expect junction.shows("{main} green") == (tick == 60) }
  }
}

test "a late main follows the other as soon as it has had its minimum" {
  var junction = at_tick_10(main_street_json.replace(`"a", "min_green":3`, `"a", "min_green":6`))
  junction.give("coordinate 30 20 13 a b", ticks: 2)
  junction.run_to(13, busy: "c")
  junction.give("press x")
  junction.turns_green(60, ["a", "b"], busy: "c")
  junction.turns_green(80, ["a", "b"], busy: "c")
  junction.run_to(85, busy: "c")
  expect junction.log()[4..] == [
    "5 b force_off tick 63 length 3",
    "6 a force_off tick 66 length 6",
    "7 c force_off tick 75 length 4",
  ]
  expect junction.reports("in_step 30 20 13 a b", "bands 3 late 1")
}

test "an emergency breaks a band, and nothing is forced off until the mains are back" {
  var junction = coordinated()
  junction.run_to(21, busy: "c")
  junction.give("emergency c")
  junction.run_to(26, busy: "c")
  expect junction.shows("c red waiting emergency")
  junction.run_to(27, busy: "c")
  expect junction.shows("c green emergency")
  expect junction.log()[0] == "1 a emergency tick 22 length 11"
  expect junction.reports("out_of_step 30 20 8 a b", "bands 1 late 0")
  junction.turns_green(52, ["a", "b"], busy: "c")
  junction.run_to(58, busy: "c")
  expect junction.log()[2..4] == ["3 c max_out tick 47 length 20", "4 a force_off tick 58 length 6"]
}

test "a movement passes the mains if its shortest turn just fits before the band" {
  var junction = coordinated()
  junction.run_to(41, busy: "c")
  junction.give("pulse d")
  junction.turns_green(42, ["d"], busy: "c")
  junction.turns_green(50, ["a", "b"], busy: "c")
  expect junction.log()[3] == "4 d gap_out tick 45 length 3"
}

test "a movement that calls one tick too late to fit waits until after the band" {
  var junction = coordinated()
  junction.run_to(42, busy: "c")
  junction.give("pulse d")
  junction.turns_green(50, ["a", "b"], busy: "c")
  expect junction.shows("d red waiting")
  junction.turns_green(63, ["d"], busy: "c")
}

test "out of step, a movement passes the mains however little time is left" {
  var junction = coordinated()
  junction.run_to(21, busy: "c")
  junction.give("emergency c")
  junction.run_to(45, busy: "c")
  junction.give("pulse d")
  junction.turns_green(46, ["d"], busy: "c")
}
