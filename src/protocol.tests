import ./junction { Junction, at_tick_10 }
import ./samples { crossroads_json, example_json, main_street_json, two_rivals_json }

test "the log comes 16 greens at a time" {
  var junction = Junction(crossroads_json)
  junction.give("release north", ticks: 10)
  for _ in 0..17 { junction.give("press walk", ticks: 10) }

  lines = List.filled_by(17, at => "{at + 1} walk walk_done tick {15 + 10 * at} length 4\n")
  expect junction.ask("ends") == "ok 1\nlatest 17\n{lines[..16].join("")}"
  expect junction.ask("ends 16") == "ok 1\nlatest 17\n{lines[16]}"
  expect junction.ask("ends 17") == "ok 1\nlatest 17\n"
}

test "a poll names the movement whose jam would have cut its yellow short" {
  var junction = Junction(crossroads_json)
  junction.give("press walk", ticks: 10)
  junction.give("jam walk", ticks: 1)
  expect junction.ask("lights").lines()[1] == "tick 11 stopping bad_sequence walk"
  junction.give("flash", ticks: 4)
  expect junction.ask("lights").lines()[1] == "tick 15 flashing bad_sequence walk"
}

test "a bad request says what's wrong with it, and changes nothing" {
  (command, reason) = each(
    ("pulse walk", "wrong_kind"),
    ("press north", "wrong_kind"),
    ("emergency walk", "wrong_kind"),
    ("release walk", "wrong_kind"),
    ("press nowhere", "unknown_movement"),
    ("emergency North", "unknown_movement"),
    ("release eas", "unknown_movement"),
    ("jam 0", "unknown_movement"),
    ("release", "bad_command"),
    ("pulse north south", "bad_command"),
    ("emergency walk engine", "wrong_kind"),
    ("emergency north engine 2", "bad_command"),
    ("emergency north {"v".repeat(33)}", "bad_command"),
    ("release east é", "bad_command"),
    ("release nowhere v.1", "bad_command"),
    ("flash north", "bad_command"),
    ("reset -1", "bad_command"),
    ("reset {"9".repeat(18)}", "bad_command"),
    ("reset 1 2", "bad_command"),
    ("free north", "bad_command"),
    ("timing 1", "bad_command"),
  )

  var junction = Junction(crossroads_json)
  junction.give("emergency east", ticks: 6)
  var untouched = copy junction
  expect junction.ask(command) == "error 1 {reason}\n"
  junction.tick()
  untouched.tick()
  expect junction.ask("lights") == untouched.ask("lights")
}

test "after a restart, traffic waits for anyone who may still be crossing" {
  var junction = Junction(example_json.utf8_lossy())
  expect junction.ask("emergency north") == "ok 1\n"
  for tick in 0..=140 {
    expect junction.shows("tick {tick} {if tick < 140 { "starting" } else { "running" }}")
    expect junction.shows("north {if tick < 50 { "clearance" } else { "red" }} emergency")
    expect junction.shows("cross_main {if tick < 140 { "clearance" } else { "red" }}")
    junction.tick()
  }

  expect junction.shows("north green emergency")
}

test "a late copy of a reset doesn't end a newer flash" {
  var junction = at_tick_10(two_rivals_json)
  junction.give("flash", ticks: 1)
  expect junction.shows("tick 11 flashing ordered")
  junction.run_to(12)
  junction.give("reset 11")
  expect junction.ask("reset 11") == "error 1 not_flashing\n"
  junction.run_to(15)
  expect junction.shows("tick 15 running")
  junction.run_to(20)
  junction.give("flash", ticks: 2)
  for tick in [11, 20, 23] { expect junction.ask("reset {tick}") == "error 1 stale\n" }
  expect junction.ask("reset x") == "error 1 bad_command\n"
  junction.give("reset 21")
}

test "a flash is a new one even if it's ordered before the lights have stopped flashing" {
  var junction = at_tick_10(two_rivals_json)
  junction.give("flash", ticks: 2)
  junction.give("reset 12")
  junction.give("flash", ticks: 1)
  for tick in [11, 12] { expect junction.ask("reset {tick}") == "error 1 stale\n" }
  junction.give("reset 13")
}

test "a bad split says what's wrong with it, and changes nothing" {
  (command, reason) = each(
    ("split a", "bad_command"),
    ("split z -1", "bad_command"),
    ("split a 12 13", "bad_command"),
    ("split a {"9".repeat(18)}", "bad_command"),
    ("splits a", "bad_command"),
    ("split z 3001", "unknown_movement"),
    ("split x 3001", "wrong_kind"),
    ("split x 0", "wrong_kind"),
    ("split a 3001", "bad_timing"),
    ("split a {1 << 56}", "bad_timing"),
  )

  var junction = at_tick_10(main_street_json)
  expect junction.ask(command) == "error 1 {reason}\n"
  expect junction.ask("splits") == "ok 1\n"

  junction.give("split a 12")
  expect junction.ask(command) == "error 1 {reason}\n"
  expect junction.ask("splits") == "ok 1\na 12\n"
}

test "a split replaces any other, and 0 drops it" {
  var junction = Junction(main_street_json)
  for command in ["split a 12", "split b 1", "split a 015"] { junction.give(command) }
  expect junction.ask("splits") == "ok 1\na 15\nb 1\n"
  junction.give("split a 0")
  expect junction.ask("splits") == "ok 1\nb 1\n"
}

test "splits are listed in the plan's order, and outlast a flash, a timing and free" {
  var junction = at_tick_10(main_street_json)
  junction.give("flash")
  junction.give("split c 3000")
  junction.give("split a 12")
  for command in ["split b 0", "reset", "coordinate 30 20 8 a b", "free"] {
    junction.give(command, ticks: 1)
    expect junction.ask("splits") == "ok 1\na 12\nc 3000\n"
  }
}

// Returns a junction at tick 11, in which `a` has that split and has just turned green, and `c` is
// waiting.
fn with_split(ticks: Int) -> Junction {
  var junction = at_tick_10(main_street_json)
  junction.give("split a {ticks}")
  junction.give("pulse c")
  junction.turns_green(11, ["a"], busy: "a")
  junction
}

test "a busy movement's whole turn fits in its split, and it calls again" {
  var junction = with_split(12)
  junction.run_to(18, busy: "a")
  expect junction.log() == ["1 a force_off tick 18 length 7"]
  expect junction.shows("a yellow waiting")
  junction.turns_green(23, ["c"], busy: "a")
  junction.turns_green(31, ["a"], busy: "a")
}

test "a split ends nothing until a rival calls, and is timed from that call" {
  var junction = at_tick_10(main_street_json)
  junction.give("split a 12")
  junction.run_to(30, busy: "a")
  junction.give("pulse c")
  junction.turns_green(42, ["c"], busy: "a")
  expect junction.log() == ["1 a force_off tick 37 length 26"]
}

test "a split never makes a green longer, and a max_out comes first on the same tick" {
  (ticks, end) = each(
    (24, "force_off tick 30 length 19"),
    (25, "max_out tick 31 length 20"),
    (40, "max_out tick 31 length 20"),
  )

  var junction = with_split(ticks)
  junction.run_to(31, busy: "a")
  expect junction.log() == ["1 a {end}"]
}

test "a gap_out comes before a split on the same tick" {
  var junction = with_split(12)
  junction.run_to(16, busy: "a")
  junction.run_to(18)
  expect junction.log() == ["1 a gap_out tick 18 length 7"] and junction.shows("a yellow")
}

test "a split that's too short for a turn cuts neither the minimum, the yellow nor the clearance" {
  var junction = with_split(each(1..=8))
  junction.turns_green(19, ["c"], busy: "a")
  expect junction.log() == ["1 a force_off tick 14 length 3"]
}

test "a new split counts from the next tick, even for a turn that's under way" {
  (ticks, end, rival_starts) = each(
    (15, "force_off tick 21 length 10", 26),
    (0, "max_out tick 31 length 20", 36),
    (8, "force_off tick 15 length 4", 20),
  )

  var junction = with_split(12)
  junction.run_to(14, busy: "a")
  junction.give("split a {ticks}")
  junction.turns_green(rival_starts, ["c"], busy: "a")
  expect junction.log() == ["1 a {end}"]
}

test "a green ignores its split until its own emergency is over" {
  var junction = with_split(12)
  junction.run_to(15, busy: "a")
  junction.give("emergency a")
  junction.run_to(21, busy: "a")
  expect junction.log() == ["1 a force_off tick 21 length 10"]
}

// Returns a junction at tick 13, in which `c` and then `x` wait for the mains. Its bands are ticks
// 20 to 27, 60 to 67, and so on.
fn with_two_waiting_for_mains(orders: [Str]) -> Junction {
  var junction = at_tick_10(main_street_json)
  junction.give("coordinate 40 20 8 a b")
  for order in orders { junction.give(order) }
  junction.run_to(12)
  junction.run_to(13, busy: "c")
  junction.give("press x")
  junction
}

test "a side street's split leaves room for a walk before the band, and a main ignores its own" {
  var junction = with_two_waiting_for_mains(["split c 17", "split a 10"])
  junction.turns_green(50, ["x"], busy: "c")
  expect junction.log() == [
    "1 a force_off tick 28 length 17",
    "2 b force_off tick 28 length 17",
    "3 c force_off tick 45 length 12",
  ]
  junction.turns_green(60, ["a", "b"], busy: "c")
  junction.run_to(61, busy: "c")
  expect junction.reports("in_step 40 20 8 a b", "bands 2 late 0")
}

test "without its split, the side street makes that band late" {
  var junction = with_two_waiting_for_mains([])
  junction.run_to(61, busy: "c")
  expect junction.log()[2] == "3 c max_out tick 53 length 20"
  expect junction.reports("in_step 40 20 8 a b", "bands 2 late 1")
}

// Here `d` runs with `a`, and its emergency keeps `b` red past the end of a band.
test "a main's split counts again once the junction is out of step" {
  var junction = at_tick_10(main_street_json.replace(`["c", "d"]`, `["a", "d"]`))
  for order in ["split a 10", "emergency d", "coordinate 30 7 8 a b"] { junction.give(order) }
  junction.give("pulse c")
  junction.run_to(14, busy: "a")
  expect junction.reports("out_of_step 30 7 8 a b", "bands 0 late 0")
  junction.run_to(16, busy: "a")
  expect junction.log()[0] == "1 a force_off tick 16 length 5"
}
