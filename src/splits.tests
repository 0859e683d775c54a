// Splits as a caller sees them: which are taken, and how they end a green, with or without a
// timing.
import ./junction { Junction, at_tick_10 }
import ./samples { main_street_json }

// Returns a junction at tick 11, in which `a` has that split and has just turned green, and `c` is
// waiting.
fn with_split(ticks: Int) -> Junction {
  var junction = at_tick_10(main_street_json)
  junction.give("split a {ticks}")
  junction.give("pulse c")
  junction.turns_green(11, ["a"], busy: "a")
  junction
}

// Returns a junction at tick 13, in which `c` and then `x` wait for the mains. Its bands are ticks
// 20 to 27, 60 to 67, and so on.
fn with_two_waiting_for_mains(orders: [Str]) -> Junction {
  var junction = at_tick_10(main_street_json)
  junction.give("coordinate 40 20 8 a b")
  for order in orders { junction.give(order) }
  junction.run_to(12)
  junction.run_to(13, busy: "c")
  junction.give("press x")
  junction
}

test "a bad split says what's wrong with it, and changes nothing" {
  (command, reason) = each(
    ("split a", "bad_command"),
    ("split z -1", "bad_command"),
    ("split a 12 13", "bad_command"),
    ("split a {"9".repeat(18)}", "bad_command"),
    ("splits a", "bad_command"),
    ("split z 3001", "unknown_movement"),
    ("split x 3001", "wrong_kind"),
    ("split x 0", "wrong_kind"),
    ("split a 3001", "bad_timing"),
    ("split a {1 << 56}", "bad_timing"),
  )

  var junction = at_tick_10(main_street_json)
  expect junction.ask(command) == "error 1 {reason}\n"
  expect junction.ask("splits") == "ok 1\n"

  junction.give("split a 12")
  expect junction.ask(command) == "error 1 {reason}\n"
  expect junction.ask("splits") == "ok 1\na 12\n"
}

test "a split replaces any other, and 0 drops it" {
  var junction = Junction(main_street_json)
  for command in ["split a 12", "split b 1", "split a 015"] { junction.give(command) }
  expect junction.ask("splits") == "ok 1\na 15\nb 1\n"
  junction.give("split a 0")
  expect junction.ask("splits") == "ok 1\nb 1\n"
}

test "splits are listed in the plan's order, and outlast a flash, a timing and free" {
  var junction = at_tick_10(main_street_json)
  junction.give("flash")
  junction.give("split c 3000")
  junction.give("split a 12")
  for command in ["split b 0", "reset", "coordinate 30 20 8 a b", "free"] {
    junction.give(command, ticks: 1)
    expect junction.ask("splits") == "ok 1\na 12\nc 3000\n"
  }
}

test "a busy movement's whole turn fits in its split, and it calls again" {
  var junction = with_split(12)
  junction.run_to(18, busy: "a")
  expect junction.log() == ["1 a force_off tick 18 length 7"]
  expect junction.shows("a yellow waiting")
  junction.turns_green(23, ["c"], busy: "a")
  junction.turns_green(31, ["a"], busy: "a")
}

test "a split ends nothing until a rival calls, and is timed from that call" {
  var junction = at_tick_10(main_street_json)
  junction.give("split a 12")
  junction.run_to(30, busy: "a")
  junction.give("pulse c")
  junction.turns_green(42, ["c"], busy: "a")
  expect junction.log() == ["1 a force_off tick 37 length 26"]
}

test "a split never makes a green longer, and a max_out comes first on the same tick" {
  (ticks, end) = each(
    (24, "force_off tick 30 length 19"),
    (25, "max_out tick 31 length 20"),
    (40, "max_out tick 31 length 20"),
  )

  var junction = with_split(ticks)
  junction.run_to(31, busy: "a")
  expect junction.log() == ["1 a {end}"]
}

test "a gap_out comes before a split on the same tick" {
  var junction = with_split(12)
  junction.run_to(16, busy: "a")
  junction.run_to(18)
  expect junction.log() == ["1 a gap_out tick 18 length 7"] and junction.shows("a yellow")
}

test "a split that's too short for a turn cuts neither the minimum, the yellow nor the clearance" {
  var junction = with_split(each(1..=8))
  junction.turns_green(19, ["c"], busy: "a")
  expect junction.log() == ["1 a force_off tick 14 length 3"]
}

test "a new split counts from the next tick, even for a turn that's under way" {
  (ticks, end, rival_starts) = each(
    (15, "force_off tick 21 length 10", 26),
    (0, "max_out tick 31 length 20", 36),
    (8, "force_off tick 15 length 4", 20),
  )

  var junction = with_split(12)
  junction.run_to(14, busy: "a")
  junction.give("split a {ticks}")
  junction.turns_green(rival_starts, ["c"], busy: "a")
  expect junction.log() == ["1 a {end}"]
}

test "a green ignores its split until its own emergency is over" {
  var junction = with_split(12)
  junction.run_to(15, busy: "a")
  junction.give("emergency a")
  junction.run_to(21, busy: "a")
  expect junction.log() == ["1 a force_off tick 21 length 10"]
}

test "a side street's split leaves room for a walk before the band, and a main ignores its own" {
  var junction = with_two_waiting_for_mains(["split c 17", "split a 10"])
  junction.turns_green(50, ["x"], busy: "c")
  expect junction.log() == [
    "1 a force_off tick 28 length 17",
    "2 b force_off tick 28 length 17",
    "3 c force_off tick 45 length 12",
  ]
  junction.turns_green(60, ["a", "b"], busy: "c")
  junction.run_to(61, busy: "c")
  expect junction.reports("in_step 40 20 8 a b", "bands 2 late 0")
}

test "without its split, the side street makes that band late" {
  var junction = with_two_waiting_for_mains([])
  junction.run_to(61, busy: "c")
  expect junction.log()[2] == "3 c max_out tick 53 length 20"
  expect junction.reports("in_step 40 20 8 a b", "bands 2 late 1")
}

// Here `d` runs with `a`, and its emergency keeps `b` red past the end of a band.
test "a main's split counts again once the junction is out of step" {
  var junction = at_tick_10(main_street_json.replace(`["c", "d"]`, `["a", "d"]`))
  for order in ["split a 10", "emergency d", "coordinate 30 7 8 a b"] { junction.give(order) }
  junction.give("pulse c")
  junction.run_to(14, busy: "a")
  expect junction.reports("out_of_step 30 7 8 a b", "bands 0 late 0")
  junction.run_to(16, busy: "a")
  expect junction.log()[0] == "1 a force_off tick 16 length 5"
}
