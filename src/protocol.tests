import ./junction { Junction, at_tick_10 }
import ./samples { crossroads_json, example_json, main_street_json, two_rivals_json }

test "the log comes 16 greens at a time" {
  var junction = Junction(crossroads_json)
  junction.give("release north", ticks: 10)
  for _ in 0..17 { junction.give("press walk", ticks: 10) }

  lines = List.filled_by(17, at => "{at + 1} walk walk_done tick {15 + 10 * at} length 4\n")
  expect junction.ask("ends") == "ok 1\nlatest 17\n{lines[..16].join("")}"
  expect junction.ask("ends 16") == "ok 1\nlatest 17\n{lines[16]}"
  expect junction.ask("ends 17") == "ok 1\nlatest 17\n"
}

test "a poll names the movement whose jam would have cut its yellow short" {
  var junction = Junction(crossroads_json)
  junction.give("press walk", ticks: 10)
  junction.give("jam walk", ticks: 1)
  expect junction.ask("lights").lines()[1] == "tick 11 stopping bad_sequence walk"
  junction.give("flash", ticks: 4)
  expect junction.ask("lights").lines()[1] == "tick 15 flashing bad_sequence walk"
}

test "a bad request says what's wrong with it, and changes nothing" {
  (command, reason) = each(
    ("pulse walk", "wrong_kind"),
    ("press north", "wrong_kind"),
    ("emergency walk", "wrong_kind"),
    ("release walk", "wrong_kind"),
    ("press nowhere", "unknown_movement"),
    ("emergency North", "unknown_movement"),
    ("release eas", "unknown_movement"),
    ("jam 0", "unknown_movement"),
    ("release", "bad_command"),
    ("pulse north south", "bad_command"),
    ("emergency walk engine", "wrong_kind"),
    ("emergency north engine 2", "bad_command"),
    ("emergency north {"v".repeat(33)}", "bad_command"),
    ("release east é", "bad_command"),
    ("release nowhere v.1", "bad_command"),
    ("flash north", "bad_command"),
    ("reset -1", "bad_command"),
    ("reset {"9".repeat(18)}", "bad_command"),
    ("reset 1 2", "bad_command"),
    ("free north", "bad_command"),
    ("timing 1", "bad_command"),
  )

  var junction = Junction(crossroads_json)
  junction.give("emergency east", ticks: 6)
  var untouched = copy junction
  expect junction.ask(command) == "error 1 {reason}\n"
  junction.tick()
  untouched.tick()
  expect junction.ask("lights") == untouched.ask("lights")
}

test "after a restart, traffic waits for anyone who may still be crossing" {
  var junction = Junction(example_json.utf8_lossy())
  expect junction.ask("emergency north") == "ok 1\n"
  for tick in 0..=140 {
    expect junction.shows("tick {tick} {if tick < 140 { "starting" } else { "running" }}")
    expect junction.shows("north {if tick < 50 { "clearance" } else { "red" }} emergency")
    expect junction.shows("cross_main {if tick < 140 { "clearance" } else { "red" }}")
    junction.tick()
  }

  expect junction.shows("north green emergency")
}

test "a late copy of a reset doesn't end a newer flash" {
  var junction = at_tick_10(two_rivals_json)
  junction.give("flash", ticks: 1)
  expect junction.shows("tick 11 flashing ordered")
  junction.run_to(12)
  junction.give("reset 11")
  expect junction.ask("reset 11") == "error 1 not_flashing\n"
  junction.run_to(15)
  expect junction.shows("tick 15 running")
  junction.run_to(20)
  junction.give("flash", ticks: 2)
  for tick in [11, 20, 23] { expect junction.ask("reset {tick}") == "error 1 stale\n" }
  expect junction.ask("reset x") == "error 1 bad_command\n"
  junction.give("reset 21")
}

test "a flash is a new one even if it's ordered before the lights have stopped flashing" {
  var junction = at_tick_10(two_rivals_json)
  junction.give("flash", ticks: 2)
  junction.give("reset 12")
  junction.give("flash", ticks: 1)
  for tick in [11, 12] { expect junction.ask("reset {tick}") == "error 1 stale\n" }
  junction.give("reset 13")
}
