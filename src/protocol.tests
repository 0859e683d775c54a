// How requests are read and replies are written.
import ./junction { Junction }
import ./samples { crossroads, crossroads_json, example_json }

test "the example in README.md gets the replies that it shows" {
  var junction = Junction(example_json.utf8_lossy())
  junction.run_to(160)
  junction.give("pulse north")
  junction.give("press cross_main", ticks: 110)
  expect junction.ask("lights").lines()[1..] == [
    "tick 270 running",
    "north red",
    "south red",
    "north_left red",
    "east red",
    "west red",
    "cross_main green",
    "cross_side red",
  ]
  expect junction.ask("ends") == "ok 1\nlatest 1\n1 north gap_out tick 211 length 50\n"
}

test "a request's number fits in 64 bits, and comes back with no leading zeros" {
  var cabinet = Cabinet(crossroads())
  expect answer(edit cabinet, "007 free") == "ok 7\n"
  expect answer(edit cabinet, "18446744073709551615 free") == "ok 18446744073709551615\n"
  expect answer(edit cabinet, "18446744073709551616 flash") is none
  expect cabinet.monitor.mode.trip() is none
}

test "the log comes 16 greens at a time" {
  var junction = Junction(crossroads_json)
  junction.give("release north", ticks: 10)
  for _ in 0..17 { junction.give("press walk", ticks: 10) }

  lines = List.filled_by(17, at => "{at + 1} walk walk_done tick {15 + 10 * at} length 4\n")
  expect junction.ask("ends") == "ok 1\nlatest 17\n{lines[..16].join("")}"
  expect junction.ask("ends 16") == "ok 1\nlatest 17\n{lines[16]}"
  expect junction.ask("ends 17") == "ok 1\nlatest 17\n"
}

test "a poll names the movement whose jam would have cut its yellow short" {
  var junction = Junction(crossroads_json)
  junction.give("press walk", ticks: 10)
  junction.give("jam walk", ticks: 1)
  expect junction.ask("lights").lines()[1] == "tick 11 stopping bad_sequence walk"
  junction.give("flash", ticks: 4)
  expect junction.ask("lights").lines()[1] == "tick 15 flashing bad_sequence walk"
}

test "a bad request says what's wrong with it, and changes nothing" {
  (command, reason) = each(
    ("pulse walk", "wrong_kind"),
    ("press north", "wrong_kind"),
    ("emergency walk", "wrong_kind"),
    ("release walk", "wrong_kind"),
    ("press nowhere", "unknown_movement"),
    ("emergency North", "unknown_movement"),
    ("release eas", "unknown_movement"),
    ("jam 0", "unknown_movement"),
    ("release", "bad_command"),
    ("pulse north south", "bad_command"),
    ("emergency walk engine", "wrong_kind"),
    ("emergency north engine 2", "bad_command"),
    ("emergency north {"v".repeat(33)}", "bad_command"),
    ("release east é", "bad_command"),
    ("release nowhere v.1", "bad_command"),
    ("flash north", "bad_command"),
    ("reset -1", "bad_command"),
    ("reset {"9".repeat(18)}", "bad_command"),
    ("reset 1 2", "bad_command"),
    ("free north", "bad_command"),
    ("timing 1", "bad_command"),
  )

  var junction = Junction(crossroads_json)
  junction.give("emergency east", ticks: 6)
  var untouched = copy junction
  expect junction.ask(command) == "error 1 {reason}\n"
  junction.tick()
  untouched.tick()
  expect junction.ask("lights") == untouched.ask("lights")
}
