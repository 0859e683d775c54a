import ./samples { crossroads, example_json, read_plan }

fn Cabinet.ask(edit self, command: Str) -> Text {
  answer(edit self, "1 {command}") else panic("there's no reply")
}

// Gives an order that has to be accepted, and then runs some ticks.
fn Cabinet.give(edit self, command: Str, ticks: Int) {
  expect @ask(command) == "ok 1\n"
  for _ in 0..ticks { @tick() }
}

fn Cabinet.shows(edit self, line: Str) -> Bool { @ask("lights").lines().has(line) }

test "the log comes 16 greens at a time" {
  var cabinet = Cabinet(crossroads())
  cabinet.give("release north", ticks: 10)
  for _ in 0..17 { cabinet.give("press walk", ticks: 10) }

  lines = List.filled_by(17, at => "{at + 1} walk walk_done tick {15 + 10 * at} length 4\n")
  expect cabinet.ask("ends") == "ok 1\nlatest 17\n{lines[..16].join("")}"
  expect cabinet.ask("ends 16") == "ok 1\nlatest 17\n{lines[16]}"
  expect cabinet.ask("ends 17") == "ok 1\nlatest 17\n"
}

test "a poll names the movement whose jam would have cut its yellow short" {
  var cabinet = Cabinet(crossroads())
  cabinet.give("press walk", ticks: 10)
  cabinet.give("jam walk", ticks: 1)
  expect cabinet.ask("lights").lines()[1] == "tick 11 stopping bad_sequence walk"
  cabinet.give("flash", ticks: 4)
  expect cabinet.ask("lights").lines()[1] == "tick 15 flashing bad_sequence walk"
}

test "a bad request says what's wrong with it, and changes nothing" {
  (command, reason) = each(
    ("pulse walk", "wrong_kind"),
    ("press north", "wrong_kind"),
    ("emergency walk", "wrong_kind"),
    ("release walk", "wrong_kind"),
    ("press nowhere", "unknown_movement"),
    ("emergency North", "unknown_movement"),
    ("release eas", "unknown_movement"),
    ("jam 0", "unknown_movement"),
    ("release", "bad_command"),
    ("pulse north south", "bad_command"),
    ("flash north", "bad_command"),
  )

  var cabinet = Cabinet(crossroads())
  cabinet.give("emergency east", ticks: 6)
  var untouched = copy cabinet
  expect cabinet.ask(command) == "error 1 {reason}\n"
  cabinet.tick()
  untouched.tick()
  expect cabinet.ask("lights") == untouched.ask("lights")
}

test "after a restart, traffic waits for anyone who may still be crossing" {
  var cabinet = Cabinet(read_plan(example_json.utf8_lossy()))
  expect cabinet.ask("emergency north") == "ok 1\n"
  for tick in 0..=140 {
    expect cabinet.shows("tick {tick} {if tick < 140 { "starting" } else { "running" }}")
    expect cabinet.shows("north {if tick < 50 { "clearance" } else { "red" }} emergency")
    expect cabinet.shows("cross_main {if tick < 140 { "clearance" } else { "red" }}")
    cabinet.tick()
  }

  expect cabinet.shows("north green emergency")
}
