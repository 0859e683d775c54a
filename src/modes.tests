// The start, and the reset after a flash, as a caller sees them.
import ./junction { Junction, at_tick_10 }
import ./samples { example_json, two_rivals_json }

test "after a restart, traffic waits for anyone who may still be crossing" {
  var junction = Junction(example_json.utf8_lossy())
  expect junction.ask("emergency north") == "ok 1\n"
  for tick in 0..=140 {
    expect junction.shows("tick {tick} {if tick < 140 { "starting" } else { "running" }}")
    expect junction.shows("north {if tick < 50 { "clearance" } else { "red" }} emergency")
    expect junction.shows("cross_main {if tick < 140 { "clearance" } else { "red" }}")
    junction.tick()
  }

  expect junction.shows("north green emergency")
}

test "a late copy of a reset doesn't end a newer flash" {
  var junction = at_tick_10(two_rivals_json)
  junction.give("flash", ticks: 1)
  expect junction.shows("tick 11 flashing ordered")
  junction.run_to(12)
  junction.give("reset 11")
  expect junction.ask("reset 11") == "error 1 not_flashing\n"
  junction.run_to(15)
  expect junction.shows("tick 15 running")
  junction.run_to(20)
  junction.give("flash", ticks: 2)
  for tick in [11, 20, 23] { expect junction.ask("reset {tick}") == "error 1 stale\n" }
  expect junction.ask("reset x") == "error 1 bad_command\n"
  junction.give("reset 21")
}

test "a flash is a new one even if it's ordered before the lights have stopped flashing" {
  var junction = at_tick_10(two_rivals_json)
  junction.give("flash", ticks: 2)
  junction.give("reset 12")
  junction.give("flash", ticks: 1)
  for tick in [11, 12] { expect junction.ask("reset {tick}") == "error 1 stale\n" }
  junction.give("reset 13")
}
