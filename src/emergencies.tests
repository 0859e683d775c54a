// Emergency requests as a caller sees them: in line with others, shared by several vehicles, kept
// up by a stuck sender, and caught by a flash.
import ./junction { Junction, at_tick_10 }
import ./samples { main_street_json, two_rivals_json }

// A sender that asks for an emergency on `a` at every tick. It has to be refused as `overstayed`
// from the tick `refused_from` until just before `accepted_from`, and accepted at any other.
data Sender { name: Text, refused_from: Int, accepted_from: Int }

// Each of these first asks at tick 10, and has its green from tick 11. It overstays `emergency_max`
// ticks later, and is refused for as many again. That's 12 in the plan of two rivals, and 20 in the
// main street's.
const stuck_for_12 = Sender { name: "", refused_from: 23, accepted_from: 35 }
const stuck_for_20 = Sender { name: "stuck", refused_from: 31, accepted_from: 51 }

// Runs to that tick. Before each one, every sender asks.
fn Junction.keep_asking(edit self, senders: [Sender], until: Int) {
  while @now() < until {
    for sender in senders {
      is_refused = sender.refused_from <= @now() < sender.accepted_from
      expect @ask("emergency a {sender.name}")
        == if is_refused { "error 1 overstayed\n" } else { "ok 1\n" }
    }

    @tick()
  }
}

// Returns a junction at tick 14. Two vehicles asked for `a`, and only the engine has released it.
fn with_medic_still_coming() -> Junction {
  var junction = at_tick_10(two_rivals_json)
  for command in ["emergency a engine", "emergency a medic", "pulse b"] { junction.give(command) }
  junction.run_to(11)
  expect junction.shows("a green emergency")
  junction.run_to(12)
  junction.give("release a engine", ticks: 1)
  junction.give("release a engine")
  junction.give("release a", ticks: 1)
  expect junction.shows("a green emergency")
  junction
}

// Returns a junction at that tick, which has been flashing since `c` asked for passage at tick 10.
fn flashing_after_emergency(tick: Int) -> Junction {
  var junction = at_tick_10(main_street_json)
  for command in ["emergency c", "flash", "pulse a"] { junction.give(command) }
  junction.run_to(tick)
  junction
}

test "partners' emergencies don't go together if a rival's came between them" {
  var junction = at_tick_10(main_street_json)
  for name in ["a", "c", "b"] { junction.give("emergency {name}") }
  for (name, tick) in [("a", 11), ("c", 21), ("b", 31)] {
    junction.run_to(tick - 1)
    expect junction.shows("{name} red emergency")
    junction.tick()
    expect junction.shows("{name} green emergency")
  }

  expect junction.log() == ["1 a emergency tick 16 length 5", "2 c emergency tick 26 length 5"]
}

test "a movement beside an emergency gives way, even to a rival that the emergency holds up" {
  var junction = at_tick_10(main_street_json)
  junction.give("pulse b")
  junction.give("emergency a", ticks: 1)
  junction.give("pulse c")
  junction.turns_green(21, ["c"])
  expect junction.log() == ["1 b gap_out tick 14 length 3", "2 a gap_out tick 16 length 5"]
}

test "a request stands until every vehicle that asked has released it" {
  var junction = with_medic_still_coming()
  junction.give("release a medic")
  junction.run_to(19)
  expect junction.ask("ends") == "ok 1\nlatest 1\n1 a gap_out tick 15 length 4\n"
  expect junction.shows("b red waiting")
  junction.run_to(20)
  expect junction.shows("b green")
}

test "a request that lapses forgets its vehicles" {
  var junction = with_medic_still_coming()
  junction.run_to(15)
  expect junction.shows("a green emergency")
  junction.run_to(16)
  expect junction.shows("a yellow")
  junction.run_to(17)
  junction.give("emergency a engine", ticks: 1)
  expect junction.shows("a yellow emergency")
  junction.give("release a engine")
  expect junction.shows("a yellow")
}

test "a vehicle's renewal still counts after it has released" {
  var junction = at_tick_10(main_street_json)
  junction.give("pulse c")
  junction.give("emergency a one")
  junction.run_to(14)
  junction.give("emergency a two")
  junction.give("release a two")
  junction.turns_green(25, ["c"])
  expect junction.log() == ["1 a gap_out tick 20 length 9"]
}

test "a request holds up to 8 vehicles" {
  var junction = at_tick_10(two_rivals_json)
  for number in 1..=8 { junction.give("emergency a v{number}") }
  expect junction.ask("emergency a v9") == "error 1 too_many\n"
  expect junction.ask("emergency a") == "error 1 too_many\n"
  junction.give("emergency a v3")
  junction.give("emergency b v9")
  expect junction.ask("emergency a v.1") == "error 1 bad_command\n"
}

test "a stuck sender loses its green at emergency_max, and is refused for as long again" {
  var junction = at_tick_10(two_rivals_json)
  junction.give("pulse b")
  junction.keep_asking([stuck_for_12], until: 23)
  first = "1 a gap_out tick 23 length 12\n"
  expect junction.ask("ends") == "ok 1\nlatest 1\n{first}"
  junction.keep_asking([stuck_for_12], until: 28)
  expect junction.shows("b green")
  junction.keep_asking([stuck_for_12], until: 36)
  expect junction.ask("ends") == "ok 1\nlatest 2\n{first}2 b emergency tick 36 length 8\n"
}

test "with no emergency_max, a stuck sender loses its green after four holds" {
  var junction = at_tick_10(two_rivals_json.replace(",\n  \"emergency_max\": 12", ""))
  junction.give("pulse b")
  junction.keep_asking([Sender { ..stuck_for_20, name: "" }], until: 31)
  expect junction.ask("ends") == "ok 1\nlatest 1\n1 a gap_out tick 31 length 20\n"
}

test "a rival's emergency gets past a stuck sender, and tripped comes before overstayed" {
  var junction = at_tick_10(two_rivals_json)
  junction.keep_asking([stuck_for_12], until: 12)
  junction.give("emergency b")
  junction.keep_asking([stuck_for_12], until: 28)
  expect junction.shows("b green emergency")
  expect junction.ask("emergency a") == "error 1 overstayed\n"
  junction.give("emergency a medic")
  junction.give("flash")
  expect junction.ask("emergency a") == "error 1 tripped\n"
}

test "nothing is refused if the hold runs out on the same tick as emergency_max" {
  var junction = at_tick_10(two_rivals_json)
  junction.give("pulse b")
  for tick in [10, 14, 17] {
    junction.run_to(tick)
    junction.give("emergency a")
  }

  junction.run_to(22)
  expect junction.shows("a green emergency")
  junction.run_to(23)
  expect junction.shows("a yellow")
  junction.give("emergency a")
}

test "an ambulance that joins a stuck sender's request keeps its green for the whole hold" {
  var junction = at_tick_10(main_street_json)
  junction.give("pulse c")
  junction.keep_asking([stuck_for_20], until: 30)
  junction.give("emergency a medic")
  junction.keep_asking([stuck_for_20], until: 35)
  expect junction.shows("a green emergency")
  junction.keep_asking([stuck_for_20], until: 40)
  expect junction.shows("c red waiting")
  junction.keep_asking([stuck_for_20], until: 41)
  expect junction.shows("c green")
  junction.keep_asking([stuck_for_20], until: 52)
  expect junction.log()[0] == "1 a gap_out tick 36 length 25"
}

test "an ambulance gets a green while a stuck sender is being refused" {
  var junction = at_tick_10(main_street_json)
  junction.give("pulse c")
  junction.keep_asking([stuck_for_20], until: 40)
  junction.give("emergency a medic")
  junction.keep_asking([stuck_for_20], until: 45)
  expect junction.shows("a red emergency")
  junction.keep_asking([stuck_for_20], until: 46)
  expect junction.shows("a green emergency")
  junction.keep_asking([stuck_for_20], until: 52)
  expect junction.log() == ["1 a gap_out tick 31 length 20", "2 c emergency tick 41 length 5"]
}

test "a vehicle that never releases is kept by another's renewals, and refused at its own maximum" {
  var junction = at_tick_10(main_street_json)
  junction.give("pulse c")
  junction.give("emergency a medic")
  junction.run_to(12)
  junction.keep_asking([Sender { name: "stuck", refused_from: 33, accepted_from: 53 }], until: 31)
  for tick in [31, 50] {
    junction.run_to(tick)
    expect junction.ask("emergency a medic") == "error 1 overstayed\n"
  }

  junction.run_to(51)
  junction.give("emergency a medic")
  expect junction.log()[0] == "1 a gap_out tick 33 length 22"
}

test "a vehicle that overstays makes room in a full request, and is told that it overstayed" {
  var junction = at_tick_10(main_street_json)
  first = Sender { ..stuck_for_20, name: "v1" }
  junction.keep_asking([first], until: 20)
  for number in 2..=8 { junction.give("emergency a v{number}") }
  junction.keep_asking([first], until: 30)
  expect junction.ask("emergency a v9") == "error 1 too_many\n"
  junction.keep_asking([first], until: 31)
  junction.give("emergency a v9")
  expect junction.ask("emergency a v1") == "error 1 overstayed\n"
  junction.run_to(36)
  expect junction.shows("a green emergency")
  junction.tick()
  expect junction.shows("a green")
}

test "each of two stuck senders overstays by its own count, even one with no name" {
  var junction = at_tick_10(main_street_json)
  junction.give("pulse c")
  junction.keep_asking([stuck_for_20], until: 15)
  five_ticks_later = Sender { name: "", refused_from: 36, accepted_from: 56 }
  junction.keep_asking([stuck_for_20, five_ticks_later], until: 57)
  expect junction.log() == ["1 a gap_out tick 36 length 25", "2 c emergency tick 52 length 11"]
}

test "three stuck senders can take turns to hold one green" {
  var junction = at_tick_10(main_street_json)
  junction.give("pulse c")
  for tick in 10..200 {
    for (name, start) in [("one", 10), ("two", 24), ("three", 38)] {
      if tick >= start { _ = junction.ask("emergency a {name}") }
    }

    junction.tick()
    expect junction.shows("a green emergency")
  }
}

test "an emergency from long before a reset gets no green" {
  var junction = flashing_after_emergency(600)
  junction.give("reset")
  junction.turns_green(604, ["a"])
  expect junction.shows("c red")
}

test "a request lapses after its hold during a flash, and nobody is refused for that" {
  var junction = flashing_after_emergency(15)
  expect junction.shows("c flashing_red emergency")
  junction.tick()
  expect junction.shows("c flashing_red")
  junction.give("reset")
  junction.turns_green(20, ["a"])
  junction.run_to(30)
  junction.give("emergency c")
}

test "in a flash, each request lapses by when it was last sent, even one that was waiting in line" {
  var junction = at_tick_10(main_street_json)
  for tick in 10..20 {
    junction.give("emergency a")
    if tick == 11 { junction.give("emergency c") }
    junction.tick()
  }

  junction.give("emergency a")
  junction.give("flash")
  for (tick, line) in [
    (20, "c red emergency"),
    (21, "c red"),
    (25, "a clearance emergency"),
    (26, "a red"),
  ] {
    junction.run_to(tick)
    expect junction.shows(line)
  }
}

test "a request that still stands at the reset gets its green for a whole hold" {
  var junction = flashing_after_emergency(15)
  junction.give("reset")
  junction.run_to(18)
  expect junction.shows("c red emergency")
  junction.tick()
  expect junction.shows("c green emergency")
  junction.turns_green(29, ["a"])
}

test "the refusals after an overstay outlast a flash, a reset and a release" {
  var junction = at_tick_10(main_street_json)
  junction.keep_asking([stuck_for_20], until: 31)
  for (tick, order) in [(32, "flash"), (40, "reset"), (41, "release a stuck")] {
    junction.run_to(tick)
    junction.give(order)
  }

  junction.run_to(50)
  expect junction.ask("emergency a stuck") == "error 1 overstayed\n"
  junction.tick()
  junction.give("emergency a stuck", ticks: 1)
  expect junction.shows("a green emergency")
}
