import ./samples { crossroads, crossroads_json, east, example_json, north, read_plan, south, west }

fn read_changed(from: Str, to: Str) -> Plan { read_plan(crossroads_json.replace(from, to)) }

test "movements are rivals unless they share a group" {
  plan = crossroads()
  expect not plan.are_rivals(north, south) and not plan.are_rivals(west, east)
  expect plan.are_rivals(north, east) and plan.are_rivals(east, north)
  expect not plan.are_rivals(north, north)
}

test "sharing a partner doesn't let two movements run together" {
  plan = read_changed(`["east", "west"`, `["south", "west"`)
  expect not plan.are_rivals(south, west) and plan.are_rivals(north, west)
}

test "a plan's names have to make sense" {
  expect read_changed(`"name":"south"`, `"name":"north"`) fails PlanError.repeated_name("north")
  expect read_changed(`"name":"walk"`, `"name":"east"`) fails PlanError.repeated_name("east")
  expect read_changed(`"west", "walk"]`, `"wets", "walk"]`) fails PlanError.unknown_name("wets")
  expect read_changed("west", each("far west", "", "w".repeat(33))) fails json.Error { .. }
  expect read_plan(`{"vehicles": [], "together": []}`) fails PlanError.no_movements
}

test "a plan's times have to make sense" {
  expect read_changed(`"yellow":2`, `"yellow":0`) fails json.Error { .. }
  expect read_changed(`"clearance":1`, `"clearance":0`) fails json.Error { .. }
  expect read_changed(`"max_green":6`, `"max_green":2`) fails json.Error { .. }
}

// What was left of a longer one would call for green after green, with no car there.
test "an extension can't be more than its max_green" {
  east_times = `"extension":2, "max_green":6`
  expect read_changed(east_times, `"extension":40, "max_green":4`) fails json.Error { .. }
  expect read_changed(east_times, `"extension":7, "max_green":6`) fails json.Error { .. }
  expect read_changed(east_times, `"extension":6, "max_green":6`).movements[east].kind
    == :vehicle(6, 6)
}

test "a plan has at most 64 movements" {
  crossings =
    List.filled_by(65, i => Crossing { name: "m{i}", walk: 1, dont_walk: 1, clearance: 1 })
  expect Plan(PlanFile { vehicles: [], crossings: crossings[..64], together: [] }).size() == 64
  expect Plan(PlanFile { vehicles: [], crossings, together: [] }) fails PlanError.too_many_movements
}

test "an emergency is held for 300 ticks unless the plan says otherwise" {
  expect read_changed(",\n  \"emergency_hold\": 12", "").emergency_hold == 300
}

test "emergency_max is more than the hold, and four times it unless the plan says otherwise" {
  expect read_changed(`: 12`, `: 12, "emergency_max": 13`).emergency_max == 13
  bad = each("11", "12", "1000000001", "null")
  expect read_changed(`: 12`, `: 12, "emergency_max": ` + bad) fails json.Error { .. }
  expect crossroads().emergency_max == 48
  expect read_changed(`: 12`, `: 1000000000`).emergency_max == 4_000_000_000
}

test "the example plan loads, with the movements that README.md uses" {
  plan = read_plan(example_json.utf8_lossy())
  expect plan.find("north") is not none and plan.find("cross_main") is not none
}
