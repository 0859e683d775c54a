import ./samples { crossroads, crossroads_json, east, letter, north, read_plan, south, walk, west }

fn Controller.run(edit self, ticks: Int) {
  for _ in 0..ticks { @tick() }
}

// Runs some ticks, with a call from each `busy` movement before each one. Returns a row for each
// `watched` movement.
fn Controller.chart(edit self, ticks: Int, watched: [Size], busy: [Size] = []) -> List<Text> {
  var rows = List<Text>.filled(watched.size, "")
  for _ in 0..ticks {
    for at in busy { @call(at) }
    @tick()
    for row, at in watched { rows[row].push(letter(@lanes[at].signal.light)) }
  }

  rows
}

fn Controller.last_reason(self, at: Size) -> EndReason? { @lanes[at].last_end?.reason }

// Returns a controller in which that movement has had one tick of green.
fn serving(at: Size) -> Controller {
  var controller = Controller(crossroads())
  controller.call(at)
  controller.tick()
  controller
}

test "empty movements are skipped, and a green rests while no rival waits" {
  var controller = Controller(crossroads())
  expect controller.chart(3, [north, east]) == ["...", "..."]
  controller.call(east)
  expect controller.chart(12, [north, east, west]) == [
    "............",
    "GGGGGGGGGGGG",
    "............",
  ]
}

test "a lone car gets the minimum green, and its rival waits for the yellow and the clearance" {
  var controller = serving(north)
  controller.call(east)
  expect controller.chart(10, [north, east]) == [
    "GGGyyycc..",
    "........GG",
  ]
  expect controller.last_reason(north) == :gap_out
  expect controller.lanes[north].waiting_since is none
}

test "a green is extended while cars keep coming, and ends at the first gap" {
  var controller = serving(north)
  controller.call(east)
  expect controller.chart(6, [north], busy: [north]) == ["GGGGGG"]
  expect controller.chart(3, [north]) == ["Gyy"]
  expect controller.last_reason(north) == :gap_out
}

test "the car that called for a green gets its extension too, if that outlasts the minimum" {
  plan_json =
    crossroads_json.replace(`"min_green":4, "extension":2`, `"min_green":2, "extension":5`)
  var controller = Controller(read_plan(plan_json))
  controller.call(north)
  controller.call(east)

  var lone_car = copy controller
  expect lone_car.chart(6, [north]) == ["GGGGGy"]
  expect lone_car.last_reason(north) == :gap_out

  // A car every four ticks leaves no gap.
  for _ in 0..2 {
    expect controller.chart(4, [north]) == ["GGGG"]
    controller.call(north)
  }

  expect controller.chart(3, [north]) == ["GGy"]
  expect controller.last_reason(north) == :max_out
}

test "a busy green ends at its maximum, and the car that it cut off is served later" {
  var controller = serving(north)
  controller.call(east)
  expect controller.chart(10, [north], busy: [north]) == ["GGGGGGGGGy"]
  expect controller.last_reason(north) == :max_out
  expect controller.chart(12, [north, east]) == [
    "yycc......GG",
    "....GGGyyc..",
  ]
}

test "the maximum is timed from the rival's call" {
  var controller = serving(north)
  _ = controller.chart(50, [], busy: [north])
  controller.call(east)
  expect controller.chart(10, [north], busy: [north]) == ["GGGGGGGGGy"]
}

test "movements that may run together do" {
  var controller = serving(north)
  controller.call(south)
  expect controller.chart(3, [north, south]) == ["GGG", "GGG"]
}

test "the rival that has waited longer goes first" {
  var controller = serving(north)
  controller.call(east)
  controller.run(5)
  controller.call(south)
  expect controller.chart(11, [north, east, south]) == [
    "ycc........",
    "...GGGyyc..",
    ".........GG",
  ]
}

test "calls in the same tick go by the plan's order, even if the second could start sooner" {
  var controller = serving(walk)
  controller.run(4)
  controller.call(west)
  controller.call(north)
  expect controller.chart(14, [walk, north, west]) == [
    "yyc...........",
    "...GGGGyyycc..",
    "............GG",
  ]
}

test "a movement joins its partner's green once, and then lets the waiting rival go" {
  var controller = serving(north)
  controller.call(east)
  expect controller.chart(4, [south], busy: [north]) == ["...."]
  expect controller.chart(21, [north, south, east], busy: [south]) == [
    "Gyyycc...............",
    "GGGGGGGGGGyyycc......",
    "...............GGGyyc",
  ]
}

test "a movement doesn't get a second green while its partner holds a rival up" {
  var controller = serving(north)
  controller.call(east)
  controller.run(2)
  _ = controller.chart(2, [], busy: [south])
  expect controller.chart(20, [north, south, east], busy: [north, south]) == [
    "yycc...............G",
    "GGGGGGGGyyycc......G",
    ".............GGGyyc.",
  ]
}

test "in heavy traffic partners run side by side, whatever order they called in" {
  var controller = Controller(crossroads())
  for at in [north, east, south, west] {
    controller.call(at)
    controller.tick()
  }

  all: List<Size> = [north, south, east, west]
  _ = controller.chart(44, [], busy: all)
  rows = controller.chart(100, all, busy: all)
  expect rows[north] == rows[south] and rows[east] == rows[west]
  expect rows[north].contains(".GGGGGGGGGGy")
  expect rows[east].contains(".GGGGGGy")
}

test "a walk has a fixed length, however often its button is pressed" {
  var controller = serving(walk)
  expect controller.chart(4, [walk], busy: [walk]) == ["GGGy"]
  expect controller.chart(6, [walk]) == ["yyc..."]
  expect controller.last_reason(walk) == :walk_done
}

test "a press after the walk has ended brings another" {
  var controller = serving(walk)
  controller.run(4)
  controller.call(walk)
  expect controller.chart(5, [walk]) == ["yycGG"]
}

test "traffic waits until a crossing is clear" {
  var controller = serving(walk)
  controller.call(north)
  expect controller.chart(8, [walk, north]) == [
    "GGGyyyc.",
    ".......G",
  ]
}

test "an emergency cuts a rival's green at once, but waits out its yellow and clearance" {
  var controller = serving(north)
  controller.request_emergency(east)
  expect controller.chart(7, [north, east]) == [
    "yyycc..",
    ".....GG",
  ]
  expect controller.last_reason(north) == :emergency
}

test "an emergency for a movement that has just turned yellow waits for its own clearance" {
  var controller = serving(north)
  controller.call(east)
  controller.run(4)
  controller.request_emergency(north)
  expect controller.chart(6, [north, east]) == [
    "yyccGG",
    "......",
  ]
}

test "an emergency holds its green until it lapses, and then the traffic that it cut off goes" {
  var controller = serving(walk)
  controller.request_emergency(north)
  expect controller.chart(23, [walk, north]) == [
    "yyyc.................GG",
    "....GGGGGGGGGGGGyyycc..",
  ]
}

test "an emergency lasts while it's renewed, and ends when it's released" {
  plan = read_plan(crossroads_json.replace(`hold": 12`, `hold": 12, "emergency_max": 60`))
  var controller = Controller(plan)
  controller.call(east)
  controller.tick()
  controller.call(north)
  for _ in 0..5 {
    controller.request_emergency(east)
    expect controller.chart(11, [east]) == ["G".repeat(11)]
  }

  controller.release_emergency(east)
  expect controller.chart(4, [east, north]) == ["yyc.", "...G"]
}

test "a request that finds its green showing is good for the whole hold, from the next tick" {
  var controller = serving(east)
  controller.call(north)
  controller.request_emergency(east)
  expect controller.chart(13, [east]) == ["GGGGGGGGGGGGy"]
}

test "a request isn't lost to a rival's earlier one, however short the hold" {
  var controller = Controller(read_plan(crossroads_json.replace(`hold": 12`, `hold": 1`)))
  controller.call(east)
  controller.tick()
  controller.request_emergency(north)
  controller.request_emergency(east)
  expect controller.chart(10, [north, east]) == [
    "...Gyyycc.",
    "yyc......G",
  ]
}

test "rival emergencies go in the order that they were asked for, and partners go together" {
  var controller = Controller(crossroads())
  for at in [west, east, north, west] { controller.request_emergency(at) }
  expect controller.chart(17, [west, east, north]) == [
    "GGGGGGGGGGGGyyc..",
    "GGGGGGGGGGGGyyc..",
    "...............GG",
  ]
}

test "a green that was only for an emergency leaves no call behind" {
  var controller = Controller(crossroads())
  controller.request_emergency(north)
  controller.tick()
  controller.release_emergency(north)
  controller.request_emergency(east)
  controller.tick()
  expect controller.lanes[north].signal.light is :yellow
  expect controller.lanes[north].waiting_since is none
}
