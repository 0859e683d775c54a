import ./samples { crossroads, crossroads_json, east, letter, north, read_plan, walk }

// Runs some ticks, and returns a row of what north showed and a row of what east did.
fn Cabinet.chart(edit self, ticks: Int) -> List<Text> {
  var rows: List<Text> = ["", ""]
  for _ in 0..ticks {
    @tick()
    rows[0].push(letter(@monitor.shown[north].light))
    rows[1].push(letter(@monitor.shown[east].light))
  }

  rows
}

// Returns a cabinet in which north has had one tick of green.
fn serving_north() -> Cabinet {
  var cabinet = Cabinet(crossroads())
  cabinet.obey(:call(north))
  expect cabinet.chart(6) == ["cccc.G", "cc...."]
  cabinet
}

test "a flash that's ordered during a yellow doesn't shorten it" {
  var cabinet = serving_north()
  cabinet.obey(:call(east))
  expect cabinet.chart(4) == ["GGGy", "...."]
  cabinet.obey(:flash)
  expect cabinet.obey(:reset(none)) fails :not_flashing
  expect cabinet.chart(7) == ["yycc.**", ".....**"]
}

test "calls outlast a flash, including the one that it cut off" {
  var cabinet = serving_north()
  cabinet.obey(:flash)
  expect cabinet.chart(8) == ["yyycc.**", "......**"]
  cabinet.obey(:call(east))
  cabinet.obey(:reset(none))
  expect cabinet.chart(13) == [
    "cc.GGGGyyycc.",
    "c...........G",
  ]
}

test "an emergency can't override a flash" {
  var cabinet = serving_north()
  cabinet.obey(:emergency(north, none))
  cabinet.obey(:flash)
  expect cabinet.obey(:emergency(east, none)) fails :tripped
  expect cabinet.chart(8) == ["yyycc.**", "......**"]
}

test "each green that ends is logged with its length and its reason" {
  var cabinet = serving_north()
  cabinet.obey(:call(walk))
  _ = cabinet.chart(20)
  cabinet.obey(:call(east))
  _ = cabinet.chart(1)
  cabinet.obey(:call(north))
  for _ in 0..10 {
    cabinet.obey(:call(east))
    cabinet.tick()
  }

  cabinet.obey(:emergency(east, none))
  _ = cabinet.chart(7)
  cabinet.obey(:flash)
  _ = cabinet.chart(10)
  expect cabinet.ends.entries.map(entry => entry) == [
    Entry { movement: north, tick: 10, length: 4, reason: :gap_out },
    Entry { movement: walk, tick: 19, length: 4, reason: :walk_done },
    Entry { movement: east, tick: 33, length: 6, reason: :max_out },
    Entry { movement: north, tick: 38, length: 2, reason: :emergency },
    Entry { movement: east, tick: 45, length: 2, reason: :flash },
  ]
}

test "a jammed output trips the monitor when it would conflict, and a reset frees it" {
  var cabinet = serving_north()
  cabinet.obey(:jam(north))
  cabinet.obey(:call(east))
  expect cabinet.chart(16) == [
    "GGGGGGGGyyycc.**",
    "..............**",
  ]
  expect cabinet.monitor.mode == :flashing(:conflict(north, east))
  expect cabinet.ends.entries.map(entry => entry.reason) == [:flash]
  expect cabinet.obey(:jam(east)) fails :not_running

  cabinet.obey(:reset(none))
  expect cabinet.chart(4) == ["cc..", "c..G"]
}

test "a call isn't lost when the monitor refuses its green, however short that would be" {
  var cabinet = Cabinet(read_plan(crossroads_json.replace(`"min_green":3`, `"min_green":1`)))
  _ = cabinet.chart(5)
  cabinet.obey(:jam(north))
  cabinet.obey(:call(east))
  expect cabinet.chart(6) == ["******", "******"]
  cabinet.obey(:reset(none))
  expect cabinet.chart(4) == ["cc..", "c..G"]
}
