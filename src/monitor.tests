import ./samples { crossroads, east, letter, north, south }

// Asks for the lights that the letters stand for, one letter for each tick, on north and east.
// Returns what those two showed.
fn Monitor.chart(edit self, north_row: Str, east_row: Str) -> List<Text> {
  var rows: List<Text> = ["", ""]
  for tick in 0..north_row.size {
    var wanted = List.filled(@shown.size, Light.red)
    wanted[north] = light_of(north_row[tick])
    wanted[east] = light_of(east_row[tick])
    @tick(wanted)
    rows[0].push(letter(@shown[north].light))
    rows[1].push(letter(@shown[east].light))
  }

  rows
}

fn light_of(wanted: u8) -> Light {
  Light.all.first_where(light => letter(light) == wanted) else panic("not a light's letter")
}

fn running() -> Monitor {
  var monitor = Monitor(crossroads())
  expect monitor.chart(".....", ".....") == ["cccc.", "cc..."]
  expect monitor.mode is :running
  monitor
}

test "safe lights are shown as they're asked for" {
  var monitor = running()
  expect monitor.chart("GGyyycc.....G", ".......Gyyc..") == ["GGyyycc.....G", ".......Gyyc.."]
  expect monitor.mode is :running
}

test "a conflicting green is never shown, and everything flashes once the road is clear" {
  var monitor = running()
  expect monitor.chart("GGGGGGGGGG", "..GGGGGGGG") == ["GGyyycc.**", "........**"]
  expect monitor.mode == :flashing(:conflict(north, east))
  expect monitor.shown[south].light is :flashing_red
}

test "a green during a rival's yellow or clearance is a conflict" {
  var monitor = running()
  east_row = each("...GGGGG", ".....GGG")
  expect monitor.chart("Gyyycc..", east_row) == ["Gyyycc.*", ".......*"]
  expect monitor.mode.trip() is some(:conflict(_, _))
}

test "a short or missing yellow or clearance trips the monitor, which shows it in full" {
  var monitor = running()
  north_row =
    each("Gyycc...", "Gyyyc...", "Gyyy....", "Gcc.....", "G.......", "GyyGGGGG", "G*******")
  expect monitor.chart(north_row, "........") == ["Gyyycc.*", ".......*"]
  expect monitor.mode == :flashing(:bad_sequence(north))
}

test "a flash lasts until it's reset, and is followed by a clearance" {
  var monitor = running()
  expect not monitor.reset()
  _ = monitor.chart("G", ".")
  monitor.order_flash()
  expect not monitor.reset()
  expect monitor.chart("yyycc...GG", "..........") == ["yyycc.****", "......****"]
  expect monitor.reset()
  expect monitor.chart("GGGG.G", "......") == ["cc...G", "c....."]
}

test "an order doesn't hide the fault that came first" {
  var monitor = running()
  _ = monitor.chart("G", "G")
  monitor.order_flash()
  expect monitor.mode.trip() == :conflict(north, east)
}

test "a flash that's ordered during the start doesn't shorten its clearances" {
  var monitor = Monitor(crossroads())
  monitor.order_flash()
  expect monitor.chart("GGGGGG", "......") == ["cccc.*", "cc...*"]
}
