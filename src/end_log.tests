// Each entry's tick is its number.
fn log_of(count: Int) -> EndLog {
  var log = EndLog()
  for tick in 1..=count {
    log.add(Entry { movement: 0, tick, length: 1, reason: :gap_out })
  }

  log
}

fn EndLog.numbers(self, after: Size) -> List<Int> {
  page = @page(after, max_count: 3)
  expect page.all(((number, entry)) => number == entry.tick)
  page.map(((number, _)) => number)
}

test "a caller reads on from the last entry that it saw" {
  log = log_of(5)
  expect log.numbers(after: 0) == [1, 2, 3]
  expect log.numbers(after: 3) == [4, 5]
  expect log.numbers(after: each(5, 6, 1 << 56)).is_empty()
  expect log_of(0).numbers(after: 0).is_empty()
}

test "the oldest entries make room, and the rest keep their numbers" {
  log = log_of(max_entries + 7)
  expect log.entries.size == max_entries
  expect log.numbers(after: 0) == [8, 9, 10]
  expect log.numbers(after: max_entries + 5) == [max_entries + 6, max_entries + 7]
}
