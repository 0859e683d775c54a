// The latest greens that ended, and why. They're numbered from 1, so a caller that polls can ask
// for what it hasn't seen, and can tell if it has missed any.
import ./controller { EndReason }

const max_entries = 10_000

// `tick` is the first tick of the yellow, and `length` is how many ticks of green came before it.
pub data Entry { movement: Size, tick: Int, length: Int, reason: EndReason }

pub type EndLog { pub readonly latest: Size = 0, pub readonly entries: Deque<Entry> = Deque() }

pub fn EndLog.new() -> EndLog { EndLog {} }

pub fn EndLog.add(edit self, entry: Entry) {
  if @entries.size == max_entries { _ = @entries.pop_front() }
  @entries.push_back(entry)
  @latest += 1
}

// Returns the oldest entries that are still kept and come after that number, with their numbers.
pub fn EndLog.page(self, after: Size, max_count: Size) -> List<(Int, Entry)> {
  dropped = @latest - @entries.size
  var page = List<(Int, Entry)>()
  for at in max(after - dropped, 0)..@entries.size {
    if page.size == max_count { break }
    page.push((dropped + at + 1, @entries[at]))
  }

  page
}
