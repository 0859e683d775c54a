// The latest greens that ended, and why. They're numbered from 1, so a caller that polls can ask
// for what it hasn't seen, and can tell if it has missed any.
import ./controller { EndReason }

const max_entries = 10_000

// `tick` is the first tick of the yellow, and `length` is how many ticks of green came before it.
pub data Entry { movement: Size, tick: Int, length: Int, reason: EndReason }

pub type EndLog {
  pub readonly latest: Size = 0,
  pub readonly entries: Deque<Entry> = Deque(),
  pub readonly history: ProofOnly<List<Entry>> = proof_only([]),  // all that was ever added
}
  claim @history.size == @latest and @entries.size == min(@latest, 10_000)
  claim @entries.items() == @history[@latest - @entries.size..]

pub fn EndLog.new() -> EndLog { EndLog {} }

pub fn EndLog.add(edit self, entry: Entry) {
  claim @history == old @history + [entry]

  if @entries.size == max_entries { _ = @entries.pop_front() }
  @entries.push_back(entry)
  @latest += 1
  @history = proof_only(@history + [entry])
}

// Returns the oldest entries that are still kept and come after that number, with their numbers.
pub fn EndLog.page(self, after: Size, max_count: Size) -> List<(Int, Entry)> {
  spec skipped = max(after, @latest - 10_000)
  claim result.size == min(max_count, max(@latest - skipped, 0))
  claim every at, (number, entry) in result {
    number == skipped + at + 1 and entry == @history[number - 1]
  }

  dropped = @latest - @entries.size
  var page = List<(Int, Entry)>()
  for at in max(after - dropped, 0)..@entries.size {
    if page.size == max_count { break }
    page.push((dropped + at + 1, @entries[at]))
  }

  page
}
