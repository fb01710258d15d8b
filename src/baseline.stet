// The violations that the user has accepted for now.

import ./baseline_text { InvalidLine, read_entries, write_entries }
import ./faults { Comparison }

// Accepts one function being at fault for calls to one target. These are exact names, not patterns.
pub data Entry { function: Text, target: Text }

Entry is Ordered

pub type Baseline { accepted: Set<Entry> }

Baseline is Equal

// The text has a line for each entry, in order, and `Baseline.parse` reads it back.
Baseline is Shown {
  fn text(self) -> Text { write_entries(@entries()) }
}

// The order of the entries doesn't matter, and nor do repeats.
pub fn Baseline.new(entries: [Entry] = []) -> Baseline {
  claim every entry: Entry { result.has(entry) == entries.has(entry) }

  Baseline { accepted: Set.of(entries) }
}

// Reads a baseline's text, or refuses all of it at the first line that's wrong.
pub fn Baseline.parse(text: Str) -> Baseline fails InvalidLine { Baseline(read_entries(text)) }

pub fn Baseline.has(self, entry: Entry) -> Bool { @accepted.has(entry) }

// Returns each entry once, in order of function and then target.
pub fn Baseline.entries(self) -> List<Entry> {
  claim every entry: Entry { result.has(entry) == @has(entry) }

  @accepted.keys().sorted()
}

// Returns this baseline without the entries that a comparison found stale. One run rarely covers
// everything, so those that are still forbidden, and just weren't seen, may be kept.
pub fn Baseline.tightened(self, found: Comparison, keep_not_seen: Bool = false) -> Baseline {
  claim every entry: Entry {
    result.has(entry)
      == (@has(entry) and not any stale in found.stale {
        stale.entry == entry and not (keep_not_seen and stale.reason is :not_seen)
      })
  }

  var accepted = copy @accepted
  for stale in found.stale {
    if not (keep_not_seen and stale.reason is :not_seen) { accepted.swap_remove(stale.entry) }
  }

  Baseline { accepted }
}
