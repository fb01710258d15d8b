// The violations that the user has accepted for now.

// Accepts one function being at fault for calls to one target. These are exact names, not patterns.
pub data Entry { function: Text, target: Text }

Entry is Ordered

pub type Baseline { accepted: Set<Entry> }

Baseline is Equal

// The order of the entries doesn't matter, and nor do repeats.
pub fn Baseline.new(entries: [Entry] = []) -> Baseline {
  claim every entry: Entry { result.has(entry) == entries.has(entry) }

  Baseline { accepted: Set.of(entries) }
}

pub fn Baseline.has(self, entry: Entry) -> Bool { @accepted.has(entry) }

// Returns each entry once, in order of function and then target.
pub fn Baseline.entries(self) -> List<Entry> {
  claim every entry: Entry { result.has(entry) == @has(entry) }

  @accepted.keys().sorted()
}
