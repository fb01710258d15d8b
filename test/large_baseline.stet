// Takes, writes, reads, checks against and tightens a baseline of large.stet's 100,000 violations.
// Then it checks against as many stale entries, whose names were never recorded, which is the worst
// case: each name is matched against the design, and every violation is new.

import archcheck { Baseline, Checker, Design, Entry, assign, call, component }
import ./large { recorded }

const entry_count = 100_000

// No move helps in large.stet. Here each caller has one, and every other caller has an entry.
fn counts_what_moves_leave() -> Bool {
  var checker = Checker(Design {
    components: [component("ui"), component("db")],
    rules: [assign("ui.*", "ui"), assign("db.*", "db")],
  })

  for at in 0..2 * entry_count { checker.record(call("ui.f{at}", [call("db.query")])) }
  entries =
    List.filled_by(entry_count, at => Entry { function: "ui.f{2 * at}", target: "db.query" })
  found = checker.report(against: Baseline(entries)).comparison else return false
  left = found.new_after_move
  left.size == 2 * entry_count + 1
    and (left["db.query"], left["ui.f0"], left["ui.f1"]) == (0, entry_count, entry_count - 1)
}

fn main() -> u8 {
  if not counts_what_moves_leave() { return 1 }

  checker = recorded(1)
  taken = checker.take_baseline()
  saved = Baseline.parse("{taken}")
  if saved != taken or saved.entries().size != entry_count { return 1 }

  same = checker.report(against: saved).comparison else return 1
  Console.print("{same.new} new, {same.known} known, {same.stale.size} stale")
  if (same.new, same.known) != (0, entry_count) or saved.tightened(same) != saved { return 1 }

  renamed = Baseline(saved.entries().map(entry => {
    Entry { function: "{entry.function} old", target: "{entry.target} older" }
  }))

  other = checker.report(against: Baseline.parse("{renamed}")).comparison else return 1
  Console.print("{other.new} new, {other.known} known, {other.stale.size} stale")
  if other.new == entry_count and renamed.tightened(other) == Baseline() { 0 } else { 1 }
}
