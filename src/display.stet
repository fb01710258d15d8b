// Writes a report as text for people to read.

import ./design { Permission }
import ./faults { Comparison, Stale }
import ./links { Bypass, Evidence, Link, Reason }
import ./report { Report }
import ./suggestions { Move }
import ./totals { Totals }

// A section with nothing in it is left out.
pub fn report_text(found: Report) -> Text {
  var text = totals_line(found.totals)
  if found.comparison is some(compared) {
    text.add("\n{baseline_line(compared)}")
    add_section(edit text, "New violations", compared.new_links.flat_map(link_lines))
  }

  add_section(edit text, "Forbidden links", found.forbidden.flat_map(link_lines))
  add_section(edit text, "Bypassed entry points", found.bypasses.flat_map(bypass_lines))
  add_section(edit text, "Unseen links", unseen_lines(found))
  if found.comparison is some(compared) {
    add_section(edit text, "Stale baseline entries", compared.stale.map(stale_line))
  }

  add_section(edit text, "Confirmed links", found.confirmed.map(link_heading))
  add_section(edit text, "Unassigned functions", found.unassigned)
  add_section(
    edit text,
    "Suggested moves (each on its own)",
    found.moves.map(move => move_line(move, found)),
  )
  text
}

fn totals_line(counts: Totals) -> Text {
  Totals { internal, permitted, forbidden, unassigned } = counts
  "{call_count(internal + permitted + forbidden + unassigned)}: "
    + "{internal.with_commas()} internal, {permitted.with_commas()} permitted, "
    + "{forbidden.with_commas()} forbidden, {unassigned.with_commas()} unassigned"
}

fn baseline_line(compared: Comparison) -> Text {
  "Against the baseline: {compared.new.with_commas()} new, {compared.known.with_commas()} known"
}

fn add_section(edit text: Text, title: Str, lines: [Text]) {
  if not lines.is_empty() { text.add("\n\n{title}") }
  for line in lines { text.add("\n  {line}") }
}

fn link_lines(link: Link) -> List<Text> { [link_heading(link)] + link.calls.map(evidence_line) }

fn link_heading(link: Link) -> Text {
  "{link.from} -> {link.to}: {call_count(link.count)}, {reason_text(link.reason)}"
}

fn reason_text(reason: Reason) -> Text {
  match reason {
    :allowed(permissions) => "allowed by {permissions.map(arrow).join(" and ")}"
    :denied(permissions) => "denied by {permissions.map(arrow).join(" and ")}"
    :undeclared => "not declared"
    :bypass => "bypassing an entry point"
  }
}

fn bypass_lines(bypass: Bypass) -> List<Text> {
  entry_points = bypass.entry_points.join(", ")
  ["{bypass.component} (enter by {entry_points}): {call_count(bypass.count)}"]
    + bypass.calls.map(evidence_line)
}

fn evidence_line(calls: Evidence) -> Text {
  var line = "  {calls.caller} -> {calls.target}: {call_count(calls.count)}"
  if calls.dispatcher is some(dispatcher) { line.add(", called back by {dispatcher}") }
  if calls.helper is some(helper) { line.add(", through {helper}") }
  line
}

fn unseen_lines(found: Report) -> List<Text> {
  spare = Set.of(found.spare)
  found.unseen.map(link => if spare.has(link) { "{arrow(link)}: spare" } else { arrow(link) })
}

fn stale_line(stale: Stale) -> Text {
  reason = match stale.reason {
    :not_seen => "not seen"
    :now_internal => "now internal"
    :now_permitted => "now permitted"
    :now_unassigned => "now unassigned"
  }

  "{stale.entry.function} -> {stale.entry.target}: {reason}"
}

fn move_line(move: Move, found: Report) -> Text {
  removed = move.removes.with_noun("violation", "violations")
  var line = "{move.function} from {move.from} to {move.to} removes {removed}"
  if found.comparison is some(compared) {
    line.add(", leaves {compared.new_after_move[move.function].with_commas()} new")
  }

  line
}

fn arrow(permission: Permission) -> Text { "{permission.from} -> {permission.to}" }

fn call_count(count: Int) -> Text { count.with_noun("call", "calls") }
