# Notes

## Rules that must always hold
- Every call that I recorded is counted once, as internal, permitted, forbidden or unassigned. If
  any is unassigned, the `unassigned` list names a function that's the reason.
- A transparent helper never hides a forbidden link, from its caller or from a callback's
  registrant.
- No call between components is permitted unless I allowed it, and the most specific permission
  decides.
- No call from outside a component is permitted to go round its entry points.
- A suggested move removes exactly as many violations as it states, and leaves exactly as many new
  calls as it states.
- Every `allow` that no recorded call relies on is listed as unseen. One is marked as spare only if
  recorded calls do rely on it, and each would still have its link allowed without it. If I delete
  all the unseen links, everyone who answers for a recorded call keeps each link that was allowed,
  and against any baseline the same calls are new.
- A baseline never hides a new violation. Each forbidden call is counted once, as known or new, and
  it's new exactly when someone at fault has no entry.
- A baseline that I take, write and read back is unchanged, whatever the names, and leaves nothing
  new or stale in that recording. Tightening makes no recorded call new.
- A name that I make exact matches itself and nothing else, whatever its characters.

## Other rules that a user would notice

### Recording
- A tree may have any depth. `check` and `record` fail with `TooManyCalls` if the total wouldn't fit
  in an Int, and a tree that's refused changes nothing.

### Judging a call
- A call to a helper is internal, or unassigned if its caller has no component.
- An internal call uses no permission, and no denial forbids it.
- A permission that's repeated counts as one.
- A helper is never a callback. A helper at a tree's root has no component.
- Of the verdicts of those who answer for a call, the worst is forbidden, then unassigned, then
  permitted. The call uses the permissions of them all, and moves take them all into account.

### Listing a call
- A call is listed under only one of those who answer for it, so mending that one's link may reveal
  the next one's. The caller is tried first, and then the registrants in the order declared. A
  caller that answers only as a registrant takes its place among them. A link names the first with
  the worst verdict, and a bypass names the first whose call would be a bypass, who may be someone
  else.
- A call that bypasses several nested components is listed once, under the outermost.
- A call that's listed under a registrant shows the caller as its `dispatcher`, unless they're the
  same function. A call's `helper` is the first one below the caller, even if that's a helper at the
  root. Calls that would be shown alike share one line, with their total.
- A bypass shows its component's entry points as patterns, with the escapes that `exact` added.
- A helper is in the `unassigned` list exactly when it's a tree's root and answers for an unassigned
  call, even one whose target has no component either.
- Findings with the same count are in order of name, so the order of the trees doesn't matter. Names
  are ordered by their code points, and not by how they're quoted.
- The report's text prints names as they are, even one with a line break.

### Unseen links
- A call relies on the permissions that decide its link, even if it's forbidden or goes round an
  entry point. So a link that only bypassing calls used isn't confirmed, and is unseen only if it's
  spare.
- The spare allows are taken in the order first declared. One is left off the list just if deleting
  it, with the unused ones and the spare ones listed so far, would take an allowed link from someone
  who answers for a recorded call.
- A spare allow's line in the report's text ends in `: spare`. A confirmed link that it decides
  still names it.

### Moves
- If two components are equally good for a move, the one that was declared first is suggested.
- A registrant may be suggested for a move, even if it's in no tree or its name looks like a
  pattern. A helper or an unassigned function never is.
- A move leaves every component's entry point patterns as they are.

### Baselines
- An entry has exact names, and not patterns. It covers bypasses too, and calls through any helper
  or dispatcher. `Baseline(entries)` builds a baseline, and `entries()` lists them.
- A baseline's entries, the lines of its text and the stale entries are in order of function and
  then target.
- A stale entry whose function is a helper is `now unassigned`. One whose target is a helper is
  `now internal`, if its function has a component.
- A name is written as a JSON string if it's empty, begins with `#`, or has a space, a `"` or an
  ASCII control character.
- `Baseline.parse` skips blank lines and those that begin with `#`. It accepts any order, repeats,
  CRLF, no final line feed, extra spaces and needless quotes. Any other line refuses the whole text,
  and the failure has its `line_number`.
- A line of only spaces and tabs is blank, and spaces may come before a comment's `#`. Otherwise a
  tab isn't a space, and a carriage return is only part of a CRLF.
- An entry's line is refused if its arrow lacks a space on either side, even beside a quote, or if a
  name lacks the quotes that it would be written with. So no comment can follow an entry.
- A quoted name with half a surrogate pair, such as `"\ud83d"`, is refused, since no name has one.
- A byte order mark at the start of a baseline's text isn't dropped, since a name may begin with it.
