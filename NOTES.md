# Notes

## Rules that must always hold
- Every call that I recorded is counted once, as internal, permitted, forbidden or unassigned. If
  any is unassigned, the `unassigned` list names a function that's the reason.
- A transparent helper never hides a forbidden link, from its caller or from a callback's
  registrant.
- No call between components is permitted unless I allowed it, and the most specific permission
  decides.
- No call from outside a component is permitted to go round its entry points.
- A suggested move removes exactly as many violations as it states, and leaves exactly as many new
  calls as it states.
- Every `allow` that no recorded call relies on is listed as unseen. One is marked as spare only if
  recorded calls do rely on it, and each would still have its link allowed without it. If I delete
  all the unseen links, everyone who answers for a recorded call keeps each link that was allowed,
  and against any baseline the same calls are new.
- A baseline never hides a new violation. Each forbidden call is counted once, as known or new, and
  it's new exactly when someone at fault has no entry.
- A baseline that I take, write and read back is unchanged, whatever the names, and leaves nothing
  new or stale in that recording. Tightening makes no recorded call new.
- A name that I make exact matches itself and nothing else, whatever its characters.

## Other rules that a user would notice

### Judging a call
- A call to a helper is internal, or unassigned if its caller has no component.
- An internal call uses no permission, and no denial forbids it.
- A permission that's repeated counts as one.
- A registration holds for the whole recording, since call trees don't show arguments.
- A rule that earlier rules hide completely is accepted, and does nothing.
- Of the verdicts of those who answer for a call, the worst is forbidden, then unassigned, then
  permitted. The call uses the permissions of them all, and moves take them all into account.

### Listing a call
- A call is listed under only one of those who answer for it, so mending that one's link may reveal
  the next one's. The caller is tried first, and then the registrants in the order declared. A caller
  that answers only as a registrant takes its place among them. A link names the first with the worst
  verdict, and a bypass names the first whose call would be a bypass, who may be someone else.
- A call that bypasses several nested components is listed once, under the outermost.
- A call that's listed under a registrant shows the caller as its `dispatcher`, unless they're the
  same function. A call's `helper` is the first one below the caller, even if that's a helper at the
  root. Calls that would be shown alike share one line, with their total.
- A confirmed link names the permissions that decide it, even those that are spare.
- A link that only bypassing calls used isn't confirmed, and is unseen only if it's spare.
- A bypass shows its component's entry points as patterns, with the escapes that `exact` added.
- A helper is in the `unassigned` list exactly when it's a tree's root and answers for an unassigned
  call, even one whose target has no component either.
- Findings with the same count are in order of name, so the order of the trees doesn't matter. Names
  are ordered by their code points, and not by how they're quoted.
- The report's text prints names as they are, even one with a line break.

### Moves
- If two components are equally good for a move, the one that was declared first is suggested.
- A registrant may be suggested for a move, even if it's in no tree or its name looks like a pattern.
  A helper or an unassigned function never is.
- A move leaves every component's entry point patterns as they are.

### Baselines
- A stale entry whose function is a helper is `now unassigned`. One whose target is a helper is
  `now internal`, if its function has a component.
- In a baseline's text, a line of only spaces and tabs is blank, and spaces may come before a
  comment's `#`. Otherwise a tab isn't a space, and a carriage return is only part of a CRLF.
- An entry's line is refused if its arrow lacks a space on either side, even beside a quote, or if a
  name lacks the quotes that it would be written with. So no comment can follow an entry.
- A quoted name with half a surrogate pair, such as `"\ud83d"`, is refused, since no name has one.
- A byte order mark at the start of a baseline's text isn't dropped, since a name may begin with it.
