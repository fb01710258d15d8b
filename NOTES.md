# Notes

## Open questions about the spec
None.

## Rules that must always hold
1. Every call that I recorded is counted once, as internal, permitted, forbidden or unassigned.
2. A transparent helper never hides a forbidden link, from its caller or from a callback's
   registrant.
3. A suggested move reduces my violation count by exactly the amount stated.
4. No call between components is permitted unless I allowed it, and the most specific permission
   decides.
5. No call from outside a component is permitted to go round its entry points.
6. If I delete all the unseen links, everyone who answers for a recorded call keeps each link that
   was allowed, and against any baseline the same calls are new.
7. If any call is unassigned, the `unassigned` list names a function that's the reason.
8. A baseline never hides a new violation. Each forbidden call is counted once, as known or new, and
   it's new exactly when someone at fault has no entry.
9. A baseline that I take, write and read back is unchanged, whatever the names, and leaves nothing
   new or stale in that recording. Tightening makes no recorded call new.
10. Each move leaves exactly as many new calls as it states.
11. Every `allow` that no recorded call relies on is listed as unseen, and isn't marked as spare.
12. An `allow` is marked as spare only if recorded calls rely on it, and each would still have its
    link allowed without it. Listing it changes nothing else in a report.
13. A name that I make exact matches itself and nothing else, whatever its characters.

## Other rules that a user would notice
- A registration holds for the whole recording, since call trees don't show arguments.
- `registered_by` is a plain name even if it looks like a pattern, so it doesn't take `exact`. A move
  may be suggested for it.
- A bypass shows its component's entry points as patterns, with the escapes that `exact` added.
- A `called_by` is never refused for matching helpers.
- Only one of those who answer for a call is named in a link: the first with the worst verdict,
  taking the caller first and then the registrants in the order declared. So mending its link may
  reveal the next one's. The call uses the permissions of them all, and moves take them all into
  account.
- A caller that answers for a callback only as one of its registrants takes its place among them, in
  the order declared.
- The worst verdict is forbidden, then unassigned, then permitted.
- A call that bypasses several nested components is listed once, under the outermost. It's listed
  under the first, in the same order, whose call would be a bypass, who may not be the one that its
  link names.
- A call that's listed under a registrant shows the caller as its `dispatcher`, unless they're the
  same function. A call's `helper` is the first one below the caller, even if that's a helper at the
  root. Calls that would be shown alike share one line, with their total.
- A call to a helper is internal, or unassigned if its caller has no component.
- A helper is in the `unassigned` list exactly when it's a tree's root and answers for an unassigned
  call, even one whose target has no component either.
- The violation count is of forbidden calls, and not of links. It includes the bypasses.
- The report's text prints names as they are, even one with a line break.
- A link that only bypassing calls used isn't confirmed, and is unseen only if it's spare.
- A rule that earlier rules hide completely is accepted, and does nothing.
- An internal call uses no permission, and no denial forbids it.
- If two components are equally good for a move, the one that was declared first is suggested.
- A registrant may be suggested for a move even if it's in no tree. A helper or an unassigned
  function never is.
- A move leaves every component's entry point patterns as they are.
- Findings with the same count are in order of name, so the order of the trees doesn't matter.
- A permission that's repeated counts as one, so a repeat doesn't make it spare. Unseen links, spare
  or not, are in the order first declared.
- A confirmed link names the permissions that decide it, even those that are spare.
- A new call is listed under the first at fault who has no entry, in the same order as for a link.
- A stale entry whose function is a helper is `now unassigned`. One whose target is a helper is
  `now internal`, if its function has a component.
- Names are ordered by their code points, and not by how they're quoted.
- In a baseline's text, a line of only spaces and tabs is blank, and spaces may come before a
  comment's `#`. Otherwise a tab isn't a space, and a carriage return is only part of a CRLF.
- An entry's line is refused if its arrow lacks a space on either side, even beside a quote, or if a
  name lacks the quotes that it would be written with. So no comment can follow an entry.
- A quoted name with half a surrogate pair, such as `"\ud83d"`, is refused, since no name has one.
- A byte order mark at the start of a baseline's text isn't dropped, since a name may begin with it.
