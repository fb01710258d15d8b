# Notes

## Open questions about the spec
SPEC.md is silent on each of these. The answer given is what the package does today.

- **How is a callback registered?** The design lists each registration, since call trees don't show
  arguments. It holds for the whole recording.
- **Who answers for a callback?** The function that registered it, and not the dispatcher that ran
  it. Permitting every callback would let anyone reach anything by way of a timer.
- **What if several functions registered it?** A call tree can't say whose registration fired. The
  call is counted once, and is forbidden if it's forbidden to any of them. Only the first of those
  is named in `forbidden`, so mending its link may reveal the next one's, and `bypasses` may name
  another. The alternative is to name them all beside the one count.
- **Is a registrant such as `ui.*` a slip?** It's taken as an exact name, as `operator*` has to be,
  and a move may be suggested for it. The alternative is to refuse a `*` or `?` that isn't escaped.
- **Which permission is the most specific, if one has the narrower caller and the other the narrower
  target?** Neither overrides the other, so if they disagree, the call is forbidden.
- **Is a call between a component and one of its parts internal?** No. It needs a permission, like
  any call between two components, and a link that no permission covers is forbidden.
- **How is a call to a helper counted?** The helper runs as part of its caller, so the call is
  internal, or unassigned if that caller has no component.
- **Is the root of a call tree a call?** No, since nothing was recorded as calling it.
- **Can the report's text trust the names?** It prints them as they are, so a name with a line break
  can pass for more lines of the report. The alternative is to escape control characters.
- **What is the violation count?** The number of forbidden calls, and not of links. It includes the
  calls that bypass an entry point.

## Rules that must always hold
1. Every call that I recorded is counted once, as internal, permitted, forbidden or unassigned.
2. A transparent helper never hides a forbidden link, from its caller or from a callback's
   registrant.
3. A suggested move reduces my violation count by exactly the amount stated.
4. No call between components is permitted unless I allowed it, and the most specific permission
   decides.
5. No call from outside a component is permitted to go round its entry points.
6. If I delete the links that are reported as unseen, no recorded call becomes forbidden.
7. If any call is unassigned, the `unassigned` list names a function that's the reason.

## Other rules that a user would notice
- A helper is in the `unassigned` list exactly when it's a tree's root and answers for an unassigned
  call, even one whose target has no component either.
- A callback with several registrants is listed under the first declared that has the worst verdict.
  It uses the permissions of them all, so none of those is unseen.
- A call that bypasses several nested components is listed once, under the outermost. Among the
  bypasses, a callback is listed under the first registrant whose call would be one.
- A link that only bypassing calls used is neither confirmed nor unseen.
- A rule that earlier rules hide completely is accepted, and does nothing.
- An internal call uses no permission, and no denial forbids it.
- If two components are equally good for a move, the one that was declared first is suggested.
- A registrant may be suggested for a move even if it's in no tree. A helper or an unassigned
  function never is.
- A move leaves every component's entry point patterns as they are.
- Findings with the same count are in order of name, so the order of the trees doesn't matter.
- A permission that's repeated counts as one. Unseen links are in the order first declared.
