# archcheck

archcheck is a Stet package that checks whether a program keeps to its intended architecture. You
describe the program's components and say which of them may call which. You also give it the calls
that a tracer or a profiler recorded. It reports the calls that your design forbids, those that go
round a component's entry points, and the permissions that you could delete. It also suggests which
single functions to move in order to remove the most violations.

## Checking a recording

Add the package to your program with `stet add PATH/TO/archcheck local/archcheck`. Then write a
design, turn your recording into call trees, and call `check`:

```stet
import local/archcheck { Design, allow, assign, call, component, helper }

fn main() {
  design = Design {
    components: [component("ui"), component("orders"), component("db", entry_points: ["db.query"])],
    rules: [
      helper("util.*"),
      assign("ui.*", "ui"),
      assign("orders.*", "orders"),
      assign("db.*", "db"),
    ],
    permissions: [allow("ui", "orders"), allow("orders", "db")],
  }

  trees = [
    call("orders.place", [call("db.query", [call("db.lock", times: 5)])]),
    call("ui.export", [call("util.retry", [call("db.query", times: 3)])]),
  ]

  report = archcheck.check(design, trees)
  Console.print("{report}")
}
```

It prints this report. `ui` may not call `db`, and going through a helper doesn't hide that it did.

```text
10 calls: 6 internal, 1 permitted, 3 forbidden, 0 unassigned

Forbidden links
  ui -> db: 3 calls, not declared
    ui.export -> db.query: 3 calls, through util.retry

Unseen links
  ui -> orders

Confirmed links
  orders -> db: 1 call, allowed by orders -> db

Suggested moves (each on its own)
  ui.export from ui to orders removes 3 violations
```

Each node of a tree but its root stands for `times` calls in all from its parent. For a long
recording, make a `Checker(design)`, give it each tree with `record(tree)`, and ask for its
`report()`. demo/main.stet is a larger example, with nesting, a denial, a bypass and a callback.

## What's proved

The compiler proves these of any design that's accepted, and any trees. src/promises.stet and
proved.stet state them exactly.

- **Every call is counted once,** as internal, permitted, forbidden or unassigned, just as the
  design says. If a call is unassigned, the report names the functions that are the reason.
- **No helper hides a link,** from its caller or from a callback's registrant. Every forbidden or
  permitted call is listed under the right link with the right count, and nothing else is.
- **No call is permitted unless an `allow` covers it,** and the most specific permission decides.
- **No permitted call goes round an entry point,** and the bypasses are just the calls that do.
- **The unseen links can all be deleted together.** That takes no allowed link from anyone who
  answers for a recorded call, changes no total, and leaves the same calls new against any baseline.
  They are all the unused allows, and each spare one that can go with the rest.
- **A move does what it states,** if nothing else in the design changes. It removes exactly that
  many violations and leaves exactly that many new calls. If moving a function would help, its best
  move is suggested.
- **A baseline never hides a new violation.** A call is new just if someone at fault for it has no
  entry. A baseline that you've just taken leaves nothing new or stale, and tightening drops only
  stale entries and makes no recorded call new.
- **A name that's made exact matches itself and nothing else.**

## What's only tested

Whole reports are compared with a plain model on random designs, and there are examples too. Only
tests check these things:

- Good designs are accepted, even after a move or a deletion, and bad ones are refused.
- Every list is in order and has no repeats, and each link gives the right `reason`.
- The right bypassed component, spare `allow` or move is named when several could be.
- A function that no rule matches, but that's behind no unassigned call, is listed just if it was
  recorded.
- A baseline's text reads back unchanged, and its bad lines are refused.
- The report's text, the errors' messages and the builders, such as `allow`, are as described here.
- A wildcard can be joined to an exact name. A pattern with both a wildcard and a `?` (even an
  escaped one) matches the right names outside ASCII, where the proofs trust the `glob` package.
- Time and memory grow as the last section says.

Indexes and arithmetic are checked at run time wherever they aren't proved.

## What could trip you up

- **Unassigned calls aren't judged.** A function that no rule matches, or a helper at a tree's root,
  can hide a forbidden link, and can make an `allow` that you need look unused. So look at
  `totals.unassigned` as well as at the violations.
- **Nothing reports a rule that earlier ones hide, or a registration that never applied,** as with a
  misspelled `called_by`. The design is accepted, and that line does nothing.
- **A registration whose `called_by` matches the caller excuses all of its calls to that callback,**
  even those written directly in it. Call trees don't show arguments, so a registration holds for
  the whole recording.
- **If a slip in a rule leaves a baseline's entry unassigned, tightening drops it,** even with
  `keep_not_seen`.
- **A `times` of 0 is a panic,** and not a failure that you can catch. A sampling profiler may give
  one, so look for it before you build a tree.
- **A name that has a `*`, `?` or `\` needs `exact`** wherever a pattern goes. Otherwise the entry
  point `db.(*Conn).Query` admits `db.(*rawConn).Query` too.

## The design

| Field | Write | It means |
|-|-|-|
| `components` | `component("data/vault")` | This is a part of `data`, which has to be declared too. |
| | `component("data", entry_points: ["db.query"])` | Calls from outside `data` may reach only these functions, in it or in its parts. |
| `rules` | `assign("db.*", "data")` | These functions belong to `data`. |
| | `helper("util.*")` | These are transparent, so their calls count as their caller's. |
| `permissions` | `allow("orders", "data")` | `orders` and its parts may call `data` and its parts. |
| | `deny("orders", "data/vault")` | This is an exception to a wider `allow`. |
| `callbacks` | `callback("ui.on_*", registered_by: "ui.start", called_by: "events.*")` | A call from `events.*` to `ui.on_*` is judged as if `ui.start`, its registrant, had made it. |

A pattern matches a whole name. `*` matches any text, `?` matches one character, and `\` escapes the
next. `exact(name)` is the pattern for just that name, and you can join a wildcard to either end of
it. `registered_by` is a plain name. The first rule that matches a function decides, and a call to
or from a function that none matches is unassigned.

A call within one component is internal. Any other needs an `allow`, even between a component and
its own part. One permission overrides another if it's narrower at one end and no wider at the
other. If neither overrides the other, the denial wins.

A registration applies to a call if its `called_by` matches the caller, or any helper between the
caller and the target. Its registrant then *answers for* the call. So does the caller, unless one of
those registrations matches the caller itself, or it's a helper at a tree's root. The call gets the
worst of their verdicts.

A design is refused with a `DesignError` if it has a malformed, repeated or undeclared component, or
both allows and denies the same link. It's also refused if a registrant has no component, or if a
`helper` rule takes every name that a callback's pattern matches.

## The report

| Field | What it holds |
|-|-|
| `totals` | The number of `internal`, `permitted`, `forbidden` and `unassigned` calls. The forbidden ones are the violations. |
| `confirmed`, `forbidden` | The links between components, busiest first, each with its `reason` and its `calls`. |
| `bypasses` | The forbidden calls that went round an entry point, by component. |
| `unseen` | The allows that no call relied on, and the spare ones, in the order first declared. |
| `spare` | The unseen links that calls relied on, but that other permissions would stand in for. |
| `unassigned` | The functions that no rule matches, and the helpers that leave calls unassigned by being a tree's root. |
| `moves` | Each function's best move, if it helps, and the net number of violations that it `removes`. The best comes first. |
| `comparison` | What was found against a baseline, if you gave one. |

Moves are alternatives, and don't add up. Take one with
`design.with_function_in(move.function, move.to)`, and check again.

## Baselines

To fail a build only on new violations, save today's as a baseline:

```stet
import io
import local/archcheck { Baseline, CallTree, Design, Totals }

const saved_at: Path = "archcheck.baseline"

// Take it and save it once, and commit the file.
fn accept_violations(design: Design, trees: [CallTree]) {
  io.save(saved_at, "{archcheck.take_baseline(design, trees)}")
}

// In each build, read it, and fail if this returns false. Finding nothing new means little unless
// some calls were recorded, and all of them were judged.
fn has_nothing_new(design: Design, trees: [CallTree]) -> Bool {
  baseline = Baseline.parse(io.read_text(saved_at))
  report = archcheck.check(design, trees, against: baseline)
  Console.print("{report}")
  has_calls = report.totals != Totals {}
  has_calls and report.totals.unassigned == 0 and report.comparison?.new == 0
}

// Tighten it now and then, so that what's been mended can't come back.
fn tighten(design: Design, trees: [CallTree]) {
  baseline = Baseline.parse(io.read_text(saved_at))
  if archcheck.check(design, trees, against: baseline).comparison is some(found) {
    io.save(saved_at, "{baseline.tightened(found, keep_not_seen: true)}")
  }
}
```

`stet needs --fix` lets your program use that file. A `Checker` has `take_baseline()` and
`report(against: baseline)` too.

A function is *at fault* for a call if it answers for it and may not make it. Each entry of a
baseline accepts one function being at fault for any number of calls to one target. The saved text
has a line for each entry, such as `ui.export -> db.query`, and `Baseline.parse` fails with an
`InvalidLine` if it can't read one. A baseline changes nothing in a report but its `comparison`:

| Field | What it holds |
|-|-|
| `new`, `known` | The forbidden calls, split in two. A call is known if everyone at fault for it has an entry. |
| `new_links` | The new calls, like `forbidden`. Each is under the first at fault who has no entry. |
| `stale` | The entries that taking a baseline now wouldn't give. The `reason` is `not_seen` if the design still forbids the call, or else `now_internal`, `now_permitted` or `now_unassigned`. |
| `new_after_move` | For each move's function, how many calls would be new after that move. That may be more than now. |

`tightened` drops the stale entries, and never adds one. With `keep_not_seen: true` it keeps those
that are `not_seen`, since one run rarely covers everything.

## Time and memory

Checking 4 million calls among 100,000 functions and 500 components takes a few seconds and about
180 MB. A `Checker` keeps only a count for each distinct call. Time grows with the trees' nodes,
with the functions times the patterns that have a wildcard, and with the components times the size
of the design and the number of distinct calls. Patterns without a wildcard are looked up, so you
can have one for every function. A call costs more for each registration that applies to it, each
permission that covers it, and each component whose entry points match its target.

NOTES.md has the finer rules, such as how ties are broken and how odd names are saved.
