# archcheck

A Stet package that compares recorded calls with an intended diagram of components. It shows the
forbidden links, the bypassed entry points and the declared links that are unused or spare, and
suggests the single function moves that would remove the most violations. With a baseline of today's
violations, it shows which are new.

Add it to your program with `stet add PATH/TO/archcheck local/archcheck`, and then:

```stet
import local/archcheck { Design, allow, assign, call, component, helper }

fn main() {
  design = Design {
    components: [component("ui"), component("orders"), component("db", entry_points: ["db.query"])],
    rules: [
      helper("util.*"),
      assign("ui.*", "ui"),
      assign("orders.*", "orders"),
      assign("db.*", "db"),
    ],
    permissions: [allow("ui", "orders"), allow("orders", "db")],
  }

  trees = [
    call("orders.place", [call("db.query", [call("db.lock", times: 5)])]),
    call("ui.export", [call("util.retry", [call("db.query", times: 3)])]),
  ]

  report = archcheck.check(design, trees)
  Console.print("{report}")
}
```

```text
10 calls: 6 internal, 1 permitted, 3 forbidden, 0 unassigned

Forbidden links
  ui -> db: 3 calls, not declared
    ui.export -> db.query: 3 calls, through util.retry

Unseen links
  ui -> orders

Confirmed links
  orders -> db: 1 call, allowed by orders -> db

Suggested moves (each on its own)
  ui.export from ui to orders removes 3 violations
```

demo/main.stet adds nesting, a denial, a bypass and a callback, and tries the best move. Build it
with `stet build demo/main.stet -o tmp/demo`.

## The design

| Field | Write | It means |
|-|-|-|
| `components` | `component("data/vault")` | A part of `data`, which has to be declared too. |
| | `component("data", entry_points: ["db.query"])` | Calls from outside `data` may reach only these functions, in it or in its parts. |
| `rules` | `assign("db.*", "data")` | These functions belong to `data`. |
| | `helper("util.*")` | These are transparent. They run as part of their caller, and their calls are its calls. |
| `permissions` | `allow("orders", "data")` | `orders` and its parts may call `data` and its parts. |
| | `deny("orders", "data/vault")` | An exception to a wider `allow`. |
| `callbacks` | `callback("ui.on_*", registered_by: "ui.start", called_by: "events.*")` | A call from `events.*` to `ui.on_*` is judged as if `ui.start` had made it. |

- **The first rule that matches a function decides,** so put narrow rules before wide ones. A call
  to or from a function that none matches is unassigned.
- **A pattern matches a whole name.** `*` matches any text, `?` matches one character, and `\`
  escapes the next. `registered_by` is a plain name, and not a pattern.
- **A name that you paste in needs `exact` if it has a `*`, `?` or `\`.** Otherwise the entry point
  `db.(*Conn).Query` admits `db.(*rawConn).Query` too, and hides that bypass. `exact(name)` is the
  pattern for that name and no other. It goes wherever a pattern does, and you can join a wildcard
  to either end:

  ```stet
  component("db", entry_points: [exact("db.(*Conn).Query"), exact("db.valid?")])
  assign(exact(`App\Db\`) + "*", "db")
  ```

- **A call within one component is internal. Any other needs an `allow`,** even between a component
  and its own part. `allow("data", "data")` lets all the parts of `data` call each other.
- **The most specific permission decides.** One overrides another if it's narrower at one end and no
  wider at the other. If neither overrides the other, the denial wins.
- **A helper may dispatch a callback.** A registration applies if its `called_by` matches the
  caller, or any helper between the caller and the target. Each registrant whose registration
  applies answers for the call. So does the caller, unless one of those matches the caller itself,
  or it's a helper at a tree's root. The call is counted once, with the worst of their verdicts.

A design is refused with a `DesignError` if it has a malformed, repeated or undeclared component,
both allows and denies the same link, or has a callback whose registrant has no component. A helper
can't be a callback, so it's also refused if a `helper` rule takes every name that a callback's
`pattern` matches, as `util.*` does for `util.on_*`.

## The calls

`call(function, calls, times)` builds a tree of any depth. Each node but the root stands for `times`
calls from its parent, in all, as a profiler counts them. `times` is at least 1.

`check(design, trees)` takes all the trees at once. For a long recording, make a `Checker(design)`,
give it each tree with `record(tree)`, and ask for its `report()`. It keeps only a count for each
distinct call. Both fail with `TooManyCalls` if the total wouldn't fit in an Int.

## The report

| Field | What it holds |
|-|-|
| `totals` | The number of `internal`, `permitted`, `forbidden` and `unassigned` calls. `forbidden` is the violation count. |
| `confirmed`, `forbidden` | Links between components, busiest first, each with its `reason` and the `calls` behind it. |
| `bypasses` | Those of the forbidden calls that went round an entry point, by component. |
| `unseen` | Each `allow` that no call relied on, and the spare ones, in the order first declared. |
| `spare` | Those of the unseen links that are spare. In the text, their lines end in `: spare`. |
| `unassigned` | The functions that no rule matches, and each helper that leaves calls unassigned by being a tree's root. |
| `moves` | Each function's best move, if it helps, and the net number of violations that it `removes`. The best comes first. |
| `comparison` | What's found against a baseline, if you gave one. |

Unassigned calls aren't judged, so look at `totals.unassigned` as well as at the violation count. If
it's above 0, the `unassigned` list says what to assign.

An `allow` is **spare** if recorded calls rely on it, but each would still have its link allowed
without it. If `app -> data` is in use, `app/orders -> data` may only say the same again. A call
relies on the permissions that decide its link, for everyone who answers for it, and even if it goes
round an entry point. A repeat doesn't make an `allow` spare.

**You can delete all the unseen links together.** Everyone who answers for a recorded call keeps each
link that was allowed, even if the call is forbidden, and against any baseline the same calls are
new. So the spare allows are taken in the order first declared, and one is left off the list just if
deleting it, with the unused ones and the spare ones listed so far, would take such a link. If only
`app/orders` calls `data`, then `app -> data` is listed as unused, and `app/orders -> data` isn't
listed.

Moves are alternatives, and don't add up. Take one with
`design.with_function_in(move.function, move.to)`, and check again.

Time grows with the trees' nodes, with functions times the patterns that have a wildcard, and with
the components times each of these: the components, the permissions, and the distinct functions and
calls. Memory grows with the design, with the distinct functions and calls, and by a byte for each
pair of components. test/large.stet checks 4 million calls among 100,000 functions and 500
components, in about 5 seconds and 190 MB.

- **A pattern with no wildcard is looked up,** wherever it's used, and so is one that `exact` made.
  With a rule for each of 100,000 functions, 100,000 calls take about 0.2 seconds and 135 MB. With
  50,000 entry points, and half of those calls going round them, they take about a second. Joining a
  wildcard to a name makes it a pattern like any other. `design.role_of(name)` tries the rules in
  turn.
- **A pair of components** counts once for each permission that covers it, and a denial among those
  once for each of the others. An app of 3,000 modules, each with a private part that the app is
  denied, takes about 0.3 seconds and 45 MB.
- **A registration** takes no memory for each function that it matches. Functions that match the
  same patterns share one list of them. With 300 registrations of `*`, or with none, 100,000 calls
  take about 0.8 seconds and 100 MB.
- **A callback's call** counts once for each registration that applies. Any call to a function that
  registrations match takes time for each of their different patterns, and for each different
  `called_by` of theirs that has a wildcard. A node counts once for each different `called_by`
  pattern that the helpers between it and its caller match, in time and in the memory that recording
  its tree takes.
- **Finding the spare allows** takes time for each permission that covers a link in use. A whole
  check of 45,000 permissions among 300 components takes about 0.1 seconds. If a spare `allow` has
  to be left off the list, the links that need it are judged about twice more for each doubling of
  the number of spare ones.
- **If many components share an entry point pattern,** such as `*.open`, a call to a function that
  matches it counts once for each of them, and so does that function's memory. If they all share it,
  time can grow with the distinct calls times the square of the components. 500 components with
  50,000 such entry points take about 1.5 seconds and 500 MB, where patterns of their own take 1 to
  3 seconds and 130 MB or less.

## Baselines

To fail a build only on new violations, save today's as a baseline:

```stet
import io
import local/archcheck { Baseline, CallTree, Design }

const saved_at: Path = "archcheck.baseline"

// Take it and save it once, and commit the file.
fn accept_violations(design: Design, trees: [CallTree]) {
  io.save(saved_at, "{archcheck.take_baseline(design, trees)}")
}

// In each build, read it, and fail if this returns false.
fn has_nothing_new(design: Design, trees: [CallTree]) -> Bool {
  baseline = Baseline.parse(io.read_text(saved_at))
  report = archcheck.check(design, trees, against: baseline)
  Console.print("{report}")
  report.comparison?.new == 0
}

// Tighten it now and then, so that what's been mended can't come back.
fn tighten(design: Design, trees: [CallTree]) {
  baseline = Baseline.parse(io.read_text(saved_at))
  if archcheck.check(design, trees, against: baseline).comparison is some(found) {
    io.save(saved_at, "{baseline.tightened(found, keep_not_seen: true)}")
  }
}
```

`stet needs --fix` lets your program use that file. For a long recording, a `Checker` has
`take_baseline()` and `report(against: baseline)`.

A baseline is a set of entries, each the exact names of a `function` and a `target`. A function is
*at fault* for a call if it answers for it and may not make it, by its link or by a bypass. An entry
accepts that function being at fault for any number of calls to that target, through any helper or
dispatcher. `Baseline(entries)` builds one, and `entries()` lists them.

A baseline changes nothing else in a report, and adds its `comparison`:

| Field | What it holds |
|-|-|
| `new`, `known` | The forbidden calls, split in two. A call is known only if everyone at fault for it has an entry for its target. |
| `new_links` | The new calls, like `forbidden`. Each is listed under the first at fault who has no entry. |
| `stale` | Each `entry` that taking a baseline now wouldn't give, by function and then target. Its `reason` is `not_seen` if the design still forbids it, or else `now_internal`, `now_permitted` or `now_unassigned`. |
| `new_after_move` | For each move's `function`, how many calls would be new after that move. That may be more than now. |

`tightened` drops the stale entries, and never adds one. With `keep_not_seen: true` it keeps those
that are `not_seen`, since one run rarely covers everything.

A baseline's text has a line for each entry, in order of function and then target. A name is a JSON
string if it's empty, begins with `#`, or has a space, a `"` or an ASCII control character:

```text
"ui.(anonymous function)" -> db.lock
ui.export -> db.query
```

`Baseline.parse` skips blank lines and those that begin with `#`. It accepts any order, repeats,
CRLF, no final line feed, extra spaces and needless quotes. Any other line refuses the whole text,
with an `InvalidLine` that has its `line_number`.

Taking, writing, reading and checking against 100,000 entries adds under a second in
test/large_baseline.stet. Stale entries cost more, since each name in them is matched against the
design's patterns. If all 100,000 are stale, with 200,000 names and 1,000 wildcards, they add about 4
seconds and 100 MB.

## What's proved

These hold of every report that `check` or a `Checker` returns, for any design and any trees.
src/promises.stet and proved.stet state them, in the terms that src/meaning.stet defines.

- **Every call is counted once.** Each of the four totals is the number of calls in the trees that
  the design gives that verdict, by its rules, helpers, callbacks, permissions and entry points.
  They add up to the number of calls, and a tree that's refused changes nothing.
- **No helper hides a link,** from its caller or from a callback's registrant. Each forbidden call
  is listed in `forbidden`, and each permitted one in `confirmed`, under the first who answers for
  it and gets that verdict: the caller, and then the registrants in the order declared. What's
  listed has the right components, helper and dispatcher, and the count of all the calls that are
  shown alike. Nothing else is listed.
- **No call goes unjudged without a reason.** For each unassigned call, the `unassigned` list has
  its target if no rule matches that, and each function that answers for it and has no component. No
  other helper is listed, and nor is any function that has a component.
- **No call is permitted unless an `allow` covers it.** A permission that's more specific than all
  that disagree with it decides, and a denial stands unless an `allow` overrides it.
- **No permitted call goes round an entry point.** Each call that goes round one is in `bypasses`,
  and each that's there does go round those of the component that it's under. A bypass has that
  component's `entry_points` and at least one call, and its `count` is the sum of its calls'.
- **Deleting all the unseen links takes no allowed link** from anyone who answers for a recorded
  call. It changes no total, and against any baseline the same calls are new. The unseen links are
  exactly the `allow`s that no call relies on, and those in `spare`.
- **Each link in `spare` is spare.** A spare `allow` is left off the list only if deleting it, along
  with the unseen links, would take an allowed link from someone who answers for a recorded call.
- **A move removes exactly as many violations as it states,** if nothing else in the design changes.
  It's from the function's own component to a declared one. If moving a function out of its
  component would help, its best move is suggested.
- **A baseline never hides a new violation.** `new` is the number of calls for which someone at
  fault has no entry, and `known` is the rest of the forbidden ones. Each new call is in `new_links`
  under the first such function, and nothing else is. The rest of the report is the same as without
  a baseline.
- **A baseline that's taken has an entry for everyone at fault, and no others.** Against it, that
  recording has nothing new or stale. Writing it and reading it back is only tested.
- **The stale entries are just those that taking a baseline wouldn't give,** each with the right
  `reason`. Tightening drops them and no others, but keeps the `not_seen` ones if you ask it to. It
  makes no recorded call new.
- **A move leaves exactly as many new calls as it states,** if nothing else in the design changes.
- **A name that's made exact matches itself and nothing else,** whatever its characters. So
  `with_function_in` makes just the move that you ask for.

Where the proofs stop:

- A function with no component can hide a forbidden link. That's one that no rule matches, or a
  helper at a tree's root. The calls that it makes are unassigned, unless they're callbacks, so they
  aren't forbidden or new, and they keep no `allow` off the unseen links.
- They apply once a design is accepted. That a good design is accepted, even after a move or a
  deletion, and that a bad one is refused, is only tested.
- What a pattern matches is proved, except for a pattern that has a wildcard and a `?` (even an
  escaped one), on a name that isn't ASCII. There, the proofs take the `glob` package's answer as it
  is. Joining a wildcard to an exact name is only tested.
- Indexes, arithmetic and `times` are checked at run time wherever they aren't proved.

## What's only tested

The whole report is compared with a plain model on random designs, which have overlapping rules and
every kind of pattern. With the examples, that's all that checks:

- the order of every list, and that no link, bypass, line of a bypass, unseen or spare link,
  unassigned function, move or stale entry is repeated;
- a link's `reason`;
- that a function which no rule matches is in the `unassigned` list just when it was recorded, if
  it's behind no unassigned call;
- which bypassed component, spare `allow` or move is named when several could be.

Which designs are refused is tested on random ones, with and without a slip. test/growth.sh checks
how the work grows, and test/budgets.sh that other ways to write a large design cost about as much
work and memory as a plain one. The report's text, the errors' messages and the builders, such as
`allow`, are tested by examples.

A baseline's text is only tested. That it reads back unchanged is tried on random names, and on every
short name made of awkward pieces, such as quotes, arrows and line breaks. Its exact form, and which
lines are refused, are tested by examples.
