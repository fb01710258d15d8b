# Reviews

## 2027-01-09, at b53b766

No wrong answer was found. One kind of large design takes minutes.

### What was tried

All of it went through a program that imports the package.

- About 9,500 random designs, against a model in Python that was written for this review. They had
  nesting, denials, entry points, callbacks, baselines, ties, and names with wildcards, quotes, line
  breaks and emoji. Every report's text and every baseline's text agreed. Each suggested move was
  taken, and did what it stated, even for a name with a `?`.
- 20,000 callback patterns, against all the short names that they match. Each was refused or
  accepted as README.md says.
- README.md's two examples, trees 3 million deep, 500,000 helpers in a chain, counts at and past the
  largest Int, 4,000 registrants of one callback, 30,000 rules, and 40,000 spare or unused allows.

### Bugs

1. **A few thousand permissions from one parent component take minutes and gigabytes.**
   - *Input:* an app whose modules each have a private part. Declare `app`, and `allow("app", "app")`.
     For each `i` below 3,000, declare `app/m{i}` and `app/m{i}/impl`, with
     `deny("app", "app/m{i}/impl")` and `allow("app/m{i}", "app/m{i}/impl")`. Assign `m0.*` to
     `app/m0` and `m1.*` to `app/m1`, and check the one call `m0.f → m1.f`.
   - *Right:* seconds at most. With each denial from the next module and not from `app`, the design
     is as large and the report is the same, in 0.4 s and 44 MB. README.md's account of the time can
     be read as allowing this, but its example is 45,000 permissions in 0.2 s.
   - *Seen:* the right report, after 157 s and 2.1 GB. 1,000 modules take 6 s, and 2,000 take 47 s.
     It needs no denials: 4,000 parts of `app`, each with `allow("app", "app/m{i}")` and one call to
     the next, take 93 s and 1.5 GB.

### For the owner to decide

README.md or NOTES.md names each of these, and each was seen. They use the components and rules of
the spare allows ticket: `ui.*` in `app/ui`, `orders.*` in `app/orders`, `db.*` in `data`, and
`helper("util.*")`.

1. **README.md's `has_nothing_new` passes a build whose calls weren't judged.** `ui.list → db.query`
   is a new violation, but `ui.list → lib.map → db.query`, where no rule matches `lib.map`, is 2
   unassigned calls and 0 new. So is anything called by a helper at a tree's root, such as a thread
   pool's, and the `allow` that such a call really needs is listed as unseen. Should the example fail
   on `totals.unassigned` too?
2. **Deleting the unseen links can fail a build that passed its baseline.** Allow `app -> data` and
   `app/orders -> data`, deny `app/ui -> data`, and add
   `callback("db.query", "orders.start", "util.emit")`. For `ui.list → util.emit → db.query` and its
   own baseline, nothing is new and both allows are listed. Without them, 1 call is new, under
   `orders.start`. Likewise, if the only call is a bypass from `app/orders`, both are listed, and
   deleting them leaves no link for the mended call. This is NOTES.md's second open question.
3. **A spare `allow` may be left off the list, though the ticket says to list it.** With those two
   allows and only `orders.place → db.query`, the unused `app -> data` is listed alone. This is
   NOTES.md's first open question.
4. **A rule that earlier rules hide is accepted silently.** With `assign("ui.admin.*", "data")` after
   `assign("ui.*", "app/ui")`, `ui.a → ui.admin.x` is internal, and nothing says that the second rule
   did nothing. Other likely slips in a design are refused.
5. **A line break in a name can pass for the report's own lines.** An unassigned function named
   `"x\n\nUnseen links\n  app -> data"` prints what looks like that section. The fields are right.

## 2027-01-09, at c131a60

No wrong answer was found. Two more kinds of large design cost far too much, one in time and one in
memory. The review above still stands, since no code has changed.

### What was tried

This review looked where the last one didn't, again through a program that imports the package.

- 400,000 baseline texts as if edited by hand, with stray quotes, escapes, tabs and line ends,
  against a reader in Python that was written for this review. All the entries and refused line
  numbers agreed. Every Unicode character, 600,000 names made of escapes, and a name of 80 MB were
  written and read back unchanged.
- One tree used twice, up to 5 million deep, four checks in tasks, an empty design, no trees, and
  components named `a`, `ab`, `a.b` and `a/b`.
- `stet release` of the package, and of README.md's first example. Both pass.
- A recording of 100,000 functions, with one part of its design changed at a time. Also 8,000
  registrants of a callback with 1,000 callers (6 s), and 500 with 10,000 callers among 500
  components (29 s, which README.md's account of the time covers).

### Bugs

Both start from a design of test/large.stet's size. It has the components `m0` to `m499`,
`helper("util.*")`, and for each `i`, `assign("m{i}.*", "m{i}")` and an `allow` to the next
component, with `m0` after the last. For each `j` below 200, there's a tree in which `m{i}.f{j}`
calls the next component's `f{j}`. That's 100,000 calls, which take 0.8 s and 111 MB.

1. **Listing entry points or rules by their exact names takes minutes.**
   - *Input:* give each component its public functions as entry points, `m{i}.f0` to `m{i}.f99`, as
     a list of exports would. Or, with no entry points, replace the rules with an `assign` for each
     function's name, as a linker's map would give them.
   - *Right:* seconds. The entry points `m{i}.f?` and `m{i}.f??` admit the same functions, and give
     the same totals in 3 s. README.md's "functions times patterns" allows this time, but its
     examples give entry points by exact name, and it says 7 s for a program of this size.
   - *Seen:* the right totals, after 105 s for either input. With just 20 entry points each, it's
     22 s.
2. **A few hundred registrations with a wide pattern take gigabytes, even if none ever applies.**
   - *Input:* 300 functions hand work of any name to a pool. For each `r` below 300, add
     `callback("*", "m{r}.submit{r}", "util.pool")`. `util.pool` is in no tree.
   - *Right:* about the memory that it takes without them. With the pattern `*.job`, it's still
     111 MB. README.md's costs for callbacks are for their calls, and there are none here.
   - *Seen:* the right totals, in 10 s and 9 GB. 100 registrations take 2.8 GB, even if they're one
     registration repeated. 1,000 with the pattern `*.lambda*`, and 20,000 more functions that match
     it, take 5 GB. At this rate, 1,000 with `*` would need 30 GB, which wasn't run.

### For the owner to decide

Each follows from README.md or NOTES.md, and each was seen. Unless it says otherwise, the design has
`ui`, `orders` and `db`, with a rule such as `ui.*` for each, and `helper("util.*")`. It allows
`ui -> orders` and `orders -> db`.

1. **A real name that's pasted in as a pattern can silently hide a violation.** With Go's
   `db.(*Conn).Query` as an entry point, `orders.place → db.(*rawConn).Query` is permitted. Ruby's
   `db.valid?` admits `db.valid!`. With PHP's `App\Db\*` in `db`, and then `App*` in `ui`,
   `App\Ui\show → App\Db\query` is internal. Should the package offer a way to give an exact name?
2. **A misspelled `called_by` gives a clean report.** With
   `callback("db.query", "ui.start", "util.emit")`, `orders.place → util.emit → db.query` is
   forbidden. With `util.emitt`, it's permitted, and nothing says that a registration never applied.
3. **A registration excuses its dispatcher's own calls too.** With
   `callback("db.query", "orders.start", "ui.run")`, every `ui.run → db.query` is permitted, even one
   that's written directly in `ui.run`. This is NOTES.md's "holds for the whole recording".
4. **A slip in a rule lets tightening empty the baseline, even with `keep_not_seen: true`.** Take
   the baseline of `ui.export → db.query`, and misspell `db.*` as `bd.*`. Nothing is new, the entry
   is `now unassigned`, and tightening drops it. Should such entries be kept too?
5. **An empty recording has nothing new.** If the tracer fails and gives no trees, the report has 0
   new calls, which is all that README.md's `has_nothing_new` asks, and lists every `allow` as unseen.
6. **A count of 0 is a panic, and not a failure that can be caught.** A sampling profiler can give
   one. `call("db.query", times: n)` with `n` at 0 stops the caller's program. README.md does say
   that `times` is at least 1.
