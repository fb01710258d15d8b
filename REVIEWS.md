# Reviews

## 2027-01-09, at b53b766

No wrong answer was found. One kind of large design takes minutes.

### What was tried

All of it went through a program that imports the package.

- About 9,500 random designs, against a model in Python that was written for this review. They had
  nesting, denials, entry points, callbacks, baselines, ties, and names with wildcards, quotes, line
  breaks and emoji. Every report's text and every baseline's text agreed. Each suggested move was
  taken, and did what it stated, even for a name with a `?`.
- 20,000 callback patterns, against all the short names that they match. Each was refused or
  accepted as README.md says.
- README.md's two examples, trees 3 million deep, 500,000 helpers in a chain, counts at and past the
  largest Int, 4,000 registrants of one callback, 30,000 rules, and 40,000 spare or unused allows.

### Bugs

1. **A few thousand permissions from one parent component take minutes and gigabytes.**
   - *Input:* an app whose modules each have a private part. Declare `app`, and `allow("app", "app")`.
     For each `i` below 3,000, declare `app/m{i}` and `app/m{i}/impl`, with
     `deny("app", "app/m{i}/impl")` and `allow("app/m{i}", "app/m{i}/impl")`. Assign `m0.*` to
     `app/m0` and `m1.*` to `app/m1`, and check the one call `m0.f → m1.f`.
   - *Right:* seconds at most. With each denial from the next module and not from `app`, the design
     is as large and the report is the same, in 0.4 s and 44 MB. README.md's account of the time can
     be read as allowing this, but its example is 45,000 permissions in 0.2 s.
   - *Seen:* the right report, after 157 s and 2.1 GB. 1,000 modules take 6 s, and 2,000 take 47 s.
     It needs no denials: 4,000 parts of `app`, each with `allow("app", "app/m{i}")` and one call to
     the next, take 93 s and 1.5 GB.

### For the owner to decide

README.md or NOTES.md names each of these, and each was seen. They use the components and rules of
the spare allows ticket: `ui.*` in `app/ui`, `orders.*` in `app/orders`, `db.*` in `data`, and
`helper("util.*")`.

1. **README.md's `has_nothing_new` passes a build whose calls weren't judged.** `ui.list → db.query`
   is a new violation, but `ui.list → lib.map → db.query`, where no rule matches `lib.map`, is 2
   unassigned calls and 0 new. So is anything called by a helper at a tree's root, such as a thread
   pool's, and the `allow` that such a call really needs is listed as unseen. Should the example fail
   on `totals.unassigned` too?
2. **Deleting the unseen links can fail a build that passed its baseline.** Allow `app -> data` and
   `app/orders -> data`, deny `app/ui -> data`, and add
   `callback("db.query", "orders.start", "util.emit")`. For `ui.list → util.emit → db.query` and its
   own baseline, nothing is new and both allows are listed. Without them, 1 call is new, under
   `orders.start`. Likewise, if the only call is a bypass from `app/orders`, both are listed, and
   deleting them leaves no link for the mended call. This is NOTES.md's second open question.
3. **A spare `allow` may be left off the list, though the ticket says to list it.** With those two
   allows and only `orders.place → db.query`, the unused `app -> data` is listed alone. This is
   NOTES.md's first open question.
4. **A rule that earlier rules hide is accepted silently.** With `assign("ui.admin.*", "data")` after
   `assign("ui.*", "app/ui")`, `ui.a → ui.admin.x` is internal, and nothing says that the second rule
   did nothing. Other likely slips in a design are refused.
5. **A line break in a name can pass for the report's own lines.** An unassigned function named
   `"x\n\nUnseen links\n  app -> data"` prints what looks like that section. The fields are right.
