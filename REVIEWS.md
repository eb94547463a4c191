# Reviews

## 2027-01-07, at d33f1a4
**No bug found.** Everything was tried from a separate program that imports the package.

### What was tried
- About 38,000 random sessions of 40 steps each, on outlines of up to 68 rows, against a new model
  that keeps lists of children and finds the places by trying each one. They mixed drags, hovering,
  rows 1 to 7 pixels high, commands, named places, refusals and hidden or nested selections. Every
  line, preview, failure and open branch matched.
- Each of their 541,000 moves was made in the caller's own data, which is only tested for several
  roots. That always gave the package's tree.
- Nodes that are extreme Ints, Text (empty, or with NULs), `Int?` with none, lists, bytes, tuples
  and records.
- An empty outline, a cycle, a shared child, a position near the largest, and extreme pointers,
  times and delays. README's two examples print what they say.
- A million rows that are flat, in one chain or in other deep shapes, with one row or half of them
  selected. Times were about as README says for Int nodes, and three or four times that for long
  Text.

### For the owner to decide
These are all documented, so they aren't counted as bugs.
1. **A command can take half a minute on a very large selection.** Put n folders above n selected
   files, let each folder refuse a different one (as if it had that name already), and let the top
   level refuse them all. `:up` rightly moves nothing, but takes 0.3 s for n = 10,000, 3 s for
   30,000 and 32 s for 100,000. It's the slow case that README names.
2. **A move into the selection itself does nothing, and doesn't say why.** From `p .c q`, moving `p`
   and `q` to `c` gives an empty list, as a refusal does, and as roots that are there already do. A
   program that takes a drop on a breadcrumb can't tell from that which it was. This is the open
   question in NOTES.md.
3. **A number that's out of range is a panic, and not a failure.** `position: -1`, as from "one
   before the first", stops the calling program, though a position past the end is allowed. So does
   a `row_height` of 0, as from a row that hasn't been laid out yet.

## 2027-01-07, at 68b5d79
**One bug found.** This review looked where the first didn't, mostly at the programs that import the
package. It found no wrong line or move.

### Bug: a program that has a claim of its own can't be released
**Input.** Make a program with `stet new DIR tool empty`, and `stet add` the package as README says.
Put README's first example in src/main.stet, add this line at the end, and run `stet release`.

    claim every n in 0..9 { n * n >= n }

**The right answer** is a release. The claim is true, and has nothing to do with the outline. The
example is released without it, and so is a program that has the claim and doesn't call the package.
Rule 9 in NOTES.md says that an importer can be released without proving the package's claims, and
README says "Your own release doesn't have to prove them again."

**What happened.** The release tried to prove some 40 of the package's claims, and failed in code
that the importer didn't write. It does so with `--fresh` too, and after `stet prove deps` has
passed. `stet build` works.

    deps/scope.outline/lifted.stet:329: not proved: its proof doesn't get past `Outline.line`, and Stet can't say why.
    release: FAILED: the claim at deps/scope.outline/lifted.stet:329 isn't proved.

Stet adds that this may be a gap of its own. These releases fail in the same way:
- The same example, with `claim result >= a` on a helper that returns `max(a, b)` in place of that
  line.
- A function with `claim view.rows.size == old view.rows.size` whose only call is `drop` or
  `move_selection`, with a rule that accepts everything.
- That function calling `run` with the rule `(parent, _) => parent != 1`, which fails at
  lifted.stet:201. `drop` and `run` were tried with both Int and Text nodes.

Not every claim does it. That `run` is released if its rule accepts everything. So is README's
second example with the line above, but only by proving 42 of the package's claims again.
test/importer.sh's program has no claims, so it sees none of this.

### What else was tried
- 4,000 random sessions of 12 steps, with rows of unequal height, time that goes backward, and a
  copy of the Outline that's dropped in the middle of each drag. Every list of moves was made in the
  caller's data, matched by `move_selection` to the same place, and undone by naming each `from`.
- Those sessions gave the same answers for 15 types of node, including u8, u64, i128, Char, a
  Decimal, an array, a variant, a Frozen, a Box and `Int??`. They did in a web page too, in Stet's
  simulated browser.
- Saving rows and moves as JSON and as bytes, in the middle of a hover too, and loading rows that
  are cut short, repeated or have a bad depth.
- Eight tasks that run commands on one shared Outline.
- Half a million ids that differ only in their high bits, or in the middle of a long path, and a
  drag that opens 2,000 branches among 100,000 rows. None was slow.

### For the owner to decide
Neither breaks a rule. The first review's three points are still open too.
1. **Making a large selection's moves takes far longer than getting them.** In the ticket's case 6,
   with 200,000 Text rows, `move_selection` takes 26 ms. README's loop then takes 23 s to make those
   moves in a List, and 0.9 s for 50,000 rows. README gives only the package's own time.
2. **"Expand all" by `set_expanded` is slow in a long outline.** Opening the 50,000 branches of
   100,000 Text rows takes 7.6 s. Passing changed rows to `Outline.new` takes 9 ms, but README
   doesn't suggest that.
