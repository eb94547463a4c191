# Reviews

## 2027-01-07, at d33f1a4
**No bug found.** Everything was tried from a separate program that imports the package.

### What was tried
- About 38,000 random sessions of 40 steps each, on outlines of up to 68 rows, against a new model
  that keeps lists of children and finds the places by trying each one. They mixed drags, hovering,
  rows 1 to 7 pixels high, commands, named places, refusals and hidden or nested selections. Every
  line, preview, failure and open branch matched.
- Each of their 541,000 moves was made in the caller's own data, which is only tested for several
  roots. That always gave the package's tree.
- Nodes that are extreme Ints, Text (empty, or with NULs), `Int?` with none, lists, bytes, tuples
  and records.
- An empty outline, a cycle, a shared child, a position near the largest, and extreme pointers,
  times and delays. README's two examples print what they say.
- A million rows that are flat, in one chain or in other deep shapes, with one row or half of them
  selected. Times were about as README says for Int nodes, and three or four times that for long
  Text.

### For the owner to decide
These are all documented, so they aren't counted as bugs.
1. **A command can take half a minute on a very large selection.** Put n folders above n selected
   files, let each folder refuse a different one (as if it had that name already), and let the top
   level refuse them all. `:up` rightly moves nothing, but takes 0.3 s for n = 10,000, 3 s for
   30,000 and 32 s for 100,000. It's the slow case that README names.
2. **A move into the selection itself does nothing, and doesn't say why.** From `p .c q`, moving `p`
   and `q` to `c` gives an empty list, as a refusal does, and as roots that are there already do. A
   program that takes a drop on a breadcrumb can't tell from that which it was. This is the open
   question in NOTES.md.
3. **A number that's out of range is a panic, and not a failure.** `position: -1`, as from "one
   before the first", stops the calling program, though a position past the end is allowed. So does
   a `row_height` of 0, as from a row that hasn't been laid out yet.
