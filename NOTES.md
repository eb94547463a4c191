# Notes

## Open questions about the spec
None.

## Rules that must always hold
1. A node is never dropped inside its own subtree.
2. A move never loses or repeats a node. The node takes its whole subtree along, and nothing else
   changes parent or order.
3. A node never goes to a parent that refuses it.
4. The line is in a gap that's nearest the pointer, at the permitted depth nearest the pointer.
5. The drop lands exactly where the line showed, and the move that's reported says the same.
6. Branches opened by hovering close again unless they received the drop, and a canceled drag
   changes nothing.
7. A keyboard command only makes a move that a drag could make, and `preview` gives that same move.
8. A call that fails changes nothing, so a drag that's in progress goes on.
9. A program that imports the package can be released without proving the package's claims, whatever
   its `accepts` does. So a function with a `proved require` is `internal` or private, never `pub`.
10. Whatever the height of the rows, a drag can reach every place that the outline on the screen
    offers without the pointer going above its first row or below its last.

## Other rules
- The depth follows how far the pointer has moved sideways since the drag began, so a row can be
  picked up anywhere along its text.
- When two permitted depths are equally near, the shallower is chosen.
- If no depth in the nearest gap is permitted, there's no line. It doesn't jump to another gap.
- The pointer is at the center of its pixel. If that's exactly halfway between two gaps, it means
  the upper on a row that's drawn above the dragged rows, and otherwise the lower. That goes by the
  screen at that event, with the branches that hovering has opened.
- A pointer above or below the outline means the first or the last gap.
- The dragged rows stay where they were until the drop. The gaps above, among and beneath them all
  count as the node's own gap, and a line that would look as if it were inside them is drawn above
  them.
- The node's own place is offered like any other, so its present parent has to accept it too.
- A node without children can become a parent, unless the caller's function refuses that.
- A drop into a branch that's still closed makes the node its first child and opens the branch,
  because only then does it appear exactly at the line.
- If the line's parent refuses the node at the drop, nothing moves. No other depth is tried.
- A branch that hovering opened stays open until the drag ends. The dragged rows never open.
- Any closed branch opens on hovering, even one that refuses the node, since a branch inside it may
  not.
- Every branch around the landing place counts as receiving the drop. So every move opens them all,
  since closing one would hide the node.
- `:down` does nothing when there's no row beneath the node's subtree, although `:up` takes a first
  child out of its branch.
- Indenting under a closed sibling by keyboard makes the node its last child, as a drag would after
  hovering over it.
- Outdenting leaves the node's later siblings with their parent, and does nothing if no ancestor's
  parent accepts the node.
- Opening or closing a branch, a keyboard command or a new drag cancels the drag in progress, even
  if the branch was in that state already or the command has nowhere to go.
- A node that's only on the screen because of hovering counts as hidden for a command or a new drag,
  since either would close its branch again.
- One node is dragged at a time.
