# Notes

## Open questions about the spec
None.

## Rules that must always hold
1. A node never lands inside its own subtree, or inside one that's moving with it.
2. A node never goes to a parent that refuses it.
3. A move never loses or repeats a node. Each node that's moved takes its whole subtree along, and
   nothing else changes parent or order.
4. A selection moves whole or not at all, and its roots land together, in reading order.
5. A selection of one node gets the same lines and moves as that node does by itself.
6. The line is in a gap that's nearest the pointer, at the permitted depth nearest the pointer.
7. Whatever the height of the rows, a drag can reach every place that the outline on the screen
   offers without the pointer going above its first row or below its last.
8. Whatever moves lands exactly where the line showed, or at the place that was named. No other
   place is tried.
9. A keyboard command only makes a move that a drag could make.
10. A preview gives exactly the moves that its call would make, and changes nothing.
11. Making the moves that a call reports in the caller's own data, one after another, gives exactly
    the tree that the package then has.
12. Branches opened by hovering close again unless they received the drop, and a canceled drag
    changes nothing.
13. A call that fails changes nothing, so a drag that's in progress goes on.
14. A program whose own claims are true is never refused a release over one of the package's,
    whatever its nodes are and whatever its `accepts` does, apart from the three kinds that
    README.md lists. One with no claims and no `must` line proves none of the package's.

## Other rules
- The depth follows how far the pointer has moved sideways since the drag began, so a row can be
  picked up anywhere along its text.
- When two permitted depths are equally near, the shallower is chosen.
- The pointer is at the center of its pixel. Whether it's above the held row goes by the screen at
  that event, with the branches that hovering has opened.
- A pointer above or below the outline means the first or the last gap.
- The dragged rows stay where they were until the drop. A line that's among an unbroken run of them,
  or just beneath it and deeper than its last root, is drawn above the run.
- The node's own place is offered like any other, so its present parent has to accept it too.
- A node without children can become a parent, unless the caller's function refuses that.
- A drop into a branch that's still closed makes the node its first child, because only then does it
  appear exactly at the line.
- A branch that hovering opened stays open until the drag ends.
- A closed branch opens on hovering even if it refuses the node, since a branch inside it may not.
- A node that's only on the screen because of hovering counts as hidden for a command, a move to a
  named place or a new drag, since each would close its branch again.
- A new drag cancels the one in progress. So does `set_expanded`, even if the branch was in that
  state already.
- Indenting under a closed sibling by keyboard makes the node its last child, as a drag would after
  hovering over it.
- Outdenting leaves the node's later siblings with their parent, and does nothing if no ancestor's
  parent accepts the node.
- A node that's repeated in a selection counts once.
- A move to an unknown parent fails even if the selection is empty.
