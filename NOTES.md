# Notes

## Open questions about the spec
None.

## Rules that must always hold
1. A node is never dropped inside its own subtree.
2. A move never loses or repeats a node. Each node that's moved takes its whole subtree along, and
   nothing else changes parent or order.
3. A node never goes to a parent that refuses it.
4. The line is in a gap that's nearest the pointer, at the permitted depth nearest the pointer.
5. The drop lands exactly where the line showed, and the moves that are reported say the same.
6. Branches opened by hovering close again unless they received the drop, and a canceled drag
   changes nothing.
7. A keyboard command only makes a move that a drag could make, and `preview` gives that same move.
8. A call that fails changes nothing, so a drag that's in progress goes on.
9. A program whose own claims are true is never refused a release over one of the package's,
   whatever its nodes are and whatever its `accepts` does.
   - One with no claims proves none of the package's. So a function with a `proved require` is
     `internal` or private, never `pub`.
   - One with any claim, even a tested or unrelated one, or with `must terminate` or `must not
     panic`, has to prove the package's claims on types and its `proved require`s again. Its author
     only has to wait. So those never rest on a claim about `accepts`, or call `Set()`, and a claim
     on a move asks whether `line` or a preview `returns`.
   - Three kinds are still refused. If a claim names `line()`, the code has to call `line`,
     `drag_to` or `tick` somewhere. A program that calls those can't say `must not panic`, but can
     say `must only panic explicitly`. Under `must terminate`, a tree with children has to be made
     by `Outline.new`, and not by `from_children`.
10. Whatever the height of the rows, a drag can reach every place that the outline on the screen
    offers without the pointer going above its first row or below its last.
11. A selection moves whole or not at all. Its roots land together, in reading order, exactly where
    the line or preview showed, and never inside a dragged subtree or under a parent that refuses
    one of them.
12. Whichever call moves nodes, making the moves that it reports in the caller's own data, one after
    another, gives exactly the tree that the package then has.
13. A selection of one node gets the same lines and moves as that node does by itself.
14. If a move to a named place moves anything, all the roots end up at that place. No other is tried.
15. The preview of a move to a named place gives the same list as the move, and changes nothing.

## Other rules
- A selection's order doesn't matter, and a repeat counts once. A selected node that's inside
  another travels with it, even if it's hidden. The others are the roots. The held node, which the
  pointer went down on, counts as selected.
- A call on a selection fails as unknown if any of its nodes is, or the parent that it names, even
  for an empty selection. Otherwise it fails as hidden if a root or the held node is. An empty
  selection moves nothing.
- A named parent needn't be visible or have children. A named position counts from 0 among its
  children that stay behind. With none, or one that's past the end, the roots go last.
- `drop` can only report one move. So in a drag of several roots it ends the drag and moves nothing,
  and the line's `move` is none.
- In a list of moves, only roots move, each at most once, and no move leaves its node where it was.
  The list is empty just when the outline wouldn't change.
- The depth follows how far the pointer has moved sideways since the drag began, so a row can be
  picked up anywhere along its text. It starts from the root that is or contains the held node.
- When two permitted depths are equally near, the shallower is chosen.
- If no depth in the nearest gap is permitted, there's no line. It doesn't jump to another gap.
- The pointer is at the center of its pixel. If that's exactly halfway between two gaps, it means
  the upper on a row that's drawn above the held one, and otherwise the lower. That goes by the
  screen at that event, with the branches that hovering has opened.
- A pointer above or below the outline means the first or the last gap.
- The dragged rows stay where they were until the drop. The gaps above, among and beneath an
  unbroken run of them all offer the same places. A line that's among them, or just beneath them and
  deeper than the run's last root, is drawn above the run.
- The node's own place is offered like any other, so its present parent has to accept it too.
- A node without children can become a parent, unless the caller's function refuses that.
- A drop into a branch that's still closed makes the node its first child and opens the branch,
  because only then does it appear exactly at the line.
- If the line's parent refuses any root at the drop, nothing moves. No other depth is tried.
- A branch that hovering opened stays open until the drag ends. The dragged rows never open.
- Any closed branch opens on hovering, even one that refuses the node, since a branch inside it may
  not.
- Every branch around the landing place counts as receiving the drop. So every move opens them all,
  since closing one would hide the node.
- A command treats the roots as one node that stands where the first is, or the last for `:down`,
  among the rows that stay behind. If that has nowhere to go, nothing moves, even if they're apart.
- `:down` does nothing when there's no row beneath the node's subtree, although `:up` takes a first
  child out of its branch.
- Indenting under a closed sibling by keyboard makes the node its last child, as a drag would after
  hovering over it.
- Outdenting leaves the node's later siblings with their parent, and does nothing if no ancestor's
  parent accepts the node.
- Opening or closing a branch, a keyboard command, a move to a named place or a new drag cancels the
  drag in progress, even if the branch was in that state already or nothing moves.
- A node that's only on the screen because of hovering counts as hidden for a command, a move to a
  named place or a new drag, since each would close its branch again.
