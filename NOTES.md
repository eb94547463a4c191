# Notes

## Open questions about the spec
- **Does a branch "receive the drop" when the node lands deeper inside it?** We say yes. Every
  branch around the landing place stays open, since closing one would hide the node that was
  just dropped.
- **Where does a node go when it's dropped into a branch that's still closed?** We make it the
  first child and open the branch, because only then does it appear exactly at the line.
- **Is "nearest the pointer" measured from the pointer's tip, or by how far it has moved?** By how
  far it has moved sideways since the drag began, so a row can be picked up anywhere along its text.

## Rules that must always hold
1. A node is never dropped inside its own subtree.
2. A move never loses or repeats a node. The node takes its whole subtree along, and nothing else
   changes parent or order.
3. A node never goes to a parent that refuses it.
4. The depth chosen is the permitted one nearest the pointer.
5. The drop lands exactly where the line showed, and the move that's reported says the same.
6. Branches opened by hovering close again unless they received the drop, and a canceled drag
   changes nothing.
7. A keyboard command only makes a move that a drag could make.
