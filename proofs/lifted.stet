// Why putting a branch down makes the move that's reported.

part of lifted

// A node that was visible leaves a gap on the screen.
pub proof fn Lifted.leaves_a_gap(self, opened: Set<Node>, gaps: [Gap]) {
  require @was_visible(), tree.are_visible_gaps(@rest, opened, gaps)

  claim any gap in gaps { gap.end == @home.at }

  gap = gaps[tree.drawn_above(@rest, opened, @home.at)]
  tree.numbers_rise(@rest, opened, min(gap.end, @home.at), max(gap.end, @home.at))
}
