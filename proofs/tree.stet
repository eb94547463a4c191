// Why skipping each closed branch finds just the visible rows.

part of tree

proof fn next_visible_row<Node: Key>(rows: [Row<Node>], opened: Set<Node>, at: Size, end: Size) {
  require is_tree(rows), is_visible(rows, opened, at)
  require if is_open(rows[at], opened) { end == at + 1 } else { is_subtree(rows, at, end) }

  claim is_visible_gap(rows, opened, Gap { start: at + 1, end })
}

proof fn hidden_rows_add_nothing<Node: Key>(
  rows: [Row<Node>],
  opened: Set<Node>,
  start: Int,
  end: Int,
) {
  require 0 <= start <= end, every at in start..end { not is_visible(rows, opened, at) }

  claim drawn_above(rows, opened, end) == drawn_above(rows, opened, start)

  if start < end { hidden_rows_add_nothing(rows, opened, start, end - 1) }
}

pub proof fn numbers_rise<Node: Key>(rows: [Row<Node>], opened: Set<Node>, at: Int, below: Int) {
  require 0 <= at <= below

  claim drawn_above(rows, opened, at) <= drawn_above(rows, opened, below)
  claim if at < below and is_visible(rows, opened, at) {
    drawn_above(rows, opened, at) < drawn_above(rows, opened, below)
  }

  if at < below { numbers_rise(rows, opened, at, below - 1) }
}

// Each visible row has a number of its own.
pub proof fn visible_rows_are_numbered<Node: Key>(rows: [Row<Node>], opened: Set<Node>) {
  claim every at in 0..rows.size {
    every below in at + 1..=rows.size {
      if is_visible(rows, opened, at) {
        drawn_above(rows, opened, at) < drawn_above(rows, opened, below)
      }
    }
  }
}

pub proof fn has_every_gap<Node: Key>(rows: [Row<Node>], opened: Set<Node>, gaps: [Gap], gap: Gap) {
  require are_visible_gaps(rows, opened, gaps), is_visible_gap(rows, opened, gap)

  spec number = drawn_above(rows, opened, gap.start)
  claim number == drawn_above(rows, opened, gap.end) and number < gaps.size and gaps[number] == gap
}

pub proof fn has_gap_above<Node: Key>(rows: [Row<Node>], opened: Set<Node>, gaps: [Gap], at: Int) {
  require are_visible_gaps(rows, opened, gaps), is_visible(rows, opened, at)

  spec number = drawn_above(rows, opened, at)
  claim number < gaps.size - 1 and gaps[number].end == at
}

pub proof fn row_is_between_gaps<Node: Key>(
  rows: [Row<Node>],
  opened: Set<Node>,
  gaps: [Gap],
  number: Int,
) {
  require are_visible_gaps(rows, opened, gaps), 0 <= number < gaps.size - 1

  spec at = gaps[number].end
  claim is_visible(rows, opened, at) and gaps[number + 1].start == at + 1
}

pub proof fn closed_branch_hides_rows<Node: Key>(rows: [Row<Node>], opened: Set<Node>, gap: Gap) {
  require is_tree(rows), is_visible_gap(rows, opened, gap), gap.start > 0

  spec above = gap.start - 1
  spec has_child = gap.start < rows.size and rows[gap.start].depth > rows[above].depth
  claim (gap.start < gap.end) == (has_child and not is_open(rows[above], opened))
}

pub proof fn is_no_deeper_than_its_index<Node>(rows: [Row<Node>], at: Int) {
  require is_tree(rows)

  claim if 0 <= at < rows.size { rows[at].depth <= at }

  if at > 0 { is_no_deeper_than_its_index(rows, at - 1) }
}
