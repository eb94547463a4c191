// Why skipping each closed branch finds just the visible rows.

part of tree

proof fn next_visible_row<Node: Key>(rows: [Row<Node>], opened: Set<Node>, at: Size, end: Size) {
  require is_tree(rows), is_visible(rows, opened, at)
  require if is_open(rows[at], opened) { end == at + 1 } else { is_subtree(rows, at, end) }

  claim is_visible_gap(rows, opened, Gap { start: at + 1, end })

  prove every inner in at + 1..end { encloses(rows, at, inner, rows[inner].depth) }
  prove every outer in 0..at {
    if end < rows.size and encloses(rows, outer, end, rows[end].depth) {
      encloses(rows, outer, at, rows[at].depth)
    }
  }
}

proof fn hidden_rows_add_nothing<Node: Key>(
  rows: [Row<Node>],
  opened: Set<Node>,
  start: Int,
  end: Int,
) {
  require 0 <= start <= end, every at in start..end { not is_visible(rows, opened, at) }

  claim drawn_above(rows, opened, end) == drawn_above(rows, opened, start)

  if start < end { hidden_rows_add_nothing(rows, opened, start, end - 1) }
}

internal proof fn numbers_rise<Node: Key>(
  rows: [Row<Node>],
  opened: Set<Node>,
  at: Int,
  below: Int,
) {
  require 0 <= at <= below

  claim drawn_above(rows, opened, at) <= drawn_above(rows, opened, below)
  claim if at < below and is_visible(rows, opened, at) {
    drawn_above(rows, opened, at) < drawn_above(rows, opened, below)
  }

  if at < below { numbers_rise(rows, opened, at, below - 1) }
}

// Each visible row has a number of its own.
proof fn visible_rows_are_numbered<Node: Key>(rows: [Row<Node>], opened: Set<Node>) {
  claim every at in 0..rows.size {
    every below in at + 1..=rows.size {
      if is_visible(rows, opened, at) {
        drawn_above(rows, opened, at) < drawn_above(rows, opened, below)
      }
    }
  } by {
    numbers_rise(rows, opened, at, below)
  }
}
