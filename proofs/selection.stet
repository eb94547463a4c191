// How the rows that stay behind line up with those of the whole outline.

part of selection

pub proof fn counts_rise<Node>(roots: [Root<Node>], at: Int, below: Int) {
  require 0 <= at <= below

  spec between = staying_above(roots, below) - staying_above(roots, at)
  claim 0 <= between <= below - at
  claim if at < below {
    if covers(roots, at) { between < below - at } else { between > 0 }
  }

  if at < below { counts_rise(roots, at, below - 1) }
}

pub proof fn lifted_rows_add_nothing<Node>(roots: [Root<Node>], start: Int, end: Int) {
  require 0 <= start <= end

  claim (staying_above(roots, end) == staying_above(roots, start))
    == every at in start..end { covers(roots, at) }

  if start < end { lifted_rows_add_nothing(roots, start, end - 1) }
}

// Counts up to an index that has this many roots above it.
pub proof fn counts_between_roots<Node>(roots: [Root<Node>], number: Int, at: Int) {
  require are_in_order(roots), 0 <= number <= roots.size, 0 <= at
  require number == 0 or roots[number - 1].start <= at
  require number == roots.size or at <= roots[number].start

  claim staying_above(roots, at)
    == if number == 0 {
      at
    } else {
      staying_above(roots, roots[number - 1].start) + max(at - roots[number - 1].end, 0)
    }
}

proof fn copies_a_run<Node: Equal>(
  rest: [Row<Node>],
  rows: [Row<Node>],
  roots: [Root<Node>],
  number: Int,
  start: Int,
  end: Int,
) {
  require are_in_order(roots), 0 <= number <= roots.size, 0 <= start <= end <= rows.size
  require start == if number == 0 { 0 } else { roots[number - 1].end }
  require number == roots.size or end == roots[number].start
  require are_staying_rows(rest, rows[..start], roots)

  claim are_staying_rows(rest + rows[start..end], rows[..end], roots)

  prove every at in start..=end { staying_above(roots, at) == rest.size + at - start }
}

// Of the first `size` rows, this is the index of the one that's numbered `i` among those that stay.
pub spec fn staying_index<Node>(roots: [Root<Node>], size: Int, i: Int) -> Int {
  claim if 0 <= i < staying_above(roots, size) {
    0 <= result < size and not covers(roots, result) and staying_above(roots, result) == i
  }

  if size <= 0 or staying_above(roots, size - 1) <= i { return size - 1 }
  staying_index(roots, size - 1, i)
}

// The same among the rows that are lifted.
pub spec fn lifted_index<Node>(roots: [Root<Node>], size: Int, i: Int) -> Int {
  claim if 0 <= i < size - staying_above(roots, size) {
    0 <= result < size and covers(roots, result) and result - staying_above(roots, result) == i
  }

  if size <= 0 or size - 1 - staying_above(roots, size - 1) <= i { return size - 1 }
  lifted_index(roots, size - 1, i)
}

// The row at this index is a descendant of one of the roots.
pub spec fn is_inside<Node>(roots: [Root<Node>], at: Int) -> Bool {
  any root in roots { root.start < at < root.end }
}

// The row after a run of subtrees is no deeper than any row in it.
proof fn run_ends_no_deeper<Node: Equal>(
  rows: [Row<Node>],
  roots: [Root<Node>],
  at: Int,
  end: Int,
) {
  require are_roots_in(rows, roots), 0 <= at <= end < rows.size, not is_inside(roots, end)
  require every i in at..end { covers(roots, i) }
  decreases end - at

  claim rows[end].depth <= rows[at].depth

  if at < end and roots.first_where(root => root.start <= at < root.end) is some(root) {
    run_ends_no_deeper(rows, roots, root.end, end)
  }
}

pub proof fn next_is_no_deeper<Node: Equal>(
  rest: [Row<Node>],
  rows: [Row<Node>],
  roots: [Root<Node>],
  at: Int,
) {
  require are_roots_in(rows, roots), are_staying_rows(rest, rows, roots), 0 <= at < rows.size

  spec i = staying_above(roots, at)
  claim i <= rest.size and (i == rest.size or rest[i].depth <= rows[at].depth)

  if i < rest.size {
    next = staying_index(roots, rows.size, i)
    lifted_rows_add_nothing(roots, at, next)
    run_ends_no_deeper(rows, roots, at, next)
  }
}

// A root, or a row that stays, has a parent among the rows that stay.
pub proof fn keeps_a_parent<Node: Equal>(
  rest: [Row<Node>],
  rows: [Row<Node>],
  roots: [Root<Node>],
  at: Int,
) {
  require tree.is_tree(rows), are_roots_in(rows, roots), are_staying_rows(rest, rows, roots)
  require 0 <= at < rows.size, not is_inside(roots, at)
  decreases at

  claim rows[at].depth <= tree.deepest_at(rest, staying_above(roots, at))

  if roots.first_where(root => root.start <= at - 1 < root.end) is some(root) {
    keeps_a_parent(rest, rows, roots, root.start)
  }
}

pub proof fn rest_is_a_tree<Node: Equal>(
  rest: [Row<Node>],
  rows: [Row<Node>],
  roots: [Root<Node>],
) {
  require tree.is_tree(rows), are_roots_in(rows, roots), are_staying_rows(rest, rows, roots)

  claim tree.is_tree(rest)

  prove every i in 0..rest.size { rest[i].depth <= tree.deepest_at(rest, i) } by {
    keeps_a_parent(rest, rows, roots, staying_index(roots, rows.size, i))
  }
}

// A root, or a row that stays, has the same ancestors among the rows that stay.
pub proof fn encloses_alike<Node: Equal>(
  rest: [Row<Node>],
  rows: [Row<Node>],
  roots: [Root<Node>],
  outer: Int,
  at: Int,
) {
  require are_roots_in(rows, roots), are_staying_rows(rest, rows, roots)
  require 0 <= outer < rows.size, 0 <= at < rows.size, not is_inside(roots, at)

  spec top = staying_above(roots, outer)
  spec i = staying_above(roots, at)
  spec depth = rows[at].depth
  claim tree.encloses(rows, outer, at, depth)
    == (not covers(roots, outer) and tree.encloses(rest, top, i, depth))

  if tree.encloses(rows, outer, at, depth) {
    prove every between in top + 1..i { rest[between].depth > rest[top].depth } by {
      index = staying_index(roots, rows.size, between)
      counts_rise(roots, min(index, outer), max(index, outer))
    }
  } else if not covers(roots, outer) and tree.encloses(rest, top, i, depth) {
    prove every between in outer + 1..at { rows[between].depth > rows[outer].depth } by {
      counts_rise(roots, outer, between)
      counts_rise(roots, between, at)
      next_is_no_deeper(rest, rows, roots, between)
      if staying_above(roots, between) == i {
        lifted_rows_add_nothing(roots, between, at)
        run_ends_no_deeper(rows, roots, between, at)
      }
    }
  }
}

// A root, or a row that stays, is visible just if the branches around it that stay are all open.
pub proof fn shows_alike<Node: Key>(
  rest: [Row<Node>],
  rows: [Row<Node>],
  roots: [Root<Node>],
  opened: Set<Node>,
  at: Int,
) {
  require are_roots_in(rows, roots), are_staying_rows(rest, rows, roots)
  require 0 <= at < rows.size, not is_inside(roots, at)

  spec i = staying_above(roots, at)
  spec is_shown = every outer in 0..i {
    if tree.encloses(rest, outer, i, rows[at].depth) {
      rest[outer].is_expanded or opened.has(rest[outer].node)
    }
  }

  claim tree.is_visible(rows, opened, at) == is_shown
  claim covers(roots, at) or tree.is_visible(rows, opened, at) == tree.is_visible(rest, opened, i)

  if tree.is_visible(rows, opened, at) {
    prove every outer in 0..i {
      if tree.encloses(rest, outer, i, rows[at].depth) {
        rest[outer].is_expanded or opened.has(rest[outer].node)
      }
    } by {
      encloses_alike(rest, rows, roots, staying_index(roots, rows.size, outer), at)
    }
  } else if is_shown {
    prove every outer in 0..at {
      if tree.encloses(rows, outer, at, rows[at].depth) {
        rows[outer].is_expanded or opened.has(rows[outer].node)
      }
    } by {
      encloses_alike(rest, rows, roots, outer, at)
    }
  }
}

// The roots that are found are just the selected nodes that aren't inside another.
pub proof fn finds_every_root<Node: Equal>(rows: [Row<Node>], roots: [Root<Node>], nodes: [Node]) {
  require are_roots_of(roots, nodes, rows)

  claim every root in roots { moves.is_root(rows, root.start, nodes) }
  claim every at in 0..rows.size {
    if moves.is_root(rows, at, nodes) {
      any root in roots { root.start == at }
    }
  }
}

// The rows that the roots cover are just those that the selection carries.
pub proof fn covers_what_is_carried<Node: Equal>(
  rows: [Row<Node>],
  roots: [Root<Node>],
  nodes: [Node],
  at: Int,
) {
  require are_roots_of(roots, nodes, rows), 0 <= at < rows.size

  claim covers(roots, at) == moves.is_carried(rows, at, nodes)
}

// Selecting just the roots gives the same roots.
pub proof fn roots_select_themselves<Node: Equal + Copy>(rows: [Row<Node>], roots: [Root<Node>]) {
  require are_roots_in(rows, roots), tree.has_no_repeats(rows)

  claim are_roots_of(roots, nodes_of(roots), rows)
}
