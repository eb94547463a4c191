# Releases programs that have a claim on a function which edits the outline, for nodes of the type
# $node that are written $one and $two. Each call gets a program to itself, since what a release
# has to prove depends on which calls the program makes.
. test/support/importer.sh

# The arguments are the function's only call, and the depth that it leaves the second row at.
expect_released() {
  cat > src/main.stet <<END
import scope/outline { Outline, Row }

fn change(edit view: Outline<$node>) {
  claim view.rows.size == old view.rows.size

  _ = view.$1
}

fn main() {
  var view = Outline<$node>.new([Row { node: $one }, Row { node: $two }])
  change(edit view)
  Console.print("{view.rows[1].depth}")
}
END
  expect_release_prints "$2"
}

expect_released "drop((_, _) => true)" 0
expect_released "move_selection([$two], $one, (_, _) => true)" 1
expect_released "run(:indent, $two, (parent, _) => parent != $one)" 0
