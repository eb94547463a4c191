#!/bin/sh
# README.md's way to open or close many branches is right, and is quick.
. test/support/importer.sh

readme_example 'Opening or closing many branches' > src/main.stet
cat >> src/main.stet <<'END'

fn main() {
  var view = Outline.new(List.filled_by(100_000, at => Row<Text> { node: "{at}", depth: at % 2 }))
  for is_expanded in [true, false] {
    start = Clock.monotonic()
    view = with_expanded(view, is_expanded, _ => true)
    shown = view.visible_rows().size
    taken = Clock.monotonic() - start
    Log.line("with_expanded took {taken}")
    Console.print("{shown} {taken < 1s}")
  }
}

test "all the branches can be opened, and then just some closed" {
  var view = Outline<Text>.new([
    Row { node: "Home" },
    Row { node: "Garden", depth: 1 },
    Row { node: "Beans", depth: 2 },
    Row { node: "Trip" },
  ])

  view = with_expanded(view, true, _ => true)
  expect view.visible_rows().map(row => row.node) == ["Home", "Garden", "Beans", "Trip"]

  selected = Set<Text>.of(["Garden", "Trip"])
  view = with_expanded(view, false, node => selected.has(node))
  expect view.visible_rows().map(row => row.node) == ["Home", "Garden", "Trip"]
}

test "opening all reaches a branch that's inside a closed one" {
  view = Outline<Text>.new([
    Row { node: "a" },
    Row { node: "b", depth: 1 },
    Row { node: "c", depth: 2 },
    Row { node: "d" },
  ])

  expect with_expanded(view, true, _ => true).visible_rows().map(row => row.node)
    == ["a", "b", "c", "d"]
}

// Each row says if it's expanded and chosen.
test "the rows are as if each branch had been set in turn" (
  shape: List<(Bool, Bool)>,
  is_expanded: Bool,
) {
  view = Outline.new(List.filled_by(shape.size, at => Row<Text> {
    node: "{at}",
    depth: at % 3,
    is_expanded: shape[at].0,
  }))

  var one_by_one = copy view, chosen = Set<Text>()
  for at, (_, is_chosen) in shape {
    if is_chosen {
      chosen.add("{at}")
      one_by_one.set_expanded("{at}", is_expanded)
    }
  }

  expect with_expanded(view, is_expanded, node => chosen.has(node)).rows == one_by_one.rows
}
END
expect_release_prints '100000 true' '50000 true'
