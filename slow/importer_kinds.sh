#!/bin/sh
# A program that has a true claim is released, whichever calls it makes, whatever its nodes are and
# whatever its `accepts` does. Run this from the package's folder after changing a claim, a proof or
# the code under one. It can take a quarter of an hour.
. test/support/importer.sh

calls='visible_rows()
set_expanded(one, true)
start_drag(two, 0, DragOptions { indent_width: 10 })
start_selection_drag([one], two, 0, DragOptions { indent_width: 10 })
drag_to(Pointer(10, 20, 20), 0s, RULE)
tick(1s, RULE)
next_tick()
line()
line_moves()
drop(RULE)
drop_selection(RULE)
cancel_drag()
run(:indent, two, RULE)
preview(:indent, two, RULE)
run_selection(:indent, [two], RULE)
preview_selection(:indent, [two], RULE)
move_selection([two], some(one), RULE)
preview_move_selection([two], some(one), RULE)'

# The arguments are the type of the nodes, two nodes, the rule and the calls. Each call is made by a
# function that claims to keep the number of rows. Any sixth argument is more of the program.
expect_released() {
  echo "Nodes of type $1, under $4, for: $5"
  {
    cat <<END
import scope/outline { DragOptions, Outline, Pointer, Row }

${6-}

fn main() {
  one: $1 = $2
  two: $1 = $3
  var view = Outline<$1>.from_children([one, two], _ => [], _ => false), cache = Map<$1, Bool>()
END
    echo "$5" | awk '{ print "  call_" NR "(edit view, one, two, [true], edit cache)" }'
    printf '  Console.print("{view.rows.size}")\n}\n'
    echo "$5" | awk -v node="$1" -v rule="$4" '{
      sub(/RULE/, rule)
      print "\nfn call_" NR "(edit view: Outline<" node ">, one: " node ", two: " node ","
      print "  flags: [Bool], edit cache: Map<" node ", Bool>) {"
      print "  claim view.rows.size == old view.rows.size\n"
      print "  _ = view." $0 "\n}"
    }'
  } > src/main.stet
  expect_release_prints 2
}

refuses_one='(parent, _) => parent != some(one)'

# What a release has to prove depends on which calls the program makes, so each is tried alone.
echo "$calls" | while read -r call; do
  expect_released Int 1 2 "$refuses_one" "$call" < /dev/null
done

expect_released Text '"a"' '"b"' "$refuses_one" "$calls"
expect_released Id 'Id { kind: "a", n: 1 }' 'Id { kind: "a", n: 2 }' "$refuses_one" "$calls" \
  'data Id { kind: Text, n: Int }'
expect_released 'List<Text>' '["a"]' '["a", "b"]' '(_, _) => false' "$calls"
expect_released 'Int?' none 'some(2)' '(_, _) => true' "$calls"

# These rules could panic, loop, keep state and use a port.
expect_released Int 1 2 '(parent, _) => flags[if parent is none { 0 } else { two - 2 }]' "$calls"
expect_released Int 1 2 '(_, child) => reaches_one(child)' "$calls" '
fn reaches_one(start: Int) -> Bool {
  var n = start
  while n > 1 {
    n = if n % 2 == 0 { n / 2 } else { 3 * n + 1 }
  }

  true
}'
expect_released Int 1 2 '(_, child) => cache.get_or_insert(child, child != one)' "$calls"
expect_released Int 1 2 '(_, _) => Env.args().is_empty()' "$calls"

# Only the calls that work out an indent can overflow.
expect_released Int 1 2 "$refuses_one" "$calls" 'must terminate'
expect_released Int 1 2 "$refuses_one" "$(echo "$calls" | grep -Ev '^(drag_to|tick|line)\(')" \
  'must not panic'

# This is what README.md says to write in place of the programs that are still refused.
cat > src/main.stet <<'END'
must only panic explicitly

import scope/outline { DragOptions, Move, Outline, Pointer, Row }

fn aim(edit view: Outline<Text>) {
  view.start_drag("b", 0, DragOptions { indent_width: 10 })
  view.drag_to(Pointer(10, 20, 20), 0s, (_, _) => true)
}

fn let_go(edit view: Outline<Text>) -> Move<Text>? {
  claim if result is not none { result == (old view).line()?.move }

  view.drop((_, _) => true)
}

fn main() {
  var view = Outline<Text>.new([Row { node: "a" }, Row { node: "b" }])
  aim(edit view)
  Console.print("{let_go(edit view) is not none}")
}
END
expect_release_prints true
