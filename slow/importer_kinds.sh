#!/bin/sh
# A program that has a true claim is released, whichever calls it makes, whatever its nodes are and
# whatever its `accepts` does. Run this from the package's folder after changing a claim, a proof or
# the code under one. It takes about a quarter of an hour.
. test/support/importer.sh

calls='visible_rows()
set_expanded(one, true)
start_drag(two, 0, DragOptions { indent_width: 10 })
start_selection_drag([one], two, 0, DragOptions { indent_width: 10 })
drag_to(Pointer(10, 20, 20), 0s, RULE)
tick(1s, RULE)
next_tick()
line()
line_moves()
drop(RULE)
drop_selection(RULE)
cancel_drag()
run(:indent, two, RULE)
preview(:indent, two, RULE)
run_selection(:indent, [two], RULE)
preview_selection(:indent, [two], RULE)
move_selection([two], some(one), RULE)
preview_move_selection([two], some(one), RULE)'

# The arguments are the type of the nodes, two nodes, the rule and the calls. Each call is made by a
# function that claims to keep the number of rows.
expect_released() {
  echo "Nodes of type $1, under $4, for: $5"
  {
    cat <<END
import scope/outline { DragOptions, Outline, Pointer, Row }

data Id { kind: Text, number: Int }

fn reaches_one(start: Int) -> Bool {
  var n = start
  while n > 1 {
    n = if n % 2 == 0 { n / 2 } else { 3 * n + 1 }
  }

  true
}

fn main() {
  one: $1 = $2
  two: $1 = $3
  var view = Outline<$1>.from_children([one, two], _ => [], _ => false), cache = Map<$1, Bool>()
END
    echo "$5" | awk '{ print "  call_" NR "(edit view, one, two, [true], edit cache)" }'
    printf '  Console.print("{view.rows.size}")\n}\n'
    echo "$5" | awk -v node="$1" -v rule="$4" '{
      sub(/RULE/, rule)
      print "\nfn call_" NR "(edit view: Outline<" node ">, one: " node ", two: " node ","
      print "  flags: [Bool], edit cache: Map<" node ", Bool>) {"
      print "  claim view.rows.size == old view.rows.size\n"
      print "  _ = view." $0 "\n}"
    }'
  } > src/main.stet
  expect_release_prints 2
}

refuses_one='(parent, _) => parent != some(one)'

# What a release has to prove depends on which calls the program makes, so each is tried alone.
echo "$calls" | while read -r call; do
  expect_released Int 1 2 "$refuses_one" "$call" < /dev/null
done

expect_released Text '"a"' '"b"' "$refuses_one" "$calls"
expect_released Id 'Id { kind: "a", number: 1 }' 'Id { kind: "a", number: 2 }' "$refuses_one" "$calls"
expect_released 'List<Text>' '["a"]' '["a", "b"]' '(_, _) => false' "$calls"
expect_released 'Int?' none 'some(2)' '(_, _) => true' "$calls"

# These rules could panic, loop, keep state and use a port.
expect_released Int 1 2 '(parent, _) => flags[if parent is none { 0 } else { two - 2 }]' "$calls"
expect_released Int 1 2 '(_, child) => reaches_one(child)' "$calls"
expect_released Int 1 2 '(_, child) => cache.get_or_insert(child, child != one)' "$calls"
expect_released Int 1 2 '(_, _) => Env.args().is_empty()' "$calls"
