# outline
Turns a drag through an indented outline into a parent and a position. The gap beneath a nested row
could mean that row's first child, its next sibling or the next sibling of any ancestor, and
sideways movement settles which.

    ▾ Home
      ▾ Garden
        · Plant beans
    o─o─o─o──────────    one gap, four places
    ▸ Trip

You draw the rows and pass in the events. The package says where to draw the line and what move to
make. It uses no screen, clock or other port.

## Using it
Add it with `stet add DIR scope/outline`, where DIR is this folder.

```stet
import scope/outline { DragOptions, Outline, Pointer, Row }

// The parent is none for the top level.
fn accepts(parent: Text?, _child: Text) -> Bool { parent != "Beans" }

fn main() {
  var view = Outline<Text>.new([
    Row { node: "Home", is_expanded: true },
    Row { node: "Beans", depth: 1 },
    Row { node: "Boots" },
  ])

  // The pointer goes down on Boots at x = 100, and slides two levels to the right.
  view.start_drag("Boots", 100, DragOptions { indent_width: 24 })
  if view.drag_to(Pointer(148, 45, row_height: 20), 0s, accepts) is some(line) {
    Console.print("a line beneath {line.gap} rows, {line.indent} pixels in")  // 2 rows, 24 pixels
  }

  if view.drop(accepts) is some(move) {
    Console.print("{move.node} goes to {move.to.parent else "the top"}[{move.to.position}]")  // Home[1]
  }
}
```

A node is anything that could be a Map's key, such as your id for it. demo/main.stet is a longer
program, which hovers, uses the keyboard, drags a selection, has a "Move to…" menu and makes each
move in its own data.

| Call | What it does |
|-|-|
| `Outline.new(rows)` | Takes every row in reading order. It fails if a node is repeated or a level is skipped. |
| `Outline.from_children(roots, children_of, is_expanded)` | Reads your own tree. |
| `visible_rows()` | Returns the rows to draw. Ask again after each event, since hovering opens branches. |
| `rows` | Has every row, with its expanded state, for you to save. |
| `set_expanded(node, is_expanded)` | Opens or closes a branch. For many at once, see "Opening or closing many branches". |
| `start_drag(node, x, options)` | Picks up a visible node. |
| `drag_to(pointer, now, accepts)` | Returns the line's `gap`, `depth`, `indent` and `move`, or none if the node can't go in that gap. `line()` returns it again. |
| `next_tick()`, `tick(now, accepts)` | A pointer that's at rest sends no events, so set a timer for `next_tick()` and call `tick` then. |
| `drop(accepts)` | Moves the node to the last line, and returns the move. It returns none if nothing moved. For a selection, use `drop_selection`. |
| `cancel_drag()` | Ends the drag and changes nothing. |
| `run(command, node, accepts)` | Makes a keyboard move. `preview` returns the move without making it. |

- **A move** has a `node`, a `from` and a `to`. Each place is a `parent` and a `position`. To make
  the move in your own data, remove the node at `from` and then insert it at `to`. The Outline has
  already made it. If your data changes in any other way, make a new Outline.
- **The pointer** is `Pointer(x, y, row_height)`, with y measured from the top of the first row. If
  rows differ in height, add `row: n` for the visible row that's under the pointer, and give y and
  the height for that row. For right-to-left text, negate every x.
- **In a terminal,** give x and y in cells, and a `row_height` of 1. A cell on a row above the one
  that was picked up means the gap above that row, and a cell on any other row means the gap beneath
  it. So dragging onto the first row reaches the very top. The middle pixel of any row whose height
  is odd follows the same rule.
- **Hovering** over the middle half of a closed branch opens it after `hover_delay`, which is 600 ms
  unless you set it. In a terminal, that's anywhere on its row. `now` is the time since any fixed
  moment.

| Command | Usual key | Where the node goes |
|-|-|-|
| `:up`, `:down` | Alt+↑, Alt+↓ | Past its sibling. If there's none, into the neighboring branch or out of its own, but never deeper. |
| `:indent` | Tab | To the end of the sibling above it. |
| `:outdent` | Shift+Tab | Just after its parent. |

If a parent refuses the node, a command carries on to the next place in the same direction. `:up`
and `:down` always pass at least one row, so `:down` does nothing if there's no row beneath the
node's subtree, even where `:outdent` would move it.

A call fails if its node is unknown, or if it would move a node that's hidden. It then changes
nothing.

Each call on one node takes at most linear time, and nothing recurses. With a million rows, a
pointer move took up to 10 ms. Starting a drag, dropping or a command took 10 to 45 ms.

## Opening or closing many branches
`set_expanded` searches the rows for its node, so calling it for each branch takes time that grows
with the square of the size. Opening 50,000 branches that way took 5 seconds. For more than a few
hundred, as in "Expand all", make a new Outline from changed rows, which took about 30 ms. Like
`set_expanded`, that ends any drag.

```stet
import scope/outline { Outline, Row }

// Returns the outline with the picked nodes open or closed, and the others as they were.
fn with_expanded(view: Outline<Text>, is_expanded: Bool, pick: fn(Text) -> Bool) -> Outline<Text> {
  Outline.new(view.rows.map(row => if pick(row.node) { Row { ..row, is_expanded } } else { row }))
}

fn main() {
  var view = Outline<Text>.new([
    Row { node: "Home" },
    Row { node: "Garden", depth: 1 },
    Row { node: "Beans", depth: 2 },
    Row { node: "Trip" },
  ])

  // Open them all. With `false`, this would close them all.
  view = with_expanded(view, true, _ => true)
  Console.print(view.visible_rows().map(row => row.node).join(", "))  // Home, Garden, Beans, Trip

  // Close just some. Keep those in a Set, since searching a List for each row would be slow too.
  selected = Set<Text>.of(["Garden", "Trip"])
  view = with_expanded(view, false, node => selected.has(node))
  Console.print(view.visible_rows().map(row => row.node).join(", "))  // Home, Garden, Trip
}
```

## Moving a selection
You keep the selection, and pass in its nodes in any order. A selected node that's inside another
just travels with it, even if it's hidden. The others are the *roots*. They land side by side under
one parent that accepts them all, in reading order, or else nothing moves.

```stet
import scope/outline { DragOptions, Outline, Pointer }

fn anything(_parent: Text?, _child: Text) -> Bool { true }

fn main() {
  // Your own data, with a list of children for each parent.
  var children = Map<Text?, List<Text>>()
  children[none] = ["Boots", "Trip", "Map", "Work"]
  var view = Outline<Text>.from_children(children[none], _ => [], _ => false)

  // Boots and Map are selected. The pointer goes down on Map, and slides in beneath Trip.
  view.start_selection_drag(["Map", "Boots"], "Map", 100, DragOptions { indent_width: 24 })
  view.drag_to(Pointer(124, 40, row_height: 20), 0s, anything)

  // Boots goes from the top[0] to Trip[0], and then Map from the top[1] to Trip[1].
  for move in view.drop_selection(anything) {
    children.get_or_insert(move.from.parent, []).remove(move.from.position)
    children.get_or_insert(move.to.parent, []).insert(move.to.position, move.node)
  }

  Console.print(children["Trip"].join(", "))  // Boots, Map
}
```

| Call | What it does |
|-|-|
| `start_selection_drag(nodes, held, x, options)` | Picks up a selection. `held` is the node that the pointer went down on, and counts as selected. Follow the pointer with `drag_to` and `tick`, as for one node. |
| `line_moves()` | Returns the moves that a drop at the last line would make. |
| `drop_selection(accepts)` | Moves the roots to the last line, and returns those moves. If its parent now refuses any root, nothing moves. |
| `run_selection(command, nodes, accepts)` | Makes a keyboard move, and returns its moves. `preview_selection` returns them without making them. |
| `move_selection(nodes, parent, accepts, position)` | Moves the roots straight to a parent, or to the top level if that's none, and returns the moves. `position` is optional. |
| `preview_move_selection(nodes, parent, accepts, position)` | Returns those moves without making them. If there are none, gray out the menu entry. |

- **Make the moves in order.** Each one's `from` and `to` allow for those before it. A root that
  doesn't have to move is left out, so the list is empty just when nothing changes. That loop is
  slow for a very large selection, so see "A large move" below.
- **End the drag with `drop_selection`,** which also works after `start_drag`. `drop` and the line's
  `move` can only tell you of one move. So with several roots they're always none, and `drop` ends
  the drag without moving anything.
- **The depth** starts from that of the root that is or contains the held node.
- **A command** treats the roots as one node that stands where the first is, or the last for
  `:down`, among the rows that stay behind. If that has nowhere to go, nothing moves, even if the
  roots are apart. An empty selection has nowhere to go.
- **A named parent** needn't be visible or have children, and the branches around the landing place
  open. `position` counts from 0 among its children that stay behind. With none, or one that's past
  the end, the roots go last. So `move_selection(nodes, "Trip", accepts)` adds them to the end of
  Trip, and `move_selection(nodes, none, accepts, position: 0)` puts them at the very top.
- **No other place is tried.** Nothing moves if the named parent refuses any root, is selected or is
  inside a selected node, or if the selection is empty.
- **A command or `move_selection` ends any drag,** even if nothing moves. A preview or a failure
  leaves it going.
- **A call fails** as unknown if any of its nodes or its parent is, and otherwise as hidden if a
  root or the held node is.

With half of a million rows selected, each call took up to about 150 ms. A parent is asked about
each root until it refuses one, beginning with those that the call has already seen refused. So a
call is only slow if it passes many parents that each refuse a different root of a large selection.
A preview reads the whole outline, so in a long menu, preview just the entries that are on show.

## A large move
The times above are only the package's. Making a move in your own List shifts the items after it,
so making them one by one takes time that grows with the square of the size. With half of the rows
selected, that loop took a second for 50,000 siblings, and 24 seconds for 200,000.

So when there may be more than a few thousand moves, skip the loop and copy the tree from `rows`.
That leaves your lists just as the moves would, and took about 10 ms for the 200,000.

```stet
import scope/outline { Outline }

// Refills the list of each parent in the outline. One that has lost all its children is left empty.
fn copy_tree(view: Outline<Text>, edit children: Map<Text?, List<Text>>) {
  if edit children.get(none) is some(top) { top.clear() }

  // `path` has the ancestors of the row, from the top down.
  var path = List<Text>()
  for row in view.rows {
    if edit children.get(row.node) is some(nodes) { nodes.clear() }
    path.truncate(row.depth)
    children.get_or_insert(path.last(), []).push(row.node)
    path.push(row.node)
  }
}

fn main() {
  var children = Map<Text?, List<Text>>()
  children[none] = ["Home", "Boots", "Trip"]
  children["Home"] = ["Map"]
  var view = Outline.from_children(children[none], node => children.get(node) else [], _ => true)

  moves = view.move_selection(["Boots", "Map"], none, (_, _) => true)
  if not moves.is_empty() { copy_tree(view, edit children) }
  Console.print(children[none].join(", "))  // Home, Trip, Map, Boots
}
```

## Releasing your program
**A program that has no claims** is released without proving any of the package's, unless it says
`must terminate` or `must not panic`.

**A program that has any claim,** even a `tested claim` or one that has nothing to do with the
outline, has to prove some of the package's again, for its own nodes and rule. So does one with
either of those two lines. Stet asks that of every claim on a type and every `proved require` in the
code that you call, though your report doesn't count them. The package's say that the rows stay a
tree, and that a drag fits them. It can't do without them and still claim that its calls never
panic, or let your claims rely on any Outline being sound.

You only have to wait. With a claim added, the first example took about 10 seconds to release, where
it took 1 without. A program that makes every call took up to a minute, or two to four if its rule
uses a port. Stet remembers the proofs, so later releases are quick. Keep its cache between runs of
your CI, and commit any proofs/found/ that it writes.

**These programs are still refused:**

| The program | Why | What to do |
|-|-|-|
| Has a claim that names `line()`, but never calls `line`, `drag_to` or `tick` | Stet says that the claim "assumes a claim that isn't confirmed". | Call one of those anywhere in your code. |
| Says `must not panic`, and calls `line`, `drag_to` or `tick` | An indent could overflow, as "What's checked at run time" explains. | Say `must only panic explicitly`. |
| Says `must terminate`, and gives `from_children` a function that can return children | Your function could go on making up new nodes. | List the rows yourself, and use `Outline.new`. |

Stet also has to find a proof of your own claim. It may not if the claim passes your rule to a
second call, as in comparing `run_selection` with `preview_selection`. Make that a `tested claim`.

## What's proved
These are claims on the calls that you make. They're checked for Int nodes, and for any rule about
who accepts what that only reads its data.

**Moves of one node,** by `drop` or `run`:
- A node never goes inside its own subtree, or under a parent that refuses it.
- No node is lost or repeated, and no other node changes its parent. The subtree keeps its shape,
  and the other rows keep their order and depths.
- The move that's returned gives the node's true parent and position, before and after.
- Afterward, the branches around the node are open, and every other has the state that it had before
  the drag. A drag that's canceled or moves nothing leaves every row as it was.

**Moves of a selection,** by `drop_selection`, `run_selection` or `move_selection`:
- If no moves are returned, every row is as it was. Otherwise all the roots end up side by side, in
  reading order, under one parent that accepts each of them and isn't in any of their subtrees.
- No node is lost or repeated, and only roots change their parents. The rows in the subtrees keep
  their order, and so do the rows that stay behind.
- Each move that's returned takes a root to that parent, and no root moves twice. For several roots,
  it's only tested that no move is missing, and that each `from` and position is right.
- Afterward, the branches around the roots are open, and every other has the state that it had
  before.

**Drags,** of one node or a selection:
- `drag_to` and `tick` take the gap on the screen that's nearest the pointer. Of its places, they
  return the permitted one whose depth is nearest the pointer, and none only if none is permitted.
- The line has that depth and its indent. It's drawn in that gap, or just above a run of dragged
  rows if it would look as if it were inside them.
- Of two gaps that are equally near, the pointer means the upper if it's on a row above the held
  one, and otherwise the lower.
- The pointer can reach every gap without going above or below the outline, whatever each row's
  height. The gaps around a run of dragged rows count as one.
- `drop` makes exactly the move that came with the last line, as long as the parent still accepts
  the node. `drop_selection` returns exactly `line_moves`, as long as it still accepts every root.
- What's dropped appears at the line's depth, between the rows that were above and below the line.
  No row that was hidden appears above it.
- `line_moves` is empty just if there's no line, or every root is there already. With one root, it
  has just the line's `move`.
- Hovering opens only the closed branch that the pointer is on, at the first event after it has
  rested there for `hover_delay`. `next_tick` gives that time. A dragged row never opens.

**Commands:**
- `run` makes the move that `preview` gives. That's the first place in the command's direction whose
  parent accepts the node, and none only if there's no such place. For `:up` and `:down`, a place
  only counts if it's on the screen, past at least one row and no deeper than the node.
- `run_selection` returns the moves that `preview_selection` gives. It puts the roots at the first
  such place whose parent accepts them all, going from the first root, or the last for `:down`.

**Moves to a named place:**
- If the parent accepts every root and is outside their subtrees, the roots are its children after
  `move_selection`. Of its children that stay behind, the first `position` come before them and the
  others after. With no position, all come before. For any other parent, nothing moves.
- If you pass one node, everything under "Moves of one node" holds too.
- `move_selection` returns the moves that `preview_move_selection` gives. A preview can't edit the
  Outline.

**Rows and failures:**
- `visible_rows` has just the rows that no closed branch hides, in order, with the right `depth`,
  `disclosure` and `is_dragged`. `set_expanded` changes only its own row.
- `Outline.new` accepts just the rows that form a tree without repeats. Its error names a node that
  really is repeated, or too deep, as it says.
- `set_expanded` fails just for an unknown node, and `start_drag`, `run` and `preview` just for an
  unknown or hidden one. The error says which of the two it was. The calls on a selection fail just
  as "Moving a selection" says.
- A call that fails changes nothing, so a drag goes on. A drop, a command, `move_selection` or
  `set_expanded` that succeeds ends the drag, even if nothing moves.
- If `from_children` succeeds, it returns a tree that has each of your nodes once, with its expanded
  state.
- `Pointer` and the calls in the tables never panic, unless your function does, memory runs out, you
  pass a number that's out of range or an indent overflows. The last two are explained below.
- `Outline.new`, `visible_rows`, `set_expanded`, `start_drag`, `drag_to`, `tick`, `drop`, `run`,
  `preview` and the calls on a selection always end, if your function does.

## What's only tested
- That making the moves of several roots in your own data, one after another, gives the Outline's
  tree, that none leaves its node where it was, and that together they change something.
- That `copy_tree`, in "A large move", leaves your lists as those moves would, and is quick.
- That `with_expanded` gives the rows that `set_expanded` would for each branch, and is quick.
- That a selection of one node gets the same lines and moves as that node. They share their code.
- That a drag could make each move that a command makes.
- That a drag can reach every depth in each gap. Reaching the gap is proved.
- That `from_children` gives each node the right parent and position, adds no others, and fails just
  for a repeated node.
- Each error's message, and the default `hover_delay`.
- That `from_children` ends, and that each call is fast on outlines of 100,000 rows and
  selections of 100,000 nodes.
- Nodes of types other than Int. The tests use Text, a record and an optional too.
- That a move is still sound if your function keeps state or uses a port, as a cache does. The tests
  give it answers that keep changing.
- That a program that imports the package can be released, with or without claims of its own. That's
  tried for every call, for five types of node, and for rules that could panic, loop, keep state or
  use a port. Most of the programs with claims are in slow/importer_kinds.sh.

The tests also compare the package with a plain model: drags and commands on every outline of six
rows, commands on deeper ones, and generated drags with hovering and changing rules, over rows 1 to
5 pixels high. For selections, they try every command and every named place for every selection in
six rows, every drag in five, and generated ones in longer outlines.

## What's checked at run time
`drag_to`, `tick` and `line` multiply the line's depth by `indent_width`. That could overflow, but
only in an outline that's billions of levels deep, and is checked as it runs.

So are the numbers that you pass in. Your program panics if a `position`, `row` or `depth` is
negative, a `row_height` or `indent_width` is less than 1, or a number of pixels doesn't fit in 32
bits.
