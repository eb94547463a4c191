# outline
This package is for programs in which people rearrange an indented outline, such as a task list or a
tree of files. It turns a drag into a parent and a position. The gap beneath a nested row could mean
that row's first child, its next sibling or the next sibling of any ancestor, and sideways movement
settles which.

    ▾ Home
      ▾ Garden
        · Plant beans
    o─o─o─o──────────    one gap, four places
    ▸ Trip

You draw the rows and pass in the events. The package says where to draw the line and what move to
make. It also has keyboard commands, and can move a selection. It uses no screen, clock or other
port.

## Getting started
Make an empty program and add the package to it. DIR is the full path of this folder.

```sh
stet new planner tool empty
cd planner
stet add DIR scope/outline
```

Replace src/main.stet with this program, which drags Boots into Home.

```stet
import scope/outline { DragOptions, Outline, Pointer, Row }

// The parent is none for the top level.
fn accepts(parent: Text?, _child: Text) -> Bool { parent != "Beans" }

fn main() {
  var view = Outline<Text>.new([
    Row { node: "Home", is_expanded: true },
    Row { node: "Beans", depth: 1 },
    Row { node: "Boots" },
  ])

  // The pointer goes down on Boots at x = 100, and slides two levels to the right.
  view.start_drag("Boots", 100, DragOptions { indent_width: 24 })
  if view.drag_to(Pointer(148, 45, row_height: 20), 0s, accepts) is some(line) {
    Console.print("a line beneath {line.gap} rows, {line.indent} pixels in")
  }

  if view.drop(accepts) is some(move) {
    Console.print("{move.node} goes to {move.to.parent else "the top"}[{move.to.position}]")
  }
}
```

Run it with `stet run src/main.stet`, and it prints:

```text
a line beneath 2 rows, 24 pixels in
Boots goes to Home[1]
```

For a longer program, run `stet run demo/main.stet` in this folder. It hovers, uses the keyboard,
drags a selection, has a "Move to…" menu and makes each move in its own data.

## Moving one node
A node is anything that could be a Map's key, such as your id for it. A call fails if its node is
unknown, or if it would move a node that's hidden. It then changes nothing.

| Call | What it does |
|-|-|
| `Outline.new(rows)` | Takes every row in reading order. It fails if a node is repeated or a level is skipped. |
| `Outline.from_children(roots, children_of, is_expanded)` | Reads your own tree. |
| `visible_rows()` | Returns the rows to draw. Ask again after each event, since hovering opens branches. |
| `rows` | Has every row, with its expanded state, for you to save. |
| `set_expanded(node, is_expanded)` | Opens or closes a branch. For many at once, see "Large outlines". |
| `start_drag(node, x, options)` | Picks up a visible node. |
| `drag_to(pointer, now, accepts)` | Returns the line's `gap`, `depth`, `indent` and `move`, or none if the node can't go in that gap. `line()` returns it again. |
| `next_tick()`, `tick(now, accepts)` | A pointer that's at rest sends no events, so set a timer for `next_tick()` and call `tick` then. |
| `drop(accepts)` | Moves the node to the last line, and returns the move. It returns none if nothing moved. For a selection, use `drop_selection`. |
| `cancel_drag()` | Ends the drag and changes nothing. |
| `run(command, node, accepts)` | Makes a keyboard move. `preview` returns the move without making it. |

- **`accepts`** is your rule. It's given a parent, which is none for the top level, and a node, and
  says whether the node may go there.
- **A move** has a `node`, a `from` and a `to`. Each place is a `parent` and a `position`. To make
  the move in your own data, remove the node at `from` and then insert it at `to`. The Outline has
  already made it. If your data changes in any other way, make a new Outline.
- **The pointer** is `Pointer(x, y, row_height)`, with y measured from the top of the first row. If
  rows differ in height, add `row: n` for the visible row that's under the pointer, and give y and
  the height for that row. For right-to-left text, negate every x.
- **In a terminal,** give x and y in cells, and a `row_height` of 1. A cell on a row above the one
  that was picked up means the gap above that row, and a cell on any other row means the gap beneath
  it. So dragging onto the first row reaches the very top. The middle pixel of any row whose height
  is odd follows the same rule.
- **Hovering** over the middle half of a closed branch opens it after `hover_delay`, which is 600 ms
  unless you set it. In a terminal, that's anywhere on its row. `now` is the time since any fixed
  moment.

The keyboard has four commands.

| Command | Usual key | Where the node goes |
|-|-|-|
| `:up`, `:down` | Alt+↑, Alt+↓ | Past its sibling. If there's none, into the neighboring branch or out of its own, but never deeper. |
| `:indent` | Tab | To the end of the sibling above it. |
| `:outdent` | Shift+Tab | Just after its parent. |

If a parent refuses the node, a command carries on to the next place in the same direction. `:up`
and `:down` always pass at least one row, so `:down` does nothing if there's no row beneath the
node's subtree, even where `:outdent` would move it.

## Moving a selection
You keep the selection, and pass in its nodes in any order. A selected node that's inside another
just travels with it, even if it's hidden. The others are the *roots*. They land side by side under
one parent that accepts them all, in reading order, or else nothing moves.

```stet
import scope/outline { DragOptions, Outline, Pointer }

fn anything(_parent: Text?, _child: Text) -> Bool { true }

fn main() {
  // Your own data, with a list of children for each parent.
  var children = Map<Text?, List<Text>>()
  children[none] = ["Boots", "Trip", "Map", "Work"]
  var view = Outline<Text>.from_children(children[none], _ => [], _ => false)

  // Boots and Map are selected. The pointer goes down on Map, and slides in beneath Trip.
  view.start_selection_drag(["Map", "Boots"], "Map", 100, DragOptions { indent_width: 24 })
  view.drag_to(Pointer(124, 40, row_height: 20), 0s, anything)

  // Boots goes from the top[0] to Trip[0], and then Map from the top[1] to Trip[1].
  for move in view.drop_selection(anything) {
    children.get_or_insert(move.from.parent, []).remove(move.from.position)
    children.get_or_insert(move.to.parent, []).insert(move.to.position, move.node)
  }

  Console.print(children["Trip"].join(", "))  // Boots, Map
}
```

| Call | What it does |
|-|-|
| `start_selection_drag(nodes, held, x, options)` | Picks up a selection. `held` is the node that the pointer went down on, and counts as selected. Follow the pointer with `drag_to` and `tick`, as for one node. |
| `line_moves()` | Returns the moves that a drop at the last line would make. |
| `drop_selection(accepts)` | Moves the roots to the last line, and returns those moves. If its parent now refuses any root, nothing moves. |
| `run_selection(command, nodes, accepts)` | Makes a keyboard move, and returns its moves. `preview_selection` returns them without making them. |
| `move_selection(nodes, parent, accepts, position)` | Moves the roots straight to a parent, or to the top level if that's none, and returns the moves. `position` is optional. |
| `preview_move_selection(nodes, parent, accepts, position)` | Returns those moves without making them. If there are none, gray out the menu entry. |

- **Make the moves in order.** Each one's `from` and `to` allow for those before it. A root that
  doesn't have to move is left out, so the list is empty just when nothing changes. For thousands
  of moves, see "Large outlines".
- **End the drag with `drop_selection`,** which also works after `start_drag`. `drop` and the line's
  `move` can only tell you of one move. So with several roots they're always none, and `drop` ends
  the drag without moving anything.
- **The depth** starts from that of the root that is or contains the held node.
- **A command** treats the roots as one node that stands where the first is, or the last for
  `:down`, among the rows that stay behind. If that has nowhere to go, nothing moves, even if the
  roots are apart. An empty selection has nowhere to go.
- **A named parent** needn't be visible or have children, and the branches around the landing place
  open. `position` counts from 0 among its children that stay behind. With none, or one that's past
  the end, the roots go last. So `move_selection(nodes, "Trip", accepts)` adds them to the end of
  Trip, and `move_selection(nodes, none, accepts, position: 0)` puts them at the very top.
- **No other place is tried.** Nothing moves if the named parent refuses any root, is selected or is
  inside a selected node, or if the selection is empty.
- **A command or `move_selection` ends any drag,** even if nothing moves. A preview or a failure
  leaves it going.
- **A call fails** as unknown if any of its nodes or its parent is, and otherwise as hidden if a
  root or the held node is.

## Large outlines
Each call on one node takes at most linear time, and nothing recurses. With a million rows, a
pointer move took up to 10 ms, and starting a drag, dropping or a command took 10 to 45 ms. With
half of them selected, each call took up to about 150 ms. These four things can be slow:

- A preview reads the whole outline, so in a long menu, preview just the entries that are on show.
- A parent is asked about each root until it refuses one, beginning with those that the call has
  already seen refused. So a call is slow if it passes many parents that each refuse a different
  root of a large selection.
- Calling `set_expanded` for each branch takes time that grows with the square of the size. Opening
  50,000 branches that way took 5 seconds.
- So does making a selection's moves one by one in your own Lists. With half of the rows selected,
  that took a second for 50,000 siblings, and 24 seconds for 200,000.

The last two each have a quick way.

### Opening or closing many branches
For more than a few hundred branches, make a new Outline from changed rows. With this function,
"Expand all" is `view = with_expanded(view, true, _ => true)`, which took about 30 ms for the
50,000. Like `set_expanded`, it ends any drag. To pick just some nodes, keep them in a Set, since
searching a List for each row would be slow too.

```stet
import scope/outline { Outline, Row }

// Returns the outline with the picked nodes open or closed, and the others as they were.
fn with_expanded(view: Outline<Text>, is_expanded: Bool, pick: fn(Text) -> Bool) -> Outline<Text> {
  Outline.new(view.rows.map(row => if pick(row.node) { Row { ..row, is_expanded } } else { row }))
}
```

### A large move
When a call may return more than a few thousand moves, skip them and copy the tree from `rows`, by
calling `copy_tree(view, edit children)`. That leaves your lists just as the moves would, and took
about 10 ms for the 200,000.

```stet
import scope/outline { Outline }

// Refills the list of each parent in the outline. One that has lost all its children is left empty.
fn copy_tree(view: Outline<Text>, edit children: Map<Text?, List<Text>>) {
  if edit children.get(none) is some(top) { top.clear() }

  // `path` has the ancestors of the row, from the top down.
  var path = List<Text>()
  for row in view.rows {
    if edit children.get(row.node) is some(nodes) { nodes.clear() }
    path.truncate(row.depth)
    children.get_or_insert(path.last(), []).push(row.node)
    path.push(row.node)
  }
}
```

## Releasing your program
A program that has no claims is released without proving any of the package's, unless it says
`must terminate` or `must not panic`. With either line or any claim, even a `tested claim` or an
unrelated one, Stet proves again that the rows stay a tree and that a drag fits them, for your own
nodes and rule. Your report doesn't count those claims.

You only have to wait. With a claim added, the first example took about 10 seconds to release, where
it took 1 without. A program that makes every call took up to a minute, or two to four if its rule
uses a port. Stet remembers the proofs, so later releases are quick. Keep its cache between runs of
your CI, and commit any proofs/found/ that it writes.

Three kinds of program are refused a release.

| The program | Why | What to do |
|-|-|-|
| Has a claim that names `line()`, but never calls `line`, `drag_to` or `tick` | Stet says that the claim "assumes a claim that isn't confirmed". | Call one of those anywhere in your code. |
| Says `must not panic`, and calls `line`, `drag_to` or `tick` | An indent could overflow, as "What's checked at run time" explains. | Say `must only panic explicitly`. |
| Says `must terminate`, and gives `from_children` a function that can return children | Your function could go on making up new nodes. | List the rows yourself, and use `Outline.new`. |

Stet also has to find a proof of your own claim. It may not if the claim passes your rule to a
second call, as in comparing `run_selection` with `preview_selection`. Make that a `tested claim`.

## What's proved
These are claims on the calls that you make. They're checked for Int nodes, and for any rule about
who accepts what that only reads its data.

**Every move,** of one node or a selection:
- Either nothing changes, or all the roots end up side by side, in reading order, under one parent
  that accepts each of them and isn't in any of their subtrees. One node is its own root.
- No node is lost or repeated, and only roots change their parents. The rows in the subtrees keep
  their order, and so do the rows that stay behind.
- Afterward, the branches around the roots are open, and every other has the state that it had
  before the drag. A canceled drag, or a call that returns no move, leaves every row as it was.
- Each move that's returned takes a root to that parent, and no root moves twice. From `drop`, `run`
  or a `move_selection` of one node, it gives the true parent and position, before and after.

**Drags:**
- `drag_to` and `tick` take the gap on the screen that's nearest the pointer. Of two that are
  equally near, that's the upper on a row above the held one, and otherwise the lower. They return
  its permitted place whose depth is nearest the pointer, and none only if none is permitted.
- The line has that depth and its indent. It's drawn in that gap, or just above a run of dragged
  rows if it would look as if it were inside them.
- The pointer can reach every gap without going above or below the outline, whatever each row's
  height. The gaps around a run of dragged rows count as one.
- If the parent still accepts every root, `drop` makes exactly the last line's `move`, and
  `drop_selection` returns exactly `line_moves`. That list is empty just if there's no line or every
  root is there already, and with one root it has just the line's `move`.
- What's dropped appears at the line's depth, between the rows that were above and below the line.
  No row that was hidden appears above it.
- Hovering opens only the closed branch that the pointer is on, at the first event after it has
  rested there for `hover_delay`. `next_tick` gives that time. A dragged row never opens.

**Commands and named places:**
- `run`, `run_selection` and `move_selection` return just what their previews do.
- A command takes the first place in its direction whose parent accepts every root, and moves
  nothing only if there's no such place. For `:up` and `:down`, a place only counts if it's on the
  screen, past at least one row and no deeper.
- `move_selection` puts the roots at the named position if the parent accepts them all and is
  outside their subtrees. For any other parent, nothing moves.

**Rows and failures:**
- `visible_rows` has just the rows that no closed branch hides, in order, with the right `depth`,
  `disclosure` and `is_dragged`. `set_expanded` changes only its own row.
- `Outline.new` accepts just the rows that form a tree without repeats, and its error names a node
  that's at fault. If `from_children` succeeds, it returns a tree that has each of your nodes once,
  with its expanded state.
- The other calls fail just for an unknown or hidden node, as described above, and say which it was.
  A call that fails changes nothing, so a drag goes on. A drop, a command, `move_selection` or
  `set_expanded` that succeeds ends the drag, even if nothing moves.
- `Pointer` and the calls in the tables never panic, unless your function does, memory runs out or
  one of the checks under "What's checked at run time" fails.
- `Outline.new`, `visible_rows`, `set_expanded`, `start_drag`, `drag_to`, `tick`, `drop`, `run`,
  `preview` and the calls on a selection always end, if your function does.

## What's only tested
- Making the moves of several roots in your own data, one after another, gives the Outline's tree.
  None of them leaves its node where it was, and together they change something.
- A selection of one node gets the same lines and moves as that node.
- A drag can make each move that a command makes, and can reach every depth in each gap.
- `from_children` ends, gives each node the right parent and position, adds no others, and fails
  just for a repeated node.
- The errors have the right messages, and `hover_delay` has the right default.
- Each call is fast on outlines of 100,000 rows and selections of 100,000 nodes. `with_expanded` and
  `copy_tree` are fast too, and give what the slow ways would.
- Nodes can be of types other than Int. The tests use Text, a record and an optional too.
- A move is still sound if your function keeps state or uses a port, as a cache does. The tests give
  it answers that keep changing.
- A program that imports the package can be released, with or without claims of its own. That's
  tried for every call, for five types of node, and for rules that could panic, loop, keep state or
  use a port. Most of the programs with claims are in slow/importer_kinds.sh.

The tests also compare the package with a plain model. They try every drag, command and named place
in outlines of five or six rows, and generated ones in longer outlines, with hovering and changing
rules.

## What's checked at run time
`drag_to`, `tick` and `line` multiply the line's depth by `indent_width`. That could overflow, but
only in an outline that's billions of levels deep, and is checked as it runs.

So are the numbers that you pass in. Your program panics if a `position`, `row` or `depth` is
negative, a `row_height` or `indent_width` is less than 1, or a number of pixels doesn't fit in 32
bits.
