# outline
Turns a drag through an indented outline into a parent and a position. The gap beneath a nested row
could mean that row's first child, its next sibling or the next sibling of any ancestor, and
sideways movement settles which.

    ▾ Home
      ▾ Garden
        · Plant beans
    o─o─o─o──────────    one gap, four places
    ▸ Trip

You draw the rows and pass in the events. The package says where to draw the line and what move to
make. It uses no screen, clock or other port.

## Using it
Add it with `stet add DIR scope/outline`, where DIR is this folder.

```stet
import scope/outline { DragOptions, Outline, Pointer, Row }

// The parent is none for the top level.
fn accepts(parent: Text?, _child: Text) -> Bool { parent != "Beans" }

fn main() {
  var view = Outline<Text>.new([
    Row { node: "Home", is_expanded: true },
    Row { node: "Beans", depth: 1 },
    Row { node: "Boots" },
  ])

  // The pointer goes down on Boots at x = 100, and slides two levels to the right.
  view.start_drag("Boots", 100, DragOptions { indent_width: 24 })
  if view.drag_to(Pointer(148, 45, row_height: 20), 0s, accepts) is some(line) {
    Console.print("a line beneath {line.gap} rows, {line.indent} pixels in")  // 2 rows, 24 pixels
  }

  if view.drop(accepts) is some(move) {
    Console.print("{move.node} goes to {move.to.parent else "the top"}[{move.to.position}]")  // Home[1]
  }
}
```

A node is anything that could be a Map's key, such as your id for it. demo/main.stet is a longer
program, which hovers, uses the keyboard and makes each move in its own data.

| Call | What it does |
|-|-|
| `Outline.new(rows)` | Takes every row in reading order. It fails if a node is repeated or a level is skipped. |
| `Outline.from_children(roots, children_of, is_expanded)` | Reads your own tree. |
| `visible_rows()` | Returns the rows to draw. Ask again after each event, since hovering opens branches. |
| `rows` | Has every row, with its expanded state, for you to save. |
| `set_expanded(node, is_expanded)` | Opens or closes a branch. |
| `start_drag(node, x, options)` | Picks up a visible node. |
| `drag_to(pointer, now, accepts)` | Returns the line's `gap`, `depth`, `indent` and `move`, or none if the node can't go in that gap. `line()` returns it again. |
| `next_tick()`, `tick(now, accepts)` | A pointer that's at rest sends no events, so set a timer for `next_tick()` and call `tick` then. |
| `drop(accepts)` | Moves the node to the last line, and returns the move. It returns none if nothing moved. |
| `cancel_drag()` | Ends the drag and changes nothing. |
| `run(command, node, accepts)` | Makes a keyboard move. `preview` returns the move without making it. |

- **A move** has a `node`, a `from` and a `to`. Each place is a `parent` and a `position`. To make
  the move in your own data, remove the node at `from` and then insert it at `to`. The Outline has
  already made it. If your data changes in any other way, make a new Outline.
- **The pointer** is `Pointer(x, y, row_height)`, with y measured from the top of the first row. If
  rows differ in height, add `row: n` for the visible row that's under the pointer, and give y and
  the height for that row. For right-to-left text, negate every x.
- **In a terminal,** give x and y in cells, and a `row_height` of 1. A cell on a row above the
  dragged rows means the gap above that row, and a cell on any other row means the gap beneath it.
  So dragging onto the first row reaches the very top. The middle pixel of any row whose height is
  odd follows the same rule.
- **Hovering** over the middle half of a closed branch opens it after `hover_delay`, which is 600 ms
  unless you set it. In a terminal, that's anywhere on its row. `now` is the time since any fixed
  moment.

| Command | Usual key | Where the node goes |
|-|-|-|
| `:up`, `:down` | Alt+↑, Alt+↓ | Past its sibling. If there's none, into the neighboring branch or out of its own, but never deeper. |
| `:indent` | Tab | To the end of the sibling above it. |
| `:outdent` | Shift+Tab | Just after its parent. |

If a parent refuses the node, a command carries on to the next place in the same direction. `:up`
and `:down` always pass at least one row, so `:down` does nothing if there's no row beneath the
node's subtree, even where `:outdent` would move it.

A call fails if its node is unknown, or if it would move a node that's hidden. It then changes
nothing.

Each call takes at most linear time, and nothing recurses. With a million rows, a pointer move took
up to 10 ms, or 30 ms if they were a million levels deep. Starting a drag, dropping or a command
took 10 to 45 ms.

## What's proved
These are claims on the calls that you make. They're checked for Int nodes, and for any rule about
who accepts what that only reads its data. Your own release doesn't have to prove them again.

**Moves,** by `drop` or `run`:
- A node never goes inside its own subtree, or under a parent that refuses it.
- No node is lost or repeated, and no other node changes its parent. The subtree keeps its shape,
  and the other rows keep their order and depths.
- The move that's returned gives the node's true parent and position, before and after.
- Afterward, the branches around the node are open, and every other has the state that it had before
  the drag. A drag that's canceled or moves nothing leaves every row as it was.

**Drags:**
- `drag_to` and `tick` take the gap on the screen that's nearest the pointer. Of its places, they
  return the permitted one whose depth is nearest the pointer, and none only if none is permitted.
- The line has that depth and its indent. It's drawn in that gap, or just above the dragged rows if
  it would look as if it were inside them.
- Of two gaps that are equally near, the pointer means the upper if it's on a row above the dragged
  rows, and otherwise the lower.
- Whatever each row's height, some pixel of some row means each gap on the screen, counting those
  around the dragged rows as one. So the pointer never has to go above or below the outline.
- A drop makes exactly the move that came with the last line, as long as the parent still accepts
  the node. The node appears at the line's depth, after just those other rows that were above the
  line, and no hidden row appears above it.
- Hovering opens only the closed branch that the pointer is on, at the first event after it has
  rested there for `hover_delay`. `next_tick` gives that time.

**Commands:**
- `run` makes the move that `preview` gives. That's the first place in the command's direction whose
  parent accepts the node, and none only if there's no such place.

**Rows and failures:**
- `visible_rows` has just the rows that no closed branch hides, in order, with the right `depth`,
  `disclosure` and `is_dragged`. `set_expanded` changes only its own row.
- `Outline.new` accepts just the rows that form a tree without repeats. Its error names a node that
  really is repeated, or too deep, as it says.
- `set_expanded` fails just for an unknown node, and `start_drag`, `run` and `preview` just for an
  unknown or hidden one. The error says which of the two it was.
- A call that fails changes nothing, so a drag goes on. A `drop`, `run` or `set_expanded` that
  succeeds ends the drag, even if nothing moves.
- If `from_children` succeeds, it returns a tree that has each of your nodes once, with its expanded
  state.
- `Pointer` and the calls in the table never panic, unless your function does, memory runs out or an
  indent overflows (see below).
- `Outline.new`, `visible_rows`, `set_expanded`, `start_drag`, `drag_to`, `tick`, `drop`, `run` and
  `preview` always end, if your function does.

## What's only tested
- That a drag could make each move that a command makes.
- That a drag can reach every depth in each gap. Reaching the gap is proved.
- That `from_children` gives each node the right parent and position, adds no others, and fails just
  for a repeated node.
- Each error's message, and the default `hover_delay`.
- That `from_children` ends, and that each call is fast on outlines of 100,000 rows.
- Nodes of types other than Int. The tests use Text, a record and an optional too.
- That a move is still sound if your function keeps state or uses a port, as a cache does. The tests
  give it answers that keep changing.
- That a program that imports the package can be released, whatever its function does.

The tests also compare the package with a plain model: drags and commands on every outline of six
rows, commands on deeper ones, and generated drags with hovering and changing rules, over rows 1 to
5 pixels high.

## What's checked at run time
`drag_to`, `tick` and `line` multiply the line's depth by `indent_width`. That could overflow, but
only in an outline that's billions of levels deep, and is checked as it runs.

So are the ranges of the numbers that you pass in, such as a row height of at least 1.
