// A planner in which tasks go in projects, and projects go at the top or in other projects. It
// plays four scenes, and prints what a screen would show after each event.
import outline { DragOptions, Move, Outline, Place, Pointer }

const row_height = 20
const options = DragOptions { indent_width: 24 }
const projects: List<Text> = ["Home", "Garden", "Trip", "Work"]

// This rule only reads a constant, so each call is given its name. One that reads your variables
// would be a closure, such as `(parent, child) => planner.accepts(parent, child)`. Stet can't keep
// a closure in a variable, so you'd write it at each call.
fn accepts(parent: Text?, child: Text) -> Bool { projects.has(parent else child) }

// The program's own data. Only a project has an entry in `contents`.
type Planner { top: List<Text>, contents: Map<Text, List<Text>> }

fn main() {
  var planner = Planner {
    top: ["Home", "Trip", "Work"],
    contents: Map.of_pairs([
      ("Home", ["Buy boots", "Garden"]),
      ("Garden", ["Plant beans"]),
      ("Trip", ["Book train"]),
      ("Work", ["Send invoice"]),
    ]),
  }

  var view = Outline.from_children(
    planner.top,
    name => planner.contents.get(name) else [],
    name => name == "Home" or name == "Garden",
  )

  drag_a_task(edit planner, edit view)
  press_tab(edit planner, edit view)
  drag_a_selection(edit planner, edit view)
  use_the_menu(edit planner, edit view)
}

fn drag_a_task(edit planner: Planner, edit view: Outline<Text>) {
  view.start_drag("Buy boots", 100, options)
  for (caption, x, y, now) in [
    ("Drag down to the gap beneath Plant beans:", 100, 80, 100ms),
    ("Slide right, into Garden:", 124, 80, 200ms),
    ("Slide far left. A task can't go at the top, so the line stops at Home:", 0, 80, 300ms),
    ("Rest on Work:", 100, 110, 400ms),
    ("Move up, and rest on Trip:", 100, 90, 2s),
  ] {
    view.drag_to(Pointer(x, y, row_height), now, accepts)

    // A real program would set a timer for this time.
    if view.next_tick() is some(due) { view.tick(due, accepts) }
    draw(caption, view)
  }

  if view.drop(accepts) is some(move) { planner.apply(move) }
  draw("Trip received the drop, so only Work closes again:", view)
}

fn press_tab(edit planner: Planner, edit view: Outline<Text>) {
  if view.run(:indent, "Trip", accepts) is some(move) { planner.apply(move) }
  draw("That was Tab, pressed on Trip:", view)
}

fn drag_a_selection(edit planner: Planner, edit view: Outline<Text>) {
  view.start_selection_drag(["Plant beans", "Buy boots"], "Buy boots", 100, options)
  view.drag_to(Pointer(76, 20, row_height), 5s, accepts)
  draw("Select two tasks, and drag them to the top of Home:", view)

  for move in view.drop_selection(accepts) { planner.apply(move) }
  draw("They land side by side:", view)
}

// A "Move to…" menu grays out each project that Trip wouldn't move to.
fn use_the_menu(edit planner: Planner, edit view: Outline<Text>) {
  offered =
    projects.filter(name => not view.preview_move_selection(["Trip"], name, accepts).is_empty())
  Console.print("\nThe menu offers to move Trip to {offered.join(" or ")}.")

  for move in view.move_selection(["Trip"], "Work", accepts) { planner.apply(move) }
  draw("Work opens to show it:", view)
}

fn Planner.children(self, parent: Text?) -> edit List<Text> {
  name = parent else return @top
  @contents.get(name) else panic("only a project accepts children")
}

fn Planner.apply(edit self, move: Move<Text>) {
  @children(move.from.parent).remove(move.from.position)
  @children(move.to.parent).insert(move.to.position, move.node)
  Console.print("\n{move.node} moved from {describe(move.from)} to {describe(move.to)}.")
}

fn describe(place: Place<Text>) -> Text { "{place.parent else "the top"}[{place.position}]" }

fn draw(caption: Str, view: Outline<Text>) {
  var lines = view.visible_rows().map(row => {
    marker = match row.disclosure {
      :leaf => "·"
      :closed => "▸"
      :open => "▾"
    }

    "{"  ".repeat(row.depth)}{marker} {row.node}{if row.is_dragged { " (dragged)" } else { "" }}"
  })

  // A graphical program would draw the line at `line.indent` pixels.
  if view.line() is some(line) {
    lines.insert(line.gap, "{"  ".repeat(line.depth)}o──────────")
  }

  Console.print("\n{caption}")
  for line in lines { Console.print("    {line}") }
}
