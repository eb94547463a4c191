// A planner in which tasks go in projects, and projects go at the top or in other projects. It
// plays a drag, a key press, a drag of a selection and a "Move to…" menu, and prints what a screen
// would show after each event.
import outline { DragOptions, Move, Outline, Place, Pointer }

const row_height = 20
const indent_width = 24

// The program's own data. Only a project has an entry in `contents`.
type Planner { top: List<Text>, contents: Map<Text, List<Text>> }

fn Planner.is_project(self, name: Str) -> Bool { @contents.has(name) }

fn Planner.accepts(self, parent: Text?, child: Text) -> Bool { @is_project(parent else child) }

fn Planner.children(self, parent: Text?) -> edit List<Text> {
  name = parent else return @top
  @contents.get(name) else panic("only a project accepts children")
}

fn Planner.apply(edit self, move: Move<Text>) {
  @children(move.from.parent).remove(move.from.position)
  @children(move.to.parent).insert(move.to.position, move.node)
  Console.print("\n{move.node} moved from {describe(move.from)} to {describe(move.to)}.")
}

fn describe(place: Place<Text>) -> Text { "{place.parent else "the top"}[{place.position}]" }

fn draw(caption: Str, view: Outline<Text>) {
  var lines = view.visible_rows().map(row => {
    marker = match row.disclosure {
      :leaf => "·"
      :closed => "▸"
      :open => "▾"
    }

    "{"  ".repeat(row.depth)}{marker} {row.node}{if row.is_dragged { " (dragged)" } else { "" }}"
  })

  // A graphical program would draw the line at `line.indent` pixels.
  if view.line() is some(line) {
    lines.insert(line.gap, "{"  ".repeat(line.depth)}o──────────")
  }

  Console.print("\n{caption}")
  for line in lines { Console.print("    {line}") }
}

fn main() {
  var planner = Planner {
    top: ["Home", "Trip", "Work"],
    contents: Map.of_pairs([
      ("Home", ["Buy boots", "Garden"]),
      ("Garden", ["Plant beans"]),
      ("Trip", ["Book train"]),
      ("Work", ["Send invoice"]),
    ]),
  }

  var view = Outline.from_children(
    planner.top,
    name => planner.contents.get(name) else [],
    name => name == "Home" or name == "Garden",
  )

  view.start_drag("Buy boots", 100, DragOptions { indent_width })
  for (caption, x, y, now) in [
    ("Drag down to the gap beneath Plant beans:", 100, 80, 100ms),
    ("Slide right, into Garden:", 124, 80, 200ms),
    ("Slide far left. A task can't go at the top, so the line stops at Home:", 0, 80, 300ms),
    ("Rest on Work:", 100, 110, 400ms),
    ("Move up, and rest on Trip:", 100, 90, 2s),
  ] {
    view.drag_to(Pointer(x, y, row_height), now, (parent, child) => planner.accepts(parent, child))

    // A real program would set a timer for this time.
    if view.next_tick() is some(due) {
      view.tick(due, (parent, child) => planner.accepts(parent, child))
    }

    draw(caption, view)
  }

  if view.drop((parent, child) => planner.accepts(parent, child)) is some(move) {
    planner.apply(move)
  }

  draw("Trip received the drop, so only Work closes again:", view)

  if view.run(:indent, "Trip", (parent, child) => planner.accepts(parent, child)) is some(move) {
    planner.apply(move)
  }

  draw("That was Tab, pressed on Trip:", view)

  view.start_selection_drag(["Plant beans", "Buy boots"], "Buy boots", 100, DragOptions {
    indent_width,
  })

  view.drag_to(Pointer(76, 20, row_height), 5s, (parent, child) => planner.accepts(parent, child))
  draw("Select two tasks, and drag them to the top of Home:", view)
  for move in view.drop_selection((parent, child) => planner.accepts(parent, child)) {
    planner.apply(move)
  }

  draw("They land side by side:", view)

  // The menu grays out each project that Trip wouldn't move to.
  offered = planner.contents.keys().filter(project => {
    moves = view.preview_move_selection(
      ["Trip"],
      project,
      (parent, child) => planner.accepts(parent, child),
    )
    not moves.is_empty()
  })

  Console.print("\nThe menu offers to move Trip to {offered.join(" or ")}.")
  for move in view.move_selection(
    ["Trip"],
    "Work",
    (parent, child) => planner.accepts(parent, child),
  ) {
    planner.apply(move)
  }

  draw("Work opens to show it:", view)
}
