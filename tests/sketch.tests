// Outlines written on one line, for tests. Each word is a row, with a dot for each level of depth,
// and a + at the end if it's closed. So "a .b+ ..c d" has a and d at the top, and b hides c.
import outline { Outline, Row }

pub fn sketch(text: Str) -> Outline<Text> {
  Outline.new(text.words().map(word => Row<Text> {
    node: word.trim_chars(".").trim_suffix("+"),
    depth: word.count("."),
    is_expanded: not word.ends_with("+"),
  }))
}

// Returns the visible rows in the same notation.
pub fn drawn(outline: Outline<Text>) -> Text {
  outline.visible_rows()
    .map(row => {
      "{".".repeat(row.depth)}{row.node}{if row.disclosure is :closed { "+" } else { "" }}"
    })
    .join(" ")
}
