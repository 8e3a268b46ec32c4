// Draws a tree for the terminal.
import ./labeled { Labeled }

pub fn write(title: Str, tree: Labeled) -> Text {
  var text = "{title}\n\n", margin = ""
  draw(edit text, edit margin, tree)
  text
}

// Finishes the tree's own line, and adds its notes and its children's lines after the margin.
fn draw(edit text: Text, edit margin: Text, tree: Labeled) {
  text.add(if tree.children.is_empty() { "─" } else { "┐" })
  text.add(if tree.label.is_empty() { "\n" } else { " {tree.label}\n" })
  for note in tree.notes {
    text.add("{margin}{if tree.children.is_empty() { "  " } else { "│ " }}{note}\n")
  }

  margin_size = margin.size
  for i, child in tree.children {
    is_last = i == tree.children.size - 1
    text.add("{margin}{if is_last { "└─" } else { "├─" }}")
    margin.add(if is_last { "  " } else { "│ " })
    draw(edit text, edit margin, child)
    margin.truncate(margin_size)
  }
}
