// The lines that answer one command.
import unicode/wrapping

pub const page_width = 78

pub type Page { pub readonly lines: List<Text> = [] }

pub fn Page.new() -> Page { Page {} }

// Adds a line as it is, such as a row of a map.
pub fn Page.line(edit self, text: Str) { @lines.push(text.trim_end()) }

// Leaves one blank line, unless there's one already or the page is empty.
pub fn Page.gap(edit self) {
  if @lines.last() is some(last) and not last.is_empty() { @lines.push("") }
}

pub fn Page.say(edit self, text: Str) { @hang("", text) }

pub fn Page.paragraph(edit self, text: Str) {
  @gap()
  @say(text)
}

// Wraps the text to the right of its label, and ignores any line breaks of its own.
pub fn Page.hang(edit self, label: Str, text: Str) {
  width = F64(page_width - label.size)
  rows = wrapping.at_spaces(text.replace("\n", " "), width, word => F64(word.char_count()))
  for at, row in rows {
    @line((if at == 0 { Text(label) } else { " ".repeat(label.size) }) + row)
  }
}

// Joins items as in "Gus, Mei and Tully".
pub fn listed(items: [Text]) -> Text {
  last = items.last() else return ""
  if items.size == 1 { last } else { "{items[..items.size - 1].join(", ")} and {last}" }
}

expect listed(["a"]) == "a" and listed(["a", "b", "c"]) == "a, b and c"

test "an entry wraps beside its label" {
  var page = Page()
  page.hang("20:00  ", "ice\n".repeat(20))
  expect page.lines == ["20:00 " + " ice".repeat(18), "       ice ice"]
}
