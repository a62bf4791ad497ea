// Collects output as whole lines that fit a terminal.
import unicode/wrapping

const width = 78

pub type Page { pub readonly lines: List<Text> = [] }

pub fn Page.new() -> Page { Page {} }

pub fn Page.gap(edit self) { @lines.push("") }

// Adds a paragraph. The label starts its first line, and the others are indented to match.
pub fn Page.say(edit self, text: Str, label: Str = "") {
  indent = " ".repeat(label.size)
  for at, row in wrapping.at_spaces(text, F64(width - label.size), word => F64(word.char_count())) {
    @lines.push(if at == 0 { "{label}{row}" } else { "{indent}{row}" })
  }
}

pub fn Page.heading(edit self, title: Str) {
  @gap()
  @lines.push("--- {title} ".pad_end(width, '-'))
}

pub fn Page.banner(edit self, title: Str, motto: Str) {
  @gap()
  @lines.push("=".repeat(width))
  for line in [title, motto] { @lines.push(line.pad_start((width + line.size) / 2)) }
  @lines.push("=".repeat(width))
}

test "a long paragraph hangs from its label" {
  var page = Page()
  page.say("goat ".repeat(20), "1. ")
  expect page.lines == ["1.{" goat".repeat(15)}", "  {" goat".repeat(5)}"]
}
