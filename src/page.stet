// Lines of output, wrapped to fit a terminal.
import unicode/wrapping

pub const width = 78

pub type Page { pub readonly lines: List<Text> = [] }

pub fn Page.new() -> Page { Page {} }
pub fn Page.text(self) -> Text { @lines.join("\n") }

// Adds lines that are already laid out.
pub fn Page.verbatim(edit self, lines: [Text]) { @lines.extend(lines) }

pub fn Page.gap(edit self) { @lines.push("") }
pub fn Page.say(edit self, prose: Str) { @entry("", prose) }

pub fn Page.heading(edit self, title: Str) {
  @gap()
  @lines.push("=== {title} ".pad_end(width, '='))
}

// Adds prose that hangs from a label. Its own line breaks count as spaces.
pub fn Page.entry(edit self, label: Str, prose: Str) {
  room = F64(width - label.size)
  rows = wrapping.at_spaces(prose.replace("\n", " "), room, word => F64(word.char_count()))
  for at, row in rows {
    @lines.push(if at == 0 { "{label}{row}" } else { "{" ".repeat(label.size)}{row}" })
  }
}

pub fn capitalized(text: Str) -> Text {
  first = text.first_bytes(1)
  "{first.upper_ascii()}{text[first.size..]}"
}

// Joins words as in "a, b and c".
pub fn listed(words: [Text], conjunction: Str = "and") -> Text {
  last = words.last() else return "nothing"
  if words.size == 1 { last } else { "{words[..words.size - 1].join(", ")} {conjunction} {last}" }
}

expect listed(["a", "b", "c"]) == "a, b and c"

test "a long entry hangs from its label" {
  var page = Page.new()
  page.entry("Camp: ", "kettle\n".repeat(11))
  expect page.lines == ["Camp: {"kettle ".repeat(10).trim_end()}", "      kettle"]
}
