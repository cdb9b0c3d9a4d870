// Random nests of lists and quotes, whose headings, blocks and faults are known beforehand. Each
// line spells its margin in any way that Markdown allows.

table Level | marker: Str {
  quote     | "> "
  bullet    | "- "
  padded    | "*    "
  numbered  | "1. "
  wide      | "10) "
}

// `block` is the info and the lines of the block that it holds, with bars between.
table Body     | text: Str                 | block: Str?   | is_unclosed: Bool | ends_in_text: Bool {
  plain        | "```b\nx\n y\n\n> z\n```" | "b|x| y||> z" | false             | false
  indented     | "a\n  ~~~b\nx\n   y\n~~~" | "b|x| y"      | false             | false
  before_text  | "```b\n```\na"            | "b"           | false             | true
  open_block   | "~~~\nx"                  | none          | true              | false
  comment      | "<!--\n```b\n```\n-->\na" | none          | false             | true
  open_comment | "<!--\nx"                 | none          | true              | false
  paragraphs   | "a\n\nb"                  | none          | false             | true
  before_blank | "a\n"                     | none          | false             | false
  underlined   | "a\n==="                  | none          | false             | false
  heading      | "# a"                     | none          | false             | false
}

type Indent = Int where 0 <= it <= 3

// `is_tight` leaves out the blank after a `>`, where that makes no difference.
data Spelling { quote_indent: Indent = 0, is_tight: Bool = false, has_tabs: Bool = false }

pub data Nest { outer: Level, inner: List<Level>, body: Body, spellings: List<Spelling> }

fn with_tabs(margin: Str) -> Text {
  var text = ""
  for at in 0..margin.size by 4 {
    stop = margin[at..].first_bytes(4)
    text.add(if stop.size == 4 and stop.ends_with(" ") { "{stop.trim_end()}\t" } else { "{stop}" })
  }

  text
}

fn Nest.line(self, number: Int, text: Str) -> Text {
  spelling = @spellings.get(number) else Spelling {}
  levels = [@outer] + @inner
  var margin = ""
  for level in reverse levels {
    is_tight = level == :quote and spelling.is_tight and not (margin + text).starts_with(" ")
    marker = if is_tight { ">" } else { level.marker }
    margin = match level {
      _ if number == 0 => marker + margin
      :quote => " ".repeat(spelling.quote_indent) + marker + margin
      else => " ".repeat(marker.size) + margin
    }
  }

  (if spelling.has_tabs { with_tabs(margin) } else { margin }) + text
}

// The title "Title" and an empty block "top" come right after the nest, outside it.
pub fn Nest.text(self) -> Text {
  var text = ""
  for number, line in @body.text.split('\n').list() { text.add("{@line(number, line)}\n") }
  if @body.ends_in_text { text.add("more\n---\n") }
  text + "Title\n===\n```top\n```\n"
}

pub fn Nest.blocks(self) -> List<Text> {
  if @body.block is some(block) { [block, "top"] } else { ["top"] }
}

pub fn Nest.is_unclosed(self) -> Bool { @body.is_unclosed }
