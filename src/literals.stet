// Finds where literals open and close. A literal is HTML whose contents aren't Markdown: a comment,
// or an element such as <pre>.
import ./faults { Fault, Span }
import ./margins { Margin }

// The elements of RFC XML may follow <figure>, and may close themselves.
pub table Literal | opening: Str  | closing: Str    | noun: Str | is_xml: Bool | may_be_abnf: Bool {
  comment         | "<!--"        | "-->"           | "comment" | false        | false
  pre             | "<pre"        | "</pre>"        | "element" | false        | true
  script          | "<script"     | "</script>"     | "element" | false        | false
  style           | "<style"      | "</style>"      | "element" | false        | false
  textarea        | "<textarea"   | "</textarea>"   | "element" | false        | false
  artwork         | "<artwork"    | "</artwork>"    | "element" | true         | true
  sourcecode      | "<sourcecode" | "</sourcecode>" | "element" | true         | true
}

// `start` is the literal's first line, from its `<`, and `tag_size` is how much of that is its tag.
pub data Opening { kind: Literal, start: Span, tag_size: Int }

fn Opening.tag(self) -> Str { @start.text[..@tag_size] }

// Returns the tag that `text` begins with, or all of `text` if the tag goes on past it. A `>` in a
// quoted value doesn't end a tag.
fn first_tag(text: Str) -> Str {
  var quote: u8? = none
  for at, byte in text.bytes {
    if quote is not none {
      if quote == byte { quote = none }
    } else if byte == '>' {
      return text[..at + 1]
    } else if byte is '"' | '\'' and text[..at].trim_end().ends_with("=") {
      quote = byte
    }
  }

  text
}

fn starts_with_tag(text: Str, opening: Str) -> Bool {
  text.first_bytes(opening.size).equals_no_case_ascii(opening)
    and text.get(opening.size) is none | some(' ' | '\t' | '>')
}

fn Literal.is_opened_by(self, tag: Str) -> Bool {
  if self is :comment { return tag.starts_with(@opening) }
  starts_with_tag(if @is_xml { tag.trim_suffix("/>") } else { tag }, @opening)
}

// Returns the comment or the element that `rest` begins with.
pub fn opening_in(rest: Span) -> Opening? {
  has_figure = starts_with_tag(rest.text, "<figure")
  start = if has_figure { rest.from(first_tag(rest.text).size).trimmed() } else { rest }
  if not start.text.starts_with("<") { return none }

  tag = first_tag(start.text)
  kind = try Literal.all.first_where(kind => kind.is_opened_by(tag))
  if kind.is_xml or not has_figure { Opening { kind, start, tag_size: tag.size } } else { none }
}

// Another comment may begin anywhere before this one's end. Another element has to begin the line,
// after any indentation, quote marks and list markers.
pub fn Literal.is_opened_again(self, line: Span, take margin: Margin) -> Bool {
  if self is :comment {
    at = line.text.find_bytes(@opening) else return false
    return at < (line.text.find_bytes(@closing) else line.text.size)
  }

  opening_in(margin.innermost_text(line))?.kind == self
}

pub fn Literal.is_closed_by(self, line: Span) -> Bool { line.text.lower_ascii().contains(@closing) }

pub fn Opening.is_closed(self) -> Bool {
  (@kind.is_xml and @tag().ends_with("/>")) or @kind.is_closed_by(@start)
}

// The rules in an element aren't read, so one that's marked as having some is a fault.
pub fn Opening.abnf_fault(self) -> Fault? {
  if not (@kind.may_be_abnf and @tag().lower_ascii().contains("abnf")) { return none }

  Fault {
    at: @start.at,
    message: "this element isn't checked: rules go in a fenced block that's marked abnf",
  }
}
