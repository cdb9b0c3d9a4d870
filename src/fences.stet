// Finds the rows that open and close blocks, and tells from their words what kind a block is.
import ./faults { Span }
import ./margins { Margin }

// `info` is the words after the marks, such as "abnf".
pub data Fence { mark: u8, length: Int, info: Span }

pub fn at_start_of(rest: Span) -> Fence? {
  mark = try rest.text.get(0)
  if mark is not ('`' | '~') { return none }
  length = rest.text.bytes.find_where(byte => byte != mark) else rest.text.size
  info = rest.from(length).trimmed()
  if length < 3 or (mark == '`' and info.text.has('`')) { return none }

  Fence { mark, length, info }
}

// If the line looks like a fence after any blanks, quote marks and list markers, returns its info.
pub fn info_in(line: Span) -> Span? { at_start_of(Margin(line.text).innermost_text(line))?.info }

pub fn Fence.has_words(self) -> Bool { not @info.text.is_empty() }

// Returns the fence that `rest` begins with, if it has the marks that could close this one's block.
pub fn Fence.matching_fence(self, rest: Span) -> Fence? {
  fence = try at_start_of(rest)
  if fence.mark == @mark and fence.length >= @length { fence } else { none }
}

// `Contents.add` says what's done with a block of each kind.
pub table Kind     | needs_checking: Bool {
  example          | true   // It has an example's mark, though its header may be malformed.
  example_or_rules | true   // It has "abnf" as well.
  rules            | true   // Its first word is "abnf".
  nearly_rules     | true   // It has "abnf" anywhere else.
  markdown         | false  // Its first word is "markdown" or "md".
  other            | false
}

pub fn kind_of(info: Span) -> Kind {
  text = info.text.lower_ascii()
  has_abnf = text.contains("abnf")
  if has_example_mark(text) {
    return if has_abnf { :example_or_rules } else { :example }
  }

  match text.words().first() {
    some("abnf") => :rules
    _ if has_abnf => :nearly_rules
    some("markdown" | "md") => :markdown
    else => :other
  }
}

// A mark anywhere on the fence counts, whatever punctuation is around it, so that a mistyped header
// is reported and not passed over. The text is in lower case.
pub fn has_example_mark(text: Str) -> Bool {
  words = text.bytes.split_where(byte => not byte.is_letter()).filter(word => not word.is_empty())
  (words.first() is some(first) and first.starts_with("example"))
    or words.any(word => word == "valid".bytes or word == "invalid".bytes)
}
