// Finds a Markdown draft's headings and fenced blocks.
import ./faults { Fault, Span }

pub data Block {
  // What follows the opening fence, such as "abnf".
  info: Span,
  // The lines between the fences, without the fence's own indentation and quote marks.
  lines: List<Span> = [],
}

pub data Outline { headings: List<Span> = [], blocks: List<Block> = [], faults: List<Fault> = [] }

type Fence { mark: u8, length: Int, margin: Int, quote_depth: Int, info: Span }

// What the line before was.
type Previous =
  | title(Span)  // If the next line underlines it, it's a heading.
  | nested       // Text in a list or a quote.
  | blank_after_nested
  | other

type State = prose(Previous) | comment(opened_at: Int) | fenced(Fence, Block)

const blanks = ascii_set(" \t")
const digits = ascii_set("0123456789")

// Lines end with LF or CR LF.
pub fn split_lines(draft: Str) -> List<Span> {
  var lines = List<Span>(), at = 0
  for line in draft.split('\n') {
    lines.push(Span { text: line.trim_suffix("\r"), at })
    at += line.size + 1
  }

  if draft.ends_with("\n") { _ = lines.pop() }
  lines
}

// Returns where a line's own text starts, after any indentation, quote marks and list markers.
fn margin_of(line: Str) -> Int {
  var at = 0
  loop {
    at = line.skip(at, blanks)
    number_end = line.skip(at, digits)
    marker = line.get(number_end) else return at
    is_marker = if number_end > at { marker is '.' | ')' } else { marker is '-' | '*' | '+' }
    if line[at] == '>' {
      at += 1
    } else if is_marker and line.get(number_end + 1) is some(' ' | '\t') {
      at = number_end + 1
    } else {
      return at
    }
  }
}

fn fence_of(line: Span, margin: Int) -> Fence? {
  mark = try line.text.get(margin)
  if mark is not ('`' | '~') { return none }
  length = line.text[margin..].bytes.find_where(byte => byte != mark) else line.text.size - margin
  info = line.from(margin + length).trimmed()
  if length < 3 or (mark == '`' and info.text.has('`')) { return none }

  Fence { mark, length, margin, quote_depth: line.text[..margin].count(">"), info }
}

// Returns a line of the block, without as much of the fence's margin as it has.
fn Fence.content(self, line: Span) -> Span {
  var at = 0, quotes = 0
  while at < @margin and line.text.get(at) is some(byte) {
    if byte == '>' and quotes < @quote_depth { quotes += 1 } else if not blanks.has(byte) { break }
    at += 1
  }

  line.from(at)
}

// Returns the fence on this line, if it's one that could close the block.
fn Fence.matching_fence(self, content: Span) -> Fence? {
  indent = content.text.skip(0, blanks)
  fence = try fence_of(content, indent)
  if indent <= 3 and fence.mark == @mark and fence.length >= @length { fence } else { none }
}

// Returns the title of a heading such as "## 2.1 Dates ## {#dates}".
fn hash_heading(line: Span) -> Span? {
  indent = line.text.skip(0, " ")
  title_at = line.text.skip(indent, "#")
  if indent > 3 or not 1 <= title_at - indent <= 6 { return none }
  if line.text.get(title_at) is some(byte) and not blanks.has(byte) { return none }

  title = without_anchor(line.from(title_at))
  (words, last_word) = title.text.cut_last(' ')
  is_closed = last_word is some(word) and word.bytes.all(byte => byte == '#')
  if is_closed { Span { text: words, at: title.at }.trimmed() } else { title }
}

fn without_anchor(title: Span) -> Span {
  has_anchor = title.text.trim_end().ends_with("\}")
  text = if has_anchor { title.text.cut_text("\{#").0 } else { title.text[..] }
  Span { text, at: title.at }.trimmed()
}

fn is_underline(line: Str) -> Bool {
  marks = line.trim().bytes
  marks.first() is some(mark) and mark is '=' | '-' and marks.all(byte => byte == mark)
}

fn is_horizontal_rule(line: Str) -> Bool {
  marks = line.bytes.filter(byte => not blanks.has(byte))
  marks.size >= 3 and marks[0] is '-' | '*' | '_' and marks.all(byte => byte == marks[0])
}

fn Previous.followed_by(self, line: Span) -> Previous {
  if line.text.is_blank() {
    return if self is :nested | :blank_after_nested { :blank_after_nested } else { :other }
  }

  if is_horizontal_rule(line.text) { return :other }

  indent = line.text.skip(0, blanks)
  stays_nested = self is :nested or (self is :blank_after_nested and indent > 0)
  if stays_nested or margin_of(line.text) > indent { return :nested }
  if indent <= 3 and not line.text[..indent].has('\t') { :title(line) } else { :other }
}

fn Outline.read_prose(edit self, line: Span, previous: Previous) -> State {
  margin = margin_of(line.text)
  if fence_of(line, margin) is some(fence) { return :fenced(fence, Block { info: fence.info }) }
  if line.text[margin..].starts_with("<!--") { return read_comment(line, line.at + margin) }

  if hash_heading(line) is some(title) {
    @headings.push(title)
  } else if previous is :title(title) and is_underline(line.text) {
    @headings.push(without_anchor(title))
  } else {
    return :prose(previous.followed_by(line))
  }

  :prose(:other)
}

fn read_comment(line: Span, opened_at: Int) -> State {
  if line.text.contains("-->") { :prose(:other) } else { :comment(opened_at) }
}

// Returns how many lines are front matter. A first line of dashes is only a horizontal rule if a
// blank line follows it, or if nothing closes it before the first fence.
fn front_matter_size(lines: [Span]) -> Int {
  [first, second, ..] = lines else return 0
  if first.text != "---" or second.text.is_blank() { return 0 }
  for number in 1..lines.size {
    line = lines[number]
    if line.text.starts_with("---") or line.text == "..." { return number + 1 }
    if fence_of(line, margin_of(line.text)) is not none { break }
  }

  0
}

fn Outline.read_fenced(edit self, line: Span, fence: Fence, take block: Block) -> State {
  content = fence.content(line)
  other = fence.matching_fence(content) else {
    block.lines.push(content)
    return :fenced(fence, block)
  }

  if other.info.text.is_empty() {
    @blocks.push(block)
    return :prose(:other)
  }

  // Markdown would take this opening fence as text, and so hide the block that it opens.
  @add_unclosed(block)
  @read_prose(line, :other)
}

// An unclosed block isn't passed on, since there's no telling where it was meant to end.
fn Outline.add_unclosed(edit self, block: Block) {
  @faults.push(Fault { at: block.info.at, message: "this block has no closing fence" })
}

// Tools disagree on whether a CR by itself ends a line, so neither reading of it is safe.
fn lone_cr_fault(line: Span) -> Fault? {
  Fault {
    at: line.at + try line.text.find('\r'),
    message: "this CR has no LF after it: lines end with LF or CR LF",
  }
}

pub fn read(draft: Str) -> Outline {
  // Unless there's a fault, no line has a second one hidden in it.
  claim if result.faults.is_empty() {
    every line in split_lines(draft) { not line.text.has('\r') }
  }

  lines = split_lines(draft)
  var outline = Outline { faults: lines.filter_map(line => lone_cr_fault(line)) }
  var state = State.prose(:other)
  for line in lines[front_matter_size(lines)..] {
    state = match take state {
      :prose(previous) => outline.read_prose(line, previous)
      :comment(opened_at) => read_comment(line, opened_at)
      :fenced(fence, block) => outline.read_fenced(line, fence, block)
    }
  }

  match state {
    :prose(_) => {}
    :comment(at) => outline.faults.push(Fault { at, message: "this comment has no closing -->" })
    :fenced(_, block) => outline.add_unclosed(block)
  }

  outline
}
