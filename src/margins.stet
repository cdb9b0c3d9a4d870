// Reads the margin of a line of Markdown: its indentation, quote marks and list markers.
import ./faults { Span }

// What a line can be inside. An item's `width` is how many columns its text is indented by.
pub type Container = quote | item(width: Int) | code

pub type Nesting {
  // The containers that are open, from the outermost, and which of them are quotes.
  pub readonly containers: List<Container> = [],
  quote_depths: List<Int> = [],
}

pub fn Nesting.new() -> Nesting { Nesting {} }

pub fn Nesting.depth(self) -> Int { @containers.size }

// Keeps the first `depth` containers, and opens the others inside them.
pub fn Nesting.reopen(edit self, depth: Int, opened: [Container]) {
  @containers.truncate(depth)
  @quote_depths.truncate(@quote_depths.partition_point(own => own < depth))
  for container in opened {
    if container is :quote { @quote_depths.push(@containers.size) }
    @containers.push(container)
  }
}

// Returns the depth of the outermost indented code, among the first `depth` containers.
pub fn Nesting.code_within(self, depth: Int) -> Int? { @containers[..depth].find(:code) }

// Any more indentation than this makes a line code.
const max_indent = 3

const tab_width = 4
const blanks = ascii_set(" \t")
const digits = ascii_set("0123456789")

// The first `size` bytes of the line have been read. `column` may be partway through the next tab.
pub type Margin { line: Str, pub readonly size: Int = 0, column: Int = 0 }

pub fn Margin.new(line: Str) -> Margin { Margin { line } }

fn Margin.rest(self) -> Str { @line[@size..] }

// Returns how many columns it passed.
pub fn Margin.pass_blanks(edit self, max_columns: Int) -> Int {
  var passed = 0
  while passed < max_columns and @line.get(@size) is some(byte) and blanks.has(byte) {
    passed += 1
    @column += 1
    if byte == ' ' or @column % tab_width == 0 { @size += 1 }
  }

  passed
}

fn Margin.pass_marker(edit self, size: Int) {
  @size += size
  @column += size
}

// Passes the container's part of the margin, or returns false if the line isn't in it.
fn Margin.enter(edit self, container: Container) -> Bool {
  var inner = copy self
  if container is :quote {
    _ = inner.pass_blanks(max_indent)
    if not inner.rest().starts_with(">") { return false }
    inner.pass_marker(1)
    _ = inner.pass_blanks(1)
  } else {
    width = if container is :item(own_width) { own_width } else { max_indent + 1 }
    if inner.pass_blanks(width) < width and not inner.rest().is_empty() { return false }
  }

  (@size, @column) = (inner.size, inner.column)
  true
}

// Returns how many of the containers the line is still in, counting from the outermost.
pub fn Margin.stay_in(edit self, nesting: Nesting) -> Int {
  for depth, container in nesting.containers {
    // Only a quote needs more of a line that has ended, so a blank one is quick however deep it is.
    if @rest().is_empty() {
      return nesting.quote_depths.first_where(own => own >= depth) else nesting.depth()
    }

    if not @enter(container) { return depth }
  }

  nesting.depth()
}

// If the text ends with a horizontal rule, returns where that begins, with any blanks before it.
fn horizontal_rule_start(text: Str) -> Int? {
  mark = try text.trim().bytes.last()
  if mark is not ('-' | '*' | '_') { return none }

  other = text.bytes.find_last_where(byte => byte != mark and not blanks.has(byte))
  start = if other is some(at) { at + 1 } else { 0 }
  if text.bytes[start..].count(byte => byte == mark) >= 3 { start } else { none }
}

pub fn is_horizontal_rule(text: Str) -> Bool { horizontal_rule_start(text) == 0 }

fn list_marker_size(text: Str) -> Int? {
  number_size = text.skip(0, digits)
  mark = try text.get(number_size)
  is_marker = if number_size > 0 { mark is '.' | ')' } else { mark is '-' | '*' | '+' }
  is_apart = text.get(number_size + 1) is none | some(' ' | '\t')
  if is_marker and is_apart { number_size + 1 } else { none }
}

fn Margin.open_item(edit self) -> Container? {
  var inner = copy self
  _ = inner.pass_blanks(max_indent)
  inner.pass_marker(try list_marker_size(inner.rest()))
  marker_width = inner.column - @column
  (@size, @column) = (inner.size, inner.column)

  // If the item is empty or begins with code, just one blank belongs to its marker.
  gap = inner.pass_blanks(max_indent + 2)
  own_gap = if gap > max_indent + 1 or inner.rest().is_empty() { 1 } else { gap }
  _ = @pass_blanks(own_gap)
  :item(marker_width + own_gap)
}

// Returns the containers that begin here, from the outermost.
fn Margin.open_containers(edit self) -> List<Container> {
  text_end = @line.trim_end().size
  items_end = horizontal_rule_start(@line) else text_end
  var opened = List<Container>()
  while @size < text_end {
    if @enter(:code) {
      opened.push(:code)
    } else if @enter(:quote) {
      opened.push(:quote)
    } else if @size < items_end and @open_item() is some(item) {
      opened.push(item)
    } else {
      break
    }
  }

  opened
}

// Returns where the line goes on after the margin, and the indentation that makes no difference.
pub fn Margin.text_start(take self) -> Int {
  _ = @pass_blanks(max_indent)
  @size
}

// Returns what follows all of the line's indentation, quote marks and list markers.
pub fn Margin.innermost_text(take self, line: Span) -> Span {
  _ = @open_containers()
  line.from(@text_start())
}

// What a line's margin comes to.
pub data Layout {
  // How many of the open containers the line stays in, and those that it opens inside them.
  depth: Int,
  opened: List<Container>,
  // The depth of the outermost indented code that it stays in, unless it's blank.
  code_depth: Int?,
  // What follows the margin, and how many columns that's indented by.
  rest: Span,
  indent: Int,
  // Whether that's in indented code, going by the margin alone.
  is_code: Bool,
}

// Reads the rest of the margin, once `stay_in` has given the depth.
pub fn Margin.layout(take self, line: Span, nesting: Nesting, depth: Int) -> Layout {
  opened = @open_containers()
  indent = @pass_blanks(max_indent)
  rest = line.from(@size)
  has_text = not rest.text.is_blank()
  code_depth = if has_text { nesting.code_within(depth) } else { none }
  is_code = code_depth is not none or (has_text and opened.has(:code))
  Layout { depth, opened, code_depth, rest, indent, is_code }
}

// Whether the line is indented as code before it opens any list or quote.
pub fn Layout.is_indented(self) -> Bool { @code_depth is not none or @opened.first() == :code }

// How many containers the line stays in, outside any indented code.
pub fn Layout.outer_depth(self) -> Int { @code_depth else @depth }

// Whether blanks are all that's in the rest of its margin.
pub fn Layout.is_only_indented(self, nesting: Nesting) -> Bool {
  not nesting.containers[@outer_depth()..@depth].has(:quote)
    and @opened.all(container => container == :code)
}
