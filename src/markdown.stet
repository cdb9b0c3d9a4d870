// Finds a Markdown file's headings and fenced blocks.
import ./faults { Fault, Note, Span }
import ./fences { Fence }
import ./headings
import ./literals { Literal, Opening }
import ./margins { Container, Layout, Margin, Nesting }

pub data Block {
  // What follows the opening fence, such as "abnf".
  info: Span,
  // The lines between the fences, without the fence's own indentation and quote marks.
  lines: List<Span> = [],
}

pub data Outline {
  has_sections: Bool = true,
  headings: List<Span> = [],
  blocks: List<Block> = [],
  faults: List<Fault> = [],
}

type OpenBlock {
  fence: Fence,
  // How far the fence is from the margin of its container.
  indent: Int,
  lines: List<Span> = [],
}

type OpenLiteral { kind: Literal, at: Int }

// What takes in the lines that follow, until it's closed.
type Open = block(OpenBlock) | literal(OpenLiteral)

type LineKind =
  | paragraph(Span)  // The next line can carry it on, or underline it.
  | html
  | other  // Such as a blank line, a heading, a fence or code.

// What the next line follows.
type Context {
  open: Open? = none,
  above: LineKind = :other,
  // Whether a tag has begun HTML that goes on for as long as there's text.
  is_in_html: Bool = false,
}

type Reader {
  outline: Outline = Outline {},
  context: Context = Context {},
  // What the last line was in.
  nesting: Nesting = Nesting(),
  // Which of those containers is indented code that has had a block of rules or examples.
  checked_code_depth: Int? = none,
}

fn Reader.is_in_checked_code(self, depth: Int) -> Bool {
  @checked_code_depth is some(own) and own < depth
}

// Keeps the first `depth` containers, and opens the others inside them.
fn Reader.nest(edit self, depth: Int, opened: [Container]) {
  if not @is_in_checked_code(depth) { @checked_code_depth = none }
  @nesting.reopen(depth, opened)
}

// --- Lines of prose, which no block or literal has taken in ---

// Markdown opens nothing in indented code, where a row of tildes may be part of a diagram. But a
// fence that says what it holds still counts, so that too much indentation can't hide its block.
// After a block of rules or examples, so does any row, in case a stray one ended that early.
fn Reader.opens_block(self, fence: Fence, layout: Layout) -> Bool {
  not layout.is_code or fence.has_words() or @is_in_checked_code(layout.depth)
}

fn Reader.open_block(edit self, take fence: Fence, layout: Layout) {
  @nest(layout.depth, layout.opened)
  if layout.is_code and fences.kind_of(fence.info).needs_checking {
    @checked_code_depth = @nesting.code_within(@nesting.depth())
  }

  @context = Context { open: :block(OpenBlock { fence, indent: layout.indent }) }
}

// Straight after text or HTML, no indentation makes code of a tag.
fn Reader.begins_with_tag(self, layout: Layout) -> Bool {
  if not layout.rest.text.starts_with("<") { return false }
  not layout.is_code or (@context.above is not :other and layout.is_only_indented(@nesting))
}

fn Reader.open_literal(edit self, opening: Opening, layout: Layout) {
  // A literal that's indented as code isn't in any, so its later lines needn't be indented.
  if layout.is_code { @nest(layout.outer_depth(), []) } else { @nest(layout.depth, layout.opened) }
  if opening.abnf_fault() is some(fault) { @outline.faults.push(fault) }

  // As in CommonMark, code may follow a comment or an element such as <pre> that stands alone.
  if opening.kind.is_xml or layout.is_code { @context.is_in_html = true }
  @context.above = :html
  if not opening.is_closed() {
    @context.open = :literal(OpenLiteral { kind: opening.kind, at: opening.start.at })
  }
}

fn is_paragraph_text(rest: Span) -> Bool {
  not rest.text.is_blank()
    and not margins.is_horizontal_rule(rest.text)
    and headings.hash_title(rest) is none
}

// A paragraph keeps its containers open, however its later lines are indented.
fn Reader.carries_on_paragraph(self, layout: Layout) -> Bool {
  @context.above is :paragraph(_)
    and (layout.is_indented() or (layout.opened.is_empty() and is_paragraph_text(layout.rest)))
}

// What's indented as code is HTML, if it comes in the middle of some.
fn Reader.kind_of_text(self, line: Span, layout: Layout) -> LineKind {
  if not layout.is_code and is_paragraph_text(layout.rest) { return :paragraph(line) }
  if layout.is_indented() and @context.is_in_html { :html } else { :other }
}

// Reads a line that opens no block and no literal.
fn Reader.read_text(edit self, line: Span, layout: Layout) {
  if @begins_with_tag(layout) { @context.is_in_html = true }
  if @carries_on_paragraph(layout) {
    @context.above = :paragraph(line)
  } else {
    @nest(layout.depth, layout.opened)
    @context.above = @kind_of_text(line, layout)
  }
}

// An underline has to be in all of its paragraph's containers.
fn Reader.underlined_title(self, line: Span, margin: Margin, depth: Int) -> Span? {
  :paragraph(title) = @context.above else return none
  is_underline =
    depth == @nesting.depth() and headings.is_underline(line.text[margin.text_start()..])
  if is_underline { headings.without_anchor(title) } else { none }
}

fn Reader.read_prose(edit self, line: Span, take margin: Margin) {
  if @context.above is :other { @context.is_in_html = false }

  depth = margin.stay_in(@nesting)
  if @underlined_title(line, margin, depth) is some(title) {
    // One in a list or a quote doesn't begin a section.
    if depth == 0 { @outline.headings.push(title) }
    @context = Context {}
    return
  }

  if headings.hash_title(line) is some(title) { @outline.headings.push(title) }

  layout = margin.layout(line, @nesting, depth)
  if fences.at_start_of(layout.rest) is some(fence) and @opens_block(fence, layout) {
    @open_block(fence, layout)
  } else if @begins_with_tag(layout) and literals.opening_in(layout.rest) is some(opening) {
    @open_literal(opening, layout)
  } else {
    @read_text(line, layout)
  }
}

// --- Lines in a block or a literal ---

// An unclosed block isn't passed on, since there's no telling where it was meant to end.
fn Reader.add_unclosed(edit self, open: Open, take notes: List<Note> = []) {
  @outline.faults.push(match open {
    :block(block) => Fault {
      at: block.fence.info.at,
      message: "this block has no closing fence",
      notes,
    }
    :literal(OpenLiteral { kind, at }) => Fault {
      at,
      message: "this {kind.noun} has no closing {kind.closing}",
      notes,
    }
  })
}

fn container_ended(line: Span) -> Note {
  Note { text: "its list, quote or indentation has ended", at: line.at }
}

// `outer` is the margin outside all of `nesting`.
fn Reader.read_literal(edit self, literal: OpenLiteral, line: Span, outer: Margin) {
  var margin = copy outer
  if margin.stay_in(@nesting) < @nesting.depth() {
    @add_unclosed(:literal(literal), [container_ended(line)])
    return @read_prose(line, outer)
  }

  // The end of the second one would otherwise be taken for that of the first.
  if literal.kind.is_opened_again(line, margin) {
    @add_unclosed(:literal(literal))
    return @read_prose(line, outer)
  }

  @context.above = if line.text[margin.size..].is_blank() { :other } else { :html }
  if not literal.kind.is_closed_by(line) { @context.open = :literal(literal) }
}

// Reads some lines of the open block as if they stood alone, and no fence in them hid the rest.
fn Reader.reread(self, lines: [Span]) -> Reader {
  var inner = Reader {}
  for line in lines {
    var margin = Margin(line.text)
    _ = margin.stay_in(@nesting)
    match inner.context.open.take() {
      some(:literal(literal)) => inner.read_literal(literal, line, margin)
      some(:block(_)) | none => inner.read_prose(line, margin)
    }
  }

  inner
}

// A fence with no words may be the last row of a block that a stray row ended early. So its block's
// lines are read again as Markdown, to see whether its closing row belongs to a comment or an
// element. If so, the block is unclosed, and reading goes on inside that.
fn Reader.close(edit self, take block: OpenBlock, lines_so_far: [Span]) {
  if not block.fence.has_words() {
    inner = @reread(lines_so_far.last_items(block.lines.size + 1))
    if inner.context.open is some(:literal(literal)) {
      @add_unclosed(:block(block))
      @outline.faults.append(inner.outline.faults.filter(fault => fault.at == literal.at))
      @nest(@nesting.depth(), inner.nesting.containers)
      @context = inner.context
      return
    }
  }

  @outline.blocks.push(Block { info: block.fence.info, lines: block.lines })
}

fn Reader.read_fenced(edit self, take block: OpenBlock, line: Span, lines_so_far: [Span]) {
  var margin = Margin(line.text)
  if margin.stay_in(@nesting) < @nesting.depth() {
    @add_unclosed(:block(block), [container_ended(line)])
    return @read_prose(line, Margin(line.text))
  }

  match block.fence.matching_fence(line.from(margin.text_start())) {
    none => {
      _ = margin.pass_blanks(block.indent)
      block.lines.push(line.from(margin.size))
      @context.open = :block(block)
    }

    // Markdown would take this opening fence as text, and so hide the block that it opens.
    some(fence) if fence.has_words() => {
      @add_unclosed(:block(block))
      @read_prose(line, Margin(line.text))
    }

    some(_) => @close(block, lines_so_far)
  }
}

// --- Whole files ---

// Lines end with LF or CR LF. `start` is the place where the text begins.
pub fn split_lines(text: Str, start: Int = 0) -> List<Span> {
  var lines = List<Span>(), at = start
  for line in text.split('\n') {
    lines.push(Span { text: line.trim_suffix("\r"), at })
    at += line.size + 1
  }

  if text.ends_with("\n") { _ = lines.pop() }
  lines
}

// Reads the last of these lines. What's open is handed on with it, and put back if it stays open.
fn Reader.read_line(edit self, lines_so_far: [Span]) {
  line = lines_so_far[lines_so_far.size - 1]
  match @context.open.take() {
    none => @read_prose(line, Margin(line.text))
    some(:literal(literal)) => @read_literal(literal, line, Margin(line.text))
    some(:block(block)) => @read_fenced(block, line, lines_so_far)
  }
}

// Returns how many lines are front matter. A first line of dashes is only a horizontal rule if a
// blank line follows it, or if nothing closes it before the first fence.
fn front_matter_size(lines: [Span]) -> Int {
  [first, second, ..] = lines else return 0
  if first.text.trim_end() != "---" or second.text.is_blank() { return 0 }
  for number in 1..lines.size {
    line = lines[number]
    if line.text.starts_with("---") or line.text.trim_end() == "..." { return number + 1 }
    if fences.info_in(line) is not none { break }
  }

  0
}

// Tools disagree on whether a CR by itself ends a line, so neither reading of it is safe.
fn lone_cr_fault(line: Span) -> Fault? {
  Fault {
    at: line.at + try line.text.find('\r'),
    message: "this CR has no LF after it: lines end with LF or CR LF",
  }
}

// Takes all of a file that isn't Markdown as if it were in a block with this info.
pub fn one_block(info: Str, text: Str, start: Int) -> Outline {
  claim if result.faults.is_empty() {
    every line in split_lines(text, start) { not line.text.has('\r') }
  }

  lines = split_lines(text, start)
  found = lines.filter_map(line => lone_cr_fault(line))
  block = Block { info: Span { text: info, at: start }, lines }
  Outline { has_sections: false, blocks: [block], faults: found }
}

pub fn read(text: Str, start: Int = 0) -> Outline {
  // Unless there's a fault, no line has a second one hidden in it.
  claim if result.faults.is_empty() {
    every line in split_lines(text, start) { not line.text.has('\r') }
  }

  lines = split_lines(text, start)
  outline = Outline { faults: lines.filter_map(line => lone_cr_fault(line)) }
  var reader = Reader { outline }
  for number in front_matter_size(lines)..lines.size { reader.read_line(lines[..number + 1]) }
  if reader.context.open.take() is some(open) { reader.add_unclosed(open) }
  reader.outline
}
