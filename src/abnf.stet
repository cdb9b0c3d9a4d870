// Reads rules written in ABNF (RFC 5234, with the case-sensitive strings of RFC 7405 and the lists
// of RFC 9110).
import ./faults { Fault, FileId, Span, draft_file }
import ./grammar { CharSet }
import ./tokens { Token }

pub const max_code_point = 0x10FFFF

// Far more than any draft needs, and far less than would overflow the stack.
const max_nesting = 1000

pub type Expr =
  | choice(List<Expr>)
  | sequence(List<Expr>)
  | repeat(Expr, least: Int, most: Int?)
  | list(Expr, least: Int, most: Int?, at: Int)  // `at` is the place of its #.
  | name(Span)
  | chars(List<CharSet>, Span)  // A string, a range or a series of numbers.
  | prose(Span, Citation?)

// What prose such as `<host, see [URI]>` cites, if a standard is given with that label.
pub data Citation { name: Text, label: Text }

// An expression weighs more than any of its parts, and a list more than its written-out form.
pub spec fn Expr.weight(self) -> Int {
  claim result > 0

  match self {
    :choice(parts) | :sequence(parts) => 1 + parts.sum(part => part.weight())
    :repeat(inside, _, _) => 1 + inside.weight()
    :list(element, _, _, _) => 11 + 2 * element.weight()
    :name(_) | :chars(_, _) | :prose(_, _) => 1
  }
}

pub data Definition {
  file: FileId,
  name: Span,
  // Whether it's written with "=/", to add alternatives to a rule.
  is_addition: Bool,
  // Whether it has an "=" or "=/" of its own, wherever that is. If not, it has a syntax error.
  has_sign: Bool,
  // This is none if the definition has a syntax error.
  body: Expr?,
  syntax_error: Frozen<Fault>?,  // This is a pointer, since few definitions have one.
  // The names that it uses. They're known even if it has a syntax error.
  mentions: List<Span>,
  // What its prose cites, which is known in the same way.
  citations: List<Citation>,
  // Whether it has a # count, which is also known in that way.
  has_list: Bool,
  // Its tokens, which are the same for definitions that differ only in layout.
  spelling: List<Text>,
} where (body is none) == (syntax_error is not none) and spelling.first() == name.text.lower_ascii()

pub spec fn are_in(definitions: [Definition], file: FileId) -> Bool {
  every one in definitions { one.file == file }
}

// `faults` are the syntax errors that are in no definition, since they have no name.
pub data Rules { definitions: List<Definition> = [], faults: List<Fault> = [] }

// Names are compared without regard to case.
pub fn key(name: Str) -> Text { name.lower_ascii() }

// The tokens of one definition, of which there's at least one.
type Reader { tokens: [Token], next: Int = 0 }

spec fn Reader.is_past(self, before: Reader) -> Bool {
  @tokens.size == before.tokens.size and before.next < @next <= @tokens.size
}

fn Reader.peek(self) -> read Token? { @tokens.get(@next) }

fn Reader.eat(edit self, text: Str) -> Bool {
  is_next = @peek() is some(token) and token.span.text == text
  if is_next { @next += 1 }
  is_next
}

fn Reader.touches_previous(self) -> Bool {
  @peek() is some(token) and token.span.at == @tokens[@next - 1].span.end()
}

fn Reader.unexpected(self, expected: Str) -> Fault {
  token = @peek() else return Fault {
    at: @tokens[@next - 1].span.end(),
    message: "expected {expected}, but the rule ends here",
  }

  Fault { at: token.span.at, message: "expected {expected}, but found `{token.span.text}`" }
}

fn Reader.read_choice(edit self) -> Expr {
  max_depth max_nesting
  claim if succeeds { @is_past(old self) }

  var alternatives: List<Expr> = [@read_sequence()]
  while @eat("/") {
    decreases @tokens.size - @next

    alternatives.push(@read_sequence())
  }

  if alternatives.size == 1 { alternatives.remove(0) } else { :choice(alternatives) }
}

fn Reader.read_sequence(edit self) -> Expr {
  claim if succeeds { @is_past(old self) }

  var parts: List<Expr> = [@read_repetition()]
  while @peek() is some(token) and token.kind != :punctuation {
    decreases @tokens.size - @next

    // Without this, the `a* b` of other notations could be misread as `a *b`.
    if @touches_previous() { fail @unexpected("a space") }
    parts.push(@read_repetition())
  }

  if parts.size == 1 { parts.remove(0) } else { :sequence(parts) }
}

fn Reader.read_repetition(edit self) -> Expr {
  claim if succeeds { @is_past(old self) }

  some(Token { kind: :count, span }) = @peek() else return @read_element()
  (least, most) = counts_of(span)
  @next += 1
  if not @touches_previous() {
    fail Fault { at: span.end(), message: "expected what `{span.text}` repeats, right after it" }
  }

  element = @read_element()
  sign = span.text.find('#') else return :repeat(element, least, most)
  :list(element, least, most, span.at + sign)
}

fn Reader.read_element(edit self) -> Expr {
  claim if succeeds { @is_past(old self) }

  if @eat("(") { return @read_group(")") }
  if @eat("[") { return :repeat(@read_group("]"), 0, 1) }

  element: Expr = match @peek() {
    some(Token { kind: :name, span }) => :name(span)
    some(Token { kind: :string, span }) => :chars(string_chars(span), span)
    some(Token { kind: :number, span }) => :chars(number_chars(span), span)
    some(Token { kind: :prose, span }) if span.text.ends_with(">") =>
      :prose(span, citation_in(span))
    some(Token { kind: :prose, span }) => fail unclosed(span, ">")
    else => fail @unexpected("a name, a string, a % value or a group")
  }

  @next += 1
  element
}

fn Reader.read_group(edit self, closing: Str) -> Expr {
  claim if succeeds { @is_past(old self) }

  inside = @read_choice()
  if not @eat(closing) { fail @unexpected("`{closing}`") }
  inside
}

fn Reader.read_body(edit self) -> Expr {
  if @tokens[0].kind != :name { fail @unexpected("a rule's name") }
  @next += 1
  if not (@eat("=") or @eat("=/")) { fail @unexpected("`=` or `=/`") }

  body = @read_choice() catch TooDeep(_) {
    fail Fault { at: @tokens[0].span.at, message: "groups are nested {max_nesting} deep" }
  }

  if @peek() is not none { fail @unexpected("`/` or the end of the rule") }
  body
}

fn citation_in(prose: Span) -> Citation? {
  (name, some(rest)) = prose.text[1..].cut(',') else return none
  (_, some(bracketed)) = rest.cut('[') else return none
  (label, some(_)) = bracketed.cut(']') else return none
  if tokens.is_name(name) { Citation { name, label } } else { none }
}

fn unclosed(span: Span, closing: Str) -> Fault {
  Fault { at: span.end(), message: "expected a closing `{closing}`, but the line ends here" }
}

fn invalid(span: Span, problem: Str) -> Fault {
  Fault { at: span.at, message: "`{span.text}` {problem}" }
}

// Reads a count such as "3", "1*", "2*4" or "2#4".
fn counts_of(span: Span) -> (Int, Int?) {
  (before, after_sign) = span.text.cut(if span.text.has('#') { '#' } else { '*' })
  least = if before.is_empty() { 0 } else { count_of(before, span) }
  after = after_sign else return (least, least)
  if after.is_empty() { return (least, none) }

  most = count_of(after, span)
  if most < least { fail invalid(span, "has a minimum above its maximum") }
  (least, most)
}

fn count_of(digits: Str, span: Span) -> Int {
  digits.to_int() else fail invalid(span, "is too large a count")
}

fn string_chars(span: Span) -> List<CharSet> {
  (prefix, quoted) = span.text.cut('"')
  letters = quoted?.strip_suffix("\"") else fail unclosed(span, "\"")
  if not letters.bytes.all(byte => byte is ' '..='~') {
    fail invalid(span, "may only hold printable ASCII, so write the rest as %x values")
  }

  ignores_case = prefix.lower_ascii() != "%s"
  letters.bytes.map(byte => {
    if ignores_case and byte.is_letter() {
      CharSet.either(byte.lower_ascii(), byte.upper_ascii())
    } else {
      CharSet.range(byte, byte)
    }
  })
}

// Reads a value such as "%x30-39" or "%d13.10".
fn number_chars(span: Span) -> List<CharSet> {
  radix = match span.text.lower_ascii().get(1) {
    some('b') => 2
    some('d') => 10
    some('x') => 16
    else => fail invalid(span, "should begin with %b, %d or %x")
  }

  numbers = span.text[2..]
  if numbers.cut('-') is (first, some(last)) {
    (low, high) = (code_of(first, radix, span), code_of(last, radix, span))
    if high < low { fail invalid(span, "is a range that runs backward") }
    return [CharSet.range(low, high)]
  }

  numbers.split('.').map(digits => {
    code = code_of(digits, radix, span)
    CharSet.range(code, code)
  })
}

fn code_of(digits: Str, radix: Int, span: Span) -> Int {
  if digits.is_empty() or digits.bytes.any(digit => digit.to_digit(radix) is none) {
    fail invalid(span, "should be a number, a range or a dotted series in base {radix}")
  }

  if digits.parse_digits(radix) is some(code) and code <= max_code_point { return Int(code) }
  fail invalid(span, "is beyond the last character, %x10FFFF")
}

// The tokens that are taken for one definition, and how its first and its later lines begin.
type Group { words: List<Token>, indent: Int, later_lines: List<LaterLine> = [] }

// `start` is the position of its first token in the group.
type LaterLine { start: Int, indent: Int }

fn is_sign(token: Token) -> Bool { token.span.text is "=" | "=/" }

// A rule goes on while lines are indented further than its first. A line that begins `name =`
// starts a new one wherever it is, since that can mean nothing else.
fn split_definitions(lines: [Span]) -> List<Group> {
  claim every line in lines {
    every token in tokens.of_line(line) {
      any group in result { group.words.has(token) }
    }
  }

  var groups = List<Group>()
  for line in lines {
    words = tokens.of_line(line)
    first = words.first() else continue
    indent = indent_width(line.text[..first.span.at - line.at])
    is_new = first.kind == :name and words.get(1) is some(second) and is_sign(second)
    if not is_new and groups.last() is some(last) and indent > last.indent {
      edit group = groups[groups.size - 1]
      group.later_lines.push(LaterLine { start: group.words.size, indent })
      group.words.append(words)
    } else {
      groups.push(Group { words, indent })
    }
  }

  groups
}

// A line that has lost its indentation takes in the rules after it, but their signs aren't its own.
// Such a rule begins with a name, and is indented no further than the rule above the lost line.
fn Group.has_own_sign(self, indent_above: Int) -> Bool {
  next_rule = @later_lines.first_where(
    line => @words[line.start].kind == :name and line.indent <= indent_above
  )
  @words[..next_rule?.start else @words.size].any(word => is_sign(word))
}

fn indent_width(blanks: Str) -> Int {
  var width = 0
  for blank in blanks.bytes {
    width = if blank == '\t' { width / 8 * 8 + 8 } else { width + 1 }
  }

  width
}

// Whether a definition that has no syntax error defines or mentions this name.
pub spec fn Rules.has_name(self, name: Span) -> Bool {
  any one in @definitions {
    one.body is not none and (one.name == name or one.mentions.has(name))
  }
}

pub spec fn Rules.is_readable(self) -> Bool {
  @faults.is_empty() and every one in @definitions { one.syntax_error is none }
}

fn Rules.add(edit self, words: [Token], has_sign: Bool, file: FileId) {
  claim if @is_readable() { (old self).is_readable() }
  claim if are_in(old @definitions, file) { are_in(@definitions, file) }
  claim every name: Span {
    if (old self).has_name(name) { @has_name(name) }
  }

  claim if @is_readable() {
    every word in words { word.kind != :name or @has_name(word.span) }
  }

  var reader = Reader { tokens: words }, syntax_error: Frozen<Fault>? = none
  body: Expr? = reader.read_body() catch fault {
    if words[0].kind != :name { return @faults.push(fault) }
    syntax_error = Frozen.of(fault)
    none
  }

  // A rule with a syntax error still defines its name, so that one slip is reported only once.
  // allow(slow-guard): the check only goes over the name.
  @definitions.push(Definition {
    file,
    name: words[0].span,
    is_addition: words.get(1) is some(sign) and sign.span.text == "=/",
    has_sign,
    body,
    syntax_error,
    mentions: words[1..].filter(word => word.kind == :name).map(word => word.span),
    citations: words.filter_map(word => if word.kind == :prose {
      citation_in(word.span)
    } else {
      none
    }),
    has_list: words.any(word => word.kind == :count and word.span.text.has('#')),
    spelling: words.map(word => if word.kind == :string {
      word.span.text
    } else {
      key(word.span.text)
    }),
  })
}

// Reads the lines of one block.
pub fn read(lines: [Span], file: FileId = draft_file) -> Rules {
  // Unless there's a fault, each name in the block belongs to a definition that was read in full.
  claim if result.is_readable() {
    every line in lines {
      every token in tokens.of_line(line) { token.kind != :name or result.has_name(token.span) }
    }
  }

  claim are_in(result.definitions, file)

  var rules = Rules {}
  groups = split_definitions(lines)
  for done, group in groups {
    invariant if rules.is_readable() {
      every at in 0..done {
        every word in groups[at].words { word.kind != :name or rules.has_name(word.span) }
      }
    }

    indent_above = if done > 0 { groups[done - 1].indent } else { 0 }
    rules.add(group.words, group.has_own_sign(indent_above), file)
  }

  rules
}
