// Reads the examples in a block whose fence says `example valid|invalid [RULE] [+OPTION ...]`.
import ./abnf
import ./faults { Fault, Span }
import ./markdown { Block }

pub type Mark = valid | invalid

pub data Example {
  mark: Mark,
  // The rule that it's an example of, if it names one.
  rule: Span?,
  chars: List<Int> = [],
  // Where the draft has each character.
  places: List<Int> = [],
  // Where the example ends in the draft.
  end: Int,
}

// `index` may be the example's size, for its end.
pub fn Example.place(self, index: Int) -> Int {
  if index == @chars.size { @end } else { @places[index] }
}

fn Example.add(edit self, char: Int, at: Int) {
  @chars.push(char)
  @places.push(at)
}

type Header {
  mark: Mark,
  rule: Span? = none,
  // What every line ends with. Otherwise there's LF between lines, and nothing after the last.
  line_ending: Text? = none,
  has_escapes: Bool = false,
  is_one_per_line: Bool = false,
}

fn words_of(info: Span) -> List<Span> {
  var words = List<Span>(), rest = info
  while rest.text.words().first() is some(word) {
    words.push(Span { text: word, at: rest.at })
    rest = rest.from(word.size).trimmed()
  }

  words
}

fn read_header(info: Span) -> Header {
  words = words_of(info)
  unmarked = Fault { at: info.at, message: "expected `example valid` or `example invalid`" }
  [first, second, ..] = words else fail unmarked
  if first.text.lower_ascii() != "example" { fail unmarked }

  var header = Header { mark: Mark.from_name(second.text.lower_ascii()) else fail unmarked }
  for word in words[2..] {
    match word.text.lower_ascii() {
      "+lf" if header.line_ending is none => header.line_ending = "\n"
      "+crlf" if header.line_ending is none => header.line_ending = "\r\n"
      "+escapes" => header.has_escapes = true
      "+each-line" => header.is_one_per_line = true
      _ if header.rule is none and not word.text.starts_with("+") => header.rule = word
      else => fail Fault {
        at: word.at,
        message: "unexpected `{word.text}`: an example takes one rule, +lf or +crlf, +escapes and +each-line",
      }
    }
  }

  header
}

pub fn header_fault(info: Span) -> Fault? {
  _ = read_header(info) catch fault { return fault }
  none
}

// Returns the character that the escape at the start of `text` stands for, and the escape's size.
fn escape(text: Str) -> (Int, Int)? {
  match try text.get(1) {
    '\\' => (Int('\\'), 2)
    'n' => (Int('\n'), 2)
    'r' => (Int('\r'), 2)
    't' => (Int('\t'), 2)
    'x' => (try code_point(try text.slice(2, 4)), 4)
    'u' => {
      (digits, some(_)) = (try text.strip_prefix(`\u{`)).cut('}') else return none
      (try code_point(digits), digits.size + 4)
    }
    else => none
  }
}

fn code_point(digits: Str) -> Int? {
  code = try digits.parse_digits(16)
  if code <= abnf.max_code_point { Int(code) } else { none }
}

fn Example.add_line(edit self, line: Span, ending: Str, has_escapes: Bool) {
  @end = line.end()
  var at = 0
  while line.text.decode_char(at) is some((char, char_size)) {
    is_escape = has_escapes and char == '\\'
    if is_escape and at + 1 == line.text.size { return }  // The line goes on without its ending.

    (code, size) = if not is_escape {
      (Int(char), Int(char_size))
    } else {
      escape(line.text[at..]) else fail Fault {
        at: line.at + at,
        message: `expected one of the escapes \\, \n, \r, \t, \xHH and \u{H...}`,
      }
    }

    @add(code, line.at + at)
    at += size
  }

  for byte in ending.bytes { @add(byte, line.end()) }
}

fn example_of(header: Header, lines: [Span], block: Block) -> Example {
  var example = Example { mark: header.mark, rule: header.rule, end: block.info.end() }
  for number, line in lines {
    ending = header.line_ending else if number + 1 < lines.size { "\n" } else { "" }
    example.add_line(line, ending, header.has_escapes)
  }

  example
}

pub data Examples { examples: List<Example> = [], faults: List<Fault> = [] }

pub fn read(block: Block) -> Examples {
  // A block gives an example or a fault, or one of those for each line if its header asks for that.
  claim result.examples.size + result.faults.size
    == if read_header(block.info) returns header and header.is_one_per_line {
      max(block.lines.size, 1)
    } else {
      1
    }

  header = read_header(block.info) catch fault { return Examples { faults: [fault] } }
  is_split = header.is_one_per_line and not block.lines.is_empty()
  groups: List<List<Span>> = if is_split { block.lines.map(line => [line]) } else { [block.lines] }

  var found = Examples {}
  for lines in groups {
    found.examples.push(example_of(header, lines, block)) catch fault { found.faults.push(fault) }
  }

  found
}
