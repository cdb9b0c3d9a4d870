import ./fences
import ./markdown

fn block_of(info: Str, body: Str) -> Block { markdown.read("~~~{info}\n{body}~~~").blocks[0] }

fn texts(options: Str, body: Str) -> List<Text> {
  found = read(block_of("example valid {options}", body))
  expect found.faults.is_empty()
  found.examples.map(example => {
    example.chars.map(code => "{Char.of(u32(code)) else panic("not a character")}").join("")
  })
}

fn is_example(block: Block) -> Bool { fences.kind_of(block.info) is :example | :example_or_rules }

fn fault_places(info: Str, body: Str) -> List<Int> {
  read(block_of(info, body)).faults.map(fault => fault.at)
}

test "a header gives the mark and the rule" {
  example = read(block_of("Example  INVALID +lf\tcrlf", "")).examples[0]
  expect example.mark == :invalid and example.rule == Span { text: "crlf", at: 24 }
}

test "other blocks aren't examples" {
  expect not is_example(block_of(each("", "abnf", "json", "text example"), ""))
}

test "a mistyped header is a fault" {
  info = each("example", "example vaild", "exmaple valid", "valid", "json invalid", "abnf invalid")
  expect is_example(block_of(info, "a\n")) and fault_places(info, "a\n") == [3]
}

test "a second rule, a second line ending or an unknown option is a fault" {
  expect fault_places("example valid {each("abc def", "+lf +crlf", "abc +cr")}", "") == [21]
}

test "line endings are as the header says, whatever the draft's are" {
  body = each("a \n\né\n", "a \r\n\r\né\r\n")
  expect texts("", body) == ["a \n\né"]
  expect texts("+lf", body) == ["a \n\né\n"]
  expect texts("+crlf", body) == ["a \r\n\r\né\r\n"]
  expect texts("+each-line", body) == ["a ", "", "é"]
  expect texts("+each-line +crlf", body) == ["a \r\n", "\r\n", "é\r\n"]
}

test "an empty block is an empty example" {
  expect texts(each("", "+crlf", "+each-line"), "") == [""]
}

test "escapes count only when they're asked for" {
  line = `\\\n\r\t\x41\u{1F600}`
  expect texts("", "{line}\n") == [line]
  expect texts("+escapes", "{line}\n") == ["\\\n\r\tA😀"]
  expect texts("+escapes +crlf", "a\\\nb\\\\\nc\\\n") == ["ab\\\r\nc"]
}

test "a bad escape is a fault, which spares the other lines" {
  bad = each(`\q`, `\é`, `\x4`, `\x4é`, `\xGG`, `\u41`, `\u{41`, `\u{}`, `\u{110000}`)
  found = read(block_of("example valid +escapes +each-line", "a{bad}\nb\n"))
  expect found.faults.map(fault => fault.at) == [38] and found.examples.size == 1
}

test "each character knows its place in the draft" {
  example = read(block_of("example valid +escapes +crlf", "é\\x41b\nc\n")).examples[0]
  expect example.places == [32, 34, 38, 39, 39, 40, 41, 41] and example.place(8) == 41
}
