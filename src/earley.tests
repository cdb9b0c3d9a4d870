import ./grammar { Alternative, Symbol }

// In this shorthand, the digit n calls rule n, `?` is a gap, and any other character is itself.
fn grammar_of(rules: [Str]) -> Grammar {
  Grammar { rules: rules.map(rule => rule.split('|').map(x => symbols_of(x))) }
}

fn symbols_of(alternative: Str) -> Alternative {
  codes(alternative).map(code => {
    if Int('0') <= code <= Int('9') {
      Symbol.rule(code - Int('0'))
    } else if code == Int('?') {
      Symbol.gap(code)
    } else {
      Symbol.char(:range(code, code), code)
    }
  })
}

fn codes(text: Str) -> List<Int> { text.bytes.map(byte => Int(byte)) }

fn accepts(rules: [Str], text: Str) -> Bool {
  parse(grammar_of(rules), 0, codes(text)).accepts(codes(text))
}

test "an alternative that matches first doesn't hide a longer one" {
  expect accepts(["1c", each("a|ab", "ab|a")], each("ac", "abc"))
}

test "left recursion ends, whether it's direct, indirect or behind an empty rule" {
  expect accepts(["0+a|a"], "a+a+a") and not accepts(["0+a|a"], "a+a+")
  expect accepts(["1x|a", "0y"], "ayxyx")
  expect accepts(["10x|a", ""], "axx")
  expect not accepts(["0"], each("", "a"))
}

test "a rule that matches nothing serves callers that come after it has matched" {
  expect accepts(["111x", "2", ""], "x")
}

test "a rejection is at the farthest character of any reading" {
  outcome = parse(grammar_of(["ab|abcd|abce|a?"]), 0, codes("abcx"))
  expect outcome == Outcome {
    farthest: 3,
    can_end: false,
    expected: Set.of(codes("de")),
    gaps: Set.of(codes("?")),
  }
}

test "a match of only the beginning is rejected where it ends" {
  expect parse(grammar_of(["ab"]), 0, codes("abc"))
    == Outcome { farthest: 2, can_end: true, expected: Set(), gaps: Set() }
}

test "an example with billions of readings is still quick" {
  expect accepts(["00|a|"], "a".repeat(40))
}
