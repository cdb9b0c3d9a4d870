import ./earley { Outcome }
import ./helpers { book_of }
import ./model { Count, Pattern, Rules }

fn codes(text: Str) -> List<Int> { text.char_list().map(char => Int(char)) }

fn accepts(rules: Str, text: Str) -> Bool {
  earley.parse(translate(book_of(rules)).grammar, 0, codes(text)).accepts(codes(text))
}

fn elements(translation: Translation, labels: Set<Int>) -> Set<Text> {
  Set.of(labels.map(label => translation.sources[translation.labels[label].source].element.text))
}

// Every text of up to two characters, those of three that have just a and b, and two longer ones.
fn texts_and(longer: ShortText) -> List<Text> {
  chars = model.alphabet.char_list()
  var texts: List<Text> = [""]
  for at in 0..=chars.size { texts.append(chars.map(char => "{texts[at]}{char}")) }
  texts.append(["aaa", "aab", "aba", "abb", "baa", "bab", "bba", "bbb"])
  for kinds in [2, chars.size] {
    texts.push(longer.map(pick => "{chars[Int(pick) % kinds]}").join(""))
  }

  texts
}

type ShortText = List<u8> where it.size <= 7

fn expect_agreement(rules: Rules, texts: [Text]) {
  translation = translate(book_of(rules.abnf()))
  for text in texts {
    readings = rules.readings(text)
    farthest = readings.farthest(text)
    wanted = readings.wanted.filter(want => want.at == farthest and want.chars != "?")
    gaps = readings.wanted.filter(want => want.chars == "?")

    outcome = earley.parse(translation.grammar, 0, codes(text))
    expect outcome.accepts(codes(text)) == readings.ends.has(text.size)
    expect outcome.farthest == farthest and outcome.can_end == readings.ends.has(farthest)
    expect elements(translation, outcome.gaps) == Set.of(gaps.map(want => want.element))
    for is_later in [false, true] {
      labels = outcome.expected.keys()
        .filter(label => translation.labels[label].is_continuation == is_later)
      expect elements(translation, Set.of(labels))
        == Set.of(wanted.filter(want => (want.step > 0) == is_later).map(want => want.element))
    }
  }
}

test "verdicts, marks and expectations agree with the model" (rules: Rules, longer: ShortText) {
  expect_agreement(rules, texts_and(longer))
}

// Lists and near misses, and one that's drawn.
fn list_texts_and(drawn: ShortText) -> List<Text> {
  pieces = ["a", "b", ",", " ", "\t", "a,", "b,"]
  texts: List<Text> = [
    "", "a", ",", "a,", ",b", " a", "b ", "a,a", "b,,b", "a \t, a", "b,b,b", "ab,ba",
  ]
  texts + [drawn.map(pick => pieces[Int(pick) % pieces.size]).join("")]
}

test "a grammar that starts with a list agrees with the model" (
  rules: Rules,
  least: Count,
  more: Count?,
  drawn: ShortText,
) {
  expect_agreement(Rules { ..rules, p: :list(rules.p, least, more) }, list_texts_and(drawn))
}

// The list of `p` as an editor would write it out by hand.
fn by_hand(least: Int, most: Int?, ows: Str) -> Text {
  if most == 0 { return `""` }
  limit: Text = if most is some(count) { "{count - 1}" } else { "" }
  filled = "p {max(least - 1, 0)}*{limit}({ows} \",\" {ows} p)"
  if least == 0 { "[{filled}]" } else { filled }
}

fn verdict_and_mark(translation: Translation, text: Str) -> (Bool, Int) {
  outcome = earley.parse(translation.grammar, 0, codes(text))
  (outcome.accepts(codes(text)), outcome.farthest)
}

test "a list has the verdicts and marks of its written-out form" (
  rules: Rules,
  least: Count,
  more: Count?,
  drawn: ShortText,
) {
  ows = if rules.bodies(:ows).is_empty() { "*(SP / HTAB)" } else { "OWS" }
  short = Pattern.list(:call(:p), least, more).abnf()
  long = by_hand(least, more.map(count => least + count), ows)
  listed = translate(book_of("a = {short}\n{rules.abnf()}"))
  written_out = translate(book_of("a = {long}\n{rules.abnf()}"))
  for text in list_texts_and(drawn) {
    expect verdict_and_mark(listed, text) == verdict_and_mark(written_out, text)
  }
}

test "a counted repetition takes exactly the counts in its range" {
  for least in 0..=17 {
    for most in least..=20 {
      grammar = translate(book_of("a = {least}*{most}\"x\"")).grammar
      for count in 0..=22 {
        text = codes("x".repeat(count))
        outcome = earley.parse(grammar, 0, text)
        expect outcome.accepts(text) == (least <= count <= most)
        expect outcome.farthest == min(count, most)
      }
    }
  }
}

test "huge counts cost next to nothing" {
  expect accepts(`a = 2*9223372036854775807"x"`, "xxx")
  expect not accepts(`a = 9223372036854775807"x"`, "xxx")
  expect accepts(`a = 1000000000["x"]`, "xxx")
}

test "a list takes exactly the numbers of elements in its range" {
  for least in 0..=9 {
    for most in least..=10 {
      grammar = translate(book_of("a = {least}#{most}\"x\"")).grammar
      for count in 0..=12 {
        text = codes("x,".repeat(count).trim_suffix(","))
        outcome = earley.parse(grammar, 0, text)
        expect outcome.accepts(text) == (least <= count <= most)
        expect outcome.farthest == max(2 * min(count, most) - 1, 0)
      }
    }
  }
}

test "huge or deeply nested lists cost next to nothing" {
  expect accepts(`a = 2#9223372036854775807"x"`, "x,x, x")
  expect not accepts(`a = 9223372036854775807#"x"`, "x,x, x")
  expect accepts("a = {"1#(".repeat(100)}DIGIT{")".repeat(100)}", "1, 2")
}

test "changes to core rules don't reach a list's blanks" {
  rules = "a = #DIGIT\nSP = \"_\"\nHTAB = \"_\"\nWSP =/ \"_\""
  expect accepts(rules, "1 \t,\t 2") and not accepts(rules, each("1_,2", "1,_2", "1,\r\n 2"))
}

test "added alternatives count, even on a core rule" {
  expect accepts("a =/ WSP\na = \"x\"\nWSP =/ \"_\"", each("x", "X", " ", "\t", "_"))
}

test "a draft's own rule replaces a core rule" {
  rules = "a = digit HEXDIG\nDIGIT = \"x\""
  expect accepts(rules, "x1") and not accepts(rules, each("11", "xx"))
}

table Core | holds: Str          | lacks: Str {
  alpha    | "AZaz"              | "@[`\{"
  bit      | "01"                | "/2"
  char     | "\u{1}\u{7f}"       | "\u{0}\u{80}"
  cr       | "\r"                | "\n"
  ctl      | "\u{0}\u{1f}\u{7f}" | " ~\u{80}"
  digit    | "09"                | "/:"
  dquote   | "\""                | "'"
  hexdig   | "09AFaf"            | "/:@G`g"
  htab     | "\t"                | " "
  lf       | "\n"                | "\r"
  octet    | "\u{0}\u{ff}"       | "\u{100}"
  sp       | " "                 | "\t"
  vchar    | "!~"                | " \u{7f}"
  wsp      | " \t"               | "\n"
}

test "the core rules for one character have the right edges" {
  core = each(Core.all)
  expect core.holds.char_list().all(char => accepts("a = {core.name}", "{char}"))
  expect not core.lacks.char_list().any(char => accepts("a = {core.name}", "{char}"))
}

test "the core rules for line ends need both characters" {
  expect accepts("a = CRLF LWSP", "\r\n \r\n\t") and not accepts("a = CRLF", each("\n", "\r"))
  expect not accepts("a = LWSP", " \r\n")
}

test "whatever is left undefined is a gap, if a reading gets to it" {
  translation = translate(book_of("a = b / <c> / d / e / \"y\" f\nd = (\ne =/ SP"))
  outcome = earley.parse(translation.grammar, 0, codes("x"))
  expect elements(translation, outcome.gaps) == Set.of<Text>(["b", "<c>", "d", "e"])
}
