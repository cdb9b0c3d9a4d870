import ./drawn_standards { Home, Spread }
import ./helpers { Given, Holder, after_one_rule, findings_of, marked_text }
import ./report

const sample: Str = embed "../sample/draft.md"

test "the sample's faults are found, whichever line ending it has" {
  draft = sample.replace("\n", each("\n", "\r\n"))
  expect marked_text(draft) == [",5", `list   = number "," list`, `list   = number "," list`]
}

test "the sample passes once it's mended" {
  findings = findings_of(sample.replace("21,5", "21.5").replace(`list   = number "," list`, ""))
  expect findings.faults.is_empty() and findings.passes.size == 3
}

test "an invalid example doesn't pass just because a rule is missing" {
  findings = findings_of(sample.replace("month = ", "mnoth = "))
  undecided = findings.faults.filter(fault => fault.message.contains("can't be checked"))
  expect undecided.size == 2 and findings.passes.size == 1
}

fn with_faulty_block(info: Str) -> Text { after_one_rule("~~~{info}\nb = (\n~~~") }

test "a block that's nearly marked as rules is a fault" {
  info = each(`{.abnf}`, "abnf9110", "ABNF,numbered", "language-abnf", "httpabnf", "text abnf")
  expect marked_text(with_faulty_block(info)) == [info]
}

test "a block that's nearly marked as an example is a fault" {
  info = each(
    "example-valid",
    `{.example .valid}`,
    `{.example}`,
    "Examples",
    "exampleValid",
    "http,invalid",
    "invalid_example",
    "text\u{a0}valid",
  )
  expect marked_text(with_faulty_block(info)) == [info]
}

test "a block of anything else is left alone" {
  info = each("", "json", "text example", "sh validate.sh", `{.c}`)
  expect marked_text(with_faulty_block(info)).is_empty()
}

test "a lone CR doesn't hide a rule or an example" {
  expect marked_text("~~~abnf\na = SP ; one\rb = missing\n~~~\n") == ["\rb = missing"]
  expect marked_text("~~~abnf\na = SP\n~~~\ntext\r~~~example valid\rx\r~~~\n")
    == ["\r~~~example valid\rx\r~~~"]
}

test "what's left open in a list or a quote doesn't hide the examples after it" {
  (before, after) = each(("- ~~~", "- b\n  ~~~"), ("> ~~~", "> ~~~"), ("> <!--", "a --> b"))
  draft = after_one_rule("{before}\n\n```example valid\ny\n```\n\n{after}")
  expect marked_text(draft).has("y")
}

test "an example in a list or a quote is the text that Markdown shows" {
  (block, marked) = each(
    (">```example invalid\n> x\n>```", "x"),
    ("> ```example invalid\n > x\n> ```", "x"),
    ("-\t```example invalid\n    x\n    ```", "x"),
    ("1.  ```example valid\n\t\tx\n    ```", "\tx"),
  )
  expect marked_text(after_one_rule(block)) == [marked]
}

table Row     | text: Str {
  tildes      | "~~~"
  more_tildes | "~~~~~~"
  ticks       | "```"
  more_ticks  | "``````"
}

data Strays { before: List<(Holder, Row)>, after: List<(Holder, Row)> }

fn rows_of(strays: [(Holder, Row)]) -> Text {
  strays.map(((holder, row)) => holder.holding(row.text) + "\n").join("")
}

test "no stray rows let a faulty block pass" (strays: Strays, holder: Holder, fence: Row) {
  faulty = each("abnf\nb = nope", "example valid\ny", "example invalid\nx")
  block = holder.holding("{fence.text}{faulty}\n{fence.text}") + "\n"

  // One of these often closes what the others leave open.
  last = each(Row.all).text
  draft = after_one_rule(rows_of(strays.before) + block + rows_of(strays.after) + last)
  expect not findings_of(draft).faults.is_empty()
}

// Sound text that may follow a block. `@` stands for a row.
table Passage | text: Str {
  words       | "a"
  rules       | "~~~abnf\na =/ SP\n~~~"
  listing     | "~~~\n<pre>\na\n</pre>\n~~~"
  comment     | "<!--\n@\n-->"
  pre         | "<pre>\n@\n</pre>"
  script      | "<script>\n\n@\n@\n@\n</script>"
  diagram     | "<artwork>\nclient\n@\nserver\n</artwork>"
  in_figure   | "<figure>\n\t<artwork/>\n\t<sourcecode>\n@\n\t</sourcecode>\n</figure>"
  in_list     | "- <artwork>\n  @\n  </artwork>"
}

// A block whose last line is faulty.
table Split | info: Str                    | sound: Str | faulty: Str {
  rules     | "abnf"                       | "a =/ SP"  | "a =/ nope"
  valid     | "example valid +each-line"   | "x"        | "y"
  invalid   | "example invalid +each-line" | "y"        | "x"
}

fn Split.around(self, stray: Row, fence: Row) -> Text {
  "{fence.text}{@info}\n{@sound}\n{stray.text}\n{@faulty}\n{fence.text}"
}

test "a stray row in a block doesn't let it pass, whatever follows" (
  split: Split,
  stray: Row,
  fence: Row,
  holder: Holder,
  rest: List<(Passage, Row)>,
) {
  after = rest.map(((part, row)) => "\n{part.text.replace("@", row.text)}\n").join("")
  expect findings_of(after_one_rule(after)).faults.is_empty()

  block = holder.holding(split.around(stray, fence)) + "\n"
  expect not findings_of(after_one_rule(block + after)).faults.is_empty()
}

test "a row is a fence in indented code just if that code has had rules or examples" {
  (info, counts) = each(("abnf", true), ("Example valid", true), ("text", false))
  (gap, is_same_code) = each(
    ("", true),
    ("\n  \n", true),
    ("    a\n", true),
    ("    > - a\n", true),
    ("    ~~~text\n    ~~~\n", true),
    ("\na\n\n", false),
    ("a\n", false),
    ("# a\n", false),
    (">\n", false),
    ("```\n```\n", false),
  )
  block = each(Holder.mixed_code, :deep_code, :after_tag).holding("~~~{info}\n~~~")
  draft = "```abnf\na = *SP\n```\n    ~~~\n{block}\n{gap}{each("    ", "\t\t")}~~~"
  places: List<Int> = if counts and is_same_code { [draft.size] } else { [] }
  expect findings_of(draft).faults.map(fault => fault.at) == places
}

test "indented code ends with its quote, and a diagram in it doesn't close a stray row" {
  expect marked_text(after_one_rule(">     ~~~abnf\n>     ~~~\n\n>     ~~~")).is_empty()

  text = Split.valid.around(:tildes, :tildes) + "\n<artwork>\n~~~\n</artwork>"
  expect findings_of(after_one_rule(Holder.mixed_code.holding(text) + "\n")).faults
      .map(fault => fault.message)
    == ["this block has no closing fence"]
}

test "only a fence of rules or examples is a fault inside a block, and only if that's ignored" {
  line = each("```json", "```text example", "``abnf", "```abnf```", "a ```abnf", "-```abnf")
  expect marked_text(after_one_rule("~~~\n{line}\n~~~")).is_empty()
  expect marked_text(after_one_rule("~~~example invalid\n```abnf\n~~~")).is_empty()
  expect marked_text(after_one_rule("~~~abnf9110\n```abnf\n~~~")) == ["abnf9110"]
  expect marked_text(after_one_rule("~~~unclosed\n```abnf\n```")) == ["unclosed"]
}

table Line        | text: Str       | rule: Str | adds_to_core: Bool {
  defined         | "a = SP"        | "a"       | false
  added_to        | "a =/ HTAB"     | "a"       | false
  undefined       | "b =/ WSP"      | "b"       | false
  replaced        | "DIGIT = ALPHA" | "digit"   | false
  core            | "WSP =/ %x0B"   | "wsp"     | true
  other_core      | "alpha =/ b"    | "alpha"   | true
  unreadable_core | "wsp =/ ("      | "wsp"     | true
}

fn expect_start(lines: [Line], rule: Str) {
  draft = "```abnf\n{lines.map(line => line.text).join("\n")}\n```\n```example invalid\n```"
  expect findings_of(draft) == findings_of(draft, starts: [rule])
}

test "additions to core rules don't change the start, wherever they are" (lines: List<Line>) {
  first = lines.first() else return
  own = lines.first_where(line => not line.adds_to_core) else return expect_start(lines, first.rule)
  expect_start(lines, own.rule)
  for at, moved in lines {
    if moved.adds_to_core {
      expect_start([moved] + lines[..at] + lines[at + 1..], own.rule)
    }
  }
}

test "a rule that replaces a core rule is the draft's own, and so are the additions to it" {
  expect marked_text("~~~abnf\nWSP =/ a\na = SP\nWSP = HTAB\n~~~").is_empty()
}

// Each fault's message, for a draft that has these rules and then `rest`, with one standard, [S].
fn messages_with(
  standard: Str,
  rules: Str,
  rest: Str = "",
  extends: Bool = false,
  starts: [Text] = [],
) -> List<Text> {
  draft = "```abnf\n{rules}\n```\n{rest}"
  base: Str? = if extends { "s" } else { none }
  findings_of(draft, [Given { text: standard }], base, starts).faults
    .sorted_by(fault => fault.at)
    .map(fault => fault.message)
}

// Examples of the start rule, or of a named one, each on its own line.
fn examples_of(valid: Str, invalid: Str, rule: Str = "") -> Text {
  "```example valid {rule} +each-line\n{valid}\n```\n```example invalid {rule} +each-line\n{invalid}\n```\n"
}

test "each file's names are its own, and so are its changes to core rules" {
  standard = "a = b DIGIT WSP\nb = \"s\"\nWSP =/ \"_\""
  rules = "a = b DIGIT WSP\na =/ <A, [s]>\nb = \"d\"\nDIGIT = \"x\""
  expect messages_with(standard, rules, examples_of("dx \ns1_", "dx_\nd1 \nsx ")).is_empty()
  expect messages_with("a = b", "b = <a, [S]>") == ["`b` is used in `a`, but never defined"]
  expect messages_with("b = SP", "a = b") == ["`b` is used in `a`, but never defined"]
}

test "a core rule can only be cited from a standard that changes it" {
  expect messages_with("WSP =/ %x0B", "a = <wsp, [S]> <Digit, [s]> 0<b, [S]>")
    == ["`a` is incomplete: [s] has no rule named `Digit`"]
}

test "a standard's rule is checked for each kind of fault, if anything leads to it" {
  (faulty, message) = each(
    ("c = @d", "expected a name, a string, a % value or a group, but found `@`"),
    ("c = d", "`d` is used in `c`, but never defined"),
    ("c = <d>", "`c` is incomplete: <d> is prose, and not grammar"),
    ("c = <d, [S]>", "`c` is incomplete: [S] has no rule named `d`"),
    ("c =/ SP", "`c` is added to with =/, but never defined"),
    ("c = SP\nc = LF", "`c` is defined again, differently"),
    ("c = c", "`c` can never finish, whichever alternative is taken"),
  )
  standard = "sound = SP\nb = [c]\n{faulty}"
  expect messages_with(standard, "a = <sound, [S]>").is_empty()
  expect messages_with(standard, each("a = <b, [S]>", "a = 0<c, [S]>")) == [message]

  // The draft's rule is unreachable, or has a syntax error.
  expect messages_with(standard, each("a = SP\nz = <b, [S]>", "a = (<b, [S]>"))[1..] == [message]
}

// A line that carries on a rule.
table Sequel | text: Str {
  name       | "DIGIT"
  names      | "DIGIT CRLF"
  own_name   | "line / SP"
  choice     | "/ SP"
  count      | "1DIGIT"
  string     | `ALPHA "=" %s"=/"`
  prose      | "BIT 0<a = b>"
  comment    | "SP ; a = b"
}

// What follows the name of a rule that nothing leads to.
table Spare  | text: Str {
  sound      | " = SP"
  late_sign  | "\n  =/ SP"
  unfinished | " = SP /\n  LF /"
  other_sign | " := SP"
  late_slip  | "\n  := SP"
}

type Indent = Int where 0 <= it <= 3

// `lost` loses its indentation, and the rest of the standard keeps its margin.
data Slip { margin: Indent, before: List<Sequel>, lost: Sequel, after: List<Sequel> }

test "no draft passes on part of a rule whose line lost its indentation" (
  slip: Slip,
  spares: List<Spare>,
  home: Home,
) {
  margin = " ".repeat(slip.margin)
  head = "{home.before}{margin}line = LF / SP\n"
    + slip.before.map(line => "{margin}  {line.text}\n").join("")
  var tail = slip.after.map(line => "{margin}  {line.text}\n").join("")
  for number, spare in spares {
    tail.add("{margin}spare{number}{spare.text.replace("\n", "\n{margin}")}\n")
  }

  draft = "```abnf\na = <line, [S]>\n```\n"
  for (indent, fault_count) in [("{margin}  ", 0), ("", 1)] {
    text = "{head}{indent}{slip.lost.text}\n{tail}{home.after}"
    expect findings_of(draft, [Given { file_name: home.file_name, text }]).faults.size
      == fault_count
  }
}

test "a standard's rule with no = has a draft's syntax error, once, whatever leads to it" {
  rule = each("b", "b c", "b\n  c", `b "=" <=> ; =`, "b: SP", "b <c, [S]>")
  in_draft = messages_with("c = SP", rule)
  expect in_draft.size == 1

  (rules, extends) = each(("a = SP", false), ("a = <b, [S]>", false), ("a = b\nb =/ SP", true))
  expect messages_with("c = SP\n{rule}", rules, "", extends) == in_draft
}

test "a line that lost its indentation doesn't take the = of the rule after it for its own" {
  standard = "  line = SP\nDIGIT CRLF\n  spare\n    = SP"
  expect messages_with(standard, "a = <line, [S]>") == ["expected `=` or `=/`, but found `CRLF`"]
}

test "a standard's unused rule with an = is ignored, wherever that is" {
  rule = each("b := SP", "b c = SP", "b\n  = (", "b\n  =/ (", "b c\n  = SP", "b\n  c d = SP")
  margin = each("", "   ")
  expect messages_with("{margin}c = SP\n{rule}".replace("\n", "\n{margin}"), "a = <c, [S]>")
    .is_empty()
}

test "a standard's rules aren't the draft's" {
  expect messages_with("a = SP", "") == ["the draft has no rules in a block that's marked abnf"]
  expect messages_with("b = SP", "a = <b, [S]>", "```example valid b\n \n```")
    == ["this example is of `b`, which the draft never defines"]
}

test "a base's rule comes ahead of a core rule, and after the draft's own" {
  base = "DIGIT = \"b\"\nWSP =/ \"_\"\nc = \"c\""
  rules = "a = DIGIT / WSP / c / BIT\nc =/ \"e\"\nc = \"d\"\nc =/ \"!\" <c, [S]>"
  expect messages_with(base, rules, examples_of("b\n_\n \nd\ne\n0\n!c", "2\nc\n!e"), true)
    .is_empty()
}

test "an addition reaches all that use the base's rule, and has the draft's names" {
  base = "whole = part DIGIT\npart = \"p\"\npart =/ word\nword = \"b\""
  rules = "a = <whole, [S]> / DIGIT\npart =/ word\nword = \"d\"\nDIGIT =/ \"x\""
  examples = examples_of("p1\nb1\nd1\nx", "px") + examples_of("d1", "px", "whole")
  expect messages_with(base, rules, examples, true).is_empty()
}

test "an example, a start or an addition makes a base's rule needed" {
  base = "b = SP / c\nc = missing"
  faulty: List<Text> = ["`missing` is used in `c`, but never defined"]
  expect messages_with(base, "a = SP", "", true).is_empty()
  expect messages_with(base, "a = SP", "```example valid b\n \n```", true) == faulty
  expect messages_with(base, "a = SP", "", true, ["a", "B"]) == faulty
  expect messages_with(base, "a = SP\nb =/ LF", "", true) == faulty
  expect messages_with(base, "a = SP", "", false, ["b"]) fails UnknownStart { name: "b" }
}

test "what's added to a base's rule is reachable, but isn't named as a start" {
  rules = "WSP =/ %x0B\na = SP\nb =/ c\nc = SP\nd = b\nLF =/ CR\ne =/ SP"
  expect messages_with("WSP = SP\nb = SP", rules, "", true) == [
    "`d` can't be reached from `a`",
    "`LF` can't be reached from `a`",
    "`e` is added to with =/, but never defined",
    "`e` can't be reached from `a`",
  ]
}

test "a draft with no rules doesn't pass on its base's" {
  expect messages_with("b = SP", "", "", true, ["b"])
    == ["the draft has no rules in a block that's marked abnf"]
}

test "a list has its own file's OWS, or else spaces and tabs" {
  extends = each(false, true)
  rules = "a = \"d\" 1#DIGIT / <b, [S]>\nOWS = *\"_\""
  list = "b = \"s\" 1#DIGIT"
  expect messages_with(list, rules, examples_of("d1_,2\ns1 ,\t2", "d1 ,2\ns1_,2"), extends)
    .is_empty()

  examples = examples_of("d1_,2\ns1-,2", "d1-,2\ns1_,2\ns1 ,2")
  expect messages_with("{list}\nOWS = *\"-\"", rules, examples, extends).is_empty()
}

test "a draft's lists have a standard's OWS only if that's its base" {
  standard = "OWS = *\"-\""
  expect messages_with(standard, "a = #DIGIT", examples_of("1 ,2", "1-,2")).is_empty()
  expect messages_with(standard, "a = #DIGIT", examples_of("1-,2", "1 ,2"), true).is_empty()
}

test "an addition to the base's OWS reaches the lists of both files" {
  rules = "a = #DIGIT / b\nOWS =/ \"_\""
  expect messages_with("b = #ALPHA\nOWS = *SP", rules, examples_of("1_, 2\nx_, y", "1,\t2"), true)
    .is_empty()
}

test "a list makes its standard's OWS needed" {
  standard = "b = #DIGIT\nc = DIGIT\nOWS = missing"
  faulty: List<Text> = ["`missing` is used in `OWS`, but never defined"]
  expect messages_with(standard, "a = #<c, [S]>").is_empty()
  expect messages_with(standard, "a = <b, [S]>") == faulty
  expect messages_with(standard, "a = #c", "", true) == faulty
}

test "a list doesn't fall back on spaces and tabs if OWS is faulty" {
  (faulty, message) = each(
    ("OWS = SP)", "expected `/` or the end of the rule, but found `)`"),
    ("OWS =/ LF", "`OWS` is added to with =/, but never defined"),
    ("OWS = <OWS, [S]>", "`OWS` is incomplete: [S] has no rule named `OWS`"),
  )
  expect messages_with("b = SP", "a = #DIGIT\n{faulty}", "```example invalid\n1 2\n```") == [
    message,
    "this example can't be checked while the grammar is incomplete. So far, `a` rejects it at character 2, \" \"",
  ]
}

test "a grammar means the same, however it's spread over files" (spread: Spread) {
  texts = [
    "", "a", "b", "1", "!", "aa", "ab", "ba", "bB", "B1", "11", "aBa", "abb", "aaaa", ",", "a,b",
    "1 , 1",
  ]
  head = "```abnf\n{spread.draft_rules()}```\n```example invalid +each-line\n"
  draft = head + texts.join("\n") + "\n```"
  given = Home.all.map(home => Given {
    label: home.name,
    file_name: home.file_name,
    text: spread.standard(home),
  })

  findings = findings_of(draft, given, base: "base")
  accounts = (findings.faults + findings.passes)
    .filter(account => account.message.starts_with("this example"))
    .sorted_by(account => account.at)
  expect accounts.size == texts.size

  var line_at = head.size
  for number, text in texts {
    readings = spread.rules.readings(text)
    farthest = readings.farthest(text)
    is_accepted = readings.ends.has(text.size)
    met_gap = readings.wanted.any(want => want.chars == "?")

    account = accounts[number]
    expect account.message.ends_with("accepts it") == is_accepted
    expect findings.passes.has(account) == not (is_accepted or met_gap)
    expect account.at == line_at + (if is_accepted { 0 } else { farthest })
    line_at += text.size + 1
  }
}

test "a damaged draft still gets a report" (changes: List<(u16, Char?)>, cut: u16?) {
  var chars = sample.char_list()
  for (position, replacement) in changes.first_items(20) {
    at = Int(position) % chars.size
    if replacement is some(char) { chars[at] = char } else { _ = chars.remove(at) }
  }

  if cut is some(size) { chars.truncate(Int(size) % chars.size) }
  draft = chars.map(char => "{char}").join("")
  findings = findings_of(draft)
  printed = report.write("d.md", draft, Library(draft), findings, shows_passes: true)
  expect printed.lines().count(line => line.starts_with("d.md:"))
    == findings.faults.size + findings.passes.size
}
