import ./checker { UnknownStart }
import ./drawn_standards { Home, Spread }
import ./helpers { Given, after_one_rule, examples_of, findings_of, marked_text, messages_with }

// --- Faults of reading ---

// The draft cites nothing, so these are just the faults that count whatever leads to them.
fn marked_in(file_name: Str, text: Str) -> List<Text> {
  marked_text(after_one_rule(""), [Given { file_name, text }])
}

test "a standard's examples and named rules have no faults of reading" {
  block = each(
    "example valid\ny",
    "example valid abnf-rule\ny",
    "example invalid +escapes\n\\q",
    "example valid +unknown\ny",
    "example\ny",
    "abnf\nb = @c",
  )
  expect marked_in("s.md", after_one_rule("```{block}\n```")).is_empty()
}

test "any other fault in reading a standard counts" {
  (text, marked) = each(
    ("```abnf\n/ SP\n```", "/ SP"),
    ("```abnf\nb = SP", "abnf"),
    ("```example valid\ny", "example valid"),
    ("```abnf9110\nb = SP\n```", "abnf9110"),
    ("```abnf invalid\nb = SP\n```", "abnf invalid"),
    ("~~~\n```abnf\nb = SP\n```\n~~~", "abnf"),
    ("~~~ valid range ~~~\n```abnf\nb = SP\n```\n~~~", "abnf"),
    ("<sourcecode type=abnf/>", "<sourcecode type=abnf/>"),
    ("<!--", "<!--"),
    ("a\rb", "\rb"),
  )
  expect marked_in("s.md", after_one_rule(text)) == [marked]
}

test "an .abnf file is one block of rules, and has no Markdown" {
  expect marked_in("s.abnf", "    a = SP\r\n\r\nb = (\r\n").is_empty()
  expect marked_in("s.abnf", "a = SP\n# b\n```\n") == ["# b", "```"]
  expect marked_in("s.abnf", "a = SP ; one\rb = SP") == ["\rb = SP"]
}

// --- Lines that have lost their indentation ---

test "a standard's rule with no = has a draft's syntax error, once, whatever leads to it" {
  rule = each("b", "b c", "b\n  c", `b "=" <=> ; =`, "b: SP", "b <c, [S]>")
  in_draft = messages_with("c = SP", rule)
  expect in_draft.size == 1

  (rules, extends) = each(("a = SP", false), ("a = <b, [S]>", false), ("a = b\nb =/ SP", true))
  expect messages_with("c = SP\n{rule}", rules, "", extends) == in_draft
}

test "a standard's rule with no = is a fault even if the draft has no rules" {
  expect messages_with("b = (\nc d", "", "", true, ["b"]) == [
    "the draft has no rules in a block that's marked abnf",
    "expected `=` or `=/`, but found `d`",
  ]
}

test "a line that lost its indentation doesn't take the = of the rule after it for its own" {
  standard = "  line = SP\nDIGIT CRLF\n  spare\n    = SP"
  expect messages_with(standard, "a = <line, [S]>") == ["expected `=` or `=/`, but found `CRLF`"]
}

test "a standard's unused rule with an = is ignored, wherever that is" {
  rule = each("b := SP", "b c = SP", "b\n  = (", "b\n  =/ (", "b c\n  = SP", "b\n  c d = SP")
  margin = each("", "   ")
  expect messages_with("{margin}c = SP\n{rule}".replace("\n", "\n{margin}"), "a = <c, [S]>")
    .is_empty()
}

// A line that carries on a rule.
table Sequel | text: Str {
  name       | "DIGIT"
  names      | "DIGIT CRLF"
  own_name   | "line / SP"
  choice     | "/ SP"
  count      | "1DIGIT"
  string     | `ALPHA "=" %s"=/"`
  prose      | "BIT 0<a = b>"
  comment    | "SP ; a = b"
}

// What follows the name of a rule that nothing leads to.
table Spare  | text: Str {
  sound      | " = SP"
  late_sign  | "\n  =/ SP"
  unfinished | " = SP /\n  LF /"
  other_sign | " := SP"
  late_slip  | "\n  := SP"
}

type Indent = Int where 0 <= it <= 3

// `lost` loses its indentation, and the rest of the standard keeps its margin.
data Slip { margin: Indent, before: List<Sequel>, lost: Sequel, after: List<Sequel> }

test "no draft passes on part of a rule whose line lost its indentation" (
  slip: Slip,
  spares: List<Spare>,
  home: Home,
) {
  margin = " ".repeat(slip.margin)
  head = "{home.before}{margin}line = LF / SP\n"
    + slip.before.map(line => "{margin}  {line.text}\n").join("")
  var tail = slip.after.map(line => "{margin}  {line.text}\n").join("")
  for number, spare in spares {
    tail.add("{margin}spare{number}{spare.text.replace("\n", "\n{margin}")}\n")
  }

  draft = "```abnf\na = <line, [S]>\n```\n"
  for (indent, fault_count) in [("{margin}  ", 0), ("", 1)] {
    text = "{head}{indent}{slip.lost.text}\n{tail}{home.after}"
    expect findings_of(draft, [Given { file_name: home.file_name, text }]).faults.size
      == fault_count
  }
}

// --- Citing ---

test "each file's names are its own, and so are its changes to core rules" {
  standard = "a = b DIGIT WSP\nb = \"s\"\nWSP =/ \"_\""
  rules = "a = b DIGIT WSP\na =/ <A, [s]>\nb = \"d\"\nDIGIT = \"x\""
  expect messages_with(standard, rules, examples_of("dx \ns1_", "dx_\nd1 \nsx ")).is_empty()
  expect messages_with("a = b", "b = <a, [S]>") == ["`b` is used in `a`, but never defined"]
  expect messages_with("b = SP", "a = b") == ["`b` is used in `a`, but never defined"]
}

test "a core rule can only be cited from a standard that changes it" {
  expect messages_with("WSP =/ %x0B", "a = <wsp, [S]> <Digit, [s]> 0<b, [S]>")
    == ["`a` is incomplete: [s] has no rule named `Digit`"]
}

test "a standard's rule is checked for each kind of fault, if anything leads to it" {
  (faulty, message) = each(
    ("c = @d", "expected a name, a string, a % value or a group, but found `@`"),
    ("c = d", "`d` is used in `c`, but never defined"),
    ("c = <d>", "`c` is incomplete: <d> is prose, and not grammar"),
    ("c = <d, [S]>", "`c` is incomplete: [S] has no rule named `d`"),
    ("c =/ SP", "`c` is added to with =/, but never defined"),
    ("c = SP\nc = LF", "`c` is defined again, differently"),
    ("c = c", "`c` can never finish, whichever alternative is taken"),
  )
  standard = "sound = SP\nb = [c]\n{faulty}"
  expect messages_with(standard, "a = <sound, [S]>").is_empty()
  expect messages_with(standard, each("a = <b, [S]>", "a = 0<c, [S]>")) == [message]

  // The draft's rule is unreachable, or has a syntax error.
  expect messages_with(standard, each("a = SP\nz = <b, [S]>", "a = (<b, [S]>"))[1..] == [message]
}

test "a standard's rules aren't the draft's" {
  expect messages_with("a = SP", "") == ["the draft has no rules in a block that's marked abnf"]
  expect messages_with("b = SP", "a = <b, [S]>", "```example valid b\n \n```")
    == ["this example is of `b`, which the draft never defines"]
}

// --- Extending ---

test "a base's rule comes ahead of a core rule, and after the draft's own" {
  base = "DIGIT = \"b\"\nWSP =/ \"_\"\nc = \"c\""
  rules = "a = DIGIT / WSP / c / BIT\nc =/ \"e\"\nc = \"d\"\nc =/ \"!\" <c, [S]>"
  expect messages_with(base, rules, examples_of("b\n_\n \nd\ne\n0\n!c", "2\nc\n!e"), true)
    .is_empty()
}

test "an addition reaches all that use the base's rule, and has the draft's names" {
  base = "whole = part DIGIT\npart = \"p\"\npart =/ word\nword = \"b\""
  rules = "a = <whole, [S]> / DIGIT\npart =/ word\nword = \"d\"\nDIGIT =/ \"x\""
  examples = examples_of("p1\nb1\nd1\nx", "px") + examples_of("d1", "px", "whole")
  expect messages_with(base, rules, examples, true).is_empty()
}

test "an example, a start or an addition makes a base's rule needed" {
  base = "b = SP / c\nc = missing"
  faulty: List<Text> = ["`missing` is used in `c`, but never defined"]
  expect messages_with(base, "a = SP", "", true).is_empty()
  expect messages_with(base, "a = SP", "```example valid b\n \n```", true) == faulty
  expect messages_with(base, "a = SP", "", true, ["a", "B"]) == faulty
  expect messages_with(base, "a = SP\nb =/ LF", "", true) == faulty
  expect messages_with(base, "a = SP", "", false, ["b"]) fails UnknownStart { name: "b" }
}

test "what's added to a base's rule is reachable, but isn't named as a start" {
  rules = "WSP =/ %x0B\na = SP\nb =/ c\nc = SP\nd = b\nLF =/ CR\ne =/ SP"
  expect messages_with("WSP = SP\nb = SP", rules, "", true) == [
    "`d` can't be reached from `a`",
    "`LF` can't be reached from `a`",
    "`e` is added to with =/, but never defined",
    "`e` can't be reached from `a`",
  ]
}

test "a draft with no rules doesn't pass on its base's" {
  expect messages_with("b = SP", "", "", true, ["b"])
    == ["the draft has no rules in a block that's marked abnf"]
}

// --- Citing and extending, against the model ---

test "a grammar means the same, however it's spread over files" (spread: Spread) {
  texts = [
    "", "a", "b", "1", "!", "aa", "ab", "ba", "bB", "B1", "11", "aBa", "abb", "aaaa", ",", "a,b",
    "1 , 1",
  ]
  head = "```abnf\n{spread.draft_rules()}```\n```example invalid +each-line\n"
  draft = head + texts.join("\n") + "\n```"
  given = Home.all.map(home => Given {
    label: home.name,
    file_name: home.file_name,
    text: spread.standard(home),
  })

  findings = findings_of(draft, given, base: "base")
  accounts = (findings.faults + findings.passes)
    .filter(account => account.message.starts_with("this example"))
    .sorted_by(account => account.at)
  expect accounts.size == texts.size

  var line_at = head.size
  for number, text in texts {
    readings = spread.rules.readings(text)
    farthest = readings.farthest(text)
    is_accepted = readings.ends.has(text.size)
    met_gap = readings.wanted.any(want => want.chars == "?")

    account = accounts[number]
    expect account.message.ends_with("accepts it") == is_accepted
    expect findings.passes.has(account) == not (is_accepted or met_gap)
    expect account.at == line_at + (if is_accepted { 0 } else { farthest })
    line_at += text.size + 1
  }
}
