import ./markdown

fn rules_of(text: Str) -> Rules { read(markdown.split_lines(text)) }

// Writes an expression with every group and count spelled out.
fn shape(expr: Expr) -> Text {
  match expr {
    :choice(alternatives) => "({alternatives.map(each_one => shape(each_one)).join(" / ")})"
    :sequence(parts) => "({parts.map(part => shape(part)).join(" ")})"
    :repeat(inside, least, some(most)) => "{least}*{most}{shape(inside)}"
    :repeat(inside, least, none) => "{least}*{shape(inside)}"
    :list(element, least, some(most), _) => "{least}#{most}{shape(element)}"
    :list(element, least, none, _) => "{least}#{shape(element)}"
    :name(span) | :prose(span, _) | :chars(_, span) => span.text
  }
}

fn shapes(text: Str) -> List<Text> {
  rules_of(text).definitions.map(rule => {
    body: Text = if rule.body is some(expr) { shape(expr) } else { "?" }
    "{rule.name.text} {if rule.is_addition { "=/" } else { "=" }} {body}"
  })
}

fn chars_of(element: Str) -> List<CharSet> {
  some(:chars(chars, _)) = rules_of("a = {element}").definitions[0].body else panic("not chars")
  chars
}

fn faults_of(text: Str) -> List<Text> {
  rules = rules_of(text)
  (rules.faults + rules.definitions.filter_map(one => one.syntax_error?.value)).map(
    fault => "{fault.at}: {fault.message}"
  )
}

test "repetition binds tighter than a sequence, and a sequence than a choice" {
  expect shapes(`a = b *c / 2d 1*(e / f) [g h] *3i <j;k> ";"`)
    == [`a = ((b 0*c) / (2*2d 1*(e / f) 0*1(g h) 0*3i <j;k> ";"))`]
}

test "a list's count has the same defaults as a repetition's" {
  expect shapes(`a = #b 1#c / #3d 2#4("#" / #<e#>) ; #`)
    == [`a = ((0#b 1#c) / (0#3d 2#4("#" / 0#<e#>)))`]
}

test "a rule goes on over indented lines, comments and blank lines" {
  expect shapes("  a = b ; one\n\n; two\n\t/ c\n   d\n     a =/ f\ng\n = h")
    == ["a = (b / (c d))", "a =/ f", "g = h"]
}

test "a tab indents to the next multiple of eight columns" {
  expect shapes("  \ta = b\n\t c") == ["a = (b c)"]
}

test "strings ignore case unless they're marked" {
  expect chars_of(each(`"a["`, `%i"A["`, `%I"a["`))
    == [CharSet.either(97, 65), CharSet.range(91, 91)]
  expect chars_of(each(`%s"a"`, `%S"a"`)) == [CharSet.range(97, 97)]
  expect chars_of(`""`).is_empty()
}

test "numbers are read in each base" {
  expect chars_of(each("%x30-39", "%D48-57", "%b110000-111001")) == [CharSet.range(48, 57)]
  expect chars_of("%x0d.10FFFF") == [CharSet.range(13, 13), CharSet.range(0x10FFFF, 0x10FFFF)]
}

fn citations_of(element: Str) -> List<Citation> {
  rules_of("a = {element}").definitions[0].citations
}

test "a citation has a name and a comma, and its label is in the first square brackets" {
  element = each(
    "<b-1, see [Uri], Section 3 [X]>",
    "<b-1,[Uri]>",
    "*(c / [0<b-1, [Uri]>])",
    "(<b-1, [Uri]>",
  )
  expect citations_of(element) == [Citation { name: "b-1", label: "Uri" }]
}

test "other prose cites nothing" {
  element = each(
    "<>",
    "<, [U]>",
    "<b [U]>",
    "<b c, [U]>",
    "< b, [U]>",
    "<1b, [U]>",
    "<b, U>",
    "<b, [U>",
    `"<b, [U]>"`,
  )
  expect citations_of(element).is_empty()
}

table Slip       | rule: Str                  | fault: Str {
  no_name        | `= b`                      | "0: expected a rule's name, but found `=`"
  other_notation | `a ::= b`                  | "2: expected `=` or `=/`, but found `:`"
  bar            | `a = b | c`                | "6: expected `/` or the end of the rule, but found `|`"
  no_alternative | `a = b /`                  | "7: expected a name, a string, a % value or a group, but the rule ends here"
  wrong_bracket  | `a = (b]`                  | "6: expected `)`, but found `]`"
  postfix_star   | `a = b* c`                 | "5: expected a space, but found `*`"
  loose_star     | `a = b * c`                | "7: expected what `*` repeats, right after it"
  open_string    | `a = "`                    | "5: expected a closing `\"`, but the line ends here"
  open_prose     | `a = <b`                   | "6: expected a closing `>`, but the line ends here"
  curly_quote    | `a = b “c”`                | "6: expected `/` or the end of the rule, but found `“`"
  not_ascii      | `a = "é"`                  | "4: `\"é\"` may only hold printable ASCII, so write the rest as %x values"
  backward_count | `a = 3*2b`                 | "4: `3*2` has a minimum above its maximum"
  huge_count     | `a = 9223372036854775808b` | "4: `9223372036854775808` is too large a count"
  no_base        | `a = %41`                  | "4: `%41` should begin with %b, %d or %x"
  wrong_digit    | `a = %d4A`                 | "4: `%d4A` should be a number, a range or a dotted series in base 10"
  backward_range | `a = %x39-30`              | "4: `%x39-30` is a range that runs backward"
  beyond_unicode | `a = %x110000`             | "4: `%x110000` is beyond the last character, %x10FFFF"
}

test "a syntax error says what was expected, and where" {
  slip = each(Slip.all)
  expect faults_of(slip.rule) == [slip.fault]
}

test "a list has the same syntax errors as a repetition" {
  rule = each(
    "a = b* c",
    "a = b * c",
    "a = 1*",
    "a = (*)",
    "a = 3*2b",
    "a = **b",
    "a = 1*2*3b",
    "a = *9223372036854775808b",
    "*a = b",
  )
  expect not faults_of(rule).is_empty()
  expect faults_of(rule.replace("*", "#")) == faults_of(rule).map(fault => fault.replace("*", "#"))
}

test "a rule with a syntax error keeps its name and mentions, and spares the next rule" {
  text = "a = b (c\nd = e"
  expect shapes(text) == ["a = ?", "d = e"]
  expect rules_of(text).definitions[0].mentions.map(name => name.text) == ["b", "c"]
}

test "a syntax error stays with its rule, unless that has no name" {
  rules = rules_of("a = (\n= b\nc = d")
  expect rules.definitions.map(one => one.syntax_error?.at) == [some(5), none]
  expect rules.faults.map(fault => fault.at) == [6]
}

test "nesting that's too deep is a fault and not a crash" {
  expect faults_of("a = {"(".repeat(999)}b{")".repeat(999)}").is_empty()
  expect faults_of("a = {"(".repeat(100_000)}") == ["0: groups are nested 1000 deep"]
}

test "a damaged rule is read or refused" (position: u8, damage: Char) {
  rule = `a =/ 1*2(b / %s"c") [%x30-39 %d1.2] <e> ; f`
  at = Int(position) % rule.size
  text = "{rule[..at]}{damage}{rule[at + 1..]}"
  expect rules_of(text).definitions.all(one => one.body is not none)
    or not faults_of(text).is_empty()
}
