// A stray row of tildes or backticks never lets a faulty draft pass.
import ./helpers { Holder, after_one_rule, findings_of, marked_text }

table Row     | text: Str {
  tildes      | "~~~"
  more_tildes | "~~~~~~"
  ticks       | "```"
  more_ticks  | "``````"
}

data Strays { before: List<(Holder, Row)>, after: List<(Holder, Row)> }

fn rows_of(strays: [(Holder, Row)]) -> Text {
  strays.map(((holder, row)) => holder.holding(row.text) + "\n").join("")
}

test "no stray rows let a faulty block pass" (strays: Strays, holder: Holder, fence: Row) {
  faulty = each("abnf\nb = nope", "example valid\ny", "example invalid\nx")
  block = holder.holding("{fence.text}{faulty}\n{fence.text}") + "\n"

  // One of these often closes what the others leave open.
  last = each(Row.all).text
  draft = after_one_rule(rows_of(strays.before) + block + rows_of(strays.after) + last)
  expect not findings_of(draft).faults.is_empty()
}

// Sound text that may follow a block. `@` stands for a row.
table Passage | text: Str {
  words       | "a"
  rules       | "~~~abnf\na =/ SP\n~~~"
  listing     | "~~~\n<pre>\na\n</pre>\n~~~"
  comment     | "<!--\n@\n-->"
  pre         | "<pre>\n@\n</pre>"
  script      | "<script>\n\n@\n@\n@\n</script>"
  diagram     | "<artwork>\nclient\n@\nserver\n</artwork>"
  in_figure   | "<figure>\n\t<artwork/>\n\t<sourcecode>\n@\n\t</sourcecode>\n</figure>"
  in_list     | "- <artwork>\n  @\n  </artwork>"
}

// A block whose last line is faulty.
table Split | info: Str                    | sound: Str | faulty: Str {
  rules     | "abnf"                       | "a =/ SP"  | "a =/ nope"
  valid     | "example valid +each-line"   | "x"        | "y"
  invalid   | "example invalid +each-line" | "y"        | "x"
}

fn Split.around(self, stray: Row, fence: Row) -> Text {
  "{fence.text}{@info}\n{@sound}\n{stray.text}\n{@faulty}\n{fence.text}"
}

test "a stray row in a block doesn't let it pass, whatever follows" (
  split: Split,
  stray: Row,
  fence: Row,
  holder: Holder,
  rest: List<(Passage, Row)>,
) {
  after = rest.map(((part, row)) => "\n{part.text.replace("@", row.text)}\n").join("")
  expect findings_of(after_one_rule(after)).faults.is_empty()

  block = holder.holding(split.around(stray, fence)) + "\n"
  expect not findings_of(after_one_rule(block + after)).faults.is_empty()
}

test "a row is a fence in indented code just if that code has had rules or examples" {
  (info, counts) = each(("abnf", true), ("Example valid", true), ("text", false))
  (gap, is_same_code) = each(
    ("", true),
    ("\n  \n", true),
    ("    a\n", true),
    ("    > - a\n", true),
    ("    ~~~text\n    ~~~\n", true),
    ("\na\n\n", false),
    ("a\n", false),
    ("# a\n", false),
    (">\n", false),
    ("```\n```\n", false),
  )
  block = each(Holder.mixed_code, :deep_code, :after_tag).holding("~~~{info}\n~~~")
  draft = "```abnf\na = *SP\n```\n    ~~~\n{block}\n{gap}{each("    ", "\t\t")}~~~"
  places: List<Int> = if counts and is_same_code { [draft.size] } else { [] }
  expect findings_of(draft).faults.map(fault => fault.at) == places
}

test "indented code ends with its quote, and a diagram in it doesn't close a stray row" {
  expect marked_text(after_one_rule(">     ~~~abnf\n>     ~~~\n\n>     ~~~")).is_empty()

  text = Split.valid.around(:tildes, :tildes) + "\n<artwork>\n~~~\n</artwork>"
  expect findings_of(after_one_rule(Holder.mixed_code.holding(text) + "\n")).faults
      .map(fault => fault.message)
    == ["this block has no closing fence"]
}
