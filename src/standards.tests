// Where each fault in reading the standard is, as the text from there to the end of its line.
fn marked_text(file_name: Str, text: Str) -> List<Text> {
  var library = Library("a draft")
  library.add("S", file_name, text)
  library.faults.map(fault => text[fault.at - library.standards[0].at..].cut('\n').0)
}

fn after_a_rule(text: Str) -> Text { "```abnf\na = SP\n```\n{text}\n" }

test "a standard's examples and named rules have no faults of reading" {
  block = each(
    "example valid\ny",
    "example valid abnf-rule\ny",
    "example invalid +escapes\n\\q",
    "example valid +unknown\ny",
    "example\ny",
    "abnf\nb = @c",
  )
  expect marked_text("s.md", after_a_rule("```{block}\n```")).is_empty()
}

test "any other fault in reading a standard counts" {
  (text, marked) = each(
    ("```abnf\n/ SP\n```", "/ SP"),
    ("```abnf\nb = SP", "abnf"),
    ("```example valid\ny", "example valid"),
    ("```abnf9110\nb = SP\n```", "abnf9110"),
    ("```abnf invalid\nb = SP\n```", "abnf invalid"),
    ("~~~\n```abnf\nb = SP\n```\n~~~", "abnf"),
    ("~~~ valid range ~~~\n```abnf\nb = SP\n```\n~~~", "abnf"),
    ("<sourcecode type=abnf/>", "<sourcecode type=abnf/>"),
    ("<!--", "<!--"),
    ("a\rb", "\rb"),
  )
  expect marked_text("s.md", after_a_rule(text)) == [marked]
}

test "an .abnf file is one block of rules, and has no Markdown" {
  expect marked_text("s.abnf", "    a = SP\r\n\r\nb = (\r\n").is_empty()
  expect marked_text("s.abnf", "a = SP\n# b\n```\n") == ["# b", "```"]
  expect marked_text("s.abnf", "a = SP ; one\rb = SP") == ["\rb = SP"]
}
