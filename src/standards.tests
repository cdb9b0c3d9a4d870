import ./helpers { Given, after_one_rule, marked_text }

// The draft cites nothing, so these are just the faults that count whatever leads to them.
fn marked_in(file_name: Str, text: Str) -> List<Text> {
  marked_text(after_one_rule(""), [Given { file_name, text }])
}

test "a standard's examples and named rules have no faults of reading" {
  block = each(
    "example valid\ny",
    "example valid abnf-rule\ny",
    "example invalid +escapes\n\\q",
    "example valid +unknown\ny",
    "example\ny",
    "abnf\nb = @c",
  )
  expect marked_in("s.md", after_one_rule("```{block}\n```")).is_empty()
}

test "any other fault in reading a standard counts" {
  (text, marked) = each(
    ("```abnf\n/ SP\n```", "/ SP"),
    ("```abnf\nb = SP", "abnf"),
    ("```example valid\ny", "example valid"),
    ("```abnf9110\nb = SP\n```", "abnf9110"),
    ("```abnf invalid\nb = SP\n```", "abnf invalid"),
    ("~~~\n```abnf\nb = SP\n```\n~~~", "abnf"),
    ("~~~ valid range ~~~\n```abnf\nb = SP\n```\n~~~", "abnf"),
    ("<sourcecode type=abnf/>", "<sourcecode type=abnf/>"),
    ("<!--", "<!--"),
    ("a\rb", "\rb"),
  )
  expect marked_in("s.md", after_one_rule(text)) == [marked]
}

test "an .abnf file is one block of rules, and has no Markdown" {
  expect marked_in("s.abnf", "    a = SP\r\n\r\nb = (\r\n").is_empty()
  expect marked_in("s.abnf", "a = SP\n# b\n```\n") == ["# b", "```"]
  expect marked_in("s.abnf", "a = SP ; one\rb = SP") == ["\rb = SP"]
}
