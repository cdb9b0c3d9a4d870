// What becomes of each kind of block, in a whole draft.
import ./helpers { after_one_rule, marked_text }

fn with_faulty_block(info: Str) -> Text { after_one_rule("~~~{info}\nb = (\n~~~") }

test "a block that's nearly marked as rules is a fault" {
  info = each(`{.abnf}`, "abnf9110", "ABNF,numbered", "language-abnf", "httpabnf", "text abnf")
  expect marked_text(with_faulty_block(info)) == [info]
}

test "a block that's nearly marked as an example is a fault" {
  info = each(
    "example-valid",
    `{.example .valid}`,
    `{.example}`,
    "Examples",
    "exampleValid",
    "http,invalid",
    "invalid_example",
    "text\u{a0}valid",
  )
  expect marked_text(with_faulty_block(info)) == [info]
}

test "a block of anything else is left alone" {
  info = each("", "json", "text example", "sh validate.sh", `{.c}`)
  expect marked_text(with_faulty_block(info)).is_empty()
}

test "only a fence of rules or examples is a fault inside a block, and only if that's ignored" {
  line = each("```json", "```text example", "``abnf", "```abnf```", "a ```abnf", "-```abnf")
  expect marked_text(after_one_rule("~~~\n{line}\n~~~")).is_empty()
  expect marked_text(after_one_rule("~~~example invalid\n```abnf\n~~~")).is_empty()
  expect marked_text(after_one_rule("~~~abnf9110\n```abnf\n~~~")) == ["abnf9110"]
  expect marked_text(after_one_rule("~~~unclosed\n```abnf\n```")) == ["unclosed"]
}
