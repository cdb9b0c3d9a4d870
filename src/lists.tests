// Which `OWS` a list has, when there are standards. translation.tests has what a list accepts.
import ./helpers { examples_of, messages_with }

test "a list has its own file's OWS, or else spaces and tabs" {
  extends = each(false, true)
  rules = "a = \"d\" 1#DIGIT / <b, [S]>\nOWS = *\"_\""
  list = "b = \"s\" 1#DIGIT"
  expect messages_with(list, rules, examples_of("d1_,2\ns1 ,\t2", "d1 ,2\ns1_,2"), extends)
    .is_empty()

  examples = examples_of("d1_,2\ns1-,2", "d1-,2\ns1_,2\ns1 ,2")
  expect messages_with("{list}\nOWS = *\"-\"", rules, examples, extends).is_empty()
}

test "a draft's lists have a standard's OWS only if that's its base" {
  standard = "OWS = *\"-\""
  expect messages_with(standard, "a = #DIGIT", examples_of("1 ,2", "1-,2")).is_empty()
  expect messages_with(standard, "a = #DIGIT", examples_of("1-,2", "1 ,2"), true).is_empty()
}

test "an addition to the base's OWS reaches the lists of both files" {
  rules = "a = #DIGIT / b\nOWS =/ \"_\""
  expect messages_with("b = #ALPHA\nOWS = *SP", rules, examples_of("1_, 2\nx_, y", "1,\t2"), true)
    .is_empty()
}

test "a list makes its standard's OWS needed" {
  standard = "b = #DIGIT\nc = DIGIT\nOWS = missing"
  faulty: List<Text> = ["`missing` is used in `OWS`, but never defined"]
  expect messages_with(standard, "a = #<c, [S]>").is_empty()
  expect messages_with(standard, "a = <b, [S]>") == faulty
  expect messages_with(standard, "a = #c", "", true) == faulty
}

test "a list doesn't fall back on spaces and tabs if OWS is faulty" {
  (faulty, message) = each(
    ("OWS = SP)", "expected `/` or the end of the rule, but found `)`"),
    ("OWS =/ LF", "`OWS` is added to with =/, but never defined"),
    ("OWS = <OWS, [S]>", "`OWS` is incomplete: [S] has no rule named `OWS`"),
  )
  expect messages_with("b = SP", "a = #DIGIT\n{faulty}", "```example invalid\n1 2\n```") == [
    message,
    "this example can't be checked while the grammar is incomplete. So far, `a` rejects it at character 2, \" \"",
  ]
}
