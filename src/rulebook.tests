import ./helpers { all_needed, book_of }

fn faults_of(rules: Str) -> List<Text> {
  book = book_of(rules)
  book.definition_faults(all_needed(book)).map(fault => "{fault.at}: {fault.message}")
}

test "a rule's definitions are gathered in any order and any case" {
  book = book_of("a =/ b\nb = SP\nA = B")
  expect book.rules.map(rule => (rule.name().text, rule.definitions.size)) == [("A", 2), ("b", 1)]
  expect book.find(draft_file, "B") == 1 and book.find(draft_file, "SP") is none
  expect book.definition_faults(all_needed(book)).is_empty()
}

test "each use of an undefined name is a fault" {
  expect faults_of("a = b digit [b]")
    == ["4: `b` is used in `a`, but never defined", "13: `b` is used in `a`, but never defined"]
}

test "a rule may be restated, but not changed" {
  expect faults_of("a = SP / \"x\"\nA = sp ; again\n  /\"x\"").is_empty()
  expect faults_of("a = %s\"x\"\na = %s\"X\"") == ["10: `a` is defined again, differently"]
}

test "an addition needs a rule to add to" {
  expect faults_of("a =/ SP\nWSP =/ %x0B") == ["0: `a` is added to with =/, but never defined"]
}

test "prose leaves a rule incomplete, unless it's repeated 0 times" {
  expect faults_of("a = 0<x> / *(SP <y>)")
    == ["16: `a` is incomplete: <y> is prose, and not grammar"]
}

test "a list's element is checked as a repetition's is, and OWS is no core rule" {
  expect faults_of("a = #0<x> #<y> #0z OWS") == [
    "17: `z` is used in `a`, but never defined",
    "19: `OWS` is used in `a`, but never defined",
    "11: `a` is incomplete: <y> is prose, and not grammar",
  ]
}

test "a syntax error causes no further faults" {
  expect faults_of("a = b\nb = one | two\nb = SP")
    == ["14: expected `/` or the end of the rule, but found `|`"]
}

test "a mended copy of a broken rule is checked" {
  expect faults_of("a = SP* b\na = SP *b")
    == ["6: expected a space, but found `*`", "18: `b` is used in `a`, but never defined"]
}
