import ./helpers { book_of }
import ./model { Rules }

// Each character's place is its index.
fn trial_of(rules: Str, mark: Mark, text: Str) -> Trial {
  chars = text.char_list().map(char => Int(char))
  places = List.filled_by(chars.size, index => Int(index))
  book = book_of(rules)
  run(book, translation.translate(book), 0, Example {
    mark,
    rule: none,
    chars,
    places,
    end: chars.size,
  })
}

fn notes_of(rules: Str, text: Str) -> List<Text> {
  trial_of(rules, :valid, text).account.notes.map(note => note.text)
}

table Case      | mark: Mark | text: Str | verdict: Verdict    | is_fault: Bool {
  good          | :valid     | "x"       | :accepted_as_marked | false
  bad           | :invalid   | "z"       | :rejected_as_marked | false
  not_good      | :valid     | "z"       | :wrongly_rejected   | true
  not_bad       | :invalid   | "x"       | :wrongly_accepted   | true
  maybe_good    | :valid     | "yz"      | :undecided          | true
  maybe_bad     | :invalid   | "yz"      | :undecided          | true
  good_past_gap | :valid     | "yy"      | :accepted_as_marked | false
  bad_past_gap  | :invalid   | "yyz"     | :undecided          | true
}

test "a rejection is undecided only if a reading met a gap" {
  case = each(Case.all)
  verdict = trial_of(`a = "x" / "y" missing / "yy"`, case.mark, case.text).verdict
  expect verdict == case.verdict and verdict.is_fault() == case.is_fault
}

test "expectations are listed once for each definition, as the draft writes them" {
  rules = "a = \"x\" [b / \"-\" / ALPHA]\nb = DIGIT / %x2B / DIGIT DIGIT\na =/ \"xyz\""
  expect notes_of(rules, "x?") == [
    "expected \"-\" or ALPHA in `a`",
    "expected DIGIT or %x2B in `b`",
    "expected the rest of \"xyz\" in `a`",
    "expected the example to end, after a whole `a`",
  ]
  expect notes_of("a = CRLF", "\r") == ["expected the rest of CRLF in `a`"]
}

test "what a list expects between its elements is listed where its # is" {
  expect notes_of(`a = *"x" ["!"] 1#(1*ALPHA) ";"`, "x?")
    == ["expected \"x\" or \"!\" or OWS or \",\" or ALPHA or \";\" in `a`"]
  expect notes_of(`a = "x" "," / 2#"x"`, "x?") == ["expected \",\" or OWS in `a`"]
}

test "a rejection's notes name just what the model's readings wanted" (rules: Rules) {
  for start in ["", "a", "b", "aB", "ab", "1", "a,", "b "] {
    text = "{start}!"
    wanted = rules.readings(text).wanted
    account = trial_of(rules.abnf(), :valid, text).account
    names = wanted.filter(want => want.at == account.at or want.chars == "?").map(want => {
      if want.step > 0 { "the rest of {want.element}" } else { want.element }
    })

    listed = account.notes.filter(note => note.text.contains(" in `")).flat_map(note => {
      list = note.text.cut_text(" in `").0.trim_prefix("expected ")
      list.trim_prefix("a reading needs a working rule for ")
        .split_text(" or ")
        .map(name => "{name}")
    })

    expect Set.of(listed) == Set.of(names)
  }
}

test "a gap or a dead end is explained" {
  expect notes_of("a = b / <c>", "") == ["a reading needs a working rule for b or <c> in `a`"]
  expect notes_of("a = a", "x") == ["no reading of `a` can go on from there"]
}

test "the character at the mark is named so that it can't be mistaken" {
  expect [0x20, 0x22, 0x0A, 0x2013, 0xD800].map(code => char_name(code))
    == ["\" \"", "%x22", "%x0A", "\"–\" (%x2013)", "%xD800"]
}
