// Tries an example against the grammar, and says how the result compares with its mark.
import unicode
import ./earley { Outcome }
import ./examples { Example, Mark }
import ./faults { Finding, Note, Span }
import ./grammar { Item, RuleId }
import ./lists
import ./meaning
import ./proofs/agreement
import ./readings { Problem, reaches }
import ./rulebook { Rulebook }
import ./translation { Label, Source, Translation }

part proofs/trial

pub type Verdict =
  | accepted_as_marked
  | rejected_as_marked
  | wrongly_accepted
  | wrongly_rejected
  | undecided

// An example that was rejected after a reading met a gap might be accepted once that gap is filled.
table verdict_of(mark: Mark, is_accepted: Bool, met_gap: Bool) -> Verdict {
  :valid   | true  | _     => :accepted_as_marked
  :invalid | true  | _     => :wrongly_accepted
  _        | false | true  => :undecided
  :valid   | false | false => :wrongly_rejected
  :invalid | false | false => :rejected_as_marked
}

pub fn Verdict.is_fault(self) -> Bool { self is not (:accepted_as_marked | :rejected_as_marked) }

pub data Trial { verdict: Verdict, account: Finding }

// Runs the parser. These claims say what its outcome means for the ABNF that the editor wrote.
fn parse(book: Rulebook, translated: Translation, rule: RuleId, text: [Int]) -> Outcome {
  require 0 <= rule < book.rules.size
  proved require translated.translates(book)

  // The text is accepted if any reading matches all of it, and only then.
  claim result.accepts(text) == meaning.matches(book, rule, text, text.size)

  // The mark is exact, and so is all that's expected there.
  claim 0 <= result.farthest <= text.size and meaning.is_farthest(book, rule, text, result.farthest)
  claim result.can_end == meaning.matches(book, rule, text, result.farthest)
  claim every source: Source, is_continuation: Bool {
    meaning.can_stop(book, rule, text, :expecting(result.farthest, source, is_continuation))
      == any label: Int {
        result.expected.has(label)
          and translated.source_of(label) == source
          and translated.continues(label) == is_continuation
      }
  }

  // The gaps are just those that some reading ran into.
  claim every source: Source {
    meaning.can_stop(book, rule, text, :lacking(source)) == any label: Int {
      result.gaps.has(label) and translated.source_of(label) == source
    }
  }

  outcome = earley.parse(translated.grammar, rule, text)
  spec problem = Problem { grammar: translated.grammar, start: rule, text }
  proof {
    agreement.matches_agree(book, translated, problem, text.size)
    farthest_agrees(book, translated, problem, outcome.farthest)
    all_stops_agree(book, translated, problem)
  }

  outcome
}

// A missing rule never makes an invalid example right.
pub spec fn is_marked_rightly(book: Rulebook, rule: RuleId, example: Example) -> Bool {
  opaque
  is_match = meaning.matches(book, rule, example.chars, example.chars.size)
  match example.mark {
    :valid => is_match
    :invalid => not is_match and not any source: Source {
      meaning.can_stop(book, rule, example.chars, :lacking(source))
    }
  }
}

// A rejected example is shown at the farthest character that any reading reached, and an accepted
// one at its start.
pub spec fn is_shown_rightly(book: Rulebook, rule: RuleId, example: Example, at: Int) -> Bool {
  opaque
  text = example.chars
  any index in 0..=text.size {
    (if meaning.matches(book, rule, text, text.size) {
      index == 0
    } else {
      meaning.is_farthest(book, rule, text, index)
    }) and if index == text.size { at == example.end } else { example.places.get(index) == at }
  }
}

pub fn run(book: Rulebook, translated: Translation, rule: RuleId, example: Example) -> Trial {
  proved require translated.translates(book)

  // An example passes just if its mark is right.
  claim (result.verdict is :accepted_as_marked | :rejected_as_marked)
    == is_marked_rightly(book, rule, example)

  claim is_shown_rightly(book, rule, example, result.account.at)

  outcome = parse(book, translated, rule, example.chars)

  prove if not outcome.gaps.is_empty() { outcome.gaps.has(outcome.gaps.keys()[0]) }
  is_accepted = outcome.accepts(example.chars)
  verdict = verdict_of(example.mark, is_accepted, not outcome.gaps.is_empty())

  name = book.rules[rule].name()
  lead: Text = match verdict {
    :accepted_as_marked | :rejected_as_marked => "this example is marked {example.mark.name}, and"
    :wrongly_accepted | :wrongly_rejected => "this example is marked {example.mark.name}, but"
    :undecided => "this example can't be checked while the grammar is incomplete. So far,"
  }

  account = if is_accepted {
    Finding { at: example.place(0), message: "{lead} `{name.text}` accepts it" }
  } else {
    Finding {
      at: example.place(outcome.farthest),
      message: "{lead} `{name.text}` rejects it {where_in(example.chars, outcome.farthest)}",
      notes: expectations(translated, name, outcome),
    }
  }

  Trial { verdict, account }
}

fn where_in(chars: [Int], index: Int) -> Text {
  code = chars.get(index) else return "at its end"
  "at character {index + 1}, {char_name(code)}"
}

// Anything but printable ASCII gets its number, since it may be invisible or look like another.
fn char_name(code: Int) -> Text {
  number = "%x{code.hex(2).upper_ascii()}"
  match Char.of(u32(code)) {
    some('"') => number
    some(char) if char is ' '..='~' => "\"{char}\""
    some(char) if unicode.is_printable(char) => "\"{char}\" ({number})"
    else => number
  }
}

fn expectations(translated: Translation, start: Span, outcome: Outcome) -> List<Note> {
  var notes = notes_by_definition(translated, outcome.expected, "expected")
  if outcome.can_end {
    notes.push(Note {
      text: "expected the example to end, after a whole `{start.text}`",
      at: start.at,
    })
  }

  notes.append(notes_by_definition(translated, outcome.gaps, "a reading needs a working rule for"))
  if notes.is_empty() {
    notes.push(Note { text: "no reading of `{start.text}` can go on from there", at: start.at })
  }

  notes
}

// Returns a note for each definition that has some of these labels, in the order of their places.
fn notes_by_definition(translated: Translation, labels: Set<Int>, lead: Str) -> List<Note> {
  var elements = Map<Span, Set<Text>>()
  in_order = labels
    .map(label => translated.labels[label])
    .sorted_by(label => order_of(translated.sources[label.source].element))
  for label in in_order {
    definition = translated.sources[label.source].definition
    elements.get_or_insert(definition, Set()).add(element_name(translated, label))
  }

  elements.map((definition, names) => Note {
    text: "{lead} {names.keys().join(" or ")} in `{definition.text}`",
    at: definition.at,
  })
}

// A list's blanks come before its comma, though both are at the place of its #.
fn order_of(element: Span) -> (Int, Bool) { (element.at, element.text != lists.blanks_name) }

fn element_name(translated: Translation, label: Label) -> Text {
  element = translated.sources[label.source].element.text
  if label.is_continuation { "the rest of {element}" } else { element }
}
