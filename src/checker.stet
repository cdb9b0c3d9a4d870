// Runs every check on a draft.
import ./contents
import ./dead_rules
import ./examples { Example }
import ./faults { Fault, Span }
import ./grammar { RuleId }
import ./markdown
import ./rulebook { Rulebook }
import ./translation { Translation }
import ./trial

pub data Findings {
  headings: List<Span>,
  rule_count: Int = 0,
  example_count: Int = 0,
  faults: List<Fault>,
  // The accounts of the examples that are as they're marked.
  passes: List<Fault> = [],
}

pub data UnknownStart { name: Text }

// Without any names, the start is the draft's first rule.
fn start_rules(book: Rulebook, names: [Text]) -> List<RuleId> {
  if names.is_empty() and not book.rules.is_empty() { return [0] }
  names.map(name => book.find(name) else fail UnknownStart { name })
}

fn rule_for(example: Example, book: Rulebook, start: RuleId) -> RuleId {
  name = example.rule else return start
  book.find(name.text) else fail Fault {
    at: name.at,
    message: "this example is of `{name.text}`, which the draft never defines",
  }
}

fn Findings.try_examples(
  edit self,
  all: [Example],
  book: Rulebook,
  translated: Translation,
  start: RuleId,
) {
  proved require translated.translates(book)

  for example in all {
    rule = rule_for(example, book, start) catch fault {
      // The examples of one block share their rule's name.
      if @faults.last() != fault { @faults.push(fault) }
      continue
    }

    tried = trial.run(book, translated, rule, example)
    if tried.verdict.is_fault() { @faults.push(tried.account) } else { @passes.push(tried.account) }
  }
}

pub fn check(draft: Str, start_names: [Text] = []) -> Findings {
  // No draft hangs the checker.
  claim terminates

  outline = markdown.read(draft)
  found = contents.of(outline.blocks)
  book = rulebook.gather(found.definitions)
  var findings = Findings { headings: outline.headings, faults: outline.faults + found.faults }
  findings.rule_count = book.rules.size
  findings.example_count = found.examples.size
  starts = start_rules(book, start_names)
  first_start = starts.first() else {
    findings.faults.push(Fault {
      at: 0,
      message: "the draft has no rules in a block that's marked abnf",
    })

    return findings
  }

  translated = translation.translate(book)
  findings.faults.append(book.definition_faults())
  findings.faults.append(dead_rules.unreachable(book, starts))
  findings.faults.append(dead_rules.endless(book, translated))
  findings.try_examples(found.examples, book, translated, first_start)
  findings
}
