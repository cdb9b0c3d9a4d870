// Runs every check on a draft.
import ./abnf { Definition }
import ./dead_rules
import ./faults { Fault, Span }
import ./grammar { RuleId }
import ./markdown { Block }
import ./rulebook { Rulebook }
import ./translation

pub data Findings { headings: List<Span>, rule_count: Int, faults: List<Fault> }

fn holds_rules(block: Block) -> Bool { block.info.text.lower_ascii().words().first() == "abnf" }

pub data UnknownStart { name: Text }

// Without any names, the start is the draft's first rule.
fn start_rules(book: Rulebook, names: [Text]) -> List<RuleId> {
  if names.is_empty() and not book.rules.is_empty() { return [0] }
  names.map(name => book.find(name) else fail UnknownStart { name })
}

pub fn check(draft: Str, start_names: [Text] = []) -> Findings {
  outline = markdown.read(draft)
  var found = outline.faults, definitions = List<Definition>()
  for block in outline.blocks {
    if holds_rules(block) {
      rules = abnf.read(block.lines)
      definitions.append(rules.definitions)
      found.append(rules.faults)
    }
  }

  book = rulebook.gather(definitions)
  if book.rules.is_empty() {
    found.push(Fault { at: 0, message: "the draft has no rules in a block that's marked abnf" })
  }

  starts = start_rules(book, start_names)
  translated = translation.translate(book)
  found.append(book.definition_faults())
  found.append(dead_rules.unreachable(book, starts))
  found.append(dead_rules.endless(book, translated.grammar))
  Findings { headings: outline.headings, rule_count: book.rules.size, faults: found }
}
