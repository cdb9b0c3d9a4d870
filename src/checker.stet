// Runs every check on a draft.
import ./abnf { Definition }
import ./faults { Fault, Span }
import ./markdown { Block }
import ./rulebook

pub data Findings { headings: List<Span>, rule_count: Int, faults: List<Fault> }

fn holds_rules(block: Block) -> Bool { block.info.text.lower_ascii().words().first() == "abnf" }

pub fn check(draft: Str) -> Findings {
  outline = markdown.read(draft)
  var found = outline.faults, definitions = List<Definition>()
  for block in outline.blocks {
    if holds_rules(block) {
      rules = abnf.read(block.lines)
      definitions.append(rules.definitions)
      found.append(rules.faults)
    }
  }

  book = rulebook.gather(definitions)
  if book.rules.is_empty() {
    found.push(Fault { at: 0, message: "the draft has no rules in a block that's marked abnf" })
  }

  found.append(book.definition_faults())
  Findings { headings: outline.headings, rule_count: book.rules.size, faults: found }
}
