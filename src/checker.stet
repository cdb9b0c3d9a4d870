// Runs every check on a draft.
import ./contents
import ./dead_rules
import ./examples { Example }
import ./faults { Document, Fault, Finding, draft_file, has_fault_at }
import ./grammar { RuleId }
import ./markdown
import ./meaning
import ./reachability
import ./rulebook { Rulebook }
import ./scopes { Scopes }
import ./standards { Library }
import ./translation { Translation }
import ./trial
import ./abnf

pub data Findings {
  draft: Document,
  rule_count: Int = 0,
  example_count: Int = 0,
  faults: List<Fault>,
  // The accounts of the examples that are as they're marked.
  passes: List<Finding> = [],
}

pub data UnknownStart { name: Text }

// Without any names, the start is the first of the draft's own rules, or else its first rule.
spec fn default_start(book: Rulebook) -> Int { book.rules.find_where(rule => rule.is_own()) else 0 }

fn start_rules(book: Rulebook, names: [Text]) -> List<RuleId> {
  claim fails == any name in names { not book.defines(draft_file, name) }
  claim if succeeds and names.is_empty() {
    result.size == min(book.rules.size, 1)
      and every start in result { start == default_start(book) }
  }

  claim if succeeds and not names.is_empty() {
    result.size == names.size
      and every at, name in names { book.id_of(draft_file, name) == result[at] }
  }

  if names.is_empty() and not book.rules.is_empty() {
    return [book.rules.find_where(rule => rule.can_be_default_start()) else 0]
  }

  names.map(name => book.find(draft_file, name) else fail UnknownStart { name })
}

// Whatever additions to core rules come before the draft's own first definition, its rule is the
// start.
pub proof fn core_additions_keep_the_start(
  definitions: List<abnf.Definition>,
  names: Scopes,
  first: Int,
  id: RuleId,
) {
  spec book = rulebook.gather(definitions, names)

  require 0 <= first < definitions.size and not rulebook.is_restated(definitions, first)
  require book.owner_of(definitions[first]) == id and book.rules[id].is_own()
  require every at in 0..first {
    if book.owner_of(definitions[at]) is some(other) { not book.rules[other].is_own() }
  }

  claim default_start(book) == id

  prove every other in 0..id {
    any at in 0..first { book.owner_of(definitions[at]) == other }
  }
}

// The draft needs these rules, and all that they lead to.
fn wanted_rules(book: Rulebook, starts: [RuleId], all: [Example]) -> List<RuleId> {
  claim every id: RuleId {
    result.has(id)
      == ((book.rules.get(id) is some(rule) and rule.is_in_draft())
        or starts.has(id)
        or any example in all {
          example.rule is some(name) and book.id_of(draft_file, name.text) == id
        })
  }

  named = all.filter_map(example => book.find(draft_file, (try example.rule).text))
  book.ids_where(rule => rule.is_in_draft()) + starts + named
}

// Returns a flag for each rule.
fn needed_rules(book: Rulebook, wanted: [RuleId]) -> List<Bool> {
  claim result.size == book.rules.size
  claim every id in 0..book.rules.size { result[id] == reachability.is_reachable(book, wanted, id) }

  // A draft with no standards wants every rule, and so needs no search.
  var is_wanted = List.filled(book.rules.size, false)
  for id in wanted { is_wanted[id] = true }
  if is_wanted.has(false) { reachability.reachable_rules(book, wanted) } else { is_wanted }
}

spec fn has_rule_fault(book: Rulebook, starts: [RuleId], wanted: [RuleId], at: Int) -> Bool {
  opaque
  any id, rule in book.rules {
    (rule.is_in_draft() and rule.is_at(at) and not reachability.is_reachable(book, starts, id))
      or (reachability.is_reachable(book, wanted, id)
        and (book.is_ill_defined(rule, at)
          or (rule.is_at(at) and not meaning.can_finish(book, id))))
      or rule.has_lost_line(at)
  }
}

// A draft never passes while a rule that it needs is unreadable, or uses one that's missing.
pub proof fn needed_rules_are_complete(
  book: Rulebook,
  starts: [RuleId],
  wanted: [RuleId],
  id: RuleId,
) {
  require every at: Int { not has_rule_fault(book, starts, wanted, at) }
  require 0 <= id < book.rules.size, reachability.is_reachable(book, wanted, id)
  claim every one in book.rules[id].definitions {
    one.body is some(body)
      and (every at: Int { not book.has_prose(body, at) })
      and every name in one.mentions { not book.is_undefined(one.file, name) }
  }

  prove every one in book.rules[id].definitions { one.body is not none } by {
    if one.syntax_error is some(fault) { prove book.is_ill_defined(book.rules[id], fault.at) }
  }

  prove every one in book.rules[id].definitions {
    every name in one.mentions { not book.is_undefined(one.file, name) }
  } by {
    prove not book.is_ill_defined(book.rules[id], name.at)
  }
}

fn rule_faults(
  book: Rulebook,
  translated: Translation,
  starts: [RuleId],
  wanted: [RuleId],
) -> List<Fault> {
  proved require translated.translates(book)
  claim every at: Int {
    has_fault_at(result, at) == has_rule_fault(book, starts, wanted, at)
  }

  claim result.is_empty() == every at: Int { not has_rule_fault(book, starts, wanted, at) } by {
    prove result.is_empty() or has_fault_at(result, result[0].at)
  }

  is_needed = needed_rules(book, wanted)
  book.definition_faults(is_needed)
    + dead_rules.unreachable(book, starts)
    + dead_rules.endless(book, translated, is_needed)
}

spec fn rule_of(example: Example, book: Rulebook, start: RuleId) -> RuleId? {
  if example.rule is some(name) { book.id_of(draft_file, name.text) } else { start }
}

fn rule_for(example: Example, book: Rulebook, start: RuleId) -> RuleId {
  name = example.rule else return start
  book.find(draft_file, name.text) else fail Fault {
    at: name.at,
    message: "this example is of `{name.text}`, which the draft never defines",
  }
}

spec fn is_right(example: Example, book: Rulebook, start: RuleId) -> Bool {
  rule_of(example, book, start) is some(rule) and trial.is_marked_rightly(book, rule, example)
}

spec fn has_example_fault(example: Example, book: Rulebook, start: RuleId, at: Int) -> Bool {
  opaque

  claim if result { not is_right(example, book, start) }

  rule = rule_of(example, book, start) else return example.rule?.at == at
  not trial.is_marked_rightly(book, rule, example)
    and trial.is_shown_rightly(book, rule, example, at)
}

spec fn has_example_pass(example: Example, book: Rulebook, start: RuleId, at: Int) -> Bool {
  opaque
  rule_of(example, book, start) is some(rule)
    and trial.is_marked_rightly(book, rule, example)
    and trial.is_shown_rightly(book, rule, example, at)
}

data Trials { faults: List<Fault> = [], passes: List<Finding> = [] }

fn try_examples(all: [Example], book: Rulebook, translated: Translation, start: RuleId) -> Trials {
  proved require translated.translates(book)
  claim result.faults.is_empty() == every example in all { is_right(example, book, start) }
  claim every example in all {
    is_right(example, book, start)
      or any fault in result.faults { has_example_fault(example, book, start, fault.at) }
  }

  claim every fault in result.faults {
    any example in all { has_example_fault(example, book, start, fault.at) }
  }

  claim every pass in result.passes {
    any example in all { has_example_pass(example, book, start, pass.at) }
  }

  var trials = Trials {}
  for example in all {
    rule = rule_for(example, book, start) catch fault {
      // The examples of one block share their rule's name.
      if trials.faults.last() != fault { trials.faults.push(fault) }
      continue
    }

    tried = trial.run(book, translated, rule, example)
    if tried.verdict.is_fault() {
      trials.faults.push(tried.account)
    } else {
      trials.passes.push(tried.account)
    }
  }

  trials
}

pub fn check(file_name: Str, take draft: Text, start_names: [Text], library: Library) -> Findings {
  spec layout = markdown.read(old draft)
  spec written = contents.of(layout.blocks)
  spec rules = rulebook.link(written.definitions, library)
  spec has_rules = any rule in rules.rules { rule.is_in_draft() }

  // A draft passes just if all of it was read, its rules are sound and all its examples are right.
  claim if start_rules(rules, start_names) returns roots {
    succeeds
      and result.faults.is_empty()
        == (layout.faults.is_empty()
          and written.faults.is_empty()
          and library.faults.is_empty()
          and has_rules
          and (every at: Int {
            not has_rule_fault(rules, roots, wanted_rules(rules, roots, written.examples), at)
          })
          and every example in written.examples { is_right(example, rules, roots[0]) })
  }

  // There's a fault at each place where something is wrong, and at no other.
  claim if start_rules(rules, start_names) returns roots and has_rules {
    succeeds and every at: Int {
      has_fault_at(result.faults, at)
        == (has_fault_at(layout.faults, at)
          or has_fault_at(written.faults, at)
          or has_fault_at(library.faults, at)
          or has_rule_fault(rules, roots, wanted_rules(rules, roots, written.examples), at)
          or any example in written.examples { has_example_fault(example, rules, roots[0], at) })
    }
  }

  // An example that's rightly rejected is marked just as exactly.
  claim if start_rules(rules, start_names) returns roots and has_rules {
    succeeds and every pass in result.passes {
      any example in written.examples { has_example_pass(example, rules, roots[0], pass.at) }
    }
  }

  claim fails == any name in start_names { not rules.defines(draft_file, name) }
  claim if succeeds {
    result.draft.text == (old draft) and result.draft.headings == layout.headings
  }

  // No draft hangs the checker.
  claim terminates

  outline = markdown.read(draft)
  found = contents.of(outline.blocks)
  book = rulebook.link(found.definitions, library)
  var findings = Findings {
    draft: Document { file_name, text: draft, at: 0, headings: outline.headings },
    rule_count: book.rules.count(rule => rule.is_in_draft()),
    example_count: found.examples.size,
    faults: outline.faults + found.faults + library.faults,
  }

  starts = start_rules(book, start_names)
  if findings.rule_count == 0 {
    findings.faults.push(Fault {
      at: 0,
      message: "the draft has no rules in a block that's marked abnf",
    })

    // It needs none of its standards' rules, but their lost lines still count.
    findings.faults.append(book.definition_faults(List.filled(book.rules.size, false)))
    return findings
  }

  first_start = starts[0]
  translated = translation.translate(book)
  trials = try_examples(found.examples, book, translated, first_start)
  proof one_place_each(book, first_start)

  wanted = wanted_rules(book, starts, found.examples)
  findings.faults.append(rule_faults(book, translated, starts, wanted))
  findings.faults.append(trials.faults)
  findings.passes = trials.passes
  findings
}

proof fn one_place_each(book: Rulebook, start: RuleId) {
  claim every example: Example, at: Int, other: Int {
    if has_example_fault(example, book, start, at)
        and has_example_fault(example, book, start, other) {
      at == other
    }
  }
}
