// Finds the rules that no message can use: those that are unreachable, and those that never finish.
import ./faults { Fault, Note, has_fault_at }
import ./finishing { finishes_within }
import ./grammar { Grammar, RuleId, Symbol }
import ./meaning { Point, Setting }
import ./proofs/agreement
import ./proofs/expressions
import ./proofs/walks as walking { World, steps, steps_within, walks, walks_within }
import ./reachability
import ./readings { Depth }
import ./rulebook { Rulebook }
import ./translation { Translation }

part proofs/dead_rules

pub fn unreachable(book: Rulebook, starts: [RuleId]) -> List<Fault> {
  // Each of the draft's unreachable rules is reported at its name, and no other rule is.
  claim every at: Int {
    has_fault_at(result, at) == any id in 0..book.rules.size {
      book.rules[id].is_in_draft()
        and book.rules[id].is_at(at)
        and not reachability.is_reachable(book, starts, id)
    }
  }

  start_names = starts.map(start => "`{book.rules[start].name().text}`").join(" or ")
  var found = List<Fault>()
  for id, is_reached in reachability.reachable_rules(book, starts) {
    if is_reached or not book.rules[id].is_in_draft() { continue }
    name = book.rules[id].name()
    found.push(Fault { at: name.at, message: "`{name.text}` can't be reached from {start_names}" })
  }

  found
}

pub fn endless(book: Rulebook, translated: Translation, is_needed: [Bool]) -> List<Fault> {
  require is_needed.size == book.rules.size
  proved require translated.translates(book)

  // Each needed rule that can never finish is reported at its name, and no other rule is.
  claim every at: Int {
    has_fault_at(result, at) == any id in 0..book.rules.size {
      is_needed[id] and book.rules[id].is_at(at) and not meaning.can_finish(book, id)
    }
  }

  can_finish = finishing.finishing_rules(translated.grammar)
  proof flags_agree(book, translated, can_finish)
  var found = List<Fault>()
  for id, rule in book.rules {
    if can_finish[id] or not is_needed[id] { continue }
    notes = blockers(book, translated.grammar, can_finish, id).map(blocker => {
      name = book.rules[blocker].name()
      needed: Text = if blocker == id { "itself again" } else { "`{name.text}`" }
      Note { text: "it needs {needed}", at: name.at }
    })

    found.push(Fault {
      at: rule.name().at,
      message: "`{rule.name().text}` can never finish, whichever alternative is taken",
      notes,
    })
  }

  found
}

// Returns the named rules that keep `rule` from finishing, looking through groups and
// repetitions.
fn blockers(book: Rulebook, grammar: Grammar, can_finish: [Bool], rule: RuleId) -> List<RuleId> {
  var needed = Set.of(endless_parts(grammar, can_finish, rule)), done = 0
  while done < needed.size {
    invariant every inner: RuleId {
      if needed.has(inner) { 0 <= inner < can_finish.size }
    }

    decreases can_finish.size - done

    proof pigeonhole_in_range(needed.keys(), inner => inner, 0, can_finish.size)
    inner = needed.key_at(done)
    if inner >= book.rules.size { needed.extend(endless_parts(grammar, can_finish, inner)) }
    done += 1
  }

  needed.keys()
    .filter(inner => inner < book.rules.size)
    .sorted_by(inner => book.rules[inner].first().name.at)
}

fn endless_parts(grammar: Grammar, can_finish: [Bool], rule: RuleId) -> List<RuleId> {
  claim every inner in result { 0 <= inner < can_finish.size }

  grammar.rules[rule].flat_map(symbols => symbols.filter_map(symbol => {
    if symbol is :rule(inner) and not can_finish[inner] { some(inner) } else { none }
  }))
}
