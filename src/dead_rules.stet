// Finds the rules that no message can use: those that are unreachable, and those that never finish.
import graph { Graph }
import ./faults { Fault, Note }
import ./finishing
import ./grammar { Grammar, RuleId }
import ./rulebook { Rulebook }

// This goes by the names that each rule mentions, which are known even if it has a syntax error.
pub fn unreachable(book: Rulebook, starts: [RuleId]) -> List<Fault> {
  used = book.rules.map(rule => {
    rule.definitions.flat_map(one => one.mentions.filter_map(name => book.find(name.text)))
  })

  start_names = starts.map(start => "`{book.rules[start].name().text}`").join(" or ")
  var found = List<Fault>()

  // allow(slow-guard): it looks at the few start rules, once for each draft.
  for id, is_reached in Graph.of_lists(used).reached(starts) {
    if is_reached { continue }
    name = book.rules[id].name()
    found.push(Fault { at: name.at, message: "`{name.text}` can't be reached from {start_names}" })
  }

  found
}

// `grammar` is the book's translation.
pub fn endless(book: Rulebook, grammar: Grammar) -> List<Fault> {
  can_finish = finishing.finishing_rules(grammar)
  var found = List<Fault>()
  for id, rule in book.rules {
    if can_finish[id] { continue }
    notes = blockers(book, grammar, can_finish, id).map(blocker => {
      name = book.rules[blocker].name()
      needed: Text = if blocker == id { "itself again" } else { "`{name.text}`" }
      Note { text: "it needs {needed}", at: name.at }
    })

    found.push(Fault {
      at: rule.name().at,
      message: "`{rule.name().text}` can never finish, whichever alternative is taken",
      notes,
    })
  }

  found
}

// Returns the draft's rules that keep `rule` from finishing, looking through groups and
// repetitions.
fn blockers(book: Rulebook, grammar: Grammar, can_finish: [Bool], rule: RuleId) -> List<RuleId> {
  needed = graph.reachable(endless_parts(grammar, can_finish, rule), inner => {
    if inner < book.rules.size { List<RuleId>() } else { endless_parts(grammar, can_finish, inner) }
  })

  needed.keys().filter(inner => inner < book.rules.size).sorted()
}

fn endless_parts(grammar: Grammar, can_finish: [Bool], rule: RuleId) -> List<RuleId> {
  grammar.rules[rule].flat_map(symbols => symbols.filter_map(symbol => {
    if symbol is :rule(inner) and not can_finish[inner] { some(inner) } else { none }
  }))
}
