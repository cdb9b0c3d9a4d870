// Finds the rules that can finish, which are those that some text could match to the end. A gap is
// taken to finish, so that an undefined name isn't also blamed on each rule that uses it.
import ./grammar { Alternative, Grammar }

fn all_finish(symbols: Alternative, can_finish: [Bool]) -> Bool {
  symbols.all(symbol => if symbol is :rule(rule) { can_finish[rule] } else { true })
}

// Returns a flag for each rule.
pub fn finishing_rules(grammar: Grammar) -> List<Bool> {
  var can_finish = List.filled(grammar.rules.size, false)
  loop {
    var has_changed = false

    // Drafts mostly use a rule before they define it, so going backward takes fewer rounds.
    for rule in reverse 0..grammar.rules.size {
      if not can_finish[rule]
          and grammar.rules[rule].any(symbols => all_finish(symbols, can_finish)) {
        can_finish[rule] = true
        has_changed = true
      }
    }

    if not has_changed { return can_finish }
  }
}
