// Finds the rules that can finish, which are those that can be expanded until no rule is left. A
// gap is taken to finish, so that an undefined name isn't also blamed on each rule that uses it.
import ./grammar { Alternative, Grammar, RuleId }
import ./readings { Depth, alternatives }

part proofs/finishing

pub spec fn finishes_within(grammar: Grammar, rule: RuleId, levels: Int) -> Bool {
  decreases max(levels, 0)

  levels > 0 and any symbols in alternatives(grammar, rule) {
    every symbol in symbols {
      if symbol is :rule(inner) { finishes_within(grammar, inner, levels - 1) }
    }
  }
}

pub spec fn finishes(grammar: Grammar, rule: RuleId) -> Bool {
  any depth: Depth { finishes_within(grammar, rule, depth.levels) }
}

pub spec fn way_out(choices: [Alternative], flags: [Bool]) -> Bool {
  any symbols in choices {
    every symbol in symbols {
      if symbol is :rule(inner) { 0 <= inner < flags.size and flags[inner] }
    }
  }
}

pub spec fn are_settled(grammar: Grammar, flags: [Bool]) -> Bool {
  flags.size == grammar.rules.size
    and every rule in 0..flags.size { flags[rule] or not way_out(grammar.rules[rule], flags) }
}

fn has_way_out(choices: [Alternative], can_finish: [Bool]) -> Bool {
  claim result == way_out(choices, can_finish)

  choices.any(symbols => symbols.all(symbol => if symbol is :rule(rule) {
    can_finish[rule]
  } else {
    true
  }))
}

// Returns a flag for each rule.
pub fn finishing_rules(grammar: Grammar) -> List<Bool> {
  claim result.size == grammar.rules.size
  claim every rule in 0..grammar.rules.size { result[rule] == finishes(grammar, rule) }
  claim are_settled(grammar, result)
  claim terminates

  var can_finish = List.filled(grammar.rules.size, false)
  spec var levels = 0
  loop {
    // Each flag that's set has an expansion to show for it.
    invariant are_within(grammar, can_finish, levels)
    decreases can_finish.count(flag => not flag)

    var has_changed = false
    spec before = can_finish

    // Drafts mostly use a rule before they define it, so going backward takes fewer rounds.
    for rule in reverse 0..grammar.rules.size {
      invariant if has_changed {
        can_finish.count(flag => not flag) < before.count(flag => not flag)
      } else {
        can_finish == before
      }

      // A round that changes nothing has found no way out of any unflagged rule.
      invariant if not has_changed {
        every done in rule..grammar.rules.size {
          can_finish[done] or not way_out(grammar.rules[done], can_finish)
        }
      }

      if not can_finish[rule] and has_way_out(grammar.rules[rule], can_finish) {
        proof one_level_more(grammar, can_finish, rule, levels)
        can_finish[rule] = true
        has_changed = true
        spec levels += 1
      }
    }

    if not has_changed {
      proof flags_are_exact(grammar, can_finish, levels)
      return can_finish
    }
  }
}
