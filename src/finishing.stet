// Finds the rules that can finish, which are those that can be expanded until no rule is left. A
// gap is taken to finish, so that an undefined name isn't also blamed on each rule that uses it.
import ./grammar { Alternative, Grammar, RuleId, Symbol }
import ./readings { Depth, alternatives }

part proofs/finishing

pub spec fn finishes_within(grammar: Grammar, rule: RuleId, levels: Int) -> Bool {
  decreases max(levels, 0)

  levels > 0 and any symbols in alternatives(grammar, rule) {
    every symbol in symbols {
      if symbol is :rule(inner) { finishes_within(grammar, inner, levels - 1) }
    }
  }
}

pub spec fn finishes(grammar: Grammar, rule: RuleId) -> Bool {
  any depth: Depth { finishes_within(grammar, rule, depth.levels) }
}

pub spec fn way_out(choices: [Alternative], flags: [Bool]) -> Bool {
  any symbols in choices {
    every symbol in symbols {
      if symbol is :rule(inner) { 0 <= inner < flags.size and flags[inner] }
    }
  }
}

pub spec fn are_settled(grammar: Grammar, flags: [Bool]) -> Bool {
  flags.size == grammar.rules.size
    and every rule in 0..flags.size { flags[rule] or not way_out(grammar.rules[rule], flags) }
}

fn has_way_out(choices: [Alternative], can_finish: [Bool]) -> Bool {
  claim result == way_out(choices, can_finish)

  choices.any(symbols => symbols.all(symbol => if symbol is :rule(rule) {
    can_finish[rule]
  } else {
    true
  }))
}

spec fn is_used_in(choices: [Alternative], used: RuleId) -> Bool {
  any symbols in choices { symbols.has(Symbol.rule(used)) }
}

fn rules_in(choices: [Alternative]) -> List<RuleId> {
  claim every used: RuleId {
    if is_used_in(choices, used) { result.has(used) }
  }

  choices.flat_map(symbols => symbols.filter_map(symbol => {
    if symbol is :rule(used) { some(used) } else { none }
  }))
}

fn add_user(edit users: List<List<RuleId>>, user: RuleId, parts: [RuleId]) {
  claim users.size == old users.size
  claim every used in 0..users.size { (old users)[used].is_prefix_of(users[used]) }
  claim every used in parts { users[used].has(user) }

  for used in parts { users[used].push(user) }
}

// Returns, for each rule, the rules that use it.
fn users_of(grammar: Grammar) -> List<List<RuleId>> {
  claim result.size == grammar.rules.size
  claim every used in 0..result.size {
    every user in 0..result.size {
      if is_used_in(grammar.rules[user], used) { result[used].has(user) }
    }
  }

  var users = List.filled(grammar.rules.size, List<RuleId>())
  for user, choices in grammar.rules {
    invariant every used in 0..users.size {
      every done in 0..user {
        if is_used_in(grammar.rules[done], used) { users[used].has(done) }
      }
    }

    add_user(edit users, user, rules_in(choices))
  }

  users
}

// Returns a flag for each rule.
pub fn finishing_rules(grammar: Grammar) -> List<Bool> {
  claim result.size == grammar.rules.size
  claim every rule in 0..grammar.rules.size { result[rule] == finishes(grammar, rule) }
  claim are_settled(grammar, result)
  claim terminates

  users = users_of(grammar)
  var can_finish = List.filled(grammar.rules.size, false)

  // Drafts mostly use a rule before they define it, so going backward takes fewer rounds.
  var pending = List.filled_by(grammar.rules.size, rule => Int(rule)).reversed()
  spec var levels = 0
  while not pending.is_empty() {
    // Each flag that's set has an expansion to show for it, and any rule that's due one is pending.
    invariant are_within(grammar, can_finish, levels)
    invariant every rule in 0..grammar.rules.size {
      can_finish[rule] or pending.has(rule) or not way_out(grammar.rules[rule], can_finish)
    }

    decreases (can_finish.count(flag => not flag), pending.size)

    // A rule is only looked at again once something that it uses has been flagged.
    var affected = Set<RuleId>()
    spec before = can_finish
    for done, rule in pending {
      invariant can_finish.count(flag => not flag) < before.count(flag => not flag)
        or (can_finish == before and affected.is_empty())
      invariant every other in 0..grammar.rules.size {
        can_finish[other]
          or pending[done..].has(other)
          or affected.has(other)
          or not way_out(grammar.rules[other], can_finish)
      }

      if not can_finish[rule] and has_way_out(grammar.rules[rule], can_finish) {
        proof one_level_more(grammar, can_finish, rule, levels)
        can_finish[rule] = true
        affected.extend(users[rule])
        spec levels += 1
      }
    }

    pending = affected.keys()
  }

  proof flags_are_exact(grammar, can_finish, levels)
  can_finish
}
