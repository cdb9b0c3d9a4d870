// Why the flags are exact once no rule is pending.
part of finishing

spec fn are_within(grammar: Grammar, flags: [Bool], levels: Int) -> Bool {
  every rule in 0..flags.size {
    if flags[rule] { finishes_within(grammar, rule, levels) }
  }
}

proof fn finishes_deeper(grammar: Grammar, levels: Int) {
  claim every rule: RuleId {
    if finishes_within(grammar, rule, levels) { finishes_within(grammar, rule, levels + 1) }
  }

  decreases max(levels, 0)

  if levels > 0 { finishes_deeper(grammar, levels - 1) }
}

proof fn one_level_more(grammar: Grammar, flags: [Bool], rule: RuleId, levels: Int) {
  require flags.size == grammar.rules.size, 0 <= rule < flags.size, levels >= 0
  require are_within(grammar, flags, levels), way_out(grammar.rules[rule], flags)
  claim are_within(grammar, flags, levels + 1)
  claim finishes_within(grammar, rule, levels + 1)

  finishes_deeper(grammar, levels)
}

proof fn none_is_missed(grammar: Grammar, flags: [Bool], levels: Int) {
  require are_settled(grammar, flags)
  claim every rule: RuleId {
    if finishes_within(grammar, rule, levels) { 0 <= rule < flags.size and flags[rule] }
  }

  decreases max(levels, 0)

  if levels > 0 { none_is_missed(grammar, flags, levels - 1) }
}

proof fn flags_are_exact(grammar: Grammar, flags: [Bool], levels: Int) {
  require are_settled(grammar, flags), are_within(grammar, flags, levels)
  claim every rule in 0..flags.size { flags[rule] == finishes(grammar, rule) } by {
    if not flags[rule] {
      prove every depth: Depth { not finishes_within(grammar, rule, depth.levels) } by {
        none_is_missed(grammar, flags, depth.levels)
      }
    }
  }
}
