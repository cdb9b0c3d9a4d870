// Why the flags are exact once no rule is pending.
part of reachability

spec fn is_seen(flags: [Bool], pending: [RuleId], rule: RuleId) -> Bool {
  (0 <= rule < flags.size and flags[rule]) or pending.has(rule)
}

spec fn is_closed(book: Rulebook, starts: [RuleId], flags: [Bool], pending: [RuleId]) -> Bool {
  (every root: RuleId {
    if is_root(book, starts, root) { is_seen(flags, pending, root) }
  })
    and every user: RuleId, used: RuleId {
      if 0 <= user < flags.size and flags[user] and mentions(book, user, used) {
        is_seen(flags, pending, used)
      }
    }
}

proof fn by_any_depth(book: Rulebook, starts: [RuleId], rule: RuleId, levels: Int) {
  require is_within(book, starts, rule, levels)
  claim is_reachable(book, starts, rule)
}

proof fn one_step_more(book: Rulebook, starts: [RuleId], user: RuleId) {
  require is_reachable(book, starts, user), 0 <= user < book.rules.size
  claim every used: RuleId {
    if mentions(book, user, used) { is_reachable(book, starts, used) }
  } by {
    prove every depth: Depth {
      if is_within(book, starts, user, depth.levels) { is_reachable(book, starts, used) }
    } by {
      by_any_depth(book, starts, used, max(depth.levels, 0) + 1)
    }
  }
}

proof fn none_is_missed(book: Rulebook, starts: [RuleId], flags: [Bool], levels: Int) {
  require is_closed(book, starts, flags, [])
  claim every rule: RuleId {
    if is_within(book, starts, rule, levels) { 0 <= rule < flags.size and flags[rule] }
  }

  decreases max(levels, 0)

  if levels > 0 { none_is_missed(book, starts, flags, levels - 1) }
}

proof fn flags_are_complete(book: Rulebook, starts: [RuleId], flags: [Bool]) {
  require is_closed(book, starts, flags, []), flags.size == book.rules.size
  claim every rule in 0..flags.size {
    if is_reachable(book, starts, rule) { flags[rule] }
  } by {
    prove every depth: Depth {
      if is_within(book, starts, rule, depth.levels) { flags[rule] }
    } by {
      none_is_missed(book, starts, flags, depth.levels)
    }
  }
}
