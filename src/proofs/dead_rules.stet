// Why a rule finishes in the plain grammar just if it does in the ABNF.
part of dead_rules

proof fn all_pass(world: World, symbols: [Symbol]) {
  require every symbol in symbols { steps(world, symbol, :anywhere, :anywhere) }
  claim walks(world, symbols, :anywhere, :anywhere)

  if symbols.size > 0 { all_pass(world, symbols[..symbols.size - 1]) }
}

proof fn finishing_rule_passes(world: World, rule: RuleId, levels: Int) {
  grammar = world.translation.grammar

  require agreement.is_faithful(world),
    finishes_within(grammar, rule, levels),
    levels <= world.setting.levels

  claim steps(world, :rule(rule), :anywhere, :anywhere)

  decreases max(levels, 0)

  inside = agreement.across(world, rule, -1)
  agreement.rule_steps(world, rule, :anywhere, :anywhere)
  prove every symbols in world.alternatives(rule) {
    if (every symbol in symbols {
      if symbol is :rule(inner) { finishes_within(grammar, inner, levels - 1) }
    }) {
      walks(inside, symbols, :anywhere, :anywhere)
    }
  } by {
    prove every symbol in symbols { steps(inside, symbol, :anywhere, :anywhere) } by {
      if symbol is :rule(inner) { finishing_rule_passes(inside, inner, levels - 1) }
    }

    all_pass(inside, symbols)
  }
}

spec fn are_flagged(symbols: [Symbol], flags: [Bool]) -> Bool {
  every symbol in symbols {
    if symbol is :rule(rule) { 0 <= rule < flags.size and flags[rule] }
  }
}

proof fn walk_is_flagged(world: World, flags: [Bool], symbols: [Symbol], fuel: Int) {
  require agreement.is_faithful(world), finishing.are_settled(world.translation.grammar, flags)
  require walks_within(world, symbols, :anywhere, :anywhere, fuel)
  claim are_flagged(symbols, flags)
  decreases (max(world.setting.levels, 0), max(fuel, 0), symbols.size)

  if symbols.last() is some(last) {
    before = symbols[..symbols.size - 1]

    walk_is_flagged(world, flags, before, fuel)
    if last is :rule(rule) { rule_is_flagged(world, flags, rule, fuel) }
  }
}

proof fn rule_is_flagged(world: World, flags: [Bool], rule: RuleId, fuel: Int) {
  require agreement.is_faithful(world), finishing.are_settled(world.translation.grammar, flags)
  require steps_within(world, :rule(rule), :anywhere, :anywhere, fuel)
  claim 0 <= rule < flags.size and flags[rule]
  decreases (max(world.setting.levels, 0), max(fuel, 0), 0)

  if world.is_helper(rule) {
    prove every symbols in world.alternatives(rule) {
      if walks_within(world, symbols, :anywhere, :anywhere, fuel - 1) {
        are_flagged(symbols, flags)
      }
    } by {
      walk_is_flagged(world, flags, symbols, fuel - 1)
    }
  } else {
    inside = agreement.across(world, rule, -1)
    prove every symbols in world.alternatives(rule) {
      if walks(inside, symbols, :anywhere, :anywhere) { are_flagged(symbols, flags) }
    } by {
      walking.walk_has_fuel(inside, symbols, :anywhere, :anywhere)
    }
  }
}

proof fn flags_agree(book: Rulebook, translated: Translation, flags: [Bool]) {
  require translated.translates(book), finishing.are_settled(translated.grammar, flags)
  require every rule in 0..flags.size {
    flags[rule] == finishing.finishes(translated.grammar, rule)
  }

  claim every rule in 0..min(flags.size, book.rules.size) {
    flags[rule] == meaning.can_finish(book, rule)
  } by {
    prove every depth: Depth {
      if finishes_within(translated.grammar, rule, depth.levels) { meaning.can_finish(book, rule) }
    } by {
      world = agreement.world_of(book, translated, [], depth.levels)
      finishing_rule_passes(world, rule, depth.levels)
    }

    prove every depth: Depth {
      if meaning.rule_leads(
        Setting { book, text: [], levels: depth.levels },
        rule,
        :anywhere,
        :anywhere,
      ) {
        flags[rule]
      }
    } by {
      rule_is_flagged(agreement.world_of(book, translated, [], depth.levels), flags, rule, 0)
    }
  }
}
