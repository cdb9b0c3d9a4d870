// What it means to read a text by a grammar. This is what the parser's claims are stated in, and it
// says nothing of how to find a reading. Any alternative will do, so their order plays no part.
import ./grammar { Alternative, CharSet, Grammar, Item, RuleId, Symbol }

part proofs/readings

pub spec data Problem { grammar: Grammar, start: RuleId, text: List<Int> }

// A reading is finite, so it has some depth.
pub spec data Depth { levels: Int }

pub spec fn alternatives(grammar: Grammar, rule: RuleId) -> [Alternative] {
  if 0 <= rule < grammar.rules.size { grammar.rules[rule] } else { [] }
}

pub spec fn is_item(grammar: Grammar, item: Item) -> Bool {
  0 <= item.alternative < alternatives(grammar, item.rule).size
    and 0 <= item.dot <= alternatives(grammar, item.rule)[item.alternative].size
}

// The symbol that follows the part that the item has matched.
pub spec fn next(grammar: Grammar, item: Item) -> Symbol? {
  if is_item(grammar, item) {
    alternatives(grammar, item.rule)[item.alternative].get(item.dot)
  } else {
    none
  }
}

pub spec fn is_first(grammar: Grammar, item: Item, rule: RuleId, origin: Int) -> Bool {
  is_item(grammar, item) and item.dot == 0 and item.rule == rule and item.origin == origin
}

pub spec fn is_whole(grammar: Grammar, item: Item) -> Bool {
  is_item(grammar, item) and next(grammar, item) is none
}

pub spec fn calls(grammar: Grammar, item: Item, rule: RuleId) -> Bool {
  next(grammar, item) is some(:rule(called)) and called == rule
}

pub spec fn is_among(chars: CharSet, char: Int) -> Bool {
  match chars {
    :range(low, high) => low <= char and char <= high
    :either(first, second) => [first, second].has(char)
  }
}

// Whether the item's next symbol matches the character at `at`.
pub spec fn reads(problem: Problem, item: Item, at: Int) -> Bool {
  0 <= at < problem.text.size
    and next(problem.grammar, item) is some(:char(chars, _))
    and is_among(chars, problem.text[at])
}

pub spec fn step(item: Item) -> Item {
  if item.dot < Int.max_value() { Item { ..item, dot: item.dot + 1 } } else { item }
}

// Whether the item's symbols before its dot match the text from its origin up to `end`.
pub spec fn matches_within(problem: Problem, item: Item, end: Int, levels: Int) -> Bool {
  decreases max(levels, 0)

  if not is_item(problem.grammar, item) { return false }
  if item.dot == 0 { return item.origin == end }
  if levels <= 0 { return false }

  before = Item { ..item, dot: item.dot - 1 }
  (reads(problem, before, end - 1) and matches_within(problem, before, end - 1, levels - 1))
    or any inner: Item {
      calls(problem.grammar, before, inner.rule)
        and is_whole(problem.grammar, inner)
        and matches_within(problem, before, inner.origin, levels - 1)
        and matches_within(problem, inner, end, levels - 1)
    }
}

// Whether a reading from the start of the text comes to need `rule` at the position `at`.
pub spec fn enters_within(problem: Problem, rule: RuleId, at: Int, levels: Int) -> Bool {
  decreases max(levels, 0)

  if rule == problem.start and at == 0 { return true }
  levels > 0 and any caller: Item {
    calls(problem.grammar, caller, rule)
      and enters_within(problem, caller.rule, caller.origin, levels - 1)
      and matches_within(problem, caller, at, levels - 1)
  }
}

pub spec fn matches(problem: Problem, item: Item, end: Int) -> Bool {
  opaque
  any depth: Depth { matches_within(problem, item, end, depth.levels) }
}

pub spec fn enters(problem: Problem, rule: RuleId, at: Int) -> Bool {
  opaque
  any depth: Depth { enters_within(problem, rule, at, depth.levels) }
}

// Whether some reading has matched the first `at` characters, and is then at `item`.
pub spec fn reaches(problem: Problem, item: Item, at: Int) -> Bool {
  enters(problem, item.rule, item.origin) and matches(problem, item, at)
}

// Whether the start rule matches exactly the first `size` characters.
pub spec fn start_matches(problem: Problem, size: Int) -> Bool {
  any item: Item {
    item.rule == problem.start
      and item.origin == 0
      and is_whole(problem.grammar, item)
      and matches(problem, item, size)
  }
}
