// Why a filled column holds exactly the items that readings reach at its position.
part of earley

spec fn extends(items: Set<Item>, before: Set<Item>) -> Bool {
  before.size <= items.size
    and (every at in 0..before.size { items.keys()[at] == before.keys()[at] })
    and every item: Item {
      if before.has(item) { items.has(item) }
    }
}

spec fn waits(callers: Callers, rule: RuleId, item: Item) -> Bool {
  callers.get(rule) is some(waiting) and waiting.has(item)
}

spec fn takes(grammar: Grammar, item: Item, char: Int) -> Bool {
  next(grammar, item) is some(:char(chars, _)) and readings.is_among(chars, char)
}

spec fn has_all_items(problem: Problem, items: Set<Item>, at: Int) -> Bool {
  every item: Item { items.has(item) == reaches(problem, item, at) }
}

spec fn has_callers_at(problem: Problem, callers: Callers, at: Int) -> Bool {
  every rule: RuleId, item: Item {
    waits(callers, rule, item)
      == (reaches(problem, item, at) and calls(problem.grammar, item, rule))
  }
}

spec fn has_all_callers(problem: Problem, earlier: [Callers]) -> Bool {
  every at in 0..earlier.size { has_callers_at(problem, earlier[at], at) }
}

// The items are all reached, and include those that begin the text or have just read a character.
spec fn are_seeds(problem: Problem, items: Set<Item>, at: Int) -> Bool {
  (every item: Item {
    if items.has(item) { reaches(problem, item, at) }
  })
    and (every item: Item {
      if at == 0 and is_first(problem.grammar, item, problem.start, 0) { items.has(item) }
    })
    and every item: Item {
      if reaches(problem, item, at - 1) and reads(problem, item, at - 1) { items.has(step(item)) }
    }
}

spec fn matches_empty(problem: Problem, rule: RuleId, at: Int) -> Bool {
  any inner: Item {
    inner.rule == rule
      and inner.origin == at
      and is_whole(problem.grammar, inner)
      and matches(problem, inner, at)
  }
}

// All that the column records is true of some reading.
spec fn is_sound(problem: Problem, column: Column, at: Int) -> Bool {
  (every item: Item {
    if column.items.has(item) { reaches(problem, item, at) }
  })
    and (every rule: RuleId, item: Item {
      if waits(column.callers, rule, item) {
        reaches(problem, item, at) and calls(problem.grammar, item, rule)
      }
    })
    and every rule: RuleId {
      if column.empty_rules.has(rule) { matches_empty(problem, rule, at) }
    }
}

// Each rule that's called has been begun, and its callers have moved on if it has matched here.
spec fn is_consistent(grammar: Grammar, column: Column, at: Int) -> Bool {
  (every rule: RuleId, item: Item {
    if column.callers.has(rule) and is_first(grammar, item, rule, at) { column.items.has(item) }
  })
    and every rule: RuleId, item: Item {
      if waits(column.callers, rule, item) and column.empty_rules.has(rule) {
        column.items.has(step(item))
      }
    }
}

spec fn is_followed(grammar: Grammar, earlier: [Callers], column: Column, item: Item) -> Bool {
  match next(grammar, item) {
    some(:rule(rule)) => waits(column.callers, rule, item)
    some(_) => true
    none if 0 <= item.origin < earlier.size => every caller: Item {
      if waits(earlier[item.origin], item.rule, caller) { column.items.has(step(caller)) }
    }
    none => column.empty_rules.has(item.rule)
  }
}

proof fn past_empty_rule(problem: Problem, caller: Item, rule: RuleId, at: Int) {
  require reaches(problem, caller, at), calls(problem.grammar, caller, rule)
  claim if matches_empty(problem, rule, at) { reaches(problem, step(caller), at) }

  prove every inner: Item {
    if inner.rule == rule
        and inner.origin == at
        and is_whole(problem.grammar, inner)
        and matches(problem, inner, at) {
      reaches(problem, step(caller), at)
    }
  } by {
    readings.reaches_past_rule(problem, caller, inner, at)
  }
}

proof fn chars_move_on(problem: Problem, at: Int) {
  claim every item: Item {
    if reaches(problem, item, at) and reads(problem, item, at) {
      reaches(problem, step(item), at + 1)
    }
  } by {
    readings.reaches_past_char(problem, item, at)
  }
}

proof fn stops_at(problem: Problem, stuck_at: Int) {
  require readings.is_stuck(problem, stuck_at), stuck_at >= 0
  claim every item: Item, at: Int {
    if reaches(problem, item, at) { at <= stuck_at }
  } by {
    readings.reaches_no_further(problem, stuck_at, item, at)
  }
}

spec fn is_filled(problem: Problem, earlier: [Callers], column: Column) -> Bool {
  has_all_callers(problem, earlier)
    and are_seeds(problem, column.items, earlier.size)
    and is_consistent(problem.grammar, column, earlier.size)
    and every item: Item {
      if column.items.has(item) { is_followed(problem.grammar, earlier, column, item) }
    }
}

spec fn has_begun(grammar: Grammar, items: Set<Item>, rule: RuleId, at: Int) -> Bool {
  every item: Item {
    if is_first(grammar, item, rule, at) { items.has(item) }
  }
}

proof fn has_match(problem: Problem, earlier: [Callers], column: Column, item: Item, levels: Int) {
  require is_filled(problem, earlier, column), enters(problem, item.rule, item.origin)
  require readings.matches_within(problem, item, earlier.size, levels)
  require item.origin < earlier.size
    or has_begun(problem.grammar, column.items, item.rule, earlier.size)
  claim column.items.has(item)
  decreases max(levels, 0)

  at = earlier.size
  if item.dot != 0 {
    before = Item { ..item, dot: item.dot - 1 }

    prove every inner: Item {
      if calls(problem.grammar, before, inner.rule)
          and is_whole(problem.grammar, inner)
          and readings.matches_within(problem, before, inner.origin, levels - 1)
          and readings.matches_within(problem, inner, at, levels - 1) {
        column.items.has(item)
      }
    } by {
      readings.enters_called(problem, before, inner.rule, inner.origin)
      readings.enters_forward(problem, inner.rule, inner.origin)
      readings.runs_forward_within(problem, inner, at, levels - 1)
      if inner.origin == at {
        has_match(problem, earlier, column, before, levels - 1)
        has_match(problem, earlier, column, inner, levels - 1)
      } else {
        has_match(problem, earlier, column, inner, levels - 1)
      }
    }
  }
}

proof fn has_entry(
  problem: Problem,
  earlier: [Callers],
  column: Column,
  rule: RuleId,
  levels: Int,
) {
  require is_filled(problem, earlier, column),
    readings.enters_within(problem, rule, earlier.size, levels)
  claim has_begun(problem.grammar, column.items, rule, earlier.size)
  decreases max(levels, 0)

  at = earlier.size
  if levels > 0 {
    prove every caller: Item {
      if calls(problem.grammar, caller, rule)
          and readings.enters_within(problem, caller.rule, caller.origin, levels - 1)
          and readings.matches_within(problem, caller, at, levels - 1) {
        column.callers.has(rule)
      }
    } by {
      readings.runs_forward_within(problem, caller, at, levels - 1)
      if caller.origin == at { has_entry(problem, earlier, column, caller.rule, levels - 1) }
      has_match(problem, earlier, column, caller, levels - 1)
    }
  }
}

proof fn has_reached(problem: Problem, earlier: [Callers], column: Column, item: Item) {
  require is_filled(problem, earlier, column), reaches(problem, item, earlier.size)
  claim column.items.has(item)

  at = earlier.size
  readings.runs_forward(problem, item, at)
  if item.origin == at {
    prove every depth: Depth {
      if readings.enters_within(problem, item.rule, at, depth.levels) {
        has_begun(problem.grammar, column.items, item.rule, at)
      }
    } by {
      has_entry(problem, earlier, column, item.rule, depth.levels)
    }
  }

  prove every depth: Depth {
    if readings.matches_within(problem, item, at, depth.levels) { column.items.has(item) }
  } by {
    has_match(problem, earlier, column, item, depth.levels)
  }
}

proof fn column_is_complete(problem: Problem, earlier: [Callers], column: Column) {
  require is_filled(problem, earlier, column), is_sound(problem, column, earlier.size)
  claim has_all_items(problem, column.items, earlier.size)
  claim has_callers_at(problem, column.callers, earlier.size)

  prove every item: Item {
    if reaches(problem, item, earlier.size) { column.items.has(item) }
  } by {
    has_reached(problem, earlier, column, item)
  }
}

// A column can't grow forever, since only so many items are possible at a position.

spec data Coordinates { rule: Int, alternative: Int, dot: Int, origin: Int }

spec fn coordinates(item: Item) -> Coordinates {
  Coordinates { rule: item.rule, alternative: item.alternative, dot: item.dot, origin: item.origin }
}

// Each of these lists the possible items whose last named coordinate is below `count`.
spec fn by_origin(rule: Int, alternative: Int, dot: Int, count: Int) -> [Coordinates] {
  claim every origin in 0..count { result.has(Coordinates { rule, alternative, dot, origin }) }

  if count <= 0 { return [] }
  by_origin(rule, alternative, dot, count - 1)
    + [Coordinates { rule, alternative, dot, origin: count - 1 }]
}

spec fn by_dot(at: Int, rule: Int, alternative: Int, count: Int) -> [Coordinates] {
  if count <= 0 { return [] }
  by_dot(at, rule, alternative, count - 1) + by_origin(rule, alternative, count - 1, at + 1)
}

spec fn by_alternative(grammar: Grammar, at: Int, rule: Int, count: Int) -> [Coordinates] {
  if count <= 0 { return [] }
  dots = (readings.alternatives(grammar, rule).get(count - 1)?.size else 0) + 1
  by_alternative(grammar, at, rule, count - 1) + by_dot(at, rule, count - 1, dots)
}

spec fn by_rule(grammar: Grammar, at: Int, count: Int) -> [Coordinates] {
  if count <= 0 { return [] }
  by_rule(grammar, at, count - 1)
    + by_alternative(grammar, at, count - 1, readings.alternatives(grammar, count - 1).size)
}

spec fn possible_items(grammar: Grammar, at: Int) -> [Coordinates] {
  by_rule(grammar, at, grammar.rules.size)
}

proof fn is_listed_by_dot(item: Item, at: Int, count: Int) {
  require 0 <= item.origin <= at, 0 <= item.dot < count
  claim by_dot(at, item.rule, item.alternative, count).has(coordinates(item))

  if item.dot < count - 1 { is_listed_by_dot(item, at, count - 1) }
}

proof fn is_listed_by_alternative(grammar: Grammar, item: Item, at: Int, count: Int) {
  require is_item(grammar, item), 0 <= item.origin <= at, item.alternative < count
  claim by_alternative(grammar, at, item.rule, count).has(coordinates(item))

  if item.alternative < count - 1 {
    is_listed_by_alternative(grammar, item, at, count - 1)
  } else {
    is_listed_by_dot(item, at, readings.alternatives(grammar, item.rule)[item.alternative].size + 1)
  }
}

proof fn is_listed_by_rule(grammar: Grammar, item: Item, at: Int, count: Int) {
  require is_item(grammar, item), 0 <= item.origin <= at, item.rule < count
  claim by_rule(grammar, at, count).has(coordinates(item))

  if item.rule < count - 1 {
    is_listed_by_rule(grammar, item, at, count - 1)
  } else {
    is_listed_by_alternative(grammar, item, at, readings.alternatives(grammar, item.rule).size)
  }
}

proof fn items_are_few(problem: Problem, items: Set<Item>, at: Int) {
  require every item: Item {
    if items.has(item) { reaches(problem, item, at) }
  }

  claim items.size <= possible_items(problem.grammar, at).size

  prove every item in items.keys() {
    possible_items(problem.grammar, at).has(coordinates(item))
  } by {
    readings.runs_forward(problem, item, at)
    readings.enters_forward(problem, item.rule, item.origin)
    is_listed_by_rule(problem.grammar, item, at, problem.grammar.rules.size)
  }

  pigeonhole(items.keys(), item => coordinates(item), possible_items(problem.grammar, at))
}
