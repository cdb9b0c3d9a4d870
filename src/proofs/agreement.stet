// Why a translation's grammar has just the readings that the ABNF has. translation.stet shows that
// each rule agrees if the rules that it calls do, so this goes by induction on a reading's depth.
import /src/grammar { Alternative, Grammar, Item, RuleId, Symbol }
import /src/meaning { Point, Setting, Stop }
import /src/readings {
  Depth, Problem, calls, enters, is_item, is_whole, matches_within, next, reaches, reads,
}
import /src/rulebook { Rulebook }
import /src/translation { Translation }
import ./expressions
import ./walks as walking { World, any_walks, steps, steps_within, walks, walks_within }

pub spec fn is_faithful(world: World) -> Bool { world.translation.translates(world.setting.book) }

spec fn is_about(world: World, problem: Problem) -> Bool {
  is_faithful(world)
    and identical(problem.grammar, world.translation.grammar)
    and problem.text == world.setting.text
}

pub spec fn world_of(book: Rulebook, translation: Translation, text: [Int], levels: Int) -> World {
  World { translation, setting: Setting { book, text, levels } }
}

// Going into one of the book's rules uses up a level, and coming out gives it back.
pub spec fn across(world: World, rule: RuleId, change: Int) -> World {
  if world.is_helper(rule) { return world }
  world_of(world.setting.book, world.translation, world.setting.text, world.setting.levels + change)
}

pub proof fn rule_steps(world: World, rule: RuleId, from: Point, to: Point) {
  inside = across(world, rule, -1)

  require is_faithful(world), from is not :stopped(_)

  claim steps(world, :rule(rule), from, to)
    == ((world.is_helper(rule) or world.setting.levels > 0)
      and any_walks(inside, world.alternatives(rule), from, to))

  if world.is_helper(rule) { walking.helper_steps(world, rule, from, to) }
}

spec fn symbols_of(grammar: Grammar, item: Item) -> [Symbol] {
  readings.alternatives(grammar, item.rule).get(item.alternative) else []
}

spec fn matched(grammar: Grammar, item: Item) -> [Symbol] {
  if is_item(grammar, item) { symbols_of(grammar, item)[..item.dot] } else { [] }
}

// Whether a reading that's at the item can break off at its next symbol.
pub spec fn breaks_off(
  translation: Translation,
  problem: Problem,
  item: Item,
  at: Int,
  stop: Stop,
) -> Bool {
  match next(problem.grammar, item) {
    some(:char(chars, label)) => meaning.char_leads(
      problem.text,
      chars,
      translation.source_of(label),
      translation.continues(label),
      :at(at),
      :stopped(stop),
    )
    some(:gap(label)) => stop is :lacking(source) and translation.source_of(label) == source
    else => false
  }
}

pub spec fn has_stop(translation: Translation, problem: Problem, stop: Stop) -> Bool {
  any item: Item, at: Int {
    reaches(problem, item, at) and breaks_off(translation, problem, item, at, stop)
  }
}

// Each reading of the ABNF is one of the grammar.

spec fn arrives(translation: Translation, problem: Problem, item: Item, to: Point) -> Bool {
  match to {
    :at(end) => reaches(problem, item, end)
    :stopped(stop) => has_stop(translation, problem, stop)
    :anywhere => false
  }
}

spec fn rule_arrives(
  translation: Translation,
  problem: Problem,
  rule: RuleId,
  origin: Int,
  to: Point,
) -> Bool {
  any item: Item {
    item.rule == rule
      and item.origin == origin
      and is_whole(problem.grammar, item)
      and arrives(translation, problem, item, to)
  }
}

proof fn walk_arrives(world: World, problem: Problem, item: Item, to: Point, fuel: Int) {
  require is_about(world, problem),
    is_item(problem.grammar, item),
    enters(problem, item.rule, item.origin)
  require walks_within(world, matched(problem.grammar, item), :at(item.origin), to, fuel)
  claim arrives(world.translation, problem, item, to)
  decreases (max(world.setting.levels, 0), max(fuel, 0), item.dot + 2)

  if item.dot == 0 { return }

  before = Item { ..item, dot: item.dot - 1 }
  last = symbols_of(problem.grammar, item)[before.dot]
  prove every middle: Point {
    if walks_within(world, matched(problem.grammar, before), :at(item.origin), middle, fuel)
        and steps_within(world, last, middle, to, fuel) {
      arrives(world.translation, problem, item, to)
    }
  } by {
    walk_arrives(world, problem, before, middle, fuel)
    if middle is :at(at) { step_arrives(world, problem, before, last, at, to, fuel) }
  }
}

proof fn step_arrives(
  world: World,
  problem: Problem,
  item: Item,
  symbol: Symbol,
  at: Int,
  to: Point,
  fuel: Int,
) {
  require is_about(world, problem),
    reaches(problem, item, at),
    next(problem.grammar, item) == symbol
  require steps_within(world, symbol, :at(at), to, fuel)
  claim arrives(world.translation, problem, readings.step(item), to)
  decreases (max(world.setting.levels, 0), max(fuel, 0), 1)

  if symbol is :rule(rule) {
    readings.enters_called(problem, item, rule, at)
    call_arrives(world, problem, rule, at, to, fuel)
    if to is :at(end) {
      prove every inner: Item {
        if inner.rule == rule
            and inner.origin == at
            and is_whole(problem.grammar, inner)
            and reaches(problem, inner, end) {
          reaches(problem, readings.step(item), end)
        }
      } by {
        readings.reaches_past_rule(problem, item, inner, end)
      }
    }
  } else if to is :stopped(stop) {} else {
    readings.reaches_past_char(problem, item, at)
  }
}

proof fn call_arrives(
  world: World,
  problem: Problem,
  rule: RuleId,
  origin: Int,
  to: Point,
  fuel: Int,
) {
  require is_about(world, problem), enters(problem, rule, origin)
  require steps_within(world, :rule(rule), :at(origin), to, fuel)
  claim rule_arrives(world.translation, problem, rule, origin, to)
  decreases (max(world.setting.levels, 0), max(fuel, 0), 0)

  if world.is_helper(rule) {
    prove every alternative, symbols in world.alternatives(rule) {
      if walks_within(world, symbols, :at(origin), to, fuel - 1) {
        rule_arrives(world.translation, problem, rule, origin, to)
      }
    } by {
      prove symbols.size == problem.grammar.rules[rule][alternative].size
      item = Item { rule, alternative, dot: symbols.size, origin }
      walk_arrives(world, problem, item, to, fuel - 1)
    }

    return
  }

  inside = across(world, rule, -1)
  prove every alternative, symbols in world.alternatives(rule) {
    if walks(inside, symbols, :at(origin), to) {
      rule_arrives(world.translation, problem, rule, origin, to)
    }
  } by {
    prove symbols.size == problem.grammar.rules[rule][alternative].size
    item = Item { rule, alternative, dot: symbols.size, origin }
    walking.walk_has_fuel(inside, symbols, :at(origin), to)
    prove every depth: Depth {
      if walks_within(inside, symbols, :at(origin), to, depth.levels) {
        arrives(world.translation, problem, item, to)
      }
    } by {
      walk_arrives(inside, problem, item, to, depth.levels)
    }
  }
}

// Each reading of the grammar is one of the ABNF.

proof fn match_walks(world: World, problem: Problem, item: Item, end: Int, levels: Int) {
  require is_about(world, problem),
    matches_within(problem, item, end, levels),
    levels <= world.setting.levels
  claim walks(world, matched(problem.grammar, item), :at(item.origin), :at(end))
  decreases max(levels, 0)

  if item.dot == 0 { return }
  before = Item { ..item, dot: item.dot - 1 }
  if reads(problem, before, end - 1) and matches_within(problem, before, end - 1, levels - 1) {
    match_walks(world, problem, before, end - 1, levels - 1)
    return
  }

  prove every inner: Item {
    if calls(problem.grammar, before, inner.rule)
        and is_whole(problem.grammar, inner)
        and matches_within(problem, before, inner.origin, levels - 1)
        and matches_within(problem, inner, end, levels - 1) {
      walks(world, matched(problem.grammar, item), :at(item.origin), :at(end))
    }
  } by {
    match_walks(world, problem, before, inner.origin, levels - 1)
    match_walks(across(world, inner.rule, -1), problem, inner, end, levels - 1)
    rule_steps(world, inner.rule, :at(inner.origin), :at(end))
  }
}

// A reading that stops at an item's next symbol skips the rest of that rule.
proof fn stop_leaves_rule(
  world: World,
  problem: Problem,
  item: Item,
  symbol: Symbol,
  at: Int,
  stop: Stop,
  levels: Int,
) {
  require is_about(world, problem),
    matches_within(problem, item, at, levels),
    max(levels, 0) <= world.setting.levels
  require next(problem.grammar, item) == symbol, steps(world, symbol, :at(at), :stopped(stop))
  claim steps(across(world, item.rule, 1), :rule(item.rule), :at(item.origin), :stopped(stop))

  symbols = world.alternatives(item.rule)[item.alternative]
  (done, rest) = (symbols[..item.dot + 1], symbols[item.dot + 1..])
  match_walks(world, problem, item, at, levels)
  walking.stays_stopped(world, rest, :stopped(stop))
  walking.walks_joined(world, done, rest, :at(item.origin), :stopped(stop))
  rule_steps(across(world, item.rule, 1), item.rule, :at(item.origin), :stopped(stop))
}

pub proof fn can_lead_by(world: World, rule: RuleId, from: Point, to: Point) {
  require not world.is_helper(rule), steps(world, :rule(rule), from, to)
  claim meaning.can_lead(world.setting.book, rule, world.setting.text, from, to)

  expressions.steps_at_once(world, :rule(rule))
  depth = Depth { levels: world.setting.levels }
  prove meaning.rule_leads(
    Setting { book: world.setting.book, text: world.setting.text, levels: depth.levels },
    rule,
    from,
    to,
  )
}

proof fn stop_leaves_all(
  world: World,
  problem: Problem,
  rule: RuleId,
  at: Int,
  stop: Stop,
  levels: Int,
) {
  require is_about(world, problem), not world.is_helper(problem.start)
  require readings.enters_within(problem, rule, at, levels), levels <= world.setting.levels
  require steps(world, :rule(rule), :at(at), :stopped(stop))
  claim meaning.can_stop(world.setting.book, problem.start, problem.text, stop)
  decreases max(levels, 0)

  if rule == problem.start and at == 0 {
    can_lead_by(world, rule, :at(0), :stopped(stop))
    return
  }

  prove every caller: Item {
    if calls(problem.grammar, caller, rule)
        and readings.enters_within(problem, caller.rule, caller.origin, levels - 1)
        and matches_within(problem, caller, at, levels - 1) {
      meaning.can_stop(world.setting.book, problem.start, problem.text, stop)
    }
  } by {
    stop_leaves_rule(world, problem, caller, :rule(rule), at, stop, levels - 1)
    stop_leaves_all(
      across(world, caller.rule, 1),
      problem,
      caller.rule,
      caller.origin,
      stop,
      levels - 1,
    )
  }
}

// The two directions together.

pub spec fn is_posed(book: Rulebook, translation: Translation, problem: Problem) -> Bool {
  translation.translates(book)
    and identical(problem.grammar, translation.grammar)
    and 0 <= problem.start < book.rules.size
}

proof fn start_arrives(book: Rulebook, translation: Translation, problem: Problem, to: Point) {
  require is_posed(book, translation, problem),
    meaning.can_lead(book, problem.start, problem.text, :at(0), to)
  claim rule_arrives(translation, problem, problem.start, 0, to)

  prove every depth: Depth {
    if meaning.rule_leads(
      Setting { book, text: problem.text, levels: depth.levels },
      problem.start,
      :at(0),
      to,
    ) {
      rule_arrives(translation, problem, problem.start, 0, to)
    }
  } by {
    call_arrives(
      world_of(book, translation, problem.text, depth.levels),
      problem,
      problem.start,
      0,
      to,
      0,
    )
  }
}

pub proof fn matches_agree(book: Rulebook, translation: Translation, problem: Problem, size: Int) {
  is_match = meaning.matches(book, problem.start, problem.text, size)

  require is_posed(book, translation, problem)

  claim readings.start_matches(problem, size) == is_match

  if is_match {
    start_arrives(book, translation, problem, :at(size))
    return
  }

  prove every item: Item, depth: Depth {
    if item.rule == problem.start
        and item.origin == 0
        and is_whole(problem.grammar, item)
        and matches_within(problem, item, size, depth.levels) {
      is_match
    }
  } by {
    world = world_of(book, translation, problem.text, max(depth.levels, 0) + 1)
    match_walks(across(world, item.rule, -1), problem, item, size, depth.levels)
    can_lead_by(world, item.rule, :at(0), :at(size))
  }
}

pub proof fn stops_agree(book: Rulebook, translation: Translation, problem: Problem, stop: Stop) {
  can_stop = meaning.can_stop(book, problem.start, problem.text, stop)

  require is_posed(book, translation, problem)

  claim has_stop(translation, problem, stop) == can_stop

  if can_stop {
    start_arrives(book, translation, problem, :stopped(stop))
    return
  }

  prove every item: Item, at: Int {
    if reaches(problem, item, at) and breaks_off(translation, problem, item, at, stop) { can_stop }
  } by {
    prove every first: Depth, second: Depth {
      if readings.enters_within(problem, item.rule, item.origin, first.levels)
          and matches_within(problem, item, at, second.levels) {
        can_stop
      }
    } by {
      world = world_of(book, translation, problem.text, max(max(first.levels, second.levels), 0))
      symbol = symbols_of(problem.grammar, item)[item.dot]
      stop_leaves_rule(world, problem, item, symbol, at, stop, second.levels)
      stop_leaves_all(
        across(world, item.rule, 1),
        problem,
        item.rule,
        item.origin,
        stop,
        first.levels,
      )
    }
  }
}
