// What a translation's symbols mean, in the same terms as the ABNF. This is the halfway point
// between meaning.stet and readings.stet. A call of one of the book's rules is taken to mean what
// that rule's ABNF does, and a helper rule means what its alternatives do.
import /src/grammar { Alternative, RuleId, Symbol }
import /src/meaning { Point, Setting }
import /src/readings { Depth }
import /src/translation { Translation }

// A finished translation, and what it's being read in.
pub spec data World { translation: Translation, setting: Setting }

pub spec fn World.is_helper(self, rule: RuleId) -> Bool { not 0 <= rule < @setting.book.rules.size }

pub spec fn World.alternatives(self, rule: RuleId) -> [Alternative] {
  readings.alternatives(@translation.grammar, rule)
}

pub spec fn steps_within(world: World, symbol: Symbol, from: Point, to: Point, fuel: Int) -> Bool {
  claim if result { meaning.is_onward(world.setting.text, from, to) }
  decreases (max(fuel, 0), 0)

  if from is :stopped(_) { return to == from }
  match symbol {
    :char(chars, label) => meaning.char_leads(
      world.setting.text,
      chars,
      world.translation.source_of(label),
      world.translation.continues(label),
      from,
      to,
    )
    :gap(label) => meaning.gap_leads(world.translation.source_of(label), from, to)
    :rule(rule) if world.is_helper(rule) => fuel > 0 and any symbols in world.alternatives(rule) {
      walks_within(world, symbols, from, to, fuel - 1)
    }
    :rule(rule) => meaning.rule_leads(world.setting, rule, from, to)
  }
}

pub spec fn walks_within(
  world: World,
  symbols: [Symbol],
  from: Point,
  to: Point,
  fuel: Int,
) -> Bool {
  claim if result { meaning.is_onward(world.setting.text, from, to) }
  decreases (max(fuel, 0), symbols.size)

  last = symbols.last() else return to == from
  any middle: Point {
    walks_within(world, symbols[..symbols.size - 1], from, middle, fuel)
      and steps_within(world, last, middle, to, fuel)
  }
}

// Whether the symbol leads from one point to the other.
pub spec fn steps(world: World, symbol: Symbol, from: Point, to: Point) -> Bool {
  opaque
  any depth: Depth { steps_within(world, symbol, from, to, depth.levels) }
}

// Whether the symbols do, one after another.
pub spec fn walks(world: World, symbols: [Symbol], from: Point, to: Point) -> Bool {
  last = symbols.last() else return to == from
  any middle: Point {
    walks(world, symbols[..symbols.size - 1], from, middle) and steps(world, last, middle, to)
  }
}

pub spec fn any_walks(world: World, choices: [Alternative], from: Point, to: Point) -> Bool {
  if from is :stopped(_) {
    to == from
  } else {
    any symbols in choices { walks(world, symbols, from, to) }
  }
}

proof fn steps_deeper(world: World, symbol: Symbol, from: Point, to: Point, fuel: Int, more: Int) {
  require fuel <= more, steps_within(world, symbol, from, to, fuel)
  claim steps_within(world, symbol, from, to, more)
  decreases (max(fuel, 0), 0)

  if symbol is :rule(rule) and fuel > 0 {
    prove every symbols in world.alternatives(rule) {
      if walks_within(world, symbols, from, to, fuel - 1) {
        walks_within(world, symbols, from, to, more - 1)
      }
    } by {
      walks_deeper(world, symbols, from, to, fuel - 1, more - 1)
    }
  }
}

proof fn walks_deeper(
  world: World,
  symbols: [Symbol],
  from: Point,
  to: Point,
  fuel: Int,
  more: Int,
) {
  require fuel <= more, walks_within(world, symbols, from, to, fuel)
  claim walks_within(world, symbols, from, to, more)
  decreases (max(fuel, 0), symbols.size)

  if symbols.last() is some(last) {
    before = symbols[..symbols.size - 1]
    prove every middle: Point {
      if walks_within(world, before, from, middle, fuel)
          and steps_within(world, last, middle, to, fuel) {
        walks_within(world, symbols, from, to, more)
      }
    } by {
      walks_deeper(world, before, from, middle, fuel, more)
      steps_deeper(world, last, middle, to, fuel, more)
    }
  }
}

pub proof fn steps_by_any_fuel(world: World, symbol: Symbol, from: Point, to: Point, fuel: Int) {
  require steps_within(world, symbol, from, to, fuel)
  claim steps(world, symbol, from, to)
}

pub proof fn walks_by_any_fuel(world: World, symbols: [Symbol], from: Point, to: Point, fuel: Int) {
  require walks_within(world, symbols, from, to, fuel)
  claim walks(world, symbols, from, to)
  decreases symbols.size

  if symbols.last() is some(last) {
    before = symbols[..symbols.size - 1]
    prove every middle: Point {
      if walks_within(world, before, from, middle, fuel)
          and steps_within(world, last, middle, to, fuel) {
        walks(world, symbols, from, to)
      }
    } by {
      walks_by_any_fuel(world, before, from, middle, fuel)
    }
  }
}

pub spec fn has_fuel(world: World, symbols: [Symbol], from: Point, to: Point) -> Bool {
  any depth: Depth { walks_within(world, symbols, from, to, depth.levels) }
}

pub proof fn walk_has_fuel(world: World, symbols: [Symbol], from: Point, to: Point) {
  require walks(world, symbols, from, to)
  claim has_fuel(world, symbols, from, to)
  decreases symbols.size

  if symbols.last() is some(last) {
    before = symbols[..symbols.size - 1]
    prove every middle: Point {
      if walks(world, before, from, middle) and steps(world, last, middle, to) {
        has_fuel(world, symbols, from, to)
      }
    } by {
      walk_has_fuel(world, before, from, middle)
      prove every first: Depth, second: Depth {
        if walks_within(world, before, from, middle, first.levels)
            and steps_within(world, last, middle, to, second.levels) {
          has_fuel(world, symbols, from, to)
        }
      } by {
        fuel = max(first.levels, second.levels)
        walks_deeper(world, before, from, middle, first.levels, fuel)
        steps_deeper(world, last, middle, to, second.levels, fuel)
      }
    }
  }
}

pub proof fn helper_steps(world: World, rule: RuleId, from: Point, to: Point) {
  require world.is_helper(rule)
  claim steps(world, :rule(rule), from, to) == any_walks(world, world.alternatives(rule), from, to)

  if from is :stopped(_) { return }

  prove every symbols in world.alternatives(rule) {
    if walks(world, symbols, from, to) { steps(world, :rule(rule), from, to) }
  } by {
    walk_has_fuel(world, symbols, from, to)
    prove every depth: Depth {
      if walks_within(world, symbols, from, to, depth.levels) {
        steps(world, :rule(rule), from, to)
      }
    } by {
      fuel = max(depth.levels, 0)
      walks_deeper(world, symbols, from, to, depth.levels, fuel)
      steps_by_any_fuel(world, :rule(rule), from, to, fuel + 1)
    }
  }

  prove every depth: Depth {
    if steps_within(world, :rule(rule), from, to, depth.levels) {
      any_walks(world, world.alternatives(rule), from, to)
    }
  } by {
    prove every symbols in world.alternatives(rule) {
      if walks_within(world, symbols, from, to, depth.levels - 1) {
        walks(world, symbols, from, to)
      }
    } by {
      walks_by_any_fuel(world, symbols, from, to, depth.levels - 1)
    }
  }
}

pub proof fn stays_stopped(world: World, symbols: [Symbol], from: Point) {
  require from is :stopped(_)
  claim every to: Point { walks(world, symbols, from, to) == (to == from) } by {
    if symbols.last() is some(last) { stays_stopped(world, symbols[..symbols.size - 1], from) }
  }

  decreases symbols.size
}

pub proof fn walks_one(world: World, symbol: Symbol) {
  claim every from: Point, to: Point {
    walks(world, [symbol], from, to) == steps(world, symbol, from, to)
  }
}

pub proof fn walks_joined(world: World, first: [Symbol], second: [Symbol], from: Point, to: Point) {
  claim walks(world, first + second, from, to) == any middle: Point {
    walks(world, first, from, middle) and walks(world, second, middle, to)
  }

  decreases second.size

  if second.size > 0 {
    before = second[..second.size - 1]
    prove every end: Point {
      walks(world, first + before, from, end) == any middle: Point {
        walks(world, first, from, middle) and walks(world, before, middle, end)
      }
    } by {
      walks_joined(world, first, before, from, end)
    }
  }
}
