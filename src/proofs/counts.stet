// How counts of a repeated symbol add up and double.
import /src/grammar { Alternative, RuleId, Symbol }
import /src/meaning { Point }
import /src/readings { Depth }
import ./walks as walking { World, any_walks, steps, steps_within, walks, walks_within }

// Whether the symbol means the same as a choice of these alternatives.
pub spec fn stands_for(world: World, symbol: Symbol, choices: [Alternative]) -> Bool {
  opaque
  every from: Point, to: Point {
    steps(world, symbol, from, to) == any_walks(world, choices, from, to)
  }
}

pub spec fn times(world: World, unit: Symbol, count: Int, from: Point, to: Point) -> Bool {
  decreases max(count, 0)

  if count <= 0 { return to == from }
  any middle: Point {
    times(world, unit, count - 1, from, middle) and steps(world, unit, middle, to)
  }
}

pub spec fn between(
  world: World,
  unit: Symbol,
  least: Int,
  most: Int,
  from: Point,
  to: Point,
) -> Bool {
  any count in least..=most { times(world, unit, count, from, to) }
}

// Whether the symbols mean the same as `least` to `most` units.
pub spec fn repeats(world: World, symbols: [Symbol], unit: Symbol, least: Int, most: Int) -> Bool {
  opaque
  every from: Point, to: Point {
    walks(world, symbols, from, to) == between(world, unit, least, most, from, to)
  }
}

pub proof fn helper_stands_for(world: World, rule: RuleId) {
  require world.is_helper(rule)
  claim stands_for(world, :rule(rule), world.alternatives(rule))

  prove every from: Point, to: Point {
    steps(world, :rule(rule), from, to) == any_walks(world, world.alternatives(rule), from, to)
  } by {
    walking.helper_steps(world, rule, from, to)
  }
}

proof fn times_add(world: World, unit: Symbol, first: Int, second: Int, from: Point, to: Point) {
  require first >= 0, second >= 0
  claim times(world, unit, first + second, from, to) == any middle: Point {
    times(world, unit, first, from, middle) and times(world, unit, second, middle, to)
  }

  decreases second

  if second > 0 {
    prove every end: Point {
      times(world, unit, first + second - 1, from, end) == any middle: Point {
        times(world, unit, first, from, middle) and times(world, unit, second - 1, middle, end)
      }
    } by {
      times_add(world, unit, first, second - 1, from, end)
    }
  }
}

pub proof fn repeats_joined(
  world: World,
  unit: Symbol,
  first: [Symbol],
  least: Int,
  most: Int,
  second: [Symbol],
  least_more: Int,
  most_more: Int,
) {
  require 0 <= least <= most, repeats(world, first, unit, least, most)
  require 0 <= least_more <= most_more, repeats(world, second, unit, least_more, most_more)
  claim repeats(world, first + second, unit, least + least_more, most + most_more)

  (low, high) = (least + least_more, most + most_more)
  prove every from: Point, to: Point {
    walks(world, first + second, from, to) == between(world, unit, low, high, from, to)
  } by {
    walking.walks_joined(world, first, second, from, to)
    prove every count in low..=high {
      if times(world, unit, count, from, to) { walks(world, first + second, from, to) }
    } by {
      part = min(most, count - least_more)
      times_add(world, unit, part, count - part, from, to)
    }

    prove every middle: Point {
      if walks(world, first, from, middle) and walks(world, second, middle, to) {
        between(world, unit, low, high, from, to)
      }
    } by {
      prove every count in least..=most {
        if times(world, unit, count, from, middle) { between(world, unit, low, high, from, to) }
      } by {
        prove every more in least_more..=most_more {
          if times(world, unit, more, middle, to) { between(world, unit, low, high, from, to) }
        } by {
          times_add(world, unit, count, more, from, to)
        }
      }
    }
  }
}

pub proof fn repeats_listed(world: World, unit: Symbol, symbols: [Symbol]) {
  require every symbol in symbols { symbol == unit }
  claim repeats(world, symbols, unit, symbols.size, symbols.size)
  decreases symbols.size

  if symbols.size > 0 {
    before = symbols[..symbols.size - 1]
    repeats_listed(world, unit, before)
  }
}

proof fn pair_doubles(world: World, pair: Symbol, unit: Symbol, count: Int) {
  require count >= 0, stands_for(world, pair, [[unit, unit]])
  claim every from: Point, to: Point {
    times(world, pair, count, from, to) == times(world, unit, 2 * count, from, to)
  } by {
    if count > 0 {
      pair_doubles(world, pair, unit, count - 1)
      prove every middle: Point {
        steps(world, pair, middle, to) == times(world, unit, 2, middle, to)
      }

      times_add(world, unit, 2 * (count - 1), 2, from, to)
    }
  }

  decreases count
}

pub proof fn exactly_in_pairs(
  world: World,
  pair: Symbol,
  unit: Symbol,
  pairs: [Symbol],
  count: Int,
  odd: [Symbol],
) {
  require count >= 0,
    stands_for(world, pair, [[unit, unit]]),
    repeats(world, pairs, pair, count, count)
  require every symbol in odd { symbol == unit }
  claim repeats(world, pairs + odd, unit, 2 * count + odd.size, 2 * count + odd.size)

  prove repeats(world, pairs, unit, 2 * count, 2 * count) by {
    pair_doubles(world, pair, unit, count)
  }

  repeats_listed(world, unit, odd)
  repeats_joined(world, unit, pairs, 2 * count, 2 * count, odd, odd.size, odd.size)
}

pub proof fn at_most_in_pairs(
  world: World,
  pair: Symbol,
  unit: Symbol,
  pairs: [Symbol],
  most: Int,
  odd: [Symbol],
) {
  require most >= 0, stands_for(world, pair, [[unit, unit]]), repeats(world, pairs, pair, 0, most)
  require repeats(world, odd, unit, 0, 1)
  claim repeats(world, pairs + odd, unit, 0, 2 * most + 1)

  high = 2 * most + 1
  prove every from: Point, to: Point {
    walks(world, pairs + odd, from, to) == between(world, unit, 0, high, from, to)
  } by {
    walking.walks_joined(world, pairs, odd, from, to)
    prove every count in 0..=high {
      if times(world, unit, count, from, to) { walks(world, pairs + odd, from, to) }
    } by {
      times_add(world, unit, 2 * (count / 2), count % 2, from, to)
      prove every middle: Point {
        if times(world, unit, 2 * (count / 2), from, middle)
            and times(world, unit, count % 2, middle, to) {
          walks(world, pairs, from, middle) and walks(world, odd, middle, to)
        }
      } by {
        pair_doubles(world, pair, unit, count / 2)
      }
    }

    prove every middle: Point {
      if walks(world, pairs, from, middle) and walks(world, odd, middle, to) {
        between(world, unit, 0, high, from, to)
      }
    } by {
      prove every count in 0..=most {
        if times(world, pair, count, from, middle) { between(world, unit, 0, high, from, to) }
      } by {
        pair_doubles(world, pair, unit, count)
        prove every more in 0..=1 {
          if times(world, unit, more, middle, to) { between(world, unit, 0, high, from, to) }
        } by {
          times_add(world, unit, 2 * count, more, from, to)
        }
      }
    }
  }
}

pub proof fn none_or_some(world: World, rule: Symbol, unit: Symbol, symbols: [Symbol], most: Int) {
  require most >= 1, stands_for(world, rule, [[], symbols]), repeats(world, symbols, unit, 1, most)
  claim repeats(world, [rule], unit, 0, most)

  prove every from: Point, to: Point {
    steps(world, rule, from, to) == between(world, unit, 0, most, from, to)
  } by {
    if from is :stopped(_) { walking.stays_stopped(world, symbols, from) }
  }
}

pub spec fn is_loop(world: World, rule: RuleId, unit: Symbol) -> Bool {
  world.is_helper(rule) and world.alternatives(rule) == [[], [Symbol.rule(rule), unit]]
}

proof fn loop_takes_any_count(
  world: World,
  rule: RuleId,
  unit: Symbol,
  count: Int,
  from: Point,
  to: Point,
) {
  require is_loop(world, rule, unit), times(world, unit, count, from, to)
  claim steps(world, :rule(rule), from, to)
  decreases max(count, 0)

  again = [Symbol.rule(rule), unit]
  walking.helper_steps(world, rule, from, to)
  if count > 0 {
    prove every middle: Point {
      if times(world, unit, count - 1, from, middle) and steps(world, unit, middle, to) {
        walks(world, again, from, to)
      }
    } by {
      loop_takes_any_count(world, rule, unit, count - 1, from, middle)
    }
  }
}

// The turns that leave a reading where it was can be dropped.
proof fn loop_needs_few_turns(
  world: World,
  rule: RuleId,
  unit: Symbol,
  from: Point,
  to: Point,
  fuel: Int,
) {
  text = world.setting.text
  moves = from.moves_left(text) - to.moves_left(text)

  require is_loop(world, rule, unit), steps_within(world, :rule(rule), from, to, fuel)

  claim between(world, unit, 0, moves, from, to)

  decreases max(fuel, 0)

  if to == from { return }

  again = [Symbol.rule(rule), unit]
  prove every middle: Point {
    if walks_within(world, again[..1], from, middle, fuel - 1)
        and steps_within(world, unit, middle, to, fuel - 1) {
      between(world, unit, 0, moves, from, to)
    }
  } by {
    loop_needs_few_turns(world, rule, unit, from, middle, fuel - 1)
    prove every count in 0..=from.moves_left(text) - middle.moves_left(text) {
      if times(world, unit, count, from, middle) { between(world, unit, 0, moves, from, to) }
    } by {
      prove times(world, unit, count + 1, from, to)
    }
  }
}

pub proof fn loop_repeats(world: World, rule: RuleId, unit: Symbol) {
  most = world.setting.text.size + 1

  require is_loop(world, rule, unit)

  claim repeats(world, [Symbol.rule(rule)], unit, 0, most)

  prove every from: Point, to: Point {
    steps(world, :rule(rule), from, to) == between(world, unit, 0, most, from, to)
  } by {
    prove every count in 0..=most {
      if times(world, unit, count, from, to) { steps(world, :rule(rule), from, to) }
    } by {
      loop_takes_any_count(world, rule, unit, count, from, to)
    }

    prove every depth: Depth {
      if steps_within(world, :rule(rule), from, to, depth.levels) {
        between(world, unit, 0, most, from, to)
      }
    } by {
      loop_needs_few_turns(world, rule, unit, from, to, depth.levels)
    }
  }
}
