// Why each kind of expression means the same as its translation, given that its parts do.
import /src/abnf { Definition, Expr }
import /src/grammar { Alternative, CharSet, RuleId, Symbol }
import /src/meaning { Point, Site, leads }
import /src/translation { Source }
import ./counts { repeats, stands_for, times }
import ./walks as walking { World, any_walks, steps, steps_within, walks }

pub spec fn means(world: World, symbols: [Symbol], site: Site, expr: Expr) -> Bool {
  opaque
  every from: Point, to: Point {
    walks(world, symbols, from, to) == leads(world.setting, site, expr, from, to)
  }
}

pub spec fn choices_mean(world: World, choices: [Alternative], site: Site, expr: Expr) -> Bool {
  opaque
  every from: Point, to: Point {
    any_walks(world, choices, from, to) == leads(world.setting, site, expr, from, to)
  }
}

// The next three are about the first `count` parts of a choice, a sequence or a string.
pub spec fn choices_begin(
  world: World,
  choices: [Alternative],
  site: Site,
  parts: [Expr],
  count: Int,
) -> Bool {
  opaque
  every from: Point, to: Point {
    from is :stopped(_)
      or any_walks(world, choices, from, to)
        == any at in 0..min(count, parts.size) { leads(world.setting, site, parts[at], from, to) }
  }
}

pub spec fn sequence_begins(
  world: World,
  symbols: [Symbol],
  site: Site,
  parts: [Expr],
  count: Int,
) -> Bool {
  opaque
  every from: Point, to: Point {
    walks(world, symbols, from, to)
      == meaning.parts_lead(world.setting, site, parts, count, from, to)
  }
}

pub spec fn string_begins(
  world: World,
  symbols: [Symbol],
  chars: [CharSet],
  source: Source,
  count: Int,
) -> Bool {
  opaque
  every from: Point, to: Point {
    walks(world, symbols, from, to)
      == meaning.string_leads(world.setting.text, chars, source, count, from, to)
  }
}

pub spec fn is_gap(world: World, symbol: Symbol, source: Source) -> Bool {
  every from: Point, to: Point {
    walks(world, [symbol], from, to) == meaning.gap_leads(source, from, to)
  }
}

// Only a helper rule needs any fuel.
pub proof fn steps_at_once(world: World, symbol: Symbol) {
  require not (symbol is :rule(rule) and world.is_helper(rule))
  claim every from: Point, to: Point {
    steps(world, symbol, from, to) == steps_within(world, symbol, from, to, 0)
  }
}

pub proof fn name_means(world: World, rule: RuleId, site: Site, expr: Expr) {
  require (expr is :name(name) and world.setting.book.id_of(site.file, name.text) == rule)
    or (expr is :prose(_, citation) and world.setting.book.id_cited(citation) == rule)
  claim means(world, [Symbol.rule(rule)], site, expr)
}

pub proof fn one_choice(world: World, symbols: Alternative) {
  claim every from: Point, to: Point {
    any_walks(world, [symbols], from, to) == walks(world, symbols, from, to)
  } by {
    if from is :stopped(_) { walking.stays_stopped(world, symbols, from) }
  }
}

pub proof fn group_means(
  world: World,
  group: Symbol,
  choices: [Alternative],
  site: Site,
  expr: Expr,
) {
  about stands_for(world, group, choices), choices_mean(world, choices, site, expr)

  require stands_for(world, group, choices), choices_mean(world, choices, site, expr)

  claim means(world, [group], site, expr)
}

pub proof fn choice_grows(
  world: World,
  choices: [Alternative],
  more: [Alternative],
  site: Site,
  parts: [Expr],
  count: Int,
) {
  about choices_begin(world, choices, site, parts, count),
    choices_mean(world, more, site, parts[count])

  require 0 <= count < parts.size, choices_begin(world, choices, site, parts, count)
  require choices_mean(world, more, site, parts[count])

  claim choices_begin(world, choices + more, site, parts, count + 1)
}

pub proof fn sequence_grows(
  world: World,
  symbols: [Symbol],
  more: [Symbol],
  site: Site,
  parts: [Expr],
  count: Int,
) {
  about sequence_begins(world, symbols, site, parts, count), means(world, more, site, parts[count])

  require 0 <= count < parts.size, sequence_begins(world, symbols, site, parts, count)
  require means(world, more, site, parts[count])

  claim sequence_begins(world, symbols + more, site, parts, count + 1)

  prove every from: Point, to: Point {
    walks(world, symbols + more, from, to)
      == meaning.parts_lead(world.setting, site, parts, count + 1, from, to)
  } by {
    walking.walks_joined(world, symbols, more, from, to)
  }
}

pub proof fn string_grows(
  world: World,
  symbols: [Symbol],
  label: Int,
  chars: [CharSet],
  source: Source,
  count: Int,
) {
  require 0 <= count < chars.size, string_begins(world, symbols, chars, source, count)
  require world.translation.source_of(label) == source,
    world.translation.continues(label) == (count > 0)
  claim string_begins(world, symbols + [Symbol.char(chars[count], label)], chars, source, count + 1)

  steps_at_once(world, :char(chars[count], label))
}

proof fn turns_are_times(world: World, unit: Symbol, site: Site, inside: Expr, count: Int) {
  require means(world, [unit], site, inside)
  claim every from: Point, to: Point {
    times(world, unit, count, from, to)
      == meaning.turns_lead(world.setting, site, inside, count, from, to)
  }

  decreases max(count, 0)

  walking.walks_one(world, unit)
  if count > 0 { turns_are_times(world, unit, site, inside, count - 1) }
}

pub proof fn repetition_means(
  world: World,
  symbols: [Symbol],
  unit: Symbol,
  site: Site,
  expr: Expr,
) {
  require expr is :repeat(inside, least, most)
    and 0 <= least <= meaning.most_turns(world.setting.text, least, most)
    and means(world, [unit], site, inside)
    and repeats(world, symbols, unit, least, meaning.most_turns(world.setting.text, least, most))
  claim means(world, symbols, site, expr)

  if expr is :repeat(inside, least, most) {
    limit = meaning.most_turns(world.setting.text, least, most)
    prove every from: Point, to: Point {
      walks(world, symbols, from, to) == leads(world.setting, site, expr, from, to)
    } by {
      if from is :stopped(_) { walking.stays_stopped(world, symbols, from) }
      prove every count in least..=limit {
        times(world, unit, count, from, to)
          == meaning.turns_lead(world.setting, site, inside, count, from, to)
      } by {
        turns_are_times(world, unit, site, inside, count)
      }
    }
  }
}

pub proof fn sequence_means(
  world: World,
  symbols: [Symbol],
  site: Site,
  parts: [Expr],
  expr: Expr,
) {
  about sequence_begins(world, symbols, site, parts, parts.size), means(world, symbols, site, expr)

  require expr is :sequence(own) and own == parts,
    sequence_begins(world, symbols, site, parts, parts.size)

  claim means(world, symbols, site, expr)

  one_choice(world, symbols)
}

pub proof fn string_means(
  world: World,
  symbols: [Symbol],
  chars: [CharSet],
  source: Source,
  site: Site,
  expr: Expr,
) {
  about string_begins(world, symbols, chars, source, chars.size), means(world, symbols, site, expr)

  require expr is :chars(own, element) and own == chars and site.source(element) == source
  require string_begins(world, symbols, chars, source, chars.size)

  claim means(world, symbols, site, expr)

  one_choice(world, symbols)
}

// Whether the alternatives mean the same as the first `count` definitions, and whatever they add
// to.
pub spec fn rule_begins(
  world: World,
  choices: [Alternative],
  definitions: [Definition],
  count: Int,
) -> Bool {
  opaque
  every from: Point, to: Point {
    from is :stopped(_)
      or any_walks(world, choices, from, to)
        == (meaning.added_to_leads(world.setting, definitions, from, to)
          or any at in 0..min(count, definitions.size) {
            meaning.definition_leads(world.setting, definitions[at], from, to)
          })
  }
}

pub spec fn defines(world: World, choices: [Alternative], definition: Definition) -> Bool {
  opaque
  every from: Point, to: Point {
    from is :stopped(_)
      or any_walks(world, choices, from, to)
        == meaning.definition_leads(world.setting, definition, from, to)
  }
}

pub proof fn rule_grows(
  world: World,
  choices: [Alternative],
  more: [Alternative],
  definitions: [Definition],
  count: Int,
) {
  about rule_begins(world, choices, definitions, count), defines(world, more, definitions[count])

  require 0 <= count < definitions.size, rule_begins(world, choices, definitions, count)
  require defines(world, more, definitions[count])

  claim rule_begins(world, choices + more, definitions, count + 1)
}
