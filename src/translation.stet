// Translates a draft's rules into a plain grammar, whose symbols remember where they came from.
import ./abnf { Expr }
import ./core_rules
import ./faults { Span }
import ./grammar { Alternative, Grammar, Symbol }
import ./proofs/counts { repeats, stands_for }
import ./proofs/walks as walking { World }
import ./rulebook { Rulebook }

// What a character or a gap stands for in the draft.
pub data Label {
  // The position in `Translation.sources` of what it was written as.
  source: Int,
  // Whether it's a later character of a string or a series, and not the first.
  is_continuation: Bool = false,
}

// An element as the draft has it, such as `"GET"` or `DIGIT`, and the name of the definition that
// it's in.
pub data Source { element: Span, definition: Span }

// The draft's rules keep their positions. The rules after them stand for groups and repetitions.
pub type Translation {
  pub readonly grammar: Grammar,
  pub readonly labels: List<Label> = [],
  pub readonly sources: List<Source> = [],
  first_helper: ProofOnly<Int>,
}
  claim @first_helper <= @grammar.rules.size

// Whether the world's translation has kept all the helper rules, labels and sources that this one
// has so far. Each method below claims what its result will mean in any such world.
spec fn Translation.is_in(self, world: World) -> Bool {
  opaque
  whole = world.translation
  @first_helper == world.setting.book.rules.size
    and @labels.is_prefix_of(whole.labels)
    and @sources.is_prefix_of(whole.sources)
    and @grammar.rules.size <= whole.grammar.rules.size
    and every rule in @first_helper..@grammar.rules.size {
      whole.grammar.rules[rule] == @grammar.rules[rule]
    }
}

pub spec fn Translation.source_of(self, label: Int) -> Source? {
  if @labels.get(label) is some(found) { @sources.get(found.source) } else { none }
}

pub spec fn Translation.continues(self, label: Int) -> Bool {
  @labels.get(label) is some(found) and found.is_continuation
}

// Inside a core rule, `core_name` is the draft's use of it, since editors never see its text.
type Context { book: read Rulebook, definition: Span, core_name: Span? = none }

// No core rule names another, so just one is ever expanded at a time.
spec fn Context.expansions_left(self) -> Int {
  if @core_name is none { 1 } else { 0 }
}

pub fn translate(book: Rulebook) -> Translation {
  var translation = Translation {
    grammar: Grammar { rules: List.filled(book.rules.size, []) },
    first_helper: proof_only(book.rules.size),
  }

  for id, rule in book.rules {
    var alternatives = List<Alternative>()
    if rule.base() is none {
      alternatives.push(translation.outside_rule(rule.name(), Context {
        book,
        definition: rule.name(),
      }))
    }

    for definition in rule.definitions {
      context = Context { book, definition: definition.name }
      if definition.body is some(body) {
        alternatives.append(translation.alternatives(body, context))
      } else {
        alternatives.push([translation.gap(definition.name, context)])
      }
    }

    translation.grammar.rules[id] = alternatives
  }

  translation
}

fn Translation.alternatives(edit self, expr: Expr, context: Context) -> List<Alternative> {
  decreases (context.expansions_left(), expr.weight(), if expr is :choice(_) { 0 } else { 2 })

  :choice(choices) = expr else return [@symbols(expr, context)]
  choices.flat_map(choice => @alternatives(choice, context))
}

fn Translation.symbols(edit self, expr: Expr, context: Context) -> Alternative {
  decreases (context.expansions_left(), expr.weight(), 1)

  match expr {
    :choice(_) => [@add_rule(@alternatives(expr, context))]
    :sequence(parts) => parts.flat_map(part => @symbols(part, context))
    :repeat(inside, least, most) => {
      unit = @one_symbol(inside, context)
      required = @exactly(least, unit)
      required
        + if most is some(limit) { @at_most(limit - least, unit) } else { [@any_number(unit)] }
    }
    :name(name) if context.book.find(name.text) is some(id) => [Symbol.rule(id)]
    :name(name) => @outside_rule(name, context)
    :chars(chars, element) => {
      source = @add_source(element, context)
      List.filled_by(chars.size, at => Symbol.char(chars[at], @add_label(source, at > 0)))
    }
    :prose(prose) => [@gap(prose, context)]
  }
}

fn Translation.one_symbol(edit self, expr: Expr, context: Context) -> Symbol {
  decreases (context.expansions_left(), expr.weight(), 3)

  alternatives = @alternatives(expr, context)
  if alternatives is [[only]] { only } else { @add_rule(alternatives) }
}

// Translates a name that the draft doesn't define.
fn Translation.outside_rule(edit self, name: Span, context: Context) -> Alternative {
  require context.core_name is none
  decreases (context.expansions_left(), 0, 0)

  body = core_rules.find(name.text) else return [@gap(name, context)]
  @symbols(body, Context { ..context, core_name: name })
}

// Counted repetitions are built by doubling, so that a count of a billion takes some 60 rules.
fn Translation.exactly(edit self, count: Int, unit: Symbol) -> Alternative {
  require count >= 0
  claim every world: World {
    if @is_in(world) {
      (old self).is_in(world) and repeats(world, result, unit, count, count)
    }
  }

  if count <= 3 {
    units = List.filled(count, unit)
    prove every world: World { repeats(world, units, unit, count, count) } by {
      counts.repeats_listed(world, unit, units)
    }

    return units
  }

  pair = @add_rule([[unit, unit]])
  pairs = @exactly(count / 2, pair)
  odd = List.filled(count % 2, unit)
  prove every world: World {
    if @is_in(world) { repeats(world, pairs + odd, unit, count, count) }
  } by {
    counts.exactly_in_pairs(world, pair, unit, pairs, count / 2, odd)
  }

  pairs + odd
}

// Each number of units has just one reading, which keeps the parser's work small.
fn Translation.at_most(edit self, count: Int, unit: Symbol) -> Alternative {
  require count >= 0
  claim every world: World {
    if @is_in(world) {
      (old self).is_in(world) and repeats(world, result, unit, 0, count)
    }
  }

  decreases count

  if count == 0 { return @exactly(0, unit) }
  if count == 1 or count % 2 == 0 {
    rest = @at_most(count - 1, unit)
    spec others = rest
    rule = @add_rule([[], [unit] + rest])
    prove every world: World {
      if @is_in(world) { repeats(world, [rule], unit, 0, count) }
    } by {
      counts.repeats_once(world, unit)
      counts.repeats_joined(world, unit, [unit], 1, 1, others, 0, count - 1)
      counts.none_or_some(world, rule, unit, [unit] + others, count)
    }

    return [rule]
  }

  odd = @at_most(1, unit)
  pair = @add_rule([[unit, unit]])
  pairs = @at_most(count / 2, pair)
  prove every world: World {
    if @is_in(world) { repeats(world, pairs + odd, unit, 0, count) }
  } by {
    counts.at_most_in_pairs(world, pair, unit, pairs, count / 2, odd)
  }

  pairs + odd
}

// This recurses on the left, which Earley's parser follows in linear time.
fn Translation.any_number(edit self, unit: Symbol) -> Symbol {
  claim every world: World {
    if @is_in(world) {
      (old self).is_in(world) and repeats(world, [result], unit, 0, world.setting.text.size + 1)
    }
  }

  id = @grammar.rules.size
  rule = @add_rule([[], [Symbol.rule(id), unit]])
  prove every world: World {
    if @is_in(world) { repeats(world, [rule], unit, 0, world.setting.text.size + 1) }
  } by {
    counts.loop_repeats(world, id, unit)
  }

  rule
}

fn Translation.gap(edit self, element: Span, context: Context) -> Symbol {
  :gap(@add_label(@add_source(element, context), false))
}

fn Translation.add_rule(edit self, take alternatives: List<Alternative>) -> Symbol {
  spec id = old @grammar.rules.size
  claim result == Symbol.rule(id)
  claim every world: World {
    if @is_in(world) {
      (old self).is_in(world)
        and stands_for(world, result, alternatives)
        and world.is_helper(id)
        and world.alternatives(id) == alternatives
    }
  } by {
    counts.helper_stands_for(world, id)
  }

  @grammar.rules.push(alternatives)
  :rule(@grammar.rules.size - 1)
}

fn Translation.add_source(edit self, element: Span, context: Context) -> Int {
  @sources.push(Source { element: context.core_name else element, definition: context.definition })
  @sources.size - 1
}

fn Translation.add_label(edit self, source: Int, is_continuation: Bool) -> Int {
  @labels.push(Label { source, is_continuation })
  @labels.size - 1
}
