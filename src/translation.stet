// Translates the rules of every file into a plain grammar, whose symbols remember where they came
// from.
import ./abnf { Definition, Expr }
import ./core_rules
import ./faults { FileId, Span }
import ./grammar { Alternative, CharSet, Grammar, RuleId, Symbol }
import ./lists
import ./meaning { Point, Site }
import ./proofs/counts { repeats, stands_for }
import ./proofs/expressions { choices_mean, means }
import ./proofs/lists as list_proofs
import ./proofs/walks as walking { World }
import ./rulebook { Rule, Rulebook }

// What a character or a gap stands for in the ABNF.
pub data Label {
  // The position in `Translation.sources` of what it was written as.
  source: Int,
  // Whether it's a later character of a string or a series, and not the first.
  is_continuation: Bool = false,
}

// An element as its file has it, such as `"GET"` or `DIGIT`, and the name of the definition that
// it's in.
pub data Source { element: Span, definition: Span }

// The book's rules keep their positions. The rules after them stand for groups and repetitions.
pub type Translation {
  pub readonly grammar: Grammar,
  pub readonly labels: List<Label> = [],
  pub readonly sources: List<Source> = [],
  book: ProofOnly<Rulebook>,
}
  claim @book.rules.size <= @grammar.rules.size
  claim every method { identical(@book, old @book) }

// Whether the world's translation has kept all the helper rules, labels and sources that this one
// has so far. Each method below claims what its result will mean in any such world.
spec fn Translation.is_in(self, world: World) -> Bool {
  opaque
  whole = world.translation
  identical(@book, world.setting.book)
    and @labels.is_prefix_of(whole.labels)
    and @sources.is_prefix_of(whole.sources)
    and @grammar.rules.size <= whole.grammar.rules.size
    and every rule in @book.rules.size..@grammar.rules.size {
      whole.grammar.rules[rule] == @grammar.rules[rule]
    }
}

pub spec fn Translation.source_of(self, label: Int) -> Source {
  if @labels.get(label) is some(found) and @sources.get(found.source) is some(source) {
    return source
  }

  nowhere = Span { text: "", at: -1 }
  Source { element: nowhere, definition: nowhere }
}

pub spec fn Translation.continues(self, label: Int) -> Bool {
  @labels.get(label) is some(found) and found.is_continuation
}

// Inside a core rule, `core_name` is the definition's use of it, since editors never see its text.
type Context { book: read Rulebook, file: FileId, definition: Span, core_name: Span? = none }

spec fn Context.site(self) -> Site {
  Site { file: @file, definition: @definition, core_name: @core_name }
}

// Returns the rule that a name or a citation stands for.
fn Context.rule_for(self, expr: Expr) -> RuleId? {
  match expr {
    :name(name) => @book.find(@file, name.text)
    :prose(_, citation) => @book.find_cited(citation)
    else => none
  }
}

// Whether each of the book's rules has alternatives that mean just what its definitions do.
// proofs/agreement.stet goes on to show that the grammar then has the same readings as the book.
pub spec fn Translation.translates(self, book: Rulebook) -> Bool {
  opaque
  every world: World {
    if identical(world.translation, self) and identical(world.setting.book, book) {
      every id, rule in book.rules {
        expressions.rule_begins(
          world,
          world.alternatives(id),
          rule.definitions,
          rule.definitions.size,
        )
      }
    }
  }
}

pub fn translate(book: Rulebook) -> Translation {
  claim result.translates(book)

  var translation = Translation {
    grammar: Grammar { rules: List.filled(book.rules.size, []) },
    book: proof_only(book),
  }

  var named_rules = List<List<Alternative>>()
  for done, rule in book.rules {
    invariant named_rules.size == done and identical(translation.book, book)
    invariant every world: World {
      if translation.is_in(world) {
        every id in 0..done {
          expressions.rule_begins(
            world,
            named_rules[id],
            book.rules[id].definitions,
            book.rules[id].definitions.size,
          )
        }
      }
    }

    named_rules.push(translation.rule(rule, book))
  }

  translation.fill_in(named_rules)
  translation
}

// Puts the book's rules in the places that were kept for them.
fn Translation.fill_in(edit self, take named_rules: List<List<Alternative>>) {
  proved require named_rules.size == @book.rules.size
  claim named_rules.is_prefix_of(@grammar.rules)
  claim every world: World {
    if identical(world.translation, self) and identical(world.setting.book, @book) {
      (old self).is_in(world)
    }
  }

  helpers = @grammar.rules.split_off(named_rules.size)
  @grammar.rules = named_rules + helpers
}

fn Translation.rule(edit self, rule: Rule, book: Rulebook) -> List<Alternative> {
  proved require identical(@book, book)
  claim every world: World {
    if @is_in(world) {
      (old self).is_in(world)
        and expressions.rule_begins(world, result, rule.definitions, rule.definitions.size)
    }
  }

  var alternatives = List<Alternative>()
  if rule.primary() is none {
    first = rule.first()
    alternatives.push(@outside_rule(first.name, Context {
      book,
      file: first.file,
      definition: first.name,
    }))
  }

  for done, definition in rule.definitions {
    invariant every world: World {
      if @is_in(world) {
        (old self).is_in(world)
          and expressions.rule_begins(world, alternatives, rule.definitions, done)
      }
    }

    alternatives.append(@definition(definition, book))
  }

  alternatives
}

fn Translation.definition(edit self, definition: Definition, book: Rulebook) -> List<Alternative> {
  proved require identical(@book, book)
  claim every world: World {
    if @is_in(world) {
      (old self).is_in(world) and expressions.defines(world, result, definition)
    }
  }

  context = Context { book, file: definition.file, definition: definition.name }
  body = definition.body else return [[@gap(definition.name, context)]]
  @alternatives(body, context)
}

fn Translation.alternatives(edit self, expr: Expr, context: Context) -> List<Alternative> {
  proved require identical(@book, context.book)
  claim every world: World {
    if @is_in(world) {
      (old self).is_in(world) and choices_mean(world, result, context.site(), expr)
    }
  }

  decreases (
    context.site().expansions_left(),
    expr.weight(),
    if expr is :choice(_) { 0 } else { 2 },
  )

  :choice(parts) = expr else return [@symbols(expr, context)]
  var choices = List<Alternative>()
  for done, part in parts {
    invariant every world: World {
      if @is_in(world) {
        (old self).is_in(world)
          and expressions.choices_begin(world, choices, context.site(), parts, done)
      }
    }

    choices.append(@alternatives(part, context))
  }

  choices
}

fn Translation.symbols(edit self, expr: Expr, context: Context) -> Alternative {
  proved require identical(@book, context.book)
  claim every world: World {
    if @is_in(world) {
      (old self).is_in(world) and means(world, result, context.site(), expr)
    }
  }

  decreases (context.site().expansions_left(), expr.weight(), 1)

  spec site = context.site()
  match expr {
    :choice(_) => [@add_rule(@alternatives(expr, context))]
    :sequence(parts) => @sequence(parts, context)
    :repeat(inside, least, most) => {
      unit = @one_symbol(inside, context)
      turns = @repetition(least, most, unit)
      prove every world: World {
        if @is_in(world) { means(world, turns, site, expr) }
      } by {
        expressions.repetition_means(world, turns, unit, site, expr)
      }

      turns
    }
    :list(element, least, most, at) => @list(element, least, most, at, context)
    :name(_) | :prose(_, _) if context.rule_for(expr) is some(id) => {
      prove every world: World {
        if @is_in(world) { means(world, [Symbol.rule(id)], site, expr) }
      } by {
        expressions.name_means(world, id, site, expr)
      }

      [Symbol.rule(id)]
    }
    :name(name) => @outside_rule(name, context)
    :chars(chars, element) => @string(chars, element, context)
    :prose(prose, _) => [@gap(prose, context)]
  }
}

fn Translation.sequence(edit self, parts: [Expr], context: Context) -> Alternative {
  proved require identical(@book, context.book)
  claim every world: World {
    if @is_in(world) {
      (old self).is_in(world)
        and expressions.sequence_begins(world, result, context.site(), parts, parts.size)
    }
  }

  decreases (context.site().expansions_left(), parts.sum(part => part.weight()), 2)

  var symbols = List<Symbol>()
  for done, part in parts {
    invariant every world: World {
      if @is_in(world) {
        (old self).is_in(world)
          and expressions.sequence_begins(world, symbols, context.site(), parts, done)
      }
    }

    symbols.append(@symbols(part, context))
  }

  symbols
}

// The element is translated just once. Writing it out twice would double the grammar for each list
// that it's inside.
fn Translation.list(
  edit self,
  element: Expr,
  least: Int,
  most: Int?,
  at: Int,
  context: Context,
) -> Alternative {
  spec site = context.site()
  spec whole = Expr.list(element, least, most, at)

  proved require identical(@book, context.book)
  claim every world: World {
    if @is_in(world) {
      (old self).is_in(world) and means(world, result, site, whole)
    }
  }

  decreases (site.expansions_left(), whole.weight(), 0)

  if most == 0 { return [] }

  first = @one_symbol(element, context)
  separator = @symbols(lists.separator(context.book, context.file, at), context)
  spec between = separator
  further = @add_rule([separator + [first]])
  rest = @repetition(max(least - 1, 0), most.map(count => count - 1), further)
  spec others = rest
  symbols: Alternative = if least == 0 { [@add_rule([[], [first] + rest])] } else { [first] + rest }
  prove every world: World {
    if @is_in(world) { means(world, symbols, site, whole) }
  } by {
    list_proofs.list_means(world, symbols, first, between, further, others, site, whole)
  }

  symbols
}

fn Translation.string(edit self, chars: [CharSet], element: Span, context: Context) -> Alternative {
  spec written = context.site().source(element)
  claim every world: World {
    if @is_in(world) {
      (old self).is_in(world)
        and expressions.string_begins(world, result, chars, written, chars.size)
    }
  }

  source = @add_source(element, context)
  var symbols = List<Symbol>()
  for done, char in chars {
    invariant every world: World {
      if @is_in(world) {
        (old self).is_in(world)
          and expressions.string_begins(world, symbols, chars, written, done)
          and world.translation.sources.get(source) == written
      }
    }

    label = @add_label(source, done > 0)
    prove every world: World {
      if @is_in(world) {
        expressions.string_begins(
          world,
          symbols + [Symbol.char(char, label)],
          chars,
          written,
          done + 1,
        )
      }
    } by {
      expressions.string_grows(world, symbols, label, chars, written, done)
    }

    symbols.push(:char(char, label))
  }

  symbols
}

fn Translation.one_symbol(edit self, expr: Expr, context: Context) -> Symbol {
  proved require identical(@book, context.book)
  claim every world: World {
    if @is_in(world) {
      (old self).is_in(world) and means(world, [result], context.site(), expr)
    }
  }

  decreases (context.site().expansions_left(), expr.weight(), 3)

  alternatives = @alternatives(expr, context)
  if alternatives is [[only]] { only } else { @add_rule(alternatives) }
}

// Translates a name that its file doesn't define.
fn Translation.outside_rule(edit self, name: Span, context: Context) -> Alternative {
  require context.core_name is none
  proved require identical(@book, context.book)
  claim every world: World {
    if @is_in(world) {
      (old self).is_in(world) and every from: Point, to: Point {
        walking.walks(world, result, from, to)
          == meaning.outside_leads(world.setting, context.site(), name, from, to)
      }
    }
  }

  decreases (context.site().expansions_left(), 0, 0)

  body = core_rules.find(name.text) else return [@gap(name, context)]
  @symbols(body, Context { ..context, core_name: name })
}

fn Translation.repetition(edit self, least: Int, most: Int?, unit: Symbol) -> Alternative {
  claim 0 <= least <= (most else least)
  claim every world: World {
    if @is_in(world) {
      (old self).is_in(world)
        and repeats(world, result, unit, least, meaning.most_turns(world.setting.text, least, most))
    }
  }

  required = @exactly(least, unit)
  extra: Alternative = if most is some(limit) {
    @at_most(limit - least, unit)
  } else {
    [@any_number(unit)]
  }

  prove every world: World {
    if @is_in(world) {
      repeats(
        world,
        required + extra,
        unit,
        least,
        meaning.most_turns(world.setting.text, least, most),
      )
    }
  } by {
    more = meaning.most_turns(world.setting.text, least, most) - least
    counts.repeats_joined(world, unit, required, least, least, extra, 0, more)
  }

  required + extra
}

// Counted repetitions are built by doubling, so that a count of a billion takes some 60 rules.
fn Translation.exactly(edit self, count: Int, unit: Symbol) -> Alternative {
  require count >= 0
  claim every world: World {
    if @is_in(world) {
      (old self).is_in(world) and repeats(world, result, unit, count, count)
    }
  }

  if count <= 3 { return List.filled(count, unit) }

  pair = @add_rule([[unit, unit]])
  pairs = @exactly(count / 2, pair)
  odd = List.filled(count % 2, unit)
  prove every world: World {
    if @is_in(world) { repeats(world, pairs + odd, unit, count, count) }
  } by {
    counts.exactly_in_pairs(world, pair, unit, pairs, count / 2, odd)
  }

  pairs + odd
}

// Each number of units has just one reading, which keeps the parser's work small.
fn Translation.at_most(edit self, count: Int, unit: Symbol) -> Alternative {
  require count >= 0
  claim every world: World {
    if @is_in(world) {
      (old self).is_in(world) and repeats(world, result, unit, 0, count)
    }
  }

  decreases count

  if count == 0 { return [] }
  if count == 1 or count % 2 == 0 {
    rest = @at_most(count - 1, unit)
    spec others = rest
    rule = @add_rule([[], [unit] + rest])
    prove every world: World {
      if @is_in(world) { repeats(world, [rule], unit, 0, count) }
    } by {
      counts.repeats_joined(world, unit, [unit], 1, 1, others, 0, count - 1)
      counts.none_or_some(world, rule, unit, [unit] + others, count)
    }

    return [rule]
  }

  odd = @at_most(1, unit)
  pair = @add_rule([[unit, unit]])
  pairs = @at_most(count / 2, pair)
  prove every world: World {
    if @is_in(world) { repeats(world, pairs + odd, unit, 0, count) }
  } by {
    counts.at_most_in_pairs(world, pair, unit, pairs, count / 2, odd)
  }

  pairs + odd
}

// This recurses on the left, which Earley's parser follows in linear time.
fn Translation.any_number(edit self, unit: Symbol) -> Symbol {
  claim every world: World {
    if @is_in(world) {
      (old self).is_in(world) and repeats(world, [result], unit, 0, world.setting.text.size + 1)
    }
  }

  id = @grammar.rules.size
  rule = @add_rule([[], [Symbol.rule(id), unit]])
  prove every world: World {
    if @is_in(world) { repeats(world, [rule], unit, 0, world.setting.text.size + 1) }
  } by {
    counts.loop_repeats(world, id, unit)
  }

  rule
}

fn Translation.gap(edit self, element: Span, context: Context) -> Symbol {
  spec written = context.site().source(element)
  claim every world: World {
    if @is_in(world) {
      (old self).is_in(world) and expressions.is_gap(world, result, written)
    }
  }

  :gap(@add_label(@add_source(element, context), false))
}

fn Translation.add_rule(edit self, take alternatives: List<Alternative>) -> Symbol {
  spec id = old @grammar.rules.size
  claim result == Symbol.rule(id)
  claim every world: World {
    if @is_in(world) {
      (old self).is_in(world)
        and stands_for(world, result, alternatives)
        and world.is_helper(id)
        and world.alternatives(id) == alternatives
    }
  } by {
    counts.helper_stands_for(world, id)
  }

  @grammar.rules.push(alternatives)
  :rule(@grammar.rules.size - 1)
}

fn Translation.add_source(edit self, element: Span, context: Context) -> Int {
  claim every world: World {
    if @is_in(world) {
      (old self).is_in(world)
        and world.translation.sources.get(result) == context.site().source(element)
    }
  }

  @sources.push(Source { element: context.core_name else element, definition: context.definition })
  @sources.size - 1
}

fn Translation.add_label(edit self, source: Int, is_continuation: Bool) -> Int {
  claim every world: World {
    if @is_in(world) {
      (old self).is_in(world)
        and world.translation.labels.get(result) == Label { source, is_continuation }
    }
  }

  @labels.push(Label { source, is_continuation })
  @labels.size - 1
}
