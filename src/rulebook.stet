// Gathers a draft's definitions by name, and finds what they leave undefined or define twice.
import ./abnf { Definition, Expr }
import ./core_rules
import ./faults { Fault, Note, Span, has_fault_at }

// A rule has at least one definition, and they're in the draft's order.
pub data Rule { definitions: List<Definition> }

// The definition that's written with "=", and not "=/".
pub fn Rule.base(self) -> read Definition? {
  @definitions.first_where(definition => not definition.is_addition)
}

// A rule is shown at its first "=", or else at its first "=/".
pub spec fn Rule.is_at(self, at: Int) -> Bool {
  opaque
  shown = @definitions.find_where(definition => not definition.is_addition) else 0
  @definitions.get(shown) is some(definition) and definition.name.at == at
}

pub fn Rule.name(self) -> read Span {
  claim every at: Int { @is_at(at) == (at == result.at) }

  (@base() else @definitions[0]).name
}

// A core rule that the draft only adds to isn't one of its own.
pub spec fn Rule.is_own(self) -> Bool {
  any one in @definitions {
    not one.is_addition or core_rules.body_of(one.name.text) is none
  }
}

pub fn Rule.only_adds_to_core(self) -> Bool {
  @base() is none and core_rules.find(@name().text) is not none
}

// Names are compared without regard to case.
pub spec fn is_named(definition: Definition, name: Str) -> Bool {
  definition.name.text.lower_ascii() == name.lower_ascii()
}

pub type Rulebook { pub readonly rules: List<Rule> = [], positions: Map<Text, Int> = Map() }
  // A name leads to the rule that has all of its definitions, and no others.
  claim every key, id in @positions {
    0 <= id < @rules.size
      and @rules[id].definitions.size > 0
      and @rules[id].definitions[0].name.text.lower_ascii() == key
  }
  claim every id, rule in @rules {
    every definition in rule.definitions {
      @positions.get(definition.name.text.lower_ascii()) == id
    }
  }

pub spec fn Rulebook.has(self, definition: Definition) -> Bool {
  any rule in @rules {
    any own in rule.definitions { identical(own, definition) }
  }
}

pub spec fn Rulebook.defines(self, name: Str) -> Bool {
  any rule in @rules {
    any definition in rule.definitions { is_named(definition, name) }
  }
}

pub spec fn Rulebook.id_of(self, name: Str) -> Int? {
  opaque

  claim if result is some(id) { 0 <= id < @rules.size }

  @rules.find_where(rule => any definition in rule.definitions { is_named(definition, name) })
}

// Returns the position in `rules` of the rule with this name.
pub fn Rulebook.find(self, name: Str) -> Int? {
  claim (result is not none) == @defines(name)
  claim result == @id_of(name)
  claim every id, rule in @rules {
    every definition in rule.definitions { is_named(definition, name) == (result == id) }
  }

  @positions.get(abnf.key(name))
}

fn Rulebook.add(edit self, take definition: Definition) {
  claim every other: Definition {
    @has(other) == ((old self).has(other) or identical(other, definition))
  }

  // A new rule goes at the end, and the others stay where they are.
  claim @rules.size == (old @rules.size)
    or (@rules.size == (old @rules.size) + 1 and @id_of(definition.name.text) == old @rules.size)
  claim every name: Text {
    if (old self).id_of(name) is some(id) { @id_of(name) == id }
  }

  claim @id_of(definition.name.text) is not none

  if @find(definition.name.text) is some(position) {
    @rules[position].definitions.push(definition)
  } else {
    @positions[abnf.key(definition.name.text)] = @rules.size
    @rules.push(Rule { definitions: [definition] })
  }
}

pub spec fn is_restated(definitions: [Definition], at: Int) -> Bool {
  definitions.get(at) is some(again) and again.body is not none and any earlier in 0..at {
    definitions[earlier].body is not none and definitions[earlier].spelling == again.spelling
  }
}

// Whether each rule has a definition before all those of the later rules.
pub spec fn Rulebook.is_in_order(self, definitions: [Definition]) -> Bool {
  every at, one in definitions {
    if not is_restated(definitions, at) {
      @id_of(one.name.text) is some(later) and every id in 0..later {
        any earlier in 0..at { @id_of(definitions[earlier].name.text) == id }
      }
    }
  }
}

// A definition that only restates an earlier one, as a collected grammar does, is left out.
pub fn gather(take definitions: List<Definition>) -> Rulebook {
  claim every one: Definition {
    result.has(one) == any at in 0..definitions.size {
      identical(definitions[at], one) and not is_restated(definitions, at)
    }
  }

  // Whatever could be read is still there to be checked.
  claim every one in definitions {
    if one.body is not none {
      any kept: Definition {
        result.has(kept) and kept.body is not none and kept.spelling == one.spelling
      }
    }
  }

  // The rules keep the draft's order, since that says where messages start by default.
  claim result.is_in_order(definitions)
  claim if definitions.first() is some(first) { result.id_of(first.name.text) == 0 }

  spec given = definitions
  var book = Rulebook {}, spellings = Set<List<Text>>()
  for done, definition in take definitions {
    invariant book.is_in_order(given[..done])
    invariant every id in 0..book.rules.size {
      any at in 0..done { book.id_of(given[at].name.text) == id }
    }

    invariant every spelling: List<Text> {
      spellings.has(spelling) == any at in 0..done {
        given[at].body is not none and given[at].spelling == spelling
      }
    }

    // A definition that's left out has its twin in the book.
    invariant every spelling: List<Text> {
      if spellings.has(spelling) {
        any kept: Definition {
          book.has(kept) and kept.body is not none and kept.spelling == spelling
        }
      }
    }

    invariant every one: Definition {
      book.has(one)
        == any at in 0..done { identical(given[at], one) and not is_restated(given, at) }
    }

    if definition.body is none or spellings.add(definition.spelling) { book.add(definition) }
  }

  book
}

pub spec fn Rulebook.is_undefined(self, name: Span) -> Bool {
  not @defines(name.text) and core_rules.body_of(name.text) is none
}

// Whether the definition has an undefined name or prose at this place.
pub spec fn Rulebook.has_hole(self, definition: Definition, at: Int) -> Bool {
  definition.body is some(body)
    and (has_prose(body, at)
      or any name in definition.mentions { name.at == at and @is_undefined(name) })
}

pub spec fn Rulebook.is_ill_defined(self, rule: Rule, at: Int) -> Bool {
  opaque
  lacks_base(rule, at) or has_second_base(rule, at) or any definition in rule.definitions {
    definition.syntax_error?.at == at or @has_hole(definition, at)
  }
}

pub fn Rulebook.definition_faults(self) -> List<Fault> {
  // Each syntax error, undefined name, piece of prose and missing or second definition is reported
  // where it is, and nothing else is.
  claim every at: Int {
    has_fault_at(result, at) == any rule in @rules { @is_ill_defined(rule, at) }
  }

  @rules.flat_map(rule => @rule_faults(rule))
}

fn Rulebook.rule_faults(self, rule: Rule) -> List<Fault> {
  claim every at: Int { has_fault_at(result, at) == @is_ill_defined(rule, at) }

  name = rule.name()
  holes = rule.definitions.flat_map(one => @holes(one, name.text))
  prove every at: Int {
    has_fault_at(holes, at) == any one in rule.definitions { @has_hole(one, at) }
  }

  rule.definitions.filter_map(one => one.syntax_error) + base_faults(rule) + holes
}

pub spec fn lacks_base(rule: Rule, at: Int) -> Bool {
  rule.definitions.first() is some(first)
    and first.name.at == at
    and core_rules.body_of(first.name.text) is none
    and every definition in rule.definitions { definition.is_addition }
}

pub spec fn has_second_base(rule: Rule, at: Int) -> Bool {
  bases = rule.definitions.filter(one => not one.is_addition and one.body is not none)
  any later in 1..bases.size { bases[later].name.at == at }
}

// A rule needs exactly one definition with "=", unless it adds to a core rule.
fn base_faults(rule: Rule) -> List<Fault> {
  claim every at: Int {
    has_fault_at(result, at) == (lacks_base(rule, at) or has_second_base(rule, at))
  }

  name = rule.name()
  if rule.base() is none and core_rules.find(name.text) is none {
    return [Fault { at: name.at, message: "`{name.text}` is added to with =/, but never defined" }]
  }

  bases = rule.definitions.filter(one => not one.is_addition and one.body is not none)
  [first, ..] = bases else return []
  bases[1..].map(again => Fault {
    at: again.name.at,
    message: "`{again.name.text}` is defined again, differently",
    notes: [Note { text: "it's first defined", at: first.name.at }],
  })
}

fn Rulebook.holes(self, definition: Definition, rule_name: Str) -> List<Fault> {
  claim every at: Int { has_fault_at(result, at) == @has_hole(definition, at) }

  // The words of a rule with a syntax error may not be meant as names.
  body = definition.body else return []
  @undefined_names(definition) + prose_in(body).map(prose => Fault {
    at: prose.at,
    message: "`{rule_name}` is incomplete: {prose.text} is prose, and not grammar",
  })
}

fn Rulebook.undefined_names(self, definition: Definition) -> List<Fault> {
  claim every at: Int {
    has_fault_at(result, at)
      == any name in definition.mentions { name.at == at and @is_undefined(name) }
  }

  definition.mentions
    .filter(name => @find(name.text) is none and core_rules.find(name.text) is none)
    .map(name => Fault {
      at: name.at,
      message: "`{name.text}` is used in `{definition.name.text}`, but never defined",
    })
}

pub spec fn has_prose(expr: Expr, at: Int) -> Bool {
  match expr {
    :choice(parts) | :sequence(parts) => any part in parts { has_prose(part, at) }
    :repeat(inside, _, most) => most != 0 and has_prose(inside, at)
    :prose(span, _) => span.at == at
    :name(_) | :chars(_, _) => false
  }
}

// Prose that's repeated 0 times is left out, since that's how RFC 3986 writes the empty text.
fn prose_in(expr: Expr) -> List<Span> {
  claim every at: Int {
    (any span in result { span.at == at }) == has_prose(expr, at)
  }

  match expr {
    :choice(parts) | :sequence(parts) => parts.flat_map(part => prose_in(part))
    :repeat(_, _, some(0)) | :name(_) | :chars(_, _) => []
    :repeat(inside, _, _) => prose_in(inside)
    :prose(span, _) => [span]
  }
}
