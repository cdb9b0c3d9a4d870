// Gathers a draft's definitions by name, and finds what they leave undefined or define twice.
import ./abnf { Definition, Expr }
import ./core_rules
import ./faults { Fault, Note, Span }

// A rule has at least one definition, and they're in the draft's order.
pub data Rule { definitions: List<Definition> }

// The definition that's written with "=", and not "=/".
pub fn Rule.base(self) -> read Definition? {
  @definitions.first_where(definition => not definition.is_addition)
}

pub fn Rule.name(self) -> read Span { (@base() else @definitions[0]).name }

pub type Rulebook { pub readonly rules: List<Rule> = [], positions: Map<Text, Int> = Map() }

// Returns the position in `rules` of the rule with this name.
pub fn Rulebook.find(self, name: Str) -> Int? { @positions.get(abnf.key(name)) }

// A definition that only restates an earlier one, as a collected grammar does, is left out.
pub fn gather(take definitions: List<Definition>) -> Rulebook {
  var book = Rulebook {}, spellings = Set<List<Text>>()
  for definition in take definitions {
    if not spellings.add(definition.spelling) and definition.body is not none { continue }

    if book.find(definition.name.text) is some(position) {
      book.rules[position].definitions.push(definition)
    } else {
      book.positions[abnf.key(definition.name.text)] = book.rules.size
      book.rules.push(Rule { definitions: [definition] })
    }
  }

  book
}

pub fn Rulebook.definition_faults(self) -> List<Fault> {
  var found = List<Fault>()
  for rule in @rules {
    found.append(base_faults(rule))
    for definition in rule.definitions {
      // The words of a rule with a syntax error may not be meant as names.
      body = definition.body else continue
      found.append(@undefined_names(definition))
      for prose in prose_in(body) {
        found.push(Fault {
          at: prose.at,
          message: "`{rule.name().text}` is incomplete: {prose.text} is prose, and not grammar",
        })
      }
    }
  }

  found
}

// A rule needs exactly one definition with "=", unless it adds to a core rule.
fn base_faults(rule: Rule) -> List<Fault> {
  name = rule.name()
  if rule.base() is none and core_rules.find(name.text) is none {
    return [Fault { at: name.at, message: "`{name.text}` is added to with =/, but never defined" }]
  }

  bases = rule.definitions.filter(one => not one.is_addition and one.body is not none)
  [first, ..] = bases else return []
  bases[1..].map(again => Fault {
    at: again.name.at,
    message: "`{again.name.text}` is defined again, differently",
    notes: [Note { text: "it's first defined", at: first.name.at }],
  })
}

fn Rulebook.undefined_names(self, definition: Definition) -> List<Fault> {
  definition.mentions
    .filter(name => @find(name.text) is none and core_rules.find(name.text) is none)
    .map(name => Fault {
      at: name.at,
      message: "`{name.text}` is used in `{definition.name.text}`, but never defined",
    })
}

// Prose that's repeated 0 times is left out, since that's how RFC 3986 writes the empty text.
fn prose_in(expr: Expr) -> List<Span> {
  match expr {
    :choice(parts) | :sequence(parts) => parts.flat_map(part => prose_in(part))
    :repeat(_, _, some(0)) | :name(_) | :chars(_, _) => []
    :repeat(inside, _, _) => prose_in(inside)
    :prose(span) => [span]
  }
}
