// Gathers each file's definitions by name, and finds what they leave undefined or define twice.
import ./abnf { Citation, Definition, Expr }
import ./core_rules
import ./faults { Fault, FileId, Note, Span, draft_file, has_fault_at }
import ./scopes { Key, Scopes }
import ./standards { Library }

part proofs/rulebook

// A rule has at least one definition, and they're in the order of their places.
pub data Rule { definitions: List<Definition> }

// A primary definition is one that's written with "=", and not "=/".
pub fn Rule.primary(self) -> read Definition? {
  @definitions.first_where(definition => not definition.is_addition)
}

// The position of a rule's first definition in its own file, after any that the draft adds to it.
pub spec fn first_position(definitions: [Definition]) -> Int {
  definitions.find_where(one => one.file == definitions.last()?.file) else 0
}

pub fn Rule.first(self) -> read Definition {
  claim @definitions.get(first_position(@definitions)) is some(one) and identical(one, result)

  file = @definitions[@definitions.size - 1].file
  @definitions[@definitions.find_where(one => one.file == file) else panic("the last one is")]
}

// A rule is shown at its first "=", or else at its own file's first "=/".
pub spec fn Rule.is_at(self, at: Int) -> Bool {
  opaque
  shown = @definitions.find_where(definition => not definition.is_addition)
    else first_position(@definitions)
  @definitions.get(shown) is some(definition) and definition.name.at == at
}

pub fn Rule.name(self) -> read Span {
  claim every at: Int { @is_at(at) == (at == result.at) }

  (@primary() else @first()).name
}

// Whether the draft defines the rule or adds to it.
pub fn Rule.is_in_draft(self) -> Bool { @definitions.any(one => one.file == draft_file) }

// Whether it's a rule of the base that the draft adds to.
pub fn Rule.is_extended(self) -> Bool {
  @is_in_draft() and @definitions.any(one => one.file != draft_file)
}

// A core rule that the draft only adds to isn't one of its own.
pub spec fn Rule.is_own(self) -> Bool {
  any one in @definitions {
    one.file == draft_file and (not one.is_addition or core_rules.body_of(one.name.text) is none)
  }
}

pub fn Rule.can_be_default_start(self) -> Bool {
  @definitions.any(
    one => one.file == draft_file
      and (not one.is_addition or core_rules.find(one.name.text) is none)
  )
}

pub type Rulebook {
  pub readonly rules: List<Rule> = [],
  positions: Map<Key, Int> = Map(),
  pub readonly scopes: Scopes,
}
  // A name leads to the rule that has all of its definitions, and no others.
  claim every key, id in @positions {
    0 <= id < @rules.size
      and @rules[id].definitions.size > 0
      and @scopes.key(@rules[id].definitions[0].file, @rules[id].definitions[0].name.text) == key
  }
  claim every id, rule in @rules {
    every definition in rule.definitions {
      @positions.get(@scopes.key(definition.file, definition.name.text)) == id
    }
  }

// Whether the definition is of the rule that this name means in this file.
pub spec fn Rulebook.is_named(self, definition: Definition, file: FileId, name: Str) -> Bool {
  definition.name.text.lower_ascii() == name.lower_ascii()
    and @scopes.home(definition.file, name) == @scopes.home(file, name)
}

pub spec fn Rulebook.has(self, definition: Definition) -> Bool {
  any rule in @rules {
    any own in rule.definitions { identical(own, definition) }
  }
}

pub spec fn Rulebook.defines(self, file: FileId, name: Str) -> Bool {
  any rule in @rules {
    any definition in rule.definitions { @is_named(definition, file, name) }
  }
}

pub spec fn Rulebook.id_of(self, file: FileId, name: Str) -> Int? {
  opaque

  claim if result is some(id) { 0 <= id < @rules.size }

  @rules.find_where(rule => any definition in rule.definitions {
    @is_named(definition, file, name)
  })
}

pub spec fn Rulebook.owner_of(self, definition: Definition) -> Int? {
  @id_of(definition.file, definition.name.text)
}

// Returns the position in `rules` of the rule that this name means in this file.
pub fn Rulebook.find(self, file: FileId, name: Str) -> Int? {
  claim (result is not none) == @defines(file, name)
  claim result == @id_of(file, name)
  claim every id, rule in @rules {
    every definition in rule.definitions { @is_named(definition, file, name) == (result == id) }
  }

  @positions.get(@scopes.key(file, name))
}

pub spec fn Rulebook.id_cited(self, citation: Citation?) -> Int? {
  opaque

  claim if result is some(id) { 0 <= id < @rules.size }

  cited = try citation
  @id_of(try @scopes.labels.get(cited.label.lower_ascii()), cited.name)
}

pub fn Rulebook.find_cited(self, citation: Citation?) -> Int? {
  claim result == @id_cited(citation)

  cited = try citation
  @find(try @scopes.labels.get(abnf.key(cited.label)), cited.name)
}

pub fn Rulebook.ids_where(self, is_wanted: fn(Rule) -> Bool) -> List<Int> {
  List.filled_by(@rules.size, id => Int(id)).filter(id => is_wanted(@rules[id]))
}

fn Rulebook.add(edit self, take definition: Definition) {
  claim every other: Definition {
    @has(other) == ((old self).has(other) or identical(other, definition))
  }

  // A new rule goes at the end, and the others stay where they are.
  claim @rules.size == (old @rules.size)
    or (@rules.size == (old @rules.size) + 1 and @owner_of(definition) == old @rules.size)
  claim every file: FileId, name: Text {
    if (old self).id_of(file, name) is some(id) { @id_of(file, name) == id }
  }

  claim @owner_of(definition) is not none

  if @find(definition.file, definition.name.text) is some(position) {
    @rules[position].definitions.push(definition)
  } else {
    @positions[@scopes.key(definition.file, definition.name.text)] = @rules.size
    @rules.push(Rule { definitions: [definition] })
  }
}

// The same tokens mean the same only within one file.
pub spec fn is_twin(one: Definition, file: FileId, spelling: List<Text>) -> Bool {
  one.body is not none and one.file == file and one.spelling == spelling
}

pub spec fn is_restated(definitions: [Definition], at: Int) -> Bool {
  definitions.get(at) is some(again)
    and again.body is not none
    and any earlier in 0..at { is_twin(definitions[earlier], again.file, again.spelling) }
}

// Whether each rule has a definition before all those of the later rules.
pub spec fn Rulebook.is_in_order(self, definitions: [Definition]) -> Bool {
  every at, one in definitions {
    if not is_restated(definitions, at) {
      @owner_of(one) is some(later) and every id in 0..later {
        any earlier in 0..at { @owner_of(definitions[earlier]) == id }
      }
    }
  }
}

// A definition that only restates an earlier one, as a collected grammar does, is left out.
pub fn gather(take definitions: List<Definition>, take scopes: Scopes = Scopes {}) -> Rulebook {
  claim every one: Definition {
    result.has(one) == any at in 0..definitions.size {
      identical(definitions[at], one) and not is_restated(definitions, at)
    }
  }

  // Whatever could be read is still there to be checked.
  claim every one in definitions {
    if one.body is not none {
      any kept: Definition { result.has(kept) and is_twin(kept, one.file, one.spelling) }
    }
  }

  claim every one in definitions {
    any kept: Definition {
      result.has(kept) and is_written(kept, one.file, one.name.text)
    }
  }

  // The rules keep the order given, since that says where messages start by default.
  claim result.is_in_order(definitions)
  claim if definitions.first() is some(first) { result.owner_of(first) == 0 }

  claim identical(result.scopes, old scopes)

  spec given = definitions
  var book = Rulebook { scopes }, spellings = Set<(FileId, List<Text>)>()
  for done, definition in take definitions {
    invariant book.is_in_order(given[..done])
    invariant every id in 0..book.rules.size {
      any at in 0..done { book.owner_of(given[at]) == id }
    }

    invariant every file: FileId, spelling: List<Text> {
      spellings.has((file, spelling)) == any at in 0..done { is_twin(given[at], file, spelling) }
    }

    // A definition that's left out has its twin in the book.
    invariant every file: FileId, spelling: List<Text> {
      if spellings.has((file, spelling)) {
        any kept: Definition { book.has(kept) and is_twin(kept, file, spelling) }
      }
    }

    invariant every one: Definition {
      book.has(one)
        == any at in 0..done { identical(given[at], one) and not is_restated(given, at) }
    }

    if definition.body is none or spellings.add((definition.file, definition.spelling)) {
      book.add(definition)
    }
  }

  book
}

// Whether the definition is written in this file, with this name.
pub spec fn is_written(one: Definition, file: FileId, name: Str) -> Bool {
  one.file == file and one.name.text.lower_ascii() == name.lower_ascii()
}

// Whether each standard has just the names that it defines, whatever other files do, and nothing in
// its rules comes from elsewhere but an extending draft's "=/".
pub spec fn Rulebook.keeps_standards_apart(self, library: Library) -> Bool {
  opaque
  every file: FileId, name: Text {
    if file != draft_file {
      @defines(file, name) == (any one in library.definitions { is_written(one, file, name) })
        and if @id_of(file, name) is some(id) {
          every one in @rules[id].definitions {
            is_written(one, file, name)
              or (is_written(one, draft_file, name) and one.is_addition and library.base == file)
          }
        }
    }
  }
}

// Whether each name in the draft means its base's rule, if there is one and the draft doesn't
// define it with "=", and otherwise has nothing from any standard.
pub spec fn Rulebook.inherits_rightly(self, own: [Definition], library: Library) -> Bool {
  opaque
  every name: Text {
    if library.base is some(base)
        and (any one in library.definitions { is_written(one, base, name) })
        and every one in own { one.is_addition or not is_written(one, draft_file, name) } {
      @id_of(draft_file, name) == @id_of(base, name)
    } else if @id_of(draft_file, name) is some(id) {
      abnf.are_in(@rules[id].definitions, draft_file)
    }
  }
}

pub spec fn Rulebook.keeps(self, definitions: [Definition]) -> Bool {
  every one in definitions {
    if one.body is none {
      @has(one)
    } else {
      any kept: Definition { @has(kept) and is_twin(kept, one.file, one.spelling) }
    }
  }
}

// Gathers the draft's definitions, and then those of its standards.
pub fn link(take own: List<Definition>, library: Library) -> Rulebook {
  proved require abnf.are_in(own, draft_file)

  // No file loses a definition, unless it has the same one again.
  claim result.keeps(own) and result.keeps(library.definitions)
  claim result.keeps_standards_apart(library)
  claim result.inherits_rightly(own, library)
  claim identical(result.scopes.labels, library.labels)

  names = scopes.of(own, library)
  spec written = own
  book = gather(own + library.definitions, names)
  proof standards_are_apart(book, written, library)
  proof names_are_inherited(book, written, library)
  book
}

pub spec fn Rulebook.is_undefined(self, file: FileId, name: Span) -> Bool {
  not @defines(file, name.text) and core_rules.body_of(name.text) is none
}

// Whether the definition has an undefined name or prose at this place.
pub spec fn Rulebook.has_hole(self, definition: Definition, at: Int) -> Bool {
  definition.body is some(body)
    and (@has_prose(body, at)
      or any name in definition.mentions { name.at == at and @is_undefined(definition.file, name) })
}

pub spec fn Rulebook.is_ill_defined(self, rule: Rule, at: Int) -> Bool {
  opaque
  lacks_primary(rule, at) or has_second_primary(rule, at) or any definition in rule.definitions {
    definition.syntax_error?.at == at or @has_hole(definition, at)
  }
}

// Whether a definition with no sign of its own has its syntax error at this place.
pub spec fn Rule.has_lost_line(self, at: Int) -> Bool {
  any one in @definitions { not one.has_sign and one.syntax_error?.at == at }
}

// What has no sign may be a line of the rule above that has lost its indentation. That rule may be
// needed, so these syntax errors count even if nothing leads to this one.
fn Rule.lost_line_faults(self) -> List<Fault> {
  claim every at: Int { has_fault_at(result, at) == @has_lost_line(at) }

  @definitions.filter_map(one => if one.has_sign { none } else { one.syntax_error?.value })
}

// `is_needed` has a flag for each rule.
pub fn Rulebook.definition_faults(self, is_needed: [Bool]) -> List<Fault> {
  require is_needed.size == @rules.size

  // In a needed rule, each syntax error, undefined name, piece of prose and missing or second
  // definition is reported where it is. So is each lost line in any other, and nothing else is.
  claim every at: Int {
    has_fault_at(result, at) == any id, rule in @rules {
      (is_needed[id] and @is_ill_defined(rule, at)) or rule.has_lost_line(at)
    }
  }

  var found = List<Fault>()
  for id, rule in @rules {
    found.append(if is_needed[id] { @definition_faults_of(rule) } else { rule.lost_line_faults() })
  }

  found
}

fn Rulebook.definition_faults_of(self, rule: Rule) -> List<Fault> {
  claim every at: Int { has_fault_at(result, at) == @is_ill_defined(rule, at) }

  name = rule.name()
  holes = rule.definitions.flat_map(one => @holes(one, name.text))
  prove every at: Int {
    has_fault_at(holes, at) == any one in rule.definitions { @has_hole(one, at) }
  }

  rule.definitions.filter_map(one => one.syntax_error?.value) + primary_faults(rule) + holes
}

pub spec fn lacks_primary(rule: Rule, at: Int) -> Bool {
  rule.definitions.get(first_position(rule.definitions)) is some(first)
    and first.name.at == at
    and core_rules.body_of(first.name.text) is none
    and every definition in rule.definitions { definition.is_addition }
}

pub spec fn has_second_primary(rule: Rule, at: Int) -> Bool {
  primaries = rule.definitions.filter(one => not one.is_addition and one.body is not none)
  any later in 1..primaries.size { primaries[later].name.at == at }
}

// A rule needs exactly one definition with "=", unless it adds to a core rule.
fn primary_faults(rule: Rule) -> List<Fault> {
  claim every at: Int {
    has_fault_at(result, at) == (lacks_primary(rule, at) or has_second_primary(rule, at))
  }

  name = rule.name()
  if rule.primary() is none and core_rules.find(name.text) is none {
    return [Fault { at: name.at, message: "`{name.text}` is added to with =/, but never defined" }]
  }

  primaries = rule.definitions.filter(one => not one.is_addition and one.body is not none)
  [first, ..] = primaries else return []
  primaries[1..].map(again => Fault {
    at: again.name.at,
    message: "`{again.name.text}` is defined again, differently",
    notes: [Note { text: "it's first defined", at: first.name.at }],
  })
}

fn Rulebook.holes(self, definition: Definition, rule_name: Str) -> List<Fault> {
  claim every at: Int { has_fault_at(result, at) == @has_hole(definition, at) }

  // The words of a rule with a syntax error may not be meant as names.
  body = definition.body else return []
  @undefined_names(definition) + @prose_in(body).map(((prose, citation)) => Fault {
    at: prose.at,
    message: "`{rule_name}` is incomplete: {@prose_problem(prose, citation)}",
  })
}

fn Rulebook.prose_problem(self, prose: Span, citation: Citation?) -> Text {
  if citation is some(cited) and @scopes.labels.has(abnf.key(cited.label)) {
    "[{cited.label}] has no rule named `{cited.name}`"
  } else {
    "{prose.text} is prose, and not grammar"
  }
}

fn Rulebook.undefined_names(self, definition: Definition) -> List<Fault> {
  claim every at: Int {
    has_fault_at(result, at)
      == any name in definition.mentions { name.at == at and @is_undefined(definition.file, name) }
  }

  definition.mentions
    .filter(
      name => @find(definition.file, name.text) is none and core_rules.find(name.text) is none
    )
    .map(name => Fault {
      at: name.at,
      message: "`{name.text}` is used in `{definition.name.text}`, but never defined",
    })
}

// A citation of a rule that's there isn't prose.
pub spec fn Rulebook.has_prose(self, expr: Expr, at: Int) -> Bool {
  match expr {
    :choice(parts) | :sequence(parts) => any part in parts { @has_prose(part, at) }
    :repeat(inside, _, most) | :list(inside, _, most, _) => most != 0 and @has_prose(inside, at)
    :prose(span, citation) => span.at == at and @id_cited(citation) is none
    :name(_) | :chars(_, _) => false
  }
}

// Prose that's repeated 0 times is left out, since that's how RFC 3986 writes the empty text.
fn Rulebook.prose_in(self, expr: Expr) -> List<(Span, Citation?)> {
  claim every at: Int {
    (any prose in result { prose.0.at == at }) == @has_prose(expr, at)
  }

  match expr {
    :choice(parts) | :sequence(parts) => parts.flat_map(part => @prose_in(part))
    :repeat(_, _, some(0)) | :list(_, _, some(0), _) | :name(_) | :chars(_, _) => []
    :repeat(inside, _, _) | :list(inside, _, _, _) => @prose_in(inside)
    :prose(_, citation) if @find_cited(citation) is not none => []
    :prose(span, citation) => [(span, citation)]
  }
}
