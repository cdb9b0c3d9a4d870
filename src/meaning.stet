// What the files' ABNF means, in terms of the expressions that their editors wrote. The claims
// about examples are stated in this. It has no plain grammar in it, and a count is simply a number
// of turns. Any alternative will do, so their order plays no part.
import ./abnf { Definition, Expr }
import ./core_rules
import ./faults { FileId, Span }
import ./grammar { CharSet, RuleId }
import ./readings { Depth }
import ./rulebook { Rulebook }
import ./translation { Source }

// A reading may break off at any character or gap, to say how far it got.
pub type Stop =
  | past(count: Int)  // It has matched this many characters.
  | expecting(at: Int, Source, is_continuation: Bool)
  | lacking(Source)  // It needs something that's left undefined.

// An expression leads a reading from one point to another.
pub type Point =
  | at(Int)        // It has matched this many characters.
  | stopped(Stop)  // It skips all that's left, even a rule that could never finish.
  | anywhere       // It isn't held to the text, and passes every character and gap.

// `levels` is how deeply the book's rules may still be nested.
pub spec data Setting { book: Rulebook, text: List<Int>, levels: Int }

// The definition that an expression is in, whose file says what its names mean. Inside a core rule,
// `core_name` is that definition's use of it.
pub spec data Site { file: FileId, definition: Span, core_name: Span? = none }

// A limit on how many more times a reading can move.
pub spec fn Point.moves_left(self, text: [Int]) -> Int {
  if self is :at(at) { 1 + min(max(text.size - at, 0), text.size) } else { 0 }
}

pub spec fn is_onward(text: [Int], from: Point, to: Point) -> Bool {
  to == from or to.moves_left(text) < from.moves_left(text)
}

pub spec fn Site.source(self, element: Span) -> Source {
  Source { element: @core_name else element, definition: @definition }
}

// No core rule names another, so just one is ever expanded at a time.
pub spec fn Site.expansions_left(self) -> Int {
  if @core_name is none { 1 } else { 0 }
}

pub spec fn char_leads(
  text: [Int],
  chars: CharSet,
  source: Source,
  is_continuation: Bool,
  from: Point,
  to: Point,
) -> Bool {
  opaque

  claim if result { is_onward(text, from, to) }

  :at(at) = from else return to == from
  fits = text.get(at) is some(char) and readings.is_among(chars, char)
  match to {
    :at(next) | :stopped(:past(next)) => fits and next == at + 1
    else => to == :stopped(:expecting(at, source, is_continuation))
  }
}

pub spec fn gap_leads(source: Source, from: Point, to: Point) -> Bool {
  if from is :at(_) { to == :stopped(:lacking(source)) } else { to == from }
}

// This is about the first `count` characters of a string.
pub spec fn string_leads(
  text: [Int],
  chars: [CharSet],
  source: Source,
  count: Int,
  from: Point,
  to: Point,
) -> Bool {
  claim if result { is_onward(text, from, to) }
  decreases max(count, 0)

  last = chars.get(count - 1) else return to == from
  any middle: Point {
    string_leads(text, chars, source, count - 1, from, middle)
      and char_leads(text, last, source, count > 1, middle, to)
  }
}

// With no maximum, it's enough to allow an extra turn for each time that a reading can move.
pub spec fn most_turns(text: [Int], least: Int, most: Int?) -> Int {
  most else (least + text.size + 1)
}

// `OWS` is any number of spaces and tabs, unless that name means a rule in the list's file.
pub spec fn list_blanks(book: Rulebook, file: FileId, at: Int) -> Expr {
  name = Span { text: "OWS", at }
  if book.id_of(file, "OWS") is not none { return :name(name) }
  :repeat(:chars([:either(0x20, 0x09)], name), 0, none)
}

pub spec fn list_separator(book: Rulebook, file: FileId, at: Int) -> Expr {
  opaque

  claim result.weight() <= 6

  comma: Expr = :chars([:range(0x2C, 0x2C)], Span { text: `","`, at })
  :sequence([list_blanks(book, file, at), comma, list_blanks(book, file, at)])
}

// How many of a list's elements come after the first.
pub spec fn after_first(count: Int) -> Int { max(count - 1, 0) }

// `1#x` means `x *( OWS "," OWS x )`, and a list of no elements is the empty text.
pub spec fn written_out(book: Rulebook, file: FileId, list: Expr) -> Expr {
  opaque

  claim if list is :list(_, _, _, _) { result.weight() < list.weight() }

  :list(element, least, most, at) = list else return list
  if most == 0 { return :sequence([]) }

  further: Expr = :sequence([list_separator(book, file, at), element])
  rest: Expr = :repeat(further, after_first(least), most.map(count => after_first(count)))
  filled: Expr = :sequence([element, rest])
  if least == 0 { :repeat(filled, 0, 1) } else { filled }
}

pub spec fn leads(setting: Setting, site: Site, expr: Expr, from: Point, to: Point) -> Bool {
  claim if result { is_onward(setting.text, from, to) }
  decreases (max(setting.levels, 0), site.expansions_left(), expr.weight(), 0)

  if from is :stopped(_) { return to == from }
  match expr {
    :choice(parts) => any part in parts { leads(setting, site, part, from, to) }
    :sequence(parts) => parts_lead(setting, site, parts, parts.size, from, to)
    :repeat(inside, least, most) => any count in least..=most_turns(setting.text, least, most) {
      turns_lead(setting, site, inside, count, from, to)
    }
    :list(_, _, _, _) => leads(setting, site, written_out(setting.book, site.file, expr), from, to)
    :name(name) if setting.book.id_of(site.file, name.text) is some(rule) =>
      rule_leads(setting, rule, from, to)
    :name(name) => outside_leads(setting, site, name, from, to)
    :chars(chars, element) =>
      string_leads(setting.text, chars, site.source(element), chars.size, from, to)
    :prose(_, citation) if setting.book.id_cited(citation) is some(rule) =>
      rule_leads(setting, rule, from, to)
    :prose(prose, _) => gap_leads(site.source(prose), from, to)
  }
}

// This is about the first `count` parts of a sequence.
pub spec fn parts_lead(
  setting: Setting,
  site: Site,
  parts: [Expr],
  count: Int,
  from: Point,
  to: Point,
) -> Bool {
  claim if result { is_onward(setting.text, from, to) }
  decreases (
    max(setting.levels, 0),
    site.expansions_left(),
    parts.sum(part => part.weight()),
    max(count, 0),
  )

  last = parts.get(count - 1) else return to == from
  any middle: Point {
    parts_lead(setting, site, parts, count - 1, from, middle)
      and leads(setting, site, last, middle, to)
  }
}

pub spec fn turns_lead(
  setting: Setting,
  site: Site,
  expr: Expr,
  count: Int,
  from: Point,
  to: Point,
) -> Bool {
  claim if result { is_onward(setting.text, from, to) }
  decreases (max(setting.levels, 0), site.expansions_left(), expr.weight(), max(count, 0))

  if count <= 0 { return to == from }
  any middle: Point {
    turns_lead(setting, site, expr, count - 1, from, middle)
      and leads(setting, site, expr, middle, to)
  }
}

// A name that its file doesn't define is a core rule, or else a gap.
pub spec fn outside_leads(
  setting: Setting,
  site: Site,
  name: Span,
  from: Point,
  to: Point,
) -> Bool {
  claim if result { is_onward(setting.text, from, to) }
  decreases (max(setting.levels, 0), site.expansions_left(), 0, 0)

  body = core_rules.body_of(name.text) else return gap_leads(site.source(name), from, to)
  site.core_name is none and leads(setting, Site { ..site, core_name: name }, body, from, to)
}

// A definition with a syntax error is a gap.
pub spec fn definition_leads(
  setting: Setting,
  definition: Definition,
  from: Point,
  to: Point,
) -> Bool {
  claim if result { is_onward(setting.text, from, to) }
  decreases (max(setting.levels, 0), 2, 0, 0)

  site = Site { file: definition.file, definition: definition.name }
  body = definition.body else return gap_leads(site.source(definition.name), from, to)
  leads(setting, site, body, from, to)
}

// A rule that only has "=/" adds to whatever its name means outside its file.
pub spec fn added_to_leads(
  setting: Setting,
  definitions: [Definition],
  from: Point,
  to: Point,
) -> Bool {
  claim if result { is_onward(setting.text, from, to) }
  decreases (max(setting.levels, 0), 2, 0, 0)

  definitions.get(rulebook.first_position(definitions)) is some(first)
    and (every definition in definitions { definition.is_addition })
    and outside_leads(
      setting,
      Site { file: first.file, definition: first.name },
      first.name,
      from,
      to,
    )
}

pub spec fn rule_leads(setting: Setting, id: RuleId, from: Point, to: Point) -> Bool {
  claim if result { is_onward(setting.text, from, to) }
  decreases (max(setting.levels, 0), 0, 0, 0)

  if from is :stopped(_) { return to == from }
  inner = Setting { ..setting, levels: setting.levels - 1 }
  setting.levels > 0
    and setting.book.rules.get(id) is some(rule)
    and (added_to_leads(inner, rule.definitions, from, to)
      or any definition in rule.definitions { definition_leads(inner, definition, from, to) })
}

// Whether any reading of `text` as the rule leads from one point to the other.
pub spec fn can_lead(book: Rulebook, rule: RuleId, text: [Int], from: Point, to: Point) -> Bool {
  opaque
  any depth: Depth {
    rule_leads(Setting { book, text, levels: depth.levels }, rule, from, to)
  }
}

// Whether the rule matches exactly the first `size` characters.
pub spec fn matches(book: Rulebook, rule: RuleId, text: [Int], size: Int) -> Bool {
  can_lead(book, rule, text, :at(0), :at(size))
}

pub spec fn can_stop(book: Rulebook, rule: RuleId, text: [Int], stop: Stop) -> Bool {
  can_lead(book, rule, text, :at(0), :stopped(stop))
}

pub spec fn can_finish(book: Rulebook, rule: RuleId) -> Bool {
  can_lead(book, rule, [], :anywhere, :anywhere)
}

// Whether some reading matches `count` characters, and none matches more.
pub spec fn is_farthest(book: Rulebook, rule: RuleId, text: [Int], count: Int) -> Bool {
  (count == 0 or can_stop(book, rule, text, :past(count))) and every other: Int {
    if can_stop(book, rule, text, :past(other)) { other <= count }
  }
}
