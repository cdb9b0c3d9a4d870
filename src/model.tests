// Small random grammars, and a slow model of what they mean that shares no code with the checker.

pub type Letter = a | b
pub type Name = p | q | r | digit | ows
pub type Count = Int where 0 <= it <= 6

// Texts are made of these.
pub const alphabet = "abcB1"

// `steps` has a word for each character that the element matches, which lists what that may be.
// There `?` is a gap.
pub table Element | spelling: Str       | steps: Str {
  string          | `"aBa"`             | "a bB a"
  any_case        | `%i"B1"`            | "bB 1"
  same_case       | `%s"ab"`            | "a b"
  range           | "%x61-62"           | "ab"
  high            | "%b1100010-1111111" | "bc"
  series          | "%d98.66"           | "b B"
  alpha           | "ALPHA"             | "abcB"
  hexdig          | "HexDig"            | "abcB1"
  undefined       | "missing"           | "?"
  prose           | "<p, q>"            | "?"
}

pub type Pattern =
  | letter(Letter)
  | element(Element)
  | call(Name)
  | nothing
  | both(Pattern, Pattern)
  | one_of(Pattern, Pattern)
  | optional(Pattern)
  | counted(Pattern, least: Count, more: Count)
  | endless(Pattern, least: Count)
  | list(Pattern, least: Count, more: Count?)

type Additions = List<(Name, Pattern)> where it.size <= 3

// Without a `digit`, the grammar has the core rule, which an addition may add to. Without an
// `ows`, that name is undefined.
pub data Rules {
  p: Pattern,
  q: Pattern,
  r: Pattern,
  digit: Pattern?,
  ows: Pattern?,
  additions: Additions,
}

pub fn Rules.has_primary(self, name: Name) -> Bool {
  not (name == :digit and @digit is none) and not (name == :ows and @ows is none)
}

fn Rules.primaries(self) -> List<(Name, Pattern)> {
  var primaries: List<(Name, Pattern)> = [(:p, @p), (:q, @q), (:r, @r)]
  if @digit is some(body) { primaries.push((:digit, body)) }
  if @ows is some(body) { primaries.push((:ows, body)) }
  primaries
}

pub fn Rules.bodies(self, name: Name) -> List<Pattern> {
  (@primaries() + @additions).filter(line => line.0 == name).map(line => line.1)
}

// The additions come after the first rule, and so before the other rules that they add to.
pub fn Rules.abnf(self) -> Text {
  primaries = @primaries().map(((name, body)) => "{name.name} = {body.abnf()}\n")
  additions = @additions.map(((name, body)) => "{name.name.upper_ascii()} =/ {body.abnf()}\n")
  primaries[0] + additions.join("") + primaries[1..].join("")
}

const capitals: List<Text> = Name.all.map(name => name.name.upper_ascii())

// `names` says how to write each name.
// A first part is only put in a group if it needs one, so that there are longer lists too.
pub fn Pattern.abnf(self, names: [Text] = capitals) -> Text {
  match self {
    :letter(letter) => "\"{letter.name}\""
    :element(element) => element.spelling
    :call(name) => names[Int(name)]
    :nothing => "\"\""
    :both(first, second) if first is :one_of(_, _) => "({first.abnf(names)}) ({second.abnf(names)})"
    :both(first, second) => "{first.abnf(names)} ({second.abnf(names)})"
    :one_of(first, second) => "{first.abnf(names)} / ({second.abnf(names)})"
    :optional(inside) => "[{inside.abnf(names)}]"
    :counted(inside, least, 0) => "{least}({inside.abnf(names)})"
    :counted(inside, 0, more) => "*{more}({inside.abnf(names)})"
    :counted(inside, least, more) => "{least}*{least + more}({inside.abnf(names)})"
    :endless(inside, least) => "{least}*({inside.abnf(names)})"
    :list(inside, least, some(more)) => "{least}#{least + more}({inside.abnf(names)})"
    :list(inside, least, none) => "{least}#({inside.abnf(names)})"
  }
}

// A reading's need for one of `chars` at a position, as the character `step` of an element.
pub data Want { at: Int, element: Text, step: Int = 0, chars: Text }

// Where the readings from some positions can end, and all that they look for on the way.
pub data Readings { ends: Set<Int> = Set(), wanted: Set<Want> = Set() }

fn Want.is_met(self, text: Str) -> Bool { text.get(@at) is some(char) and @chars.bytes.has(char) }

// How many characters the reading that got farthest matched.
pub fn Readings.farthest(self, text: Str) -> Int {
  @wanted.map(want => if want.is_met(text) { want.at + 1 } else { 0 }).max() else 0
}

fn Readings.include(edit self, other: Readings) {
  @ends.add_all(other.ends)
  @wanted.add_all(other.wanted)
}

// Keeps what a step looked for, and returns where it ended.
fn Readings.pass_through(edit self, step: Readings) -> Set<Int> {
  @wanted.add_all(step.wanted)
  step.ends
}

type Model { text: Str, has_ows: Bool, known: Map<(Name, Int), Readings> }

fn Model.spell(self, element: Str, steps: Str, starts: Set<Int>) -> Readings {
  var found = Readings { ends: starts }
  for step, chars in steps.words().list() {
    wants = found.ends.map(at => Want { at, element, step, chars })
    found.ends = Set.of(wants.filter(want => want.is_met(@text)).map(want => want.at + 1))
    found.wanted.extend(wants)
  }

  found
}

fn Model.follow(self, pattern: Pattern, starts: Set<Int>) -> Readings {
  var found = Readings {}
  match pattern {
    :letter(letter) =>
      found = @spell(pattern.abnf(), letter.name + letter.name.upper_ascii(), starts)
    :element(element) => found = @spell(element.spelling, element.steps, starts)
    :call(name) => for at in starts { found.include(@known.get((name, at)) else Readings {}) }
    :nothing => found.ends = starts
    :both(first, second) => {
      before = @follow(first, starts)
      found = @follow(second, before.ends)
      found.wanted.add_all(before.wanted)
    }
    :one_of(first, second) => for side in [first, second] { found.include(@follow(side, starts)) }
    :optional(inside) => found = @repeat(inside, starts, 0, 1)
    :counted(inside, least, more) => found = @repeat(inside, starts, least, least + more)
    :endless(inside, least) => found = @repeat(inside, starts, least, least + @text.size + 1)
    :list(inside, least, more) =>
      found = @list(inside, starts, least, least + (more else (@text.size + 2)))
  }

  found
}

fn Model.repeat(self, inside: Pattern, starts: Set<Int>, least: Int, most: Int) -> Readings {
  var found = Readings {}, positions = starts, count = 0
  loop {
    if count >= least { found.ends.add_all(positions) }
    if count == most { return found }

    step = @follow(inside, positions)
    found.wanted.add_all(step.wanted)
    count = if step.ends == positions { most } else { count + 1 }  // More turns would add nothing.
    positions = step.ends
  }
}

fn Model.blanks(self, starts: Set<Int>) -> Readings {
  if @has_ows { return @follow(:call(:ows), starts) }

  var found = Readings { ends: starts }
  for at in 0..=@text.size {
    if not found.ends.has(at) { continue }
    want = Want { at, element: "OWS", chars: " \t" }
    found.wanted.add(want)
    if want.is_met(@text) { found.ends.add(at + 1) }
  }

  found
}

fn Model.separator(self, starts: Set<Int>) -> Readings {
  before = @blanks(starts)
  comma = @spell(`","`, ",", before.ends)
  after = @blanks(comma.ends)
  Readings { ends: after.ends, wanted: before.wanted.union(comma.wanted).union(after.wanted) }
}

fn Model.list(self, inside: Pattern, starts: Set<Int>, least: Int, most: Int) -> Readings {
  var found = Readings {}, positions = starts
  for count in 0..=most {
    if count > 1 { positions = found.pass_through(@separator(positions)) }
    if positions.is_empty() { break }
    if count > 0 { positions = found.pass_through(@follow(inside, positions)) }
    if count >= least { found.ends.add_all(positions) }
  }

  found
}

// Tries every rule at every position, again and again, until nothing new turns up.
pub fn Rules.readings(self, text: Str) -> Readings {
  bodies = Name.all.map(name => @bodies(name))
  var model = Model { text, has_ows: not @bodies(:ows).is_empty(), known: Map() }
  loop {
    var next = Map<(Name, Int), Readings>()
    for name in Name.all {
      for at in 0..=text.size {
        starts = Set.of([at])
        var found = if @has_primary(name) {
          Readings {}
        } else if name == :digit {
          model.spell("DIGIT", "1", starts)
        } else {
          model.spell("OWS", "?", starts)
        }

        for body in bodies[Int(name)] { found.include(model.follow(body, starts)) }
        next[(name, at)] = found
      }
    }

    if next == model.known { return model.follow(:call(:p), Set.of([0])) }
    model.known = next
  }
}
