// Small random grammars, and a slow model of what they mean that shares no code with the checker.

pub type Letter = a | b
pub type Name = p | q | r
pub type Count = Int where 0 <= it <= 6

pub type Pattern =
  | letter(Letter)
  | call(Name)
  | nothing
  | both(Pattern, Pattern)
  | one_of(Pattern, Pattern)
  | counted(Pattern, least: Count, more: Count)
  | endless(Pattern, least: Count)

pub data Rules { p: Pattern, q: Pattern, r: Pattern }

pub fn Rules.body(self, name: Name) -> read Pattern {
  match name {
    :p => @p
    :q => @q
    :r => @r
  }
}

pub fn Rules.abnf(self) -> Text {
  Name.all.map(name => "{name.name} = {@body(name).abnf()}\n").join("")
}

fn Pattern.abnf(self) -> Text {
  match self {
    :letter(letter) => "\"{letter.name}\""
    :call(name) => "{name.name}"
    :nothing => "\"\""
    :both(first, second) => "({first.abnf()} {second.abnf()})"
    :one_of(first, second) => "({first.abnf()} / {second.abnf()})"
    :counted(inside, least, more) => "{least}*{least + more}({inside.abnf()})"
    :endless(inside, least) => "{least}*({inside.abnf()})"
  }
}

// Where the readings from some positions can end, and each letter that they look for on the way.
pub data Readings { ends: Set<Int> = Set(), wanted: Set<(Int, Letter)> = Set() }

fn Readings.include(edit self, other: Readings) {
  @ends.add_all(other.ends)
  @wanted.add_all(other.wanted)
}

type Model { text: [Letter], known: Map<(Name, Int), Readings> }

fn Model.follow(self, pattern: Pattern, starts: Set<Int>) -> Readings {
  var found = Readings {}
  match pattern {
    :letter(letter) => for at in starts {
      found.wanted.add((at, letter))
      if @text.get(at) == letter { found.ends.add(at + 1) }
    }
    :call(name) => for at in starts { found.include(@known.get((name, at)) else Readings {}) }
    :nothing => found.ends = starts
    :both(first, second) => {
      before = @follow(first, starts)
      found = @follow(second, before.ends)
      found.wanted.add_all(before.wanted)
    }
    :one_of(first, second) => for side in [first, second] { found.include(@follow(side, starts)) }
    :counted(inside, least, more) => found = @repeat(inside, starts, least, least + more)
    :endless(inside, least) => found = @repeat(inside, starts, least, least + @text.size + 1)
  }

  found
}

fn Model.repeat(self, inside: Pattern, starts: Set<Int>, least: Int, most: Int) -> Readings {
  var found = Readings {}, positions = starts, count = 0
  loop {
    if count >= least { found.ends.add_all(positions) }
    if count == most { return found }

    step = @follow(inside, positions)
    found.wanted.add_all(step.wanted)
    count = if step.ends == positions { most } else { count + 1 }  // More turns would add nothing.
    positions = step.ends
  }
}

// Tries every rule at every position, again and again, until nothing new turns up.
pub fn Rules.readings(self, text: [Letter]) -> Readings {
  var model = Model { text, known: Map() }
  loop {
    var next = Map<(Name, Int), Readings>()
    for name in Name.all {
      for at in 0..=text.size { next[(name, at)] = model.follow(@body(name), Set.of([at])) }
    }

    if next == model.known { return model.follow(:call(:p), Set.of([0])) }
    model.known = next
  }
}
