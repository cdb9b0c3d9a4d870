// Earley's parser, which follows every reading of a grammar at once, a character at a time.
// Readings that are at the same point of a rule share one item, so left recursion needs no special
// care.
import ./grammar { Grammar, Item, RuleId }
import ./readings {
  Depth, Problem, calls, enters, is_first, is_item, is_whole, matches, next, reaches, reads, step,
}

part proofs/earley

pub data Outcome {
  // The most characters that any reading matched.
  farthest: Int,
  // Whether the start rule matches exactly those characters.
  can_end: Bool,
  // The labels of the characters that could have come next.
  expected: Set<Int>,
  // The labels of the gaps that readings ran into, anywhere in the text.
  gaps: Set<Int>,
}

pub fn Outcome.accepts(self, text: [Int]) -> Bool { @can_end and @farthest == text.size }

// The items at one position that need a rule next, by that rule.
type Callers = Map<RuleId, List<Item>>

// All the items at one position of the text.
type Column {
  items: Set<Item>,
  callers: Callers = Map(),
  // The rules that have matched the empty text here. A caller may turn up after the match.
  empty_rules: Set<RuleId> = Set(),
}

fn add_first_items(edit items: Set<Item>, grammar: Grammar, rule: RuleId, origin: Int) {
  claim extends(items, old items)
  claim every item: Item {
    items.has(item) == ((old items).has(item) or is_first(grammar, item, rule, origin))
  }

  for alternative in 0..grammar.rules[rule].size {
    invariant every item: Item {
      items.has(item)
        == ((old items).has(item)
          or (is_first(grammar, item, rule, origin) and item.alternative < alternative))
    }

    items.add(Item { rule, alternative, dot: 0, origin })
  }
}

fn advance_callers(edit items: Set<Item>, callers: Callers, rule: RuleId) {
  claim extends(items, old items)
  claim every caller: Item {
    if waits(callers, rule, caller) { items.has(step(caller)) }
  }

  claim every item: Item {
    if items.has(item) {
      (old items).has(item)
        or any caller: Item { waits(callers, rule, caller) and item == step(caller) }
    }
  }

  waiting = callers.get(rule) else return
  for done, caller in waiting {
    invariant every at in 0..done { items.has(step(waiting[at])) }

    items.add(caller.advanced())
  }
}

fn add_caller(edit callers: Callers, rule: RuleId, caller: Item) {
  claim every other: RuleId {
    callers.has(other) == ((old callers).has(other) or other == rule)
  }

  claim every other: RuleId, item: Item {
    waits(callers, other, item)
      == (waits(old callers, other, item) or (other == rule and item == caller))
  }

  callers.get_or_insert(rule, []).push(caller)
}

// Adds the items that follow directly from `item`.
fn Column.follow(
  edit self,
  grammar: Grammar,
  earlier: [Callers],
  item: Item,
  problem: ProofOnly<Problem>,
) {
  proved require problem.grammar == grammar, @items.has(item), has_all_callers(problem, earlier)
  proved require is_sound(problem, self, earlier.size), is_consistent(grammar, self, earlier.size)
  claim extends(@items, old @items)
  claim is_sound(problem, self, earlier.size)
  claim is_consistent(grammar, self, earlier.size)
  claim is_followed(grammar, earlier, self, item)
  claim every other: Item {
    if is_followed(grammar, earlier, old self, other) { is_followed(grammar, earlier, self, other) }
  }

  at = earlier.size
  prove reaches(problem, item, at)
  match grammar.next_symbol(item) {
    some(:rule(rule)) => {
      proof readings.enters_called(problem, item, rule, at)
      proof readings.reaches_first(problem, rule, at)
      proof past_empty_rule(problem, item, rule, at)
      if not @callers.has(rule) { add_first_items(edit @items, grammar, rule, at) }
      add_caller(edit @callers, rule, item)
      if @empty_rules.has(rule) { @items.add(item.advanced()) }
    }
    some(:char(_, _) | :gap(_)) => {}
    none if item.origin == at => {
      @empty_rules.add(item.rule)
      advance_callers(edit @items, @callers, item.rule)
    }
    none => advance_callers(edit @items, earlier[item.origin], item.rule)
  }
}

// Adds all the items that follow from `seeds` without reading a character. `earlier` has the
// callers at each position before this one.
fn fill_column(
  grammar: Grammar,
  earlier: [Callers],
  take seeds: Set<Item>,
  problem: ProofOnly<Problem>,
) -> Column {
  proved require problem.grammar == grammar, has_all_callers(problem, earlier)
  proved require are_seeds(problem, seeds, earlier.size)
  claim has_all_items(problem, result.items, earlier.size)
  claim has_callers_at(problem, result.callers, earlier.size)
  claim terminates

  var column = Column { items: seeds }, done = 0
  while done < column.items.size {
    invariant 0 <= done <= column.items.size
    invariant are_seeds(problem, column.items, earlier.size)

    // Nothing is added that no reading reaches, and all that follows from a done item is there.
    invariant is_sound(problem, column, earlier.size)
    invariant every at in 0..done {
      is_followed(grammar, earlier, column, column.items.keys()[at])
    }

    decreases possible_items(grammar, earlier.size).size - done

    proof items_are_few(problem, column.items, earlier.size)
    column.follow(grammar, earlier, column.items.key_at(done), problem)
    done += 1
  }

  prove every item: Item {
    if column.items.has(item) { is_followed(grammar, earlier, column, item) }
  }

  proof column_is_complete(problem, earlier, column)
  column
}

// Returns the items that can read `char`, moved past it.
fn scan(grammar: Grammar, items: Set<Item>, char: Int) -> Set<Item> {
  claim every item: Item {
    if items.has(item) and takes(grammar, item, char) { result.has(step(item)) }
  }

  claim every after: Item {
    if result.has(after) {
      any item: Item {
        items.has(item) and takes(grammar, item, char) and after == step(item)
      }
    }
  }

  var moved = Set<Item>()
  for item in items {
    if grammar.next_symbol(item) is some(:char(chars, _)) and chars.has(char) {
      moved.add(item.advanced())
    }
  }

  moved
}

fn add_gaps(edit gaps: Set<Int>, grammar: Grammar, items: Set<Item>) {
  claim every label: Int {
    gaps.has(label)
      == ((old gaps).has(label)
        or any item: Item { items.has(item) and is_at_gap(grammar, item, label) })
  }

  for item in items {
    invariant every label: Int {
      gaps.has(label)
        == ((old gaps).has(label) or any done: Item {
          items.has(done) and not _rest.has(done) and is_at_gap(grammar, done, label)
        })
    }

    if grammar.next_symbol(item) is some(:gap(label)) { gaps.add(label) }
  }
}

fn expected_labels(grammar: Grammar, items: Set<Item>) -> Set<Int> {
  claim every label: Int {
    result.has(label) == any item: Item { items.has(item) and is_at_char(grammar, item, label) }
  }

  var labels = Set<Int>()
  for item in items {
    invariant every label: Int {
      labels.has(label) == any done: Item {
        items.has(done) and not _rest.has(done) and is_at_char(grammar, done, label)
      }
    }

    if grammar.next_symbol(item) is some(:char(_, label)) { labels.add(label) }
  }

  labels
}

fn has_whole_match(grammar: Grammar, start: RuleId, items: Set<Item>) -> Bool {
  claim result == any item: Item {
    items.has(item) and item.rule == start and item.origin == 0 and is_whole(grammar, item)
  }

  items.any(item => item.rule == start and item.origin == 0 and grammar.next_symbol(item) is none)
}

pub spec fn is_at_char(grammar: Grammar, item: Item, label: Int) -> Bool {
  next(grammar, item) is some(:char(_, own)) and own == label
}

pub spec fn is_at_gap(grammar: Grammar, item: Item, label: Int) -> Bool {
  next(grammar, item) is some(:gap(own)) and own == label
}

// Reads `text` as the rule `start`, for as long as any reading can go on.
pub fn parse(grammar: Grammar, start: RuleId, text: [Int]) -> Outcome {
  spec problem = Problem { grammar, start, text }

  // The text is accepted if any reading matches all of it, and only then.
  claim result.accepts(text) == readings.start_matches(problem, text.size)

  // Some reading gets as far as the mark, and none gets further.
  claim 0 <= result.farthest <= text.size
  claim result.farthest == 0 or any item: Item { reaches(problem, item, result.farthest) }
  claim every item: Item, at: Int {
    if reaches(problem, item, at) { at <= result.farthest }
  }

  // What's expected at the mark is just what the readings there could go on with.
  claim result.can_end == readings.start_matches(problem, result.farthest)
  claim every label: Int {
    result.expected.has(label) == any item: Item {
      reaches(problem, item, result.farthest) and is_at_char(grammar, item, label)
    }
  }

  claim every label: Int {
    result.gaps.has(label) == meets_gap_before(problem, label, result.farthest + 1)
  }

  // No grammar hangs the parser.
  claim terminates

  var earlier = List<Callers>(), gaps = Set<Int>(), seeds = Set<Item>()
  add_first_items(edit seeds, grammar, start, 0)
  proof readings.enters_start(problem)
  loop {
    // The earlier positions are exact, and the seeds are all that carries over to this one.
    invariant has_all_callers(problem, earlier) and are_seeds(problem, seeds, earlier.size)
    invariant every label: Int {
      gaps.has(label) == meets_gap_before(problem, label, earlier.size)
    }

    decreases text.size - earlier.size

    at = earlier.size
    column = fill_column(grammar, earlier, seeds, proof_only(problem))
    add_gaps(edit gaps, grammar, column.items)
    seeds = if at < text.size { scan(grammar, column.items, text[at]) } else { Set() }
    proof chars_move_on(problem, at)
    if seeds.is_empty() {
      proof stops_at(problem, at)
      return Outcome {
        farthest: at,
        can_end: has_whole_match(grammar, start, column.items),
        expected: expected_labels(grammar, column.items),
        gaps,
      }
    }

    prove seeds.has(seeds.keys()[0])
    earlier.push(column.callers)
  }
}

pub spec fn meets_gap_before(problem: Problem, label: Int, end: Int) -> Bool {
  any at in 0..end {
    any item: Item {
      reaches(problem, item, at) and is_at_gap(problem.grammar, item, label)
    }
  }
}
