// Earley's parser, which follows every reading of a grammar at once, a character at a time.
// Readings that are at the same point of a rule share one item, so left recursion needs no special
// care.
import ./grammar { Grammar, Item, RuleId }

pub data Outcome {
  // The most characters that any reading matched.
  farthest: Int,
  // Whether the start rule matches exactly those characters.
  can_end: Bool,
  // The labels of the characters that could have come next.
  expected: Set<Int>,
  // The labels of the gaps that readings ran into, anywhere in the text.
  gaps: Set<Int>,
}

pub fn Outcome.accepts(self, text: [Int]) -> Bool { @can_end and @farthest == text.size }

// The items at one position that need a rule next, by that rule.
type Callers = Map<RuleId, List<Item>>

// All the items at one position of the text.
type Column {
  items: Set<Item>,
  callers: Callers = Map(),
  // The rules that have matched the empty text here. A caller may turn up after the match.
  empty_rules: Set<RuleId> = Set(),
}

fn first_items(grammar: Grammar, rule: RuleId, origin: Int) -> List<Item> {
  List.filled_by(grammar.rules[rule].size, alternative => Item {
    rule,
    alternative,
    dot: 0,
    origin,
  })
}

fn advance_callers(edit items: Set<Item>, callers: Callers, rule: RuleId) {
  waiting = callers.get(rule) else return
  for caller in waiting { items.add(caller.advanced()) }
}

// Adds all the items that follow from `seeds` without reading a character. `earlier` has the
// callers at each position before this one.
fn fill_column(grammar: Grammar, earlier: [Callers], take seeds: Set<Item>) -> Column {
  at = earlier.size
  var column = Column { items: seeds }, done = 0
  while done < column.items.size {
    item = column.items.key_at(done)
    match grammar.next_symbol(item) {
      some(:rule(rule)) => {
        if not column.callers.has(rule) { column.items.extend(first_items(grammar, rule, at)) }
        column.callers.get_or_insert(rule, []).push(item)
        if column.empty_rules.has(rule) { column.items.add(item.advanced()) }
      }
      some(:char(_, _) | :gap(_)) => {}
      none if item.origin == at => {
        column.empty_rules.add(item.rule)
        advance_callers(edit column.items, column.callers, item.rule)
      }
      none => advance_callers(edit column.items, earlier[item.origin], item.rule)
    }

    done += 1
  }

  column
}

// Returns the items that can read `char`, moved past it.
fn scan(grammar: Grammar, items: Set<Item>, char: Int) -> Set<Item> {
  var moved = Set<Item>()
  for item in items {
    if grammar.next_symbol(item) is some(:char(chars, _)) and chars.has(char) {
      moved.add(item.advanced())
    }
  }

  moved
}

fn add_gaps(edit gaps: Set<Int>, grammar: Grammar, items: Set<Item>) {
  for item in items {
    if grammar.next_symbol(item) is some(:gap(label)) { gaps.add(label) }
  }
}

fn expected_labels(grammar: Grammar, items: Set<Item>) -> Set<Int> {
  var labels = Set<Int>()
  for item in items {
    if grammar.next_symbol(item) is some(:char(_, label)) { labels.add(label) }
  }

  labels
}

fn has_whole_match(grammar: Grammar, start: RuleId, items: Set<Item>) -> Bool {
  items.any(item => item.rule == start and item.origin == 0 and grammar.next_symbol(item) is none)
}

// Reads `text` as the rule `start`, for as long as any reading can go on.
pub fn parse(grammar: Grammar, start: RuleId, text: [Int]) -> Outcome {
  var earlier = List<Callers>(), gaps = Set<Int>(), seeds = Set.of(first_items(grammar, start, 0))
  loop {
    at = earlier.size
    column = fill_column(grammar, earlier, seeds)
    add_gaps(edit gaps, grammar, column.items)
    seeds = if at < text.size { scan(grammar, column.items, text[at]) } else { Set() }
    if seeds.is_empty() {
      return Outcome {
        farthest: at,
        can_end: has_whole_match(grammar, start, column.items),
        expected: expected_labels(grammar, column.items),
        gaps,
      }
    }

    earlier.push(column.callers)
  }
}
