// Finds the rules that the start rules lead to. This goes by what each rule mentions and cites,
// which are known even if it has a syntax error. A list mentions its file's `OWS`.
import ./abnf { Definition }
import ./grammar { RuleId }
import ./lists
import ./readings { Depth }
import ./rulebook { Rulebook }

part proofs/reachability

pub spec fn refers_to(book: Rulebook, definition: Definition, used: RuleId) -> Bool {
  opaque
  (any name in definition.mentions { book.id_of(definition.file, name.text) == used })
    or (definition.has_list and book.id_of(definition.file, "OWS") == used)
    or any citation in definition.citations { book.id_cited(citation) == used }
}

pub spec fn mentions(book: Rulebook, user: RuleId, used: RuleId) -> Bool {
  opaque
  book.rules.get(user) is some(rule)
    and any definition in rule.definitions { refers_to(book, definition, used) }
}

// The base's own messages may use a rule that the draft adds to, so that's reachable too.
pub spec fn is_root(book: Rulebook, starts: [RuleId], id: RuleId) -> Bool {
  starts.has(id) or (book.rules.get(id) is some(rule) and rule.is_extended())
}

pub spec fn is_within(book: Rulebook, starts: [RuleId], rule: RuleId, levels: Int) -> Bool {
  decreases max(levels, 0)

  is_root(book, starts, rule)
    or (levels > 0 and any user in 0..book.rules.size {
      mentions(book, user, rule) and is_within(book, starts, user, levels - 1)
    })
}

pub spec fn is_reachable(book: Rulebook, starts: [RuleId], rule: RuleId) -> Bool {
  opaque
  any depth: Depth { is_within(book, starts, rule, depth.levels) }
}

fn used_in(book: Rulebook, definition: Definition) -> List<RuleId> {
  claim every used: RuleId { result.has(used) == refers_to(book, definition, used) }

  var found = definition.mentions.filter_map(name => book.find(definition.file, name.text))
    + definition.citations.filter_map(citation => book.find_cited(citation))
  if definition.has_list and lists.blanks_rule(book, definition.file) is some(rule) {
    found.push(rule)
  }

  found
}

fn used_by(book: Rulebook, user: RuleId) -> List<RuleId> {
  claim every used: RuleId { result.has(used) == mentions(book, user, used) }

  book.rules[user].definitions.flat_map(definition => used_in(book, definition))
}

// Returns a flag for each rule.
pub fn reachable_rules(book: Rulebook, starts: [RuleId]) -> List<Bool> {
  claim result.size == book.rules.size
  claim every rule in 0..book.rules.size { result[rule] == is_reachable(book, starts, rule) }
  claim terminates

  var is_reached = List.filled(book.rules.size, false)
  var pending = starts + book.ids_where(rule => rule.is_extended())
  while not pending.is_empty() {
    // Nothing is queued that can't be reached, and all that a flagged rule uses has been queued.
    invariant every rule in pending { is_reachable(book, starts, rule) }
    invariant is_closed(book, starts, is_reached, pending)
    decreases (is_reached.count(flag => not flag), pending.size)

    rule = pending.remove(pending.size - 1)
    if not is_reached[rule] {
      proof one_step_more(book, starts, rule)
      is_reached[rule] = true
      pending.append(used_by(book, rule))
    }
  }

  proof flags_are_complete(book, starts, is_reached)
  is_reached
}
