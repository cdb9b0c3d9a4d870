// How readings are built up a step at a time, and why none gets past a character that none can
// read.
part of readings

proof fn matches_deeper(problem: Problem, item: Item, end: Int, levels: Int, more: Int) {
  require levels <= more, matches_within(problem, item, end, levels)
  claim matches_within(problem, item, end, more)
  decreases max(levels, 0)

  if item.dot > 0 {
    before = Item { ..item, dot: item.dot - 1 }
    prove every at: Int {
      if matches_within(problem, before, at, levels - 1) {
        matches_within(problem, before, at, more - 1)
      }
    } by {
      matches_deeper(problem, before, at, levels - 1, more - 1)
    }

    if matches_within(problem, before, end - 1, levels - 1) {
      matches_deeper(problem, before, end - 1, levels - 1, more - 1)
    }

    prove every inner: Item {
      if matches_within(problem, inner, end, levels - 1) {
        matches_within(problem, inner, end, more - 1)
      }
    } by {
      matches_deeper(problem, inner, end, levels - 1, more - 1)
    }
  }
}

proof fn enters_deeper(problem: Problem, rule: RuleId, at: Int, levels: Int, more: Int) {
  require levels <= more, enters_within(problem, rule, at, levels)
  claim enters_within(problem, rule, at, more)
  decreases max(levels, 0)

  if levels > 0 {
    prove every caller: Item {
      if enters_within(problem, caller.rule, caller.origin, levels - 1)
          and matches_within(problem, caller, at, levels - 1) {
        enters_within(problem, caller.rule, caller.origin, more - 1)
          and matches_within(problem, caller, at, more - 1)
      }
    } by {
      enters_deeper(problem, caller.rule, caller.origin, levels - 1, more - 1)
      matches_deeper(problem, caller, at, levels - 1, more - 1)
    }
  }
}

pub proof fn by_any_depth(problem: Problem, item: Item, end: Int, levels: Int) {
  require matches_within(problem, item, end, levels)
  claim matches(problem, item, end)
}

pub proof fn enters_by_any_depth(problem: Problem, rule: RuleId, at: Int, levels: Int) {
  require enters_within(problem, rule, at, levels)
  claim enters(problem, rule, at)
}

pub proof fn runs_forward_within(problem: Problem, item: Item, end: Int, levels: Int) {
  require matches_within(problem, item, end, levels)
  claim item.origin <= end
  decreases max(levels, 0)

  if item.dot > 0 {
    before = Item { ..item, dot: item.dot - 1 }
    if matches_within(problem, before, end - 1, levels - 1) {
      runs_forward_within(problem, before, end - 1, levels - 1)
    }

    prove every inner: Item {
      if matches_within(problem, before, inner.origin, levels - 1)
          and matches_within(problem, inner, end, levels - 1) {
        item.origin <= end
      }
    } by {
      runs_forward_within(problem, before, inner.origin, levels - 1)
      runs_forward_within(problem, inner, end, levels - 1)
    }
  }
}

pub proof fn runs_forward(problem: Problem, item: Item, end: Int) {
  require matches(problem, item, end)
  claim item.origin <= end and is_item(problem.grammar, item)

  prove every depth: Depth {
    if matches_within(problem, item, end, depth.levels) {
      item.origin <= end and is_item(problem.grammar, item)
    }
  } by {
    runs_forward_within(problem, item, end, depth.levels)
  }
}

pub proof fn enters_forward_within(problem: Problem, rule: RuleId, at: Int, levels: Int) {
  require enters_within(problem, rule, at, levels)
  claim at >= 0
  decreases max(levels, 0)

  if levels > 0 {
    prove every caller: Item {
      if enters_within(problem, caller.rule, caller.origin, levels - 1)
          and matches_within(problem, caller, at, levels - 1) {
        at >= 0
      }
    } by {
      enters_forward_within(problem, caller.rule, caller.origin, levels - 1)
      runs_forward_within(problem, caller, at, levels - 1)
    }
  }
}

pub proof fn enters_forward(problem: Problem, rule: RuleId, at: Int) {
  require enters(problem, rule, at)
  claim at >= 0

  prove every depth: Depth {
    if enters_within(problem, rule, at, depth.levels) { at >= 0 }
  } by {
    enters_forward_within(problem, rule, at, depth.levels)
  }
}

pub proof fn enters_start(problem: Problem) { claim enters(problem, problem.start, 0) }

pub proof fn enters_called(problem: Problem, caller: Item, rule: RuleId, at: Int) {
  require reaches(problem, caller, at), calls(problem.grammar, caller, rule)
  claim enters(problem, rule, at)

  prove every first: Depth {
    if enters_within(problem, caller.rule, caller.origin, first.levels) {
      enters(problem, rule, at)
    }
  } by {
    prove every second: Depth {
      if matches_within(problem, caller, at, second.levels) { enters(problem, rule, at) }
    } by {
      levels = max(max(first.levels, second.levels), 0)
      enters_deeper(problem, caller.rule, caller.origin, first.levels, levels)
      matches_deeper(problem, caller, at, second.levels, levels)
      enters_by_any_depth(problem, rule, at, levels + 1)
    }
  }
}

pub proof fn reaches_first(problem: Problem, rule: RuleId, at: Int) {
  require enters(problem, rule, at)
  claim every item: Item {
    if is_first(problem.grammar, item, rule, at) { reaches(problem, item, at) }
  }
}

pub proof fn reaches_past_char(problem: Problem, item: Item, at: Int) {
  require reaches(problem, item, at), reads(problem, item, at)
  claim reaches(problem, step(item), at + 1)

  prove every depth: Depth {
    if matches_within(problem, item, at, depth.levels) { matches(problem, step(item), at + 1) }
  } by {
    levels = max(depth.levels, 0)
    matches_deeper(problem, item, at, depth.levels, levels)
    by_any_depth(problem, step(item), at + 1, levels + 1)
  }
}

pub proof fn reaches_past_rule(problem: Problem, caller: Item, inner: Item, at: Int) {
  require reaches(problem, caller, inner.origin), calls(problem.grammar, caller, inner.rule)
  require matches(problem, inner, at), is_whole(problem.grammar, inner)
  claim reaches(problem, step(caller), at)

  prove every first: Depth {
    if matches_within(problem, caller, inner.origin, first.levels) {
      matches(problem, step(caller), at)
    }
  } by {
    prove every second: Depth {
      if matches_within(problem, inner, at, second.levels) { matches(problem, step(caller), at) }
    } by {
      levels = max(max(first.levels, second.levels), 0)
      matches_deeper(problem, caller, inner.origin, first.levels, levels)
      prove caller.dot < 1 << 60
      by_any_depth(problem, step(caller), at, levels + 1)
    }
  }
}

pub spec fn is_stuck(problem: Problem, at: Int) -> Bool {
  every item: Item {
    not (reaches(problem, item, at) and reads(problem, item, at))
  }
}

proof fn matches_no_further(problem: Problem, stuck_at: Int, item: Item, end: Int, levels: Int) {
  require is_stuck(problem, stuck_at), item.origin <= stuck_at
  require enters(problem, item.rule, item.origin), matches_within(problem, item, end, levels)
  claim end <= stuck_at
  decreases max(levels, 0)

  if item.dot > 0 {
    before = Item { ..item, dot: item.dot - 1 }
    if reads(problem, before, end - 1) and matches_within(problem, before, end - 1, levels - 1) {
      matches_no_further(problem, stuck_at, before, end - 1, levels - 1)
    }

    prove every inner: Item {
      if calls(problem.grammar, before, inner.rule)
          and matches_within(problem, before, inner.origin, levels - 1)
          and matches_within(problem, inner, end, levels - 1) {
        end <= stuck_at
      }
    } by {
      matches_no_further(problem, stuck_at, before, inner.origin, levels - 1)
      enters_called(problem, before, inner.rule, inner.origin)
      matches_no_further(problem, stuck_at, inner, end, levels - 1)
    }
  }
}

proof fn enters_no_further(problem: Problem, stuck_at: Int, rule: RuleId, at: Int, levels: Int) {
  require is_stuck(problem, stuck_at), stuck_at >= 0, enters_within(problem, rule, at, levels)
  claim at <= stuck_at
  decreases max(levels, 0)

  if levels > 0 {
    prove every caller: Item {
      if enters_within(problem, caller.rule, caller.origin, levels - 1)
          and matches_within(problem, caller, at, levels - 1) {
        at <= stuck_at
      }
    } by {
      enters_no_further(problem, stuck_at, caller.rule, caller.origin, levels - 1)
      matches_no_further(problem, stuck_at, caller, at, levels - 1)
    }
  }
}

pub proof fn reaches_no_further(problem: Problem, stuck_at: Int, item: Item, at: Int) {
  require is_stuck(problem, stuck_at), stuck_at >= 0, reaches(problem, item, at)
  claim at <= stuck_at

  prove every depth: Depth {
    if enters_within(problem, item.rule, item.origin, depth.levels) { item.origin <= stuck_at }
  } by {
    enters_no_further(problem, stuck_at, item.rule, item.origin, depth.levels)
  }

  prove every depth: Depth {
    if matches_within(problem, item, at, depth.levels) { at <= stuck_at }
  } by {
    matches_no_further(problem, stuck_at, item, at, depth.levels)
  }
}
