// What each kind of stop in the ABNF comes to among the parser's items.
part of trial

proof fn farthest_agrees(book: Rulebook, translated: Translation, problem: Problem, farthest: Int) {
  require agreement.is_posed(book, translated, problem), 0 <= farthest <= Int.max_value()
  require farthest == 0 or any item: Item { reaches(problem, item, farthest) }
  require every item: Item, at: Int {
    if reaches(problem, item, at) { at <= farthest }
  }

  claim meaning.is_farthest(book, problem.start, problem.text, farthest)

  prove every count: Int {
    if meaning.can_stop(book, problem.start, problem.text, :past(count)) { count <= farthest }
  } by {
    agreement.stops_agree(book, translated, problem, :past(count))
    prove every item: Item, at: Int {
      if reaches(problem, item, at)
          and agreement.breaks_off(translated, problem, item, at, :past(count)) {
        count <= farthest
      }
    } by {
      readings.reaches_past_char(problem, item, at)
    }
  }

  if farthest > 0 {
    agreement.stops_agree(book, translated, problem, :past(farthest))
    prove every item: Item {
      if reaches(problem, item, farthest) { not readings.is_stuck(problem, farthest - 1) }
    } by {
      if readings.is_stuck(problem, farthest - 1) {
        readings.reaches_no_further(problem, farthest - 1, item, farthest)
      }
    }
  }
}

proof fn all_stops_agree(book: Rulebook, translated: Translation, problem: Problem) {
  require agreement.is_posed(book, translated, problem)
  claim every at: Int, source: Source, is_continuation: Bool {
    meaning.can_stop(book, problem.start, problem.text, :expecting(at, source, is_continuation))
      == any item: Item, label: Int {
        reaches(problem, item, at)
          and earley.is_at_char(problem.grammar, item, label)
          and translated.source_of(label) == source
          and translated.continues(label) == is_continuation
      }
  }

  claim every source: Source {
    meaning.can_stop(book, problem.start, problem.text, :lacking(source))
      == any item: Item, at: Int, label: Int {
        reaches(problem, item, at)
          and earley.is_at_gap(problem.grammar, item, label)
          and translated.source_of(label) == source
      }
  } by {
    agreement.stops_agree(book, translated, problem, :lacking(source))
  }

  claim every item: Item, at: Int {
    if reaches(problem, item, at) { at >= 0 }
  } by {
    readings.runs_forward(problem, item, at)
    readings.enters_forward(problem, item.rule, item.origin)
  }
}
