import ./helpers { all_needed, book_of }
import ./model { Name, Pattern, Rules }

fn names_in(found: [Fault]) -> List<Text> {
  found.map(fault => fault.message.split('`').get(1) else panic("a fault names its rule"))
}

fn unreachable_in(rules: Str, starts: [RuleId]) -> List<Text> {
  names_in(unreachable(book_of(rules), starts))
}

fn endless_in(rules: Str) -> List<Fault> {
  book = book_of(rules)
  endless(book, translation.translate(book), all_needed(book))
}

test "rules that only use each other are unreachable" {
  rules = "a = [B]\nb = SP\nc = d\nd = c / b\ne = SP\nb =/ e"
  expect unreachable_in(rules, [0]) == ["c", "d"]
  expect unreachable_in(rules, [3]) == ["a"]
  expect unreachable_in(rules, [0, 3]).is_empty()
}

test "a syntax error doesn't cut off the rules below it" {
  expect unreachable_in("a = (b\nb = SP", [0]).is_empty()
}

test "a list leads to OWS, even if it's too short for a comma or has a syntax error" {
  expect unreachable_in("a = {each("#SP", "#1SP", "#0SP", "1# SP", "(#SP")}\nows = b\nb = SP", [0])
    .is_empty()
}

test "nothing but a reachable list leads to OWS" {
  expect unreachable_in("a = *\"#\" <#> ; #\nb = #SP\nOWS = SP", [0]) == ["b", "OWS"]
}

test "a list needs OWS to finish only if it needs a comma" {
  found = endless_in("a = 1#SP\nb = 2#SP\nc = #c\nd = 1#d\nOWS = OWS")
  expect names_in(found) == ["b", "d", "OWS"]
  expect found[0].notes.map(note => note.text) == ["it needs `OWS`"]
}

test "recursion with a way out finishes, and so does a gap" {
  expect endless_in("a = a SP / b\nb = \"(\" *b [a] \")\"\nc = undefined <prose>").is_empty()
}

test "a rule that can never finish says what it needs" {
  found = endless_in("a = [c] (SP a / 1000b)\nb = SP a\nc = c\nd = *a")
  expect names_in(found) == ["a", "b", "c"]
  expect found[0].notes
    == [Note { text: "it needs itself again", at: 0 }, Note { text: "it needs `b`", at: 23 }]
}

// A shortest match never has a rule inside itself.
fn finishes(rules: Rules, pattern: Pattern, open: List<Name>) -> Bool {
  match pattern {
    :letter(_) | :element(_) | :nothing | :optional(_) => true
    :call(name) if not rules.has_primary(name) => true
    :call(name) =>
      not open.has(name) and rules.bodies(name).any(body => finishes(rules, body, open + [name]))
    :both(first, second) => finishes(rules, first, open) and finishes(rules, second, open)
    :one_of(first, second) => finishes(rules, first, open) or finishes(rules, second, open)
    :counted(inside, least, _) | :endless(inside, least) =>
      least == 0 or finishes(rules, inside, open)
    :list(inside, least, _) => (least < 1 or finishes(rules, inside, open))
      and (least < 2 or finishes(rules, :call(:ows), open))
  }
}

fn calls(pattern: Pattern) -> List<Name> {
  match pattern {
    :letter(_) | :element(_) | :nothing => []
    :call(name) => [name]
    :both(first, second) | :one_of(first, second) => calls(first) + calls(second)
    :optional(inside) | :counted(inside, _, _) | :endless(inside, _) => calls(inside)
    :list(inside, _, _) => calls(inside) + [Name.ows]
  }
}

fn spelled(names: [Name]) -> List<Text> { names.map(name => "{name.name}").sorted() }

fn folded(names: [Text]) -> List<Text> { names.map(name => name.lower_ascii()).sorted() }

test "dead rules agree with a model" (rules: Rules) {
  stuck = Name.all.filter(name => not finishes(rules, :call(name), []))
  expect folded(names_in(endless_in(rules.abnf()))) == spelled(stuck)

  var reached = Set.of([Name.p])
  for _ in Name.all {
    reached.extend(
      reached.keys().flat_map(name => rules.bodies(name).flat_map(body => calls(body)))
    )
  }

  missed = Name.all.filter(name => not reached.has(name) and not rules.bodies(name).is_empty())
  expect folded(unreachable_in(rules.abnf(), [0])) == spelled(missed)
}
