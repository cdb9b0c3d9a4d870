import ./helpers { book_of }
import ./model { Name, Pattern, Rules }
import ./translation

fn names_in(found: [Fault]) -> List<Text> {
  found.map(fault => fault.message.split('`').get(1) else panic("a fault names its rule"))
}

fn unreachable_in(rules: Str, starts: [RuleId]) -> List<Text> {
  names_in(unreachable(book_of(rules), starts))
}

fn endless_in(rules: Str) -> List<Fault> {
  book = book_of(rules)
  endless(book, translation.translate(book).grammar)
}

test "rules that only use each other are unreachable" {
  rules = "a = [B]\nb = SP\nc = d\nd = c / b\ne = SP\nb =/ e"
  expect unreachable_in(rules, [0]) == ["c", "d"]
  expect unreachable_in(rules, [3]) == ["a"]
  expect unreachable_in(rules, [0, 3]).is_empty()
}

test "a syntax error doesn't cut off the rules below it" {
  expect unreachable_in("a = (b\nb = SP", [0]).is_empty()
}

test "recursion with a way out finishes, and so does a gap" {
  expect endless_in("a = a SP / b\nb = \"(\" *b [a] \")\"\nc = undefined <prose>").is_empty()
}

test "a rule that can never finish says what it needs" {
  found = endless_in("a = [c] (SP a / 1000b)\nb = SP a\nc = c\nd = *a")
  expect names_in(found) == ["a", "b", "c"]
  expect found[0].notes
    == [Note { text: "it needs itself again", at: 0 }, Note { text: "it needs `b`", at: 23 }]
}

// A shortest match never has a rule inside itself.
fn finishes(rules: Rules, pattern: Pattern, open: List<Name>) -> Bool {
  match pattern {
    :letter(_) | :nothing => true
    :call(name) => not open.has(name) and finishes(rules, rules.body(name), open + [name])
    :both(first, second) => finishes(rules, first, open) and finishes(rules, second, open)
    :one_of(first, second) => finishes(rules, first, open) or finishes(rules, second, open)
    :counted(inside, least, _) | :endless(inside, least) =>
      least == 0 or finishes(rules, inside, open)
  }
}

test "dead rules agree with a model" (rules: Rules) {
  stuck = Name.all.filter(name => not finishes(rules, :call(name), []))
  expect names_in(endless_in(rules.abnf())) == stuck.map(name => "{name.name}")

  bodies = rules.abnf().lines().map(line => "{line[1..]}")
  has_q = bodies[0].has('q') or (bodies[0].has('r') and bodies[2].has('q'))
  has_r = bodies[0].has('r') or (bodies[0].has('q') and bodies[1].has('r'))
  missed = unreachable_in(rules.abnf(), [0])
  expect not missed.has("p") and missed.has("q") != has_q and missed.has("r") != has_r
}
