// What the tests of several modules share.
import ./abnf
import ./checker { Findings }
import ./markdown
import ./rulebook { Rulebook }
import ./standards { Library }

pub fn book_of(rules: Str) -> Rulebook {
  rulebook.gather(abnf.read(markdown.split_lines(rules)).definitions)
}

pub fn all_needed(book: Rulebook) -> List<Bool> { List.filled(book.rules.size, true) }

// A standard, as `--with` gives it.
pub data Given { label: Text = "S", file_name: Text = "s.abnf", text: Text }

// A sound draft with `text` at its end, from line 7.
pub fn after_one_rule(text: Str) -> Text { "# One\n\n```abnf\na = \"x\"\n```\n\n{text}\n" }

// `base` is the label of the standard that the draft extends.
pub fn findings_of(
  draft: Str,
  given: [Given] = [],
  base: Str? = none,
  starts: [Text] = [],
) -> Findings {
  var library = Library(draft)
  for one in given { library.add(one.label, one.file_name, one.text) }
  if base is some(label) { library.set_base(label) }
  checker.check("draft.md", draft, starts, library)
}

// Where each fault is, in order, as the text from there to the end of its line.
pub fn marked_text(draft: Str, given: [Given] = []) -> List<Text> {
  all_text = draft + given.map(one => "\n{one.text}").join("")
  findings_of(draft, given).faults
    .sorted_by(fault => fault.at)
    .map(fault => all_text[fault.at..].cut('\n').0.trim_suffix("\r"))
}

// Each fault's message, for a draft that has these rules and then `rest`, with one standard, [S].
pub fn messages_with(
  standard: Str,
  rules: Str,
  rest: Str = "",
  extends: Bool = false,
  starts: [Text] = [],
) -> List<Text> {
  draft = "```abnf\n{rules}\n```\n{rest}"
  base: Str? = if extends { "s" } else { none }
  findings_of(draft, [Given { text: standard }], base, starts).faults
    .sorted_by(fault => fault.at)
    .map(fault => fault.message)
}

// Examples of the start rule, or of a named one, each on its own line.
pub fn examples_of(valid: Str, invalid: Str, rule: Str = "") -> Text {
  "```example valid {rule} +each-line\n{valid}\n```\n```example invalid {rule} +each-line\n{invalid}\n```\n"
}

// What some lines may be in. `first` comes before the first of them, and `margin` before the rest.
pub table Holder | first: Str  | margin: Str | is_code: Bool {
  top            | ""          | ""          | false
  quoted         | "> "        | "> "        | false
  listed         | "1. "       | "   "       | false
  wide_item      | "10. "      | "    "      | false
  quoted_item    | "> - "      | ">   "      | false
  nested         | "- >* "     | "  >   "    | false
  indented       | "   "       | "   "       | false
  in_html        | "<div>\n"   | ""          | false
  spaced_code    | "     "     | "     "     | true
  tabbed_code    | "\t"        | "\t"        | true
  mixed_code     | "\t "       | "\t "       | true
  deep_code      | "\t\t"      | "\t\t"      | true
  code_item      | "-     "    | "      "    | true
  after_tag      | "<div>\n\t" | "\t"        | true
}

// Puts the margin on each line but the first.
pub fn Holder.carried_on(self, lines: Str) -> Text { lines.replace("\n", "\n{@margin}") }

pub fn Holder.holding(self, lines: Str) -> Text { @first + @carried_on(lines) }
