// Writes the findings for an editor, in the draft's order.
import scan { LineIndex }
import unicode
import ./checker { Findings }
import ./faults { Fault, Span }

// How many characters of a long line are shown on each side of the mark.
const context_size = 60

// Room for those, a line ending and one more to show that the line goes on, at 4 bytes each.
const context_bytes = 4 * (context_size + 2)

type Locator { draft: Str, lines: LineIndex, headings: [Span] }

fn Locator.section(self, at: Int) -> Text {
  // A heading's own line counts as part of its section.
  line = @lines.line_at(at)
  passed = @headings.partition_point(heading => @lines.line_at(heading.at) <= line)
  if passed == 0 { "before the first section" } else { "section \"{@headings[passed - 1].text}\"" }
}

// Returns the line that `at` is in, and a line with a mark under that place.
fn Locator.excerpt(self, at: Int) -> List<Text> {
  (earlier, line_start) = @draft[..at].last_bytes(context_bytes).cut_last('\n')
  head = (line_start else earlier).char_list()
  tail = @draft[at..].first_bytes(context_bytes).cut('\n').0.trim_suffix("\r").char_list()

  before = ellipsis(head) + printable(head.last_items(context_size))
  after = printable(tail.first_items(context_size)) + ellipsis(tail)
  [before + after, " ".repeat(unicode.display_width(before)) + "^"]
}

fn ellipsis(chars: [Char]) -> Text {
  if chars.size > context_size { "..." } else { "" }
}

// A draft mustn't be able to send commands to the editor's terminal.
fn printable(chars: [Char]) -> Text {
  var text = ""
  for char in chars {
    text.push_char(if char == '\t' { ' ' } else if char.is_unsafe_to_print() { '�' } else { char })
  }

  text
}

fn Locator.describe(self, file_name: Str, fault: Fault) -> List<Text> {
  position = @lines.position(fault.at)
  title = "{file_name}:{position.line}:{position.column}: {@section(fault.at)}: {fault.message}"
  notes =
    fault.notes.map(note => "{note.text} ({@section(note.at)}, line {@lines.line_at(note.at)})")
  [title] + (@excerpt(fault.at) + notes).map(detail => indented(detail))
}

fn indented(line: Str) -> Text {
  if line.is_empty() { "" } else { "    {line}" }
}

fn summary(findings: Findings) -> Text {
  verdict: Text = match findings.faults.size {
    0 => "no faults"
    count => count.with_noun("fault", "faults")
  }

  rules = findings.rule_count.with_noun("rule", "rules")
  "{rules}, {findings.example_count.with_noun("example", "examples")}: {verdict}"
}

pub fn write(file_name: Str, draft: Str, findings: Findings, shows_passes: Bool) -> Text {
  claim terminates

  locator = Locator { draft, lines: LineIndex.new(draft), headings: findings.headings }
  shown = if shows_passes { findings.faults + findings.passes } else { findings.faults }
  lines =
    shown.sorted_by(fault => fault.at).flat_map(fault => locator.describe(file_name, fault) + [""])
  (lines + [summary(findings)]).map(line => printable(line.char_list()) + "\n").join("")
}
