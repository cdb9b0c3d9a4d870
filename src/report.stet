// Writes the findings for an editor, in the order of the draft and then of each standard.
import scan { LineIndex }
import unicode
import ./checker { Findings }
import ./faults { Document, Finding, Note }
import ./standards { Library }

// How many characters of a long line are shown on each side of the mark.
const context_size = 60

// Room for those, a line ending and one more to show that the line goes on, at 4 bytes each.
const context_bytes = 4 * (context_size + 2)

// Finds the places in one file.
type Locator { document: read Document, lines: LineIndex }

fn Locator.new(document: Document) -> Locator {
  Locator { document, lines: LineIndex.new(document.text) }
}

// Returns where the place is in this file's own text.
fn Locator.offset(self, at: Int) -> Int { at - @document.at }

fn locator_for(files: [Locator], at: Int) -> read Locator {
  files[files.partition_point(file => file.document.at <= at) - 1]
}

fn Locator.line_at(self, at: Int) -> Int { @lines.line_at(@offset(at)) }

// Returns the section and then `separator`, or nothing if the file has no sections.
fn Locator.section(self, at: Int, separator: Str) -> Text {
  if not @document.has_sections { return "" }

  // A heading's own line counts as part of its section.
  line = @line_at(at)
  passed = @document.headings.partition_point(heading => @line_at(heading.at) <= line)
  if passed == 0 { return "before the first section{separator}" }
  "section \"{@document.headings[passed - 1].text}\"{separator}"
}

// Returns the line that `at` is in, and a line with a mark under that place.
fn Locator.excerpt(self, at: Int) -> List<Text> {
  (earlier, line_start) = @document.text[..@offset(at)].last_bytes(context_bytes).cut_last('\n')
  head = (line_start else earlier).char_list()
  tail = @document.text[@offset(at)..].first_bytes(context_bytes)
    .cut('\n').0
    .trim_suffix("\r")
    .char_list()

  before = ellipsis(head) + printable(head.last_items(context_size))
  after = printable(tail.first_items(context_size)) + ellipsis(tail)
  [before + after, " ".repeat(unicode.display_width(before)) + "^"]
}

fn ellipsis(chars: [Char]) -> Text {
  if chars.size > context_size { "..." } else { "" }
}

// A file mustn't be able to send commands to the editor's terminal.
fn printable(chars: [Char]) -> Text {
  var text = ""
  for char in chars {
    text.push_char(if char == '\t' { ' ' } else if char.is_unsafe_to_print() { '�' } else { char })
  }

  text
}

fn describe_note(files: [Locator], note: Note, own_file: Locator) -> Text {
  file = locator_for(files, note.at)
  name: Text = if file.document.at == own_file.document.at {
    ""
  } else {
    "{file.document.file_name}, "
  }

  "{note.text} ({name}{file.section(note.at, ", ")}line {file.line_at(note.at)})"
}

fn describe(files: [Locator], finding: Finding) -> List<Text> {
  file = locator_for(files, finding.at)
  position = file.lines.position(file.offset(finding.at))
  place = "{file.document.file_name}:{position.line}:{position.column}"
  title = "{place}: {file.section(finding.at, ": ")}{finding.message}"
  notes = finding.notes.map(note => describe_note(files, note, file))
  [title] + (file.excerpt(finding.at) + notes).map(detail => indented(detail))
}

fn indented(line: Str) -> Text {
  if line.is_empty() { "" } else { "    {line}" }
}

fn summary(findings: Findings) -> Text {
  verdict: Text = match findings.faults.size {
    0 => "no faults"
    count => count.with_noun("fault", "faults")
  }

  rules = findings.rule_count.with_noun("rule", "rules")
  "{rules}, {findings.example_count.with_noun("example", "examples")}: {verdict}"
}

pub fn write(findings: Findings, library: Library, shows_passes: Bool) -> Text {
  claim terminates

  files = [Locator(findings.draft)] + library.standards.map(standard => Locator(standard))
  shown = if shows_passes { findings.faults + findings.passes } else { findings.faults }
  lines =
    shown.sorted_by(finding => finding.at).flat_map(finding => describe(files, finding) + [""])
  (lines + [summary(findings)]).map(line => printable(line.char_list()) + "\n").join("")
}
