// Reads the titles of Markdown headings.
import ./faults { Span }

const blanks = ascii_set(" \t")

// Returns the title of a heading such as "## 2.1 Dates ## {#dates}".
pub fn hash_title(line: Span) -> Span? {
  indent = line.text.skip(0, " ")
  title_at = line.text.skip(indent, "#")
  if indent > 3 or not 1 <= title_at - indent <= 6 { return none }
  if line.text.get(title_at) is some(byte) and not blanks.has(byte) { return none }

  title = without_anchor(line.from(title_at))
  gap = title.text.bytes.find_last_where(byte => byte != '#') else return title
  is_closed = blanks.has(title.text[gap])
  if is_closed { Span { text: title.text[..gap], at: title.at }.trimmed() } else { title }
}

pub fn without_anchor(title: Span) -> Span {
  (words, some(braced)) = title.text.trim_end().cut_last('{') else return title.trimmed()
  is_anchor = braced.starts_with("#") and braced.ends_with("\}")
  if is_anchor { Span { text: words, at: title.at }.trimmed() } else { title.trimmed() }
}

pub fn is_underline(text: Str) -> Bool {
  marks = text.trim_end().bytes
  marks.first() is some(mark) and mark is '=' | '-' and marks.all(byte => byte == mark)
}
