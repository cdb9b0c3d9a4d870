// Places in a draft, and what's wrong at them. A place is a byte offset into the draft, which is
// only turned into a section, a line and a column when it's printed.

// A piece of the draft, and the place where it starts.
pub data Span { text: Text, at: Int }

pub fn Span.end(self) -> Int { @at + @text.size }

pub fn Span.from(self, start: Int) -> Span { Span { text: @text[start..], at: @at + start } }

pub fn Span.trimmed(self) -> Span {
  Span { text: @text.trim(), at: @end() - @text.trim_start().size }
}

pub data Fault { at: Int, message: Text }
