// Places in a draft, and what's wrong at them. A place is a byte offset into the draft, which is
// only turned into a section, a line and a column when it's printed.

// A piece of the draft, and the place where it starts.
pub data Span { text: Text, at: Int }

pub fn Span.end(self) -> Int { @at + @text.size }

pub fn Span.from(self, start: Int) -> Span { Span { text: @text[start..], at: @at + start } }

pub fn Span.trimmed(self) -> Span {
  Span { text: @text.trim(), at: @end() - @text.trim_start().size }
}

// A remark about another place, such as the rule that expected something.
pub data Note { text: Text, at: Int }

pub data Fault { at: Int, message: Text, notes: List<Note> = [] }

pub spec fn has_fault_at(faults: [Fault], at: Int) -> Bool {
  any fault in faults { fault.at == at }
}
