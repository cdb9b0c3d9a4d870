// Places in the files, and what's wrong at them. A place is a byte offset that runs through the
// draft and then through each standard. It's only turned into a file, a section, a line and a
// column when it's printed.

// The draft is file 0, and the standards follow in the order given.
pub type FileId = Int

pub const draft_file: FileId = 0

// A file that has been read, whether it's the draft or a standard.
pub data Document {
  file_name: Text,
  text: Text,
  // The place where its text starts.
  at: Int,
  has_sections: Bool = true,
  headings: List<Span>,
}

// A piece of a file, and the place where it starts.
pub data Span { text: Text, at: Int }

pub fn Span.end(self) -> Int { @at + @text.size }

pub fn Span.from(self, start: Int) -> Span { Span { text: @text[start..], at: @at + start } }

pub fn Span.trimmed(self) -> Span {
  Span { text: @text.trim(), at: @end() - @text.trim_start().size }
}

// A remark about another place, such as the rule that expected something.
pub data Note { text: Text, at: Int }

// What the report says about a place, whether or not anything is wrong there.
pub data Finding { at: Int, message: Text, notes: List<Note> = [] }

// A finding that fails the draft.
pub type Fault = Finding

pub spec fn has_fault_at(faults: [Fault], at: Int) -> Bool {
  any fault in faults { fault.at == at }
}
