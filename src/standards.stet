// Reads the standards that a draft builds on.
import ./abnf { Definition }
import ./contents { Contents }
import ./faults { Document, Fault, FileId }
import ./markdown { Outline }

pub type Library {
  // These are in the order given, so the first is file 1.
  pub readonly standards: List<Document> = [],
  // The keys are in lower case.
  pub readonly labels: Map<Text, FileId> = Map(),
  // The standard that the draft extends.
  pub readonly base: FileId? = none,
  pub readonly definitions: List<Definition> = [],
  // What couldn't be read, and so could hide a rule.
  pub readonly faults: List<Fault> = [],
  next_place: Int,
}
  // No standard is taken for the draft.
  claim every one in @definitions { 1 <= one.file <= @standards.size }
  claim every _, file in @labels { 1 <= file <= @standards.size }
  claim if @base is some(file) { 1 <= file <= @standards.size }

pub type Refusal = repeated_label | no_rules

// The end of a file is a place too, so the next file starts one after that.
pub fn Library.new(draft: Str) -> Library { Library { next_place: draft.size + 1 } }

fn outline_of(file_name: Str, text: Str, at: Int) -> Outline {
  if file_name.ends_with(".abnf") {
    markdown.one_block("abnf", text, at)
  } else {
    markdown.read(text, at)
  }
}

pub fn Library.add(edit self, label: Str, file_name: Str, take text: Text) {
  // The standard is a new file, and all its rules and faults of reading are kept.
  claim if succeeds {
    whole = outline_of(file_name, text, old @next_place)
    written = contents.of(whole.blocks, @standards.size)
    @standards.size == (old @standards.size) + 1
      and @labels.get(label.lower_ascii()) == @standards.size
      and identical(@definitions, (old @definitions) + written.definitions)
      and @faults == (old @faults) + whole.faults + written.faults
  }

  // A label never changes its meaning.
  claim every key, file in old @labels { @labels.get(key) == file }

  if @labels.has(abnf.key(label)) { fail Refusal.repeated_label }

  file = @standards.size + 1
  outline = outline_of(file_name, text, @next_place)
  found = contents.of(outline.blocks, file)
  if found.definitions.is_empty() { fail Refusal.no_rules }

  @labels[abnf.key(label)] = file
  @definitions.append(found.definitions)
  @faults.append(outline.faults + found.faults)
  at = @next_place
  @next_place += text.size + 1
  @standards.push(Document {
    file_name,
    text,
    at,
    has_sections: outline.has_sections,
    headings: outline.headings,
  })
}

pub data UnknownLabel {}

pub fn Library.set_base(edit self, label: Str) {
  claim fails == not @labels.has(label.lower_ascii())
  claim if succeeds { @base == @labels.get(label.lower_ascii()) }

  file = @labels.get(abnf.key(label)) else fail UnknownLabel {}
  @base = file
}
