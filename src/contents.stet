// Gathers the rules and the examples from all of a file's blocks.
import ./abnf { Definition }
import ./examples { Example }
import ./faults { Fault, FileId, Note, Span, draft_file }
import ./markdown { Block }

pub data Contents {
  definitions: List<Definition> = [],
  examples: List<Example> = [],
  // What couldn't be read.
  faults: List<Fault> = [],
}

pub spec fn has_all<T: Exact>(whole: [T], items: [T]) -> Bool {
  every item in items {
    any own in whole { identical(own, item) }
  }
}

fn shows_markdown(block: Block) -> Bool {
  block.info.text.lower_ascii().words().first() is some("markdown" | "md")
}

// Whether each line of the block that looks like a fence of rules or examples has a fault.
spec fn reports_inner_fences(found: [Fault], block: Block) -> Bool {
  every line in block.lines {
    if markdown.fence_info(line) is some(info) and markdown.needs_checking(info) {
      faults.has_fault_at(found, info.at)
    }
  }
}

// Two rows of tildes in diagrams make a block too, and nobody can tell that from one that's meant.
fn inner_fence_faults(block: Block) -> List<Fault> {
  claim reports_inner_fences(result, block)

  block.lines
    .filter_map(line => markdown.fence_info(line))
    .filter(info => markdown.needs_checking(info))
    .map(info => Fault {
      at: info.at,
      message: "this block isn't checked: it's inside another block",
      notes: [Note { text: "the outer block opens", at: block.info.at }],
    })
}

// A standard's examples are ignored, but a fence that's only nearly an example's may hold rules.
fn hiding_faults(block: Block) -> List<Fault> {
  fault = examples.header_fault(block.info) else return []
  if block.info.text.lower_ascii().contains("abnf") { [fault] } else { inner_fence_faults(block) }
}

fn Contents.add(edit self, block: Block, file: FileId) {
  claim has_all(@definitions, old @definitions) and has_all(@examples, old @examples)
  claim has_all(@faults, old @faults)
  claim if abnf.are_in(old @definitions, file) { abnf.are_in(@definitions, file) }
  claim if markdown.is_example(block.info) {
    found = examples.read(block)
    file != draft_file or (has_all(@examples, found.examples) and has_all(@faults, found.faults))
  } else if block.info.text.lower_ascii().contains("abnf") {
    found = abnf.read(block.lines, file)
    faults.has_fault_at(@faults, block.info.at)
      or (has_all(@definitions, found.definitions) and has_all(@faults, found.faults))
  }

  claim markdown.needs_checking(block.info)
    or shows_markdown(block)
    or reports_inner_fences(@faults, block)

  info = block.info.text.lower_ascii()
  if markdown.is_example(block.info) and file != draft_file {
    @faults.append(hiding_faults(block))
  } else if markdown.is_example(block.info) {
    found = examples.read(block)
    @examples.append(found.examples)
    @faults.append(found.faults)
  } else if info.words().first() == "abnf" {
    found = abnf.read(block.lines, file)
    @definitions.append(found.definitions)
    @faults.append(found.faults)
  } else if info.contains("abnf") {
    @faults.push(Fault {
      at: block.info.at,
      message: "this block isn't checked: a block of rules begins with the word `abnf`",
    })
  } else if not shows_markdown(block) {
    @faults.append(inner_fence_faults(block))
  }
}

pub fn of(blocks: [Block], file: FileId = draft_file) -> Contents {
  // No block is passed over if its fence looks like an example's, or has "abnf" anywhere in it.
  // Either the fence is a fault, or all that's read from the block is kept. Only a standard's
  // examples aren't read.
  claim every block in blocks {
    if markdown.is_example(block.info) {
      found = examples.read(block)
      file != draft_file
        or (has_all(result.examples, found.examples) and has_all(result.faults, found.faults))
    } else if block.info.text.lower_ascii().contains("abnf") {
      found = abnf.read(block.lines, file)
      faults.has_fault_at(result.faults, block.info.at)
        or (has_all(result.definitions, found.definitions) and has_all(result.faults, found.faults))
    }
  }

  // Nor is such a fence passed over inside an ignored block, unless that's marked as Markdown.
  claim every block in blocks {
    markdown.needs_checking(block.info)
      or shows_markdown(block)
      or reports_inner_fences(result.faults, block)
  }

  claim abnf.are_in(result.definitions, file)

  var contents = Contents {}
  for block in blocks { contents.add(block, file) }
  contents
}
