// Gathers the rules and the examples from all of a file's blocks.
import ./abnf { Definition }
import ./examples { Example }
import ./faults { Fault, FileId, Note, Span, draft_file }
import ./fences
import ./markdown { Block }

pub data Contents {
  definitions: List<Definition> = [],
  examples: List<Example> = [],
  // What couldn't be read.
  faults: List<Fault> = [],
}

pub spec fn has_all<T: Exact>(whole: [T], items: [T]) -> Bool {
  every item in items {
    any own in whole { identical(own, item) }
  }
}

// The claims go by a fence's words, and not by its kind, so that they check `fences.kind_of` too.
spec fn is_example(info: Span) -> Bool { fences.has_example_mark(info.text.lower_ascii()) }

spec fn mentions_abnf(info: Span) -> Bool { info.text.lower_ascii().contains("abnf") }

spec fn needs_checking(info: Span) -> Bool { is_example(info) or mentions_abnf(info) }

spec fn shows_markdown(block: Block) -> Bool {
  block.info.text.lower_ascii().words().first() is some("markdown" | "md")
}

// Whether each line of the block that looks like a fence of rules or examples has a fault.
spec fn reports_inner_fences(found: [Fault], block: Block) -> Bool {
  every line in block.lines {
    if fences.info_in(line) is some(info) and needs_checking(info) {
      faults.has_fault_at(found, info.at)
    }
  }
}

// Two rows of tildes in diagrams make a block too, and nobody can tell that from one that's meant.
fn inner_fence_faults(block: Block) -> List<Fault> {
  claim reports_inner_fences(result, block)

  block.lines
    .filter_map(line => fences.info_in(line))
    .filter(info => fences.kind_of(info).needs_checking)
    .map(info => Fault {
      at: info.at,
      message: "this block isn't checked: it's inside another block",
      notes: [Note { text: "the outer block opens", at: block.info.at }],
    })
}

fn Contents.add(edit self, block: Block, file: FileId) {
  claim has_all(@definitions, old @definitions) and has_all(@examples, old @examples)
  claim has_all(@faults, old @faults)
  claim if abnf.are_in(old @definitions, file) { abnf.are_in(@definitions, file) }
  claim if is_example(block.info) {
    found = examples.read(block)
    file != draft_file or (has_all(@examples, found.examples) and has_all(@faults, found.faults))
  } else if mentions_abnf(block.info) {
    found = abnf.read(block.lines, file)
    faults.has_fault_at(@faults, block.info.at)
      or (has_all(@definitions, found.definitions) and has_all(@faults, found.faults))
  }

  claim needs_checking(block.info) or shows_markdown(block) or reports_inner_fences(@faults, block)

  match fences.kind_of(block.info) {
    :rules => {
      found = abnf.read(block.lines, file)
      @definitions.append(found.definitions)
      @faults.append(found.faults)
    }
    :nearly_rules => @faults.push(Fault {
      at: block.info.at,
      message: "this block isn't checked: a block of rules begins with the word `abnf`",
    })
    :example | :example_or_rules if file == draft_file => {
      found = examples.read(block)
      @examples.append(found.examples)
      @faults.append(found.faults)
    }

    // A standard's examples are ignored, but one whose header is malformed may be rules, or hide
    // some.
    :example_or_rules => if examples.header_fault(block.info) is some(fault) { @faults.push(fault) }
    :example => if examples.header_fault(block.info) is not none {
      @faults.append(inner_fence_faults(block))
    }

    :markdown => {}
    :other => @faults.append(inner_fence_faults(block))
  }
}

pub fn of(blocks: [Block], file: FileId = draft_file) -> Contents {
  // No block is passed over if its fence looks like an example's, or has "abnf" anywhere in it.
  // Either the fence is a fault, or all that's read from the block is kept. Only a standard's
  // examples aren't read.
  claim every block in blocks {
    if is_example(block.info) {
      found = examples.read(block)
      file != draft_file
        or (has_all(result.examples, found.examples) and has_all(result.faults, found.faults))
    } else if mentions_abnf(block.info) {
      found = abnf.read(block.lines, file)
      faults.has_fault_at(result.faults, block.info.at)
        or (has_all(result.definitions, found.definitions) and has_all(result.faults, found.faults))
    }
  }

  // Nor is such a fence passed over inside an ignored block, unless that's marked as Markdown.
  claim every block in blocks {
    needs_checking(block.info)
      or shows_markdown(block)
      or reports_inner_fences(result.faults, block)
  }

  claim abnf.are_in(result.definitions, file)

  var contents = Contents {}
  for block in blocks { contents.add(block, file) }
  contents
}
