// Gathers the rules and the examples from all of a draft's blocks.
import ./abnf { Definition }
import ./examples { Example }
import ./faults { Fault }
import ./markdown { Block }

pub data Contents {
  definitions: List<Definition> = [],
  examples: List<Example> = [],
  // What couldn't be read.
  faults: List<Fault> = [],
}

pub spec fn has_all<T: Exact>(whole: [T], items: [T]) -> Bool {
  every item in items {
    any own in whole { identical(own, item) }
  }
}

fn Contents.add(edit self, block: Block) {
  claim has_all(@definitions, old @definitions) and has_all(@examples, old @examples)
  claim has_all(@faults, old @faults)
  claim if examples.is_example(block) {
    found = examples.read(block)
    has_all(@examples, found.examples) and has_all(@faults, found.faults)
  } else if block.info.text.lower_ascii().contains("abnf") {
    found = abnf.read(block.lines)
    faults.has_fault_at(@faults, block.info.at)
      or (has_all(@definitions, found.definitions) and has_all(@faults, found.faults))
  }

  info = block.info.text.lower_ascii()
  if examples.is_example(block) {
    found = examples.read(block)
    @examples.append(found.examples)
    @faults.append(found.faults)
  } else if info.words().first() == "abnf" {
    found = abnf.read(block.lines)
    @definitions.append(found.definitions)
    @faults.append(found.faults)
  } else if info.contains("abnf") {
    @faults.push(Fault {
      at: block.info.at,
      message: "this block isn't checked: a block of rules begins with the word `abnf`",
    })
  }
}

pub fn of(blocks: [Block]) -> Contents {
  // No block is passed over if its fence looks like an example's, or has "abnf" anywhere in it.
  // Either the fence is a fault, or all that's read from the block is kept.
  claim every block in blocks {
    if examples.is_example(block) {
      found = examples.read(block)
      has_all(result.examples, found.examples) and has_all(result.faults, found.faults)
    } else if block.info.text.lower_ascii().contains("abnf") {
      found = abnf.read(block.lines)
      faults.has_fault_at(result.faults, block.info.at)
        or (has_all(result.definitions, found.definitions) and has_all(result.faults, found.faults))
    }
  }

  var contents = Contents {}
  for block in blocks { contents.add(block) }
  contents
}
