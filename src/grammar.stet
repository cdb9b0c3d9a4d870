// A plain context-free grammar. The ABNF is translated into this before it's checked.

// A rule's position in `Grammar.rules`.
pub type RuleId = Int

// Characters are Unicode code points.
pub type CharSet = range(low: Int, high: Int) | either(Int, Int)

pub fn CharSet.has(self, char: Int) -> Bool {
  match self {
    :range(low, high) => low <= char <= high
    :either(first, second) => char == first or char == second
  }
}

// A label is a number by which the grammar's maker can tell where a symbol came from.
pub type Symbol =
  | char(CharSet, label: Int)
  | rule(RuleId)
  | gap(label: Int)  // Something that's left undefined. No text is known to match it.

pub type Alternative = List<Symbol>

pub data Grammar { rules: List<List<Alternative>> = [] }

// How far a reading has got in one rule. It began the alternative at the character `origin`, and
// has matched `dot` of its symbols.
pub data Item { rule: RuleId, alternative: Int, dot: Int, origin: Int }

pub fn Item.advanced(self) -> Item { Item { ..self, dot: @dot + 1 } }

// Returns none if the item has matched all of its alternative.
pub fn Grammar.next_symbol(self, item: Item) -> Symbol? {
  symbols = @rules[item.rule][item.alternative]
  if item.dot == symbols.size { none } else { symbols[item.dot] }
}
