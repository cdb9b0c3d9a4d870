// What comes between the elements of a list such as `1#x` (RFC 9110, section 5.6.1.1).
import ./abnf { Expr }
import ./faults { FileId, Span }
import ./grammar { CharSet, RuleId }
import ./meaning
import ./rulebook { Rulebook }

pub const blanks_name = "OWS"

// Returns the rule that this file's lists have around their commas, in place of spaces and tabs.
pub fn blanks_rule(book: Rulebook, file: FileId) -> RuleId? { book.find(file, blanks_name) }

// Returns `OWS "," OWS`, as if each were written at `at`.
pub fn separator(book: Rulebook, file: FileId, at: Int) -> Expr {
  claim result == meaning.list_separator(book, file, at)

  name = Span { text: blanks_name, at }
  blanks: Expr = if blanks_rule(book, file) is none {
    :repeat(:chars([CharSet.either(Int(' '), Int('\t'))], name), 0, none)
  } else {
    :name(name)
  }

  comma: Expr = :chars([CharSet.range(Int(','), Int(','))], Span { text: `","`, at })
  :sequence([blanks, comma, blanks])
}
