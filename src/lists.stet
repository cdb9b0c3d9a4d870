// What comes between the elements of a list such as `1#x` (RFC 9110, section 5.6.1.1).
import ./abnf { Expr }
import ./faults { Span }
import ./grammar { CharSet }

pub const blanks_name = "OWS"

// Returns `OWS "," OWS`, as if each were written at `at`.
pub fn separator(at: Int) -> List<Expr> {
  name = Span { text: blanks_name, at }
  blanks: Expr = :repeat(:chars([CharSet.either(Int(' '), Int('\t'))], name), 0, none)
  comma: Expr = :chars([CharSet.range(Int(','), Int(','))], Span { text: `","`, at })
  [blanks, comma, blanks]
}
