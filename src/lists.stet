// What comes between the elements of a list such as `1#x` (RFC 9110, section 5.6.1.1).
import ./abnf { Expr }
import ./faults { FileId, Span }
import ./grammar { CharSet, RuleId }
import ./meaning { Point, Setting, Site, leads }
import ./rulebook { Rulebook }

pub const blanks_name = "OWS"

// Returns the rule that this file's lists have around their commas, in place of spaces and tabs.
pub fn blanks_rule(book: Rulebook, file: FileId) -> RuleId? { book.find(file, blanks_name) }

// Returns `OWS "," OWS`, as if each were written at `at`.
pub fn separator(book: Rulebook, file: FileId, at: Int) -> Expr {
  claim result == meaning.list_separator(book, file, at)

  name = Span { text: blanks_name, at }
  blanks: Expr = if blanks_rule(book, file) is none {
    :repeat(:chars([CharSet.either(Int(' '), Int('\t'))], name), 0, none)
  } else {
    :name(name)
  }

  comma: Expr = :chars([CharSet.range(Int(','), Int(','))], Span { text: `","`, at })
  :sequence([blanks, comma, blanks])
}

// A list allows no commas or blanks of its own before its first element or after its last.
pub proof fn has_elements_at_its_ends(
  setting: Setting,
  site: Site,
  element: Expr,
  list: Expr,
  from: Point,
  to: Point,
) {
  require list is :list(inside, _, _, _) and inside == element
  require leads(setting, site, list, from, to), to != from
  claim any middle: Point { leads(setting, site, element, from, middle) }
  claim any middle: Point { leads(setting, site, element, middle, to) }

  if list is :list(_, least, most, at) {
    turn: Expr = :sequence([meaning.list_separator(setting.book, site.file, at), element])
    turns: Expr =
      :repeat(turn, meaning.after_first(least), most.map(count => meaning.after_first(count)))
    prove leads(setting, site, :sequence([element, turns]), from, to)

    prove every middle: Point {
      if leads(setting, site, turns, middle, to) {
        middle == to or any last: Point { leads(setting, site, turn, last, to) }
      }
    }
  }
}
