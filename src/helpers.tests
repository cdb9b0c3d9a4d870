import ./abnf
import ./markdown
import ./rulebook { Rulebook }

pub fn book_of(rules: Str) -> Rulebook {
  rulebook.gather(abnf.read(markdown.split_lines(rules)).definitions)
}

pub fn all_needed(book: Rulebook) -> List<Bool> { List.filled(book.rules.size, true) }

// A standard, as `--with` gives it.
pub data Given { label: Text = "S", file_name: Text = "s.abnf", text: Text }
