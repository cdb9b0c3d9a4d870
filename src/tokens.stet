// Splits a line of ABNF into tokens. Any line can be split, and it's for the reader of the tokens
// to say what's wrong with one, such as a string that's never closed.
import ./faults { Span }

pub type Kind =
  | name
  | count        // Such as 1*3 or 1#3.
  | string       // Such as "a" or %s"a".
  | number       // Such as %x30-39.
  | prose        // Such as <a date>.
  | opening      // ( or [
  | punctuation  // Any other character, or =/

pub data Token { kind: Kind, span: Span }

const blanks = ascii_set(" \t")
const digits = ascii_set("0123456789")
const name_chars = ascii_set_where(c => c is 'a'..='z' | 'A'..='Z' | '0'..='9' | '-')
const number_chars = ascii_set_where(c => c is 'a'..='z' | 'A'..='Z' | '0'..='9' | '-' | '.')

// Returns the position after the next `closing`, or the end of the text if there's none.
fn end_after(text: Str, from: Int, closing: u8) -> Int {
  if text.bytes[from..].find(closing) is some(at) { from + at + 1 } else { text.size }
}

// Returns the kind and the size of the token that `text` begins with.
fn first_token(text: Str) -> (Kind, Int) {
  match text.bytes {
    ['a'..='z' | 'A'..='Z', ..] => (:name, text.skip(0, name_chars))
    ['0'..='9' | '*' | '#', ..] => {
      sign = text.skip(0, digits)
      (:count, if text.get(sign) is some('*' | '#') { text.skip(sign + 1, digits) } else { sign })
    }
    ['"', ..] => (:string, end_after(text, 1, '"'))
    ['%', 's' | 'S' | 'i' | 'I', '"', ..] => (:string, end_after(text, 3, '"'))
    ['%', ..] => (:number, text.skip(1, number_chars))
    ['<', ..] => (:prose, end_after(text, 1, '>'))
    ['(' | '[', ..] => (:opening, 1)
    ['=', '/', ..] => (:punctuation, 2)
    else => (:punctuation, (text.decode_char(0) else panic("a token isn't empty")).1)
  }
}

// Leaves out the blanks and any comment.
pub fn of_line(line: Span) -> List<Token> {
  var found = List<Token>(), at = line.text.skip(0, blanks)
  while at < line.text.size and line.text[at] != ';' {
    (kind, size) = first_token(line.text[at..])
    found.push(Token { kind, span: Span { text: line.text[at..at + size], at: line.at + at } })
    at = line.text.skip(at + size, blanks)
  }

  found
}

pub fn is_name(text: Str) -> Bool {
  not text.is_empty() and first_token(text) == (:name, text.size)
}
