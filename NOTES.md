# Notes

## Rules that must always hold
These hold across files, for the draft and for the rules that it needs from any standard.

1. An example is accepted if any reading of the grammar matches all of it, and only then. The order
   of the alternatives makes no difference.
2. No grammar hangs the checker, even a left-recursive one.
3. A rejected example is marked at the exact farthest character that any reading reached, with all
   that the grammar expected there.
4. Every undefined name, unreachable rule and rule that can never finish is reported, and no sound
   rule is blamed.
5. A draft never passes because something went unchecked. The owner lets the exceptions under
   "Limits" in README.md stand. So it never passes:
   - with a rule or an example that can't be read, or an example whose verdict depends on a missing
     rule.
   - while a rule that it needs, in any file, is missing or faulty.
   - on part of a standard's rule, because one of its lines lost its indentation.
   - with a fenced block of rules or examples that a stray row of tildes or backticks hides.
   - with a comment or an element that's left open, and is closed by a later one of its kind that
     begins a line.
6. Each fault is shown with the file, the section and the line that it's really in.
7. Moving an addition to a core rule to the top of a draft that has rules of its own never changes
   where messages start.
8. A borrowed rule accepts just what it does in its own standard, whatever names other files use.
   Only an extending draft's `=/` can change that.
9. A `#` list accepts just what its written-out form does, and a rejected example is marked at the
   same character.

## Other rules

### Files and places
- A draft has to be UTF-8, and is read as Markdown even if its name ends with `.abnf`.
- A draft with no rules is a fault, even if it has a base, and then no rules or examples are
  checked. One with no examples isn't.
- Lines end with LF or CR LF. A CR inside a line is a fault, so an example writes one as `\r`.
- A character is a Unicode code point, and not a byte, and columns count them from 1. A grammar that
  spells out UTF-8 byte by byte needs its examples written with `\xHH` escapes.
- A section is named by the nearest heading above, as it's written.

### Rules and examples
- Each use of an undefined name is a fault of its own.
- A file may restate a rule with the same tokens, as in a collected grammar, and its faults are then
  shown just at the first. If a second definition differs, examples are tried on both.
- `=/` may come before the `=` that it adds to. A draft's own rule replaces the core rule of that
  name. If a draft has `WSP = ...`, then `WSP =/ ...` adds to its own rule, so at the top it makes
  `WSP` the start.
- A rule is reachable if a reachable rule mentions it, even under a count of 0. An example of a rule
  doesn't make it reachable.
- A rule with a syntax error still defines its name, and the names and citations in it count as
  mentioned.
- Groups nested 1,000 deep are a syntax error, so that they can't overflow the stack.
- Undefined names, prose and rules with syntax errors are taken to finish.
- A reading counts toward an example's mark even if it's inside a rule that can never finish.

### Lists
- A list uses the rule that the name `OWS` would mean where the list is written, so a draft's
  `OWS = ...` doesn't reach its base's lists. Changes to `SP`, `HTAB` or `WSP` don't reach a list
  that has no such rule.
- Each `#` count mentions that rule, in either case, if there is one. That holds even for `#1x`, and
  in a rule with a syntax error.
- Any `#` outside a string, prose or a comment is a count. So a stray one, as in `a = b # note`, gets
  the syntax error that a `*` would.

### Standards
- `--extends` can only be given once, and a standard can't be read from standard input.
- A citation has no blanks around its name or inside its brackets. Only the ASCII letters of a label
  match in either case. A fault gives the label and the name as the citation spells them.
- A standard has a rule if it defines or adds to it. So `<DIGIT, see [URI]>` is a fault unless that
  standard changes `DIGIT`, and a draft's `DIGIT =/ ...` only reaches a base that does.
- A standard's rule is needed if a needed rule mentions or cites it, even under a count of 0. All of
  the draft's rules are needed, even unreachable ones.
- A standard's faults of reading count even if nothing cites it. So does a syntax error that's in no
  named rule, or in one with no `=`, which still defines its name.
- A later rule's `=` isn't a lost line's own. In a standard whose rules are indented, a line that has
  lost its indentation takes in a following rule that doesn't begin with `name =` on one line, and
  still gets its syntax error.
- Bad options, escapes and headers in a standard's examples are ignored. But a fence such as
  `abnf invalid` counts, and so does an example's fence that's unclosed or inside an ignored block.
- A file that's given under two labels is two standards. So its faults may be shown twice, and an
  addition to the base doesn't reach a rule that's cited by the other label.
- A rule of the base that the draft adds to is shown, and spelled, as in the base.

### Headings and margins
- A heading begins with `#`, or is the one line above a row of `=` or `-`. One in a list or a quote
  only counts if its line begins with `#`. As in Markdown, an underlined `2. Dates` is a list. A
  heading inside a block doesn't count, even if that block may be two rows of a diagram.
- Front matter has no headings. It opens with `---` on the first line, with no blank line next, and
  has to close before the first fence.
- Lists, quotes and indented code begin and end as in CommonMark, and a block loses just their margin.
  But any list marker may interrupt a paragraph, a blank line doesn't end an empty item, and a tab
  that's only partly margin is kept.

### Fences
- A fence whose first letters are `example`, or that has the word `valid` or `invalid` among any
  punctuation, has to be a well-formed example header. So `example-valid` is a fault.
- Any other fence with `abnf` in it is a fault, unless that's its whole first word. So `{.abnf}` and
  `abnf9110` are faults, and their rules aren't read.
- A fence that says what it holds counts at any indentation, and in lists and quotes.
- Even a malformed fence of rules or examples makes the later rows of its indented code count as
  fences. That lasts over blank lines and at any depth, until a line isn't indented as code. Nothing
  else counts in indented code, but for a comment or an element that holds the closing row of a block
  with no words.
- A block or a comment is a fault if it isn't closed inside its list, quote or indented code. So is a
  block with an opening fence inside it, unless its own fence is longer or of the other kind.

### HTML
- An indented comment or element is code after a heading, a horizontal rule or a fence, and on the
  first line of a list item or a quote. As in CommonMark, other indented text is code straight after
  a comment, `<pre>`, `<script>`, `<style>` or `<textarea>` that's neither indented nor in other HTML.
- A tag ends at its first `>` that isn't in a quoted value, and its name may be in either case. So
  `abnf` after that `>`, or in a `<figure>` tag before it, isn't a fault.
- The later element that ends an unclosed one may be in a list or a quote, or may close itself. The
  line that ends an element or a comment in this way is then read as any other, so it's still code
  if it's indented after a blank line.
- A comment or an element opens in a block with no words wherever it would if the block's lines stood
  alone, but an inner fence doesn't hide it. If it holds the closing row, it's read as any other from
  there on, so it's a second fault if it's never closed or is marked `abnf`.
