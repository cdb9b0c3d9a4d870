# Notes

## Open questions about the spec
- **Does a standard's line that lost its indentation count if a later rule's `=` joins it?** In a
  standard whose rules are indented, a line at the left edge takes in a following rule that doesn't
  begin with `name =` on one line. That `=` isn't taken for its own, and it gets its syntax error,
  since rule 14 outranks ignoring the errors of unused rules that have an `=`.

## Rules that must always hold
These hold across files, for the draft and for the rules that it needs from any standard.

1. An example is accepted if any reading of the grammar matches all of it, and only then. The order
   of the alternatives makes no difference.
2. No grammar hangs the checker, even a left-recursive one.
3. A rejected example is marked at the exact farthest character that any reading reached, with all
   that the grammar expected there.
4. Every undefined name, unreachable rule and rule that can never finish is reported, and no sound
   rule is blamed.
5. A draft never passes because something in it went unchecked. A rule or an example that can't be
   read is a fault, and so is an example whose verdict depends on a missing rule.
6. Each fault is shown with the file, the section and the line that it's really in.
7. A stray row of tildes or backticks never lets a draft pass with a fenced block of rules or
   examples unchecked. The owner lets the exceptions under "Limits" in README.md stand.
8. Moving an addition to a core rule to the top of a draft that has rules of its own never changes
   where messages start.
9. A borrowed rule accepts just what it does in its own standard, whatever names other files use.
   Only an extending draft's `=/` can change that.
10. A draft never passes while a rule that it needs, in any file, is missing or faulty.
11. A `#` list accepts just what its written-out form does, and a rejected example is marked at the
    same character.
12. Where no rule has a `#` count, lists make no difference to the report, and `OWS` is a name like
    any other.
13. A comment or an element that's left open is never closed unnoticed by a later one of its kind
    that begins a line.
14. A draft never passes on part of a standard's rule because one of its lines lost its indentation.

## Other rules
- A character is a Unicode code point, and not a byte. A grammar that spells out UTF-8 byte by byte
  needs its examples written with `\xHH` escapes.
- A reading counts toward an example's mark even if it's inside a rule that can never finish.
- A section is named by the nearest heading above, as it's written. Columns count code points from 1.
- A heading begins with `#`, or is the one line above a row of `=` or `-`. One in a list or a quote
  only counts if its line begins with `#`. As in Markdown, an underlined `2. Dates` is a list.
- Front matter has no headings. It opens with `---` on the first line, with no blank line next, and
  has to close before the first fence.
- Lines end with LF or CR LF. A CR inside a line is a fault, so an example writes one as `\r`.
- A fence that says what it holds counts at any indentation, and in lists and quotes. A block is
  ignored unless its fence looks like one of rules or examples.
- After such a fence of rules or examples in indented code, even a malformed one, a row with no words
  is a fence too. That lasts over blank lines and at any depth, until a line isn't indented as code.
  Nothing else counts in indented code, but for a comment or an element that holds the closing row of
  a block with no words.
- An indented comment or element is code after a heading, a horizontal rule or a fence, and on the
  first line of a list item or a quote. As in CommonMark, other indented text is code straight after
  a comment, `<pre>`, `<script>`, `<style>` or `<textarea>` that's neither indented nor in other HTML.
- A tag ends at its first `>` that isn't in a quoted value, and its name may be in either case. So
  `abnf` after that `>`, or in a `<figure>` tag before it, isn't a fault.
- An element is unclosed, and ends, at a line that opens another of its name, even one that's in a
  list or a quote, or that closes itself. The line that ends an element or a comment in this way is
  then read as any other, so it's still code if it's indented after a blank line.
- Lists, quotes and indented code begin and end as in CommonMark, and a block loses just their margin.
  But any list marker may interrupt a paragraph, a blank line doesn't end an empty item, and a tab
  that's only partly margin is kept.
- A block or a comment is a fault if it isn't closed inside its list, quote or indented code. So is a
  block with an opening fence inside it, unless its own fence is longer or of the other kind.
- A comment or an element opens in a block with no words wherever it would if the block's lines stood
  alone, but an inner fence doesn't hide it. If it holds the closing row, it's read as any other from
  there on, so it's a second fault if it's never closed or is marked `abnf`.
- A heading inside a block doesn't count, even if that block may be two rows of a diagram.
- A fence whose first letters are `example`, or that has the word `valid` or `invalid` among any
  punctuation, has to be a well-formed example header. So `example-valid` is a fault.
- Any other fence with `abnf` in it is a fault, unless that's its whole first word. So `{.abnf}` and
  `abnf9110` are faults, and their rules aren't read.
- An example can only name a rule that the draft or its base defines.
- A draft with no rules is a fault, even if it has a base, and then no rules or examples are
  checked. One with no examples isn't. A draft has to be UTF-8.
- Each use of an undefined name is a fault. So is prose such as `<see RFC 3986>`, unless it cites a
  rule or is repeated 0 times.
- A file may restate a rule with the same tokens, as in a collected grammar, and its faults are then
  shown just at the first. A different second definition is a fault, and examples are tried on both.
- `=/` may come before the `=` that it adds to, and may add to a core rule. A draft's own rule
  replaces the core rule of that name, without changing the other core rules. If a draft has
  `WSP = ...`, then `WSP =/ ...` adds to its own rule, so at the top it makes `WSP` the start.
- A rule is reachable if a reachable rule mentions it, even under a count of 0. An example of a rule
  doesn't make it reachable.
- A rule with a syntax error still defines its name, and the names and citations in it count as
  mentioned. They aren't reported as undefined until the error is mended.
- A list uses the rule that the name `OWS` would mean where the list is written. So a standard's lists
  use its own, and a draft's use its base's unless it defines one with `=`.
- Each `#` count mentions that rule, in either case, if there is one. That holds even for `#1x`, and
  in a rule with a syntax error. Changes to `SP`, `HTAB` or `WSP` don't reach a list that has no such
  rule.
- Any `#` outside a string, prose or a comment is a count. So a stray one, as in `a = b # note`, gets
  the syntax error that a `*` would.
- A list's element may match the empty text, so `1#["a"]` accepts `,a,` as its written-out form does.
- Undefined names, prose and rules with syntax errors are taken to finish. An example that's
  rejected after any reading ran into one "can't be checked", which is a fault whatever its mark.
- Groups nested 1,000 deep are a syntax error, so that they can't overflow the stack.
- A citation has no blanks around its name or inside its brackets. Only the ASCII letters of a label
  match in either case. A fault gives the label and the name as the citation spells them.
- A standard has a rule if it defines or adds to it. So `<DIGIT, see [URI]>` is a fault unless that
  standard changes `DIGIT`, and a draft's `DIGIT =/ ...` only reaches a base that does.
- A standard's rule is needed if a needed rule mentions or cites it, even under a count of 0. All of
  the draft's rules are needed, even unreachable ones.
- A syntax error in a standard counts if it's in no named rule, or in one with no `=`, which still
  defines its name. That and its other faults of reading count even if nothing cites the standard.
- Bad options, escapes and headers in a standard's examples are ignored. But a fence such as
  `abnf invalid` counts, and so does an example's fence that's unclosed or inside an ignored block.
- A file that's given under two labels is two standards. So its faults may be shown twice, and an
  addition to the base doesn't reach a rule that's cited by the other label.
- A rule of the base that the draft adds to is shown, and spelled, as in the base.
- `--extends` can only be given once, and a standard can't be read from standard input. A draft is
  read as Markdown even if its name ends with `.abnf`.
