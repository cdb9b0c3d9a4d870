# Notes

## Open questions about the spec
- **Should a fence inside an example, a comment or an element be a fault too?** It isn't, since it
  may be meant. So a second slip can get around rule 7. If an invalid example or a `markdown` block
  lacks its closing fence, a later stray row closes it, over any blocks between. And a stray row
  before a listing makes its text Markdown, so that a `<!--` or a `<pre>` in it counts.
- **Should an element that opens inside another be a fault?** It isn't, as in `<pre>`. So an
  `<artwork>` that's left open, or whose `/>` is on a later line, runs on to the next `</artwork>`,
  and hides any examples between them.
- **Is `WSP =/ ...` an addition to a core rule if the draft also has `WSP = ...`?** It's taken as one
  to the draft's own rule, so at the top of a draft it makes `WSP` the start.

## Rules that must always hold
1. An example is accepted if any reading of the grammar matches all of it, and only then. The order
   of the alternatives makes no difference.
2. No grammar hangs the checker, even a left-recursive one.
3. A rejected example is marked at the exact farthest character that any reading reached, with all
   that the grammar expected there.
4. Every undefined name, unreachable rule and rule that can never finish is reported, and no sound
   rule is blamed.
5. A draft never passes because something in it went unchecked. A rule or an example that can't be
   read is a fault, and so is an example whose verdict depends on a missing rule.
6. Each fault is shown with the section and the line that it's really in.
7. A stray row of tildes or backticks never lets a draft pass with a fenced block of rules or
   examples unchecked.
8. Moving an addition to a core rule to the top of a draft that has rules of its own never changes
   where messages start.

## Other rules
- A character is a Unicode code point, and not a byte. A grammar that spells out UTF-8 byte by byte
  needs its examples written with `\xHH` escapes.
- A reading counts toward an example's mark even if it's inside a rule that can never finish.
- A section is named by the nearest heading above, as it's written. Columns count code points from 1.
- A heading begins with `#`, or is the one line above a row of `=` or `-`. One in a list or a quote
  only counts if its line begins with `#`. As in Markdown, an underlined `2. Dates` is a list.
- Front matter has no headings. It opens with `---` on the first line, with no blank line next, and
  has to close before the first fence.
- Lines end with LF or CR LF. A CR inside a line is a fault, so an example writes one as `\r`.
- A fence that says what it holds counts at any indentation, and in lists and quotes. Nothing else
  counts in indented code. A block is ignored unless its fence looks like one of rules or examples.
- A tag ends at its first `>` that isn't in a quoted value, and its name may be in either case. So
  `abnf` after that `>`, or in a `<figure>` tag before it, isn't a fault.
- Lists, quotes and indented code begin and end as in CommonMark, and a block loses just their margin.
  But any list marker may interrupt a paragraph, a blank line doesn't end an empty item, and a tab
  that's only partly margin is kept.
- A block or a comment is a fault if it isn't closed inside its list, quote or indented code. So is a
  block with an opening fence inside it, unless its own fence is longer or of the other kind.
- A heading inside a block doesn't count, even if that block may be two rows of a diagram.
- A fence whose first letters are `example`, or that has the word `valid` or `invalid` among any
  punctuation, has to be a well-formed example header. So `example-valid` is a fault.
- Any other fence with `abnf` in it is a fault, unless that's its whole first word. So `{.abnf}` and
  `abnf9110` are faults, and their rules aren't read.
- An example can only name a rule that the draft itself defines.
- A draft with no rules is a fault. One with no examples isn't. A draft has to be UTF-8.
- Each use of an undefined name is a fault. So is prose such as `<see RFC 3986>`, unless it's
  repeated 0 times.
- A rule may be restated with the same tokens, as in a collected grammar, and its faults are then
  shown just at the first. A different second definition is a fault, and examples are tried on both.
- `=/` may come before the `=` that it adds to, and may add to a core rule. A draft's own rule
  replaces the core rule of that name, without changing the other core rules.
- A rule is reachable if a reachable rule mentions it, even under a count of 0. An example of a rule
  doesn't make it reachable.
- A rule with a syntax error still defines its name, and the names in it count as mentioned. They
  aren't reported as undefined until the error is mended.
- Undefined names, prose and rules with syntax errors are taken to finish. An example that's
  rejected after any reading ran into one "can't be checked", which is a fault whatever its mark.
- Groups nested 1,000 deep are a syntax error, so that they can't overflow the stack.
