# Notes

## Open questions about the spec
- **What does a draft look like?** The spec names no format. The checker reads Markdown, with rules
  in ABNF (RFC 5234 and RFC 7405), and rules and examples in fenced blocks.
- **Unreachable from where?** From the draft's first rule, unless `--start` names others. An example
  of a rule doesn't make that rule reachable.
- **What is a character?** A Unicode code point, and not a byte. A grammar that spells out UTF-8
  byte by byte needs its examples written with `\xHH` escapes.
- **Does a reading count if it could never be finished?** Yes. The mark is at the farthest character
  that any reading reached, even one that's inside a rule that can never finish.

## Rules that must always hold
1. An example is accepted if any reading of the grammar matches all of it, and only then. The order
   of the alternatives makes no difference.
2. No grammar hangs the checker, even a left-recursive one.
3. A rejected example is marked at the exact farthest character that any reading reached, with all
   that the grammar expected there.
4. Every undefined name, unreachable rule and rule that can never finish is reported, and no sound
   rule is blamed.
5. A draft never passes because something in it went unchecked. A rule or an example that can't be
   read is a fault, and so is an example whose verdict depends on a missing rule.
6. Each fault is shown with the section and the line that it's really in.
