# Reviews

## 2027-01-08, at bc77184

I tried the edges of lists and counts, `OWS` that's defined, cited, added to, recursive or endless,
damaged and linked standards, pipes, text that resembles fences and headings, and large examples.

I found no bug in `#` lists. On 3,000 random grammars with 20 examples each, verdicts matched a
separate model, and verdicts and marks matched the written-out forms. None of 20,000 damaged drafts
caused a crash. The six bugs below don't need a list.

### Bugs, worst first

**1. A draft passes on half of a standard's rule.** The second line of s.abnf has lost its
indentation:

```text
line = "id="
DIGIT CRLF
```

Check this draft with `--with S=s.abnf`:

````markdown
```abnf
a = <line, see [S]>
```

```example valid
id=
```

```example invalid +crlf
id=1
```
````

- Right: a fault at line 2 of s.abnf, and exit 1. That line has no `=` and is no other rule. By
  rules 5 and 10 of NOTES.md, a draft doesn't pass while a rule that it needs is unread or faulty.
- Got: `1 rule, 2 examples: no faults`, and exit 0, also if the standard is Markdown. With the line
  indented, both examples are faults. With `1DIGIT CRLF`, or in the draft itself, the line is one.

**2. One stray row in an indented block lets a faulty draft pass.** The example's five lines are
indented by four spaces:

````markdown
```abnf
a = "x"
```

    ~~~example valid +each-line
    x
    ~~~
    y
    ~~~
````

- Right: exit 1. By rule 7, a stray row never lets a draft pass with a block unchecked. Without the
  middle row, `y` is a fault.
- Got: `1 rule, 1 example: no faults`, and exit 0. In an indented `abnf` block, a stray row hides
  `a =/ nope` in the same way. Without the indentation, that's "this block has no closing fence".

**3. A maximum on a repetition turns a moment into a minute and a half.** The valid example is `%E3`
2,600 times over (7,800 characters), and the rules are:

```text
target = 1*8000(VCHAR / pct)
pct = "%" 2HEXDIG
```

- Right: "no faults" within seconds. It takes 0.01 s with `1*`, and 2 s with the same limit written
  out as 8,000 rules (`u = VCHAR / pct`, `r1 = u`, `r2 = r1 u` ..., `target = r1 / r2 / ...`).
  README.md only warns of a large count on a grammar that's slow already.
- Got: the right answer after 91 s, with 620 MB. Half the text takes 10 s.

**4. An unused rule of a standard fails a sound draft.** The draft has `a = <token, see [S]>` and
the valid example `x`, and s.abnf is:

```text
token = 1*ALPHA
alpha_num = ALPHA / DIGIT
```

- Right: no faults, as when the second rule is named `letter_num`. Nothing leads to it, and README.md
  says that such rules are ignored, "syntax errors and all".
- Got: exit 1, with that rule's syntax error. The example "can't be checked", since "a reading needs
  a working rule for alpha". Naming the unused rule `token_list` also fails the draft.

**5. A diagram in indented code fails a sound draft.** Put this after any sound rules:

```markdown
The parts:

    GET /index.html
    ~~~ ~~~~~~~~~~~

More.
```

- Right: no faults, as with an unbroken row. Markdown has no fence here, and NOTES.md says that in
  indented code only "a fence that says what it holds" counts.
- Got: "this block has no closing fence", and exit 1. The row `~~~~^~~` does the same.

**6. A fault is put in a section that doesn't exist.** Put this between `# One` and a wrong example:

```markdown
[URI]: https://example.org/
---
```

- Right: `section "One"`, by rule 6. In Markdown, that's a link's definition and a horizontal rule.
- Got: `section "[URI]: https://example.org/"`. The line is right. A `---` straight after a table or
  `</figure>` likewise gives `section "| 1 | 2 |"` or `section "</figure>"`. NOTES.md's wording for
  a heading allows this, but its rule 6 doesn't.

### Gaps for the owner to decide

README.md or NOTES.md gives most of these, and they may be meant. I saw each one.

A faulty rule or example passes unread, with exit 0, if it's:

- Between a `<!--` or `<pre>` that was left open and a later, whole one. That takes just one slip.
- Between an open `<artwork>` and one that's indented as code, or between an unclosed invalid example
  and a later stray row.
- In `<pre><code class="language-abnf">`, a `<sourcecode>` with `type="abnf"` on its second line,
  `<figure><name>G</name><sourcecode type="abnf">`, or a bare fence with `{: .language-abnf}` after it.
- In an `<artwork type="abnf">` between two `<div>` diagrams that each have a row of tildes.
- In a fence that opens on a definition list's line, as in `:   ~~~ example valid`, or that's
  indented with no-break spaces.
- One of two examples in a row whose backtick fences also put the rule's name in backticks.

A verdict or a place may surprise an editor:

- An extending draft's `OWS = *SP` doesn't reach its base's lists, so a valid example with a tab in
  one of those passes. This is the first open question in NOTES.md.
- `1#["a"]` accepts `,a,`, as its written-out form does, though RFC 9110 forbids a sender to write
  empty elements.
- `%x80-FF`, which is HTTP's `obs-text`, accepts `é` but not `€`, since characters aren't bytes.
- An underlined `2. Dates` isn't a heading, so its faults are shown in the section before it.

And one is slow: with `v = 1*VCHAR`, whose text can hold commas, a list of 1,000 four-letter elements
takes 12 s as `1#v`. As `1#1000v`, I stopped it after 100 s.
