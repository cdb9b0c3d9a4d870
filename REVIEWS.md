# Reviews

## 2027-01-08, at bc77184

I tried the edges of lists and counts, `OWS` that's defined, cited, added to, recursive or endless,
damaged and linked standards, pipes, text that resembles fences and headings, and large examples.

I found no bug in `#` lists. On 3,000 random grammars with 20 examples each, verdicts matched a
separate model, and verdicts and marks matched the written-out forms. None of 20,000 damaged drafts
caused a crash. The six bugs below don't need a list.

### Bugs, worst first

**1. A draft passes on half of a standard's rule.** The second line of s.abnf has lost its
indentation:

```text
line = "id="
DIGIT CRLF
```

Check this draft with `--with S=s.abnf`:

````markdown
```abnf
a = <line, see [S]>
```

```example valid
id=
```

```example invalid +crlf
id=1
```
````

- Right: a fault at line 2 of s.abnf, and exit 1. That line has no `=` and is no other rule. By
  rules 5 and 10 of NOTES.md, a draft doesn't pass while a rule that it needs is unread or faulty.
- Got: `1 rule, 2 examples: no faults`, and exit 0, also if the standard is Markdown. With the line
  indented, both examples are faults. With `1DIGIT CRLF`, or in the draft itself, the line is one.

**2. One stray row in an indented block lets a faulty draft pass.** The example's five lines are
indented by four spaces:

````markdown
```abnf
a = "x"
```

    ~~~example valid +each-line
    x
    ~~~
    y
    ~~~
````

- Right: exit 1. By rule 7, a stray row never lets a draft pass with a block unchecked. Without the
  middle row, `y` is a fault.
- Got: `1 rule, 1 example: no faults`, and exit 0. In an indented `abnf` block, a stray row hides
  `a =/ nope` in the same way. Without the indentation, that's "this block has no closing fence".

**3. A maximum on a repetition turns a moment into a minute and a half.** The valid example is `%E3`
2,600 times over (7,800 characters), and the rules are:

```text
target = 1*8000(VCHAR / pct)
pct = "%" 2HEXDIG
```

- Right: "no faults" within seconds. It takes 0.01 s with `1*`, and 2 s with the same limit written
  out as 8,000 rules (`u = VCHAR / pct`, `r1 = u`, `r2 = r1 u` ..., `target = r1 / r2 / ...`).
  README.md only warns of a large count on a grammar that's slow already.
- Got: the right answer after 91 s, with 620 MB. Half the text takes 10 s.

**4. An unused rule of a standard fails a sound draft.** The draft has `a = <token, see [S]>` and
the valid example `x`, and s.abnf is:

```text
token = 1*ALPHA
alpha_num = ALPHA / DIGIT
```

- Right: no faults, as when the second rule is named `letter_num`. Nothing leads to it, and README.md
  says that such rules are ignored, "syntax errors and all".
- Got: exit 1, with that rule's syntax error. The example "can't be checked", since "a reading needs
  a working rule for alpha". Naming the unused rule `token_list` also fails the draft.

**5. A diagram in indented code fails a sound draft.** Put this after any sound rules:

```markdown
The parts:

    GET /index.html
    ~~~ ~~~~~~~~~~~

More.
```

- Right: no faults, as with an unbroken row. Markdown has no fence here, and NOTES.md says that in
  indented code only "a fence that says what it holds" counts.
- Got: "this block has no closing fence", and exit 1. The row `~~~~^~~` does the same.

**6. A fault is put in a section that doesn't exist.** Put this between `# One` and a wrong example:

```markdown
[URI]: https://example.org/
---
```

- Right: `section "One"`, by rule 6. In Markdown, that's a link's definition and a horizontal rule.
- Got: `section "[URI]: https://example.org/"`. The line is right. A `---` straight after a table or
  `</figure>` likewise gives `section "| 1 | 2 |"` or `section "</figure>"`. NOTES.md's wording for
  a heading allows this, but its rule 6 doesn't.

### Gaps for the owner to decide

README.md or NOTES.md gives most of these, and they may be meant. I saw each one.

A faulty rule or example passes unread, with exit 0, if it's:

- Between a `<!--` or `<pre>` that was left open and a later, whole one. That takes just one slip.
- Between an open `<artwork>` and one that's indented as code, or between an unclosed invalid example
  and a later stray row.
- In `<pre><code class="language-abnf">`, a `<sourcecode>` with `type="abnf"` on its second line,
  `<figure><name>G</name><sourcecode type="abnf">`, or a bare fence with `{: .language-abnf}` after it.
- In an `<artwork type="abnf">` between two `<div>` diagrams that each have a row of tildes.
- In a fence that opens on a definition list's line, as in `:   ~~~ example valid`, or that's
  indented with no-break spaces.
- One of two examples in a row whose backtick fences also put the rule's name in backticks.

A verdict or a place may surprise an editor:

- An extending draft's `OWS = *SP` doesn't reach its base's lists, so a valid example with a tab in
  one of those passes. This is the first open question in NOTES.md.
- `1#["a"]` accepts `,a,`, as its written-out form does, though RFC 9110 forbids a sender to write
  empty elements.
- `%x80-FF`, which is HTTP's `obs-text`, accepts `é` but not `€`, since characters aren't bytes.
- An underlined `2. Dates` isn't a heading, so its faults are shown in the section before it.

And one is slow: with `v = 1*VCHAR`, whose text can hold commas, a list of 1,000 four-letter elements
takes 12 s as `1#v`. As `1#1000v`, I stopped it after 100 s.

## 2027-01-08, at 2923124

I looked where the review above didn't: options and file names, escapes and numbers, Unicode blanks,
indented XML, front matter, what one slip does to the rest of a report, and the memory that the
grammars of mail and HTTP take. I also put one stray row at a random line of 40,000 faulty drafts.
All that passed had the row inside the faulty block, as in bug 2.

I compared 20,000 random nests of lists, quotes and fences with rustdoc's CommonMark reader. The
checker refused 843, and the few of those that I read did leave a block open. In the rest, it found
each example with the same text. Sections differed only as NOTES.md says, for a `#` in a list.

### Bugs, worst first

**1. An element that's indented inside `<figure>` isn't seen, so faulty rules pass.** Put this after
any sound rules. Its tags are indented by four spaces, and a tab does the same:

```markdown
<figure>
    <sourcecode type="abnf">
b = nope
    </sourcecode>
</figure>
```

- Right: "this element isn't checked", and exit 1, as with two spaces. README.md's exception is for
  an element that's indented as code, and NOTES.md says that code begins as in CommonMark. There,
  a line straight after `<figure>` isn't code.
- Got: `1 rule, 0 examples: no faults`, and exit 0. With `<artwork>` indented in the same way, a line
  `# ls` in the diagram puts later faults in `section "ls"`, against rule 6. A row `~~~~~~` in it
  fails a sound draft, with "this block has no closing fence".

**2. One stray row lets a faulty draft pass, if a diagram comes later.** Unlike the earlier bug 2,
this has nothing indented:

````markdown
~~~abnf
a = "x"
~~~

~~~example valid +each-line
x
~~~
y
~~~

<artwork>
client
~~~~~~
server
</artwork>
````

- Right: exit 1, by rule 7. Without the row between `x` and `y`, `y` is a fault, and without the
  diagram, the unclosed block is. README.md says that it takes two slips, but the diagram is none.
- Got: `1 rule, 1 example: no faults`, and exit 0. A stray row in an `abnf` block hides `a =/ nope`
  in the same way. In place of the diagram, a `<pre>` with such a row will do, and so will a sound
  block whose fence opens on a list item's line.

**3. A line that lost its indentation gets a sound rule and a right example blamed.** The valid
example is `y`, and the rules are:

```text
a = b
/ c
b = "x"
c = "y"
```

- Right: the syntax error at `/`, with no fault for `c`. By rule 4 no sound rule is blamed, and
  NOTES.md says that the names in a rule with a syntax error count as mentioned. The example at most
  "can't be checked". That's the report if the line is indented and has another slip, as in `/ c /`.
- Got: the syntax error, and also "`c` can't be reached from `a`" and "this example is marked valid,
  but `a` rejects it". A rule that's named `3gpp-id` likewise gets the rules that it uses blamed. The
  exit code is right.

### Gaps for the owner to decide

I saw each one. A faulty rule or example passes unread, with exit 0, if it's:

- On the opening fence's own line, as in `~~~abnf b = nope`. In a standard, an `=/` there is lost.
- After an invalid example that lacks its closing `~~~`, in backticks, and before an `<artwork>` with
  a row of tildes. That's one slip, where README.md speaks of two.
- Between a `<!--` that was left open and an arrow in an indented diagram, as in `client --> server`.
- Between an end tag with a blank in it and a later plain one. XML allows `</artwork >`, and some
  formatters break `</pre>` over two lines. With no later tag, `</artwork >` fails a sound draft.
- In an element that follows `<artset>`, a comment or `</artwork>` on the same line.

A verdict or a place may surprise an editor:

- `WSP =/ %x0B` doesn't reach `LWSP`, nor does `DIGIT =/` reach `HEXDIG`, though RFC 5234 defines them
  by those names. So an example that's wrongly marked invalid passes. NOTES.md only says this of a
  core rule that's replaced.
- A standard's addition to a needed rule is silently lost if it's taken for part of an unused rule
  above it. That happens if it's indented further, and has `=/` on its second line or `/=` by mistake.
- A standard can't have `Vary = #token` and also its written-out form in a collected grammar, as
  RFC 9110 does. A draft that cites that rule fails, with "defined again, differently".
- A standard can't extend another, so an extension of an extension fails with "added to with =/, but
  never defined".
- A `# comment` in front matter becomes a section if that's TOML between `%%%` rows, or YAML with a
  blank line after its `---`. If YAML holds a fence, its last line does, as in `section "author: me"`.

And memory can be quadratic, which README.md only says of time. With RFC 9110's own `field-value`, a
valid example of 8,000 letters takes 10 s and 2.8 GB. One of 16,000 takes 40 s and 10.7 GB.

```text
field-value   = *field-content
field-content = field-vchar [ 1*( SP / HTAB / field-vchar ) field-vchar ]
field-vchar   = VCHAR / obs-text
obs-text      = %x80-FF
```
