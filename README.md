# draftcheck

draftcheck is a command for the editors of a draft standard. Such a draft, written in Markdown,
defines a message format by ABNF rules that are spread over many sections, and gives examples that
are marked valid or invalid. The checker gathers those rules, and reports undefined names,
unreachable rules and rules that can never finish. It then tries every example, and reports each one
that isn't as it's marked.

Its verdicts on the rules and examples that it has read are proved. Reading the files and writing
the report are only tested. [What's proved, and what's tested](#whats-proved-and-whats-tested) has
the details.

## Checking a draft

Build the command in this folder, and give it a draft. The sample has three faults.

```sh
stet build -o tmp/draftcheck
```

```console
$ tmp/draftcheck sample/draft.md
sample/draft.md:18:8: section "1. Reports": this example is marked valid, but `report` rejects it at character 41, ","
    heat=21,5
           ^
    expected CRLF in `report` (section "1. Reports", line 10)
    expected "+" or "-" in `sum` (section "2. Values", line 24)
    expected DIGIT or "." in `number` (section "2. Values", line 25)

sample/draft.md:26:1: section "2. Values": `list` can't be reached from `report`
    list   = number "," list
    ^

sample/draft.md:26:1: section "2. Values": `list` can never finish, whichever alternative is taken
    list   = number "," list
    ^
    it needs itself again (section "2. Values", line 26)

8 rules, 3 examples: 3 faults
```

Each fault begins with its file, line, column and section. A rejected example is marked at the
farthest character that any reading of the grammar reached, with all that was expected there.

The command exits with 0 if there are no faults, 1 if there are some, and 2 if it couldn't check.
Give `-` as the draft to read standard input. It has these options:

- `--start RULE` names a rule that messages start from, in place of the draft's first rule. It can
  be repeated. A core rule that the draft only adds to, as in `WSP =/ %x0B`, doesn't count as the
  first unless the draft has no other rules. It still has to be reachable.
- `--with LABEL=FILE` gives a standard whose rules can be cited, and can be repeated.
- `--extends LABEL` makes one of those standards the draft's base.
- `--verbose` also shows the examples that pass, so you can see where each invalid one was rejected.

## Writing a draft

Rules go in fenced blocks marked `abnf`, in the notation of RFC 5234 and RFC 7405. The core rules,
such as `DIGIT` and `CRLF`, are built in. A draft may replace one or add to it, which doesn't change
the others. An example goes in a block whose fence says `example valid|invalid [RULE] [+OPTION ...]`.
If that names no rule, the example is tried on the first start rule.

````markdown
# 1. Greetings

```abnf
greeting = "hello" SP name CRLF
name     = 1*ALPHA
```

```example valid +crlf
Hello world
```

```example invalid name +each-line +escapes
r2d2
a\tb
```
````

An example is the block's lines, with LF between them and nothing after the last. These options
change that:

| Option | Meaning |
|-|-|
| `+lf`, `+crlf` | Every line ends this way, including the last. |
| `+each-line` | Each line is an example of its own, even a blank one. |
| `+escapes` | `\\`, `\n`, `\r`, `\t`, `\xHH` and `\u{H...}` stand for characters, and a `\` at the end of a line drops that line's ending. |

### Lists

A `#` in place of a count's `*` makes a comma-separated list, as RFC 9110 lets a sender write it.
The numbers count elements, so `2#4x` has two to four.

````markdown
```abnf
Vary  = "Vary:" SP 1#token
token = 1*(ALPHA / "-")
```

```example valid
Vary: Accept, Accept-Language
```

```example invalid
Vary: Accept,
```
````

`1#x` means `x *( OWS "," OWS x )`. So the list itself allows no spare comma, and no blanks before
its first element or after its last. A list of no elements is the empty text.

`OWS` there is any number of spaces and tabs, unless the list's file has a rule of that name, such
as `OWS = *SP`. A draft may take that rule from its base, like any other. `OWS` isn't a core rule,
so writing the name without defining it is a fault. A report shows what a list expects between its
elements as `OWS or ","`, and what a rule named `OWS` expects as it would for any rule.

## Building on other standards

A standard is read as a draft is, or as one block of rules if its name ends with `.abnf`. Its label
matches in either case. The command exits with 2 if a label is missing or repeated, or if a standard
can't be read, isn't UTF-8 or has no rules.

### Citing

Prose is a citation if it begins with a name and a comma, and its first square brackets hold a given
label. Anywhere in a rule, it stands for that standard's rule of that name. These are the rules of
sample/links.md:

```abnf
link = 1*ALPHA "=" <host, see [URI], Section 3.2.2> [";" host]
host = "primary" / "backup"
```

```console
$ tmp/draftcheck sample/links.md --with URI=sample/uri.abnf
2 rules, 1 example: no faults
```

Each file's names are its own, and so are its changes to core rules, so the two rules named `host`
have nothing to do with each other. Standards can cite each other too, even in a circle.

### Extending

A draft that extends a standard, its base, can use that standard's rules by name and add to them.
These are the rules of sample/move.md:

```abnf
command-select =/ move
move           = "MOVE" SP mailbox
```

```console
$ tmp/draftcheck sample/move.md --with IMAP=sample/imap.abnf --extends IMAP
2 rules, 1 example: no faults
```

- A name that the draft doesn't define with `=`, such as `mailbox`, means the base's rule if there
  is one, ahead of any core rule. Examples and `--start` can name it too.
- The draft's `=/` on such a name adds to the base's rule itself. So `example valid command` can now
  hold `a1 MOVE foo`, since the base's `command` uses `command-select`.
- A rule that's added to in this way is never unreachable, nor is any that it leads to.

### What's checked in a standard

A standard's rule is checked only if the draft's rules, examples or starts lead to it, and then for
every fault but being unreachable. Its other rules, syntax errors and all, and its examples are
ignored. But what has no `=` outside its strings, prose and comments may be a line that has lost its
indentation, so it gets its syntax error, once, whether or not anything leads to it. Any other fault
in reading the standard counts too, such as an unclosed block, since that could hide a rule.

The report has the draft's findings first, and then each standard's, in the order given. A note
about another file names it, as in `(http.md, section "Tokens", line 9)`, and an `.abnf` file has no
sections. The summary counts all faults, but only the draft's examples and the rules that it defines
or adds to.

## What isn't checked

The checker only reads the ABNF that's in a block marked `abnf`. It doesn't notice rules with no
fence, or whose fence doesn't mention `abnf`, so a draft can pass with a faulty one. Nor does it read
the rules in a `<sourcecode>`, `<artwork>` or `<pre>`, but such an element is a fault if it's
[passed over](#how-markdown-is-read) and the first line of its opening tag mentions `abnf`.
[Limits](#limits) lists the other ways in which a draft can pass with something unchecked.

## What's proved, and what's tested

The proofs start from the rules and examples as they were read from the files. Reading them is only
tested, so a draft can still pass if a line is missed or misread. src/meaning.stet says what the ABNF
means, the claims on `link` in src/rulebook.stet say what a name means, and those on `check` in
src/checker.stet sum up the rest. They hold for every draft, with any standards.

This is proved of examples:

- An example is accepted if any reading of the ABNF matches all of it, and only then, whatever the
  order of the alternatives. That covers counts of any size, strings, ranges, `=/`, core rules and
  citations.
- A rejected example is marked at the exact farthest character that any reading reached, and the
  parser finds exactly what could have come next.
- A `#` list gives the same verdicts and marks as its written-out form, with its file's `OWS`, or
  else spaces and tabs. It allows no commas or blanks of its own at either end. But an element that
  can be empty still counts as one, so `1#["a"]` accepts `,a,`.
- An example is a fault in just three cases: it's wrongly marked valid or invalid, it names a rule
  that neither the draft nor its base defines, or it was rejected after a reading ran into an
  undefined name, prose or a rule with a syntax error.

This is proved of names:

- A standard's names are its own, and a citation finds a rule only in the standard that it cites. No
  other file changes a standard's rule, apart from the `=/` of a draft that extends it.
- A name in the draft means its base's rule if there is one and the draft has no `=` for it.
  Otherwise it means nothing from any standard.
- Messages start from the rules that `--start` names, or else from the draft's first rule. A core
  rule that's only added to is passed over, if the draft has any other.

This is proved of the draft's rules, and of all that they, its examples and its starts lead to:

- Each of these gets a fault at its place: a syntax error that was found, an undefined name, a `=/`
  with nothing to add to, prose that cites no rule, a second definition, and a rule that can never
  finish. So does each of the draft's rules that no start or extended rule leads to.
- There are three exceptions. Prose that's repeated 0 times isn't a fault. A definition with a
  syntax error isn't also faulted for its names, its prose or being a second one. And a definition
  that only restates an earlier one in its file is left out.
- A rule gets no other faults.

If the draft has any rules, a standard's rule that nothing leads to is proved to get just one kind of
fault: the syntax error of each definition that was found to have no `=` of its own.

This is proved of the whole check:

- Each block that was found with `abnf` on its fence is read or reported, unless it's taken for a
  standard's example. So is each block of the draft that was taken for an example.
- In any other kind of block, unless it's marked `markdown` or `md`, each line that's taken for a
  fence of rules or examples is reported.
- A draft passes if it has a rule, none of the faults above and no fault in reading, and only then.
  It never passes with a CR inside a line.
- Once the command has its options, it exits with 0 only if the whole draft passed, and with 0 or 1
  only once its report is written. That it ever gets so far is only tested.
- Checking a draft always ends, even on left recursion, and so does composing the report. That sets
  no limit on the time that they take.

These are only tested:

- Finding the lines, headings, fences and blocks, telling which fences are of rules, examples or
  Markdown and which are well-formed, and passing on their contents in order, with nothing added.
- Passing over HTML at any indentation, reporting what's left open and elements that mention `abnf`,
  and that stray rows of tildes or backticks don't let a faulty block pass, within the limits below.
- Reading the text of ABNF, citations and examples, where each character is in its file, and the
  table of core rules.
- Telling where a rule ends, which rule a syntax error is in, whether a definition only restates
  another, which names it mentions, and whether it has a list and so leads to `OWS`.
- Telling that a standard's line has lost its indentation, and reporting it just once.
- Reading the options, giving each label its own file, and making the one that `--extends` names
  the base.
- That a standard's fence that's only nearly an example's hides no rules.
- The report: that it shows every fault and all that was expected, and its order, counts, wording,
  files, sections, lines and columns. The claims know a fault only by its place, so they don't tell
  two at one place apart.

For those, the command is run on random drafts whose faults, sections, lines and columns are known
beforehand, and the Markdown reader on random nests of lists, quotes, code and HTML. Verdicts,
marks, expectations and dead rules are also compared with an independent model, starting from the
text of random grammars. Verdicts and marks are compared again with each grammar spread over a draft
and three standards whose names clash, to test that a borrowed rule accepts just what it does in its
own. Random lists are also compared with the text of their written-out forms.

The proofs don't rule out a crash, such as running out of memory. The translation checks at run time
that a count's limits are in order and that no core rule names another, and the reader that a rule
it couldn't read has a syntax error.

## Limits

A fence inside an example, a `markdown` block, a comment or an element is neither read nor reported,
since it may be meant. So a draft can still pass with something unchecked, if:

- A comment is left open, and an arrow closes it, as in `client --> server`.
- An element is left open, and is closed by a later one that doesn't begin its line, as in
  `see <pre>this</pre>`. An end tag with a blank or a line break in it, such as `</artwork >`, leaves
  it open, even in a draft that's otherwise sound.
- An element with rules is indented as code after a blank line, even inside a `<figure>`.
- A stray row ends a block early, and what its last row opens is closed by a row that's in no comment
  or element. That may be a second stray row, a diagram in a `<div>`, or the end of a block whose
  fence opens on a list item's line.
- A stray row before a listing makes its text Markdown, so that a `<!--` or a `<pre>` in it counts.
- An invalid example, a standard's example or a `markdown` block lacks its closing fence, and a later
  row closes it, even one in an `<artwork>`.
- A standard's `=/` is on the second line of an addition that's indented further than an unused rule
  above it, and so is taken for part of that rule. The same goes for one with `/=` by mistake.

Rules and examples also pass unread, with no fault, in these places:

- A rule is on its fence's own line, as in `~~~abnf b = nope`.
- A fence opens on a definition list's line, as in `:   ~~~ example valid`, or is indented with
  no-break spaces.
- Two examples in a row have backtick fences that also put the rule's name in backticks.
- The mark `abnf` is on a `<code>` inside a `<pre>`, on the second line of an opening tag, or in a
  `{: .language-abnf}` after a fence with no words.
- An element follows anything but a `<figure>` tag on its line, such as `<name>G</name>`, `<artset>`,
  a comment or an end tag.
- An element is between two `<div>` diagrams that each have a row of tildes.

A grammar may not mean what its editor expects:

- An addition to a core rule doesn't reach the core rules that RFC 5234 defines by it. `DIGIT =/`
  doesn't reach `HEXDIG`, and `WSP =/` doesn't reach `LWSP`, so an example that's wrongly marked
  invalid can pass.
- A standard can't extend another, so in an extension of an extension, the middle one's `=/` has
  nothing to add to.
- A file can't have both `Vary = #token` and its written-out form, as RFC 9110 does in its collected
  grammar. That's a second definition, which fails a draft that needs the rule.

And a report can be wrong in these ways:

- An unused rule of a standard whose name has a `_`, such as `alpha_num`, is taken for a faulty
  `alpha`, and so fails a draft that needs that.
- In indented code, a row such as `~~~ ~~~~~` or `~~~~^~~` is taken for a fence that has words, and
  fails a sound draft.
- A `---` straight after a link's definition, a table or `</figure>` makes that line a section.
- A `# comment` in front matter becomes a section if that's TOML between `%%%` rows, or YAML with a
  blank line after its `---`. If YAML holds a fence, its last line becomes one.
- A line such as `/ c` that has lost its indentation gets its syntax error, but `c` may also be
  called unreachable, and a right example wrong. A rule with a name such as `3gpp-id` does the same.

## Speed

The checker tries examples with a general (Earley) parser. With repetition or left recursion, time
and memory normally grow in step with an example's length. A megabyte of JSON took 3 seconds and
1 GB. Right recursion takes quadratic time (6 seconds for a list of 10,000 items), and so does a
repetition of a repetition, such as `*(1*ALPHA / SP)` (9 seconds for a word of 10,000 letters). The
most ambiguous grammars take cubic time (2 seconds for 1,000 characters), and a large count
multiplies that: `*998(1*ALPHA / SP)` took 4 seconds for 500 letters.

A large maximum is slow by itself if a text can be counted in many ways: `1*8000(VCHAR / pct)` took
91 seconds for 7,800 characters of `%E3`. Memory can be quadratic too: RFC 9110's `field-value` took
10.7 GB for 16,000 letters. A list is slow if its elements can hold commas: with `v = 1*VCHAR`, a
`1#v` of 1,000 four-letter elements takes about 10 seconds, and `1#1000v` over 100.

## How Markdown is read

Most drafts need none of these details.

An HTML comment, `<pre>`, `<script>`, `<style>`, `<textarea>`, `<artwork>` or `<sourcecode>` that
begins a line is passed over, with any headings and fences in it, and has to be closed. The last two
may also come straight after a `<figure>` tag that begins the line, and are already closed if their
opening tag ends with `/>` on its first line. What's in any other HTML is read as Markdown.

A comment or an element counts however far it's indented, if the line above it is text or HTML that
isn't itself code. After a blank line, four spaces or a tab make it code, and it opens nothing.

A comment is reported as unclosed, and ends, at a later line with `<!--` anywhere before its `-->`.
So is an element, at a line that opens another of its name, however far that's indented.

Two rows of tildes in a `<div>` make a fenced block, which is ignored like any other that isn't
marked as rules or examples. A fence of rules or examples inside an ignored block is a fault, and
isn't read. To show one on purpose, make `markdown` or `md` the first word of the outer fence.

A stray row inside a block ends it early, and leaves its last row to open another, which is reported
as unclosed. So that a later diagram can't close that one, a block whose opening fence has no words
is also unclosed if its closing row is inside a comment or an element that opens in the block. It
ends where that opens. To list an unclosed tag on purpose, give the fence a word, such as `text`.

In indented code, a row with no words is normally part of a diagram. But once that code has had a
block of rules or examples, such a row counts as a fence until the code ends.
