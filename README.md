# draftcheck

Gathers the ABNF rules that are scattered through a Markdown draft. It reports undefined names,
unreachable rules and rules that can never finish, and then tries each of the draft's examples with
a general (Earley) parser.

```console
$ stet build -o tmp/draftcheck
$ tmp/draftcheck sample/draft.md
sample/draft.md:18:8: section "1. Reports": this example is marked valid, but `report` rejects it at character 41, ","
    heat=21,5
           ^
    expected CRLF in `report` (section "1. Reports", line 10)
    expected "+" or "-" in `sum` (section "2. Values", line 24)
    expected DIGIT or "." in `number` (section "2. Values", line 25)
...
8 rules, 3 examples: 3 faults
```

It exits with 0 if there are no faults, 1 if there are some, and 2 if it couldn't check. Give `-` as
the draft to read standard input.

- `--start RULE` names a rule that messages start from, in place of the draft's first rule. It can
  be repeated. A core rule that the draft only adds to, as in `WSP =/ %x0B`, doesn't count as the
  first unless the draft has no other rules. It still has to be reachable.
- `--verbose` also shows the examples that pass, so you can see where each invalid one was rejected.

## Writing a draft

Rules go in fenced blocks marked `abnf`, in the notation of RFC 5234 and RFC 7405. The core rules,
such as `DIGIT` and `CRLF`, are built in. An example's fence says
`example valid|invalid [RULE] [+OPTION ...]`, and without a rule it's tried on the first start rule.

````markdown
# 1. Greetings

```abnf
greeting = "hello" SP name CRLF
name     = 1*ALPHA
```

```example valid +crlf
Hello world
```

```example invalid name +each-line +escapes
r2d2
a\tb
```
````

An example is the block's lines, with LF between them and nothing after the last, unless it has:

| Option | Meaning |
|-|-|
| `+lf`, `+crlf` | Every line ends this way, including the last. |
| `+each-line` | Each line is an example of its own, even a blank one. |
| `+escapes` | `\\`, `\n`, `\r`, `\t`, `\xHH` and `\u{H...}` stand for characters, and a `\` at the end of a line drops that line's ending. |

## What isn't checked

ABNF that isn't marked isn't looked for. Rules with no fence, or whose fence doesn't mention `abnf`,
aren't noticed, so a draft can pass with a faulty one. A `<sourcecode>`, `<artwork>` or `<pre>`
that's passed over, as below, is a fault if the first line of its opening tag mentions `abnf`. Its
rules aren't read.

An HTML comment, `<pre>`, `<script>`, `<style>`, `<textarea>`, `<artwork>` or `<sourcecode>` that
begins a line is passed over, with any headings and fences in it, and has to be closed. The last two
may also come straight after a `<figure>` tag that begins the line, and are already closed if their
opening tag ends with `/>` on its first line. If a line inside one of those two opens another of the
same name, the first is reported as unclosed. What's in any other HTML is read as Markdown.

So two rows of tildes in a `<div>` make a fenced block, which is ignored like any other that isn't
marked as rules or examples. A fence of rules or examples inside an ignored block is a fault, and
isn't read. To show one on purpose, make `markdown` or `md` the first word of the outer fence.

A fence inside an example, a `markdown` block, a comment or an element is neither read nor reported,
since it may be meant. So two slips together can hide a block. If an invalid example or a `markdown`
block lacks its closing fence, a later stray row can close it, over any blocks between. And a stray
row before a listing makes its text Markdown, so that a `<!--` or a `<pre>` in it counts.

## What's proved, and what's tested

The proofs are about the rules and examples once they've been read from the draft. src/meaning.stet
says what a reading of ABNF is, and the claims on `check` in src/checker.stet sum up the rest. For
every draft, it's proved that:

- An example is accepted if any reading of the ABNF matches all of it, and only then, whatever the
  order of the alternatives. That covers counts of any size, strings, ranges, `=/`, core rules and
  undefined names, through both the translation into a plain grammar and the parser.
- A rejected example is marked at the exact farthest character that any reading reached, and the
  parser finds just those elements that the readings there could go on with.
- An example is a fault just if its mark is wrong, it names a rule that the draft doesn't define, or
  it was rejected after a reading ran into something undefined.
- Each undefined name, `=/` with nothing to add to, piece of prose, second definition, unreachable
  rule and rule that can never finish gets a fault at its place. A draft that has rules gets no
  others, apart from the examples' faults and those from reading. Names and prose aren't faulted in
  a definition that has a syntax error, and one that repeats an earlier readable one is left out.
- Messages start from the rules that `--start` names, or else from the first rule that was read,
  passing over core rules that are only added to if there's any other.
- Each block that was found with `abnf` anywhere on its fence, or that was taken for an example, is
  either read or reported. A draft doesn't pass if any of its lines has a CR inside it.
- In any other block that was found, unless it's marked `markdown` or `md`, each line that's taken
  for a fence of rules or examples is reported.
- A check finds no faults just if none of the above is wrong, nothing was unreadable and there's a
  rule. Once the command has its options, it exits with 0 only after such a check of all its input,
  and with 0 or 1 only once its report is written. That it ever gets so far is only tested.
- Checking a draft always ends, even on left recursion, and so does composing the report. That sets
  no limit on the time that they take.

These are only tested:

- Finding the lines, headings, fences and blocks, telling which fences are of rules, examples or
  Markdown and which are well-formed, and passing on their contents in order, with nothing added.
- Passing over HTML, reporting elements that mention `abnf`, and that stray rows of tildes or
  backticks don't let a faulty block pass.
- Reading the text of ABNF and of examples, where each character is in the draft, the table of core
  rules, and the options.
- The report: its sections, lines and columns, and the wording of each fault and of what was
  expected. The claims know a fault only by its place, so they don't tell two at one place apart.

For those, the command is run on random drafts whose faults, sections, lines and columns are known
beforehand, and the Markdown reader on random nests of lists, quotes, code and HTML. Verdicts, marks,
expectations and dead rules are also compared with an independent model, starting from the text of
random grammars.

The proofs don't rule out a crash, such as running out of memory. The translation checks at run time
that a count's limits are in order and that no core rule names another.

## Speed

With repetition or left recursion, time and memory normally grow in step with an example's length.
A megabyte of JSON took 3 seconds and 1 GB. Right recursion takes quadratic time (6 seconds for a
list of 10,000 items), and so does a repetition of a repetition, such as `*(1*ALPHA / SP)` (9 seconds
for a word of 10,000 letters). The most ambiguous grammars take cubic time (2 seconds for 1,000
characters), and a large count multiplies that: `*998(1*ALPHA / SP)` took 4 seconds for 500 letters.
