# draftcheck

Gathers the ABNF rules that are scattered through a Markdown draft. It reports undefined names,
unreachable rules and rules that can never finish, and then tries each of the draft's examples with
a general (Earley) parser.

```console
$ stet build -o tmp/draftcheck
$ tmp/draftcheck sample/draft.md
sample/draft.md:18:8: section "1. Reports": this example is marked valid, but `report` rejects it at character 41, ","
    heat=21,5
           ^
    expected CRLF in `report` (section "1. Reports", line 10)
    expected "+" or "-" in `sum` (section "2. Values", line 24)
    expected DIGIT or "." in `number` (section "2. Values", line 25)
...
8 rules, 3 examples: 3 faults
```

It exits with 0 if there are no faults, 1 if there are some, and 2 if it couldn't check. Give `-` as
the draft to read standard input.

- `--start RULE` names a rule that messages start from, in place of the draft's first rule. It can
  be repeated.
- `--verbose` also shows the examples that pass, so you can see where each invalid one was rejected.

## Writing a draft

Rules go in fenced blocks marked `abnf`, in the notation of RFC 5234 and RFC 7405. The core rules,
such as `DIGIT` and `CRLF`, are built in. An example's fence says
`example valid|invalid [RULE] [+OPTION ...]`, and without a rule it's tried on the first start rule.

````markdown
# 1. Greetings

```abnf
greeting = "hello" SP name CRLF
name     = 1*ALPHA
```

```example valid +crlf
Hello world
```

```example invalid name +each-line +escapes
r2d2
a\tb
```
````

An example is the block's lines, with LF between them and nothing after the last, unless it has:

| Option | Meaning |
|-|-|
| `+lf`, `+crlf` | Every line ends this way, including the last. |
| `+each-line` | Each line is an example of its own, even a blank one. |
| `+escapes` | `\\`, `\n`, `\r`, `\t`, `\xHH` and `\u{H...}` stand for characters, and a `\` at the end of a line drops that line's ending. |

## What's proved, and what's tested

The draft's ABNF is first translated into a plain grammar. For every such grammar and every text,
it's proved that:

- The parser accepts the text if any reading matches all of it, and only then, whatever the order of
  the alternatives. src/readings.stet says what a reading is.
- It always ends, even on left recursion.
- It stops at the exact farthest character that any reading reached, and finds just those characters
  that the readings there could go on with.
- An example's verdict is a pass only if its mark is right, and for an invalid one, only if no
  reading ran into something undefined. Every other verdict is a fault.
- The search for rules that can never finish ends, and finds those rules and no others.

The proofs don't rule out a crash, such as running out of memory. The rest is only tested: reading
Markdown, ABNF and examples, the translation, finding undefined names and unreachable rules, and
turning the results into a report with sections, lines and an exit code. The translation and the
parser together are compared with an independent model on random grammars.

## Speed

With repetition or left recursion, time and memory normally grow in step with an example's length.
A megabyte of JSON took 3 seconds and 1 GB. Right recursion takes quadratic time (6 seconds for a
list of 10,000 items), and the most ambiguous grammars take cubic time (2 seconds for 1,000
characters).
