// These tests run the real main on a simulated machine.
import server/scenarios { CommandResult, run_command, write_file }
import ./drawn_drafts { Plan }
import ./helpers { Given, after_one_rule }

fn with_draft(draft: Str, scene: fn()) {
  scenarios.run(main, autostart: false, files: [("draft.md", draft)], scene)
}

// Expects the whole report, and the exit code that goes with its last line.
fn expect_report(draft: Str, printed: Str, given: [Given] = [], options: Str = "") {
  exit_code: u8 = if printed.ends_with("no faults") { 0 } else { 1 }
  with_draft(draft, () => {
    for one in given { write_file(one.file_name, one.text) }
    labels = given.map(one => " --with {one.label}={one.file_name}").join("")
    expect run_command("draft.md{labels} {options}")
      == CommandResult { exit_code, stdout: "{printed}\n" }
  })
}

const wrong_example = "```example valid\ny\n```\n"

// --- Reading the files ---

test "a sound draft passes, from a file or from standard input" with scenarios {
  draft = "\u{feff}```abnf\r\na = b\r\n```\r\n# Later\r\n```ABNF\r\nb = DIGIT\r\n```\r\n"
  passed = CommandResult { stdout: "2 rules, 0 examples: no faults\n" }
  with_draft(draft, () => {
    expect run_command("draft.md") == passed and run_command("-", input: draft) == passed
  })
}

test "a draft that can't be read ends with 2" with scenarios {
  with_draft("", () => {
    expect run_command("x")
      == CommandResult { exit_code: 2, stderr: "draftcheck: \"x\": no such file or folder\n" }

    write_file("latin1.md", concat(["a\ncaf", [u8(0xE9)]]))
    expect run_command("latin1.md")
      == CommandResult { exit_code: 2, stderr: "draftcheck: line 2 isn't UTF-8\n" }
    expect run_command("").exit_code == 2
  })
}

test "a standard that can't be used ends with 2, and is named" with scenarios {
  (arguments, message) = each(
    ("--with s.abnf", "--with takes LABEL=FILE, and not s.abnf"),
    ("--with=S=", `--with takes LABEL=FILE, and not "S="`),
    ("--with S=s.abnf --with =s.abnf -v", `--with takes LABEL=FILE, and not "=s.abnf"`),
    ("--with Uri=s.abnf --with uRI=s.abnf", "--with: the label uRI is given twice"),
    ("--with IMAP=s.abnf --extends SMTP", "--extends: no standard is given with the label SMTP"),
    ("--extends S", "--extends: no standard is given with the label S"),
    (
      "--with S=s.abnf --with T=s.abnf --extends S --extends T",
      "--extends was given twice (see --help)",
    ),
    ("--with S=x.md", `"x.md": no such file or folder`),
    ("--with S=latin1.md", "latin1.md: line 2 isn't UTF-8"),
    ("--with S=s.md", "s.md: this standard has no rules"),
    ("--with S=empty.abnf", "empty.abnf: this standard has no rules"),
  )
  with_draft(after_one_rule(""), () => {
    write_file("latin1.md", concat(["a\ncaf", [u8(0xE9)]]))
    write_file("s.abnf", "a = SP")
    write_file("s.md", "a = SP")
    write_file("empty.abnf", "; a")
    expect run_command("draft.md {arguments}")
      == CommandResult { exit_code: 2, stderr: "draftcheck: {message}\n" }
  })
}

test "a draft with no rules doesn't pass" with scenarios {
  expect_report(
    "",
    """
      draft.md:1:1: before the first section: the draft has no rules in a block that's marked abnf

          ^

      0 rules, 0 examples: 1 fault
      """,
  )
}

// --- The form of the report ---

test "faults are shown in order, each with its section and line" with scenarios {
  draft = """
    ```abnf
    date = year "-" month
    ```
    # 2. Years
    > ```abnf
    > year = 4DIGIT
    > YEAR = 2DIGIT
    > ```

    3 Days
    ------
    ```abnf
    date =/ year
       "/" (1*DIGIT
    ```
    """
  expect_report(draft, """
    draft.md:2:17: before the first section: `month` is used in `date`, but never defined
        date = year "-" month
                        ^

    draft.md:7:3: section "2. Years": `YEAR` is defined again, differently
        > YEAR = 2DIGIT
          ^
        it's first defined (section "2. Years", line 6)

    draft.md:14:16: section "3 Days": expected `)`, but the rule ends here
           "/" (1*DIGIT
                       ^

    2 rules, 0 examples: 3 faults
    """)
}

fn expect_known_faults(plan: Plan) {
  draft = plan.draft()
  with_draft(plan.text(), () => {
    run = run_command("draft.md")
    expect run.exit_code == (if draft.faults.is_empty() { 0 } else { 1 }) and run.stderr == ""

    titles = run.stdout.lines().filter(line => line.starts_with("draft.md:"))
    expect titles.size == draft.faults.size
    for number, fault in draft.faults {
      expect titles[number].starts_with("draft.md:{fault.place}")
      expect titles[number].contains(fault.words)
    }

    rules = draft.rule_count.with_noun("rule", "rules")
    examples = draft.example_count.with_noun("example", "examples")
    expect run.stdout.lines().last() is some(summary)
      and summary.starts_with("{rules}, {examples}: ")
  })
}

test "a drawn draft's report has just its faults, each in its place" (plan: Plan) with scenarios {
  expect_known_faults(plan)
}

test "each kind of fault is placed rightly in each margin" with scenarios {
  expect_known_faults(Plan { ..drawn_drafts.full_plan(), has_crlf: each(false, true) })
}

test "a long line is cut around the mark, and control characters are hidden" with scenarios {
  padding = "SP ".repeat(30)
  expect_report(
    "# \u{1b}[2J\n```abnf\na = {padding}b\t{padding}\n```",
    """
      draft.md:3:95: section "�[2J": `b` is used in `a`, but never defined
          ...{"SP ".repeat(20)}b {"SP ".repeat(19)}S...
             {"   ".repeat(20)}^

      1 rule, 0 examples: 1 fault
      """,
  )
}

test "a long line is cut by characters, however many bytes they take" with scenarios {
  draft = "```abnf\na = *%x10000\n```\n```example valid\n{"\u{10000}".repeat(99)}{"\u{10001}".repeat(99)}\n```"
  with_draft(draft, () => {
    expect run_command("draft.md").stdout.lines()[1]
      == "    ...{"\u{10000}".repeat(60)}{"\u{10001}".repeat(60)}..."
  })
}

// --- Rules and starts ---

test "dead rules are faults, and --start says what's reachable" with scenarios {
  with_draft("# Lists\n```abnf\nitem = ALPHA\nlist = item list\n```", () => {
    unreachable = """
      draft.md:4:1: section "Lists": `list` can't be reached from `item`
          list = item list
          ^
      """
    endless = """
      draft.md:4:1: section "Lists": `list` can never finish, whichever alternative is taken
          list = item list
          ^
          it needs itself again (section "Lists", line 4)
      """
    expect run_command("draft.md") == CommandResult {
      exit_code: 1,
      stdout: "{unreachable}\n\n{endless}\n\n2 rules, 0 examples: 2 faults\n",
    }

    expect run_command(each("draft.md --start LIST", "-s item -s list draft.md"))
      == CommandResult { exit_code: 1, stdout: "{endless}\n\n2 rules, 0 examples: 1 fault\n" }
    expect run_command("draft.md --start lost") == CommandResult {
      exit_code: 2,
      stderr: "draftcheck: --start: the draft has no rule named lost\n",
    }
  })
}

test "messages don't start from a core rule that's only added to" with scenarios {
  rules = "# One\n\n```abnf\nWSP =/ %x0B\na = \"x\" WSP \"y\"\n```\n"
  expect_report("{rules}\n```example valid\nx y\n```\n", "2 rules, 1 example: no faults")
}

test "a core rule that's passed over still has to be reachable" with scenarios {
  expect_report(
    "# One\n\n```abnf\nWSP =/ %x0B\na = \"x\"\n```\n",
    """
      draft.md:4:1: section "One": `WSP` can't be reached from `a`
          WSP =/ %x0B
          ^

      2 rules, 0 examples: 1 fault
      """,
  )
}

test "a start may be left-recursive, and come after a rule that it never uses" with scenarios {
  draft = """
    # Sums

    ```abnf
    note = "n"
    sum  = term / sum "+" term
    term = DIGIT / DIGIT DIGIT
    loop = "(" loop ")"
    ```

    ```example valid +each-line
    1+23+4
    1+234
    ```

    """
  printed = """
    draft.md:4:1: section "Sums": `note` can't be reached from `sum`
        note = "n"
        ^

    draft.md:7:1: section "Sums": `loop` can't be reached from `sum`
        loop = "(" loop ")"
        ^

    draft.md:7:1: section "Sums": `loop` can never finish, whichever alternative is taken
        loop = "(" loop ")"
        ^
        it needs itself again (section "Sums", line 7)

    draft.md:12:5: section "Sums": this example is marked valid, but `sum` rejects it at character 5, "4"
        1+234
            ^
        expected "+" in `sum` (section "Sums", line 5)
        expected the example to end, after a whole `sum` (section "Sums", line 5)

    4 rules, 2 examples: 4 faults
    """
  expect_report(draft, printed, options: "--start sum")
}

test "a collected grammar may restate a rule, but not change it" with scenarios {
  draft = """
    ---
    # not a section
    title: T
    ---

    ~~~abnf
    pair = key "=" key
    key  = 1*ALPHA
    ~~~

    Collected \{#all}
    ---------

    ~~~abnf
    PAIR = key "="
           key ; restated
    key  = 1*DIGIT
    ~~~

    ~~~example valid
    a=1
    ~~~

    """
  expect_report(draft, """
    draft.md:17:1: section "Collected": `key` is defined again, differently
        key  = 1*DIGIT
        ^
        it's first defined (before the first section, line 8)

    2 rules, 1 example: 1 fault
    """)
}

// --- Examples ---

test "examples that disagree with their marks are faults" with scenarios {
  draft = """
    # 1. Examples
    ```example valid +crlf
    née 12
    née 1x
    ```
    ```example invalid number +each-line
    007
    7.
    ```
    ```example valid numbr +each-line
    1
    2
    ```
    # 2. Syntax
    ```abnf
    lines  = [lines] 1*%x61-FF SP number CRLF
    number = 1*3DIGIT
    ```
    """
  expect_report(draft, """
    draft.md:4:6: section "1. Examples": this example is marked valid, but `lines` rejects it at character 14, "x"
        née 1x
             ^
        expected CRLF in `lines` (section "2. Syntax", line 16)
        expected DIGIT in `number` (section "2. Syntax", line 17)

    draft.md:7:1: section "1. Examples": this example is marked invalid, but `number` accepts it
        007
        ^

    draft.md:10:18: section "1. Examples": this example is of `numbr`, which the draft never defines
        ```example valid numbr +each-line
                         ^

    2 rules, 5 examples: 3 faults
    """)
}

test "--verbose shows where an invalid example was rejected" with scenarios {
  with_draft("# A\n```abnf\na = 2DIGIT\n```\n```example invalid\n1\n```", () => {
    summary = "1 rule, 1 example: no faults\n"
    account = """
      draft.md:6:2: section "A": this example is marked invalid, and `a` rejects it at its end
          1
           ^
          expected DIGIT in `a` (section "A", line 3)
      """
    expect run_command("draft.md") == CommandResult { stdout: summary }
    expect run_command(each("draft.md --verbose", "-v draft.md -v"))
      == CommandResult { stdout: "{account}\n\n{summary}" }
  })
}

test "--verbose shows the examples that pass, with the line endings that they ask for"
    with scenarios {
  draft = """
    # Lines

    ```abnf
    line = %s"GET" SP 1*ALPHA LF
    ```

    ```example valid +lf
    GET ab
    ```

    ```example invalid +lf
    Get ab
    ```

    ```example invalid +crlf
    GET ab
    ```

    """
  printed = """
    -:8:1: section "Lines": this example is marked valid, and `line` accepts it
        GET ab
        ^

    -:12:2: section "Lines": this example is marked invalid, and `line` rejects it at character 2, "e"
        Get ab
         ^
        expected the rest of %s"GET" in `line` (section "Lines", line 4)

    -:16:7: section "Lines": this example is marked invalid, and `line` rejects it at character 7, %x0D
        GET ab
              ^
        expected ALPHA or LF in `line` (section "Lines", line 4)

    1 rule, 3 examples: no faults

    """
  with_draft("", () => {
    expect run_command("- --verbose", input: draft) == CommandResult { stdout: printed }
  })
}

test "an undefined name leaves just the examples that run into it unchecked" with scenarios {
  draft = """
    # Gaps

    ```abnf
    a = "x" / "y" date
    ```

    ```example invalid +each-line
    z
    y1
    x
    ```

    """
  expect_report(draft, """
    draft.md:4:15: section "Gaps": `date` is used in `a`, but never defined
        a = "x" / "y" date
                      ^

    draft.md:9:2: section "Gaps": this example can't be checked while the grammar is incomplete. So far, `a` rejects it at character 2, "1"
        y1
         ^
        a reading needs a working rule for date in `a` (section "Gaps", line 4)

    draft.md:10:1: section "Gaps": this example is marked invalid, but `a` accepts it
        x
        ^

    1 rule, 3 examples: 3 faults
    """)
}

// --- Lists ---

test "a list has no spare commas, and no blanks at its ends" with scenarios {
  draft = """
    # One

    ```abnf
    Vary  = "Vary:" 1#token
    token = 1*ALPHA
    ```

    ```example valid +each-line +escapes
    Vary:a
    Vary:a,bc
    Vary:a \\t,  b, c
    ```

    ```example invalid +each-line +escapes
    Vary:
    Vary:a,
    Vary:,a
    Vary:a,,b
    Vary: a
    Vary:a\\x20
    ```

    """
  expect_report(draft, "2 rules, 9 examples: no faults")
}

test "a list expects OWS or a comma between its elements" with scenarios {
  draft = """
    # One

    ```abnf
    list  = 1#token
    token = 1*ALPHA
    ```

    ```example valid +each-line
    a b
    a,,b
    a;b
    ```

    """
  expect_report(draft, """
    draft.md:9:3: section "One": this example is marked valid, but `list` rejects it at character 3, "b"
        a b
          ^
        expected OWS or "," in `list` (section "One", line 4)

    draft.md:10:3: section "One": this example is marked valid, but `list` rejects it at character 3, ","
        a,,b
          ^
        expected OWS in `list` (section "One", line 4)
        expected ALPHA in `token` (section "One", line 5)

    draft.md:11:2: section "One": this example is marked valid, but `list` rejects it at character 2, ";"
        a;b
         ^
        expected OWS or "," in `list` (section "One", line 4)
        expected ALPHA in `token` (section "One", line 5)
        expected the example to end, after a whole `list` (section "One", line 4)

    2 rules, 3 examples: 3 faults
    """)
}

test "a list's numbers count its elements" with scenarios {
  draft = """
    # One

    ```abnf
    a = "(" #DIGIT ")" 2#3("x" / "y")
    ```

    ```example valid +each-line
    ()x,y
    (1, 2)x, y, x
    ()x
    ()x,y,x,y
    (1,)x,y
    ```

    """
  expect_report(draft, """
    draft.md:10:4: section "One": this example is marked valid, but `a` rejects it at its end
        ()x
           ^
        expected OWS or "," in `a` (section "One", line 4)

    draft.md:11:8: section "One": this example is marked valid, but `a` rejects it at character 8, ","
        ()x,y,x,y
               ^
        expected the example to end, after a whole `a` (section "One", line 4)

    draft.md:12:4: section "One": this example is marked valid, but `a` rejects it at character 4, ")"
        (1,)x,y
           ^
        expected OWS or DIGIT in `a` (section "One", line 4)

    1 rule, 5 examples: 3 faults
    """)
}

test "a list has a repetition's syntax errors, and doesn't define OWS" with scenarios {
  draft = """
    # One

    ```abnf
    a = b c OWS
    b = 3#2"x"
    c = 1# "x"
    ```

    """
  expect_report(draft, """
    draft.md:4:9: section "One": `OWS` is used in `a`, but never defined
        a = b c OWS
                ^

    draft.md:5:5: section "One": `3#2` has a minimum above its maximum
        b = 3#2"x"
            ^

    draft.md:6:7: section "One": expected what `1#` repeats, right after it
        c = 1# "x"
              ^

    3 rules, 0 examples: 3 faults
    """)
}

test "lists use the draft's own OWS, which is shown as any rule is" with scenarios {
  draft = """
    # One

    ```abnf
    field = "F:" OWS 1#DIGIT
    OWS   = *SP
    ```

    ```example valid +each-line +escapes
    F: 1 , 2
    F: 1,\\t2
    ```

    """
  expect_report(draft, """
    draft.md:10:6: section "One": this example is marked valid, but `field` rejects it at character 6, %x09
        F: 1,\\t2
             ^
        expected DIGIT in `field` (section "One", line 4)
        expected SP in `OWS` (section "One", line 5)

    2 rules, 2 examples: 1 fault
    """)
}

test "a list's element may be a citation" with scenarios {
  draft = """
    # One

    ```abnf
    methods = #2<token, see [HTTP]>
    ```

    ```example valid +each-line

    GET
    GET, PUT
    ```

    ```example invalid
    GET, PUT, POST
    ```

    """
  expect_report(draft, "1 rule, 4 examples: no faults", [
    Given { label: "HTTP", file_name: "http.abnf", text: "token = 1*ALPHA\n" },
  ])
}

test "what a standard's list expects is shown in that standard" with scenarios {
  draft = "```abnf\na = <b, [S]> OWS\nOWS = %x5F\n```\n```example valid\n1;\n```"
  expect_report(
    draft,
    """
      draft.md:6:2: before the first section: this example is marked valid, but `a` rejects it at character 2, ";"
          1;
           ^
          expected %x5F in `OWS` (before the first section, line 3)
          expected OWS or "," in `b` (s.abnf, line 2)

      2 rules, 1 example: 1 fault
      """,
    [Given { text: "; s\nb = 1#DIGIT" }],
  )
}

// --- Citing a standard ---

const uri = Given {
  label: "URI",
  file_name: "uri.abnf",
  text: """
    ; From the URI standard.
    URI  = scheme ":" host
    host = 1*(ALPHA / ".")

    """,
}

const http = Given {
  label: "HTTP",
  file_name: "http.md",
  text: """
    # 4.1. URIs

    ```abnf
    uri-host = <host, see [URI], Section 3.2.2> [":" 1*DIGIT]
    Accept   = #media-range
    ```

    # 5.6.2. Tokens

    ```abnf
    token = 1*ALPHA
    ```

    ```example valid token
    123
    ```

    """,
}

const links = """
  # 1. Links

  ```abnf
  link     = token "=" uri-host [";" host]
  token    = <token, see [HTTP], Section 5.6.2>
  uri-host = <uri-host, see [HTTP], Section 4.1>
  host     = "primary" / "backup"
  ```


  """

test "a draft may cite rules, and the rest of their standards is ignored" with scenarios {
  expect_report(
    links
      + "```example valid\nnext=a.example:80;backup\n```\n\n```example invalid\nnext=a.example;other\n```\n",
    "4 rules, 2 examples: no faults",
    [http, uri],
  )
}

test "a note about another file names it" with scenarios {
  expect_report(
    links + "```example valid\nnext=a_b\n```\n",
    """
      draft.md:11:7: section "1. Links": this example is marked valid, but `link` rejects it at character 7, "_"
          next=a_b
                ^
          expected ";" in `link` (section "1. Links", line 4)
          expected ":" in `uri-host` (http.md, section "4.1. URIs", line 4)
          expected ALPHA or "." in `host` (uri.abnf, line 3)
          expected the example to end, after a whole `link` (section "1. Links", line 4)

      4 rules, 1 example: 1 fault
      """,
    [http, uri],
  )
}

test "a citation needs a given label, and a sound rule of that name" with scenarios {
  draft = """
    # One

    ```abnf
    a = b / c / <uri, defined in [uri], Section 3>
    b = <hots, see [URI]>
    c = <token, see [HTTP]>
    ```

    """
  expect_report(
    draft,
    """
      draft.md:5:5: section "One": `b` is incomplete: [URI] has no rule named `hots`
          b = <hots, see [URI]>
              ^

      draft.md:6:5: section "One": `c` is incomplete: <token, see [HTTP]> is prose, and not grammar
          c = <token, see [HTTP]>
              ^

      uri.abnf:2:8: `scheme` is used in `URI`, but never defined
          URI  = scheme ":" host
                 ^

      3 rules, 0 examples: 3 faults
      """,
    [uri],
  )
}

test "standards may cite each other in a circle" with scenarios {
  p = Given { label: "P", file_name: "p.abnf", text: "p = r \"1\"\nr = <q, see [Q]>\n" }
  q = Given {
    label: "Q",
    file_name: "q.md",
    text: "# Loops\n\n```abnf\nq = <p, see [P]> \"2\"\n```\n",
  }

  expect_report(
    "# One\n\n```abnf\na = \"x\" / <p, see [P]>\n```\n\n```example valid\nx\n```\n",
    """
      q.md:4:1: section "Loops": `q` can never finish, whichever alternative is taken
          q = <p, see [P]> "2"
          ^
          it needs `p` (p.abnf, line 1)

      p.abnf:1:1: `p` can never finish, whichever alternative is taken
          p = r "1"
          ^
          it needs `r` (line 2)

      p.abnf:2:1: `r` can never finish, whichever alternative is taken
          r = <q, see [Q]>
          ^
          it needs `q` (q.md, section "Loops", line 4)

      1 rule, 1 example: 3 faults
      """,
    [q, p],
  )
}

// --- Extending a standard ---

const imap = Given {
  label: "IMAP",
  file_name: "imap.abnf",
  text: """
    command        = tag SP command-select CRLF
    command-select = "CLOSE" / copy
    copy           = "COPY" SP mailbox
    mailbox        = 1*ALPHA
    tag            = 1*(ALPHA / DIGIT)
    capability     = "IMAP4rev1"

    """,
}

test "a draft may use its base's rules, and add to them" with scenarios {
  draft = """
    # Syntax

    ```abnf
    capability     =/ "MOVE"
    command-select =/ move
    move           = "MOVE" SP mailbox
    ```

    ```example valid command +crlf +each-line
    a1 MOVE foo
    a2 COPY foo
    ```

    ```example invalid command +crlf
    a3 MOVE
    ```

    ```example valid
    IMAP4rev1
    ```

    """
  expect_report(draft, "3 rules, 4 examples: no faults", [imap], "--extends IMAP")
}

test "a draft's own rule doesn't replace its base's" with scenarios {
  draft = """
    # Syntax

    ```abnf
    capability     =/ "MOVE"
    command-select =/ move
    move           = "MOVE" SP mailbox
    mailbox        = 1*DIGIT
    spare          = "x"
    ```

    ```example valid command +crlf +each-line
    a1 MOVE 42
    a2 COPY 42
    ```

    """
  printed = """
    draft.md:8:1: section "Syntax": `spare` can't be reached from `capability`
        spare          = "x"
        ^

    draft.md:13:9: section "Syntax": this example is marked valid, but `command` rejects it at character 9, "4"
        a2 COPY 42
                ^
        expected ALPHA in `mailbox` (imap.abnf, line 4)

    5 rules, 2 examples: 2 faults
    """
  expect_report(draft, printed, [imap], "--extends IMAP")
}

test "notes are in the order of the files, and a base's rule is shown in the base" with scenarios {
  expect_report(
    "```abnf\nc =/ own\nu =/ SP\nown = c / b\n```",
    """
      draft.md:4:1: before the first section: `own` can never finish, whichever alternative is taken
          own = c / b
          ^
          it needs `b` (s.abnf, line 1)
          it needs `c` (s.abnf, line 2)

      s.abnf:1:1: `b` can never finish, whichever alternative is taken
          b = c
          ^
          it needs `c` (line 2)

      s.abnf:2:1: `c` can never finish, whichever alternative is taken
          c = own / b
          ^
          it needs `own` (draft.md, before the first section, line 4)
          it needs `b` (line 1)
          it needs `own` (line 4)

      s.abnf:3:1: `U` is added to with =/, but never defined
          U =/ LF
          ^

      s.abnf:4:1: `own` can never finish, whichever alternative is taken
          own = b
          ^
          it needs `b` (line 1)

      3 rules, 0 examples: 5 faults
      """,
    [Given { text: "b = c\nc = own / b\nU =/ LF\nown = b" }],
    "--extends s",
  )
}

// --- Faults in reading a standard ---

test "faults in reading come under each file, in the order given" with scenarios {
  printed = """
    draft.md:5:4: section "One": this block has no closing fence
        ```
           ^

    z.md:2:6: before the first section: this block has no closing fence
        > ```x
             ^
        its list, quote or indentation has ended (before the first section, line 3)

    z.md:7:1: section "Two": expected a rule's name, but found `=`
        = d
        ^

    a=b.abnf:1:1: expected a rule's name, but found `=`
        = e
        ^

    1 rule, 0 examples: 4 faults
    """
  with_draft("# One\n```abnf\na = SP\n```\n```", () => {
    write_file("z.md", "\u{feff}<!-- é -->\n> ```x\n\n# Two\n```abnf\nb = @c\n= d\n```")
    write_file("a=b.abnf", "\u{feff}= e\r\nf = SP")
    expect run_command("--with Z=z.md draft.md --with A=a=b.abnf")
      == CommandResult { exit_code: 1, stdout: "{printed}\n" }
  })
}

test "a line of a standard that has lost its indentation is a fault" with scenarios {
  draft = "# One\n\n```abnf\na = <line, see [S]>\n```\n\n```example valid\nid=\n```\n"
  standard = """
    line = "id="
    DIGIT CRLF
    pair = "k"
    ALPHA "=" BIT ; k = v
    spare = "x" /
    other := "x"

    """
  expect_report(
    draft,
    """
      s.abnf:2:7: expected `=` or `=/`, but found `CRLF`
          DIGIT CRLF
                ^

      s.abnf:4:7: expected `=` or `=/`, but found `"="`
          ALPHA "=" BIT ; k = v
                ^

      1 rule, 1 example: 2 faults
      """,
    [Given { text: standard }],
  )
}

test "a later rule's = isn't that of a line with none" with scenarios {
  draft = """
    # One

    ```abnf
    a = <line, see [S]> <tail, see [S]>
    ```

    """
  standard = """
      line = "id="
    DIGIT CRLF
      spare
        = SP
      last = LF
      tail SP
      other
        = (

    """
  printed = """
    s.abnf:2:7: expected `=` or `=/`, but found `CRLF`
        DIGIT CRLF
              ^

    s.abnf:6:8: expected `=` or `=/`, but found `SP`
          tail SP
               ^

    1 rule, 0 examples: 2 faults
    """
  expect_report(draft, printed, [Given { text: standard }])
}

test "a standard's malformed example is only a fault if it may hold rules" with scenarios {
  draft = """
    # One

    ```abnf
    a = <b, see [S]>
    ```

    ```abnf9110
    c = nope
    ```

    ```example-valid
    y
    ```

    ```text example
    y
    ```

    """
  standard = """
    # Base

    ```abnf
    b = "x"
    ```

    ```example-valid
    y
    ```

    ```abnf invalid
    b =/ "y"
    ```

    """
  printed = """
    draft.md:7:4: section "One": this block isn't checked: a block of rules begins with the word `abnf`
        ```abnf9110
           ^

    draft.md:11:4: section "One": expected `example valid` or `example invalid`
        ```example-valid
           ^

    s.md:11:4: section "Base": expected `example valid` or `example invalid`
        ```abnf invalid
           ^

    1 rule, 0 examples: 3 faults
    """
  expect_report(draft, printed, [Given { file_name: "s.md", text: standard }])
}

// --- Fences and stray rows ---

test "a block that's marked markdown may show an example" with scenarios {
  expect_report(
    after_one_rule("````markdown\n{wrong_example}\n````"),
    "1 rule, 0 examples: no faults",
  )
}

test "an example between two rows of tildes in other HTML is a fault" with scenarios {
  diagram = "<div>\n~~~~~~\n</div>\n"
  expect_report(after_one_rule("{diagram}\n{wrong_example}\n{diagram}"), """
    draft.md:11:4: section "One": this block isn't checked: it's inside another block
        ```example valid
           ^
        the outer block opens (section "One", line 8)

    1 rule, 0 examples: 1 fault
    """)
}

test "a diagram's row of tildes doesn't close the block that a stray row left open" with scenarios {
  example = "~~~example valid +each-line\nx\n~~~\ny\n~~~\n"
  diagram = "<artwork>\nclient\n~~~~~~\nserver\n</artwork>"
  expect_report(after_one_rule("{example}\n{diagram}"), """
    draft.md:11:4: section "One": this block has no closing fence
        ~~~
           ^

    1 rule, 1 example: 1 fault
    """)
}

test "a stray row in an indented example leaves its last row unclosed" with scenarios {
  example = "    ~~~example valid +each-line\n    x\n    ~~~\n    y\n    ~~~"
  expect_report(after_one_rule(example), """
    draft.md:11:8: section "One": this block has no closing fence
            ~~~
               ^

    1 rule, 1 example: 1 fault
    """)
}

test "a sound draft may have listings, comments and indented diagrams" with scenarios {
  text = """
    ~~~
    <pre>
    hi
    </pre>
    ~~~

    ~~~text
    <pre>
    ~~~

    <!-- one
    two --> <!-- three -->

    An example:

        ~~~example valid
        x
        ~~~

    A diagram:

        client
        ~~~~~~
    """
  expect_report(after_one_rule(text), "1 rule, 1 example: no faults")
}

test "a block or a comment that's left open ends with its quote" with scenarios {
  draft = """
    # One

    1. ```abnf
       a = "x"
       ```

    > ```example valid
    > x

    > <!--

    ```example valid
    y
    ```

    """
  expect_report(draft, """
    draft.md:7:6: section "One": this block has no closing fence
        > ```example valid
             ^
        its list, quote or indentation has ended (section "One", line 9)

    draft.md:10:3: section "One": this comment has no closing -->
        > <!--
          ^
        its list, quote or indentation has ended (section "One", line 11)

    draft.md:13:1: section "One": this example is marked valid, but `a` rejects it at character 1, "y"
        y
        ^
        expected "x" in `a` (section "One", line 4)

    1 rule, 1 example: 3 faults
    """)
}

test "an element that holds a block's closing row is read as any other" with scenarios {
  draft = """
    # One

    ```abnf
    a = "x"
    ```

    ~~~
    <sourcecode type="abnf">
    # ls
    ~~~
    </sourcecode>

    ```example valid
    y
    ```

    """
  expect_report(draft, """
    draft.md:7:4: section "One": this block has no closing fence
        ~~~
           ^

    draft.md:8:1: section "One": this element isn't checked: rules go in a fenced block that's marked abnf
        <sourcecode type="abnf">
        ^

    draft.md:14:1: section "One": this example is marked valid, but `a` rejects it at character 1, "y"
        y
        ^
        expected "x" in `a` (section "One", line 4)

    1 rule, 1 example: 3 faults
    """)
}

// --- HTML ---

test "a diagram in <artwork> hides no example, and has no headings" with scenarios {
  diagram = "<artwork>\n# x\n~~~~~~\n</artwork>\n"
  expect_report(after_one_rule("{diagram}\n{wrong_example}\n{diagram}"), """
    draft.md:13:1: section "One": this example is marked valid, but `a` rejects it at character 1, "y"
        y
        ^
        expected "x" in `a` (section "One", line 4)

    1 rule, 1 example: 1 fault
    """)
}

test "a diagram may follow <figure> or close itself, but has to be closed" with scenarios {
  figure = "<figure anchor=\"f\"><artwork><![CDATA[\n~~~~~~\n]]></artwork></figure>\n"
  text = "{figure}\n<artwork src=\"a.svg\"/>\n\n{wrong_example}\n{figure}\n<sourcecode>"
  expect_report(after_one_rule(text), """
    draft.md:14:1: section "One": this example is marked valid, but `a` rejects it at character 1, "y"
        y
        ^
        expected "x" in `a` (section "One", line 4)

    draft.md:21:1: section "One": this element has no closing </sourcecode>
        <sourcecode>
        ^

    1 rule, 1 example: 2 faults
    """)
}

test "an indented diagram is passed over, but is code after a blank line" with scenarios {
  text = """
    <figure>
    \t<artwork src="a.svg"/>
    \t<artwork>
    # ls
    ~~~~~~
    \t</artwork>
    </figure>

    Write this:

        <figure>
            <sourcecode type="abnf">

    ```example valid
    y
    ```
    """
  expect_report(after_one_rule(text), """
    draft.md:21:1: section "One": this example is marked valid, but `a` rejects it at character 1, "y"
        y
        ^
        expected "x" in `a` (section "One", line 4)

    1 rule, 1 example: 1 fault
    """)
}

test "an <artwork> whose /> is on its second line hides no example silently" with scenarios {
  text = "<artwork src=\"a.svg\"\n  alt=\"x\"/>\n\n{wrong_example}\n<artwork>\nhi\n</artwork>"
  expect_report(after_one_rule(text), """
    draft.md:7:1: section "One": this element has no closing </artwork>
        <artwork src="a.svg"
        ^

    1 rule, 0 examples: 1 fault
    """)
}

test "an open comment or <pre> isn't closed by the end of a later one" with scenarios {
  comments = "<!-- todo\n\n{wrong_example}\nSome text. <!-- a note -->\n"
  elements = "<pre>\nhi\n\n{wrong_example}\n<div>\n    <pre>\nhi\n    </pre>\n</div>"
  expect_report(after_one_rule("{comments}\n{elements}"), """
    draft.md:7:1: section "One": this comment has no closing -->
        <!-- todo
        ^

    draft.md:15:1: section "One": this element has no closing </pre>
        <pre>
        ^

    1 rule, 0 examples: 2 faults
    """)
}

test "rules in an element are a fault, and aren't read" with scenarios {
  expect_report(after_one_rule("<sourcecode type=\"abnf\">\nb = nope\n</sourcecode>"), """
    draft.md:7:1: section "One": this element isn't checked: rules go in a fenced block that's marked abnf
        <sourcecode type="abnf">
        ^

    1 rule, 0 examples: 1 fault
    """)
}

test "rules in an element that's indented after <figure> are a fault" with scenarios {
  figure = """
    <figure>
        <name>More rules</name>
        <sourcecode type="abnf">
    b = nope
        </sourcecode>
    </figure>
    """
  expect_report(after_one_rule(figure), """
    draft.md:9:5: section "One": this element isn't checked: rules go in a fenced block that's marked abnf
            <sourcecode type="abnf">
            ^

    1 rule, 0 examples: 1 fault
    """)
}

// --- The examples in README.md ---

const readme: Str = embed "../README.md"
const samples = embed "../sample/"

// The text of each of its blocks that has this fence and this word.
fn readme_blocks(fence: Str, info: Str) -> List<Text> {
  parts = readme.split_text("\n{fence}{info}\n").list()
  parts[1..].map(part => part.cut_text("\n{fence}\n").0 + "\n")
}

test "README.md's commands print just what it shows" with scenarios {
  sessions = readme_blocks("```", "console")
  expect sessions.size == 3

  with_draft("", () => {
    for (name, bytes) in samples { write_file("sample/{name}", bytes) }
    for session in sessions {
      (command, printed) = session.cut('\n')
      expect run_command(command.trim_prefix("$ tmp/draftcheck ")).stdout == printed
    }
  })
}

test "README.md's drafts pass" with scenarios {
  drafts = readme_blocks("````", "markdown")
  expect drafts.size == 2

  with_draft("", () => {
    for draft in drafts { expect run_command("-", input: draft).exit_code == 0 }
  })
}
