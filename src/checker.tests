import ./helpers { after_one_rule, findings_of, marked_text }
import ./report

// --- The sample ---

const sample: Str = embed "../sample/draft.md"

test "the sample's faults are found, whichever line ending it has" {
  draft = sample.replace("\n", each("\n", "\r\n"))
  expect marked_text(draft) == [",5", `list   = number "," list`, `list   = number "," list`]
}

test "the sample passes once it's mended" {
  findings = findings_of(sample.replace("21,5", "21.5").replace(`list   = number "," list`, ""))
  expect findings.faults.is_empty() and findings.passes.size == 3
}

test "an invalid example doesn't pass just because a rule is missing" {
  findings = findings_of(sample.replace("month = ", "mnoth = "))
  undecided = findings.faults.filter(fault => fault.message.contains("can't be checked"))
  expect undecided.size == 2 and findings.passes.size == 1
}

test "a damaged draft still gets a report" (changes: List<(u16, Char?)>, cut: u16?) {
  var chars = sample.char_list()
  for (position, replacement) in changes.first_items(20) {
    at = Int(position) % chars.size
    if replacement is some(char) { chars[at] = char } else { _ = chars.remove(at) }
  }

  if cut is some(size) { chars.truncate(Int(size) % chars.size) }
  draft = chars.map(char => "{char}").join("")
  findings = findings_of(draft)
  printed = report.write(findings, Library(draft), shows_passes: true)
  expect printed.lines().count(line => line.starts_with("draft.md:"))
    == findings.faults.size + findings.passes.size
}

// --- Lines and margins ---

test "a lone CR doesn't hide a rule or an example" {
  expect marked_text("~~~abnf\na = SP ; one\rb = missing\n~~~\n") == ["\rb = missing"]
  expect marked_text("~~~abnf\na = SP\n~~~\ntext\r~~~example valid\rx\r~~~\n")
    == ["\r~~~example valid\rx\r~~~"]
}

test "what's left open in a list or a quote doesn't hide the examples after it" {
  (before, after) = each(("- ~~~", "- b\n  ~~~"), ("> ~~~", "> ~~~"), ("> <!--", "a --> b"))
  draft = after_one_rule("{before}\n\n```example valid\ny\n```\n\n{after}")
  expect marked_text(draft).has("y")
}

test "an example in a list or a quote is the text that Markdown shows" {
  (block, marked) = each(
    (">```example invalid\n> x\n>```", "x"),
    ("> ```example invalid\n > x\n> ```", "x"),
    ("-\t```example invalid\n    x\n    ```", "x"),
    ("1.  ```example valid\n\t\tx\n    ```", "\tx"),
  )
  expect marked_text(after_one_rule(block)) == [marked]
}

// --- Where messages start ---

table Line        | text: Str       | rule: Str | adds_to_core: Bool {
  defined         | "a = SP"        | "a"       | false
  added_to        | "a =/ HTAB"     | "a"       | false
  undefined       | "b =/ WSP"      | "b"       | false
  replaced        | "DIGIT = ALPHA" | "digit"   | false
  core            | "WSP =/ %x0B"   | "wsp"     | true
  other_core      | "alpha =/ b"    | "alpha"   | true
  unreadable_core | "wsp =/ ("      | "wsp"     | true
}

fn expect_start(lines: [Line], rule: Str) {
  draft = "```abnf\n{lines.map(line => line.text).join("\n")}\n```\n```example invalid\n```"
  expect findings_of(draft) == findings_of(draft, starts: [rule])
}

test "additions to core rules don't change the start, wherever they are" (lines: List<Line>) {
  first = lines.first() else return
  own = lines.first_where(line => not line.adds_to_core) else return expect_start(lines, first.rule)
  expect_start(lines, own.rule)
  for at, moved in lines {
    if moved.adds_to_core {
      expect_start([moved] + lines[..at] + lines[at + 1..], own.rule)
    }
  }
}

test "a rule that replaces a core rule is the draft's own, and so are the additions to it" {
  expect marked_text("~~~abnf\nWSP =/ a\na = SP\nWSP = HTAB\n~~~").is_empty()
}
