// Random drafts whose faults are known beforehand. The writer notes the section, line and column of
// each fault as it writes it, and shares no code with the checker.
import ./helpers { Holder }

// In these tables, `@` stands for a number that's new in each part of the draft, and `^` comes
// just before a fault.
table Heading | text: Str {
  hashes      | "# §@"
  closed      | "   ###### §@ ## \{#anchor}"
  underlined  | "§@\n==="
  dashed      | "text\n\n  §@ \{#anchor}\n--"
}

// None of these has a heading, a rule or an example.
table Decoy | text: Str {
  prose     | "Née a@ = b, in ```abnf``` blocks.\n#@"
  rules     | "***\n---\n\n---"
  list      | "- # item\n  text\nmore\n---"
  code      | "    # code"
  comment   | "<!--\n# Old\n```abnf\nold = gone\n```\n-->"
  diagram   | "<figure><artwork>\n# x\n~~~~\ny\n===\n</artwork></figure>"
  other     | "```sh\n# comment\ntitle\n===\n```"
  quoted    | "````markdown\n```abnf\nshown = gone\n```\n````"
}

// The draft's first rule is `start = 1*DIGIT`.
table Content  | info: Str                          | text: Str                                 | rules: Int | examples: Int | words: Str {
  sound_rules  | "abnf"                             | "start =/ r@\n; é\n\nr@ = \"(\"\n  start" | 1          | 0             | ""
  undefined    | "ABNF"                             | "start =/ \"#@\" ^u@\n  ^u@"              | 0          | 0             | "never defined"
  unreachable  | "abnf"                             | "^r@ = s@\n^s@ = [r@]"                    | 2          | 0             | "can't be reached"
  endless      | "abnf x"                           | "start =/ r@\n  ^r@ = r@ SP"              | 1          | 0             | "can never finish"
  unreadable   | "abnf"                             | "start =/ \"#\" r@\nr@ = <é>\n  (SP^ ; é" | 1          | 0             | "expected `)`"
  nameless     | "abnf"                             | "^= SP"                                   | 0          | 0             | "expected a rule's name"
  prose        | "abnf"                             | "start =/ \"#\" 0<é> ^<@>"                | 0          | 0             | "is prose"
  redefined    | "abnf"                             | "^start = \"#@\""                         | 0          | 0             | "defined again"
  near_rules   | "^\{.abnf}"                        | "r@ = SP"                                 | 0          | 0             | "isn't checked"
  valid        | "example valid"                    | "@"                                       | 0          | 1             | ""
  invalid      | "example invalid start +each-line" | "x\n\n1x"                                 | 0          | 3             | ""
  not_valid    | "example valid +each-line"         | "1\n@^é1\n^"                              | 0          | 3             | "rejects it"
  not_invalid  | "example invalid +each-line"       | "x\n^@"                                   | 0          | 2             | "accepts it"
  continued    | "example valid +escapes"           | "1\\\n\\x32^\\x41"                        | 0          | 1             | "rejects it"
  bad_escape   | "example invalid +escapes"         | "é^\\q"                                   | 0          | 0             | "one of the escapes"
  unknown_rule | "example invalid ^u@"              | "x"                                       | 0          | 1             | "never defines"
  near_example | "^example-valid"                   | "1"                                       | 0          | 0             | "expected `example valid`"
}

// An ignored block that's put around another.
table Cover   | fence: Str | info: Str       | is_on_purpose: Bool {
  tildes      | "~~~~~~"   | ""              | false
  ticks       | "````"     | ""              | false
  later_word  | "~~~~~"    | "text markdown" | false
  longer_word | "````"     | "mdx"           | false
  markdown    | "~~~~~"    | "Markdown"      | true
  md          | "````"     | " MD title"     | true
}

type Part =
  | heading(Heading)
  | decoy(Decoy)
  | block(Content, Holder, has_tildes: Bool)
  | covered(Content, Holder, has_tildes: Bool, Cover, cover_holder: Holder)

table Opening  | text: Str {
  prose        | "text"
  rule         | "---"
  front_matter | "---\n# comment\ntitle: A\n---"
}

pub data Plan {
  opening: Opening,
  title: Heading?,
  parts: List<Part>,
  has_crlf: Bool,
  has_last_ending: Bool,
}

// `place` is how the fault's line in the report begins, and `words` are some of its message.
pub data KnownFault { place: Text, words: Text }

pub data Draft {
  lines: List<Text> = [],
  section: Text = "before the first section",
  faults: List<KnownFault> = [],
  rule_count: Int = 1,
  example_count: Int = 0,
}

// Adds some lines, and a blank one after them.
fn Draft.add(edit self, text: Str, words: Str = "") {
  for line in text.replace("@", "{@lines.size}").split('\n') {
    @lines.push(line.replace("^", ""))
    if line.cut('^') is (before, some(_)) {
      place = "{@lines.size}:{before.char_count() + 1}: {@section}: "
      @faults.push(KnownFault { place, words })
    }
  }

  @lines.push("")
}

// Adds some lines in which the checker reads this content.
fn Draft.add_read(edit self, text: Str, content: Content) {
  @add(text, content.words)
  @rule_count += content.rules
  @example_count += content.examples
}

fn Draft.add_heading(edit self, heading: Heading) {
  @section = "section \"§{@lines.size}\""
  @add(heading.text)
}

fn block_in(holder: Holder, fence: Str, info: Str, text: Str) -> Text {
  holder.holding("{fence}{info}\n{text}\n{fence}")
}

fn fence_with(has_tildes: Bool) -> Text {
  if has_tildes { "~~~~" } else { "```" }
}

pub fn Plan.draft(self) -> Draft {
  var draft = Draft {}
  draft.add(@opening.text)
  if @title is some(heading) { draft.add_heading(heading) }
  draft.add("```abnf\nstart = 1*DIGIT\n```")
  for part in @parts {
    match part {
      :heading(heading) => draft.add_heading(heading)
      :decoy(decoy) => draft.add(decoy.text)
      :block(content, holder, has_tildes) => draft.add_read(
        block_in(holder, fence_with(has_tildes), content.info, content.text),
        content,
      )
      :covered(content, holder, has_tildes, cover, cover_holder) => {
        draft.add("This ends any list.")
        fence = fence_with(has_tildes)

        // In indented code, a bare row opens nothing before the block, so that's read. But the row
        // after it is a fence.
        if cover.info == "" and cover_holder.is_code {
          inner = block_in(holder, fence, content.info, content.text)
          draft.add_read(cover_holder.holding("{cover.fence}\n{inner}"), content)
          draft.add("{cover_holder.margin}{cover.fence}^", "no closing fence")
          draft.add("This ends the code.")
        } else {
          info = (if cover.is_on_purpose { "" } else { " ^" }) + content.info.replace("^", "")
          inner = block_in(holder, fence, info, content.text.replace("^", ""))
          draft.add(block_in(cover_holder, cover.fence, cover.info, inner), "inside another block")
        }
      }
    }
  }

  draft
}

pub fn Plan.text(self) -> Text {
  text = @draft().lines.join(if @has_crlf { "\r\n" } else { "\n" })
  if @has_last_ending { text } else { text.trim_end() }
}

// A plan that has each kind of block in each margin, both bare and covered, after every kind of
// heading and decoy.
pub fn full_plan() -> Plan {
  var parts = List<Part>()
  for number, content in Content.all {
    parts.push(:heading(Heading.all[number % Heading.all.size]))
    parts.push(:decoy(Decoy.all[number % Decoy.all.size]))
    for turn, holder in Holder.all {
      parts.push(:block(content, holder, number % 2 == 0))
      cover = Cover.all[(number + turn) % Cover.all.size]
      cover_holder = Holder.all[number % Holder.all.size]
      parts.push(:covered(content, holder, number % 2 == 0, cover, cover_holder))
    }
  }

  Plan { opening: :front_matter, title: none, parts, has_crlf: false, has_last_ending: true }
}
