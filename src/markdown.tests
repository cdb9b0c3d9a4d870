import ./drawn_elements { Element }
import ./drawn_margins { Nest }
import ./helpers { Holder }

fn titles(draft: Str) -> List<Text> { read(draft).headings.map(heading => heading.text) }

// Writes each block as its info and its lines, with bars between.
fn blocks(draft: Str) -> List<Text> {
  read(draft).blocks
    .map(block => ([block.info.text] + block.lines.map(line => line.text)).join("|"))
}

test "headings are found in both styles, without their decoration" {
  expect titles("# 1. One\n\n## Two ## \n### C#\nThree\n===\nFour \{#four}\n---\n")
    == ["1. One", "Two", "C#", "Three", "Four"]
}

test "a title keeps its own braces, and blanks around its marks make no difference" {
  expect titles(`# The {#var} and {+var}`) == [`The {#var} and {+var}`]
  expect titles(`# The {#var} form {#fragments}`) == [`The {#var} form`]
  expect titles("# Two\t##") == ["Two"]
  expect titles(each("--- \ntitle: A\n---\n", "---\n# comment\n... \n")).is_empty()
}

test "lines that only look like headings aren't" {
  expect titles("#hash\n    # code\n\n---\n- item\n---\n```\n# inside\n```\n").is_empty()
  expect titles("---\ntitle: A\n# comment\nipr: none\n---\n# Real\n") == ["Real"]
  expect titles("---\n# comment\n...\n####### Seven\n###### Six\n") == ["Six"]
}

test "an underlined title may be indented a little" {
  expect titles(" One\n===\n- item\n\nTwo\n---\n   Three\n   ---\n") == ["One", "Two", "Three"]
}

test "dashes don't make a title of a rule, a list, a quote or code" {
  above = each("---", "* * *", "- a\nb", "- a\n  b", "- a\n\n  b", "> a\nb", "    a", "\ta")
  expect titles("\n{above}\n---\n").is_empty()
}

test "a title is found just if the list or the quote before it has ended" {
  expect titles(each("> a\n>\nOne\n===\n", "> a\n\n One\n===\n", "- # a\nOne\n---\n")) == ["One"]
  expect titles("1. a\n   ```x\n   ```\n   b\n---\n").is_empty()
}

test "dashes that are indented as code underline nothing" {
  expect titles("Name\n    ----\n").is_empty()
}

test "a rule on the first line doesn't hide the headings after it" {
  expect titles(each("---\n# One\n", "---\n# One\n```\n```\n---\n", "---\n\n# One\n\n---\n"))
    == ["One"]
}

test "blocks are found with either fence, and with either line ending" {
  expect blocks("```abnf\na\n\n b\n```\n~~~~ x y \r\n~~~\r\n```\r\n~~~~~")
    == ["abnf|a|| b", "x y|~~~|```"]
}

test "a block in a list or a quote loses just its margin" {
  expect blocks("1. ```abnf\n   a\n    b\n   ```\n") == ["abnf|a| b"]
  expect blocks("> ```abnf\n> > a\n>\n> ```\n") == ["abnf|> a|"]
  expect blocks("      ```abnf\n      > a\n    b\n      ```\n") == ["abnf|> a|b"]
}

test "a block that's indented as code ends where the code does" {
  expect read("      ```abnf\n      > a\n  b\n      ```\n").faults.first() == Fault {
    at: 9,
    message: "this block has no closing fence",
    notes: [Note { text: "its list, quote or indentation has ended", at: 24 }],
  }
}

test "a fence may follow any kind of list marker" {
  expect blocks("{each("- ", "* ", "+ ", "1.", "1)")} ```abnf\n   a\n   ```\n") == ["abnf|a"]
}

test "a fence that's indented four more spaces doesn't close a block" {
  expect blocks("```x\n    ```\n   ```\n") == ["x|    ```"]
}

test "inline code and comments hold no blocks" {
  expect blocks("```abnf``` is used\n<!--\n```abnf\na\n```\n-->\n<!-- x -->\n```b\n```") == ["b"]
}

test "a rule on the first line doesn't hide the blocks after it" {
  expect blocks("---\n```abnf\na\n```\n") == ["abnf|a"]
}

test "a missing fence is a fault, and doesn't hide the next block" {
  draft = "```text\na\n```abnf\nb\n```\n```c\n"
  expect blocks(draft) == ["abnf|b"]
  expect read(draft).faults.map(fault => fault.at) == [3, 27]
}

test "what's shown as indented code or in <pre> opens nothing, and has no headings" {
  shown =
    each("    +--+\n    ~~~~\n    +--+", "    <!--", "<pre>\n~~~~\n</pre>", "<pre>\n# a\n</pre>")
  draft = "{shown}\n\n```abnf\na\n```\n\n{shown}\n"
  expect blocks(draft) == ["abnf|a"] and titles(draft).is_empty() and read(draft).faults.is_empty()
}

test "other HTML hides no blocks, and nor does an unclosed <pre> go unnoticed" {
  expect blocks("{each("<details>", "<prefix>", "<pre>a</pre>")}\n```b\n```") == ["b"]
  expect read("<pre>\n```b\n```").faults
    == [Fault { at: 0, message: "this element has no closing </pre>" }]
}

test "only <artwork> and <sourcecode> count after <figure>, and only straight after it" {
  line = each(
    "<figure>",
    "<figure><pre>",
    "<figure><!--",
    "<figure><artworks>",
    "<figures><artwork>",
    "<figure><name>a</name><artwork>",
    "<figure title='><artwork>'>",
    "a <figure><artwork>",
    "    <figure><artwork>",
  )
  expect blocks("{line}\n```b\n```") == ["b"]
}

test "only <artwork> and <sourcecode> close themselves" {
  expect read(each("<pre />", "<script src='a'/>")).faults.map(fault => fault.at) == [0]
  expect read("{each("<artwork/>", "<figure><sourcecode/>")}\n---\n") == Outline {}
}

test "<pre> may be marked as ABNF too, but no other HTML" {
  expect read("<PRE class=abnf>\n").faults.map(fault => fault.message) == [
    "this element isn't checked: rules go in a fenced block that's marked abnf",
    "this element has no closing </pre>",
  ]
  expect read("> <pre lang=abnf>b = nope</pre>").faults.map(fault => fault.at) == [2]

  other = each(
    "<!-- abnf -->",
    "<script type=abnf></script>",
    "<style id=abnf></style>",
    "<textarea id=abnf></textarea>",
    "<div class=abnf>",
    "    <pre class=abnf>",
    "<!--\n<pre class=abnf>\n-->",
    "```xml\n<sourcecode type=abnf>\n```",
  )
  expect read(other).faults.is_empty()
}

test "an unclosed comment is a fault" {
  expect read("a\n<!--\n```abnf\n```\n").faults
    == [Fault { at: 2, message: "this comment has no closing -->" }]
}

test "lists and quotes change nothing in them, and hide nothing after them" (nests: List<Nest>) {
  draft = nests.map(nest => nest.text()).join("")
  expect blocks(draft) == nests.flat_map(nest => nest.blocks())
  expect titles(draft) == List.filled<Text>(nests.size, "Title")
  expect read(draft).faults.size == nests.count(nest => nest.is_unclosed())
}

table Piece | text: Str {
  fence     | "```"
  tildes    | "~~~"
  newline   | "\n"
  crlf      | "\r\n"
  space     | " "
  quote     | ">"
  bullet    | "- "
  number    | "1."
  hash      | "#"
  underline | "---"
  word      | "é"
}

test "every span is the draft's own text at its place" (pieces: List<Piece>) {
  draft = pieces.map(piece => piece.text).join("")
  outline = read(draft)
  for span in outline.headings + outline.blocks.flat_map(block => [block.info] + block.lines) {
    expect draft[span.at..span.end()] == span.text
  }
}

table Display | before: Str       | margin: Str | after: Str {
  spaces      | ""                | "    "      | ""
  tab         | ""                | "\t"        | ""
  in_list     | "- a\n"           | "      "    | ""
  in_quote    | ">"               | ">     "    | ""
  pre         | "<pre>"           | ""          | "</pre>"
  with_class  | "<PRE class=art>" | ""          | "a</PRE>"
  script      | "<script"         | ""          | "</script>"
  style       | " <style>"        | ""          | "</style>"
  textarea    | "<textarea>"      | ""          | "</textarea>"
}

table Art | text: Str {
  tildes  | "~~~~"
  ticks   | "````"
  comment | "<!--"
  pre     | "<pre>"
  hash    | "# a"
  word    | "a"
  dashes  | "----"
  nested  | "> - ~~~"
  blank   | ""
}

test "no display changes what's found after it" (displays: List<(Display, List<Art>)>) {
  var draft = "", left_open = 0
  for (display, lines) in displays {
    if display is :pre | :with_class { left_open += lines.count(line => line == :pre) }
    shown = lines.map(line => "{display.margin}{line.text}\n").join("")
    draft.add("{display.before}\n{shown}{display.after}\nTitle\n===\n```top\n```\n")
  }

  expect blocks(draft) == List.filled<Text>(displays.size, "top")
  expect titles(draft) == List.filled<Text>(displays.size, "Title")
  expect read(draft).faults.map(fault => fault.message)
    == List.filled<Text>(left_open, "this element has no closing </pre>")
}

test "nothing counts in an element, and all does after it" (drawn: List<(Element, List<Art>)>) {
  var draft = ""
  for (element, lines) in drawn {
    shown = element.around(lines.map(line => line.text).join("\n"))
    draft.add("{shown}Title\n===\n```top\n```\n")
  }

  expect blocks(draft) == List.filled<Text>(drawn.size, "top")
  expect titles(draft) == List.filled<Text>(drawn.size, "Title")
  expect read(draft).faults.is_empty()
}

test "an element with no closing tag is a fault, unless it closes itself" (element: Element) {
  places: List<Int> = if element.closes_itself() { [] } else { [element.at()] }
  expect read(element.opening()).faults.map(fault => fault.at) == places
}

test "an open element ends at the next of its name" (first: Element, second: Element) {
  if first.closes_itself() or first.is_artwork() != second.is_artwork() { return }

  outline = read("{first.opening()}{second.around("~~~")}```top\n```\n")
  expect outline.faults.map(fault => fault.at) == [first.at()]
  expect outline.blocks.map(block => block.info.text) == ["top"]
}

test "no other line ends an element early" {
  (name, line) = each(
    ("artwork", "<sourcecode>"),
    ("artwork", "<artworks>"),
    ("artwork", "an <artwork>"),
    ("sourcecode", "<figure><artwork>"),
    ("pre", "<figure><pre>"),
    ("pre", "<!--"),
  )
  expect read("<{name}>\n{line}\n# a\n</{name}>\n") == Outline {}
}

test "an element that's marked as ABNF is a fault, however it's written" (element: Element) {
  attribute = each(`type="abnf"`, "type=ABNF", "src='a.Abnf9110'")
  outline = read(element.marked(attribute, "```abnf\nb = nope\n```"))
  expect outline.faults.map(fault => fault.at) == [element.at()] and outline.blocks.is_empty()
}

table Indent | text: Str {
  flush      | ""
  three      | "   "
  four       | "    "
  tab        | "\t"
  deep       | " \t      "
}

// These add no indentation or HTML of their own to a line's.
type PlainHolder = Holder where not it.is_code and it is not (:indented | :in_html)

// `@` stands for the indentation.
table Markup | text: Str {
  words      | "@a"
  tag        | "@<name>a</name>"
  remark     | "@<!-- a -->"
  comment    | "@<!--\n# a\n\n~~~\n@-->"
  pre        | "@<pre>\n# a\n~~~\n</pre>"
  script     | "@<script>\n```b\n@</script>"
  picture    | "@<artwork src='a'/>"
  diagram    | "@<figure><artwork>\n# a\n\n~~~\n@</artwork>"
  rules      | "@<sourcecode type=abnf>\nb = nope\n@</sourcecode>"
}

test "HTML is read the same, however it's indented" (
  holder: PlainHolder,
  parts: List<(Indent, Markup)>,
) {
  lines = ["<figure>"] + parts.map(((indent, markup)) => markup.text.replace("@", indent.text))
  draft = holder.holding(lines.join("\n")) + "\n\n# Title\n"
  outline = read(draft)
  expect outline.faults.map(fault => draft[fault.at..].cut('\n').0)
    == List.filled<Str>(parts.count(part => part.1 == :rules), "<sourcecode type=abnf>")
  expect titles(draft) == ["Title"] and outline.blocks.is_empty()
}

// Lines that end with text or HTML, or else with something that indented code may follow.
table Before    | text: Str                      | is_text: Bool {
  words         | "a"                            | true
  carried_on    | "a\n    b"                     | true
  quoted        | "> a"                          | true
  tag           | "<div>"                        | true
  comment       | "<!-- a -->"                   | true
  pre           | "<pre>\n\n    </pre>"          | true
  tag_after     | "<!-- a -->\n    <div>"        | true
  words_after   | "<artwork/>\n    a"            | true
  list_after    | "<artwork/>\n    - a\n      b" | true
  among_words   | "a\n    <!-- b -->\n    c"     | true
  blank         | "<div>\n"                      | false
  blanks        | "<artwork/>\n    "             | false
  heading       | "<div>\n# a"                   | false
  underline     | "a\n==="                       | false
  rule          | "***"                          | false
  fence         | "<div>\n```\n```"              | false
  code          | "<div>\n\n    <div>"           | false
  code_after    | "<!-- a -->\n    a"            | false
  code_in_quote | "a\n>     b"                   | false
}

test "what's indented counts just if it follows text or HTML that isn't code" {
  before = each(Before.all)
  head = "{before.text}\n{each(Indent.four, :tab, :deep).text}"
  opening = each("<!--", "<pre>", "<script>", "<style>", "<textarea>", "<artwork>", "<sourcecode>")
  places: List<Int> = if before.is_text { [head.size] } else { [] }
  expect read(head + opening).faults.map(fault => fault.at) == places
}

test "a row with no words opens nothing if it's indented after text or HTML" {
  expect read("{each(Before.all).text}\n    ~~~\n").faults.is_empty()
}

test "a fence in an indented list has the same margin, even straight after HTML" {
  above = each("", "<artwork/>")
  expect blocks("{above}\n    - a\n      ~~~b\n      x\n         ~~~\n") == ["b|x"]
}

test "a tag after an indented quote mark or list marker opens nothing" {
  marker = each(">", "-")
  expect read("{each("a", "<artwork/>")}\n    {marker} a\n    {marker} <pre>\n").faults.is_empty()
}

table Kind   | opening: Str    | closing: Str {
  comment    | "<!--"          | "-->"
  pre        | "<pre>"         | "</pre>"
  script     | "<SCRIPT"       | "</script>"
  style      | "<style id=a>"  | "</style>"
  textarea   | "<textarea>"    | "</textarea>"
  artwork    | "<artwork>"     | "</artwork>"
  sourcecode | "<sourcecode\t" | "</sourcecode>"
}

// A comment or an element, which ends on its own line, on a later one or not at all.
data Later {
  before: Before,
  holder: PlainHolder,
  indent: Indent,
  is_one_line: Bool,
  is_closed: Bool,
}

fn Later.text(self, kind: Kind) -> Text {
  gap: Text = if @is_one_line { " " } else { "\n{@holder.margin}" }
  closing = if @is_closed { kind.closing } else { "" }
  "{@holder.first}{@indent.text}{kind.opening}{gap}{closing}\n"
}

test "what's left open is a fault, whatever of its kind follows" (kind: Kind, rest: List<Later>) {
  var draft = "{kind.opening}\n```hidden\n```\n"
  for later in rest { draft.add("{later.before.text}\n{later.text(kind)}") }

  expect read(draft).faults.first()
    == Fault { at: 0, message: read(kind.opening).faults[0].message }
}

test "what's left open ends at the next of its kind" (kind: Kind, later: Later) {
  head = "{kind.opening}\n# Hidden\n"
  rest = "{each("a", "")}\n{later.text(kind)}\n# Title\n```top\n```\n"
  outline = read(head + rest)
  alone = read(rest, start: head.size)
  expect outline == Outline { ..alone, faults: read(head).faults + alone.faults }
}

test "a comment is left open just if a later <!-- comes before its -->" {
  (line, is_open) = each(
    ("a <!-- b -->", true),
    ("a `<!--`\n-->", true),
    ("<!-->", true),
    ("a --> <!-- b -->", false),
    ("a --><!--", false),
    ("<!- -->", false),
  )
  places: List<Int> = if is_open { [0] } else { [] }
  expect read("<!-- <!--\n{line}\n").faults.map(fault => fault.at) == places
}

test "a block with no words ends where what holds its closing row opens" (
  holder: PlainHolder,
  earlier: List<(Indent, Markup)>,
  element: Element,
) {
  // A row in a quote of its own can't close the block.
  if element.closes_itself() or element.is_quoted() { return }

  listed = ["<div>"] + earlier.map(((indent, markup)) => markup.text.replace("@", indent.text))
  head = holder.holding("~~~~\n{listed.join("\n")}\n")
  shown = each(
    element.around("~~~~\n# a"),
    element.marked("type=abnf", "~~~~"),
    element.opening("\n~~~~"),
  )
  rest = holder.carried_on(shown) + "\n\n# Title\n```top\n```\n"

  // The element and all that's after it are read as they would be with no block.
  unfenced = read(head.replace("~~~~", "text") + rest)
  unclosed = Fault { at: holder.first.size + 4, message: "this block has no closing fence" }
  faults = [unclosed] + unfenced.faults.filter(fault => fault.at >= head.size)
  expect read(head + rest) == Outline { ..unfenced, faults }
}

test "any other block may list HTML" {
  (info, listed) = each(
    ("text", "<pre>"),
    ("text", "<!--"),
    ("", "<pre>|a|</pre>"),
    ("", "<!--|-->"),
    ("", "<pre>|<pre>|</pre>"),
    ("", "<artwork/>"),
    ("", "<sourcecode type=abnf>|</sourcecode>"),
    ("", "<div>|# a"),
    ("", "a <pre>"),
    ("", "a||    <pre>"),
    ("", "- <pre>"),
    ("", "> <!--"),
  )
  draft = "~~~{info}\n{listed.replace("|", "\n")}\n~~~\n"
  expect blocks(draft) == ["{info}|{listed}"] and read(draft).faults.is_empty()
  expect titles(draft).is_empty()
}

table Word | text: Str {
  plain    | "é"
  sharp    | "C#"
  fragment | `{#var}`
  reserved | `{+var}`
}

test "a title is just its words, however it's decorated" (words: List<Word>, has_tabs: Bool) {
  title = words.map(word => "{word.text} ").join("") + each("a", `{a}`)
  anchor = each("", ` {#id}`, ` {#id .class}`)
  gap = if has_tabs { "\t" } else { " " }
  heading = each("#{gap}{title}{anchor}", "# {title}{gap}##{anchor}", "{title}{anchor}{gap}\n==")
  expect titles("---{gap}\nkey: value\n---{gap}\n{heading}{gap}\n") == [title]
}
