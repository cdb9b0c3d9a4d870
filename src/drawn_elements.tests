// Random elements of RFC XML, with their opening tags spelled in many ways. The word "abnf" comes
// up all around the first line of the tag, but is only in it once it's `marked`.

table Name   | opening: Str | closing: Str {
  artwork    | "artwork"    | "</artwork>"
  sourcecode | "sourcecode" | "]]></sourcecode></figure>"
  capitals   | "ArtWork"    | "</ARTWORK>"
}

// What comes before the element on its first line, and before each of its other lines.
table Lead   | first: Str                         | margin: Str {
  bare       | ""                                 | ""
  indented   | "   "                              | ""
  figure     | "<figure>"                         | ""
  blanks     | " <FIGURE > \t    "                | ""
  attributes | `<figure title="é > abnf" a='/>'>` | ""
  nested     | "> - <figure>"                     | ">   "
}

table Attribute | text: Str {
  plain         | ` type="ascii-art"`
  unquoted      | "\talt=it's"
  arrow         | ` alt="a -> é's"`
  like_an_end   | ` alt = '"/>'`
  blank         | " "
}

// How the opening tag goes on after those attributes.
table Ending  | text: Str          | is_closed: Bool {
  plain       | ">"                | false
  cdata       | "><![CDATA["       | false
  before_tag  | ">abnf<br/>"       | false
  later_line  | "\nsrc=\"abnf\"/>" | false
  closed      | "/>"               | true
  before_text | "/></figure> abnf" | true
}

pub data Element { lead: Lead, name: Name, attributes: List<Attribute>, ending: Ending }

pub fn Element.closes_itself(self) -> Bool { @ending.is_closed }

pub fn Element.is_artwork(self) -> Bool { @name is not :sourcecode }

pub fn Element.is_quoted(self) -> Bool { @lead is :nested }

// Where its `<` is.
pub fn Element.at(self) -> Int { @lead.first.size }

fn Element.tag_start(self) -> Text {
  "<{@name.opening}{@attributes.map(one => one.text).join("")}"
}

// Returns whole lines, with `rest` straight after the opening tag.
pub fn Element.opening(self, rest: Str = "") -> Text {
  @lead.first + (@tag_start() + @ending.text + rest).replace("\n", "\n{@lead.margin}") + "\n"
}

pub fn Element.around(self, contents: Str) -> Text {
  if @closes_itself() { @opening() } else { @opening("\n{contents}\n{@name.closing}") }
}

// Adds an attribute after the others.
pub fn Element.marked(self, attribute: Str, contents: Str) -> Text {
  var text = @around(contents)
  text.insert(@at() + @tag_start().size, " {attribute}")
  text
}
