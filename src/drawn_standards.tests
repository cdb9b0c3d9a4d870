// Spreads a random grammar over a draft and three standards, without changing what it means. Each
// file also has decoys: rules of its own with the names of those that it cites.
import ./model { Name, Pattern, Rules }

pub table Home | file_name: Str | before: Str        | after: Str {
  base         | "base.abnf"    | ""                 | ""
  markdown     | "markdown.md"  | "# é\n\n~~~abnf\n" | "~~~\n"
  bare         | "bare.abnf"    | "; é\n"            | ""
}

// `homes` says where each name's rule is, and `is_moved` whether the draft has each addition.
pub data Spread { rules: Rules, homes: [Home; 5], is_moved: [Bool; 3] }

// This is none for a core rule that no file changes.
fn Spread.home_of(self, name: Name) -> Home? {
  if @rules.bodies(name).is_empty() { none } else { @homes[Int(name)] }
}

// How each name is written in a file that has the rules of `home`.
fn Spread.spellings(self, home: Home) -> List<Text> {
  Name.all.map(name => match @home_of(name) {
    some(other) if other != home => "<{name.name}, see [{other.name}]>"
    else => "{name.name}"
  })
}

// Lists find `ows` by its name, so each file passes that on in place of a decoy.
fn Spread.decoys(self, home: Home) -> Text {
  cited = Name.all.filter(name => @home_of(name) is some(other) and other != home)
  cited
    .map(name => {
      body = if name == :ows { @spellings(home)[Int(name)] } else { "*OCTET" }
      "{name.name} = {body}\n"
    })
    .join("")
}

// A rule's first definition stays at home, even if it only adds to a core rule.
fn Spread.is_in_draft(self, name: Name, position: Int) -> Bool {
  position > 0 and @home_of(name) == :base and @is_moved[position - 1]
}

fn Spread.definitions(self, home: Home, in_draft: Bool) -> Text {
  var text = ""
  for name in Name.all {
    for position, body in @rules.bodies(name) {
      if @home_of(name) != home or @is_in_draft(name, position) != in_draft { continue }
      sign = if position == 0 and @rules.has_primary(name) { "=" } else { "=/" }
      text.add("{name.name} {sign} {body.abnf(@spellings(home))}\n")
    }
  }

  text + @decoys(home)
}

pub fn Spread.standard(self, home: Home) -> Text {
  home.before + @definitions(home, in_draft: false) + "unused = @broken\n" + home.after
}

// The first rule means what the grammar's `p` does, once the draft extends the base.
pub fn Spread.draft_rules(self) -> Text {
  "start = {Pattern.call(:p).abnf(@spellings(:base))}\n" + @definitions(:base, in_draft: true)
}
