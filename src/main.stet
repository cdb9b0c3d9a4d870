// The command: it reads a draft and its standards, checks the draft and prints the report.
import cli
import error
import io
import ./checker
import ./report
import ./standards { Library }

// Checks the ABNF rules in a Markdown draft, and tries the draft's examples against them.
// Exits with 0 if there are no faults, 1 if there are some, and 2 if it couldn't check.
data Options {
  draft: cli.FileOrDash,  // the draft, or - for standard input
  start: List<Text>,  // a rule that messages start from, in place of the draft's first rule
  given: List<(Text, cli.File)>,  // a standard, whose rules can be cited as <rule, see [LABEL]>
  extends: Text?,  // the given standard whose rules the draft can use by name, and add to
  verbose: Bool,  // also show the examples that are as they're marked
}

Options is cli.Cli {
  draft as "DRAFT",
  start as "-s --start RULE",
  given as "--with LABEL=FILE",
  extends as "--extends LABEL",
  verbose as "-v --verbose"
}

const byte_order_mark = "\u{feff}"

fn text_of(take contents: List<u8>) -> Text {
  if contents.utf8() is none {
    line = contents.split('\n').list().find_where(line => line.utf8() is none)
    fail error.other("line {(line else panic("some line is at fault")) + 1} isn't UTF-8")
  }

  if contents.starts_with(byte_order_mark) { contents.remove_range(0, byte_order_mark.size) }
  contents.into_text() else panic("it's UTF-8")
}

fn read_library(draft: Str, options: Options) -> Library {
  var library = Library(draft)
  for (label, file) in options.given {
    contents = io.read(file.path())
    text = text_of(contents) catch e { fail error.other("{file}: {e}") }
    library.add(label, file.text(), text) catch refusal {
      fail error.other(match refusal {
        :repeated_label => "--with: the label {label} is given twice"
        :no_rules => "{file}: this standard has no rules"
      })
    }
  }

  if options.extends is some(label) {
    library.set_base(label) catch _ {
      fail error.other("--extends: no standard is given with the label {label}")
    }
  }

  library
}

// Returns the first value of `--with` that lacks its label or its file.
fn malformed_standard() -> Text? {
  var follows_option = false
  for argument in Env.args() {
    value: Str? = if follows_option { argument } else { argument.strip_prefix("--with=") }
    if value is some(given) and given.cut('=') is ("", _) | (_, none | some("" | "-")) {
      return given
    }

    follows_option = argument == "--with"
  }

  none
}

// `cli.report` never shows an option's value, so it wouldn't say which standard is wrong.
fn report_usage(e: cli.Error) -> u8 {
  if e.reason is :no_pair | :no_path
      and e.name == "--with"
      and malformed_standard() is some(given) {
    return io.report(2, "draftcheck: --with takes LABEL=FILE, and not {given}")
  }

  cli.report(e)
}

fn main() -> u8 {
  // Once it has its options, it only exits with 0 after a check that found no faults, and with 1
  // after one that found some.
  claim if result == 0 {
    cli.read failed _ or any checker.check(_, _, _, _) returned found { found.faults.is_empty() }
  }

  claim if result == 1 {
    cli.read failed _
      or any checker.check(_, _, _, _) returned found { not found.faults.is_empty() }
  }

  claim checker.check.calls.size <= 1

  // What's checked is all that was read, and what's reported is what the check found.
  claim before checker.check(_, checked, _, _) {
    any io.Reader.read_all returned bytes {
      bytes == checked.bytes or bytes == byte_order_mark.bytes + checked.bytes
    }
  }

  claim before checker.check(_, _, starts, _) {
    any cli.read<Options> returned given { given.start == starts }
  }

  // Each standard that's given is read in full, and is in the library that's checked.
  claim before standards.Library.add(_, _, _, text) {
    any io.read returned bytes {
      bytes == text.bytes or bytes == byte_order_mark.bytes + text.bytes
    }
  }

  claim before checker.check(_, _, _, library) {
    any cli.read<Options> returned options {
      library.standards.size == options.given.size
        and (library.base is none) == (options.extends is none)
    }
  }

  claim before report.write(reported, shown_library, _) {
    any checker.check(_, checked, _, library) returned found {
      reported.draft.text == checked and identical(library, shown_library) and found == reported
    }
  }

  // It doesn't exit with 0 or 1 unless the whole report was written.
  claim before io.write_stdout(printed) {
    any report.write returned written { printed == written.bytes }
  }

  claim if result <= 1 { cli.read failed _ or io.write_stdout returned _ }

  options = cli.read<Options>("draftcheck", reject_repeats: true) catch e { return report_usage(e) }
  contents = io.reader_or_stdin(options.draft.path()).read_all() catch e {
    return io.report(2, "draftcheck: {e}")
  }

  draft = text_of(contents) catch e { return io.report(2, "draftcheck: {e}") }
  library = read_library(draft, options) catch e { return io.report(2, "draftcheck: {e}") }
  findings = checker.check(options.draft.text(), draft, options.start, library) catch unknown {
    return io.report(2, "draftcheck: --start: the draft has no rule named {unknown.name}")
  }

  report_text = report.write(findings, library, options.verbose)
  io.write_stdout(report_text) catch e {
    return io.report(2, "draftcheck: the report is incomplete: {e}")
  }

  if findings.faults.is_empty() { 0 } else { 1 }
}
