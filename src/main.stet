// The command: it reads a draft, checks it and prints the report.
import cli
import io
import ./checker
import ./report

// Checks the ABNF rules in a Markdown draft, and tries the draft's examples against them.
// Exits with 0 if there are no faults, 1 if there are some, and 2 if it couldn't check.
data Options {
  draft: cli.FileOrDash,  // the draft, or - for standard input
  start: List<Text>,      // a rule that messages start from, in place of the draft's first rule
  verbose: Bool,          // also show the examples that are as they're marked
}

Options is cli.Cli {
  draft as "DRAFT", start as "-s --start RULE", verbose as "-v --verbose"
}

const byte_order_mark = "\u{feff}"

fn main() -> u8 {
  // Once it has its options, it only exits with 0 after a check that found no faults, and with 1
  // after one that found some.
  claim if result == 0 {
    cli.read failed _ or any checker.check(_, _) returned found { found.faults.is_empty() }
  }

  claim if result == 1 {
    cli.read failed _ or any checker.check(_, _) returned found { not found.faults.is_empty() }
  }

  claim checker.check.calls.size <= 1

  // What's checked is all that was read, and what's reported is what the check found.
  claim before checker.check(checked, _) {
    any io.Reader.read_all returned bytes {
      bytes == checked.bytes or bytes == byte_order_mark.bytes + checked.bytes
    }
  }

  claim before checker.check(_, starts) {
    any cli.read<Options> returned given { given.start == starts }
  }

  claim before report.write(_, shown, reported, _) {
    any checker.check(checked, _) returned found { checked == shown and found == reported }
  }

  // It doesn't exit with 0 or 1 unless the whole report was written.
  claim before io.write_stdout(printed) {
    any report.write returned written { printed == written.bytes }
  }

  claim if result <= 1 { cli.read failed _ or io.write_stdout returned _ }

  options = cli.read<Options>("draftcheck") catch e { return cli.report(e) }
  contents = io.reader_or_stdin(options.draft.path()).read_all() catch e {
    return io.report(2, "draftcheck: {e}")
  }

  text = contents.utf8() else {
    line = contents.split('\n').list().find_where(line => line.utf8() is none)
    return io.report(
      2,
      "draftcheck: line {(line else panic("some line is at fault")) + 1} isn't UTF-8",
    )
  }

  draft = text.trim_prefix(byte_order_mark)
  findings = checker.check(draft, options.start) catch unknown {
    return io.report(2, "draftcheck: --start: the draft has no rule named {unknown.name}")
  }

  io.write_stdout(report.write(options.draft.text(), draft, findings, options.verbose)) catch e {
    return io.report(2, "draftcheck: the report is incomplete: {e}")
  }

  if findings.faults.is_empty() { 0 } else { 1 }
}
