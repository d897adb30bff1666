// The command line. Only this module reads or writes anything.
import cli
import io
import system
import ./cdn
import ./comparison
import ./findings
import ./limits { Depth, FamilyCount, Limits, Long }
import ./report
import ./rewrite
import ./site { Site }
import ./verdicts { Versions }
import ./vocabulary { Vocabulary }

// Finds the redirects that go nowhere in a file of routing rules.
data Options {
  depth: Depth = 20,          // call a chain unresolved if it needs more than N redirects
  long: Long = 2,             // propose a shortcut for a chain of N redirects or more
  families: FamilyCount = 3,  // list or shorten up to N families for each finding
  command: Command,
}

type Command =
  | check(rules: cli.FileOrDash)  // report unreachable rules, loops, dead ends and long chains
  // show where an address or a pattern's addresses go
  | trace(rules: cli.FileOrDash, pattern: Text)
  | shorten(rules: cli.FileOrDash)    // print the rules with the proposed shortcuts in place
  | shortcuts(rules: cli.FileOrDash)  // print just the shortcuts, as a file of rules for a CDN
  // report the addresses that break, or lose, change or gain a page, between two versions
  | compare(old: cli.FileOrDash, new: cli.FileOrDash)

Options is cli.Cli {
  depth as "--depth N", long as "--long N", families as "--families N", command as "COMMAND"
}

const exit_problems: u8 = 1
const exit_bad_input: u8 = 2
const exit_output_lost: u8 = 3

data Outcome { output: Text, exit_code: u8 = 0 }
data BadInput { message: Text }

fn run(options: Options) -> Outcome {
  // Against no rules at all, no page could be lost.
  claim before comparison.compare(versions, _) { versions.was.rules.size > 0 }

  limits = Limits { depth: options.depth, long: options.long, families: options.families }
  match options.command {
    :check(file) => {
      site = parse(file, read(file))
      found = findings.find_problems(site.book, limits)
      name = "{system.unquoted_line(file.text())}"
      Outcome {
        output: report.check_report(name, site, found, limits.depth),
        exit_code: if found.is_empty() { 0 } else { exit_problems },
      }
    }
    :trace(file, pattern_text) => {
      var site = parse(file, read(file))
      pattern = site.notation.read_pattern(pattern_text) catch e {
        fail BadInput { message: "in the pattern: {e.message}" }
      }

      Outcome { output: report.trace_report(site, pattern, limits.depth) }
    }
    :shorten(file) => {
      text = read(file)
      Outcome { output: rewrite.shorten(text, parse(file, text), limits) }
    }
    :shortcuts(file) => Outcome { output: cdn.shortcuts_file(parse(file, read(file)), limits) }
    :compare(old_file, new_file) => {
      if old_file.path() is none and new_file.path() is none {
        fail BadInput { message: "only one of the two files can be `-`" }
      }

      was = parse(old_file, read(old_file))
      if was.book.rules.is_empty() {
        fail BadInput {
          message: "{old_file.text()}: it has no rules, so there's nothing to compare with",
        }
      }

      now = parse(new_file, read(new_file), was.notation.vocabulary)
      found = comparison.compare(Versions { was: was.book, now: now.book }, limits)
      Outcome {
        output: report.compare_report(was, now, found),
        exit_code: if comparison.is_harmful(found) { exit_problems } else { 0 },
      }
    }
  }
}

fn read(file: cli.FileOrDash) -> Text {
  bytes = io.reader_or_stdin(file.path()).read_all() catch e { fail BadInput { message: "{e}" } }
  bytes.into_text() else fail BadInput { message: "{file.text()}: it isn't UTF-8 text" }
}

fn parse(file: cli.FileOrDash, text: Str, take words: Vocabulary = Vocabulary.new()) -> Site {
  site.read_site(text, words) catch e {
    fail BadInput { message: "{file.text()}:{e.line}: {e.message}" }
  }
}

fn main() -> u8 {
  options = cli.read<Options>("redirects") catch e { return cli.report(e) }
  outcome = run(options) catch e {
    return io.report(exit_bad_input, "redirects: {system.unquoted_line(e.message)}")
  }

  io.with_stdout(add => add(outcome.output)) catch e {
    return io.report(exit_output_lost, "redirects: the output is incomplete: {e}")
  }

  outcome.exit_code
}
