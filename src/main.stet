// agreement CODEBOOK LABELS
//
// Reports how consistently analysts labelled submissions.
import cli
import io
import system
import ./aliases { Aliases, Join }
import ./analysis { Analysis }
import ./codebook
import ./labels
import ./ranking { Top }
import ./report
import ./scoring { Threshold }
import ./sheet

// Measures how consistently analysts label submissions, by Krippendorff's alpha.
// Exits with 0 if every question passes, and with 1 if any doesn't.
data Options {
  codebook: cli.File,  // a CSV file with the columns question, kind and categories
  labels: cli.File,  // a CSV file with the columns submission, analyst, and one for each question
  threshold: Threshold = 0.8,  // the lowest alpha that passes
  top: Top = 5,  // how many entries each ranked list shows
  analysts: Bool,  // also show how each analyst compares with the others
  same: List<Join>,  // count two names as one analyst
}

Options is cli.Cli {
  codebook as "CODEBOOK",
  labels as "LABELS",
  threshold as "--threshold ALPHA",
  top as "--top N",
  analysts as "--analysts",
  same as "--same NAME=NAME"
}

type Failure = bad_input(Text) | output_lost(Text)

fn load<T: Owned>(
  file: cli.File,
  parse: fn(Str) -> T fails sheet.Problem | labels.UnknownAnalyst,
) -> T {
  text = io.read_text(file.path()) catch e { fail Failure.bad_input(e.unquoted()) }
  parse(text) catch e {
    fail Failure.bad_input(match e {
      sheet.Problem(problem) => "{file.text()}, line {problem.line}: {problem.message}"
      labels.UnknownAnalyst(unknown) =>
        "--same names \"{unknown.name}\", who is on no row of {file.text()}"
    })
  }
}

// Returns whether every question passed.
fn run(options: Options) -> Bool {
  // Each file is read whole, from where the command line said.
  claim before codebook.read(text) {
    any io.read_text(path, _) returned contents {
      path == options.codebook.path() and contents == text
    }
  }

  claim before labels.read(text, _, _) {
    any io.read_text(path, _) returned contents {
      path == options.labels.path() and contents == text
    }
  }

  // The labels are read with just the joins that were asked for.
  claim before labels.read(_, _, used) {
    any Aliases.new(joins) returned made { joins == options.same and identical(made, used) }
  }

  // What's analysed is what the files were read as, and what's reported is that analysis.
  claim before Analysis.new(asked, labelled, threshold, top, with_analysts) {
    any codebook.read(_) returned listed { identical(listed, asked) }
      and any labels.read(_, known, _) returned given {
        identical(known, asked) and given.submissions == labelled
      }
      and threshold == options.threshold
      and top == options.top
      and with_analysts == options.analysts
  }

  claim before report.text(_, shown) { last Analysis.new returned made and identical(made, shown) }
  claim if succeeds {
    any Analysis.new(_, _, _, _, _) returned made {
      result
        == (every finding in made.findings { scoring.reaches(finding.score, options.threshold) })
    }
  }

  // There's no verdict unless the whole report was written.
  claim if succeeds {
    any report.text(_, _) returned words { io.printed() == words.bytes }
  }

  questions = load(options.codebook, text => codebook.read(text))
  same = Aliases(options.same)
  read = load(options.labels, text => labels.read(text, questions, same))
  found = Analysis(questions, read.submissions, options.threshold, options.top, options.analysts)
  io.write_stdout(report.text(read, found)) catch e {
    fail Failure.output_lost("the report is incomplete: {e.text()}")
  }

  found.all_pass()
}

fn report_error(exit_code: u8, message: Str) -> u8 {
  io.report(exit_code, "agreement: {system.unquoted_line(message)}")
}

fn main() -> u8 {
  // Only a request for help, or a mistake in the options, ends without a run.
  claim run called or cli.read failed _
  claim before run(given) {
    last cli.read<Options> returned asked and identical(asked, given)
  }

  claim run called or any cli.report(_) returned code { result == code }
  claim every run(_) returned passed {
    result == if passed { 0 } else { 1 }
  }

  // A file that's refused, or a report that's lost, never looks like a verdict.
  claim every run(_) failed problem {
    result == if problem is :bad_input(_) { 2 } else { 3 }
  }

  options = cli.read<Options>("agreement") catch e { return cli.report(e) }
  all_pass = run(options) catch failure {
    return match failure {
      :bad_input(message) => report_error(2, message)
      :output_lost(message) => report_error(3, message)
    }
  }

  if all_pass { 0 } else { 1 }
}
