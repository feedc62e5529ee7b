// chances [FILE...]
//
// Reads a model, solves it and prints the answers. Only this module does any input or output.
import cli
import io
import ./checks
import ./model { Mistake, Model }
import ./results { Impossible, Request, TooLarge }
import ./settings { Unusable }
import ./parser
import ./report
import ./solve
import ./typos { Typo }

const million = 1_000_000

type Millions = Int where 1 <= it <= 4000

// Works out the exact chance of each query in a model of uncertain facts and rules.
data Options {
  files: List<cli.FileOrDash>,  // the parts of the model, or standard input if there are none
  explanations: Size = 3,       // list the N leading explanations of each answer
  facts: Size = 3,              // list the N facts that matter most to each answer
  limit: Millions = 20,         // refuse a model that takes more than N million steps

  // give a fact or an alternative another chance for this run, as in --set 'jammed(gate)=0.5%'.
  // All other chances stay as written, and each choice still has to add up to 1
  set: List<cli.AnyText>,
}

Options is cli.Cli {
  files as "FILE",
  explanations as "-e --explanations N",
  facts as "-f --facts N",
  limit as "--limit N",
  set as "--set FACT=CHANCE"
}

table Exit     | code: u8 {
  mistake      | 1
  io_failed    | 2
  wrong_option | 2
  impossible   | 3
  too_large    | 4
}

data NothingAsked {}

fn read_part(edit written: Model, path: Path?, source: Str) {
  bytes = io.reader_or_stdin(path).read_all()

  // A stray byte is harmless in a comment, and anywhere else the parser refuses it.
  parser.read_into(edit written, source, bytes.utf8_lossy())
}

fn run(options: Options) {
  // The written model is solved with the settings' chances, and the report is given their changes.
  claim before settings.read(given) { given == options.set.map(typed => typed.text()) }
  claim before settings.apply(given, model, _) {
    (last settings.read returned all and identical(given, all))
      and last checks.check returned passed
      and model == passed
  }

  claim before solve.solve(given, _) { last settings.apply returned (tried, _) and given == tried }
  claim before report.solution_text(given, _) {
    last settings.apply returned (_, made) and given == made
  }

  given_settings = settings.read(options.set.map(typed => typed.text()))
  var written = Model {}
  if options.files.is_empty() { read_part(edit written, none, "-") }
  for file in options.files { read_part(edit written, file.path(), file.text()) }
  if written.queries.is_empty() and written.observations.is_empty() { fail NothingAsked {} }

  request = Request {
    steps: options.limit * million,
    explanations: options.explanations,
    facts: options.facts,
  }

  as_written = checks.check(written)
  likely_typos = typos.find(as_written.model)
  (checked, changes) = settings.apply(
    given_settings, as_written, request.steps,
  ) catch TooLarge(too_large) {
    warn_of(likely_typos)
    fail too_large
  }

  solution = solve.solve(checked, request) catch failure {
    if failure is Mistake(mistake) and settings.blame(changes, mistake) is some(unusable) {
      fail unusable
    }

    // The solver finds some mistakes too, and a mistake gets no message but its own.
    if failure is not Mistake(_) { warn_of(likely_typos) }
    fail failure
  }

  warn_of(likely_typos)
  text = report.solution_text(changes, solution)
  io.with_stdout(add => add(text))
}

fn warn_of(likely_typos: [Typo]) {
  lines = likely_typos.map(typo => "chances: {typo.text()}")
  if not lines.is_empty() { io.print_error(lines.join("\n")) }
}

fn stop(exit: Exit, message: Str) -> u8 {
  io.print_error("chances: {message}")
  exit.code
}

fn main() -> u8 {
  options = cli.read<Options>("chances") catch e { return cli.report(e) }
  run(options) catch failure {
    return match failure {
      io.Error(error) => stop(:io_failed, error.unquoted())
      Mistake(mistake) => stop(:mistake, mistake.text())
      Unusable(unusable) => stop(:wrong_option, report.unusable_text(unusable))
      NothingAsked(_) => stop(:mistake, "the model asks nothing: add a line like \"query flood.\"")
      Impossible(impossible) => stop(:impossible, report.impossible_text(impossible))
      TooLarge(too_large) => stop(:too_large, report.too_large_text(too_large))
    }
  }

  0
}
