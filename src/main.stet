// chances [FILE...]
//
// Reads a model, solves it and prints the answers. Only this module does any input or output.
import cli
import io
import ./checks { Checked }
import ./model { Mistake, Model }
import ./results { Impossible, Request, TooLarge }
import ./settings { Settings, Unusable }
import ./parser
import ./report
import ./solve
import ./typos { Typo }

const million = 1_000_000

type Millions = Int where 1 <= it <= 4000

// Works out the exact chance of each query in a model of uncertain facts and rules.
data Options {
  files: List<cli.FileOrDash>,  // the parts of the model, or standard input if there are none
  explanations: Size = 3,       // list the N leading explanations of each answer
  facts: Size = 3,              // list the N facts that matter most to each answer
  limit: Millions = 20,         // refuse a model that takes more than N million steps

  // give a fact or an alternative another chance for this run, as in --set 'jammed(gate)=0.5%'.
  // All other chances stay as written, and each choice still has to add up to 1
  set: List<cli.AnyText>,
}

Options is cli.Cli {
  files as "FILE",
  explanations as "-e --explanations N",
  facts as "-f --facts N",
  limit as "--limit N",
  set as "--set FACT=CHANCE"
}

table Exit     | code: u8 {
  mistake      | 1
  io_failed    | 2
  wrong_option | 2
  impossible   | 3
  too_large    | 4
}

data NothingAsked {}

fn read_part(edit written: Model, path: Path?, source: Str) {
  bytes = io.reader_or_stdin(path).read_all()

  // A stray byte is harmless in a comment, and anywhere else the parser refuses it.
  parser.read_into(edit written, source, bytes.utf8_lossy())
}

// What comes of a model that has no mistake, and whose settings can be used.
type Verdict = report(Text) | impossible(Impossible) | too_large(TooLarge)

fn verdict_on(take written: Checked, given: Settings, request: Request) -> Verdict {
  (changes, solution) = solve.solve(written, given, request) catch failure {
    if failure is Impossible(impossible) { return :impossible(impossible) }
    if failure is TooLarge(too_large) { return :too_large(too_large) }
    fail failure
  }

  :report(report.solution_text(changes, solution))
}

fn run(options: Options) {
  // The written model is solved with the settings' chances, and the report is given their changes.
  claim before settings.read(all) { all == options.set.map(typed => typed.text()) }
  claim before solve.solve(model, applied, _) {
    (last settings.read returned all and identical(applied, all))
      and last checks.check returned passed
      and model == passed
  }

  claim before report.solution_text(changes, solution) {
    last solve.solve returned (made, found) and changes == made and solution == found
  }

  given = settings.read(options.set.map(typed => typed.text()))
  var written = Model {}
  if options.files.is_empty() { read_part(edit written, none, "-") }
  for file in options.files { read_part(edit written, file.path(), file.text()) }
  if written.queries.is_empty() and written.observations.is_empty() { fail NothingAsked {} }

  request = Request {
    steps: options.limit * million,
    explanations: options.explanations,
    facts: options.facts,
  }

  checked = checks.check(written)
  likely_typos = typos.find(checked.model)
  verdict = verdict_on(checked, given, request)

  // A mistake or a wrong option has ended the run by now, and gets no message but its own.
  warn_of(likely_typos)
  match take verdict {
    :report(text) => io.with_stdout(add => add(text))
    :impossible(impossible) => fail impossible
    :too_large(too_large) => fail too_large
  }
}

fn warn_of(likely_typos: [Typo]) {
  lines = likely_typos.map(typo => "chances: {typo.text()}")
  if not lines.is_empty() { io.print_error(lines.join("\n")) }
}

fn stop(exit: Exit, message: Str) -> u8 {
  io.print_error("chances: {message}")
  exit.code
}

fn main() -> u8 {
  options = cli.read<Options>("chances") catch e { return cli.report(e) }
  run(options) catch failure {
    return match failure {
      io.Error(error) => stop(:io_failed, error.unquoted())
      Mistake(mistake) => stop(:mistake, mistake.text())
      Unusable(unusable) => stop(:wrong_option, report.unusable_text(unusable))
      NothingAsked(_) => stop(:mistake, "the model asks nothing: add a line like \"query flood.\"")
      Impossible(impossible) => stop(:impossible, report.impossible_text(impossible))
      TooLarge(too_large) => stop(:too_large, report.too_large_text(too_large))
    }
  }

  0
}
