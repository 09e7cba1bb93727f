// The command line. This is the only module that reads files or prints.
import cli
import io
import system
import ./comparison
import ./declarations { SyntaxError }
import ./explanation
import ./keeping { NothingToKeep }
import ./listing
import ./machine { Ending, Interval, Settings }
import ./parser
import ./program { Barrier, FunctionId, Line, Program, Runtime, SlotCount }
import ./report
import ./thinning { AlreadyThinned, Thinning }
import ./verdicts

// Finds the write barriers that a generational collector can do without.
data Options {
  barrier: Barrier = :object,  // what a barrier puts on record
  large: SlotCount?,           // objects with N or more slots are born old
  command: Command,
}

type Command =
  | thin(file: cli.FileOrDash, Keeping)     // print the program without its needless barriers
  | explain(file: cli.FileOrDash, Keeping)  // say why each barrier goes or stays
  // run it with and without them
  | compare(file: cli.FileOrDash, arguments: List<Int>, Keeping, Simulation)
  | verify(file: cli.FileOrDash)  // check that each bare store is safe on every path
  | run(file: cli.FileOrDash, arguments: List<Int>, Simulation)  // run a program as it's written

data Keeping {
  keep: List<LineNumber>,  // leave the barrier on the link store at this line
}

type LineNumber = Int where it >= 1

data Simulation {
  seed: Int?,        // choose other random moments to collect
  every: Interval?,  // collect at every Nth chance, and not at random
  fuel: Size?,       // stop after N calls and backward jumps
} where seed is none or every is none, "--seed and --every can't be used together"

Options is cli.Cli { barrier as "--barrier KIND", command as "COMMAND" }
Keeping is cli.Cli { keep as "--keep LINE" }
Simulation is cli.Cli {}

table Status | code: u8 {
  ok         | 0
  unsafe     | 1  // A link may be missed, or was, or a bare store can't be checked.
  bad_input  | 2
  faulted    | 3  // The simulated program stopped early.
}

// A request that can't be carried out, though the program in it may be sound.
data BadRequest { message: Text }

fn read_source(file: cli.FileOrDash) -> Text {
  bytes = io.reader_or_stdin(file.path()).read_all()
  bytes.into_text() else fail BadRequest { message: "{file.text()} isn't UTF-8 text" }
}

fn Simulation.settings(self, arguments: [Int]) -> Settings {
  Settings {
    arguments: copy arguments,
    schedule: if @every is some(interval) { :every_nth(interval) } else { :by_seed(@seed else 1) },
    fuel: @fuel,
  }
}

// A file with no code of its own is what's left of a build that failed, so it mustn't pass.
fn require_function(program: Program) {
  if program.functions.all(function => function.linkage == :external) {
    fail BadRequest { message: "there's no function in this file" }
  }
}

fn find_main(program: Program, arguments: [Int]) -> FunctionId {
  id = program.find_function("main") else fail BadRequest { message: "there's no main to run" }
  parameters = program.functions[id].parameters
  if parameters.has(:link) {
    fail BadRequest { message: "main can only be run with numbers" }
  }

  if parameters.size != arguments.size {
    wanted = parameters.size.with_noun("number", "numbers")
    fail BadRequest { message: "main takes {wanted}, but was given {arguments.size}" }
  }

  id
}

fn status_of(ending: Ending) -> Status {
  match ending {
    :finished => :ok
    :faulted(_, _) => :faulted
    :missed(_, _) => :unsafe
  }
}

// What `thin`, `explain` and `compare` work on.
type Job { source: Text, original: Program, keep: Set<Line> }

// A user only sees the first fault, so the order matters. It's the file, its syntax and `--keep`,
// which are checked here. Next is the function or the main that a command needs, and last comes
// `thin_and_warn`, which refuses a program that's already thinned.
fn Job.new(file: cli.FileOrDash, runtime: Runtime, options: Keeping) -> Job {
  source = read_source(file)
  original = parser.parse(source, runtime)
  keep = keeping.store_lines(original, options.keep)
  Job { source, original, keep }
}

// The warnings come before any output, since a reader that stops early ends the command.
fn Job.thin_and_warn(self) -> Thinning {
  done = thinning.thin(@original, @keep)
  for line in done.unasked {
    io.print_error(
      "barriers: line {line} has its barrier back too, as --keep takes away a barrier above a loop"
    )
  }

  done
}

fn thin(job: Job) -> Status {
  require_function(job.original)
  Stdout.write(listing.thinned_text(job.original, job.source, job.thin_and_warn()))
  :ok
}

fn explain(job: Job) -> Status {
  require_function(job.original)
  Stdout.write(explanation.thinning_text(job.original, job.thin_and_warn()))
  :ok
}

fn compare(job: Job, settings: Settings) -> Status {
  start = find_main(job.original, settings.arguments)
  runs = comparison.compare(job.original, job.thin_and_warn().thinned.program, start, settings)
  Stdout.write(report.comparison_text(job.original, runs))
  if runs.agree() { status_of(runs.thinned.ending) } else { :unsafe }
}

fn verify(source: Str, runtime: Runtime) -> Status {
  parsed = parser.parse(source, runtime)
  require_function(parsed)
  _ = verdicts.verify(parsed) catch unsafe {
    Stdout.write(explanation.unsafe_text(parsed, unsafe.verdicts))
    return :unsafe
  }

  Stdout.write("Every bare store is safe on every path.\n")
  :ok
}

// The program's own output goes to standard output, and what's said about it to standard error.
fn run(source: Str, runtime: Runtime, settings: Settings) -> Status {
  parsed = parser.parse(source, runtime)
  start = find_main(parsed, settings.arguments)
  outcome = machine.run(parsed, start, settings, number => Console.print("{number}"))
  io.print_error(
    report.counts_text(outcome) + "The run {report.ending_text(parsed, outcome.ending)}."
  )
  status_of(outcome.ending)
}

fn carry_out(command: Command, runtime: Runtime) -> Status {
  match command {
    :thin(file, options) => thin(Job(file, runtime, options))
    :explain(file, options) => explain(Job(file, runtime, options))
    :compare(file, arguments, options, simulation) =>
      compare(Job(file, runtime, options), simulation.settings(arguments))
    :verify(file) => verify(read_source(file), runtime)
    :run(file, arguments, simulation) =>
      run(read_source(file), runtime, simulation.settings(arguments))
  }
}

fn main() -> u8 {
  options = cli.read<Options>("barriers") catch e { return cli.report(e) }
  runtime = Runtime { barrier: options.barrier, large: options.large }
  status = carry_out(options.command, runtime) catch e {
    message = match e {
      SyntaxError(error) => "line {error.line}: {error.message}"
      AlreadyThinned(found) => "line {found.line}: this is already thinned, so verify or run it"
      NothingToKeep(asked) => "line {asked.line} has no link store to keep"
      BadRequest(request) => request.message
      io.Error(error) => "{error}"
    }

    return io.report(Status.bad_input.code, "barriers: {system.unquoted_line(message)}")
  }

  status.code
}
