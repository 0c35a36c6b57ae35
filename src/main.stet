// The command line. This is the only module that reads or writes anything.
import cli
import io
import json
import system
import ./code { Code, Tables }
import ./compiler
import ./report
import ./request { Footprint, Fraction, Refusal, Request }

// Compiles run-length limits into line codes.
type Command =
  | compile(Compile)      // build a code, and report on it
  | show(code: cli.File)  // report on a saved code, and print its encoder

data Compile {
  shortest: Size,  // the fewest zeros between two ones
  longest: Size,  // the most zeros in a row
  rate: Fraction,  // data bits in a word / bits in a codeword, such as 2/3
  out: cli.File?,  // where to save the tables
  max_states: StateLimit = request.max_states,  // refuse an encoder with more states
  max_window: WindowLimit = request.max_window,  // refuse a decoder that reads more words
} where shortest <= longest, "--shortest is above --longest"

type StateLimit = Int where 1 <= it <= request.max_states
type WindowLimit = Int where 1 <= it <= request.max_window

Command is cli.Cli

Compile is cli.Cli {
  shortest as "-d --shortest D",
  longest as "-k --longest K",
  rate as "-r --rate P/Q",
  out as "-o --out CODE"
}

// An input that was read, but can't be used.
type Rejected { message: Text }

fn compile(options: Compile) {
  var wanted = Request.new(options.shortest, options.longest, options.rate)
  wanted.allowed = Footprint { states: options.max_states, window: options.max_window }
  made = compiler.compile(wanted)
  if options.out is some(file) { io.save(file.path(), json.encode(made.tables) + "\n") }
  io.write_stdout(report.summary(made.tables))
}

fn show(file: cli.File) {
  tables = load(file).tables
  io.write_stdout("{report.summary(tables)}\n{report.encoder_table(tables)}")
}

fn load(file: cli.File) -> Code {
  saved = io.read(file.path())
  tables = json.decode_strict<Tables>(saved) catch e {
    fail Rejected { message: "{file.text()} isn't a code's tables: {e}" }
  }

  Code.new(tables) catch flaw {
    fail Rejected { message: "{file.text()} is damaged: {flaw.message}" }
  }
}

fn run(command: Command) {
  match command {
    :compile(options) => compile(options)
    :show(file) => show(file)
  }
}

fn report_error(exit_code: u8, message: Str) -> u8 {
  io.report(exit_code, "linecode: {system.unquoted_line(message)}")
}

fn main() -> u8 {
  command = cli.read<Command>("linecode") catch e { return cli.report(e) }
  run(command) catch failure {
    return match failure {
      Refusal(refusal) => report_error(1, refusal.explanation())
      Rejected(rejected) => report_error(1, rejected.message)
      io.Error(e) => report_error(2, "{e}")
    }
  }

  0
}
