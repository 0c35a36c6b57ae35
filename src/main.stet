// The command line. Only this module, input.stet and the two transfer modules read or write
// anything.
import cli
import io
import json
import random
import system
import ./code { Code, Tables }
import ./compiler
import ./conversion { Conversion }
import ./deframing { Deframer }
import ./dictation { Dictation }
import ./draws { Draws }
import ./framed_simulation { Trial }
import ./framed_transfer
import ./frames { FrameSize, Framer, Framing }
import ./input { Input }
import ./leader { Leader, LeaderSize }
import ./report
import ./request { Footprint, Fraction, Refusal, Request }
import ./simulation { Density, Outcomes, Setup, Source }
import ./transfer
import ./unframed_simulation
import ./wire { Amount, Wire }

// Compiles run-length limits into line codes.
type Command =
  | compile(Compile)  // build a code, and report on it
  | show(code: cli.File)  // report on a saved code, and print its encoder
  | encode(code: cli.File, input: cli.FileOrDash?, Encode)  // turn bytes into a recording
  | decode(code: cli.File, input: cli.FileOrDash?, Decode)  // turn a recording back into bytes
  | simulate(code: cli.File, Simulate)  // carry dictation over the simulated wire

data Compile {
  shortest: Size,  // the fewest zeros between two ones
  longest: Size,  // the most zeros in a row
  rate: Fraction,  // data bits in a word / bits in a codeword, such as 2/3
  out: cli.File?,  // where to save the tables
  max_states: StateLimit = request.max_states,  // refuse an encoder with more states
  max_window: WindowLimit = request.max_window,  // refuse a decoder that reads more words
}

data Encode {
  out: cli.File?,          // where to write, in place of standard output
  frame: FrameSize?,       // the recording is in frames of N bytes, with sync marks
  leader: LeaderSize = 0,  // begin with L bytes of idle wire, with --frame
}

data Decode {
  out: cli.File?,     // where to write, in place of standard output
  frame: FrameSize?,  // the recording is in frames of N bytes, with sync marks
}

data Simulate {
  bytes: Size = 4_000_000,  // how much dictation to make up
  input: cli.File?,         // carry this file instead
  density: Density = 20.0,  // data bits in a millimeter of wire
  blur: Amount = 60.0,      // reversals closer than this many micrometers cancel
  noise: Amount = 1.5,      // random error in a reversal's place, in micrometers
  drift: Amount = 0.5,      // random error in the wire's speed, in percent
  flips: Size = 0,          // flip this many cells at random too
  frame: FrameSize?,        // record in frames of N bytes, with sync marks
  slips: Size = 0,          // lose or gain a cell at this many places, with --frame
  seed: Int = 1,            // the same seed gives the same run
} where slips == 0 or frame is not none, "--slips needs --frame"

type StateLimit = Int where 1 <= it <= request.max_states
type WindowLimit = Int where 1 <= it <= request.max_window

Command is cli.Cli

Compile is cli.Cli {
  shortest as "-d --shortest D",
  longest as "-k --longest K",
  rate as "-r --rate P/Q",
  out as "-o --out FILE"
}

Encode is cli.Cli {
  out as "-o --out FILE", frame as "--frame N", leader as "--leader L"
}

Decode is cli.Cli { out as "-o --out FILE", frame as "--frame N" }

Simulate is cli.Cli { frame as "--frame N" }

// An input that was read, but can't be used.
type Rejected { message: Text }

// A recording that was decoded, though the encoder can't have made it.
type Damaged { messages: List<Text> }

fn compile(options: Compile) {
  if options.shortest > options.longest {
    fail cli.invalid("linecode", "--shortest is above --longest")
  }

  var wanted = Request.new(options.shortest, options.longest, options.rate)
  wanted.allowed = Footprint { states: options.max_states, window: options.max_window }
  made = compiler.compile(wanted)
  if options.out is some(file) {
    io.save_or_print(file.path(), add => add(json.encode(made.tables) + "\n"))
  }

  io.write_stdout(report.summary(made.tables))
}

fn show(file: cli.File) {
  tables = load(file).tables
  io.write_stdout("{report.summary(tables)}\n{report.encoder_table(tables)}")
}

fn encode(code_file: cli.File, input: cli.FileOrDash?, options: Encode) {
  if options.leader > 0 and options.frame is none {
    fail cli.invalid("linecode", "--leader needs --frame")
  }

  check_output(options.out, code_file, input)
  line_code = load(code_file)
  data = Input.new(input?.path())
  if options.frame is some(size) {
    framer = Framer.new(line_code, size, data.size())
    leader = Leader.new(framer.framing.marks, options.leader)
    _ = framed_transfer.encode(leader, framer, data, options.out?.path())
  } else {
    _ = transfer.convert(Conversion.encoding(line_code, data.size()), data, options.out?.path())
  }
}

fn decode(code_file: cli.File, input: cli.FileOrDash?, options: Decode) {
  check_output(options.out, code_file, input)
  line_code = load(code_file)
  cells = Input.new(input?.path())
  if options.frame is some(size) {
    decode_frames(line_code, size, cells, options.out?.path())
    return
  }

  decoding = Conversion.decoding(line_code, cells.size()) catch _ {
    fail Rejected {
      message: "this code makes no recording of {cells.size().with_noun("byte", "bytes")}. Was it cut short?",
    }
  }

  if transfer.convert(decoding, cells, options.out?.path()).is_damaged {
    fail Damaged { messages: ["the recording is damaged, so some of the output may be wrong"] }
  }
}

fn decode_frames(line_code: Code, size: FrameSize, cells: Input, out: Path?) {
  if not framed_transfer.has_mark(Framing.new(line_code, size), cells) {
    fail Rejected {
      message: "no sync mark was found. Was it recorded with --frame, and this code?",
    }
  }

  var deframer = Deframer.new(line_code, size, cells.size())
  framed_transfer.decode(edit deframer, cells, out)
  messages = report.faults(deframer.damage, deframer.ending())
  if messages.size > 0 { fail Damaged { messages } }
}

fn simulate(code_file: cli.File, options: Simulate) {
  line_code = load(code_file)
  outcomes = options.carry(line_code)
  io.write_stdout(report.summary(line_code.tables) + report.crossing(line_code.tables, outcomes))
}

fn Simulate.carry(self, line_code: Code) -> Outcomes {
  var rng = random.new(@seed), scratch = Draws.new()

  // Frames take their data in order, so a long file needn't be held whole.
  if @frame is some(size) and @input is some(file) {
    data = Input.new(file.path())
    trial = @trial(data.size())
    return trial.both(line_code, size, edit rng, (at, edit part) => data.read(at, edit part))
  }

  source: Source = if @input is some(file) {
    :given(io.read(file.path()))
  } else {
    :made_up(Dictation.new(@bytes, edit rng))
  }

  size = @frame else return unframed_simulation.both(line_code, source, @setup(), edit rng)
  trial = @trial(source.size())
  trial.both(line_code, size, edit rng, (at, edit part) => source.fill(at, edit part, edit scratch))
}

fn Simulate.setup(self) -> Setup {
  Setup {
    steel: Wire { blur: @blur, noise: @noise, drift: @drift },
    density: @density,
    flips: @flips,
  }
}

fn Simulate.trial(self, data_size: Size) -> Trial {
  Trial { setup: @setup(), slips: @slips, data_size }
}

fn check_output(output: cli.File?, code_file: cli.File, input: cli.FileOrDash?) {
  out = output else return
  for file in [code_file, input?.file() else code_file] {
    if io.is_same_file(out.path(), file.path()) {
      fail Rejected { message: "the output would overwrite {file.text()}" }
    }
  }

  if input?.file() is none and is_standard_input(out) {
    fail Rejected { message: "the output would overwrite standard input" }
  }
}

// Whether standard input is redirected from this file.
fn is_standard_input(file: cli.File) -> Bool {
  :ok(source) = Stdin.stat_file() else return false
  io.stat(file.path()) is some(found) and found.is_same_file(source)
}

fn load(file: cli.File) -> Code {
  saved = io.read(file.path())
  tables = json.decode_strict<Tables>(saved) catch e {
    fail Rejected { message: "{file.text()} isn't a code's tables: {e}" }
  }

  Code.new(tables) catch flaw {
    fail Rejected { message: "{file.text()} is damaged: {flaw.message}" }
  }
}

fn run(command: Command) {
  match command {
    :compile(options) => compile(options)
    :show(file) => show(file)
    :encode(code_file, input, options) => encode(code_file, input, options)
    :decode(code_file, input, options) => decode(code_file, input, options)
    :simulate(code_file, options) => simulate(code_file, options)
  }
}

fn report_error(exit_code: u8, message: Str) -> u8 {
  io.report(exit_code, "linecode: {system.unquoted_line(message)}")
}

fn main() -> u8 {
  command = cli.read<Command>("linecode") catch e { return cli.report(e) }
  run(command) catch failure {
    return match failure {
      Refusal(refusal) => report_error(1, refusal.explanation())
      Rejected(rejected) => report_error(1, rejected.message)
      cli.Error(e) => cli.report(e)
      Damaged(damaged) => {
        for message in damaged.messages { _ = report_error(3, message) }
        3
      }
      io.Error(e) => report_error(2, "{e}")
    }
  }

  0
}
