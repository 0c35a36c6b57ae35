// The command line. This is the only module that reads or writes anything.
import cli
import io
import system
import ./eigenvector
import ./power { Power }
import ./request { Fraction, Refusal, Request, max_states }

// Compiles run-length limits into line codes.
type Command =
  | compile(Compile)  // build a code

data Compile {
  shortest: Size,  // the fewest zeros between two ones
  longest: Size,   // the most zeros in a row
  rate: Fraction,  // data bits in a word / bits in a codeword, such as 2/3
} where shortest <= longest, "--shortest is above --longest"

Command is cli.Cli

Compile is cli.Cli {
  shortest as "-d --shortest D", longest as "-k --longest K", rate as "-r --rate P/Q"
}

fn compile(options: Compile) {
  wanted = Request.new(options.shortest, options.longest, options.rate)
  Console.print("capacity {wanted.limits.capacity().to_fixed(6)}")
  raised = Power.new(wanted.limits, wanted.rate.word_bits)
  weights = eigenvector.lightest(raised, wanted.rate.data_words(), max_states)
    else fail Refusal.too_many_states(max_states)
  Console.print("eigenvector {weights}")
}

fn report_error(exit_code: u8, message: Str) -> u8 {
  io.report(exit_code, "linecode: {system.unquoted_line(message)}")
}

fn main() -> u8 {
  command = cli.read<Command>("linecode") catch e { return cli.report(e) }
  match command {
    :compile(options) => compile(options) catch refusal {
      return report_error(1, refusal.explanation())
    }
  }

  0
}
