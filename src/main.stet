// The command line. Only this module reads or prints.
import cli
import io
import system
import ./listing
import ./machine

// A code golf opponent for a tiny accumulator machine. Give a program as HEX, or by --file.
data Options {
  file: cli.FileOrDash?,  // read the program as raw bytes
  command: Command,
}

type Command =
  | run(hex: Text?, Run)  // list a program, and run it once

data Run {
  x: u8 = 0,  // the first input byte
  y: u8 = 0,  // the second input byte
}

Options is cli.Cli { file as "-f --file FILE", command as "COMMAND" }
Run is cli.Cli { x as "-x", y as "-y" }

type Failure = bad_program(Text) | cut_off(machine.Input)

fn read_program(hex: Text?, file: cli.FileOrDash?) -> List<u8> {
  match (hex, file) {
    (some(digits), none) =>
      listing.parse_hex(digits) else fail Failure.bad_program("write each byte as two hex digits")
    (none, some(named)) => io.reader_or_stdin(named.path()).read_all() catch e {
      fail Failure.bad_program("{e}")
    }
    else => fail Failure.bad_program("give one program, either as HEX or by --file")
  }
}

fn run_once(program: [u8], options: Run) -> Text {
  input = machine.input_of(options.x, options.y)
  answer = machine.run(program, input) else fail Failure.cut_off(input)
  "{listing.listing("Yours", program)}\nAnswer: {answer}\n"
}

fn respond(options: Options) -> Text {
  match options.command {
    :run(hex, run) => run_once(read_program(hex, options.file), run)
  }
}

fn report(failure: Failure) -> u8 {
  match failure {
    :bad_program(message) => io.report(2, "smug: {system.unquoted_line(message)}")
    :cut_off(input) => {
      (x, y) = (machine.first_byte(input), machine.second_byte(input))
      io.report(1, "smug: your program was cut off on x={x} y={y}. Come back when it can finish.")
    }
  }
}

fn main() -> u8 {
  options = cli.read<Options>("smug") catch e { return cli.report(e) }
  output = respond(options) catch failure { return report(failure) }
  io.with_stdout(add => add(output)) catch e { return io.report(3, "smug: output was lost: {e}") }
  0
}
