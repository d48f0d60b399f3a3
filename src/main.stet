// The command line. Only this module reads or prints.
part replies

import cli
import io
import system
import ./assembler
import ./disassembler
import ./listing
import ./machine
import ./reasons
import ./referee { Arity, Challenge }
import ./search { Budget }
import ./taunts

// A code golf opponent for a tiny accumulator machine.
// Give a program in exactly one way: as HEX, by --file or by --asm.
// An option that takes a value may only be given once.
// A run may jump back 255 times, in all its loops together, and after that it's cut off.
//
// beat --from HEX carries on from an earlier winner, which has to give your program's answers.
// If that isn't shorter than yours, it's set aside. Otherwise smug hunts as beat HEX would, but
// scores against your program, and shows that winner again if it finds nothing shorter. Try:
//   smug beat a48dfaa28dfaa18d61 -i 1 --from a28dfaf38d3bf461
//
// Source has at most one instruction on a line, spelled as in listings: ld 11, add y, xch z, rcr.
// Each makes one byte. Numbers are decimal, case never matters, and ; starts a comment.
// A line may begin with one label, such as loop:, of letters, digits and _, with no digit first.
// It marks the next instruction, or the end. A jump takes a label that's 1 to 8 bytes away, or a
// distance from +1 to +8 or -1 to -8. An instruction's own two hex digits may come just before it.
// A line ends with LF or CRLF. Anything else is a fault, as is an undefined or repeated label, or a
// CR that isn't directly followed by LF, even in a comment. Each faulty line gets a message on
// standard error, and the exit code is 2.
//
// The command source prints the size and hex in a comment, and then the instructions, with a label
// L1, L2 and so on wherever a jump lands. --asm reads that back as the same bytes.
data Options {
  file: cli.FileOrDash?,  // read the program as raw bytes
  asm: cli.FileOrDash?,   // read the program as source
  command: Command,
}

type Command =
  | beat(hex: Text?, Beat)  // hunt for a shorter program with the same answers
  | run(hex: Text?, Run)    // list a program, and run it once
  | source(hex: Text?)      // print a program as source, without running it

data Beat {
  inputs: Arity = 2,  // how many input bytes the program takes
  seed: u64 = 1,  // where the random choices start
  budget: Budget = 20_000_000,  // how many candidates to try
  from: Text?,  // carry on from an earlier winner, as in beat 6efc0d8ea11f --from 2ef9
}

data Run {
  x: u8 = 0,  // the first input byte
  y: u8 = 0,  // the second input byte
}

Options is cli.Cli {
  file as "-f --file FILE", asm as "-a --asm FILE", command as "COMMAND"
}

Beat is cli.Cli {
  inputs as "-i --inputs", seed as "-s --seed", budget as "-b --budget", from as "--from HEX"
}

Run is cli.Cli { x as "-x", y as "-y" }

type Failure =
  | not_one_program
  | bad_hex
  | bad_earlier_hex
  | unreadable(io.Error)
  | faulty_source(List<assembler.Fault>)
  | cut_off(machine.Input)
  | earlier_mismatch(machine.Input)

fn read_program(hex: Text?, file: cli.FileOrDash?, asm: cli.FileOrDash?) -> List<u8> {
  claim if succeeds and hex is some(digits) { listing.parse_hex(digits) == result }
  claim if succeeds and asm is not none {
    any read_all(_) returned source { assembler.assemble(source) == result }
  }

  match (hex, file, asm) {
    (some(digits), none, none) => listing.parse_hex(digits) else fail Failure.bad_hex
    (none, some(named), none) => read_all(named.path())
    (none, none, some(named)) => {
      source = read_all(named.path())
      assembler.assemble(source) catch e { fail Failure.faulty_source(e.faults) }
    }
    else => fail Failure.not_one_program
  }
}

// Reads standard input if there's no path.
fn read_all(path: Path?) -> List<u8> {
  io.reader_or_stdin(path).read_all() catch e { fail Failure.unreadable(e) }
}

fn read_earlier(from: Text?) -> List<u8>? {
  claim if succeeds { is_given_by(result, from) }

  digits = try from
  earlier = listing.parse_hex(digits) else fail Failure.bad_earlier_hex
  earlier
}

fn play(program: [u8], earlier: List<u8>?, options: Beat) -> Text {
  claim never panics
  claim terminates
  claim if succeeds { has_played(result, program, earlier, options) }
  claim if fails problem {
    match problem {
      :cut_off(input) =>
        referee.is_possible(input, options.inputs) and machine.run(program, input) is none
      :earlier_mismatch(input) => referee.is_possible(input, options.inputs)
        and earlier is some(earlier_program)
        and machine.run(earlier_program, input) != machine.run(program, input)
      else => false
    }
  }

  challenge = Challenge.new(program, options.inputs) catch e { fail Failure.cut_off(e.input) }
  earlier_challenge = earlier.map(
    earlier_program => challenge.restated_as(earlier_program)
  ) catch e {
    fail Failure.earlier_mismatch(e.input)
  }

  outcome = search.search(challenge, options.seed, options.budget, earlier_challenge)
  yours = listing.listing("Yours", program)
  effort = "I tried {outcome.tried.with_noun("candidate")} with seed {options.seed}"
  victory = outcome.victory else {
    concession = taunts.concede(program, options.seed)
    return "{yours}\n{effort}, and found nothing shorter.\n{concession}\n"
  }

  prove challenge.answers.size == 256.power(options.inputs)
  mine = listing.listing("Mine", victory.winner)
  inputs = challenge.answers.size.with_commas()
  checked = "Mine matches yours on {inputs} of {inputs} inputs."
  "{yours}\n{mine}\n{effort}.\n{checked}\n{taunts.gloat(victory, options.seed)}\n"
}

fn run_once(program: [u8], options: Run) -> Text {
  claim never panics
  claim terminates
  claim if succeeds { has_run(result, program, options) }
  claim if fails {
    machine.answer(program, options.x, options.y, machine.max_laps) is none
  }

  input = machine.input_of(options.x, options.y)
  answer = machine.run(program, input) else fail Failure.cut_off(input)
  "{listing.listing("Yours", program)}\nAnswer: {answer}\n"
}

fn respond(options: Options) -> Text {
  claim if succeeds { has_replied(result, options) }
  claim succeeds
    or read_earlier failed _
    or read_program failed _
    or play failed _
    or run_once failed _

  match options.command {
    :beat(hex, beat) => {
      earlier = read_earlier(beat.from)
      play(read_program(hex, options.file, options.asm), earlier, beat)
    }
    :run(hex, run) => run_once(read_program(hex, options.file, options.asm), run)
    :source(hex) => disassembler.disassemble(read_program(hex, options.file, options.asm))
  }
}

fn report(failure: Failure) -> u8 {
  claim never panics

  match failure {
    :not_one_program => io.report(2, "smug: give one program: as HEX, by --file or by --asm")
    :bad_hex => io.report(2, "smug: write each byte as two hex digits")
    :bad_earlier_hex => io.report(2, "smug: --from: write each byte as two hex digits")
    :unreadable(error) => io.report(2, "smug: {system.unquoted_line("{error}")}")
    :faulty_source(faults) => {
      messages = faults.map(fault => "smug: line {fault.line}: {reasons.reason(fault.problem)}")
      io.print_error(messages.join("\n"))
      2
    }
    :cut_off(input) => {
      rule: LogLine = "A run may jump back {machine.max_laps} times, in all its loops together."
      io.report(
        1,
        "smug: your program was cut off on {shown(input)}. {rule} Come back when that's enough.",
      )
    }
    :earlier_mismatch(input) =>
      io.report(2, "smug: --from: that doesn't give your program's answer on {shown(input)}")
  }
}

fn shown(input: machine.Input) -> LogLine {
  "x={machine.first_byte(input)} y={machine.second_byte(input)}"
}

fn main() -> u8 {
  claim never uses files except [files.read]

  // Whatever it prints, it checks that it was written, and exits with 3 if it wasn't.
  claim Console.print never called and Console.line never called
  claim if result == 0 { io.with_stdout returned _ }
  claim if io.with_stdout failed _ { result == 3 }

  // If it exits with 0, other than after --help, it has printed its reply and nothing else.
  claim if result == 0 {
    cli.read failed _ or any cli.read<Options>(_, _, _, _, _) returned options {
      io.printed() is some(text) and has_replied(text, options)
    }
  }

  options = cli.read<Options>("smug", reject_repeats: true, prints_help: false) catch e {
    if e.reason is not :help { return cli.report(e) }
    return print(e.help.map(line => "{line.unquoted()}\n").join(""))
  }

  print(respond(options) catch failure { return report(failure) })
}

// Returns the exit code.
fn print(output: Str) -> u8 {
  io.with_stdout(add => add(output)) catch e { return io.report(3, "smug: output was lost: {e}") }
  0
}
