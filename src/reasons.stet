// Says in plain words what's wrong with a line of source.
import codec
import ./assembler { Problem }
import ./instructions { first_without_operand, is_jump, max_distance, operation }
import ./listing { with_sign }
import ./syntax

const max_quoted_bytes = 40

pub fn reason(problem: Problem) -> Text {
  claim never panics
  claim terminates

  match problem {
    :lone_cr => "this has a lone CR, and a line ends with LF or CRLF"
    :unknown_instruction(words) => "{quoted(words)} isn't an instruction{advice(words)}"
    :wrong_hex(written, actual) =>
      "the hex digits say {codec.hex([written])}, but the instruction is {codec.hex([actual])}"
    :undefined_label(name) => "the label {quoted(name)} isn't defined"
    :repeated_label(name, line) => "the label {quoted(name)} is already defined, on line {line}"
    :out_of_reach(name, distance) => {
      rule = if distance == 0 { "can't go to itself" } else { "goes at most {max_distance}" }
      "the label {quoted(name)} is {with_sign(distance)} away, and a jump {rule}"
    }
  }
}

// Guesses what was meant by words that aren't an instruction.
fn advice(words: [u8]) -> Text {
  if words.has(':') {
    return ". A line may begin with one label, of letters, digits and _, with no digit first"
  }

  mnemonic = words.cut(' ').0
  example = syntax.by_mnemonic.get(mnemonic) else return ""
  ". {quoted(mnemonic)} takes {operands_of(example)}"
}

fn operands_of(instruction: u8) -> Str {
  if is_jump(instruction) { return "a label, or a distance from +1 to +8 or -1 to -8" }
  if instruction < first_without_operand { return "a number from 0 to 11, or a, x, y or z" }
  if operation(instruction).mnemonic.has(' ') { "x, y or z" } else { "no operand" }
}

// Source may hold any bytes, and a line may be any length.
fn quoted(text: [u8]) -> Text {
  ellipsis = if text.size > max_quoted_bytes { "..." } else { "" }
  "\"{codec.escape_bytes(text.first_items(max_quoted_bytes))}{ellipsis}\""
}
