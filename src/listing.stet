// Programs as people write and read them.
import codec
import ./instructions { distance, is_jump, operand, operation }

// Reads two hex digits for each byte. White space may come between bytes.
pub fn parse_hex(text: Str) -> List<u8>? {
  var program = List<u8>()
  for word in text.words() { program.append(try codec.from_hex(word)) }
  program
}

pub fn assembly(instruction: u8) -> Text {
  mnemonic = operation(instruction).mnemonic
  if instruction >= instructions.first_without_operand { return mnemonic }
  if is_jump(instruction) {
    return "{mnemonic} {if distance(instruction) > 0 { "+" } else { "" }}{distance(instruction)}"
  }

  match operand(instruction) {
    instructions.register_a => "{mnemonic} a"
    instructions.register_x => "{mnemonic} x"
    instructions.register_y => "{mnemonic} y"
    instructions.register_z => "{mnemonic} z"
    else => "{mnemonic} {operand(instruction)}"
  }
}

// Returns a title with the program's size and hex, and then a line for each instruction.
pub fn listing(title: Str, program: [u8]) -> Text {
  var text = "{title}, {program.size.with_noun("byte")}"
  text.add(if program.is_empty() { "\n" } else { ": {codec.hex(program)}\n" })
  for instruction in program {
    text.add("  {instruction.hex(2)}  {assembly(instruction)}\n")
  }

  text
}
