// Programs as people write and read them.
import codec
import ./instructions { distance, is_jump, operand, operation }

// Reads two hex digits for each byte. White space may come between bytes.
pub fn parse_hex(text: Str) -> List<u8>? {
  var program = List<u8>()
  for word in text.words() { program.append(try codec.from_hex(word)) }
  program
}

pub fn with_sign(number: Int) -> Text {
  if number < 0 { "{number}" } else { "+{number}" }
}

pub fn assembly(instruction: u8) -> Text {
  mnemonic = operation(instruction).mnemonic
  if instruction >= instructions.first_without_operand { return mnemonic }
  if is_jump(instruction) { return "{mnemonic} {with_sign(distance(instruction))}" }

  match operand(instruction) {
    instructions.register_a => "{mnemonic} a"
    instructions.register_x => "{mnemonic} x"
    instructions.register_y => "{mnemonic} y"
    instructions.register_z => "{mnemonic} z"
    else => "{mnemonic} {operand(instruction)}"
  }
}

fn line(instruction: u8) -> Text { "  {codec.hex([instruction])}  {assembly(instruction)}\n" }

// The program's size, and its hex if it has any.
pub spec fn summarized(program: [u8]) -> [u8] {
  size = decimal_with_commas(program.size) + if program.size == 1 { " byte" } else { " bytes" }
  size + if program.is_empty() { [] } else { ": " + codec.hex_of(program) }
}

pub fn summary(program: [u8]) -> Text {
  claim result == summarized(program)

  size = program.size.with_noun("byte")
  if program.is_empty() { size } else { "{size}: {codec.hex(program)}" }
}

// A title with the program's size and hex, and then a line for each instruction, in order.
pub spec fn listed(title: [u8], program: [u8]) -> [u8] {
  title
    + ", "
    + summarized(program)
    + "\n"
    + program.flat_map(instruction => line(instruction).bytes)
}

pub fn listing(title: Str, program: [u8]) -> Text {
  claim result == listed(title, program)

  var text = "{title}, {summary(program)}\n"
  for instruction in program { text.add(line(instruction)) }
  text
}
