// Turns a program into source, with a label wherever a jump lands.
part proofs/disassembler

import ./assembler
import ./instructions { distance, is_jump, operation }
import ./listing
import ./syntax { Line }

// A line of printed source. A label and an instruction have their place in the program.
pub spec type Row = title | label(Int) | instruction(Int)

// What `source` prints.
pub spec fn source_of(program: [u8]) -> [u8] {
  text_of(program, rows_before(program, program.size + 1))
}

pub spec fn text_of(program: [u8], rows: [Row]) -> [u8] {
  rows.flat_map(row => line_of(program, row) + "\n")
}

// The title, and the rows of the places before `end`.
pub spec fn rows_before(program: [u8], end: Int) -> [Row] {
  if end <= 0 { return [:title] }
  place = end - 1
  label: [Row] = if is_target(program, place) { [:label(place)] } else { [] }
  instruction: [Row] = if place < program.size { [:instruction(place)] } else { [] }
  rows_before(program, place) + label + instruction
}

pub spec fn line_of(program: [u8], row: Row) -> [u8] {
  match row {
    :title => "; " + listing.summarized(program)
    :label(place) => "L" + signed_decimal(number_of(program, place)) + ":"
    :instruction(place) => {
      byte = program.get(place) else return []
      target = target_of(program, place) else return "  " + listing.assembly(byte)
      "  " + operation(byte).mnemonic + " L" + signed_decimal(number_of(program, target))
    }
  }
}

pub spec fn target_of(program: [u8], place: Int) -> Int? {
  byte = try program.get(place)
  target = place + distance(byte)
  if is_jump(byte) and 0 <= target <= program.size { target } else { none }
}

pub spec fn is_target(program: [u8], place: Int) -> Bool {
  any from in 0..program.size { target_of(program, from) == place }
}

// Labels are numbered from the top.
pub spec fn number_of(program: [u8], place: Int) -> Int {
  claim result >= 0

  if place < 0 {
    0
  } else {
    number_of(program, place - 1) + Int(is_target(program, place))
  }
}

pub fn disassemble(program: [u8]) -> Text {
  claim never panics
  claim terminates
  claim result == source_of(program)

  numbers = number_labels(program)
  var text = "; {listing.summary(program)}\n"
  for place, label in numbers {
    invariant text == text_of(program, rows_before(program, place))

    if label is some(number) { text.add("L{number}:\n") }
    if place < program.size { text.add(instruction_line(program, place, numbers)) }
  }

  text
}

pub proof fn source_reads_back(program: [u8]) {
  claim assembler.assemble(disassemble(program)) == program

  source_is_read(program, disassemble(program))
}

fn instruction_line(program: [u8], place: Size, numbers: [Size?]) -> Text {
  proved require place < program.size and are_numbers_of(numbers, program)
  claim result == line_of(program, :instruction(place)) + "\n"

  if landing(program, place) is some(target) and numbers[target] is some(number) {
    return "  {operation(program[place]).mnemonic} L{number}\n"
  }

  "  {listing.assembly(program[place])}\n"
}

spec fn are_numbers_of(numbers: [Size?], program: [u8]) -> Bool {
  numbers.size == program.size + 1 and every place in 0..numbers.size {
    if is_target(program, place) {
      numbers[place] == number_of(program, place)
    } else {
      numbers[place] is none
    }
  }
}

// Returns where the instruction at `place` jumps to, if that's in the program or at its end.
fn landing(program: [u8], place: Size) -> Size? {
  if not is_jump(program[place]) { return none }
  target = place + distance(program[place])
  if 0 <= target <= program.size { target } else { none }
}

// Returns the number of the label at each place, including the program's end.
fn number_labels(program: [u8]) -> List<Size?> {
  claim are_numbers_of(result, program)

  var is_landed_on = List.filled(program.size + 1, false)
  for place in 0..program.size {
    invariant every to in 0..=program.size {
      is_landed_on[to] == any from in 0..place { target_of(program, from) == to }
    }

    if landing(program, place) is some(target) { is_landed_on[target] = true }
  }

  var numbers = List<Size?>(), count = 0
  for place, is_labelled in is_landed_on {
    invariant count == number_of(program, place - 1)

    if is_labelled { count += 1 }
    numbers.push(if is_labelled { count } else { none })
  }

  numbers
}
