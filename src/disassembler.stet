// Turns a program into source, with a label wherever a jump lands.
import ./instructions { distance, is_jump, operation }
import ./listing

pub fn disassemble(program: [u8]) -> Text {
  claim never panics
  claim terminates

  numbers = number_labels(program)
  var text = "; {listing.summary(program)}\n"
  for place, label in numbers {
    if label is some(number) { text.add("L{number}:\n") }
    if place == program.size { break }

    instruction = program[place]
    if landing(program, place) is some(target) and numbers[target] is some(number) {
      text.add("  {operation(instruction).mnemonic} L{number}\n")
    } else {
      text.add("  {listing.assembly(instruction)}\n")
    }
  }

  text
}

// Returns where the instruction at `place` jumps to, if that's in the program or at its end.
fn landing(program: [u8], place: Size) -> Size? {
  if not is_jump(program[place]) { return none }
  target = place + distance(program[place])
  if 0 <= target <= program.size { target } else { none }
}

// Returns the number of the label at each place, including the program's end.
fn number_labels(program: [u8]) -> List<Size?> {
  var is_target = List.filled(program.size + 1, false)
  for place in 0..program.size {
    if landing(program, place) is some(target) { is_target[target] = true }
  }

  var numbers = List<Size?>(), count = 0
  for is_labelled in is_target {
    if is_labelled { count += 1 }
    numbers.push(if is_labelled { count } else { none })
  }

  numbers
}
