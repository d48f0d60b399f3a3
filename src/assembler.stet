// Turns source into a program, or finds every faulty line.
import ./instructions { with_distance }
import ./syntax { Line, Statement }

pub type Problem =
  | unknown_instruction(List<u8>)
  | wrong_hex(written: u8, actual: u8)
  | undefined_label(List<u8>)
  | repeated_label(name: List<u8>, first_line: Int)
  | out_of_reach(name: List<u8>, distance: Int)

// Lines are counted from 1.
pub data Fault { line: Int, problem: Problem }

pub data FaultySource { faults: List<Fault> }

// The index of the line that first defines a label, and the place in the program that it marks.
data Definition { index: Size, place: Size }

type Labels = Map<List<u8>, Definition>

pub fn assemble(source: [u8]) -> List<u8> {
  claim never panics
  claim terminates

  link(source.lines().map(syntax.read_line))
}

fn link(lines: [Line]) -> List<u8> {
  labels = find_labels(lines)
  var program = List<u8>(), faults = List<Fault>(), place = 0
  for index, line in lines {
    {
      check_label(line, index, labels)
      if line.statement is some(statement) { program.push(encode(statement, place, labels)) }
    } catch problem {
      faults.push(Fault { line: index + 1, problem })
    }

    if line.statement is not none { place += 1 }
  }

  if not faults.is_empty() { fail FaultySource { faults } }
  program
}

fn find_labels(lines: [Line]) -> Labels {
  var labels = Labels(), place = 0
  for index, line in lines {
    if line.label is some(name) and not labels.has(name) {
      labels[name] = Definition { index, place }
    }

    if line.statement is not none { place += 1 }
  }

  labels
}

fn check_label(line: Line, index: Size, labels: Labels) {
  if line.label is some(name) and labels.get(name) is some(first) and first.index != index {
    fail Problem.repeated_label(name, first.index + 1)
  }
}

fn encode(statement: Statement, place: Size, labels: Labels) -> u8 {
  byte = match statement.instruction {
    :exact(exact) => exact
    :jump_to(jump, name) => {
      target = labels.get(name) else fail Problem.undefined_label(name)
      distance = target.place - place
      with_distance(jump, distance) else fail Problem.out_of_reach(name, distance)
    }
    :unknown(words) => fail Problem.unknown_instruction(words)
  }

  if statement.hex is some(written) and written != byte { fail Problem.wrong_hex(written, byte) }
  byte
}
