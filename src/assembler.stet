// Turns source into a program, or finds every faulty line.
import ./instructions { is_jump, operation, with_distance }
import ./syntax { Line, Statement }

pub type Problem =
  | lone_cr
  | unknown_instruction(List<u8>)
  | wrong_hex(written: u8, actual: u8)
  | undefined_label(List<u8>)
  | repeated_label(name: List<u8>, first_line: Int)
  | out_of_reach(name: List<u8>, distance: Int)

// Lines are counted from 1.
pub data Fault { line: Int, problem: Problem }

pub data FaultySource { faults: List<Fault> }

// The index of the line that first defines a label, and the place in the program that it marks.
data Definition { index: Size, place: Size }

type Labels = Map<List<u8>, Definition>

// The place in the program that a line has: the number of statements above it.
pub spec fn place_of(lines: [Line], index: Int) -> Int {
  require 0 <= index <= lines.size

  lines[..index].count(line => line.statement is not none)
}

// The index of the first line that has this label.
pub spec fn definition_of(lines: [Line], name: [u8]) -> Int? {
  lines.find_where(line => line.label is some(label) and label == name)
}

// The byte that a line's instruction stands for, if any.
pub spec fn byte_for(lines: [Line], index: Int) -> u8? {
  require 0 <= index < lines.size

  match (try lines[index].statement).instruction {
    :exact(byte) => byte
    :jump_to(jump, name) => {
      distance = place_of(lines, try definition_of(lines, name)) - place_of(lines, index)
      if -8 <= distance <= 8 { with_distance(jump, distance) } else { none }
    }
    :unknown(_) => none
  }
}

pub spec fn is_faulty(lines: [Line], index: Int) -> Bool {
  require 0 <= index < lines.size

  line = lines[index]
  if line.has_lone_cr { return true }
  if line.label is some(name) and definition_of(lines, name) != index { return true }
  statement = line.statement else return false
  byte = byte_for(lines, index) else return true
  statement.hex is some(written) and written != byte
}

// Each jump to a label is of the kind that was written, and lands on any line with that label.
pub spec fn jumps_land(lines: [Line], program: [u8]) -> Bool {
  every from in 0..lines.size {
    if lines[from].statement?.instruction is some(:jump_to(jump, name)) {
      at = place_of(lines, from)
      at < program.size
        and operation(program[at]) == operation(jump)
        and definition_of(lines, name) is not none
        and every to in 0..lines.size {
          if lines[to].label == name {
            at + instructions.distance(program[at]) == place_of(lines, to)
          }
        }
    }
  }
}

pub fn assemble(source: [u8]) -> List<u8> {
  claim never panics
  claim terminates
  claim if succeeds { jumps_land(syntax.read_lines(source), result) }

  // So nothing that an editor shows as a line of its own can be lost in a comment.
  claim if succeeds { syntax.pairs_every_cr(source) }

  link(syntax.read_lines(source))
}

pub fn link(lines: [Line]) -> List<u8> {
  claim succeeds == every index in 0..lines.size { not is_faulty(lines, index) }
  claim if succeeds { are_bytes_of(result, lines, lines.size) }
  claim if succeeds { jumps_land(lines, result) }
  claim if fails FaultySource(e) { are_faults_of(e.faults, lines, lines.size) }

  labels = find_labels(lines)
  var program = List<u8>(), faults = List<Fault>(), place = 0
  for index, line in lines {
    invariant place == place_of(lines, index)
    invariant are_faults_of(faults, lines, index)
    invariant faults.is_empty() == every above in 0..index { not is_faulty(lines, above) }
    invariant if faults.is_empty() { are_bytes_of(program, lines, index) }

    {
      if line.has_lone_cr { fail Problem.lone_cr }
      check_label(line, index, labels)
      if line.statement is some(statement) { program.push(encode(statement, place, labels)) }
    } catch problem {
      faults.push(Fault { line: index + 1, problem })
    }

    if line.statement is not none { place += 1 }
  }

  if not faults.is_empty() { fail FaultySource { faults } }
  program
}

// There's one byte for each statement above `end`, and it's the one that the statement stands for.
pub spec fn are_bytes_of(program: [u8], lines: [Line], end: Int) -> Bool {
  require 0 <= end <= lines.size

  program.size == place_of(lines, end) and every index in 0..end {
    if lines[index].statement is not none {
      place_of(lines, index) < program.size
        and byte_for(lines, index) == program[place_of(lines, index)]
    }
  }
}

// There's one fault for each faulty line above `end`, in order.
pub spec fn are_faults_of(faults: [Fault], lines: [Line], end: Int) -> Bool {
  require 0 <= end <= lines.size

  faults.map(fault => fault.line - 1) == range_list(0, end).filter(index => is_faulty(lines, index))
}

spec fn are_labels_of(labels: Labels, lines: [Line], end: Int) -> Bool {
  require 0 <= end <= lines.size

  every name: List<u8> {
    match labels.get(name) {
      some(first) => first.index < end
        and definition_of(lines, name) == first.index
        and first.place == place_of(lines, first.index)
      none => every index in 0..end { lines[index].label != name }
    }
  }
}

fn find_labels(lines: [Line]) -> Labels {
  claim are_labels_of(result, lines, lines.size)

  var labels = Labels(), place = 0
  for index, line in lines {
    invariant place == place_of(lines, index) and are_labels_of(labels, lines, index)

    if line.label is some(name) and not labels.has(name) {
      labels[name] = Definition { index, place }
    }

    if line.statement is not none { place += 1 }
  }

  labels
}

fn check_label(line: Line, index: Size, labels: Labels) {
  if line.label is some(name) and labels.get(name) is some(first) and first.index != index {
    fail Problem.repeated_label(name, first.index + 1)
  }
}

fn encode(statement: Statement, place: Size, labels: Labels) -> u8 {
  byte = match statement.instruction {
    :exact(exact) => exact
    :jump_to(jump, name) => {
      target = labels.get(name) else fail Problem.undefined_label(name)
      distance = target.place - place
      with_distance(jump, distance) else fail Problem.out_of_reach(name, distance)
    }
    :unknown(words) => fail Problem.unknown_instruction(words)
  }

  if statement.hex is some(written) and written != byte { fail Problem.wrong_hex(written, byte) }
  byte
}
