// Why printed source reads back as the same bytes.
part of disassembler

// A row's text is one line, with nothing that could be taken for a line ending.
proof fn row_is_one_line(program: [u8], row: Row) {
  claim every c in line_of(program, row) { c >= ' ' }
}

proof fn rows_are_lines(program: [u8], rows: [Row]) {
  claim text_of(program, rows).line_list() == rows.map(row => line_of(program, row))

  first = rows.first() else return
  row_is_one_line(program, first)
  rows_are_lines(program, rows[1..])
}

spec fn instructions_in(rows: [Row]) -> Int { rows.count(row => row is :instruction(_)) }

// Each row has its place, and each place before `end` that's landed on has just one label.
spec fn are_in_place(program: [u8], rows: [Row], end: Int) -> Bool {
  instructions_in(rows) == min(end, program.size)
    and (every index in 0..rows.size {
      match rows[index] {
        :title => true
        :label(place) => place == instructions_in(rows[..index])
          and place < end
          and is_target(program, place)
          and every above in 0..index { rows[above] != :label(place) }
        :instruction(place) =>
          place == instructions_in(rows[..index]) and place < min(end, program.size)
      }
    })
    and every place in 0..end {
      (if is_target(program, place) { rows.has(:label(place)) })
        and if place < program.size { rows.has(:instruction(place)) }
    }
}

proof fn rows_are_in_place(program: [u8], end: Int) {
  require 0 <= end <= program.size + 1
  claim are_in_place(program, rows_before(program, end), end)

  if end > 0 { rows_are_in_place(program, end - 1) }
}

spec fn name_of(program: [u8], place: Int) -> [u8] { syntax.numbered(number_of(program, place)) }

// The count of labels rises at each place that's landed on, so no two share a name.
proof fn names_differ(program: [u8], one: Int, other: Int) {
  require is_target(program, one) and is_target(program, other)
  claim (name_of(program, one) == name_of(program, other)) == (one == other)
}

// The line is what the assembler reads from the row's text.
spec fn is_read_as(program: [u8], row: Row, line: Line) -> Bool {
  if line.has_lone_cr { return false }
  match row {
    :title => line.label is none and line.statement is none
    :label(place) => line.label == name_of(program, place) and line.statement is none
    :instruction(place) => {
      byte = program.get(place) else return false
      statement = line.statement else return false
      line.label is none and statement.hex is none and match target_of(program, place) {
        some(target) => statement.instruction is :jump_to(jump, name)
          and operation(jump) == operation(byte)
          and name == name_of(program, target)
        none => statement.instruction == :exact(byte)
      }
    }
  }
}

proof fn row_is_read(program: [u8], row: Row, text: [u8], line: Line) {
  require text == line_of(program, row) and syntax.read_line(text) == line
  require if row is :instruction(place) { 0 <= place < program.size }
  claim is_read_as(program, row, line)

  row_is_one_line(program, row)

  // Each kind of row has its own lemma. The title is a comment.
  if row is :title { syntax.comment_is_read(text) }
  if row is :label(place) { syntax.label_is_read(text, number_of(program, place)) }
  if row is :instruction(place) {
    if target_of(program, place) is some(target) {
      syntax.jump_is_read(text, program[place], number_of(program, target))
    } else {
      syntax.instruction_is_read(text, program[place])
    }
  }
}

spec fn are_read_as(program: [u8], rows: [Row], lines: [Line]) -> Bool {
  lines.size == rows.size
    and every index in 0..rows.size { is_read_as(program, rows[index], lines[index]) }
}

proof fn places_agree(program: [u8], rows: [Row], lines: [Line], index: Int) {
  require are_read_as(program, rows, lines) and 0 <= index <= rows.size
  claim assembler.place_of(lines, index) == instructions_in(rows[..index])

  if index > 0 { places_agree(program, rows, lines, index - 1) }
}

proof fn label_is_defined(program: [u8], rows: [Row], lines: [Line], index: Int, place: Int) {
  require are_read_as(program, rows, lines) and are_in_place(program, rows, program.size + 1)
  require 0 <= index < rows.size and rows[index] == :label(place)
  claim assembler.definition_of(lines, name_of(program, place)) == index

  prove every above in 0..index { lines[above].label != name_of(program, place) } by {
    if rows[above] is :label(other) { names_differ(program, place, other) }
  }
}

proof fn jump_is_rebuilt(kind: u8, jump: u8) {
  require is_jump(kind) and operation(kind) == operation(jump)
  claim instructions.with_distance(kind, distance(jump)) == jump
}

proof fn line_is_sound(program: [u8], rows: [Row], lines: [Line], index: Int) {
  require are_read_as(program, rows, lines) and are_in_place(program, rows, program.size + 1)
  require 0 <= index < rows.size
  claim not assembler.is_faulty(lines, index)
  claim if rows[index] is :instruction(place) {
    assembler.place_of(lines, index) == place and assembler.byte_for(lines, index) == program[place]
  }

  places_agree(program, rows, lines, index)

  // A label's line is its first definition, and a jump finds its label at the right distance.
  if rows[index] is :label(place) { label_is_defined(program, rows, lines, index, place) }
  if rows[index] is :instruction(place) and target_of(program, place) is some(target) {
    prove is_target(program, target) and rows.has(:label(target))
    definition = rows.find(:label(target)) else return
    label_is_defined(program, rows, lines, definition, target)
    if lines[index].statement?.instruction is some(:jump_to(kind, _)) {
      jump_is_rebuilt(kind, program[place])
    }
  }
}

proof fn lines_are_linked(program: [u8], rows: [Row], lines: [Line]) {
  require are_read_as(program, rows, lines) and are_in_place(program, rows, program.size + 1)
  claim assembler.link(lines) == program

  prove every index in 0..lines.size { not assembler.is_faulty(lines, index) } by {
    line_is_sound(program, rows, lines, index)
  }

  places_agree(program, rows, lines, rows.size)
  spec linked = assembler.link(lines)
  prove every place in 0..program.size { linked[place] == program[place] } by {
    if rows.find(:instruction(place)) is some(index) { line_is_sound(program, rows, lines, index) }
  }
}

// The text splits into the printed rows, each is read as it was meant, and those link to the bytes.
proof fn source_is_read(program: [u8], source: [u8]) {
  require source == source_of(program)
  claim assembler.assemble(source) == program

  spec printed = rows_before(program, program.size + 1)
  spec lines = syntax.read_lines(source)
  spec texts = source.lines()
  rows_are_lines(program, printed)
  rows_are_in_place(program, program.size + 1)
  prove every index in 0..printed.size { is_read_as(program, printed[index], lines[index]) } by {
    row_is_read(program, printed[index], texts[index], lines[index])
  }

  lines_are_linked(program, printed, lines)
}
