fn plain(instruction: Instruction) -> Line { Line { statement: Statement { instruction } } }

fn is_unknown(line: Line) -> Bool { line.statement?.instruction is some(:unknown(_)) }

test "every instruction reads as it's listed, with or without its hex" {
  for byte in every_byte {
    expect read_line(listing.assembly(byte)) == plain(:exact(byte))
    expect read_line("  {codec.hex([byte])}  {listing.assembly(byte)}".upper_ascii())
      == Line { statement: Statement { hex: byte, instruction: :exact(byte) } }
  }
}

test "spaces, tabs and comments make no difference" {
  expect read_line(each("add y", " \tadd\t y\t", "add y;", "add y ; a: b ;")) == plain(:exact(0x1e))
  expect read_line(concat(["add y;", [0, 0xff, 0x0c]])) == plain(:exact(0x1e))
  expect read_line(each("", " \t", "; top: add y")) == Line {}
}

test "a line may begin with a label" {
  expect read_line(each("top_2:", " \tTOP_2: ; here")).label == "top_2".bytes
  expect read_line(each("x:", "add:", "_:", "fc:"))
    is Line { label: some(_), statement: none, has_lone_cr: false }
  expect read_line(each("top:not", "top: not", "top:f1 not")).statement?.instruction == :exact(0xf1)
}

test "a jump takes a label, even one that's named like a register or an instruction" {
  (mnemonic, name) = (each("jmp", "jz", "jnz", "jc"), each("End", "x", "add", "_1"))
  expect read_line("{mnemonic} {name}").statement?.instruction is some(:jump_to(jump, label))
    and operation(jump).mnemonic == mnemonic
    and label == name.lower_ascii().bytes
}

test "anything else is an unknown instruction" {
  operands = ["and 15", "and 12", "st a", "xch 1", "ld", "ld 07", "ld +1", "ld top", "not a", "ld1"]
  jumps = ["jmp", "jmp 3", "jmp +0", "jmp +9", "jmp -9", "jmp + 1", "jmp 1a", "jmp a b", "jmp a-b"]
  leading_zeros = ["add 01", "jmp +01", "jnz -08"]
  hex = ["1e", "1e 1e add y", "e add y", "1e1e add y", "0x1e add y", "1eadd y", "add y 1e"]
  labels = ["1a:", ":", "top :", "a-b: not", "é:", "f1 top: not", "not top:"]
  others = ["not not", "add y,", "add\ry", "not\r", "add\u{c}y", "\u{feff}not", "\u{0}"]
  for text in operands[..] + jumps + leading_zeros + hex + labels + others {
    expect is_unknown(read_line(text)) and read_line(text).label is none
  }
}

test "a faulty line keeps its first label" {
  line = read_line(each("top: and 15", "top: next:", "top:next: not", "top::"))
  expect is_unknown(line) and line.label == "top".bytes
}
