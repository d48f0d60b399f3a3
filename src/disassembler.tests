import ./assembler { assemble }

test disassemble {
  []           => "; 0 bytes\n"
  [0x05]       => "; 1 byte: 05\n  ld 5\n"
  [0x2e, 0xf9] => "; 2 bytes: 2ef9\n  adc y\n  rcr\n"
  [0xc0]       => "; 1 byte: c0\n  jz L1\nL1:\n"
  [0xc1]       => "; 1 byte: c1\n  jz +2\n"
  [0xcf]       => "; 1 byte: cf\n  jz -1\n"
  [0xb1, 0xdf] => "; 2 bytes: b1df\nL1:\n  jmp L2\n  jnz L1\nL2:\n"
}

test "the size has commas, as in a listing's title, and a label has none" {
  source = disassemble(List.filled(1000, u8(0xb0)))
  expect source.starts_with("; 1,000 bytes: b0b0") and source.ends_with("  jmp L1000\nL1000:\n")
}

test "any bytes read back" (program: List<u8>) { expect assemble(disassemble(program)) == program }

test "every instruction reads back, at every distance from either end" {
  for byte in 0..256 {
    for place in 0..10 {
      var program = List.filled(10, u8(0xf1))
      program[place] = u8(byte)
      expect assemble(disassemble(program)) == program
    }
  }
}
