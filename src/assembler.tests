fn faults_in(source: Str) -> List<(Int, Problem)> {
  _ = assemble(source) catch e { return e.faults.map(fault => (fault.line, fault.problem)) }
  []
}

fn padding(size: Size) -> Text { "add 1\n".repeat(size) }

test "source with no instructions is the empty program" {
  expect assemble(each("", "\n", "\r\n \t\r\n", "; nothing yet\nstart:\n", "a:\nb:")) == []
}

test "a label marks the next instruction, or the end, in any case" {
  expect assemble("a:\r\n\r\nB: not\r\njz A\r\njnz b\r\njc End\r\nend:") == [0xf1, 0xcf, 0xde, 0xe0]
}

test "a jump reaches a label that's 8 away, and no further" {
  expect assemble("jz end\n{padding(7)}end:")[0] == 0xc7
  expect assemble("top:\n{padding(8)}jz top")[8] == 0xc8
  expect faults_in("jz end\n{padding(8)}end:") == [(1, :out_of_reach("end", 9))]
  expect faults_in("top:\n{padding(9)}jz top") == [(11, :out_of_reach("top", -9))]
  expect faults_in("top:\njz top") == [(2, :out_of_reach("top", 0))]
}

test "hex digits have to be the instruction's byte, even in a jump to a label" {
  expect assemble("1d add x\nc0 jz end\nend:") == [0x1d, 0xc0]
  expect faults_in("1e add x\nc1 jz end\nend:")
    == [(1, :wrong_hex(0x1e, 0x1d)), (2, :wrong_hex(0xc1, 0xc0))]
}

test "every faulty line is found, once and in order" {
  expect faults_in("jmp gone\n\n; fine\ntop: and 15\nTop: st a\nnot\n00 jz gone") == [
    (1, :undefined_label("gone")),
    (4, :unknown_instruction("and 15")),
    (5, :repeated_label("top", 4)),
    (7, :undefined_label("gone")),
  ]
}

test "a label's first definition stands" {
  expect faults_in("top: not\nbf jmp top\n{padding(9)}top: jmp top")
    == [(12, :repeated_label("top", 1))]
}

test "a faulty line counts as one byte, unless it only holds a label" {
  (line, size) =
    each(("and 15", 1), ("1e", 1), ("1a:", 1), ("b: c:", 1), ("a: not", 1), ("a: ;", 0))
  expect faults_in("a: c{size + 1} jz end\nnot\n{line}\nend:").map(fault => fault.0) == [3]
}

test "a lone CR is its line's one fault, ahead of any other" {
  line = each("\r", "not\r", "\rnot", ";\r", "and 15 ;\r", "jz gone;\r", "00 not;\r", "top: ;\r")
  ending = each("", "\r\n", " \nnot")
  expect faults_in("top:\r\n{line}{ending}") == [(2, :lone_cr)]
}

test "a line with a lone CR keeps its label, and its size is that of any faulty line" {
  (line, size) = each(("a: ;\rnot", 0), ("a: not ;\rnot", 1), ("a: not\rnot", 1), ("a:\r;", 1))
  expect faults_in("c{size} jz end\n{line}\nend: not\njmp a") == [(2, :lone_cr)]
}

test "a comment may hold every other byte" {
  others = List.filled_by(256, byte => u8(byte)).filter(byte => byte != '\r' and byte != '\n')
  expect assemble(concat(["not ;", others, each("", "\n", "\r\n")])) == [0xf1]
}
