fn reason_for(source: [u8]) -> Text {
  _ = assembler.assemble(source) catch e { return reason(e.faults[0].problem) }
  ""
}

test reason_for {
  "mov 1"        => `"mov 1" isn't an instruction`
  "AND  15"      => `"and 15" isn't an instruction. "and" takes a number from 0 to 11, or a, x, y or z`
  "st a"         => `"st a" isn't an instruction. "st" takes x, y or z`
  "f1 not a"     => `"not a" isn't an instruction. "not" takes no operand`
  "1e add x"     => "the hex digits say 1e, but the instruction is 1d"
  "jz end"       => `the label "end" isn't defined`
  "\ntop:\nTop:" => `the label "top" is already defined, on line 2`
  "top: jz top"  => `the label "top" is +0 away, and a jump can't go to itself`
}

test "a bad jump or label is told the rule" {
  expect reason_for("jmp 3").ends_with("takes a label, or a distance from +1 to +8 or -1 to -8")
  expect reason_for(each("1a: not", "a: b: not", "a : not")).contains("may begin with one label")
}

test "a label that's too far is given its signed distance" {
  padding = "not\n".repeat(1000)
  expect reason_for("jz end\n{padding}end:")
    == `the label "end" is +1001 away, and a jump goes at most 8`
  expect reason_for("top:{padding}jz top")
    == `the label "top" is -1000 away, and a jump goes at most 8`
}

test "garbled source is escaped and cut short" {
  expect reason_for([0x1b, 0x0c, 0xff]) == `"\x1b\x0c\xff" isn't an instruction`
  expect reason_for("q".repeat(41)) == "\"{"q".repeat(40)}...\" isn't an instruction"
}
