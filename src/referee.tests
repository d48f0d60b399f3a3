fn wins(rival: List<u8>, program: [u8], arity: Arity) -> Bool {
  Challenge.new(program, arity).judge(rival) is not none
}

test "a shorter program with the same answers wins" {
  expect wins([0xf2], [0xf1, 0x11], 2)  // neg, against not and add 1
  expect wins([], [0xf1, 0xf1], 1)
}

test "a tie isn't a win" {
  expect not wins([0x1c], [0x91], 1)  // add a, against shl 1
  expect not wins([], [], 1)
}

test "one wrong answer loses, even on the last input" {
  // This answers 1 if x and y are both 255, and otherwise 0.
  expect not wins([0x00], [0x6e, 0x11, 0x00, 0x20], 2)
}

test "a rival that's cut off on one input loses" {
  expect not wins([0xb0, 0xcf], [0xb0, 0xb0, 0xb0], 1)  // jz -1 loops forever on 0.
}

test "only the inputs that the program takes are compared" {
  expect wins([], [0x1e], 1) and not wins([], [0x1e], 2)
  expect wins([], [0x00], 0) and not wins([], [0x00], 1)
}

test "a program that's cut off is no challenge" {
  // ld y, jnz -1
  expect Challenge.new([0x0e, 0xdf], 2) fails CutOff { input: 256 }
  expect Challenge.new([0x0e, 0xdf], 1).answers == List.filled(256, u8(0))
}

test "a rival with the same answers restates the challenge, whatever its length" {
  // Each of these is not x, if y is 0.
  rivals: List<List<u8>> = [[0xf1], [0x1e, 0xf1], [0xf1, 0xf1, 0xf1]]
  for rival in rivals {
    expect Challenge.new([0xf2, 0x31], 1).restated_as(rival) == Challenge.new(rival, 1)
  }
}

test "a rival that's wrong or cut off restates nothing, and its first bad input is named" {
  expect Challenge.new([0x1e], 2).restated_as([]) fails Mismatch { input: 256 }
  expect Challenge.new([0x6e, 0x11, 0x00, 0x20], 2).restated_as([0x00]) fails Mismatch {
    input: 65_535,
  }

  expect Challenge.new([], 1).restated_as([0xb0, 0xcf]) fails Mismatch { input: 0 }
}
