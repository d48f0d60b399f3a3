test "hex may be spaced, and in either case" {
  expect parse_hex(" 1eF9\n0b ") == [0x1e, 0xf9, 0x0b]
  expect parse_hex("") == []
  expect parse_hex(each("1", "1 e", "0x1e", "zz")) is none
}

test "a listing has a line for each instruction" {
  expect listing("Yours", []) == "Yours, 0 bytes\n"
  expect listing("Yours", [0x1b, 0x8e, 0xc7, 0xb8, 0xff])
    == "Yours, 5 bytes: 1b8ec7b8ff\n  1b  add 11\n  8e  xor y\n  c7  jz +8\n  b8  jmp -8\n  ff  xch z\n"
}

test "no two instructions read alike" {
  expect Set.of(List.filled_by(256, byte => assembly(u8(byte)))).size == 256
}
