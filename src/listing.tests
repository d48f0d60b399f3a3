test "hex may be spaced, and in either case" {
  expect parse_hex(" 1eF9\n0b ") == [0x1e, 0xf9, 0x0b]
  expect parse_hex("") == []
  expect parse_hex(each("1", "1 e", "0x1e", "zz")) is none
}

test "a listing has a line for each instruction" {
  expect listing("Yours", []) == "Yours, 0 bytes\n"
  expect listing("Yours", [0x1b, 0x8e, 0xc7, 0xb8, 0xff])
    == "Yours, 5 bytes: 1b8ec7b8ff\n  1b  add 11\n  8e  xor y\n  c7  jz +8\n  b8  jmp -8\n  ff  xch z\n"
}

test "no two instructions read alike" {
  expect Set.of(List.filled_by(256, byte => assembly(u8(byte)))).size == 256
}

test "every instruction is listed as README.md names it" {
  names = "ld add adc sub sbc mul and or xor shl shr jmp jz jnz jc".split(' ').list()
  values = "0 1 2 3 4 5 6 7 8 9 10 11 a x y z".split(' ').list()
  distances = "+1 +2 +3 +4 +5 +6 +7 +8 -8 -7 -6 -5 -4 -3 -2 -1".split(' ').list()
  last_row = "halt,not,neg,swap,lsr,asr,rol,ror,rcl,rcr,st x,st y,st z,xch x,xch y,xch z"
  for byte in 0..256 {
    (high, low) = (byte / 16, byte % 16)
    name = match high {
      0xf => "{last_row.split(',').list()[low]}"
      0xb..=0xe => "{names[high]} {distances[low]}"
      else => "{names[high]} {values[low]}"
    }

    expect line(u8(byte)) == "  {byte.hex(2)}  {name}\n"
  }
}

test "the hex in a listing can be handed back as the same program" (program: List<u8>) {
  (_, hex) = listing("Mine", program).lines()[0].cut(':')
  expect parse_hex(hex else "") == program
}
