fn key_of(program: [u8]) -> Key { key(lanes.row(k => program.get(k) else 0xf0)) }

test "an exact score serves any limit, and another only a limit below it" {
  var memo = Memo.new<4>()
  memo.put(key_of([1]), 9, true)
  expect memo.get(key_of([1]), each(0, 9, 1000)) == 9
  memo.put(key_of([1]), 9, false)
  expect memo.get(key_of([1]), 8) == 9 and memo.get(key_of([1]), 9) is none
  memo.clear()
  expect memo.get(key_of([1]), 0) is none and memo.get(key_of([0; max_size]), 0) is none
}

test "a score is only for its own program" (program: [u8; max_size]) {
  var memo = Memo.new<2>()
  memo.put(key_of(program), 9, true)
  for bit in 0..8 * max_size {
    var other = copy program
    other[bit / 8] ^= u8(1) << (bit % 8)
    expect memo.get(key_of(other), 0) is none
  }
}

test "a score that's too large to hold isn't passed off as exact" {
  var memo = Memo.new<2>()
  memo.put(key_of([]), max_score + 1, true)
  expect memo.get(key_of([]), 5) == max_score and memo.get(key_of([]), max_score) is none
}
