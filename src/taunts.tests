test "the gloating fits the size of the win" {
  expect winning_mood(1, 0) == :every_byte and winning_mood(9, 0) == :every_byte
  expect winning_mood(2, 1) == :one_byte and winning_mood(9, 8) == :one_byte
  expect winning_mood(9, 5) == :several_bytes
  expect winning_mood(8, 4) == :half_or_more
}

test "one seed reaches every remark" {
  mood = each(Mood.all)
  expect Set.of(List.filled_by(64, byte => remark(mood, [u8(byte)], 1))) == Set.of(mood.remarks)
}
