import sim
import ./machine
import ./plain
import ./samples

// The average of x and y, as (x and y) + (x xor y) / 2.
const average: List<u8> = [0x6e, 0xfc, 0x0d, 0x8e, 0xa1, 0x1f]

// The parity of x, which has many answers of the same size.
const padded_parity: List<u8> = samples.parity + [0x10, 0x10]

fn winner(program: [u8], arity: referee.Arity, seed: u64, budget: Budget) -> List<u8>? {
  search(Challenge.new(program, arity), seed, budget).victory?.winner
}

test "it finds a program that's nothing like the golfer's" {
  found = winner(average, 2, 1, 200_000) else panic("no winner")
  expect found.size == 2 and machine.run(found, machine.input_of(255, 253)) == 254
}

test "it finds nothing where there's nothing to find" {
  expect search(Challenge.new([0xf2], 1), 1, 5000) == Outcome { victory: none, tried: 5000 }
  expect search(Challenge.new([], 1), 1, 5000) == Outcome { victory: none, tried: 0 }
}

test "it stops after the round that reaches the empty program" {
  outcome = search(Challenge.new([0xf1, 0xf1], 1), 1, Int.max_value())
  expect outcome.victory?.winner == [] and outcome.tried == full_round_size
}

test "the seed and the budget decide the result" {
  results = List.filled_by(4, seed => winner(padded_parity, 1, u64(seed), 10_000))
  expect results == List.filled_by(4, seed => winner(padded_parity, 1, u64(seed), 10_000))
  expect results.any(result => result != results[0])
}

test "the hunters spend exactly the budget" (tries: u32) {
  expect List.filled_by(hunter_count, index => share(tries, index)).sum() == tries
}

test "whatever the program, a winner is shorter and has the same answers" (
  program: List<u8>,
  seed: u64,
) {
  challenge = Challenge.new(program, 1) catch _ { return }
  victory = search(challenge, seed, 400).victory else return
  expect victory.winner.size < program.size
  for x in 0..256 {
    expect machine.run(victory.winner, u16(x)) == machine.run(program, u16(x))
  }
}

test "it finds what the plain search does" {
  (best, _) = plain.search(Challenge.new(padded_parity, 1), 5, 4003, full_round_size)
  expect winner(padded_parity, 1, 5, 4003) == best
}

test "carrying on finds what the plain search does from the earlier winner, if that's shorter" {
  // The earlier winner is shorter than the golfer's program, as long, or longer.
  (padding, is_shorter) = each((0, true), (1, true), (2, false), (4, false))
  earlier = padded_parity + List.filled(padding, u8(0x10))
  (challenge, seed) = (Challenge.new(padded_parity + [0x0c, 0x0c], 1), u64(each(0..2)))
  to_beat = if is_shorter { Challenge.new(earlier, 1) } else { challenge }
  (best, tried) = plain.search(to_beat, seed, 2003, full_round_size)
  outcome = search(challenge, seed, 2003, challenge.restated_as(earlier))
  expect outcome.victory?.winner == best and outcome.tried == tried
  expect outcome.victory?.loser == challenge.program
}

test "an earlier winner wins again, but only if it's still shorter" {
  budget = each(0, 1000)
  (short, long) = (Challenge.new([0xf2], 1), Challenge.new([0xf1, 0x11], 1))
  expect search(long, 1, budget, short) == Outcome { victory: long.judge([0xf2]), tried: budget }
  expect search(short, 1, budget, each(short, long)) == Outcome { victory: none, tried: budget }
}

// This answers 1 for one value of x, so many inputs join the quick tests.
const one_value_detector: List<u8> = [0x83, 0xf3, 0x85, 0x31, 0x00, 0x20, 0xf1, 0xf1, 0x11, 0x31]

test "rounds that are played ahead and undone leave no trace" {
  // With rounds this small, programs are still being found once the stretches are long.
  (challenge, seed) = (Challenge.new(each(padded_parity, one_value_detector), 1), u64(each(0..3)))
  expect shortest(challenge, seed, 3001, 24) == plain.search(challenge, seed, 3001, 24)
}

test "any budget is spent to the last candidate, however it divides into rounds" {
  (budget, round_size) = (each(0, 1, 7, 8, 9, 23, 24, 25, 1001), each(1, 5, 24))
  expect shortest(Challenge.new([0xf2], 1), 1, budget, round_size) == ([0xf2], budget)
}

test "the same rounds take the same memory, however many candidates they have" {
  challenge = Challenge.new([0xf2], 1)
  (few, many) = (8, 800)
  _ = shortest(challenge, 1, few, few)  // A test's first search takes a few bytes more.
  expect sim.bytes_allocated(() => { _ = shortest(challenge, 1, 20 * many, many) })
    == sim.bytes_allocated(() => { _ = shortest(challenge, 1, 20 * few, few) })
}
