import random
import ./machine
import ./plain
import ./runner { Runner }
import ./samples

fn score_of(program: [u8], x: Row, y: Row, answers: Row, max_laps: u8, limit: Int) -> Int {
  var rows = copy sweep.starting_rows
  var state = sweep.start(x, y).resume(edit rows)
  state.run(program, edit rows)
  score(program, state, edit rows, answers, max_laps, limit)
}

test "a leap stops at the last stride that follows the pattern" {
  // xch x, sub 1, jz +4, xch x, add 3, jmp -5
  looping: List<u8> = [0xfd, 0x31, 0xc3, 0xfd, 0x13, 0xbb]
  var rows = copy sweep.starting_rows
  before = sweep.start(row(k => u8(200 + k)), [0; lane_count])
  var state = before.resume(edit rows)
  for _ in 0..2 { state.lap(looping, edit rows) }
  var now = state.snapshot(rows)

  // In lane 5 the addition wraps on lap 188, which is the first stride to end with the carry set.
  expect leap(looping, edit now, before, 2, 5, 255, edit rows) == 184
  expect (now.x[5], now.sweep.a[5], now.x[6]) == (205 - 186, u8.wrap(205 + 3 * 186), 204)
}

test "a lane that leaps is cut off after exactly the laps that are allowed" {
  count = each(2..256)
  x = row(k => if k == 7 { u8(count) } else { 1 })
  zeros = [u8(0); lane_count]
  expect score_of([0x31, 0xdf], x, zeros, zeros, u8(count - 1), 1000) == 0  // sub 1, jnz -1
  expect score_of([0x31, 0xdf], x, zeros, zeros, u8(count - 2), 1000) == cut_off_score
}

test "edits of real loops score as they do on the vector interpreter" (seed: u64) {
  var rng = random.new(seed), runner = Runner.new(20)
  (original, _) = samples.real_programs[rng.below(samples.real_programs.size)]
  x = row(k => u8(rng.below(if k < 4 { 3 } else { 256 })))
  y = row(k => u8(rng.below(if k % 16 < 2 { 3 } else { 256 })))
  answers = row(k => machine.run(original, machine.input_of(x[k], y[k])) else 0)
  for _ in 0..20 {
    var program = copy original
    for _ in 0..rng.below(4) { plain.mutate(edit program, 20, edit rng) }
    exact = match runner.run(program, x, y, 255) {
      :answers(given) => wrong_bits(given, answers)
      :cut_off(_) => cut_off_score
    }

    expect score_of(program, x, y, answers, 255, exact) == exact
    expect min(exact, 4) <= score_of(program, x, y, answers, 255, 3) <= exact
  }
}
