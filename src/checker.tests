import random { Rng }
import ./plain
import ./samples { draft_of, needle }

fn checker_for(challenge: Challenge) -> Checker { Checker.new(challenge, 130, random.new(1)) }

test "the score is the number of wrong output bits" {
  var checker = checker_for(Challenge.new([0x00], 1))
  expect checker.wrong_bits(draft_of([0x8c]), 255, 1000) == 0                     // xor a
  expect checker.wrong_bits(draft_of([0x0b]), 255, 1000) == 3 * lane_count        // ld 11
  expect checker.wrong_bits(draft_of([0x00, 0xf1]), 255, 1000) == 8 * lane_count  // ld 0, not
}

test "an endless loop fails both checks" {
  challenge = Challenge.new([0x00], 1)
  var checker = checker_for(challenge)
  expect checker.wrong_bits(draft_of([0x00, 0xbf]), 255, 1000) == 8 * lane_count
  expect not checker.passes_every_input(challenge, [0x00, 0xbf])
}

test "an input that fails the full check joins the quick tests" {
  challenge = Challenge.new(needle, 2)
  var checker = checker_for(challenge)
  expect checker.wrong_bits(draft_of([0x00]), 255, 1000) == 0
  expect not checker.passes_every_input(challenge, [0x00])
  expect checker.wrong_bits(draft_of([0x00]), 255, 1000) == 1
  expect checker.passes_every_input(challenge, needle)
}

test "the quick tests keep every input that has failed" {
  challenge = Challenge.new([0x00], 1)
  var checker = checker_for(challenge)

  var caught = List<List<u8>>()
  for high in 0..12 {
    for low in 0..12 {
      // This is wrong only where x is 16 * high + low.
      rival: List<u8> = [0x80 + u8(low), 0xf3, 0x80 + u8(high), 0x31, 0x00, 0x20]
      if checker.wrong_bits(draft_of(rival), 255, 0) > 0 { continue }
      if checker.is_full() { checker.make_room() }
      expect not checker.passes_every_input(challenge, rival)
      caught.push(rival)
    }
  }

  expect caught.size > 2 * lane_count
  for rival in caught { expect checker.wrong_bits(draft_of(rival), 255, 0) > 0 }

  // Rewinding drops them again, and brings back the random tests that they replaced.
  var fresh = checker_for(challenge)
  checker.rewind(challenge, starting_count)
  expect checker.batches[0] == fresh.batches[0]
  for rival in caught {
    expect checker.wrong_bits(draft_of(rival), 255, 9) == fresh.wrong_bits(draft_of(rival), 255, 9)
  }
}

test "the full check agrees with the referee" (rival: [u8; 2], takes_input: Bool) {
  challenge = Challenge.new([0x11, 0x31, 0xb0], if takes_input { 1 } else { 0 })
  var checker = checker_for(challenge)
  expect checker.passes_every_input(challenge, rival)
    == (challenge.judge(copy rival[..]) is not none)
}

test "the full check reaches the last input" {
  challenge = Challenge.new([0x6e, 0x11, 0x00, 0x20], 2)
  var checker = checker_for(challenge)
  expect checker.failing_input(challenge, [0x00]) == 0xffff
}

// Under the limit the score has to be exact. Over it, any score that's over it will do.
fn expect_runners_score(edit checker: Checker, program: [u8], shared: Shared, edit rng: Rng) {
  max_laps = [u8(16), 255][rng.below(2)]
  var exact = 0, runner = Runner.new(program.size)
  for batch in checker.batches[..checker.count.ceil_div(lane_count)] {
    exact += match runner.run(program, batch.x, batch.y, max_laps) {
      :answers(answers) => sweep.wrong_bits(answers, batch.answers)
      :cut_off(_) => 8 * lane_count
    }
  }

  for limit in [rng.below(exact + 1), exact, rng.below(exact + 1)] {
    score = checker.wrong_bits(draft_of(program), max_laps, limit, shared)
    expect if exact > limit { limit < score <= exact } else { score == exact }
  }
}

test "programs and their edits score as they do on the vector interpreter" (seed: u64) {
  challenge = Challenge.new([0x61], 1)
  var rng = random.new(seed), checker = checker_for(challenge)
  for batch in 1..3 {
    checker.batches[batch] = batch_of(challenge, _ => rng.below(256))
  }

  checker.count = [starting_count, 70][rng.below(2)]
  var program = samples.any_program(edit rng, [8, 16, 40, 130][rng.below(4)])
  if rng.below(2) == 0 {
    program = samples.real_programs[rng.below(samples.real_programs.size)].0
  }

  checker.follow(program, 0)
  for _ in 0..30 {
    var edited = copy program, shared = 0
    for _ in 0..=rng.below(3) { plain.mutate(edit edited, 130, edit rng) }
    while shared < min(edited.size, 32) and edited.get(shared) == program.get(shared) {
      shared += 1
    }

    expect_runners_score(edit checker, edited, shared, edit rng)
  }
}

// A sweep keeps a lane's position in a byte, so the ways out of its longest program are its limits.
test "long programs score as on the vector interpreter, wherever they halt or jump" {
  size = each(sweep.max_size - 1, sweep.max_size, sweep.max_size + 1, 130)
  challenge = Challenge.new([0x1e], 2)
  var rng = random.new(size), checker = checker_for(challenge)
  checker.batches[1] = batch_of(challenge, _ => rng.below(65_536))
  checker.count = 2 * lane_count

  // A lane that has left must miss this.
  program = samples.long_program(edit rng, size - 1) + [0xf1]
  checker.follow(program, 0)
  for at in [0, 1, 7, 8, lane_count, size - 9, size - 2, size - 1] {
    for exit in [u8(0xf0), 0xb7, 0xe7, 0xb8, 0xe8, 0xef] {
      var edited = copy program
      edited[at] = exit
      expect_runners_score(edit checker, edited, min(at, lane_count), edit rng)
    }
  }
}

test "a loop may take exactly as many laps as are allowed" {
  var checker = checker_for(Challenge.new([0x00], 0))

  // This counts down from 17.
  expect checker.wrong_bits(draft_of([0x0b, 0x16, 0x31, 0xdf]), 16, 1000) == 0
  expect checker.wrong_bits(draft_of([0x0b, 0x17, 0x31, 0xdf]), 16, 1000) == laps.cut_off_score
  expect checker.wrong_bits(draft_of([0x0b, 0x17, 0x31, 0xdf]), 255, 1000) == 0
  expect checker.wrong_bits(draft_of([0x31, 0xdf]), 255, 1000) == 0
  expect checker.wrong_bits(draft_of([0x31, 0xdf, 0x02, 0x31, 0xdf]), 255, 1000)
    == laps.cut_off_score
}
