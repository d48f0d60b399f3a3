import random
import ./lanes
import ./plain
import ./samples { needle }
import ./sweep

fn best_after(program: [u8], arity: referee.Arity, tries: Int) -> List<u8> {
  challenge = Challenge.new(program, arity)
  var hunter = Hunter.new(challenge, 1, 0)
  hunter.hunt(challenge, program, tries, false)
  copy hunter.best.program()
}

test "it finds a shorter program" {
  expect best_after([0xf1, 0x11], 1, 10_000) == [0xf2]  // not and add 1 are neg.
}

test "with no tries, the best program is the one that it was given" {
  expect best_after([0xf1, 0x11], 1, 0) == [0xf1, 0x11]
}

test "a program that only passes the quick tests isn't kept" {
  expect Challenge.new(best_after(needle, 2, 10_000), 2).answers == Challenge.new(needle, 2).answers
}

test "a worse candidate survives with the Metropolis probability" {
  temperature = each(temperatures)
  var dice = Dice.new(1, 0)
  draws = List.filled_by(20_000, _ => slack(temperature, edit dice))
  for worse_by in [0, temperature / 2, temperature, 3 * temperature] {
    share = F64(draws.count(draw => draw >= worse_by)) / F64(draws.size)
    expect (share - (-F64(worse_by) / F64(temperature)).exp()).abs() < 0.015
  }
}

test "a hot walk wanders to wrong programs, and a frozen one doesn't" {
  (temperature, wanders) = each((10_000, true), (0, false))
  challenge = Challenge.new([0xf2], 1)
  var hunter = Hunter.new(challenge, 1, 0)
  hunter.current.set(challenge.program)
  hunter.walk(challenge, Walk { tries: 500, temperature, byte_cost: 1, max_laps: hasty_laps })
  expect (hunter.checker.wrong_bits(hunter.current, hasty_laps, 0) > 0) == wanders
}

test "it finds the one spare byte in a long program" {
  // The rounds mix x and y so well that only the `add 0` in the middle can easily go.
  var rng = random.new(1), rounds = List<u8>()
  for _ in 0..30 {
    rounds.extend([0x1e, 0xf6, 0x80 + u8(rng.between(1, 11)), 0xfe])
  }

  program = rounds[..60] + [0x10] + rounds[60..]
  expect best_after(program, 1, 100_000).size < program.size
}

// One different step would send the walks apart, so it's enough to compare where they end.
fn expect_plain_steps(challenge: Challenge, seed: u64, hunts: Int, tries: Int) {
  var hunter = Hunter.new(challenge, seed, 3), model = plain.Hunter.new(challenge, seed, 3)
  var best = copy challenge.program
  for hunt in 0..hunts {
    if hunt == 1 {
      mark = hunter.mark()
      hunter.hunt(challenge, best, 2 * tries, false)
      hunter.rewind(challenge, mark)
    }

    hunter.hunt(challenge, best, tries, hunt % 4 == 3)
    model.hunt(challenge, best, tries, hunt % 4 == 3)
    expect hunter.current.program() == model.current and hunter.best.program() == model.best
    best = model.best
  }
}

test "on real programs, it takes the plain hunter's steps" {
  (program, arity) = each(samples.real_programs)
  expect_plain_steps(Challenge.new(program, arity), 1, 8, 300)
}

test "on random programs, it takes the plain hunter's steps" (seed: u64) {
  var rng = random.new(seed)
  program = samples.any_program(edit rng, [8, 40, 80][rng.below(3)])
  challenge = Challenge.new(program, min(rng.below(8), 1)) catch _ { return }
  expect_plain_steps(challenge, seed, 4, 50)
}

test "on random programs with two inputs, it takes the plain hunter's steps" (seed: u64) {
  set_time_limit(120s)
  var rng = random.new(seed)
  challenge = Challenge.new(samples.long_program(edit rng, 3 + rng.below(6)), 2)
  expect_plain_steps(challenge, seed, 4, 12)
}

// The search changes its method at 16 bytes, at 32 and at 120, and these walks cross each of those.
// The last size is more than a byte can count.
test "at every size where its method changes, it takes the plain hunter's steps" {
  set_time_limit(120s)
  size = each(15, 16, lanes.lane_count, sweep.max_size - 1, sweep.max_size, sweep.max_size + 1, 260)
  arity = each(1, 2)
  var rng = random.new(size)
  expect_plain_steps(Challenge.new(samples.long_program(edit rng, size), arity), 1, 4, 100)
}

test "on random long programs, it takes the plain hunter's steps" (seed: u64) {
  var rng = random.new(seed)
  program = samples.long_program(edit rng, sweep.max_size - 4 + rng.below(20))
  expect_plain_steps(Challenge.new(program, min(rng.below(8), 1)), seed, 4, 30)
}

test "a hunt that outgrows the room for quick tests takes the plain hunter's steps" {
  challenge = Challenge.new(needle, 2)
  var hunter = Hunter.new(challenge, 1, 0), model = plain.Hunter.new(challenge, 1, 0)
  while hunter.checker.count < 127 {
    expect not hunter.checker.passes_every_input(challenge, [0x01])
    model.inputs[model.count] = 0
    model.count += 1
  }

  hunter.hunt(challenge, challenge.program, 3000, false)
  model.hunt(challenge, challenge.program, 3000, false)
  expect hunter.checker.count == model.count and model.count > 128
  expect hunter.current.program() == model.current and hunter.best.program() == model.best
}

// Returns the size of the best after a strict walk. With two inputs, a full check costs as much as
// 2,048 candidates, so there mustn't be one for every byte. One input is enough to count them.
fn size_after_shedding(program: [u8], seed: u64) -> Size {
  require program.size >= 400  // A short program does get a full check for each byte.

  tested claim Checker.passes_every_input.calls.size <= 64

  challenge = Challenge.new(program, 1)
  var hunter = Hunter.new(challenge, seed, 0)
  hunter.best.set(program)
  hunter.current.set(program)
  walk = Walk { tries: 600, temperature: 16, byte_cost: 96, max_laps: machine.max_laps }
  hunter.walk(challenge, walk)
  hunter.best.size
}

test "it sheds work that's overwritten, with few full checks" {
  program = List.filled_by(500, at => [u8(0x1e), 0x8d, 0xf6, 0xfe][at % 4]) + [0x05]  // ld 5
  expect size_after_shedding(program, 1) <= program.size - 128
}

test "it sheds any padding with few full checks" (seed: u64) {
  set_time_limit(120s)
  var rng = random.new(seed)
  size = 400 + rng.below(200)
  idle = List.filled_by(size, _ => [u8(0x0c), 0x51, 0x70, 0x80, 0xb0, 0xfc][rng.below(6)])
  work = samples.long_program(edit rng, size)
  program = match rng.below(4) {
    0 => concat([idle, [0xf1]])           // It does nothing.
    1 => concat([work, [0x05]])           // It's overwritten.
    2 => concat([[0xf1, 0xf0], work])     // It comes after a halt.
    else => concat([[0xf1, 0xb8], work])  // It comes after a jump out.
  }

  expect size_after_shedding(program, seed) < program.size
}

test "while it sheds padding, it takes the plain hunter's steps" {
  size = each(max_cheap_size + 20, 300)
  challenge = Challenge.new(List.filled(size, u8(0x0c)) + samples.parity, 1)
  expect_plain_steps(challenge, u64(each(1..=3)), 4, 600)
}
