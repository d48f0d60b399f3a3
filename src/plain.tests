// The search, written plainly. The real one has to take exactly the same steps.
import random { Rng }
import ./instructions { distance, is_jump, operand, with_distance, with_operand }
import ./lanes { lane_count, row }
import ./machine
import ./referee { Challenge }
import ./runner { Runner }

// To draw from this evenly is to draw an instruction as the search does.
pub const pool: List<u8> = List.filled_by(256, byte => u8(byte)).flat_map(byte => {
  is_common = operand(byte) >= 0xc or operand(byte) == 1
  List.filled(if byte >= 0xf0 { 6 } else if is_common and not is_jump(byte) { 4 } else { 1 }, byte)
})

pub fn mutate(edit program: List<u8>, capacity: Size, edit rng: Rng) {
  instruction = pool[rng.below(pool.size)]
  if program.is_empty() { return program.push(instruction) }

  at = rng.below(program.size)
  match rng.below(16) {
    0..=3 => program[at] = instruction
    4..=5 => program[at] = with_operand(program[at], instruction)
    6..=8 => {
      if program.size == capacity { delete(edit program, at) }
      insert(edit program, rng.below(program.size + 1), instruction)
    }
    9..=10 => delete(edit program, at)
    11 => program.swap(at, rng.below(program.size))
    12 => {
      moved = program[at]
      delete(edit program, at)
      insert(edit program, rng.below(program.size + 1), moved)
    }
    else => {
      program[at] = instruction
      if at + 1 < program.size { delete(edit program, at + 1) }
    }
  }
}

fn insert(edit program: List<u8>, at: Int, instruction: u8) {
  aim_jumps(edit program, position => if position >= at { position + 1 } else { position })
  program.insert(at, instruction)
}

fn delete(edit program: List<u8>, at: Int) {
  aim_jumps(edit program, position => if position > at { position - 1 } else { position })
  _ = program.remove(at)
}

fn aim_jumps(edit program: List<u8>, moved: fn(Int) -> Int) {
  for at, edit byte in program {
    if is_jump(byte) {
      byte = with_distance(byte, moved(at + distance(byte)) - moved(at)) else byte
    }
  }
}

pub data Hunter {
  rng: Rng,
  runner: Runner,
  inputs: List<u16>,  // The quick tests, and then random inputs.
  count: Int = 24,
  best: List<u8> = [],
  current: List<u8> = [],
}

pub fn Hunter.new(challenge: Challenge, seed: u64, index: Int) -> Hunter {
  var rng = random.stream(seed, index)
  size = challenge.answers.size
  var inputs = List.filled_by((24 + size).round_up(lane_count), _ => u16(rng.below(size)))
  for at, corner in [0x0000, 0xffff, 0x0001, 0x0100, 0x8080, 0x7f80] {
    inputs[at] = u16(corner % size)
  }

  Hunter { rng, runner: Runner.new(challenge.program.size + 3), inputs }
}

pub fn Hunter.hunt(edit self, challenge: Challenge, best: [u8], tries: Int, is_patient: Bool) {
  @best = copy best
  var left = tries
  while left > 0 {
    @current = if @rng.below(5) < 2 { [] } else { @best }
    temperature = 16 << @rng.below(5)
    needs_laps = @current.size > 0 and @wrong_bits(challenge, @current, 16) > 0
    length = min(1000 << @rng.below(6), left)
    byte_cost = temperature * [1, 2, 4, 24][@rng.below(4)] / 4
    @walk(
      challenge,
      length,
      temperature,
      byte_cost,
      if is_patient or needs_laps { 255 } else { 16 },
    )
    left -= length
  }
}

fn Hunter.walk(
  edit self,
  challenge: Challenge,
  tries: Int,
  temperature: Int,
  byte_cost: Int,
  laps: u8,
) {
  starting_size = @best.size
  var cost = 64 * @wrong_bits(challenge, @current, laps) + byte_cost * @current.size
  for _ in 0..tries {
    var candidate = copy @current
    loop {
      mutate(edit candidate, challenge.program.size + 3, edit @rng)
      if @rng.below(4) != 0 { break }
    }

    chance = (F64(@rng.below(1024)) + 0.5) / 1024.0
    slack = (-chance.ln() * 256.0).to_int() else panic("the chance is above 0")
    wrong_bits = @wrong_bits(challenge, candidate, laps)
    new_cost = 64 * wrong_bits + byte_cost * candidate.size
    if new_cost > cost + slack * temperature / 256 { continue }

    margin = if @best.size > 128 { min(starting_size - @best.size, @best.size) / 8 } else { 0 }
    if wrong_bits == 0 and candidate.size + margin < @best.size {
      if @failing_input(challenge, candidate) is some(input) {
        @inputs[@count] = input
        @count += 1
        cost = 64 * @wrong_bits(challenge, @current, laps) + byte_cost * @current.size
        continue
      }

      @best = candidate
    }

    (@current, cost) = (candidate, new_cost)
  }
}

fn Hunter.run(edit self, program: [u8], inputs: [u16], laps: u8) -> runner.Outcome {
  x = row(k => machine.first_byte(inputs[k]))
  @runner.run(program, x, row(k => machine.second_byte(inputs[k])), laps)
}

fn Hunter.wrong_bits(edit self, challenge: Challenge, program: [u8], laps: u8) -> Int {
  var wrong = 0
  for first in 0..@count by lane_count {
    inputs = copy @inputs[first..first + lane_count]
    match @run(program, inputs, laps) {
      :cut_off(_) => wrong += 8 * lane_count
      :answers(answers) => for k, input in inputs {
        wrong += (answers[k] ^ challenge.answers[input]).count_ones()
      }
    }
  }

  wrong
}

fn Hunter.failing_input(edit self, challenge: Challenge, program: [u8]) -> u16? {
  for first in 0..challenge.answers.size by lane_count {
    inputs = List.filled_by(lane_count, k => u16((first + k) % challenge.answers.size))
    match @run(program, inputs, 255) {
      :cut_off(lane) => return inputs[lane]
      :answers(answers) => for k, input in inputs {
        if answers[k] != challenge.answers[input] { return input }
      }
    }
  }

  none
}

// Returns the shortest program that was found, and how many candidates were tried.
pub fn search(challenge: Challenge, seed: u64, budget: Int, round_size: Int) -> (List<u8>, Int) {
  var hunters = List.filled_by(8, index => Hunter.new(challenge, seed, index))
  var best = copy challenge.program, tried = 0, round = 0
  while tried < budget and not best.is_empty() {
    round += 1
    tries = min(budget - tried, round_size)
    for index, edit hunter in hunters {
      hunter.hunt(challenge, best, (tries + index) / 8, round % 8 == 0)
    }

    for hunter in hunters {
      if hunter.best.size < best.size { best = hunter.best }
    }

    tried += tries
  }

  (best, tried)
}
