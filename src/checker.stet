// Tries candidates against a challenge: first on a few quick tests, and then on every input.
import random { Rng }
import ./lanes { Lane, Row, Runner, lane_count, row }
import ./machine { Input }
import ./referee { Challenge }

// A test in each lane.
type Batch { x: Row, y: Row, answers: Row }

// The first `count` lanes of the batches are the quick tests. The lanes after them hold random
// tests until a failing input takes their place, so a batch that's partly in use is run whole.
pub type Checker { runner: Runner, batches: List<Batch>, count: Size }

const bits_in_batch = 8 * lane_count

// These leave room in the first batch for the first inputs that fail.
const starting_count = 24
const corners: List<Input> = [0x0000, 0xffff, 0x0001, 0x0100, 0x8080, 0x7f80]

pub fn Checker.new(challenge: Challenge, max_program_size: Size, edit rng: Rng) -> Checker {
  // Only an input that isn't a quick test yet can fail the full check, so there's room for all.
  input_count = challenge.answers.size
  batch_count = (starting_count + input_count).ceil_div(lane_count)
  var batches = List.filled_by(batch_count, _ => batch_of(challenge, _ => rng.below(input_count)))
  for lane, corner in corners { batches[0].set(lane, challenge, Int(corner) % input_count) }
  Checker { runner: Runner.new(max_program_size), batches, count: starting_count }
}

// Counts the wrong output bits in the quick tests, and stops early once they're over `limit`. If a
// test is cut off, every bit of its batch counts as wrong.
pub simd fn Checker.wrong_bits(edit self, program: [u8], max_laps: u8, limit: Int) -> Int {
  var wrong = 0
  for batch in @batches[..@count.ceil_div(lane_count)] {
    wrong += match @runner.run(program, batch.x, batch.y, max_laps) {
      :answers(answers) => differing_bits(answers, batch.answers)
      :cut_off(_) => bits_in_batch
    }

    if wrong > limit { break }
  }

  wrong
}

// Runs a program that has passed the quick tests on every input. If one fails, it joins them.
pub fn Checker.passes_every_input(edit self, challenge: Challenge, program: [u8]) -> Bool {
  input = @failing_input(challenge, program) else return true
  @batches[@count / lane_count].set(@count % lane_count, challenge, input)
  @count += 1
  false
}

simd fn Checker.failing_input(edit self, challenge: Challenge, program: [u8]) -> Int? {
  // The number of inputs is a power of two. If it's less than a batch, this mask repeats them.
  last = challenge.answers.size - 1
  for first in 0..=last by lane_count {
    batch = batch_of(challenge, lane => (first + lane) & last)
    match @runner.run(program, batch.x, batch.y, machine.max_laps) {
      :cut_off(lane) => return (first + lane) & last
      :answers(answers) => for lane in 0..lane_count {
        if answers[lane] != batch.answers[lane] { return (first + lane) & last }
      }
    }
  }

  none
}

inline fn batch_of(challenge: Challenge, input_in: fn(Lane) -> Int) -> Batch {
  var batch = Batch { x: [0; lane_count], y: [0; lane_count], answers: [0; lane_count] }
  for lane in 0..lane_count { batch.set(lane, challenge, input_in(lane)) }
  batch
}

inline fn Batch.set(edit self, lane: Lane, challenge: Challenge, input: Int) {
  @x[lane] = machine.first_byte(Input(input))
  @y[lane] = machine.second_byte(Input(input))
  @answers[lane] = challenge.answers[input]
}

inline fn differing_bits(a: Row, b: Row) -> Int {
  different = row(k => a[k] ^ b[k])
  var count = 0
  for at in 0..lane_count by 8 { count += different.load_le64(at).count_ones() }
  count
}
