// Tries candidates against a challenge: first on a few quick tests, and then on every input.
part scoring, proofs/checker

import random { Rng }
import ./draft { Draft, Shared }
import ./instructions
import ./lanes { Lane, Row, lane_count, row }
import ./laps { is_first_sweep, stands_for }
import ./machine { Input }
import ./memo { Memo }
import ./referee { Challenge }
import ./runner { Runner }
import ./splice { ends_at }
import ./sweep { Rows, Snapshot, Sweep }
import ./tidy { Short, tidy }

// A test in each lane.
type Batch { x: Row, y: Row, answers: Row }

const blank_batch = Batch { x: [0; lane_count], y: [0; lane_count], answers: [0; lane_count] }

// The scores of tidied programs, with every lap allowed.
type TidyScores = Memo<512>

// The first `count` lanes of the batches are the quick tests. The lanes after them hold random
// tests until a failing input takes their place, so a batch that's partly in use is run whole.
pub type Checker {
  rows: Rows,
  trail: [Snapshot; trail_size],  // The first batch, at each step of the program that's followed.
  first_answers: Row,
  tidy_scores: TidyScores,
  pub readonly takes_y: Bool,
  runner: Runner,
  batches: List<Batch>,
  pub readonly count: Size,
  stream: Rng,  // This is never moved. Its nth number is the nth random test.
  pub readonly followed: ProofOnly<List<u8>> = proof_only([]),
}
  claim starting_count <= @count <= min(@batches.size * lane_count, most_tests)
  claim starting_batches <= @batches.size <= 4 * most_tests / lane_count
  claim @takes_y or every batch in @batches { batch.has_no_y() }
  claim sweep.are_intact(@rows) and every step in @trail { sweep.is_mask(step.sweep.carry) }
  // Nothing that it remembers is out of date.
  claim @first_answers == @batches[0].answers
  claim is_trail(@trail, @followed, lane_count, @batches[0])
  claim is_right(@tidy_scores, @batches[..@count.ceil_div(lane_count)])
  // What each method leaves alone.
  claim every method {
    @capacity() == (old self).capacity() and @takes_y == old @takes_y
  }
  claim every method except [make_room] { @room() == (old self).room() }
  claim every method except [passes_every_input, rewind, start_afresh] { @count == old @count }
  claim every method except [make_room, passes_every_input, rewind, start_afresh] {
    @batches == old @batches
  }
  claim every method except [follow, passes_every_input, rewind, start_afresh] {
    @followed == old @followed
  }

// The size of the longest program that it can check.
pub spec fn Checker.capacity(self) -> Int { @runner.capacity() }

// How many quick tests it has room for.
pub spec fn Checker.room(self) -> Int { @batches.size * lane_count }

// A program's wrong bits in the quick tests, by the plain machine.
pub spec fn Checker.plain_score(self, program: [u8], max_laps: u8) -> Int {
  plain_total(@batches[..@count.ceil_div(lane_count)], program, max_laps)
}

// The program's first `shared` bytes are those of the one that's followed.
pub spec fn Checker.can_resume(self, program: [u8], shared: Shared) -> Bool {
  shared <= program.size and shared <= @followed.size and program[..shared] == @followed[..shared]
}

const trail_size = lane_count + 1
const starting_batches = 4

// These leave room in the first batch for the first inputs that fail.
pub const starting_count = 24
const corners: List<Input> = [0x0000, 0xffff, 0x0001, 0x0100, 0x8080, 0x7f80]

// Only an input that isn't a quick test yet can fail the full check, so there are never more.
pub fn max_tests(challenge: Challenge) -> Size {
  claim result <= most_tests

  (starting_count + challenge.answers.size).round_up(lane_count)
}

// That number, for two inputs.
pub const most_tests = 65_536 + lane_count

pub fn Checker.new(challenge: Challenge, max_program_size: Size, stream: Rng) -> Checker {
  claim result.takes_y == (challenge.arity == 2)
  claim result.capacity() == max_program_size
    and result.room() == 128
    and result.count == starting_count

  var rng = copy stream, batches = List.filled(starting_batches, blank_batch)
  batches[0] = batch_of(challenge, _ => rng.below(challenge.answers.size))
  for lane, corner in corners {
    batches[0].set(lane, challenge, Int(corner) % challenge.answers.size)
  }

  trail = [sweep.start(batches[0].x, batches[0].y); trail_size]
  Checker {
    rows: sweep.starting_rows,
    trail,
    first_answers: batches[0].answers,
    tidy_scores: Memo.new(),
    takes_y: challenge.arity == 2,
    runner: Runner.new(max_program_size),
    batches,
    count: starting_count,
    stream,
  }
}

// Remembers how a program starts, so that a candidate can be run from its first different byte.
pub inline fn Checker.follow(edit self, program: [u8], shared: Shared) {
  proved require @can_resume(program, shared)
  claim never panics
  claim terminates
  claim @followed == program

  var state = @trail[shared].resume(edit @rows)
  prove every at in 0..=shared { program[..at] == @followed[..at] }
  for at in shared..min(program.size, trail_size - 1) {
    invariant sweep.are_intact(@rows) and sweep.is_mask(state.carry)
    invariant every step in @trail { sweep.is_mask(step.sweep.carry) }
    invariant is_trail(@trail, program, at, @batches[0]) and @trail[at] == state.snapshot(@rows)

    state.run(program[at..at + 1], edit @rows)
    proof sweep_goes_on(program, at, at + 1, @batches[0], @trail[at], state.snapshot(@rows))
    @trail[at + 1] = state.snapshot(@rows)
  }

  @followed = proof_only(program)
}

// Says that there's no room for another quick test.
pub fn Checker.is_full(self) -> Bool { @count == @batches.size * lane_count }

pub fn Checker.make_room(edit self) {
  proved require @room() <= most_tests
  claim @room() == 4 * (old self).room()

  @batches.grow_by(3 * @batches.size, blank_batch)
}

// Runs a program that has passed the quick tests on every input. If one fails, it joins them, and
// no program is being followed any more.
pub fn Checker.passes_every_input(edit self, challenge: Challenge, program: [u8]) -> Bool {
  require not @is_full()

  proved require program.size <= @capacity() and @takes_y == (challenge.arity == 2)
  claim never panics
  claim terminates
  claim result == challenge.is_matched_by(program)
  claim if result { @count == old @count and @followed == old @followed }

  input = @failing_input(challenge, program) else return true
  if @count >= max_tests(challenge) { return false }  // Even a wrong quick test can't fill memory.
  @start_afresh(challenge, @count, joining: input)
  false
}

// Drops the tests that have joined since there were this many.
pub fn Checker.rewind(edit self, challenge: Challenge, count: Size) {
  proved require starting_count <= count <= min(@room(), most_tests)
    and @takes_y == (challenge.arity == 2)
  claim never panics
  claim terminates
  claim @count == count

  if count != @count { @start_afresh(challenge, count) }
}

// Keeps the first tests, adds any that's joining, and fills up the last batch with random ones. It
// forgets all that depended on the old ones.
fn Checker.start_afresh(edit self, challenge: Challenge, kept: Size, joining: Int? = none) {
  spec count = kept + if joining is none { 0 } else { 1 }
  proved require starting_count <= count <= min(@room(), most_tests)
    and @takes_y == (challenge.arity == 2)
  proved require if joining is some(input) { 0 <= input < challenge.answers.size }
  claim @count == count

  @count = kept
  if joining is some(failed) {
    @batches[@count / lane_count].set(@count % lane_count, challenge, failed)
    @count += 1
  }

  var rng = copy @stream
  for at in 0..@count.round_up(lane_count) {
    invariant @takes_y or every batch in @batches { batch.has_no_y() }

    input = rng.below(challenge.answers.size)
    if at >= @count {
      @batches[at / lane_count].set(at % lane_count, challenge, input)
    }
  }

  @trail[0] = sweep.start(@batches[0].x, @batches[0].y)
  @first_answers = @batches[0].answers
  @tidy_scores.clear()
  @followed = proof_only([])
}

simd fn Checker.failing_input(edit self, challenge: Challenge, program: [u8]) -> Int? {
  proved require program.size <= @capacity()
  claim never panics
  claim terminates
  claim match result {
    some(input) => 0 <= input < challenge.answers.size
      and machine.run(program, u16(input)) != challenge.answers[input]
    none => challenge.is_matched_by(program)
  }

  // The number of inputs is a power of two. If it's less than a batch, this mask repeats them.
  last = challenge.answers.size - 1
  for first in 0..=last by lane_count {
    invariant @runner.capacity() == (old self).capacity() and first % lane_count == 0
    invariant passes_first(first, challenge, program)

    batch = batch_of(challenge, lane => (first + lane) & last)
    proof batch_is_next(batch, challenge, first, program)
    match @runner.run(program, batch.x, batch.y, machine.max_laps) {
      :cut_off(lane) => return (first + lane) & last
      :answers(answers) => {
        for lane in 0..lane_count {
          if answers[lane] != batch.answers[lane] { return (first + lane) & last }
        }

        proof batch_has_passed(batch, challenge, first, program)
      }
    }
  }

  none
}

inline fn batch_of(challenge: Challenge, input_in: fn(Lane) -> Int) -> Batch {
  var batch = blank_batch
  for lane in 0..lane_count { batch.set(lane, challenge, input_in(lane)) }
  batch
}

inline fn Batch.set(edit self, lane: Lane, challenge: Challenge, input: Int) {
  claim if input < 256 and (old self).has_no_y() { @has_no_y() }

  @x[lane] = machine.first_byte(Input(input))
  @y[lane] = machine.second_byte(Input(input))
  @answers[lane] = challenge.answers[input]
}
