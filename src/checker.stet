// Tries candidates against a challenge: first on a few quick tests, and then on every input.
import masks
import ./dice { Dice }
import ./draft { Draft }
import ./lanes { Lane, Row, Runner, lane_count, mask, row }
import ./machine { Input }
import ./memo { Memo }
import ./referee { Challenge }
import ./sweep { Lanes, Rows, Snapshot }

// A test in each lane.
type Batch { x: Row, y: Row, answers: Row }

// The first `count` lanes of the batches are the quick tests. The lanes after them hold random
// tests until a failing input takes their place, so a batch that's partly in use is run whole.
pub type Checker {
  rows: Rows,
  trail: [Snapshot; trail_size],  // The first batch, at each step of the program that's followed.
  scores: Memo<4096>,
  runner: Runner,
  batches: List<Batch>,
  count: Size,
}

const trail_size = 33

// How many bytes at the start of a program are known to be those of the one that's followed.
pub type Shared = Int where 0 <= it < trail_size

const bits_in_batch = 8 * lane_count

// These leave room in the first batch for the first inputs that fail.
const starting_count = 24
const corners: List<Input> = [0x0000, 0xffff, 0x0001, 0x0100, 0x8080, 0x7f80]

pub fn Checker.new(challenge: Challenge, max_program_size: Size, edit dice: Dice) -> Checker {
  // Only an input that isn't a quick test yet can fail the full check, so there's room for all.
  input_count = challenge.answers.size
  batch_count = (starting_count + input_count).ceil_div(lane_count)
  var batches = List.filled_by(batch_count, _ => batch_of(challenge, _ => dice.below(input_count)))
  for lane, corner in corners { batches[0].set(lane, challenge, Int(corner) % input_count) }
  trail = [sweep.start(batches[0].x, batches[0].y); trail_size]
  Checker {
    rows: sweep.starting_rows,
    trail,
    scores: Memo.new(),
    runner: Runner.new(max_program_size),
    batches,
    count: starting_count,
  }
}

// Remembers how a program starts, so that a candidate can be run from its first different byte.
pub inline fn Checker.follow(edit self, program: [u8], shared: Shared) {
  var state = @trail[shared].resume(edit @rows)
  for at in shared..min(program.size, trail_size - 1) {
    state.step(program[at], edit @rows)
    @trail[at + 1] = state.snapshot(@rows)
  }
}

// This is wrong_bits for a variation of the program that's followed, and remembers its answers.
pub inline fn Checker.score(
  edit self,
  candidate: Draft,
  followed: Draft,
  max_laps: u8,
  limit: Int,
) -> Int {
  key = memo.key(candidate.head, max_laps)
  is_short = candidate.size <= memo.max_size
  if is_short and @scores.get(key, limit) is some(known) { return known }
  wrong = @wrong_bits(candidate.program(), max_laps, limit, candidate.shared_with(followed))
  if is_short { @scores.put(key, wrong, wrong <= limit) }
  wrong
}

// Counts the wrong output bits in the quick tests, and may stop early once they're over `limit`. If
// a test is cut off, every bit of its batch counts as wrong.
pub inline fn Checker.wrong_bits(
  edit self,
  program: [u8],
  max_laps: u8,
  limit: Int,
  shared: Shared = 0,
) -> Int {
  if program.size > sweep.max_size { return @wrong_bits_from(0, program, max_laps, limit) }
  var state = @trail[shared].resume(edit @rows)
  for at in shared..program.size { state.step(program[at], edit @rows) }

  size = u8(program.size)
  unfinished = row(k => mask(state.wait[k] +% size < size))
  var wrong = wrong_in_finished(state.a, @batches[0].answers, unfinished)
  if wrong > limit { return wrong }
  if has_any(unfinished) {
    wrong = finish(program, state, edit @rows, @batches[0].answers, max_laps, limit)
  }

  if @count <= lane_count or wrong > limit { return wrong }
  wrong + @wrong_bits_from(1, program, max_laps, limit - wrong)
}

simd fn Checker.wrong_bits_from(
  edit self,
  first_batch: Size,
  program: [u8],
  max_laps: u8,
  limit: Int,
) -> Int {
  var wrong = 0
  for batch in @batches[first_batch..@count.ceil_div(lane_count)] {
    wrong += match @runner.run(program, batch.x, batch.y, max_laps) {
      :answers(answers) => wrong_in_finished(answers, batch.answers, [0; lane_count])
      :cut_off(_) => bits_in_batch
    }

    if wrong > limit { break }
  }

  wrong
}

// Goes on after the first sweep, until the lanes have finished or their score is known.
simd fn finish(
  program: [u8],
  swept: Lanes,
  edit rows: Rows,
  answers: Row,
  max_laps: u8,
  limit: Int,
) -> Int {
  size = u8(program.size)
  var state = swept, earlier = state.snapshot(rows)
  for lap in 1..=Int(max_laps) {
    var first = size
    for k in 0..lane_count { first = min(first, state.wait[k] +% size) }
    for k in 0..lane_count { state.wait[k] +%= size -% first }
    for at in Int(first)..program.size { state.step(program[at], edit rows) }

    unfinished = row(k => mask(state.wait[k] +% size < size))
    wrong = wrong_in_finished(state.a, answers, unfinished)
    if wrong > limit or not has_any(unfinished) { return wrong }

    // A lane that's back where it was will never finish.
    now = state.snapshot(rows)
    if has_any(row(k => unfinished[k] & mask(now.is_same_in(k, earlier)))) { break }
    if lap & (lap - 1) == 0 { earlier = now }
  }

  bits_in_batch
}

// Runs a program that has passed the quick tests on every input. If one fails, it joins them, and
// no program is being followed any more.
pub fn Checker.passes_every_input(edit self, challenge: Challenge, program: [u8]) -> Bool {
  input = @failing_input(challenge, program) else return true
  @batches[@count / lane_count].set(@count % lane_count, challenge, input)
  @count += 1
  @scores.clear()
  @trail[0] = sweep.start(@batches[0].x, @batches[0].y)
  false
}

simd fn Checker.failing_input(edit self, challenge: Challenge, program: [u8]) -> Int? {
  // The number of inputs is a power of two. If it's less than a batch, this mask repeats them.
  last = challenge.answers.size - 1
  for first in 0..=last by lane_count {
    batch = batch_of(challenge, lane => (first + lane) & last)
    match @runner.run(program, batch.x, batch.y, machine.max_laps) {
      :cut_off(lane) => return (first + lane) & last
      :answers(answers) => for lane in 0..lane_count {
        if answers[lane] != batch.answers[lane] { return (first + lane) & last }
      }
    }
  }

  none
}

inline fn batch_of(challenge: Challenge, input_in: fn(Lane) -> Int) -> Batch {
  var batch = Batch { x: [0; lane_count], y: [0; lane_count], answers: [0; lane_count] }
  for lane in 0..lane_count { batch.set(lane, challenge, input_in(lane)) }
  batch
}

inline fn Batch.set(edit self, lane: Lane, challenge: Challenge, input: Int) {
  @x[lane] = machine.first_byte(Input(input))
  @y[lane] = machine.second_byte(Input(input))
  @answers[lane] = challenge.answers[input]
}

inline fn wrong_in_finished(answers: Row, wanted: Row, unfinished: Row) -> Int {
  wrong = row(k => (answers[k] ^ wanted[k]) & ~unfinished[k])
  var count = 0
  for k in 0..lane_count { count += wrong[k].count_ones() }
  count
}

inline fn has_any(chosen: Row) -> Bool { masks.bitmask_x32(k => chosen[k] >= 0x80) != 0 }
