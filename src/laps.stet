// Scores a program that loops, while running as few of its laps as it can.
part proofs/laps

import ./instructions { distance, is_jump }
import ./lanes { Lane, LaneSet, Row, lane_count, lanes_where, mask, row }
import ./machine { answer_from }
import ./sweep { Rows, Snapshot, Solo, Sweep, are_intact, is_mask, wrong_bits }
import ./tables

// If one test is cut off, every bit of its batch counts as wrong.
pub const cut_off_score = 8 * lane_count

// A batch's score, by the plain machine.
pub spec fn plain_score(program: [u8], x: Row, y: Row, answers: Row, max_laps: u8) -> Int {
  score_of(
    range_list(0, lane_count).map(k => machine.answer(program, x[k], y[k], max_laps)),
    answers,
  )
}

pub spec fn score_of(outcomes: [u8?], answers: Row) -> Int {
  opaque

  require outcomes.size == lane_count
  claim 0 <= result <= cut_off_score

  if any outcome in outcomes { outcome is none } { return cut_off_score }
  bits_in_first(lane_count, outcomes, answers)
}

spec fn bits_in_first(count: Int, outcomes: [u8?], answers: Row) -> Int {
  require 0 <= count <= lane_count, outcomes.size == lane_count
  claim 0 <= result <= 8 * count

  if count == 0 { return 0 }
  bits_in_first(count - 1, outcomes, answers)
    + ((outcomes[count - 1] else 0) ^ answers[count - 1]).count_ones()
}

// A score may be too low only if it's over the limit even so.
pub spec fn stands_for(given: Int, exact: Int, limit: Int) -> Bool {
  given == exact or limit < given <= exact
}

// Laps are run in strides. Their lengths vary, since a loop that exchanges or rotates its registers
// only falls into a pattern every few laps. After these, there's no hope of a leap.
const strides: [u8; 6] = [2, 4, 6, 4, 12, 8]
const late_stride: u8 = 16

// Each stride has a lap, so a lane that's still looping after this many has run out of them.
const max_strides = 256

// A lane that leaps this many laps is probably near its end, so the next stride is scored.
const far_leap = 16

// A sample is a lane that leaps only so that its answer is known early, when running all the lanes
// side by side would otherwise be quicker. That pays if the loop is long and the limit is low.
const min_sampled_leap = 48
const low_limit = 32
const wrong_bits_per_sample = 2  // This is a cautious guess.

// The part of a program from the first place that it jumps back to, to its last jump back. It's
// empty if there's none.
data Body { start: u8, end: u8 }

// A program that loops, and the answers that it should give. For the proof, `fates` has those that
// it does give.
data Course { program: [u8], body: Body, answers: Row, fates: ProofOnly<List<u8?>> }

// How far the lanes have got. Between laps, the sweep stands at the start of the body.
data Stage { state: Snapshot, laps_left: Row }

const backward_distances: [u8; 256] = tables.array(byte => {
  if is_jump(u8(byte)) and distance(u8(byte)) < 0 {
    u8(-distance(u8(byte)))
  } else {
    u8.max_value()
  }
})

inline fn body_of(program: [u8]) -> Body {
  proved require program.size <= sweep.max_size
  claim result.covers(program)

  var start = program.size, end = 0
  for at, instruction in program {
    target = at - backward_distances[instruction]
    start = min(start, if target >= 0 { target } else { start })
    end = if target >= 0 { at + 1 } else { end }
  }

  Body { start: u8(min(start, end)), end: u8(end) }
}

// Goes on from a first sweep, and returns the wrong bits, or a lower count that's still over the
// limit.
pub inline fn score(
  program: [u8],
  swept: Sweep,
  edit rows: Rows,
  answers: Row,
  max_laps: u8,
  limit: Int,
) -> Int {
  proved require program.size <= sweep.max_size and are_intact(rows) and is_mask(swept.carry)
  proved require has_landed(program, swept.snapshot(rows))
  claim are_intact(rows)
  claim stands_for(result, score_from(program, swept.snapshot(old rows), answers, max_laps), limit)

  proof first_score_is_right(program, swept.snapshot(rows), answers, max_laps)
  (wrong, is_finished) = first_score(u8(program.size), swept, answers)
  if is_finished or wrong > limit { return wrong }
  finish(program, swept, edit rows, answers, max_laps, limit)
}

// Counts the wrong bits in the lanes that the first sweep finished, and says if that's all of them.
pub inline fn first_score(size: u8, swept: Sweep, answers: Row) -> (Int, Bool) {
  claim result.1 == every k in 0..lane_count { swept.wait[k] +% size >= size }

  finished = row(k => mask(swept.wait[k] +% size >= size))
  (wrong_bits(swept.a, answers, finished), lanes_where(k => finished[k] >= 0x80) == u32.max_value())
}

// Goes on from a first sweep that left some lanes unfinished, until it knows the score.
pub simd fn finish(
  program: [u8],
  swept: Sweep,
  edit rows: Rows,
  answers: Row,
  max_laps: u8,
  limit: Int,
) -> Int {
  proved require program.size <= sweep.max_size and are_intact(rows) and is_mask(swept.carry)
  proved require has_landed(program, swept.snapshot(rows))
  claim never panics
  claim terminates
  claim are_intact(rows) and result >= 0
  claim stands_for(result, score_from(program, swept.snapshot(old rows), answers, max_laps), limit)

  (course, first) = set_out(program, swept.snapshot(rows), answers, max_laps)
  var now = first, landmark = first, has_leapt_far = false
  may_leap = max_laps > late_stride  // So few laps are quicker to run.
  for count in 1..=max_strides {
    invariant are_intact(rows) and is_mask(now.state.sweep.carry) and course.leads(landmark, now)
    invariant every k in 0..lane_count {
      if course.is_looping(now, k) { now.laps_left[k] + count <= max_strides }
    }

    before = now
    stride = strides.get(count - 1) else late_stride
    proof leads_to_itself(course, landmark, before)
    if not course.run_stride(edit now, stride, edit rows) { return cut_off_score }
    proof leads_through(course, landmark, before, now)
    if course.is_circling(now, before, landmark) { return cut_off_score }

    // The landmark moves less and less often, so that a circle of any length comes back to it.
    proof leads_to_itself(course, before, now)
    if count.is_power_of_two() { landmark = now }

    // The lanes that have finished may already be over the limit, but it costs time to ask.
    unfinished = course.unfinished(now)
    if unfinished == 0 or has_leapt_far or count.is_power_of_two() {
      wrong = course.score_ending(now, edit rows)
      if unfinished == 0 or wrong > limit { return wrong }
    }

    // A lane is still looping, and it has spent a lap in each stride, so this one isn't the last.
    prove has_bit32(unfinished, unfinished.trailing_zeros()) and count < max_strides

    has_leapt_far = false
    if may_leap and 1 < count <= strides.size {
      leaps = course.leap_lanes(edit now, before, stride, samples_for(limit), edit rows)
      if leaps is :cut_off { return cut_off_score }
      has_leapt_far = leaps is :far
    }
  }

  cut_off_score
}

// Returns what `finish` would if its first stride is enough, and otherwise none, for a caller that
// has a better way to score a long loop.
pub simd fn try_one_stride(
  program: [u8],
  swept: Sweep,
  edit rows: Rows,
  answers: Row,
  max_laps: u8,
  limit: Int,
) -> Int? {
  proved require program.size <= sweep.max_size and are_intact(rows) and is_mask(swept.carry)
  proved require has_landed(program, swept.snapshot(rows))
  claim never panics
  claim terminates
  claim are_intact(rows)
  claim if result is some(wrong) {
    wrong >= 0
      and stands_for(wrong, score_from(program, swept.snapshot(old rows), answers, max_laps), limit)
  }

  (course, first) = set_out(program, swept.snapshot(rows), answers, max_laps)
  var now = copy first
  if not course.run_stride(edit now, strides[0], edit rows) { return cut_off_score }
  if course.is_circling(now, first, first) { return cut_off_score }
  wrong = course.score_ending(now, edit rows)
  if course.unfinished(now) == 0 or wrong > limit { wrong } else { none }
}

inline fn set_out(program: [u8], swept: Snapshot, answers: Row, max_laps: u8) -> (Course, Stage) {
  proved require program.size <= sweep.max_size and has_landed(program, swept)
  claim result.0.is_sound() and result.0.leads(result.1, result.1)
  claim result.0.score() == score_from(program, swept, answers, max_laps)
  claim result.1.state.sweep.carry == swept.sweep.carry

  body = body_of(program)
  course = Course { program, body, answers, fates: proof_only(fates_of(program, swept, max_laps)) }
  first = Stage {
    state: Snapshot { ..swept, sweep: swept.sweep.rewound(u8(program.size) - body.start) },
    laps_left: [max_laps; lane_count],
  }

  proof sets_out(course, swept, first, max_laps)
  (course, first)
}

inline fn Course.looping(self) -> [u8] {
  proved require @body.covers(@program)

  @program[@body.start..@body.end]
}

inline fn Course.unfinished(self, now: Stage) -> LaneSet {
  proved require @is_sound()
  claim every k in 0..lane_count { has_bit32(result, k) == @is_looping(now, k) }

  now.state.sweep.within(@looping())
}

// Runs this many laps, or until every lane has finished. Returns false if a lane is cut off.
inline fn Course.run_stride(self, edit now: Stage, stride: u8, edit rows: Rows) -> Bool {
  proved require @is_sound() and @leads(now, now) and stride > 0
  proved require are_intact(rows) and is_mask(now.state.sweep.carry)
  claim are_intact(rows) and is_mask(now.state.sweep.carry)
  claim if result { @leads(old now, now) and @has_lapped(old now, now) } else { @is_cut_off() }

  // `now.laps_left` is counted down in place, since a local would crowd the laps' registers.
  var state = now.state.resume(edit rows), unfinished = @unfinished(now)
  for _done in 0..stride {
    // Each lane still has its fate, and one that's looping has paid for every lap so far.
    invariant @leads(old now, Stage { ..now, state: state.snapshot(rows) })
    invariant every k in 0..lane_count {
      has_bit32(unfinished, k) == (state.wait[k] < @looping().size)
    }

    spec was = Stage { ..now, state: state.snapshot(rows) }
    spent = unfinished & lanes_where(k => now.laps_left[k] == 0)
    if spent != 0 {
      proof runs_out(self, old now, was, spent.trailing_zeros(), 0)
      return false
    }

    state.lap(@looping(), edit rows)
    now.laps_left = row(k => now.laps_left[k] -% 1)
    unfinished = state.within(@looping())
    proof lap_leads_on(self, old now, was, Stage { ..now, state: state.snapshot(rows) })
    if unfinished == 0 { break }
  }

  now.state = state.snapshot(rows)
  true
}

// A lane that's back where it once was will never finish.
inline fn Course.is_circling(self, now: Stage, before: Stage, landmark: Stage) -> Bool {
  proved require @is_sound() and @has_lapped(before, now)
  proved require @leads(landmark, before) and @leads(before, now) and @leads(landmark, now)
  claim if result { @is_cut_off() }

  returned = now.state.lanes_same_as(before.state) | now.state.lanes_same_as(landmark.state)
  circling = @unfinished(now) & returned
  proof if circling != 0 {
    goes_round(self, landmark, before, now, circling.trailing_zeros())
  }

  circling != 0
}

// Runs what comes after the body, and counts the wrong bits in the lanes that have left that.
inline fn Course.score_ending(self, now: Stage, edit rows: Rows) -> Int {
  proved require @is_sound() and @leads(now, now)
  proved require are_intact(rows) and is_mask(now.state.sweep.carry)
  claim are_intact(rows) and 0 <= result <= @score()
  claim if every k in 0..lane_count { not @is_looping(now, k) } { result == @score() }

  var last = now.state.resume(edit rows).rewound(@body.start -% @body.end)
  last.run(@program[@body.end..], edit rows)
  finished = row(k => mask(now.state.sweep.wait[k] >= @body.end -% @body.start))
  proof ends_are_right(self, now, last.a, finished)
  wrong_bits(last.a, @answers, finished)
}

// Returns the lanes that a stride has left with the same carry, at the same instruction.
inline fn steady_lanes(now: Sweep, before: Sweep) -> LaneSet {
  claim every k in 0..lane_count {
    if has_bit32(result, k) {
      now.carry[k] == before.carry[k] and now.wait[k] == before.wait[k]
    }
  }

  lanes_where(k => (now.carry[k] ^ before.carry[k]) | (now.wait[k] ^ before.wait[k]) == 0)
}

// How many samples should be enough to take a wrong program over the limit.
inline fn samples_for(limit: Int) -> Int {
  if limit < low_limit { 1 + limit / wrong_bits_per_sample } else { 0 }
}

// Whether a lane was cut off, or else whether any made a far leap.
type Leaps = cut_off | far | not_far

// Has the steady lanes leap, one at a time, for as long as that pays.
inline fn Course.leap_lanes(
  self,
  edit now: Stage,
  before: Stage,
  stride: u8,
  samples: Int,
  edit rows: Rows,
) -> Leaps {
  proved require @is_sound() and @leads(now, now) and stride > 0
  proved require are_intact(rows) and is_mask(now.state.sweep.carry)
  claim are_intact(rows) and is_mask(now.state.sweep.carry)
  claim if result is :cut_off { @is_cut_off() } else { @leads(old now, now) }
  claim now.state.sweep.wait == old now.state.sweep.wait
  claim every k in 0..lane_count { now.laps_left[k] <= (old now).laps_left[k] }

  var steady = @unfinished(now) & steady_lanes(now.state.sweep, before.state.sweep)
  var is_far = false, samples_left = samples
  while steady != 0 {
    invariant are_intact(rows) and @leads(old now, now)
    invariant every k in 0..lane_count {
      if has_bit32(steady, k) {
        @is_looping(now, k)
          and now.state.sweep.carry[k] == before.state.sweep.carry[k]
          and now.state.sweep.wait[k] == before.state.sweep.wait[k]
      }
    }

    lane = steady.trailing_zeros()
    steady &= steady - 1
    spec was = now
    laps_left = now.laps_left[lane]
    gained = leap(@looping(), edit now.state, before.state, stride, lane, laps_left, edit rows)
    if gained >= laps_left {
      proof runs_out(self, old now, was, lane, gained)
      return :cut_off
    }

    now.laps_left = row(k => now.laps_left[k] -% (u8(gained) & mask(u8(k) == u8(lane))))
    proof leap_leads_on(self, old now, was, now, lane, gained)
    is_far = is_far or gained >= far_leap

    // If many lanes are left, it's quicker to run them side by side, apart from a few samples.
    laps_spent = stride + gained / lane_count + 1
    if gained >= laps_spent * steady.count_ones() { continue }
    if gained < min_sampled_leap or samples_left <= 0 { break }
    samples_left -= 1
  }

  if is_far { :far } else { :not_far }
}

// Moves one lane on by many laps at once, and returns how many. It's then still looping.
//
// Most long loops count, and so add the same amounts to the registers in every stride. This guesses
// where the lane will be after each of its next 32 strides, and runs one stride from all of those
// guesses at once. As long as each leads to the next, they're right.
simd fn leap(
  looping: [u8],
  edit now: Snapshot,
  before: Snapshot,
  stride: u8,
  lane: Lane,
  enough: u8,
  edit rows: Rows,
) -> Int {
  proved require stride > 0 and looping.size <= sweep.max_size
  proved require are_intact(rows)
    and is_mask(now.sweep.carry)
    and now.sweep.carry[lane] == before.sweep.carry[lane]
    and now.sweep.wait[lane] == before.sweep.wait[lane]
  claim never panics
  claim terminates
  claim are_intact(rows) and now.sweep.carry == old now.sweep.carry
  claim 0 <= result <= 255 + 255 * lane_count
  claim now.sweep.wait == old now.sweep.wait
  claim every k in 0..lane_count {
    now.solo(k)
      == if k == lane { after_laps(looping, (old now).solo(k), result) } else { (old now).solo(k) }
  }

  var here = now.combine(now, (values, _) => [values[lane]; lane_count])
  change = now.combine(before, (values, earlier) => [values[lane] -% earlier[lane]; lane_count])
  var gained = 0
  loop {
    invariant 0 <= gained <= 255 and are_intact(rows)
    invariant every k in 0..lane_count {
      here.sweep.carry[k] == now.sweep.carry[lane]
        and here.sweep.wait[k] == now.sweep.wait[lane]
        and here.solo(k) == after_laps(looping, now.solo(lane), gained)
    }

    decreases 255 - gained

    guesses = here.combine(change, (values, step) => row(k => values[k] +% u8(k) *% step[k]))
    spec (from, by_each) = (here.solo(0), change.solo(0))
    prove every k in 0..lane_count { guesses.solo(k) == guess(from, by_each, k) }
    var state = guesses.resume(edit rows)
    for _done in 0..stride {
      invariant every k in 0..lane_count {
        state.solo(rows, k) == after_laps(looping, guesses.solo(k), _done)
      }

      state.lap(looping, edit rows)
    }

    next = guesses.combine(change, (values, step) => row(k => values[k] +% step[k]))
    right = u8((~state.snapshot(rows).lanes_same_as(next)).trailing_zeros())
    prove every k in 0..lane_count { next.solo(k) == guess(guesses.solo(k), by_each, 1) }
    prove every k in 0..right { state.solo(rows, k) == next.solo(k) }
    proof guesses_chain(looping, from, by_each, stride, right)
    proof laps_add_up(looping, now.solo(lane), gained, stride * right)
    here = here.combine(change, (values, step) => row(k => values[k] +% right *% step[k]))
    prove every k in 0..lane_count { here.solo(k) == guess(from, by_each, right) }
    gained += Int(stride) * right
    if right < lane_count or gained >= enough { break }
  }

  chosen = row(k => mask(u8(k) == u8(lane)))
  now = here.combine(now, (moved, others) => lanes.pick(chosen, moved, others))
  gained
}
