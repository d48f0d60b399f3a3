// Scores a program that loops, while running as few of its laps as it can.
part proofs/laps

import ./instructions { distance, is_jump }
import ./lanes { Lane, Row, lane_count, lanes_where, mask, row }
import ./machine { answer_from }
import ./sweep { Rows, Snapshot, Solo, Sweep, are_intact, is_mask, wrong_bits }
import ./tables

// If one test is cut off, every bit of its batch counts as wrong.
pub const cut_off_score = 8 * lane_count

// A batch's score, by the plain machine.
pub spec fn plain_score(program: [u8], x: Row, y: Row, answers: Row, max_laps: u8) -> Int {
  score_of(
    range_list(0, lane_count).map(k => machine.answer(program, x[k], y[k], max_laps)),
    answers,
  )
}

pub spec fn score_of(outcomes: [u8?], answers: Row) -> Int {
  opaque

  require outcomes.size == lane_count
  claim 0 <= result <= cut_off_score

  if any outcome in outcomes { outcome is none } { return cut_off_score }
  bits_in_first(lane_count, outcomes, answers)
}

spec fn bits_in_first(count: Int, outcomes: [u8?], answers: Row) -> Int {
  require 0 <= count <= lane_count, outcomes.size == lane_count
  claim 0 <= result <= 8 * count

  if count == 0 { return 0 }
  bits_in_first(count - 1, outcomes, answers)
    + ((outcomes[count - 1] else 0) ^ answers[count - 1]).count_ones()
}

// A score may be too low only if it's over the limit even so.
pub spec fn stands_for(given: Int, exact: Int, limit: Int) -> Bool {
  given == exact or limit < given <= exact
}

// Laps are run in strides. Their lengths vary, since a loop that exchanges or rotates its registers
// only falls into a pattern every few laps. After these, there's no hope of a leap.
const strides: [u8; 6] = [2, 4, 6, 4, 12, 8]
const late_stride: u8 = 16

// Each stride has a lap, so a lane that's still looping after this many has run out of them.
const max_strides = 256

// The part of a program from the first place that it jumps back to, to its last jump back. It's
// empty if there's none.
data Body { start: u8, end: u8 }

const backward_distances: [u8; 256] = tables.array(byte => {
  if is_jump(u8(byte)) and distance(u8(byte)) < 0 {
    u8(-distance(u8(byte)))
  } else {
    u8.max_value()
  }
})

inline fn body_of(program: [u8]) -> Body {
  proved require program.size <= sweep.max_size
  claim result.covers(program)

  var start = program.size, end = 0
  for at, instruction in program {
    target = at - backward_distances[instruction]
    start = min(start, if target >= 0 { target } else { start })
    end = if target >= 0 { at + 1 } else { end }
  }

  Body { start: u8(min(start, end)), end: u8(end) }
}

// Goes on from a first sweep, and returns the wrong bits, or a lower count that's still over the
// limit.
pub inline fn score(
  program: [u8],
  swept: Sweep,
  edit rows: Rows,
  answers: Row,
  max_laps: u8,
  limit: Int,
) -> Int {
  proved require program.size <= sweep.max_size and are_intact(rows) and is_mask(swept.carry)
  proved require has_landed(program, swept.snapshot(rows))
  claim are_intact(rows)
  claim stands_for(result, score_from(program, swept.snapshot(old rows), answers, max_laps), limit)

  proof first_score_is_right(program, swept.snapshot(rows), answers, max_laps)
  (wrong, is_finished) = first_score(u8(program.size), swept, answers)
  if is_finished or wrong > limit { return wrong }
  finish(program, swept, edit rows, answers, max_laps, limit) else panic("it isn't a brief try")
}

// Counts the wrong bits in the lanes that the first sweep finished, and says if that's all of them.
pub inline fn first_score(size: u8, swept: Sweep, answers: Row) -> (Int, Bool) {
  claim result.1 == every k in 0..lane_count { swept.wait[k] +% size >= size }

  finished = row(k => mask(swept.wait[k] +% size >= size))
  (wrong_bits(swept.a, answers, finished), lanes_where(k => finished[k] >= 0x80) == u32.max_value())
}

// Goes on from a first sweep that left some lanes unfinished. A brief try returns none if one
// stride isn't enough.
pub simd fn finish(
  program: [u8],
  swept: Sweep,
  edit rows: Rows,
  answers: Row,
  max_laps: u8,
  limit: Int,
  is_brief: Bool = false,
) -> Int? {
  proved require program.size <= sweep.max_size and are_intact(rows) and is_mask(swept.carry)
  proved require has_landed(program, swept.snapshot(rows))
  claim never panics
  claim terminates
  claim are_intact(rows)
  claim match result {
    some(wrong) => wrong >= 0
      and stands_for(wrong, score_from(program, swept.snapshot(old rows), answers, max_laps), limit)
    none => is_brief
  }

  size = u8(program.size)
  body = body_of(program)
  (looping, ending) = (program[body.start..body.end], program[body.end..])

  // Between laps, the sweep stands at the start of the body.
  var state = swept.rewound(size - body.start), laps_left = [max_laps; lane_count]
  var landmark = state.snapshot(rows), unfinished = state.within(looping)
  may_leap = max_laps > late_stride  // So few laps are quicker to run.
  var has_leapt = false
  spec course = Course { program, body, fates: fates_of(program, swept.snapshot(rows), max_laps) }
  spec var at_landmark = Stage { state: landmark, laps_left }
  proof sets_out(course, swept.snapshot(rows), at_landmark, max_laps)
  for count in 1..=max_strides {
    invariant are_intact(rows) and is_mask(state.carry) and at_landmark.state == landmark
    invariant course.leads(at_landmark, Stage { state: state.snapshot(rows), laps_left })
    invariant every k in 0..lane_count {
      has_bit32(unfinished, k) == (state.wait[k] < looping.size)
    }

    invariant every k in 0..lane_count {
      if has_bit32(unfinished, k) { laps_left[k] + count <= max_strides }
    }

    before = state.snapshot(rows)
    stride = strides.get(count - 1) else late_stride
    spec at_before = Stage { state: before, laps_left }
    proof leads_to_itself(course, at_landmark, at_before)
    for _done in 0..stride {
      invariant are_intact(rows) and is_mask(state.carry)
      invariant course.leads(at_before, Stage { state: state.snapshot(rows), laps_left })
      invariant every k in 0..lane_count {
        has_bit32(unfinished, k) == (state.wait[k] < looping.size)
      }

      invariant every k in 0..lane_count {
        if has_bit32(unfinished, k) {
          laps_left[k] + _done <= at_before.laps_left[k]
            and laps_left[k] + count + _done <= max_strides
        }
      }

      spec earlier = Stage { state: state.snapshot(rows), laps_left }
      spent = unfinished & lanes_where(k => laps_left[k] == 0)
      if spent != 0 {
        proof runs_out(course, at_before, earlier, spent.trailing_zeros(), 0, answers)
        return cut_off_score
      }

      state.lap(looping, edit rows)
      laps_left = row(k => laps_left[k] -% 1)
      unfinished = state.within(looping)
      proof lap_leads_on(course, at_before, earlier, Stage {
        state: state.snapshot(rows),
        laps_left,
      })

      if unfinished == 0 { break }
    }

    // A lane that's back where it once was will never finish.
    var now = state.snapshot(rows)
    spec at_now = Stage { state: now, laps_left }
    proof leads_through(course, at_landmark, at_before, at_now)
    circling = unfinished & (now.lanes_same_as(before) | now.lanes_same_as(landmark))
    if circling != 0 {
      proof goes_round(course, at_landmark, at_before, at_now, circling.trailing_zeros(), answers)
      return cut_off_score
    }

    if count.is_power_of_two() {
      landmark = now
      proof leads_to_itself(course, at_before, at_now)
      spec at_landmark = at_now
    }

    if unfinished == 0 or has_leapt or count.is_power_of_two() {
      var last = state.rewound(body.start -% body.end)
      last.run(ending, edit rows)
      finished = row(k => mask(state.wait[k] >= body.end -% body.start))
      wrong = wrong_bits(last.a, answers, finished)
      proof ends_are_right(course, at_before, at_now, last.a, finished, answers)
      if unfinished == 0 or wrong > limit { return wrong }
    }

    if is_brief { return none }

    prove has_bit32(unfinished, unfinished.trailing_zeros()) and count < max_strides
    has_leapt = false
    var steady = unfinished & lanes_where(
      k => (state.carry[k] ^ before.sweep.carry[k]) | (state.wait[k] ^ before.sweep.wait[k]) == 0
    )
    var samples = if limit < 32 { 1 + limit / 2 } else { 0 }
    while steady != 0 and may_leap and 1 < count <= strides.size {
      invariant are_intact(rows) and now.sweep.carry == state.carry and now.sweep.wait == state.wait
      invariant course.leads(at_landmark, Stage { state: now, laps_left })
      invariant every k in 0..lane_count { laps_left[k] <= at_now.laps_left[k] }
      invariant every k in 0..lane_count {
        if has_bit32(steady, k) {
          has_bit32(unfinished, k)
            and state.carry[k] == before.sweep.carry[k]
            and state.wait[k] == before.sweep.wait[k]
        }
      }

      lane = steady.trailing_zeros()
      steady &= steady - 1
      spec earlier = Stage { state: now, laps_left }
      gained = leap(looping, edit now, before, stride, lane, laps_left[lane], edit rows)
      if gained >= laps_left[lane] {
        proof runs_out(course, at_landmark, earlier, lane, gained, answers)
        return cut_off_score
      }

      laps_left = row(k => laps_left[k] -% (u8(gained) & mask(u8(k) == u8(lane))))
      proof leap_leads_on(
        course,
        at_landmark,
        earlier,
        Stage { state: now, laps_left },
        lane,
        gained,
      )
      has_leapt = has_leapt or gained >= 16

      // If many lanes are left, it's quicker to run them side by side. But if that would take
      // long, the answers of a few may be enough to go over the limit.
      laps_spent = stride + gained / lane_count + 1
      if gained >= laps_spent * steady.count_ones() { continue }
      if gained < 48 or samples == 0 { break }
      samples -= 1
    }

    state = now.resume(edit rows)
  }

  cut_off_score
}

// Moves one lane on by many laps at once, and returns how many. It's then still looping.
//
// Most long loops count, and so add the same amounts to the registers in every stride. This guesses
// where the lane will be after each of its next 32 strides, and runs one stride from all of those
// guesses at once. As long as each leads to the next, they're right.
simd fn leap(
  looping: [u8],
  edit now: Snapshot,
  before: Snapshot,
  stride: u8,
  lane: Lane,
  enough: u8,
  edit rows: Rows,
) -> Int {
  proved require stride > 0 and looping.size <= sweep.max_size
  proved require are_intact(rows)
    and is_mask(now.sweep.carry)
    and now.sweep.carry[lane] == before.sweep.carry[lane]
    and now.sweep.wait[lane] == before.sweep.wait[lane]
  claim never panics
  claim terminates
  claim are_intact(rows) and now.sweep.carry == old now.sweep.carry
  claim 0 <= result <= 255 + 255 * lane_count
  claim now.sweep.wait == old now.sweep.wait
  claim every k in 0..lane_count {
    now.solo(k)
      == if k == lane { after_laps(looping, (old now).solo(k), result) } else { (old now).solo(k) }
  }

  var here = now.combine(now, (values, _) => [values[lane]; lane_count])
  change = now.combine(before, (values, earlier) => [values[lane] -% earlier[lane]; lane_count])
  var gained = 0
  loop {
    invariant 0 <= gained <= 255 and are_intact(rows)
    invariant every k in 0..lane_count {
      here.sweep.carry[k] == now.sweep.carry[lane]
        and here.sweep.wait[k] == now.sweep.wait[lane]
        and here.solo(k) == after_laps(looping, now.solo(lane), gained)
    }

    decreases 255 - gained

    guesses = here.combine(change, (values, step) => row(k => values[k] +% u8(k) *% step[k]))
    spec (from, by_each) = (here.solo(0), change.solo(0))
    prove every k in 0..lane_count { guesses.solo(k) == guess(from, by_each, k) }
    var state = guesses.resume(edit rows)
    for _done in 0..stride {
      invariant every k in 0..lane_count {
        state.solo(rows, k) == after_laps(looping, guesses.solo(k), _done)
      }

      state.lap(looping, edit rows)
    }

    next = guesses.combine(change, (values, step) => row(k => values[k] +% step[k]))
    right = u8((~state.snapshot(rows).lanes_same_as(next)).trailing_zeros())
    prove every k in 0..lane_count { next.solo(k) == guess(guesses.solo(k), by_each, 1) }
    prove every k in 0..right { state.solo(rows, k) == next.solo(k) }
    proof guesses_chain(looping, from, by_each, stride, right)
    proof laps_add_up(looping, now.solo(lane), gained, stride * right)
    here = here.combine(change, (values, step) => row(k => values[k] +% right *% step[k]))
    prove every k in 0..lane_count { here.solo(k) == guess(from, by_each, right) }
    gained += Int(stride) * right
    if right < lane_count or gained >= enough { break }
  }

  chosen = row(k => mask(u8(k) == u8(lane)))
  now = here.combine(now, (moved, others) => lanes.pick(chosen, moved, others))
  gained
}
