// Why a candidate can be run from the trail of the program that's followed.
part of checker

spec fn Batch.tests(self, lane: Lane, challenge: Challenge, input: Int) -> Bool {
  0 <= input < challenge.answers.size
    and @x[lane] == machine.first_byte(u16(input))
    and @y[lane] == machine.second_byte(u16(input))
    and @answers[lane] == challenge.answers[input]
}

spec fn Batch.plain_score(self, program: [u8], max_laps: u8) -> Int {
  opaque

  claim 0 <= result <= laps.cut_off_score

  laps.plain_score(program, @x, @y, @answers, max_laps)
}

spec fn plain_total(batches: [Batch], program: [u8], max_laps: u8) -> Int {
  claim result >= 0

  batches.sum(batch => batch.plain_score(program, max_laps))
}

proof fn total_splits(batches: [Batch], count: Int, program: [u8], max_laps: u8) {
  require 1 <= count <= batches.size
  claim plain_total(batches[..count], program, max_laps)
    == batches[0].plain_score(program, max_laps) + plain_total(batches[1..count], program, max_laps)
}

spec fn is_trail(trail: [Snapshot; trail_size], program: [u8], steps: Int, batch: Batch) -> Bool {
  every at in 0..=min(min(steps, program.size), lane_count) {
    is_first_sweep(program[..at], batch.x, batch.y, trail[at])
  }
}

proof fn sweep_goes_on(
  program: [u8],
  from: Int,
  to: Int,
  batch: Batch,
  was: Snapshot,
  now: Snapshot,
) {
  require 0 <= from <= to <= program.size, is_first_sweep(program[..from], batch.x, batch.y, was)
  require every k in 0..lane_count { now.solo(k) == was.solo(k).swept(program[from..to]) }
  claim is_first_sweep(program[..to], batch.x, batch.y, now)

  prove every k in 0..lane_count {
    now.solo(k) == sweep.start(batch.x, batch.y).solo(k).swept(program[..to])
  }
}

proof fn first_sweep_scores(program: [u8], batch: Batch, swept: Snapshot, max_laps: u8) {
  require program.size <= sweep.max_size, is_first_sweep(program, batch.x, batch.y, swept)

  spec exact = batch.plain_score(program, max_laps)
  spec given = laps.first_score(u8(program.size), swept.sweep, batch.answers)
  claim laps.has_landed(program, swept)
    and laps.score_from(program, swept, batch.answers, max_laps) == exact
  claim 0 <= given.0 <= exact and (given.0 == exact or not given.1)

  laps.first_sweep_is_right(program, batch.x, batch.y, swept, batch.answers, max_laps)
  laps.first_score_is_right(program, swept, batch.answers, max_laps)
}

proof fn run_scores(program: [u8], batch: Batch, outcome: runner.Outcome, max_laps: u8) {
  require match outcome {
    :answers(answers) => every k in 0..lane_count {
      machine.answer(program, batch.x[k], batch.y[k], max_laps) == answers[k]
    }
    :cut_off(k) => machine.answer(program, batch.x[k], batch.y[k], max_laps) is none
  }

  claim batch.plain_score(program, max_laps) == match outcome {
    :answers(answers) => sweep.bits_in_first(lane_count, answers, batch.answers, [0xff; lane_count])
    :cut_off(_) => laps.cut_off_score
  }

  outcomes =
    range_list(0, lane_count).map(k => machine.answer(program, batch.x[k], batch.y[k], max_laps))
  if outcome is :answers(answers) {
    laps.part_of_score(outcomes, answers, [0xff; lane_count], batch.answers)
  }

  if outcome is :cut_off(k) { prove outcomes[k] is none }
}

spec fn Batch.has_no_y(self) -> Bool {
  every k in 0..lane_count { @y[k] == 0 }
}

// Every score that the memo would give is right for these tests.
spec fn is_right(scores: TidyScores, tests: [Batch]) -> Bool {
  opaque

  every head: Row, limit: Int {
    if limit >= 0 and scores.get(memo.key(head), limit) is some(known) {
      known >= 0
        and stands_for(known, plain_total(tests, head[..memo.max_size], machine.max_laps), limit)
    }
  }
}

proof fn scores_alike(tests: [Batch], one: [u8], other: [u8], takes_y: Bool) {
  require takes_y or every batch in tests { batch.has_no_y() }
  require every x: u8, y: u8 {
    if takes_y or y == 0 {
      machine.answer(one, x, y, machine.max_laps) == machine.answer(other, x, y, machine.max_laps)
    }
  }

  claim plain_total(tests, one, machine.max_laps) == plain_total(tests, other, machine.max_laps)

  prove every batch in tests {
    batch.plain_score(one, machine.max_laps) == batch.plain_score(other, machine.max_laps)
  }
}

proof fn halts_change_nothing(
  padded: [u8],
  size: Int,
  registers: machine.Registers,
  at: Int,
  laps_left: Int,
) {
  require 0 <= size <= padded.size, ends_at(padded, size)
  claim machine.answer_from(padded, registers, at, laps_left)
    == machine.answer_from(padded[..size], registers, at, laps_left)
  decreases (laps_left, size - at)

  if 0 <= at < size {
    target = at + instructions.distance(padded[at])
    halts_change_nothing(padded, size, registers.after(padded[at]), at + 1, laps_left)
    if target > at {
      halts_change_nothing(padded, size, registers, target, laps_left)
    }

    if laps_left > 0 {
      halts_change_nothing(padded, size, registers, target, laps_left - 1)
    }
  }
}

proof fn padding_keeps_score(tests: [Batch], short: Short) {
  require short.size <= memo.max_size, ends_at(short.bytes, short.size)

  spec padded = short.bytes[..memo.max_size]
  claim plain_total(tests, padded, machine.max_laps)
    == plain_total(tests, short.program(), machine.max_laps)

  prove every x: u8, y: u8 {
    machine.answer(padded, x, y, machine.max_laps)
      == machine.answer(short.program(), x, y, machine.max_laps)
  } by {
    halts_change_nothing(padded, short.size, machine.Registers { a: x, x, y }, 0, machine.max_laps)
  }
}

proof fn recalls_rightly(scores: TidyScores, tests: [Batch], short: Short, limit: Int) {
  require is_right(scores, tests),
    short.size <= memo.max_size,
    ends_at(short.bytes, short.size),
    0 <= limit <= Int.max_value()
  claim if scores.get(memo.key(short.bytes), limit) is some(known) {
    known >= 0 and stands_for(known, plain_total(tests, short.program(), machine.max_laps), limit)
  }

  padding_keeps_score(tests, short)
}

proof fn stays_right(
  was: TidyScores,
  now: TidyScores,
  tests: [Batch],
  short: Short,
  score: Int,
  is_exact: Bool,
) {
  spec exact = plain_total(tests, short.program(), machine.max_laps)

  require is_right(was, tests), short.size <= memo.max_size, ends_at(short.bytes, short.size)
  require score <= exact and (score == exact or not is_exact)
  require every wanted: memo.Key, limit: Int {
    if now.get(wanted, limit) is some(known) and was.get(wanted, limit) != known {
      wanted.is_same_as(memo.key(short.bytes))
        and 0 <= known <= score
        and (known > limit or (is_exact and known == score))
    }
  }

  claim is_right(now, tests)

  padding_keeps_score(tests, short)
  prove every head: Row, limit: Int {
    if limit >= 0 and now.get(memo.key(head), limit) is some(known) {
      known >= 0
        and stands_for(known, plain_total(tests, head[..memo.max_size], machine.max_laps), limit)
    }
  } by {
    if memo.key(head).is_same_as(memo.key(short.bytes)) { memo.key_is_whole(head, short.bytes) }
  }
}

spec fn passes_first(count: Int, challenge: Challenge, program: [u8]) -> Bool {
  every input: Input {
    if input < count and input < challenge.answers.size {
      machine.run(program, input) == challenge.answers[input]
    }
  }
}

spec fn Batch.starts_at(self, first: Size, challenge: Challenge) -> Bool {
  every lane in 0..lane_count {
    @tests(lane, challenge, (first + lane) & (challenge.answers.size - 1))
  }
}

proof fn batch_is_next(batch: Batch, challenge: Challenge, first: Size, program: [u8]) {
  require batch.starts_at(first, challenge)
  claim every lane in 0..lane_count {
    input = (first + lane) & (challenge.answers.size - 1)
    machine.run(program, u16(input))
      == machine.answer(program, batch.x[lane], batch.y[lane], machine.max_laps)
  }
}

proof fn batch_has_passed(batch: Batch, challenge: Challenge, first: Size, program: [u8]) {
  require batch.starts_at(first, challenge), passes_first(first, challenge, program)
  require every lane in 0..lane_count {
    machine.answer(program, batch.x[lane], batch.y[lane], machine.max_laps) == batch.answers[lane]
  }

  claim passes_first(first + lane_count, challenge, program)

  prove every input: Input {
    if first <= input < min(first + lane_count, challenge.answers.size) {
      machine.run(program, input) == challenge.answers[input]
    }
  } by {
    prove Int(input) & (challenge.answers.size - 1) == input
  }
}
