// Why a candidate can be run from the trail of the program that's followed.
part of checker

spec fn Batch.tests(self, lane: Lane, challenge: Challenge, input: Int) -> Bool {
  0 <= input < challenge.answers.size
    and @x[lane] == machine.first_byte(u16(input))
    and @y[lane] == machine.second_byte(u16(input))
    and @answers[lane] == challenge.answers[input]
}

spec fn Batch.plain_score(self, program: [u8], max_laps: u8) -> Int {
  opaque

  claim 0 <= result <= laps.cut_off_score

  laps.plain_score(program, @x, @y, @answers, max_laps)
}

spec fn plain_total(batches: [Batch], program: [u8], max_laps: u8) -> Int {
  claim result >= 0

  batches.sum(batch => batch.plain_score(program, max_laps))
}

proof fn total_splits(batches: [Batch], at: Int, program: [u8], max_laps: u8) {
  require 0 <= at <= batches.size
  claim plain_total(batches, program, max_laps)
    == plain_total(batches[..at], program, max_laps) + plain_total(batches[at..], program, max_laps)
}

spec fn is_trail(trail: [Snapshot; trail_size], program: [u8], steps: Int, batch: Batch) -> Bool {
  every at in 0..=min(min(steps, program.size), lane_count) {
    is_first_sweep(program[..at], batch.x, batch.y, trail[at])
  }
}

proof fn sweeps_join(solo: sweep.Solo, program: [u8], from: Int, to: Int) {
  require 0 <= from <= to <= program.size
  claim solo.swept(program[..from]).swept(program[from..to]) == solo.swept(program[..to])
  decreases to

  if from < to {
    sweeps_join(solo, program, from, to - 1)
    prove program[from..to][..to - from - 1] == program[from..to - 1]
    prove program[..to][..to - 1] == program[..to - 1]
  }
}

proof fn sweep_goes_on(
  program: [u8],
  from: Int,
  to: Int,
  batch: Batch,
  was: Snapshot,
  now: Snapshot,
) {
  require 0 <= from <= to <= program.size, is_first_sweep(program[..from], batch.x, batch.y, was)
  require every k in 0..lane_count { now.solo(k) == was.solo(k).swept(program[from..to]) }
  claim is_first_sweep(program[..to], batch.x, batch.y, now)

  prove every k in 0..lane_count {
    now.solo(k) == sweep.start(batch.x, batch.y).solo(k).swept(program[..to])
  } by {
    sweeps_join(sweep.start(batch.x, batch.y).solo(k), program, from, to)
  }
}

proof fn first_sweep_scores(program: [u8], batch: Batch, swept: Snapshot, max_laps: u8) {
  require program.size <= sweep.max_size, is_first_sweep(program, batch.x, batch.y, swept)

  spec exact = batch.plain_score(program, max_laps)
  spec given = laps.first_score(u8(program.size), swept.lanes, batch.answers)
  claim laps.has_landed(program, swept)
    and laps.score_from(program, swept, batch.answers, max_laps) == exact
  claim 0 <= given.0 <= exact and (given.0 == exact or not given.1)

  laps.first_sweep_is_right(program, batch.x, batch.y, swept, batch.answers, max_laps)
  laps.first_score_is_right(program, swept, batch.answers, max_laps)
  unfold batch.plain_score(program, max_laps)
}

proof fn run_scores(program: [u8], batch: Batch, outcome: lanes.Outcome, max_laps: u8) {
  require match outcome {
    :answers(answers) => every k in 0..lane_count {
      machine.answer(program, batch.x[k], batch.y[k], max_laps) == answers[k]
    }
    :cut_off(k) => machine.answer(program, batch.x[k], batch.y[k], max_laps) is none
  }

  claim batch.plain_score(program, max_laps) == match outcome {
    :answers(answers) => sweep.bits_in_first(lane_count, answers, batch.answers, [0xff; lane_count])
    :cut_off(_) => laps.cut_off_score
  }

  outcomes =
    range_list(0, lane_count).map(k => machine.answer(program, batch.x[k], batch.y[k], max_laps))
  unfold batch.plain_score(program, max_laps)
  if outcome is :answers(answers) {
    laps.part_of_score(outcomes, answers, [0xff; lane_count], batch.answers)
  }

  if outcome is :cut_off(k) {
    prove outcomes[k] is none
    unfold laps.score_of(outcomes, batch.answers)
  }
}

proof fn first_and_later(checker: Checker, program: [u8], max_laps: u8) {
  spec later =
    plain_total(checker.batches[1..checker.count.ceil_div(lane_count)], program, max_laps)
  claim checker.plain_score(program, max_laps)
    == checker.batches[0].plain_score(program, max_laps) + later
  claim if checker.count <= lane_count { later == 0 }

  total_splits(checker.batches[..checker.count.ceil_div(lane_count)], 1, program, max_laps)
}
