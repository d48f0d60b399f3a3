// Scores a candidate on the quick tests. Its size decides its route:
//
// - Up to 32 bytes, it's in one vector, and score_short sweeps it with no branches. If it has a
//   long loop, recall_or_run tidies it, and may then know its score already.
// - Up to 120 bytes, so much of it is unchanged that branches are predicted, and score_medium
//   sweeps it by the shortcuts.
// - Any longer, it's too long for a sweep, and run_batches gives it to the runner.
//
// The first two resume the first batch from the trail, and most candidates get no further. They
// leave any later batches to run_batches.
part of checker

// Counts the wrong output bits in the quick tests, and may stop early once they're over `limit`. If
// a test is cut off, every bit of its batch counts as wrong. The draft's first `shared` bytes have
// to be those of the program that's followed.
pub inline fn Checker.wrong_bits(
  edit self,
  draft: Draft,
  max_laps: u8,
  limit: Int,
  shared: Shared = 0,
) -> Int {
  proved require draft.is_in_step()
  proved require @can_resume(draft.program(), shared) and draft.size <= @capacity() and limit >= 0
  claim never panics
  claim terminates
  claim 0 <= result <= 1 << 20
  claim stands_for(result, @plain_score(draft.program(), max_laps), limit)

  if draft.size <= lane_count { return @score_short(draft, max_laps, limit, shared) }
  if draft.size <= sweep.max_size {
    return @score_medium(draft.program(), max_laps, limit, shared)
  }

  @run_batches(0, draft.program(), max_laps, limit)
}

inline fn Checker.score_short(
  edit self,
  draft: Draft,
  max_laps: u8,
  limit: Int,
  shared: Shared,
) -> Int {
  proved require draft.is_in_step() and draft.size <= lane_count
  proved require @can_resume(draft.program(), shared) and limit >= 0
  claim never panics
  claim terminates
  claim 0 <= result <= 1 << 20
  claim stands_for(result, @plain_score(draft.program(), max_laps), limit)

  program = draft.head[..draft.size]
  var state = @trail[shared].resume(edit @rows)
  state.run(draft.head[shared..draft.size], edit @rows)
  spec swept = state.snapshot(@rows)
  proof sweep_goes_on(program, shared, draft.size, @batches[0], @trail[shared], swept)
  proof first_sweep_scores(program, @batches[0], swept, max_laps)

  (so_far, is_finished) = laps.first_score(u8(draft.size), state, @first_answers)
  if so_far > limit { return so_far }  // Most candidates end here.

  first = if is_finished {
    so_far
  } else if max_laps < machine.max_laps {
    laps.finish(program, state, edit @rows, @first_answers, max_laps, limit)
  } else {
    // Tidying only pays if every lap is allowed, and the loop is still going after a few.
    laps.try_one_stride(program, state, edit @rows, @first_answers, max_laps, limit)
      else return @recall_or_run(Short { bytes: draft.head, size: draft.size }, limit)
  }

  proof total_splits(@batches, @count.ceil_div(lane_count), draft.program(), max_laps)
  if first > limit or @count <= lane_count { return first }
  first + @run_batches(1, program, max_laps, limit - first)
}

simd fn Checker.score_medium(
  edit self,
  program: [u8],
  max_laps: u8,
  limit: Int,
  shared: Shared,
) -> Int {
  proved require @can_resume(program, shared) and program.size <= sweep.max_size and limit >= 0
  claim never panics
  claim terminates
  claim 0 <= result <= 1 << 20
  claim stands_for(result, @plain_score(program, max_laps), limit)

  var state = @trail[shared].resume(edit @rows)
  state.run_by_shortcuts(program[shared..], edit @rows)
  proof first_sweep_scores(program, @batches[0], state.snapshot(@rows), max_laps)
  first = laps.score(program, state, edit @rows, @first_answers, max_laps, limit)
  if first > limit or @count <= lane_count { return first }
  first + @run_batches(1, program, max_laps, limit - first)
}

// Scores all the batches, with every lap allowed. Many candidates tidy to the same program, so it's
// only run if its score isn't remembered.
simd fn Checker.recall_or_run(edit self, untidy: Short, limit: Int) -> Int {
  proved require limit >= 0 and ends_at(untidy.bytes, untidy.size)
  claim never panics
  claim terminates
  claim 0 <= result <= 1 << 20
  claim stands_for(result, @plain_score(untidy.program(), machine.max_laps), limit)

  short = tidy(untidy, @takes_y)
  key = memo.key(short.bytes)
  fits_memo = short.size <= memo.max_size
  spec tests = @batches[..@count.ceil_div(lane_count)]
  proof scores_alike(tests, short.program(), untidy.program(), @takes_y)
  proof if fits_memo { recalls_rightly(@tidy_scores, tests, short, limit) }
  if fits_memo and @tidy_scores.get(key, limit) is some(known) { return known }
  wrong = @run_batches(0, short.bytes[..short.size], machine.max_laps, limit)
  if fits_memo {
    spec was = @tidy_scores
    @tidy_scores.put(key, wrong, wrong <= limit)
    proof stays_right(was, @tidy_scores, tests, short, wrong, wrong <= limit)
  }

  wrong
}

// Scores the batches from `first_batch` on. There's no trail to resume, so each is run from the
// program's start.
simd fn Checker.run_batches(
  edit self,
  first_batch: Size,
  program: [u8],
  max_laps: u8,
  limit: Int,
) -> Int {
  proved require first_batch <= 1 and limit >= 0
  proved require program.size <= max(@capacity(), sweep.max_size)
  claim never panics
  claim terminates
  claim 0 <= result <= 8 * most_tests
  claim stands_for(
    result,
    plain_total(@batches[first_batch..@count.ceil_div(lane_count)], program, max_laps),
    limit,
  )

  var wrong = 0
  spec tests = @batches[first_batch..@count.ceil_div(lane_count)]
  for _done, batch in @batches[first_batch..@count.ceil_div(lane_count)] {
    invariant wrong <= min(limit, laps.cut_off_score * _done)
      and wrong == plain_total(tests[.._done], program, max_laps)

    wrong += batch.run(program, max_laps, limit - wrong, edit @rows, edit @runner)
    if wrong > limit { break }
  }

  wrong
}

// Scores one batch, by a sweep if the program is short enough, and otherwise on the runner.
inline fn Batch.run(
  self,
  program: [u8],
  max_laps: u8,
  limit: Int,
  edit rows: Rows,
  edit runner: Runner,
) -> Int {
  proved require sweep.are_intact(rows)
  claim sweep.are_intact(rows)
  claim stands_for(result, @plain_score(program, max_laps), limit)

  if program.size <= sweep.max_size {
    var state = sweep.start(@x, @y).resume(edit rows)
    state.run(program, edit rows)
    proof first_sweep_scores(program, self, state.snapshot(rows), max_laps)
    return laps.score(program, state, edit rows, @answers, max_laps, limit)
  }

  outcome = runner.run(program, @x, @y, max_laps)
  proof run_scores(program, self, outcome, max_laps)
  match outcome {
    :answers(answers) => sweep.wrong_bits(answers, @answers)
    :cut_off(_) => laps.cut_off_score
  }
}
