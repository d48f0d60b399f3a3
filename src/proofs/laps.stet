// Why sweeps and laps give each lane the plain machine's answer.
part of laps

// Where a lane is in the program, when the sweep is at `at`.
spec fn place_of(solo: Solo, at: Int) -> Int { (at + solo.wait) % 256 }

// What the plain machine would make of a lane. One that's behind the sweep has yet to pay its lap.
spec fn fate(program: [u8], solo: Solo, at: Int, laps: Int) -> u8? {
  place = place_of(solo, at)
  if place >= at { return answer_from(program, solo.registers, place, laps) }
  if laps <= 0 { none } else { answer_from(program, solo.registers, place, laps - 1) }
}

// Every jump back is inside the body, and lands there.
spec fn Body.covers(self, program: [u8]) -> Bool {
  @start <= @end <= program.size <= sweep.max_size and every at, jump in program {
    if is_jump(jump) and 0 <= at + distance(jump) < at {
      @start <= at + distance(jump) and at < @end
    }
  }
}

proof fn sweep_keeps_fate(program: [u8], body: Body, solo: Solo, from: Int, to: Int, laps: Int) {
  require body.covers(program), 0 <= from <= to <= program.size

  spec next = solo.swept(program[from..to])
  spec place = place_of(next, to)
  claim fate(program, next, to, laps) == fate(program, solo, from, laps)
  claim if place_of(solo, from) >= to {
    next.registers == solo.registers and place == place_of(solo, from)
  }

  claim if place_of(solo, from) >= from and place < to {
    body.start <= place < body.end and from < body.end
  }

  decreases to

  if from < to { sweep_keeps_fate(program, body, solo, from, to - 1, laps) }
}

// From here on, the sweep stands at the start of the body.
spec fn after_laps(looping: [u8], solo: Solo, count: Int) -> Solo {
  if count <= 0 { solo } else { after_laps(looping, solo, count - 1).lapped(looping) }
}

proof fn laps_add_up(looping: [u8], solo: Solo, first: Int, then: Int) {
  require first >= 0, then >= 0
  claim after_laps(looping, after_laps(looping, solo, first), then)
    == after_laps(looping, solo, first + then)

  if then > 0 { laps_add_up(looping, solo, first, then - 1) }
}

// No lane is before the body.
spec fn Body.admits(self, solo: Solo) -> Bool { @start + solo.wait < 256 }

spec fn Body.holds(self, solo: Solo) -> Bool { @start + solo.wait < @end }

// A lane's fate between laps.
spec fn owed(program: [u8], body: Body, solo: Solo, laps: Int) -> u8? {
  opaque

  require body.covers(program)

  if not body.holds(solo) { return last_answer(program, body, solo) }
  if laps <= 0 {
    none
  } else {
    answer_from(program, solo.registers, body.start + solo.wait, laps - 1)
  }
}

spec fn last_answer(program: [u8], body: Body, solo: Solo) -> u8 {
  require body.covers(program)

  at_end(body, solo).swept(program[body.end..]).registers.a
}

spec fn at_end(body: Body, solo: Solo) -> Solo {
  Solo { registers: solo.registers, wait: u8.wrap(solo.wait + body.start - body.end) }
}

proof fn ending_is_last(program: [u8], body: Body, solo: Solo, laps: Int) {
  require body.covers(program), body.admits(solo), not body.holds(solo)
  claim answer_from(program, solo.registers, body.start + solo.wait, laps)
    == last_answer(program, body, solo)

  sweep_keeps_fate(program, body, at_end(body, solo), body.end, program.size, laps)
}

proof fn lap_is_paid(program: [u8], body: Body, solo: Solo, laps: Int) {
  require body.covers(program), body.admits(solo)

  spec next = solo.lapped(program[body.start..body.end])
  claim body.admits(next)
  claim if not body.holds(solo) { next == solo }
  claim if laps > 0 or body.holds(next) or not body.holds(solo) {
    owed(program, body, next, laps - 1) == owed(program, body, solo, laps)
  }

  sweep_keeps_fate(program, body, solo, body.start, body.end, laps - 1)
  if not body.holds(next) { ending_is_last(program, body, next, laps - 1) }
}

proof fn laps_are_paid(program: [u8], body: Body, solo: Solo, count: Int, laps: Int) {
  require body.covers(program), body.admits(solo), count >= 0

  spec next = after_laps(program[body.start..body.end], solo, count)
  claim body.admits(next)
  claim if body.holds(next) {
    owed(program, body, next, laps - count) == owed(program, body, solo, laps)
  }

  decreases count

  if count > 0 {
    laps_are_paid(program, body, solo, count - 1, laps)
    lap_is_paid(
      program,
      body,
      after_laps(program[body.start..body.end], solo, count - 1),
      laps - count + 1,
    )
  }
}

proof fn circle_never_ends(program: [u8], body: Body, solo: Solo, count: Int, laps: Int) {
  require body.covers(program), body.holds(solo), count > 0
  require after_laps(program[body.start..body.end], solo, count) == solo
  claim owed(program, body, solo, laps) is none
  decreases laps

  if laps > 0 {
    laps_are_paid(program, body, solo, count, laps)
    circle_never_ends(program, body, solo, count, laps - count)
  }
}

// A lane whose registers have gone up by this many steps.
spec fn guess(solo: Solo, step: Solo, steps: Int) -> Solo {
  (was, gain, count) = (solo.registers, step.registers, u8.wrap(steps))
  registers = machine.Registers {
    a: was.a +% count *% gain.a,
    x: was.x +% count *% gain.x,
    y: was.y +% count *% gain.y,
    z: was.z +% count *% gain.z,
    carry: was.carry,
  }

  Solo { registers, wait: solo.wait }
}

proof fn one_more_step(value: u8, step: u8, count: u8) {
  claim (value +% count *% step) +% 1 *% step == value +% (count +% 1) *% step
}

proof fn guesses_chain(looping: [u8], solo: Solo, step: Solo, stride: Int, right: Int) {
  require stride >= 0, 0 <= right <= lane_count
  require every k in 0..right {
    after_laps(looping, guess(solo, step, k), stride) == guess(guess(solo, step, k), step, 1)
  }

  claim guess(solo, step, right) == after_laps(looping, solo, stride * right)

  if right > 0 {
    guesses_chain(looping, solo, step, stride, right - 1)
    laps_add_up(looping, solo, stride * (right - 1), stride)
    one_more_step(solo.registers.x, step.registers.x, u8(right - 1))
  }
}

// After a first sweep, each lane has finished, or has jumped back into the body.
pub spec fn has_landed(program: [u8], swept: Snapshot) -> Bool {
  opaque

  every k in 0..lane_count {
    every body: Body {
      place = place_of(swept.solo(k), program.size)
      if body.covers(program) and place < program.size { body.start <= place < body.end }
    }
  }
}

spec fn fates_of(program: [u8], swept: Snapshot, laps: Int) -> [u8?] {
  opaque

  claim result.size == lane_count
  claim every k in 0..lane_count {
    result[k] == fate(program, swept.solo(k), program.size, laps)
  }

  range_list(0, lane_count).map(k => fate(program, swept.solo(k), program.size, laps))
}

// What plain_score comes to, from the end of a first sweep.
pub spec fn score_from(program: [u8], swept: Snapshot, answers: Row, max_laps: u8) -> Int {
  score_of(fates_of(program, swept, max_laps), answers)
}

pub spec fn is_first_sweep(program: [u8], x: Row, y: Row, swept: Snapshot) -> Bool {
  every k in 0..lane_count { swept.solo(k) == sweep.start(x, y).solo(k).swept(program) }
}

pub proof fn first_sweep_is_right(
  program: [u8],
  x: Row,
  y: Row,
  swept: Snapshot,
  answers: Row,
  max_laps: u8,
) {
  require program.size <= sweep.max_size, is_first_sweep(program, x, y, swept)
  claim has_landed(program, swept)
  claim score_from(program, swept, answers, max_laps)
    == plain_score(program, x, y, answers, max_laps)

  prove every k in 0..lane_count {
    every body: Body {
      place = place_of(swept.solo(k), program.size)
      if body.covers(program) and place < program.size { body.start <= place < body.end }
    }
  } by {
    if body.covers(program) {
      sweep_keeps_fate(program, body, sweep.start(x, y).solo(k), 0, program.size, 0)
    }
  }

  whole = Body { start: 0, end: u8(program.size) }
  prove every k in 0..lane_count {
    fate(program, swept.solo(k), program.size, max_laps)
      == machine.answer(program, x[k], y[k], max_laps)
  } by {
    sweep_keeps_fate(program, whole, sweep.start(x, y).solo(k), 0, program.size, max_laps)
  }
}

proof fn counts_no_more(count: Int, outcomes: [u8?], given: Row, counted: Row, answers: Row) {
  require 0 <= count <= lane_count, outcomes.size == lane_count
  require every k in 0..lane_count {
    counted[k] == 0 or (counted[k] == 0xff and outcomes[k] == given[k])
  }

  spec found = sweep.bits_in_first(count, given, answers, counted)
  claim found <= bits_in_first(count, outcomes, answers)
  claim if every k in 0..lane_count { counted[k] == 0xff } {
    found == bits_in_first(count, outcomes, answers)
  }

  if count > 0 { counts_no_more(count - 1, outcomes, given, counted, answers) }
}

// The wrong bits of some lanes are at most the score, and those of all the lanes are the score.
pub proof fn part_of_score(outcomes: [u8?], given: Row, counted: Row, answers: Row) {
  require outcomes.size == lane_count
  require every k in 0..lane_count {
    counted[k] == 0 or (counted[k] == 0xff and outcomes[k] == given[k])
  }

  spec found = sweep.bits_in_first(lane_count, given, answers, counted)
  claim found <= score_of(outcomes, answers)
  claim if every k in 0..lane_count { counted[k] == 0xff } { found == score_of(outcomes, answers) }

  counts_no_more(lane_count, outcomes, given, counted, answers)
}

pub proof fn first_score_is_right(program: [u8], swept: Snapshot, answers: Row, max_laps: u8) {
  require program.size <= sweep.max_size

  spec given = first_score(u8(program.size), swept.sweep, answers)
  spec exact = score_from(program, swept, answers, max_laps)
  claim 0 <= given.0 <= exact and (given.0 == exact or not given.1)

  size = u8(program.size)
  finished = row(k => mask(swept.sweep.wait[k] +% size >= size))
  prove every k in 0..lane_count {
    finished[k] == 0 or fate(program, swept.solo(k), size, max_laps) == swept.sweep.a[k]
  } by {
    unfold answer_from(program, swept.solo(k).registers, place_of(swept.solo(k), size), max_laps)
  }

  part_of_score(fates_of(program, swept, max_laps), swept.sweep.a, finished, answers)
}

spec fn Course.is_sound(self) -> Bool { @body.covers(@program) and @fates.size == lane_count }

// What `finish` has to work out.
spec fn Course.score(self) -> Int {
  require @fates.size == lane_count

  score_of(@fates, @answers)
}

spec fn Course.is_cut_off(self) -> Bool {
  require @fates.size == lane_count

  @score() == cut_off_score
}

spec fn Course.is_looping(self, stage: Stage, k: Int) -> Bool {
  require 0 <= k < lane_count

  @body.holds(stage.state.solo(k))
}

// Each lane that's still looping has spent a lap or more since the earlier stage.
spec fn Course.has_lapped(self, from: Stage, to: Stage) -> Bool {
  every k in 0..lane_count {
    if @is_looping(to, k) { @is_looping(from, k) and to.laps_left[k] < from.laps_left[k] }
  }
}

// The lane still has its fate. If it's looping, it has got here from the earlier stage by the laps
// that it has spent since.
spec fn Course.leads_lane(self, from: Stage, to: Stage, k: Int) -> Bool {
  require @body.covers(@program), @fates.size == lane_count, 0 <= k < lane_count

  (was, now, spent) = (from.state.solo(k), to.state.solo(k), from.laps_left[k] - to.laps_left[k])
  @body.admits(now)
    and owed(@program, @body, now, to.laps_left[k]) == @fates[k]
    and if @body.holds(now) {
      @body.holds(was) and spent >= 0 and now == after_laps(@looping(), was, spent)
    }
}

spec fn Course.leads(self, from: Stage, to: Stage) -> Bool {
  opaque

  @body.covers(@program)
    and @fates.size == lane_count
    and every k in 0..lane_count { @leads_lane(from, to, k) }
}

proof fn sets_out(course: Course, swept: Snapshot, first: Stage, max_laps: u8) {
  spec (program, body) = (course.program, course.body)

  require body.covers(program),
    has_landed(program, swept),
    course.fates == fates_of(program, swept, max_laps)
  require every k in 0..lane_count {
    first.laps_left[k] == max_laps
      and first.state.solo(k).registers == swept.solo(k).registers
      and first.state.sweep.wait[k] == swept.sweep.wait[k] +% u8(program.size - body.start)
  }

  claim course.leads(first, first)

  prove every k in 0..lane_count { course.leads_lane(first, first, k) } by {
    solo = first.state.solo(k)
    if not body.holds(solo) { ending_is_last(program, body, solo, max_laps) }
  }
}

proof fn leads_to_itself(course: Course, from: Stage, to: Stage) {
  require course.leads(from, to)
  claim course.leads(to, to)
}

proof fn leads_through(course: Course, from: Stage, middle: Stage, to: Stage) {
  require course.leads(from, middle), course.leads(middle, to)
  claim course.leads(from, to)

  prove every k in 0..lane_count { course.leads_lane(from, to, k) } by {
    if course.body.holds(to.state.solo(k)) {
      laps_add_up(
        course.looping(),
        from.state.solo(k),
        from.laps_left[k] - middle.laps_left[k],
        middle.laps_left[k] - to.laps_left[k],
      )
    }
  }
}

proof fn lap_leads_on(course: Course, from: Stage, was: Stage, now: Stage) {
  require course.body.covers(course.program), course.leads(from, was)
  require every k in 0..lane_count {
    now.state.solo(k) == was.state.solo(k).lapped(course.looping())
      and now.laps_left[k] == was.laps_left[k] -% 1
      and if course.body.holds(was.state.solo(k)) { was.laps_left[k] > 0 }
  }

  claim course.leads(from, now)
  claim every k in 0..lane_count {
    if course.body.holds(now.state.solo(k)) { course.body.holds(was.state.solo(k)) }
  }

  prove every k in 0..lane_count { course.leads_lane(was, now, k) } by {
    lap_is_paid(course.program, course.body, was.state.solo(k), was.laps_left[k])
  }
}

proof fn leap_leads_on(
  course: Course,
  from: Stage,
  was: Stage,
  now: Stage,
  lane: Lane,
  gained: Int,
) {
  require course.body.covers(course.program), course.leads(from, was), gained >= 0
  require course.body.holds(was.state.solo(lane)), course.body.holds(now.state.solo(lane))
  require every k in 0..lane_count {
    laps = if k == lane { gained } else { 0 }
    now.state.solo(k) == after_laps(course.looping(), was.state.solo(k), laps)
      and now.laps_left[k] == was.laps_left[k] - laps
  }

  claim course.leads(from, now)

  laps_are_paid(course.program, course.body, was.state.solo(lane), gained, was.laps_left[lane])

  leads_through(course, from, was, now)
}

proof fn runs_out(course: Course, from: Stage, now: Stage, lane: Lane, laps: Int) {
  require course.is_sound(), course.leads(from, now), laps >= now.laps_left[lane]

  spec later = after_laps(course.looping(), now.state.solo(lane), laps)

  require course.body.holds(later)

  claim course.is_cut_off()

  laps_are_paid(course.program, course.body, now.state.solo(lane), laps, now.laps_left[lane])
}

proof fn goes_round(course: Course, landmark: Stage, before: Stage, now: Stage, lane: Lane) {
  spec solo = now.state.solo(lane)

  require course.fates.size == lane_count,
    course.leads(landmark, before),
    course.leads(before, now),
    course.leads(landmark, now)
  require course.body.holds(solo), now.laps_left[lane] < before.laps_left[lane]
  require solo == before.state.solo(lane) or solo == landmark.state.solo(lane)

  claim course.is_cut_off()

  then = if solo == before.state.solo(lane) { before } else { landmark }
  circle_never_ends(
    course.program,
    course.body,
    solo,
    then.laps_left[lane] - now.laps_left[lane],
    now.laps_left[lane],
  )
}

proof fn ends_are_right(course: Course, now: Stage, given: Row, counted: Row) {
  require course.is_sound(), course.leads(now, now)
  require every k in 0..lane_count {
    given[k] == last_answer(course.program, course.body, now.state.solo(k))
      and counted[k] == mask(not course.body.holds(now.state.solo(k)))
  }

  spec found = sweep.bits_in_first(lane_count, given, course.answers, counted)
  claim found <= course.score()
  claim if every k in 0..lane_count { counted[k] == 0xff } { found == course.score() }

  part_of_score(course.fates, given, counted, course.answers)
}
