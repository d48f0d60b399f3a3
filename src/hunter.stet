// One thread's share of the search: short random walks, with Metropolis acceptance.
import random
import ./dice { Dice }
import ./checker { Checker }
import ./draft { Draft }
import ./machine
import ./referee { Challenge }
import ./tables

// A candidate may be this much longer than the golfer's program, on its way to being shorter.
const spare_bytes = 3

// A candidate's cost is its wrong bits and its bytes, each at a price. Temperatures are in the same
// unit. No one setting suits every program, so each walk draws its own.
const bit_cost = 64
const temperatures = [16, 32, 64, 128, 256]
const walk_lengths = [1000, 2000, 4000, 8000, 16_000, 32_000]

// In quarters of the temperature. Cheap bytes let a walk try out spare instructions. But a long
// program gains those faster than it loses them, so some walks have to be strict.
const byte_prices = [1, 2, 4, 24]

// Most long loops are endless, and waiting for them all would take most of the time.
const hasty_laps: u8 = 16

// Up to this size, full checks are cheap enough to spend one on every byte that's saved.
const max_cheap_size = 128

// Evenly spaced values of -ln(u) for u between 0 and 1, times slack_scale.
const slack_scale = 256

const slack_bits = 10

const slacks: [u16; 1 << slack_bits] = tables.array(i => {
  u = (F64(i) + 0.5) / 1024.0
  u16((-u.ln() * F64(slack_scale)).to_int() else panic("u is above 0"))
})

type Price = Int where 0 <= it < 1 << 16
type BytePrice = Int where 0 <= it < 1 << 11

data Walk { tries: Size, temperature: Price, byte_cost: BytePrice, max_laps: u8 }

// A number of candidates, which only proofs keep.
pub spec data Tally { count: Int }

pub type Hunter {
  dice: Dice,
  checker: Checker,
  pub readonly best: Draft,  // The shortest program that has passed on every input.
  current: Draft,
  candidate: Draft,
  pub readonly tried: ProofOnly<Tally> = proof_only(Tally { count: 0 }),
}
  claim @best.capacity() > 0
  claim @current.capacity() == @best.capacity() and @candidate.capacity() == @best.capacity()
  claim @current.is_in_step()
  claim @checker.capacity() == @best.capacity()
  claim every method { @made_for() == (old self).made_for() }
  claim every method except [hunt] { @room() == (old self).room() }

// The size of the golfer's program, and whether it takes a second input.
pub spec fn Hunter.made_for(self) -> (Int, Bool) {
  (@best.capacity() - spare_bytes, @checker.takes_y)
}

pub spec fn Hunter.suits(self, challenge: Challenge) -> Bool {
  @made_for() == (challenge.program.size, challenge.arity == 2)
}

// How many quick tests it has room for.
pub spec fn Hunter.room(self) -> Int { @checker.room() }

// How many more times it can make room. This starts at 5, and undoing a hunt doesn't give one back.
pub spec fn Hunter.growths_left(self) -> Int { growths_after(@room()) }

spec fn growths_after(room: Int) -> Int {
  claim result >= 0
  decreases checker.most_tests - room

  if 0 < room <= checker.most_tests { 1 + growths_after(4 * room) } else { 0 }
}

pub spec fn Hunter.has_room(self) -> Bool { @checker.count < @room() }

pub fn Hunter.new(challenge: Challenge, seed: u64, index: Int) -> Hunter {
  claim never panics
  claim terminates
  claim result.growths_left() == 5
  claim result.tried.count == 0 and result.has_room() and result.suits(challenge)

  capacity = challenge.program.size + spare_bytes
  var dice = Dice.new(seed, index)
  tests = Checker.new(challenge, capacity, random.stream(seed, index))
  dice.skip(checker.max_tests(challenge))  // The stream's first numbers are the checker's.
  empty = Draft.new(capacity)
  Hunter { dice, checker: tests, best: empty, current: empty, candidate: empty }
}

// All that a later hunt depends on.
pub type Mark { dice: dice.Mark, test_count: Size, pub readonly tried: ProofOnly<Tally> }
  claim checker.starting_count <= @test_count <= checker.most_tests

pub spec fn Mark.fits(self, room: Int) -> Bool { @test_count < room }

pub fn Hunter.mark(self) -> Mark {
  claim never allocates
  claim result.tried == @tried and result.test_count == @checker.count

  Mark { dice: @dice.mark(), test_count: @checker.count, tried: @tried }
}

// Undoes the hunts since the mark.
pub fn Hunter.rewind(edit self, challenge: Challenge, mark: Mark) {
  proved require @suits(challenge) and mark.fits(@room())
  claim never panics
  claim terminates
  claim never allocates
  claim @tried == mark.tried and @has_room() and @best == old @best

  @dice.rewind(mark.dice)
  @checker.rewind(challenge, mark.test_count)
  @tried = mark.tried
}

// Tries this many candidates to improve on `best`, which has to give the challenge's answers. Only
// a patient hunt is sure to wait for a candidate's long loops.
pub fn Hunter.hunt(edit self, challenge: Challenge, best: [u8], tries: Size, is_patient: Bool) {
  proved require challenge.is_matched_by(best) and best.size <= challenge.program.size
  proved require @suits(challenge) and @has_room()
  claim never panics
  claim terminates
  claim challenge.is_matched_by(@best.program()) and @best.size <= best.size
  claim @tried.count == old @tried.count + tries
  claim @has_room() and @room() >= (old self).room()

  // It makes room at most five times in its life. Any other work belongs in try_hunt, which can't
  // allocate.
  claim Checker.make_room.calls.size == (old self).growths_left() - @growths_left()

  // Hardly any hunt outgrows the room for quick tests, so one that does just starts again.
  while not @try_hunt(challenge, best, tries, is_patient) {
    decreases checker.most_tests - @room()

    @checker.make_room()
  }
}

// If it runs out of room, it undoes the hunt and returns false.
fn Hunter.try_hunt(
  edit self,
  challenge: Challenge,
  best: [u8],
  tries: Size,
  is_patient: Bool,
) -> Bool {
  proved require challenge.is_matched_by(best) and best.size <= challenge.program.size
  proved require @suits(challenge) and @has_room()
  claim never panics
  claim terminates
  claim never allocates
  claim challenge.is_matched_by(@best.program()) and @best.size <= best.size
  claim @has_room()
  claim if result {
    @tried.count == old @tried.count + tries
  } else {
    @tried == old @tried and @room() <= checker.most_tests
  }

  start = @mark()
  @best.set(best)
  var left = tries
  while left > 0 {
    invariant challenge.is_matched_by(@best.program()) and @best.size <= best.size
    invariant left >= 0 and @tried.count + left == old @tried.count + tries

    // A walk from the best program finds small savings, and one from nothing finds new ideas.
    if @dice.below(5) < 2 { @current.set([]) } else { @current.set(@best.program()) }
    walk = @plan_walk(left, is_patient)
    @walk(challenge, walk)
    if @checker.is_full() {
      @rewind(challenge, start)
      return false
    }

    left -= walk.tries
  }

  true
}

fn Hunter.plan_walk(edit self, max_tries: Size, is_patient: Bool) -> Walk {
  claim never panics
  claim terminates
  claim min(max_tries, 1) <= result.tries <= max_tries
  claim @checker.count == old @checker.count

  temperature = temperatures[@dice.below(temperatures.size)]
  needs_laps = @current.size > 0 and @checker.wrong_bits(@current, hasty_laps, 0) > 0
  Walk {
    tries: min(walk_lengths[@dice.below(walk_lengths.size)], max_tries),
    temperature,
    byte_cost: temperature * byte_prices[@dice.below(byte_prices.size)] / 4,
    max_laps: if is_patient or needs_laps { machine.max_laps } else { hasty_laps },
  }
}

simd fn Hunter.walk(edit self, challenge: Challenge, walk: Walk) {
  proved require challenge.is_matched_by(@best.program()) and @suits(challenge) and @has_room()
  claim never panics
  claim terminates
  claim challenge.is_matched_by(@best.program()) and @best.size <= old @best.size

  // The tally is of the candidates that were really made, and only a lack of room cuts them short.
  claim @tried.count == old @tried.count + Draft.vary_quickly.calls.size
  claim @checker.is_full() or @tried.count == old @tried.count + walk.tries

  starting_size = @best.size
  var cost = @current_cost(walk)
  for _made in 0..walk.tries {
    invariant 0 <= cost < 1 << 62 and @checker.followed == @current.program()

    @tried = proof_only(Tally { count: @tried.count + 1 })
    place = @dice.place()
    if @candidate.vary_quickly(@current, @dice, place) is some(end) {
      @dice.go_to(end)
    } else {
      @candidate.vary(@current, edit @dice)
    }

    // Drawing the highest acceptable cost first lets most candidates be dropped partway through.
    ceiling = cost + slack(walk.temperature, edit @dice)
    length_cost = @candidate.size * walk.byte_cost
    if length_cost > ceiling { continue }
    limit = (ceiling - length_cost) / bit_cost
    wrong_bits = @checker.wrong_bits(@candidate, walk.max_laps, limit, @candidate.shared)
    if wrong_bits > limit { continue }

    if wrong_bits == 0 and is_worth_checking(@candidate.size, @best.size, starting_size) {
      if not @checker.passes_every_input(challenge, @candidate.program()) {
        if @checker.is_full() { return }
        cost = @current_cost(walk)  // There's a new quick test.
        continue
      }

      @best.set(@candidate.program())
    }

    swap(edit @current, edit @candidate)
    @checker.follow(@current.program(), @current.shared)
    cost = wrong_bits * bit_cost + length_cost
  }
}

// Says whether a candidate saves enough to be run on every input. A walk that's shedding thousands
// of bytes can't afford that for each one, so the more it has saved, the more it asks for.
// `starting_size` is the size of the best when the walk began.
inline fn is_worth_checking(size: Size, best_size: Size, starting_size: Size) -> Bool {
  claim if result { size < best_size }

  // A saving is only passed over once the walk has found another, so that never costs a win.
  claim if size < best_size and not result { best_size < starting_size }

  if size >= best_size { return false }
  best_size <= max_cheap_size or best_size - size > min(starting_size - best_size, best_size) / 8
}

simd fn Hunter.current_cost(edit self, walk: Walk) -> Int {
  claim never panics
  claim terminates
  claim 0 <= result < 1 << 62 and @checker.followed == @current.program()
  claim @checker.count == old @checker.count

  @checker.follow(@current.program(), 0)
  wrong_bits = @checker.wrong_bits(@current, walk.max_laps, Int.max_value())
  wrong_bits * bit_cost + @current.size * walk.byte_cost
}

// Returns how much worse the next candidate may be. It's d or more with probability
// exp(-d / temperature), which is the Metropolis rule.
inline fn slack(temperature: Price, edit dice: Dice) -> Int {
  slacks[dice.bits(slack_bits)] * temperature / slack_scale
}
