// The rules of the match. The search only proposes programs, and this module decides who won, by
// the plain machine alone.
import parallel
import ./machine { Input }

// How many input bytes a program takes. Those that it doesn't take are 0.
pub type Arity = Int where 0 <= it <= 2

pub type CutOff { pub input: Input }

// A rival doesn't give the golfer's answer on this input.
pub type Mismatch { pub input: Input }

// The golfer's program, with its answer to every input.
pub type Challenge {
  pub readonly program: List<u8>,
  pub readonly arity: Arity,
  pub readonly answers: List<u8>,
}
  claim @answers.size == input_count(@arity)
  claim every input: Input {
    if input < @answers.size { machine.run(@program, input) == @answers[input] }
  }

// Proof of a win. Only Challenge.judge can make one.
pub type Victory {
  pub readonly loser: List<u8>,
  pub readonly winner: List<u8>,
  pub readonly arity: Arity,
}
  claim beats(@winner, @loser, @arity)

pub spec fn is_possible(input: Input, arity: Arity) -> Bool {
  (arity >= 1 or input % 256 == 0) and (arity == 2 or input / 256 == 0)
}

pub spec fn beats(rival: List<u8>, original: List<u8>, arity: Arity) -> Bool {
  rival.size < original.size and every input: Input {
    if is_possible(input, arity) {
      machine.run(rival, input) is not none
        and machine.run(rival, input) == machine.run(original, input)
    }
  }
}

// The rival finishes with the golfer's answer on every input.
pub spec fn Challenge.is_matched_by(self, rival: [u8]) -> Bool {
  opaque

  every input: Input {
    if input < @answers.size { machine.run(rival, input) == @answers[input] }
  }
}

// Both ask for the same answers to the same inputs.
pub spec fn Challenge.restates(self, other: Challenge) -> Bool {
  @arity == other.arity and @answers == other.answers
}

table input_count(arity: Arity) -> Int {
  0    => 1
  1    => 256
  else => 65_536
}

const block_size = 8192

// Runs a program on the next few of the inputs from `first` up to `end`, on all cores.
fn run_block(program: [u8], first: Size, end: Size) -> List<u8?> {
  require first < end <= 65_536

  claim 0 < result.size <= end - first
  claim every at in 0..result.size { result[at] == machine.run(program, u16(first + at)) }

  // The first blocks are small, since a program that's cut off usually is on an early input.
  parallel.filled_by(
    min(min(8 * first + 1, block_size), end - first),
    at => machine.run(program, u16(first + at)),
  )
}

// Fails if the program is cut off on any input, since it then has no answer to match.
pub fn Challenge.new(program: [u8], arity: Arity) -> Challenge {
  claim if succeeds { result.program == program and result.arity == arity }
  claim if fails CutOff(e) {
    is_possible(e.input, arity) and machine.run(program, e.input) is none
  }

  var answers = List<u8>()
  answers.reserve(input_count(arity))
  while answers.size < input_count(arity) {
    for outcome in run_block(program, answers.size, input_count(arity)) {
      answers.push(outcome else fail CutOff { input: u16(answers.size) })
    }
  }

  Challenge { program, arity, answers }
}

pub fn Challenge.judge(self, rival: List<u8>) -> Victory? {
  claim (result is not none) == beats(rival, @program, @arity)
  claim if result is some(victory) {
    victory.winner == rival and victory.loser == @program and victory.arity == @arity
  }

  if rival.size >= @program.size or @first_mismatch(rival) is not none { return none }
  Victory { loser: @program, winner: rival, arity: @arity }
}

// The same challenge, as if the golfer had written the rival, which may be of any length.
pub fn Challenge.restated_as(self, rival: [u8]) -> Challenge {
  claim succeeds == @is_matched_by(rival)
  claim if succeeds { result.program == rival and result.restates(self) }
  claim if fails Mismatch(e) {
    is_possible(e.input, @arity) and machine.run(rival, e.input) != machine.run(@program, e.input)
  }

  if @first_mismatch(rival) is some(input) { fail Mismatch { input } }
  Challenge { program: rival, arity: @arity, answers: @answers }
}

fn Challenge.first_mismatch(self, rival: [u8]) -> Input? {
  var checked = 0
  while checked < @answers.size {
    for outcome in run_block(rival, checked, @answers.size) {
      if outcome != @answers[checked] { return u16(checked) }
      checked += 1
    }
  }

  none
}
