// The whole search. Hunters work in rounds on all cores, and share the best program between rounds.
import ./hunter { Hunter }
import ./referee { Challenge, Victory }

// A number of candidates.
pub type Budget = Int where it >= 0, "can't be negative"

// This isn't the number of cores, so that every computer gives the same result.
const hunter_count = 8
const round_size = hunter_count * 50_000

// Patient rounds are slower. The hunters all take theirs together, so that none holds up the rest.
const rounds_per_patient_round = 8

// The most rounds that are played without waiting.
const max_stretch = 32

pub data Outcome { victory: Victory?, tried: Budget }

// It stops early only if nothing could be shorter.
pub fn search(challenge: Challenge, seed: u64, budget: Budget) -> Outcome uses nothing {
  claim if result.victory is some(victory) {
    victory.loser == challenge.program and victory.arity == challenge.arity
  }

  claim result.tried <= budget

  (best, tried) = shortest(challenge, seed, budget, round_size)
  if best.size == challenge.program.size { return Outcome { victory: none, tried } }
  victory = challenge.judge(best) else panic("the vector interpreter disagrees with the machine")
  Outcome { victory, tried }
}

// The rounds that are played before the hunters next wait for each other.
data Stretch { rounds_before: Int, rounds: Int, round_size: Int, budget: Budget }

fn Stretch.tries_in_first(self, rounds: Int) -> Budget {
  claim result <= @budget

  min(rounds * @round_size, @budget)
}

// A hunter, and where it stood after each round of its last stretch.
data Player { hunter: Hunter, marks: List<hunter.Mark> = [] }

// Stops after a round that improves on `best`.
fn Player.play(edit self, index: Int, challenge: Challenge, best: [u8], stretch: Stretch) {
  @marks.clear()
  for round in 1..=stretch.rounds {
    tries = stretch.tries_in_first(round) - stretch.tries_in_first(round - 1)
    is_patient = (stretch.rounds_before + round) % rounds_per_patient_round == 0
    @hunter.hunt(challenge, best, share(tries, index), is_patient)
    @marks.push(@hunter.mark())
    if @hunter.best.size < best.size { return }
  }
}

// Returns the shortest program that was found, and how many candidates were tried.
//
// Waiting for the slowest hunter after every round would leave cores idle. Few rounds find
// anything, so the hunters play several as if none will, and any after one that does are undone.
fn shortest(
  challenge: Challenge,
  seed: u64,
  budget: Budget,
  tries_per_round: Int,
) -> (List<u8>, Budget) {
  claim result.1 <= budget

  var players =
    List.filled_by(hunter_count, index => Player { hunter: Hunter.new(challenge, seed, index) })
  var best = copy challenge.program, tried = 0, rounds = 0, last_find = 0
  while tried < budget and not best.is_empty() {
    rounds_left = (budget - tried - 1) / tries_per_round + 1
    stretch = Stretch {
      rounds_before: rounds,
      rounds: min(1 + (rounds - last_find) / 3, min(max_stretch, rounds_left)),
      round_size: tries_per_round,
      budget: budget - tried,
    }

    players.parallel_each((index, edit player) => player.play(index, challenge, best, stretch))

    var played = stretch.rounds
    for player in players { played = min(played, player.marks.size) }
    rounds += played
    tried += stretch.tries_in_first(played)
    for edit player in players {
      if player.marks.size > played {
        player.hunter.rewind(challenge, player.marks[played - 1])
      } else if player.hunter.best.size < best.size {
        best = copy player.hunter.best.program()
        last_find = rounds
      }
    }
  }

  (best, tried)
}

// The hunters' shares add up to `tries`.
fn share(tries: Int, index: Int) -> Int { (tries + index) / hunter_count }
