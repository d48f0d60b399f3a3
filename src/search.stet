// The whole search. Hunters work in rounds on all cores, and share the best program between rounds.
import ./hunter { Hunter }
import ./referee { Challenge, Victory }

// A number of candidates.
pub type Budget = Int where it >= 0, "can't be negative"

// This isn't the number of cores, so that every computer gives the same result.
const hunter_count = 8
const round_size = hunter_count * 50_000

// Patient rounds are slower. The hunters all take theirs together, so that none holds up the rest.
const rounds_per_patient_round = 8

pub data Outcome { victory: Victory?, tried: Budget }

// It stops early only if nothing could be shorter.
pub fn search(challenge: Challenge, seed: u64, budget: Budget) -> Outcome uses nothing {
  claim if result.victory is some(victory) {
    victory.loser == challenge.program and victory.arity == challenge.arity
  }

  claim result.tried <= budget

  var hunters = List.filled_by(hunter_count, index => Hunter.new(challenge, seed, index))
  var best = copy challenge.program, tried = 0, round = 0
  while tried < budget and not best.is_empty() {
    round += 1
    tries = min(budget - tried, round_size)
    is_patient = round % rounds_per_patient_round == 0
    hunters.parallel_each((index, edit hunter) => {
      hunter.hunt(challenge, best, share(tries, index), is_patient)
    })

    for hunter in hunters {
      if hunter.best.size < best.size { best = copy hunter.best.program() }
    }

    tried += tries
  }

  if best.size == challenge.program.size { return Outcome { victory: none, tried } }
  victory = challenge.judge(best) else panic("the vector interpreter disagrees with the machine")
  Outcome { victory, tried }
}

// The hunters' shares add up to `tries`.
fn share(tries: Int, index: Int) -> Int { (tries + index) / hunter_count }
