// The whole search. Hunters work in rounds on all cores, and share the best program between rounds.
part proofs/search

import ./hunter { Hunter }
import ./referee { Challenge, Victory }

// A number of candidates.
pub type Budget = Int where it >= 0, "can't be negative"

// This isn't the number of cores, so that every computer gives the same result.
const hunter_count = 8

// How many candidates the hunters try in a round, between them. Only tests play smaller rounds.
const full_round_size = hunter_count * 50_000

// Patient rounds are slower. The hunters all take theirs together, so that none holds up the rest.
const rounds_per_patient_round = 8

// The most rounds that are played without waiting.
const max_stretch = 32

pub data Outcome { victory: Victory?, tried: Budget }

// Given an earlier winner that's shorter than the golfer's program, it hunts from that, and only
// judges the result by the golfer's. Any other earlier winner is set aside. It comes as the same
// challenge, restated with the earlier winner as its program.
pub fn search(
  challenge: Challenge,
  seed: u64,
  budget: Budget,
  earlier: Challenge? = none,
) -> Outcome uses nothing {
  proved require if earlier is some(earlier_challenge) { earlier_challenge.restates(challenge) }
  claim if result.victory is some(victory) {
    victory.loser == challenge.program and victory.arity == challenge.arity
  }

  claim never panics
  claim terminates

  // It spends the whole budget, unless it has reached the empty program.
  claim result.tried <= budget
  claim result.tried == budget
    or challenge.program.is_empty()
    or (result.victory is some(victory) and victory.winner.is_empty())

  // It never loses ground, and only concedes if the earlier winner is no shorter than the golfer's.
  claim if earlier is some(earlier_challenge) {
    match result.victory {
      some(victory) => victory.winner.size <= earlier_challenge.program.size
      none => earlier_challenge.program.size >= challenge.program.size
    }
  }

  // It reports the hunters' own count and their best, and only concedes if that's no shorter.
  claim any shortest(its_challenge, its_seed, its_budget, its_round_size) returned found {
    is_caught_up = earlier is some(earlier_challenge)
      and earlier_challenge.program.size >= challenge.program.size
    its_challenge == (if is_caught_up { challenge } else { earlier else challenge })
      and (its_seed, its_budget, its_round_size) == (seed, budget, full_round_size)
      and found.1 == result.tried
      and (result.victory is none) == (found.0.size >= challenge.program.size)
      and if result.victory is some(victory) { victory.winner == found.0 }
  }

  to_beat = match earlier {
    some(earlier_challenge) if earlier_challenge.program.size < challenge.program.size =>
      earlier_challenge
    else => challenge
  }

  (best, tried) = shortest(to_beat, seed, budget, full_round_size)
  if best.size >= challenge.program.size { return Outcome { victory: none, tried } }

  // The full check is proved to agree with the referee, so this panic is never reached.
  victory = challenge.judge(best) else panic("the vector interpreter disagrees with the machine")
  Outcome { victory, tried }
}

pub proof fn earlier_winner_does_no_harm(
  challenge: Challenge,
  seed: u64,
  budget: Budget,
  earlier: Challenge,
) {
  require earlier.restates(challenge)

  // If it would win by itself, it also wins with any earlier winner.
  claim if search(challenge, seed, budget).victory is not none {
    search(challenge, seed, budget, earlier).victory is not none
  }

  // Once the golfer has caught up with an earlier winner, that makes no difference at all.
  claim if earlier.program.size >= challenge.program.size {
    search(challenge, seed, budget, earlier) == search(challenge, seed, budget)
  }
}

// The rounds that are played before the hunters next wait for each other.
data Stretch { rounds_before: Budget, rounds: Rounds, round_size: RoundSize, budget: Budget }
  where rounds_before + rounds <= Int.max_value()

type Rounds = Int where 1 <= it <= max_stretch
type RoundSize = Int where 1 <= it <= full_round_size

fn Stretch.tries_in_first(self, rounds: Int) -> Budget {
  require 0 <= rounds <= max_stretch

  min(rounds * @round_size, @budget)
}

// A hunter, and where it stood after each round of its last stretch.
type Player { hunter: Hunter, marks: List<hunter.Mark> = [] }
  claim @hunter.has_room() and every mark in @marks { mark.fits(@hunter.room()) }

// Stops after a round that improves on `best`.
fn Player.play(edit self, index: Int, challenge: Challenge, best: [u8], stretch: Stretch) {
  proved require challenge.is_matched_by(best)
    and best.size <= challenge.program.size
    and @hunter.suits(challenge)
    and 0 <= index < hunter_count
  claim never panics
  claim terminates
  claim @hunter.suits(challenge)
  claim @has_played(challenge, stretch, index, old @hunter.tried.count)

  @marks.clear()
  for round in 1..=stretch.rounds {
    invariant @marks.size == round - 1 and @hunter.suits(challenge)
    invariant if round == 1 {
      @hunter.tried == old @hunter.tried
    } else {
      @has_played(challenge, stretch, index, old @hunter.tried.count)
    }

    tries = stretch.tries_in_first(round) - stretch.tries_in_first(round - 1)
    is_patient = (stretch.rounds_before + round) % rounds_per_patient_round == 0
    @hunter.hunt(challenge, best, share(tries, index), is_patient)
    @marks.push(@hunter.mark())
    if @hunter.best.size < best.size { return }
  }
}

// Returns the shortest program that was found, and how many candidates were tried.
//
// Waiting for the slowest hunter after every round would leave cores idle. Few rounds find
// anything, so the hunters play several as if none will, and any after one that does are undone.
fn shortest(
  challenge: Challenge,
  seed: u64,
  budget: Budget,
  round_size: RoundSize,
) -> (List<u8>, Budget) {
  claim never panics
  claim terminates
  claim challenge.is_matched_by(result.0) and result.0.size <= challenge.program.size
  claim result.1 <= budget
  claim result.1 == budget or result.0.is_empty()
  claim were_all_made(_tried: result.1) called

  var players =
    List.filled_by(hunter_count, index => Player { hunter: Hunter.new(challenge, seed, index) })
  var best = copy challenge.program, tried = 0, rounds = 0, last_find = 0
  while tried < budget and not best.is_empty() {
    invariant players.size == hunter_count and 0 <= last_find <= rounds <= tried <= budget
    invariant every player in players { player.hunter.suits(challenge) }
    invariant challenge.is_matched_by(best) and best.size <= challenge.program.size
    invariant tried == total(index => players[index].tried())
    decreases budget - tried

    rounds_left = (budget - tried - 1) / round_size + 1
    stretch = Stretch {
      rounds_before: rounds,
      rounds: min(1 + (rounds - last_find) / 3, min(max_stretch, rounds_left)),
      round_size,
      budget: budget - tried,
    }

    size_before = best.size
    played = play_stretch(edit players, challenge, edit best, stretch)
    rounds += played
    tried += stretch.tries_in_first(played)
    if best.size < size_before { last_find = rounds }
    proof shares_add_up(stretch, played)
  }

  were_all_made(players, tried)
  (best, tried)
}

// Returns how many rounds count. If the last of them found something, `best` becomes its shortest.
fn play_stretch(
  edit players: [Player],
  challenge: Challenge,
  edit best: List<u8>,
  stretch: Stretch,
) -> Int {
  proved require challenge.is_matched_by(best) and best.size <= challenge.program.size
  proved require players.size == hunter_count
  proved require every player in players { player.hunter.suits(challenge) }
  claim never panics
  claim terminates
  claim every player in players { player.hunter.suits(challenge) }
  claim challenge.is_matched_by(best) and best.size <= old best.size
  claim 0 < result <= stretch.rounds
  claim every i in 0..players.size {
    players[i].tried() == (old players)[i].tried() + stretch.share_of_first(result, i)
  }

  players.parallel_each((index, edit player) => {
    invariant every i in 0..index {
      players[i].has_played(challenge, stretch, i, (old players)[i].tried())
    }

    player.play(index, challenge, best, stretch)
  })

  var played = stretch.rounds
  for index, player in players {
    invariant 0 < played <= stretch.rounds
      and every i in 0..index { played <= players[i].marks.size }

    played = min(played, player.marks.size)
  }

  spec ahead = players
  for index, edit player in players {
    invariant every i in 0..players.size { players[i].hunter.suits(challenge) }
    invariant every i in index..players.size { players[i] == ahead[i] }

    // These players' tallies only have the rounds that count.
    invariant every i in 0..index {
      players[i].tried() == (old players)[i].tried() + stretch.share_of_first(played, i)
    }

    if player.marks.size > played {
      player.hunter.rewind(challenge, player.marks[played - 1])
    } else if player.hunter.best.size < best.size {
      best = copy player.hunter.best.program()
    }
  }

  played
}

// This does nothing as it runs. It holds the search to a count that's the sum of its hunters' own.
fn were_all_made(_players: [Player], _tried: Budget) {
  proved require _players.size == hunter_count
  proved require _tried == total(index => _players[index].tried())
}

// The hunters' shares add up to `tries`.
fn share(tries: Int, index: Int) -> Int { (tries + index) / hunter_count }
