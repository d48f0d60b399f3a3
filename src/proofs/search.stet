// Why the count that the search reports is what its hunters tried.
part of search

// One hunter's part of the tries in a stretch's first rounds.
spec fn Stretch.share_of_first(self, rounds: Int, index: Int) -> Int {
  if rounds <= 0 { return 0 }
  tries = min(rounds * @round_size, @budget) - min((rounds - 1) * @round_size, @budget)
  @share_of_first(rounds - 1, index) + (tries + index) / hunter_count
}

proof fn shares_add_up(stretch: Stretch, rounds: Int) {
  require rounds >= 0
  claim total(index => stretch.share_of_first(rounds, index))
    == min(rounds * stretch.round_size, stretch.budget)

  if rounds > 0 { shares_add_up(stretch, rounds - 1) }
}

// Adds up something for each hunter.
spec fn total(of: fn(Int) -> Int) -> Int {
  of(0) + of(1) + of(2) + of(3) + of(4) + of(5) + of(6) + of(7)
}

spec fn Player.tried(self) -> Int { @hunter.tried.count }

// The hunter's best is right, and it has tried its share of each round that it has marked, on top
// of `tried_before` candidates.
spec fn Player.has_played(
  self,
  challenge: Challenge,
  stretch: Stretch,
  index: Int,
  tried_before: Int,
) -> Bool {
  challenge.is_matched_by(@hunter.best.program())
    and 0 < @marks.size <= stretch.rounds
    and @hunter.tried.count == tried_before + stretch.share_of_first(@marks.size, index)
    and every at, mark in @marks {
      mark.tried.count == tried_before + stretch.share_of_first(at + 1, index)
    }
}
