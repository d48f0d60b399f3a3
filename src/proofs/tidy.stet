// Why tidying ends: its sets only ever grow.
part of tidy

spec fn has_all(set: u64, part_of_it: u64) -> Bool { part_of_it & ~set == 0 }

spec fn below(end: ShortSize) -> u64 { (u64(1) <<% end) -% 1 }

proof fn visit_keeps_sets(
  reached: u64,
  visited: u64,
  due: u64,
  earlier: u64,
  next: u64,
  at: ShortSize,
  size: ShortSize,
) {
  require at < size, has_all(reached & below(size), visited), has_all(reached, due)
  require has_all(visited, earlier), has_all(visited, due & below(at))

  spec now = visited | (reached & (u64(1) <<% at))
  claim has_all((reached | next) & below(size), now) by bits
  claim has_all(reached | next, due) and has_all(now, earlier) by bits
  claim has_all(now, due & below(at + 1)) by bits
}

proof fn pass_visits_more(visited: u64, due: u64, earlier: u64, inside: u64) {
  require has_all(due & inside, earlier), earlier != due & inside, has_all(visited, due & inside)
  claim visited > earlier by bits
}

spec fn room_left(sets: [Registers]) -> Int {
  claim result >= 0

  sets.sum(set => 255 - set)
}

proof fn set_grows(sets: [Registers], at: Int, now: Registers) {
  require 0 <= at < sets.size, sets[at] <= now
  claim room_left(sets.with_item_at(at, now)) == room_left(sets) - (now - sets[at])
}
