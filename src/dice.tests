import random

test "the numbers are those of random.stream, page after page" (seed: u64, stream: u8) {
  var dice = Dice.new(seed, stream), rng = random.stream(seed, stream)
  for n in 1..3 * page_size { expect dice.below(n) == rng.below(n) }
}

test "the same unfair numbers are left out" (seed: u64) {
  n = (1 << 56) - (1 << 48) + (1 << 41)  // About one number in 260 is unfair for this.
  var dice = Dice.new(seed, 0), rng = random.new(seed)
  for _ in 0..3000 {
    expect dice.below(n) == rng.below(n) and dice.bits(10) == rng.below(1024)
  }
}

test "looking ahead shows the numbers that are to come" (seed: u64) {
  var dice = Dice.new(seed, 0), rng = random.new(seed)
  for _ in 0..300 {
    var place = dice.place()
    for _ in 0..23 {
      if not can_peek(place, 0) { break }
      expect dice.peek(place, 0) == rng.next()
      place = after(place, 1)
    }

    dice.go_to(place)
  }
}
