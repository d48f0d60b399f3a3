import random

test "the numbers are those of random.stream, page after page" (seed: u64, stream: u8) {
  var dice = Dice.new(seed, stream), rng = random.stream(seed, stream)
  for draw in 0..3 * page_size {
    n = 1 + draw % (max_quick + 10)
    expect dice.below(n) == rng.below(n)
  }
}

test "the same unfair numbers are left out" (seed: u64) {
  n = (1 << 56) - (1 << 48) + (1 << 41)  // About one number in 260 is unfair for this.
  var dice = Dice.new(seed, 0), rng = random.new(seed)
  for _ in 0..1100 {
    expect dice.below(n) == rng.below(n) and dice.bits(10) == rng.below(1024)
  }
}

test "looking ahead shows the numbers that are to come" (seed: u64) {
  var dice = Dice.new(seed, 0), rng = random.new(seed)
  for _ in 0..300 {
    var place = dice.place()
    for _ in 0..23 {
      if not can_peek(place, 0) { break }
      expect dice.peek(place, 0) == rng.next() >> 32
      place = after(place, 1)
    }

    dice.go_to(place)
  }
}

test "a top half only decides a draw if the other half couldn't change it" {
  n = each(1, 2, 3, 7, 16, 31, 501, max_quick)
  for result in 0..=n {
    edge = result * (1 << 32) / n
    for half in max(edge - 2, 0)..min(edge + 3, 1 << 32) {
      drawn = quick_below(u32(half), n) else continue
      for number in [u64(half) << 32, (u64(half) << 32) | 0xffff_ffff] {
        expect number.mul_high(u64(n)) == u64(drawn) and number *% u64(n) >= u64(n)
      }
    }
  }
}
