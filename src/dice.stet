// The numbers of `random.stream`, which is xoshiro256**, made eight at a time in vector lanes.
//
// They come a page at a time. Each lane fills a column with its own stretch of the stream, and then
// leaps over the other lanes' stretches. The page is read column by column. It only has the top
// half of each number, which nearly always decides a draw.
import ./tables

const columns = 8
const rows = 256
const page_size = rows * columns

// Each column goes on into the next one's numbers, so that a caller can look some way ahead.
const spare_rows = 16

// Where a number is on the page.
pub type Place = Int where 0 <= it < 2 * page_size
type BitCount = Int where 1 <= it <= 32
type Ahead = Int where 0 <= it < spare_rows

type Words = [u64; columns]
data Generators { a: Words, b: Words, c: Words, d: Words }

// A generator's step is linear. So its state after page_size steps is the xor of some of its next
// 256 states, and these bits say which: they're x^2048 modulo the step's characteristic polynomial.
const leap_bits: [u64; 4] = [
  0x876c_2301_125a_85c0, 0x15fe_8226_28b1_6f04, 0x3c8c_a36e_c9a7_4fa7, 0x51ed_ef31_819e_01ff,
]

const leap_masks: [u64; rows] =
  tables.array(step => 0 -% ((leap_bits[step / 64] >> (step % 64)) & 1))

pub type Dice {
  page: [u32; page_size + spare_rows * columns],
  this_page: Generators,
  next_page: Generators,
  at: Place,
}

pub fn Dice.new(seed: u64, stream: Int) -> Dice {
  claim never panics
  claim terminates

  start = seed +% 4 *% u64.wrap(stream) *% golden_step
  var one = Generators {
    a: [split_mix(start, 1); columns],
    b: [split_mix(start, 2); columns],
    c: [split_mix(start, 3); columns],
    d: [split_mix(start, 4); columns],
  }

  var all = one
  for k in 1..columns {
    for _ in 0..rows { _ = one.next() }
    (all.a[k], all.b[k], all.c[k], all.d[k]) = (one.a[k], one.b[k], one.c[k], one.d[k])
  }

  var dice = Dice {
    page: [0; page_size + spare_rows * columns],
    this_page: all,
    next_page: all,
    at: 0,
  }

  dice.turn_page()
  dice
}

pub type Mark { page: Generators, at: Place }

pub fn Dice.mark(self) -> Mark { Mark { page: @this_page, at: @at } }

// Goes back, to give the same numbers again.
pub fn Dice.rewind(edit self, mark: Mark) {
  claim never panics
  claim terminates

  (@next_page, @at) = (mark.page, mark.at)
  @turn_page()
}

const golden_step: u64 = 0x9e37_79b9_7f4a_7c15

fn split_mix(start: u64, steps: u64) -> u64 {
  var mixed = start +% steps *% golden_step
  mixed = (mixed ^ (mixed >> 30)) *% 0xbf58_476d_1ce4_e5b9
  mixed = (mixed ^ (mixed >> 27)) *% 0x94d0_49bb_1331_11eb
  mixed ^ (mixed >> 31)
}

// Less than one number in 256 is unfair, so this many in a row won't be seen. It makes the end
// sure.
const max_redraws: u8 = 64

// Returns a number from 0 to n - 1, as `Rng.below` does.
pub fn Dice.below(edit self, n: Size) -> Size {
  require n > 0

  claim never panics
  claim terminates
  claim result < n

  var redraws_left = max_redraws
  loop {
    decreases redraws_left

    place = @place()
    @at = after(place, 1)
    if n.is_power_of_two() and n < 1 << 31 { return (Int(@peek(place, 0)) * n) >> 32 }
    if n <= max_quick and quick_below(@peek(place, 0), n) is some(drawn) { return drawn }

    // A few of the 2^64 numbers are left out, so that each result is as likely as the others.
    number = @whole_number(place)
    is_fair = number *% u64(n) >= (0 -% u64(n)) % u64(n)
    if is_fair or redraws_left == 0 { return Size(number.mul_high(u64(n))) }
    redraws_left -= 1
  }
}

fn Dice.whole_number(self, place: Place) -> u64 {
  var generators = copy @this_page
  for _ in 0..place / columns { _ = generators.next() }
  generators.next()[place % columns]
}

pub fn Dice.skip(edit self, count: Size) {
  claim never panics
  claim terminates

  for _ in 0..count / page_size { @turn_page() }
  for _ in 0..count % page_size { _ = @bits(1) }
}

// This is `below(1 << count)`.
pub inline fn Dice.bits(edit self, count: BitCount) -> Size {
  claim never panics
  claim terminates
  claim result < 1 << count

  place = @place()
  @at = after(place, 1)
  top_bits(@peek(place, 0), count)
}

// Returns what `bits` makes of a number's top half.
pub inline fn top_bits(half: u32, count: BitCount) -> Size { half >> (32 - count) }

const max_quick = 512

// Returns what `below(n)` makes of a number's top half, unless the other half could matter.
pub inline fn quick_below(half: u32, n: Size) -> Size? {
  require 0 < n <= max_quick

  product = Int(half) * n
  if u32.wrap(product + max_quick) > max_quick { product >> 32 } else { none }
}

// Returns the next number's place, for a caller that looks ahead and then calls `go_to`.
pub inline fn Dice.place(edit self) -> Place {
  claim never panics
  claim terminates
  claim result < page_size + spare_rows * columns

  if @at >= page_size {
    @at -= page_size - 1
    if @at % columns == 0 {
      @at -= columns
      @turn_page()
    }
  }

  @at
}

pub inline fn can_peek(place: Place, ahead: Ahead) -> Bool {
  place < page_size + (spare_rows - ahead) * columns
}

pub inline fn Dice.peek(self, place: Place, ahead: Ahead) -> u32 { @page[place + ahead * columns] }

pub inline fn after(place: Place, count: Ahead) -> Place { place + count * columns }

pub inline fn Dice.go_to(edit self, place: Place) { @at = place }

simd fn Dice.turn_page(edit self) {
  zeros = [u64(0); columns]
  var now = copy @next_page, leap = Generators { a: zeros, b: zeros, c: zeros, d: zeros }
  for step in 0..rows {
    for k in 0..columns {
      leap.a[k] ^= now.a[k] & leap_masks[step]
      leap.b[k] ^= now.b[k] & leap_masks[step]
      leap.c[k] ^= now.c[k] & leap_masks[step]
      leap.d[k] ^= now.d[k] & leap_masks[step]
    }

    @write_row(step, now.next())
  }

  for step in rows..rows + spare_rows { @write_row(step, now.next()) }
  (@this_page, @next_page) = (@next_page, leap)
}

inline fn Dice.write_row(edit self, step: Size, numbers: Words) {
  require step < rows + spare_rows

  for k in 0..columns { @page[step * columns + k] = u32(numbers[k] >> 32) }
}

inline fn Generators.next(edit self) -> Words {
  var numbers = [u64(0); columns]
  for k in 0..columns {
    rotated = (@b[k] +% (@b[k] <<% 2)).rotate_left(7)
    numbers[k] = rotated +% (rotated <<% 3)
    (a, b, c, d) = (@a[k], @b[k], @c[k], @d[k])
    @a[k] = a ^ b ^ d
    @b[k] = a ^ b ^ c
    @c[k] = a ^ c ^ (b <<% 17)
    @d[k] = (b ^ d).rotate_left(45)
  }

  numbers
}
