// Edits a program that fits in one vector, with no branches. The bytes after its end are halts.
import ./instructions { distance, operand, with_distance }
import ./lanes { mask }
import ./tables

// To merge is to change an instruction and delete the next.
pub type Kind = change | change_operand | insert | delete | merge

// One kind of edit, at one position. Each row is about the program after the edit.
data Splice<n> {
  from: [u8; n],      // Where each byte was.
  new_bits: [u8; n],  // The bits that come from the new instruction.

  // A jump crosses the edit if its digit is strictly between the first two, and then the third is
  // added to it.
  above: [i8; n],
  below: [i8; n],
  correction: [u8; n],
}

pub type Splices<n> { by_kind: [[Splice<n>; n]; 5] }

// After its own position, a splice only moves the bytes along, so the halts stay at the end.
pub spec fn Splices.only_shifts<n>(self) -> Bool {
  opaque

  every kind in 0..5 {
    every at in 0..n {
      every k in at + 1..n {
        splice = @by_kind[kind][at]
        splice.new_bits[k] == 0 and min(k - growth(Kind.all[kind]), n - 1) <= splice.from[k] < n
      }
    }
  }
    and every at in 0..n {
      splice = @by_kind[Int(Kind.delete)][at]
      splice.new_bits[at] == 0 and min(at + 1, n - 1) <= splice.from[at] < n
    }
}

pub spec fn growth(kind: Kind) -> Int {
  if kind is :insert { 1 } else if kind is :delete | :merge { -1 } else { 0 }
}

// There are only halts after the program.
pub spec fn ends_at(bytes: [u8], size: Int) -> Bool {
  every k in max(size, 0)..bytes.size { bytes[k] == instructions.halt }
}

// Most programs fit the narrow ones, whose bytes are quicker to shuffle.
pub const narrow: Splices<16> = plan_all()
pub const wide: Splices<32> = plan_all()

fn plan_all<n>() -> Splices<n> {
  Splices { by_kind: tables.array(kind => tables.array(at => plan(Kind.all[kind], at))) }
}

// Returns where an edit at `at` moves a position to.
fn moved(kind: Kind, at: Int, position: Int) -> Int {
  match kind {
    :insert if position >= at => position + 1
    :delete if position > at => position - 1
    :merge if position > at + 1 => position - 1
    else => position
  }
}

fn plan<n>(kind: Kind, at: Int) -> Splice<n> {
  new_bits: u8 = match kind {
    :delete => 0
    :change_operand => 0x0f
    else => 0xff
  }

  var splice: Splice<n> = Splice {
    from: [u8(n - 1); n],
    new_bits: tables.array(k => new_bits & mask(k == at)),
    above: [15; n],
    below: [0; n],
    correction: [0; n],
  }

  for from in 0..n {
    to = moved(kind, at, from)
    is_deleted = moved(kind, at, from + 1) == to
    if is_deleted or to == n { continue }
    splice.from[to] = u8(from)
    for digit in 0..16 {
      jump = u8(digit)
      aimed = with_distance(jump, moved(kind, at, from + distance(jump)) - to) else jump
      if aimed == jump { continue }
      splice.above[to] = min(splice.above[to], i8(digit - 1))
      splice.below[to] = i8(digit + 1)
      splice.correction[to] = aimed -% jump
    }
  }

  splice
}

// The last byte has to be spare.
pub inline fn Splices.apply<n>(
  self,
  bytes: [u8; n],
  kind: Kind,
  at: Size,
  instruction: u8,
) -> [u8; n] {
  proved require @only_shifts()
  claim every size in 0..n {
    if ends_at(bytes, size) and at < size + growth(kind) + (if kind is :delete { 1 } else { 0 }) {
      ends_at(result, size + growth(kind))
    }
  }

  proof unfold @only_shifts()
  splice = @by_kind[Int(kind)][at]
  var out = shuffled(bytes, splice.from)
  for k in 0..n {
    edited = ((out[k] ^ instruction) & splice.new_bits[k]) ^ out[k]
    digit = i8.wrap(operand(edited))
    crosses = mask(digit > splice.above[k]) & mask(splice.below[k] > digit)

    // This is is_jump, in the two vector instructions that it needs.
    jumps = mask(i8.wrap(edited +% 0x90) > 0x3f)
    out[k] = edited +% (crosses & splice.correction[k] & jumps)
  }

  out
}

pub inline fn swapped<n>(bytes: [u8; n], one: Size, other: Size) -> [u8; n] {
  claim every k in max(one, other) + 1..n { result[k] == bytes[k] }

  (first, second) = (u8(one), u8(other))
  var from = [u8(0); n]
  for k in 0..n {
    from[k] = u8(k) ^ ((first ^ second) & (mask(u8(k) == first) | mask(u8(k) == second)))
  }

  shuffled(bytes, from)
}

inline fn shuffled<n>(bytes: [u8; n], from: [u8; n]) -> [u8; n] {
  claim every k in 0..n {
    if from[k] < n { result[k] == bytes[from[k]] }
  }

  var out = [u8(0); n]
  for k in 0..n { out[k] = bytes[from[k] & u8(n - 1)] }
  out
}
