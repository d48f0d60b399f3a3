// Edits a program that fits in one vector, with no branches. The bytes after its end are halts.
import ./instructions { distance, is_jump, operand, with_distance }
import ./lanes { Lane, Row, lane_count, mask, pick, row }

// To merge is to change an instruction and delete the next.
pub type Kind = change | change_operand | insert | delete | merge

// One kind of edit, at one position. Each row is about the program after the edit.
data Splice {
  from: Row,      // Where each byte was.
  new_bits: Row,  // The bits that come from the new instruction.

  // A jump crosses the edit if its digit is strictly between the first two, and then the third is
  // added to it.
  above: [i8; lane_count],
  below: [i8; lane_count],
  correction: Row,
}

const splices: [[Splice; lane_count]; 5] =
  lanes.array(kind => lanes.array(at => plan(Kind.all[kind], at)))

// Returns where an edit at `at` moves a position to.
fn moved(kind: Kind, at: Int, position: Int) -> Int {
  match kind {
    :insert if position >= at => position + 1
    :delete if position > at => position - 1
    :merge if position > at + 1 => position - 1
    else => position
  }
}

fn plan(kind: Kind, at: Int) -> Splice {
  new_bits: u8 = match kind {
    :delete => 0
    :change_operand => 0x0f
    else => 0xff
  }

  var splice = Splice {
    from: [lane_count - 1; lane_count],
    new_bits: row(k => new_bits & mask(k == at)),
    above: [15; lane_count],
    below: [0; lane_count],
    correction: [0; lane_count],
  }

  for from in 0..lane_count {
    to = moved(kind, at, from)
    is_deleted = moved(kind, at, from + 1) == to
    if is_deleted or to == lane_count { continue }
    splice.from[to] = u8(from)
    for digit in 0..16 {
      jump = u8(digit)
      aimed = with_distance(jump, moved(kind, at, from + distance(jump)) - to) else jump
      if aimed == jump { continue }
      splice.above[to] = min(splice.above[to], i8(digit - 1))
      splice.below[to] = i8(digit + 1)
      splice.correction[to] = aimed -% jump
    }
  }

  splice
}

// The last byte has to be spare.
pub inline fn apply(bytes: Row, kind: Kind, at: Lane, instruction: u8) -> Row {
  splice = splices[Int(kind)][at]
  from = copy splice.from
  edited = pick(splice.new_bits, [instruction; lane_count], row(k => bytes[from[k] % lane_count]))
  row(k => {
    digit = i8.wrap(operand(edited[k]))
    crosses = mask(digit > splice.above[k]) & mask(splice.below[k] > digit)
    edited[k] +% (crosses & splice.correction[k] & mask(is_jump(edited[k])))
  })
}

pub inline fn swapped(bytes: Row, one: Lane, other: Lane) -> Row {
  (first, second) = (u8(one), u8(other))
  from = row(k => u8(k) ^ ((first ^ second) & (mask(u8(k) == first) | mask(u8(k) == second))))
  row(k => bytes[from[k] % lane_count])
}
