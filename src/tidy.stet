// Strips a program of the instructions that can't affect it. A walk collects many of those, so
// candidates that look different are often the same underneath.
part proofs/tidy

import ./instructions {
  distance, exchange_y, exchange_z, halt, is_jump, operand, operation, register_a, register_y,
  register_z, store_y, store_z, with_distance, with_operand,
}
import ./lanes { Row, lane_count, lanes_where, row }
import ./machine { answer, answer_from }
import ./splice
import ./tables

// A bit for each register. `path` stands for which way the jumps go, which always matters.
type RegisterSet = u8

const in_a: u8 = 1
const in_x: u8 = 2
const in_y: u8 = 4
const in_z: u8 = 8
const in_carry: u8 = 16
const in_path: u8 = 32

// What's written depends on what's read. An exchange takes two of these.
data Flow { writes: RegisterSet = 0, reads: RegisterSet = 0 }

// Where an instruction may go next, counted from itself. The two are often the same.
type Hop = i8 where -margin <= it <= lane_count
const margin = instructions.max_distance

data Effect { flow: Flow, other_flow: Flow, hop: Hop, other_hop: Hop }

const effects: [Effect; 256] = tables.array(byte => effect_of(u8(byte)))

fn effect_of(instruction: u8) -> Effect {
  kind = operation(instruction)
  hop = Hop(
    if kind is :halt {
      lane_count
    } else if is_jump(instruction) {
      distance(instruction)
    } else {
      1
    }
  )
  flow = flow_of(instruction)
  Effect {
    flow,
    other_flow: if kind.is_exchange() {
      Flow { writes: in_a, reads: flow.writes }
    } else {
      Flow {}
    },
    hop,
    other_hop: if kind is :halt | :jump { hop } else { 1 },
  }
}

fn flow_of(instruction: u8) -> Flow {
  digit = operand(instruction)
  value: u8 = if digit >= register_a { in_a << (digit - register_a) } else { 0 }
  (writes, reads) = match operation(instruction) {
    :load | :bit_and | :bit_or if digit == register_a => return Flow {}
    :bit_or | :bit_xor | :shift_left | :shift_right if digit == 0 => return Flow {}
    :multiply if digit == 1 => return Flow {}
    :jump | :jump_if_zero | :jump_if_not_zero | :jump_if_carry
      if distance(instruction) == 1 => return Flow {}
    :add | :subtract if digit == 0 => return Flow { writes: in_carry }
    :load => (in_a, value)
    :add | :subtract => (in_a | in_carry, in_a | value)
    :add_with_carry | :subtract_with_carry => (in_a | in_carry, in_a | in_carry | value)
    :multiply | :bit_and | :bit_or | :bit_xor | :shift_left | :shift_right => (in_a, in_a | value)
    :jump | :halt => return Flow { writes: in_path }
    :jump_if_zero | :jump_if_not_zero => (in_path, in_a)
    :jump_if_carry => (in_path, in_carry)
    :invert | :negate | :swap_digits => (in_a, in_a)
    :halve | :halve_signed | :rotate_left | :rotate_right => (in_a | in_carry, in_a)
    :rotate_left_by_carry | :rotate_right_by_carry => (in_a | in_carry, in_a | in_carry)
    :store_x | :exchange_x => (in_x, in_a)
    :store_y | :exchange_y => (in_y, in_a)
    :store_z | :exchange_z => (in_z, in_a)
  }

  Flow { writes, reads }
}

// For each instruction, and each set of registers that matter after it, those that matter before
// it. `path` is among them if the instruction itself matters.
const needs: [[u8; 32]; 256] =
  tables.array(byte => tables.array(later => needed_before(effects[byte], u8(later))))

fn needed_before(effect: Effect, later: u8) -> u8 {
  var needed = later & ~(effect.flow.writes | effect.other_flow.writes)
  for flow in [effect.flow, effect.other_flow] {
    if flow.writes & (later | in_path) != 0 { needed |= flow.reads | in_path }
  }

  needed
}

// A program, followed by halts.
pub data Short { bytes: Row, size: ShortSize }
pub type ShortSize = Int where 0 <= it <= lane_count

pub spec fn Short.program(self) -> [u8] { @bytes[..@size] }

// The result gives the same answers after the same number of laps, and is cut off on the same
// inputs. Without `takes_y`, that's only so where the second input is 0.
pub simd fn tidy(program: Short, takes_y: Bool) -> Short {
  claim never panics
  claim terminates
  claim if splice.ends_at(program.bytes, program.size) { splice.ends_at(result.bytes, result.size) }
  claim every x: u8, y: u8, laps: u8 {
    if takes_y or y == 0 {
      answer(result.program(), x, y, laps) == answer(program.program(), x, y, laps)
    }
  }

  bytes = without_zero_registers(program.bytes, takes_y)
  reached = reachable(bytes, program.size)
  (needed, _sets) = useful(bytes, program.size)
  short = packed(bytes, reached & needed) else return program
  spec plan = Plan { bytes, size: program.size, reached, needed, sets: _sets, short }
  proof tidying_keeps_answers(program, takes_y, plan)
  short
}

// A register that starts as 0 and is never written might as well be the number 0. This uses `|` and
// `&` on Bools, since `or` and `and` would branch.
inline fn without_zero_registers(bytes: Row, takes_y: Bool) -> Row {
  claim every k in 0..lane_count {
    result[k] == zeroed(
      bytes[k],
      not takes_y and never_writes(bytes, store_y, exchange_y),
      never_writes(bytes, store_z, exchange_z),
    )
  }

  writes_y = lanes_where(k => (bytes[k] == store_y) | (bytes[k] == exchange_y)) != 0
  writes_z = lanes_where(k => (bytes[k] == store_z) | (bytes[k] == exchange_z)) != 0

  // These are the operands to replace with 0. Replacing 0 itself does nothing, so that means none.
  zero_y = if takes_y | writes_y { 0 } else { register_y }
  zero_z = if writes_z { 0 } else { register_z }
  row(k => {
    is_zero = (operand(bytes[k]) == zero_y) | (operand(bytes[k]) == zero_z)
    if is_zero & (bytes[k] < instructions.first_jump) {
      with_operand(bytes[k], 0)
    } else {
      bytes[k]
    }
  })
}

// This and `useful` return a bit for each instruction.
inline fn reachable(bytes: Row, size: ShortSize) -> u32 {
  claim terminates
  claim is_closed(bytes, size, result)

  var reached: u64 = 1, visited: u64 = 0
  inside = (u64(1) << size) - 1
  while visited != reached & inside {
    invariant has_all(reached & inside, visited)
    invariant has_bit(reached, 0) and are_followed(bytes, size, visited, reached)
    decreases u64.max_value() - visited

    spec (earlier, due) = (visited, reached)
    for at in 0..size {
      // A hop that leaves by the front goes round to the top bits, where it does no harm.
      effect = effects[bytes[at]]
      here = reached & (u64(1) << at)
      next = here.rotate_left(Int(effect.hop) & 63) | here.rotate_left(Int(effect.other_hop) & 63)
      proof visit_keeps_sets(reached, visited, due, earlier, next, at, size)
      proof visit_is_followed(bytes, size, visited, reached, at)
      visited |= here
      reached |= next
    }

    proof pass_visits_more(visited, due, earlier, inside)
  }

  u32(visited)
}

// For the proof, it also returns the registers that matter at each.
inline fn useful(bytes: Row, size: ShortSize) -> (u32, ProofOnly<Sets>) {
  claim terminates
  claim ends_need_a(result.1, size)
  claim every at in 0..size {
    is_settled(bytes, result.1, at)
      and has_bit32(result.0, at) == (result.1[margin + at] >= in_path)
  }

  // Outside the program only the answer matters.
  var needed = [in_a; margin + 2 * lane_count]
  for k in 0..lane_count {
    needed[margin + k] = if u8(k) < u8(size) { 0 } else { in_a }
  }

  loop {
    invariant ends_need_a(needed, size) and every set in needed { set < 2 * in_path }
    decreases room_left(needed)

    var found: u32 = 0, changes: u8 = 0
    spec earlier = needed
    spec room = room_left(needed)
    for at in reverse 0..size {
      invariant room_left(needed) + (if changes == 0 { 0 } else { 1 }) <= room
      invariant if changes == 0 {
        needed == earlier and every done in at..size { is_settled(bytes, earlier, done) }
      }

      invariant every k in 0..size - at {
        has_bit32(found, k) == (needed[margin + at + k] >= in_path)
      }

      effect = effects[bytes[at]]
      later = needed[margin + at + effect.hop] | needed[margin + at + effect.other_hop]
      now = needed[margin + at] | needs[bytes[at]][later % in_path]
      proof set_grows(needed, margin + at, now, changes)
      proof needs_are_small(bytes[at], later % in_path)
      proof bit_is_shifted_in(found, now)
      changes |= now ^ needed[margin + at]
      needed[margin + at] = now
      found = (found <<% 1) | u32(now / in_path)
    }

    if changes == 0 { return (found, proof_only(needed)) }
  }
}

// Returns none if a jump would be left with only itself to jump to.
inline fn packed(bytes: Row, kept: u32) -> Short? {
  claim never panics
  claim terminates
  claim if result is some(short) {
    is_packed(bytes, kept, short) and every k in short.size..lane_count { short.bytes[k] == halt }
  }

  var out = [halt; lane_count], left = kept
  size = kept.count_ones()
  spec var from = 0
  proof ranks_rise(kept)
  for to in 0..size {
    invariant 0 <= from <= lane_count and rank(kept, from) == to
    invariant every k in 0..from {
      if has_bit32(kept, k) { out[rank(kept, k)] == bytes[k] }
    }

    proof next_is_first(kept, left, from)
    at = left.trailing_zeros()
    left &= left - 1
    out[to] = bytes[at]
    spec from = at + 1
  }

  var jumps = kept & lanes_where(k => is_jump(bytes[k]))
  while jumps != 0 {
    // `jumps` has the kept jumps that haven't been aimed yet.
    invariant every k in 0..lane_count {
      if has_bit32(jumps, k) { has_bit32(kept, k) and is_jump(bytes[k]) }
    }

    invariant every k in 0..lane_count {
      if has_bit32(kept, k) and not has_bit32(jumps, k) {
        aimed(bytes[k], kept, k) == out[rank(kept, k)]
      }
    }

    at = jumps.trailing_zeros()
    jumps &= jumps - 1
    target = at + effects[bytes[at]].hop
    to = count_below(kept, at)
    proof hops_are_right(bytes[at])
    out[to] = try with_distance(bytes[at], count_below(kept, max(target, 0)) - Int(target < 0) - to)
  }

  Short { bytes: out, size }
}

inline fn count_below(bits: u32, end: Size) -> Int {
  proved require end < 64
  claim result == rank(bits, end)

  proof rank_is_count(bits, end)
  (u64(bits) & ((u64(1) << end) - 1)).count_ones()
}
