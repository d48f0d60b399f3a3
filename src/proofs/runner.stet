// Why each lane of the vector interpreter gives the plain machine's answer.
part of runner

spec fn registers_in(k: Int, a: Row, carry: Row, operands: [Row; 16]) -> Registers {
  require 0 <= k < lane_count

  Registers {
    a: a[k],
    x: operands[register_x][k],
    y: operands[register_y][k],
    z: operands[register_z][k],
    carry: carry[k],
  }
}

spec fn holds_numbers(operands: [Row; 16]) -> Bool {
  every digit in 0..register_a {
    every k in 0..lane_count { operands[digit][k] == digit }
  }
}

spec fn is_mask_of(active: Row, lanes: LaneSet) -> Bool {
  every k in 0..lane_count {
    active[k] == if has_bit32(lanes, k) { 0xff } else { 0 }
  }
}

// `places` has each lane's next instruction. The lanes that aren't running are no further back, and
// each waits at its own place unless it has finished.
spec fn are_placed(
  places: [Int],
  at: Int,
  running: LaneSet,
  waiting: [LaneSet],
  size: Int,
) -> Bool {
  require places.size == lane_count

  (every k in 0..lane_count {
    if has_bit32(running, k) { places[k] == at } else { places[k] >= at }
  })
    and every place in 0..waiting.size {
      every k in 0..lane_count {
        has_bit32(waiting[place], k)
          == (not has_bit32(running, k) and places[k] == place and place < size)
      }
    }
}

spec fn moved(places: [Int], lanes: LaneSet, to: Int) -> [Int] {
  opaque

  require places.size == lane_count
  claim result.size == lane_count
  claim every k in 0..lane_count {
    result[k] == if has_bit32(lanes, k) { to } else { places[k] }
  }

  range_list(0, lane_count).map(k => if has_bit32(lanes, k) { to } else { places[k] })
}

spec fn laps_in_first(laps: Row, count: Int) -> Int {
  require 0 <= count <= lane_count
  claim 0 <= result <= 255 * count

  if count == 0 { 0 } else { laps_in_first(laps, count - 1) + laps[count - 1] }
}

proof fn more_laps(earlier: Row, later: Row, count: Int, lane: Int) {
  require 0 <= count <= lane_count, 0 <= lane < lane_count
  require earlier[lane] < later[lane], every k in 0..lane_count { earlier[k] <= later[k] }
  claim laps_in_first(earlier, count) + (if lane < count { 1 } else { 0 })
    <= laps_in_first(later, count)

  if count > 0 { more_laps(earlier, later, count - 1, lane) }
}

proof fn goes_straight_on(program: [u8], at: Int) {
  require 0 <= at < program.size, not is_jump(program[at]), operation(program[at]) is not :halt
  claim every registers: Registers, left: u8 {
    answer_from(program, registers, at, left)
      == answer_from(program, registers.after(program[at]), at + 1, left)
  }
}

spec fn leaves(registers: Registers, instruction: u8) -> Bool {
  registers.takes_jump(instruction) or operation(instruction) is :halt
}

proof fn may_leave(program: [u8], at: Int, target: Int) {
  require 0 <= at < program.size, is_jump(program[at]) or operation(program[at]) is :halt
  require target == if is_jump(program[at]) { at + distance(program[at]) } else { program.size }
  claim every registers: Registers, left: u8 {
    answer_from(program, registers, at, left)
      == if not leaves(registers, program[at]) {
        answer_from(program, registers, at + 1, left)
      } else if 0 <= target < at {
        if left == 0 { none } else { answer_from(program, registers, target, left - 1) }
      } else {
        answer_from(program, registers, if target < 0 { program.size } else { target }, left)
      }
  }
}
