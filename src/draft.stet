// A candidate program, and the random edits that the search makes to it.
import random { Rng }
import ./instructions { distance, is_jump, operand, with_distance, with_operand }

// The program is the start of a buffer that never grows, so an edit doesn't allocate.
pub type Draft { buffer: List<u8>, pub readonly size: Size } where size <= buffer.size

table Mutation    | weight: Int {
  change          | 4
  change_operand  | 2
  insert          | 3
  delete          | 2
  swap            | 1
  move            | 1
  merge_neighbors | 3
}

// To draw from one of these evenly is to draw by weight.
const mutation_pool: List<Mutation> = Mutation.all.flat_map(kind => List.filled(kind.weight, kind))

const instruction_pool: List<u8> = List
  .filled_by(256, byte => u8(byte))
  .flat_map(byte => List.filled(instruction_weight(byte), byte))

// Short programs are mostly made of registers and ones, which few of the 256 bytes stand for.
fn instruction_weight(instruction: u8) -> Size {
  if is_jump(instruction) { return 1 }
  if instruction >= instructions.first_without_operand { return 6 }
  if operand(instruction) >= instructions.register_a or operand(instruction) == 1 { 4 } else { 1 }
}

pub fn Draft.new(capacity: Size) -> Draft {
  Draft { buffer: List.filled(capacity, u8(0)), size: 0 }
}

pub inline fn Draft.program(self) -> [u8] { @buffer[..@size] }

pub inline fn Draft.set(edit self, program: [u8]) {
  require program.size <= @buffer.size

  @buffer[..program.size].copy_from(program)
  @size = program.size
}

// Counts the bytes that both programs start with, up to 32.
pub inline fn Draft.shared_with(self, other: Draft) -> Size {
  var count = 0
  while count < min(min(@size, other.size), 32) and @buffer[count] == other.buffer[count] {
    count += 1
  }

  count
}

// Makes one random edit.
pub fn Draft.mutate(edit self, edit rng: Rng) {
  require @buffer.size > 0

  instruction = instruction_pool[rng.below(instruction_pool.size)]
  if @size == 0 { return @insert(0, instruction) }

  at = rng.below(@size)
  match mutation_pool[rng.below(mutation_pool.size)] {
    :change => @buffer[at] = instruction
    :change_operand => @buffer[at] = with_operand(@buffer[at], instruction)
    :insert => {
      if @size == @buffer.size { @delete(at) }
      @insert(rng.below(@size + 1), instruction)
    }
    :delete => @delete(at)
    :swap => @buffer.swap(at, rng.below(@size))
    :move => {
      moved = @buffer[at]
      @delete(at)
      @insert(rng.below(@size + 1), moved)
    }
    :merge_neighbors => {
      @buffer[at] = instruction
      if at + 1 < @size { @delete(at + 1) }
    }
  }
}

// A jump to `at` stays with the instruction that was there.
fn Draft.insert(edit self, at: Size, instruction: u8) {
  require at <= @size < @buffer.size

  @aim_jumps(at, position => if position >= at { position + 1 } else { position })
  @buffer.copy_items(at, at + 1, @size - at)
  @buffer[at] = instruction
  @size += 1
}

// A jump to `at` goes to the instruction that followed it.
fn Draft.delete(edit self, at: Size) {
  require at < @size

  @aim_jumps(at, position => if position > at { position - 1 } else { position })
  @buffer.copy_items(at + 1, at, @size - at - 1)
  @size -= 1
}

// Keeps the jumps near an edit on their targets, where they can reach. Otherwise almost any edit
// inside a loop would break it. `moved` says where each position is about to go.
inline fn Draft.aim_jumps(edit self, edited: Size, moved: fn(Int) -> Int) {
  for at in max(edited - instructions.max_distance, 0)..min(
    edited + instructions.max_distance + 1,
    @size,
  ) {
    jump = @buffer[at]
    if not is_jump(jump) { continue }
    if with_distance(jump, moved(at + distance(jump)) - moved(at)) is some(aimed) {
      @buffer[at] = aimed
    }
  }
}
