// A candidate program, and the random edits that the search makes to it.
import ./dice { Dice, Place, after, can_peek, quick_below, top_bits }
import ./instructions { distance, is_jump, operand, with_distance, with_operand }
import ./lanes { Row, lane_count }
import ./splice { Splices }
import ./tables

// A short program is in `head`, followed by halts, and is usually edited there. Other edits are
// made in a buffer that never grows, so no edit allocates, and then its start is copied to `head`.
pub type Draft {
  pub readonly head: Row,
  buffer: List<u8>,
  pub readonly size: Size,
  pub readonly shared: Shared = 0,  // How much of the head is as it was before it was varied.
}
  // Even a program that's only in the head would fit the buffer, where the next edit may move it.
  claim @size <= @buffer.size
  claim every method { @capacity() == (old self).capacity() }

// The size of the longest program that it can hold.
pub spec fn Draft.capacity(self) -> Int { @buffer.size }

// The head has as much of the program as fits, and then halts.
pub spec fn Draft.is_in_step(self) -> Bool {
  every k in 0..lane_count {
    @head[k] == if k < @size { @program()[k] } else { instructions.halt }
  }
}

pub spec fn Draft.starts_like(self, original: Draft) -> Bool {
  @is_in_step()
    and @shared <= min(@size, original.size)
    and every k in 0..@shared { @head[k] == original.head[k] }
}

pub type Shared = Int where 0 <= it <= lane_count

table Mutation    | weight: Size {
  change          | 4
  change_operand  | 2
  insert          | 3
  delete          | 2
  swap            | 1
  move            | 1
  merge_neighbors | 3
}

// How a mutation is made in a vector. A swap and a move need more than this.
data Recipe { kind: splice.Kind, growth: i8 where -1 <= it <= 1, draws: u16 where it <= 4 }

// The second of each pair is for the last instruction, which has no neighbor to merge with.
const recipes: [[Recipe; 2]; 16] = tables.array(choice => {
  [recipe_of(mutation_pool[choice], false), recipe_of(mutation_pool[choice], true)]
})

// No draft has this many spare bytes, since a Size is at most this.
const more_than_any_room: Size = 1 << 56

// The spare bytes that a mutation needs if it's to be one splice. A swap or a move never is, and
// asking for too much room lets one branch pick out all three of the unusual cases.
const room_needed: [Size; 16] = tables.array(choice => match mutation_pool[choice] {
  :swap | :move => more_than_any_room
  :insert => 1
  else => 0
})

fn recipe_of(mutation: Mutation, is_last: Bool) -> Recipe {
  kind: splice.Kind = match mutation {
    :change | :swap => :change
    :change_operand => :change_operand
    :insert | :move => :insert
    :delete => :delete
    :merge_neighbors => if is_last { :change } else { :merge }
  }

  Recipe {
    kind,
    growth: if kind is :insert { 1 } else if kind is :delete | :merge { -1 } else { 0 },
    draws: if mutation is :insert | :swap | :move { 4 } else { 3 },
  }
}

// Some savings need several edits at once, as when two instructions undo each other. So an edit is
// followed by another if this many random bits are all 0.
const repeat_bits = 2

// Chance will never give this many edits at once. It makes the end sure.
const max_edits = 256

const mutation_bits = 4

// To draw from one of these evenly is to draw by weight.
const mutation_pool: [Mutation; 1 << mutation_bits] = pool_of(Mutation.all, kind => kind.weight)

const instruction_pool: [u8; 501] =
  pool_of(List.filled_by(256, byte => u8(byte)), instruction_weight)

fn pool_of<T: Plain, n>(items: [T], weight_of: fn(T) -> Size) -> [T; n] {
  pool = items.flat_map(item => List.filled(weight_of(item), item))
  if pool.size != n { panic("the weights don't add up to the pool's size") }
  tables.array(at => pool[at])
}

// Short programs are mostly made of registers and ones, which few of the 256 bytes stand for.
fn instruction_weight(instruction: u8) -> Size {
  if is_jump(instruction) { return 1 }
  if instruction >= instructions.first_without_operand { return 6 }
  if operand(instruction) >= instructions.register_a or operand(instruction) == 1 { 4 } else { 1 }
}

pub fn Draft.new(capacity: Size) -> Draft {
  claim result.capacity() == capacity and result.size == 0

  Draft { head: [instructions.halt; lane_count], buffer: List.filled(capacity, u8(0)), size: 0 }
}

pub inline fn Draft.program(self) -> [u8] {
  if @size <= lane_count { @head[..@size] } else { @buffer[..@size] }
}

pub fn Draft.set(edit self, program: [u8]) {
  require program.size <= @buffer.size

  claim @program() == program and @is_in_step()

  @buffer[..program.size].copy_from(program)
  @size = program.size
  @update_head()
}

fn Draft.update_head(edit self) {
  claim @program() == @buffer[..@size] and @is_in_step()

  @head = [instructions.halt; lane_count]
  @head[..min(@size, lane_count)].copy_from(@buffer[..min(@size, lane_count)])
}

// Becomes `original`, with one or more random edits.
pub simd fn Draft.vary(edit self, original: Draft, edit dice: Dice) {
  proved require original.capacity() == @capacity() and @capacity() > 0 and original.is_in_step()
  claim never panics
  claim terminates
  claim @starts_like(original)

  first_place = dice.place()
  if @vary_in_head(original, dice, first_place, splice.wide) is some(place) {
    return dice.go_to(place)
  }

  // This isn't `set`, since the head needn't be updated until the edits are made.
  @buffer[..original.size].copy_from(original.program())
  @size = original.size
  for _ in 0..max_edits {
    @mutate(edit dice)
    if dice.bits(repeat_bits) != 0 { break }
  }

  @update_head()
  different = lanes.lanes_where(k => @head[k] != original.head[k])
  @shared = min(different.trailing_zeros(), min(@size, original.size))
}

// Does what `vary` would with the numbers from `place` on, and returns the place after them. It
// doesn't move the dice. It returns none if the program is long or the numbers are unusual.
pub inline fn Draft.vary_quickly(edit self, original: Draft, dice: Dice, place: Place) -> Place? {
  proved require original.capacity() == @capacity() and @capacity() > 0 and original.is_in_step()
  claim never panics
  claim terminates
  claim if result is not none { @starts_like(original) }

  @vary_in_head(original, dice, place, splice.narrow)
}

inline fn Draft.vary_in_head<n>(
  edit self,
  original: Draft,
  dice: Dice,
  first_place: Place,
  splices: Splices<n>,
) -> Place? {
  proved require original.capacity() == @capacity() and @capacity() > 0
  proved require original.is_in_step() and splices.only_shifts() and n <= lane_count
  claim if result is not none { @starts_like(original) }

  var place = first_place, bytes = [u8(0); n], size: Int = original.size
  for k in 0..n { bytes[k] = original.head[k] }
  loop {
    invariant 0 <= size <= @buffer.size and splice.ends_at(bytes, size)

    if not can_peek(place, 5) { return none }
    var instruction = instruction_pool[try quick_below(dice.peek(place, 0), instruction_pool.size)]
    if 0 < size < n {
      at = try quick_below(dice.peek(place, 1), size)
      choice = top_bits(dice.peek(place, 2), mutation_bits)
      recipe = recipes[choice][Int(at + 1 == size)]
      if size + room_needed[choice] <= @buffer.size {
        gap = try quick_below(dice.peek(place, 3), size + 1)
        bytes = splices.apply(
          bytes,
          recipe.kind,
          if recipe.kind is :insert { gap } else { at },
          instruction,
        )
        size += recipe.growth
      } else if mutation_pool[choice] is :swap {
        bytes = splice.swapped(bytes, at, try quick_below(dice.peek(place, 3), size))
      } else {
        // An insertion that has no room deletes something first, as a move does.
        gap = try quick_below(dice.peek(place, 3), size)
        if mutation_pool[choice] is :move { instruction = bytes[at] }
        bytes = splices.apply(splices.apply(bytes, :delete, at, 0), :insert, gap, instruction)
      }

      place = after(place, recipe.draws)
    } else if size == 0 {
      bytes = splices.apply(bytes, :change, 0, instruction)
      size = 1
      place = after(place, 1)
    } else {
      return none
    }

    repeats = top_bits(dice.peek(place, 0), repeat_bits) == 0
    place = after(place, 1)
    if not repeats { break }
  }

  var same: u32 = 0
  for k in 0..n {
    invariant every j in 0..lane_count {
      has_bit32(same, j) == (j < k and bytes[j] == original.head[j])
    }

    proof set_bit_if32(same, k, bytes[k] == original.head[k])
    same |= if bytes[k] == original.head[k] { u32(1) << k } else { 0 }
  }

  for k in 0..n { @head[k] = bytes[k] }
  for k in 0..lane_count - n { @head[n + k] = instructions.halt }
  @size = size
  @shared = min((~same).trailing_zeros(), min(size, original.size))
  place
}

// Makes one random edit, in the buffer.
fn Draft.mutate(edit self, edit dice: Dice) {
  require @buffer.size > 0

  instruction = instruction_pool[dice.below(instruction_pool.size)]
  if @size == 0 { return @insert(0, instruction) }

  at = dice.below(@size)
  match mutation_pool[dice.bits(mutation_bits)] {
    :change => @buffer[at] = instruction
    :change_operand => @buffer[at] = with_operand(@buffer[at], instruction)
    :insert => {
      if @size == @buffer.size { @delete(at) }
      @insert(dice.below(@size + 1), instruction)
    }
    :delete => @delete(at)
    :swap => @buffer.swap(at, dice.below(@size))
    :move => {
      moved = @buffer[at]
      @delete(at)
      @insert(dice.below(@size + 1), moved)
    }
    :merge_neighbors => {
      @buffer[at] = instruction
      if at + 1 < @size { @delete(at + 1) }
    }
  }
}

// A jump to `at` stays with the instruction that was there.
fn Draft.insert(edit self, at: Size, instruction: u8) {
  require at <= @size < @buffer.size

  @aim_jumps(at, position => if position >= at { position + 1 } else { position })
  @buffer.copy_items(at, at + 1, @size - at)
  @buffer[at] = instruction
  @size += 1
}

// A jump to `at` goes to the instruction that followed it.
fn Draft.delete(edit self, at: Size) {
  require at < @size

  @aim_jumps(at, position => if position > at { position - 1 } else { position })
  @buffer.copy_items(at + 1, at, @size - at - 1)
  @size -= 1
}

// Keeps the jumps near an edit on their targets, where they can reach. Otherwise almost any edit
// inside a loop would break it. `moved` says where each position is about to go.
inline fn Draft.aim_jumps(edit self, edited: Size, moved: fn(Int) -> Int) {
  for at in max(edited - instructions.max_distance, 0)..min(
    edited + instructions.max_distance + 1,
    @size,
  ) {
    jump = @buffer[at]
    if not is_jump(jump) { continue }
    if with_distance(jump, moved(at + distance(jump)) - moved(at)) is some(aimed) {
      @buffer[at] = aimed
    }
  }
}
