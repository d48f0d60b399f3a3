import random
import ./plain
import ./samples { draft_of }

fn Draft.edited(self) -> [u8] { @buffer[..@size] }

test "jumps keep their targets when an instruction is inserted or deleted between" {
  // jz +4, sub 1, not, jnz -2
  var draft = draft_of([0xc3, 0x31, 0xf1, 0xde], 5)
  draft.delete(2)
  expect draft.edited() == [0xc2, 0x31, 0xdf]
  draft.insert(2, 0xf1)
  expect draft.edited() == [0xc3, 0x31, 0xf1, 0xde]
  draft.insert(0, 0xf2)
  expect draft.edited() == [0xf2, 0xc3, 0x31, 0xf1, 0xde]
}

test "the longest jumps are kept on target too" {
  filler = List.filled(7, u8(0x11))
  var draft = draft_of(concat([[0xc7], filler, [0xd8]]), 9)
  draft.delete(each(1, 7))
  expect draft.edited() == concat([[0xc6], filler[1..], [0xd9]])
}

test "a jump that can't follow its target is left alone" {
  var draft = draft_of([0xc7, 0x11], 3)
  draft.insert(1, 0xf1)
  expect draft.edited() == [0xc7, 0xf1, 0x11]
}

test "one edit can change, insert, delete or swap" {
  var dice = Dice.new(1, 0), seen = Set<List<u8>>()
  for _ in 0..5000 {
    var draft = draft_of([0x11, 0x22, 0x33], 4)
    draft.mutate(edit dice)
    seen.add(copy draft.edited())
  }

  expect seen.has([0x11, 0xf1, 0x33]) and seen.has([0x11, 0x22, 0x33, 0xf1])
  expect seen.has([0x11, 0x33]) and seen.has([0x33, 0x22, 0x11])
}

test "every instruction can be drawn" { expect Set.of(instruction_pool).size == 256 }

test "an edit changes the size by one at most, and stays in the buffer" (
  program: List<u8>,
  seed: u64,
) {
  var dice = Dice.new(seed, 0), draft = draft_of(program, max(program.size, 1))
  for _ in 0..50 {
    before = draft.size
    draft.mutate(edit dice)
    expect (draft.size - before).abs() <= 1 and draft.buffer.size == max(program.size, 1)
  }
}

test "a draft is varied as the plain search would do it" (seed: u64) {
  var rng = random.new(seed)
  var program = samples.any_program(edit rng, [3, 12, 40][rng.below(3)])
  capacity = program.size + 3
  var draft = draft_of(program, capacity), next = Draft.new(capacity), dice = Dice.new(seed, 1)
  rng = random.stream(seed, 1)
  for step in 0..400 {
    place = dice.place()
    quick = if step % 3 == 0 { none } else { next.vary_quickly(draft, dice, place) }
    if quick is some(end) { dice.go_to(end) } else { next.vary(draft, edit dice) }
    var edited = copy program
    plain.mutate(edit edited, capacity, edit rng)
    while rng.below(4) == 0 { plain.mutate(edit edited, capacity, edit rng) }
    expect next.program() == edited and next.head == draft_of(edited, capacity).head
    expect edited[..next.shared] == program[..next.shared]
    if step % 4 == 0 { (draft, program) = (next, edited) }
  }
}
