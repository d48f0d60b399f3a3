// Remembers the scores of short programs, since a walk proposes the same ones again and again. An
// entry holds the whole program, so a score is never given to the wrong one.
import ./lanes { Row }

pub const max_size = 14

// The last two bytes of an entry are its score and a flag. An entry of zeros says that a
// program has at least 0 wrong bits, which is true.
const score_shift = 49
const exact_flag: u64 = 1 << 48  // Without it, the real score may be higher.
const max_score = (1 << 15) - 1

type Entry { low: u64, high: u64 }

pub type Key { low: u64, high: u64, hash: u64 }
  claim @high < exact_flag

pub spec fn Key.is_same_as(self, other: Key) -> Bool { @low == other.low and @high == other.high }

// n is a power of two.
pub type Memo<n> { entries: List<Entry> }
  claim @entries.size == n

// `head` is a program of up to max_size bytes, followed by halts.
pub inline fn key(head: Row) -> Key {
  (low, high) = (head.load_le64(0), head.load_le64(8) & (exact_flag - 1))
  Key { low, high, hash: (low +% high.rotate_left(3)) *% 0x9e37_79b9_7f4a_7c15 }
}

// Two programs only share a key if they're the same.
pub proof fn key_is_whole(one: Row, other: Row) {
  require key(one).is_same_as(key(other))
  claim one[..max_size] == other[..max_size]
}

pub spec fn Memo.is_blank<n>(self) -> Bool {
  every wanted: Key, limit: Int { limit < 0 or @get(wanted, limit) is none }
}

pub fn Memo.new<n>() -> Memo<n> {
  claim result.is_blank()

  Memo { entries: List.filled(n, Entry { low: 0, high: 0 }) }
}

pub fn Memo.clear<n>(edit self) {
  claim @is_blank()

  @entries.fill(Entry { low: 0, high: 0 })
}

inline fn slot<n>(wanted: Key) -> Size { Size(wanted.hash >> (64 - u64(n).trailing_zeros())) }

// Returns the program's score, or a lower one that's still over the limit.
pub inline fn Memo.get<n>(self, wanted: Key, limit: Int) -> Int? {
  entry = @entries[slot<n>(wanted)]
  score = Int(entry.high >> score_shift)
  different = (entry.low ^ wanted.low) | ((entry.high ^ wanted.high) & (exact_flag - 1))
  if (different == 0) & ((score > limit) | (entry.high & exact_flag != 0)) { score } else { none }
}

pub inline fn Memo.put<n>(edit self, program: Key, score: Int, is_exact: Bool) {
  proved require score >= 0

  // Any answer that's new is for this program, and is its score or a lower one over the limit.
  claim every wanted: Key, limit: Int {
    if @get(wanted, limit) is some(known) and (old self).get(wanted, limit) != known {
      wanted.is_same_as(program)
        and 0 <= known <= score
        and (known > limit or (is_exact and known == score))
    }
  }

  flag = if is_exact & (score <= max_score) { exact_flag } else { 0 }
  proof parts_stay_apart(program.low, program.high, flag, u64(min(score, max_score)))
  @entries[slot<n>(program)] = Entry {
    low: program.low,
    high: program.high | flag | (u64(min(score, max_score)) << score_shift),
  }
}

proof fn parts_stay_apart(low: u64, bytes: u64, flag: u64, score: u64) {
  require bytes < exact_flag, flag == 0 or flag == exact_flag, score <= max_score

  spec high = bytes | flag | (score <<% score_shift)
  claim high >> score_shift == score and high & exact_flag == flag
  claim every other: Key {
    if (low ^ other.low) | ((high ^ other.high) & (exact_flag - 1)) == 0 {
      other.low == low and other.high == bytes
    }
  }
}
