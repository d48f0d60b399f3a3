// Rows of 32 bytes, one in each vector lane, and the operations on them that the fast code shares.

pub const lane_count = 32

pub type Lane = Int where 0 <= it < lane_count
pub type Row = [u8; lane_count]

// A bit for each lane.
pub type LaneSet = u32

pub inline fn row(value_in: fn(Lane) -> u8) -> Row {
  claim every k in 0..lane_count { result[k] == value_in(k) }

  var out = [u8(0); lane_count]
  for k in 0..lane_count { out[k] = value_in(k) }
  out
}

pub inline fn mask(is_set: Bool) -> u8 {
  if is_set { 0xff } else { 0 }
}

pub inline fn pick(chosen: Row, these: Row, others: Row) -> Row {
  claim every k in 0..lane_count {
    (chosen[k] != 0 or result[k] == others[k]) and (chosen[k] != 0xff or result[k] == these[k])
  }

  row(k => ((these[k] ^ others[k]) & chosen[k]) ^ others[k])
}

pub inline fn lanes_where(holds: fn(Lane) -> Bool) -> LaneSet {
  claim every k in 0..lane_count { has_bit32(result, k) == holds(k) }

  var found: LaneSet = 0
  for k in 0..lane_count {
    found |= if holds(k) { u32(1) << k } else { 0 }
  }

  found
}

// Vectors can't shift each byte by its own count, so these two go by the count's bits.
pub inline fn shifted_left(value: u8, count: u8) -> u8 {
  claim result == if count < 8 { value <<% count } else { 0 }

  var out = if count < 8 { value } else { 0 }
  out = if count & 4 != 0 { out <<% 4 } else { out }
  out = if count & 2 != 0 { out <<% 2 } else { out }
  if count & 1 != 0 { out <<% 1 } else { out }
}

pub inline fn shifted_right(value: u8, count: u8) -> u8 {
  claim result == if count < 8 { value >> count } else { 0 }

  var out = if count < 8 { value } else { 0 }
  out = if count & 4 != 0 { out >> 4 } else { out }
  out = if count & 2 != 0 { out >> 2 } else { out }
  if count & 1 != 0 { out >> 1 } else { out }
}
