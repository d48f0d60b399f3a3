// Builds a table whose size is in its type, so that an index needs no guard.
pub fn array<T: Plain, n>(item_at: fn(Int) -> T) -> [T; n] {
  var items = [item_at(0); n]
  for at in 1..n { items[at] = item_at(at) }
  items
}
