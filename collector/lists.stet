// Lists that go back to the system when they're freed. Their items are of 8 bytes.

// The runtime always maps a list of this many bytes by itself, so that it grows without being
// copied, and goes back to the system when it's freed. A shorter one may do neither.
pub const mapped_bytes = 32 << 20

const mapped_items = mapped_bytes / 8

// A list of fewer items isn't mapped, since it could then be given a whole huge page.
const long_items = (1 << 20) / 8

pub inline fn push<T: Owned>(edit items: List<T>, take item: T) {
  if items.size == long_items { items.reserve(mapped_items) }
  items.push(item)
}

// Returns an empty list that has room for this many items.
pub fn with_room<T: Owned>(count: Int) -> List<T> {
  var items = List<T>()
  items.reserve_exact(if count < long_items { count } else { max(count, mapped_items) })
  items
}

pub fn copy_of<T: Copy + Owned>(items: [T]) -> List<T> {
  var list = with_room<T>(items.size)
  list.extend(items)
  list
}
