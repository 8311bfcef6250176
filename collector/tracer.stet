// Finds everything that's reachable from the roots, and marks the lines that it touches. An object
// in an evacuating block is copied out when it's first reached, if there's room, and otherwise it's
// marked where it is. So the heap is whole at the end, wherever the room ran out.

import ./objects { Mark, null }
import ./space { Cursor, Space }

// How many references wait between being prefetched and being followed. Tracing is mostly cache
// misses, and this lets them overlap.
const prefetch_depth = 32

// The references of one object that are still to be followed. A range keeps the stack to one entry
// for an object, even one with millions of references.
data Slots { from: u32, to: u32 }

// A root's object, which is null if the root is vacant. Having its count of references here makes a
// rooted table as quick to index as a small object.
pub data RootEntry { at: u32 = null, refs: u32 = 0 } where refs <= at

pub data Counts { live: Int = 0, evacuated: Int = 0, stranded: Int = 0 }

type Tracer {
  mark: Mark,
  keep_free: Int,
  destination: Cursor = Cursor {},
  pending: List<Slots> = [],
  counts: Counts = Counts {},
}

// Gives every reachable object `mark`, which no object has yet, and updates the roots and
// references of those that move. It leaves at least `keep_free` of the free blocks.
pub fn trace(
  edit words: [u32],
  edit space: Space,
  edit roots: [RootEntry],
  mark: Mark,
  keep_free: Int,
) -> Counts {
  var tracer = Tracer { mark, keep_free }
  for edit root in roots {
    if root.at != null { root.at = tracer.visit(edit words, edit space, root.at) }
  }

  tracer.drain(edit words, edit space)
  tracer.counts
}

fn Tracer.drain(edit self, edit words: [u32], edit space: Space) {
  var queue = [u32(0); prefetch_depth], entered: u64 = 0, left: u64 = 0
  loop {
    while entered - left < prefetch_depth and @next_slot() is some(slot) {
      if words[slot] == null { continue }
      words.prefetch(words[slot])
      queue[entered % prefetch_depth] = slot
      entered += 1
    }

    if left == entered { return }
    slot = queue[left % prefetch_depth]
    left += 1
    target = words[slot]
    moved_to = @visit(edit words, edit space, target)
    if moved_to != target { words[slot] = moved_to }
  }
}

inline fn Tracer.next_slot(edit self) -> u32? {
  edit slots = try @pending.last()
  slots.to -= 1
  slot = slots.to
  if slots.from == slots.to { @pending.pop() }
  slot
}

// Returns where the object is from now on.
inline fn Tracer.visit(edit self, edit words: [u32], edit space: Space, at: u32) -> u32 {
  header = words[at]
  if objects.is_forwarded(header) { return objects.forwarded_to(header) }
  if objects.mark_of(header) == @mark { return at }

  @counts.live += 1
  if objects.is_large(header) {
    @visit_large(edit words, edit space, at)
    return at
  }

  refs = objects.refs_field(header)
  size = 1 + refs + objects.data_field(header)
  home = if space.is_evacuating(at) {
    @evacuate(edit words, edit space, at, refs, size)
  } else {
    Int(at)
  }

  words[home] = objects.with_other_mark(header)
  space.mark(home - refs, size)
  @push_slots(home, refs)
  u32(home)
}

// Returns the offset of the copy, or `at` if there's no room for one.
inline fn Tracer.evacuate(
  edit self,
  edit words: [u32],
  edit space: Space,
  at: Int,
  refs: Int,
  size: Int,
) -> Int {
  loop {
    if @destination.bump_up(size) is some(to) {
      words.copy_items(at - refs, to, size)
      words[at] = objects.forwarding_header(to + refs)
      @counts.evacuated += 1
      return to + refs
    }

    if space.free_blocks <= @keep_free {
      @counts.stranded += 1
      return at
    }

    @destination = space.take_free_block(0)
  }
}

fn Tracer.visit_large(edit self, edit words: [u32], edit space: Space, at: u32) {
  shape = objects.shape_of(words, at)
  words[at] = objects.with_other_mark(words[at])
  space.mark_large(at - shape.refs, shape.words())
  @push_slots(at, shape.refs)
}

inline fn Tracer.push_slots(edit self, at: Int, count: Int) {
  if count > 0 { @pending.push(Slots { from: u32(at - count), to: u32(at) }) }
}
