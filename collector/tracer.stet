// Finds everything that's reachable from the roots, and marks the lines that it touches. An object
// in an evacuating block is copied out when it's first reached, if there's room, and otherwise it's
// marked where it is. So the heap is whole at the end, wherever the room ran out.

import ./objects { Mark, null }
import ./space { Cursor, Space }

// How many references wait between being prefetched and being followed. Tracing is mostly cache
// misses, and this lets them overlap.
const prefetch_depth = 32

// A reference to within this many words of the last object is followed at once. Its target is in
// the cache already, and if the two are evacuated they stay together.
const near_words = 16

// Roots are traced in batches, so that millions of them don't need a stack of millions.
const roots_at_once = 1024

// The references of one object that are still to be followed. A range keeps the stack to one entry
// for an object, even one with millions of references.
data Slots { from: u32 = 0, to: u32 = 0 }

inline fn Slots.is_empty(self) -> Bool { @from >= @to }

// A root's object, which is null if the root is vacant. Having its count of references here makes a
// rooted table as quick to index as a small object.
pub data RootEntry { at: u32 = null, refs: u32 = 0 } where refs <= at

pub data Counts { live: Int = 0, evacuated: Int = 0, stranded: Int = 0 }

type Tracer {
  mark: Mark,
  keep_free: Int,
  destination: Cursor = Cursor {},
  pending: List<Slots> = [],
  counts: Counts = Counts {},
}

// Gives every reachable object `mark`, which no object has yet, and updates the roots and
// references of those that move. It leaves at least `keep_free` of the free blocks.
pub fn trace(
  edit words: [u32],
  edit space: Space,
  edit roots: [RootEntry],
  mark: Mark,
  keep_free: Int,
) -> Counts {
  var tracer = Tracer { mark, keep_free }
  for index in 0..roots.size {
    if roots.get(index + prefetch_depth) is some(later) { prefetch(words, space, later.at) }
    edit root = roots[index]
    if root.at == null { continue }

    (home, slots) = tracer.visit(edit words, edit space, root.at)
    root.at = home
    if not slots.is_empty() { tracer.pending.push(slots) }
    if tracer.pending.size == roots_at_once { tracer.drain(edit words, edit space) }
  }

  tracer.drain(edit words, edit space)
  tracer.counts
}

fn Tracer.drain(edit self, edit words: [u32], edit space: Space) {
  var queue = [u32(0); prefetch_depth], entered: u64 = 0, left: u64 = 0
  var slots = Slots {}, last = 0
  loop {
    if slots.is_empty() and @pending.pop() is some(next) { slots = next }

    var slot: u32 = 0, is_near = false
    if not slots.is_empty() {
      slots.to -= 1
      slot = slots.to
      if words[slot] == null { continue }

      is_near = u64.wrap(words[slot] - last + near_words) <= 2 * near_words
      if not is_near {
        prefetch(words, space, words[slot])
        queue[entered % prefetch_depth] = slot
        entered += 1
        if entered - left < prefetch_depth { continue }
      }
    }

    if not is_near {
      if left == entered { return }
      slot = queue[left % prefetch_depth]
      left += 1
    }

    target = words[slot]
    last = target
    (home, found) = @visit(edit words, edit space, target)
    if home != target { words[slot] = home }
    if found.is_empty() { continue }

    if not slots.is_empty() { @pending.push(slots) }
    slots = found
  }
}

// Fetches an object's first references and the header after it, which may each be in another cache
// line.
inline fn prefetch(words: [u32], space: Space, at: Size) {
  words.prefetch(at - 2)
  words.prefetch(at + 6)
  space.prefetch_marks(at)
}

// Returns where the object is from now on, and its references if they haven't been followed yet.
inline fn Tracer.visit(edit self, edit words: [u32], edit space: Space, at: u32) -> (u32, Slots) {
  header = words[at]
  if objects.is_forwarded(header) { return (objects.forwarded_to(header), Slots {}) }
  if objects.mark_of(header) == @mark { return (at, Slots {}) }

  @counts.live += 1
  if objects.is_large(header) { return (at, visit_large(edit words, edit space, at)) }

  refs = objects.refs_field(header)
  size = 1 + refs + objects.data_field(header)
  home = if space.is_evacuating(at) {
    @evacuate(edit words, edit space, at, refs, size)
  } else {
    at
  }

  words[home] = objects.with_other_mark(header)
  start = u32(home - refs)
  space.mark(start, size)
  (home, Slots { from: start, to: home })
}

// Returns the offset of the copy, or `at` if there's no room for one.
fn Tracer.evacuate(
  edit self,
  edit words: [u32],
  edit space: Space,
  at: u32,
  refs: Int,
  size: Int,
) -> u32 {
  loop {
    if @destination.bump_up(size) is some(to) {
      words.copy_items(at - refs, to, size)
      words[at] = objects.forwarding_header(to + refs)
      @counts.evacuated += 1
      return u32(to + refs)
    }

    if space.free_blocks <= @keep_free {
      @counts.stranded += 1
      return at
    }

    @destination = space.take_free_block(0)
  }
}

fn visit_large(edit words: [u32], edit space: Space, at: u32) -> Slots {
  shape = objects.shape_of(words, at)
  words[at] = objects.with_other_mark(words[at])
  space.mark_large(at - shape.refs, shape.words())
  Slots { from: u32(at - shape.refs), to: at }
}
