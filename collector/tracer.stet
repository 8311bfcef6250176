// Finds everything that's reachable from the roots, and marks the lines that it touches.

import hint
import ./objects { Mark, Shape, null }
import ./space { Space }

// How many references wait between being prefetched and being followed. Tracing is mostly cache
// misses, and this lets them overlap.
const prefetch_depth = 16

// The references of one object that are still to be followed. A range keeps the stack to one entry
// for an object, even one with millions of references.
data Slots { from: u32, to: u32 }

pub data Counts { live: Int = 0 }

type Tracer { mark: Mark, pending: List<Slots> = [], counts: Counts = Counts {} }

// Gives every reachable object `mark`, which no object has yet.
pub fn trace(edit words: [u32], edit space: Space, roots: [u32], mark: Mark) -> Counts {
  var tracer = Tracer { mark }
  for root in roots {
    if root != null { tracer.visit(edit words, edit space, root) }
  }

  tracer.drain(edit words, edit space)
  tracer.counts
}

fn Tracer.drain(edit self, edit words: [u32], edit space: Space) {
  var queue = [u32(0); prefetch_depth], entered: u64 = 0, left: u64 = 0
  loop {
    while entered - left < prefetch_depth and @next_slot() is some(slot) {
      if words[slot] == null { continue }
      words.prefetch(words[slot])
      queue[entered % prefetch_depth] = slot
      entered += 1
    }

    if left == entered { return }
    slot = queue[left % prefetch_depth]
    left += 1
    @visit(edit words, edit space, words[slot])
  }
}

inline fn Tracer.next_slot(edit self) -> u32? {
  edit slots = try @pending.last()
  slot = slots.from
  slots.from += 1
  if slots.from == slots.to { @pending.pop() }
  slot
}

inline fn Tracer.visit(edit self, edit words: [u32], edit space: Space, at: u32) {
  header = words[at]
  if objects.mark_of(header) == @mark { return }
  @counts.live += 1
  if objects.is_large(header) { return @visit_large(edit words, edit space, at) }

  refs = objects.small_refs(header)
  words[at] = objects.with_other_mark(header)
  space.mark(at, 1 + refs + objects.small_data(header))
  @push_slots(at, refs)
}

fn Tracer.visit_large(edit self, edit words: [u32], edit space: Space, at: u32) {
  hint.no_inline()
  shape = Shape { refs: objects.ref_count(words, at), data: objects.data_count(words, at) }
  words[at] = objects.with_other_mark(words[at])
  space.mark_large(at - objects.large_prefix_words, shape.words())
  @push_slots(at, shape.refs)
}

inline fn Tracer.push_slots(edit self, at: Int, count: Int) {
  if count > 0 {
    @pending.push(Slots { from: u32(at + 1), to: u32(at + 1 + count) })
  }
}
