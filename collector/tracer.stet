// Finds everything that's reachable from the roots, and marks the lines that it touches. An object
// in an evacuating block is copied out when it's first reached, if there's room, and otherwise it's
// marked where it is. So the heap is whole at the end, wherever the room ran out.
//
// After a packing, an object's references still have the old offsets until it's first reached.

part proofs/tracer

import ./arguments { Arguments }
import ./graph { Object }
import ./lines
import ./objects { Mark, null }
import ./packing { Moves }
import ./roots { RootEntry, Roots }
import ./space { Cursor, Space, is_for, is_in_one_block, is_in_use, is_of_kind, keeps_marks }

// How many references wait between being prefetched and being followed. Tracing is mostly cache
// misses, and this lets them overlap.
const prefetch_depth = 32

// A reference to within this many words of the last object is followed at once. Its target is in
// the cache already, and if the two are evacuated they stay together.
const near_words = 16

// Roots are traced in batches, so that millions of them don't need a stack of millions.
const roots_at_once = 1024

// The references of one object that are still to be followed. A range keeps the stack to one entry
// for an object, even one with millions of references.
data Slots { from: u32 = 0, to: u32 = 0 }

inline fn Slots.is_empty(self) -> Bool { @from >= @to }

pub data Counts { live: Int = 0, evacuated: Int = 0, stranded: Int = 0 }

type Tracer {
  mark: Mark,
  keep_free: Int,
  moves: Moves,
  destination: Cursor = Cursor {},
  pending: List<Slots> = [],
  counts: Counts = Counts {},
  progress: ProofOnly<Progress>,
}

// Gives every reachable object `mark`, which no object has yet, and updates the roots and
// references of those that move. An allocation's `arguments` count as roots. It leaves at least
// `keep_free` of the free blocks. The roots have caught up with `moves`, and the references
// haven't. `all` is the proofs' list of objects.
pub fn trace(
  edit words: [u32],
  edit space: Space,
  edit roots: Roots,
  edit arguments: Arguments,
  edit all: ProofOnly<List<Object>>,
  mark: Mark,
  keep_free: Int,
  take moves: Moves,
) -> Counts {
  spec was = graph.caught_up(old words, old all, old moves)
  spec is_sound = graph.is_whole(was, old all, objects.other_mark(mark))
    and are_in_use(old space, old all)
    and (old roots).is_valid()
    and are_roots(old all, old roots)
    and are_entries(old all, (old arguments).entries)

  // These hold for any `keep_free` and any evacuating blocks, so wherever the room runs out.
  claim if is_sound {
    graph.is_whole(words, all, mark) and are_kept(space, all) and are_in_use(space, all)
  }

  claim if is_sound {
    all.size == (old all).size and graph.survives(was, old all, words, all)
  }

  claim if is_sound {
    roots.is_valid() and are_roots(all, roots) and are_entries(all, arguments.entries)
  }

  claim if is_sound { roots_follow(old all, old roots, all, roots) }
  claim if is_sound {
    entries_follow(old all, (old arguments).entries, all, arguments.entries)
  }

  var tracer = Tracer {
    mark,
    keep_free,
    moves,
    progress: proof_only(Progress.at_start(words, all, moves)),
  }

  proof if is_sound { entries_are_references(all, roots) }
  tracer.visit_roots(edit words, edit space, edit roots.near)
  tracer.visit_roots(edit words, edit space, edit roots.far)
  tracer.visit_roots(edit words, edit space, edit arguments.to_trace())
  tracer.drain(edit words, edit space)
  proof if is_sound {
    end_is_whole(tracer.progress, words, mark)
    entries_are_roots(old all, old roots, tracer.progress.after, roots)
  }

  all = proof_only(tracer.progress.after)
  tracer.counts
}

// Visits the objects of some roots, and brings the roots up to date.
fn Tracer.visit_roots(edit self, edit words: [u32], edit space: Space, edit roots: [RootEntry]) {
  spec earlier = old @progress
  spec is_sound = (old self).is_sound(old words, old space)
    and (old self).has_all_pending(old words)
    and are_references(earlier.before, old roots)
  claim @mark == old @mark
  claim if is_sound {
    @is_sound(words, space) and @progress.extends(earlier) and @has_all_pending(words)
  }

  claim if is_sound {
    entries_follow(earlier.before, old roots, @progress.after, roots)
  }

  for index in 0..roots.size {
    invariant if is_sound {
      @is_sound(words, space) and @progress.extends(earlier) and @has_all_pending(words)
    }

    invariant every later in index..roots.size { roots[later].at == (old roots)[later].at }
    invariant if is_sound {
      every done in 0..index {
        graph.follows(earlier.before, (old roots)[done].at, @progress.after, roots[done].at)
      }
    }

    if roots.get(index + prefetch_depth) is some(later) { prefetch(words, space, later.at) }
    edit root = roots[index]
    if root.at == null { continue }

    (home, slots) = @visit(edit words, edit space, root.at)
    root.at = home
    if not slots.is_empty() { @pending.push(slots) }
    if @pending.size == roots_at_once { @drain(edit words, edit space) }
  }
}

// Follows references until none is left.
fn Tracer.drain(edit self, edit words: [u32], edit space: Space) {
  spec is_sound =
    (old self).is_sound(old words, old space) and (old self).has_all_pending(old words)
  claim @mark == old @mark and (@pending.is_empty() or not is_sound)
  claim if is_sound {
    @is_sound(words, space) and @progress.extends(old @progress) and @has_all_pending(words)
  }

  var queue = [u32(0); prefetch_depth], entered: u64 = 0, left: u64 = 0
  var slots = Slots {}, last = 0
  loop {
    invariant @mark == old @mark and left <= entered < left + prefetch_depth
    invariant if is_sound { @is_sound(words, space) and @progress.extends(old @progress) }
    invariant if is_sound { @progress.are_slots(@pending) and @progress.has_slots(slots) }
    invariant if is_sound {
      every turn in Int(left)..Int(entered) {
        @progress.is_to_follow(words, queue[turn % prefetch_depth])
      }
    }

    // No reference that's still to be followed has been forgotten.
    invariant if is_sound {
      every slot in 0..words.size {
        not @progress.is_open(words, slot)
          or slots.has(slot)
          or is_pending(@pending, slot)
          or is_queued(queue, left, entered, slot)
      }
    }

    if slots.is_empty() and @pending.pop() is some(next) { slots = next }

    var slot: u32 = 0, is_near = false
    if not slots.is_empty() {
      slots.to -= 1
      slot = slots.to
      if words[slot] == null { continue }

      is_near = u64.wrap(words[slot] - last + near_words) <= 2 * near_words
      if not is_near {
        prefetch(words, space, words[slot])
        queue[entered % prefetch_depth] = slot
        entered += 1
        if entered - left < prefetch_depth { continue }
      }
    }

    if not is_near {
      if left == entered { return }
      slot = queue[left % prefetch_depth]
      left += 1
    }

    last = words[slot]
    found = @follow(edit words, edit space, slot)
    if found.is_empty() { continue }

    if not slots.is_empty() { @pending.push(slots) }
    slots = found
  }
}

// Visits what a reference leads to, brings the reference up to date, and returns those that it
// found.
inline fn Tracer.follow(edit self, edit words: [u32], edit space: Space, slot: u32) -> Slots {
  spec earlier = old @progress
  spec is_sound =
    (old self).is_sound(old words, old space) and earlier.is_to_follow(old words, slot)
  claim @mark == old @mark and @pending == old @pending
  claim if is_sound {
    @is_sound(words, space) and @progress.extends(earlier) and @progress.has_slots(result)
  }

  claim if is_sound {
    every word in 0..words.size {
      (not earlier.is_slot(word) or @progress.is_slot(word))
        and (not earlier.is_to_follow(old words, word) or @progress.is_to_follow(words, word))
        and (not @progress.is_open(words, word)
          or result.has(word)
          or (word != slot and earlier.is_open(old words, word)))
    }
  }

  claim if is_sound {
    every word: Int { not earlier.is_slot(word) or @progress.is_slot(word) }
  }

  target = words[slot]
  proof if is_sound { slot_tells(earlier, words, @mark, slot) }
  (home, found) = @visit(edit words, edit space, target)
  spec visited = words
  if home != target { words[slot] = home }
  proof if is_sound { update_agrees(@progress, visited, words, @mark, slot) }

  found
}

// Fetches an object's first references and the header after it, which may each be in another cache
// line.
inline fn prefetch(words: [u32], space: Space, at: Size) {
  words.prefetch(at - 2)
  words.prefetch(at + 6)
  space.prefetch_marks(at)
}

// Returns where the object is from now on, and its references if they haven't been followed yet.
inline fn Tracer.visit(edit self, edit words: [u32], edit space: Space, at: u32) -> (u32, Slots) {
  spec earlier = old @progress
  spec id = earlier.id_at(at)
  spec is_sound = (old self).is_sound(old words, old space) and id >= 0
  claim @mark == old @mark and @pending == old @pending
  claim if is_sound { @is_sound(words, space) and @progress.extends(earlier) }
  claim if is_sound {
    id < @progress.after.size and @progress.after[id].at == result.0
  }

  claim if is_sound { only_opens(earlier, old words, @progress, words, result.1) }

  proof if is_sound { header_tells(earlier, words, @mark, at) }
  header = words[at]
  if objects.is_forwarded(header) { return (objects.forwarded_to(header), Slots {}) }
  if objects.mark_of(header) == @mark { return (at, Slots {}) }

  @counts.live += 1
  proof if is_sound { can_stay(earlier, space, @destination, id) }
  if objects.is_large(header) or not @moves.is_empty() {
    found = @visit_in_place(edit words, edit space, at)
    proof if is_sound {
      visit_agrees(earlier, old words, words, @mark, id, at)
      visit_opens(earlier, old words, words, @mark, id, at, found)
      visit_has_room(earlier, old space, space, @destination, id, at)
    }

    @progress = proof_only(earlier.visited(id, at))
    return (at, found)
  }

  refs = objects.refs_field(header)
  size = 1 + refs + objects.data_field(header)
  home = if space.is_evacuating(at) {
    @evacuate(edit words, edit space, at, refs, size)
  } else {
    at
  }

  // Whether it moved or was stranded, it's where no other object is or will be put.
  prove if is_sound { earlier.has_room_at(space, @destination, id, home) }

  spec unmarked = space
  words[home] = objects.with_other_mark(header)
  start = u32(home - refs)
  space.mark(start, size)
  found = Slots { from: start, to: home }
  proof if is_sound {
    visit_agrees(earlier, old words, words, @mark, id, home)
    visit_opens(earlier, old words, words, @mark, id, home, found)
    visit_has_room(earlier, unmarked, space, @destination, id, home)
  }

  @progress = proof_only(earlier.visited(id, home))
  (home, found)
}

// Returns the offset of the copy, or `at` if there's no room for one.
fn Tracer.evacuate(
  edit self,
  edit words: [u32],
  edit space: Space,
  at: u32,
  refs: Int,
  size: Int,
) -> u32 {
  spec progress = old @progress
  spec id = progress.id_at(at)
  spec is_sound = progress.is_placed()
    and progress.has_room(old space, old @destination)
    and (old words).size == progress.was.size
    and 0 <= id < progress.before.size
    and not progress.after[id].is_alive()
    and progress.before[id].at == at
    and progress.before[id].shape.refs == refs
    and progress.before[id].shape.words() == size
    and not progress.before[id].shape.is_large()
  claim @mark == old @mark and @pending == old @pending and @progress == progress
  claim if is_sound { progress.has_room_at(space, @destination, id, result) }
  claim if is_sound {
    words == old words and result == at
      or result != at and is_forwarded_copy(old words, progress.before[id], words, result)
  }

  loop {
    invariant if is_sound { progress.has_room(space, @destination) }

    spec hole = @destination
    spec earlier = space
    if @destination.bump_up(size) is some(to) {
      words.copy_items(at - refs, to, size)
      proof if is_sound { can_go(progress, space, hole, @destination, id) }

      words[at] = objects.forwarding_header(to + refs)
      @counts.evacuated += 1
      return u32(to + refs)
    }

    if space.free_blocks <= @keep_free {
      @counts.stranded += 1
      return at
    }

    @destination = space.take_free_block(0)
    proof if is_sound {
      free_block_is_room(progress, earlier, hole, space, @destination)
    }
  }
}

// Visits an object that this trace doesn't move: a large one, or any after a packing.
fn Tracer.visit_in_place(edit self, edit words: [u32], edit space: Space, at: u32) -> Slots {
  spec object = Object { at, shape: objects.shape_of(old words, at) }
  claim identical(self, Tracer { ..old self, counts: @counts })
  claim if graph.fits(object, words.size) { is_moved(old words, object, words, at, @moves) }
  claim keeps_marks(old space, space) and result.from == object.start() and result.to == at
  claim every word in object.start()..object.end() {
    not is_in_use((old space).blocks, word) or space.is_kept(word)
  }

  shape = objects.shape_of(words, at)
  if not @moves.is_empty() {
    for slot in at - shape.refs..at {
      invariant every word in 0..words.size {
        words[word]
          == if at - shape.refs <= word < slot {
            @moves.applied((old words)[word])
          } else {
            (old words)[word]
          }
      }

      words[slot] = @moves.apply(words[slot])
    }

    if @moves.has_brought(at) { @counts.evacuated += 1 }
  }

  words[at] = objects.with_other_mark(words[at])
  space.mark_across_blocks(at - shape.refs, shape.words())
  Slots { from: u32(at - shape.refs), to: at }
}

spec fn are_references(all: [Object], entries: [RootEntry]) -> Bool {
  every place in 0..entries.size { graph.is_reference(all, entries[place].at) }
}

// Whether each root leads to a live object.
pub spec fn are_roots(all: [Object], roots: Roots) -> Bool {
  every index: Int { is_root(all, roots.entry(index)) }
}

// The same for each place in a list.
pub spec fn are_entries(all: [Object], entries: [RootEntry]) -> Bool {
  every place in 0..entries.size { is_root(all, entries[place]) }
}

spec fn is_root(all: [Object], entry: RootEntry) -> Bool {
  id = graph.id_at(all, entry.at)
  entry.at == null or (id >= 0 and entry.refs <= all[id].shape.refs)
}

// Whether each root leads to the same object as before.
pub spec fn roots_follow(before: [Object], was: Roots, after: [Object], roots: Roots) -> Bool {
  every index: Int {
    graph.follows(before, was.entry(index).at, after, roots.entry(index).at)
  }
}

// The same for each place in a list.
pub spec fn entries_follow(
  before: [Object],
  was: [RootEntry],
  after: [Object],
  entries: [RootEntry],
) -> Bool {
  entries.size == was.size and every place in 0..entries.size {
    graph.follows(before, was[place].at, after, entries[place].at)
      and entries[place].refs == was[place].refs
  }
}

pub spec fn are_in_use(space: Space, all: [Object]) -> Bool {
  every id in 0..all.size {
    not all[id].is_alive()
      or is_range_for(space, all[id].start(), all[id].end(), all[id].shape.is_large())
  }
}

pub spec fn are_kept(space: Space, all: [Object]) -> Bool {
  every id in 0..all.size {
    not all[id].is_alive() or is_range_kept(space, all[id].start(), all[id].end())
  }
}
