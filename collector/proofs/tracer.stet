// What holds in the middle of a trace, and why each of its steps keeps that true.

part of tracer

// `was` and `before` are the array and the objects as the trace found them, but with the references
// caught up with `moves`. An object is only alive in `after` once it has been visited, and that
// says where it is from then on.
spec data Progress { was: List<u32>, moves: Moves, before: List<Object>, after: List<Object> }

spec fn Progress.at_start(words: [u32], all: [Object], moves: Moves) -> Progress {
  Progress {
    was: graph.caught_up(words, all, moves),
    moves,
    before: all,
    after: all.map(object => Object { at: -1, shape: object.shape }),
  }
}

// A visited object either stayed, or went where no object was before.
spec fn Progress.is_placed(self) -> Bool {
  @after.size == @before.size
    and graph.none_overlap(@before)
    and graph.none_overlap(@after)
    and (every id in 0..@before.size {
      @after[id].shape == @before[id].shape
        and (not @before[id].is_alive() or graph.fits(@before[id], @was.size))
        and (not @after[id].is_alive()
          or (@before[id].is_alive() and graph.fits(@after[id], @was.size)))
    })
    and every id in 0..@before.size {
      every other in 0..@before.size {
        @after[id].at == @before[id].at or graph.are_apart(@after[id], @before[other])
      }
    }
}

// Returns the id of the object that has this offset, now or before it moved, or else -1.
spec fn Progress.id_at(self, at: Int) -> Int {
  if graph.id_at(@before, at) >= 0 { graph.id_at(@before, at) } else { graph.id_at(@after, at) }
}

spec fn is_untouched(was: [u32], object: Object, words: [u32]) -> Bool {
  graph.fits(object, was.size)
    and words.size == was.size
    and every word in object.start()..object.end() { words[word] == was[word] }
}

// Each of a visited object's references is as it was, or has been brought up to date.
spec fn Progress.is_copied(self, id: Int, words: [u32], mark: u32) -> Bool {
  require 0 <= id < @before.size, id < @after.size

  (from, to) = (@before[id], @after[id])
  graph.has_same_contents(@was, from, words, to)
    and graph.is_stored(words, to, mark)
    and (to.at == from.at or (0 <= from.at < words.size and forwards(words[from.at], to.at)))
    and every slot in to.start()..to.at {
      words[slot] == @was[slot - to.at + from.at]
        or graph.follows(@before, @was[slot - to.at + from.at], @after, words[slot])
    }
}

spec fn forwards(header: u32, to: Int) -> Bool {
  objects.is_forwarded(header) and objects.forwarded_to(header) == to
}

// Whether the array is just as the visits so far should have left it.
spec fn Progress.agrees_with(self, words: [u32], mark: Mark) -> Bool {
  opaque

  @is_placed()
    and graph.is_whole(@was, @before, objects.other_mark(mark))
    and words.size == @was.size
    and every id in 0..@before.size {
      if @after[id].is_alive() {
        @is_copied(id, words, mark)
      } else {
        not @before[id].is_alive() or graph.is_behind(@was, @before[id], words, @moves)
      }
    }
}

// Records a visit.
spec fn Progress.visited(self, id: Int, home: Int) -> Progress {
  if not 0 <= id < @after.size { return self }
  Progress { ..self, after: @after.with_item_at(id, Object { at: home, shape: @after[id].shape }) }
}

// Whether no object has any of these words, now or before it moved.
spec fn Progress.is_clear(self, start: Int, end: Int) -> Bool {
  (every id in 0..@before.size { graph.is_clear_of(@before[id], start, end) })
    and every id in 0..@after.size { graph.is_clear_of(@after[id], start, end) }
}

// Whether `words` is `earlier` with this object marked and caught up with `moves`, and copied to
// `home` if that's elsewhere.
spec fn is_moved(earlier: [u32], from: Object, words: [u32], home: Int, moves: Moves) -> Bool {
  to = Object { at: home, shape: from.shape }
  words.size == earlier.size
    and graph.fits(from, words.size)
    and graph.fits(to, words.size)
    and words[home] == objects.with_other_mark(earlier[from.at])
    and (home == from.at or forwards(words[from.at], home))
    and every word in 0..words.size {
      source = if to.has(word) { earlier[word - home + from.at] } else { earlier[word] }
      word == home
        or word == from.at
        or words[word] == if to.has_slot(word) { moves.applied(source) } else { source }
    }
}

// The same before the copy's header has been marked.
spec fn is_forwarded_copy(earlier: [u32], from: Object, words: [u32], home: Int) -> Bool {
  to = Object { at: home, shape: from.shape }
  words.size == earlier.size
    and graph.fits(from, words.size)
    and graph.fits(to, words.size)
    and forwards(words[from.at], home)
    and every word in 0..words.size {
      word == from.at
        or words[word] == if to.has(word) { earlier[word - home + from.at] } else { earlier[word] }
    }
}

// Whether an object hasn't been visited, and `home` is where it is or where no object is.
spec fn Progress.can_move(self, id: Int, home: Int) -> Bool {
  0 <= id < @before.size
    and id < @after.size
    and @before[id].is_alive()
    and not @after[id].is_alive()
    and graph.fits(Object { at: home, shape: @before[id].shape }, @was.size)
    and (home == @before[id].at
      or @is_clear(
        home - @before[id].shape.refs,
        home - @before[id].shape.refs + @before[id].shape.words(),
      ))
}

proof fn visit_is_placed(progress: Progress, id: Int, home: Int) {
  require progress.is_placed(), progress.can_move(id, home)
  claim progress.visited(id, home).is_placed()
}

proof fn visit_copies(
  progress: Progress,
  earlier: [u32],
  words: [u32],
  mark: Mark,
  id: Int,
  home: Int,
) {
  require progress.is_placed(), progress.can_move(id, home)
  require graph.is_stored(progress.was, progress.before[id], objects.other_mark(mark))
  require graph.is_behind(progress.was, progress.before[id], earlier, progress.moves)
  require is_moved(earlier, progress.before[id], words, home, progress.moves)
  claim progress.visited(id, home).is_copied(id, words, mark)
}

proof fn visit_spares_visited(
  progress: Progress,
  earlier: [u32],
  words: [u32],
  mark: Mark,
  id: Int,
  home: Int,
  other: Int,
) {
  require progress.is_placed(), progress.can_move(id, home), 0 <= other < progress.after.size
  require progress.after[other].is_alive(), progress.is_copied(other, earlier, mark)
  require is_moved(earlier, progress.before[id], words, home, progress.moves)
  claim progress.visited(id, home).is_copied(other, words, mark)
  claim is_untouched(earlier, progress.after[other], words)
}

proof fn visit_agrees(
  progress: Progress,
  earlier: [u32],
  words: [u32],
  mark: Mark,
  id: Int,
  home: Int,
) {
  require progress.agrees_with(earlier, mark), progress.can_move(id, home)
  require is_moved(earlier, progress.before[id], words, home, progress.moves)

  spec next = progress.visited(id, home)
  claim next.agrees_with(words, mark)

  visit_is_placed(progress, id, home)
  visit_copies(progress, earlier, words, mark, id, home)
  prove every other in 0..next.after.size {
    if progress.after[other].is_alive() { next.is_copied(other, words, mark) }
  } by {
    visit_spares_visited(progress, earlier, words, mark, id, home, other)
  }
}

// An object's header says whether it has been visited, and where it went.
proof fn header_tells(progress: Progress, words: [u32], mark: Mark, at: Int) {
  require progress.agrees_with(words, mark), progress.id_at(at) >= 0

  spec id = progress.id_at(at)
  claim progress.is_placed() and words.size == progress.was.size
  claim id < progress.after.size and 0 <= at < words.size and progress.before[id].is_alive()
  claim if not progress.after[id].is_alive() {
    at == progress.before[id].at
      and graph.is_stored(words, progress.before[id], objects.other_mark(mark))
  } else if progress.after[id].at == at {
    graph.is_stored(words, progress.after[id], mark)
  } else {
    forwards(words[at], progress.after[id].at)
  }
}

// Returns the id of the visited object that has a reference at this word, or -1.
spec fn Progress.owner_of(self, slot: Int) -> Int {
  opaque

  claim result == -1 or (0 <= result < @after.size and @after[result].has_slot(slot))
  claim result >= 0 or every id in 0..@after.size { not @after[id].has_slot(slot) }

  @after.find_where(object => object.has_slot(slot)) else -1
}

spec fn Progress.is_slot(self, slot: Int) -> Bool { @owner_of(slot) >= 0 }

// Whether this word is a visited object's reference that still has to be followed.
spec fn Progress.is_open(self, words: [u32], slot: Int) -> Bool {
  @is_slot(slot) and 0 <= slot < words.size and not graph.is_reference(@after, words[slot])
}

// Whether this is the same trace, and what had been visited has stayed where it was.
spec fn Progress.extends(self, earlier: Progress) -> Bool {
  @was == earlier.was
    and identical(@moves, earlier.moves)
    and @before == earlier.before
    and @after.size == earlier.after.size
    and every id in 0..@after.size {
      not earlier.after[id].is_alive() or @after[id] == earlier.after[id]
    }
}

// Whether the only new references to follow are those in `found`.
spec fn only_opens(
  before: Progress,
  earlier: [u32],
  after: Progress,
  words: [u32],
  found: Slots,
) -> Bool {
  words.size == earlier.size
    and (every slot in Int(found.from)..Int(found.to) { after.is_slot(slot) })
    and every slot in 0..words.size {
      (not before.is_slot(slot) or (after.is_slot(slot) and words[slot] == earlier[slot]))
        and (not after.is_open(words, slot) or before.is_open(earlier, slot) or found.has(slot))
    }
}

spec fn Slots.has(self, slot: Int) -> Bool { @from <= slot < @to }

proof fn visit_opens(
  progress: Progress,
  earlier: [u32],
  words: [u32],
  mark: Mark,
  id: Int,
  home: Int,
  found: Slots,
) {
  require progress.agrees_with(earlier, mark), progress.can_move(id, home)
  require is_moved(earlier, progress.before[id], words, home, progress.moves)
  require found.from == home - progress.before[id].shape.refs, found.to == home

  spec next = progress.visited(id, home)
  claim next.extends(progress) and only_opens(progress, earlier, next, words, found)
}

// A visited object's reference is none, or leads to an object.
proof fn slot_tells(progress: Progress, words: [u32], mark: Mark, slot: Int) {
  require progress.agrees_with(words, mark), progress.is_slot(slot)

  spec owner = progress.owner_of(slot)
  spec source = slot - progress.after[owner].at + progress.before[owner].at
  claim owner < progress.before.size and 0 <= slot < words.size and 0 <= source < progress.was.size
  claim (words[slot] == null) == (progress.was[source] == null)
  claim if words[slot] != null {
    progress.id_at(words[slot]) >= 0
      and progress.id_at(words[slot]) == graph.id_at(progress.before, progress.was[source])
  }

  homes_are_found(progress)
}

proof fn homes_are_found(progress: Progress) {
  require progress.is_placed()
  claim every id in 0..progress.after.size {
    if progress.after[id].is_alive() { progress.id_at(progress.after[id].at) == id }
  }
}

// Whether `words` is `earlier` with one reference brought up to date.
spec fn Progress.is_update(self, earlier: [u32], words: [u32], slot: Int) -> Bool {
  words.size == earlier.size
    and 0 <= slot < words.size
    and @is_slot(slot)
    and earlier[slot] != null
    and 0 <= @id_at(earlier[slot]) < @after.size
    and @after[@id_at(earlier[slot])].at == words[slot]
    and every word in 0..words.size { word == slot or words[word] == earlier[word] }
}

proof fn update_spares_visited(
  progress: Progress,
  earlier: [u32],
  words: [u32],
  mark: Mark,
  slot: Int,
  id: Int,
) {
  require progress.agrees_with(earlier, mark),
    progress.is_placed(),
    progress.is_update(earlier, words, slot)
  require 0 <= id < progress.after.size,
    progress.after[id].is_alive(),
    progress.is_copied(id, earlier, mark)
  claim progress.is_copied(id, words, mark)

  slot_tells(progress, earlier, mark, slot)
  owner = progress.owner_of(slot)
  prove id == owner or not progress.after[id].has(slot)
}

proof fn update_agrees(progress: Progress, earlier: [u32], words: [u32], mark: Mark, slot: Int) {
  require progress.agrees_with(earlier, mark), progress.is_update(earlier, words, slot)
  claim progress.agrees_with(words, mark)
  claim words[slot] != null and not progress.is_open(words, slot)

  prove every id in 0..progress.after.size {
    if progress.after[id].is_alive() { progress.is_copied(id, words, mark) }
  } by {
    update_spares_visited(progress, earlier, words, mark, slot, id)
  }
}

// Once no reference is left to follow, the visited objects are the whole graph.
proof fn end_is_whole(progress: Progress, words: [u32], mark: Mark) {
  require progress.agrees_with(words, mark)
  require every slot in 0..words.size { not progress.is_open(words, slot) }
  claim graph.is_whole(words, progress.after, mark)
  claim graph.survives(progress.was, progress.before, words, progress.after)

  prove every id in 0..progress.after.size {
    if progress.after[id].is_alive() {
      every slot in progress.after[id].start()..progress.after[id].at {
        graph.is_reference(progress.after, words[slot])
          and graph.follows(
            progress.before,
            progress.was[slot - progress.after[id].at + progress.before[id].at],
            progress.after,
            words[slot],
          )
      }
    }
  }
}

// Whether the space has kept what was visited, and `destination` is room that no object has.
spec fn Progress.has_room(self, space: Space, destination: Cursor) -> Bool {
  opaque

  are_in_use(space, @before)
    and are_in_use(space, @after)
    and are_kept(space, @after)
    and @is_clear(destination.at, destination.end)
    and is_range_for(space, destination.at, destination.end, false)
    and is_in_one_block(destination.at, Int(destination.end) - destination.at)
}

spec fn is_range_for(space: Space, start: Int, end: Int, is_large: Bool) -> Bool {
  every word in start..end { is_for(space.blocks, word, is_large) }
}

spec fn is_range_kept(space: Space, start: Int, end: Int) -> Bool {
  every word in start..end { space.is_kept(word) }
}

// No object is in a block that was free.
proof fn free_block_is_room(
  progress: Progress,
  earlier: Space,
  left: Cursor,
  space: Space,
  block: Cursor,
) {
  require progress.has_room(earlier, left), keeps_marks(earlier, space)
  require block.at % lines.block_words == 0, block.end == block.at + lines.block_words
  require every word in Int(block.at)..Int(block.end) {
    not is_in_use(earlier.blocks, word) and is_of_kind(space.blocks, word, :small)
  }

  claim progress.has_room(space, block)
}

// Whether an object that goes to `home` is in blocks of its kind, and out of `destination`.
spec fn Progress.has_room_at(self, space: Space, destination: Cursor, id: Int, home: Int) -> Bool {
  0 <= id < @before.size
    and @has_room(space, destination)
    and @can_move(id, home)
    and is_range_for(
      space,
      @placed(id, home).start(),
      @placed(id, home).end(),
      @before[id].shape.is_large(),
    )
    and graph.is_clear_of(@placed(id, home), destination.at, destination.end)
}

spec fn Progress.placed(self, id: Int, home: Int) -> Object {
  require 0 <= id < @before.size

  Object { at: home, shape: @before[id].shape }
}

proof fn can_stay(progress: Progress, space: Space, destination: Cursor, id: Int) {
  require progress.is_placed(),
    progress.has_room(space, destination),
    0 <= id < progress.before.size
  require progress.before[id].is_alive(), not progress.after[id].is_alive()
  claim progress.has_room_at(space, destination, id, progress.before[id].at)
}

proof fn can_go(progress: Progress, space: Space, hole: Cursor, left: Cursor, id: Int) {
  require progress.is_placed(), progress.has_room(space, hole), 0 <= id < progress.before.size
  require progress.before[id].is_alive(), not progress.after[id].is_alive()
  require left.at == hole.at + progress.before[id].shape.words(),
    left.at <= left.end,
    left.end == hole.end
  require left.at <= progress.was.size, not progress.before[id].shape.is_large()
  claim progress.has_room_at(space, left, id, hole.at + progress.before[id].shape.refs)
}

proof fn visit_has_room(
  progress: Progress,
  earlier: Space,
  space: Space,
  destination: Cursor,
  id: Int,
  home: Int,
) {
  require progress.is_placed(),
    progress.has_room_at(earlier, destination, id, home),
    keeps_marks(earlier, space)
  require is_range_kept(space, progress.placed(id, home).start(), progress.placed(id, home).end())

  spec next = progress.visited(id, home)
  claim next.has_room(space, destination)
}

spec fn Tracer.is_sound(self, words: [u32], space: Space) -> Bool {
  identical(@progress.moves, @moves)
    and @progress.agrees_with(words, @mark)
    and @progress.has_room(space, @destination)
}

// Whether each range has some references, and they're all of visited objects.
spec fn Progress.are_slots(self, pending: [Slots]) -> Bool {
  every index in 0..pending.size { not pending[index].is_empty() and @has_slots(pending[index]) }
}

spec fn Progress.has_slots(self, slots: Slots) -> Bool {
  every slot in Int(slots.from)..Int(slots.to) { @is_slot(slot) }
}

spec fn is_pending(pending: [Slots], slot: Int) -> Bool {
  any index in 0..pending.size { pending[index].has(slot) }
}

spec fn is_queued(queue: [u32], left: Int, entered: Int, slot: Int) -> Bool {
  queue.size == prefetch_depth
    and any turn in left..entered { turn >= 0 and queue[turn % prefetch_depth] == slot }
}

// Whether every reference that's still to be followed is in `pending`.
spec fn Tracer.has_all_pending(self, words: [u32]) -> Bool {
  @progress.are_slots(@pending) and every slot in 0..words.size {
    not @progress.is_open(words, slot) or is_pending(@pending, slot)
  }
}

spec fn Progress.is_to_follow(self, words: [u32], slot: Int) -> Bool {
  @is_slot(slot) and 0 <= slot < words.size and words[slot] != null
}

// A trace goes through the lists of entries, but a caller knows each root by its index.
proof fn entries_are_references(all: [Object], table: Roots) {
  require table.is_valid(), are_roots(all, table)
  claim are_references(all, table.near) and are_references(all, table.far)

  roots.far_is_found(table)
}

proof fn entries_are_roots(before: [Object], was: Roots, after: [Object], table: Roots) {
  require was.is_valid(), are_roots(before, was), table.has_places_of(was)
  require graph.none_overlap(after), after.size == before.size
  require every id in 0..before.size { after[id].shape == before[id].shape }
  require entries_follow(before, was.near, after, table.near)
  require entries_follow(before, was.far, after, table.far)
  claim table.is_valid() and are_roots(after, table) and roots_follow(before, was, after, table)
}
