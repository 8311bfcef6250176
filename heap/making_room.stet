// What an allocation does when its object doesn't fit, in this order:
//
// 1. For a large object, it raises the boundary. That's all, if it makes room with no collection.
// 2. It collects, unless step 1 made room. A heap that's due to grow or shrink goes on to step 6.
// 3. Unless step 1 made room, it packs a heap that has been collecting too often, compacts one
//    that's fragmented, and for a large object joins up the free blocks.
// 4. If there's still no room for a large object, it moves small ones out of the way.
// 5. If there's still no room, it packs the heap.
// 6. It resizes a heap that's due to, or that still has no room and may grow. If that isn't enough,
//    it repeats step 1 and steps 3 to 5.

part of markregion

// Returns the start of some unused room, or none if it's time to collect.
inline fn Heap.take_room(edit self, words: Int) -> Int? {
  claim @is_intact(old self)
  claim if result is some(start) and (old self).is_sound() { @has_room(start, words) }

  @space.allocate(words)
}

// Returns the start of the room for an object that doesn't fit, or none if it has to be refused.
fn Heap.make_room(edit self, shape: Shape) -> Int? {
  claim @is_intact(old self)
  claim if result is some(start) and (old self).is_sound() { @has_room(start, shape.words()) }
  claim @epoch >= old @epoch and @keeps_bounds(old self)

  // Raising the boundary may take a collection, which counts toward resizing like any other.
  words = shape.words()
  collections = @stats.collections
  fits = shape.is_large() and @raise_boundary_for(words)
  if fits and @stats.collections == collections { return @take_room(words) }

  miss = Miss.of(@space, words)
  if not fits { @collect() }

  (size, need) = (@space.blocks.size, @space.live_words() + words)
  var wanted = @sizing.review(size, need)
  prove @is_intact(old self)
  if wanted == size {
    if fits { return @take_room(words) }
    if @make_room_by_moving(shape, miss) is some(start) { return start }

    // It grows sooner than refuse.
    wanted = @sizing.grown(size, need)
    if wanted == size { return none }
  }

  if wanted > size { @grow(wanted) } else { @shrink(wanted) }
  if @take_room(words) is some(start) { return start }
  if shape.is_large() and @raise_boundary_for(words) { return @take_room(words) }
  @make_room_by_moving(shape, Miss.after_resizing(words))
}

// Steps 3 to 5, straight after a collection.
fn Heap.make_room_by_moving(edit self, shape: Shape, miss: Miss) -> Int? {
  claim @only_collects(old self)
  claim if result is some(start) and (old self).is_sound() { @has_room(start, shape.words()) }

  words = shape.words()
  collections = @stats.collections
  @waste.charge_collection(@space, miss)
  if @waste.calls_for_packing(@space) and policy.fits_once_packed(@space, words) {
    @pack(:free_in_middle)
  }

  compactions = @defragment_for(words)
  if shape.is_large() and policy.is_scattered(@space) { _ = @lift() }

  // A heap with unused room but no hole for a small object counts as fragmented, so evacuation has
  // done all that it can for one.
  var start = @take_room(words)
  if start is none and shape.is_large() and @clear_way_for(words) { start = @take_room(words) }
  if start is none and @pack_for(words) { start = @take_room(words) }
  if start is none { return none }

  @waste.charge_remedies(@space, miss, @stats.collections - collections, compactions)
  start
}

// Makes room for a large object at the expense of the small blocks, until the boundary is at the
// top. Returns whether there's room now.
fn Heap.raise_boundary_for(edit self, words: Int) -> Bool {
  claim @only_collects(old self)

  // An object that can never fit mustn't make the heap use more memory.
  if words > room.words_when_empty(@space.blocks.size) { return false }

  while @space.boundary < @space.blocks.size {
    spec earlier = self
    @space.raise_boundary(policy.next_boundary(@space, words))
    proof untouched_is_intact(earlier, self)
    _ = @lift()
    if @fits_large(words) { return true }
  }

  false
}

// Compacts for as long as the heap is fragmented for objects of this size, and that helps. Returns
// how many collections it took.
fn Heap.defragment_for(edit self, words: Int) -> Int {
  claim @only_collects(old self)

  collections = @stats.collections
  while policy.is_fragmented(@space, words) and @compact() {}
  @stats.collections - collections
}

// Moves small objects out of the way of a large one. Returns whether there's room now.
fn Heap.clear_way_for(edit self, words: Int) -> Bool {
  claim @only_collects(old self)

  while @compact() and not @fits_large(words) {}
  while not @fits_large(words) and @lift() {}
  if @fits_large(words) { return true }

  // Each gap that's wide enough still has small objects in it.
  @collect_by(policy.clearing(@space, words) else return false)
  @fits_large(words)
}

// The last resort, which moves large objects. It leaves them alone, and returns false, unless
// that's sure to make room.
fn Heap.pack_for(edit self, words: Int) -> Bool {
  claim @only_collects(old self)

  // Packing moves small blocks whole, and an earlier step may have left sparse ones.
  while not policy.fits_once_packed(@space, words) {
    if policy.sparse_count(@space) < 2 or not @compact() { return false }
  }

  @pack(:free_in_middle)
  true
}

fn Heap.fits_large(self, words: Int) -> Bool { @space.find_large_room(words) is not none }
