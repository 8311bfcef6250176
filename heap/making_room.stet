// What an allocation tries when its object doesn't fit.

part of markregion

// Returns the start of some unused room, or none if it's time to collect.
inline fn Heap.take_room(edit self, words: Int) -> Int? {
  claim @is_intact(old self)
  claim if result is some(start) and (old self).is_sound() { @has_room(start, words) }

  @space.allocate(words)
}

// Collects, resizes the heap if that's due, and then returns the start of the room for an object,
// if there is any.
fn Heap.make_room(edit self, shape: Shape) -> Int? {
  claim @is_intact(old self)
  claim if result is some(start) and (old self).is_sound() { @has_room(start, shape.words()) }
  claim @epoch >= old @epoch and @keeps_bounds(old self)

  // Raising the boundary may take a collection, which counts toward resizing like any other.
  words = shape.words()
  collections = @stats.collections
  fits = shape.is_large() and @raise_boundary_for(words)
  if fits and @stats.collections == collections { return @take_room(words) }

  missed = Unused.of(@space)
  if not fits { @collect() }

  (size, need) = (@space.blocks.size, @space.live_words() + words)
  wanted = @sizing.review(size, need)
  if wanted != size { return @allocate_by_resizing(shape, wanted) }
  if fits { return @take_room(words) }
  @allocate_by_moving(shape, missed) else @allocate_by_resizing(shape, @sizing.grown(size, need))
}

// Makes room in a heap of this many blocks. Returns none at once if that's the size it has.
fn Heap.allocate_by_resizing(edit self, shape: Shape, block_count: Size) -> Int? {
  claim @is_intact(old self)
  claim if result is some(start) and (old self).is_sound() { @has_room(start, shape.words()) }
  claim @epoch >= old @epoch and @space.blocks.size == block_count

  if block_count == @space.blocks.size { return none }
  if block_count > @space.blocks.size { @grow(block_count) } else { @shrink(block_count) }

  words = shape.words()
  if @take_room(words) is some(start) { return start }
  if shape.is_large() and @raise_boundary_for(words) { return @take_room(words) }
  @allocate_by_moving(shape, Unused {})
}

// Does all that can be done to make room, straight after a collection. `missed` is the room that
// was unused before that.
fn Heap.allocate_by_moving(edit self, shape: Shape, missed: Unused) -> Int? {
  claim @is_intact(old self)
  claim if result is some(start) and (old self).is_sound() { @has_room(start, shape.words()) }
  claim @epoch >= old @epoch and @keeps_size(old self)

  words = shape.words()
  var uncharged = @stats.collections
  @waste.add(@space, words, missed)
  if @waste.calls_for_packing(@space) and policy.fits_once_packed(@space, words) {
    @pack(:free_in_middle)
  }

  uncompacted = @stats.collections
  while policy.is_fragmented(@space, words) and @compact() {
    invariant @is_intact(old self) and @epoch >= old @epoch and @keeps_size(old self)
  }

  // If a packed heap would have collected now, it would have had to compact too.
  if not missed.would_hold(words) { uncharged += @stats.collections - uncompacted }

  start = try @allocate_by_remedies(shape)
  @waste.add_remedies(@space, @stats.collections - uncharged)
  start
}

// Tries each way to make room in turn, in a heap that isn't fragmented or can't be compacted.
fn Heap.allocate_by_remedies(edit self, shape: Shape) -> Int? {
  claim @is_intact(old self)
  claim if result is some(start) and (old self).is_sound() { @has_room(start, shape.words()) }
  claim @epoch >= old @epoch and @keeps_size(old self)

  words = shape.words()

  // A heap with unused room but no hole for a small object counts as fragmented, so evacuation has
  // done all that it can for one.
  if not shape.is_large() { return @take_room(words) else @allocate_by_packing(words) }

  if policy.is_scattered(@space) { _ = @lift() }
  @allocate_or_retry(words, (edit heap) => heap.compact())
    else @allocate_or_retry(words, (edit heap) => heap.lift())
    else @allocate_by_clearing(words)
    else @allocate_by_packing(words)
}

// Makes room for a large object at the expense of the small blocks, until the boundary is at the
// top. Returns whether there's room now.
fn Heap.raise_boundary_for(edit self, words: Int) -> Bool {
  claim @is_intact(old self)
  claim @epoch >= old @epoch and @keeps_size(old self)

  // An object that can never fit mustn't make the heap use more memory.
  if words > room.words_when_empty(@space.blocks.size) { return false }

  while @space.boundary < @space.blocks.size {
    spec earlier = self
    @space.raise_boundary(policy.next_boundary(@space, words))
    proof untouched_is_intact(earlier, self)
    _ = @lift()
    if @space.find_large_room(words) is not none { return true }
  }

  false
}

// Makes room for a large object when each gap that's wide enough has small objects in it.
fn Heap.allocate_by_clearing(edit self, words: Int) -> Int? {
  claim @is_intact(old self)
  claim if result is some(start) and (old self).is_sound() { @has_room(start, words) }
  claim @epoch >= old @epoch and @keeps_size(old self)

  @collect_by(try policy.clearing(@space, words))
  @take_room(words)
}

// The last resort, which moves large objects. It leaves them alone unless that's sure to make room.
fn Heap.allocate_by_packing(edit self, words: Int) -> Int? {
  claim @is_intact(old self)
  claim if result is some(start) and (old self).is_sound() { @has_room(start, words) }
  claim @epoch >= old @epoch and @keeps_size(old self)

  // Packing moves small blocks whole, and an earlier remedy may have left sparse ones.
  while not policy.fits_once_packed(@space, words) {
    if policy.sparse_count(@space) < 2 or not @compact() { return none }
  }

  @pack(:free_in_middle)
  @take_room(words)
}

// Tries a remedy until there's room, or until it returns false to say that more of it won't help.
fn Heap.allocate_or_retry(edit self, words: Int, remedy: fn(edit Heap) -> Bool) -> Int? {
  claim @is_intact(old self)
  claim if result is some(start) and (old self).is_sound() { @has_room(start, words) }
  claim @epoch >= old @epoch and @keeps_size(old self)

  loop {
    if @take_room(words) is some(start) { return start }
    if not remedy(edit self) { return @take_room(words) }
  }
}
