// The terms in which a heap's claims are stated. No caller runs any of this.

part of markregion

// The part of the array that offsets count from.
spec fn Heap.array(self) -> [u32] { @words[min(front_margin, @words.size)..] }

// Whether the live objects are all in the array, apart from each other and out of the allocator's
// reach, and every reference and root leads to one of them.
spec fn Heap.is_sound(self) -> Bool {
  array_size(0) <= @words.size <= array_size(max_blocks)
    and graph.is_whole(@array(), @objects, @mark)
    and graph.are_taken(@space, @objects)
    and @roots.is_valid()
    and tracer.are_roots(@objects, @roots)
    and tracer.are_entries(@objects, @arguments.entries)
}

// What a trace needs, which is less: `words` stands for the array, and no line has to be marked.
spec fn Heap.can_trace(self, words: [u32]) -> Bool {
  array_size(0) <= @words.size <= array_size(max_blocks)
    and graph.is_whole(words, @objects, @mark)
    and tracer.are_in_use(@space, @objects)
    and @roots.is_valid()
    and tracer.are_roots(@objects, @roots)
    and tracer.are_entries(@objects, @arguments.entries)
}

// Rules 1 and 2: whether every root leads to the same object as it did, and so does every reference
// in those, and so on, and all of them have the same tags and data.
spec fn Heap.keeps(self, earlier: Heap) -> Bool {
  graph.survives(earlier.array(), earlier.objects, @array(), @objects) and @keeps_roots(earlier)
}

spec fn Heap.keeps_roots(self, earlier: Heap) -> Bool {
  tracer.roots_follow(earlier.objects, earlier.roots, @objects, @roots)
    and tracer.entries_follow(
      earlier.objects, earlier.arguments.entries, @objects, @arguments.entries,
    )
}

// Whether a heap that was sound still is, has lost nothing, and has no new object.
spec fn Heap.is_intact(self, earlier: Heap) -> Bool {
  opaque

  not earlier.is_sound()
    or (@is_sound() and @keeps(earlier) and @objects.size == earlier.objects.size)
}

// Rule 6: whether the size is between the least size and the limit.
spec fn Heap.is_in_bounds(self) -> Bool { @sizing.least <= @space.blocks.size <= @sizing.limit }

spec fn Heap.keeps_size(self, earlier: Heap) -> Bool {
  @space.blocks.size == earlier.space.blocks.size
}

// What any number of collections come to: nothing is lost, the size stays, and no Ref that had
// expired is current again.
spec fn Heap.only_collects(self, earlier: Heap) -> Bool {
  @is_intact(earlier) and @epoch >= earlier.epoch and @keeps_size(earlier)
}

spec fn Heap.keeps_bounds(self, earlier: Heap) -> Bool {
  @sizing.least == earlier.sizing.least
    and @sizing.limit == earlier.sizing.limit
    and (not earlier.is_in_bounds() or @is_in_bounds())
}

// Whether nothing has changed but the limit, and which Refs are current.
spec fn Heap.differs_only_in_limit(self, earlier: Heap) -> Bool {
  identical(self, Heap { ..earlier, sizing: @sizing, epoch: @epoch })
    and @sizing.least == earlier.sizing.least
    and @sizing.lulls == earlier.sizing.lulls
}

// Whether a Ref is one that the heap could have returned: it has expired, or it leads to a live
// object. Each call claims this of the Refs that it returns, and keeps it true of all the others.
spec fn Heap.has_issued(self, object: Ref) -> Bool {
  id = graph.id_at(@objects, object.at)
  object.epoch < @epoch
    or (object.epoch == @epoch
      and id >= 0
      and object.known_refs <= @objects[id].shape.refs
      and object.at < @array().size
      and object.header == @array()[object.at])
}

spec fn Heap.has_issued_any(self, target: Ref?) -> Bool {
  if target is some(object) { @has_issued(object) } else { true }
}

spec fn Heap.accepts(self, object: Ref) -> Bool { @is_sound() and @has_issued(object) }

spec fn Heap.keeps_refs(self, earlier: Heap) -> Bool {
  every object: Ref { not earlier.has_issued(object) or @has_issued(object) }
}

// The object that a current Ref leads to.
spec fn Heap.object(self, object: Ref) -> Object {
  id = graph.id_at(@objects, object.at)
  if id >= 0 { @objects[id] } else { Object { at: -1, shape: Shape { refs: 0, data: 0 } } }
}

spec fn Heap.data_of(self, object: Ref) -> [u32] {
  require @accepts(object), @is_current(object)

  @array()[@object(object).data_start()..@object(object).data_end()]
}

spec fn is_current_or_none(target: Ref?, epoch: u64) -> Bool {
  if target is some(object) { object.epoch == epoch } else { true }
}

// What a reference to this target holds.
spec fn word_for(target: Ref?) -> u32 {
  if target is some(object) { object.at } else { null }
}

// Whether a Root is this heap's, and hasn't been removed.
spec fn Heap.has_root(self, root: Root) -> Bool { @roots.entry(@index_for(root)).at != null }

spec fn Heap.index_for(self, root: Root) -> Int { root.number - @id }

// Whether nothing has changed but this root, which now has this offset.
spec fn Heap.differs_only_at(self, earlier: Heap, root: Root, at: u32) -> Bool {
  entry = @roots.entry(@index_for(root))
  identical(self, Heap { ..earlier, roots: @roots })
    and entry.at == at
    and @roots.differs_only_at(earlier.roots, @index_for(root), entry)
}

// Whether nothing has changed but the array's words from `start` up to `end`.
spec fn Heap.differs_only_in(self, earlier: Heap, start: Int, end: Int) -> Bool {
  identical(self, Heap { ..earlier, words: @words })
    and @words.size == earlier.words.size
    and graph.differs_only_in(earlier.array(), @array(), start, end)
}

// Whether a Ref leads to an object with this tag and shape, which the earlier heap didn't have.
spec fn Heap.has_made(self, earlier: Heap, object: Ref, tag: u8, shape: Shape) -> Bool {
  @is_current(object) and @has_issued(object) and @is_new(earlier, object.at, tag, shape)
}

spec fn Heap.is_new(self, earlier: Heap, at: Int, tag: u8, shape: Shape) -> Bool {
  @objects.size == earlier.objects.size + 1
    and graph.id_at(@objects, at) == earlier.objects.size
    and @objects[earlier.objects.size] == Object { at, shape }
    and graph.fits(Object { at, shape }, @array().size)
    and @array()[at] == objects.header_for(tag, shape, @mark)
}

// Whether these words are set aside for a new object.
spec fn Heap.has_room(self, start: Int, words: Int) -> Bool {
  graph.is_clear(@objects, start, start + words)
    and (words > objects.max_small_words or space.is_in_one_block(start, words))
    and every word in start..start + words {
      @space.is_taken_for(word, words > objects.max_small_words)
    }
}

// The prover applies these two by itself, to chain one collection to the next.
proof fn intact_is_sound(earlier: Heap, heap: Heap) {
  about heap.is_intact(earlier)
  claim if heap.is_intact(earlier) and earlier.is_sound() { heap.is_sound() }
}

proof fn intact_twice(first: Heap, second: Heap, third: Heap) {
  about second.is_intact(first), third.is_intact(second)
  claim if second.is_intact(first) and third.is_intact(second) { third.is_intact(first) }

  if first.is_sound() and second.is_intact(first) and third.is_intact(second) {
    keeps_twice(first, second, third)
  }
}

proof fn keeps_twice(first: Heap, second: Heap, third: Heap) {
  require second.is_sound(), second.keeps(first), third.keeps(second)
  claim third.keeps(first)

  graph.id_is_unique(second.objects)
}

// A heap is intact if only its array has grown, or more of its space has been taken.
proof fn untouched_is_intact(earlier: Heap, heap: Heap) {
  require heap.objects == earlier.objects, heap.mark == earlier.mark
  require identical(heap.roots, earlier.roots), heap.arguments.entries == earlier.arguments.entries
  require heap.words.size <= max(earlier.words.size, array_size(max_blocks))
  require graph.differs_only_in(earlier.words, heap.words, 0, 0),
    space.keeps_taken(earlier.space, heap.space)
  claim heap.is_intact(earlier)
}

// A packed heap is ready for its trace, and has lost nothing.
proof fn packed_is_ready(earlier: Heap, heap: Heap, moves: Moves) {
  require earlier.is_sound(), earlier.space.blocks.size <= max_blocks
  require moves.carries(earlier.array(), earlier.space, heap.array(), heap.space)
  require heap.objects == graph.moved(earlier.objects, moves), heap.words.size == earlier.words.size
  require heap.roots.has_caught_up(earlier.roots, moves), heap.mark == earlier.mark
  require roots.have_moved(earlier.arguments.entries, heap.arguments.entries, moves)

  spec ahead = graph.caught_up(heap.array(), heap.objects, moves)
  claim heap.can_trace(ahead) and heap.objects.size == earlier.objects.size
  claim graph.survives(earlier.array(), earlier.objects, ahead, heap.objects)
  claim heap.keeps_roots(earlier)

  graph.packing_keeps(
    earlier.array(),
    earlier.space,
    heap.array(),
    heap.space,
    moves,
    earlier.objects,
    earlier.mark,
  )
  graph.id_is_unique(heap.objects)
}

proof fn traced_is_intact(first: Heap, packed: Heap, ahead: [u32], heap: Heap) {
  require graph.none_overlap(packed.objects),
    heap.is_sound(),
    heap.objects.size == first.objects.size
  require graph.survives(first.array(), first.objects, ahead, packed.objects)
  require graph.survives(ahead, packed.objects, heap.array(), heap.objects)
  require packed.keeps_roots(first), heap.keeps_roots(packed)
  claim heap.is_intact(first)

  graph.id_is_unique(packed.objects)
}

proof fn handed_out_is_room(earlier: Space, heap: Heap, start: Int, words: Int) {
  require graph.are_taken(earlier, heap.objects), space.hands_out(earlier, heap.space, start, words)
  claim heap.has_room(start, words)
}

// Writing an object in room that was set aside adds it, and changes no other.
proof fn filling_room(earlier: Heap, heap: Heap, at: Int, tag: u8, shape: Shape) {
  spec object = Object { at, shape }

  require earlier.is_sound(), earlier.has_room(object.start(), shape.words())
  require heap.objects == earlier.objects + [object], identical(heap.space, earlier.space)
  require heap.mark == earlier.mark, identical(heap.roots, earlier.roots)
  require heap.arguments.entries == earlier.arguments.entries
  require heap.words.size == earlier.words.size
  require graph.differs_only_in(earlier.array(), heap.array(), object.start(), object.end())
  require graph.is_stored(heap.array(), object, heap.mark),
    heap.array()[at] == objects.header_for(tag, shape, heap.mark)
  require every slot in object.start()..at {
    graph.is_reference(earlier.objects, heap.array()[slot])
  }

  claim heap.is_sound() and heap.keeps(earlier) and heap.is_new(earlier, at, tag, shape)
  claim every slot in object.start()..at {
    graph.follows(earlier.objects, heap.array()[slot], heap.objects, heap.array()[slot])
  }

  // The room is clear of every live object.
  graph.writing_elsewhere(
    earlier.array(),
    heap.array(),
    earlier.objects,
    heap.mark,
    object.start(),
    object.end(),
  )
}

// Writing a new object's data changes no other object.
proof fn filling_data(first: Heap, earlier: Heap, heap: Heap, at: Int, tag: u8, shape: Shape) {
  spec object = Object { at, shape }

  require earlier.is_sound(), earlier.keeps(first), earlier.is_new(first, at, tag, shape)
  require heap.differs_only_in(earlier, object.data_start(), object.data_end())

  claim heap.is_sound() and heap.keeps(first) and heap.is_new(first, at, tag, shape)
}

// `data` lends its words and so can't have claims. They go on these two callers.
internal fn read_data(heap: Heap, object: Ref) -> [u32] {
  claim heap.is_current(object)
  claim if heap.accepts(object) { result == heap.data_of(object) }

  heap.data(object)
}

internal fn write_data(edit heap: Heap, object: Ref, index: Int, value: u32) {
  spec is_sound = (old heap).accepts(object)
  spec word = (old heap).object(object).data_start() + index
  claim heap.is_current(object)
  claim if is_sound { heap.is_sound() and heap.keeps_refs(old heap) }

  // It changes that one word of the object's data, and nothing else.
  claim if is_sound {
    0 <= index < heap.object(object).shape.data
      and heap.array()[word] == value
      and heap.differs_only_in(old heap, word, word + 1)
  }

  heap.data(object)[index] = value
}
