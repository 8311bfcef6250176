// The terms in which a heap's claims are stated. None of this is built.

part of markregion

// The part of the array that offsets count from.
spec fn Heap.array(self) -> [u32] { @words[min(front_margin, @words.size)..] }

// Whether the live objects are all in the array, apart from each other and out of the allocator's
// reach, and every reference and root leads to one of them.
spec fn Heap.is_sound(self) -> Bool {
  @words.size >= front_margin
    and graph.is_whole(@array(), @objects, @mark)
    and graph.are_taken(@space, @objects)
    and are_roots(@objects, @roots)
    and are_vacant(@roots, @vacant_roots)
}

spec fn are_roots(all: [Object], roots: [RootEntry]) -> Bool {
  every index in 0..roots.size {
    id = graph.id_at(all, roots[index].at)
    roots[index].at == null or (id >= 0 and roots[index].refs <= all[id].shape.refs)
  }
}

spec fn are_vacant(roots: [RootEntry], vacant: [Size]) -> Bool {
  every one in 0..vacant.size {
    vacant[one] < roots.size
      and roots[vacant[one]].at == null
      and every other in 0..one { vacant[other] != vacant[one] }
  }
}

// Rules 1 and 2: whether every root leads to the same object as it did, and so does every reference
// in those, and so on, and all of them have the same tags and data.
spec fn Heap.keeps(self, earlier: Heap) -> Bool {
  graph.survives(earlier.array(), earlier.objects, @array(), @objects)
    and tracer.roots_follow(earlier.objects, earlier.roots, @objects, @roots)
}

// Whether a heap that was sound still is, has lost nothing, and has no new object.
spec fn Heap.is_intact(self, earlier: Heap) -> Bool {
  opaque

  not earlier.is_sound()
    or (@is_sound() and @keeps(earlier) and @objects.size == earlier.objects.size)
}

// Whether these words are set aside for a new object.
spec fn Heap.has_room(self, start: Int, words: Int) -> Bool {
  graph.is_clear(@objects, start, start + words)
    and (words > objects.max_small_words or space.is_in_one_block(start, words))
    and every word in start..start + words { @space.is_taken(word) }
}

proof fn intact_is_sound(earlier: Heap, heap: Heap) {
  about heap.is_intact(earlier)
  claim if heap.is_intact(earlier) and earlier.is_sound() { heap.is_sound() }

  unfold heap.is_intact(earlier)
}

proof fn intact_twice(first: Heap, second: Heap, third: Heap) {
  about second.is_intact(first), third.is_intact(second)
  claim if second.is_intact(first) and third.is_intact(second) { third.is_intact(first) }

  unfold second.is_intact(first)
  unfold third.is_intact(second)
  unfold third.is_intact(first)
  if first.is_sound() and second.is_intact(first) and third.is_intact(second) {
    graph.survives_twice(
      first.array(),
      first.objects,
      second.array(),
      second.objects,
      third.array(),
      third.objects,
    )
    graph.id_is_unique(second.objects)
  }
}

// A heap is intact if only its array has grown, or more of its space has been taken.
proof fn untouched_is_intact(earlier: Heap, heap: Heap) {
  require heap.objects == earlier.objects, heap.mark == earlier.mark
  require heap.roots == earlier.roots, heap.vacant_roots == earlier.vacant_roots
  require graph.differs_only_in(earlier.words, heap.words, 0, 0),
    space.keeps_taken(earlier.space, heap.space)
  claim heap.is_intact(earlier)

  unfold heap.is_intact(earlier)
  if earlier.is_sound() {
    graph.writing_elsewhere(earlier.array(), heap.array(), heap.objects, heap.mark, 0, 0)
  }
}

proof fn handed_out_is_room(earlier: Space, heap: Heap, start: Int, words: Int) {
  require graph.are_taken(earlier, heap.objects), space.hands_out(earlier, heap.space, start, words)
  claim heap.has_room(start, words)

  prove every id in 0..heap.objects.size {
    graph.is_clear_of(heap.objects[id], start, start + words)
  } by {
    word = max(start, heap.objects[id].start())
    prove not (heap.objects[id].is_alive() and heap.objects[id].has(word) and word < start + words)
  }
}
