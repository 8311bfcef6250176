// Lets the tests in tests/ reach what the policy seldom does by itself.

// Collects, and evacuates the small blocks that `is_chosen` picks into at most this many free ones.
internal fn evacuate(edit heap: Heap, destinations: Size, is_chosen: fn(Int) -> Bool) {
  var blocks = List<Int>()
  for index, block in heap.space.blocks {
    if block.kind == :small and is_chosen(index) { blocks.push(index) }
  }

  heap.collect_by(Plan { blocks, keep_free: max(heap.space.free_blocks - destinations, 0) })
}

// Collects, and then packs the heap whether it needs it or not.
internal fn pack(edit heap: Heap) {
  heap.collect()
  heap.pack(:free_in_middle)
}

// How many roots a collection has to look at, whether they have an object or not.
internal fn roots_to_trace(heap: Heap) -> Int { heap.roots.near.size + heap.roots.far.size }
