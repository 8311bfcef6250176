// The kinds of collection that a heap runs. None of them changes its size, and
// collector/policy.stet says which blocks each one evacuates.

part of markregion

fn Heap.collect_by(edit self, plan: Plan) {
  // This holds for any plan, so no slip in the policy can lose an object.
  claim @is_intact(old self)
  claim @epoch > old @epoch and @stats.collections == old @stats.collections + 1
  claim @keeps_size(old self)

  @roots.tidy()
  if not plan.blocks.is_empty() {
    most_taken = min(policy.most_needed(plan.blocks.size), @space.free_blocks - plan.keep_free)
    @fill_to(@space.extent_after(most_taken))
  }

  spec grown = self
  @trace(plan, Moves.nothing())
  prove @is_intact(grown)
}

// Runs a collection, in an array that has grown far enough for the plan.
fn Heap.trace(edit self, plan: Plan, take moves: Moves) {
  spec was = graph.caught_up((old self).array(), old @objects, old moves)
  claim if (old self).can_trace(was) {
    @is_sound()
      and @objects.size == (old @objects).size
      and graph.survives(was, old @objects, @array(), @objects)
      and @keeps_roots(old self)
  }

  claim @epoch > old @epoch and @stats.collections == old @stats.collections + 1
  claim @keeps_size(old self)

  @epoch += 1
  @mark = objects.other_mark(@mark)
  @space.begin_collection(plan.blocks)
  counts = tracer.trace(
    edit @words[front_margin..],
    edit @space,
    edit @roots,
    edit @arguments,
    edit @objects,
    @mark,
    plan.keep_free,
    moves,
  )
  @space.sweep()
  @stats.collections += 1
  @stats.live_objects = counts.live
  @stats.live_bytes = @space.live_words() * word_bytes
  @stats.evacuated += counts.evacuated
  @stats.stranded += counts.stranded
}

// Evacuates the sparse blocks, straight after a collection. Returns whether fewer are left. It may
// take several rounds of that to free a block.
fn Heap.compact(edit self) -> Bool {
  claim @only_collects(old self)

  plan = policy.compaction(@space)
  sparse_before = policy.sparse_count(@space)
  if not plan.blocks.is_empty() { @collect_by(plan) }
  policy.sparse_count(@space) < sparse_before
}

// Compacts until at most one block is sparse.
fn Heap.compact_fully(edit self) {
  claim @only_collects(old self)

  while policy.sparse_count(@space) >= 2 and @compact() {}
}

// Closes up blocks that compaction leaves alone, for a heap that's to shrink to this many. Returns
// whether that freed enough to be worth another round.
fn Heap.squeeze(edit self, block_count: Size) -> Bool {
  claim @only_collects(old self)

  plan = policy.squeeze(@space, block_count) else return false
  free_before = @space.free_blocks
  @collect_by(plan)
  policy.has_paid(plan, @space.free_blocks - free_before)
}

// Moves small objects out of the way of large ones. Returns whether the lowest of them rose.
fn Heap.lift(edit self) -> Bool {
  claim @only_collects(old self)

  plan = policy.lift(@space)
  lowest_before = @space.lowest_small_block()
  if not plan.blocks.is_empty() { @collect_by(plan) }
  @space.lowest_small_block() > lowest_before
}

// Puts the large objects side by side and the free blocks together, straight after a collection.
fn Heap.pack(edit self, layout: Layout) {
  claim @is_intact(old self)
  claim @epoch > old @epoch and @keeps_size(old self)

  @waste.note_packing(@space)
  @fill_to(@space.blocks.size)
  spec grown = self
  moves = packing.pack(edit @words[front_margin..], edit @space, layout)
  @objects = proof_only(graph.moved(@objects, moves))
  @roots.catch_up(moves)
  @arguments.catch_up(moves)

  spec packed = self
  spec ahead = graph.caught_up(@array(), @objects, moves)
  proof if grown.is_sound() { packed_is_ready(grown, packed, moves) }
  @trace(Plan { blocks: [], keep_free: 0 }, moves)
  proof if grown.is_sound() { traced_is_intact(grown, packed, ahead, self) }
}
