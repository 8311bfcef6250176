// The rules as a caller sees them. They follow from the claims on each call, and check that those
// say enough.

part of markregion

// Where a caller gets to by following these references in turn. It's null if one isn't there.
spec fn Heap.reach(self, from: u32, path: [Int]) -> u32 {
  index = path.last() else return from
  at = @reach(from, path[..path.size - 1])
  id = graph.id_at(@objects, at)
  if at == null or id < 0 or not 0 <= index < @objects[id].shape.refs { return null }
  @array().get(at - 1 - index) else null
}

// The count of references, the tag and the data of the object that has this offset.
spec fn Heap.contents(self, at: u32) -> (Int, u8, [u32])? {
  object = try @objects.get(graph.id_at(@objects, at))
  if not graph.fits(object, @array().size) { return none }
  (
    object.shape.refs,
    objects.tag_of(@array()[at]),
    @array()[object.data_start()..object.data_end()],
  )
}

proof fn path_follows(earlier: Heap, heap: Heap, root: Int, path: [Int]) {
  require earlier.is_sound(), heap.is_sound(), heap.keeps(earlier)
  claim graph.follows(
    earlier.objects,
    earlier.reach(earlier.roots.entry(root).at, path),
    heap.objects,
    heap.reach(heap.roots.entry(root).at, path),
  )

  if path.size > 0 { path_follows(earlier, heap, root, path[..path.size - 1]) }
  graph.id_is_unique(heap.objects)
}

// Rule 1: after a collection or an allocation, even one that was refused, any path from a root
// leads to the same tag and data as before.
internal proof fn nothing_reachable_is_lost(earlier: Heap, heap: Heap, root: Int, path: [Int]) {
  require earlier.is_sound(), heap.is_sound(), heap.keeps(earlier)

  spec was = earlier.reach(earlier.roots.entry(root).at, path)
  spec now = heap.reach(heap.roots.entry(root).at, path)
  claim (now == null) == (was == null)
  claim was == null
    or (earlier.contents(was) is not none and heap.contents(now) == earlier.contents(was))

  path_follows(earlier, heap, root, path)
  graph.id_is_unique(heap.objects)
}

// Rule 2: two paths lead to one object afterward exactly if they did before.
internal proof fn nothing_is_split_or_merged(
  earlier: Heap,
  heap: Heap,
  root: Int,
  path: [Int],
  other_root: Int,
  other_path: [Int],
) {
  require earlier.is_sound(), heap.is_sound(), heap.keeps(earlier)
  claim (heap.reach(heap.roots.entry(root).at, path)
      == heap.reach(heap.roots.entry(other_root).at, other_path))
    == (earlier.reach(earlier.roots.entry(root).at, path)
      == earlier.reach(earlier.roots.entry(other_root).at, other_path))

  path_follows(earlier, heap, root, path)
  path_follows(earlier, heap, other_root, other_path)
}

// Rule 3: writing one object's data changes no other object.
internal fn write_is_private(
  edit heap: Heap,
  object: Ref,
  other: Ref,
  index: Int,
  value: u32,
) -> Bool {
  claim if (old heap).accepts(object) and (old heap).accepts(other) { result }

  if heap.offset(object) == heap.offset(other) { return true }
  (tag, data) = (heap.tag(other), copy heap.data(other))
  write_data(edit heap, object, index, value)
  heap.tag(other) == tag and heap.data(other) == data
}

// Rule 6: whatever a path from a root leads to lies inside the present size.
internal proof fn nothing_is_outside(heap: Heap, root: Int, path: [Int]) {
  require heap.is_sound()

  spec at = heap.reach(heap.roots.entry(root).at, path)
  claim at == null
    or (heap.objects.get(graph.id_at(heap.objects, at)) is some(object)
      and 0 <= object.start()
      and object.end() * word_bytes <= heap.space.blocks.size * block_bytes)
}

// The claims fit together: from a new heap on, each call leaves what the next one relies on.
internal fn bus_keeps_its_route(bytes: Capacity, stops: [u32], garbage: Size) -> Bool {
  claim if succeeds { result }

  var heap = Heap.new(bytes)
  route = heap.allocate(1, [], stops)
  bus = heap.add_root(heap.allocate(2, [route], []))
  spec earlier = heap
  _ = heap.allocate_blank(0, 0, garbage) catch _ { heap.root(bus) }
  spec allocated = heap
  heap.collect()
  proof {
    keeps_twice(earlier, allocated, heap)
    nothing_reachable_is_lost(earlier, heap, heap.index_for(bus), [0])
  }

  heap.ref(heap.root(bus), 0) is some(found)
    and heap.tag(found) == 1
    and read_data(heap, found) == stops
}
