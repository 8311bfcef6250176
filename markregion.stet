// A garbage-collected heap inside one large array.
//
// An object has a tag, some references to other objects, and some 32-bit words of data. It lives
// for as long as a root leads to it.

pub module

import ./collector/lines { block_words, word_bytes }
import ./collector/objects { Mark, Shape, null }
import ./collector/policy { Plan }
import ./collector/space { Space }
import ./collector/tracer

const block_bytes = block_words * word_bytes

// A heap's size in bytes, from 32 KiB to 8 GiB, which is as far as an offset reaches.
pub type Capacity = Int where 4 * block_bytes <= it <= objects.max_heap_words * word_bytes

// Refers to an object until the heap's next `allocate`, `allocate_blank` or `collect`. Any of those
// may move or free the object, so using the Ref after one panics. It does so even if nothing moved,
// so that the mistake shows up in the first test and not once in a million allocations.
//
// Nothing ties a Ref to one heap, so use it only with the heap that it came from.
pub type Ref { at: u32, epoch: u64 }

// Keeps an object alive, and follows it when it moves, until it's given to `remove_root`. Dropping
// a Root without that keeps its object for as long as the heap.
pub unique type Root { index: Size }

pub data Stats {
  collections: Int = 0,
  live_objects: Int = 0,  // What the last collection found.
  live_bytes: Int = 0,    // The size of those, with their headers.
  evacuated: Int = 0,     // How many times an object has been moved.
  stranded: Int = 0,      // How many times one stayed because evacuation had run out of room.
}

// There was no room for an object. Everything that's reachable is still there.
pub data OutOfMemory { ref_count: Size, data_count: Size }

OutOfMemory is Shown {
  fn text(self) -> Text {
    "the heap has no room for an object of {@ref_count} references and {@data_count} data words"
  }
}

pub type Heap {
  words: List<u32>,
  space: Space,
  roots: List<u32> = [],  // A vacant one is null.
  vacant_roots: List<Size> = [],
  pub readonly stats: Stats = Stats {},
  mark: Mark = 0,  // Every object has this mark, except during a collection.
  epoch: u64 = 0,  // Counts the calls that may have moved objects.
}

// Makes an empty heap. Its size is rounded down to whole blocks of 8 KiB, and never changes.
pub fn Heap.new(bytes: Capacity) -> Heap {
  block_count = bytes / block_bytes
  Heap {
    words: List.filled(block_count * block_words, u32(0)),
    space: Space.new(block_count, policy.reserve(block_count)),
  }
}

// Makes an object with these references and this data, and collects first if there's no room. The
// objects in `refs` are kept through that, so they need no roots. The tag is yours to give a
// meaning to.
pub inline fn Heap.allocate(edit self, tag: u8, refs: [Ref?], data: [u32]) -> Ref
    fails OutOfMemory {
  shape = Shape { refs: refs.size, data: data.size }
  start = @space.allocate(shape.words()) else return @collect_and_allocate(tag, refs, data)
  @initialize(start, tag, refs, data)
}

fn Heap.collect_and_allocate(edit self, tag: u8, refs: [Ref?], data: [u32]) -> Ref
    fails OutOfMemory {
  shape = Shape { refs: refs.size, data: data.size }
  root_count = @roots.size
  for target in refs { @roots.push(@encode(target)) }
  room = @make_room(shape)
  survivors = @roots.split_off(root_count).map(word => @decode(word))
  @initialize(room else fail no_room_for(shape), tag, survivors, data)
}

inline fn Heap.initialize(edit self, start: Int, tag: u8, refs: [Ref?], data: [u32]) -> Ref {
  shape = Shape { refs: refs.size, data: data.size }
  at = objects.write_header(edit @words, start, tag, shape, @mark)
  for index, target in refs { @words[at + 1 + index] = @encode(target) }
  for index, word in data { @words[at + 1 + refs.size + index] = word }
  @expire_all_but(at)
}

// Makes an object whose references are none and whose data is zeros.
pub fn Heap.allocate_blank(edit self, tag: u8, ref_count: Size, data_count: Size) -> Ref
    fails OutOfMemory {
  shape = Shape { refs: ref_count, data: data_count }
  start = @space.allocate(shape.words()) else @make_room(shape) else fail no_room_for(shape)
  at = objects.write_header(edit @words, start, tag, shape, @mark)
  data_start = at + 1 + ref_count
  @words[at + 1..data_start].fill(null)
  @words[data_start..data_start + data_count].fill(0)
  @expire_all_but(at)
}

pub inline fn Heap.tag(self, object: Ref) -> u8 { objects.tag_of(@words[@offset(object)]) }

pub inline fn Heap.ref_count(self, object: Ref) -> Int {
  objects.ref_count(@words, @offset(object))
}

// Follows one of an object's references. An index that it doesn't have panics.
pub inline fn Heap.ref(self, object: Ref, index: Int) -> Ref? {
  @decode(@words[@slot(object, index)])
}

pub inline fn Heap.set_ref(edit self, object: Ref, index: Int, target: Ref?) {
  @words[@slot(object, index)] = @encode(target)
}

// Returns the object's data itself and not a copy, so `heap.data(car)[0] += 1` changes it.
pub inline fn Heap.data(self, object: Ref) -> edit [u32] {
  at = @offset(object)
  start = at + 1 + objects.ref_count(@words, at)
  @words[start..start + objects.data_count(@words, at)]
}

// Returns where an object is in the array, in words. Two Refs lead to the same object exactly when
// their offsets are equal. An offset may change whenever Refs expire.
pub inline fn Heap.offset(self, object: Ref) -> Int {
  if not @is_current(object) { panic("this Ref has expired: keep the object in a root") }
  Int(object.at)
}

// Whether a Ref may still be used.
pub inline fn Heap.is_current(self, object: Ref) -> Bool { object.epoch == @epoch }

// Registers a root, which keeps the object and all that it leads to.
pub fn Heap.add_root(edit self, object: Ref) -> Root {
  root = Root { index: @vacant_roots.pop() else @roots.size }
  if root.index == @roots.size { @roots.push(null) }
  @set_root(root, object)
  root
}

// Returns a fresh Ref to a root's object.
pub inline fn Heap.root(self, root: Root) -> Ref {
  @decode(@roots[root.index]) else panic("this Root is from another heap")
}

pub inline fn Heap.set_root(edit self, root: Root, object: Ref) {
  @roots[root.index] = @encode(object)
}

pub fn Heap.remove_root(edit self, take root: Root) {
  @roots[root.index] = null
  @vacant_roots.push(root.index)
}

// Frees whatever no root leads to. Allocation does this by itself when it has to.
pub fn Heap.collect(edit self) { @collect_by(policy.guess(@space)) }

fn Heap.collect_by(edit self, plan: Plan) {
  @epoch += 1
  @mark = objects.other_mark(@mark)
  @space.begin_collection(plan.blocks)
  counts = tracer.trace(edit @words, edit @space, edit @roots, @mark, plan.keep_free)
  @space.sweep()
  @stats.collections += 1
  @stats.live_objects = counts.live
  @stats.live_bytes = @space.live_words() * word_bytes
  @stats.evacuated += counts.evacuated
  @stats.stranded += counts.stranded
}

// Collects, and then returns the start of the room for an object, if there is any.
fn Heap.make_room(edit self, shape: Shape) -> Int? {
  words = shape.words()
  @collect()
  while policy.is_fragmented(@space, words) and @compact() {}

  // A heap with unused room but no hole for a small object counts as fragmented, so all that can be
  // done for one has been.
  if not shape.is_large() { return @space.allocate(words) }

  if policy.is_scattered(@space) { _ = @lift() }
  @allocate_or_retry(words, (edit heap) => heap.compact())
    else @allocate_or_retry(words, (edit heap) => heap.lift())
}

// Tries a remedy until there's room, or until it returns false to say that more of it won't help.
fn Heap.allocate_or_retry(edit self, words: Int, remedy: fn(edit Heap) -> Bool) -> Int? {
  loop {
    if @space.allocate(words) is some(start) { return start }
    if not remedy(edit self) { return @space.allocate(words) }
  }
}

// Packs sparse blocks together, straight after a collection. Returns whether that freed any.
fn Heap.compact(edit self) -> Bool {
  plan = policy.compaction(@space)
  free_before = @space.free_blocks
  if not plan.blocks.is_empty() { @collect_by(plan) }
  @space.free_blocks > free_before
}

// Moves small objects out of the way of large ones. Returns whether the lowest of them rose.
fn Heap.lift(edit self) -> Bool {
  plan = policy.lift(@space)
  lowest_before = @space.lowest_small_block()
  if not plan.blocks.is_empty() { @collect_by(plan) }
  @space.lowest_small_block() > lowest_before
}

// Ends an allocation: every earlier Ref expires, and the new object gets one.
inline fn Heap.expire_all_but(edit self, at: Int) -> Ref {
  @epoch += 1
  Ref { at: u32(at), epoch: @epoch }
}

inline fn Heap.slot(self, object: Ref, index: Int) -> Int {
  if not 0 <= index < @ref_count(object) { panic("the object has no reference at this index") }
  @offset(object) + 1 + index
}

inline fn Heap.encode(self, target: Ref?) -> u32 {
  if target is some(object) { u32(@offset(object)) } else { null }
}

inline fn Heap.decode(self, word: u32) -> Ref? {
  if word == null { none } else { Ref { at: word, epoch: @epoch } }
}

fn no_room_for(shape: Shape) -> OutOfMemory {
  OutOfMemory { ref_count: shape.refs, data_count: shape.data }
}
