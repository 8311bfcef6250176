// A garbage-collected heap inside one large array.
//
// An object has a tag, some references to other objects, and some 32-bit words of data. It lives
// for as long as a root leads to it.
//
// This file has the calls. The steps behind them are in heap/, and the terms of their claims are in
// rules.stet.

pub module

part heap/collecting, heap/making_room, heap/resizing, rules, promises

import ./collector/arguments { Arguments }
import ./collector/graph { Object }
import ./collector/lines { block_words, word_bytes }
import ./collector/lists
import ./collector/objects { Mark, Shape, null }
import ./collector/packing { Layout, Moves }
import ./collector/policy { Plan }
import ./collector/room
import ./collector/roots { RootEntry, Roots }
import ./collector/sizing { Sizing }
import ./collector/space { Space }
import ./collector/tracer
import ./collector/waste { Miss, Waste }

const block_bytes = block_words * word_bytes
const max_blocks = objects.max_heap_words / block_words

// The array has unused words at each end, as many as the counts in a header can reach. So once an
// object's offset has been checked, nothing inside the object needs another check against the
// array.
const front_margin: Int = 1024
const back_margin: Int = 8192

// A heap's size in bytes, from 32 KiB to 8 GiB, which is as far as an offset reaches.
pub type Capacity = Int where 4 * block_bytes <= it <= max_blocks * block_bytes

// Refers to an object until the heap's next `allocate`, `allocate_blank`, `collect`, `trim` or
// `set_limit`. Any of those may move or free the object, so using the Ref after one panics. It does
// so even if nothing moved, so that the mistake shows up in the first test and not once in a
// million allocations.
//
// Giving it to another heap panics too, unless the two heaps drew the same random number.
pub type Ref {
  at: u32,
  known_refs: u32,  // It has at least this many references. Only a wide object can have more.
  header: u32,  // A copy, so that it isn't read and checked again after each write to the array.
  epoch: u64,
} where Int(known_refs) <= Int(at) + front_margin

// Keeps an object alive, and follows it when it moves, until it's given to `remove_root`. Dropping
// a Root without that keeps its object for as long as the heap. Giving it to another heap panics,
// unless the two heaps drew the same random number.
pub unique type Root {
  number: u64,  // Its heap's id plus its index, so one test checks both.
}

pub data Stats {
  collections: Int = 0,
  live_objects: Int = 0,  // What the last collection found.
  live_bytes: Int = 0,    // The size of those, with their headers.
  evacuated: Int = 0,     // How many times an object has been moved.
  stranded: Int = 0,      // How many times one stayed because evacuation had run out of room.
  growths: Int = 0,       // How many times the heap has grown.
  shrinks: Int = 0,       // How many times it has shrunk, by itself, in a trim or for a limit.
}

// There was no room for an object. Everything that's reachable is still there.
pub data OutOfMemory { ref_count: Size, data_count: Size }

OutOfMemory is Shown {
  fn text(self) -> Text {
    "the heap has no room for an object of {@ref_count} references and {@data_count} data words"
  }
}

// The live objects don't fit in the limit that was asked for. The heap still has all of them, and
// its old limit and size.
pub data LimitTooLow { limit: Int, live_bytes: Int }

LimitTooLow is Shown {
  fn text(self) -> Text {
    "the heap's {@live_bytes} live bytes don't fit in a limit of {@limit} bytes"
  }
}

// A heap can't be copied, since the copy would take the original's Refs and Roots for its own.
pub unique type Heap {
  words: List<u32>,
  space: Space,
  sizing: Sizing,
  roots: Roots = Roots.new(),
  arguments: Arguments = Arguments.new(),
  objects: ProofOnly<List<Object>> = proof_only([]),  // See collector/graph.stet.
  pub readonly stats: Stats = Stats {},
  mark: Mark = 0,              // Every object has this mark, except during a collection.
  waste: Waste = Waste.new(),  // Since the heap was last resized.

  // A random number, which epochs and roots count up from. So another heap's are nowhere near, and
  // telling them apart takes no test of its own. A counter would be surer, but only a package that
  // its users trust with all their rights can keep one.
  id: u64,
  epoch: u64,  // Rises at each call that may have moved objects.
}
  // A Ref that has expired never becomes current again.
  claim every pub method except [data] { @epoch >= old @epoch and @id == old @id }
  claim every pub method except [data, set_limit] { @keeps_bounds(old self) }

// Makes an empty heap of one size, which is both its least size and its limit. That's rounded down
// to whole blocks of 8 KiB.
pub fn Heap.new(bytes: Capacity) -> Heap uses Random {
  claim result.is_sound() and result.objects.is_empty()
  claim result.is_in_bounds() and result.sizing.least == result.sizing.limit

  Heap.between(bytes, bytes)
}

// Makes an empty heap that starts at its least size, and then follows its live data as far as the
// limit. Both are rounded down to whole blocks of 8 KiB. A least size above the limit panics.
pub fn Heap.between(least: Capacity, limit: Capacity) -> Heap uses Random {
  claim result.is_sound() and result.objects.is_empty()
  claim result.sizing.least == least / block_bytes and result.sizing.limit == limit / block_bytes
  claim result.is_in_bounds() and result.space.blocks.size == result.sizing.least

  if least > limit { panic("the heap's least size is above its limit") }
  block_count = least / block_bytes
  Heap.with_boundary(block_count, policy.first_boundary(block_count), limit / block_bytes)
}

// Makes every heap. Its sizes are in blocks. The tests call it directly, to give a tiny heap a
// boundary that has to rise, as a large heap's does.
internal fn Heap.with_boundary(block_count: Size, boundary: Size, limit: Size? = none) -> Heap {
  claim result.is_sound() and result.objects.is_empty()

  space = Space.new(block_count, room.reserve(block_count), boundary)
  sizing = Sizing { least: block_count, limit: limit else block_count }
  id = spread(Random.below(Int.max_value()))

  // The array is reserved now and filled as it's needed. The runtime gives huge pages to such a
  // list, but not to one that starts as zeros.
  var heap = Heap { words: [], space, sizing, id, epoch: id }
  heap.words.reserve_exact(heap.reservation())
  heap.fill_to(0)
  heap
}

// Takes numbers that are close, as a test's often are, to ids that are far apart. No two get the
// same one, since the factor is odd.
fn spread(number: Int) -> u64 { (u64(number) *% 0x9e37_79b9_7f4a_7c15) % (1 << 63) }

// Returns the heap's present size in bytes.
pub fn Heap.size(self) -> Int { @space.blocks.size * block_bytes }

// Returns how far the heap may grow, in bytes.
pub fn Heap.limit(self) -> Int { @sizing.limit * block_bytes }

// Makes an object with these references and this data, and collects first if there's no room. The
// objects in `refs` are kept through that, so they need no roots. The tag is yours to give a
// meaning to.
pub inline fn Heap.allocate(edit self, tag: u8, refs: [Ref?], data: [u32]) -> Ref
    fails OutOfMemory {
  spec is_sound = (old self).is_sound()
    and every target in refs { (old self).has_issued_any(target) }
  claim @epoch > old @epoch and every target in refs { is_current_or_none(target, old @epoch) }

  // Nothing is lost, even if there's no room.
  claim if is_sound { @is_sound() and @keeps(old self) }
  claim if is_sound and succeeds {
    @has_made(old self, result, tag, Shape { refs: refs.size, data: data.size })
      and @data_of(result) == data
      and every index in 0..refs.size {
        graph.follows(
          old @objects,
          word_for(refs[index]),
          @objects,
          @array()[result.at - 1 - index],
        )
      }
  }

  shape = Shape { refs: refs.size, data: data.size }
  if @bump(shape) is some(start) {
    spec bumped = self
    at = start + refs.size
    for index, target in refs {
      invariant every done in 0..index { is_current_or_none(refs[done], @epoch) }
      invariant if is_sound {
        every slot in at - index..at { @array()[slot] == word_for(refs[at - 1 - slot]) }
      }

      @words[front_margin + at - 1 - index] = encode(target, @epoch)
    }

    @words[front_margin + at] = objects.header_for(tag, shape, @mark)
    for index, word in data {
      invariant at + 1 + index <= @array().size
        and @array()[at + 1..at + 1 + index] == data[..index]

      @words[front_margin + at + 1 + index] = word
    }

    @record(at, shape)
    proof if is_sound {
      filling_room(bumped, self, at, tag, shape)
      keeps_twice(old self, bumped, self)
    }

    return @expire_all_but(at, tag, shape)
  }

  // The items are passed on one by one, so that a caller's short lists can stay in registers.
  spec missed = self
  for index, target in refs {
    invariant every done in 0..index {
      is_current_or_none(refs[done], @epoch)
        and @arguments.entries[missed.arguments.entries.size + done]
          == RootEntry { at: word_for(refs[done]) }
    }

    @arguments.push(encode(target, @epoch))
  }

  object = @expire_all_but(@allocate_elsewhere(tag, shape, refs.size), tag, shape)
  spec made = self
  edit object_data = @data(object)
  for index, word in data {
    invariant object_data[..index] == data[..index]

    object_data[index] = word
  }

  proof if is_sound { filling_data(old self, made, self, object.at, tag, shape) }
  object
}

// Makes an object whose references are none and whose data is zeros.
pub inline fn Heap.allocate_blank(edit self, tag: u8, ref_count: Size, data_count: Size) -> Ref
    fails OutOfMemory {
  spec is_sound = (old self).is_sound()
  claim @epoch > old @epoch

  // Nothing is lost, even if there's no room.
  claim if is_sound { @is_sound() and @keeps(old self) }
  claim if is_sound and succeeds {
    @has_made(old self, result, tag, Shape { refs: ref_count, data: data_count })
      and (every word in @data_of(result) { word == 0 })
      and every index in 0..ref_count { @array()[result.at - 1 - index] == null }
  }

  shape = Shape { refs: ref_count, data: data_count }
  if @bump(shape) is some(start) {
    spec bumped = self
    at = start + ref_count
    @words[front_margin + start..front_margin + at].fill(null)
    @words[front_margin + at] = objects.header_for(tag, shape, @mark)
    @words[front_margin + at + 1..front_margin + at + 1 + data_count].fill(0)
    @record(at, shape)
    proof if is_sound { filling_room(bumped, self, at, tag, shape) }

    return @expire_all_but(at, tag, shape)
  }

  object = @expire_all_but(@allocate_elsewhere(tag, shape, 0), tag, shape)
  spec made = self
  @data(object).fill(0)
  proof if is_sound { filling_data(old self, made, self, object.at, tag, shape) }
  object
}

// Returns the start of room for a small object, if it fits in the hole that's being filled.
inline fn Heap.bump(edit self, shape: Shape) -> Int? {
  claim @is_intact(old self)
  claim if result is some(start) {
    not shape.is_large() and 0 <= start < @words.size - array_size(0)
  }

  claim if result is some(start) and (old self).is_sound() { @has_room(start, shape.words()) }

  if shape.is_large() { return none }
  start = try @space.bump(shape.words())
  proof if (old self).is_sound() { handed_out_is_room(old @space, self, start, shape.words()) }
  if not is_inside(@words, start) { panic("a hole is outside the array") }
  Int(start)
}

// Tells the proofs of a new object.
inline fn Heap.record(edit self, at: Int, shape: Shape) {
  @objects = proof_only(@objects + [Object { at, shape }])
}

// Makes an object that doesn't fit at the cursor, apart from its data, and returns its offset. The
// last `given` arguments are released, and become its first references.
fn Heap.allocate_elsewhere(edit self, tag: u8, shape: Shape, given: Size) -> objects.Offset
    fails OutOfMemory {
  spec kept = old @arguments.entries.size - given
  spec is_sound = (old self).is_sound() and 0 <= kept and given <= shape.refs
  claim @epoch >= old @epoch and (succeeds or @epoch > old @epoch)
  claim @keeps_bounds(old self)
  claim if is_sound {
    @is_sound()
      and graph.survives((old self).array(), old @objects, @array(), @objects)
      and tracer.roots_follow(old @objects, old @roots, @objects, @roots)
      and tracer.entries_follow(
        old @objects,
        (old @arguments).entries[..kept],
        @objects,
        @arguments.entries,
      )
  }

  claim if is_sound and succeeds {
    @is_new(old self, result, tag, shape) and every index in 0..shape.refs {
      was = if index < given { (old @arguments).entries[kept + index].at } else { null }
      graph.follows(old @objects, was, @objects, @array()[result - 1 - index])
    }
  }

  start = @take_room(shape.words()) else @make_room(shape) else {
    @arguments.release(given)
    @epoch += 1
    fail OutOfMemory { ref_count: shape.refs, data_count: shape.data }
  }

  @fill_to(@space.extent)
  spec grown = self
  prove grown.is_intact(old self)
  edit words = @words[front_margin..]
  at = objects.write_header(edit words, start, tag, shape, @mark)
  words[start..at - given].fill(null)
  spec blank = words
  for index, target in @arguments.last(given) {
    invariant graph.differs_only_in(blank, words, at - index, at) and words.size == blank.size
    invariant every slot in at - index..at {
      slot >= 0 and words[slot] == @arguments.last(given)[at - 1 - slot].at
    }

    words[at - 1 - index] = target.at
  }

  @record(at, shape)
  proof if is_sound and at < objects.max_heap_words {
    filling_room(grown, self, at, tag, shape)
    keeps_twice(old self, grown, self)
  }

  @arguments.release(given)
  at
}

pub inline fn Heap.tag(self, object: Ref) -> u8 {
  claim @is_current(object)
  claim if @accepts(object) { result == objects.tag_of(@array()[object.at]) }

  check_current(object, @epoch)
  objects.tag_of(object.header)
}

pub inline fn Heap.ref_count(self, object: Ref) -> Int {
  claim @is_current(object)
  claim if @accepts(object) { result == @object(object).shape.refs }

  @check(object)
  objects.ref_count(@words, front_margin + object.at, object.header)
}

// Follows one of an object's references. An index that it doesn't have panics.
pub inline fn Heap.ref(self, object: Ref, index: Int) -> Ref? {
  claim @is_current(object)
  claim if @accepts(object) {
    0 <= index < @object(object).shape.refs and word_for(result) == @array()[object.at - 1 - index]
  }

  claim if @accepts(object) and result is some(target) {
    @is_current(target) and @has_issued(target)
  }

  at = @words[@slot(object, index)]
  if not is_inside(@words, at) {
    if at != null { panic("an object is outside the array") }
    return none
  }

  header = @words[front_margin + at]
  Ref { at, known_refs: u32(objects.refs_field(header)), header, epoch: @epoch }
}

pub inline fn Heap.set_ref(edit self, object: Ref, index: Int, target: Ref?) {
  spec is_sound = (old self).accepts(object) and (old self).has_issued_any(target)
  spec word = object.at - 1 - index
  claim @is_current(object) and is_current_or_none(target, @epoch)
  claim if is_sound { @is_sound() and @keeps_refs(old self) }

  // It changes that one reference, and nothing else.
  claim if is_sound {
    0 <= index < @object(object).shape.refs
      and @array()[word] == word_for(target)
      and @differs_only_in(old self, word, word + 1)
  }

  slot = @slot(object, index)
  @words[slot] = encode(target, @epoch)
}

// Returns the object's data itself and not a copy, so `heap.data(car)[0] += 1` changes it.
pub inline fn Heap.data(self, object: Ref) -> edit [u32] {
  @check(object)
  objects.data_of(edit @words, front_margin + object.at, object.header)
}

// Returns where an object starts in the array, in words. Two Refs lead to the same object exactly
// when their offsets are equal. An offset may change whenever Refs expire, but a large object's
// doesn't in `collect`.
pub inline fn Heap.offset(self, object: Ref) -> Int {
  claim @is_current(object)
  claim if @accepts(object) { result == @object(object).start() }

  object.at - @ref_count(object)
}

// Whether a Ref may still be used.
pub inline fn Heap.is_current(self, object: Ref) -> Bool { object.epoch == @epoch }

// Registers a root, which keeps the object and all that it leads to.
pub fn Heap.add_root(edit self, object: Ref) -> Root {
  claim @is_current(object)

  // It never takes the place of a root that's in use.
  claim if (old self).accepts(object) {
    @is_sound()
      and not (old self).has_root(result)
      and @differs_only_at(old self, result, object.at)
  }

  Root { number: @id + u64(@roots.add(@entry_for(object))) }
}

// Returns a fresh Ref to a root's object.
pub inline fn Heap.root(self, root: Root) -> Ref {
  claim if @is_sound() and @has_root(root) {
    result.at == @roots.entry(@index_for(root)).at and @is_current(result) and @has_issued(result)
  }

  entry = @roots.get(@index_of(root))
  if not is_inside(@words, entry.at) { panic("an object is outside the array") }
  Ref {
    at: entry.at,
    known_refs: entry.refs,
    header: @words[front_margin + entry.at],
    epoch: @epoch,
  }
}

pub inline fn Heap.set_root(edit self, root: Root, object: Ref) {
  claim @is_current(object)
  claim if (old self).accepts(object) and (old self).has_root(root) {
    @is_sound() and @differs_only_at(old self, root, object.at)
  }

  @roots.set(@index_of(root), @entry_for(object))
}

pub fn Heap.remove_root(edit self, take root: Root) {
  claim if (old self).is_sound() and (old self).has_root(root) {
    @is_sound() and @differs_only_at(old self, root, null)
  }

  @roots.remove(@index_of(root))
}

inline fn Heap.entry_for(self, object: Ref) -> RootEntry {
  RootEntry { at: object.at, refs: u32(@ref_count(object)) }
}

// For another heap's Root, this is an index that no root has.
inline fn Heap.index_of(self, root: Root) -> Int { Int.wrap(root.number -% @id) }

// Frees whatever no root leads to. Allocation does this by itself when it has to.
pub fn Heap.collect(edit self) {
  claim @is_intact(old self)
  claim @epoch > old @epoch and @stats.collections == old @stats.collections + 1
  claim @keeps_size(old self) and @sizing == old @sizing

  @collect_by(policy.guess(@space))
}

// Collects, and shrinks the heap to fit what's left, though not below its least size. That may move
// any object.
pub fn Heap.trim(edit self) {
  claim @is_intact(old self)
  claim @epoch > old @epoch
  claim @space.blocks.size <= old @space.blocks.size

  @collect()
  wanted = @sizing.shrunk(@space.blocks.size, @space.live_words())
  if wanted < @space.blocks.size { @shrink(wanted) } else { @arguments.trim() }
}

// Gives the heap a new limit, rounded down to whole blocks of 8 KiB. One below the least size
// panics. One below the present size collects and shrinks the heap at once, which may move any
// object. That fails if the live objects don't fit. Refs expire in every case.
pub fn Heap.set_limit(edit self, bytes: Capacity) fails LimitTooLow {
  // Nothing is lost, even if the limit is too low.
  claim @is_intact(old self)
  claim @epoch > old @epoch and @sizing.least == old @sizing.least
  claim if (old self).is_in_bounds() { @is_in_bounds() }

  // The heap never stays above what it's been allowed, and a refusal leaves it as large as it was.
  claim if succeeds {
    @size() <= @limit() and @limit() == bytes - bytes % block_bytes
  }

  claim if fails { @sizing == old @sizing and @keeps_size(old self) }
  claim @stats.shrinks == old @stats.shrinks + Int(succeeds and bytes < (old self).size())

  claim if bytes >= (old self).size() { succeeds and @differs_only_in_limit(old self) }

  limit = bytes / block_bytes
  if limit < @sizing.least { panic("the heap's least size is above its limit") }

  @epoch += 1
  if limit < @space.blocks.size {
    @collect()
    wanted = Sizing { ..@sizing, limit }.shrunk(@space.blocks.size, @space.live_words())
    if not @compact_into(wanted) {
      fail LimitTooLow { limit: limit * block_bytes, live_bytes: @stats.live_bytes }
    }

    @shrink(wanted)
  }

  @sizing.limit = limit
}

// Ends an allocation: every earlier Ref expires, and the new object gets one.
inline fn Heap.expire_all_but(edit self, at: Int, tag: u8, shape: Shape) -> Ref {
  @epoch += 1
  header = objects.header_for(tag, shape, @mark)
  Ref { at: u32(at), known_refs: u32(objects.refs_field(header)), header, epoch: @epoch }
}

// Returns where one of an object's references is in `words`.
inline fn Heap.slot(self, object: Ref, index: Int) -> Int {
  claim @is_current(object)
  claim result == front_margin + object.at - 1 - index
  claim if @accepts(object) { 0 <= index < @object(object).shape.refs }

  @check(object)

  // As a u64, a negative index is too large, so it needs no test of its own.
  unsigned = u64.wrap(index)
  if unsigned < object.known_refs { return front_margin + object.at - 1 - Int(unsigned) }

  if not 0 <= index < objects.shape_of(@words, front_margin + object.at).refs <= object.at {
    panic("the object has no reference at this index")
  }

  front_margin + object.at - 1 - index
}

// Both tests repeat ones that were made with the Ref, so the compiler can usually drop them.
inline fn Heap.check(self, object: Ref) {
  check_current(object, @epoch)
  if not is_inside(@words, object.at) { panic("an object is outside the array") }
}

// Whether an offset is between the margins. Null isn't, so reaching an object takes one test.
inline fn is_inside(words: [u32], at: u32) -> Bool {
  Int(at) < words.size - (front_margin + back_margin)
}

inline fn encode(target: Ref?, epoch: u64) -> u32 {
  object = target else return null
  check_current(object, epoch)
  object.at
}

inline fn check_current(object: Ref, epoch: u64) {
  if object.epoch != epoch { panic("this Ref has expired, or is from another heap") }
}
