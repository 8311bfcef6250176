// Keeps track of which lines of the heap are in use, and hands out the rest. It deals only in
// offsets, and never touches the objects.
//
// A block holds either small objects or large ones. Large ones are taken from the bottom of the
// heap up to a boundary. Small ones are taken from the boundary up, and when those run out, from
// the boundary down. That keeps the free blocks together, and the top of a roomy heap untouched.

import ./lines { Run, all_lines, block_groups, block_lines, block_words, line_words }
import ./objects { max_heap_words, max_small_words }

// An object of more words than this is long.
const max_short_words = 64

// An object's class is the power of two that its size rounds up to.
const max_class = 9

// A block is `evacuating` during a collection that moves its objects out, and puts none in it.
pub type Kind = free | small | large | evacuating

pub data Block {
  kind: Kind = :free,
  live_words: u16 = 0,  // What the last collection found here.
}

// What's left of a hole that's being filled.
pub data Cursor { at: u32 = 0, end: u32 = 0 } where end <= max_heap_words

// New objects fill a hole from its end. An object is usually made after those that it refers to, so
// it's then followed directly by the header of the last of them, often in the same cache line.
pub inline fn Cursor.bump_down(edit self, words: Size) -> u32? {
  claim (result is none) == (old @end - old @at < words)
  claim @at == old @at and @end == if result is none { old @end } else { old @end - words }
  claim if result is some(start) { start == @end }

  start = Int(@end) - words
  if start < @at { return none }
  @end = u32(start)
  @end
}

// Evacuation meets objects in the opposite order, so it fills a block from its start.
pub inline fn Cursor.bump_up(edit self, words: Size) -> u32? {
  claim (result is none) == (old @end - old @at < words)
  claim @end == old @end and @at == if result is none { old @at } else { old @at + words }
  claim if result is some(start) { start == old @at }

  start = @at
  if Int(start) + words > @end { return none }
  @at = u32(Int(start) + words)
  start
}

// Where an object begins. Knowing its range saves a guard in each allocation.
type Start = u32 where it <= max_heap_words

pub type Space {
  pub readonly blocks: List<Block>,
  pub readonly used: List<u64>,  // The lines that were marked, or have been handed out since.
  pub readonly free_blocks: Int,
  pub readonly reserve: Int,  // Allocation leaves this many free blocks for evacuation.
  pub readonly boundary: Int = 0,
  pub readonly extent: Int = 0,  // No block from here up has been used since the last packing.
  cursor: Cursor = Cursor {},

  // A long object that doesn't fit at `cursor` goes here, so that it doesn't make the cursor skip
  // holes that smaller objects could fill.
  overflow: Cursor = Cursor {},

  // Where the searches go on from. No block from `free_below` up to `free_from` is free.
  free_below: Int = 0,
  free_from: Int = 0,

  // Short objects share one pass over the holes, which keeps them in the order that they were made
  // in. The holes that it skips are found later, by a pass for each class. These are lines.
  shared_from: Size = 0,
  class_from: [Size; max_class + 1] = [0; max_class + 1],
  large_from: Int = 0,
}
  claim @used.size == @blocks.size * block_groups
  claim 0 <= @extent <= @blocks.size
  claim every index in @extent..@blocks.size { @blocks[index].kind == :free }

  // No search can find what's left in a cursor, and the two have no word in common.
  claim is_set_aside(@blocks, @used, @cursor) and is_set_aside(@blocks, @used, @overflow)
  claim every word in Int(@cursor.at)..Int(@cursor.end) { not @overflow.has(word) }
  claim @shared_from % block_lines == 0 or is_of_kind(@blocks, @shared_from * line_words, :small)

pub fn Space.new(block_count: Size, reserve: Size, boundary: Size) -> Space {
  require boundary <= block_count

  var space = Space {
    blocks: List.filled(block_count, Block {}),
    used: List.filled(block_count * block_groups, u64(0)),
    free_blocks: block_count,
    reserve,
  }

  space.restart_searches(boundary)
  space
}

// Gives up the holes that are being filled, and starts every search afresh, with this boundary.
fn Space.restart_searches(edit self, boundary: Int) {
  (@cursor, @overflow) = (Cursor {}, Cursor {})
  (@shared_from, @class_from, @large_from) = (0, [0; max_class + 1], 0)
  (@boundary, @free_below, @free_from) = (boundary, boundary, boundary)
}

// Returns the start of room for a small object, if it fits in the hole that's being filled, or it's
// short and fits in a later one.
pub inline fn Space.bump(edit self, words: Size) -> u32? {
  proved require words <= max_small_words
  claim keeps_taken(old self, self)
  claim if result is some(start) { hands_out(old self, self, start, words) }

  @cursor.bump_down(words) else @bump_in_next_hole(words)
}

fn Space.bump_in_next_hole(edit self, words: Size) -> Start? {
  claim keeps_taken(old self, self)
  claim if result is some(start) { hands_out(old self, self, start, words) }

  if not 1 <= words <= max_short_words { return none }

  // The pass only stops partway through a block if that's a small one.
  if @shared_from % block_lines != 0
      and lines.take_nearby_hole(edit @used, @shared_from, words.ceil_div(line_words))
        is some(hole) {
    @shared_from = hole.end
    @cursor = Cursor { at: u32(hole.first * line_words), end: u32(hole.end * line_words) }
  } else {
    @cursor = try @take_next_hole(words)
  }

  @cursor.bump_down(words)
}

// Returns the start of some unused room, or none if it's time to collect.
pub fn Space.allocate(edit self, words: Int) -> Int? {
  claim keeps_taken(old self, self)
  claim if result is some(start) { hands_out(old self, self, start, words) }

  if words > max_small_words { return @allocate_large(words) }
  Int(try (@bump(words) else @allocate_elsewhere(words)))
}

fn Space.allocate_elsewhere(edit self, words: Size) -> u32? {
  proved require words <= max_small_words
  claim keeps_taken(old self, self)
  claim if result is some(start) { hands_out(old self, self, start, words) }

  if words <= max_short_words {
    @cursor = try @take_room(words)
    return @cursor.bump_down(words)
  }

  if @overflow.bump_down(words) is some(start) { return start }
  @overflow = try @take_room(words)
  @overflow.bump_down(words)
}

fn Space.take_next_hole(edit self, words: Int) -> Cursor? {
  claim keeps_taken(old self, self)
  claim if result is some(hole) { hands_out_hole(old self, self, hole) }

  hole = @take_hole(@shared_from, words)
  @shared_from = @line_after(hole)
  hole
}

// Takes a hole by the pass for the object's class, or else a free block.
fn Space.take_room(edit self, words: Int) -> Cursor? {
  claim keeps_taken(old self, self)
  claim if result is some(hole) { hands_out_hole(old self, self, hole) }

  class = u32(words - 1).bit_width()
  hole = @take_hole(@class_from[class], words)
  @class_from[class] = @line_after(hole)
  if hole is not none or @free_blocks <= @reserve { return hole }
  @take_free_block(all_lines)
}

// Takes the first hole from this line on that's long enough.
inline fn Space.take_hole(edit self, from: Size, words: Int) -> Cursor? {
  claim keeps_taken(old self, self)
  claim if result is some(hole) { hands_out_hole(old self, self, hole) and hole.at < hole.end }

  for index in from / block_lines..@extent {
    if @blocks[index].kind != :small { continue }

    hole =
      @find_hole(index, max(from, index * block_lines), words.ceil_div(line_words)) else continue
    (start, end) = (hole.first * line_words, hole.end * line_words)
    lines.mark(edit @used, start, end - start)
    return Cursor { at: u32(start), end: u32(end) }
  }

  none
}

// Where a pass goes on from. One that found nothing is over.
inline fn Space.line_after(self, hole: Cursor?) -> Size {
  if hole is some(found) { found.end / line_words } else { @blocks.size * block_lines }
}

// Returns the first hole in a block, from one of its lines on, that has at least `min_lines` lines.
pub inline fn Space.find_hole(self, block: Size, from: Size, min_lines: Int) -> Run? {
  claim if result is some(hole) {
    from <= hole.first < hole.end <= (block + 1) * block_lines
      and lines.is_unused(@used, hole.first, hole.end)
  }

  lines.find_hole(@used[..(block + 1) * block_groups], from, min_lines)
}

// Takes a free block for small objects.
pub fn Space.take_free_block(edit self, used: u64) -> Cursor {
  require @free_blocks > 0
  claim result.at % block_words == 0 and result.end == result.at + block_words
  claim keeps_taken(old self, self) and keeps_marks(old self, self)
  claim every word in Int(result.at)..Int(result.end) {
    not is_in_use(old @blocks, word) and is_of_kind(@blocks, word, :small)
  }

  claim if used == all_lines { hands_out_hole(old self, self, result) }

  while @free_from < @blocks.size and @blocks[@free_from].kind != :free { @free_from += 1 }
  var index = @free_from
  if index == @blocks.size {
    index = @blocks[..@free_below].find_last_where(block => block.kind == :free)
      else panic("a free block was counted, but isn't there")

    @free_below = index
  }

  @blocks[index] = Block { kind: :small }
  @used.chunk(index, block_groups).fill(used)
  @free_blocks -= 1
  @extent = max(@extent, index + 1)
  Cursor { at: u32(index * block_words), end: u32((index + 1) * block_words) }
}

// How far the extent can get by this many calls of `take_free_block`.
pub fn Space.extent_after(self, calls: Int) -> Int {
  var left = calls, end = @free_from
  while left > 0 and end < @blocks.size {
    if @blocks[end].kind == :free { left -= 1 }
    end += 1
  }

  max(@extent, end)
}

pub fn Space.raise_boundary(edit self, to: Int) {
  require @boundary <= to <= @blocks.size

  (@boundary, @free_below, @free_from) = (to, to, to)
}

// Adds free blocks at the top, or removes some that are above the extent.
pub fn Space.resize(edit self, block_count: Size, reserve: Size, boundary: Size) {
  require @extent <= block_count, boundary <= block_count
  claim @blocks.size == block_count and @extent == old @extent

  @restart_searches(boundary)
  @free_blocks += block_count - @blocks.size
  @reserve = reserve
  @blocks = resized(@blocks.take(), block_count, Block {})
  @used = resized(@used.take(), block_count * block_groups, 0)
}

// Cuts or pads a table to this size, and leaves it no spare room.
fn resized<T: Copy + Owned>(take items: List<T>, size: Size, padding: T) -> List<T> {
  if size < items.size { return copy items[..size] }

  items.reserve_exact(size - items.size)
  items.grow_to(size, padding)
  items
}

// A large object takes a run of whole lines, which may cross blocks.
fn Space.allocate_large(edit self, words: Int) -> Int? {
  proved require words > max_small_words
  claim keeps_taken(old self, self)
  claim if result is some(start) { hands_out(old self, self, start, words) }

  first_line = try @find_large_room(words)
  start = first_line * line_words
  prove every word in start..start + words { @suits_large(word / line_words) }
  for_each_piece(start, words, (piece, _) => {
    invariant every index in 0..@blocks.size {
      (old @blocks)[index].kind == :free or @blocks[index].kind != :free
    }

    invariant start <= piece and keeps_kinds(old @blocks, @blocks)
    invariant every word in start..piece { is_of_kind(@blocks, word, :large) }

    @large_from = piece / block_words
    edit block = @blocks[@large_from]
    if block.kind == :free { @free_blocks -= 1 }
    @extent = max(@extent, @large_from + 1)
    block.kind = :large
  })

  lines.mark(edit @used, start, words)
  start
}

// Returns the line at which a large object would start, if there's room for it.
pub inline fn Space.find_large_room(self, words: Int) -> Int? {
  line_count = words.ceil_div(line_words)
  @find_large_run(@large_from, line_count) else @find_large_run(0, line_count)
}

// Returns the first line of the lowest run of unused lines in large and free blocks, that leaves
// the reserve alone.
fn Space.find_large_run(self, from_block: Int, line_count: Int) -> Int? {
  claim if result is some(first) {
    first >= 0 and every line in first..first + line_count { @suits_large(line) }
  }

  spare = @free_blocks - @reserve
  var run_start = 0, run_end = 0, free_in_run = 0
  for index in from_block..@boundary {
    invariant 0 <= run_start and run_end <= max(index, 0) * block_lines

    block = @blocks[index]
    if block.kind == :small { continue }

    var from = index * block_lines
    while @find_hole(index, from, 1) is some(hole) {
      invariant 0 <= run_start and run_end <= from
      invariant index * block_lines <= from <= (index + 1) * block_lines
      invariant every line in run_start..run_end { @suits_large(line) }

      if hole.first != run_end { (run_start, free_in_run) = (hole.first, 0) }
      if block.kind == :free {
        free_in_run += 1
        if free_in_run > spare { break }
      }

      run_end = hole.end
      if run_end - run_start >= line_count { return run_start }
      from = hole.end
    }
  }

  none
}

// Returns where the lowest run of this many words starts that has no large object in it, whatever
// small ones it has.
pub fn Space.find_gap(self, words: Int) -> Int? {
  var first = 0
  for index in 0..@boundary {
    var from = index * block_lines
    end = from + block_lines
    if @blocks[index].kind != :large {
      if (end - first) * line_words >= words { return first * line_words }
      continue
    }

    while @find_hole(index, from, 1) is some(hole) {
      if hole.first != from { first = hole.first }
      if (hole.end - first) * line_words >= words { return first * line_words }
      from = hole.end
    }

    if from != end { first = end }
  }

  none
}

// Cuts a range at the ends of blocks, and calls `visit` with the start and size of each piece.
inline fn for_each_piece(start: Int, words: Int, visit: fn(Int, Int)) {
  var at = start
  while at < start + words {
    piece_words = min(block_words - at % block_words, start + words - at)
    visit(at, piece_words)
    at += piece_words
  }
}

// Forgets what's in use, so that a trace can say. Nothing may be allocated until `sweep`. To keep
// evacuation out of a free block, list it with those to evacuate. It has to be below the boundary,
// where `extent_after` doesn't count on it.
pub fn Space.begin_collection(edit self, evacuate: [Int]) {
  require every index in evacuate {
    @blocks[index].kind == :small or (@blocks[index].kind == :free and index < @boundary)
  }

  claim every word in 0..old @blocks.size * block_words {
    if is_in_use(old @blocks, word) { is_for(@blocks, word, is_of_kind(old @blocks, word, :large)) }
  }

  (@cursor, @overflow, @shared_from) = (Cursor {}, Cursor {}, 0)
  for edit block in @blocks[..@extent] { block.live_words = 0 }
  @used[..@extent * block_groups].fill(0)
  for index in evacuate {
    if @blocks[index].kind == :free { @free_blocks -= 1 }
    @extent = max(@extent, index + 1)
    @blocks[index].kind = :evacuating
  }
}

// Starts afresh from a packed heap, which has large blocks at the bottom and small ones just below
// `extent`. No line is marked, so a collection has to follow.
pub fn Space.lay_out(edit self, large_blocks: Int, first_small: Int, extent: Int) {
  require 0 <= large_blocks <= first_small <= extent <= @blocks.size
  claim @blocks.size == old @blocks.size
  claim every index in 0..large_blocks { @blocks[index].kind == :large }
  claim every index in first_small..extent { @blocks[index].kind == :small }

  @begin_collection([])
  @extent = extent
  @blocks.fill(Block { kind: :free })
  @blocks[..large_blocks].fill(Block { kind: :large })
  @blocks[first_small..extent].fill(Block { kind: :small })
  @free_blocks = @blocks.size - large_blocks - (extent - first_small)
}

pub inline fn Space.is_evacuating(self, offset: Size) -> Bool {
  @blocks[offset / block_words].kind == :evacuating
}

pub inline fn Space.prefetch_marks(self, at: Size) { lines.prefetch(@used, at) }

// Marks the lines of a live range that's all in one block.
pub inline fn Space.mark(edit self, start: Size, words: Size) {
  claim keeps_marks(old self, self)
  claim if is_in_one_block(start, words) and is_in_use(old @blocks, start) {
    every word in start..start + words { @is_kept(word) }
  }

  lines.mark(edit @used, start, words)
  @blocks[start / block_words].live_words += u16(words)
}

// Marks the lines of a live range that may cross blocks.
pub fn Space.mark_across_blocks(edit self, start: Int, words: Int) {
  claim keeps_marks(old self, self)
  claim every word in start..start + words {
    if is_in_use(old @blocks, word) { @is_kept(word) }
  }

  for_each_piece(start, words, (piece, piece_words) => @mark(piece, piece_words))
}

// Frees the blocks in which nothing was marked, and starts the searches afresh. The holes in the
// other blocks need no work, since they're just the lines that weren't marked.
pub fn Space.sweep(edit self) {
  claim every word in 0..old @blocks.size * block_words {
    if (old self).is_kept(word) { @is_taken_for(word, is_of_kind(old @blocks, word, :large)) }
  }

  @restart_searches(@boundary)
  for edit block in @blocks {
    if block.kind == :evacuating { block.kind = :small }
    if block.live_words == 0 { block.kind = :free }
  }

  @free_blocks = @blocks.count(block => block.kind == :free)
}

pub fn Space.live_words(self) -> Int { @blocks.sum(block => Int(block.live_words)) }

// The room that large objects take, in whole lines.
pub fn Space.large_words(self) -> Int {
  var used_lines = 0
  for index, block in @blocks {
    if block.kind == :large {
      used_lines += @used.chunk(index, block_groups).sum(group => group.count_ones())
    }
  }

  used_lines * line_words
}

// The room that all objects take, in whole lines.
pub fn Space.used_words(self) -> Int {
  @used[..@extent * block_groups].sum(group => group.count_ones()) * line_words
}

// Returns the number of blocks if none is small.
pub fn Space.lowest_small_block(self) -> Int {
  @blocks.find_where(block => block.kind == :small) else @blocks.size
}

pub spec fn Cursor.has(self, word: Int) -> Bool { @at <= word < @end }

// Whether a word is in a block that isn't free.
pub spec fn is_in_use(blocks: [Block], word: Int) -> Bool {
  0 <= word < blocks.size * block_words and blocks[word / block_words].kind != :free
}

pub spec fn is_of_kind(blocks: [Block], word: Int, kind: Kind) -> Bool {
  is_in_use(blocks, word) and blocks[word / block_words].kind == kind
}

// Whether a word is in a block for large objects, or else in one for small ones, evacuating or not.
pub spec fn is_for(blocks: [Block], word: Int, is_large: Bool) -> Bool {
  is_in_use(blocks, word) and is_of_kind(blocks, word, :large) == is_large
}

pub spec fn is_in_one_block(start: Int, words: Int) -> Bool {
  start % block_words + words <= block_words
}

spec fn is_set_aside(blocks: [Block], used: [u64], cursor: Cursor) -> Bool {
  is_in_one_block(cursor.at, Int(cursor.end) - cursor.at)
    and every word in Int(cursor.at)..Int(cursor.end) {
      is_of_kind(blocks, word, :small) and lines.is_marked(used, word / line_words)
    }
}

// Whether a word is out of the allocator's reach until the next collection.
pub spec fn Space.is_taken(self, word: Int) -> Bool {
  is_in_use(@blocks, word)
    and lines.is_marked(@used, word / line_words)
    and not @cursor.has(word)
    and not @overflow.has(word)
}

pub spec fn Space.is_taken_for(self, word: Int, is_large: Bool) -> Bool {
  @is_taken(word) and is_of_kind(@blocks, word, if is_large { :large } else { :small })
}

spec fn Space.suits_large(self, line: Int) -> Bool {
  not lines.is_marked(@used, line) and not is_of_kind(@blocks, line * line_words, :small)
}

// Whether no word has been given back, and each block that was in use is still of its kind.
pub spec fn keeps_taken(before: Space, after: Space) -> Bool {
  (every word in 0..before.blocks.size * block_words {
    not before.is_taken(word) or after.is_taken(word)
  }) and keeps_kinds(before.blocks, after.blocks)
}

spec fn keeps_kinds(before: [Block], after: [Block]) -> Bool {
  after.size == before.size and every index in 0..before.size {
    before[index].kind is :free | :evacuating or after[index].kind == before[index].kind
  }
}

// Whether none of these words was taken before, and all of them are after. A small object's are in
// one small block, and a large object's are in large ones.
pub spec fn hands_out(before: Space, after: Space, start: Int, words: Int) -> Bool {
  (words > max_small_words or is_in_one_block(start, words))
    and every word in start..start + words {
      not before.is_taken(word) and after.is_taken_for(word, words > max_small_words)
    }
}

spec fn hands_out_hole(before: Space, after: Space, hole: Cursor) -> Bool {
  is_in_one_block(hole.at, Int(hole.end) - hole.at) and every word in Int(hole.at)..Int(hole.end) {
    not before.is_taken(word) and after.is_taken(word) and is_of_kind(after.blocks, word, :small)
  }
}

// During a collection, whether a word has been marked, so that `sweep` will leave it taken.
pub spec fn Space.is_kept(self, word: Int) -> Bool {
  is_in_use(@blocks, word)
    and lines.is_marked(@used, word / line_words)
    and @blocks[word / block_words].live_words > 0
}

// Whether each block that was in use is still of its kind, and no mark has been lost.
pub spec fn keeps_marks(before: Space, after: Space) -> Bool {
  after.blocks.size == before.blocks.size and every word in 0..before.blocks.size * block_words {
    (not is_in_use(before.blocks, word)
        or is_of_kind(after.blocks, word, before.blocks[word / block_words].kind))
      and (not before.is_kept(word) or after.is_kept(word))
  }
}
