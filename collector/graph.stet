// What it means for the array to hold a graph of objects, and for a collection to keep it. Only
// claims use this module, so none of it is built.
//
// The proofs keep a list of every object that a heap has ever made. An object's id is its place in
// that list, which stays the same when it moves. The list only says where each object is and how
// large. Its tag, its data and its references are always read from the real array.

part proofs/graph

import ./lines
import ./objects { Shape, max_heap_words, null }
import ./packing { Moves }
import ./space { Space, is_for, is_in_one_block }
import ./tracer

// `at` is the offset of the header, or is negative once the object has been freed.
pub spec data Object { at: Int, shape: Shape }

pub spec fn Object.is_alive(self) -> Bool { @at >= 0 }
pub spec fn Object.start(self) -> Int { @at - @shape.refs }
pub spec fn Object.end(self) -> Int { @start() + @shape.words() }
pub spec fn Object.has(self, word: Int) -> Bool { @start() <= word < @end() }
pub spec fn Object.has_slot(self, word: Int) -> Bool { @is_alive() and @start() <= word < @at }
pub spec fn Object.data_start(self) -> Int { @at + @shape.header_words() }
pub spec fn Object.data_end(self) -> Int { @data_start() + @shape.data }

// Returns the id of the live object that has this offset, or -1.
pub spec fn id_at(all: [Object], at: Int) -> Int {
  opaque

  claim result == -1 or (0 <= result < all.size and at >= 0 and all[result].at == at)
  claim result >= 0 or at < 0 or every id in 0..all.size { all[id].at != at }

  if at < 0 { -1 } else { all.find_where(object => object.at == at) else -1 }
}

pub spec fn is_reference(all: [Object], word: u32) -> Bool { word == null or id_at(all, word) >= 0 }

pub spec fn are_apart(one: Object, other: Object) -> Bool {
  not one.is_alive()
    or not other.is_alive()
    or one.end() <= other.start()
    or other.end() <= one.start()
}

pub spec fn is_clear_of(object: Object, start: Int, end: Int) -> Bool {
  not object.is_alive() or end <= start or end <= object.start() or object.end() <= start
}

// Rule 3: no two live objects overlap.
pub spec fn none_overlap(all: [Object]) -> Bool {
  every one in 0..all.size {
    every other in 0..all.size { one == other or are_apart(all[one], all[other]) }
  }
}

// Whether an object is inside an array of this size, and inside one block if it's small.
pub spec fn fits(object: Object, size: Int) -> Bool {
  0 <= object.start()
    and object.end() <= size
    and object.at < max_heap_words
    and (object.shape.is_large() or is_in_one_block(object.start(), object.shape.words()))
}

// Whether the array has a header for this object, with this mark.
pub spec fn is_stored(words: [u32], object: Object, mark: u32) -> Bool {
  fits(object, words.size)
    and objects.has_header(words, object.at, objects.tag_of(words[object.at]), object.shape, mark)
}

// Whether the live objects are all in the array and apart, and refer only to each other.
pub spec fn is_whole(words: [u32], all: [Object], mark: u32) -> Bool {
  none_overlap(all) and every id in 0..all.size {
    if all[id].is_alive() {
      is_stored(words, all[id], mark)
        and every slot in all[id].start()..all[id].at { is_reference(all, words[slot]) }
    }
  }
}

// Whether the allocator can't hand out any word of a live object, and large objects and small ones
// are each in blocks of their own.
pub spec fn are_taken(space: Space, all: [Object]) -> Bool {
  every id in 0..all.size {
    if all[id].is_alive() {
      every word in all[id].start()..all[id].end() {
        space.is_taken_for(word, all[id].shape.is_large())
      }
    }
  }
}

// Rule 2: whether the reference `was` has become `now`, which leads to the same object's one copy.
pub spec fn follows(before: [Object], was: u32, after: [Object], now: u32) -> Bool {
  id = id_at(before, was)
  if was == null {
    now == null
  } else {
    0 <= id < after.size and after[id].at == now and now != null
  }
}

// Whether an object has the same shape, tag and data in the two arrays.
pub spec fn has_same_contents(was: [u32], before: Object, words: [u32], after: Object) -> Bool {
  after.shape == before.shape
    and fits(before, was.size)
    and fits(after, words.size)
    and objects.tag_of(words[after.at]) == objects.tag_of(was[before.at])
    and every word in after.at + 1..after.end() { words[word] == was[word - after.at + before.at] }
}

// Rule 1: whether each of the earlier objects that's still alive has its tag, its data and its
// references. What those lead to is then alive too.
pub spec fn survives(was: [u32], before: [Object], words: [u32], after: [Object]) -> Bool {
  before.size <= after.size and every id in 0..before.size {
    if after[id].is_alive() {
      before[id].is_alive()
        and has_same_contents(was, before[id], words, after[id])
        and every slot in after[id].start()..after[id].at {
          follows(before, was[slot - after[id].at + before[id].at], after, words[slot])
        }
    }
  }
}

// Whether an object in `words` is as it is in `ahead`, once its references have caught up with the
// moves.
pub spec fn is_behind(ahead: [u32], object: Object, words: [u32], moves: Moves) -> Bool {
  fits(object, ahead.size)
    and words.size == ahead.size
    and every word in object.start()..object.end() {
      ahead[word] == if word < object.at { moves.applied(words[word]) } else { words[word] }
    }
}

// The array as it would be if every reference had caught up with the moves.
pub spec fn caught_up(words: [u32], all: [Object], moves: Moves) -> [u32] {
  opaque

  claim result.size == words.size and (not moves.is_empty() or result == words)
  claim if none_overlap(all) {
    every id in 0..all.size {
      if all[id].is_alive() and fits(all[id], words.size) {
        is_behind(result, all[id], words, moves)
      }
    }
  }

  range_list(0, words.size).map(word => {
    if is_slot(all, word) { moves.applied(words[word]) } else { words[word] }
  })
}

spec fn is_slot(all: [Object], word: Int) -> Bool {
  any id in 0..all.size { all[id].has_slot(word) }
}

// An object is found by its offset.
pub proof fn id_is_unique(all: [Object]) {
  require none_overlap(all)
  claim every id in 0..all.size {
    if all[id].is_alive() { id_at(all, all[id].at) == id }
  }
}

// Whether no live object has any of the words from `start` up to `end`.
pub spec fn is_clear(all: [Object], start: Int, end: Int) -> Bool {
  every id in 0..all.size { is_clear_of(all[id], start, end) }
}

// Whether `words` is `was`, apart from a range and anything that's been added at the end.
pub spec fn differs_only_in(was: [u32], words: [u32], start: Int, end: Int) -> Bool {
  was.size <= words.size
    and every word in 0..was.size { start <= word < end or words[word] == was[word] }
}

// Writing where no object is changes none of them.
pub proof fn writing_elsewhere(
  was: [u32],
  words: [u32],
  all: [Object],
  mark: u32,
  start: Int,
  end: Int,
) {
  require is_whole(was, all, mark),
    is_clear(all, start, end),
    differs_only_in(was, words, start, end)
  claim is_whole(words, all, mark) and survives(was, all, words, all)
}

pub proof fn adding(words: [u32], all: [Object], mark: u32, object: Object) {
  require is_whole(words, all, mark),
    is_clear(all, object.start(), object.end()),
    is_stored(words, object, mark)
  require every slot in object.start()..object.at { is_reference(all, words[slot]) }

  spec after = all + [object]
  claim is_whole(words, after, mark) and survives(words, all, words, after)
  claim every word: u32 {
    not is_reference(all, word)
      or (follows(all, word, after, word) and id_at(after, word) == id_at(all, word))
  }
}

pub proof fn follows_twice(
  first: [Object],
  was: u32,
  second: [Object],
  then: u32,
  third: [Object],
  now: u32,
) {
  require none_overlap(second), follows(first, was, second, then), follows(second, then, third, now)
  claim follows(first, was, third, now)
}

pub proof fn survives_twice(
  was: [u32],
  first: [Object],
  then: [u32],
  second: [Object],
  words: [u32],
  third: [Object],
) {
  require none_overlap(second),
    survives(was, first, then, second),
    survives(then, second, words, third)
  claim survives(was, first, words, third)
}
