// The objects that a test keeps, and its own count of the room that they take.

import random
import ../markregion { Heap, Ref, Root }

// Every data word of the object holds its number.
pub type KeptObject { root: Root, pub data_words: Size, number: u32 }

pub type Kept {
  pub readonly objects: List<KeptObject> = [],
  pub readonly words: Int = 0,  // What those take, with their headers.
  made: u32 = 0,
}

pub fn Kept.new() -> Kept { Kept {} }

pub fn Kept.bytes(self) -> Int { 4 * @words }

// The room that an object with no references takes.
pub fn words_of(data_words: Size) -> Int {
  data_words + if data_words < 512 { 1 } else { 3 }
}

// Numbers an object that was made with this many data words, and gives it a root.
pub fn Kept.add(edit self, edit heap: Heap, object: Ref, data_words: Size) {
  @made += 1
  heap.data(object).fill(@made)
  @objects.push(KeptObject { root: heap.add_root(object), data_words, number: @made })
  @words += words_of(data_words)
}

// Checks that an object still has its data, and removes its root.
pub fn Kept.drop(edit self, edit heap: Heap, index: Int) {
  KeptObject { root, data_words, number } = @objects.swap_remove(index)
  expect heap.data(heap.root(root)) == List.filled(data_words, number)
  heap.remove_root(root)
  @words -= words_of(data_words)
}

// Drops objects at random, until they take at most this many words.
pub fn Kept.thin_out(edit self, edit heap: Heap, edit rng: random.Rng, words: Int) {
  while @words > words { @drop(edit heap, rng.below(@objects.size)) }
}

pub fn Kept.offset(self, heap: Heap, index: Int) -> Int {
  heap.offset(heap.root(@objects[index].root))
}
