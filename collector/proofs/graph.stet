// Why a packing, which only knows of words, keeps the graph of objects.

part of graph

// Where the objects are after the moves.
pub spec fn moved(all: [Object], moves: Moves) -> [Object] {
  all.map(object => moved_one(object, moves))
}

spec fn moved_one(object: Object, moves: Moves) -> Object {
  if object.is_alive() { Object { ..object, at: moves.place_of(object.at) } } else { object }
}

// Whether `to` is all of the object `from`, word for word, in blocks of its kind.
spec fn has_arrived(was: [u32], from: Object, words: [u32], to: Object, space: Space) -> Bool {
  to.shape == from.shape
    and to.is_alive()
    and fits(from, was.size)
    and fits(to, words.size)
    and (every word in to.start()..to.end() { words[word] == was[word - to.at + from.at] })
    and every word in to.start()..to.end() { is_for(space.blocks, word, to.shape.is_large()) }
}

// Whether an object's words were all carried, and all by the same distance.
spec fn is_in_one_piece(object: Object, before: Space, moves: Moves) -> Bool {
  every word in object.start()..object.end() {
    packing.is_carried(before, word)
      and moves.place_of(word) == moves.place_of(object.start()) + word - object.start()
  }
}

proof fn object_arrives(
  was: [u32],
  before: Space,
  words: [u32],
  after: Space,
  moves: Moves,
  object: Object,
) {
  require moves.carries(was, before, words, after),
    before.blocks.size * lines.block_words <= max_heap_words
  require object.is_alive(), fits(object, was.size)
  require every word in object.start()..object.end() {
    before.is_taken_for(word, object.shape.is_large())
  }

  claim is_in_one_piece(object, before, moves)
  claim has_arrived(was, object, words, moved_one(object, moves), after)

  prove every word in object.start()..object.end() - 1 { packing.are_neighbors(before, word) }
  prove every word in object.start()..object.end() {
    moves.place_of(word) == moves.place_of(object.start()) + word - object.start()
  }

  to = moved_one(object, moves)
  prove every word in to.start()..to.end() { moves.place_of(word - to.at + object.at) == word }
}

proof fn objects_stay_apart(
  was: [u32],
  before: Space,
  words: [u32],
  after: Space,
  moves: Moves,
  one: Object,
  other: Object,
) {
  require moves.carries(was, before, words, after),
    one.is_alive(),
    other.is_alive(),
    are_apart(one, other)
  require is_in_one_piece(one, before, moves), is_in_one_piece(other, before, moves)
  claim are_apart(moved_one(one, moves), moved_one(other, moves))

  // If they overlapped, this word would have come from both.
  (first, second) = (moved_one(one, moves), moved_one(other, moves))
  word = max(first.start(), second.start())
  prove not first.has(word) or moves.place_of(word - first.at + one.at) == word
  prove not second.has(word) or moves.place_of(word - second.at + other.at) == word
}

// Once the references have caught up, the moved objects are the same graph.
pub proof fn packing_keeps(
  was: [u32],
  before: Space,
  words: [u32],
  after: Space,
  moves: Moves,
  all: [Object],
  mark: u32,
) {
  require moves.carries(was, before, words, after),
    before.blocks.size * lines.block_words <= max_heap_words
  require is_whole(was, all, mark), are_taken(before, all)

  spec now = moved(all, moves)
  spec ahead = caught_up(words, now, moves)
  claim is_whole(ahead, now, mark) and survives(was, all, ahead, now)
  claim tracer.are_in_use(after, now)
  claim every word: u32 {
    not is_reference(all, word) or follows(all, word, now, moves.applied(word))
  }

  prove every id in 0..all.size {
    if all[id].is_alive() {
      is_in_one_piece(all[id], before, moves) and has_arrived(was, all[id], words, now[id], after)
    }
  } by {
    object_arrives(was, before, words, after, moves, all[id])
  }

  prove every one in 0..all.size {
    every other in 0..all.size {
      if one != other and all[one].is_alive() and all[other].is_alive() {
        are_apart(now[one], now[other])
      }
    }
  } by {
    objects_stay_apart(was, before, words, after, moves, all[one], all[other])
  }

  id_is_unique(now)
  prove every word: u32 {
    not is_reference(all, word) or follows(all, word, now, moves.applied(word))
  }
}
