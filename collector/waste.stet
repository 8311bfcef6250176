// Decides when a heap is packed for collecting too often.
//
// Each collection costs one, and using up the room that a packed heap would have had earns two and
// a half. The heap is packed for as long as it's too far in debt, so in a long run it collects at
// most that many times as often as it could. That's short of the three times that are promised,
// since what it could have done is only an estimate.

import ./lines { block_words }
import ./policy
import ./room
import ./space { Space }

const percent_earned = 250

// A debt of this many heapfuls calls for packing. In a half-empty heap that's six collections.
const patience = 3

// One allocation is never charged enough to use that up.
const most_remedies = 4

// A heap's unused room, in words.
pub data Unused {
  once_packed: Int = 0,    // What packing would put in one piece.
  in_free_lines: Int = 0,  // That and the holes in the small blocks.
}

pub fn Unused.of(space: Space) -> Unused {
  Unused {
    once_packed: room.words_once_packed(space),
    in_free_lines: room.words_in_free_lines(space),
  }
}

// Whether a packed heap with this room wouldn't have had to collect for an object of this size.
pub fn Unused.would_hold(self, words: Int) -> Bool { @once_packed >= policy.words_needed(words) }

// How much of `whole` had been used, in percent, when an object of this size found `missed` left.
fn percent_used(whole: Unused, missed: Unused, words: Int) -> Int {
  if not missed.would_hold(words) { return 100 }

  // A packed heap would have had all of this left over if its objects were all of this size, but
  // perhaps none if they were mixed.
  left_over = missed.once_packed % policy.words_needed(words) / 2

  // Large objects can't use the holes, so either kind of room may be the first to run out.
  max(
    percent_gone(whole.once_packed - left_over, missed.once_packed - left_over),
    percent_gone(whole.in_free_lines - left_over, missed.in_free_lines - left_over),
  )
}

fn percent_gone(whole: Int, left: Int) -> Int {
  if whole <= left { 0 } else { 100 * (whole - left) / whole }
}

pub type Waste { debt: Int = 0 }  // It's in words.

pub fn Waste.new() -> Waste { Waste {} }

// Counts a collection that an object of this size has just caused, with `missed` still unused.
pub fn Waste.add(edit self, space: Space, words: Int, missed: Unused) {
  // An object that's too large to fit anyway says nothing about the gaps.
  if not policy.fits_once_packed(space, words) { return }

  earned = percent_earned * percent_used(Unused.of(space), missed, words) / 100
  @debt = max(@debt + collection_cost(space) * (100 - earned) / 100, 0)
}

// Counts the further collections that it took to make room for that object.
pub fn Waste.add_remedies(edit self, space: Space, collections: Int) {
  @debt += collection_cost(space) * min(collections, most_remedies)
}

// Packing may copy the whole heap. So one that's over half full runs up its debt more slowly, the
// less it has to gain.
fn collection_cost(space: Space) -> Int {
  min(heapful(space) - space.live_words(), heapful(space) / 2)
}

pub fn Waste.calls_for_packing(self, space: Space) -> Bool { @debt > patience * heapful(space) }

// Packing doesn't clear a half-empty heap's debt, since its large objects may soon be scattered
// again. It only keeps the debt from outlasting its cause by long.
pub fn Waste.note_packing(edit self, space: Space) {
  is_half_empty = 2 * space.live_words() <= heapful(space)
  @debt = if is_half_empty { min(@debt, 2 * patience * heapful(space)) } else { 0 }
}

fn heapful(space: Space) -> Int { space.blocks.size * block_words }
