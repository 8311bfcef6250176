// Decides when a heap is packed for collecting too often.
//
// Each collection costs one, and using up the room that a packed heap would have had earns two and
// a half. The heap is packed for as long as it's too far in debt, so in a long run it collects at
// most that many times as often as it could. That's short of the three times that are promised,
// since what it could have done is only an estimate.

import ./lines { block_words }
import ./policy
import ./room
import ./space { Space }

const percent_earned = 250

// A debt of this many heapfuls calls for packing. In a half-empty heap that's six collections.
const patience = 3

// One allocation is never charged enough to use that up.
const most_remedies = 4

// A heap's unused room, in words.
data Unused {
  once_packed: Int,    // What packing would put in one piece.
  in_free_lines: Int,  // That and the holes in the small blocks.
}

fn Unused.of(space: Space) -> Unused {
  Unused {
    once_packed: room.words_once_packed(space),
    in_free_lines: room.words_in_free_lines(space),
  }
}

// An allocation of this many words that found no room, though this much was still unused.
pub type Miss { words: Int, unused: Unused }

// It has to be taken before the collection that the allocation causes.
pub fn Miss.of(space: Space, words: Int) -> Miss { Miss { words, unused: Unused.of(space) } }

// What was unused at the old size says nothing about the new one. So the heap counts as having used
// all its room, and isn't charged for the collection or for compacting after it.
pub fn Miss.after_resizing(words: Int) -> Miss {
  Miss { words, unused: Unused { once_packed: 0, in_free_lines: 0 } }
}

// Whether a packed heap wouldn't have had to collect.
fn Miss.is_early(self) -> Bool { @unused.once_packed >= policy.words_needed(@words) }

// How much of `whole` had been used, in percent.
fn Miss.percent_used(self, whole: Unused) -> Int {
  if not @is_early() { return 100 }

  // A packed heap would have had all of this left over if its objects were all of this size, but
  // perhaps none if they were mixed.
  left_over = @unused.once_packed % policy.words_needed(@words) / 2

  // Large objects can't use the holes, so either kind of room may be the first to run out.
  max(
    percent_gone(whole.once_packed - left_over, @unused.once_packed - left_over),
    percent_gone(whole.in_free_lines - left_over, @unused.in_free_lines - left_over),
  )
}

fn percent_gone(whole: Int, left: Int) -> Int {
  if whole <= left { 0 } else { 100 * (whole - left) / whole }
}

pub type Waste { debt: Int = 0 }  // It's in words.

pub fn Waste.new() -> Waste { Waste {} }

// Charges for the collection that a miss has just caused.
pub fn Waste.charge_collection(edit self, space: Space, miss: Miss) {
  // An object that's too large to fit anyway says nothing about the gaps.
  if not policy.fits_once_packed(space, miss.words) { return }

  earned = percent_earned * miss.percent_used(Unused.of(space)) / 100
  @debt = max(@debt + collection_cost(space) * (100 - earned) / 100, 0)
}

// Charges for the further collections that it took to make room, of which some were `compactions`
// of a fragmented heap.
pub fn Waste.charge_remedies(
  edit self,
  space: Space,
  miss: Miss,
  collections: Int,
  compactions: Int,
) {
  // If a packed heap would have collected too, it would also have had to compact.
  charged = if miss.is_early() { collections } else { collections - compactions }
  @debt += collection_cost(space) * min(charged, most_remedies)
}

// Packing may copy the whole heap. So one that's over half full runs up its debt more slowly, the
// less it has to gain.
fn collection_cost(space: Space) -> Int {
  min(heapful(space) - space.live_words(), heapful(space) / 2)
}

pub fn Waste.calls_for_packing(self, space: Space) -> Bool { @debt > patience * heapful(space) }

// Packing doesn't clear a half-empty heap's debt, since its large objects may soon be scattered
// again. It only keeps the debt from outlasting its cause by long.
pub fn Waste.note_packing(edit self, space: Space) {
  is_half_empty = 2 * space.live_words() <= heapful(space)
  @debt = if is_half_empty { min(@debt, 2 * patience * heapful(space)) } else { 0 }
}

fn heapful(space: Space) -> Int { space.blocks.size * block_words }
