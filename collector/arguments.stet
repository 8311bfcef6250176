// The references that an allocation was given, while it makes room. A collection keeps their
// objects and follows them as it does a root's, so the caller needs no roots for them.

import ./lists
import ./packing { Moves }
import ./roots { RootEntry }

// It's empty between calls. The proofs don't rely on that, so an allocation says how many are its
// own.
pub type Arguments { pub readonly entries: List<RootEntry> = [] }

pub fn Arguments.new() -> Arguments {
  claim result.entries.is_empty()

  Arguments {}
}

pub fn Arguments.push(edit self, at: u32) { lists.push(edit @entries, RootEntry { at }) }

// Returns the last `count` that were pushed.
pub inline fn Arguments.last(self, count: Size) -> [RootEntry] { @entries[@entries.size - count..] }

// Lets go of the last `count`.
pub inline fn Arguments.release(edit self, count: Size) { @entries.truncate(@entries.size - count) }

// Gives back the memory that earlier allocations' references took.
pub fn Arguments.trim(edit self) {
  claim @entries == old @entries

  @entries = lists.copy_of(@entries)
}

// Lends the entries to a trace, which brings them up to date.
pub inline fn Arguments.to_trace(self) -> edit [RootEntry] { @entries }

// Brings them up to date after a packing.
pub fn Arguments.catch_up(edit self, moves: Moves) {
  claim roots.have_moved(old @entries, @entries, moves)

  roots.move_all(edit @entries, moves)
}
