// The sizes of lines and blocks, and the map of which lines are in use.
//
// Lines are short, since objects that die in no particular order leave a survivor in most long
// ones. The map has a u64 for each group of 64 lines, where bit n stands for the group's line n.

part proofs/lines

pub const word_bytes = 4
pub const line_words = 4
pub const block_words = 2048
pub const block_lines = block_words / line_words

const group_lines = 64
const group_words = group_lines * line_words
pub const block_groups = block_lines / group_lines

pub const all_lines: u64 = u64.max_value()

// The lines from `first` up to `end`.
pub data Run { first: Size, end: Size }

// Returns the lines of a group that a range touches, given where it starts in that group. It may go
// on into the next.
inline fn touched(start: Int, words: Size) -> u64 {
  require 0 <= start < group_words, words >= 1

  claim every line in 0..64 { has(result, line) == touches(start, words, line) }

  first = start / line_words
  last = min((start + words - 1) / line_words, group_lines - 1)
  (all_lines <<% first) & (all_lines >> (group_lines - 1 - last))
}

// Marks the lines that a range of words touches.
pub inline fn mark(edit used: [u64], start: Size, words: Size) {
  require words >= 1
  claim every line in 0..line_count(used) {
    is_marked(used, line) == (is_marked(old used, line) or touches(start, words, line))
  }

  used[start / group_words] |= touched(start % group_words, words)
  if start % group_words + words > group_words {
    mark_later_groups(edit used, start, start + words)
  }
}

pub inline fn prefetch(used: [u64], at: Size) { used.prefetch(at / group_words) }

fn mark_later_groups(edit used: [u64], start: Size, end: Int) {
  spec from = (start / group_words + 1) * group_lines
  claim every line in 0..line_count(used) {
    is_marked(used, line)
      == (is_marked(old used, line) or (from <= line and line * line_words < end))
  }

  for group in start / group_words + 1..end.ceil_div(group_words) {
    used[group] |= touched(0, end - group * group_words)
  }
}

// Returns the lines that begin a run of at least `count` of these lines, within the group.
inline fn run_starts(lines: u64, count: Int, doublings: Int) -> u64 {
  require 0 <= doublings <= 6, 1 <= count <= 1 << doublings
  claim every line in 0..64 { has(result, line) == has_all(lines, line, line + count) }

  // Each step doubles the length of the run that a bit stands for, until it's long enough.
  var starts = lines
  for step in 0..doublings {
    invariant every line in 0..64 {
      has(starts, line) == has_all(lines, line, line + min(1 << step, count))
    }

    starts &= starts >> (min(2 << step, count) - min(1 << step, count))
  }

  starts
}

// Returns the hole that begins at an unused line.
inline fn hole_at(used: [u64], first: Size) -> Run {
  claim result.first == first
  claim if first <= line_count(used) { is_hole(used, result) }

  var wanted = all_lines <<% (first % group_lines)
  for group in first / group_lines..used.size {
    invariant every line in 0..64 { has(wanted, line) == (group * 64 + line >= first) }
    invariant every line in first..group * 64 { not is_marked(used, line) }

    found = used[group] & wanted
    if found != 0 {
      return Run { first, end: group * group_lines + found.trailing_zeros() }
    }

    wanted = all_lines
  }

  Run { first, end: used.size * group_lines }
}

// Returns the first hole from the line `from` on that has at least `min_lines` lines. A hole is a
// run of unused lines that ends at a used one, or at the end of the map.
pub inline fn find_hole(used: [u64], from: Size, min_lines: Int) -> Run? {
  require min_lines >= 1
  claim if result is some(hole) { is_first_hole(used, from, min_lines, hole) }
  claim if result is none { has_no_hole(used, from, line_count(used), min_lines) }

  var wanted = all_lines <<% (from % group_lines)
  var carried = 0  // How many unused lines lead up to the group.
  for group in from / group_lines..used.size {
    invariant every line in 0..64 { has(wanted, line) == (group * 64 + line >= from) }
    invariant 0 <= carried < min_lines
    invariant every line in group * 64 - carried..group * 64 { not is_marked(used, line) }
    invariant carried == 0 or from <= group * 64 - carried
    invariant has_no_hole(used, from, group * 64 - carried, min_lines)

    (base, unused) = (group * group_lines, ~used[group] & wanted)
    prove shows_unused(unused, used, base, from)
    proof ends_of(unused)
    if carried + (~unused).trailing_zeros() >= min_lines {
      prove from <= base - carried by { prove carried > 0 or has(unused, 0) }
      return hole_at(used, base - carried)
    }

    // A used line here ends the run that was carried, so that was too short.
    prove unused == all_lines or has_no_hole(used, from, base, min_lines)

    starts = run_starts(unused, min(min_lines, group_lines), 6)
    proof lowest_of(starts)
    if starts != 0 and min_lines <= group_lines {
      proof first_run(unused, used, base, from, min_lines, starts.trailing_zeros())
      return hole_at(used, base + starts.trailing_zeros())
    }

    proof if unused != all_lines {
      no_run(unused, used, base, from, min_lines, (~unused).leading_zeros())
    }

    carried = if unused == all_lines { carried + group_lines } else { (~unused).leading_zeros() }
    wanted = all_lines
  }

  none
}

// Marks and returns the hole that `find_hole` would find, but only if it's in the same group as the
// line `from` and ends before that does. That's the usual case, and it takes no loop.
pub inline fn take_nearby_hole(edit used: [u64], from: Size, min_lines: Int) -> Run? {
  require 1 <= min_lines <= 16
  claim if result is some(hole) {
    is_first_hole(old used, from, min_lines, hole) and hole.end / 64 == from / 64
  }

  // It only gives up if no such hole ends in the group.
  claim if result is none {
    every end in from + min_lines..(from / 64 + 1) * 64 {
      not (is_marked(used, end) and is_unused(used, end - min_lines, end))
    }
  }

  claim every line in 0..line_count(used) {
    is_marked(used, line)
      == (is_marked(old used, line) or (result is some(hole) and hole.first <= line < hole.end))
  }

  group = from / group_lines
  unused = ~(try used.get(group)) & (all_lines <<% (from % group_lines))
  starts = run_starts(unused, min_lines, 4)

  // Adding a hole's first bit carries through the hole, to the used line after it.
  first = starts & (0 -% starts)
  end = (unused +% first) & ~unused
  base = group * group_lines
  spec (low, high) = (first.trailing_zeros(), end.trailing_zeros())
  prove shows_unused(unused, used, base, from)
  proof {
    lowest_of(starts)
    carry_through(unused, starts)
    if low < 64 { first_run(unused, used, base, from, min_lines, low) }
    if low < 64 { run_in_group(unused, used, base, from, low, high) }
    if end == 0 { no_run_ends(unused, used, base, from, min_lines, low) }
  }

  if end == 0 { return none }

  used[group] |= end - first
  Run { first: base + first.trailing_zeros(), end: base + end.trailing_zeros() }
}

spec fn has(lines: u64, line: Int) -> Bool { 0 <= line < 64 and ((lines >> line) & 1) == 1 }

pub spec fn line_count(used: [u64]) -> Int { used.size * group_lines }

pub spec fn is_marked(used: [u64], line: Int) -> Bool {
  0 <= line < line_count(used) and has(used[line / 64], line % 64)
}

// Whether a range of words has any in this line.
pub spec fn touches(start: Int, words: Int, line: Int) -> Bool {
  line * line_words < start + words and start < (line + 1) * line_words
}

spec fn has_all(lines: u64, first: Int, end: Int) -> Bool {
  every line in first..end { has(lines, line) }
}

pub spec fn is_unused(used: [u64], first: Int, end: Int) -> Bool {
  0 <= first <= end <= line_count(used) and every line in first..end { not is_marked(used, line) }
}

pub spec fn is_hole(used: [u64], run: Run) -> Bool {
  is_unused(used, run.first, run.end) and (run.end == line_count(used) or is_marked(used, run.end))
}

// Whether none of the lines from `from` up to `end` begins a run of `count` unused ones.
pub spec fn has_no_hole(used: [u64], from: Int, end: Int, count: Int) -> Bool {
  every first in from..end { not is_unused(used, first, first + count) }
}

// Whether this is a hole of at least `min_lines` lines, and there's no earlier one from `from` on.
pub spec fn is_first_hole(used: [u64], from: Int, min_lines: Int, hole: Run) -> Bool {
  is_hole(used, hole)
    and from <= hole.first
    and hole.end - hole.first >= min_lines
    and has_no_hole(used, from, hole.first, min_lines)
}
