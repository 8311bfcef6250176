test touched {
  0, 4    => 0b1
  0, 5    => 0b11
  3, 2    => 0b11
  8, 1    => 0b100
  255, 1  => 0x8000_0000_0000_0000
  255, 99 => 0x8000_0000_0000_0000
  0, 256  => all_lines
}

test find_hole {
  [0], 0, 64           => Run { first: 0, end: 64 }
  [all_lines], 0, 1    => none
  [0b1000_1101], 0, 1  => Run { first: 1, end: 2 }
  [0b1000_1101], 2, 1  => Run { first: 4, end: 7 }
  [0b1000_1101], 0, 2  => Run { first: 4, end: 7 }
  [0b1000_1101], 0, 4  => Run { first: 8, end: 64 }
  [0b1000_1101], 0, 57 => none
  [1, 0, 0b100], 0, 99 => Run { first: 1, end: 130 }
  [0], 64, 1           => none
}

test "a hole is found wherever a search line by line finds one" (used: [u64; 3], from: u8) {
  min_lines = each(1, 2, 5, 16, 70)
  expected = List.filled_by(193 - min_lines, first => first).find_where(first => {
    first >= from
      and every line in first..first + min_lines { ((used[line / 64] >> (line % 64)) & 1) == 0 }
  })

  expect find_hole(used, from, min_lines)?.first == expected
}

type Start = Int where 0 <= it < 512
type Words = Int where 1 <= it <= 512

test "marking adds just the lines that a range touches" (
  before: [u64; 4],
  start: Start,
  words: Words,
) {
  var used = before
  mark(edit used, start, words)
  expect every line in 0..256 {
    is_touched = start / line_words <= line <= (start + words - 1) / line_words
    ((used[line / 64] >> (line % 64)) & 1)
      == ((before[line / 64] >> (line % 64)) & 1) | u64(Int(is_touched))
  }
}

type Lines = Int where 1 <= it <= 16

test "a nearby hole is the one that a full search finds" (
  before: [u64; 2],
  from: u8,
  min_lines: Lines,
) {
  // Random lines seldom leave a long hole.
  start = [before[0] & each(all_lines, 0x8000_0100_0080_0001), before[1]]
  var used = copy start, expected = copy start
  found = find_hole(start, from, min_lines)
  if found is some(hole) and hole.end / 64 == from / 64 {
    mark(edit expected, hole.first * line_words, (hole.end - hole.first) * line_words)
    expect take_nearby_hole(edit used, from, min_lines) == hole
  } else {
    expect take_nearby_hole(edit used, from, min_lines) is none
  }

  expect used == expected
}
