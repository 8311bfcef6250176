test touched {
  0, 32   => 0b1
  0, 33   => 0b11
  31, 2   => 0b11
  64, 1   => 0b100
  2047, 1 => 0x8000_0000_0000_0000
  0, 2048 => all_lines
}

test find_hole {
  0, 64           => Run { first: 0, count: 64 }
  all_lines, 1    => none
  0b1000_1101, 1  => Run { first: 1, count: 1 }
  0b1000_1101, 2  => Run { first: 4, count: 3 }
  0b1000_1101, 4  => Run { first: 8, count: 56 }
  0b1000_1101, 57 => none
}

test "a hole is found wherever a search line by line finds one" (used: u64) {
  min_lines = each(1, 2, 5, 16)
  expected = List.filled_by(65 - min_lines, first => first).find_where(first => {
    every line in first..first + min_lines { ((used >> line) & 1) == 0 }
  })

  expect find_hole(used, min_lines)?.first == expected
}
