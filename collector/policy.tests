fn small(live_words: u16) -> Block { Block { kind: :small, live_words } }

test "the emptiest blocks are chosen first, while they fit" {
  blocks = [
    small(900),
    small(1537),
    small(100),
    small(0),
    Block { kind: :large, live_words: 9 },
    small(700),
  ]
  expect sparsest(blocks, 0, live => live) == []
  expect sparsest(blocks, 1, live => live) == [2, 5]
  expect sparsest(blocks, 9, live => live) == [2, 5, 0]
  expect sparsest(blocks, 1, live => live + 500) == [2]
}
