test "an object is large once it's over 512 words with its header" {
  expect Shape { refs: 0, data: 0 }.words() == 1
  expect Shape { refs: 11, data: 500 }.words() == 512
  expect Shape { refs: 12, data: 500 }.words() == 515
}

test "a header reads back as it was written" (tag: u8, mark: Mark) {
  shape = Shape { refs: each(0, 1, 511, 512, 70_000), data: each(0, 1, 511, 512, 70_000) }
  var words = [u32(0); 4]
  at = write_header(edit words, 1, tag, shape, mark)
  expect ref_count(words, at) == shape.refs and data_count(words, at) == shape.data
  expect tag_of(words[at]) == tag and mark_of(words[at]) == mark
}
