test "an object is large once it's over 512 words with its header" {
  expect Shape { refs: 0, data: 0 }.words() == 1
  expect Shape { refs: 11, data: 500 }.words() == 512
  expect Shape { refs: 12, data: 500 }.words() == 515
}

test "a header reads back as it was written, and the data is inside the object's room" {
  shape = Shape {
    refs: each(0, 1, 511, 512, 70_000),
    data: each(0, 1, 511, 512, 8190, 8191, 70_000),
  }

  (tag, mark) = (each(u8(0), 255), each(u32(0), mark_bit))
  var words = List.filled(1 + shape.words(), u32(0))
  at = write_header(edit words, 1, tag, shape, mark)
  data_of(edit words, at, words[at]).fill(null)
  expect shape_of(words, at) == shape and is_large(words[at]) == shape.is_large()
  expect tag_of(words[at]) == tag and mark_of(words[at]) == mark
}

test "every tag reads back" (tag: u8, mark: Mark) {
  shape = Shape { refs: each(0, 1, 511, 512, 70_000), data: each(0, 1, 511, 512, 70_000) }
  header = header_for(tag, shape, mark)
  expect tag_of(header) == tag and mark_of(header) == mark
}
