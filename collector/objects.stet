// How an object is laid out in the heap's array of 32-bit words.
//
// An object is its references from last to first, then a header, and then its data. A reference is
// the offset of a header. With the header in the middle, the place of a reference or a data word
// doesn't depend on the counts, so reading one needn't wait for the header. The header's bits are:
//
//     31          30..22       21     20..13   12..0
//     forwarded   references   mark   tag      data words
//
// An object is wide if its counts don't fit there. They're then in the two words after its header.
// Once an object has been evacuated, its old header is the forwarded bit and the offset of the
// copy.

// A forwarded header has 31 bits for an offset.
pub const max_heap_words = 1 << 31

// A reference to nothing. No offset is this large.
pub const null: u32 = 0xffff_ffff

// Anything over a quarter of a block is large. That limits what's wasted at the end of a block.
pub const max_small_words = 512

// Every large object has room for its counts, though only a wide one uses it.
const count_words = 2

const forwarded_bit: u32 = 1 << 31
const mark_bit: u32 = 1 << 21
const max_refs_field = 0x1ff

// A data field that holds this says that the object is wide.
const max_data_field = 0x1fff

pub type Offset = Int where 0 <= it < max_heap_words

// What a header's mark bit holds. The meanings of the two values swap at each collection, so marks
// never have to be cleared.
pub type Mark = u32 where it == 0 or it == mark_bit

pub inline fn other_mark(mark: Mark) -> Mark {
  claim result != mark

  if mark == 0 { mark_bit } else { 0 }
}

// How many references and data words an object has.
pub data Shape { refs: Size, data: Size }

pub inline fn Shape.is_large(self) -> Bool { 1 + @refs + @data > max_small_words }
pub inline fn Shape.is_wide(self) -> Bool { @refs > max_refs_field or @data >= max_data_field }

// The room that the object takes, with its header.
pub inline fn Shape.words(self) -> Int {
  1 + @refs + @data + if @is_large() { count_words } else { 0 }
}

pub inline fn header_for(tag: u8, shape: Shape, mark: Mark) -> u32 {
  claim tag_of(result) == tag and mark_of(result) == mark and not is_forwarded(result)
  claim is_wide(result) == shape.is_wide() and is_large(result) == shape.is_large()
  claim refs_field(result) <= shape.refs
  claim shape.is_wide() or (refs_field(result) == shape.refs and data_field(result) == shape.data)
  claim describes(result, tag, shape, mark)

  data = if shape.is_wide() { max_data_field } else { shape.data }
  mark | (u32(min(shape.refs, max_refs_field)) << 22) | (u32(tag) << 13) | u32(data)
}

pub inline fn forwarding_header(to: Offset) -> u32 {
  claim is_forwarded(result) and forwarded_to(result) == to

  forwarded_bit | u32(to)
}

pub inline fn with_other_mark(header: u32) -> u32 {
  claim mark_of(result) != mark_of(header) and tag_of(result) == tag_of(header)
  claim refs_field(result) == refs_field(header) and data_field(result) == data_field(header)
  claim is_large(result) == is_large(header) and is_forwarded(result) == is_forwarded(header)

  header ^ mark_bit
}

pub inline fn is_forwarded(header: u32) -> Bool { (header & forwarded_bit) != 0 }
pub inline fn forwarded_to(header: u32) -> u32 { header & ~forwarded_bit }
pub inline fn mark_of(header: u32) -> u32 { header & mark_bit }
pub inline fn tag_of(header: u32) -> u8 { u8.wrap(header >> 13) }
pub inline fn is_wide(header: u32) -> Bool { data_field(header) == max_data_field }

pub inline fn is_large(header: u32) -> Bool {
  1 + refs_field(header) + data_field(header) > max_small_words
}

// These are the object's counts, unless it's wide. Even then, it has at least `refs_field`.
pub inline fn refs_field(header: u32) -> Int { Int(header >> 22) }
pub inline fn data_field(header: u32) -> Int { Int(header & max_data_field) }

pub inline fn ref_count(words: [u32], at: Int, header: u32) -> Int {
  if is_wide(header) { Int(words[at + 1]) } else { refs_field(header) }
}

pub inline fn data_of(words: [u32], at: Int, header: u32) -> edit [u32] {
  if is_wide(header) {
    words[at + 1 + count_words..at + 1 + count_words + words[at + 2]]
  } else {
    words[at + 1..at + 1 + data_field(header)]
  }
}

pub inline fn shape_of(words: [u32], at: Int) -> Shape {
  Shape { refs: ref_count(words, at, words[at]), data: data_of(words, at, words[at]).size }
}

// Writes the header of an object whose room begins at `start`, and returns the object's offset.
pub inline fn write_header(
  edit words: [u32],
  start: Size,
  tag: u8,
  shape: Shape,
  mark: Mark,
) -> Int {
  require start + shape.words() <= words.size
  claim shape_of(words, result) == shape and tag_of(words[result]) == tag
  claim result == start + shape.refs and has_header(words, result, tag, shape, mark)

  // The data comes after the header and its counts, and is inside the object's room.
  spec data_start = start + shape.refs + shape.header_words()
  claim data_start + shape.data <= start + shape.words()
    and data_of(words, result, words[result]) == words[data_start..data_start + shape.data]

  claim every word in 0..words.size {
    result <= word < data_start or words[word] == (old words)[word]
  }

  at = start + shape.refs
  words[at] = header_for(tag, shape, mark)
  if shape.is_wide() {
    (words[at + 1], words[at + 2]) = (u32(shape.refs), u32(shape.data))
  }

  at
}

// The header, and the counts after it if there are any.
pub spec fn Shape.header_words(self) -> Int {
  if @is_wide() { 1 + count_words } else { 1 }
}

pub spec fn describes(header: u32, tag: u8, shape: Shape, mark: u32) -> Bool {
  not is_forwarded(header)
    and tag_of(header) == tag
    and mark_of(header) == mark
    and is_wide(header) == shape.is_wide()
    and is_large(header) == shape.is_large()
    and refs_field(header) <= shape.refs
    and (shape.is_wide() or (refs_field(header) == shape.refs and data_field(header) == shape.data))
}

pub spec fn has_header(words: [u32], at: Int, tag: u8, shape: Shape, mark: u32) -> Bool {
  0 <= at
    and at + shape.header_words() <= words.size
    and describes(words[at], tag, shape, mark)
    and (not shape.is_wide() or (words[at + 1] == shape.refs and words[at + 2] == shape.data))
}
