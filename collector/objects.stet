// How an object is laid out in the heap's array of 32-bit words.
//
// An object is a header, then its references, and then its data. A reference is the offset of a
// header. The header's bits are:
//
//     31          30     29      27..20   19..10       9..0
//     forwarded   mark   large   tag      references   data words
//
// A large object's counts don't fit there, so they're in the two words before its header. Once an
// object has been evacuated, its old header is the forwarded bit and the offset of the copy.

// A forwarded header has 31 bits for an offset.
pub const max_heap_words = 1 << 31

// A reference to nothing. No offset is this large.
pub const null: u32 = 0xffff_ffff

// Anything over a quarter of a block is large. That limits what's wasted at the end of a block.
pub const max_small_words = 512

pub const large_prefix_words = 2

const forwarded_bit: u32 = 1 << 31
const mark_bit: u32 = 1 << 30
const large_bit: u32 = 1 << 29

pub type Offset = Int where 0 <= it < max_heap_words
pub type SmallCount = Int where 0 <= it < max_small_words

// What a header's mark bit holds. The meanings of the two values swap at each collection, so marks
// never have to be cleared.
pub type Mark = u32 where it == 0 or it == mark_bit

pub inline fn other_mark(mark: Mark) -> Mark {
  claim result != mark

  if mark == 0 { mark_bit } else { 0 }
}

pub inline fn small_header(tag: u8, refs: SmallCount, data: SmallCount, mark: Mark) -> u32 {
  claim tag_of(result) == tag and small_refs(result) == refs and small_data(result) == data
  claim mark_of(result) == mark and not is_large(result) and not is_forwarded(result)

  mark | (u32(tag) << 20) | (u32(refs) << 10) | u32(data)
}

pub inline fn large_header(tag: u8, mark: Mark) -> u32 {
  claim tag_of(result) == tag
  claim mark_of(result) == mark and is_large(result) and not is_forwarded(result)

  mark | large_bit | (u32(tag) << 20)
}

pub inline fn forwarding_header(to: Offset) -> u32 {
  claim is_forwarded(result) and forwarded_to(result) == to

  forwarded_bit | u32(to)
}

pub inline fn with_other_mark(header: u32) -> u32 {
  claim mark_of(result) != mark_of(header) and tag_of(result) == tag_of(header)
  claim small_refs(result) == small_refs(header) and small_data(result) == small_data(header)
  claim is_large(result) == is_large(header) and is_forwarded(result) == is_forwarded(header)

  header ^ mark_bit
}

pub inline fn is_forwarded(header: u32) -> Bool { (header & forwarded_bit) != 0 }
pub inline fn forwarded_to(header: u32) -> u32 { header & ~forwarded_bit }
pub inline fn mark_of(header: u32) -> u32 { header & mark_bit }
pub inline fn is_large(header: u32) -> Bool { (header & large_bit) != 0 }
pub inline fn tag_of(header: u32) -> u8 { u8.wrap(header >> 20) }
pub inline fn small_refs(header: u32) -> Int { Int((header >> 10) & 0x3ff) }
pub inline fn small_data(header: u32) -> Int { Int(header & 0x3ff) }

pub inline fn ref_count(words: [u32], at: Int) -> Int {
  header = words[at]
  if is_large(header) { Int(words[at - 2]) } else { small_refs(header) }
}

pub inline fn data_count(words: [u32], at: Int) -> Int {
  header = words[at]
  if is_large(header) { Int(words[at - 1]) } else { small_data(header) }
}

// How many references and data words an object has.
pub data Shape { refs: Size, data: Size }

pub inline fn Shape.is_large(self) -> Bool { 1 + @refs + @data > max_small_words }

// The room that the object takes, with its header.
pub inline fn Shape.words(self) -> Int {
  1 + @refs + @data + if @is_large() { large_prefix_words } else { 0 }
}

// Writes the header of an object whose room begins at `start`, and returns the object's offset.
pub inline fn write_header(
  edit words: [u32],
  start: Int,
  tag: u8,
  shape: Shape,
  mark: Mark,
) -> Int {
  claim ref_count(words, result) == shape.refs and data_count(words, result) == shape.data
  claim tag_of(words[result]) == tag
  claim start <= result and result + 1 + shape.refs + shape.data == start + shape.words()

  if not shape.is_large() {
    words[start] = small_header(tag, shape.refs, shape.data, mark)
    return start
  }

  words[start] = u32(shape.refs)
  words[start + 1] = u32(shape.data)
  words[start + large_prefix_words] = large_header(tag, mark)
  start + large_prefix_words
}
