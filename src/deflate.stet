// DEFLATE's codes (RFC 1951), and a writer for them.
//
// Every block has the same Huffman codes, which are chosen for rows that are mostly zeros. So some
// bytes can be encoded once, and their bits used again anywhere.

pub const longest_match = 258
pub const max_distance = 32_768

// Bits in the order that they're written, lowest first. Any beyond the first 56 are zeros.
pub data Code { bits: u64 where it < 1 << 56, size: u32 }

pub const no_code = Code { bits: 0, size: 0 }

pub inline fn Code.then(self, next: Code) -> Code {
  Code { bits: @bits | (next.bits << Int(@size)), size: @size + next.size }
}

fn number(value: Int, size: Int) -> Code { Code { bits: u64(value), size: u32(size) } }

// The size of each symbol's code. The first 256 are bytes, then comes the end of a block, and the
// rest are the lengths of matches.
table symbol_size(symbol: Int) -> Int {
  0         => 3
  1         => 9
  2         => 8
  3..=255   => 9
  256..=258 => 8
  259       => 7
  260..=264 => 8
  265..=266 => 7
  267..=284 => 8
  else      => 2
}

table distance_size(symbol: Int) -> Int {
  0      => 1
  1      => 7
  2      => 2
  3..=25 => 7
  else   => 6
}

const symbol_sizes: List<Int> = List.filled_by(286, symbol => symbol_size(symbol))
const distance_sizes: List<Int> = List.filled_by(30, symbol => distance_size(symbol))

// Numbers the codes in order of size. They're written highest bit first, unlike everything else.
fn huffman_codes(sizes: [Int]) -> List<Code> {
  var codes = List.filled(sizes.size, no_code), next = u64(0)
  for size in 1..=15 {
    next *= 2
    for symbol in 0..sizes.size {
      if sizes[symbol] != size { continue }
      codes[symbol] = Code { bits: next.reverse_bits() >> (64 - size), size: u32(size) }
      next += 1
    }
  }

  if next != 1 << 15 { panic("the sizes leave no code unused") }
  codes
}

const symbol_codes: List<Code> = huffman_codes(symbol_sizes)
const distance_codes: List<Code> = huffman_codes(distance_sizes)

pub fn literal(byte: u8) -> Code { symbol_codes[byte] }

// Splits a length or a distance into a symbol and extra bits. Each doubling of `value` is divided
// among 2^precision symbols.
fn bucket(value: Int, precision: Int) -> (Int, Code) {
  extra = max(u64(value).bit_width() - precision - 1, 0)
  ((extra << precision) + (value >> extra), number(value % (1 << extra), extra))
}

// Repeats `length` bytes from `distance` bytes back.
pub fn repeat(length: Int, distance: Int) -> Code {
  require 3 <= length <= longest_match, 1 <= distance <= max_distance

  (symbol, extra) = if length == longest_match { (28, no_code) } else { bucket(length - 3, 2) }
  (far, farther) = bucket(distance - 1, 1)
  symbol_codes[257 + symbol].then(extra).then(distance_codes[far]).then(farther)
}

// The start of a block that isn't the last. It lists the size of each code in four bits.
pub const block_start: List<Code> = describe_codes()

fn describe_codes() -> List<Code> {
  var codes: List<Code> = [number(0b100, 3), number(29, 5), number(29, 5), number(15, 4)]
  codes.grow_by(3, number(0, 3))
  codes.grow_by(16, number(4, 3))
  size_codes = huffman_codes(List.filled(16, 4))
  for size in symbol_sizes + distance_sizes { codes.push(size_codes[size]) }
  codes
}

// A position in a buffer of bits. The buffer has to be all zeros from there on, so that a long run
// of zero bits only has to be skipped, and it needs `slack` bytes to spare.
pub type Writer { pub readonly at: Size }

pub const slack = 8 * phrase_words + 8

pub fn Writer.new(byte: Size) -> Writer { Writer { at: 8 * byte } }

pub inline fn Writer.put(edit self, edit buffer: [u8], code: Code) {
  edit word = buffer[@at >> 3..][..8]
  word.store_le64(0, u64(word[0]) | (code.bits << (@at & 7)))
  @at += code.size
}

// Ends a block, and pads it to a whole number of bytes with an empty stored one.
pub fn Writer.end_block(edit self, edit buffer: [u8]) {
  @put(edit buffer, symbol_codes[256].then(number(0, 3)))
  @put(edit buffer, number(0, @at.round_up(8) - @at).then(number(0xffff_0000, 32)))
}

// Some bits that are kept to be written many times. Its first word is zero, and so are the last
// eight bits of its last, which leaves room to shift it.
pub data Phrase { words: [u64; phrase_words + 1], size: u8 }

const phrase_words = 4
const phrase_bytes = 8 * phrase_words - 1

// Passes `add` all that a writer has put in its buffer, and leaves that blank.
pub fn Writer.each_phrase(self, edit buffer: [u8], add: fn(Phrase)) {
  for start in 0..@at.ceil_div(8) by phrase_bytes {
    var words = [u64(0); phrase_words + 1]
    for i in 0..phrase_words { words[i + 1] = buffer.load_le64(start + 8 * i) }
    words[phrase_words] &= ~u64(0) >> 8
    add(Phrase { words, size: u8(min(@at - 8 * start, 8 * phrase_bytes)) })
  }

  buffer[..@at.ceil_div(8)].fill(0)
}

// Shifts a phrase into place, all its words at once.
pub inline fn Writer.put_phrase(edit self, edit buffer: [u8], phrase: Phrase) {
  edit to = buffer[@at >> 3..][..8 * phrase_words]
  (shift, pending) = (@at & 7, to[0])
  var words = [u64(0); phrase_words]
  for i in 0..phrase_words {
    words[i] = (phrase.words[i + 1] <<% shift) | (phrase.words[i] >> 1 >> (63 - shift))
  }

  for i in 0..phrase_words { to.store_le64(8 * i, words[i]) }
  to[0] = pending | u8.wrap(phrase.words[1] <<% shift)
  @at += phrase.size
}

// A long run of one byte is nothing but zero bits.
expect repeat(longest_match, 1) == Code { bits: 0, size: 3 }
