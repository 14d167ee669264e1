// DEFLATE's codes (RFC 1951), and a writer for them.
//
// Every block has the same Huffman codes, which are chosen for rows that are mostly zeros. So some
// bytes can be encoded once, and their bits used again anywhere.

pub const longest_match = 258
pub const max_distance = 32_768

// Bits in the order that they're written, lowest first. Any beyond the first 56 are zeros.
pub data Code { bits: u64, size: u32 }

pub const no_code = Code { bits: 0, size: 0 }

pub inline fn Code.then(self, next: Code) -> Code {
  Code { bits: @bits | (next.bits << Int(@size)), size: @size + next.size }
}

fn number(value: Int, size: Int) -> Code { Code { bits: u64(value), size: u32(size) } }

// The size of each symbol's code. The first 256 are bytes, then comes the end of a block, and the
// rest are the lengths of matches.
table symbol_size(symbol: Int) -> Int {
  0         => 3
  1         => 9
  2         => 8
  3..=255   => 9
  256..=258 => 8
  259       => 7
  260..=264 => 8
  265..=266 => 7
  267..=284 => 8
  else      => 2
}

table distance_size(symbol: Int) -> Int {
  0      => 1
  1      => 7
  2      => 2
  3..=25 => 7
  else   => 6
}

const symbol_sizes: List<Int> = List.filled_by(286, symbol => symbol_size(symbol))
const distance_sizes: List<Int> = List.filled_by(30, symbol => distance_size(symbol))

// Numbers the codes in order of size. They're written highest bit first, unlike everything else.
fn huffman_codes(sizes: [Int]) -> List<Code> {
  var codes = List.filled(sizes.size, no_code), next = u64(0)
  for size in 1..=15 {
    next *= 2
    for symbol in 0..sizes.size {
      if sizes[symbol] != size { continue }
      codes[symbol] = Code { bits: next.reverse_bits() >> (64 - size), size: u32(size) }
      next += 1
    }
  }

  if next != 1 << 15 { panic("the sizes leave no code unused") }
  codes
}

const symbol_codes: List<Code> = huffman_codes(symbol_sizes)
const distance_codes: List<Code> = huffman_codes(distance_sizes)

pub fn literal(byte: u8) -> Code { symbol_codes[byte] }

// Splits a length or a distance into a symbol and extra bits. Each doubling of `value` is divided
// among 2^precision symbols.
fn bucket(value: Int, precision: Int) -> (Int, Code) {
  extra = max(u64(value).bit_width() - precision - 1, 0)
  ((extra << precision) + (value >> extra), number(value % (1 << extra), extra))
}

// Repeats `length` bytes from `distance` bytes back.
pub fn repeat(length: Int, distance: Int) -> Code {
  require 3 <= length <= longest_match, 1 <= distance <= max_distance

  (symbol, extra) = if length == longest_match { (28, no_code) } else { bucket(length - 3, 2) }
  (far, farther) = bucket(distance - 1, 1)
  symbol_codes[257 + symbol].then(extra).then(distance_codes[far]).then(farther)
}

// The start of a block that isn't the last. It lists the size of each code in four bits.
pub const block_start: List<Code> = describe_codes()

fn describe_codes() -> List<Code> {
  var codes: List<Code> = [number(0b100, 3), number(29, 5), number(29, 5), number(15, 4)]
  codes.grow_by(3, number(0, 3))
  codes.grow_by(16, number(4, 3))
  size_codes = huffman_codes(List.filled(16, 4))
  for size in symbol_sizes + distance_sizes { codes.push(size_codes[size]) }
  codes
}

// A position in a buffer of bits. The buffer has to be all zeros from there on, so that a long run
// of zero bits only has to be skipped, and it needs `slack` bytes to spare.
pub type Writer { pub readonly at: Size, pending: u64 = 0 }

const block_words = 4
pub const slack = 8 * block_words + 8

pub fn Writer.new(byte: Size) -> Writer { Writer { at: 8 * byte } }

pub inline fn Writer.put(edit self, edit buffer: [u8], code: Code) {
  (word, end) = (@pending | (code.bits <<% (@at & 7)), (@at & 7) + Int(code.size))
  buffer.store_le64(@at >> 3, word)
  @pending = if end < 64 { word >> (end & 56) } else { 0 }
  @at += code.size
}

// Ends a block, and pads it to a whole number of bytes with an empty stored one.
pub fn Writer.end_block(edit self, edit buffer: [u8]) {
  @put(edit buffer, symbol_codes[256].then(number(0, 3)))
  @put(edit buffer, number(0, @at.round_up(8) - @at).then(number(0xffff_0000, 32)))
}

// Some bits that are kept in a list of words, to be written many times.
pub data Phrase { first: u32, size: u32 }

// Moves all that a writer has put in its buffer to the end of `words`, between some zeros.
pub fn Writer.into_phrase(self, edit buffer: [u8], edit words: List<u64>) -> Phrase {
  if words.is_empty() { words.push(0) }
  phrase = Phrase { first: u32(words.size - 1), size: u32(@at) }
  for at in 0..@at.ceil_div(8) by 8 {
    words.push(buffer.load_le64(at))
    buffer.store_le64(at, 0)
  }

  words.grow_to(
    phrase.first
      + max((@at + 8).ceil_div(64).round_up(block_words) + 1, words.size - phrase.first + 1),
    0,
  )
  phrase
}

// Shifts a phrase into place, several words at a time.
pub inline fn Writer.put_phrase(edit self, edit buffer: [u8], words: [u64], phrase: Phrase) {
  (shift, start) = (@at & 7, @at >> 3)
  var done: Size = 0
  loop {
    from = words[phrase.first + done..][..block_words + 1]
    edit to = buffer[start + 8 * done..][..8 * block_words]
    var block = [u64(0); block_words]
    for i in 0..block_words {
      block[i] = (from[i + 1] <<% shift) | (from[i] >> 1 >> (63 - shift))
    }

    for i in 0..block_words { to.store_le64(8 * i, block[i]) }
    done += block_words
    if 64 * done >= phrase.size + 8 { break }
  }

  buffer[start] = u8.wrap(@pending | (words[phrase.first + 1] <<% shift))
  @at += phrase.size
  @pending = buffer[@at >> 3]
}

// A long run of one byte is nothing but zero bits.
expect repeat(longest_match, 1) == Code { bits: 0, size: 3 }
