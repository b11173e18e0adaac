// Decompresses DEFLATE (RFC 1951), which is how a zip archive stores its files.
import cursor/low_bits

pub data Corrupt {}

const max_code_bits = 15
const end_of_block = 256

// A canonical Huffman code: how many codes have each length, and the symbols in the codes' order.
type Code { counts: [Int; 16], symbols: List<Int> }

// Fails unless the data unpacks to exactly `size` bytes, and never holds more than that.
pub fn inflate(compressed: [u8], size: Size) -> List<u8> {
  var bits = low_bits.reader(compressed), output = List<u8>()
  read_blocks(edit bits, edit output, size) catch _ { fail Corrupt {} }
  if output.size != size { fail Corrupt {} }
  output
}

fn read_blocks(edit bits: low_bits.Reader, edit output: List<u8>, size: Size) {
  loop {
    is_last = bits.unsigned(1) == 1
    match bits.unsigned(2) {
      0 => read_stored_block(edit bits, edit output, size)
      1 => read_coded_block(edit bits, fixed_literals, fixed_distances, edit output, size)
      2 => {
        (literals, distances) = read_codes(edit bits)
        read_coded_block(edit bits, literals, distances, edit output, size)
      }
      else => fail Corrupt {}
    }

    if is_last { return }
  }
}

fn read_stored_block(edit bits: low_bits.Reader, edit output: List<u8>, size: Size) {
  _ = bits.align()
  length = bits.unsigned(16)
  if bits.unsigned(16) != 0xffff - length or length > size - output.size { fail Corrupt {} }
  for _ in 0..length { output.push(u8(bits.unsigned(8))) }
}

fn read_coded_block(
  edit bits: low_bits.Reader,
  literals: Code,
  distances: Code,
  edit output: List<u8>,
  size: Size,
) {
  loop {
    symbol = literals.read(edit bits)
    if symbol == end_of_block { return }

    if symbol < end_of_block {
      if output.size == size { fail Corrupt {} }
      output.push(u8(symbol))
    } else {
      length = read_length(edit bits, symbol - end_of_block - 1)
      distance_symbol = distances.read(edit bits)
      distance = read_distance(edit bits, distance_symbol)
      if distance > output.size or length > size - output.size { fail Corrupt {} }
      for _ in 0..length { output.push(output[output.size - distance]) }
    }
  }
}

// This and `read_distance` compute the two tables in section 3.2.5.
fn read_length(edit bits: low_bits.Reader, symbol: Int) -> Int {
  match symbol {
    0..=7 => 3 + symbol
    8..=27 => {
      extra_bits = symbol / 4 - 1
      3 + ((4 + symbol % 4) << extra_bits) + bits.unsigned(extra_bits)
    }
    28 => 258
    else => fail Corrupt {}
  }
}

fn read_distance(edit bits: low_bits.Reader, symbol: Int) -> Int {
  match symbol {
    0..=3 => 1 + symbol
    4..=29 => {
      extra_bits = symbol / 2 - 1
      1 + ((2 + symbol % 2) << extra_bits) + bits.unsigned(extra_bits)
    }
    else => fail Corrupt {}
  }
}

const code_length_order = [16, 17, 18, 0, 8, 7, 9, 6, 10, 5, 11, 4, 12, 3, 13, 2, 14, 1, 15]

// Reads a block's own codes for literals and for distances (section 3.2.7).
fn read_codes(edit bits: low_bits.Reader) -> (Code, Code) {
  literal_count = 257 + bits.unsigned(5)
  total_count = literal_count + 1 + bits.unsigned(5)
  header_count = 4 + bits.unsigned(4)

  var header_lengths = [0; 19]
  for symbol in code_length_order[..header_count] { header_lengths[symbol] = bits.unsigned(3) }
  header_code = Code.of(header_lengths)

  var lengths = List<Int>()
  while lengths.size < total_count {
    match header_code.read(edit bits) {
      16 => {
        previous = lengths.last() else fail Corrupt {}
        lengths.grow_by(3 + bits.unsigned(2), previous)
      }
      17 => lengths.grow_by(3 + bits.unsigned(3), 0)
      18 => lengths.grow_by(11 + bits.unsigned(7), 0)
      length => lengths.push(length)
    }
  }

  if lengths.size > total_count { fail Corrupt {} }
  (Code.of(lengths[..literal_count]), Code.of(lengths[literal_count..]))
}

table fixed_literal_bits(symbol: Int) -> Int {
  144..=255 => 9
  256..=279 => 7
  else      => 8
}

const fixed_literals = Code.of(List.filled_by(288, symbol => fixed_literal_bits(symbol)))
const fixed_distances = Code.of([5; 32])

// Builds the code in which each symbol has this many bits. A symbol with 0 is unused.
fn Code.of(lengths: [Int]) -> Code {
  var code = Code { counts: [0; 16], symbols: [] }
  for length in 1..=max_code_bits {
    for symbol, symbol_length in lengths {
      if symbol_length != length { continue }
      code.counts[length] += 1
      code.symbols.push(symbol)
    }
  }

  code
}

fn Code.read(self, edit bits: low_bits.Reader) -> Int {
  upcoming = bits.peek()

  // `rank` is how far the bits so far are past the first code of their length.
  var rank = 0, shorter_codes = 0
  for length in 1..=max_code_bits {
    rank = 2 * rank + Int((upcoming >> (length - 1)) & 1)
    count = @counts[length]
    if rank < count {
      bits.skip(length)
      return @symbols[shorter_codes + rank]
    }

    rank -= count
    shorter_codes += count
  }

  fail Corrupt {}
}
