// Decodes the PNG that a canvas saves, since Stet's own decoder isn't in every copy of it.
import test_tabs { TestColor }

// Each row of `bytes` has one that names its filter, and then four for each pixel.
pub type Picture { pub readonly width: Int, pub readonly height: Int, bytes: List<u8> }

pub fn Picture.new(png: [u8]) -> Picture {
  // It has eight bits each of red, green, blue and alpha, and isn't interlaced.
  expect png[1..4] == "PNG".bytes and png[24..29] == [8, 6, 0, 0, 0]
  var packed = List<u8>(), at = 8
  while at < png.size {
    size = number_at(png, at)
    if png[at + 4..].starts_with("IDAT") { packed.extend(png[at + 8..at + 8 + size]) }
    at += size + 12
  }

  var picture = Picture {
    width: number_at(png, 16),
    height: number_at(png, 20),
    bytes: inflate(packed[2..]),
  }

  picture.unfilter()
  picture
}

fn number_at(png: [u8], at: Int) -> Int { png.be32(at) else panic("the picture is cut short") }

pub fn Picture.color_at(self, x: Int, y: Int) -> TestColor {
  at = y * (4 * @width + 1) + 1 + 4 * x
  TestColor { r: @bytes[at], g: @bytes[at + 1], b: @bytes[at + 2], a: @bytes[at + 3] }
}

// Each byte was stored as its difference from a guess that's made from its neighbors.
fn Picture.unfilter(edit self) {
  stride = 4 * @width + 1
  for y in 0..@height {
    filter = @bytes[y * stride]
    for x in 1..stride {
      at = y * stride + x
      left = if x > 4 { Int(@bytes[at - 4]) } else { 0 }
      above = if y > 0 { Int(@bytes[at - stride]) } else { 0 }
      corner = if x > 4 and y > 0 { Int(@bytes[at - stride - 4]) } else { 0 }
      guess = match filter {
        0 => 0
        1 => left
        2 => above
        3 => (left + above) / 2
        else => [left, above, corner].min_by(near => (left + above - corner - near).abs()) else 0
      }

      @bytes[at] = u8.wrap(guess + @bytes[at])
    }
  }
}

// The rest is DEFLATE, as RFC 1951 gives it.
type Bits { bytes: [u8], at: Int = 0 }

fn Bits.next(edit self, count: Int) -> Int {
  var value = 0
  for i in 0..count {
    value += ((Int(@bytes[@at / 8]) >> (@at % 8)) & 1) << i
    @at += 1
  }

  value
}

// The symbols of a Huffman code, listed by the length of their codes.
type Code { by_length: List<List<Int>> }

fn Code.new(lengths: [Int]) -> Code {
  var by_length = List.filled(16, List<Int>())
  for symbol, length in lengths { by_length[length].push(symbol) }
  Code { by_length }
}

fn Bits.symbol(edit self, code: Code) -> Int {
  var rank = 0
  for symbols in code.by_length[1..] {
    rank = 2 * rank + @next(1)
    if rank < symbols.size { return symbols[rank] }
    rank -= symbols.size
  }

  panic("no symbol has that code")
}

table fixed_length(symbol: Int) -> Int {
  144..=255 => 9
  256..=279 => 7
  else      => 8
}

// A block's codes, for its bytes and lengths, and for its distances.
fn Bits.codes(edit self, is_fixed: Bool) -> (Code, Code) {
  if is_fixed {
    return (Code(List.filled_by(288, fixed_length)), Code(List.filled(30, 5)))
  }

  literals = @next(5) + 257
  distances = @next(5) + 1
  order = [16, 17, 18, 0, 8, 7, 9, 6, 10, 5, 11, 4, 12, 3, 13, 2, 14, 1, 15]
  var header = List.filled(19, 0), lengths = List<Int>()
  for i in 0..@next(4) + 4 { header[order[i]] = @next(3) }
  code = Code(header)
  while lengths.size < literals + distances {
    symbol = @symbol(code)
    match symbol {
      16 => lengths.grow_by(3 + @next(2), lengths[lengths.size - 1])
      17 => lengths.grow_by(3 + @next(3), 0)
      18 => lengths.grow_by(11 + @next(7), 0)
      else => lengths.push(symbol)
    }
  }

  (Code(lengths[..literals]), Code(lengths[literals..]))
}

// Lengths and distances come in groups of symbols, and each group has one more extra bit.
fn Bits.amount(edit self, symbol: Int, group: Int) -> Int {
  extra = symbol / group - 1
  if extra <= 0 { symbol } else { ((group + symbol % group) << extra) + @next(extra) }
}

fn inflate(packed: [u8]) -> List<u8> {
  var bits = Bits { bytes: packed }, out = List<u8>(), is_last = false
  while not is_last {
    is_last = bits.next(1) == 1
    kind = bits.next(2)
    if kind == 0 {
      bits.at = bits.at.ceil_div(8) * 8
      for _ in 0..bits.next(32) & 0xffff { out.push(u8(bits.next(8))) }
      continue
    }

    (literals, distances) = bits.codes(kind == 1)
    loop {
      symbol = bits.symbol(literals)
      if symbol == 256 { break }
      if symbol < 256 {
        out.push(u8(symbol))
        continue
      }

      length = if symbol == 285 { 258 } else { 3 + bits.amount(symbol - 257, 4) }
      far = bits.symbol(distances)
      distance = 1 + bits.amount(far, 2)
      for _ in 0..length { out.push(out[out.size - distance]) }
    }
  }

  out
}
