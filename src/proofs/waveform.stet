part of waveform

// One of the 192 bytes that a string has in a batch.
spec fn byte_of(batch: [Levels], string: Int, byte: Int) -> u8 {
  light = batch.get(64 * string + byte / 3) else return 0
  if byte % 3 == 0 { light.red } else if byte % 3 == 1 { light.green } else { light.blue }
}

spec fn first_lane(batch: [Levels], third: Int, vector: Int, k: Int) -> Int {
  byte = 64 * third + k / 8 * 16 + 8 * (vector / 8) + k % 8
  byte_of(batch, 7 - vector % 8, byte) + 256 * byte_of(batch, 15 - vector % 8, byte)
}

spec fn is_zip(width: Int, reach: Int) -> Bool {
  (width == 1 and reach == 8) or ((width == 2 or width == 4) and reach == 32)
}

spec fn is_round(width: Int, low_bits: u16, reach: Int) -> Bool {
  is_zip(width, reach)
    and low_bits == if width == 1 { 0x5555 } else if width == 2 { 0x3333 } else { 0x0f0f }
}

// 1 if a number is in the second of two neighboring groups, and 0 if it's in the first.
spec fn side(n: Int, width: Int) -> Int {
  if width == 1 { n % 2 } else if width == 2 { n / 2 % 2 } else { n / 4 % 2 }
}

// The number that's at the same place as n, in the group on a given side.
spec fn on_side(n: Int, wanted: Int, width: Int) -> Int {
  if side(n, width) == wanted { n } else if wanted == 1 { n + width } else { n - width }
}

spec fn pair_of(n: Int, width: Int) -> Int {
  if width == 1 { n / 2 } else if width == 2 { n / 4 * 2 + n % 2 } else { n / 8 * 4 + n % 4 }
}

// The lane that `zip` reads for lane k of its front (0) or its back (1).
spec fn lane_for(k: Int, half: Int, width: Int) -> Int {
  if width == 1 {
    k / 8 * 8 + k % 8 / 2 + 4 * half
  } else if width == 2 {
    k / 4 * 2 + k % 2 + 16 * half
  } else {
    k / 8 * 4 + k % 4 + 16 * half
  }
}

spec fn are_swapped(
  first: Vector,
  second: Vector,
  highs: Vector,
  lows: Vector,
  width: Int,
  low_bits: u16,
) -> Bool {
  1 <= width <= 4 and every k in 0..32 {
    highs[k] == (first[k] & ~low_bits) | ((second[k] >> width) & low_bits)
      and lows[k] == ((first[k] <<% width) & ~low_bits) | (second[k] & low_bits)
  }
}

spec fn is_zipped(
  highs: Vector,
  lows: Vector,
  zipped: Vector,
  half: Int,
  width: Int,
  reach: Int,
) -> Bool {
  is_zip(width, reach) and 0 <= half < 2 and every k in 0..32 {
    zipped[k]
      == if side(k, width) == 0 {
        highs[lane_for(k, half, width)]
      } else {
        lows[lane_for(k, half, width)]
      }
  }
}

// One bit of a matrix.
spec data Spot { vector: Int, lane: Int, bit: Int }

spec fn Spot.is_inside(self) -> Bool { 0 <= @vector < 16 and 0 <= @lane < 32 and 0 <= @bit < 16 }

spec fn Spot.is_set(self, matrix: Matrix) -> Bool {
  @is_inside() and has_bit(matrix[@vector][@lane], @bit)
}

// Where a bit was before a round.
spec fn Spot.source(self, width: Int) -> Spot {
  Spot {
    vector: on_side(@vector, 1 - side(@bit, width), width),
    lane: lane_for(@lane, side(@vector, width), width),
    bit: on_side(@bit, 1 - side(@lane, width), width),
  }
}

spec fn is_exchanged(before: Matrix, after: Vector, vector: Int, width: Int, reach: Int) -> Bool {
  opaque
  is_zip(width, reach) and every lane in 0..32 {
    every bit in 0..16 {
      has_bit(after[lane], bit) == Spot { vector, lane, bit }.source(width).is_set(before)
    }
  }
}

proof fn swapping_bits(first: u16, second: u16, bit: Int, width: Int, low_bits: u16, reach: Int) {
  require is_round(width, low_bits, reach), 0 <= bit < 16

  spec from = if side(bit, width) == 1 { first } else { second }
  claim has_bit((first & ~low_bits) | ((second >> width) & low_bits), bit)
    == has_bit(from, on_side(bit, 1, width)) by bits
  claim has_bit(((first <<% width) & ~low_bits) | (second & low_bits), bit)
    == has_bit(from, on_side(bit, 0, width)) by bits
}

proof fn exchanging_a_vector(
  before: Matrix,
  highs: Vector,
  lows: Vector,
  after: Vector,
  vector: Int,
  width: Int,
  low_bits: u16,
  reach: Int,
) {
  require is_round(width, low_bits, reach), 0 <= vector < 16

  spec (first, second) = (before[on_side(vector, 0, width)], before[on_side(vector, 1, width)])

  require are_swapped(first, second, highs, lows, width, low_bits)
  require is_zipped(highs, lows, after, side(vector, width), width, reach)

  claim is_exchanged(before, after, vector, width, reach)

  prove every lane in 0..32 {
    every bit in 0..16 {
      has_bit(after[lane], bit) == Spot { vector, lane, bit }.source(width).is_set(before)
    }
  } by {
    from = lane_for(lane, side(vector, width), width)
    swapping_bits(first[from], second[from], bit, width, low_bits, reach)
  }
}

proof fn exchanging_a_pair(
  before: Matrix,
  highs: Vector,
  lows: Vector,
  front: Vector,
  back: Vector,
  pair: Int,
  width: Int,
  low_bits: u16,
  reach: Int,
) {
  require is_round(width, low_bits, reach), 0 <= pair < 8

  spec n = pair / width * 2 * width + pair % width

  require are_swapped(before[n], before[n + width], highs, lows, width, low_bits)
  require is_zipped(highs, lows, front, 0, width, reach),
    is_zipped(highs, lows, back, 1, width, reach)

  claim is_exchanged(before, front, n, width, reach)
    and is_exchanged(before, back, n + width, width, reach)

  exchanging_a_vector(before, highs, lows, front, n, width, low_bits, reach)
  exchanging_a_vector(before, highs, lows, back, n + width, width, low_bits, reach)
}

// The vector that ends up at a place among the words.
spec fn vector_for(place: Int) -> Int {
  place % 2 + place / 8 * 2 + place / 4 % 2 * 4 + place / 2 % 2 * 8
}

proof fn following_a_bit(word: Int, string: Int) {
  require 0 <= word < 512, 0 <= string < 16

  spec end = Spot { vector: vector_for(word / 32), lane: word % 32, bit: string }
  spec start = end.source(4).source(2).source(1)
  claim end.is_inside()
    and end.source(4).is_inside()
    and end.source(4).source(2).is_inside()
    and start.is_inside() by bits
  claim place_of(end.vector) == word / 32 by bits
  claim 7 - start.vector % 8 + 8 * (start.bit / 8) == string
    and start.bit % 8 == 7 - word % 8 by bits
  claim start.lane / 8 * 16 + 8 * (start.vector / 8) + start.lane % 8 == word / 8 by bits
}

proof fn undoing_a_round(before: Matrix, after: Matrix, spot: Spot, width: Int, reach: Int) {
  require spot.is_inside(), is_exchanged(before, after[spot.vector], spot.vector, width, reach)
  claim spot.is_set(after) == spot.source(width).is_set(before)
}

proof fn bit_of_two_bytes(lane: u16, low: u8, high: u8, bit: Int) {
  require lane == low + 256 * high, 0 <= bit < 16
  claim has_bit(lane, bit) == has_bit(if bit < 8 { low } else { high }, bit % 8) by bits
}

proof fn three_rounds_transpose(
  batch: [Levels],
  third: Int,
  first: Matrix,
  second: Matrix,
  last: Matrix,
  matrix: Matrix,
  word: Int,
  string: Int,
) {
  require 0 <= word < 512, 0 <= string < 16
  require every vector in 0..16 {
    (every k in 0..32 { first[vector][k] == first_lane(batch, third, vector, k) })
      and is_exchanged(first, second[vector], vector, 1, 8)
      and is_exchanged(second, last[vector], vector, 2, 32)
      and is_exchanged(last, matrix[vector], vector, 4, 32)
  }

  spec vector = vector_for(word / 32)
  claim 0 <= vector < 16
    and place_of(vector) == word / 32
    and has_bit(matrix[vector][word % 32], string)
      == has_bit(byte_of(batch, string, 64 * third + word / 8), 7 - word % 8)

  end = Spot { vector, lane: word % 32, bit: string }
  start = end.source(4).source(2).source(1)
  following_a_bit(word, string)
  undoing_a_round(last, matrix, end, 4, 32)
  undoing_a_round(second, last, end.source(4), 2, 32)
  undoing_a_round(first, second, end.source(4).source(2), 1, 8)
  byte = 64 * third + word / 8
  (low, high) =
    (byte_of(batch, 7 - start.vector % 8, byte), byte_of(batch, 15 - start.vector % 8, byte))
  bit_of_two_bytes(first[start.vector][start.lane], low, high, start.bit)
}

// Which word is sent nth, given that a row's green goes before its red.
spec fn word_for(n: Int) -> Int {
  if n % 24 < 8 { n + 8 } else if n % 24 < 16 { n - 8 } else { n }
}

spec fn slot_for(words: [u16], slot: Int) -> u16 {
  if slot % 3 == 0 {
    0xffff
  } else if slot % 3 == 2 {
    0
  } else {
    words.get(word_for(slot / 3)) else 0
  }
}

proof fn later_slots_are_alike(words: [u16], at: Int, slot: Int) {
  require 0 <= at <= words.size - 96, at % 96 == 0, 0 <= slot < 288
  claim slot_for(words[at..at + 96], slot) == slot_for(words, 3 * at + slot)
}

// Joins the claims of `transpose` and `make_pulses`.
pub proof fn transposed_light_is_sent(
  words: [u16],
  slots: [u16],
  row: Int,
  string: Int,
  light: Levels,
) {
  require 0 <= row < words.size / 24, is_light_at(words, 24 * row, string, light)
  require are_pulses_at(slots, 72 * row, words[24 * row + 8..24 * row + 16])
  require are_pulses_at(slots, 72 * row + 24, words[24 * row..24 * row + 8])
  require are_pulses_at(slots, 72 * row + 48, words[24 * row + 16..24 * row + 24])
  claim every size in 72 * row + 72..slots.size + 1 { is_sent(slots[..size], row, string, light) }
}
