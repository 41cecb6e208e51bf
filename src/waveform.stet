// Turns the levels of sixteen strings into one parallel waveform.
//
// A waveform is a list of slots, each a third of a bit's 1.25 us. Bit n of a slot is the level of
// string n's wire. A 0 is sent as high, low, low, and a 1 as high, high, low. A row is the lights
// at one position of all the strings, and a word is the middle slot of one of their bits.

part proofs/waveform

import ./color { Levels }

pub const string_count = 16
pub const words_per_row = 24
pub const slots_per_row = 3 * words_per_row

// Rows are transposed a batch at a time. A string's part of a batch fills three vectors.
pub const rows_per_batch = 64
pub const lights_per_batch = string_count * rows_per_batch
pub const words_per_batch = words_per_row * rows_per_batch

type Vector = [u16; 32]
type Matrix = [Vector; 16]

// Takes a batch's lights, string by string, and writes the words of its first `rows` rows. Each row
// gets 8 for red, 8 for green and 8 for blue, with the highest bits first.
pub simd fn transpose(batch: [Levels], rows: Size, edit words: [u16]) {
  require batch.size == lights_per_batch, words.size == words_per_batch, rows <= rows_per_batch
  claim never allocates
  claim every row in 0..rows {
    every string in 0..16 {
      is_light_at(words, 24 * row, string, batch[64 * string + row])
    }
  }

  transpose_third(batch, 0, edit words[..512])
  if 3 * rows > 64 { transpose_third(batch, 1, edit words[512..1024]) }
  if 3 * rows > 128 { transpose_third(batch, 2, edit words[1024..]) }
  prove every byte in 0..3 * rows {
    every string in 0..16 {
      is_byte_at(words, 8 * byte, string, byte_of(batch, string, byte))
    }
  }
}

// Transposes a matrix of 16 by 512 bits, which is 64 bytes of each string.
inline fn transpose_third(batch: [Levels], third: Int, edit words: [u16]) {
  require batch.size == lights_per_batch, 0 <= third < 3, words.size == 512
  claim every word in 0..512 {
    every string in 0..16 {
      has_bit(words[word], string)
        == has_bit(byte_of(batch, string, 64 * third + word / 8), 7 - word % 8)
    }
  }

  // Each lane starts with a byte of one string, below the same byte of the string 8 further on.
  var matrix: Matrix = [[0; 32]; 16]
  for n in 0..8 {
    (low, high) = (bytes_of(batch, 7 - n, third), bytes_of(batch, 15 - n, third))
    matrix[n] = pair_bytes(low, high, 0)
    matrix[n + 8] = pair_bytes(low, high, 1)
  }

  // The first shuffles are cheaper for staying within 16 bytes, but leave the vectors out of order.
  spec first = matrix
  exchange(edit matrix, 1, 0x5555, 8)
  spec second = matrix
  exchange(edit matrix, 2, 0x3333, 32)
  spec last = matrix
  exchange(edit matrix, 4, 0x0f0f, 32)
  for n in 0..16 {
    for k in 0..32 {
      invariant every vector in 0..n {
        every lane in 0..32 { words[32 * place_of(vector) + lane] == matrix[vector][lane] }
      }

      // This vector is stored as far as lane k.
      invariant every lane in 0..k { words[32 * place_of(n) + lane] == matrix[n][lane] }

      words[32 * place_of(n) + k] = matrix[n][k]
    }
  }

  prove every word in 0..512 {
    every string in 0..16 {
      has_bit(words[word], string)
        == has_bit(byte_of(batch, string, 64 * third + word / 8), 7 - word % 8)
    }
  } by {
    three_rounds_transpose(batch, third, first, second, last, matrix, word, string)
  }
}

inline fn place_of(n: Int) -> Int {
  require 0 <= n < 16

  n % 2 + n / 8 * 2 + n / 4 % 2 * 4 + n / 2 % 2 * 8
}

inline fn pair_bytes(low: [u8; 64], high: [u8; 64], half: Int) -> Vector {
  require 0 <= half < 2
  claim every k in 0..32 {
    result[k] == low[k / 8 * 16 + 8 * half + k % 8] + 256 * high[k / 8 * 16 + 8 * half + k % 8]
  }

  var lanes: Vector = [0; 32]
  for k in 0..32 {
    from = k / 8 * 16 + 8 * half + k % 8
    lanes[k] = u16(low[from]) | (u16(high[from]) << 8)
  }

  lanes
}

inline fn bytes_of(batch: [Levels], string: Int, third: Int) -> [u8; 64] {
  claim every k in 0..64 { result[k] == byte_of(batch, string, 64 * third + k) }

  lights = batch[rows_per_batch * string..rows_per_batch * (string + 1)]
  var all = [u8(0); 192], wanted = [u8(0); 64]
  for k in 0..64 {
    all[3 * k] = lights[k].red
    all[3 * k + 1] = lights[k].green
    all[3 * k + 2] = lights[k].blue
  }

  for k in 0..64 { wanted[k] = all[64 * third + k] }
  wanted
}

// One round of the transposition, in which vectors trade groups of `width` bits and `width` lanes.
// Doing the two together keeps both the processor's shifter and its shuffler busy.
inline fn exchange(edit matrix: Matrix, width: Int, low_bits: u16, reach: Int) {
  proved require is_round(width, low_bits, reach)
  claim every n in 0..16 { is_exchanged(old matrix, matrix[n], n, width, reach) }

  for pair in 0..8 {
    invariant every n in 0..16 {
      if pair_of(n, width) < pair {
        is_exchanged(old matrix, matrix[n], n, width, reach)
      } else {
        matrix[n] == (old matrix)[n]
      }
    }

    n = pair / width * 2 * width + pair % width
    swapped = swap_bits(matrix[n], matrix[n + width], width, low_bits)
    (matrix[n], matrix[n + width]) = zip(swapped, width, reach)
    proof exchanging_a_pair(
      old matrix,
      swapped.0,
      swapped.1,
      matrix[n],
      matrix[n + width],
      pair,
      width,
      low_bits,
      reach,
    )
  }
}

// Returns the high groups of bits from both vectors, and then the low ones.
inline fn swap_bits(first: Vector, second: Vector, width: Int, low_bits: u16) -> (Vector, Vector) {
  proved require 1 <= width <= 4
  claim are_swapped(first, second, result.0, result.1, width, low_bits)

  var highs: Vector = [0; 32], lows: Vector = [0; 32]
  for k in 0..32 {
    highs[k] = (first[k] & ~low_bits) | ((second[k] >> width) & low_bits)
    lows[k] = ((first[k] <<% width) & ~low_bits) | (second[k] & low_bits)
  }

  (highs, lows)
}

// Takes `width` lanes from each vector in turn. Of every `reach` lanes, the front half goes to the
// first result, and the back half to the second.
inline fn zip(pair: (Vector, Vector), width: Int, reach: Int) -> (Vector, Vector) {
  proved require is_zip(width, reach)
  claim is_zipped(pair.0, pair.1, result.0, 0, width, reach)
  claim is_zipped(pair.0, pair.1, result.1, 1, width, reach)

  var fronts: Vector = [0; 32], backs: Vector = [0; 32]
  for k in 0..32 {
    front = k / reach * reach + k % reach / (2 * width) * width + k % width
    back = front + reach / 2
    fronts[k] = if k / width % 2 == 0 { pair.0[front] } else { pair.1[front] }
    backs[k] = if k / width % 2 == 0 { pair.0[back] } else { pair.1[back] }
  }

  (fronts, backs)
}

// Puts each word between a high and a low slot, and each row's green before its red. It works on
// four rows at a time.
pub simd fn make_pulses(words: [u16], edit slots: [u16]) {
  require words.size % 96 == 0, slots.size == 3 * words.size
  claim never allocates
  claim every row in 0..words.size / 24 {
    are_pulses_at(slots, 72 * row, words[24 * row + 8..24 * row + 16])
      and are_pulses_at(slots, 72 * row + 24, words[24 * row..24 * row + 8])
      and are_pulses_at(slots, 72 * row + 48, words[24 * row + 16..24 * row + 24])
  }

  for at in 0..words.size by 96 {
    // The earlier rows have their pulses.
    invariant every slot in 0..3 * at { slots[slot] == slot_for(words, slot) }

    pulse_four_rows(words[at..at + 96], edit slots[3 * at..3 * at + 288])
    prove every slot in 0..288 {
      slot_for(words[at..at + 96], slot) == slot_for(words, 3 * at + slot)
    } by {
      later_slots_are_alike(words, at, slot)
    }
  }
}

inline fn pulse_four_rows(words: [u16], edit slots: [u16]) {
  require words.size == 96, slots.size == 288
  claim every slot in 0..288 { slots[slot] == slot_for(words, slot) }

  var given = [u16(0); 96], sent: [Vector; 3] = [[0; 32]; 3], pulses: [Vector; 3] = [[0; 32]; 3]
  for k in 0..96 { given[k] = words[k] }
  for n in 0..3 {
    invariant every slot in 0..96 * n { slots[slot] == slot_for(words, slot) }

    for k in 0..32 {
      (row, channel) = ((4 * n + k / 8) / 3, (4 * n + k / 8) % 3)
      sent[n][k] = given[24 * row + 8 * ((4 - channel) % 3) + k % 8]
    }

    for third in 0..3 {
      for k in 0..32 { pulses[third][k] = sent[n][(32 * third + k) / 3] }
      for k in 0..32 {
        phase = (32 * third + k) % 3
        pulses[third][k] = if phase == 0 {
          0xffff
        } else if phase == 2 {
          0
        } else {
          pulses[third][k]
        }
      }

      for k in 0..32 { slots[96 * n + 32 * third + k] = pulses[third][k] }
    }
  }
}

// The claims above are written in terms of these definitions.

pub spec fn is_light_at(words: [u16], start: Int, string: Int, light: Levels) -> Bool {
  is_byte_at(words, start, string, light.red)
    and is_byte_at(words, start + 8, string, light.green)
    and is_byte_at(words, start + 16, string, light.blue)
}

// Whether a string's wire has each bit of a byte, highest first.
spec fn is_byte_at(words: [u16], start: Int, string: Int, byte: u8) -> Bool {
  0 <= start <= words.size - 8 and 0 <= string < 16 and every bit in 0..8 {
    (words[start + bit] >> string) & 1 == (byte >> (7 - bit)) & 1
  }
}

pub spec fn are_pulses_at(slots: [u16], start: Int, words: [u16]) -> Bool {
  0 <= start <= slots.size - 3 * words.size and every bit, word in words {
    slots[start + 3 * bit] == 0xffff
      and slots[start + 3 * bit + 1] == word
      and slots[start + 3 * bit + 2] == 0
  }
}

// Whether a string's wire has a light's 24 pulses in one row of some slots. They're for green, red
// and then blue, highest bit first, and each is long for a 1 and short for a 0.
pub spec fn is_sent(slots: [u16], row: Int, string: Int, light: Levels) -> Bool {
  opaque
  0 <= row < slots.size / 72 and every bit in 0..24 {
    byte = if bit < 8 { light.green } else if bit < 16 { light.red } else { light.blue }
    slot = 72 * row + 3 * bit
    has_bit(slots[slot], string)
      and has_bit(slots[slot + 1], string) == has_bit(byte, 7 - bit % 8)
      and not has_bit(slots[slot + 2], string)
  }
}

spec fn has_bit(word: u16, bit: Int) -> Bool { 0 <= bit < 16 and (word >> bit) & 1 == 1 }
