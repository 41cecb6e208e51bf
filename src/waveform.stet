// Turns the bytes of sixteen strings into one parallel waveform.
//
// A waveform is a list of slots, each a third of a bit's 1.25 us. Bit n of a slot is the level of
// string n's wire. A 0 is sent as high, low, low, and a 1 as high, high, low.

pub const string_count = 16
pub const slots_per_row = 3 * slots_per_byte

const slots_per_bit = 3
const slots_per_byte = 8 * slots_per_bit

// One byte for each string.
pub type Plane = [u8; string_count]

// The lights at one position of all the strings, as three planes in the order that they're sent.
pub type Row = [Plane; 3]

pub const dark_row: Row = [[0; string_count]; 3]

// Writes the waveform of some rows.
pub simd fn encode(rows: [Row], edit slots: [u16]) {
  require slots.size == rows.size * slots_per_row
  claim never allocates
  claim every position, row in rows { is_row_at(slots, 72 * position, row) }

  for position, row in rows {
    for channel in 0..3 {
      start = position * slots_per_row + channel * slots_per_byte
      encode_plane(row[channel], edit slots[start..start + slots_per_byte])
    }
  }
}

// Transposes a matrix of 16 by 8 bits, and puts each of the 8 words between a high and a low slot.
inline fn encode_plane(plane: Plane, edit slots: [u16]) {
  require slots.size == slots_per_byte
  claim is_plane_at(slots, 0, plane)

  var bytes = plane
  for bit in 0..8 {
    slots[bit * slots_per_bit] = 0xffff
    slots[bit * slots_per_bit + 1] = top_bits(bytes)
    slots[bit * slots_per_bit + 2] = 0
    for string in 0..string_count { bytes[string] = bytes[string] +% bytes[string] }
  }
}

// Gathers the highest bit of each byte, which is one vector instruction on x86-64.
inline fn top_bits(bytes: Plane) -> u16 {
  claim every string in 0..16 { is_high(result, string) == (bytes[string] >= 0x80) }

  var word: u16 = 0
  for string in 0..string_count {
    word |= if bytes[string] >= 0x80 { u16(1) << string } else { 0 }
  }

  word
}

// The claims above are written in terms of these definitions.

spec fn is_row_at(slots: [u16], start: Int, row: Row) -> Bool {
  every channel in 0..3 { is_plane_at(slots, start + 24 * channel, row[channel]) }
}

// Whether each wire has a pulse for each bit of its own byte, highest first, and long for a 1.
spec fn is_plane_at(slots: [u16], start: Int, plane: Plane) -> Bool {
  0 <= start <= slots.size - 24 and every bit in 0..8 {
    is_pulse(
      slots[start + 3 * bit],
      slots[start + 3 * bit + 1],
      slots[start + 3 * bit + 2],
      plane,
      bit,
    )
  }
}

spec fn is_pulse(first: u16, middle: u16, last: u16, plane: Plane, bit: Int) -> Bool {
  0 <= bit < 8 and first == 0xffff and last == 0 and every string in 0..16 {
    is_high(middle, string) == ((plane[string] >> (7 - bit)) & 1 == 1)
  }
}

spec fn is_high(slot: u16, string: Int) -> Bool { 0 <= string < 16 and (slot >> string) & 1 == 1 }
