// Turns the bytes of sixteen strings into one parallel waveform.
//
// A waveform is a list of slots, each a third of a bit's 1.25 us. Bit n of a slot is the level of
// string n's wire. A 0 is sent as high, low, low, and a 1 as high, high, low.

pub const string_count = 16
pub const slots_per_row = 3 * slots_per_byte

const slots_per_bit = 3
const slots_per_byte = 8 * slots_per_bit

// One byte for each string.
pub type Plane = [u8; string_count]

// The lights at one position of all the strings, as three planes in the order that they're sent.
pub type Row = [Plane; 3]

pub const dark_row: Row = [[0; string_count]; 3]

// Writes the waveform of some rows.
pub simd fn encode(rows: [Row], edit slots: [u16]) {
  require slots.size == rows.size * slots_per_row

  for position, row in rows {
    for channel in 0..3 {
      start = position * slots_per_row + channel * slots_per_byte
      encode_plane(row[channel], edit slots[start..start + slots_per_byte])
    }
  }
}

// Transposes a matrix of 16 by 8 bits, and puts each of the 8 words between a high and a low slot.
inline fn encode_plane(plane: Plane, edit slots: [u16]) {
  require slots.size == slots_per_byte

  var bytes = plane
  for bit in 0..8 {
    slots[bit * slots_per_bit] = 0xffff
    slots[bit * slots_per_bit + 1] = top_bits(bytes)
    slots[bit * slots_per_bit + 2] = 0
    for string in 0..string_count { bytes[string] = bytes[string] +% bytes[string] }
  }
}

// Gathers the highest bit of each byte, which is one vector instruction on x86-64.
inline fn top_bits(bytes: Plane) -> u16 {
  var word: u16 = 0
  for string in 0..string_count {
    word |= if bytes[string] >= 0x80 { u16(1) << string } else { 0 }
  }

  word
}
