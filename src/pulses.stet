// Reads a whole buffer's pulses at once, for the simulator. It shares no code with the encoder, so
// that one can't hide a mistake in the other.
import masks

pub const slots_per_light = 72

// The bytes of up to eight lights, for each string.
pub type Decoded = [[u8; 24]; 16]

// Returns false unless the slots are whole lights, in which every bit starts with all the wires
// high and ends with them all low.
pub simd fn decode(slots: [u16], edit bytes: Decoded) -> Bool {
  require slots.size <= 8 * slots_per_light

  if slots.is_empty() or slots.size % slots_per_light != 0 { return false }
  var middles = [u16(0); 192], irregular: u16 = 0
  for bit in 0..slots.size / 3 {
    irregular |= ~slots[3 * bit] | slots[3 * bit + 2]
    middles[bit] = slots[3 * bit + 1]
  }

  if irregular != 0 { return false }
  for third in 0..3 {
    var words = [u16(0); 64], halves = [[u8(0); 64]; 2]
    for k in 0..64 { words[k] = middles[64 * third + k] }

    // A byte's highest bit is sent first, so each eight are turned around.
    for k in 0..64 {
      halves[0][k] = u8(words[k ^ 7] & 0xff)
      halves[1][k] = u8(words[k ^ 7] >> 8)
    }

    for string in 0..16 {
      (half, wire) = (halves[string / 8], u8(1) << (string % 8))
      bytes[string].store_le64(8 * third, masks.bitmask_x64(k => half[k] & wire != 0))
    }
  }

  true
}
