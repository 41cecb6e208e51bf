// Colors as a frame gives them, and as a light shows them.

// What a frame asks of one light. Each channel is linear, from 0 for off to 65,535 for full.
pub data Color { red: u16 = 0, green: u16 = 0, blue: u16 = 0 }

// What a light shows, which has only 256 levels for each channel.
pub data Levels { red: u8 = 0, green: u8 = 0, blue: u8 = 0 }

// The factor by which a section is dimmed, in 65,536ths.
pub type Scale = Int where 0 <= it <= full_scale

pub const full_scale = 65_536

// 255 levels of this size make 65,535.
const level_size = 257

internal type Remainder = u16 where it < level_size

// The part of a level that a light is still owed, for each channel.
pub data Carry { red: Remainder = 0, green: Remainder = 0, blue: Remainder = 0 }

// Returns the color that a light shows as exactly these levels.
pub fn Color.from_levels(red: u8, green: u8, blue: u8) -> Color {
  Color { red: u16(red) * level_size, green: u16(green) * level_size, blue: u16(blue) * level_size }
}

// Dims a color and rounds it to levels, carrying what's left over to the light's next frame.
internal inline fn Color.dither(self, scale: Scale, edit carry: Carry) -> Levels {
  claim result.is_at_most(@peak(scale))
  claim is_dithered(self, scale, old carry, result, carry)

  Levels {
    red: dither_channel(dimmed(@red, scale), edit carry.red),
    green: dither_channel(dimmed(@green, scale), edit carry.green),
    blue: dither_channel(dimmed(@blue, scale), edit carry.blue),
  }
}

// Returns the highest levels that `dither` can give, whatever is carried.
internal inline fn Color.peak(self, scale: Scale) -> Levels {
  claim result.red == peak_level(@red, scale)
  claim result.green == peak_level(@green, scale)
  claim result.blue == peak_level(@blue, scale)

  Levels {
    red: rounded_up(dimmed(@red, scale)),
    green: rounded_up(dimmed(@green, scale)),
    blue: rounded_up(dimmed(@blue, scale)),
  }
}

// Vector code takes this many lights at a time, whose channels fill three vectors.
internal const lights_per_block = 32

// A number for each channel of a block's lights, in the order that they're in memory.
internal type Block = [u16; 96]

internal inline fn block_of(colors: [Color]) -> Block {
  require colors.size == lights_per_block
  claim every k in 0..32 {
    result[3 * k] == colors[k].red
      and result[3 * k + 1] == colors[k].green
      and result[3 * k + 2] == colors[k].blue
  }

  var block: Block = [0; 96]
  for k in 0..lights_per_block {
    block[3 * k] = colors[k].red
    block[3 * k + 1] = colors[k].green
    block[3 * k + 2] = colors[k].blue
  }

  block
}

// Fits a scale in a vector's lane. Scales of 0 and 1 both give darkness, so 0 is free to mean full.
internal inline fn packed(scale: Scale) -> u16 {
  if scale == full_scale { 0 } else { u16(max(scale, 1)) }
}

internal inline fn dimmed_by_packed(value: u16, factor: u16) -> u16 {
  if factor == 0 { value } else { high_product(value, factor) }
}

internal inline fn high_product(a: u16, b: u16) -> u16 { u16((u32(a) * b) >> 16) }

pub spec fn scaled(value: Int, scale: Int) -> Int { value * scale / 65_536 }

pub spec fn peak_level(value: Int, scale: Int) -> Int { (value * scale / 65_536).ceil_div(257) }

// Whether the dimmed color and the old carry add up to just what's shown and the new carry.
pub spec fn is_dithered(
  light: Color,
  scale: Int,
  before: Carry,
  shown: Levels,
  after: Carry,
) -> Bool {
  light.red * scale / 65_536 + before.red == 257 * Int(shown.red) + after.red
    and light.green * scale / 65_536 + before.green == 257 * Int(shown.green) + after.green
    and light.blue * scale / 65_536 + before.blue == 257 * Int(shown.blue) + after.blue
}

pub spec fn Levels.is_at_most(self, other: Levels) -> Bool {
  @red <= other.red and @green <= other.green and @blue <= other.blue
}

inline fn dimmed(value: u16, scale: Scale) -> u16 {
  claim result == Int(value) * scale / 65_536
  claim if scale == full_scale { result == value }

  u16((u32(value) * u32(scale)) >> 16)
}

internal inline fn dither_channel(value: u16, edit carry: Remainder) -> u8 {
  // All that was asked for is either shown or still owed.
  claim Int(result) * 257 + carry == Int(value) + old carry

  // This stays within 16 bits. Any sum too large for them is level 255, as 65,535 is, and what's
  // left over is small, so the bit that wraps away cancels out. A byte that's repeated is 257
  // times itself, which is quicker than multiplying.
  level = value.saturating_add(carry) / level_size
  carry = value +% carry -% (level | (level << 8))
  u8(level)
}

inline fn rounded_up(value: u16) -> u8 {
  claim result == Int(value).ceil_div(257)

  whole_levels(u32(value) + (level_size - 1))
}

// Divides by 257 with shifts, which is faster in vector code.
inline fn whole_levels(amount: u32) -> u8 {
  require amount < 256 * level_size
  claim result == amount / 257

  u8((amount - (amount >> 8)) >> 8)
}
