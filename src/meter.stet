// Adds up the current that some of a frame's lights ask for, on top of their idle current.
// The frame has to have at least a block of lights.
import ./color { Block, Color, Scale, block_of, high_product, lights_per_block }
import ./layout { Indexes }
import ./wiring { Draw }

// A lane of 16 bits can add up this many bytes.
const max_blocks = 256

// Up to this scale, adding a level to a dimmed value keeps it within 16 bits.
const max_quick_scale = 65_279

type WideByte = u16 where it <= 255

// For each lane, the sum of a byte that's taken from each value, and the values' own sum mod
// 65,536.
type Sums { bytes: Block, wrapped: Block }

// Returns what some lights would draw if they were neither dimmed nor rounded to levels. The answer
// may be low, by less than 1 uA for each light.
pub inline fn unrounded_ua(frame: [Color], ranges: [Indexes], draw: Draw) -> Int {
  add_up(
    frame,
    ranges,
    value => value >> 8,
    sums => {
      // The sum of whole values has wrapped, but still tells what their low bytes came to.
      var low_bytes: Block = [0; 96], values = [u32(0); 48]
      for k in 0..96 { low_bytes[k] = sums.wrapped[k] -% (sums.bytes[k] <<% 8) }
      (highs, lows) = (fold(sums.bytes), fold(low_bytes))
      for k in 0..48 { values[k] = 256 * highs[k] + lows[k] }
      weigh(values, draw) / 257
    },
  )
}

// Returns what some lights draw at a scale, with their levels rounded up.
//
// For any value but 0, `high_product(value, 255)` is one less than its level rounded up.
pub simd fn peak_ua(frame: [Color], ranges: [Indexes], scale: Scale, draw: Draw) -> Int {
  factor = color.packed(scale)
  if 0 < factor <= max_quick_scale {
    return add_up(
      frame,
      ranges,
      value => high_product(high_product(value, factor) + 257, 255),
      sums => weigh(fold(sums.bytes), draw),
    )
  }

  add_up(
    frame,
    ranges,
    value => {
      dimmed = color.dimmed_by_packed(value, factor)
      high_product(dimmed, 255) + min(dimmed, 1)
    },
    sums => weigh(fold(sums.bytes), draw),
  )
}

// Adds up blocks of lights lane by lane, and adds up the currents that those sums stand for.
inline fn add_up(
  frame: [Color],
  ranges: [Indexes],
  byte_of: fn(u16) -> WideByte,
  current_of: fn(Sums) -> Int,
) -> Int {
  // No claim needs these invariants. They show that no lane overflows, so none needs a guard.
  var total = 0, bytes: Block = [0; 96], wrapped: Block = [0; 96], blocks = 0
  for range in ranges {
    invariant 0 <= blocks <= max_blocks and every sum in bytes { sum <= 255 * blocks }

    for first in range.first..range.end by max_blocks * lights_per_block {
      invariant 0 <= blocks <= max_blocks and every sum in bytes { sum <= 255 * blocks }

      lights = frame[first..min(first + max_blocks * lights_per_block, range.end)]
      whole = (lights.size - 1) / lights_per_block
      if blocks + whole >= max_blocks {
        total += current_of(Sums { bytes, wrapped })
        (bytes, wrapped, blocks) = ([0; 96], [0; 96], 0)
      }

      for n in 0..whole {
        invariant every sum in bytes { sum <= 255 * (blocks + n) }

        block = block_of(lights[lights_per_block * n..lights_per_block * (n + 1)])
        add_block(block, byte_of, blocks + n, edit bytes, edit wrapped)
      }

      done = lights_per_block * whole
      add_block(
        partial_block(frame, first + done, lights.size - done),
        byte_of,
        blocks + whole,
        edit bytes,
        edit wrapped,
      )
      blocks += whole + 1
    }
  }

  total + current_of(Sums { bytes, wrapped })
}

inline fn add_block(
  block: Block,
  byte_of: fn(u16) -> WideByte,
  earlier: Int,
  edit bytes: Block,
  edit wrapped: Block,
) {
  require 0 <= earlier < max_blocks, every sum in bytes { sum <= 255 * earlier }
  claim every sum in bytes { sum <= 255 * (earlier + 1) }

  var added: [WideByte; 96] = [0; 96]
  for k in 0..96 { added[k] = byte_of(block[k]) }
  for k in 0..96 { bytes[k] += added[k] }
  for k in 0..96 { wrapped[k] = wrapped[k] +% block[k] }
}

// Returns a block that has just these lights, somewhere in it, and is otherwise dark.
inline fn partial_block(frame: [Color], first: Size, count: Size) -> Block {
  require count <= lights_per_block <= frame.size, first + count <= frame.size

  start = min(first, frame.size - lights_per_block)
  var block = block_of(frame[start..start + lights_per_block])

  // A lane before the first wraps around to a large number, so one comparison tests both ends.
  (first_lane, lanes) = (u16(3 * (first - start)), u16(3 * count))
  for k in 0..96 {
    block[k] = if u16(k) -% first_lane < lanes { block[k] } else { 0 }
  }

  block
}

// Lanes that are a multiple of 3 apart are of the same channel.
inline fn fold(block: Block) -> [u32; 48] {
  var sums = [u32(0); 48]
  for k in 0..48 { sums[k] = u32(block[k]) + block[k + 48] }
  sums
}

inline fn weigh(sums: [u32; 48], draw: Draw) -> Int {
  var halves = [u32(0); 24], currents = [0; 8]
  for k in 0..24 { halves[k] = sums[k] + sums[k + 24] }
  for k in 0..8 {
    currents[k] = Int(halves[3 * k]) * draw.red_ua
      + Int(halves[3 * k + 1]) * draw.green_ua
      + Int(halves[3 * k + 2]) * draw.blue_ua
  }

  currents.sum()
}
