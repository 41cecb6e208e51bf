// Adds up the current that some of a frame's lights ask for, on top of their idle current.
// The frame has to have at least a block of lights.
import cpu/simd512
import ./color { Block, Color, Scale, block_of, high_product, lights_per_block }
import ./layout { Indexes }
import ./wiring { Draw }

// A lane of 16 bits can add up this many bytes. The sums are taken out before they get more, so the
// additions of levels and high bytes below never wrap.
const max_blocks = 256

// Up to this scale, adding a level to a dimmed value keeps it within 16 bits.
const max_quick_scale = 65_279

// Returns what some lights would draw if they were neither dimmed nor rounded to levels. The answer
// may be low, by less than 1 uA for each light.
pub inline fn unrounded_ua(frame: [Color], ranges: [Indexes], draw: Draw) -> Int {
  add_up<2>(
    frame,
    ranges,
    (edit sums, block) => {
      for k in 0..96 { sums[0][k] = sums[0][k] +% (block[k] >> 8) }
      for k in 0..96 { sums[1][k] = sums[1][k] +% block[k] }
    },
    sums => {
      // The sum of whole values has wrapped, but still tells what their low bytes came to.
      var low_bytes: Block = [0; 96], values = [u32(0); 48]
      for k in 0..96 { low_bytes[k] = sums[1][k] -% (sums[0][k] <<% 8) }
      (highs, lows) = (fold(sums[0]), fold(low_bytes))
      for k in 0..48 { values[k] = 256 * highs[k] + lows[k] }
      weigh(values, draw) / 257
    },
  )
}

// Returns what some lights draw at a scale, with their levels rounded up.
//
// For any value but 0, `high_product(value, 255)` is one less than its level rounded up.
pub simd fn peak_ua(frame: [Color], ranges: [Indexes], scale: Scale, draw: Draw) -> Int {
  simd512.enable()
  factor = color.packed(scale)
  if scale <= max_quick_scale {
    return add_levels(
      frame,
      ranges,
      draw,
      value => high_product(high_product(value, factor) +% 257, 255),
    )
  }

  add_levels(frame, ranges, draw, value => {
    dimmed = color.dimmed_by_packed(value, factor)
    high_product(dimmed, 255) + min(dimmed, 1)
  })
}

inline fn add_levels(
  frame: [Color],
  ranges: [Indexes],
  draw: Draw,
  level_of: fn(u16) -> u16,
) -> Int {
  add_up<1>(
    frame,
    ranges,
    (edit sums, block) => {
      for k in 0..96 { sums[0][k] = sums[0][k] +% level_of(block[k]) }
    },
    sums => weigh(fold(sums[0]), draw),
  )
}

// Adds blocks of lights to `n` sums for each lane, and adds up the currents that those stand for.
inline fn add_up<n>(
  frame: [Color],
  ranges: [Indexes],
  add: fn(edit [Block; n], Block),
  current_of: fn([Block; n]) -> Int,
) -> Int {
  var total = 0, sums: [Block; n] = [[0; 96]; n], blocks = 0
  for range in ranges {
    for first in range.first..range.end by max_blocks * lights_per_block {
      end = min(first + max_blocks * lights_per_block, range.end)
      needed = (end - first).ceil_div(lights_per_block)
      if blocks + needed > max_blocks {
        total += current_of(sums)
        (sums, blocks) = ([[0; 96]; n], 0)
      }

      blocks += needed
      lights = frame[first..end]
      var at: Size = 0
      while at + lights_per_block < lights.size {
        add(edit sums, block_of(lights[at..at + lights_per_block]))
        at += lights_per_block
      }

      add(edit sums, partial_block(frame, first + at, lights.size - at))
    }
  }

  total + current_of(sums)
}

// Returns a block that has just these lights, somewhere in it, and is otherwise dark.
inline fn partial_block(frame: [Color], first: Size, count: Size) -> Block {
  require count <= lights_per_block <= frame.size, first + count <= frame.size

  start = min(first, frame.size - lights_per_block)
  var block = block_of(frame[start..start + lights_per_block])

  // A lane before the first wraps around to a large number, so one comparison tests both ends.
  (first_lane, lanes) = (u16(3 * (first - start)), u16(3 * count))
  for k in 0..96 {
    block[k] = if u16(k) -% first_lane < lanes { block[k] } else { 0 }
  }

  block
}

// Lanes that are a multiple of 3 apart are of the same channel.
inline fn fold(block: Block) -> [u32; 48] {
  var sums = [u32(0); 48]
  for k in 0..48 { sums[k] = u32(block[k]) + block[k + 48] }
  sums
}

inline fn weigh(sums: [u32; 48], draw: Draw) -> Int {
  var halves = [u32(0); 24], currents = [0; 8]
  for k in 0..24 { halves[k] = sums[k] + sums[k + 24] }
  for k in 0..8 {
    currents[k] = Int(halves[3 * k]) * draw.red_ua
      + Int(halves[3 * k + 1]) * draw.green_ua
      + Int(halves[3 * k + 2]) * draw.blue_ua
  }

  currents.sum()
}
