// Adds up the current that some of a frame's lights ask for, on top of their idle current.
// It reads whole blocks, so a frame that may be shorter than one has to come from `with_padding`.

part proofs/meter

import ./color { Block, Color, Scale, block_of, high_product, lights_per_block }
import ./layout { Indexes }
import ./wiring { Draw }

// A lane of 16 bits can add up this many bytes.
const max_blocks = 256

// Up to this scale, adding a level to a dimmed value keeps it within 16 bits.
const max_quick_scale = 65_279

type WideByte = u16 where it <= 255

// For each lane, the sum of a byte that's taken from each value, and the values' own sum mod
// 65,536.
type Sums { bytes: Block, wrapped: Block }

// What's added up for each channel: its value, or its level at a packed scale, rounded up.
type Amount = unrounded | quick_peak(u16) | peak(u16)

// Gives `measure` the frame, with dark lights added if it's shorter than a block.
pub inline fn with_padding<T: Owned>(frame: [Color], measure: fn([Color]) -> T) -> T {
  if frame.size >= lights_per_block { return measure(frame) }
  var padded = [Color {}; lights_per_block]
  padded[..frame.size].copy_from(frame)
  measure(padded)
}

// Returns what some lights would draw if they were neither dimmed nor rounded to levels. The answer
// may be low, by less than 1 uA for each light.
pub inline fn unrounded_ua(frame: [Color], ranges: [Indexes], draw: Draw) -> Int {
  spec asked = ranges.sum(range => range.of(frame).sum(light => light_asks(light, draw)))
  claim 0 <= asked - 257 * result <= 256 * ranges.sum(range => range.end - range.first)

  prove every range in ranges {
    worth(:unrounded, range.of(frame), draw)
      == range.of(frame).sum(light => light_asks(light, draw))
  }

  add_up(frame, ranges, :unrounded, draw)
}

// Returns what some lights draw at a scale, with their levels rounded up.
pub simd fn peak_ua(frame: [Color], ranges: [Indexes], scale: Scale, draw: Draw) -> Int {
  claim result == ranges_peak(frame, ranges, scale, draw)

  factor = color.packed(scale)
  if 0 < factor <= max_quick_scale {
    proof ranges_are_worth_peak(frame, ranges, :quick_peak(factor), scale, draw)
    return add_up(frame, ranges, :quick_peak(factor), draw)
  }

  bright_peak_ua(frame, ranges, scale, draw)
}

// As part of `peak_ua`, this keeps a guard that tests each block's lanes one by one.
simd fn bright_peak_ua(frame: [Color], ranges: [Indexes], scale: Scale, draw: Draw) -> Int {
  claim result == ranges_peak(frame, ranges, scale, draw)

  factor = color.packed(scale)
  proof ranges_are_worth_peak(frame, ranges, :peak(factor), scale, draw)
  add_up(frame, ranges, :peak(factor), draw)
}

// For any value but 0, `high_product(value, 255)` is one less than its level rounded up.
inline fn Amount.byte_of(self, value: u16) -> WideByte {
  match self {
    :unrounded => value >> 8
    :quick_peak(factor) => high_product(high_product(value, factor) + 257, 255)
    :peak(factor) => {
      dimmed = color.dimmed_by_packed(value, factor)
      high_product(dimmed, 255) + min(dimmed, 1)
    }
  }
}

inline fn Amount.current_of(self, sums: Sums, draw: Draw) -> Int {
  claim is_near(self, result, held(self, sums.bytes, sums.wrapped, draw), 1)

  if self is not :unrounded {
    folded = fold(sums.bytes)
    proof folding_keeps_current(self, sums.bytes, sums.wrapped, folded, draw)
    return weigh(folded, draw)
  }

  // The sum of whole values has wrapped, but still tells what their low bytes came to.
  var low_bytes: Block = [0; 96], values = [u32(0); 48]
  for k in 0..96 { low_bytes[k] = low_sum(sums.bytes[k], sums.wrapped[k]) }
  (highs, lows) = (fold(sums.bytes), fold(low_bytes))
  for k in 0..48 { values[k] = 256 * highs[k] + lows[k] }
  proof folding_keeps_current(self, sums.bytes, sums.wrapped, values, draw)
  weigh(values, draw) / 257
}

inline fn low_sum(high_sum: u16, wrapped: u16) -> u16 { wrapped -% (high_sum <<% 8) }

// Adds up blocks of lights lane by lane, and adds up the currents that those sums stand for.
inline fn add_up(frame: [Color], ranges: [Indexes], amount: Amount, draw: Draw) -> Int {
  claim is_near(
    amount,
    result,
    ranges.sum(range => worth(amount, range.of(frame), draw)),
    ranges.sum(range => range.end - range.first),
  )

  var total = 0, bytes: Block = [0; 96], wrapped: Block = [0; 96], blocks = 0
  proof empty_lanes_hold_nothing(amount, bytes, wrapped, draw)
  for number, range in ranges {
    spec earlier = ranges[..number].sum(each => worth(amount, each.of(frame), draw))
    spec count = ranges[..number].sum(each => each.end - each.first)

    // No lane overflows, so none needs a guard.
    invariant 0 <= blocks <= max_blocks and every sum in bytes { sum <= 255 * blocks }
    invariant low_sums_fit(amount, bytes, wrapped, blocks)
    invariant is_near(amount, total, earlier - held(amount, bytes, wrapped, draw), count - blocks)

    spec var added = 0
    for first in range.first..range.end by max_blocks * lights_per_block {
      // No lane overflows here either.
      invariant 0 <= blocks <= max_blocks and every sum in bytes { sum <= 255 * blocks }
      invariant added
        == if first == range.first { 0 } else { worth(amount, frame[range.first..first], draw) }
      invariant is_near(
        amount,
        total,
        earlier + added - held(amount, bytes, wrapped, draw),
        count + first - range.first - blocks,
      )

      lights = frame[first..min(first + max_blocks * lights_per_block, range.end)]
      whole = (lights.size - 1) / lights_per_block
      if blocks + whole >= max_blocks {
        total += amount.current_of(Sums { bytes, wrapped }, draw)
        (bytes, wrapped, blocks) = ([0; 96], [0; 96], 0)
      }

      spec before = held(amount, bytes, wrapped, draw)
      for n in 0..whole {
        invariant held(amount, bytes, wrapped, draw)
          == before + worth(amount, lights[..32 * n], draw)

        block = block_of(lights[lights_per_block * n..lights_per_block * (n + 1)])
        proof block_is_worth(amount, block, lights[32 * n..32 * (n + 1)], 0, draw)
        add_block(block, amount, blocks + n, proof_only(draw), edit bytes, edit wrapped)
      }

      done = lights_per_block * whole
      last = partial_block(frame, first + done, lights.size - done)
      proof {
        offset = first + done - min(first + done, frame.size - 32)
        block_is_worth(amount, last, lights[done..], offset, draw)
      }

      add_block(last, amount, blocks + whole, proof_only(draw), edit bytes, edit wrapped)
      blocks += whole + 1
      spec added += worth(amount, lights, draw)
    }
  }

  total + amount.current_of(Sums { bytes, wrapped }, draw)
}

inline fn add_block(
  block: Block,
  amount: Amount,
  earlier: Int,
  draw: ProofOnly<Draw>,
  edit bytes: Block,
  edit wrapped: Block,
) {
  require 0 <= earlier < max_blocks, every sum in bytes { sum <= 255 * earlier }
  proved require low_sums_fit(amount, bytes, wrapped, earlier)
  claim every sum in bytes { sum <= 255 * (earlier + 1) }
  claim low_sums_fit(amount, bytes, wrapped, earlier + 1)
  claim held(amount, bytes, wrapped, draw)
    == held(amount, old bytes, old wrapped, draw) + block_worth(amount, block, draw)

  var added: [WideByte; 96] = [0; 96]
  for k in 0..96 { added[k] = amount.byte_of(block[k]) }
  for k in 0..96 { bytes[k] += added[k] }
  for k in 0..96 { wrapped[k] = wrapped[k] +% block[k] }
  proof adding_a_block(amount, block, earlier, old bytes, old wrapped, bytes, wrapped, draw)
}

// Returns a block that has just these lights, somewhere in it, and is otherwise dark.
inline fn partial_block(frame: [Color], first: Size, count: Size) -> Block {
  require count <= lights_per_block <= frame.size, first + count <= frame.size
  claim has_just(result, frame[first..first + count], first - min(first, frame.size - 32))

  start = min(first, frame.size - lights_per_block)
  var block = block_of(frame[start..start + lights_per_block])

  // A lane before the first wraps around to a large number, so one comparison tests both ends.
  (first_lane, lanes) = (u16(3 * (first - start)), u16(3 * count))
  for k in 0..96 {
    block[k] = if u16(k) -% first_lane < lanes { block[k] } else { 0 }
  }

  block
}

// Lanes that are a multiple of 3 apart are of the same channel.
inline fn fold(block: Block) -> [u32; 48] {
  claim every k in 0..48 { result[k] == block[k] + block[k + 48] }

  var sums = [u32(0); 48]
  for k in 0..48 { sums[k] = u32(block[k]) + block[k + 48] }
  sums
}

inline fn weigh(sums: [u32; 48], draw: Draw) -> Int {
  claim result == range_list(0, 16).sum(k => weighed(sums, k, draw))

  var halves = [u32(0); 24], currents = [0; 8]
  for k in 0..24 { halves[k] = sums[k] + sums[k + 24] }
  for k in 0..8 {
    currents[k] = Int(halves[3 * k]) * draw.red_ua
      + Int(halves[3 * k + 1]) * draw.green_ua
      + Int(halves[3 * k + 2]) * draw.blue_ua
  }

  proof halving_keeps_current(sums, currents, draw)
  currents.sum()
}

// The claims above are written in terms of these definitions.

// What a light draws at a scale, in microamps, with its levels rounded up.
pub spec fn light_peak(light: Color, scale: Int, draw: Draw) -> Int {
  draw.red_ua * color.peak_level(light.red, scale)
    + draw.green_ua * color.peak_level(light.green, scale)
    + draw.blue_ua * color.peak_level(light.blue, scale)
}

pub spec fn ranges_peak(frame: [Color], ranges: [Indexes], scale: Int, draw: Draw) -> Int {
  ranges.sum(range => range.of(frame).sum(light => light_peak(light, scale, draw)))
}

// What a light would draw if it were neither dimmed nor rounded, in 257ths of a microamp.
pub spec fn light_asks(light: Color, draw: Draw) -> Int {
  draw.red_ua * light.red + draw.green_ua * light.green + draw.blue_ua * light.blue
}
