part of meter

// What an amount adds to a lane for one value.
spec fn value_worth(amount: Amount, value: u16) -> Int {
  match amount {
    :unrounded => value
    :quick_peak(factor) => ((value * factor / 65_536 + 257) * 255) / 65_536
    :peak(factor) => {
      dimmed = color.dimmed_by_packed(value, factor)
      dimmed * 255 / 65_536 + min(dimmed, 1)
    }
  }
}

spec fn light_worth(amount: Amount, light: Color, draw: Draw) -> Int {
  draw.red_ua * value_worth(amount, light.red)
    + draw.green_ua * value_worth(amount, light.green)
    + draw.blue_ua * value_worth(amount, light.blue)
}

spec fn worth(amount: Amount, lights: [Color], draw: Draw) -> Int {
  lights.sum(light => light_worth(amount, light, draw))
}

spec fn light_at(block: Block, k: Int) -> Color {
  if not (0 <= k < 32) { return Color {} }
  Color { red: block[3 * k], green: block[3 * k + 1], blue: block[3 * k + 2] }
}

spec fn block_worth(amount: Amount, block: Block, draw: Draw) -> Int {
  opaque
  range_list(0, 32).sum(k => light_worth(amount, light_at(block, k), draw))
}

// Whether a block has these lights from some place on, and is otherwise dark.
spec fn has_just(block: Block, lights: [Color], offset: Int) -> Bool {
  0 <= offset <= 32 - lights.size and every k in 0..32 {
    light_at(block, k)
      == if offset <= k < offset + lights.size { lights[k - offset] } else { Color {} }
  }
}

// The exact sum that a lane stands for.
spec fn lane(amount: Amount, bytes: Block, wrapped: Block, k: Int) -> Int {
  if not (0 <= k < 96) { return 0 }
  if amount is :unrounded { 256 * bytes[k] + low_sum(bytes[k], wrapped[k]) } else { bytes[k] }
}

spec fn light_held(amount: Amount, bytes: Block, wrapped: Block, k: Int, draw: Draw) -> Int {
  draw.red_ua * lane(amount, bytes, wrapped, 3 * k)
    + draw.green_ua * lane(amount, bytes, wrapped, 3 * k + 1)
    + draw.blue_ua * lane(amount, bytes, wrapped, 3 * k + 2)
}

// What the lights that have been added to the lanes are worth.
spec fn held(amount: Amount, bytes: Block, wrapped: Block, draw: Draw) -> Int {
  opaque
  range_list(0, 32).sum(k => light_held(amount, bytes, wrapped, k, draw))
}

spec fn low_sums_fit(amount: Amount, bytes: Block, wrapped: Block, blocks: Int) -> Bool {
  amount is not :unrounded or every k in 0..96 { low_sum(bytes[k], wrapped[k]) <= 255 * blocks }
}

// Whether a current is just what some lights are worth, apart from this many roundings down.
spec fn is_near(amount: Amount, ua: Int, exact: Int, roundings: Int) -> Bool {
  if amount is :unrounded { 0 <= exact - 257 * ua <= 256 * roundings } else { exact == ua }
}

spec fn weighed(sums: [u32; 48], k: Int, draw: Draw) -> Int {
  if not (0 <= k < 16) { return 0 }
  draw.red_ua * sums[3 * k] + draw.green_ua * sums[3 * k + 1] + draw.blue_ua * sums[3 * k + 2]
}

proof fn value_is_worth_peak(amount: Amount, value: u16, scale: Scale) {
  require amount == :peak(color.packed(scale))
    or (amount == :quick_peak(color.packed(scale)) and color.packed(scale) > 0)
  claim value_worth(amount, value) == color.peak_level(value, scale)
}

proof fn ranges_are_worth_peak(
  frame: [Color],
  ranges: [Indexes],
  amount: Amount,
  scale: Scale,
  draw: Draw,
) {
  require amount == :peak(color.packed(scale))
    or (amount == :quick_peak(color.packed(scale)) and 0 < color.packed(scale) <= max_quick_scale)
  claim ranges.sum(range => worth(amount, range.of(frame), draw))
    == ranges_peak(frame, ranges, scale, draw)

  prove every light: Color {
    light_worth(amount, light, draw) == light_peak(light, scale, draw)
  } by {
    value_is_worth_peak(amount, light.red, scale)
    value_is_worth_peak(amount, light.green, scale)
  }
}

proof fn empty_lanes_hold_nothing(amount: Amount, bytes: Block, wrapped: Block, draw: Draw) {
  require every k in 0..96 { bytes[k] == 0 and wrapped[k] == 0 }
  claim held(amount, bytes, wrapped, draw) == 0

  unfold held(amount, bytes, wrapped, draw)
}

proof fn block_is_worth(amount: Amount, block: Block, lights: [Color], offset: Int, draw: Draw) {
  require has_just(block, lights, offset)
  claim block_worth(amount, block, draw) == worth(amount, lights, draw)

  unfold block_worth(amount, block, draw)
  prove every n in 0..33 {
    range_list(0, n).sum(k => light_worth(amount, light_at(block, k), draw))
      == worth(amount, lights[..(n - offset).clamp(0, lights.size)], draw)
  }
}

proof fn adding_a_block(
  amount: Amount,
  block: Block,
  earlier: Int,
  old_bytes: Block,
  old_wrapped: Block,
  bytes: Block,
  wrapped: Block,
  draw: Draw,
) {
  require 0 <= earlier < max_blocks, low_sums_fit(amount, old_bytes, old_wrapped, earlier)
  require every k in 0..96 {
    bytes[k]
        == old_bytes[k]
          + if amount is :unrounded { block[k] / 256 } else { value_worth(amount, block[k]) }
      and wrapped[k] == old_wrapped[k] +% block[k]
  }

  claim low_sums_fit(amount, bytes, wrapped, earlier + 1)
  claim held(amount, bytes, wrapped, draw)
    == held(amount, old_bytes, old_wrapped, draw) + block_worth(amount, block, draw)

  prove every k in 0..96 {
    lane(amount, bytes, wrapped, k)
      == lane(amount, old_bytes, old_wrapped, k) + value_worth(amount, block[k])
  }

  prove every k in 0..32 {
    light_held(amount, bytes, wrapped, k, draw)
      == light_held(amount, old_bytes, old_wrapped, k, draw)
        + light_worth(amount, light_at(block, k), draw)
  }
}

proof fn folding_keeps_current(
  amount: Amount,
  bytes: Block,
  wrapped: Block,
  folded: [u32; 48],
  draw: Draw,
) {
  require every k in 0..48 {
    folded[k] == lane(amount, bytes, wrapped, k) + lane(amount, bytes, wrapped, k + 48)
  }

  claim held(amount, bytes, wrapped, draw) == range_list(0, 16).sum(k => weighed(folded, k, draw))
  claim held(amount, bytes, wrapped, draw) >= 0

  unfold held(amount, bytes, wrapped, draw)
  prove every k in 0..16 {
    weighed(folded, k, draw)
      == light_held(amount, bytes, wrapped, k, draw)
        + light_held(amount, bytes, wrapped, k + 16, draw)
  }

  prove every n in 0..17 {
    range_list(0, n).sum(k => weighed(folded, k, draw))
      == range_list(0, n).sum(k => light_held(amount, bytes, wrapped, k, draw))
        + range_list(16, 16 + n).sum(k => light_held(amount, bytes, wrapped, k, draw))
  }
}

proof fn halving_keeps_current(sums: [u32; 48], currents: [Int; 8], draw: Draw) {
  require every k in 0..8 {
    currents[k] == weighed(sums, k, draw) + weighed(sums, k + 8, draw)
  }

  claim currents.sum() == range_list(0, 16).sum(k => weighed(sums, k, draw))
}
