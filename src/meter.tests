const draw = Draw { red_ua: 1, green_ua: 300, blue_ua: 65_535 }

fn plain_sum(frame: [Color], ranges: [Indexes], amount_of: fn(Int) -> Int) -> Int {
  ranges.sum(range => frame[range.first..range.end].sum(light => {
    amount_of(light.red) + 300 * amount_of(light.green) + 65_535 * amount_of(light.blue)
  }))
}

fn expect_plain_sums(frame: [Color], ranges: [Indexes], scale: Scale) {
  expect peak_ua(frame, ranges, scale, draw)
    == plain_sum(frame, ranges, value => (value * scale / 65_536).ceil_div(257))
  shortfall = plain_sum(frame, ranges, value => value) - 257 * unrounded_ua(frame, ranges, draw)
  expect 0 <= shortfall <= 256 * ranges.sum(range => Int(range.size()))
}

test "every value is rounded up, on both sides of the quick scales" {
  frame = List.filled_by(65_536, n => Color { red: u16(n), green: u16(n), blue: 65_535 })
  scale = each(0, 1, 2, 40_000, 65_279, 65_280, 65_535, 65_536)
  expect_plain_sums(frame, [Indexes { first: 0, end: frame.size }], scale)
}

test "any ranges count just their own lights" (cuts: List<(u8, u8)>, scale: Scale) {
  frame =
    List.filled_by(255, n => Color { red: u16(257 * n), green: u16(n), blue: u16.wrap(-n * n) })
  expect_plain_sums(
    frame,
    cuts.map(((a, b)) => Indexes { first: min(a, b), end: max(a, b) }),
    scale,
  )
}

test "many short ranges don't overflow a lane" {
  frame = List.filled(1000, Color.from_levels(255, 255, 255))
  expect_plain_sums(frame, List.filled_by(1000, n => Indexes { first: n, end: n + 1 }), 65_536)
}
