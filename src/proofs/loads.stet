part of bridge

// What one row of a batch draws, given the lights that are there from `first_row` onward.
spec fn row_ua(lights: [Levels], first_row: Int, row: Int, draw: Draw) -> Int {
  if first_row <= row < first_row + lights.size {
    draw.estimate(lights[row - first_row])
  } else {
    0
  }
}

spec fn four_rows_ua(lights: [Levels], first_row: Int, row: Int, draw: Draw) -> Int {
  row_ua(lights, first_row, row, draw)
    + row_ua(lights, first_row, row + 1, draw)
    + row_ua(lights, first_row, row + 2, draw)
    + row_ua(lights, first_row, row + 3, draw)
}

spec fn buffer_ua(lights: [Levels], first_row: Int, buffer: Int, draw: Draw) -> Int {
  four_rows_ua(lights, first_row, 8 * buffer, draw)
    + four_rows_ua(lights, first_row, 8 * buffer + 4, draw)
}

spec fn is_load(load: Load, stretch: Stretch, levels: [Levels], draw: Draw) -> Bool {
  every k in 0..8 {
    load[k] == buffer_ua(stretch.of(levels), stretch.place % 64, k, draw)
  }
}

spec fn are_loads(loads: [Load], stretches: [Stretch], levels: [Levels], draw: Draw) -> Bool {
  loads.size == stretches.size
    and every at, stretch in stretches { is_load(loads[at], stretch, levels, draw) }
}

proof fn one_more_light(lights: [Levels], at: Int, first_row: Int, buffer: Int, draw: Draw) {
  require 0 <= at < lights.size, 0 <= first_row
  claim buffer_ua(lights[..at + 1], first_row, buffer, draw)
    == buffer_ua(lights[..at], first_row, buffer, draw)
      + if (first_row + at) / 8 == buffer { draw.estimate(lights[at]) } else { 0 }

  prove every row in 8 * buffer..8 * buffer + 8 {
    row_ua(lights[..at + 1], first_row, row, draw)
      == row_ua(lights[..at], first_row, row, draw)
        + if row == first_row + at { draw.estimate(lights[at]) } else { 0 }
  }
}

proof fn weighing_four(
  lights: [Levels],
  times: [i8; 64],
  red: Int,
  green: Int,
  blue: Int,
  k: Int,
  draw: Draw,
) {
  require lights.size == 64, 0 <= k < 16

  spec (a, b, c, d) = (lights[4 * k], lights[4 * k + 1], lights[4 * k + 2], lights[4 * k + 3])
  spec (p, q, r, s) = (times[4 * k], times[4 * k + 1], times[4 * k + 2], times[4 * k + 3])

  require red == a.red * p + b.red * q + c.red * r + d.red * s
  require green == a.green * p + b.green * q + c.green * r + d.green * s
  require blue == a.blue * p + b.blue * q + c.blue * r + d.blue * s

  claim red * draw.red_ua + green * draw.green_ua + blue * draw.blue_ua
    == p * draw.estimate(a) + q * draw.estimate(b) + r * draw.estimate(c) + s * draw.estimate(d)
}
