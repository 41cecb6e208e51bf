part of risks

// What one row of a batch draws, given the lights that are there from `first_row` onward.
spec fn row_ua(lights: [Levels], first_row: Int, row: Int, draw: Draw) -> Int {
  if first_row <= row < first_row + lights.size {
    draw.estimate(lights[row - first_row])
  } else {
    0
  }
}

spec fn four_rows_ua(lights: [Levels], first_row: Int, row: Int, draw: Draw) -> Int {
  row_ua(lights, first_row, row, draw)
    + row_ua(lights, first_row, row + 1, draw)
    + row_ua(lights, first_row, row + 2, draw)
    + row_ua(lights, first_row, row + 3, draw)
}

spec fn buffer_ua(lights: [Levels], first_row: Int, buffer: Int, draw: Draw) -> Int {
  four_rows_ua(lights, first_row, 8 * buffer, draw)
    + four_rows_ua(lights, first_row, 8 * buffer + 4, draw)
}

spec fn is_load(load: Load, stretch: Stretch, levels: [Levels], draw: Draw) -> Bool {
  every k in 0..8 {
    load[k] == buffer_ua(stretch.of(levels), stretch.place % 64, k, draw)
  }
}

spec fn are_loads(loads: [Load], stretches: [Stretch], levels: [Levels], draw: Draw) -> Bool {
  loads.size == stretches.size
    and every at, stretch in stretches { is_load(loads[at], stretch, levels, draw) }
}
