part of shares

// Whether all the nodes beyond any of `first..end` are among those too.
pub spec fn is_whole(float: Layout, first: Int, end: Int) -> Bool {
  0 <= first <= end <= float.nodes.size
    and every node in first..end { float.nodes[node].end <= end }
}

pub proof fn peaks_are(float: Layout, frame: [Color], scale: Int) {
  claim every light, amount in peaks(float, frame, scale) {
    amount == light_peak(color_at(frame, light), scale, float.draw)
  }
}

pub proof fn margins_join(float: Layout, first: Int, middle: Int, end: Int) {
  require first <= middle <= end
  claim margin(float, first, end) == margin(float, first, middle) + margin(float, middle, end)
  claim margin(float, first, middle) >= 0 and margin(float, middle, end) >= 0

  ones = range_list(0, float.light_count).map(_ => 1)
  layout.totals_join(float, first, middle, end, ones)
}

proof fn level_rises(value: u16, low: Int, high: Int) {
  require 0 <= low <= high
  claim color.peak_level(value, low) <= color.peak_level(value, high)
  claim if high <= low + 1 {
    color.peak_level(value, high) <= color.peak_level(value, low) + 1
  }
}

pub proof fn light_peak_rises(light: Color, low: Int, high: Int, draw: wiring.Draw) {
  require 0 <= low <= high
  claim light_peak(light, low, draw) <= light_peak(light, high, draw)
  claim if high <= low + 1 {
    light_peak(light, high, draw)
      <= light_peak(light, low, draw) + draw.red_ua + draw.green_ua + draw.blue_ua
  }

  level_rises(light.red, low, high)
  level_rises(light.green, low, high)
}

proof fn peak_rises(float: Layout, frame: [Color], first: Int, end: Int, low: Int, high: Int) {
  require 0 <= low <= high
  claim peak(float, frame, first, end, low) <= peak(float, frame, first, end, high)
  claim if high <= low + 1 {
    peak(float, frame, first, end, high)
      <= peak(float, frame, first, end, low) + margin(float, first, end)
  }

  (lows, highs) = (peaks(float, frame, low), peaks(float, frame, high))
  step = float.draw.red_ua + float.draw.green_ua + float.draw.blue_ua + 1
  peaks_are(float, frame, low)
  prove every light in 0..float.light_count {
    lows[light] <= highs[light] and (high > low + 1 or highs[light] <= lows[light] + step)
  } by {
    light_peak_rises(color_at(frame, light), low, high, float.draw)
  }

  if high <= low + 1 {
    layout.totals_compare(float, first, end, 1, highs, 1, lows, step)
  }
}

// The current never falls as the cap rises, and one step of the cap adds no more than the margin.
pub proof fn through_rises(float: Layout, frame: [Color], node: Int, low: Int, high: Int) {
  require 0 <= node < float.nodes.size, 0 <= low <= high
  decreases (float.nodes.size - node, 0)
  claim through(float, frame, node, low) <= through(float, frame, node, high)
  claim if high <= low + 1 {
    through(float, frame, node, high)
      <= through(float, frame, node, low) + margin(float, node, float.nodes[node].end)
  }

  peak_rises(float, frame, node, node + 1, low, high)
  fed_rises(float, frame, node + 1, float.nodes[node].end, low, high)
  margins_join(float, node, node + 1, float.nodes[node].end)
}

proof fn fed_rises(float: Layout, frame: [Color], first: Int, end: Int, low: Int, high: Int) {
  require is_whole(float, first, end), 0 <= low <= high
  decreases (float.nodes.size - first, 1)
  claim fed(float, frame, first, end, low) <= fed(float, frame, first, end, high)
  claim if high <= low + 1 {
    fed(float, frame, first, end, high)
      <= fed(float, frame, first, end, low) + margin(float, first, end)
  }

  if first < end {
    best = best_cap(float, frame, first)
    through_rises(float, frame, first, min(low, best), min(high, best))
    fed_rises(float, frame, float.nodes[first].end, end, low, high)
    margins_join(float, first, float.nodes[first].end, end)
  }
}

// Keeping to their own caps never adds to what some nodes draw.
pub proof fn through_is_at_most_peak(float: Layout, frame: [Color], node: Int, cap: Int) {
  require 0 <= node < float.nodes.size, 0 <= cap
  decreases (float.nodes.size - node, 0)
  claim 0
    <= through(float, frame, node, cap)
    <= peak(float, frame, node, float.nodes[node].end, cap)

  fed_is_at_most_peak(float, frame, node + 1, float.nodes[node].end, cap)
  peaks_are(float, frame, cap)
  layout.total_is_not_negative(float, node, node + 1, peaks(float, frame, cap))
}

proof fn fed_is_at_most_peak(float: Layout, frame: [Color], first: Int, end: Int, cap: Int) {
  require is_whole(float, first, end), 0 <= cap
  decreases (float.nodes.size - first, 1)
  claim 0 <= fed(float, frame, first, end, cap) <= peak(float, frame, first, end, cap)

  if first < end {
    (next, lower) = (float.nodes[first].end, min(cap, best_cap(float, frame, first)))
    through_is_at_most_peak(float, frame, first, lower)
    peak_rises(float, frame, first, next, lower, cap)
    fed_is_at_most_peak(float, frame, next, end, cap)
    layout.totals_join(float, first, next, end, peaks(float, frame, cap))
  }
}

pub proof fn darkness_draws_nothing(float: Layout, frame: [Color], node: Int) {
  require 0 <= node < float.nodes.size
  claim through(float, frame, node, 0) == 0

  dark = peaks(float, frame, 0)
  through_is_at_most_peak(float, frame, node, 0)
  layout.totals_compare(float, node, float.nodes[node].end, 1, dark, 0, dark, 0)
}

// A node's best cap fits, as do all the lower ones, and no higher one does.
pub proof fn what_fits(float: Layout, frame: [Color], node: Int, cap: Int) {
  require 0 <= node < float.nodes.size, 0 <= cap <= full_scale
  claim (through(float, frame, node, cap) <= float.nodes[node].room_ua)
    == (cap <= best_cap(float, frame, node))

  what_fits_up_to(float, frame, node, cap, full_scale)
}

proof fn what_fits_up_to(float: Layout, frame: [Color], node: Int, cap: Int, top: Int) {
  require 0 <= node < float.nodes.size, 0 <= cap <= top
  decreases top
  claim (through(float, frame, node, cap) <= float.nodes[node].room_ua)
    == (cap <= highest_fit(float, frame, node, top))

  darkness_draws_nothing(float, frame, node)
  through_rises(float, frame, node, cap, top)
  if cap < top { what_fits_up_to(float, frame, node, cap, top - 1) }
}

pub proof fn fed_joins(float: Layout, frame: [Color], first: Int, middle: Int, end: Int, cap: Int) {
  require is_whole(float, first, middle), middle <= end <= float.nodes.size
  decreases middle - first
  claim fed(float, frame, first, end, cap)
    == fed(float, frame, first, middle, cap) + fed(float, frame, middle, end, cap)

  if first < middle {
    fed_joins(float, frame, float.nodes[first].end, middle, end, cap)
  }
}
