part of shares

// Whether all the nodes beyond any of `first..end` are among those too.
pub spec fn is_whole(layout: Layout, first: Int, end: Int) -> Bool {
  0 <= first <= end <= layout.nodes.size
    and every node in first..end { layout.nodes[node].end <= end }
}

pub proof fn peaks_are(layout: Layout, frame: [Color], scale: Int) {
  claim every light, amount in peaks(layout, frame, scale) {
    amount == light_peak(color_at(frame, light), scale, layout.draw)
  }
}

pub proof fn margins_join(layout: Layout, first: Int, middle: Int, end: Int) {
  require first <= middle <= end
  claim margin(layout, first, end) == margin(layout, first, middle) + margin(layout, middle, end)
  claim margin(layout, first, middle) >= 0 and margin(layout, middle, end) >= 0

  ones = range_list(0, layout.light_count).map(_ => 1)
  totals_join(layout, first, middle, end, ones)
}

proof fn peak_rises(layout: Layout, frame: [Color], first: Int, end: Int, low: Int, high: Int) {
  require 0 <= low <= high
  claim peak(layout, frame, first, end, low) <= peak(layout, frame, first, end, high)
  claim if high <= low + 1 {
    peak(layout, frame, first, end, high)
      <= peak(layout, frame, first, end, low) + margin(layout, first, end)
  }

  (lows, highs) = (peaks(layout, frame, low), peaks(layout, frame, high))
  step = layout.draw.red_ua + layout.draw.green_ua + layout.draw.blue_ua + 1
  peaks_are(layout, frame, low)
  prove every light in 0..layout.light_count {
    lows[light] <= highs[light] and (high > low + 1 or highs[light] <= lows[light] + step)
  } by {
    light_peak_rises(color_at(frame, light), low, high, layout.draw)
  }

  if high <= low + 1 { totals_compare(layout, first, end, 1, highs, 1, lows, step) }
}

// The current never falls as the cap rises, and one step of the cap adds no more than the margin.
pub proof fn through_rises(layout: Layout, frame: [Color], node: Int, low: Int, high: Int) {
  require 0 <= node < layout.nodes.size, 0 <= low <= high
  decreases (layout.nodes.size - node, 0)
  claim through(layout, frame, node, low) <= through(layout, frame, node, high)
  claim if high <= low + 1 {
    through(layout, frame, node, high)
      <= through(layout, frame, node, low) + margin(layout, node, layout.nodes[node].end)
  }

  peak_rises(layout, frame, node, node + 1, low, high)
  fed_rises(layout, frame, node + 1, layout.nodes[node].end, low, high)
  margins_join(layout, node, node + 1, layout.nodes[node].end)
}

proof fn fed_rises(layout: Layout, frame: [Color], first: Int, end: Int, low: Int, high: Int) {
  require is_whole(layout, first, end), 0 <= low <= high
  decreases (layout.nodes.size - first, 1)
  claim fed(layout, frame, first, end, low) <= fed(layout, frame, first, end, high)
  claim if high <= low + 1 {
    fed(layout, frame, first, end, high)
      <= fed(layout, frame, first, end, low) + margin(layout, first, end)
  }

  if first < end {
    best = best_cap(layout, frame, first)
    through_rises(layout, frame, first, min(low, best), min(high, best))
    fed_rises(layout, frame, layout.nodes[first].end, end, low, high)
    margins_join(layout, first, layout.nodes[first].end, end)
  }
}

// Keeping to their own caps never adds to what some nodes draw.
pub proof fn through_is_at_most_peak(layout: Layout, frame: [Color], node: Int, cap: Int) {
  require 0 <= node < layout.nodes.size, 0 <= cap
  decreases (layout.nodes.size - node, 0)
  claim 0
    <= through(layout, frame, node, cap)
    <= peak(layout, frame, node, layout.nodes[node].end, cap)

  fed_is_at_most_peak(layout, frame, node + 1, layout.nodes[node].end, cap)
  peaks_are(layout, frame, cap)
  total_is_not_negative(layout, node, node + 1, peaks(layout, frame, cap))
}

proof fn fed_is_at_most_peak(layout: Layout, frame: [Color], first: Int, end: Int, cap: Int) {
  require is_whole(layout, first, end), 0 <= cap
  decreases (layout.nodes.size - first, 1)
  claim 0 <= fed(layout, frame, first, end, cap) <= peak(layout, frame, first, end, cap)

  if first < end {
    (next, lower) = (layout.nodes[first].end, min(cap, best_cap(layout, frame, first)))
    through_is_at_most_peak(layout, frame, first, lower)
    peak_rises(layout, frame, first, next, lower, cap)
    fed_is_at_most_peak(layout, frame, next, end, cap)
    totals_join(layout, first, next, end, peaks(layout, frame, cap))
  }
}

pub proof fn darkness_draws_nothing(layout: Layout, frame: [Color], node: Int) {
  require 0 <= node < layout.nodes.size
  claim through(layout, frame, node, 0) == 0

  dark = peaks(layout, frame, 0)
  through_is_at_most_peak(layout, frame, node, 0)
  totals_compare(layout, node, layout.nodes[node].end, 1, dark, 0, dark, 0)
}

// A node's best cap fits, as do all the lower ones, and no higher one does.
pub proof fn what_fits(layout: Layout, frame: [Color], node: Int, cap: Int) {
  require 0 <= node < layout.nodes.size, 0 <= cap <= full_scale
  claim (through(layout, frame, node, cap) <= layout.nodes[node].room_ua)
    == (cap <= best_cap(layout, frame, node))

  what_fits_up_to(layout, frame, node, cap, full_scale)
}

proof fn what_fits_up_to(layout: Layout, frame: [Color], node: Int, cap: Int, top: Int) {
  require 0 <= node < layout.nodes.size, 0 <= cap <= top
  decreases top
  claim (through(layout, frame, node, cap) <= layout.nodes[node].room_ua)
    == (cap <= highest_fit(layout, frame, node, top))

  darkness_draws_nothing(layout, frame, node)
  through_rises(layout, frame, node, cap, top)
  if cap < top { what_fits_up_to(layout, frame, node, cap, top - 1) }
}

pub proof fn fed_joins(
  layout: Layout,
  frame: [Color],
  first: Int,
  middle: Int,
  end: Int,
  cap: Int,
) {
  require is_whole(layout, first, middle), middle <= end <= layout.nodes.size
  decreases middle - first
  claim fed(layout, frame, first, end, cap)
    == fed(layout, frame, first, middle, cap) + fed(layout, frame, middle, end, cap)

  if first < middle {
    fed_joins(layout, frame, layout.nodes[first].end, middle, end, cap)
  }
}
