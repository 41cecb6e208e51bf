part of limiter

// Whether the limiter was made for this layout.
pub spec fn Limiter.suits(self, layout: Layout) -> Bool { have_margins(@branches, layout) }

spec fn have_margins(branches: [Estimate], layout: Layout) -> Bool {
  branches.size == layout.nodes.size and every at, branch in branches {
    branch.margin_ua == margin(layout, at, layout.nodes[at].end)
  }
}

spec fn asks(layout: Layout, frame: [Color]) -> [Int] {
  range_list(0, layout.light_count)
    .map(light => meter.light_asks(shares.color_at(frame, light), layout.draw))
}

// Whether this is what the meter may give for the unrounded current of the nodes `first..end`.
spec fn is_reading(layout: Layout, frame: [Color], first: Int, end: Int, ua: Int) -> Bool {
  opaque
  0
    <= layout.total(first, end, asks(layout, frame)) - 257 * ua
    <= 256 * layout.light_total(first, end)
}

spec fn is_measured(branches: [Estimate], layout: Layout, frame: [Color]) -> Bool {
  have_margins(branches, layout) and every at, branch in branches {
    is_reading(layout, frame, at, at + 1, branch.own_ua)
      and is_reading(layout, frame, at, layout.nodes[at].end, branch.total_ua)
  }
}

spec fn cap_above(branches: [Estimate], layout: Layout, node: Int) -> Int {
  feeder = layout.nodes.get(node)?.feeder else return full_scale
  branches.get(feeder)?.cap else full_scale
}

spec fn above(ceilings: [Scale], layout: Layout, node: Int) -> Int {
  feeder = layout.nodes.get(node)?.feeder else return full_scale
  ceilings.get(feeder) else full_scale
}

// Whether a ceiling only rules out caps that don't fit, and the search is only skipped if it fits.
spec fn has_ceiling(branch: Estimate, feeder_cap: Int, best: Int) -> Bool {
  branch.capped_ua is none
    and min(best, feeder_cap) <= branch.cap <= feeder_cap
    and (branch.needs_search or feeder_cap <= best)
}

// Whether a node has the highest cap that fits under its feeder's ceiling.
spec fn is_settled(
  branch: Estimate,
  ceilings: [Scale],
  layout: Layout,
  frame: [Color],
  node: Int,
) -> Bool {
  branch.cap == min(best_cap(layout, frame, node), above(ceilings, layout, node))
    and branch.cap <= (ceilings.get(node) else 0)
    and if branch.capped_ua is some(ua) {
      ua == through(layout, frame, node, branch.cap)
    } else {
      branch.cap == above(ceilings, layout, node)
    }
}

spec fn Limiter.is_ready_to_search(self, layout: Layout, frame: [Color], node: Int) -> Bool {
  frame.size >= layout.light_count
    and @branches.size == layout.nodes.size
    and @ceilings.size == layout.nodes.size
    and 0 <= node < layout.nodes.size
    and @branches[node].cap == @ceilings[node]
    and @branches[node].capped_ua is none
    and every at in node + 1..layout.nodes.size {
      is_settled(@branches[at], @ceilings, layout, frame, at)
    }
}

spec fn are_in_frame(ranges: [Indexes], count: Int, size: Int) -> Bool {
  0 <= count <= ranges.size and every at in 0..count { ranges[at].end <= size }
}

spec fn differ_only_in_lines(before: [Estimate], after: [Estimate], from: Int) -> Bool {
  after.size == before.size and every at, branch in after {
    branch == if at < from { before[at] } else { Estimate { ..before[at], line: branch.line } }
  }
}

spec fn Line.exact_ua_at(self, cap: Int) -> Int {
  @fixed_ua + (@scalable_ua * cap).floor_div(65_536)
}

spec fn Line.is_near(self, cap: Int, ua: Int, margin_ua: Int) -> Bool {
  -65_536 * margin_ua <= 65_536 * (ua - @fixed_ua) - @scalable_ua * cap <= 65_536 * margin_ua
}

// Whether a line models a node's own lights, and the nodes beyond it from some one onward.
spec fn is_partly_modeled(
  layout: Layout,
  frame: [Color],
  node: Int,
  from: Int,
  line: Line,
  cap: Int,
) -> Bool {
  opaque
  end = layout.nodes.get(node)?.end else return false
  line.is_near(
    cap,
    peak(layout, frame, node, node + 1, cap) + fed(layout, frame, from, end, cap),
    margin(layout, node, node + 1) + margin(layout, from, end),
  )
}

proof fn no_nodes_have_no_margin(layout: Layout) {
  claim every node in layout.nodes { margin(layout, node.end, node.end) == 0 } by {
    shares.margins_join(layout, node.end, node.end, node.end)
  }
}

proof fn no_nodes_ask_nothing(layout: Layout, frame: [Color]) {
  claim every node in layout.nodes { is_reading(layout, frame, node.end, node.end, 0) }
}

proof fn readings_join(
  layout: Layout,
  frame: [Color],
  first: Int,
  middle: Int,
  end: Int,
  front_ua: Int,
  back_ua: Int,
) {
  require first <= middle <= end
  require is_reading(layout, frame, first, middle, front_ua),
    is_reading(layout, frame, middle, end, back_ua)
  claim is_reading(layout, frame, first, end, front_ua + back_ua)

  totals_join(layout, first, middle, end, asks(layout, frame))
}

proof fn runs_count_lights(layout: Layout, node: Int) {
  require 0 <= node < layout.nodes.size

  spec runs = layout.nodes[node].runs.of(layout.runs)
  claim runs.sum(run => run.end - run.first) == layout.light_total(node, node + 1)

  ones = range_list(0, layout.light_count).map(_ => 1)
  runs_add_up(layout, node, ones)
  prove every run in runs { run.of(ones).sum() == run.end - run.first }
}

proof fn runs_give_a_reading(layout: Layout, frame: [Color], node: Int, ua: Int) {
  require 0 <= node < layout.nodes.size, frame.size >= layout.light_count

  spec runs = layout.nodes[node].runs.of(layout.runs)
  spec asked = runs.sum(run => run.of(frame).sum(light => meter.light_asks(light, layout.draw)))

  require 0 <= asked - 257 * ua <= 256 * runs.sum(run => run.end - run.first)

  claim is_reading(layout, frame, node, node + 1, ua)

  unfold is_reading(layout, frame, node, node + 1, ua)
  runs_count_lights(layout, node)
  runs_add_up(layout, node, asks(layout, frame))
  prove every run in runs {
    run.of(asks(layout, frame)).sum()
      == run.of(frame).sum(light => meter.light_asks(light, layout.draw))
  }
}

proof fn runs_have_peak(layout: Layout, frame: [Color], node: Int, cap: Int) {
  require 0 <= node < layout.nodes.size, frame.size >= layout.light_count

  spec runs = layout.nodes[node].runs.of(layout.runs)
  claim meter.ranges_peak(frame, runs, cap, layout.draw) == peak(layout, frame, node, node + 1, cap)

  amounts = shares.peaks(layout, frame, cap)
  shares.peaks_are(layout, frame, cap)
  runs_add_up(layout, node, amounts)
  prove every run in runs {
    run.of(amounts).sum() == run.of(frame).sum(light => light_peak(light, cap, layout.draw))
  }
}

proof fn touching_ranges_join(
  frame: [Color],
  first: Int,
  middle: Int,
  end: Int,
  cap: Int,
  draw: Draw,
) {
  require 0 <= first <= middle <= end <= frame.size
  claim frame[first..end].sum(light => light_peak(light, cap, draw))
    == frame[first..middle].sum(light => light_peak(light, cap, draw))
      + frame[middle..end].sum(light => light_peak(light, cap, draw))
}

proof fn channel_is_near(value: u16, cap: Scale, ua: u16) {
  spec rounded = 257 * 65_536 * (ua * color.peak_level(value, cap))
  claim rounded <= cap * (ua * value) + 256 * 65_536 * ua
  claim cap * (ua * value) <= rounded + 65_536 * ua
}

// An unrounded current, scaled down, is within the margin of the peak current.
proof fn reading_is_near(
  layout: Layout,
  frame: [Color],
  first: Int,
  end: Int,
  ua: Int,
  cap: Scale,
) {
  require first <= end, is_reading(layout, frame, first, end, ua)
  claim -65_536 * margin(layout, first, end)
    <= 65_536 * peak(layout, frame, first, end, cap) - ua * cap
    <= 65_536 * margin(layout, first, end)

  (draw, asked, peaks) = (layout.draw, asks(layout, frame), shares.peaks(layout, frame, cap))
  step = draw.red_ua + draw.green_ua + draw.blue_ua
  shares.peaks_are(layout, frame, cap)
  prove every light in 0..layout.light_count {
    257 * 65_536 * peaks[light] <= cap * asked[light] + 256 * 65_536 * step
      and cap * asked[light] <= 257 * 65_536 * peaks[light] + 65_536 * step
  } by {
    wanted = shares.color_at(frame, light)
    channel_is_near(wanted.red, cap, draw.red_ua)
    channel_is_near(wanted.green, cap, draw.green_ua)
    channel_is_near(wanted.blue, cap, draw.blue_ua)
  }

  totals_compare(layout, first, end, 257 * 65_536, peaks, cap, asked, 256 * 65_536 * step)
  totals_compare(layout, first, end, cap, asked, 257 * 65_536, peaks, 65_536 * step)
}

proof fn own_line_is_a_start(layout: Layout, frame: [Color], node: Int, line: Line, cap: Scale) {
  require 0 <= node < layout.nodes.size, line.fixed_ua == 0
  require is_reading(layout, frame, node, node + 1, line.scalable_ua)

  spec end = layout.nodes[node].end
  claim is_partly_modeled(layout, frame, node, end, line, cap)

  reading_is_near(layout, frame, node, node + 1, line.scalable_ua, cap)
}

proof fn whole_model_is_near(layout: Layout, frame: [Color], node: Int, line: Line, cap: Scale) {
  require 0 <= node < layout.nodes.size, is_partly_modeled(layout, frame, node, node + 1, line, cap)

  spec (ua, margin_ua) =
    (through(layout, frame, node, cap), margin(layout, node, layout.nodes[node].end))
  claim line.is_near(cap, ua, margin_ua) and (ua - line.exact_ua_at(cap)).abs() <= margin_ua

  shares.margins_join(layout, node, node + 1, layout.nodes[node].end)
}

// A node that's held to its limit draws within a step of that limit.
proof fn adding_to_a_feeder(
  layout: Layout,
  frame: [Color],
  number: Int,
  line: Line,
  before: Line,
  after: Line,
  cap: Scale,
) {
  require 0 <= number < layout.nodes.size, layout.nodes[number].feeder is not none

  spec node = layout.nodes[number]
  spec feeder = node.feeder else 0

  require is_partly_modeled(layout, frame, number, number + 1, line, cap)
  require is_partly_modeled(layout, frame, feeder, node.end, before, cap)
  require if line.exact_ua_at(cap) > node.room_ua {
    after.fixed_ua == before.fixed_ua + node.room_ua and after.scalable_ua == before.scalable_ua
  } else {
    after.fixed_ua == before.fixed_ua + line.fixed_ua
      and after.scalable_ua == before.scalable_ua + line.scalable_ua
  }

  claim is_partly_modeled(layout, frame, feeder, number, after, cap)

  (best, end) = (best_cap(layout, frame, number), layout.nodes[feeder].end)
  whole_model_is_near(layout, frame, number, line, cap)
  shares.what_fits(layout, frame, number, cap)
  if best < cap { shares.through_rises(layout, frame, number, best, best + 1) }

  shares.margins_join(layout, number, node.end, end)
}
