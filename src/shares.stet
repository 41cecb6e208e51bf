// Says exactly what scale each node should get, with no thought for speed. Nothing here is built.
// The limiter is proved to give these scales, and they're proved to be safe and fair.

part proofs/shares

import ./color { Color, Scale, full_scale, lights_per_block }
import ./layout { Layout, total_is_not_negative, totals_compare, totals_join }
import ./meter { light_peak }
import ./peak_current { capped, circuit_peak, light_peak_rises }
import ./wiring { Wiring }

// Each section has its node's scale. The limiter pads a frame that's shorter than a block.
pub spec fn section_scales(layout: Layout, frame: [Color]) -> [Scale] {
  layout.section_nodes.map(node => scale_of(layout, padded(frame), node))
}

pub spec fn padded(frame: [Color]) -> [Color] {
  if frame.size >= lights_per_block { return frame }
  range_list(0, lights_per_block).map(light => color_at(frame, light))
}

// A node gets the highest cap that fits, unless its feeder's scale is lower.
pub spec fn scale_of(layout: Layout, frame: [Color], node: Int) -> Int {
  opaque

  decreases max(node, 0)
  claim 0 <= result <= full_scale

  if not (0 <= node < layout.nodes.size) { return full_scale }
  feeder = layout.nodes[node].feeder else return best_cap(layout, frame, node)
  min(best_cap(layout, frame, node), scale_of(layout, frame, feeder))
}

pub spec fn best_cap(layout: Layout, frame: [Color], node: Int) -> Int {
  opaque

  decreases (max(layout.nodes.size - node, 0), 2, 0)
  claim 0 <= result <= full_scale

  highest_fit(layout, frame, node, full_scale)
}

spec fn highest_fit(layout: Layout, frame: [Color], node: Int, cap: Int) -> Int {
  opaque

  decreases (max(layout.nodes.size - node, 0), 1, max(cap, 0))
  claim 0 <= result <= max(cap, 0)

  if cap <= 0 or not (0 <= node < layout.nodes.size) { return 0 }
  if through(layout, frame, node, cap) <= layout.nodes[node].room_ua { return cap }
  highest_fit(layout, frame, node, cap - 1)
}

// The peak current through a node under some cap, when those beyond it keep to their own caps too.
pub spec fn through(layout: Layout, frame: [Color], node: Int, cap: Int) -> Int {
  opaque

  decreases (max(layout.nodes.size - node, 0), 0, 0)

  if not (0 <= node < layout.nodes.size) { return 0 }
  peak(layout, frame, node, node + 1, cap)
    + fed(layout, frame, node + 1, layout.nodes[node].end, cap)
}

// The same for all of the nodes `first..end`, each of which keeps to its own cap.
pub spec fn fed(layout: Layout, frame: [Color], first: Int, end: Int, cap: Int) -> Int {
  opaque

  decreases (max(layout.nodes.size - first, 0), 3, 0)

  if not (0 <= first < end <= layout.nodes.size) { return 0 }
  through(layout, frame, first, min(cap, best_cap(layout, frame, first)))
    + fed(layout, frame, layout.nodes[first].end, end, cap)
}

// The peak current of the lights on the nodes `first..end`, all at one scale.
pub spec fn peak(layout: Layout, frame: [Color], first: Int, end: Int, scale: Int) -> Int {
  layout.total(first, end, peaks(layout, frame, scale))
}

pub spec fn peaks(layout: Layout, frame: [Color], scale: Int) -> [Int] {
  opaque

  claim result.size == layout.light_count

  range_list(0, layout.light_count)
    .map(light => light_peak(color_at(frame, light), scale, layout.draw))
}

pub spec fn color_at(frame: [Color], light: Int) -> Color { frame.get(light) else Color {} }

// A little more than a level of each channel, for each light on the nodes `first..end`.
pub spec fn margin(layout: Layout, first: Int, end: Int) -> Int {
  layout.light_total(first, end)
    * (layout.draw.red_ua + layout.draw.green_ua + layout.draw.blue_ua + 1)
}

// Whether a section is among the brightest on some branch, which would be overloaded if those were
// the least bit brighter. So it could only gain at the expense of one that's no brighter than it.
pub spec fn has_fair_share(float: Wiring, section: Int, frame: [Color], scales: [Scale]) -> Bool {
  own = scales.get(section) else return false
  any circuit in float.circuits {
    circuit.sections.has(section)
      and (every other in circuit.sections { capped(scales, other, full_scale) <= own })
      and circuit_peak(float, circuit, frame, raised(scales, own), full_scale) > circuit.limit_ua
  }
}

pub spec fn raised(scales: [Scale], from: Scale) -> [Scale] {
  scales.map(scale => if scale == from { min(scale + 1, full_scale) } else { scale })
}
