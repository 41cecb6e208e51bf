// Says exactly what scale each node should get, with no thought for speed. Nothing here is built.
// The limiter is proved to give these scales, and they're proved to be safe and fair.

part proofs/shares

import ./color { Color, Scale, full_scale, lights_per_block }
import ./layout { Layout }
import ./meter { light_peak }
import ./wiring

// Each section has its node's scale. The limiter pads a frame that's shorter than a block.
pub spec fn section_scales(float: Layout, frame: [Color]) -> [Scale] {
  float.section_nodes.map(node => scale_of(float, padded(frame), node))
}

pub spec fn padded(frame: [Color]) -> [Color] {
  if frame.size >= lights_per_block { return frame }
  range_list(0, lights_per_block).map(light => color_at(frame, light))
}

// A node gets the highest cap that fits, unless its feeder's scale is lower.
pub spec fn scale_of(float: Layout, frame: [Color], node: Int) -> Int {
  opaque

  decreases max(node, 0)
  claim 0 <= result <= full_scale

  if not (0 <= node < float.nodes.size) { return full_scale }
  feeder = float.nodes[node].feeder else return best_cap(float, frame, node)
  min(best_cap(float, frame, node), scale_of(float, frame, feeder))
}

pub spec fn best_cap(float: Layout, frame: [Color], node: Int) -> Int {
  opaque

  decreases (max(float.nodes.size - node, 0), 2, 0)
  claim 0 <= result <= full_scale

  highest_fit(float, frame, node, full_scale)
}

spec fn highest_fit(float: Layout, frame: [Color], node: Int, cap: Int) -> Int {
  opaque

  decreases (max(float.nodes.size - node, 0), 1, max(cap, 0))
  claim 0 <= result <= max(cap, 0)

  if cap <= 0 or not (0 <= node < float.nodes.size) { return 0 }
  if through(float, frame, node, cap) <= float.nodes[node].room_ua { return cap }
  highest_fit(float, frame, node, cap - 1)
}

// The peak current through a node under some cap, when those beyond it keep to their own caps too.
pub spec fn through(float: Layout, frame: [Color], node: Int, cap: Int) -> Int {
  opaque

  decreases (max(float.nodes.size - node, 0), 0, 0)

  if not (0 <= node < float.nodes.size) { return 0 }
  peak(float, frame, node, node + 1, cap) + fed(float, frame, node + 1, float.nodes[node].end, cap)
}

// The same for all of the nodes `first..end`, each of which keeps to its own cap.
pub spec fn fed(float: Layout, frame: [Color], first: Int, end: Int, cap: Int) -> Int {
  opaque

  decreases (max(float.nodes.size - first, 0), 3, 0)

  if not (0 <= first < end <= float.nodes.size) { return 0 }
  through(float, frame, first, min(cap, best_cap(float, frame, first)))
    + fed(float, frame, float.nodes[first].end, end, cap)
}

// The peak current of the lights on the nodes `first..end`, all at one scale.
pub spec fn peak(float: Layout, frame: [Color], first: Int, end: Int, scale: Int) -> Int {
  float.total(first, end, peaks(float, frame, scale))
}

pub spec fn peaks(float: Layout, frame: [Color], scale: Int) -> [Int] {
  opaque

  claim result.size == float.light_count

  range_list(0, float.light_count)
    .map(light => light_peak(color_at(frame, light), scale, float.draw))
}

pub spec fn color_at(frame: [Color], light: Int) -> Color { frame.get(light) else Color {} }

// A little more than a level of each channel, for each light on the nodes `first..end`.
pub spec fn margin(float: Layout, first: Int, end: Int) -> Int {
  float.light_total(first, end) * (float.draw.red_ua + float.draw.green_ua + float.draw.blue_ua + 1)
}
