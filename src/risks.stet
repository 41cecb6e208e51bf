// Finds the branches at risk, which a frame would overload if it were cut short.
//
// After a late refill, the lights before the cut show the new frame, and the rest the old one. If
// brightness has moved toward the start of the strings, that can draw more than either frame does.
// The frame then goes out in two passes, and waiting.stet chooses the lights that wait for the
// second.

part proofs/loads, proofs/risks

import ../dma { lights_per_buffer }
import ./color { Levels }
import ./first_pass
import ./layout {
  Layout, Stretch, circuit_adds_up, ends_of_a_pass, is_node_of, step_of_a_pass, stretches_add_up,
  stretches_before,
}
import ./waveform { rows_per_batch }
import ./wiring { Draw }

// A vector that's read from this is 1 from some lane onward, or up to some lane.
const window = ones_between_zeros()

fn ones_between_zeros() -> [i8; 192] {
  var lanes = [i8(0); 192]
  lanes[64..128].fill(1)
  lanes
}

// What a stretch's lights draw in each of its batch's eight buffers, on top of their idle current.
type Load = [u32; 8]

pub type Risks {
  // For each node, whether some cut of the latest frame would overload it.
  pub readonly is_at_risk: List<Bool>,

  // What the next frame will be compared with.
  pub readonly levels: ProofOnly<List<Levels>>,

  // Each stretch's load, before and after the latest frame.
  before: List<Load>,
  after: List<Load>,

  // Working space: a bound on each node's current, and how much each buffer adds to one node's.
  bounds_ua: List<Int>,
  deltas_ua: List<[Int; 8]>,
}

// The first frame will be compared with darkness.
pub fn Risks.new(layout: Layout) -> Risks {
  claim result.suits(layout) and result.levels == layout.wiring.darkness()

  proof darkness_is_no_load(layout)
  Risks {
    levels: proof_only(layout.wiring.darkness()),
    is_at_risk: List.filled(layout.nodes.size, false),
    before: List.filled(layout.stretches.size, [0; 8]),
    after: List.filled(layout.stretches.size, [0; 8]),
    bounds_ua: List.filled(layout.nodes.size, 0),
    deltas_ua: List.filled(layout.batches.size, [0; 8]),
  }
}

// Has the next frame compared with these levels.
internal simd fn Risks.start_from(edit self, layout: Layout, levels: [Levels]) {
  proved require @suits(layout) and levels.size == layout.light_count
  claim @suits(layout) and @levels == levels

  measure(layout.stretches, levels, layout.draw, edit @after)
  @levels = proof_only(levels)
}

// Finds the nodes that are at risk on the way to a frame, and returns whether there are any. The
// frame after it will be compared with this one.
internal simd fn Risks.find(edit self, layout: Layout, next: [Levels]) -> Bool {
  proved require @suits(layout) and next.size == layout.light_count
  claim never allocates
  claim @suits(layout) and @levels == next and result == @is_at_risk.has(true)

  // No cut overloads a node that isn't at risk.
  claim has_every_risk(layout, @is_at_risk, next, old @levels)

  swap(edit @before, edit @after)
  measure(layout.stretches, next, layout.draw, edit @after)
  @levels = proof_only(next)
  for number, node in layout.nodes {
    invariant @bounds_ua.size == layout.nodes.size
      and every at in 0..number { @bounds_ua[at] == bound(layout, @before, @after, at, at + 1) }

    (first, end) = (node.stretches.first, node.stretches.end)
    @bounds_ua[number] = brighter_total(@before[first..end], @after[first..end])
    proof own_bound_is(layout, @before, @after, number)
  }

  proof ends_of_a_pass(layout)
  proof no_nodes_have_no_bound(layout, @before, @after)
  for number, node in reverse layout.nodes {
    invariant @bounds_ua.size == layout.nodes.size and every at, each in layout.nodes {
      @bounds_ua[at]
        == bound(layout, @before, @after, at, at + 1)
          + bound(layout, @before, @after, layout.added_from(at, number), each.end)
    }

    proof {
      step_of_a_pass(layout, number)
      bounds_join(layout, @before, @after, number, number + 1, node.end)
      if node.feeder is some(feeder) {
        bounds_join(layout, @before, @after, number, node.end, layout.nodes[feeder].end)
      }
    }

    if node.feeder is some(feeder) { @bounds_ua[feeder] += @bounds_ua[number] }
  }

  for number, node in layout.nodes {
    invariant every at in 0..number {
      @is_at_risk[at] or survives_any_cut(layout, at, next, old @levels)
    }

    proof bounds_join(layout, @before, @after, number, number + 1, node.end)
    proof bound_is_above_cuts(layout, @before, @after, number)
    var worst_ua = @bounds_ua[number]
    if worst_ua > node.room_ua { worst_ua = @worst_cut_ua(layout, number) }
    proof if worst_ua <= node.room_ua {
      low_cuts_are_survived(layout, @before, @after, number, next, old @levels, worst_ua)
    }

    @is_at_risk[number] = worst_ua > node.room_ua
  }

  @is_at_risk.has(true)
}

// Returns the most that a node's lights would draw if the frame stopped at the end of any buffer.
simd fn Risks.worst_cut_ua(edit self, layout: Layout, node: Size) -> Int {
  proved require node < layout.nodes.size and are_cleared(@deltas_ua, layout)
  proved require @before.size == layout.stretches.size and @after.size == layout.stretches.size
  claim are_cleared(@deltas_ua, layout) and is_above_cuts(layout, @before, @after, node, result)

  through = layout.stretches_through(node)
  var first_batch = @deltas_ua.size, end_batch = 0
  for index in through.first..through.end {
    invariant @deltas_ua.size == layout.batches.size and every number, deltas in @deltas_ua {
      every k in 0..8 {
        deltas[k] == delta(layout, @before, @after, through.first, index, 8 * number + k)
      }
    }

    batch = layout.stretches[index].batch
    (first_batch, end_batch) = (min(first_batch, batch), max(end_batch, batch + 1))
    (before, after) = (@before[index], @after[index])
    var deltas = @deltas_ua[batch]
    for k in 0..8 { deltas[k] += Int(after[k]) - before[k] }
    @deltas_ua[batch] = deltas
  }

  shown = @before[through.first..through.end]
  var current = brighter_total(shown, shown), worst = current
  spec cuts = cut_currents(layout, @before, @after, through.first, through.end)
  proof cuts_follow_deltas(
    layout, @before, @after, through.first, through.end, first_batch, end_batch,
  )
  for batch in first_batch..end_batch {
    invariant current == cuts[8 * batch]
      and every buffers in 0..8 * batch + 1 { cuts[buffers] <= worst }
    invariant @deltas_ua.size == layout.batches.size and every number, deltas in @deltas_ua {
      every k in 0..8 {
        deltas[k]
          == if number < batch { 0 } else { cuts[8 * number + k + 1] - cuts[8 * number + k] }
      }
    }

    for k, step in @deltas_ua[batch] {
      invariant current == cuts[8 * batch + k]
        and every buffers in 0..8 * batch + k + 1 { cuts[buffers] <= worst }

      current += step
      worst = max(worst, current)
    }

    @deltas_ua[batch] = [0; 8]
  }

  worst
}

// Returns what some stretches would draw if each buffer of each showed the brighter of two frames.
inline fn brighter_total(before: [Load], after: [Load]) -> Int {
  require after.size == before.size
  claim result == brighter_sum(before, after, 0, before.size)

  // Taking a million at a time lets the invariant show that the lanes need no overflow guard.
  var total = 0
  for first in 0..before.size by 1 << 20 {
    invariant total == brighter_sum(before, after, 0, first)

    var sums = [0; 8]
    for at in first..min(first + (1 << 20), before.size) {
      // Each lane gains less than 2^32 for each stretch.
      invariant every sum in sums { 0 <= sum <= (at - first) << 32 }
      invariant total + sum_of_eight(sums) == brighter_sum(before, after, 0, at)

      for k in 0..8 { sums[k] += Int(max(before[at][k], after[at][k])) }
    }

    total += sums.sum()
  }

  total
}

// As a `simd fn` of its own, this would get narrower vectors than its callers do.
inline fn measure(stretches: [Stretch], levels: [Levels], draw: Draw, edit loads: [Load]) {
  require loads.size == stretches.size
  claim are_loads(loads, stretches, levels, draw)

  for at, stretch in stretches { loads[at] = buffer_currents(stretch, levels, draw) }
}

inline fn buffer_currents(stretch: Stretch, levels: [Levels], draw: Draw) -> Load {
  claim is_load(result, stretch, levels, draw)

  row = Int(stretch.place % rows_per_batch)
  start = stretch.first - row
  if start < 0 or start + rows_per_batch > levels.size {
    return buffer_currents_at_edge(levels[stretch.first..stretch.first + stretch.count], row, draw)
  }

  // A whole batch's worth of lights is read, and those outside the stretch count 0 times.
  lights = levels[start..start + rows_per_batch]
  var channels = [[u8(0); 64]; 3], times = [i8(0); 64]
  (from_first, to_end) = (window[64 - row..], window[128 - row - stretch.count..])
  for k in 0..64 { times[k] = from_first[k] & to_end[k] }
  prove every k in 0..64 {
    times[k] == if row <= k < row + stretch.count { 1 } else { 0 }
  }

  for k in 0..64 {
    channels[0][k] = lights[k].red
    channels[1][k] = lights[k].green
    channels[2][k] = lights[k].blue
  }

  red = sums_of_four(channels[0], times)
  green = sums_of_four(channels[1], times)
  blue = sums_of_four(channels[2], times)
  var halves = [i32(0); 16], currents = [u32(0); 8]
  for k in 0..16 {
    halves[k] = red[k] * draw.red_ua + green[k] * draw.green_ua + blue[k] * draw.blue_ua
  }

  spec own = levels[stretch.first..stretch.first + stretch.count]
  prove every k in 0..64 {
    row_ua(own, row, k, draw) == times[k] * draw.estimate(lights[k])
  }

  prove every k in 0..16 { halves[k] == four_rows_ua(own, row, 4 * k, draw) }

  for k in 0..8 { currents[k] = u32(halves[2 * k] + halves[2 * k + 1]) }
  currents
}

inline fn sums_of_four(levels: [u8; 64], times: [i8; 64]) -> [i32; 16] {
  claim every k in 0..16 {
    result[k]
      == levels[4 * k] * times[4 * k]
        + levels[4 * k + 1] * times[4 * k + 1]
        + levels[4 * k + 2] * times[4 * k + 2]
        + levels[4 * k + 3] * times[4 * k + 3]
  }

  var sums = [i32(0); 16]
  for k in 0..16 {
    sums[k] = i32(levels[4 * k]) * times[4 * k]
      + i32(levels[4 * k + 1]) * times[4 * k + 1]
      + i32(levels[4 * k + 2]) * times[4 * k + 2]
      + i32(levels[4 * k + 3]) * times[4 * k + 3]
  }

  sums
}

// For lights so near an end of the frame that a vector would reach past it.
fn buffer_currents_at_edge(lights: [Levels], first_row: Int, draw: Draw) -> Load {
  proved require first_row >= 0
  claim every k in 0..8 { result[k] == buffer_ua(lights, first_row, k, draw) }

  var currents = [u32(0); 8]
  for at, light in lights {
    invariant every k in 0..8 { currents[k] == buffer_ua(lights[..at], first_row, k, draw) }

    prove every k in 0..8 {
      buffer_ua(lights[..at + 1], first_row, k, draw)
        == buffer_ua(lights[..at], first_row, k, draw)
          + if (first_row + at) / 8 == k { draw.estimate(light) } else { 0 }
    }

    currents[(first_row + at) / lights_per_buffer] += draw.lit_ua(light)
  }

  currents
}

// What the lights on a node and beyond it draw, on top of their idle current.
pub spec fn node_ua(layout: Layout, node: Int, levels: [Levels]) -> Int {
  end = layout.nodes.get(node)?.end else return 0
  layout.total(node, end, lights_ua(levels, layout.draw))
}

pub spec fn lights_ua(levels: [Levels], draw: Draw) -> [Int] {
  levels.map(light => draw.estimate(light))
}

// Whether a node stays within its limit, whichever buffer the next frame stops at.
pub spec fn survives_any_cut(layout: Layout, node: Int, next: [Levels], shown: [Levels]) -> Bool {
  opaque
  0 <= node < layout.nodes.size and every buffers in 0..8 * layout.batches.size + 1 {
    node_ua(layout, node, layout.wiring.cut(next, shown, 8 * buffers)) <= layout.nodes[node].room_ua
  }
}

pub spec fn has_every_risk(
  layout: Layout,
  is_at_risk: [Bool],
  next: [Levels],
  shown: [Levels],
) -> Bool {
  is_at_risk.size == layout.nodes.size and every node in 0..layout.nodes.size {
    is_at_risk[node] or survives_any_cut(layout, node, next, shown)
  }
}
