part of risks

// Whether it was made for this layout, and its loads are those of its levels.
pub spec fn Risks.suits(self, layout: Layout) -> Bool {
  @is_at_risk.size == layout.nodes.size
    and @bounds_ua.size == layout.nodes.size
    and @before.size == layout.stretches.size
    and @levels.size == layout.light_count
    and are_loads(@after, layout.stretches, @levels, layout.draw)
    and are_cleared(@deltas_ua, layout)
}

spec fn are_cleared(deltas_ua: [[Int; 8]], layout: Layout) -> Bool {
  deltas_ua.size == layout.batches.size and every deltas in deltas_ua {
    every k in 0..8 { deltas[k] == 0 }
  }
}

proof fn darkness_is_no_load(layout: Layout) {
  claim every stretch in layout.stretches {
    is_load([0; 8], stretch, layout.wiring.darkness(), layout.draw)
  } by {
    lights = stretch.of(layout.wiring.darkness())
    prove every row in 0..64 { row_ua(lights, stretch.place % 64, row, layout.draw) == 0 }
  }
}

spec fn sum_of_eight(sums: [Int; 8]) -> Int {
  claim result == sums.sum()

  sums[0] + sums[1] + sums[2] + sums[3] + sums[4] + sums[5] + sums[6] + sums[7]
}

spec fn brighter(before: Load, after: Load) -> Int {
  max(before[0], after[0])
    + max(before[1], after[1])
    + max(before[2], after[2])
    + max(before[3], after[3])
    + max(before[4], after[4])
    + max(before[5], after[5])
    + max(before[6], after[6])
    + max(before[7], after[7])
}

spec fn brighter_sum(before: [Load], after: [Load], first: Int, end: Int) -> Int {
  decreases max(end, 0)

  if not (0 <= first < end <= min(before.size, after.size)) { return 0 }
  brighter_sum(before, after, first, end - 1) + brighter(before[end - 1], after[end - 1])
}

proof fn brighter_sum_of_a_part(before: [Load], after: [Load], first: Int, end: Int, count: Int) {
  require 0 <= first <= end <= before.size, after.size == before.size, 0 <= count <= end - first
  decreases count
  claim brighter_sum(before[first..end], after[first..end], 0, count)
    == brighter_sum(before, after, first, first + count)

  if count > 0 { brighter_sum_of_a_part(before, after, first, end, count - 1) }
}

proof fn brighter_sums_join(before: [Load], after: [Load], first: Int, middle: Int, end: Int) {
  require 0 <= first <= middle <= end <= before.size, after.size == before.size
  decreases end
  claim brighter_sum(before, after, first, end)
    == brighter_sum(before, after, first, middle) + brighter_sum(before, after, middle, end)

  if middle < end { brighter_sums_join(before, after, first, middle, end - 1) }
}

// What the nodes `first..end` would draw if each buffer of each stretch showed the brighter frame.
spec fn bound(layout: Layout, before: [Load], after: [Load], first: Int, end: Int) -> Int {
  opaque
  brighter_sum(
    before,
    after,
    stretches_before(layout.nodes, first),
    stretches_before(layout.nodes, end),
  )
}

proof fn own_bound_is(layout: Layout, before: [Load], after: [Load], node: Int) {
  require 0 <= node < layout.nodes.size,
    before.size == layout.stretches.size,
    after.size == before.size

  spec own = layout.nodes[node].stretches
  claim bound(layout, before, after, node, node + 1)
    == brighter_sum(own.of(before), own.of(after), 0, own.end - own.first)

  brighter_sum_of_a_part(before, after, own.first, own.end, own.end - own.first)
}

proof fn no_nodes_have_no_bound(layout: Layout, before: [Load], after: [Load]) {
  claim every node in layout.nodes { bound(layout, before, after, node.end, node.end) == 0 }
}

proof fn bounds_join(
  layout: Layout,
  before: [Load],
  after: [Load],
  first: Int,
  middle: Int,
  end: Int,
) {
  require 0 <= first <= middle <= end <= layout.nodes.size,
    before.size == layout.stretches.size,
    after.size == before.size
  claim bound(layout, before, after, first, end)
    == bound(layout, before, after, first, middle) + bound(layout, before, after, middle, end)

  brighter_sums_join(
    before,
    after,
    stretches_before(layout.nodes, first),
    stretches_before(layout.nodes, middle),
    stretches_before(layout.nodes, end),
  )
}

// What a stretch draws in its first `count` buffers, if `done` of them have the new frame.
spec fn mixed(before: Load, after: Load, done: Int, count: Int) -> Int {
  decreases max(count, 0)

  if not (0 < count <= 8) { return 0 }
  mixed(before, after, done, count - 1)
    + if count <= done { after[count - 1] } else { before[count - 1] }
}

// What the stretches `first..end` draw once some buffers of the new frame have been played.
spec fn cut_ua(
  layout: Layout,
  before: [Load],
  after: [Load],
  first: Int,
  end: Int,
  buffers: Int,
) -> Int {
  decreases max(end, 0)

  if not (0 <= first < end <= min(layout.stretches.size, min(before.size, after.size))) { return 0 }
  cut_ua(layout, before, after, first, end - 1, buffers)
    + mixed(before[end - 1], after[end - 1], buffers - 8 * layout.stretches[end - 1].batch, 8)
}

spec fn cut_currents(layout: Layout, before: [Load], after: [Load], first: Int, end: Int) -> [Int] {
  range_list(0, 8 * layout.batches.size + 1)
    .map(buffers => cut_ua(layout, before, after, first, end, buffers))
}

// What one buffer adds to that.
spec fn delta(
  layout: Layout,
  before: [Load],
  after: [Load],
  first: Int,
  end: Int,
  buffer: Int,
) -> Int {
  decreases max(end, 0)

  if not (0 <= first < end <= min(layout.stretches.size, min(before.size, after.size))) { return 0 }
  k = buffer - 8 * layout.stretches[end - 1].batch
  delta(layout, before, after, first, end - 1, buffer)
    + if 0 <= k < 8 { after[end - 1][k] - before[end - 1][k] } else { 0 }
}

spec fn is_above_cuts(layout: Layout, before: [Load], after: [Load], node: Int, ua: Int) -> Bool {
  end = layout.nodes.get(node)?.end else return false
  (from, to) = (stretches_before(layout.nodes, node), stretches_before(layout.nodes, end))
  every cut in cut_currents(layout, before, after, from, to) { cut <= ua }
}

proof fn what_a_mixture_draws(before: Load, after: Load, done: Int) {
  claim mixed(before, after, done, 8) <= brighter(before, after)
  claim if done <= 0 { mixed(before, after, done, 8) == brighter(before, before) }
  claim mixed(before, after, done + 1, 8)
    == mixed(before, after, done, 8) + if 0 <= done < 8 { after[done] - before[done] } else { 0 }
}

proof fn what_a_cut_draws(
  layout: Layout,
  before: [Load],
  after: [Load],
  first: Int,
  end: Int,
  buffers: Int,
) {
  require 0 <= first <= end <= layout.stretches.size,
    before.size == layout.stretches.size,
    after.size == before.size
  decreases end

  spec ua = cut_ua(layout, before, after, first, end, buffers)
  claim ua <= brighter_sum(before, after, first, end)
  claim cut_ua(layout, before, after, first, end, buffers + 1)
    == ua + delta(layout, before, after, first, end, buffers)
  claim if every at in first..end { buffers <= 8 * layout.stretches[at].batch } {
    ua == brighter_sum(before, before, first, end)
  }

  claim if every at in first..end { layout.stretches[at].batch != buffers.floor_div(8) } {
    delta(layout, before, after, first, end, buffers) == 0
  }

  if first < end {
    what_a_cut_draws(layout, before, after, first, end - 1, buffers)
    what_a_mixture_draws(
      before[end - 1],
      after[end - 1],
      buffers - 8 * layout.stretches[end - 1].batch,
    )
  }
}

// The current only changes in the batches that the stretches are in.
proof fn cuts_follow_deltas(
  layout: Layout,
  before: [Load],
  after: [Load],
  first: Int,
  end: Int,
  first_batch: Int,
  end_batch: Int,
) {
  require 0 <= first <= end <= layout.stretches.size,
    before.size == layout.stretches.size,
    after.size == before.size
  require 0 <= first_batch <= layout.batches.size, 0 <= end_batch <= layout.batches.size
  require every at in first..end { first_batch <= layout.stretches[at].batch < end_batch }

  spec cuts = cut_currents(layout, before, after, first, end)
  spec shown = before[first..end]
  claim every buffers in 0..8 * first_batch + 1 {
    cuts[buffers] == brighter_sum(shown, shown, 0, shown.size)
  }

  claim every buffer in 0..8 * layout.batches.size {
    delta(layout, before, after, first, end, buffer) == cuts[buffer + 1] - cuts[buffer]
  }

  claim every buffers in 8 * end_batch..cuts.size { cuts[buffers] == cuts[8 * end_batch] }

  brighter_sum_of_a_part(before, before, first, end, end - first)
  prove every buffers in 0..8 * first_batch + 1 {
    cuts[buffers] == brighter_sum(before, before, first, end)
  } by {
    what_a_cut_draws(layout, before, after, first, end, buffers)
  }

  prove every buffer in 0..8 * layout.batches.size {
    delta(layout, before, after, first, end, buffer) == cuts[buffer + 1] - cuts[buffer]
      and (buffer < 8 * end_batch or cuts[buffer + 1] == cuts[buffer])
  } by {
    what_a_cut_draws(layout, before, after, first, end, buffer)
  }
}

proof fn bound_is_above_cuts(layout: Layout, before: [Load], after: [Load], node: Int) {
  require 0 <= node < layout.nodes.size,
    before.size == layout.stretches.size,
    after.size == before.size

  spec end = layout.nodes[node].end
  claim is_above_cuts(layout, before, after, node, bound(layout, before, after, node, end))

  (from, to) = (stretches_before(layout.nodes, node), stretches_before(layout.nodes, end))
  prove every buffers in 0..8 * layout.batches.size + 1 {
    cut_ua(layout, before, after, from, to, buffers) <= brighter_sum(before, after, from, to)
  } by {
    what_a_cut_draws(layout, before, after, from, to, buffers)
  }
}

// What a batch's first rows draw, given the lights that are there from `first_row` onward.
spec fn first_rows_ua(lights: [Levels], first_row: Int, rows: Int, draw: Draw) -> Int {
  lights[..(rows - first_row).clamp(0, lights.size)].sum(light => draw.estimate(light))
}

proof fn one_more_buffer(lights: [Levels], first_row: Int, buffer: Int, draw: Draw) {
  claim first_rows_ua(lights, first_row, 8 * buffer + 8, draw)
    == first_rows_ua(lights, first_row, 8 * buffer, draw)
      + buffer_ua(lights, first_row, buffer, draw)

  prove every row in 8 * buffer..8 * buffer + 8 {
    first_rows_ua(lights, first_row, row + 1, draw)
      == first_rows_ua(lights, first_row, row, draw) + row_ua(lights, first_row, row, draw)
  }
}

proof fn stretch_draws_its_mixture(
  layout: Layout,
  before: Load,
  after: Load,
  index: Int,
  next: [Levels],
  shown: [Levels],
  buffers: Int,
  count: Int,
) {
  require 0 <= index < layout.stretches.size, 0 <= count <= 8
  require next.size == layout.light_count, shown.size == layout.light_count

  spec stretch = layout.stretches[index]

  require is_load(before, stretch, shown, layout.draw), is_load(after, stretch, next, layout.draw)
  decreases count

  spec lights = stretch.of(layout.wiring.cut(next, shown, 8 * buffers))
  claim mixed(before, after, buffers - 8 * stretch.batch, count)
    == first_rows_ua(lights, stretch.place % 64, 8 * count, layout.draw)

  if count > 0 {
    (first_row, k) = (stretch.place % 64, count - 1)
    whole = stretch.of(if 8 * stretch.batch + k < buffers { next } else { shown })
    stretch_draws_its_mixture(layout, before, after, index, next, shown, buffers, k)
    one_more_buffer(lights, first_row, k, layout.draw)

    prove every row in 8 * k..8 * k + 8 {
      row_ua(lights, first_row, row, layout.draw) == row_ua(whole, first_row, row, layout.draw)
    }

    prove buffer_ua(lights, first_row, k, layout.draw)
      == buffer_ua(whole, first_row, k, layout.draw)
  }
}

proof fn stretches_draw_their_cut(
  layout: Layout,
  before: [Load],
  after: [Load],
  first: Int,
  end: Int,
  next: [Levels],
  shown: [Levels],
  buffers: Int,
) {
  require 0 <= first <= end <= layout.stretches.size,
    next.size == layout.light_count,
    shown.size == layout.light_count
  require are_loads(before, layout.stretches, shown, layout.draw),
    are_loads(after, layout.stretches, next, layout.draw)
  decreases end

  spec lights = layout.wiring.cut(next, shown, 8 * buffers)
  spec amounts = lights_ua(lights, layout.draw)
  claim cut_ua(layout, before, after, first, end, buffers)
    == layout.stretches[first..end].sum(stretch => stretch.of(amounts).sum())

  if first < end {
    stretch = layout.stretches[end - 1]
    stretches_draw_their_cut(layout, before, after, first, end - 1, next, shown, buffers)
    stretch_draws_its_mixture(
      layout,
      before[end - 1],
      after[end - 1],
      end - 1,
      next,
      shown,
      buffers,
      8,
    )
    prove stretch.of(amounts).sum() == stretch.of(lights).sum(light => layout.draw.estimate(light))
  }
}

proof fn low_cuts_are_survived(
  layout: Layout,
  before: [Load],
  after: [Load],
  node: Int,
  next: [Levels],
  shown: [Levels],
  ua: Int,
) {
  require 0 <= node < layout.nodes.size,
    next.size == layout.light_count,
    shown.size == layout.light_count
  require are_loads(before, layout.stretches, shown, layout.draw),
    are_loads(after, layout.stretches, next, layout.draw)
  require is_above_cuts(layout, before, after, node, ua), ua <= layout.nodes[node].room_ua
  claim survives_any_cut(layout, node, next, shown)

  end = layout.nodes[node].end
  (from, to) = (stretches_before(layout.nodes, node), stretches_before(layout.nodes, end))
  prove every buffers in 0..8 * layout.batches.size + 1 {
    node_ua(layout, node, layout.wiring.cut(next, shown, 8 * buffers)) <= ua
  } by {
    stretches_add_up(
      layout,
      node,
      end,
      lights_ua(layout.wiring.cut(next, shown, 8 * buffers), layout.draw),
    )
    stretches_draw_their_cut(layout, before, after, from, to, next, shown, buffers)
  }
}

proof fn circuit_draws(layout: Layout, node: Int, circuit: wiring.Circuit, levels: [Levels]) {
  require levels.size == layout.light_count,
    is_node_of(layout.nodes, layout.section_nodes, node, circuit)
  claim layout.wiring.estimate(circuit, levels) == circuit.idle_ua + node_ua(layout, node, levels)

  amounts = lights_ua(levels, layout.draw)
  circuit_adds_up(layout, node, circuit, amounts)
  prove every section in circuit.sections {
    layout.wiring.lights_of(section, amounts).sum()
      == layout.wiring.section_estimate(section, levels)
  }
}

pub proof fn circuit_is_at_risk_or_safe(
  layout: Layout,
  is_at_risk: [Bool],
  next: [Levels],
  shown: [Levels],
  number: Int,
) {
  require has_every_risk(layout, is_at_risk, next, shown), 0 <= number < layout.wiring.circuits.size
  claim (layout.circuit_nodes.get(number) is some(some(node)) and is_at_risk.get(node) == true)
    or first_pass.overload_ua(layout.wiring, layout.wiring.circuits[number], next, shown) <= 0

  circuit = layout.wiring.circuits[number]
  worst = first_pass.worst_cut(layout.wiring, circuit, next, shown, layout.row_count.ceil_div(8))
  if layout.circuit_nodes[number] is some(node) {
    circuit_draws(layout, node, circuit, layout.wiring.cut(next, shown, 8 * worst))
  }
}
