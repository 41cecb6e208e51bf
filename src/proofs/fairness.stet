// Restates the nodes' shares in terms of the wiring's own circuits and sections.
part of limiter

proof fn section_peak_rises(float: Wiring, section: Int, frame: [Color], low: Int, high: Int) {
  require 0 <= low <= high
  claim section_peak(float, section, frame, low) <= section_peak(float, section, frame, high)

  prove every light in float.lights_of(section, frame) {
    light_peak(light, low, float.draw) <= light_peak(light, high, float.draw)
  } by {
    shares.light_peak_rises(light, low, high, float.draw)
  }
}

// A branch's peak never falls as its scales rise.
pub proof fn lower_scales_draw_less(
  float: Wiring,
  circuit: Circuit,
  frame: [Color],
  lower: [Scale],
  higher: [Scale],
  cap: Scale,
) {
  require every section in circuit.sections {
    capped(lower, section, full_scale) <= capped(higher, section, cap)
  }

  claim circuit_peak(float, circuit, frame, lower, full_scale)
    <= circuit_peak(float, circuit, frame, higher, cap)

  prove every section in circuit.sections {
    section_peak(float, section, frame, capped(lower, section, full_scale))
      <= section_peak(float, section, frame, capped(higher, section, cap))
  } by {
    section_peak_rises(
      float,
      section,
      frame,
      capped(lower, section, full_scale),
      capped(higher, section, cap),
    )
  }
}

// Darkness always fits, and dimming never adds to a branch's peak.
pub proof fn peak_bounds(float: Wiring, circuit: Circuit, frame: [Color], scales: [Scale]) {
  claim circuit_peak(float, circuit, frame, scales, 0) == circuit.idle_ua
  claim circuit_peak(float, circuit, frame, scales, full_scale)
    <= undimmed_peak(float, circuit, frame)

  prove every section in circuit.sections {
    section_peak(float, section, frame, capped(scales, section, full_scale))
      <= section_peak(float, section, frame, full_scale)
  } by {
    section_peak_rises(float, section, frame, capped(scales, section, full_scale), full_scale)
  }
}

// Whatever was carried, a dithered frame draws no more than its peak.
pub proof fn dithered_draws_less(
  float: Wiring,
  circuit: Circuit,
  frame: [Color],
  scales: [Scale],
  before: [Carry],
  levels: [Levels],
  after: [Carry],
) {
  require frame.size == float.light_count, scales.size == float.spans.size
  require before.size == frame.size, levels.size == frame.size, after.size == frame.size
  require every section in circuit.sections { section < float.spans.size }
  require every section, span in float.spans {
    every light in span.first..span.end {
      is_dithered(frame[light], scales[section], before[light], levels[light], after[light])
    }
  }

  claim float.estimate(circuit, levels) <= circuit_peak(float, circuit, frame, scales, full_scale)

  prove every section in circuit.sections {
    float.section_estimate(section, levels)
      <= section_peak(float, section, frame, capped(scales, section, full_scale))
  }
}

// Whether each section has its node's share. A frame may be padded for the meter.
spec fn are_shares(float: Layout, frame: [Color], metered: [Color], scales: [Scale]) -> Bool {
  frame.size == float.light_count
    and frame.is_prefix_of(metered)
    and scales.size == float.section_nodes.size
    and every section, node in float.section_nodes {
      scales[section] == scale_of(float, metered, node)
    }
}

// Each light's peak, given a scale for each node.
spec fn peaks_with(float: Layout, frame: [Color], given: [Int]) -> [Int] {
  range_list(0, float.light_count).map(
    light => light_peak(
      shares.color_at(frame, light),
      given.get(layout.node_of(light, float.wiring, float.section_nodes)) else 0,
      float.draw,
    )
  )
}

proof fn own_lights_peak(float: Layout, frame: [Color], given: [Int], node: Int) {
  require given.size == float.nodes.size, 0 <= node < given.size
  claim float.total(node, node + 1, peaks_with(float, frame, given))
    == peak(float, frame, node, node + 1, given[node])
}

// The scale that a node is due, given its feeder's.
spec fn due(float: Layout, frame: [Color], given: [Int], node: Int) -> Int {
  feeder = float.nodes.get(node)?.feeder else return best_cap(float, frame, node)
  min(best_cap(float, frame, node), given.get(feeder) else 0)
}

spec fn have_their_due(
  float: Layout,
  frame: [Color],
  given: [Int],
  top: Int,
  is_exact: Bool,
) -> Bool {
  given.size == float.nodes.size
    and 0 <= top < given.size
    and (every scale in given { scale >= 0 })
    and every node in top + 1..float.nodes[top].end {
      given[node] == due(float, frame, given, node)
        or (not is_exact and given[node] > due(float, frame, given, node))
    }
}

// If the nodes beyond one have their due, its current is `through`. If they have more, it's no
// less.
proof fn current_with(float: Layout, frame: [Color], given: [Int], top: Int, is_exact: Bool) {
  require have_their_due(float, frame, given, top, is_exact)
  decreases (float.nodes.size - top, 0)

  spec current = float.total(top, float.nodes[top].end, peaks_with(float, frame, given))
  claim current >= through(float, frame, top, given[top])
  claim if is_exact { current == through(float, frame, top, given[top]) }

  own_lights_peak(float, frame, given, top)
  layout.totals_join(float, top, top + 1, float.nodes[top].end, peaks_with(float, frame, given))
  fed_with(float, frame, given, top, top + 1, is_exact)
}

proof fn fed_with(
  float: Layout,
  frame: [Color],
  given: [Int],
  top: Int,
  first: Int,
  is_exact: Bool,
) {
  require have_their_due(float, frame, given, top, is_exact)

  spec end = float.nodes[top].end

  require top < first <= end, first == end or float.nodes[first].feeder == top
  decreases (float.nodes.size - first, 1)

  spec current = float.total(first, end, peaks_with(float, frame, given))
  claim current >= fed(float, frame, first, end, given[top])
  claim if is_exact { current == fed(float, frame, first, end, given[top]) }

  if first == end {} else {
    next = float.nodes[first].end
    current_with(float, frame, given, first, is_exact)
    shares.through_rises(float, frame, first, due(float, frame, given, first), given[first])

    fed_with(float, frame, given, top, next, is_exact)
  }
}

proof fn circuit_peak_is_total(
  float: Layout,
  frame: [Color],
  metered: [Color],
  scales: [Scale],
  given: [Int],
  node: Int,
  circuit: Circuit,
) {
  require frame.size == float.light_count, frame.is_prefix_of(metered)
  require layout.is_node_of(float.nodes, float.section_nodes, node, circuit)
  require scales.size == float.section_nodes.size, given.size == float.nodes.size
  require every section, owner in float.section_nodes { scales[section] == given[owner] }
  claim circuit_peak(float.wiring, circuit, frame, scales, full_scale)
    == circuit.idle_ua + float.total(node, float.nodes[node].end, peaks_with(float, metered, given))

  amounts = peaks_with(float, metered, given)
  layout.circuit_adds_up(float, node, circuit, amounts)
  prove every section in circuit.sections {
    float.wiring.lights_of(section, amounts).sum()
      == section_peak(float.wiring, section, frame, capped(scales, section, full_scale))
  } by {
    span = float.wiring.spans[section]
    prove every light in span.first..span.end {
      amounts[light] == light_peak(frame[light], scales[section], float.draw)
    }
  }
}

spec fn node_scales(float: Layout, frame: [Color]) -> [Int] {
  range_list(0, float.nodes.size).map(node => scale_of(float, frame, node))
}

proof fn shares_are_due(float: Layout, frame: [Color]) {
  spec given = node_scales(float, frame)
  claim every node, scale in given { scale == due(float, frame, given, node) }
}

proof fn shares_are_safe(
  float: Layout,
  frame: [Color],
  metered: [Color],
  scales: [Scale],
  number: Int,
) {
  require are_shares(float, frame, metered, scales), 0 <= number < float.wiring.circuits.size

  spec circuit = float.wiring.circuits[number]
  claim circuit_peak(float.wiring, circuit, frame, scales, full_scale) <= circuit.limit_ua

  (node, given) = (float.node_for(circuit), node_scales(float, metered))
  if not circuit.sections.is_empty() {
    shares_are_due(float, metered)
    circuit_peak_is_total(float, frame, metered, scales, given, node, circuit)
    current_with(float, metered, given, node, true)
    shares.what_fits(float, metered, node, given[node])
  }
}

// The nearest node, on the way to the supply, whose own cap sets this one's scale.
spec fn bottleneck(float: Layout, frame: [Color], node: Int) -> Int {
  require 0 <= node < float.nodes.size
  decreases node
  claim 0 <= result <= node < float.nodes[result].end
  claim scale_of(float, frame, result) == scale_of(float, frame, node)
      and best_cap(float, frame, result) == scale_of(float, frame, node) by {
    unfold scale_of(float, frame, node)
  }

  feeder = float.nodes[node].feeder else return node
  if best_cap(float, frame, node) <= scale_of(float, frame, feeder) {
    node
  } else {
    bottleneck(float, frame, feeder)
  }
}

proof fn shares_are_fair(
  float: Layout,
  frame: [Color],
  metered: [Color],
  scales: [Scale],
  section: Int,
) {
  require are_shares(float, frame, metered, scales),
    0 <= section < scales.size,
    scales[section] < full_scale
  claim has_fair_share(float.wiring, section, frame, scales)
  claim not is_within_limits(float.wiring, section, frame)

  (own, top) = (scales[section], bottleneck(float, metered, float.section_nodes[section]))
  circuit = float.wiring.circuits[float.circuit_for(top)]
  given = node_scales(float, metered)
  higher = given.map(scale => if scale == own { scale + 1 } else { scale })
  shares_are_due(float, metered)
  prove every node in top..float.nodes[top].end { given[node] <= own }

  current_with(float, metered, higher, top, false)
  shares.what_fits(float, metered, top, own + 1)
  circuit_peak_is_total(float, frame, metered, raised(scales, own), higher, top, circuit)
  peak_bounds(float.wiring, circuit, frame, raised(scales, own))
  prove every other in circuit.sections { capped(scales, other, full_scale) <= own }
}

proof fn shares_are_safe_and_fair(
  float: Layout,
  frame: [Color],
  metered: [Color],
  scales: [Scale],
) {
  require are_shares(float, frame, metered, scales)
  claim every number, circuit in float.wiring.circuits {
    circuit_peak(float.wiring, circuit, frame, scales, full_scale) <= circuit.limit_ua
  } by {
    shares_are_safe(float, frame, metered, scales, number)
  }

  claim every section, scale in scales {
    scale == full_scale
      or (has_fair_share(float.wiring, section, frame, scales)
        and not is_within_limits(float.wiring, section, frame))
  } by {
    shares_are_fair(float, frame, metered, scales, section)
  }
}
