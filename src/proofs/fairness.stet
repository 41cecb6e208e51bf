// Restates the nodes' shares in terms of the wiring's own circuits and sections.
part of limiter

// Whether each section has its node's share. A frame may be padded for the meter.
spec fn are_shares(layout: Layout, frame: [Color], metered: [Color], scales: [Scale]) -> Bool {
  frame.size == layout.light_count
    and frame.is_prefix_of(metered)
    and scales.size == layout.section_nodes.size
    and every section, node in layout.section_nodes {
      scales[section] == scale_of(layout, metered, node)
    }
}

// Each light's peak, given a scale for each node.
spec fn peaks_with(layout: Layout, frame: [Color], given: [Int]) -> [Int] {
  range_list(0, layout.light_count).map(
    light => light_peak(
      shares.color_at(frame, light),
      given.get(node_of(light, layout.wiring, layout.section_nodes)) else 0,
      layout.draw,
    )
  )
}

proof fn own_lights_peak(layout: Layout, frame: [Color], given: [Int], node: Int) {
  require given.size == layout.nodes.size, 0 <= node < given.size
  claim layout.total(node, node + 1, peaks_with(layout, frame, given))
    == peak(layout, frame, node, node + 1, given[node])
}

// The scale that a node is due, given its feeder's.
spec fn due(layout: Layout, frame: [Color], given: [Int], node: Int) -> Int {
  feeder = layout.nodes.get(node)?.feeder else return best_cap(layout, frame, node)
  min(best_cap(layout, frame, node), given.get(feeder) else 0)
}

spec fn have_their_due(
  layout: Layout,
  frame: [Color],
  given: [Int],
  top: Int,
  is_exact: Bool,
) -> Bool {
  given.size == layout.nodes.size
    and 0 <= top < given.size
    and (every scale in given { scale >= 0 })
    and every node in top + 1..layout.nodes[top].end {
      given[node] == due(layout, frame, given, node)
        or (not is_exact and given[node] > due(layout, frame, given, node))
    }
}

// If the nodes beyond one have their due, its current is `through`. If they have more, it's no
// less.
proof fn current_with(layout: Layout, frame: [Color], given: [Int], top: Int, is_exact: Bool) {
  require have_their_due(layout, frame, given, top, is_exact)
  decreases (layout.nodes.size - top, 0)

  spec current = layout.total(top, layout.nodes[top].end, peaks_with(layout, frame, given))
  claim current >= through(layout, frame, top, given[top])
  claim if is_exact { current == through(layout, frame, top, given[top]) }

  own_lights_peak(layout, frame, given, top)
  totals_join(layout, top, top + 1, layout.nodes[top].end, peaks_with(layout, frame, given))
  fed_with(layout, frame, given, top, top + 1, is_exact)
}

proof fn fed_with(
  layout: Layout,
  frame: [Color],
  given: [Int],
  top: Int,
  first: Int,
  is_exact: Bool,
) {
  require have_their_due(layout, frame, given, top, is_exact)

  spec end = layout.nodes[top].end

  require top < first <= end, first == end or layout.nodes[first].feeder == top
  decreases (layout.nodes.size - first, 1)

  spec current = layout.total(first, end, peaks_with(layout, frame, given))
  claim current >= fed(layout, frame, first, end, given[top])
  claim if is_exact { current == fed(layout, frame, first, end, given[top]) }

  if first == end {} else {
    next = layout.nodes[first].end
    current_with(layout, frame, given, first, is_exact)
    shares.through_rises(layout, frame, first, due(layout, frame, given, first), given[first])

    fed_with(layout, frame, given, top, next, is_exact)
  }
}

proof fn circuit_peak_is_total(
  layout: Layout,
  frame: [Color],
  metered: [Color],
  scales: [Scale],
  given: [Int],
  node: Int,
  circuit: Circuit,
) {
  require frame.size == layout.light_count, frame.is_prefix_of(metered)
  require is_node_of(layout.nodes, layout.section_nodes, node, circuit)
  require scales.size == layout.section_nodes.size, given.size == layout.nodes.size
  require every section, owner in layout.section_nodes { scales[section] == given[owner] }
  claim circuit_peak(layout.wiring, circuit, frame, scales, full_scale)
    == circuit.idle_ua
      + layout.total(node, layout.nodes[node].end, peaks_with(layout, metered, given))

  amounts = peaks_with(layout, metered, given)
  circuit_adds_up(layout, node, circuit, amounts)
  prove every section in circuit.sections {
    layout.wiring.lights_of(section, amounts).sum()
      == section_peak(layout.wiring, section, frame, capped(scales, section, full_scale))
  } by {
    span = layout.wiring.spans[section]
    prove every light in span.first..span.end {
      amounts[light] == light_peak(frame[light], scales[section], layout.draw)
    }
  }
}

spec fn node_scales(layout: Layout, frame: [Color]) -> [Int] {
  range_list(0, layout.nodes.size).map(node => scale_of(layout, frame, node))
}

proof fn shares_are_due(layout: Layout, frame: [Color]) {
  spec given = node_scales(layout, frame)
  claim every node, scale in given { scale == due(layout, frame, given, node) }
}

proof fn shares_are_safe(
  layout: Layout,
  frame: [Color],
  metered: [Color],
  scales: [Scale],
  number: Int,
) {
  require are_shares(layout, frame, metered, scales), 0 <= number < layout.wiring.circuits.size

  spec circuit = layout.wiring.circuits[number]
  claim circuit_peak(layout.wiring, circuit, frame, scales, full_scale) <= circuit.limit_ua

  (node, given) = (layout.node_for(circuit), node_scales(layout, metered))
  if not circuit.sections.is_empty() {
    shares_are_due(layout, metered)
    circuit_peak_is_total(layout, frame, metered, scales, given, node, circuit)
    current_with(layout, metered, given, node, true)
    shares.what_fits(layout, metered, node, given[node])
  }
}

// The nearest node, on the way to the supply, whose own cap sets this one's scale.
spec fn bottleneck(layout: Layout, frame: [Color], node: Int) -> Int {
  require 0 <= node < layout.nodes.size
  decreases node
  claim 0 <= result <= node < layout.nodes[result].end
  claim scale_of(layout, frame, result) == scale_of(layout, frame, node)
      and best_cap(layout, frame, result) == scale_of(layout, frame, node) by {
    unfold scale_of(layout, frame, node)
  }

  feeder = layout.nodes[node].feeder else return node
  if best_cap(layout, frame, node) <= scale_of(layout, frame, feeder) {
    node
  } else {
    bottleneck(layout, frame, feeder)
  }
}

proof fn shares_are_fair(
  layout: Layout,
  frame: [Color],
  metered: [Color],
  scales: [Scale],
  section: Int,
) {
  require are_shares(layout, frame, metered, scales),
    0 <= section < scales.size,
    scales[section] < full_scale
  claim has_fair_share(layout.wiring, section, frame, scales)
  claim not is_within_limits(layout.wiring, section, frame)

  (own, top) = (scales[section], bottleneck(layout, metered, layout.section_nodes[section]))
  circuit = layout.wiring.circuits[layout.circuit_for(top)]
  given = node_scales(layout, metered)
  higher = given.map(scale => if scale == own { scale + 1 } else { scale })
  shares_are_due(layout, metered)
  prove every node in top..layout.nodes[top].end { given[node] <= own }

  current_with(layout, metered, higher, top, false)
  shares.what_fits(layout, metered, top, own + 1)
  circuit_peak_is_total(layout, frame, metered, shares.raised(scales, own), higher, top, circuit)
  peak_current.peak_bounds(layout.wiring, circuit, frame, shares.raised(scales, own))
  prove every other in circuit.sections { capped(scales, other, full_scale) <= own }
}

proof fn shares_are_safe_and_fair(
  layout: Layout,
  frame: [Color],
  metered: [Color],
  scales: [Scale],
) {
  require are_shares(layout, frame, metered, scales)
  claim every number, circuit in layout.wiring.circuits {
    circuit_peak(layout.wiring, circuit, frame, scales, full_scale) <= circuit.limit_ua
  } by {
    shares_are_safe(layout, frame, metered, scales, number)
  }

  claim every section, scale in scales {
    scale == full_scale
      or (has_fair_share(layout.wiring, section, frame, scales)
        and not is_within_limits(layout.wiring, section, frame))
  } by {
    shares_are_fair(layout, frame, metered, scales, section)
  }
}
