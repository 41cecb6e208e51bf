// Adding something up over a circuit's sections, over a node's runs or over its stretches all comes
// to the same `Layout.total`.
part of layout

pub proof fn totals_join(layout: Layout, first: Int, middle: Int, end: Int, amounts: [Int]) {
  require first <= middle <= end
  decreases amounts.size
  claim layout.total(first, end, amounts)
    == layout.total(first, middle, amounts) + layout.total(middle, end, amounts)

  if amounts.size > 0 {
    totals_join(layout, first, middle, end, amounts[..amounts.size - 1])
  }
}

pub proof fn no_nodes_total_nothing(layout: Layout, node: Int, amounts: [Int]) {
  claim layout.total(node, node, amounts) == 0
}

// If `a * x <= b * y + c` for each light, the same goes for their totals.
pub proof fn totals_compare(
  layout: Layout,
  first: Int,
  end: Int,
  a: Int,
  xs: [Int],
  b: Int,
  ys: [Int],
  c: Int,
) {
  require xs.size == layout.light_count, ys.size == xs.size
  require every light in 0..xs.size {
    if first <= node_of(light, layout.wiring, layout.section_nodes) < end {
      a * xs[light] <= b * ys[light] + c
    }
  }

  claim a * layout.total(first, end, xs)
    <= b * layout.total(first, end, ys) + c * layout.light_total(first, end)

  ones = range_list(0, layout.light_count).map(_ => 1)
  prove every n in 0..xs.size + 1 {
    a * layout.total(first, end, xs[..n])
      <= b * layout.total(first, end, ys[..n]) + c * layout.total(first, end, ones[..n])
  }
}

pub proof fn total_is_not_negative(layout: Layout, first: Int, end: Int, amounts: [Int]) {
  require every amount in amounts { amount >= 0 }
  decreases amounts.size
  claim layout.total(first, end, amounts) >= 0

  if amounts.size > 0 {
    total_is_not_negative(layout, first, end, amounts[..amounts.size - 1])
  }
}

spec fn sum_at(lights: [Int], amounts: [Int]) -> Int {
  lights.sum(light => amounts.get(light) else 0)
}

proof fn own_lights_add_up(layout: Layout, node: Int, count: Int, amounts: [Int]) {
  require 0 <= count <= amounts.size
  decreases count
  claim sum_at(lights_on(node, count, layout.wiring, layout.section_nodes), amounts)
    == layout.total(node, node + 1, amounts[..count])

  if count > 0 { own_lights_add_up(layout, node, count - 1, amounts) }
}

proof fn range_adds_up(first: Int, end: Int, amounts: [Int]) {
  require 0 <= first <= end <= amounts.size
  claim sum_at(range_list(first, end), amounts) == amounts[first..end].sum()
}

proof fn some_runs_add_up(runs: [Indexes], amounts: [Int]) {
  require every run in runs { run.end <= amounts.size }
  decreases runs.size
  claim sum_at(lights_of_runs(runs), amounts) == runs.sum(run => run.of(amounts).sum())

  if runs.last() is some(run) {
    earlier = runs[..runs.size - 1]
    some_runs_add_up(earlier, amounts)
    range_adds_up(run.first, run.end, amounts)
  }
}

pub proof fn runs_add_up(layout: Layout, node: Int, amounts: [Int]) {
  require 0 <= node < layout.nodes.size, amounts.size == layout.light_count
  claim layout.nodes[node].runs.of(layout.runs).sum(run => run.of(amounts).sum())
    == layout.total(node, node + 1, amounts)

  own_lights_add_up(layout, node, amounts.size, amounts)
  some_runs_add_up(layout.nodes[node].runs.of(layout.runs), amounts)
}

proof fn some_stretches_add_up(stretches: [Stretch], amounts: [Int]) {
  require every stretch in stretches { stretch.first + stretch.count <= amounts.size }
  decreases stretches.size
  claim sum_at(lights_of_stretches(stretches), amounts)
    == stretches.sum(stretch => stretch.of(amounts).sum())

  if stretches.last() is some(stretch) {
    (earlier, end) = (stretches[..stretches.size - 1], stretch.first + stretch.count)
    some_stretches_add_up(earlier, amounts)
  }
}

pub proof fn stretches_add_up(layout: Layout, first: Int, end: Int, amounts: [Int]) {
  require 0 <= first <= end <= layout.nodes.size, amounts.size == layout.light_count
  decreases end

  spec (from, to) = (stretches_before(layout.nodes, first), stretches_before(layout.nodes, end))
  claim 0 <= from <= to <= layout.stretches.size
    and layout.stretches[from..to].sum(stretch => stretch.of(amounts).sum())
      == layout.total(first, end, amounts)

  if first == end {
    no_nodes_total_nothing(layout, first, amounts)
  } else {
    stretches_add_up(layout, first, end - 1, amounts)
    totals_join(layout, first, end - 1, end, amounts)
    own_lights_add_up(layout, end - 1, amounts.size, amounts)
    some_stretches_add_up(layout.nodes[end - 1].stretches.of(layout.stretches), amounts)
  }
}

proof fn span_adds_up(layout: Layout, first: Int, end: Int, section: Int, amounts: [Int]) {
  require 0 <= section < layout.wiring.spans.size, amounts.size == layout.light_count

  spec span = layout.wiring.spans[section]
  spec is_counted = first <= layout.section_nodes[section] < end
  claim layout.total(first, end, amounts[..span.end])
    == layout.total(first, end, amounts[..span.first])
      + if is_counted { amounts[span.first..span.end].sum() } else { 0 }
}

pub proof fn sections_add_up(layout: Layout, first: Int, end: Int, count: Int, amounts: [Int]) {
  require 0 <= count <= layout.section_nodes.size, amounts.size == layout.light_count
  decreases count
  claim sections_on(layout.section_nodes[..count], first, end)
      .sum(section => layout.wiring.lights_of(section, amounts).sum())
    == layout.total(first, end, amounts[..wiring.end_of(layout.wiring.spans[..count])])

  if count == 0 {} else {
    sections_add_up(layout, first, end, count - 1, amounts)
    span_adds_up(layout, first, end, count - 1, amounts)
  }
}

pub proof fn circuit_adds_up(layout: Layout, node: Int, circuit: Circuit, amounts: [Int]) {
  require is_node_of(layout.nodes, layout.section_nodes, node, circuit)
  require amounts.size == layout.light_count
  claim circuit.sections.sum(section => layout.wiring.lights_of(section, amounts).sum())
    == layout.total(node, layout.nodes[node].end, amounts)

  sections_add_up(layout, node, layout.nodes[node].end, layout.section_nodes.size, amounts)
}

pub spec fn Layout.node_for(self, circuit: Circuit) -> Int {
  opaque

  claim if any each in @wiring.circuits { each == circuit } {
    circuit.sections.is_empty() or is_node_of(@nodes, @section_nodes, result, circuit)
  } by {
    unfold have_circuits(@nodes, @section_nodes, @wiring)
  }

  range_list(0, @nodes.size).first_where(node => is_node_of(@nodes, @section_nodes, node, circuit))
    else 0
}

// The number of a node's circuit.
pub spec fn Layout.circuit_for(self, node: Int) -> Int {
  opaque

  claim if 0 <= node < @nodes.size {
    0 <= result < @wiring.circuits.size
      and is_node_of(@nodes, @section_nodes, node, @wiring.circuits[result])
  } by {
    unfold have_circuits(@nodes, @section_nodes, @wiring)
  }

  @wiring.circuits.find_where(circuit => is_node_of(@nodes, @section_nodes, node, circuit)) else 0
}

// A pass that goes through the nodes backward adds each to its feeder. Once it's down to `from`, it
// has added to a node those from here to its end.
pub spec fn Layout.added_from(self, node: Int, from: Int) -> Int {
  opaque

  decreases @nodes.size - from
  claim if 0 <= node < @nodes.size { node < result <= @nodes[node].end }

  if not (0 <= node < @nodes.size) { return 0 }
  if from >= @nodes[node].end { return @nodes[node].end }
  if from <= node + 1 { return node + 1 }
  if @nodes[from].feeder == node { from } else { @added_from(node, from + 1) }
}

pub proof fn ends_of_a_pass(layout: Layout) {
  claim every number, node in layout.nodes {
    layout.added_from(number, layout.nodes.size) == node.end
      and layout.added_from(number, node.end) == node.end
      and layout.added_from(number, number + 1) == number + 1
      and layout.added_from(number, 0) == number + 1
  }
}

pub proof fn step_of_a_pass(layout: Layout, node: Int) {
  require 0 <= node < layout.nodes.size
  claim layout.added_from(node, node + 1) == node + 1
  claim if layout.nodes[node].feeder is some(feeder) {
    layout.added_from(feeder, node + 1) == layout.nodes[node].end
  }

  claim every other in 0..layout.nodes.size {
    layout.added_from(other, node)
      == if layout.nodes[node].feeder == other { node } else { layout.added_from(other, node + 1) }
  }

  if layout.nodes[node].feeder is some(feeder) {
    skipping_a_subtree(layout, feeder, node, node + 1)
  }
}

proof fn skipping_a_subtree(layout: Layout, feeder: Int, node: Int, from: Int) {
  require 0 <= node < layout.nodes.size, layout.nodes[node].feeder == feeder
  require node < from <= layout.nodes[node].end
  decreases layout.nodes.size - from
  claim layout.added_from(feeder, from) == layout.nodes[node].end

  if from < layout.nodes[node].end {
    skipping_a_subtree(layout, feeder, node, from + 1)
  } else if from < layout.nodes[feeder].end and layout.nodes[from].feeder is some(other) {}
}
