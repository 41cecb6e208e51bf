// Adding something up over a circuit's sections, over a node's runs or over its stretches all comes
// to the same `Layout.total`.
part of layout

pub proof fn totals_join(float: Layout, first: Int, middle: Int, end: Int, amounts: [Int]) {
  require first <= middle <= end
  decreases amounts.size
  claim float.total(first, end, amounts)
    == float.total(first, middle, amounts) + float.total(middle, end, amounts)

  if amounts.size > 0 {
    totals_join(float, first, middle, end, amounts[..amounts.size - 1])
  }
}

pub proof fn no_nodes_total_nothing(float: Layout, node: Int, amounts: [Int]) {
  claim float.total(node, node, amounts) == 0
}

// If `a * x <= b * y + c` for each light, the same goes for their totals.
pub proof fn totals_compare(
  float: Layout,
  first: Int,
  end: Int,
  a: Int,
  xs: [Int],
  b: Int,
  ys: [Int],
  c: Int,
) {
  require xs.size == float.light_count, ys.size == xs.size
  require every light in 0..xs.size {
    if first <= node_of(light, float.wiring, float.section_nodes) < end {
      a * xs[light] <= b * ys[light] + c
    }
  }

  claim a * float.total(first, end, xs)
    <= b * float.total(first, end, ys) + c * float.light_total(first, end)

  ones = range_list(0, float.light_count).map(_ => 1)
  prove every n in 0..xs.size + 1 {
    a * float.total(first, end, xs[..n])
      <= b * float.total(first, end, ys[..n]) + c * float.total(first, end, ones[..n])
  }
}

pub proof fn total_is_not_negative(float: Layout, first: Int, end: Int, amounts: [Int]) {
  require every amount in amounts { amount >= 0 }
  decreases amounts.size
  claim float.total(first, end, amounts) >= 0

  if amounts.size > 0 {
    total_is_not_negative(float, first, end, amounts[..amounts.size - 1])
  }
}

spec fn sum_at(lights: [Int], amounts: [Int]) -> Int {
  lights.sum(light => amounts.get(light) else 0)
}

proof fn own_lights_add_up(float: Layout, node: Int, count: Int, amounts: [Int]) {
  require 0 <= count <= amounts.size
  decreases count
  claim sum_at(lights_on(node, count, float.wiring, float.section_nodes), amounts)
    == float.total(node, node + 1, amounts[..count])

  if count > 0 { own_lights_add_up(float, node, count - 1, amounts) }
}

proof fn range_adds_up(first: Int, end: Int, amounts: [Int]) {
  require 0 <= first <= end <= amounts.size
  claim sum_at(range_list(first, end), amounts) == amounts[first..end].sum()
}

proof fn some_runs_add_up(runs: [Indexes], amounts: [Int]) {
  require every run in runs { run.end <= amounts.size }
  decreases runs.size
  claim sum_at(lights_of_runs(runs), amounts) == runs.sum(run => run.of(amounts).sum())

  if runs.last() is some(run) {
    earlier = runs[..runs.size - 1]
    some_runs_add_up(earlier, amounts)
    range_adds_up(run.first, run.end, amounts)
  }
}

pub proof fn runs_add_up(float: Layout, node: Int, amounts: [Int]) {
  require 0 <= node < float.nodes.size, amounts.size == float.light_count
  claim float.nodes[node].runs.of(float.runs).sum(run => run.of(amounts).sum())
    == float.total(node, node + 1, amounts)

  own_lights_add_up(float, node, amounts.size, amounts)
  some_runs_add_up(float.nodes[node].runs.of(float.runs), amounts)
}

proof fn some_stretches_add_up(stretches: [Stretch], amounts: [Int]) {
  require every stretch in stretches { stretch.first + stretch.count <= amounts.size }
  decreases stretches.size
  claim sum_at(lights_of_stretches(stretches), amounts)
    == stretches.sum(stretch => stretch.of(amounts).sum())

  if stretches.last() is some(stretch) {
    (earlier, end) = (stretches[..stretches.size - 1], stretch.first + stretch.count)
    some_stretches_add_up(earlier, amounts)
  }
}

pub proof fn stretches_add_up(float: Layout, first: Int, end: Int, amounts: [Int]) {
  require 0 <= first <= end <= float.nodes.size, amounts.size == float.light_count
  decreases end

  spec (from, to) = (stretches_before(float.nodes, first), stretches_before(float.nodes, end))
  claim 0 <= from <= to <= float.stretches.size
    and float.stretches[from..to].sum(stretch => stretch.of(amounts).sum())
      == float.total(first, end, amounts)

  if first == end {
    no_nodes_total_nothing(float, first, amounts)
  } else {
    stretches_add_up(float, first, end - 1, amounts)
    totals_join(float, first, end - 1, end, amounts)
    own_lights_add_up(float, end - 1, amounts.size, amounts)
    some_stretches_add_up(float.nodes[end - 1].stretches.of(float.stretches), amounts)
  }
}

proof fn span_adds_up(float: Layout, first: Int, end: Int, section: Int, amounts: [Int]) {
  require 0 <= section < float.wiring.spans.size, amounts.size == float.light_count

  spec span = float.wiring.spans[section]
  spec is_counted = first <= float.section_nodes[section] < end
  claim float.total(first, end, amounts[..span.end])
    == float.total(first, end, amounts[..span.first])
      + if is_counted { amounts[span.first..span.end].sum() } else { 0 }
}

pub proof fn sections_add_up(float: Layout, first: Int, end: Int, count: Int, amounts: [Int]) {
  require 0 <= count <= float.section_nodes.size, amounts.size == float.light_count
  decreases count
  claim sections_on(float.section_nodes[..count], first, end)
      .sum(section => float.wiring.lights_of(section, amounts).sum())
    == float.total(first, end, amounts[..wiring.end_of(float.wiring.spans[..count])])

  if count == 0 {} else {
    sections_add_up(float, first, end, count - 1, amounts)
    span_adds_up(float, first, end, count - 1, amounts)
  }
}

pub proof fn circuit_adds_up(float: Layout, node: Int, circuit: Circuit, amounts: [Int]) {
  require is_node_of(float.nodes, float.section_nodes, node, circuit)
  require amounts.size == float.light_count
  claim circuit.sections.sum(section => float.wiring.lights_of(section, amounts).sum())
    == float.total(node, float.nodes[node].end, amounts)

  sections_add_up(float, node, float.nodes[node].end, float.section_nodes.size, amounts)
}

pub spec fn Layout.node_for(self, circuit: Circuit) -> Int {
  opaque

  claim if any each in @wiring.circuits { each == circuit } {
    circuit.sections.is_empty() or is_node_of(@nodes, @section_nodes, result, circuit)
  } by {
    unfold have_circuits(@nodes, @section_nodes, @wiring)
  }

  range_list(0, @nodes.size).first_where(node => is_node_of(@nodes, @section_nodes, node, circuit))
    else 0
}

// The number of a node's circuit.
pub spec fn Layout.circuit_for(self, node: Int) -> Int {
  opaque

  claim if 0 <= node < @nodes.size {
    0 <= result < @wiring.circuits.size
      and is_node_of(@nodes, @section_nodes, node, @wiring.circuits[result])
  } by {
    unfold have_circuits(@nodes, @section_nodes, @wiring)
  }

  @wiring.circuits.find_where(circuit => is_node_of(@nodes, @section_nodes, node, circuit)) else 0
}

// A pass that goes through the nodes backward adds each to its feeder. Once it's down to `from`, it
// has added to a node those from here to its end.
pub spec fn Layout.added_from(self, node: Int, from: Int) -> Int {
  opaque

  decreases @nodes.size - from
  claim if 0 <= node < @nodes.size { node < result <= @nodes[node].end }

  if not (0 <= node < @nodes.size) { return 0 }
  if from >= @nodes[node].end { return @nodes[node].end }
  if from <= node + 1 { return node + 1 }
  if @nodes[from].feeder == node { from } else { @added_from(node, from + 1) }
}

pub proof fn ends_of_a_pass(float: Layout) {
  claim every number, node in float.nodes {
    float.added_from(number, float.nodes.size) == node.end
      and float.added_from(number, node.end) == node.end
      and float.added_from(number, number + 1) == number + 1
      and float.added_from(number, 0) == number + 1
  }
}

pub proof fn step_of_a_pass(float: Layout, node: Int) {
  require 0 <= node < float.nodes.size
  claim float.added_from(node, node + 1) == node + 1
  claim if float.nodes[node].feeder is some(feeder) {
    float.added_from(feeder, node + 1) == float.nodes[node].end
  }

  claim every other in 0..float.nodes.size {
    float.added_from(other, node)
      == if float.nodes[node].feeder == other { node } else { float.added_from(other, node + 1) }
  }

  if float.nodes[node].feeder is some(feeder) { skipping_a_subtree(float, feeder, node, node + 1) }
}

proof fn skipping_a_subtree(float: Layout, feeder: Int, node: Int, from: Int) {
  require 0 <= node < float.nodes.size, float.nodes[node].feeder == feeder
  require node < from <= float.nodes[node].end
  decreases float.nodes.size - from
  claim float.added_from(feeder, from) == float.nodes[node].end

  if from < float.nodes[node].end {
    skipping_a_subtree(float, feeder, node, from + 1)
  } else if from < float.nodes[feeder].end and float.nodes[from].feeder is some(other) {}
}
