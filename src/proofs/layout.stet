part of layout

spec fn lights_of_spans(spans: [Span]) -> [Int] {
  spans.flat_map(span => range_list(span.first, span.end))
}

// Whether some runs have just those of the first `count` lights that are on a node.
spec fn are_runs_of(
  runs: [Span],
  node: Int,
  count: Int,
  float: Wiring,
  section_nodes: [Size],
) -> Bool {
  lights_of_spans(runs) == lights_on(node, count, float, section_nodes)
    and every run in runs { is_run_of(run, node, float, section_nodes) }
}

spec fn is_run_of(run: Span, node: Int, float: Wiring, section_nodes: [Size]) -> Bool {
  run.end <= float.light_count and every light in run.first..run.end {
    node_of(light, float, section_nodes) == node
      and float.string_of(light) == run.string
      and float.position_of(light) == run.position + light - run.first
  }
}

// Whether the last run, if it ends where these spans do in a frame, does so along its string too.
spec fn can_be_joined(runs: [Span], spans: [Span]) -> Bool {
  run = runs.last() else return true
  run.end < wiring.end_of(spans)
    or (run.end == wiring.end_of(spans)
      and run.position + run.end - run.first == wiring.length_of(spans, run.string))
}

spec fn Stretch.is_piece_of(self, run: Span) -> Bool {
  run.first <= @first
    and @first + @count <= run.end
    and @place / 64 == run.string
    and 64 * @batch + @place % 64 == run.position + @first - run.first
}

proof fn piece_is_placed(stretch: Stretch, runs: [Span], float: Wiring, section_nodes: [Size]) {
  require any run in runs { stretch.is_piece_of(run) }
  require every run in runs { is_run_of(run, stretch.node, float, section_nodes) }
  claim stretch.is_placed(float, section_nodes)
}

proof fn joining_a_section(
  before: [Span],
  after: [Span],
  node: Int,
  section: Int,
  float: Wiring,
  section_nodes: [Size],
) {
  require section_nodes.size == float.spans.size, 0 <= section < float.spans.size

  spec span = float.spans[section]

  require span.first < span.end, are_runs_of(before, node, span.first, float, section_nodes)
  require can_be_joined(before, float.spans[..section])
  require if section_nodes[section] != node {
    after == before
  } else if before.last() is some(run) and run.end == span.first and run.string == span.string {
    after == before[..before.size - 1] + [Span { ..run, end: span.end }]
  } else {
    after == before + [span]
  }

  claim are_runs_of(after, node, span.end, float, section_nodes)
  claim can_be_joined(after, float.spans[..section + 1])

  added = range_list(span.first, span.end)
  range_list_join(0, span.first, span.end)
  prove is_run_of(span, section_nodes[section], float, section_nodes)

  // The section adds either all of its lights to the node's, or none.
  prove lights_on(node, span.end, float, section_nodes)
    == lights_on(node, span.first, float, section_nodes)
      + added.filter(light => node_of(light, float, section_nodes) == node)
  if section_nodes[section] != node {
    prove added.filter(light => node_of(light, float, section_nodes) == node) == []
  } else {
    prove added.filter(light => node_of(light, float, section_nodes) == node) == added

    prove lights_of_spans(after) == lights_of_spans(before) + added
  }
}

proof fn adding_a_node(
  old_nodes: [Node],
  nodes: [Node],
  section_nodes: [Size],
  old_runs: [Indexes],
  runs: [Indexes],
  old_stretches: [Stretch],
  stretches: [Stretch],
  float: Wiring,
) {
  require nodes.size == old_nodes.size + 1, old_nodes.is_prefix_of(nodes)
  require old_runs.is_prefix_of(runs), old_stretches.is_prefix_of(stretches)
  require are_listed_in_turn(old_nodes, old_runs.size, old_stretches.size)
  require have_lights(old_nodes, section_nodes, old_runs, old_stretches, float)

  spec node = nodes[old_nodes.size]
  spec own = lights_on(old_nodes.size, float.light_count, float, section_nodes)

  require lights_of_runs(node.runs.of(runs)) == own
  require lights_of_stretches(node.stretches.of(stretches)) == own

  claim have_lights(nodes, section_nodes, runs, stretches, float)

  prove every earlier in old_nodes {
    earlier.runs.of(runs) == earlier.runs.of(old_runs)
      and earlier.stretches.of(stretches) == earlier.stretches.of(old_stretches)
  }
}

// The number of the stretch that a light is in.
pub spec fn Layout.stretch_of(self, light: Int) -> Int {
  opaque

  claim if 0 <= light < @light_count {
    0 <= result < @stretches.size and @stretches[result].has(light)
  } by {
    light_is_in_a_stretch(self, light)
  }

  @stretches.find_where(stretch => stretch.has(light)) else 0
}

pub spec fn Stretch.has(self, light: Int) -> Bool { @first <= light < @first + @count }

proof fn light_is_in_a_stretch(layout: Layout, light: Int) {
  require 0 <= light < layout.light_count
  claim any stretch in layout.stretches { stretch.has(light) }

  node = node_of(light, layout.wiring, layout.section_nodes)
  own = layout.nodes[node].stretches
  unfold have_lights(
    layout.nodes, layout.section_nodes, layout.runs, layout.stretches, layout.wiring,
  )

  // Without these, the search only just finds the stretch, and an importer's may not.
  light_is_listed(light, layout.light_count, layout.wiring, layout.section_nodes)
  listed_light_has_a_stretch(layout.stretches, own.first, own.end, light)
}

proof fn light_is_listed(light: Int, count: Int, float: Wiring, section_nodes: [Size]) {
  require 0 <= light < count
  decreases count

  spec node = node_of(light, float, section_nodes)
  claim lights_on(node, count, float, section_nodes).has(light)

  // One more light can only add to the end of the list.
  earlier = lights_on(node, count - 1, float, section_nodes)
  prove lights_on(node, count, float, section_nodes)
    == if node_of(count - 1, float, section_nodes) == node {
      earlier + [count - 1]
    } else {
      earlier
    }

  if light < count - 1 { light_is_listed(light, count - 1, float, section_nodes) }
}

proof fn listed_light_has_a_stretch(stretches: [Stretch], first: Int, end: Int, light: Int) {
  require 0 <= first <= end <= stretches.size, lights_of_stretches(stretches[first..end]).has(light)
  decreases end
  claim any stretch in stretches { stretch.has(light) }

  if first < end and not stretches[end - 1].has(light) {
    // It isn't among the last stretch's lights, so it's among the earlier ones'.
    stretch = stretches[end - 1]
    prove lights_of_stretches(stretches[first..end])
      == lights_of_stretches(stretches[first..end - 1])
        + range_list(stretch.first, stretch.first + stretch.count)
    listed_light_has_a_stretch(stretches, first, end - 1, light)
  }
}

pub proof fn lights_are_on_rows(layout: Layout) {
  claim every light in 0..layout.light_count {
    0 <= layout.wiring.position_of(light) < layout.row_count
  } by {
    wiring.light_is_at_its_place(layout.wiring, light)
  }
}

proof fn section_is_listed_once(section_nodes: [Size], first: Int, end: Int, section: Int) {
  decreases section_nodes.size
  claim sections_on(section_nodes, first, end).count_of(section) <= 1

  if section_nodes.size > 0 {
    section_is_listed_once(section_nodes[..section_nodes.size - 1], first, end, section)
  }
}

pub proof fn sections_are_listed_once(layout: Layout, number: Int) {
  require 0 <= number < layout.wiring.circuits.size
  claim wiring.lists_each_once(layout.wiring.circuits[number])

  circuit = layout.wiring.circuits[number]
  prove every section in circuit.sections { circuit.sections.count_of(section) == 1 } by {
    node = layout.node_for(circuit)
    section_is_listed_once(layout.section_nodes, node, layout.nodes[node].end, section)
  }
}
