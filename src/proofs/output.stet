part of output

// Whether a light is in one of the first few stretches of a batch.
spec fn is_done(float: Layout, number: Int, done: Int, light: Int) -> Bool {
  0 <= number < float.batches.size
    and done <= float.batches[number].size
    and any at in 0..done { float.stretches[float.batches[number][at]].has(light) }
}

proof fn whole_batch_is_done(float: Layout, number: Int) {
  require 0 <= number < float.batches.size
  claim every light in 0..float.light_count {
    is_done(float, number, float.batches[number].size, light)
      == (64 * number <= float.wiring.position_of(light) < 64 * number + 64)
  } by {
    index = float.stretch_of(light)
    prove float.batches[float.stretches[index].batch].has(index)
  }
}

// A picture is safe just if it keeps each node within its limit.
proof fn safe_by_nodes(float: Layout, levels: [Levels]) {
  require levels.size == float.light_count
  claim float.wiring.is_safe(levels)
    == every at, node in float.nodes { node_ua(float, at, levels) <= node.room_ua }

  if float.wiring.is_safe(levels) {
    prove every at, node in float.nodes { node_ua(float, at, levels) <= node.room_ua } by {
      circuit_draws(float, at, float.wiring.circuits[float.circuit_for(at)], levels)
    }
  }
}

proof fn circuit_draws(float: Layout, node: Int, circuit: wiring.Circuit, levels: [Levels]) {
  require levels.size == float.light_count,
    layout.is_node_of(float.nodes, float.section_nodes, node, circuit)
  claim float.wiring.estimate(circuit, levels) == circuit.idle_ua + node_ua(float, node, levels)

  amounts = bridge.lights_ua(levels, float.draw)
  layout.circuit_adds_up(float, node, circuit, amounts)
  prove every section in circuit.sections {
    float.wiring.lights_of(section, amounts).sum() == float.wiring.section_estimate(section, levels)
  }
}

proof fn dimmer_lights_draw_less(float: Layout, node: Int, lower: [Levels], higher: [Levels]) {
  require 0 <= node < float.nodes.size, lower.size == float.light_count, higher.size == lower.size

  spec end = float.nodes[node].end

  require every light in 0..lower.size {
    if node <= layout.node_of(light, float.wiring, float.section_nodes) < end {
      float.draw.estimate(lower[light]) <= float.draw.estimate(higher[light])
    }
  }

  claim node_ua(float, node, lower) <= node_ua(float, node, higher)
}

// A held node's lights only get dimmer in the bridge. Any other's are no brighter than they'd be
// without one. And in the frame that follows, none is brighter than it will end up.
proof fn node_survives_bridge(float: Layout, source: Picture, at: Int, buffers: Int) {
  require is_planned(float, source),
    0 <= at < float.nodes.size,
    0 <= buffers <= float.row_count.ceil_div(8)

  spec (between, room_ua) = (source.lights(float), float.nodes[at].room_ua)
  spec first_cut = float.wiring.cut(between, source.shown, 8 * buffers)
  spec second_cut = float.wiring.cut(source.levels, between, 8 * buffers)
  claim node_ua(float, at, first_cut) <= room_ua and node_ua(float, at, second_cut) <= room_ua

  safe_by_nodes(float, source.shown)
  safe_by_nodes(float, source.levels)

  dimmer_lights_draw_less(float, at, second_cut, source.levels)
  if source.is_held[at] {
    dimmer_lights_draw_less(float, at, first_cut, source.shown)
  } else {
    unfold bridge.survives_any_cut(float, at, source.levels, source.shown)
    dimmer_lights_draw_less(
      float,
      at,
      first_cut,
      float.wiring.cut(source.levels, source.shown, 8 * buffers),
    )
  }
}

spec fn is_planned(float: Layout, source: Picture) -> Bool {
  source.pass is :bridge
    and source.levels.size == float.light_count
    and source.shown.size == float.light_count
    and float.wiring.is_safe(source.levels)
    and float.wiring.is_safe(source.shown)
    and bridge.holds_enough(float, source.is_held, source.levels, source.shown)
}

// No cut of a bridge overloads anything, and nor does any cut of the frame that follows it.
proof fn bridge_is_safe(float: Layout, source: Picture) {
  require is_planned(float, source)

  spec between = source.lights(float)
  claim lights.is_safe_to_send(float.wiring, between, source.shown)
  claim lights.is_safe_to_send(float.wiring, source.levels, between)
  claim source.is_held.has(true) or between == source.levels

  prove every buffers in 0..float.row_count.ceil_div(8) + 1 {
    float.wiring.is_safe(float.wiring.cut(between, source.shown, 8 * buffers))
      and float.wiring.is_safe(float.wiring.cut(source.levels, between, 8 * buffers))
  } by {
    cuts_of_a_bridge_are_safe(float, source, buffers)
  }
}

proof fn cuts_of_a_bridge_are_safe(float: Layout, source: Picture, buffers: Int) {
  require is_planned(float, source), 0 <= buffers <= float.row_count.ceil_div(8)

  spec first_cut = float.wiring.cut(source.lights(float), source.shown, 8 * buffers)
  spec second_cut = float.wiring.cut(source.levels, source.lights(float), 8 * buffers)
  claim float.wiring.is_safe(first_cut) and float.wiring.is_safe(second_cut)

  prove every at, node in float.nodes {
    node_ua(float, at, first_cut) <= node.room_ua and node_ua(float, at, second_cut) <= node.room_ua
  } by {
    node_survives_bridge(float, source, at, buffers)
  }

  safe_by_nodes(float, first_cut)
}

pub proof fn darkness_is_safe(float: wiring.Wiring) { claim float.is_safe(float.darkness()) }
