part of output

// Whether a light is in one of the first few stretches of a batch.
spec fn is_done(float: Layout, number: Int, done: Int, light: Int) -> Bool {
  0 <= number < float.batches.size
    and done <= float.batches[number].size
    and any at in 0..done { float.stretches[float.batches[number][at]].has(light) }
}

proof fn whole_batch_is_done(float: Layout, number: Int) {
  require 0 <= number < float.batches.size
  claim every light in 0..float.light_count {
    is_done(float, number, float.batches[number].size, light)
      == (64 * number <= float.wiring.position_of(light) < 64 * number + 64)
  } by {
    index = float.stretch_of(light)
    prove float.batches[float.stretches[index].batch].has(index)
  }
}

// A picture is safe just if it keeps each node within its limit.
proof fn safe_by_nodes(float: Layout, levels: [Levels]) {
  require levels.size == float.light_count
  claim float.wiring.is_safe(levels)
    == every at, node in float.nodes { node_ua(float, at, levels) <= node.room_ua }

  if float.wiring.is_safe(levels) {
    prove every at, node in float.nodes { node_ua(float, at, levels) <= node.room_ua } by {
      circuit_draws(float, at, float.wiring.circuits[float.circuit_for(at)], levels)
    }
  }
}

proof fn circuit_draws(float: Layout, node: Int, circuit: wiring.Circuit, levels: [Levels]) {
  require levels.size == float.light_count,
    layout.is_node_of(float.nodes, float.section_nodes, node, circuit)
  claim float.wiring.estimate(circuit, levels) == circuit.idle_ua + node_ua(float, node, levels)

  amounts = bridge.lights_ua(levels, float.draw)
  layout.circuit_adds_up(float, node, circuit, amounts)
  prove every section in circuit.sections {
    float.wiring.lights_of(section, amounts).sum() == float.wiring.section_estimate(section, levels)
  }
}

pub proof fn darkness_is_safe(float: wiring.Wiring) { claim float.is_safe(float.darkness()) }
