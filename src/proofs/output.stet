part of output

// What the lights show as a pass begins.
spec fn Output.showing_before(self, levels: [Levels], stage: Stage) -> [Levels] {
  if stage is :second { @pass(levels, :first).lights() } else { @shown }
}

// Whether a light is in one of the first few stretches of a batch.
spec fn is_done(layout: Layout, number: Int, done: Int, light: Int) -> Bool {
  0 <= number < layout.batches.size
    and done <= layout.batches[number].size
    and any at in 0..done { layout.stretches[layout.batches[number][at]].has(light) }
}

proof fn whole_batch_is_done(layout: Layout, number: Int) {
  require 0 <= number < layout.batches.size
  claim every light in 0..layout.light_count {
    is_done(layout, number, layout.batches[number].size, light)
      == (64 * number <= layout.wiring.position_of(light) < 64 * number + 64)
  } by {
    index = layout.stretch_of(light)
    prove layout.batches[layout.stretches[index].batch].has(index)
  }
}

// With no branch at risk, a frame needs only one pass.
proof fn frame_is_safe(layout: Layout, is_at_risk: [Bool], next: [Levels], shown: [Levels]) {
  require risks.has_every_risk(layout, is_at_risk, next, shown), not is_at_risk.has(true)
  claim lights.is_safe_to_send(layout.wiring, next, shown)

  prove every number, circuit in layout.wiring.circuits {
    first_pass.overload_ua(layout.wiring, circuit, next, shown) <= 0
  } by {
    risks.circuit_is_at_risk_or_safe(layout, is_at_risk, next, shown, number)
  }

  no_overload_is_safe(layout.wiring, next, shown)
}

proof fn no_overload_is_safe(float: Wiring, sent: [Levels], shown: [Levels]) {
  require every circuit in float.circuits {
    first_pass.overload_ua(float, circuit, sent, shown) <= 0
  }

  claim lights.is_safe_to_send(float, sent, shown)

  prove every buffers in 0..float.longest_string().ceil_div(8) + 1 {
    every circuit in float.circuits {
      float.estimate(circuit, float.cut(sent, shown, 8 * buffers)) <= circuit.limit_ua
    }
  }
}

// In a second pass, no light is brighter than it will end up.
proof fn second_pass_is_safe(float: Wiring, between: [Levels], next: [Levels]) {
  require next.size == float.light_count, between.size == next.size, float.is_safe(next)
  require every light, levels in between {
    float.draw.estimate(levels) <= float.draw.estimate(next[light])
  }

  claim lights.is_safe_to_send(float, next, between)

  prove every buffers in 0..float.longest_string().ceil_div(8) + 1 {
    float.is_safe(float.cut(next, between, 8 * buffers))
  } by {
    cut = float.cut(next, between, 8 * buffers)
    prove every circuit in float.circuits { float.estimate(circuit, cut) <= circuit.limit_ua } by {
      first_pass.dimmer_lights_draw_less(float, circuit, cut, next)
    }
  }
}

pub proof fn darkness_is_safe(float: wiring.Wiring) { claim float.is_safe(float.darkness()) }
