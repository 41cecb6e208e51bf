// Chooses how far to dim each section, so that no branch is overloaded.
//
// Each light counts at its peak, with its levels rounded up. So no carried error can push a branch
// over its limit, and a still picture gets the same scales in every frame, and doesn't flicker.
import ./color { Carry, Color, Levels, Scale, full_scale, is_dithered }
import ./wiring { Circuit, Draw, Wiring }

// Sets each section's scale for a frame.
pub fn choose_scales(float: Wiring, frame: [Color], edit scales: [Scale]) {
  require frame.size == float.light_count, scales.size == float.spans.size
  claim never allocates

  // No branch is overloaded.
  claim every circuit in float.circuits {
    circuit_peak(float, circuit, frame, scales, full_scale) <= circuit.limit_ua
  }

  // A section that's within all its limits isn't dimmed.
  claim every section, scale in scales {
    if is_within_limits(float, section, frame) { scale == full_scale }
  }

  scales.fill(full_scale)

  // The outermost branches come first, since dimming one may be all that its feeder needs.
  for circuit in float.circuits {
    cap = highest_cap(float, circuit, frame, scales)
    spec before = scales
    apply_cap(circuit.sections, cap, edit scales)
    proof lower_scales_draw_less(float, circuit, frame, scales, before, cap)
    prove every other in float.circuits {
      circuit_peak(float, other, frame, scales, full_scale)
        <= circuit_peak(float, other, frame, before, full_scale)
    } by {
      lower_scales_draw_less(float, other, frame, scales, before, full_scale)
    }
  }
}

fn apply_cap(sections: [Size], cap: Scale, edit scales: [Scale]) {
  claim every section, scale in old scales {
    scales[section] == if sections.has(section) { min(scale, cap) } else { scale }
  }

  for section in sections { scales[section] = min(scales[section], cap) }
}

// Returns the highest cap on its sections' scales that keeps a circuit within its limit. Rounding
// makes the current rise in steps, so that takes a search, and not a division.
fn highest_cap(float: Wiring, circuit: Circuit, frame: [Color], scales: [Scale]) -> Scale {
  claim circuit_peak(float, circuit, frame, scales, result) <= circuit.limit_ua
  claim result == full_scale
    or circuit_peak(float, circuit, frame, scales, result + 1) > circuit.limit_ua
  claim if undimmed_peak(float, circuit, frame) <= circuit.limit_ua { result == full_scale }

  proof peak_bounds(float, circuit, frame, scales)
  if fits(float, circuit, frame, scales, full_scale) { return full_scale }
  var low: Scale = 0, high: Scale = full_scale
  while high - low > 1 {
    // The low cap always fits, as darkness does, and the high one never does.
    invariant circuit_peak(float, circuit, frame, scales, low) <= circuit.limit_ua
    invariant circuit_peak(float, circuit, frame, scales, high) > circuit.limit_ua

    middle = (low + high) / 2
    if fits(float, circuit, frame, scales, middle) { low = middle } else { high = middle }
  }

  low
}

fn fits(float: Wiring, circuit: Circuit, frame: [Color], scales: [Scale], cap: Scale) -> Bool {
  claim result == (circuit_peak(float, circuit, frame, scales, cap) <= circuit.limit_ua)

  var total: Int = circuit.idle_ua
  for section in circuit.sections {
    span = float.spans[section]
    total += peak_ua(frame[span.first..span.end], min(scales[section], cap), float.draw)
  }

  total <= circuit.limit_ua
}

simd fn peak_ua(colors: [Color], scale: Scale, draw: Draw) -> Int {
  // A section has no more lights than this, so the sum needs no overflow check.
  require colors.size <= u32.max_value()
  claim result == colors.sum(light => light_peak(light, scale, draw))

  var total = 0
  for light in colors { total += draw.lit_ua(light.peak(scale)) }
  total
}

// The claims above are written in terms of these definitions. Each peak is in microamps.

pub spec fn light_peak(light: Color, scale: Int, draw: Draw) -> Int {
  draw.red_ua * color.peak_level(light.red, scale)
    + draw.green_ua * color.peak_level(light.green, scale)
    + draw.blue_ua * color.peak_level(light.blue, scale)
}

pub spec fn section_peak(float: Wiring, section: Int, frame: [Color], scale: Int) -> Int {
  float.lights_of(section, frame).sum(light => light_peak(light, scale, float.draw))
}

// With each section at its own scale, or at the cap if that's lower.
pub spec fn circuit_peak(
  float: Wiring,
  circuit: Circuit,
  frame: [Color],
  scales: [Scale],
  cap: Int,
) -> Int {
  circuit.idle_ua + circuit.sections.sum(
    section => section_peak(float, section, frame, capped(scales, section, cap))
  )
}

pub spec fn capped(scales: [Scale], section: Int, cap: Int) -> Int {
  min(scales.get(section) else 0, cap)
}

spec fn undimmed_peak(float: Wiring, circuit: Circuit, frame: [Color]) -> Int {
  circuit.idle_ua + circuit.sections.sum(section => section_peak(float, section, frame, full_scale))
}

// Whether all the branches that a section draws through could carry the undimmed frame.
pub spec fn is_within_limits(float: Wiring, section: Int, frame: [Color]) -> Bool {
  every circuit in float.circuits {
    if any carried in circuit.sections { carried == section } {
      undimmed_peak(float, circuit, frame) <= circuit.limit_ua
    }
  }
}

proof fn light_peak_rises(light: Color, low: Int, high: Int, draw: Draw) {
  require 0 <= low <= high
  claim light_peak(light, low, draw) <= light_peak(light, high, draw)
}

proof fn section_peak_rises(float: Wiring, section: Int, frame: [Color], low: Int, high: Int) {
  require 0 <= low <= high
  claim section_peak(float, section, frame, low) <= section_peak(float, section, frame, high)

  prove every light in float.lights_of(section, frame) {
    light_peak(light, low, float.draw) <= light_peak(light, high, float.draw)
  } by {
    light_peak_rises(light, low, high, float.draw)
  }
}

proof fn lower_scales_draw_less(
  float: Wiring,
  circuit: Circuit,
  frame: [Color],
  lower: [Scale],
  higher: [Scale],
  cap: Scale,
) {
  require every section in circuit.sections {
    capped(lower, section, full_scale) <= capped(higher, section, cap)
  }

  claim circuit_peak(float, circuit, frame, lower, full_scale)
    <= circuit_peak(float, circuit, frame, higher, cap)

  prove every section in circuit.sections {
    section_peak(float, section, frame, capped(lower, section, full_scale))
      <= section_peak(float, section, frame, capped(higher, section, cap))
  } by {
    section_peak_rises(
      float,
      section,
      frame,
      capped(lower, section, full_scale),
      capped(higher, section, cap),
    )
  }
}

proof fn peak_bounds(float: Wiring, circuit: Circuit, frame: [Color], scales: [Scale]) {
  claim circuit_peak(float, circuit, frame, scales, 0) == circuit.idle_ua
  claim circuit_peak(float, circuit, frame, scales, full_scale)
    <= undimmed_peak(float, circuit, frame)

  prove every section in circuit.sections {
    section_peak(float, section, frame, capped(scales, section, full_scale))
      <= section_peak(float, section, frame, full_scale)
  } by {
    section_peak_rises(float, section, frame, capped(scales, section, full_scale), full_scale)
  }
}

// Whatever was carried, a dithered frame draws no more than its peak.
pub proof fn dithered_draws_less(
  float: Wiring,
  circuit: Circuit,
  frame: [Color],
  scales: [Scale],
  before: [Carry],
  levels: [Levels],
  after: [Carry],
) {
  require frame.size == float.light_count, scales.size == float.spans.size
  require before.size == frame.size, levels.size == frame.size, after.size == frame.size
  require every section in circuit.sections { section < float.spans.size }
  require every section, span in float.spans {
    every light in span.first..span.end {
      is_dithered(frame[light], scales[section], before[light], levels[light], after[light])
    }
  }

  claim float.estimate(circuit, levels) <= circuit_peak(float, circuit, frame, scales, full_scale)

  prove every section in circuit.sections {
    float.section_estimate(section, levels)
      <= section_peak(float, section, frame, capped(scales, section, full_scale))
  }
}
