part of peak_current

proof fn level_rises(value: u16, low: Int, high: Int) {
  require 0 <= low <= high
  claim color.peak_level(value, low) <= color.peak_level(value, high)
  claim if high <= low + 1 {
    color.peak_level(value, high) <= color.peak_level(value, low) + 1
  }
}

pub proof fn light_peak_rises(light: Color, low: Int, high: Int, draw: Draw) {
  require 0 <= low <= high
  claim light_peak(light, low, draw) <= light_peak(light, high, draw)
  claim if high <= low + 1 {
    light_peak(light, high, draw)
      <= light_peak(light, low, draw) + draw.red_ua + draw.green_ua + draw.blue_ua
  }

  level_rises(light.red, low, high)
  level_rises(light.green, low, high)
}

proof fn section_peak_rises(float: Wiring, section: Int, frame: [Color], low: Int, high: Int) {
  require 0 <= low <= high
  claim section_peak(float, section, frame, low) <= section_peak(float, section, frame, high)

  prove every light in float.lights_of(section, frame) {
    light_peak(light, low, float.draw) <= light_peak(light, high, float.draw)
  } by {
    light_peak_rises(light, low, high, float.draw)
  }
}

// A branch's peak never falls as its scales rise.
pub proof fn lower_scales_draw_less(
  float: Wiring,
  circuit: Circuit,
  frame: [Color],
  lower: [Scale],
  higher: [Scale],
  cap: Scale,
) {
  require every section in circuit.sections {
    capped(lower, section, full_scale) <= capped(higher, section, cap)
  }

  claim circuit_peak(float, circuit, frame, lower, full_scale)
    <= circuit_peak(float, circuit, frame, higher, cap)

  prove every section in circuit.sections {
    section_peak(float, section, frame, capped(lower, section, full_scale))
      <= section_peak(float, section, frame, capped(higher, section, cap))
  } by {
    section_peak_rises(
      float,
      section,
      frame,
      capped(lower, section, full_scale),
      capped(higher, section, cap),
    )
  }
}

// Darkness always fits, and dimming never adds to a branch's peak.
pub proof fn peak_bounds(float: Wiring, circuit: Circuit, frame: [Color], scales: [Scale]) {
  claim circuit_peak(float, circuit, frame, scales, 0) == circuit.idle_ua
  claim circuit_peak(float, circuit, frame, scales, full_scale)
    <= undimmed_peak(float, circuit, frame)

  prove every section in circuit.sections {
    section_peak(float, section, frame, capped(scales, section, full_scale))
      <= section_peak(float, section, frame, full_scale)
  } by {
    section_peak_rises(float, section, frame, capped(scales, section, full_scale), full_scale)
  }
}

// Whatever was carried, a dithered frame draws no more than its peak.
pub proof fn dithered_draws_less(
  float: Wiring,
  circuit: Circuit,
  frame: [Color],
  scales: [Scale],
  before: [Carry],
  levels: [Levels],
  after: [Carry],
) {
  require frame.size == float.light_count, scales.size == float.spans.size
  require before.size == frame.size, levels.size == frame.size, after.size == frame.size
  require every section in circuit.sections { section < float.spans.size }
  require every section, span in float.spans {
    every light in span.first..span.end {
      is_dithered(frame[light], scales[section], before[light], levels[light], after[light])
    }
  }

  claim float.estimate(circuit, levels) <= circuit_peak(float, circuit, frame, scales, full_scale)

  prove every section in circuit.sections {
    float.section_estimate(section, levels)
      <= section_peak(float, section, frame, capped(scales, section, full_scale))
  }
}
