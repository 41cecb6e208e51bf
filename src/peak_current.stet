// Defines the current that both limiters judge a frame by. Nothing here is built.
//
// Each light counts at its peak, with its levels rounded up. So no carried error can push a branch
// over its limit, and a still picture gets the same scales in every frame, and doesn't flicker.
// Each peak is in microamps.

part proofs/peak_current

import ./color { Carry, Color, Levels, Scale, full_scale, is_dithered }
import ./meter { light_peak }
import ./wiring { Circuit, Draw, Wiring }

pub spec fn section_peak(float: Wiring, section: Int, frame: [Color], scale: Int) -> Int {
  float.lights_of(section, frame).sum(light => light_peak(light, scale, float.draw))
}

// With each section at its own scale, or at the cap if that's lower.
pub spec fn circuit_peak(
  float: Wiring,
  circuit: Circuit,
  frame: [Color],
  scales: [Scale],
  cap: Int,
) -> Int {
  circuit.idle_ua + circuit.sections.sum(
    section => section_peak(float, section, frame, capped(scales, section, cap))
  )
}

pub spec fn capped(scales: [Scale], section: Int, cap: Int) -> Int {
  min(scales.get(section) else 0, cap)
}

pub spec fn undimmed_peak(float: Wiring, circuit: Circuit, frame: [Color]) -> Int {
  circuit.idle_ua + circuit.sections.sum(section => section_peak(float, section, frame, full_scale))
}

// Whether all the branches that a section draws through could carry the undimmed frame.
pub spec fn is_within_limits(float: Wiring, section: Int, frame: [Color]) -> Bool {
  every circuit in float.circuits {
    if any carried in circuit.sections { carried == section } {
      undimmed_peak(float, circuit, frame) <= circuit.limit_ua
    }
  }
}
