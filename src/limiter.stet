// Chooses how far to dim each section, so that no branch is overloaded.
//
// Each light counts at its peak, with its levels rounded up. So no carried error can push a branch
// over its limit, and a still picture gets the same scales in every frame, and doesn't flicker.
import ./color { Color, Scale, full_scale }
import ./wiring { Circuit, Draw, Wiring }

// Sets each section's scale for a frame.
pub fn choose_scales(float: Wiring, frame: [Color], edit scales: [Scale]) {
  require frame.size == float.light_count, scales.size == float.spans.size

  scales.fill(full_scale)

  // The outermost branches come first, since dimming one may be all that its feeder needs.
  for circuit in float.circuits {
    cap = highest_cap(float, circuit, frame, scales)
    for section in circuit.sections { scales[section] = min(scales[section], cap) }
  }
}

// Returns the highest cap on its sections' scales that keeps a circuit within its limit. Rounding
// makes the current rise in steps, so that takes a search, and not a division.
fn highest_cap(float: Wiring, circuit: Circuit, frame: [Color], scales: [Scale]) -> Scale {
  if fits(float, circuit, frame, scales, full_scale) { return full_scale }
  var low: Scale = 0, high: Scale = full_scale
  while high - low > 1 {
    middle = (low + high) / 2
    if fits(float, circuit, frame, scales, middle) { low = middle } else { high = middle }
  }

  low
}

fn fits(float: Wiring, circuit: Circuit, frame: [Color], scales: [Scale], cap: Scale) -> Bool {
  lit_ua = circuit.sections.sum(section => {
    span = float.spans[section]
    peak_ua(frame[span.first..span.end], min(scales[section], cap), float.draw)
  })

  lit_ua <= circuit.limit_ua - circuit.idle_ua
}

simd fn peak_ua(colors: [Color], scale: Scale, draw: Draw) -> Int {
  // A section has no more lights than this, so the sum needs no overflow check.
  require colors.size <= u32.max_value()

  var total = 0
  for light in colors { total += draw.lit_ua(light.peak(scale)) }
  total
}
