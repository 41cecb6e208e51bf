// Chooses how far to dim each section, when some have priorities or floors.
//
// All the ways in which a branch's sections can give way make one ladder. At its top, nothing is
// dimmed. Going down, each priority has 65,536 rungs, from the lowest priority to the highest, over
// which its cap falls to 0. Over the last 65,536, the floors give way. No scale rises on the way
// down, so a branch is settled by one search for the highest rung that fits.
//
// limiter.stet is far quicker, but its model needs all of a branch's lights to dim together.
import ./color { Color, Scale, full_scale, lights_per_block }
import ./layout { Indexes }
import ./meter
import ./wiring { Circuit, Draw, Setting, Span, Wiring, max_priority, min_priority }

const top_rung = (max_priority - min_priority + 2) * full_scale

type Rung = Int where 0 <= it <= top_rung

// Sets each section's scale for a frame.
internal fn choose_scales(
  float: Wiring,
  settings: [Setting],
  frame: [Color],
  edit scales: [Scale],
) {
  require frame.size == float.light_count
  require settings.size == float.spans.size, scales.size == float.spans.size

  scales.fill(full_scale)
  for circuit in float.circuits {
    rung = highest_rung(float, circuit, settings, frame, scales)
    for section in circuit.sections {
      scales[section] = min(scales[section], cap_at(settings[section], rung))
    }
  }
}

internal fn count_below_floor(settings: [Setting], scales: [Scale]) -> Size {
  require settings.size == scales.size

  var count: Size = 0
  for section, setting in settings { count += Int(scales[section] < setting.floor) }
  count
}

// Returns the highest rung at which a circuit is within its limit.
fn highest_rung(
  float: Wiring,
  circuit: Circuit,
  settings: [Setting],
  frame: [Color],
  scales: [Scale],
) -> Rung {
  if fits(float, circuit, settings, frame, scales, top_rung) { return top_rung }

  // The low rung always fits, as darkness does, and the high one doesn't.
  var low: Rung = 0, high: Rung = top_rung
  while high - low > 1 {
    decreases high - low

    middle = (low + high) / 2
    if fits(float, circuit, settings, frame, scales, middle) { low = middle } else { high = middle }
  }

  low
}

fn fits(
  float: Wiring,
  circuit: Circuit,
  settings: [Setting],
  frame: [Color],
  scales: [Scale],
  rung: Rung,
) -> Bool {
  lit_ua = circuit.sections.sum(section => {
    scale = min(scales[section], cap_at(settings[section], rung))
    peak_ua(frame, float.spans[section], scale, float.draw)
  })

  circuit.idle_ua + lit_ua <= circuit.limit_ua
}

// Returns the highest scale that a rung lets a section have.
fn cap_at(setting: Setting, rung: Rung) -> Scale {
  end_of_turn = (max_priority + 1 - setting.priority) * full_scale
  min((rung - end_of_turn).clamp(setting.floor, full_scale), rung)
}

fn peak_ua(frame: [Color], span: Span, scale: Scale, draw: Draw) -> Int {
  lights = [Indexes { first: span.first, end: span.end }]
  if frame.size >= lights_per_block { return meter.peak_ua(frame, lights, scale, draw) }

  // The meter reads whole blocks.
  var padded = [Color {}; lights_per_block]
  padded[..frame.size].copy_from(frame)
  meter.peak_ua(padded, lights, scale, draw)
}
