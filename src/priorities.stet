// Chooses how far to dim each section, when some have priorities or floors.
//
// All the ways in which a branch's sections can give way make one ladder. At its top, nothing is
// dimmed. Going down, each priority has 65,536 rungs, from the lowest priority to the highest, over
// which its cap falls to 0. Over the last 65,536, the floors give way. No scale rises on the way
// down, so a branch is settled by one search for the highest rung that fits.
//
// limiter.stet is far quicker, but its model needs all of a branch's lights to dim together.
import ./color { Color, Scale, full_scale }
import ./ladder { best_rung, can_carry, floors_below, lowered, settled }
import ./layout { Indexes }
import ./meter
import ./peak_current { section_peak }
import ./wiring { Circuit, Priority, Setting, Wiring, max_priority, min_priority }

const top_rung = (max_priority - min_priority + 2) * full_scale

type Rung = Int where 0 <= it <= top_rung

// Sets each section's scale for a frame.
internal fn choose_scales(
  float: Wiring,
  settings: [Setting],
  frame: [Color],
  edit scales: [Scale],
) {
  require frame.size == float.light_count
  require settings.size == float.spans.size, scales.size == float.spans.size
  claim never allocates
  claim scales == settled(float, settings, frame, float.circuits.size)

  scales.fill(full_scale)
  for circuit in float.circuits {
    rung = highest_rung(float, circuit, settings, frame, scales)
    spec before = scales
    spec after = lowered(circuit, settings, scales, rung)
    for done, section in circuit.sections {
      invariant every at, scale in scales {
        scale == if circuit.sections[..done].has(at) { after[at] } else { before[at] }
      }

      scales[section] = min(scales[section], cap_at(settings[section], rung))
    }
  }
}

internal fn count_below_floor(settings: [Setting], scales: [Scale]) -> Size {
  require settings.size == scales.size
  claim result
    == range_list(0, scales.size).count(section => ladder.is_below_floor(settings, scales, section))

  var count: Size = 0
  for section, setting in settings { count += Int(scales[section] < setting.floor) }
  count
}

// Returns the lowest priority that a circuit could carry undimmed, along with all higher ones, if
// the lower ones were at their floors. If there's none, the result is above every priority.
internal fn lowest_with_room(
  float: Wiring,
  circuit: Circuit,
  settings: [Setting],
  frame: [Color],
) -> Int {
  require frame.size == float.light_count
  claim every setting in settings {
    (setting.priority >= result)
      == can_carry(float, circuit, frame, floors_below(settings, setting.priority))
  }

  prove every lower: Priority, higher: Priority {
    if lower <= higher and can_carry(float, circuit, frame, floors_below(settings, lower)) {
      can_carry(float, circuit, frame, floors_below(settings, higher))
    }
  } by {
    ladder.room_grows_with_priority(float, circuit, settings, frame, lower, higher)
  }

  if has_room_for(float, circuit, settings, frame, min_priority) { return min_priority }
  var low = min_priority, high = max_priority + 1
  while high - low > 1 {
    invariant not can_carry(float, circuit, frame, floors_below(settings, low))
    invariant high > max_priority or can_carry(float, circuit, frame, floors_below(settings, high))
    decreases high - low

    middle = low + (high - low) / 2
    if has_room_for(float, circuit, settings, frame, middle) { high = middle } else { low = middle }
  }

  high
}

// Whether a circuit could carry a priority and all higher ones undimmed, if the lower ones were at
// their floors.
fn has_room_for(
  float: Wiring,
  circuit: Circuit,
  settings: [Setting],
  frame: [Color],
  priority: Priority,
) -> Bool {
  require frame.size == float.light_count
  claim result == can_carry(float, circuit, frame, floors_below(settings, priority))

  fits(float, circuit, frame, section => {
    if settings[section].priority < priority { settings[section].floor } else { full_scale }
  })
}

// Returns the highest rung at which a circuit is within its limit.
fn highest_rung(
  float: Wiring,
  circuit: Circuit,
  settings: [Setting],
  frame: [Color],
  scales: [Scale],
) -> Rung {
  spec best = best_rung(float, circuit, settings, frame, scales, top_rung)
  require frame.size == float.light_count
  claim result == best

  if fits_at(float, circuit, settings, frame, scales, top_rung) { return top_rung }

  // The low rung always fits, as darkness does, and the high one doesn't.
  var low: Rung = 0, high: Rung = top_rung
  while high - low > 1 {
    invariant low <= best < high
    decreases high - low

    middle = (low + high) / 2
    proof ladder.what_fits(float, circuit, settings, frame, scales, middle, top_rung)
    if fits_at(float, circuit, settings, frame, scales, middle) {
      low = middle
    } else {
      high = middle
    }
  }

  low
}

fn fits_at(
  float: Wiring,
  circuit: Circuit,
  settings: [Setting],
  frame: [Color],
  scales: [Scale],
  rung: Rung,
) -> Bool {
  require frame.size == float.light_count
  claim result == can_carry(float, circuit, frame, lowered(circuit, settings, scales, rung))

  fits(float, circuit, frame, section => min(scales[section], cap_at(settings[section], rung)))
}

// Whether a circuit is within its limit, given a scale for each of its sections.
inline fn fits(
  float: Wiring,
  circuit: Circuit,
  frame: [Color],
  scale_of: fn(Size) -> Scale,
) -> Bool {
  lit_ua = circuit.sections.sum(section => peak_ua(float, section, frame, scale_of(section)))
  circuit.idle_ua + lit_ua <= circuit.limit_ua
}

// Returns the highest scale that a rung lets a section have.
fn cap_at(setting: Setting, rung: Rung) -> Scale {
  end_of_turn = (max_priority + 1 - setting.priority) * full_scale
  min((rung - end_of_turn).clamp(setting.floor, full_scale), rung)
}

fn peak_ua(float: Wiring, section: Size, frame: [Color], scale: Scale) -> Int {
  require frame.size == float.light_count
  claim result == section_peak(float, section, frame, scale)

  lights = [Indexes { first: float.spans[section].first, end: float.spans[section].end }]
  meter.with_padding(frame, padded => meter.peak_ua(padded, lights, scale, float.draw))
}
