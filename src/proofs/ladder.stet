part of ladder

proof fn lower_scales_fit(
  float: Wiring,
  circuit: Circuit,
  frame: [Color],
  lower: [Scale],
  higher: [Scale],
) {
  require every section in circuit.sections {
    capped(lower, section, full_scale) <= capped(higher, section, full_scale)
  }

  claim if can_carry(float, circuit, frame, higher) { can_carry(float, circuit, frame, lower) }

  peak_current.lower_scales_draw_less(float, circuit, frame, lower, higher, full_scale)
}

// A circuit that has room for one priority has room for the higher ones.
pub proof fn room_grows_with_priority(
  float: Wiring,
  circuit: Circuit,
  settings: [Setting],
  frame: [Color],
  low: Int,
  high: Int,
) {
  spec (for_low, for_high) = (floors_below(settings, low), floors_below(settings, high))
  claim if low <= high and can_carry(float, circuit, frame, for_low) {
    can_carry(float, circuit, frame, for_high)
  }

  if low <= high { lower_scales_fit(float, circuit, frame, for_high, for_low) }
}

// A circuit fits at its best rung, and at all the lower ones, and at no higher one.
pub proof fn what_fits(
  float: Wiring,
  circuit: Circuit,
  settings: [Setting],
  frame: [Color],
  scales: [Scale],
  rung: Int,
  highest: Int,
) {
  require 0 <= rung <= highest
  decreases highest

  spec tried = lowered(circuit, settings, scales, rung)
  claim can_carry(float, circuit, frame, tried)
    == (rung <= best_rung(float, circuit, settings, frame, scales, highest))

  if rung == 0 {
    peak_current.lower_scales_draw_less(float, circuit, frame, tried, tried, 0)
    peak_current.peak_bounds(float, circuit, frame, tried)
  }

  lower_scales_fit(float, circuit, frame, tried, lowered(circuit, settings, scales, highest))
  if rung < highest {
    what_fits(float, circuit, settings, frame, scales, rung, highest - 1)
  }
}

// The rung that a circuit is settled at.
spec fn rung_of(float: Wiring, settings: [Setting], frame: [Color], number: Int) -> Int {
  circuit = float.circuits.get(number) else return top
  best_rung(float, circuit, settings, frame, settled(float, settings, frame, number), top)
}

// Once a circuit is settled, it stays within its limit.
proof fn settled_is_safe(
  float: Wiring,
  settings: [Setting],
  frame: [Color],
  number: Int,
  count: Int,
) {
  require 0 <= number < count <= float.circuits.size
  decreases count

  spec (circuit, scales) = (float.circuits[number], settled(float, settings, frame, count))
  claim can_carry(float, circuit, frame, scales)

  before = settled(float, settings, frame, count - 1)
  if number == count - 1 {
    what_fits(float, circuit, settings, frame, before, rung_of(float, settings, frame, number), top)
  } else {
    settled_is_safe(float, settings, frame, number, count - 1)
    lower_scales_fit(float, circuit, frame, scales, before)
  }
}

// A section doesn't go below a rung that all of its branches have room for.
proof fn room_is_used(
  float: Wiring,
  settings: [Setting],
  frame: [Color],
  section: Int,
  given: [Scale],
  rung: Int,
  count: Int,
) {
  require 0 <= section < settings.size, 0 <= rung <= top, 0 <= count <= float.circuits.size
  require given.size == settings.size, branches_can_carry(float, section, frame, given)
  require every other, scale in given { scale == allowed(settings, other, rung) }
  decreases count
  claim settled(float, settings, frame, count)[section] >= given[section]

  if count > 0 {
    (circuit, before) = (float.circuits[count - 1], settled(float, settings, frame, count - 1))
    room_is_used(float, settings, frame, section, given, rung, count - 1)
    lower_scales_fit(float, circuit, frame, lowered(circuit, settings, before, rung), given)
    what_fits(float, circuit, settings, frame, before, rung, top)
  }
}

proof fn settled_keeps_turns_and_floors(
  float: Wiring,
  settings: [Setting],
  frame: [Color],
  section: Int,
) {
  require 0 <= section < settings.size

  spec (own, count) = (settings[section], float.circuits.size)
  spec scale = settled(float, settings, frame, count)[section]
  claim if has_room(float, section, settings, frame) { scale == full_scale }

  claim if branches_can_carry(float, section, frame, floors(settings)) { scale >= own.floor }

  given = floors_below(settings, own.priority)
  if branches_can_carry(float, section, frame, given) {
    room_is_used(float, settings, frame, section, given, start_of_turn(own.priority), count)
  }

  if branches_can_carry(float, section, frame, floors(settings)) {
    room_is_used(float, settings, frame, section, floors(settings), 65_536, count)
  }
}

// Branches that could carry the undimmed frame could carry it at any scales, and the reverse holds
// if those are all full.
pub proof fn room_and_limits(float: Wiring, section: Int, frame: [Color], scales: [Scale]) {
  require scales.size == float.spans.size
  claim if peak_current.is_within_limits(float, section, frame) {
    branches_can_carry(float, section, frame, scales)
  }

  claim if branches_can_carry(float, section, frame, scales)
      and every scale in scales { scale == full_scale } {
    peak_current.is_within_limits(float, section, frame)
  }

  prove every circuit in float.circuits {
    peak = circuit_peak(float, circuit, frame, scales, full_scale)
    peak <= peak_current.undimmed_peak(float, circuit, frame)
      and can_carry(float, circuit, frame, scales) == (peak <= circuit.limit_ua)
  } by {
    peak_current.peak_bounds(float, circuit, frame, scales)
  }
}

pub proof fn settled_keeps_the_rules(float: Wiring, settings: [Setting], frame: [Color]) {
  require settings.size == float.spans.size

  spec scales = settled(float, settings, frame, float.circuits.size)
  claim every number, circuit in float.circuits {
    circuit_peak(float, circuit, frame, scales, full_scale) <= circuit.limit_ua
  } by {
    settled_is_safe(float, settings, frame, number, float.circuits.size)
  }

  claim every section, own in settings {
    (scales[section] == full_scale or not has_room(float, section, settings, frame))
      and (scales[section] >= own.floor
        or not branches_can_carry(float, section, frame, floors(settings)))
      and (scales[section] == full_scale
        or not peak_current.is_within_limits(float, section, frame))
  } by {
    settled_keeps_turns_and_floors(float, settings, frame, section)
    room_and_limits(float, section, frame, floors_below(settings, own.priority))
  }
}

// With no settings, a section has room for its turn only if it's within its limits.
pub proof fn no_settings_give_no_room(float: Wiring, settings: [Setting], frame: [Color]) {
  require settings.size == float.spans.size, settings.count(setting => setting != Setting {}) == 0
  claim every section, own in settings {
    own.floor == 0
      and (peak_current.is_within_limits(float, section, frame)
        or not has_room(float, section, settings, frame))
  } by {
    room_and_limits(float, section, frame, floors_below(settings, own.priority))
  }
}
