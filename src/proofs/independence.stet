// With no floors, two frames that only differ below some priority get the same scales from it up.
part of ladder

spec fn differ_only_below(
  float: Wiring,
  settings: [Setting],
  frame: [Color],
  repainted: [Color],
  priority: Int,
) -> Bool {
  -100 <= priority <= 100
    and settings.size == float.spans.size
    and every section, setting in settings {
      setting.floor == 0
        and (setting.priority < priority
          or float.lights_of(section, frame) == float.lights_of(section, repainted))
    }
}

spec fn agree_from(settings: [Setting], scales: [Scale], others: [Scale], priority: Int) -> Bool {
  scales.size == settings.size
    and others.size == settings.size
    and every section, setting in settings {
      setting.priority < priority or scales[section] == others[section]
    }
}

// Once a priority's turn has come, the lower ones are dark, so the same rungs fit.
proof fn the_same_rungs_fit(
  float: Wiring,
  settings: [Setting],
  frame: [Color],
  repainted: [Color],
  priority: Int,
  number: Int,
  rung: Int,
) {
  require differ_only_below(float, settings, frame, repainted, priority)
  require 0 <= number < float.circuits.size, 0 <= rung <= start_of_turn(priority)

  spec (scales, others) =
    (settled(float, settings, frame, number), settled(float, settings, repainted, number))

  require agree_from(settings, scales, others, priority)

  claim (rung <= rung_of(float, settings, frame, number))
    == (rung <= rung_of(float, settings, repainted, number))

  circuit = float.circuits[number]
  (one, other) =
    (lowered(circuit, settings, scales, rung), lowered(circuit, settings, others, rung))
  prove every section in circuit.sections {
    peak_current.section_peak(float, section, frame, capped(one, section, full_scale))
      == peak_current.section_peak(float, section, repainted, capped(other, section, full_scale))
  } by {
    if settings[section].priority < priority {
      prove peak_current.section_peak(float, section, frame, 0) == 0
      prove peak_current.section_peak(float, section, repainted, 0) == 0
    }
  }

  prove circuit_peak(float, circuit, frame, one, full_scale)
    == circuit_peak(float, circuit, repainted, other, full_scale)
  what_fits(float, circuit, settings, frame, scales, rung, top)
  what_fits(float, circuit, settings, repainted, others, rung, top)
}

proof fn settled_scales_agree(
  float: Wiring,
  settings: [Setting],
  frame: [Color],
  repainted: [Color],
  priority: Int,
  count: Int,
) {
  require differ_only_below(float, settings, frame, repainted, priority),
    0 <= count <= float.circuits.size
  decreases count
  claim agree_from(
    settings,
    settled(float, settings, frame, count),
    settled(float, settings, repainted, count),
    priority,
  )

  unfold settled(float, settings, frame, count)
  unfold settled(float, settings, repainted, count)
  if count > 0 {
    (number, start) = (count - 1, start_of_turn(priority))
    (one, other) =
      (rung_of(float, settings, frame, number), rung_of(float, settings, repainted, number))
    settled_scales_agree(float, settings, frame, repainted, priority, number)
    the_same_rungs_fit(float, settings, frame, repainted, priority, number, min(one, start))
    the_same_rungs_fit(float, settings, frame, repainted, priority, number, min(other, start))

    // So the rungs only differ above this priority's turn, where neither dims it.
    prove min(one, start) == min(other, start)
  }
}

// At floors of 0, the lower priorities draw nothing in either frame.
proof fn room_agrees(
  float: Wiring,
  circuit: Circuit,
  settings: [Setting],
  frame: [Color],
  repainted: [Color],
  priority: Int,
) {
  require differ_only_below(float, settings, frame, repainted, priority)
  require every section in circuit.sections { section < settings.size }

  spec given = floors_below(settings, priority)
  claim can_carry(float, circuit, frame, given) == can_carry(float, circuit, repainted, given)

  prove every section in circuit.sections {
    peak_current.section_peak(float, section, frame, capped(given, section, full_scale))
      == peak_current.section_peak(float, section, repainted, capped(given, section, full_scale))
  } by {
    prove peak_current.section_peak(float, section, frame, 0) == 0
  }
}
