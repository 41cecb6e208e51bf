// Says exactly what scale each section should get, given priorities and floors, with no thought for
// speed. Nothing here is built. priorities.stet describes the ladder, and is proved to give these
// scales. They're proved to be safe and fair.

part proofs/ladder, proofs/turns, proofs/independence

import ./color { Color, Scale, full_scale }
import ./peak_current { capped, circuit_peak }
import ./wiring { Circuit, Setting, Wiring }

// Each of the 201 priorities has a turn, and so do the floors.
const top = 202 * 65_536

// The scales once the first `count` circuits have been settled.
pub spec fn settled(float: Wiring, settings: [Setting], frame: [Color], count: Int) -> [Scale] {
  opaque

  decreases max(count, 0)
  claim result.size == settings.size

  circuit = float.circuits.get(count - 1) else return settings.map(_ => full_scale)
  before = settled(float, settings, frame, count - 1)
  lowered(circuit, settings, before, best_rung(float, circuit, settings, frame, before, top))
}

// The highest rung, up to this one, at which a circuit fits.
pub spec fn best_rung(
  float: Wiring,
  circuit: Circuit,
  settings: [Setting],
  frame: [Color],
  scales: [Scale],
  rung: Int,
) -> Int {
  opaque

  decreases max(rung, 0)
  claim 0 <= result <= max(rung, 0)

  if rung <= 0 { return 0 }
  if can_carry(float, circuit, frame, lowered(circuit, settings, scales, rung)) { return rung }
  best_rung(float, circuit, settings, frame, scales, rung - 1)
}

// The scales once a circuit's sections have come down to a rung, which raises none.
pub spec fn lowered(circuit: Circuit, settings: [Setting], scales: [Scale], rung: Int) -> [Scale] {
  opaque

  claim result.size == settings.size and every section, scale in result {
    scale == capped(scales, section, cap_on(circuit, settings, section, rung))
  }

  range_list(0, settings.size)
    .map(section => capped(scales, section, cap_on(circuit, settings, section, rung)))
}

spec fn cap_on(circuit: Circuit, settings: [Setting], section: Int, rung: Int) -> Scale {
  if circuit.sections.has(section) { allowed(settings, section, rung) } else { full_scale }
}

// The highest scale that a rung lets a section have.
pub spec fn allowed(settings: [Setting], section: Int, rung: Int) -> Scale {
  Setting { priority, floor } = settings.get(section) else return 0
  cap = rung - start_of_turn(priority + 1)

  // Its priority's turn hasn't come, or it has, or the floors are giving way.
  if cap > 65_536 {
    65_536
  } else if rung >= 65_536 {
    max(cap, floor)
  } else {
    min(max(rung, 0), floor)
  }
}

spec fn start_of_turn(priority: Int) -> Int { top - 65_536 * (priority + 100) }

pub spec fn can_carry(float: Wiring, circuit: Circuit, frame: [Color], scales: [Scale]) -> Bool {
  opaque
  circuit_peak(float, circuit, frame, scales, full_scale) <= circuit.limit_ua
}

// Driver.show's claims are also written in terms of these definitions.

// Whether each branch that a section draws through could carry the frame at these scales.
pub spec fn branches_can_carry(
  float: Wiring,
  section: Int,
  frame: [Color],
  scales: [Scale],
) -> Bool {
  every circuit in float.circuits {
    if any carried in circuit.sections { carried == section } {
      can_carry(float, circuit, frame, scales)
    }
  }
}

// Whether they could with the sections of lower priority at their floors, and all others undimmed.
pub spec fn has_room(float: Wiring, section: Int, settings: [Setting], frame: [Color]) -> Bool {
  priority = settings.get(section)?.priority else 0
  branches_can_carry(float, section, frame, floors_below(settings, priority))
}

pub spec fn floors(settings: [Setting]) -> [Scale] { settings.map(setting => setting.floor) }

pub spec fn is_below_floor(settings: [Setting], scales: [Scale], section: Int) -> Bool {
  capped(scales, section, full_scale) < (settings.get(section)?.floor else 0)
}

// The sections of lower priority are at their floors, and all others are undimmed.
pub spec fn floors_below(settings: [Setting], priority: Int) -> [Scale] {
  settings.map(setting => if setting.priority < priority { setting.floor } else { full_scale })
}

// Whether a section is on the highest rung that some branch of its own has room for, and all of
// that branch's other sections have given way at least as far.
pub spec fn has_fair_share(
  float: Wiring,
  section: Size,
  settings: [Setting],
  frame: [Color],
  scales: [Scale],
) -> Bool {
  any circuit in float.circuits {
    circuit.sections.has(section) and any rung in 0..top {
      scales.get(section) == allowed(settings, section, rung)
        and is_full_at(float, circuit, settings, frame, scales, rung)
    }
  }
}

// Whether none of a circuit's sections is above a rung, and it would be overloaded if those that
// are on that rung went up to the next.
spec fn is_full_at(
  float: Wiring,
  circuit: Circuit,
  settings: [Setting],
  frame: [Color],
  scales: [Scale],
  rung: Int,
) -> Bool {
  opaque
  (every section in circuit.sections {
    capped(scales, section, full_scale) <= allowed(settings, section, rung)
  }) and not can_carry(float, circuit, frame, raised(settings, scales, rung))
}

spec fn raised(settings: [Setting], scales: [Scale], rung: Int) -> [Scale] {
  range_list(0, settings.size).map(section => {
    scale = capped(scales, section, full_scale)
    if scale == allowed(settings, section, rung) {
      allowed(settings, section, rung + 1)
    } else {
      scale
    }
  })
}

// Where all floors are 0, a section's scale doesn't depend on the colors of lower priorities.
pub proof fn lower_colors_are_ignored(
  float: Wiring,
  settings: [Setting],
  frame: [Color],
  repainted: [Color],
  section: Int,
) {
  require 0 <= section < settings.size, settings.size == float.spans.size
  require every setting in settings { setting.floor == 0 }
  require every other, setting in settings {
    setting.priority < settings[section].priority
      or float.lights_of(other, frame) == float.lights_of(other, repainted)
  }

  spec count = float.circuits.size
  claim settled(float, settings, frame, count)[section]
    == settled(float, settings, repainted, count)[section]

  // Nor does whether it has room, which is all else that its climb takes from a frame.
  claim has_room(float, section, settings, frame) == has_room(float, section, settings, repainted)

  given = floors_below(settings, settings[section].priority)
  prove every circuit in float.circuits {
    can_carry(float, circuit, frame, given) == can_carry(float, circuit, repainted, given)
  } by {
    room_agrees(float, circuit, settings, frame, repainted, settings[section].priority)
  }

  settled_scales_agree(float, settings, frame, repainted, settings[section].priority, count)
}
