// Slows the climb of dimmed sections, so that they don't follow every beat of a show.
//
// A section that has room is never dimmed (NOTES.md, rule 3), so it isn't slowed either.
import ./color { Color, Scale, full_scale }
import ./ladder { can_carry, floors_below, has_room }
import ./priorities
import ./wiring { Setting, Wiring }

// How far a dimmed section's scale may climb in one frame. The highest holds nothing back.
pub type Rise = Int where 1 <= it <= full_scale

// Takes the scales that were chosen for a frame, and lowers those that would climb too far.
internal fn slow_down(
  float: Wiring,
  settings: [Setting],
  frame: [Color],
  rise: Rise,
  previous: [Scale],
  edit scales: [Scale],
) {
  spec chosen = old scales
  require frame.size == float.light_count, settings.size == float.spans.size
  require previous.size == settings.size, scales.size == settings.size
  claim never allocates
  claim every section, setting in settings {
    is_exempt = chosen[section] == full_scale and has_room(float, section, settings, frame)
    scales[section]
      == if is_exempt {
        full_scale
      } else {
        min(chosen[section], reach(previous[section], setting, rise))
      }
  }

  var has_jump_to_full = false
  for section, setting in settings {
    invariant every at, scale in scales {
      slowed = min(chosen[at], reach(previous[at], settings[at], rise))
      scale == (if at < section and chosen[at] < full_scale { slowed } else { chosen[at] })
        and (at >= section or has_jump_to_full or scale == slowed)
    }

    highest = reach(previous[section], setting, rise)
    if scales[section] <= highest { continue }
    if scales[section] < full_scale { scales[section] = highest } else { has_jump_to_full = true }
  }

  if not has_jump_to_full { return }

  // A full scale doesn't show that a section has room, since its branch's overload may have been
  // cured by dimming a thinner one.
  for number, circuit in float.circuits {
    invariant every at, setting in settings {
      is_exempt = chosen[at] == full_scale and every earlier in float.circuits[..number] {
        not earlier.sections.has(at)
          or can_carry(float, earlier, frame, floors_below(settings, setting.priority))
      }

      scales[at]
        == if is_exempt { full_scale } else { min(chosen[at], reach(previous[at], setting, rise)) }
    }

    if circuit.sections.all(at => scales[at] <= reach(previous[at], settings[at], rise)) {
      continue
    }

    lowest = priorities.lowest_with_room(float, circuit, settings, frame)
    spec before = scales
    for done, section in circuit.sections {
      invariant every at, setting in settings {
        is_slowed = circuit.sections[..done].has(at) and setting.priority < lowest
        scales[at]
          == if is_slowed {
            min(before[at], reach(previous[at], setting, rise))
          } else {
            before[at]
          }
      }

      if settings[section].priority < lowest {
        scales[section] = min(scales[section], reach(previous[section], settings[section], rise))
      }
    }
  }
}

// Returns the highest scale that a section can climb to in one frame.
fn reach(previous: Scale, setting: Setting, rise: Rise) -> Scale {
  min(max(previous, setting.floor) + rise, full_scale)
}
