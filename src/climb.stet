// Slows the climb of dimmed sections, so that they don't follow every beat of a show.
import ./color { Scale, full_scale }
import ./wiring { Setting }

// How far a dimmed section's scale may climb in one frame. The highest holds nothing back.
pub type Rise = Int where 1 <= it <= full_scale

// Takes the scales that were chosen for a frame, and lowers those that would climb too far.
internal fn slow_down(settings: [Setting], rise: Rise, previous: [Scale], edit scales: [Scale]) {
  require previous.size == settings.size, scales.size == settings.size
  claim never allocates

  for section, setting in settings {
    if scales[section] < full_scale {
      scales[section] = min(scales[section], reach(previous[section], setting, rise))
    }
  }
}

// Returns the highest scale that a section can climb to in one frame.
fn reach(previous: Scale, setting: Setting, rise: Rise) -> Scale {
  min(max(previous, setting.floor) + rise, full_scale)
}
