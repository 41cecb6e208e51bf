// How a branch's current follows from those of its lights.
part of first_pass

pub proof fn dimmer_lights_draw_less(
  float: Wiring,
  circuit: Circuit,
  lower: [Levels],
  higher: [Levels],
) {
  require lower.size == float.light_count, higher.size == lower.size
  require every light in 0..lower.size {
    if circuit.sections.has(float.section_of(light)) {
      float.draw.estimate(lower[light]) <= float.draw.estimate(higher[light])
    }
  }

  claim float.estimate(circuit, lower) <= float.estimate(circuit, higher)

  prove every section in circuit.sections {
    float.section_estimate(section, lower) <= float.section_estimate(section, higher)
  }
}

pub proof fn cuts_compare(
  float: Wiring,
  circuit: Circuit,
  shown: [Levels],
  lower: [Levels],
  lower_buffers: Int,
  higher: [Levels],
  higher_buffers: Int,
) {
  require every light in 0..float.light_count {
    if circuit.sections.has(float.section_of(light)) {
      position = float.position_of(light)
      float.draw.estimate(at(if position < 8 * lower_buffers { lower } else { shown }, light))
        <= float.draw.estimate(
          at(if position < 8 * higher_buffers { higher } else { shown }, light)
        )
    }
  }

  claim cut_ua(float, circuit, lower, shown, lower_buffers)
    <= cut_ua(float, circuit, higher, shown, higher_buffers)

  dimmer_lights_draw_less(
    float,
    circuit,
    float.cut(lower, shown, 8 * lower_buffers),
    float.cut(higher, shown, 8 * higher_buffers),
  )
}

pub proof fn dimmer_lights_overload_less(
  float: Wiring,
  circuit: Circuit,
  shown: [Levels],
  lower: [Levels],
  higher: [Levels],
) {
  require every light in 0..float.light_count {
    if circuit.sections.has(float.section_of(light)) {
      float.draw.estimate(at(lower, light)) <= float.draw.estimate(at(higher, light))
    }
  }

  claim overload_ua(float, circuit, lower, shown) <= overload_ua(float, circuit, higher, shown)

  prove every buffers in 0..float.longest_string().ceil_div(8) + 1 {
    cut_ua(float, circuit, lower, shown, buffers) <= cut_ua(float, circuit, higher, shown, buffers)
  } by {
    cuts_compare(float, circuit, shown, lower, buffers, higher, buffers)
  }
}

pub proof fn one_light_changes(
  float: Wiring,
  circuit: Circuit,
  before: [Levels],
  light: Int,
  levels: Levels,
) {
  require before.size == float.light_count,
    0 <= light < before.size,
    wiring.lists_each_once(circuit)
  require circuit.sections.has(float.section_of(light))
  claim float.estimate(circuit, before.with_item_at(light, levels))
      - float.estimate(circuit, before)
    == float.draw.estimate(levels) - float.draw.estimate(before[light])

  (after, own) = (before.with_item_at(light, levels), float.section_of(light))
  step = float.draw.estimate(levels) - float.draw.estimate(before[light])

  prove every count in 0..circuit.sections.size + 1 {
    sections = circuit.sections[..count]
    sections.sum(section => float.section_estimate(section, after))
      == sections.sum(section => float.section_estimate(section, before))
        + step * sections.count_of(own)
  }
}

// If two pictures only differ on a circuit, and there only before the light `end`, all that one
// holds back of the other comes off that circuit's current.
pub proof fn circuit_saves_what_is_held(
  float: Wiring,
  circuit: Circuit,
  lower: [Levels],
  higher: [Levels],
  end: Int,
) {
  require lower.size == float.light_count, higher.size == lower.size, 0 <= end <= lower.size
  require wiring.lists_each_once(circuit)
  require every light in 0..lower.size {
    lower[light] == higher[light] or (light < end and circuit.sections.has(float.section_of(light)))
  }

  decreases end
  claim float.estimate(circuit, higher) - float.estimate(circuit, lower)
    == held_ua(lower, higher, float.draw)

  if end == 0 { return }
  if lower[end - 1] == higher[end - 1] {
    circuit_saves_what_is_held(float, circuit, lower, higher, end - 1)
  } else {
    nearer = lower.with_item_at(end - 1, higher[end - 1])
    circuit_saves_what_is_held(float, circuit, nearer, higher, end - 1)
    one_light_changes(float, circuit, lower, end - 1, higher[end - 1])
    held_is_a_difference(nearer, higher, float.draw)
  }
}

pub proof fn held_is_a_difference(between: [Levels], next: [Levels], draw: Draw) {
  require between.size == next.size
  claim held_ua(between, next, draw)
    == next.sum(light => draw.estimate(light)) - between.sum(light => draw.estimate(light))
}

pub proof fn same_changes_hold_the_same(
  between: [Levels],
  next: [Levels],
  other_between: [Levels],
  other_next: [Levels],
  draw: Draw,
) {
  require between.size == next.size, other_between.size == next.size, other_next.size == next.size
  require every light in 0..next.size {
    draw.estimate(next[light]) - draw.estimate(between[light])
      == draw.estimate(other_next[light]) - draw.estimate(other_between[light])
  }

  claim held_ua(between, next, draw) == held_ua(other_between, other_next, draw)
}
