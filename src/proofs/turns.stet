// A dimmed section is held back by whichever of its branches has the lowest rung.
part of ladder

// Of a section's circuits among the first `count`, the first with the lowest rung. It's -1 if they
// are all at the top.
spec fn bottleneck(
  float: Wiring,
  settings: [Setting],
  frame: [Color],
  section: Size,
  count: Int,
) -> Int {
  opaque

  decreases max(count, 0)

  circuit = float.circuits.get(count - 1) else return -1
  earlier = bottleneck(float, settings, frame, section, count - 1)
  is_lower = rung_of(float, settings, frame, count - 1) < rung_of(float, settings, frame, earlier)
  if circuit.sections.has(section) and is_lower { count - 1 } else { earlier }
}

proof fn overloaded_circuit_ends_full(
  float: Wiring,
  settings: [Setting],
  frame: [Color],
  number: Int,
) {
  require settings.size == float.spans.size, 0 <= number < float.circuits.size

  spec (circuit, rung) = (float.circuits[number], rung_of(float, settings, frame, number))
  spec after = settled(float, settings, frame, number + 1)

  require rung < top

  claim is_full_at(float, circuit, settings, frame, after, rung)

  before = settled(float, settings, frame, number)
  what_fits(float, circuit, settings, frame, before, rung + 1, top)
  lower_scales_fit(
    float,
    circuit,
    frame,
    lowered(circuit, settings, before, rung + 1),
    raised(settings, after, rung),
  )
}

// A later circuit has all of this one's sections or none, so only a lower rung would change them.
proof fn full_circuit_stays_full(
  float: Wiring,
  settings: [Setting],
  frame: [Color],
  section: Size,
  number: Int,
  later: Int,
) {
  require settings.size == float.spans.size, 0 <= number < later < float.circuits.size

  spec (circuit, rung) = (float.circuits[number], rung_of(float, settings, frame, number))
  spec (before, after) =
    (settled(float, settings, frame, later), settled(float, settings, frame, later + 1))

  require circuit.sections.has(section), is_full_at(float, circuit, settings, frame, before, rung)
  require rung <= rung_of(float, settings, frame, later)
    or not float.circuits[later].sections.has(section)

  claim is_full_at(float, circuit, settings, frame, after, rung)

  unfold wiring.are_outermost_first(float.circuits)
  prove every other in circuit.sections { after[other] == before[other] }
  lower_scales_fit(
    float,
    circuit,
    frame,
    raised(settings, before, rung),
    raised(settings, after, rung),
  )
}

proof fn bottleneck_is_full(
  float: Wiring,
  settings: [Setting],
  frame: [Color],
  section: Size,
  count: Int,
) {
  require settings.size == float.spans.size,
    section < settings.size,
    0 <= count <= float.circuits.size
  decreases count

  spec number = bottleneck(float, settings, frame, section, count)
  spec (rung, scales) =
    (rung_of(float, settings, frame, number), settled(float, settings, frame, count))
  claim scales[section] == allowed(settings, section, rung)
    and (number == -1
      or (0 <= number < count
        and rung < top
        and float.circuits[number].sections.has(section)
        and is_full_at(float, float.circuits[number], settings, frame, scales, rung)))

  if count > 0 {
    bottleneck_is_full(float, settings, frame, section, count - 1)
    if number != bottleneck(float, settings, frame, section, count - 1) {
      overloaded_circuit_ends_full(float, settings, frame, number)
    } else if number >= 0 {
      full_circuit_stays_full(float, settings, frame, section, number, count - 1)
    }
  }
}

pub proof fn settled_is_fair(float: Wiring, settings: [Setting], frame: [Color]) {
  require settings.size == float.spans.size

  spec scales = settled(float, settings, frame, float.circuits.size)
  claim every section, scale in scales {
    scale == full_scale or has_fair_share(float, section, settings, frame, scales)
  } by {
    bottleneck_is_full(float, settings, frame, section, float.circuits.size)
  }
}
