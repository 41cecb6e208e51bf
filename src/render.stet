// Turns a frame's colors into levels.
import ./color { Block, Carry, Color, Levels, Remainder, Scale, is_dithered, lights_per_block }
import ./wiring { Wiring }

// Dims each light by its section's scale, and rounds it to levels.
pub simd fn dither(
  float: Wiring,
  frame: [Color],
  scales: [Scale],
  edit carries: [Carry],
  edit levels: [Levels],
) {
  require frame.size == float.light_count, scales.size == float.spans.size
  require carries.size == frame.size, levels.size == frame.size
  claim never allocates
  claim every section, span in float.spans {
    every light in span.first..span.end {
      is_dithered(
        frame[light],
        scales[section],
        (old carries)[light],
        levels[light],
        carries[light],
      )
    }
  }

  // Neighbors with the same scale are done as one, and blocks ignore where they end. Each sets the
  // factors from its first light onward, and the one that reaches a block's end does the block.
  var factors: Block = [0; 96], first: Size = 0
  spec wanted = range_list(0, frame.size).map(light => scales.get(float.section_of(light)) else 0)
  for section, span in float.spans {
    spec reached = wiring.end_of(float.spans[..section])
    spec pending = first / 32 * 32
    spec done = if pending + 32 > frame.size { first } else { pending }

    invariant first <= reached <= frame.size
    invariant first == reached or section < scales.size

    // The neighbors that are waiting have this section's scale.
    invariant every light in first..reached { wanted[light] == scales[section] }
    invariant every light in pending..first { has_factor(factors, light - pending, wanted[light]) }
    invariant every light in 0..done {
      is_dithered(frame[light], wanted[light], (old carries)[light], levels[light], carries[light])
    }

    invariant every light in done..frame.size { carries[light] == (old carries)[light] }

    scale = scales[section]
    prove span.first == reached and every light in first..span.end { wanted[light] == scale }
    if scales.get(section + 1) == scale { continue }
    (start, end) = (first.round_down(lights_per_block), span.end.round_down(lights_per_block))
    (factor, first_lane) = (color.packed(scale), u16(3 * (first - start)))
    for k in 0..96 {
      factors[k] = if u16(k) >= first_lane { factor } else { factors[k] }
    }

    if start < end {
      rest = start + lights_per_block
      dither_block(
        frame[start..rest],
        factors,
        proof_only(wanted[start..rest]),
        edit carries[start..rest],
        edit levels[start..rest],
      )
      dither_blocks(frame[rest..end], scale, edit carries[rest..end], edit levels[rest..end])
      factors = [factor; 96]
    }

    // The frame's last few lights don't fill a block.
    if end + lights_per_block > frame.size {
      (from, to) = (max(end, first), span.end)
      dither_lights(frame[from..to], scale, edit carries[from..to], edit levels[from..to])
    }

    first = span.end
  }
}

fn dither_lights(colors: [Color], scale: Scale, edit carries: [Carry], edit levels: [Levels]) {
  require carries.size == colors.size, levels.size == colors.size
  claim every at, light in colors {
    is_dithered(light, scale, (old carries)[at], levels[at], carries[at])
  }

  for at, light in colors { levels[at] = light.dither(scale, edit carries[at]) }
}

// Does a block whose lights have different scales.
inline fn dither_block(
  colors: [Color],
  factors: Block,
  scales: ProofOnly<List<Scale>>,
  edit carries: [Carry],
  edit levels: [Levels],
) {
  require colors.size == 32, carries.size == 32, levels.size == 32
  proved require scales.size == 32 and every at in 0..32 { has_factor(factors, at, scales[at]) }
  claim every at, light in colors {
    is_dithered(light, scales[at], (old carries)[at], levels[at], carries[at])
  }

  var values = color.block_of(colors)
  for k in 0..96 { values[k] = color.dimmed_by_packed(values[k], factors[k]) }
  prove every at, light in colors { has_dimmed(values, at, light, scales[at]) }

  round_block(values, edit carries, edit levels)
}

inline fn dither_blocks(
  colors: [Color],
  scale: Scale,
  edit carries: [Carry],
  edit levels: [Levels],
) {
  require carries.size == colors.size, levels.size == colors.size
  proved require colors.size % 32 == 0
  claim every at, light in colors {
    is_dithered(light, scale, (old carries)[at], levels[at], carries[at])
  }

  factor = color.packed(scale)
  for block in 0..colors.size / lights_per_block {
    invariant every at in 32 * block..colors.size { carries[at] == (old carries)[at] }

    (first, end) = (lights_per_block * block, lights_per_block * (block + 1))

    // This loop waits mostly for the cache, so it asks for each line of a later block.
    for ahead in [128, 139, 150] { colors.prefetch(first + ahead) }
    for ahead in [128, 139, 150] { carries.prefetch(first + ahead) }
    for ahead in [128, 144] { levels.prefetch(first + ahead) }
    var values = color.block_of(colors[first..end])
    if factor != 0 {
      for k in 0..96 { values[k] = color.high_product(values[k], factor) }
    }

    round_block(values, edit carries[first..end], edit levels[first..end])
  }
}

inline fn round_block(values: Block, edit carries: [Carry], edit levels: [Levels]) {
  require carries.size == 32, levels.size == 32
  claim every k in 0..32 {
    values[3 * k] + (old carries)[k].red == 257 * Int(levels[k].red) + carries[k].red
      and values[3 * k + 1] + (old carries)[k].green
        == 257 * Int(levels[k].green) + carries[k].green
      and values[3 * k + 2] + (old carries)[k].blue == 257 * Int(levels[k].blue) + carries[k].blue
  }

  var owed: [Remainder; 96] = [0; 96], shown = [u8(0); 96]
  for k in 0..32 {
    owed[3 * k] = carries[k].red
    owed[3 * k + 1] = carries[k].green
    owed[3 * k + 2] = carries[k].blue
  }

  spec before = owed
  prove every k in 0..32 {
    before[3 * k] == carries[k].red
      and before[3 * k + 1] == carries[k].green
      and before[3 * k + 2] == carries[k].blue
  }

  for k in 0..96 {
    invariant every j in 0..k { values[j] + before[j] == 257 * Int(shown[j]) + owed[j] }

    shown[k] = color.dither_channel(values[k], edit owed[k])
  }

  for k in 0..32 {
    carries[k] = Carry { red: owed[3 * k], green: owed[3 * k + 1], blue: owed[3 * k + 2] }
  }

  for k in 0..32 {
    levels[k] = Levels { red: shown[3 * k], green: shown[3 * k + 1], blue: shown[3 * k + 2] }
  }
}

spec fn has_factor(factors: Block, at: Int, scale: Scale) -> Bool {
  factor = color.packed(scale)
  0 <= at < 32
    and factors[3 * at] == factor
    and factors[3 * at + 1] == factor
    and factors[3 * at + 2] == factor
}

spec fn has_dimmed(values: Block, at: Int, light: Color, scale: Scale) -> Bool {
  0 <= at < 32
    and values[3 * at] == color.scaled(light.red, scale)
    and values[3 * at + 1] == color.scaled(light.green, scale)
    and values[3 * at + 2] == color.scaled(light.blue, scale)
}
