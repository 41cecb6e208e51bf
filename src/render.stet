// Turns a frame's colors into levels.
import ./color { Block, Carry, Color, Levels, Remainder, Scale, is_dithered, lights_per_block }
import ./wiring { Wiring }

// Dims each light by its section's scale, and rounds it to levels.
pub simd fn dither(
  float: Wiring,
  frame: [Color],
  scales: [Scale],
  edit carries: [Carry],
  edit levels: [Levels],
) {
  require frame.size == float.light_count, scales.size == float.spans.size
  require carries.size == frame.size, levels.size == frame.size
  claim never allocates
  tested claim every section, span in float.spans {
    every light in span.first..span.end {
      is_dithered(
        frame[light],
        scales[section],
        (old carries)[light],
        levels[light],
        carries[light],
      )
    }
  }

  // Neighbors with the same scale are done as one, and blocks ignore where they end. Each sets the
  // factors from its first light onward, and the one that reaches a block's end does the block.
  var factors: Block = [0; 96], first: Size = 0
  for section, span in float.spans {
    scale = scales[section]
    if scales.get(section + 1) == scale { continue }
    (start, end) = (first.round_down(lights_per_block), span.end.round_down(lights_per_block))
    (factor, first_lane) = (color.packed(scale), u16(3 * (first - start)))
    for k in 0..96 {
      factors[k] = if u16(k) >= first_lane { factor } else { factors[k] }
    }

    if start < end {
      rest = start + lights_per_block
      var values = color.block_of(frame[start..rest])
      for k in 0..96 { values[k] = color.dimmed_by_packed(values[k], factors[k]) }
      round_block(values, edit carries[start..rest], edit levels[start..rest])
      dither_blocks(frame[rest..end], factor, edit carries[rest..end], edit levels[rest..end])
      factors = [factor; 96]
    }

    // The frame's last few lights don't fill a block.
    if end + lights_per_block > frame.size {
      (from, to) = (max(end, first), span.end)
      dither_lights(frame[from..to], scale, edit carries[from..to], edit levels[from..to])
    }

    first = span.end
  }
}

fn dither_lights(colors: [Color], scale: Scale, edit carries: [Carry], edit levels: [Levels]) {
  require carries.size == colors.size, levels.size == colors.size
  claim every at, light in colors {
    is_dithered(light, scale, (old carries)[at], levels[at], carries[at])
  }

  for at, light in colors { levels[at] = light.dither(scale, edit carries[at]) }
}

inline fn dither_blocks(
  colors: [Color],
  factor: u16,
  edit carries: [Carry],
  edit levels: [Levels],
) {
  require carries.size == colors.size, levels.size == colors.size

  for block in 0..colors.size / lights_per_block {
    (first, end) = (lights_per_block * block, lights_per_block * (block + 1))

    // This loop waits mostly for the cache, so it asks for each line of a later block.
    for ahead in [128, 139, 150] { colors.prefetch(first + ahead) }
    for ahead in [128, 139, 150] { carries.prefetch(first + ahead) }
    for ahead in [128, 144] { levels.prefetch(first + ahead) }
    var values = color.block_of(colors[first..end])
    if factor != 0 {
      for k in 0..96 { values[k] = color.high_product(values[k], factor) }
    }

    round_block(values, edit carries[first..end], edit levels[first..end])
  }
}

inline fn round_block(values: Block, edit carries: [Carry], edit levels: [Levels]) {
  require carries.size == 32, levels.size == 32

  var owed: [Remainder; 96] = [0; 96], shown = [u8(0); 96]
  for k in 0..32 {
    owed[3 * k] = carries[k].red
    owed[3 * k + 1] = carries[k].green
    owed[3 * k + 2] = carries[k].blue
  }

  for k in 0..96 { shown[k] = color.dither_channel(values[k], edit owed[k]) }

  for k in 0..32 {
    carries[k] = Carry { red: owed[3 * k], green: owed[3 * k + 1], blue: owed[3 * k + 2] }
  }

  for k in 0..32 {
    levels[k] = Levels { red: shown[3 * k], green: shown[3 * k + 1], blue: shown[3 * k + 2] }
  }
}
