// Turns a frame's colors into levels.
import ./color { Carry, Color, Levels, Scale, is_dithered }
import ./wiring { Wiring }

// Dims each light by its section's scale, and rounds it to levels.
pub fn dither(
  float: Wiring,
  frame: [Color],
  scales: [Scale],
  edit carries: [Carry],
  edit levels: [Levels],
) {
  require frame.size == float.light_count, scales.size == float.spans.size
  require carries.size == frame.size, levels.size == frame.size
  claim never allocates
  claim every section, span in float.spans {
    every light in span.first..span.end {
      is_dithered(
        frame[light],
        scales[section],
        (old carries)[light],
        levels[light],
        carries[light],
      )
    }
  }

  for section, span in float.spans {
    invariant every later in section..float.spans.size {
      every light in float.spans[later].first..float.spans[later].end {
        carries[light] == (old carries)[light]
      }
    }

    (first, end) = (span.first, span.end)
    dither_section(
      frame[first..end],
      scales[section],
      edit carries[first..end],
      edit levels[first..end],
    )
  }
}

simd fn dither_section(
  colors: [Color],
  scale: Scale,
  edit carries: [Carry],
  edit levels: [Levels],
) {
  require carries.size == colors.size, levels.size == colors.size
  claim every at, light in colors {
    is_dithered(light, scale, (old carries)[at], levels[at], carries[at])
  }

  for at, light in colors { levels[at] = light.dither(scale, edit carries[at]) }
}
