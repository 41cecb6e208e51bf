// The passes over all of a frame's lights, which turn its colors into rows to send.
import ./color { Carry, Color, Levels, Scale }
import ./waveform { Row }
import ./wiring { Wiring }

// Dims each light by its section's scale, and rounds it to levels.
pub simd fn dither(
  float: Wiring,
  frame: [Color],
  scales: [Scale],
  edit carries: [Carry],
  edit levels: [Levels],
) {
  for section, span in float.spans {
    scale = scales[section]
    for light in span.first..span.end {
      levels[light] = frame[light].dither(scale, edit carries[light])
    }
  }
}

// Puts each light's levels in its row. A short string is left padded with dark lights, so that all
// the strings end together, and their lights change at the same moment.
pub fn arrange(float: Wiring, lights: [Levels], edit rows: [Row]) {
  for span in float.spans {
    for offset, levels in lights[span.first..span.end] {
      edit row = rows[span.position + offset]
      row[0][span.string] = levels.green
      row[1][span.string] = levels.red
      row[2][span.string] = levels.blue
    }
  }
}
