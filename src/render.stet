// Turns a frame's colors into levels.
import cpu/simd512
import ./color { Block, Carry, Color, Levels, Remainder, Scale, is_dithered, lights_per_block }
import ./wiring { Wiring }

// Dims each light by its section's scale, and rounds it to levels.
pub simd fn dither(
  float: Wiring,
  frame: [Color],
  scales: [Scale],
  edit carries: [Carry],
  edit levels: [Levels],
) {
  require frame.size == float.light_count, scales.size == float.spans.size
  require carries.size == frame.size, levels.size == frame.size
  claim never allocates
  tested claim every section, span in float.spans {
    every light in span.first..span.end {
      is_dithered(
        frame[light],
        scales[section],
        (old carries)[light],
        levels[light],
        carries[light],
      )
    }
  }

  // Blocks ignore where sections end. Each section sets the factors from its first light onward,
  // and the one that reaches a block's end does the block.
  simd512.enable()
  var factors: Block = [0; 96], at: Size = 0
  for section, span in float.spans {
    (factor, first_lane) = (color.packed(scales[section]), u16(3 * (span.first - at)))
    for k in 0..96 {
      factors[k] = if u16(k) >= first_lane { factor } else { factors[k] }
    }

    while at + lights_per_block <= span.end {
      end = at + lights_per_block
      dither_block(frame[at..end], factors, edit carries[at..end], edit levels[at..end])
      (factors, at) = ([factor; 96], end)
    }

    if at + lights_per_block > frame.size {
      for light in max(at, span.first)..span.end {
        levels[light] = frame[light].dither(scales[section], edit carries[light])
      }
    }
  }
}

inline fn dither_block(
  colors: [Color],
  factors: Block,
  edit carries: [Carry],
  edit levels: [Levels],
) {
  require colors.size == 32, carries.size == 32, levels.size == 32

  values = color.block_of(colors)
  var owed: [Remainder; 96] = [0; 96], shown = [u8(0); 96]
  for k in 0..32 {
    owed[3 * k] = carries[k].red
    owed[3 * k + 1] = carries[k].green
    owed[3 * k + 2] = carries[k].blue
  }

  for k in 0..96 {
    shown[k] = color.dither_channel(color.dimmed_by_packed(values[k], factors[k]), edit owed[k])
  }

  for k in 0..32 {
    carries[k] = Carry { red: owed[3 * k], green: owed[3 * k + 1], blue: owed[3 * k + 2] }
  }

  for k in 0..32 {
    levels[k] = Levels { red: shown[3 * k], green: shown[3 * k + 1], blue: shown[3 * k + 2] }
  }
}
