// Drives sixteen strings of WS2812B lights at once, and keeps each branch of their wiring within
// its current limit.
//
// Describe the float with `Wiring.new`, give that to `Driver.new`, and call `show` for each frame.
// The driver reaches its hardware through the port in dma.stet, which simulator.stet provides.

pub module

import ./dma { Dma }
import ./src/color { Carry }
import ./src/limiter
import ./src/render
import ./src/transfer
import ./src/waveform { Row }
import ./src/wiring

pub type Color = color.Color
pub type Levels = color.Levels
pub type Scale = color.Scale
pub type Branch = wiring.Branch
pub type Section = wiring.Section
pub type Draw = wiring.Draw
pub type Wiring = wiring.Wiring
pub type WiringError = wiring.WiringError
pub type StringNumber = wiring.StringNumber
pub type Span = wiring.Span
pub type Circuit = wiring.Circuit

// The scale of a section that isn't dimmed.
pub const full_scale = color.full_scale

// What it took to show a frame.
pub data Report { dimmed_sections: Size, resends: Size }

// Refills kept coming late, so some lights may still have their earlier colors.
pub data TooLate { max_resends: Size }

TooLate is Shown {
  fn text(self) -> Text {
    "a refill was still late after max_resends ({@max_resends}) resends"
  }
}

pub type Driver {
  pub readonly wiring: Wiring,
  max_resends: Size,

  // What was calculated for the latest frame: each section's scale, and each light's levels.
  pub readonly scales: List<Scale>,
  pub readonly levels: List<Levels>,
  carries: List<Carry>,

  // The levels again, in the order that they're sent.
  rows: List<Row>,
}

// Allocates all the memory that the driver will need. `max_resends` is for each frame.
pub fn Driver.new(take float: Wiring, max_resends: Size = 8) -> Driver {
  longest = float.string_lengths.max() else panic("there are sixteen strings")
  Driver {
    max_resends,
    scales: List.filled(float.spans.size, full_scale),
    levels: List.filled(float.light_count, Levels {}),
    carries: List.filled(float.light_count, Carry {}),
    rows: List.filled(longest, waveform.dark_row),
    wiring: float,
  }
}

// Takes a color for each light, section by section, and returns once the lights show them.
pub fn Driver.show(edit self, frame: [Color]) -> Report fails TooLate uses Dma {
  require frame.size == @wiring.light_count

  limiter.choose_scales(@wiring, frame, edit @scales)
  render.dither(@wiring, frame, @scales, edit @carries, edit @levels)
  var report = Report { dimmed_sections: @scales.count(scale => scale < full_scale), resends: 0 }
  render.arrange(@wiring, @levels, edit @rows)
  @deliver(edit report)
  report
}

// Sends the rows until they all get through in one piece.
fn Driver.deliver(self, edit report: Report) fails TooLate {
  while transfer.send(@rows) < @rows.size {
    decreases @max_resends - report.resends

    if report.resends >= @max_resends { fail TooLate { max_resends: @max_resends } }
    report.resends += 1
  }
}
