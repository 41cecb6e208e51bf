// Times a parade's show: all of it on an engine that never waits, and some on simulated strings.
// Only the calls of `show` are timed. The checksums tell whether two builds agree.
// For a longer show, pass a number of frames.
import floatlights { Color, Driver, Report, Rise, Wiring, full_scale }
import random
import ../../dma { Dma }
import ../../simulator { Simulator }
import ../engine { InstantEngine }
import ./show

const show_frames = 30_000

// The rehearsal plays 10 frames from each of 30 places in the show.
const excerpt_frames = 10
const excerpt_spacing = 1033

type Tally {
  frames: Size = 0,
  nanos: Int = 0,
  dimmed: Size = 0,
  bridged: Size = 0,
  resends: Size = 0,
  checksum: u64 = 0,
}

fn Tally.show(edit self, edit driver: Driver, frame: [Color]) {
  start = FineClock.nanos()
  report = driver.show(frame)
  @nanos += FineClock.nanos() - start
  @frames += 1
  @dimmed += Int(report.dimmed_sections > 0)
  @bridged += Int(report.was_bridged)
  @resends += report.resends
  @mix(driver.scales.sum(scale => Int(scale)))
}

fn Tally.mix(edit self, value: Int) { @checksum = @checksum *% 1_000_003 +% u64(value) }

fn Tally.print(self, name: Str) {
  (total_ms, each_us) = (F64(@nanos) / 1e6, F64(@nanos) / 1e3 / F64(@frames))
  Console.print(
    "{name}: {@frames} frames in {total_ms.to_fixed(1)} ms, {each_us.to_fixed(1)} us each"
  )
  Console.print(
    "  {@dimmed} dimmed, {@bridged} bridged, {@resends} resent, checksum {@checksum.hex(16)}"
  )
}

fn perform(float: Wiring, frames: Int, rise: Rise = full_scale) -> Tally {
  var driver = Driver.new(float), instant = InstantEngine.new()
  var frame = List.filled(float.light_count, Color {}), rng = random.new(2), tally = Tally {}
  driver.set_rise(rise)
  for time in 0..frames {
    show.paint(float, time, edit frame)
    if rng.below(100) == 0 { instant.run_dry(2 + rng.below(97)) }
    with Dma = edit instant { tally.show(edit driver, frame) }
    tally.mix(instant.checksum())
  }

  tally
}

fn rehearse(float: Wiring) -> Tally {
  var driver = Driver.new(float), strings = Simulator.new(float.string_lengths)
  var frame = List.filled(float.light_count, Color {}), rng = random.new(3), tally = Tally {}
  for first in 0..show_frames by excerpt_spacing {
    for time in first..first + excerpt_frames {
      show.paint(float, time, edit frame)
      if tally.frames % 100 == 50 { strings.stall(8 + rng.below(380), 1ms) }
      with Dma = edit strings { tally.show(edit driver, frame) }

      // The sections are listed string by string, so this is in a frame's order.
      decoded = strings.picture().flatten()
      if decoded != driver.levels or strings.fault() is not none { panic("frame {time} is wrong") }
      tally.mix(float.circuits.sum(circuit => float.current_ua(circuit, decoded)))
    }
  }

  tally.mix(strings.elapsed().micros())
  tally
}

fn main() {
  frames = if Env.args().first() is some(count) {
    count.to_int() else panic("the argument is a number of frames")
  } else {
    show_frames
  }

  float = show.wiring()
  Console.print(
    "{float.light_count} lights, {float.spans.size} sections, {float.circuits.size} branches"
  )
  perform(float, frames).print("show")
  rehearse(float).print("rehearsal")
  perform(show.wiring(has_settings: true), frames).print("show with priorities and floors")
  perform(float, frames, rise: 256).print("show with a rise")
  perform(show.wiring(has_settings: true), frames, rise: 256).print("show with all three")
}
