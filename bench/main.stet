// Times the driver's own work for a frame, on an engine that never makes it wait.
import floatlights { Branch, Color, Driver, Section, Wiring }
import random
import ../dma { Buffer, Dma }

type InstantEngine { slots: [u16; dma.slots_per_buffer], filled: Size = 0 }

InstantEngine is Dma {
  fn fill(edit self, _buffer: Buffer, slots: [u16]) {
    @slots[..slots.size].copy_from(slots)
    @filled += 1
  }

  fn link(self, _buffer: Buffer) {}
  fn unlink(self, _buffer: Buffer) {}
  fn start(self) {}
  fn wait_for(self, _buffer: Buffer) -> Dma.wait_for { :playing_other }
  fn wait_for_stop(edit self) -> Size { replace(edit @filled, 0) }
  fn pause(self, _duration: Duration) {}
}

// Each string has a fuse, and their supply can carry three quarters of their total.
fn wiring(length: u32, ma_per_light: u32) -> Wiring {
  fuse_ma = length * ma_per_light
  var branches: List<Branch> = [Branch { name: "supply", limit_ma: 12 * fuse_ma }]
  var sections = List<Section>()
  for string in 0..16 {
    branches.push(Branch { name: "{string}", limit_ma: fuse_ma, fed_by: "supply" })
    sections.push(Section { string, lights: length, branch: "{string}" })
  }

  Wiring.new(branches, sections)
}

fn time_per_frame(float: Wiring) -> Duration {
  var rng = random.new(1), driver = Driver.new(float)
  frames = List.filled_by(2, _ => List.filled_by(float.light_count, _ => Color {
    red: u16(rng.below(65_536)),
    green: u16(rng.below(65_536)),
    blue: u16(rng.below(65_536)),
  }))

  rounds = 20_000_000 / float.light_count
  start = Clock.monotonic()
  with Dma = InstantEngine { slots: [0; dma.slots_per_buffer] } {
    for round in 0..rounds { _ = driver.show(frames[round % 2]) }
  }

  (Clock.monotonic() - start) / rounds
}

fn main() {
  for length in [u32(300), 62_500] {
    (ample, overloaded) = (time_per_frame(wiring(length, 99)), time_per_frame(wiring(length, 10)))
    Console.print(
      "{16 * length} lights: {ample} a frame, or {overloaded} with every branch overloaded"
    )
  }
}
