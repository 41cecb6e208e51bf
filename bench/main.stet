// Times the driver's own work for a frame, on floats from the tiny to the huge.
import floatlights { Branch, Color, Draw, Driver, Section, Wiring, WiringError }
import random
import ../dma { Dma }
import ./engine { InstantEngine }

// Each string has a fuse, and their supply can carry three quarters of their total.
fn wiring(length: u32, ma_per_light: u32) -> Wiring {
  fuse_ma = length * ma_per_light
  var branches: List<Branch> = [Branch { name: "supply", limit_ma: 12 * fuse_ma }]
  var sections = List<Section>()
  for string in 0..16 {
    branches.push(Branch { name: "{string}", limit_ma: fuse_ma, fed_by: "supply" })
    sections.push(Section { string, lights: length, branch: "{string}" })
  }

  Wiring.new(branches, sections)
}

// Each section has a fuse, and each fuse but every 64th is fed by the one before it.
fn daisy_chains(section_count: Size, lights: u32, ma_per_light: u32) -> Wiring {
  var branches = List<Branch>(), sections = List<Section>()
  for number in 0..section_count {
    fed_by: Text? = if number % 64 == 0 { none } else { "{number - 1}" }
    limit_ma = u32(64 - number % 64) * lights * ma_per_light
    branches.push(Branch { name: "{number}", limit_ma, fed_by })
    sections.push(Section { string: number % 16, lights, branch: "{number}" })
  }

  Wiring.new(branches, sections, Draw { red_ua: 61, green_ua: 83, blue_ua: 97 })
}

fn single_string(lights: u32, ma_per_light: u32) -> Wiring {
  fuse = Branch { name: "fuse", limit_ma: lights * ma_per_light }
  Wiring.new([fuse], [Section { string: 5, lights, branch: "fuse" }])
}

// Shows two frames of random colors in turn.
fn time_per_frame(float: Wiring) -> Text {
  var rng = random.new(1), driver = Driver.new(float), instant = InstantEngine.new()
  frames = List.filled_by(2, _ => List.filled_by(float.light_count, _ => Color {
    red: u16(rng.below(65_536)),
    green: u16(rng.below(65_536)),
    blue: u16(rng.below(65_536)),
  }))

  rounds = 2_000_000 / float.light_count + 10
  start = Clock.monotonic()
  with Dma = edit instant {
    for round in 0..rounds { _ = driver.show(frames[round % 2]) }
  }

  took = Clock.monotonic() - start
  if instant.checksum() == 0 { panic("nothing was sent") }
  "{(F64(took.micros()) / F64(rounds)).to_fixed(2)} us"
}

fn report(name: Str, float: fn(u32) -> Wiring fails WiringError) {
  (ample, overloaded) = (time_per_frame(float(99)), time_per_frame(float(10)))
  Console.print("{name}: {ample} a frame, or {overloaded} with every branch overloaded")
}

fn main() {
  report("1 light", ma => single_string(1, ma))
  report("16 strings of 3", ma => wiring(3, ma))
  report("1 string of 1,000", ma => single_string(1000, ma))
  report("16 strings of 300", ma => wiring(300, ma))
  report("16 strings of 62,500", ma => wiring(62_500, ma))
  report("1,024 sections of 3, on fuses 64 deep", ma => daisy_chains(1024, 3, ma))
}
