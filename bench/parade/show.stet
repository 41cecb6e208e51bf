// A large float, and the show that it plays along the avenue.
import floatlights { Branch, Color, Section, Span, Wiring }
import random

// These come to 9,600 lights.
const string_lengths = [
  400, 800, 455, 745, 510, 690, 563, 637, 421, 779, 488, 712, 534, 666, 597, 603,
]

pub const frames_per_scene = 250

type Scene = fade | rainbow | chase | flashes

// A generator feeds four supplies, and each of those feeds two cables on each of four strings.
pub fn wiring(has_settings: Bool = false) -> Wiring {
  var branches: List<Branch> = [Branch { name: "generator", limit_ma: 215_000 }]
  for number, limit_ma in [u32(52_000), 56_000, 60_000, 64_000] {
    branches.push(Branch { name: "supply {number}", limit_ma, fed_by: "generator" })
  }

  var rng = random.new(1), sections = List<Section>()
  for string, length in string_lengths {
    for cable in 2 * string..2 * string + 2 {
      limit_ma = [u32(7500), 10_000][Int(length > 600)]
      branches.push(Branch { name: "cable {cable}", limit_ma, fed_by: "supply {string / 4}" })
    }

    shares = List.filled_by(length / 90, _ => 2 + rng.below(9))
    var shared = 0, placed = 0
    for number, share in shares {
      shared += share
      end = length * shared / shares.sum()
      cable = 2 * string + 2 * number / shares.size
      sections.push(Section { string, lights: u32(end - placed), branch: "cable {cable}" })
      placed = end
    }
  }

  // There are four priorities, and every third section has a floor.
  if has_settings {
    for number, edit section in sections {
      section.priority = number % 4 - 1
      if number % 3 == 0 { section.floor = 8192 * (1 + number % 7) }
    }
  }

  Wiring.new(branches, sections)
}

// Paints the frame with this number.
pub fn paint(float: Wiring, time: Size, edit frame: [Color]) {
  (scene, step) = (time / frames_per_scene, time % frames_per_scene)
  act = scene / Scene.all.size
  for section, span in float.spans {
    edit lights = frame[span.first..span.end]
    match Scene.all[scene % Scene.all.size] {
      :fade => paint_fade(section, act, step, edit lights)
      :rainbow => paint_rainbow(span, time, 26_000 + act * 7919 % 39_000, edit lights)
      :chase => paint_chase(span, act, time, edit lights)
      :flashes => {
        // Every other act flashes the strings of one supply at a time.
        is_lit = step % 25 < 12 and (act % 2 == 0 or span.string / 4 == step / 25 % 4)
        white = u16(65_535 - 1500 * (step % 25))
        if is_lit {
          lights.fill(Color { red: white, green: white, blue: white })
        } else {
          paint_rainbow(span, time, 12_000, edit lights)
        }
      }
    }
  }
}

// Each section swells and dies away, in one color or, in every other act, in a gradient.
fn paint_fade(section: Size, act: Size, step: Size, edit lights: [Color]) {
  half = frames_per_scene / 2
  brightness = 65_535 * (half - (step - half).abs()) / half
  for offset in 0..lights.size {
    lights[offset] = hue(9000 * act + 700 * section + 40 * offset * (act % 2), brightness)
  }
}

fn paint_rainbow(span: Span, time: Size, brightness: Int, edit lights: [Color]) {
  for offset in 0..lights.size {
    lights[offset] =
      hue(211 * (span.position + offset) + 4096 * span.string + 500 * time, brightness)
  }
}

// Golden comets run up the even strings and down the odd ones, with longer tails in some acts.
fn paint_chase(span: Span, act: Size, time: Size, edit lights: [Color]) {
  tail = 16 + 12 * (act % 5)
  direction = if span.string % 2 == 0 { 1 } else { -1 }
  for offset in 0..lights.size {
    behind = (time - direction * (span.position + offset)).floor_mod(48)
    glow = 65_535 * max(tail - behind, 0) / tail
    lights[offset] = Color { red: u16(glow), green: u16(glow * 3 / 4), blue: u16(glow / 4) }
  }
}

// Returns a saturated color. The hues go once around the wheel in 65,536 steps.
fn hue(angle: Int, brightness: Int) -> Color {
  sixths = angle % 65_536 * 6
  full = u16(brightness)
  rising = u16(brightness * (sixths % 65_536) / 65_536)
  falling = full - rising
  match sixths / 65_536 {
    0 => Color { red: full, green: rising }
    1 => Color { red: falling, green: full }
    2 => Color { green: full, blue: rising }
    3 => Color { green: falling, blue: full }
    4 => Color { red: rising, blue: full }
    else => Color { red: full, blue: falling }
  }
}
