// A float in the shape of an eagle. Each of its sixteen feathers is a string of 300 lights.
import floatlights { Branch, Color, Section, Wiring }

const feather_lights = 300
const tip_lights = 100

// These sections are the bases of the left wing's first three feathers.
pub const emblem = 0
pub const crest = 2
pub const plume = 4

// A generator feeds two wings, and each wing feeds a thinner cable to its feathers' tips.
pub fn wiring() -> Wiring {
  var branches: List<Branch> = [Branch { name: "generator", limit_ma: 100_000 }]
  var sections = List<Section>()
  for number, side in ["left", "right"] {
    (wing, tips) = ("{side} wing", "{side} tips")
    branches.push(Branch { name: wing, limit_ma: 60_000, fed_by: "generator" })
    branches.push(Branch { name: tips, limit_ma: 12_000, fed_by: wing })
    for string in 8 * number..8 * number + 8 {
      sections.push(Section { string, lights: feather_lights - tip_lights, branch: wing })
      sections.push(Section { string, lights: tip_lights, branch: tips })
    }
  }

  Wiring.new(branches, sections)
}

// White waves run out along blue feathers.
pub fn frame(time: Size, brightness: u16) -> List<Color> {
  List.filled_by(16 * feather_lights, light => {
    phase = (light % feather_lights - 5 * time).floor_mod(120)
    white = u16((phase - 60).abs() * brightness / 60)
    Color { red: white, green: white, blue: brightness }
  })
}

// The emblem is a steady gold, and all the rest is a strobe.
pub fn strobe_frame(is_lit: Bool) -> List<Color> {
  strobe = if is_lit { Color.from_levels(255, 255, 255) } else { Color {} }
  var lights = List.filled(16 * feather_lights, strobe)
  lights[..feather_lights - tip_lights].fill(Color.from_levels(255, 180, 0))
  lights
}
