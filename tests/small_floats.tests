// Floats whose sections have 100 lights each, for tests with exact answers.
import ../floatlights { Branch, Color, Priority, Scale, Section }
import ./rig { Plan, Rig }

pub const white = Color.from_levels(255, 255, 255)

pub fn section(priority: Priority = 0, floor: Scale = 0, branch: Str = "battery") -> Section {
  Section { string: 0, lights: 100, branch, priority, floor }
}

pub fn on_battery(limit_ma: u32, sections: [Section]) -> Rig {
  Rig.new(Plan { branches: [Branch { name: "battery", limit_ma }], sections })
}

// Takes a color for each section.
pub fn frame_of(colors: [Color]) -> List<Color> {
  colors.flat_map(color => List.filled(100, color))
}

pub fn red_levels(float: Rig) -> List<u8> {
  lights = float.lights()
  float.driver.wiring.spans.map(span => lights[span.first].red)
}
