// Builds floats and frames by hand, for tests with exact answers.
import ../floatlights { Branch, Color, Draw, Priority, Scale, Section, StringNumber }
import ./rig { Plan, Rig }

pub fn section(
  lights: u32 = 100,
  string: StringNumber = 0,
  branch: Str = "battery",
  priority: Priority = 0,
  floor: Scale = 0,
) -> Section {
  Section { string, lights, branch, priority, floor }
}

// Returns a float with one branch.
pub fn on_battery(
  limit_ma: u32,
  sections: [Section],
  max_resends: Size = 8,
  draw: Draw = Draw {},
) -> Rig {
  Rig.new(Plan { branches: [Branch { name: "battery", limit_ma }], sections, draw }, max_resends)
}

// Takes a color for each section of 100 lights.
pub fn frame_of(colors: [Color]) -> List<Color> {
  colors.flat_map(color => List.filled(100, color))
}

pub fn red_levels(float: Rig) -> List<u8> {
  lights = float.lights()
  float.driver.wiring.spans.map(span => lights[span.first].red)
}
