// A driver on simulated strings, with a plain model of the wiring to judge it by. The model works
// from the branches and sections as they were given, and calls none of the package's code.
import random
import ../dma { Dma }
import ../floatlights { Branch, Color, Draw, Driver, Levels, Report, Section, Setting, Wiring }
import ../simulator { Picture, Simulator }

pub const white = Color.from_levels(255, 255, 255)
pub const white_levels = Levels { red: 255, green: 255, blue: 255 }

pub data Plan { branches: List<Branch>, sections: List<Section>, draw: Draw = Draw {} }
pub data Rig { plan: Plan, driver: Driver, engine: Simulator }

pub fn Rig.new(take plan: Plan, max_resends: Size = 8) -> Rig {
  var lengths: [Size; 16] = [0; 16]
  for section in plan.sections { lengths[section.string] += section.lights }
  var engine = Simulator.new(lengths)
  engine.keeps_history = true
  driver = Driver.new(Wiring.new(plan.branches, plan.sections, plan.draw), max_resends)
  Rig { plan, driver, engine }
}

pub fn Rig.show(edit self, frame: [Color]) -> Report {
  with Dma = edit @engine { @driver.show(frame) }
}

// What the strings show, in a frame's order.
pub fn Rig.lights(self) -> List<Levels> { @plan.in_frame_order(@engine.picture()) }

// Checks every picture that the lights have shown, and not only the finished frames.
pub fn expect_no_overload(float: Rig) {
  expect float.engine.fault() is none
  for picture in float.engine.history {
    expect float.plan.overloaded(float.plan.in_frame_order(picture)).is_empty()
  }
}

// Returns the words of a call's failure.
pub fn refusal<E: Shown>(call: fn() fails E) -> Text {
  call() catch e { return "{e}" }
  panic("it didn't fail")
}

pub fn Plan.in_frame_order(self, picture: Picture) -> List<Levels> {
  (numbers, positions) = (@section_of_each_light(), @positions())
  List.filled_by(numbers.size, light => picture[@sections[numbers[light]].string][positions[light]])
}

pub fn Plan.section_of_each_light(self) -> List<Int> {
  var numbers = List<Int>()
  for number, section in @sections { numbers.grow_by(section.lights, number) }
  numbers
}

// How far each light is along its string.
pub fn Plan.positions(self) -> List<Int> {
  var positions = List<Int>(), lengths = [0; 16]
  for number in @section_of_each_light() {
    positions.push(lengths[@sections[number].string])
    lengths[@sections[number].string] += 1
  }

  positions
}

// Whether the current of the branch with this name passes through `upstream`.
pub fn Plan.draws_through(self, name: Str, upstream: Branch) -> Bool {
  name == upstream.name or @branches.any(branch => {
    branch.name == name and branch.fed_by is some(feeder) and @draws_through(feeder, upstream)
  })
}

// What a light draws on top of its idle current.
pub fn Plan.lit_ua(self, light: Levels) -> Int {
  draw = @draw
  Int(light.red) * draw.red_ua + Int(light.green) * draw.green_ua + Int(light.blue) * draw.blue_ua
}

pub fn Plan.current_ua(self, branch: Branch, lights: [Levels]) -> Int {
  var total = 0
  for light, number in @section_of_each_light() {
    if not @draws_through(@sections[number].branch, branch) { continue }
    total += @draw.idle_ua + @lit_ua(lights[light])
  }

  total
}

pub fn Plan.overloaded(self, lights: [Levels]) -> List<Branch> {
  @branches.filter(branch => @current_ua(branch, lights) > 1000 * Int(branch.limit_ma))
}

fn rounded_up(color: Color, scale: Int) -> Levels {
  Levels {
    red: u8((scale * color.red / 65_536).ceil_div(257)),
    green: u8((scale * color.green / 65_536).ceil_div(257)),
    blue: u8((scale * color.blue / 65_536).ceil_div(257)),
  }
}

// Whether these scales could overload a branch that this section draws through.
pub fn Plan.could_overload(self, section: Section, frame: [Color], scales: [Int]) -> Bool {
  numbers = @section_of_each_light()
  peaks = List.filled_by(frame.size, light => rounded_up(frame[light], scales[numbers[light]]))
  @overloaded(peaks).any(branch => @draws_through(section.branch, branch))
}

// Returns a forest of branches whose limits run from barely enough for dark lights to ample.
pub fn random_plan(edit rng: random.Rng) -> Plan {
  draw = Draw {
    idle_ua: u16(rng.below(1500)),
    red_ua: u16(rng.below(100)),
    green_ua: u16(rng.below(100)),
    blue_ua: u16(rng.below(100)),
  }

  var plan = Plan { branches: [], sections: [], draw }
  for number in 0..1 + rng.below(5) {
    feeder = rng.below(number + 1)
    fed_by: Text? = if feeder < number { "branch {feeder}" } else { none }
    plan.branches.push(Branch { name: "branch {number}", limit_ma: 0, fed_by })
  }

  // With only three strings in use, sections often share one.
  strings = [rng.below(16), rng.below(16), rng.below(16)]
  for _ in 0..1 + rng.below(7) {
    branch = "branch {rng.below(plan.branches.size)}"
    plan.sections.push(Section {
      string: strings[rng.below(3)],
      lights: u32(rng.below(22)),
      branch,
    })
  }

  count = plan.section_of_each_light().size
  for number in 0..plan.branches.size {
    least = plan.current_ua(plan.branches[number], List.filled(count, Levels {}))
    most = plan.current_ua(plan.branches[number], List.filled(count, white_levels))
    limit_ua = least + (most - least) * [0, 5, 15, 25, 50, 100][rng.below(6)] / 100
    plan.branches[number].limit_ma = u32(limit_ua.ceil_div(1000))
  }

  rng.shuffle(edit plan.branches)
  plan
}

// Priorities often tie, and both settings are often at an end of their ranges.
pub fn random_setting(edit rng: random.Rng) -> Setting {
  priorities = [-100, -1, 0, 0, 1, 100, rng.below(201) - 100]
  floors = [0, 0, 0, 16_384, 65_536, rng.below(8000), rng.below(65_537)]
  Setting {
    priority: priorities[rng.below(priorities.size)],
    floor: floors[rng.below(floors.size)],
  }
}

pub fn random_rise(edit rng: random.Rng) -> Int {
  rises = [1, 256, 65_535, 65_536, 1 + rng.below(8000), 1 + rng.below(65_536)]
  rises[rng.below(rises.size)]
}

pub fn give_random_settings(edit rng: random.Rng, edit sections: [Section]) {
  for edit section in sections {
    Setting { priority, floor } = random_setting(edit rng)
    (section.priority, section.floor) = (priority, floor)
  }
}

// Returns a frame in which each section is dark, faint, or full of bright colors.
pub fn Plan.random_frame(self, edit rng: random.Rng) -> List<Color> {
  var frame = List<Color>()
  for section in @sections {
    top = [1, 600, 65_536, 65_536][rng.below(4)]
    for _ in 0..section.lights {
      frame.push(Color {
        red: u16(rng.below(top)),
        green: u16(rng.below(top)),
        blue: u16(rng.below(top)),
      })
    }
  }

  frame
}
