// Describes where a float's lights are and what powers them, and estimates their current.
import ./color { Levels }
import ./waveform { string_count }

pub type StringNumber = Int where 0 <= it < string_count

// A supply, a fuse or a cable. It carries the current of its own sections, and of each branch that
// it feeds.
pub data Branch { name: Text, limit_ma: u32, fed_by: Text? = none }

// Neighboring lights on one string, which take their power from one branch.
pub data Section { string: StringNumber, lights: u32, branch: Text }

// What one light draws, in microamps: `idle_ua` even when it's dark, and the others for each of a
// channel's 255 levels. The defaults come to just over 20 mA for a channel that's fully on.
pub data Draw { idle_ua: u16 = 1000, red_ua: u16 = 79, green_ua: u16 = 79, blue_ua: u16 = 79 }

// Each case has the name of a branch.
pub type WiringError =
  | duplicate_branch(Text)
  | unknown_branch(Text)
  | feeds_itself(Text)
  | overloaded_when_dark(Text)

WiringError is Shown {
  fn text(self) -> Text {
    match self {
      :duplicate_branch(name) => "two branches are named {name}"
      :unknown_branch(name) => "no branch is named {name}"
      :feeds_itself(name) => "the branch {name} feeds itself"
      :overloaded_when_dark(name) => "the branch {name} is over its limit with all its lights dark"
    }
  }
}

// Where a section is: at `first..end` in a frame, and from `position` onward along its string.
pub data Span { first: Size, end: Size, string: StringNumber, position: Size } where first <= end

// A branch, with the numbers of all the sections that draw through it.
pub data Circuit { name: Text, limit_ua: Size, idle_ua: Size, sections: List<Size> }
  where idle_ua <= limit_ua

pub type Wiring {
  pub readonly draw: Draw,
  pub readonly light_count: Size,
  pub readonly string_lengths: [Size; string_count],

  // One for each section, in the order that they were given.
  pub readonly spans: List<Span>,

  // One for each branch. Each comes before the one that feeds it.
  pub readonly circuits: List<Circuit>,
}
  where (every span in spans { span.end <= light_count }) and every circuit in circuits {
    every section in circuit.sections { section < spans.size }
  }
  // No light is in two sections.
  claim every later in 0..@spans.size {
    every earlier in 0..later { @spans[earlier].end <= @spans[later].first }
  }

// A frame has the sections' lights in the order given here. Sections that share a string follow
// each other along it in that order too.
pub fn Wiring.new(branches: [Branch], sections: [Section], draw: Draw = Draw {}) -> Wiring
    fails WiringError {
  routes = routes_to_supply(branches)
  var carried = List.filled(branches.size, List<Size>())
  var spans = List<Span>(), light_count: Size = 0
  var string_lengths: [Size; string_count] = [0; string_count]
  for number, section in sections {
    route = routes.get(section.branch) else fail :unknown_branch(section.branch)
    for branch in route { carried[branch].push(number) }
    spans.push(Span {
      first: light_count,
      end: light_count + section.lights,
      string: section.string,
      position: string_lengths[section.string],
    })

    light_count += section.lights
    string_lengths[section.string] += section.lights
  }

  var circuits = List<Circuit>()
  for number, branch in branches {
    limit_ua = 1000 * Int(branch.limit_ma)
    idle_ua = carried[number].sum(section => Int(sections[section].lights)) * draw.idle_ua
    if idle_ua > limit_ua { fail :overloaded_when_dark(branch.name) }
    circuits.push(Circuit { name: branch.name, limit_ua, idle_ua, sections: carried[number] })
  }

  circuits.sort_by(circuit => -routes[circuit.name].size)
  Wiring { draw, light_count, string_lengths, spans, circuits }
}

// Returns, for each branch's name, the numbers of the branches that its current passes through.
fn routes_to_supply(branches: [Branch]) -> Map<Text, List<Size>> fails WiringError {
  var numbers = Map<Text, Size>()
  for number, branch in branches {
    if numbers.has(branch.name) { fail :duplicate_branch(branch.name) }
    numbers[branch.name] = number
  }

  var routes = Map<Text, List<Size>>()
  for number, branch in branches {
    var route: List<Size> = [number], at: Size = number

    // With one step for each branch, a route has either ended or met itself.
    for _ in branches {
      feeder = branches[at].fed_by else break
      at = numbers.get(feeder) else fail :unknown_branch(feeder)
      if route.has(at) { fail :feeds_itself(feeder) }
      route.push(at)
    }

    routes[branch.name] = route
  }

  routes
}

pub fn Wiring.longest_string(self) -> Size {
  @string_lengths.max() else panic("there are sixteen strings")
}

// Estimates the current through one of this wiring's circuits, given the levels of every light.
pub fn Wiring.current_ua(self, circuit: Circuit, lights: [Levels]) -> Int {
  require lights.size == @light_count
  require every section in circuit.sections { section < @spans.size }
  claim result == @estimate(circuit, lights)

  circuit.idle_ua + circuit.sections.sum(section => {
    lights[@spans[section].first..@spans[section].end].sum(levels => Int(@draw.lit_ua(levels)))
  })
}

// Returns what a light draws on top of its idle current.
internal inline fn Draw.lit_ua(self, levels: Levels) -> u32 {
  u32(@red_ua) * levels.red + u32(@green_ua) * levels.green + u32(@blue_ua) * levels.blue
}

// A section's part of a frame.
pub spec fn Wiring.lights_of<T: Exact>(self, section: Int, frame: [T]) -> [T] {
  span = @spans.get(section) else return []
  if span.end <= frame.size { frame[span.first..span.end] } else { [] }
}

// What `current_ua` returns, for use in claims.
pub spec fn Wiring.estimate(self, circuit: Circuit, lights: [Levels]) -> Int {
  circuit.idle_ua + circuit.sections.sum(section => @section_estimate(section, lights))
}

pub spec fn Wiring.section_estimate(self, section: Int, lights: [Levels]) -> Int {
  @lights_of(section, lights).sum(levels => @draw.estimate(levels))
}

pub spec fn Draw.estimate(self, levels: Levels) -> Int {
  Int(@red_ua) * levels.red + Int(@green_ua) * levels.green + Int(@blue_ua) * levels.blue
}
