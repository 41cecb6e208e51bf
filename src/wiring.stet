// Describes where a float's lights are and what powers them, and estimates their current.

part proofs/wiring

import ./color { Levels, Scale }
import ./waveform { string_count }

pub type StringNumber = Int where 0 <= it < string_count

// On an overloaded branch, sections of a higher priority give way later.
pub type Priority = Int where min_priority <= it <= max_priority

pub const min_priority = -100
pub const max_priority = 100

// A supply, a fuse or a cable. It carries the current of its own sections, and of each branch that
// it feeds.
pub data Branch { name: Text, limit_ma: u32, fed_by: Text? = none }

// Neighboring lights on one string, which take their power from one branch.
pub data Section {
  string: StringNumber,
  lights: u32,
  branch: Text,
  priority: Priority = 0,

  // It's only dimmed below this once every section on an overloaded branch has given way.
  floor: Scale = 0,
}

// When a section gives way, and how far.
pub data Setting { priority: Priority = 0, floor: Scale = 0 }

// What one light draws, in microamps: `idle_ua` even when it's dark, and the others for each of a
// channel's 255 levels. The defaults come to just over 20 mA for a channel that's fully on.
pub data Draw { idle_ua: u16 = 1000, red_ua: u16 = 79, green_ua: u16 = 79, blue_ua: u16 = 79 }

// Each case has the name of a branch.
pub type WiringError =
  | duplicate_branch(Text)
  | unknown_branch(Text)
  | feeds_itself(Text)
  | overloaded_when_dark(Text)

WiringError is Shown {
  fn text(self) -> Text {
    match self {
      :duplicate_branch(name) => "two branches are named {name}"
      :unknown_branch(name) => "no branch is named {name}"
      :feeds_itself(name) => "the branch {name} feeds itself"
      :overloaded_when_dark(name) => "the branch {name} is over its limit with all its lights dark"
    }
  }
}

// Where a section is: at `first..end` in a frame, and from `position` onward along its string.
pub data Span { first: Size, end: Size, string: StringNumber, position: Size } where first <= end

// A branch, with the numbers of all the sections that draw through it.
pub data Circuit { name: Text, limit_ua: Size, idle_ua: Size, sections: List<Size> }
  where idle_ua <= limit_ua

pub type Wiring {
  pub readonly draw: Draw,
  pub readonly light_count: Size,
  pub readonly string_lengths: [Size; string_count],

  // One for each section, in the order that they were given.
  pub readonly spans: List<Span>,

  // What each section was given, which a new driver starts from.
  pub readonly initial_settings: List<Setting>,

  // One for each branch. Each comes before the one that feeds it.
  pub readonly circuits: List<Circuit>,
}
  where (every span in spans { span.end <= light_count }) and every circuit in circuits {
    every section in circuit.sections { section < spans.size }
  }
  claim @initial_settings.size == @spans.size
  claim are_outermost_first(@circuits)
  // No light is in two sections.
  claim every later in 0..@spans.size {
    every earlier in 0..later { @spans[earlier].end <= @spans[later].first }
  }
  // The sections leave no gaps, either in a frame or along a string.
  claim follow_each_other(@spans) and @light_count == end_of(@spans)
  claim every string in 0..string_count { @string_lengths[string] == length_of(@spans, string) }

// A frame has the sections' lights in the order given here. Sections that share a string follow
// each other along it in that order too.
pub fn Wiring.new(branches: [Branch], sections: [Section], draw: Draw = Draw {}) -> Wiring
    fails WiringError {
  claim if succeeds { result.draw == draw and are_spans_of(result.spans, sections) }
  claim if succeeds {
    every number, setting in result.initial_settings {
      setting.priority == sections[number].priority and setting.floor == sections[number].floor
    }
  }

  // Each branch gets a circuit, and there are no others.
  claim if succeeds {
    result.circuits.size == branches.size
      and (every branch in branches {
        any circuit in result.circuits { is_circuit_of(circuit, branch, branches, sections, draw) }
      })
      and every circuit in result.circuits {
        any branch in branches { is_circuit_of(circuit, branch, branches, sections, draw) }
      }
  }

  routes = routes_to_supply(branches)
  var carried = List.filled(branches.size, List<Size>())
  var spans = List<Span>(), light_count: Size = 0
  var string_lengths: [Size; string_count] = [0; string_count]
  for number, section in sections {
    invariant are_spans_of(spans, sections[..number])
    invariant follow_each_other(spans) and light_count == end_of(spans)
    invariant every string in 0..string_count { string_lengths[string] == length_of(spans, string) }

    invariant carried.size == branches.size and every at, branch in branches {
      carried[at] == sections_through(branch.name, branches, sections, number)
    }

    route = routes.get(section.branch) else fail :unknown_branch(section.branch)
    spec earlier = carried
    for done, branch in route {
      invariant carried.size == branches.size and every at in 0..branches.size {
        carried[at] == if route[..done].has(at) { earlier[at] + [number] } else { earlier[at] }
      }

      carried[branch].push(number)
    }

    spans.push(Span {
      first: light_count,
      end: light_count + section.lights,
      string: section.string,
      position: string_lengths[section.string],
    })

    light_count += section.lights
    string_lengths[section.string] += section.lights
  }

  var circuits = List<Circuit>()
  for number, branch in branches {
    invariant circuits.size == number and every at, circuit in circuits {
      is_circuit_of(circuit, branches[at], branches, sections, draw)
    }

    limit_ua = 1000 * Int(branch.limit_ma)
    lights = carried[number].sum(section => Int(sections[section].lights))
    idle_ua = lights.checked_mul(draw.idle_ua) else fail :overloaded_when_dark(branch.name)
    if idle_ua > limit_ua { fail :overloaded_when_dark(branch.name) }
    circuits.push(Circuit { name: branch.name, limit_ua, idle_ua, sections: carried[number] })
  }

  circuits.sort_by(circuit => -routes[circuit.name].size)
  proof longer_routes_are_further_out(circuits, routes, branches, sections, draw)
  initial_settings =
    sections.map(section => Setting { priority: section.priority, floor: section.floor })
  Wiring { draw, light_count, string_lengths, spans, initial_settings, circuits }
}

// Returns, for each branch's name, the numbers of the branches that its current passes through.
fn routes_to_supply(branches: [Branch]) -> Map<Text, List<Size>> fails WiringError {
  claim if succeeds { are_routes(result, branches) }

  var numbers = Map<Text, Size>()
  for number, branch in branches {
    invariant every name, at in numbers { at < number and branches[at].name == name }

    if numbers.has(branch.name) { fail :duplicate_branch(branch.name) }
    numbers[branch.name] = number
  }

  // Each branch is marked with the number of the latest route that passed through it.
  var routes = Map<Text, List<Size>>(), marks = List.filled(branches.size, -1)
  for number, branch in branches {
    var route: List<Size> = [number], at: Size = number
    marks[number] = number

    // With one step for each branch, a route has either ended or met itself.
    for step in 0..branches.size {
      invariant route.size == step + 1 and route[0] == number and route[step] == at

      // No branch is repeated, so the steps can't run out.
      invariant is_path(route, branches)
      invariant every passed in route { marks[passed] == number }

      feeder = branches[at].fed_by else break
      at = numbers.get(feeder) else fail :unknown_branch(feeder)
      if marks[at] == number { fail :feeds_itself(feeder) }
      marks[at] = number
      route.push(at)
    }

    proof pigeonhole_in_range(route, place => place, 0, branches.size)
    proof whole_path_is_route(route, branches)
    routes[branch.name] = route
  }

  routes
}

pub fn Wiring.longest_string(self) -> Size {
  claim every length in @string_lengths { length <= result }
  claim any length in @string_lengths { length == result }

  @string_lengths.max() else panic("there are sixteen strings")
}

// Estimates the current through one of this wiring's circuits, given the levels of every light.
pub fn Wiring.current_ua(self, circuit: Circuit, lights: [Levels]) -> Int {
  require lights.size == @light_count
  require every section in circuit.sections { section < @spans.size }
  claim result == @estimate(circuit, lights)

  circuit.idle_ua + circuit.sections.sum(section => {
    lights[@spans[section].first..@spans[section].end].sum(levels => Int(@draw.lit_ua(levels)))
  })
}

// Returns what a light draws on top of its idle current.
internal inline fn Draw.lit_ua(self, levels: Levels) -> u32 {
  u32(@red_ua) * levels.red + u32(@green_ua) * levels.green + u32(@blue_ua) * levels.blue
}

// Whether each span has its section's string and number of lights.
pub spec fn are_spans_of(spans: [Span], sections: [Section]) -> Bool {
  spans.size == sections.size and every number, span in spans {
    span.string == sections[number].string and span.end - span.first == sections[number].lights
  }
}

// Whether each span starts where the one before it ends, and along its string, where the earlier
// ones on that string end.
pub spec fn follow_each_other(spans: [Span]) -> Bool {
  every number, span in spans {
    span.first == end_of(spans[..number])
      and span.position == length_of(spans[..number], span.string)
  }
}

pub spec fn end_of(spans: [Span]) -> Int {
  if spans.size == 0 { 0 } else { spans[spans.size - 1].end }
}

pub spec fn length_of(spans: [Span], string: Int) -> Int {
  spans.sum(span => if span.string == string { span.end - span.first } else { 0 })
}

// Whether each circuit carries either all of an earlier one's sections, or none of them.
pub spec fn are_outermost_first(circuits: [Circuit]) -> Bool {
  opaque
  every later in 0..circuits.size {
    every earlier in 0..later {
      has_all_or_none(circuits[later].sections, circuits[earlier].sections)
    }
  }
}

// Whether no section is counted twice in a circuit's current.
pub spec fn lists_each_once(circuit: Circuit) -> Bool {
  opaque
  every section in circuit.sections { circuit.sections.count_of(section) == 1 }
}

pub spec fn has_all_or_none(carried: [Size], sections: [Size]) -> Bool {
  (every section in sections { carried.has(section) })
    or every section in sections { not carried.has(section) }
}

pub spec fn is_circuit_of(
  circuit: Circuit,
  branch: Branch,
  branches: [Branch],
  sections: [Section],
  draw: Draw,
) -> Bool {
  circuit.name == branch.name
    and circuit.limit_ua == 1000 * branch.limit_ma
    and circuit.sections == sections_through(branch.name, branches, sections, sections.size)
    and circuit.idle_ua
      == circuit.sections.sum(number => lights_in(sections, number)) * draw.idle_ua
}

spec fn lights_in(sections: [Section], number: Int) -> Int {
  if 0 <= number < sections.size { sections[number].lights } else { 0 }
}

// The numbers of those of the first `count` sections whose current passes through a branch.
spec fn sections_through(name: Text, branches: [Branch], sections: [Section], count: Int) -> [Int] {
  claim every number in result {
    0 <= number < count <= sections.size
      and draws_through(sections[number].branch, name, branches, branches.size)
  }

  claim every number, section in sections {
    if number < count <= sections.size
        and draws_through(section.branch, name, branches, branches.size) {
      result.has(number)
    }
  }

  if not (0 < count <= sections.size) { return [] }
  earlier = sections_through(name, branches, sections, count - 1)
  is_through = draws_through(sections[count - 1].branch, name, branches, branches.size)
  if is_through { earlier + [count - 1] } else { earlier }
}

// Whether following `fed_by` leads from one branch to another, within some number of steps.
spec fn draws_through(name: Text, upstream: Text, branches: [Branch], steps: Int) -> Bool {
  decreases max(steps, 0)

  if name == upstream { return true }
  if steps <= 0 { return false }
  branch = branches.first_where(each => each.name == name) else return false
  branch.fed_by is some(feeder) and draws_through(feeder, upstream, branches, steps - 1)
}

// The section that a light is in.
pub spec fn Wiring.section_of(self, light: Int) -> Int {
  opaque

  claim if 0 <= light < @light_count {
    0 <= result < @spans.size and @spans[result].first <= light < @spans[result].end
  }

  claim every section, span in @spans {
    if span.first <= light < span.end { result == section }
  }

  @spans.find_where(span => light < span.end) else 0
}

// The string that a light is on.
pub spec fn Wiring.string_of(self, light: Int) -> Int {
  span = @spans.get(@section_of(light)) else return 0
  span.string
}

// How far a light is along its string.
pub spec fn Wiring.position_of(self, light: Int) -> Int {
  span = @spans.get(@section_of(light)) else return 0
  span.position + light - span.first
}

// The light that's at some position along a string, or none if the string ends before it.
pub spec fn Wiring.light_at(self, string: Int, position: Int) -> Int? {
  opaque
  span = try @spans.first_where(each => each.covers(string, position))
  span.first + position - span.position
}

spec fn Span.covers(self, string: Int, position: Int) -> Bool {
  @string == string and @position <= position < @position + @end - @first
}

// What's sent to some position along a string, which is darkness if it has no light.
pub spec fn Wiring.levels_at(self, levels: [Levels], string: Int, position: Int) -> Levels {
  light = @light_at(string, position) else return Levels {}
  levels.get(light) else Levels {}
}

// What the lights show once the first rows of some new levels have reached them.
pub spec fn Wiring.cut(self, new: [Levels], shown: [Levels], rows: Int) -> [Levels] {
  opaque

  claim result.size == @light_count
  claim every light, levels in result {
    levels == ((if @position_of(light) < rows { new } else { shown }).get(light) else Levels {})
  }

  range_list(0, @light_count).map(light => {
    (if @position_of(light) < rows { new } else { shown }).get(light) else Levels {}
  })
}

// Whether no branch is over its limit while the lights show these levels.
pub spec fn Wiring.is_safe(self, lights: [Levels]) -> Bool {
  opaque
  every circuit in @circuits { @estimate(circuit, lights) <= circuit.limit_ua }
}

pub spec fn Wiring.darkness(self) -> [Levels] { range_list(0, @light_count).map(_ => Levels {}) }

// A section's part of a frame.
pub spec fn Wiring.lights_of<T: Exact>(self, section: Int, frame: [T]) -> [T] {
  span = @spans.get(section) else return []
  if span.end <= frame.size { frame[span.first..span.end] } else { [] }
}

// What `current_ua` returns, for use in claims.
pub spec fn Wiring.estimate(self, circuit: Circuit, lights: [Levels]) -> Int {
  circuit.idle_ua + circuit.sections.sum(section => @section_estimate(section, lights))
}

pub spec fn Wiring.section_estimate(self, section: Int, lights: [Levels]) -> Int {
  @lights_of(section, lights).sum(levels => @draw.estimate(levels))
}

pub spec fn Draw.estimate(self, levels: Levels) -> Int {
  Int(@red_ua) * levels.red + Int(@green_ua) * levels.green + Int(@blue_ua) * levels.blue
}
