// What the strings show between the two passes of a bridged frame.
import ../floatlights { Branch, Color, Levels, Scale, TooLate }
import ./rig { Plan, Rig, expect_no_overload, white }
import ./small_floats { on_battery, section }

// Some lights of a frame. A chase has every nth one white, and halves take turns to be.
type Act = chase(Int) | halves

// Each section plays one act.
type Scene { float: Rig, acts: List<Act> }

fn Scene.frame(self, time: Int) -> List<Color> {
  var frame = List<Color>()
  for number, section in @float.plan.sections {
    for offset in 0..Int(section.lights) {
      is_lit = match @acts[number] {
        :chase(step) => (frame.size + time) % step == 0
        :halves => (2 * offset < section.lights) == (time % 2 == 0)
      }

      frame.push(if is_lit { white } else { Color {} })
    }
  }

  frame
}

// How many lights of each section are lit in a bridged frame's two passes, and how many of those in
// the first have their new colors.
data Counts { first: List<Int>, new_in_first: List<Int>, second: List<Int> }

// Shows frames 0 to 30, and returns the counts of those that were bridged.
fn Scene.play(edit self) -> List<Counts> {
  _ = @float.show(@frame(0))
  var bridged = List<Counts>()
  for time in 1..=30 {
    @float.engine.history.clear()
    report = @float.show(@frame(time))
    pictures = @float.engine.history.map(picture => @float.plan.in_frame_order(picture))
    expect pictures.size == 1 + Int(report.was_bridged) and pictures.last() == @float.driver.levels
    expect_no_overload(@float)
    [first, second] = pictures else continue
    bridged.push(Counts {
      first: @count(light => first[light] != Levels {}),
      new_in_first: @count(light => first[light] != Levels {} and first[light] == second[light]),
      second: @count(light => second[light] != Levels {}),
    })
  }

  bridged
}

fn Scene.count(self, is_counted: fn(Int) -> Bool) -> List<Int> {
  var counts = List.filled(@acts.size, 0)
  for light, section in @float.plan.section_of_each_light() {
    counts[section] += Int(is_counted(light))
  }

  counts
}

fn chase(limit_ma: u32) -> Scene {
  Scene { float: on_battery(limit_ma, [section(lights: 600)]), acts: [:chase(3)] }
}

fn skirt_and_emblem() -> Scene {
  sections = [section(lights: 600), section(lights: 96, string: 1, priority: 1)]
  Scene { float: on_battery(10_000, sections), acts: [:halves, :chase(4)] }
}

// Its frame 1 has just the last half white, and its frame 2 just the first.
fn jump(limit_ma: u32) -> Scene {
  Scene { float: on_battery(limit_ma, [section(lights: 96)]), acts: [:halves] }
}

test "a chase at its limit holds back one light, and isn't dimmed" {
  var scene = chase(12_700)
  expect scene.play() == [Counts { first: [199], new_in_first: [199], second: [200] }; 20]
  for time in 31..34 {
    expect scene.float.show(scene.frame(time)).dimmed_sections == 0
    expect scene.float.lights().count(light => light.red == 255) == 200
  }
}

test "a chase with room for one more light isn't bridged" {
  var scene = chase(12_800)
  expect scene.play().is_empty()
}

test "a dimmed chase holds back a light or two" {
  (limit_ma, fewest) = each((u32(12_000), 199), (u32(10_000), 199), (u32(8000), 198))
  var scene = chase(limit_ma)
  bridged = scene.play()
  expect bridged.size == 20 and bridged.all(counts => fewest <= counts.first[0] <= 199)
  expect scene.float.driver.scales[0] < 65_536
}

test "sixteen strings on one branch hold back no more than it needs" {
  set_time_limit(120s)
  sections = List.filled_by(16, string => section(lights: 300, string: string))
  var scene = Scene { float: on_battery(80_000, sections), acts: List.filled(16, :chase(3)) }
  expect scene.play().map(counts => (counts.first.sum(), counts.second.sum())) == [(1586, 1600); 20]
}

test "an emblem with the top priority doesn't wait for a chase" {
  sections = [section(priority: 100, floor: 65_536), section(lights: 600, string: 1)]
  var scene = Scene { float: on_battery(10_000, sections), acts: [:chase(4), :chase(3)] }
  bridged = scene.play()
  expect bridged.size == 20
  expect bridged.all(counts => counts.new_in_first[0] == 25 and counts.new_in_first[1] >= 198)
}

test "an emblem doesn't wait for a skirt that jumps" {
  var scene = skirt_and_emblem()
  expect scene.play().map(counts => counts.new_in_first[1]) == [24; 15]
}

test "only the fuse that's at risk holds anything back" {
  branches = [
    Branch { name: "battery", limit_ma: 30_000 },
    Branch { name: "thin", limit_ma: 12_700, fed_by: "battery" },
    Branch { name: "thick", limit_ma: 12_800, fed_by: "battery" },
  ]

  sections = [
    section(lights: 600, string: 0, branch: "thin"),
    section(lights: 600, string: 1, branch: "thick"),
  ]
  var scene = Scene { float: Rig.new(Plan { branches, sections }), acts: [:chase(3), :chase(3)] }
  expect scene.play()
    == [Counts { first: [199, 200], new_in_first: [199, 200], second: [200, 200] }; 20]
}

test "a big jump is as bright in between as its branch allows" {
  (limit_ma, lit) = each((u32(4000), 16), (u32(3000), 0))
  var scene = jump(limit_ma)
  _ = scene.float.show(scene.frame(1))
  scene.float.engine.history.clear()
  expect scene.float.show(scene.frame(2)).was_bridged
  expect scene.float.engine.history.map(picture => picture[0].count(light => light != Levels {}))
    == [lit, 48]
}

// A cut in the middle would have 192 lights lit, and the battery can carry 129.
test "a higher priority only makes up what the lower one can't" {
  sections = [section(lights: 96, priority: 1), section(lights: 96, string: 1)]
  var scene = Scene { float: on_battery(8000, sections), acts: [:halves, :halves] }
  expect scene.play() == [Counts { first: [33, 0], new_in_first: [33, 0], second: [48, 48] }; 15]
}

// The fuse needs 32 lights to wait, and the battery needs 29.
test "lights that wait for a fuse count for its feeder too" {
  branches = [
    Branch { name: "battery", limit_ma: 10_100 },
    Branch { name: "fuse", limit_ma: 4000, fed_by: "battery" },
  ]

  sections = [section(lights: 96), section(lights: 96, string: 1, branch: "fuse")]
  var scene = Scene { float: Rig.new(Plan { branches, sections }), acts: [:halves, :halves] }
  expect scene.play() == [Counts { first: [48, 16], new_in_first: [48, 16], second: [48, 48] }; 15]
}

// Shows a frame that has to be bridged, and returns the lights that waited with their old colors.
fn waiting_in(edit float: Rig, frame: [Color]) -> List<Int> {
  shown = float.lights()
  float.engine.history.clear()
  expect float.show(frame).was_bridged
  first = float.plan.in_frame_order(float.engine.history[0])
  waiting = numbers(0, frame.size).filter(light => first[light] != float.driver.levels[light])
  expect waiting.all(light => first[light] == shown[light])
  waiting
}

fn numbers(first: Int, end: Int) -> List<Int> { List.filled_by(end - first, at => first + at) }

// Two sections that are about to jump. The first in the frame is on the later string.
fn crossed_halves(floor: Scale = 0) -> Scene {
  sections = [section(lights: 96, string: 1, floor: floor), section(lights: 96)]
  var scene = Scene { float: on_battery(10_000, sections), acts: [:halves, :halves] }
  _ = scene.float.show(scene.frame(1))
  scene
}

test "lights wait buffer by buffer, and then in the frame's order, whatever their floors" {
  var scene = crossed_halves(floor: each(0, 65_536))
  frame = scene.frame(2)
  expect waiting_in(edit scene.float, frame) == numbers(0, 16) + numbers(96, 110)
}

test "a change of priority counts for the next frame's waiting lights" {
  var scene = crossed_halves()
  scene.float.driver.set_priority(0, 1)
  frame = scene.frame(2)
  expect waiting_in(edit scene.float, frame) == numbers(96, 126)
}

test "a light that waits keeps its color, and one that draws no more doesn't wait" {
  (red, green, blue) = (Color { red: 65_535 }, Color { green: 65_535 }, Color { blue: 65_535 })
  var float = on_battery(5000, [section(lights: 104)])
  _ = float.show(List.filled(8, red) + List.filled(48, blue) + List.filled(48, white))
  next = List.filled(8, green) + List.filled(48, white) + List.filled(48, blue)
  expect waiting_in(edit float, next) == numbers(8, 35)
  expect float.engine.history[0][0][..35]
    == List.filled(8, Levels { green: 255 }) + List.filled(27, Levels { blue: 255 })
}

// Returns a scene whose frame 2 will be bridged, and will have this refill late. The two buffers
// that a pass starts with aren't refills, and each buffer takes four calls.
fn late_in_frame_two(max_resends: Size) -> Scene {
  var scene = match each(0..4) {
    0 => chase(12_700)
    1 => skirt_and_emblem()
    2 => jump(4000)
    else => jump(3000)
  }

  scene.float = Rig.new(scene.float.plan, max_resends)
  _ = scene.float.show(scene.frame(1))
  scene.float.engine.history.clear()
  buffers = scene.float.driver.wiring.longest_string().ceil_div(8)
  scene.float.engine.stall(4 * (each(0, buffers) + each(2..buffers)), 500us)
  scene
}

test "a bridged frame completes safely, whichever refill is late" {
  set_time_limit(120s)
  var scene = late_in_frame_two(8)
  report = scene.float.show(scene.frame(2))
  expect report.was_bridged and report.resends == 1
  expect scene.float.lights() == scene.float.driver.levels
  expect_no_overload(scene.float)
}

test "the frame after one that's given up on is safe, whichever refill was late" {
  set_time_limit(120s)
  var scene = late_in_frame_two(0)
  expect scene.float.show(scene.frame(2)) fails TooLate { max_resends: 0 }
  expect scene.float.show(scene.frame(3)).resends == 0
  expect scene.float.lights() == scene.float.driver.levels
  expect_no_overload(scene.float)
}
