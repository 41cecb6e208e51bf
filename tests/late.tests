// What the strings show when refills are late.
import ../floatlights { Branch, Color, Levels, Section, TooLate }
import ./rig { Plan, Rig }

// One string of 32 lights, which takes four buffers.
fn garland(limit_ma: u32, max_resends: Size = 8) -> Rig {
  branches = [Branch { name: "fuse", limit_ma }]
  sections = [Section { string: 3, lights: 32, branch: "fuse" }]
  var float = Rig.new(Plan { branches, sections }, max_resends)
  _ = float.show([Color {}; 32])
  float.engine.history.clear()
  float
}

// The first refill's call comes after this many others.
const calls_before_refill = 8

test "a late refill is followed by the same frame again" {
  var float = garland(5000)
  float.engine.stall(calls_before_refill, 250us)

  // If the resend rounded this color again, the carried half would make it a 2.
  expect float.show([Color { red: 257 + 129 }; 32]).resends == 1
  expect float.engine.history.map(picture => picture[3].count(light => light.red == 1)) == [16, 32]
  expect float.engine.fault() is none
}

test "a processor that's always too slow is reported, and can recover" {
  var float = garland(5000, 2)
  float.engine.refill_time = 300us
  frame = [Color.from_levels(0, 0, 9); 32]
  expect float.show(frame) fails TooLate { max_resends: 2 }
  expect float.engine.history.size == 3
  float.engine.refill_time = 20us
  expect float.show(frame).resends == 0
  expect float.lights() == [Levels { blue: 9 }; 32] and float.engine.fault() is none
}
