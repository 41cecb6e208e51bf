// What the strings show when refills are late.
import random
import ../floatlights { Color, Driver, Levels, TooLate }
import ./rig { Rig, expect_no_overload, refusal, white }
import ./small_floats { on_battery, section }

// One string of 32 lights, which takes four buffers, and has been blanked.
fn garland(limit_ma: u32, max_resends: Size = 8) -> Rig {
  var float = on_battery(limit_ma, [section(lights: 32, string: 3)], max_resends)
  _ = float.show([Color {}; 32])
  float.engine.history.clear()
  float
}

// The first refill's call comes after this many others.
const calls_before_refill = 8

test "a late refill is followed by the same frame again" {
  var float = garland(5000)
  float.engine.stall(calls_before_refill, 250us)

  // If the resend rounded this color again, the carried half would make it a 2.
  expect float.show([Color { red: 257 + 129 }; 32]).resends == 1
  expect float.engine.history.map(picture => picture[3].count(light => light.red == 1)) == [16, 32]
  expect float.engine.fault() is none
}

test "a refill that's months late is resent like any other" {
  var float = garland(5000)
  float.engine.stall(calls_before_refill, 60 * 24h)
  expect float.show([Color.from_levels(0, 0, 9); 32]).resends == 1
  expect float.lights() == [Levels { blue: 9 }; 32] and float.engine.fault() is none
}

test "a processor that's always too slow is reported, and can recover" {
  var float = garland(5000, 2)
  float.engine.refill_time = 300us
  frame = [Color.from_levels(0, 0, 9); 32]
  expect float.show(frame) fails TooLate { max_resends: 2 }
  expect float.engine.history.size == 3
  float.engine.refill_time = 20us
  expect float.show(frame).resends == 0
  expect float.lights() == [Levels { blue: 9 }; 32] and float.engine.fault() is none
}

fn white_half(first: Int) -> List<Color> {
  List.filled_by(32, light => if first <= light < first + 16 { white } else { Color {} })
}

test "half of one frame beside half of the next doesn't overload a fuse" {
  // The fuse can carry either half, but not both.
  var float = garland(1000)
  expect float.show(white_half(16)).dimmed_sections == 0
  float.engine.stall(each(0..32), 500us)
  expect float.show(white_half(0)).dimmed_sections == 0
  expect float.lights() == float.driver.levels
  expect_no_overload(float)
}

test "a new driver is safe with the lights that the last one left on" {
  var float = garland(1000)
  _ = float.show(white_half(16))
  float.driver = Driver.new(float.driver.wiring)
  float.engine.stall(each(0..36), 500us)
  _ = float.show(white_half(0))
  expect float.lights() == float.driver.levels
  expect_no_overload(float)
}

test "a driver that gives up on blanking lights nothing until it has blanked" {
  var float = garland(1000)
  _ = float.show(white_half(16))
  before = float.lights()
  float.driver = Driver.new(float.driver.wiring, 1)
  float.engine.refill_time = 300us
  for _ in 0..2 {
    expect float.show(white_half(0)) fails TooLate { max_resends: 1 }
    expect float.lights() == before
  }

  float.engine.refill_time = 20us
  float.engine.stall(each(0..36), 500us)
  _ = float.show(white_half(0))
  expect float.lights() == float.driver.levels and float.lights()[0].red == 255
  expect_no_overload(float)
}

// Returns a new float whose blanking will have one late refill, and whose first frame another.
fn late_twice(max_resends: Size) -> Rig {
  var float = on_battery(10_000, [section()], max_resends)

  // Taking over the engine is 4 calls, a try that's cut short here is 11, and a whole one is 52.
  float.engine.stall(4 + calls_before_refill, 500us)
  float.engine.stall(4 + 11 + 52 + calls_before_refill, 500us)
  float
}

test "the blanking and the first frame share one allowance of resends" {
  var patient = late_twice(max_resends: 2), hasty = late_twice(max_resends: 1)
  expect patient.show([white; 100]).resends == 2
  expect patient.engine.history.map(picture => picture[0].count(light => light.red == 255))
    == [0, 0, 16, 100]
  expect refusal(() => { _ = hasty.show([white; 100]) })
    == "gave up on a frame after late refills (max_resends is 1)"
}

test "any float stays within its limits through stalls and abandoned frames" (seed: u32) {
  var rng = random.new(seed)
  plan = rig.random_plan(edit rng)
  var float = Rig.new(plan, rng.below(3))
  for _ in 0..6 {
    for _ in 0..rng.below(6) { float.engine.stall(rng.below(40), 1us * rng.below(700)) }
    before = float.lights()
    float.engine.history.clear()
    is_complete = {
      _ = float.show(plan.random_frame(edit rng))
      true
    } catch TooLate(_) {
      false
    }

    if is_complete { expect float.lights() == float.driver.levels }
    expect_no_overload(float)

    // On its way, no light shows anything but its old color or its new one.
    for picture in float.engine.history {
      for number, light in plan.in_frame_order(picture) {
        expect light == before[number] or light == float.driver.levels[number]
      }
    }
  }
}
