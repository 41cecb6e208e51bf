// How quickly dimmed sections climb back.
import random
import ../floatlights { Branch, Color, Driver, RiseOutOfRange, TooLate }
import ./rig { Plan, Rig, expect_no_overload, white }
import ./small_floats { frame_of, on_battery, red_levels, section }

const dark = Color {}

// Shows a frame that has one color for each section, and returns their scales.
fn scales_after(edit float: Rig, colors: [Color]) -> List<Int> {
  _ = float.show(frame_of(colors))
  float.driver.scales.map(scale => Int(scale))
}

// White trim and a strobe, which has just flashed.
fn after_a_flash(rise: Int) -> Rig {
  var float = on_battery(5000, [section(), section()])
  float.driver.set_rise(rise)
  expect scales_after(edit float, [white, white]) == [25_958, 25_958]
  float
}

test "if the rise is left alone, scales follow every beat" {
  var float = on_battery(5000, [section(), section()])
  expect float.driver.rise == 65_536
  for _ in 0..2 {
    expect scales_after(edit float, [white, white]) == [25_958, 25_958]
    expect scales_after(edit float, [white, dark]) == [51_915, 51_915]
  }
}

test "a dimmed section climbs by the rise, and falls at once" {
  var float = on_battery(5000, [section(), section()])
  float.driver.set_rise(10_000)
  scales = [25_958, 35_958, 45_958, 51_915, 51_915, 25_958]
  reds: [u8; 6] = [101, 139, 179, 202, 202, 101]
  for step, strobe in [white, dark, dark, dark, dark, white] {
    expect float.show(frame_of([white, strobe])).dimmed_sections == 2
    expect float.driver.scales == [scales[step]; 2] and red_levels(float)[0] == reds[step]
  }
}

test "a change of rise counts from the next frame" {
  var float = on_battery(5000, [section(), section()])
  float.driver.set_rise(256)
  scales = [25_958, 26_214, 25_958, 26_214]
  reds: [u8; 4] = [101, 101, 101, 102]
  for step, strobe in [white, dark, white, dark] {
    expect scales_after(edit float, [white, strobe]) == [scales[step]; 2]
    expect red_levels(float)[0] == reds[step]
  }

  float.driver.set_rise(1)
  expect scales_after(edit float, [white, dark]) == [26_215, 26_215]
  float.driver.set_rise(65_536)
  expect float.driver.scales == [26_215, 26_215]
  expect scales_after(edit float, [white, dark]) == [51_915, 51_915]
}

test "a running driver's first rise climbs from the scales that it had" {
  var float = after_a_flash(rise: 65_536)
  float.driver.set_rise(100)
  expect scales_after(edit float, [white, dark]) == [26_058, 26_058]
}

test "a change of rise sends nothing, and keeps the carried errors" {
  var float = on_battery(5000, [section()])
  glow = frame_of([Color { red: 129 }])
  _ = float.show(glow)
  float.engine.history.clear()
  float.driver.set_rise(1)
  _ = float.show(glow)
  expect red_levels(float) == [1] and float.engine.history.size == 1
}

test "a resend isn't a step" {
  var float = after_a_flash(rise: 10_000)
  float.engine.stall(8, 500us)
  expect float.show(frame_of([white, dark])).resends == 1
  expect float.driver.scales == [35_958, 35_958]
  expect_rest_of_climb(edit float)
}

test "a frame that's given up on is a step" {
  var float = after_a_flash(rise: 10_000)
  float.engine.refill_time = 300us
  expect float.show(frame_of([white, dark])) fails TooLate { .. }
  expect float.driver.scales == [35_958, 35_958]
  float.engine.refill_time = 20us
  expect_rest_of_climb(edit float)
}

fn expect_rest_of_climb(edit float: Rig) {
  for scale in [45_958, 51_915, 51_915] {
    expect scales_after(edit float, [white, dark]) == [scale, scale]
  }

  expect scales_after(edit float, [white, white]) == [25_958, 25_958]
  expect_no_overload(float)
}

test "a frame isn't a step if the strings couldn't even be blanked" {
  var float = on_battery(5000, [section(), section()])
  float.driver.set_rise(1)
  float.engine.refill_time = 300us
  expect float.show(frame_of([white, white])) fails TooLate { .. }
  float.engine.refill_time = 20us
  expect scales_after(edit float, [white, dark]) == [51_915, 51_915]
}

test "a bridged frame is one step, and is safe wherever a refill is late" {
  var float = after_a_flash(rise: 10_000)
  float.engine.stall(each(0..200), 500us)
  expect float.show(frame_of([white, dark])).was_bridged
  expect float.driver.scales == [35_958, 35_958] and red_levels(float) == [139, 0]
  expect_no_overload(float)
}

test "a lower priority climbs into the room that a higher one leaves" {
  var float = on_battery(10_000, [section(priority: 1), section()])
  float.driver.set_rise(5000)
  expect scales_after(edit float, [white, white]) == [65_536, 40_607]
  for skirt in [45_607, 50_607, 54_742] {
    expect scales_after(edit float, [Color.from_levels(200, 200, 200), white]) == [65_536, skirt]
  }
}

test "a section that was below its floor climbs from the floor" {
  var float = on_battery(3000, [section(floor: 20_000), section(floor: 20_000)])
  float.driver.set_rise(4000)
  expect float.show(frame_of([white, white])).sections_below_floor == 2
  expect float.driver.scales == [15_164, 15_164]
  for scale in [24_000, 28_000, 30_327] {
    expect float.show(frame_of([white, dark])).sections_below_floor == 0
    expect float.driver.scales == [scale, scale]
  }
}

test "room that a slow climb leaves isn't handed to other sections" {
  var float = Rig.new(Plan {
    branches: [
      Branch { name: "battery", limit_ma: 8000 },
      Branch { name: "crown", limit_ma: 3000, fed_by: "battery" },
    ],
    sections: [section(branch: "crown", priority: 1), section()],
  })

  float.driver.set_rise(1000)
  expect scales_after(edit float, [white, white]) == [31_355, 53_200]
  expect scales_after(edit float, [Color.from_levels(128, 128, 128), white]) == [32_355, 53_200]
}

test "a section that's within all its limits is at full scale at once" {
  var float = after_a_flash(rise: 1)
  expect float.show(frame_of([Color.from_levels(200, 200, 200), dark])).dimmed_sections == 0
  expect float.driver.scales == [65_536, 65_536] and red_levels(float) == [200, 0]
}

test "so is one that has room with the lower priorities at their floors" {
  var float = on_battery(5000, [section(priority: 1), section()])
  float.driver.set_rise(1)
  expect scales_after(edit float, [white, white]) == [51_915, 0]
  expect scales_after(edit float, [Color.from_levels(128, 128, 128), white]) == [65_536, 1]
}

test "a float of less than a block has its room judged like any other" {
  var float = on_battery(800, [section(lights: 16, priority: 1), section(lights: 15, string: 1)])
  float.driver.set_rise(1000)
  _ = float.show([white; 31])
  frame = List.filled(16, Color.from_levels(128, 128, 128)) + List.filled(15, white)
  for scale in [1000, 2000] {
    _ = float.show(frame)
    expect float.driver.scales == [65_536, scale]
  }
}

test "a section climbs all the way to full scale if only a thinner branch's dimming makes room" {
  var float = Rig.new(Plan {
    branches: [
      Branch { name: "battery", limit_ma: 10_000 },
      Branch { name: "crown", limit_ma: 3000, fed_by: "battery" },
    ],
    sections: [section(branch: "crown", priority: each(0, 1)), section(), section()],
  })

  float.driver.set_rise(10_000)
  expect scales_after(edit float, [white, white, white]) == [31_355, 36_752, 36_752]
  for scale in [46_752, 56_752, 65_536] {
    report = float.show(frame_of([white, white, dark]))
    expect float.driver.scales == [31_355, scale, scale]
    expect report.dimmed_sections == if scale < 65_536 { 3 } else { 1 }
  }
}

test "a rise that's out of range is refused" {
  var float = after_a_flash(rise: 256)
  refused = each(0, -1, 65_537, Int.min_value(), Int.max_value())
  expect float.driver.set_rise(refused) fails RiseOutOfRange { .. }
  expect float.driver.rise == 256 and Driver.new(float.driver.wiring).rise == 65_536
}

test "no rise raises a scale, or overloads a branch in a frame that's cut short" (seed: u32) {
  var rng = random.new(seed)
  var plan = rig.random_plan(edit rng)
  if each(false, true) { rig.give_random_settings(edit rng, edit plan.sections) }
  var slowed = Rig.new(plan), unslowed = Rig.new(plan)
  for _ in 0..6 {
    slowed.driver.set_rise(rig.random_rise(edit rng))
    slowed.engine.stall(rng.below(40), 500us)
    frame = plan.random_frame(edit rng)
    expect slowed.show(frame).sections_below_floor == unslowed.show(frame).sections_below_floor
    for number, scale in slowed.driver.scales { expect scale <= unslowed.driver.scales[number] }
    expect slowed.lights() == slowed.driver.levels
  }

  expect_no_overload(slowed)
}
