// Which sections give way on an overloaded branch, and how far.
import random
import ../floatlights { Branch, Color, Driver, Priority, Scale, Setting }
import ./rig {
  Plan, Rig, expect_no_overload, give_random_settings, random_plan, random_rise, refusal, white,
}
import ./small_floats { frame_of, on_battery, red_levels, section }

test "an emblem stays steady beside a strobe of lower priority" {
  var float = on_battery(10_000, [section(priority: 1), section()])
  _ = float.show([white; 200])
  expect float.driver.scales == [65_536, 40_607] and red_levels(float) == [255, 158]
  _ = float.show(frame_of([white, Color {}]))
  expect float.driver.scales == [65_536, 65_536]
}

test "sections of one priority are dimmed alike, as they are with none" {
  priority = each(-100, 0, 5, 100)
  var float = on_battery(10_000, [section(priority: priority), section(priority: priority)])
  _ = float.show([white; 200])
  expect float.driver.scales == [52_943, 52_943]
}

// The meter reads 32 lights at a time, so a smaller float is padded.
test "both limiters give exact scales to a float of about one block" {
  (lights, shared) = each((u32(15), 26_729), (u32(16), 25_958), (u32(17), 25_187))
  var float = on_battery(800, [section(lights: 16), section(lights: lights, string: 1)])
  frame = List.filled(16 + lights, white)
  _ = float.show(frame)
  expect float.driver.scales == [shared, shared]
  float.driver.set_priority(0, 1)
  _ = float.show(frame)
  expect float.driver.scales == [51_915, 0]
}

test "the next priority gives way once the lowest is at 0, even if that's dark" {
  var float = on_battery(5000, [section(), section(priority: -1)])
  report = float.show(frame_of([white, each(white, Color {})]))
  expect float.driver.scales == [51_915, 0]
  expect report.dimmed_sections == 2 and report.sections_below_floor == 0
}

test "a higher priority gives way before a lower one's floor does" {
  var float = on_battery(5000, [section(priority: 1), section(floor: 16_384)])
  expect float.show([white; 200]).sections_below_floor == 0
  expect float.driver.scales == [35_467, 16_384]
}

test "floors that don't fit give way to one cap, whatever their priorities" {
  (limit_ma, emblem, skirt, below) =
    each((u32(4000), 24_673, 16_384, 1), (u32(2000), 9510, 9510, 2))
  var float = on_battery(limit_ma, [section(priority: 1, floor: 32_768), section(floor: 16_384)])
  expect float.show([white; 200]).sections_below_floor == below
  expect float.driver.scales == [emblem, skirt]
}

test "a cap goes on down past the floor of one section of its priority" {
  var float = on_battery(12_000, [section(priority: 1), section(floor: 49_152), section()])
  _ = float.show([white; 300])
  expect float.driver.scales == [65_536, 49_152, 11_823]
}

test "a section only gives way for the branches that it draws through" {
  (limit_ma, skirt) = each((u32(8000), 52_943), (u32(10_000), 65_536))
  var float = Rig.new(Plan {
    branches: [
      Branch { name: "battery", limit_ma },
      Branch { name: "crown", limit_ma: 3000, fed_by: "battery" },
    ],
    sections: [
      section(branch: "crown", priority: 2),
      section(branch: "crown", priority: 1),
      section(),
    ],
  })

  _ = float.show([white; 300])
  expect float.driver.scales == [30_327, 0, skirt]
}

test "a change of priority is bridged and keeps the carried errors, wherever a refill is late" {
  var float = Rig.new(Plan {
    branches: [
      Branch { name: "battery", limit_ma: 10_000 },
      Branch { name: "cell", limit_ma: 1000 },
    ],
    sections: [section(), section(priority: 1), section(string: 1, branch: "cell")],
  })

  frame = frame_of([white, white, Color { red: 129 }])
  _ = float.show(frame)
  expect red_levels(float) == [158, 255, 0]
  float.engine.history.clear()
  float.driver.set_priority(1, -1)
  expect float.driver.scales == [40_607, 65_536, 65_536]

  // Each pass has 25 buffers, which take four calls each. A stall before the first two of them, or
  // after the last, makes no refill late.
  stalled_call = each(0..200)
  float.engine.stall(stalled_call, 500us)
  report = float.show(frame)
  expect report.was_bridged and report.resends == Int(6 <= stalled_call % 100 < 98)
  expect red_levels(float) == [255, 158, 1]
  expect float.engine.history.all(picture => picture[0].all(light => light.red >= 158))
  expect_no_overload(float)
}

test "a running driver can be given its first setting, and lose its last" {
  var float = on_battery(10_000, [section(), section()])
  _ = float.show([white; 200])
  float.driver.set_floor(0, 65_536)
  _ = float.show([white; 200])
  expect float.driver.scales == [65_536, 40_607]
  float.driver.set_floor(0, 0)
  _ = float.show([white; 200])
  expect float.driver.scales == [52_943, 52_943]
}

test "a change is to one setting, of one section, on one driver" {
  var float = on_battery(10_000, [section(priority: 7, floor: 9), section()])
  (priority, floor) = (each(-100, 100), each(0, 65_536))
  float.driver.set_priority(0, priority)
  expect float.driver.setting(0) == Setting { priority, floor: 9 }
  float.driver.set_floor(0, floor)
  expect float.driver.setting(0) == Setting { priority, floor }
  expect float.driver.setting(1) == Setting { priority: 0, floor: 0 }
  expect Driver.new(float.driver.wiring).setting(0) == Setting { priority: 7, floor: 9 }
}

test "a value out of range, or a section that doesn't exist, is refused" {
  var float = on_battery(10_000, [section(priority: 7, floor: 9), section()])
  (priority, floor, missing) = each((101, 65_537, 2), (-101, -1, -1))
  expect float.driver.set_priority(0, priority) fails :priority_out_of_range(_)
  expect float.driver.set_floor(0, floor) fails :floor_out_of_range(_)
  expect float.driver.set_priority(missing, 0) fails :unknown_section(_)
  expect float.driver.set_floor(missing, 0) fails :unknown_section(_)
  expect float.driver.setting(missing) fails :unknown_section(_)
  expect float.driver.setting(0) == Setting { priority: 7, floor: 9 }

  // Nor can a Section hold them.
  expect Priority.of(priority) is none and Scale.of(floor) is none
}

test "a refused setting says what was wrong" {
  var float = on_battery(10_000, [section()])
  expect refusal(() => float.driver.set_priority(1, 0)) == "there's no section 1"
  expect refusal(() => float.driver.set_priority(0, 101))
    == "the priority 101 isn't from -100 to 100"
  expect refusal(() => float.driver.set_floor(0, 65_537)) == "the floor 65537 isn't from 0 to 65536"
  expect refusal(() => float.driver.set_rise(0)) == "the rise 0 isn't from 1 to 65536"
}

test "no section is dimmed before its turn, or goes below a floor that fits" (seed: u32) {
  var rng = random.new(seed)
  var plan = random_plan(edit rng)
  give_random_settings(edit rng, edit plan.sections)
  frame = plan.random_frame(edit rng)
  var float = Rig.new(plan)
  _ = float.show(frame)
  scales = float.driver.scales.map(scale => Int(scale))
  for number, own in plan.sections {
    expect not plan.could_overload(own, frame, scales)
    lower_at_floors = plan.sections.map(other => if other.priority < own.priority {
      Int(other.floor)
    } else {
      65_536
    })

    expect scales[number] == 65_536 or plan.could_overload(own, frame, lower_at_floors)
    floors = plan.sections.map(other => Int(other.floor))
    expect scales[number] >= own.floor or plan.could_overload(own, frame, floors)
  }
}

test "with no floors, the colors of lower priorities don't change a section's scale" (seed: u32) {
  var rng = random.new(seed)
  var plan = random_plan(edit rng)
  give_random_settings(edit rng, edit plan.sections)
  for edit each in plan.sections { each.floor = 0 }
  priority = plan.sections[0].priority
  var float = Rig.new(plan), repainted = Rig.new(plan)
  rise = each(65_536, random_rise(edit rng))
  float.driver.set_rise(rise)
  repainted.driver.set_rise(rise)
  for _ in 0..4 {
    var frame = plan.random_frame(edit rng)
    _ = float.show(frame)
    other = plan.random_frame(edit rng)
    for light, number in plan.section_of_each_light() {
      if plan.sections[number].priority < priority { frame[light] = other[light] }
    }

    _ = repainted.show(frame)
    for number, scale in repainted.driver.scales {
      expect scale == float.driver.scales[number] or plan.sections[number].priority < priority
    }
  }
}
