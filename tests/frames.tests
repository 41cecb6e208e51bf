// What the strings show when every refill is on time.
import random
import ../dma { Buffer, Dma }
import ../floatlights { Color, Draw, Levels }
import ./rig { Plan, Rig, random_plan, white }
import ./small_floats { on_battery, section }

test "sixteen strings of different lengths show just what was asked" {
  sections = List.filled_by(16, string => section(lights: u32(2 * string), string: string))
  var float = on_battery(20_000, sections)
  asked = List.filled_by(240, n => Levels { red: u8(n), green: u8(255 - n), blue: u8(n % 7) })
  report = float.show(asked.map(light => Color.from_levels(light.red, light.green, light.blue)))
  expect float.lights() == asked and float.engine.fault() is none
  expect report.dimmed_sections == 0 and report.resends == 0
}

test "a float with no lights shows an empty frame" {
  var float = Rig.new(Plan { branches: [], sections: [] })
  expect float.show([]).resends == 0 and float.engine.fault() is none
}

test "the hungriest possible lights are held to the tightest and the loosest limits" {
  draw = Draw { idle_ua: 65_000, red_ua: 65_535, green_ua: 65_535, blue_ua: 65_535 }
  (limit_ma, level) = each((u32(6500), u8(0)), (u32.max_value(), u8(255)))
  var float = on_battery(limit_ma, [section(string: 15)], draw: draw)
  for _ in 0..3 {
    _ = float.show([white; 100])
    expect float.lights() == [Levels { red: level, green: level, blue: level }; 100]
  }
}

test "a color between two levels counts as the higher one" {
  (limit_ma, scale, third) = each((u32(1200), 511, u8(0)), (u32(1237), 65_536, u8(1)))
  var float = on_battery(limit_ma, [section(lights: 1000)])
  for level in [0, 0, third] {
    _ = float.show([Color { red: 128, green: 128, blue: 128 }; 1000])
    expect float.driver.scales == [scale]
    expect float.lights() == [Levels { red: level, green: level, blue: level }; 1000]
  }
}

// A full buffer.
fn white_rows() -> List<u16> {
  List.filled_by(576, slot => if slot % 3 < 2 { u16(0xffff) } else { 0 })
}

test "a new driver lets the buffer that's playing end first" {
  var float = on_battery(500, [section(lights: 2)])
  with Dma = edit float.engine {
    Dma.fill(:ping, white_rows())
    Dma.start()
  }

  _ = float.show([Color.from_levels(0, 7, 0); 2])
  expect float.lights() == [Levels { green: 7 }; 2] and float.engine.fault() is none
}

test "a new driver stops an engine that was left playing its buffers in a ring" {
  var float = on_battery(500, [section(lights: 2)])
  with Dma = edit float.engine {
    for buffer in Buffer.all {
      Dma.fill(buffer, white_rows())
      Dma.link(buffer)
    }

    Dma.start()
  }

  _ = float.show([Color.from_levels(0, 7, 0); 2])
  expect float.lights() == [Levels { green: 7 }; 2] and float.engine.fault() is none
}

test "a new driver takes over an engine in any state, and lets it play nothing stale" {
  var float = on_battery(5000, [section(lights: 20)])
  is_linked = [each(false, true), each(false, true)]

  // The engine hasn't been started, or has had time to get into its first buffer or its second.
  (is_started, head_start) = each((false, 0us), (true, 0us), (true, 239us), (true, 300us))
  with Dma = edit float.engine {
    for number, buffer in Buffer.all {
      Dma.fill(buffer, white_rows())
      if is_linked[number] { Dma.link(buffer) }
    }

    if is_started { Dma.start() }
    Dma.pause(head_start)
  }

  expect float.show([Color.from_levels(0, 7, 0); 20]).resends == 0
  expect float.lights() == [Levels { green: 7 }; 20] and float.engine.fault() is none
}

test "any float shows the calculated colors, within its limits, and loses no light" (seed: u32) {
  var rng = random.new(seed)
  plan = random_plan(edit rng)
  var float = Rig.new(plan), owed = plan.section_of_each_light().map(_ => [0, 0, 0])
  for _ in 0..4 {
    frame = plan.random_frame(edit rng)
    _ = float.show(frame)
    lights = float.lights()
    expect lights == float.driver.levels and float.engine.fault() is none
    expect plan.overloaded(lights).is_empty()

    // One factor for the whole section has to account for every channel of every light.
    for light, number in plan.section_of_each_light() {
      scale = float.driver.scales[number]
      owed[light][0] += scale * frame[light].red / 65_536 - 257 * Int(lights[light].red)
      owed[light][1] += scale * frame[light].green / 65_536 - 257 * Int(lights[light].green)
      owed[light][2] += scale * frame[light].blue / 65_536 - 257 * Int(lights[light].blue)
      expect owed[light].all(amount => 0 <= amount < 257)
    }
  }
}

test "a section is only dimmed if it has to be, and no more than its fair share" (seed: u32) {
  var rng = random.new(seed)
  plan = random_plan(edit rng)
  frame = plan.random_frame(edit rng)
  var float = Rig.new(plan)
  report = float.show(frame)
  scales = float.driver.scales.map(scale => Int(scale))
  expect report.dimmed_sections == scales.count(scale => scale < 65_536)
  for number, section in plan.sections {
    own = scales[number]
    if own == 65_536 { continue }
    expect plan.could_overload(section, frame, scales.map(_ => 65_536))

    // It couldn't be brighter even if every brighter section came down to meet it.
    expect plan.could_overload(section, frame, scales.map(scale => if scale < own {
      scale
    } else {
      own + 1
    }))
  }

  // The errors that are now carried don't change the dimming.
  _ = float.show(frame)
  expect float.driver.scales.map(scale => Int(scale)) == scales
}
