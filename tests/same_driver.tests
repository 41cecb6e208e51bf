// Runs the driver beside the plain one, and compares all that a caller or an engine can see.
import random
import ../bench/parade/show
import ../dma { Buffer, Dma }
import ../floatlights { Branch, Color, Draw, Driver, Report, Section, Setting, TooLate, Wiring }
import ./calls { Call }
import ./plain_driver { PlainDriver }
import ./rig { give_random_settings, random_rise, random_setting, white }

// Each transfer takes the last of `cuts`, if there is one, and stops after that many buffers.
type Recorder { cuts: List<Int>, calls: List<Call> = [], filled: Size = 0 }

Recorder is Dma {
  fn fill(edit self, buffer: Buffer, slots: [u16]) {
    @calls.push(:fill(buffer, copy slots))
    @filled += 1
  }

  fn link(edit self, buffer: Buffer) { @calls.push(:link(buffer)) }
  fn unlink(edit self, buffer: Buffer) { @calls.push(:unlink(buffer)) }
  fn start(edit self) { @calls.push(:start) }

  fn wait_for(edit self, buffer: Buffer) -> Dma.wait_for {
    @calls.push(:wait_for(buffer))
    if @cuts.last() is some(cut) and @filled >= cut { :stopped } else { :playing_other }
  }

  fn wait_for_stop(edit self) -> Size {
    @calls.push(:wait_for_stop)
    _ = @cuts.pop()
    replace(edit @filled, 0)
  }

  fn pause(edit self, duration: Duration) { @calls.push(:pause(duration)) }
}

type Pair { fast: Driver, plain: PlainDriver }

fn Pair.new(float: Wiring, max_resends: Size = 8) -> Pair {
  Pair { fast: Driver.new(float, max_resends), plain: PlainDriver.new(float, max_resends) }
}

// Returns the report that both drivers gave, or none if both gave up.
fn Pair.show(edit self, frame: [Color], cuts: List<Int> = []) -> Report? {
  var engine = Recorder { cuts }, plain_engine = Recorder { cuts }
  var report: Report? = none, plain_report: Report? = none
  with Dma = edit engine {
    { report = @fast.show(frame) } catch TooLate(_) {}
  }

  with Dma = edit plain_engine {
    { plain_report = @plain.show(frame) } catch TooLate(_) {}
  }

  expect @fast.scales == @plain.scales
  expect @fast.levels == @plain.levels
  expect report == plain_report
  expect engine.calls == plain_engine.calls
  report
}

fn Pair.set(edit self, section: Int, setting: Setting) {
  @fast.set_priority(section, setting.priority)
  @fast.set_floor(section, setting.floor)
  @plain.settings[section] = setting
}

fn Pair.set_rise(edit self, rise: Int) {
  @fast.set_rise(rise)
  @plain.rise = rise
}

fn one_of(edit rng: random.Rng, choices: [Int]) -> Int { choices[rng.below(choices.size)] }

// Sections are empty, tiny or several vectors long, and often share a string or a branch with the
// one before. Limits run from barely enough for dark lights to ample.
fn random_float(edit rng: random.Rng, has_settings: Bool) -> Wiring {
  most_ua = one_of(edit rng, [2, 100, 100, 65_536])
  weights = List.filled_by(3, _ => u16(rng.below(most_ua)))
  draw = Draw { red_ua: weights[0], green_ua: weights[1], blue_ua: weights[2] }
  var carried = List.filled(1 + rng.below(7), 0)
  var sections = List<Section>(), string = rng.below(16), branch = 0
  for _ in 0..1 + rng.below(9) {
    if rng.below(2) == 0 { string = (string + one_of(edit rng, [1, 8, 15])) % 16 }
    if rng.below(3) > 0 { branch = rng.below(carried.size) }
    lights = one_of(edit rng, [0, 7, 31, 63, 90, 150]) + rng.below(4)
    sections.push(Section { string, lights: u32(lights), branch: "{branch}" })
    carried[branch] += lights
  }

  var branches = List<Branch>()
  for number in reverse 0..carried.size {
    feeder = rng.below(number + 1)
    fed_by: Text? = if feeder < number { "{feeder}" } else { none }
    if feeder < number { carried[feeder] += carried[number] }
    percent = one_of(edit rng, [0, 1, 15, 25, 25, 26, 40, 50, 99, 100])
    each_ua = 255 * weights.sum(ua => Int(ua)) * percent / 100 + draw.idle_ua
    limit_ma = u32((carried[number] * each_ua).ceil_div(1000))
    branches.push(Branch { name: "{number}", limit_ma, fed_by })
  }

  rng.shuffle(edit branches)
  if has_settings { give_random_settings(edit rng, edit sections) }
  Wiring.new(branches, sections, draw)
}

fn random_color(edit rng: random.Rng, top: Int = 65_536) -> Color {
  Color { red: u16(rng.below(top)), green: u16(rng.below(top)), blue: u16(rng.below(top)) }
}

// Repaints stretches of a frame. Those of one color make the current rise in large steps.
fn repaint(edit rng: random.Rng, edit frame: [Color]) {
  var style = 0, solid = Color {}
  stretch = one_of(edit rng, [5, 60, 10_000])
  for light in 0..frame.size {
    if light == 0 or rng.below(stretch) == 0 {
      (style, solid) = (rng.below(8), random_color(edit rng))
    }

    frame[light] = match style {
      0 => Color {}
      1 => white
      2 => solid
      3 => Color { ..random_color(edit rng), green: solid.green }
      4 => random_color(edit rng, 600)
      5 => random_color(edit rng)
      else => frame[light]
    }
  }
}

// Shows frames on a random float, some of which are resent or given up on. Before each, `change`
// may alter both drivers.
fn expect_agreement(seed: u32, has_settings: Bool, change: fn(edit random.Rng, edit Pair)) {
  var rng = random.new(seed)
  float = random_float(edit rng, has_settings)
  var pair = Pair.new(float, rng.below(3)), frame = List.filled(float.light_count, Color {})
  pieces = float.longest_string() / 8 + 1
  for _ in 0..8 {
    change(edit rng, edit pair)
    if rng.below(4) > 0 { repaint(edit rng, edit frame) }
    (count, latest) = (one_of(edit rng, [0, 0, 1, 2, 4]), one_of(edit rng, [20, pieces * 3 / 2]))
    _ = pair.show(frame, List.filled_by(count, _ => rng.below(latest)))
  }
}

test "the drivers agree on any float, through resends and abandoned frames" (seed: u32) {
  expect_agreement(seed, each(false, true), (_, _) => {})
}

test "the drivers agree as settings come and go between frames" (seed: u32) {
  expect_agreement(seed, false, (edit rng, edit pair) => {
    has_settings = rng.below(3) > 0
    for section in 0..pair.plain.settings.size {
      pair.set(section, if has_settings { random_setting(edit rng) } else { Setting {} })
    }
  })
}

test "the drivers agree as the rise and the settings change between frames" (seed: u32) {
  has_settings = each(false, true)
  expect_agreement(seed, has_settings, (edit rng, edit pair) => {
    if rng.below(2) == 0 { pair.set_rise(random_rise(edit rng)) }
    if has_settings {
      pair.set(rng.below(pair.plain.settings.size), random_setting(edit rng))
    }
  })
}

// Here rounding is a large part of the current, so the limiter's model is as wrong as it can be.
test "the drivers agree on limits of a few levels, with colors on the edge of one" (seed: u32) {
  var rng = random.new(seed), branches = List<Branch>(), sections = List<Section>()
  for number in 0..1 + rng.below(4) {
    fed_by: Text? = if number > 0 { "{rng.below(number)}" } else { none }
    branches.push(Branch { name: "{number}", limit_ma: u32(rng.below(40 / (number + 1))), fed_by })
    sections.push(Section { string: number, lights: u32(rng.below(4)), branch: "{number}" })
  }

  if each(false, true) { give_random_settings(edit rng, edit sections) }
  draw = Draw { idle_ua: 0, red_ua: 1000, green_ua: 1000, blue_ua: 1000 }
  float = Wiring.new(branches, sections, draw)
  var pair = Pair.new(float), frame = List.filled(float.light_count, Color {})
  for _ in 0..10 {
    for span in float.spans {
      value = u16(257 * rng.below(6) + one_of(edit rng, [0, 1, 256]))
      frame[span.first..span.end].fill(Color { red: value, green: value, blue: value })
    }

    _ = pair.show(frame)
  }
}

test "the drivers agree on each scene of the parade" {
  set_time_limit(120s)
  float = show.wiring(has_settings: each(false, true))
  var pair = Pair.new(float), frame = List.filled(float.light_count, Color {})
  var reports = List<Report>()
  for scene in 12..20 {
    for step in 124..126 {
      show.paint(float, scene * show.frames_per_scene + step, edit frame)
      report = pair.show(frame, if scene == 13 { [40] } else { [] }) else panic("both gave up")
      reports.push(report)
    }
  }

  expect reports.any(report => report.dimmed_sections == 0)
  expect reports.any(report => report.dimmed_sections > 0 and report.was_bridged)
  expect reports.any(report => report.resends > 0)
}

// Its sums would overflow lanes of 16 or 32 bits.
test "the drivers agree on one very long, very hungry section" {
  set_time_limit(120s)
  lights = 20_011
  float = Wiring.new(
    [Branch { name: "all", limit_ma: 1_000_000_000 }],
    [Section { string: 9, lights: u32(lights), branch: "all" }],
    Draw { red_ua: 65_535, green_ua: 65_535, blue_ua: 65_534 },
  )

  var pair = Pair.new(float), frame = List.filled(lights, white)
  for dark in [0, lights - 1] {
    frame.fill(white)
    frame[dark] = Color {}
    expect pair.show(frame) is some(report) and report.dimmed_sections == 1
  }
}
