import ./wiring { Branch, Section, Wiring }

// Each level draws 1 mA, so the numbers below can be checked by eye.
const draw = Draw { idle_ua: 0, red_ua: 1000, green_ua: 1000, blue_ua: 1000 }

// A battery feeds a body and a wing, which have one red light each. Returns their scales.
fn scales_for(battery_ma: u32, wing_ma: u32, body: u16, wing: u16) -> [Scale; 2] {
  float = Wiring.new(
    [
      Branch { name: "battery", limit_ma: battery_ma },
      Branch { name: "wing", limit_ma: wing_ma, fed_by: "battery" },
    ],
    [
      Section { string: 0, lights: 1, branch: "battery" },
      Section { string: 1, lights: 1, branch: "wing" },
    ],
    draw,
  )

  var scales: [Scale; 2] = [0, 0]
  layout = Layout.new(float)
  var limiter = Limiter.new(layout)
  limiter.choose_scales(layout, [Color { red: body }, Color { red: wing }], edit scales)
  scales
}

// Returns the peak levels of the body and the wing, when both ask for level 200.
fn levels_for(battery_ma: u32, wing_ma: u32) -> List<u8> {
  asked = Color.from_levels(200, 0, 0)
  scales_for(battery_ma, wing_ma, asked.red, asked.red).map(scale => asked.peak(scale).red)
}

test "a frame that's exactly at its limits isn't dimmed" {
  expect scales_for(400, 200, 200 * 257, 200 * 257) == [full_scale, full_scale]
}

test "a color that's sometimes rounded up past the limit is dimmed" {
  [body, wing] = scales_for(999, 200, 0, 200 * 257 + 1)
  expect body == full_scale and wing == full_scale - 1
}

test "an overloaded battery dims all of its sections by the same factor" {
  [body, wing] = scales_for(150, 999, 200 * 257, 100 * 257)
  expect body == wing and body == full_scale / 2 + 1
}

test "the body isn't dimmed for an overload that dimming the wing has cured" {
  expect scales_for(250, 50, 200 * 257, 200 * 257)[0] == full_scale
  expect levels_for(250, 50) == [200, 50]
}

test "the body gets the current that the wing can't use, and then they dim together" {
  expect levels_for(170, 50) == [120, 50]
  expect levels_for(80, 50) == [40, 40]
  expect levels_for(0, 50) == [0, 0]
}
