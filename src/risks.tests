import ./wiring { Branch, Section, Wiring }

// Strings 0 and 1 have a fuse each, and two buffers' worth of lights. Each red level draws 1 mA.
fn two_fuses(first_limit_ma: u32) -> Layout {
  Layout.new(
    Wiring.new(
      [Branch { name: "thin", limit_ma: first_limit_ma }, Branch { name: "thick", limit_ma: 999 }],
      [
        Section { string: 0, lights: 16, branch: "thin" },
        Section { string: 1, lights: 16, branch: "thick" },
      ],
      Draw { idle_ua: 0, red_ua: 1000 },
    )
  )
}

// One light of each string draws 100 mA.
fn spark_at(position: Int) -> List<Levels> {
  List.filled_by(32, light => Levels { red: if light % 16 == position { 100 } else { 0 } })
}

fn has_risk(limit_ma: u32, from: Int, to: Int) -> Bool {
  layout = two_fuses(limit_ma)
  var risks = Risks.new(layout)
  _ = risks.find(layout, spark_at(from))
  risks.find(layout, spark_at(to))
}

// Only a spark that moves back into an earlier buffer can be lit twice.
test has_risk {
  199, 8, 7 => true
  200, 8, 7 => false
  100, 7, 8 => false
  100, 7, 0 => false
  100, 8, 8 => false
}

test "only the branch that a cut would overload is at risk" {
  layout = two_fuses(100)
  var risks = Risks.new(layout)
  _ = risks.find(layout, spark_at(8))
  expect risks.find(layout, spark_at(7))
  expect risks.is_at_risk == [true, false]
}

test "a frame is compared with what a frame that was given up on left" {
  layout = two_fuses(100)
  var risks = Risks.new(layout)
  _ = risks.find(layout, spark_at(7))
  risks.start_from(layout, spark_at(8))
  expect risks.find(layout, spark_at(7))
}
