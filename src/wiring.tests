const branches = [
  Branch { name: "wing", limit_ma: 500, fed_by: "battery" },
  Branch { name: "battery", limit_ma: 900 },
  Branch { name: "tip", limit_ma: 100, fed_by: "wing" },
]

const sections = [
  Section { string: 15, lights: 2, branch: "wing" },
  Section { string: 0, lights: 1, branch: "battery" },
  Section { string: 15, lights: 1, branch: "tip" },
]

test "sections follow each other in a frame, and along their own strings" {
  float = Wiring.new(branches, sections)
  expect float.light_count == 4
  expect float.string_lengths == [1, 0, 0, 0, 0, 0, 0, 0, 0, 0, 0, 0, 0, 0, 0, 3]
  expect float.spans[2] == Span { first: 3, end: 4, string: 15, position: 2 }
}

test "a branch carries the current of everything beyond it" {
  draw = Draw { idle_ua: 1000, red_ua: 100, green_ua: 10, blue_ua: 1 }
  float = Wiring.new(branches, sections, draw)
  lights = [Levels { red: 1 }, Levels { green: 2 }, Levels { red: 4 }, Levels { blue: 3 }]
  expect float.circuits.map(circuit => (circuit.name, float.current_ua(circuit, lights)))
    == [("tip", 1003), ("wing", 3123), ("battery", 4523)]
}

test "names have to be unique and known" {
  expect Wiring.new([branches[1], branches[1]], []) fails :duplicate_branch("battery")
  expect Wiring.new(branches[..1], []) fails :unknown_branch("battery")
  expect Wiring.new(branches[..2], sections) fails :unknown_branch("tip")
}

test "a loop is refused, by the name of a branch that's in it" {
  ring = Branch { name: "battery", limit_ma: 900, fed_by: "wing" }
  expect Wiring.new([branches[2], branches[0], ring], []) fails :feeds_itself("wing")
  expect Wiring.new([Branch { ..ring, fed_by: "battery" }], []) fails :feeds_itself("battery")
}

test "a limit that no dimming could meet is refused" {
  fuse = [Branch { name: "fuse", limit_ma: 50 }]
  expect Wiring.new(fuse, [Section { string: 0, lights: 50, branch: "fuse" }]) succeeds
  expect Wiring.new(fuse, [
    Section { string: 0, lights: 51, branch: "fuse" },
  ]) fails :overloaded_when_dark("fuse")
}

fn refusal(given: [Branch]) -> Text {
  _ = Wiring.new(given, sections[..1]) catch e { return "{e}" }
  panic("it was accepted")
}

test "a refusal names its branch" {
  wing = Branch { name: "wing", limit_ma: 500 }
  expect refusal([wing, wing]) == "two branches are named wing"
  expect refusal([]) == "no branch is named wing"
  expect refusal([Branch { ..wing, fed_by: "wing" }]) == "the branch wing feeds itself"
  expect refusal([Branch { ..wing, limit_ma: 1 }])
    == "the branch wing is over its limit with all its lights dark"
}

// It has to finish within a test's limit on steps, so don't give it a time limit instead.
test "a daisy chain of 5,000 branches is accepted without delay" {
  chain = List.filled_by(5000, number => Branch {
    name: "{number}",
    limit_ma: 100,
    fed_by: if number > 0 { "{number - 1}" } else { none },
  })

  expect Wiring.new(chain, []).circuits[0].name == "4999"
}

test "an idle current that's too large to count is refused like any other" {
  huge = List.filled(32_769, Section { string: 0, lights: u32.max_value(), branch: "battery" })
  draw = Draw { idle_ua: 65_535 }
  expect Wiring.new([branches[1]], huge, draw) fails :overloaded_when_dark("battery")
}
