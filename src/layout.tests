import ./wiring { Branch, Section }

fn bird() -> Layout {
  Layout.new(
    Wiring.new(
      [
        Branch { name: "tail", limit_ma: 400, fed_by: "battery" },
        Branch { name: "spare", limit_ma: 1, fed_by: "battery" },
        Branch { name: "battery", limit_ma: 900 },
        Branch { name: "wing", limit_ma: 500, fed_by: "battery" },
        Branch { name: "plume", limit_ma: 100, fed_by: "tail" },
        Branch { name: "torch", limit_ma: 50 },
      ],
      [
        Section { string: 2, lights: 30, branch: "wing" },
        Section { string: 7, lights: 0, branch: "torch" },
        Section { string: 2, lights: 40, branch: "wing" },
        Section { string: 3, lights: 5, branch: "wing" },
        Section { string: 2, lights: 10, branch: "plume" },
      ],
    )
  )
}

test "each branch in use comes just before those that it feeds" {
  nodes = bird().nodes
  expect nodes.map(node => node.room_ua / 1000) == [815, 390, 90, 425, 50]
  expect nodes.map(node => node.feeder) == [none, 0, 1, 0, none]
  expect nodes.map(node => node.end) == [4, 3, 3, 4, 5]
}

// The circuits are the plume, the tail, the spare, the wing, the battery and the torch.
test "each circuit in use knows its node" { expect bird().circuit_nodes == [2, 1, none, 3, 0, 4] }

test "sections are joined into runs, and cut where a batch ends" {
  layout = bird()
  expect layout.runs.map(run => (run.first, run.end)) == [(75, 85), (0, 70), (70, 75)]
  expect layout.stretches == [
    Stretch { first: 75, node: 2, batch: 1, place: 2 * 64 + 6, count: 10 },
    Stretch { first: 0, node: 3, batch: 0, place: 2 * 64, count: 64 },
    Stretch { first: 64, node: 3, batch: 1, place: 2 * 64, count: 6 },
    Stretch { first: 70, node: 3, batch: 0, place: 3 * 64, count: 5 },
  ]

  expect layout.stretches_through(0) == Indexes { first: 0, end: 4 }
  expect layout.stretches_through(1) == Indexes { first: 0, end: 1 }
}

// Returns how many branches a current passes through, or none if it goes round a loop. A feeder
// of 4 stands for none.
fn depth(feeders: [Int], branch: Int) -> Int? {
  var at = branch
  for steps in 0..=feeders.size {
    if at == feeders.size { return steps }
    at = feeders[at]
  }

  none
}

// The proofs don't say when wiring is refused, or that `Layout.new` passes its own check.
test "any four branches are laid out, unless they feed each other in a loop" {
  set_time_limit(120s)
  for choice in 0..625 {
    feeders = [choice % 5, choice / 5 % 5, choice / 25 % 5, choice / 125]
    branches = List.filled_by(4, number => Branch {
      name: "{number}",
      limit_ma: u32(10 + number),
      fed_by: if feeders[number] < 4 { "{feeders[number]}" } else { none },
    })

    if [0, 1, 2, 3].any(branch => depth(feeders, branch) is none) {
      expect Wiring.new(branches, []) fails :feeds_itself(_)
      continue
    }

    for in_use in 0..16 {
      sections = [0, 1, 2, 3]
        .filter(branch => (in_use >> branch) & 1 == 1)
        .map(branch => Section { string: 0, lights: 1, branch: "{branch}" })
      float = Wiring.new(branches, sections)
      expect Layout.new(float).nodes.size
        == float.circuits.count(circuit => not circuit.sections.is_empty())
    }
  }
}

test "a tree with a wrong feeder or end doesn't pass the check" {
  var nodes = bird().nodes
  expect is_depth_first(nodes)
  (number, feeder, end) = each((2, 0, 3), (3, 1, 4), (4, 0, 5), (1, 0, 2), (1, 0, 5))
  nodes[number] = Node { ..nodes[number], feeder, end }
  expect not is_depth_first(nodes)
}
