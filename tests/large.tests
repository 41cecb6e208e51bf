// These have to finish within a test's limit on steps, so don't give them a time limit instead.
import ../floatlights { Branch, Driver, Section, Wiring }

type Shape = separate | star | tree | chain

fn Shape.feeder(self, number: Int) -> Text? {
  if number == 0 { return none }
  match self {
    :separate => none
    :star => "0"
    :tree => "{number / 2}"
    :chain => "{number - 1}"
  }
}

// The work for each branch may grow with its distance from the supply, and with nothing else.
test "a large float of any shape is set up without delay" {
  shape = each(Shape.all)
  count = if shape is :chain { 5000 } else { 250_000 }
  branches = List.filled_by(count, number => {
    Branch { name: "{number}", limit_ma: 100, fed_by: shape.feeder(number) }
  })

  sections = [Section { string: 0, lights: 1, branch: "{count - 1}" }]
  expect Driver.new(Wiring.new(branches.reversed(), sections)).wiring.circuits.size == count
}
