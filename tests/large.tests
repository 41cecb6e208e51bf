// These have to finish within a test's limit on steps, so don't give them a time limit instead.
import ../bench/engine { InstantEngine }
import ../dma { Dma }
import ../floatlights { Branch, Color, Driver, Section, Wiring }
import ./rig { white }

type Shape = separate | star | tree | chain

fn Shape.feeder(self, number: Int) -> Text? {
  if number == 0 { return none }
  match self {
    :separate => none
    :star => "0"
    :tree => "{number / 2}"
    :chain => "{number - 1}"
  }
}

// The work for each branch may grow with its distance from the supply, and with nothing else.
test "a large float of any shape is set up without delay" {
  shape = each(Shape.all)
  count = if shape is :chain { 5000 } else { 250_000 }
  branches = List.filled_by(count, number => {
    Branch { name: "{number}", limit_ma: 100, fed_by: shape.feeder(number) }
  })

  sections = [Section { string: 0, lights: 1, branch: "{count - 1}" }]
  expect Driver.new(Wiring.new(branches.reversed(), sections)).wiring.circuits.size == count
}

// The work for each branch at risk may grow with its own lights, but not with the whole string.
test "a long string of fuses that are all at risk is bridged without delay" {
  count = 10_000
  branches = List.filled_by(count, number => Branch { name: "{number}", limit_ma: 500 })
  sections = List.filled_by(count, number => Section { string: 0, lights: 16, branch: "{number}" })
  var driver = Driver.new(Wiring.new(branches, sections)), instant = InstantEngine.new()
  for lit_half in [1, 0] {
    frame = List.filled_by(16 * count, light => {
      if light / 8 % 2 == lit_half { white } else { Color {} }
    })

    report = with Dma = edit instant { driver.show(frame) }
    expect report.was_bridged == (lit_half == 0)
  }
}
