// Sends bytes with the data sheet's nominal timing.
fn Chain.receive(edit self, bytes: [u8]) {
  for byte in bytes {
    for bit in reverse 0..8 {
      high_ns = if (byte >> bit) & 1 == 1 { 800 } else { 400 }
      _ = @hold(true, high_ns)
      _ = @hold(false, 1250 - high_ns)
    }
  }
}

test "lights take green, red and blue in turn, and show them after 280 us" {
  var chain = Chain.new(2)
  chain.receive([1, 2, 3, 4, 5, 6, 7, 8, 9])
  expect not chain.hold(false, 279_000)
  expect chain.shown == [Levels {}, Levels {}]
  expect chain.hold(false, 1000)
  expect chain.shown == [Levels { red: 2, green: 1, blue: 3 }, Levels { red: 5, green: 4, blue: 6 }]
  expect chain.first_fault is none
}

test "lights that a short frame doesn't reach keep their colors" {
  var chain = Chain.new(2)
  chain.receive([0, 0, 1, 0, 0, 2])
  _ = chain.hold(false, 280_000)
  chain.receive([0, 0, 3])
  _ = chain.hold(false, 280_000)
  expect chain.shown == [Levels { blue: 3 }, Levels { blue: 2 }]
}

test "a pulse that's neither a 0 nor a 1 is a fault" {
  var chain = Chain.new(1)
  width = each(249, 551, 649, 951)
  _ = chain.hold(true, width)
  _ = chain.hold(false, 500)
  expect chain.first_fault == :bad_pulse(width)
}

test "a pause that's too short to end a frame is a fault" {
  var chain = Chain.new(2)
  chain.receive([0, 0, 0])
  _ = chain.hold(false, 50_000)
  chain.receive([0, 0, 0])
  expect chain.first_fault == :bad_gap(50_850)
}

test "a frame that ends inside a color is a fault" {
  var chain = Chain.new(1)
  chain.receive([255])
  _ = chain.hold(false, 280_000)
  expect chain.first_fault == :partial_color(8) and chain.shown == [Levels {}]
}
