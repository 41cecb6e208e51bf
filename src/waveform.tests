fn encoded(rows: [Row]) -> List<u16> {
  var slots = List.filled(rows.size * 72, u16(0x5a5a))
  encode(rows, edit slots)
  slots
}

// One string's wire, worked out a bit at a time with no transposition.
fn plain_wire(rows: [Row], string: Int) -> List<Bool> {
  var wire = List<Bool>()
  for row in rows {
    for plane in row {
      for bit in reverse 0..8 { wire.extend([true, (plane[string] >> bit) & 1 == 1, false]) }
    }
  }

  wire
}

test "a row, worked by hand" {
  var row = dark_row
  row[0][0] = 0b1000_0000
  row[0][15] = 0b1100_0000
  row[2][4] = 0b0000_0001
  slots = encoded([row])
  expect slots[..9] == [0xffff, 0x8001, 0, 0xffff, 0x8000, 0, 0xffff, 0, 0]
  expect slots[69..] == [0xffff, 0x0010, 0]
}

test "each wire carries just its own string's bits" (rows: List<Row>) {
  slots = encoded(rows)
  for string in 0..16 {
    expect slots.map(slot => (slot >> string) & 1 == 1) == plain_wire(rows, string)
  }
}
