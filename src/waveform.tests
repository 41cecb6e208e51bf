import random

// The green, red and blue bytes of all the strings at one position.
type Row = [[u8; 16]; 3]

const dark_row: Row = [[0; 16]; 3]

fn encoded(rows: [Row]) -> List<u16> {
  var all_slots = List<u16>()
  for chunk in rows.chunks(64) {
    var batch = [Levels { red: 0x5a }; 1024], words = [u16(0x5a5a); 1536]
    var slots = [u16(0x5a5a); 4608]
    for position, row in chunk {
      for string in 0..16 {
        batch[64 * string + position] = Levels {
          green: row[0][string],
          red: row[1][string],
          blue: row[2][string],
        }
      }
    }

    transpose(batch, chunk.size, edit words)
    make_pulses(words, edit slots)
    all_slots.extend(slots[..72 * chunk.size])
  }

  all_slots
}

// One string's wire, worked out a bit at a time with no transposition.
fn plain_wire(rows: [Row], string: Int) -> List<Bool> {
  var wire = List<Bool>()
  for row in rows {
    for plane in row {
      for bit in reverse 0..8 { wire.extend([true, (plane[string] >> bit) & 1 == 1, false]) }
    }
  }

  wire
}

test "a row, worked by hand" {
  var row = dark_row
  row[0][0] = 0b1000_0000
  row[0][15] = 0b1100_0000
  row[2][4] = 0b0000_0001
  slots = encoded([row])
  expect slots[..9] == [0xffff, 0x8001, 0, 0xffff, 0x8000, 0, 0xffff, 0, 0]
  expect slots[69..] == [0xffff, 0x0010, 0]
}

fn expect_plain_wires(rows: [Row]) {
  slots = encoded(rows)
  for string in 0..16 {
    expect slots.map(slot => (slot >> string) & 1 == 1) == plain_wire(rows, string)
  }
}

test "each wire carries just its own string's bits" (rows: List<Row>) { expect_plain_wires(rows) }

test "rows are encoded on both sides of each vector's end" {
  var rng = random.new(1), rows = List.filled(each(21, 22, 42, 43, 64, 65), dark_row)
  for edit row in rows {
    for byte in 0..48 { row[byte / 16][byte % 16] = u8(rng.below(256)) }
  }

  expect_plain_wires(rows)
}
