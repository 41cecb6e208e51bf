test "a whole level is shown exactly, whatever is carried" (levels: Levels, start: Carry) {
  var carry = start
  color = Color.from_levels(levels.red, levels.green, levels.blue)
  expect color.dither(full_scale, edit carry) == levels
  expect carry == start and color.peak(full_scale) == levels
}

test "a quarter of a level lights up in one frame of four" {
  var carry = Carry {}, shown = List<u8>()
  for _ in 0..8 {
    shown.push(Color { green: 65 }.dither(full_scale, edit carry).green)
  }

  expect shown == [0, 0, 0, 1, 0, 0, 0, 1]
}

test "a fade never falls a whole level behind" (fade: List<(Color, Scale)>) {
  var carry = Carry {}, owed = [0, 0, 0]
  for (color, scale) in fade {
    levels = color.dither(scale, edit carry)
    owed[0] += scale * color.red / 65_536 - 257 * Int(levels.red)
    owed[1] += scale * color.green / 65_536 - 257 * Int(levels.green)
    owed[2] += scale * color.blue / 65_536 - 257 * Int(levels.blue)
    expect owed.all(amount => 0 <= amount < 257)
  }
}

test "the largest carry gives the peak" (color: Color, scale: Scale) {
  var carry = Carry { red: 256, green: 256, blue: 256 }
  expect color.dither(scale, edit carry) == color.peak(scale)
}
