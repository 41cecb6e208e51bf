part of pass

// Whether a place will be filled by one of a batch's stretches, after the first few.
spec fn is_to_come(layout: Layout, number: Int, done: Int, place: Int) -> Bool {
  0 <= number < layout.batches.size and 0 <= done and any at in done..layout.batches[number].size {
    stretch = layout.stretches[layout.batches[number][at]]
    stretch.place <= place < stretch.place + stretch.count
  }
}

pub proof fn batch_has(layout: Layout, lights: [Levels], number: Int, string: Int, row: Int) {
  require 0 <= string < 16, 0 <= row < 64
  claim batch_of(layout, lights, number)[64 * string + row]
    == layout.wiring.levels_at(lights, string, 64 * number + row)
}

pub proof fn stretch_is_in_its_batch(layout: Layout, lights: [Levels], index: Int) {
  require 0 <= index < layout.stretches.size, lights.size == layout.light_count

  spec stretch = layout.stretches[index]
  claim every offset in 0..stretch.count {
    batch_of(layout, lights, stretch.batch)[stretch.place + offset]
      == lights[stretch.first + offset]
  } by {
    wiring.light_is_at_its_place(layout.wiring, stretch.first + offset)
  }
}

// A place that no stretch fills is past its string's end. If that isn't about to be cleared, the
// batch before left it dark.
proof fn place_is_dark_or_to_come(layout: Layout, lights: [Levels], number: Int, place: Int) {
  require 0 <= number < layout.batches.size, 0 <= place < 1024

  spec length = layout.string_lengths[place / 64]
  claim is_to_come(layout, number, 0, place)
    or (batch_of(layout, lights, number)[place] == Levels {}
      and ((length - 64 * number).abs() < 64
        or (number > 0 and batch_of(layout, lights, number - 1)[place] == Levels {})))

  (string, row) = (place / 64, place % 64)
  batch_has(layout, lights, number, string, row)
  wiring.place_has_its_light(layout.wiring, string, 64 * number + row)
  if layout.wiring.light_at(string, 64 * number + row) is some(light) {
    index = layout.stretch_of(light)
    stretch = layout.stretches[index]
    prove stretch.batch == number and stretch.place + light - stretch.first == place
    prove layout.batches[number].has(index)
  } else if number > 0 {
    batch_has(layout, lights, number - 1, string, row)
    wiring.place_has_its_light(layout.wiring, string, 64 * (number - 1) + row)
  }
}
