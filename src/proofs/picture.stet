part of picture

// Whether a place will be filled by one of a batch's stretches, after the first few.
spec fn is_to_come(float: Layout, number: Int, done: Int, place: Int) -> Bool {
  0 <= number < float.batches.size and 0 <= done and any at in done..float.batches[number].size {
    stretch = float.stretches[float.batches[number][at]]
    stretch.place <= place < stretch.place + stretch.count
  }
}

pub proof fn batch_has(float: Layout, lights: [Levels], number: Int, string: Int, row: Int) {
  require 0 <= string < 16, 0 <= row < 64
  claim batch_of(float, lights, number)[64 * string + row]
    == float.wiring.levels_at(lights, string, 64 * number + row)
}

pub proof fn stretch_is_in_its_batch(float: Layout, lights: [Levels], index: Int) {
  require 0 <= index < float.stretches.size, lights.size == float.light_count

  spec stretch = float.stretches[index]
  claim every offset in 0..stretch.count {
    batch_of(float, lights, stretch.batch)[stretch.place + offset] == lights[stretch.first + offset]
  } by {
    wiring.light_is_at_its_place(float.wiring, stretch.first + offset)
  }
}

// A place that no stretch fills is past its string's end. If that isn't about to be cleared, the
// batch before left it dark.
proof fn place_is_dark_or_to_come(float: Layout, lights: [Levels], number: Int, place: Int) {
  require 0 <= number < float.batches.size, 0 <= place < 1024

  spec length = float.string_lengths[place / 64]
  claim is_to_come(float, number, 0, place)
    or (batch_of(float, lights, number)[place] == Levels {}
      and ((length - 64 * number).abs() < 64
        or (number > 0 and batch_of(float, lights, number - 1)[place] == Levels {})))

  (string, row) = (place / 64, place % 64)
  batch_has(float, lights, number, string, row)
  wiring.place_has_its_light(float.wiring, string, 64 * number + row)
  if float.wiring.light_at(string, 64 * number + row) is some(light) {
    index = float.stretch_of(light)
    stretch = float.stretches[index]
    prove stretch.batch == number and stretch.place + light - stretch.first == place
    prove float.batches[number].has(index)
  } else if number > 0 {
    batch_has(float, lights, number - 1, string, row)
    wiring.place_has_its_light(float.wiring, string, 64 * (number - 1) + row)
  }
}
