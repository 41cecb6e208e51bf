part of output

// Whether a light is in one of the first few stretches of a batch.
spec fn is_done(float: Layout, number: Int, done: Int, light: Int) -> Bool {
  0 <= number < float.batches.size
    and done <= float.batches[number].size
    and any at in 0..done { float.stretches[float.batches[number][at]].has(light) }
}

proof fn whole_batch_is_done(float: Layout, number: Int) {
  require 0 <= number < float.batches.size
  claim every light in 0..float.light_count {
    is_done(float, number, float.batches[number].size, light)
      == (64 * number <= float.wiring.position_of(light) < 64 * number + 64)
  } by {
    index = float.stretch_of(light)
    prove float.batches[float.stretches[index].batch].has(index)
  }
}

proof fn lights_are_on_rows(float: Layout) {
  claim every light in 0..float.light_count {
    0 <= float.wiring.position_of(light) < float.row_count
  } by {
    wiring.light_is_at_its_place(float.wiring, light)
  }
}
