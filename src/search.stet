// Finds the highest cap on a branch's scales that keeps it within its limit.
//
// Rounding makes the current rise in steps, so that takes a search, and not a division. Each try is
// a pass over the branch's lights, so it pays to guess well. A bad guess only costs time.
import ./color { Scale, full_scale }

// After this many tries, the clues are ignored, and each try halves what's left.
const max_guesses = 12

// A cap, and the current with it.
pub data Reading { cap: Scale, ua: Int }

pub data Clues {
  guess: Scale,

  // How far the cap has to move, on average, to add 1 uA.
  cap_per_ua: F64,

  // Channel values that many of the lights seem to have, or 0. Those all step up at the same cap,
  // so the answer is likely to be just below one of their steps.
  common_values: [u16; 3],
}

// The caller measures the current at each cap that `next_cap` gives, and passes it to `record`. The
// current has to be 0 at 0, and never fall as the cap rises.
pub type Search {
  pub readonly room_ua: Size,

  // The low cap always fits, as darkness does. The high one doesn't, or is above the ceiling.
  pub readonly low: Reading = Reading { cap: 0, ua: 0 },
  pub readonly high: Int,
  high_ua: Int? = none,
  clues: Clues,
  guess: Int,
  step: Int? = none,
  stride: Int = 1,
  tries: Int = 0,
}
  claim @low.cap < @high <= full_scale + 1

pub inline fn Search.new(room_ua: Size, ceiling: Scale, clues: Clues) -> Search {
  claim result.room_ua == room_ua and result.high == ceiling + 1
  claim result.low.cap == 0 and result.low.ua == 0

  Search { room_ua, high: ceiling + 1, clues, guess: clues.guess }
}

// Once this is true, `low` is the answer.
pub inline fn Search.is_done(self) -> Bool { @high - @low.cap <= 1 }

internal inline fn Search.next_cap(edit self) -> Scale {
  proved require not @is_done()
  claim @low.cap < result < @high
  claim @room_ua == old @room_ua and @low == old @low and @high == old @high

  @guess = @guess.clamp(@low.cap + 1, @high - 1)
  @step = @clues.nearest_step(@guess, @low.cap, @high)
  if @step is some(at) { @guess = max(at - 1, @low.cap + 1) }
  cap: Scale = if @tries < max_guesses { @guess } else { (@low.cap + @high) / 2 }
  @tries += 1
  cap
}

internal inline fn Search.record(edit self, cap: Scale, ua: Int) {
  proved require @low.cap < cap < @high
  claim @room_ua == old @room_ua
  claim if ua <= @room_ua {
    @low == Reading { cap, ua } and @high == old @high
  } else {
    @low == old @low and @high == cap
  }

  is_flat = ua == @low.ua or ua == @high_ua
  if ua <= @room_ua { @low = Reading { cap, ua } } else { (@high, @high_ua) = (cap, ua) }
  if @step == @low.cap + 1 {
    @guess = @low.cap + 1
  } else if @low.cap > 0 and @high_ua is some(top_ua) {
    share = if is_flat { 0.5 } else { F64(@room_ua - @low.ua) / F64(top_ua - @low.ua) }
    @guess = @low.cap + (F64(@high - @low.cap) * share + 0.5).to_int_clamped(0, full_scale)
  } else {
    @stride = max(@clues.stride((@room_ua - ua).abs()), if is_flat { 2 * @stride } else { 1 })
    @guess = if ua <= @room_ua { cap + @stride } else { cap - @stride }
  }
}

// Returns a cap near the guess, above `low` and up to `high`, at which a common value steps up.
inline fn Clues.nearest_step(self, guess: Int, low: Int, high: Int) -> Int? {
  for value in @common_values {
    if value == 0 { continue }
    level = (guess * value / full_scale + 128) / 257
    step = ((257 * level + 1) * full_scale).ceil_div(value)
    if low < step <= high { return step }
  }

  none
}

// Returns how far to move the cap to get just past an answer that's this much current away. Between
// the steps of common values, the current rises far more slowly than its average.
inline fn Clues.stride(self, gap_ua: Int) -> Int {
  overshoot = if @common_values == [0, 0, 0] { 1.25 } else { 3.0 }
  (F64(gap_ua) * @cap_per_ua * overshoot + 1.0).to_int_clamped(1, full_scale)
}
