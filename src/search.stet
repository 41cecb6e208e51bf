// Finds the highest cap on a branch's scales that keeps it within its limit.
//
// Rounding makes the current rise in steps, so that takes a search, and not a division. Each try is
// a pass over the branch's lights, so it pays to guess well. A bad guess only costs time.
import ./color { Scale, full_scale }

// After this many tries, the clues are ignored, and each try halves what's left.
const max_guesses = 12

// A cap, and the current with it.
pub data Reading { cap: Scale, ua: Int }

pub data Clues {
  guess: Scale,

  // How far the cap has to move, on average, to add 1 uA.
  cap_per_ua: F64,

  // Channel values that many of the lights seem to have, or 0. Those all step up at the same cap,
  // so the answer is likely to be just below one of their steps.
  common_values: [u16; 3],
}

// `current_at` has to be 0 at 0, and never fall as the cap rises.
pub inline fn highest_fit(
  room_ua: Size,
  ceiling: Scale,
  clues: Clues,
  current_at: fn(Scale) -> Int,
) -> Reading {
  // The low cap always fits, as darkness does. The high one doesn't, or is above the ceiling.
  var low = Reading { cap: 0, ua: 0 }, high: Int = ceiling + 1, high_ua: Int? = none
  var guess: Int = clues.guess, tries = 0, stride = 1
  while high - low.cap > 1 {
    decreases high - low.cap

    middle = (low.cap + high) / 2
    guess = guess.clamp(low.cap + 1, high - 1)
    step = clues.nearest_step(guess, low.cap, high)
    if step is some(at) { guess = max(at - 1, low.cap + 1) }
    cap: Scale = if tries < max_guesses { guess } else { middle }
    tries += 1

    ua = current_at(cap)
    is_flat = ua == low.ua or ua == high_ua
    if ua <= room_ua { low = Reading { cap, ua } } else { (high, high_ua) = (cap, ua) }
    if step == low.cap + 1 {
      guess = low.cap + 1
    } else if low.cap > 0 and high_ua is some(top_ua) {
      share = if is_flat { 0.5 } else { F64(room_ua - low.ua) / F64(top_ua - low.ua) }
      guess = low.cap + (F64(high - low.cap) * share + 0.5).to_int_clamped(0, full_scale)
    } else {
      stride = max(clues.stride((room_ua - ua).abs()), if is_flat { 2 * stride } else { 1 })
      guess = if ua <= room_ua { cap + stride } else { cap - stride }
    }
  }

  low
}

// Returns a cap near the guess, above `low` and up to `high`, at which a common value steps up.
inline fn Clues.nearest_step(self, guess: Int, low: Int, high: Int) -> Int? {
  for value in @common_values {
    if value == 0 { continue }
    level = (guess * value / full_scale + 128) / 257
    step = ((257 * level + 1) * full_scale).ceil_div(value)
    if low < step <= high { return step }
  }

  none
}

// Returns how far to move the cap to get just past an answer that's this much current away. Between
// the steps of common values, the current rises far more slowly than its average.
inline fn Clues.stride(self, gap_ua: Int) -> Int {
  overshoot = if @common_values == [0, 0, 0] { 1.25 } else { 3.0 }
  (F64(gap_ua) * @cap_per_ua * overshoot + 1.0).to_int_clamped(1, full_scale)
}
