// A simulated string of WS2812B lights, which reads its colors from the widths of pulses.
//
// Its times are the data sheet's, in nanoseconds. It shares none with the driver, so that a mistake
// in the driver's timing shows up here.
import ./color { Levels }

// After a low this long, the lights show what they've received, and wait for a new frame.
const latch_ns = 280_000

const bits_per_light = 24

// Something on a wire that real lights could misread.
pub type SignalFault =
  | bad_pulse(Int)  // The wire was high for this many nanoseconds, which is neither a 0 nor a 1.
  | bad_gap(Int)  // It was low for this many, which fits neither the bit nor the end of a frame.
  | partial_color(Int)  // A frame ended this many bits into a light's color.

pub type Chain {
  pub readonly shown: List<Levels>,
  pub readonly first_fault: SignalFault? = none,

  // What the lights will show at the end of the frame.
  received: List<Levels>,
  bit_count: Size = 0,
  recent_bits: u32 = 0,
  is_high: Bool = false,
  steady_ns: Int = 0,
}

// Returns a string whose lights are all off.
pub fn Chain.new(lights: Size) -> Chain {
  Chain { shown: List.filled(lights, Levels {}), received: List.filled(lights, Levels {}) }
}

// Holds the wire high or low for a while. Returns true if that made the lights show a new frame.
pub fn Chain.hold(edit self, is_high: Bool, ns: Size) -> Bool {
  if is_high != @is_high {
    if is_high { @end_gap() } else { @end_pulse() }
    @is_high = is_high
    @steady_ns = 0
  }

  @steady_ns += ns
  if is_high or @steady_ns < latch_ns or @bit_count == 0 { return false }
  if @bit_count % bits_per_light != 0 { @note(:partial_color(@bit_count % bits_per_light)) }
  @shown.copy_from(@received)
  @bit_count = 0
  true
}

table bit_of_pulse(high_ns: Int) -> u32? {
  250..=550 => 0
  650..=950 => 1
  else      => none
}

table gap_fits(bit: u32, low_ns: Int) -> Bool {
  0 | 700..=1000 => true
  1 | 300..=600  => true
  _ | _          => false
}

// Each light keeps the first 24 bits that reach it, and passes the rest on.
fn Chain.end_pulse(edit self) {
  bit = bit_of_pulse(@steady_ns) else return @note(:bad_pulse(@steady_ns))
  @recent_bits = (@recent_bits <<% 1) | bit
  @bit_count += 1
  light = @bit_count / bits_per_light - 1
  if @bit_count % bits_per_light == 0 and light < @received.size {
    [_, green, red, blue] = @recent_bits.be_bytes()
    @received[light] = Levels { red, green, blue }
  }
}

fn Chain.end_gap(edit self) {
  if @bit_count > 0 and not gap_fits(@recent_bits & 1, @steady_ns) { @note(:bad_gap(@steady_ns)) }
}

fn Chain.note(edit self, fault: SignalFault) {
  if @first_fault is none { @first_fault = fault }
}
