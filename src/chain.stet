// A simulated string of WS2812B lights, which reads its colors from the widths of pulses.
//
// Its times are the data sheet's, in nanoseconds. It shares none with the driver, so that a mistake
// in the driver's timing shows up here.
import ./color { Levels }

// After a low this long, the lights show what they've received, and wait for a new frame.
const latch_ns = 280_000

const bits_per_light = 24

// Something on a wire that real lights could misread.
pub type SignalFault =
  | bad_pulse(Int)  // The wire was high for this many nanoseconds, which is neither a 0 nor a 1.
  | bad_gap(Int)  // It was low for this many, which fits neither the bit nor the end of a frame.
  | partial_color(Int)  // A frame ended this many bits into a light's color.

pub type Chain {
  pub readonly shown: List<Levels>,
  pub readonly first_fault: SignalFault? = none,

  // What the lights will show at the end of the frame, as green, red and blue bytes.
  received: List<u8>,
  bit_count: Size = 0,
  recent_bits: u32 = 0,
  is_high: Bool = false,
  steady_ns: Int = 0,
}

// Returns a string whose lights are all off.
pub fn Chain.new(lights: Size) -> Chain {
  Chain { shown: List.filled(lights, Levels {}), received: List.filled(3 * lights, 0) }
}

// Holds the wire high or low for a while. Returns true if that made the lights show a new frame.
pub fn Chain.hold(edit self, is_high: Bool, ns: Int) -> Bool {
  require ns >= 0

  if is_high != @is_high {
    if is_high { @end_gap() } else { @end_pulse() }
    @is_high = is_high
    @steady_ns = 0
  }

  @steady_ns += ns
  if is_high or @steady_ns < latch_ns or @bit_count == 0 { return false }
  if @bit_count % bits_per_light != 0 { @note(:partial_color(@bit_count % bits_per_light)) }
  latch(@received, edit @shown)
  @bit_count = 0
  true
}

// Returns how long the wire could be held low with no effect, or none if it could be forever.
pub fn Chain.quiet_ns(self) -> Int? {
  if @is_high { 0 } else if @bit_count > 0 { latch_ns - 1 - @steady_ns } else { none }
}

// Whether a wire that's high for one or two slots of this length in every three is read, with no
// fault, as a 0 or a 1.
pub fn accepts_slots(ns: Int) -> Bool {
  bit_of_pulse(ns) == 0 and gap_fits(0, 2 * ns) and bit_of_pulse(2 * ns) == 1 and gap_fits(1, ns)
}

pub fn Chain.is_between_lights(self) -> Bool { not @is_high and @bit_count % bits_per_light == 0 }

// Stands in for the calls of `hold` that would send some whole lights in acceptable slots, starting
// between lights. `last_gap_ns` is how long the wire has been low at the end, after a 0 and a 1.
pub inline fn Chain.take_lights(edit self, bytes: [u8; 24], count: Int, last_gap_ns: [Int; 2]) {
  require 1 <= count <= 8

  first = @bit_count / 8
  kept = min(3 * count, @received.size - first)

  // A copy of a known size needs no call.
  if kept == 24 {
    @received[first..first + 24].copy_from(bytes)
  } else if kept > 0 {
    @received[first..first + kept].copy_from(bytes[..kept])
  }

  @bit_count += bits_per_light * count
  @recent_bits = bytes[3 * count - 1]
  @steady_ns = last_gap_ns[@recent_bits & 1]
}

simd fn latch(received: [u8], edit shown: [Levels]) {
  require received.size == 3 * shown.size

  for at in 0..shown.size {
    shown[at] = Levels {
      red: received[3 * at + 1],
      green: received[3 * at],
      blue: received[3 * at + 2],
    }
  }
}

table bit_of_pulse(high_ns: Int) -> u32? {
  250..=550 => 0
  650..=950 => 1
  else      => none
}

table gap_fits(bit: u32, low_ns: Int) -> Bool {
  0 | 700..=1000 => true
  1 | 300..=600  => true
  _ | _          => false
}

// Each light keeps the first 24 bits that reach it, and passes the rest on.
fn Chain.end_pulse(edit self) {
  bit = bit_of_pulse(@steady_ns) else return @note(:bad_pulse(@steady_ns))
  @recent_bits = (@recent_bits <<% 1) | bit
  @bit_count += 1
  light = @bit_count / bits_per_light - 1
  if @bit_count % bits_per_light == 0 and light < @shown.size {
    @received[3 * light..3 * light + 3].copy_from(@recent_bits.be_bytes()[1..])
  }
}

// Checks the low that the wire is rising from.
pub fn Chain.end_gap(edit self) {
  if @bit_count > 0 and not gap_fits(@recent_bits & 1, @steady_ns) { @note(:bad_gap(@steady_ns)) }
}

fn Chain.note(edit self, fault: SignalFault) {
  if @first_fault is none { @first_fault = fault }
}
