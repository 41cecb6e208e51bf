// Simulates a transfer engine and the sixteen strings on its wires, in simulated time.
//
// The engine protects nobody: it plays an old buffer again if a link tells it to. It only notes
// that as a fault.

pub module

import ./dma { Buffer, Dma }
import ./src/chain { Chain }
import ./src/color
import ./src/pulses
import ./src/waveform { string_count }

const ns_per_second = 1_000_000_000
const shortest_slot_ns = ns_per_second / dma.slots_per_second
const longest_slot_ns = ns_per_second.ceil_div(dma.slots_per_second)

// If the engine's timing didn't suit the lights, every pulse would be measured, and show its fault.
const can_skip_measuring =
  chain.accepts_slots(shortest_slot_ns) and chain.accepts_slots(longest_slot_ns)

pub type Levels = color.Levels
pub type SignalFault = chain.SignalFault

// Something that a driver must never cause.
pub type Fault =
  | stale_buffer(Buffer)  // It was played again without a refill.
  | filled_while_playing(Buffer)
  | started_while_playing
  | never_stops  // The driver waited for an engine whose buffers are linked in a ring.
  | bad_signal(Int, SignalFault)  // On the string with this number.

// What the lights show at one moment, as a list for each string.
pub type Picture = List<List<Levels>>

type BufferState { slots: List<u16> = [], is_linked: Bool = false, is_fresh: Bool = false }

pub type Simulator {
  // If `keeps_history` is set, a picture is added a slot after any string takes in a frame.
  pub keeps_history: Bool = false,
  pub history: List<Picture> = [],

  // How long the processor takes to refill a buffer.
  pub refill_time: Duration = 20us,
  chains: List<Chain>,
  buffers: [BufferState; 2] = [BufferState {}, BufferState {}],
  playing: Buffer? = none,
  next_slot: Size = 0,

  // A buffer of whole lights in regular pulses changes nothing that can be seen while it plays. So
  // the strings aren't given its slots, but only its bytes, once it ends.
  is_deferred: Bool = false,
  deferred_bytes: pulses.Decoded = [[0; 24]; string_count],
  buffers_played: Size = 0,
  slots_elapsed: Size = 0,
  has_just_latched: Bool = false,
  call_count: Size = 0,
  stalls: Map<Int, Duration> = Map(),
  engine_fault: Fault? = none,
}

// Takes the number of lights on each string. They all start out dark.
pub fn Simulator.new(lengths: [Size; string_count]) -> Simulator {
  Simulator { chains: lengths.map(length => Chain.new(length)) }
}

// Takes the processor away for a while, as an interrupt would, once the driver has made this many
// more calls. It makes four calls for each refill. The engine plays on meanwhile.
pub fn Simulator.stall(edit self, after_calls: Size, duration: Duration) {
  @stalls.get_or_insert(@call_count + after_calls, 0us) += duration
}

pub fn Simulator.picture(self) -> Picture { @chains.map(string => copy string.shown) }

// Returns the engine's first fault, or else a string's, or none if all has gone well.
pub fn Simulator.fault(self) -> Fault? {
  if @engine_fault is not none { return @engine_fault }
  for number, string in @chains {
    if string.first_fault is some(fault) { return :bad_signal(number, fault) }
  }

  none
}

pub fn Simulator.elapsed(self) -> Duration { 1us * (ns_after(@slots_elapsed) / 1000) }

pub Simulator is Dma {
  fn fill(edit self, buffer: Buffer, slots: [u16]) {
    @begin_call()
    if @playing == buffer { @note(:filled_while_playing(buffer)) }

    // Until the refill ends, the buffer is part old and part new.
    @buffers[Int(buffer)].is_fresh = false
    @run_for(@refill_time)
    if @playing == buffer { @catch_up() }
    @buffers[Int(buffer)].slots.clear()
    @buffers[Int(buffer)].slots.extend(slots)
    @buffers[Int(buffer)].is_fresh = true
  }

  fn link(edit self, buffer: Buffer) {
    @begin_call()
    @buffers[Int(buffer)].is_linked = true
  }

  fn unlink(edit self, buffer: Buffer) {
    @begin_call()
    @buffers[Int(buffer)].is_linked = false
  }

  fn start(edit self) {
    @begin_call()
    if @playing is not none { @note(:started_while_playing) }
    @catch_up()
    @buffers_played = 0
    @begin_buffer(:ping)
  }

  fn wait_for(edit self, buffer: Buffer) -> Dma.wait_for {
    @begin_call()
    if @playing == buffer { @finish_buffer() }
    if @playing is none { :stopped } else { :playing_other }
  }

  fn wait_for_stop(edit self) -> Size {
    @begin_call()
    if @playing is not none and @buffers.all(buffer => buffer.is_linked) {
      @note(:never_stops)
      @catch_up()
      @playing = none
    }

    // They aren't in a ring, so at most two are left to play.
    @finish_buffer()
    @finish_buffer()
    @buffers_played
  }

  fn pause(edit self, duration: Duration) {
    @begin_call()
    @run_for(duration)
  }
}

fn Simulator.begin_call(edit self) {
  if @stalls.swap_remove(@call_count) is some(duration) { @run_for(duration) }
  @call_count += 1
}

fn Simulator.run_for(edit self, duration: Duration) { @run(slots_in(duration)) }

fn Simulator.finish_buffer(edit self) {
  buffer = @playing else return
  slots_left = @buffers[Int(buffer)].slots.size - @next_slot

  // Even a buffer that was never filled takes a slot to end.
  @run(max(slots_left, 1))
}

fn Simulator.run(edit self, slots: Int) {
  var left = slots
  while left > 0 {
    decreases left

    skipped = if @playing is some(buffer) {
      @skip_pulses(buffer, left)
    } else {
      @skip_silence(left)
    }

    if skipped == 0 { @tick() }
    left -= max(skipped, 1)
  }
}

// Lets up to `most` slots pass at once if the buffer can be deferred, and returns how many did.
fn Simulator.skip_pulses(edit self, buffer: Buffer, most: Size) -> Size {
  if @next_slot == 0 { @try_deferring(buffer) }
  if not @is_deferred { return 0 }
  size = @buffers[Int(buffer)].slots.size
  count = min(most, size - @next_slot)
  @next_slot += count
  @slots_elapsed += count
  if @next_slot < size { return count }

  now = ns_after(@slots_elapsed)
  last_gap_ns = [now - ns_after(@slots_elapsed - 2), now - ns_after(@slots_elapsed - 1)]
  for number, edit string in @chains {
    string.take_lights(@deferred_bytes[number], size / pulses.slots_per_light, last_gap_ns)
  }

  @is_deferred = false
  @end_buffer(buffer)
  count
}

fn Simulator.try_deferring(edit self, buffer: Buffer) {
  @is_deferred = can_skip_measuring
    and not @has_just_latched
    and @chains.all(string => string.is_between_lights())
    and pulses.decode(@buffers[Int(buffer)].slots, edit @deferred_bytes)

  // The low before its first pulse may still have been wrong.
  if @is_deferred {
    for edit string in @chains { string.end_gap() }
  }
}

// Gives the strings the slots that a deferred buffer has played, before a misuse cuts it short.
fn Simulator.catch_up(edit self) {
  buffer = @playing else return
  if not replace(edit @is_deferred, false) { return }
  @slots_elapsed -= @next_slot
  for slot in 0..@next_slot { @hold(@buffers[Int(buffer)].slots[slot], 1) }
}

// Lets up to `most` slots pass at once, as long as no string would react, and returns how many did.
fn Simulator.skip_silence(edit self, most: Size) -> Size {
  var count = most
  for string in @chains {
    if string.quiet_ns() is some(ns) { count = min(count, ns / longest_slot_ns) }
  }

  if count > 0 { @hold(0, count) }
  count
}

// Lets one slot's time pass.
fn Simulator.tick(edit self) { @hold(@play_slot(), 1) }

fn Simulator.hold(edit self, wires: u16, slots: Size) {
  ns = ns_after(@slots_elapsed + slots) - ns_after(@slots_elapsed)
  @slots_elapsed += slots
  var has_latched = false
  for string in 0..string_count {
    if @chains[string].hold((wires >> string) & 1 == 1, ns) { has_latched = true }
  }

  // A string whose last bit was a 1 falls silent a slot after the others, so it latches 0.4 us
  // later. That's far less than real lights differ by, and counts as the same moment.
  if @keeps_history and @has_just_latched and not has_latched { @history.push(@picture()) }
  @has_just_latched = has_latched
}

// Moves the engine on by one slot, and returns the wires' levels during it.
fn Simulator.play_slot(edit self) -> u16 {
  buffer = @playing else return 0
  state = @buffers[Int(buffer)]

  // The slot is only missing if the buffer was shortened as it played, which has been noted.
  wires = state.slots.get(@next_slot) else 0
  @next_slot += 1
  if @next_slot >= state.slots.size { @end_buffer(buffer) }
  wires
}

fn Simulator.end_buffer(edit self, buffer: Buffer) {
  @buffers_played += 1
  if @buffers[Int(buffer)].is_linked { @begin_buffer(buffer.other()) } else { @playing = none }
}

fn Simulator.begin_buffer(edit self, buffer: Buffer) {
  if not @buffers[Int(buffer)].is_fresh { @note(:stale_buffer(buffer)) }
  @buffers[Int(buffer)].is_fresh = false
  @playing = buffer
  @next_slot = 0
}

fn Simulator.note(edit self, fault: Fault) {
  if @engine_fault is none { @engine_fault = fault }
}

// Whole seconds are taken out first, or the product would overflow after an hour.
fn ns_after(slots: Size) -> Int {
  (seconds, rest) = (slots / dma.slots_per_second, slots % dma.slots_per_second)
  seconds * ns_per_second + rest * ns_per_second / dma.slots_per_second
}

// Rounds up. Whole seconds are taken out first here too.
fn slots_in(duration: Duration) -> Int {
  (seconds, rest) = (duration.micros() / 1_000_000, duration.micros() % 1_000_000)
  seconds * dma.slots_per_second + (rest * dma.slots_per_second).ceil_div(1_000_000)
}
