// The simulator with no shortcuts: every string measures every slot. The real one has to agree.
import ../dma { Buffer, Dma }
import ../simulator { Fault, Picture }
import ../src/chain { Chain }

type BufferState { slots: List<u16> = [], is_linked: Bool = false, is_fresh: Bool = false }

pub type PlainSimulator {
  pub keeps_history: Bool = false,
  pub history: List<Picture> = [],
  pub refill_time: Duration = 20us,
  chains: List<Chain>,
  buffers: [BufferState; 2] = [BufferState {}, BufferState {}],
  playing: Buffer? = none,
  next_slot: Size = 0,
  buffers_played: Size = 0,
  slots_elapsed: Size = 0,
  has_just_latched: Bool = false,
  call_count: Size = 0,
  stalls: Map<Int, Duration> = Map(),
  engine_fault: Fault? = none,
}

pub fn PlainSimulator.new(lengths: [Size; 16]) -> PlainSimulator {
  PlainSimulator { chains: lengths.map(length => Chain.new(length)) }
}

pub fn PlainSimulator.stall(edit self, after_calls: Size, duration: Duration) {
  @stalls.get_or_insert(@call_count + after_calls, 0us) += duration
}

pub fn PlainSimulator.picture(self) -> Picture { @chains.map(string => copy string.shown) }

pub fn PlainSimulator.fault(self) -> Fault? {
  if @engine_fault is not none { return @engine_fault }
  for number, string in @chains {
    if string.first_fault is some(fault) { return :bad_signal(number, fault) }
  }

  none
}

pub fn PlainSimulator.elapsed(self) -> Duration { 1us * (ns_after(@slots_elapsed) / 1000) }

pub PlainSimulator is Dma {
  fn fill(edit self, buffer: Buffer, slots: [u16]) {
    @begin_call()
    if @playing == buffer { @note(:filled_while_playing(buffer)) }

    @buffers[Int(buffer)].is_fresh = false
    @run_for(@refill_time)
    @buffers[Int(buffer)].slots = copy slots
    @buffers[Int(buffer)].is_fresh = true
  }

  fn link(edit self, buffer: Buffer) {
    @begin_call()
    @buffers[Int(buffer)].is_linked = true
  }

  fn unlink(edit self, buffer: Buffer) {
    @begin_call()
    @buffers[Int(buffer)].is_linked = false
  }

  fn start(edit self) {
    @begin_call()
    if @playing is not none { @note(:started_while_playing) }
    @buffers_played = 0
    @begin_buffer(:ping)
  }

  fn wait_for(edit self, buffer: Buffer) -> Dma.wait_for {
    @begin_call()
    if @playing == buffer { @finish_buffer() }
    if @playing is none { :stopped } else { :playing_other }
  }

  fn wait_for_stop(edit self) -> Size {
    @begin_call()
    if @playing is not none and @buffers.all(buffer => buffer.is_linked) {
      @note(:never_stops)
      @playing = none
    }

    @finish_buffer()
    @finish_buffer()
    @buffers_played
  }

  fn pause(edit self, duration: Duration) {
    @begin_call()
    @run_for(duration)
  }
}

fn PlainSimulator.begin_call(edit self) {
  if @stalls.swap_remove(@call_count) is some(duration) { @run_for(duration) }
  @call_count += 1
}

fn PlainSimulator.run_for(edit self, duration: Duration) {
  for _ in 0..(duration.micros() * dma.slots_per_second).ceil_div(1_000_000) { @tick() }
}

fn PlainSimulator.finish_buffer(edit self) {
  buffer = @playing else return
  slots_left = @buffers[Int(buffer)].slots.size - @next_slot

  for _ in 0..max(slots_left, 1) { @tick() }
}

fn PlainSimulator.tick(edit self) {
  wires = @play_slot()
  ns = ns_after(@slots_elapsed + 1) - ns_after(@slots_elapsed)
  @slots_elapsed += 1
  var has_latched = false
  for string in 0..16 {
    if @chains[string].hold((wires >> string) & 1 == 1, ns) { has_latched = true }
  }

  if @keeps_history and @has_just_latched and not has_latched { @history.push(@picture()) }
  @has_just_latched = has_latched
}

fn PlainSimulator.play_slot(edit self) -> u16 {
  buffer = @playing else return 0
  state = @buffers[Int(buffer)]

  wires = state.slots.get(@next_slot) else 0
  @next_slot += 1
  if @next_slot >= state.slots.size {
    @buffers_played += 1
    if state.is_linked { @begin_buffer(buffer.other()) } else { @playing = none }
  }

  wires
}

fn PlainSimulator.begin_buffer(edit self, buffer: Buffer) {
  if not @buffers[Int(buffer)].is_fresh { @note(:stale_buffer(buffer)) }
  @buffers[Int(buffer)].is_fresh = false
  @playing = buffer
  @next_slot = 0
}

fn PlainSimulator.note(edit self, fault: Fault) {
  if @engine_fault is none { @engine_fault = fault }
}

fn ns_after(slots: Size) -> Int { slots * 1_000_000_000 / dma.slots_per_second }
