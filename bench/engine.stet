// An engine that takes each buffer without waiting, so that a benchmark times only the driver.
import ../dma { Buffer, Dma, slots_per_buffer }

pub type InstantEngine {
  buffers: [[u16; slots_per_buffer]; 2] = [[0; slots_per_buffer]; 2],
  filled: Size = 0,
  stops_after: Size? = none,
}

pub fn InstantEngine.new() -> InstantEngine { InstantEngine {} }

// Makes a refill of the next transfer late, so that the engine stops after this many buffers.
pub fn InstantEngine.run_dry(edit self, after_buffers: Size) { @stops_after = after_buffers }

// Returns a sum of what the buffers hold. Printing it keeps the compiler from dropping the fills.
pub fn InstantEngine.checksum(self) -> Int { @buffers.sum(buffer => buffer.sum(slot => Int(slot))) }

pub InstantEngine is Dma {
  fn fill(edit self, buffer: Buffer, slots: [u16]) {
    @buffers[Int(buffer)][..slots.size].copy_from(slots)
    @filled += 1
  }

  fn link(self, _buffer: Buffer) {}
  fn unlink(self, _buffer: Buffer) {}
  fn start(self) {}

  fn wait_for(self, _buffer: Buffer) -> Dma.wait_for {
    if @stops_after is some(count) and @filled >= count { :stopped } else { :playing_other }
  }

  fn wait_for_stop(edit self) -> Size {
    @stops_after = none
    replace(edit @filled, 0)
  }

  fn pause(self, _duration: Duration) {}
}
