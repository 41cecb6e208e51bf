// The hardware that the driver needs: an engine that plays two buffers onto sixteen wires.
//
// At the end of a buffer, the engine looks at that buffer's link. If it's set, the engine goes
// straight on to the other buffer, whatever that holds. If not, it stops, and the wires stay low.

pub module

import ./src/waveform

// The engine plays one slot at a time, and bit n of a slot is the level of string n's wire.
pub const slots_per_second = 2_400_000

// A buffer holds this many lights of each string, which take 240 us to play.
pub const lights_per_buffer = 8
pub const slots_per_buffer = lights_per_buffer * waveform.slots_per_row

pub type Buffer = ping | pong

pub fn Buffer.other(self) -> Buffer {
  match self {
    :ping => :pong
    :pong => :ping
  }
}

pub port Dma {
  // Replaces what a buffer holds. The engine mustn't play it meanwhile.
  fill(buffer: Buffer, slots: [u16])
    require 1 <= slots.size <= slots_per_buffer

  // Sets a buffer's link, which stays set until `unlink`. It doesn't restart a stopped engine.
  link(buffer: Buffer)
  unlink(buffer: Buffer)

  // Starts a stopped engine at :ping.
  start()

  // Returns once the engine isn't playing this buffer.
  wait_for(buffer: Buffer) -> playing_other | stopped

  // Returns once the engine has stopped, with the number of buffers that it played since `start`.
  wait_for_stop() -> Size

  // Returns after at least this long.
  pause(duration: Duration)
}
