// Streams rows through the engine's two buffers, refilling each one while the other plays.
//
// A processor that's late can't stop the engine in time, so nothing here relies on that. Instead,
// the newest buffer is never linked. If the next refill is late, the engine stops there by itself.
import ../dma { Buffer, Dma, lights_per_buffer, slots_per_buffer }
import ./waveform { Row, slots_per_row }

// Lights show what they've received after 280 us of silence. The rest is a margin.
const reset_time = 300us

// Sends rows from the first, and waits for the lights to show them. Returns how many went out,
// which is all of them unless a refill was late.
pub fn send(rows: [Row]) -> Size {
  claim result <= rows.size

  // The buffers take turns. Each is unlinked before it's filled, and the engine is done with it.
  claim before Dma.fill(buffer, _) { buffer == buffer_for(Dma.fill.calls.size) }
  claim before Dma.fill(buffer, _) { last Dma.unlink(unlinked) returned _ and unlinked == buffer }
  claim before Dma.fill(buffer, _) {
    Dma.start.calls.size == 0
      or (last Dma.wait_for(awaited) returned :playing_other and awaited == buffer)
  }

  // The engine is only sent to a buffer that has been filled, and just once for each fill.
  claim before Dma.start() { Dma.start.calls.size == 0 and Dma.fill.calls.size >= 1 }
  claim before Dma.link(buffer) {
    Dma.fill.calls.size == Dma.link.calls.size + 2 and buffer == buffer_for(Dma.link.calls.size)
  }

  pieces = rows.size.ceil_div(lights_per_buffer)
  if pieces == 0 { return 0 }
  queue(rows, 0)
  if pieces > 1 { queue(rows, 1) }
  Dma.start()
  for piece in 2..pieces {
    if Dma.wait_for(buffer_for(piece)) is :stopped { break }
    queue(rows, piece)
  }

  // Only the engine knows whether the last link came in time.
  played = Dma.wait_for_stop()
  if played > pieces { panic("the engine played more buffers than it was given") }
  reset()
  if played == pieces { rows.size } else { played * lights_per_buffer }
}

// Lets a transfer that an earlier program began come to its end.
pub fn settle() {
  _ = Dma.wait_for_stop()
  reset()
}

// Leaves the wires low until the lights have shown what they have, and expect a new frame.
fn reset() { Dma.pause(reset_time) }

fn buffer_for(piece: Int) -> Buffer {
  if piece % 2 == 0 { :ping } else { :pong }
}

// Puts one buffer's worth of rows in line behind the piece before it.
fn queue(rows: [Row], piece: Size) {
  first = piece * lights_per_buffer
  end = min(first + lights_per_buffer, rows.size)
  size = (end - first) * slots_per_row
  var slots = [u16(0); slots_per_buffer]
  waveform.encode(rows[first..end], edit slots[..size])

  buffer = buffer_for(piece)
  Dma.unlink(buffer)
  Dma.fill(buffer, slots[..size])
  if piece > 0 { Dma.link(buffer.other()) }
}
