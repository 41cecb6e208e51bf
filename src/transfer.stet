// Streams rows through the engine's two buffers, refilling each one while the other plays.
//
// A processor that's late can't stop the engine in time, so nothing here relies on that. Instead,
// the newest buffer is never linked. If the next refill is late, the engine stops there by itself.
import ../dma { Buffer, Dma, lights_per_buffer, slots_per_buffer }
import ./color { Levels }
import ./layout { Layout }
import ./picture { Picture }
import ./waveform { lights_per_batch, rows_per_batch, slots_per_row, words_per_batch }

const words_per_buffer = lights_per_buffer * waveform.words_per_row

// Lights show what they've received after 280 us of silence. The rest is a margin.
const reset_time = 300us

// Sends a picture's rows from the first, and waits for the lights to show them. Returns how many
// went out, which is all of them unless a refill was late.
pub simd fn send(float: Layout, source: Picture) -> Size {
  proved require source.levels.size == float.light_count
  claim result <= float.row_count

  // The buffers take turns. Each is unlinked before it's filled, and the engine is done with it.
  claim before Dma.fill(buffer, _) { buffer == buffer_for(Dma.fill.calls.size) }
  claim before Dma.fill(buffer, _) { last Dma.unlink(unlinked) returned _ and unlinked == buffer }

  claim before Dma.fill(buffer, _) {
    Dma.start.calls.size == 0
      or (last Dma.wait_for(awaited) returned :playing_other and awaited == buffer)
  }

  // The engine is only sent to a buffer that has been filled, and just once for each fill.
  claim before Dma.start() { Dma.start.calls.size == 0 and Dma.fill.calls.size >= 1 }
  claim before Dma.link(buffer) {
    Dma.fill.calls.size == Dma.link.calls.size + 2 and buffer == buffer_for(Dma.link.calls.size)
  }

  rows = float.row_count
  pieces = rows.ceil_div(lights_per_buffer)
  if pieces == 0 { return 0 }

  // These are locals of a `simd fn` so that they start on cache lines.
  var batch = [Levels {}; lights_per_batch]
  var words = [u16(0); words_per_batch], slots = [u16(0); slots_per_buffer]
  for piece in 0..pieces {
    invariant Dma.fill.calls.size == piece and Dma.link.calls.size == max(piece - 1, 0)
    invariant piece == 0 or batch == picture.batch_of(float, source.lights(float), (piece - 1) / 8)
    invariant Dma.start.calls.size == if piece > min(pieces - 1, 1) { 1 } else { 0 }

    buffer = buffer_for(piece)
    if piece >= 2 and Dma.wait_for(buffer) is :stopped { break }
    first = piece * lights_per_buffer
    if first % rows_per_batch == 0 {
      source.gather(float, first / rows_per_batch, edit batch)
      waveform.transpose(batch, min(rows - first, rows_per_batch), edit words)
    }

    start = first % rows_per_batch * waveform.words_per_row
    waveform.make_pulses(words[start..start + words_per_buffer], edit slots)
    Dma.unlink(buffer)
    Dma.fill(buffer, slots[..min(rows - first, lights_per_buffer) * slots_per_row])
    if piece > 0 { Dma.link(buffer.other()) }
    if piece == min(pieces - 1, 1) { Dma.start() }
  }

  // Only the engine knows whether the last link came in time.
  played = Dma.wait_for_stop()
  if played > pieces { panic("the engine played more buffers than it was given") }
  reset()
  if played == pieces { rows } else { played * lights_per_buffer }
}

// Lets a transfer that an earlier program began come to its end.
pub fn settle() {
  _ = Dma.wait_for_stop()
  reset()
}

// Leaves the wires low until the lights have shown what they have, and expect a new frame.
fn reset() { Dma.pause(reset_time) }

fn buffer_for(piece: Int) -> Buffer {
  if piece % 2 == 0 { :ping } else { :pong }
}
