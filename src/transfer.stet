// Streams rows through the engine's two buffers, refilling each one while the other plays.
//
// A processor that's late can't stop the engine in time, so nothing here relies on that. Instead,
// the newest buffer is never linked. If the next refill is late, the engine stops there by itself.
import ../dma { Buffer, Dma, lights_per_buffer, slots_per_buffer }
import ./color { Levels }
import ./layout { Layout }
import ./pass { Pass }
import ./waveform { lights_per_batch, rows_per_batch, slots_per_row, words_per_batch }
import ./wiring { Wiring }

const words_per_buffer = lights_per_buffer * waveform.words_per_row

// Lights show what they've received after 280 us of silence. The rest is a margin.
const reset_time = 300us

// Sends a pass's rows from the first, and waits for the lights to show them. Returns how many
// went out, which is all of them unless a refill was late.
internal simd fn send(layout: Layout, source: Pass) -> Size {
  proved require source.levels.size == layout.light_count
  claim result <= layout.row_count

  // The nth fill has just the pass's nth eight rows, so nothing stale is ever put in a buffer.
  claim before Dma.fill(_, slots) {
    is_piece(slots, Dma.fill.calls.size, layout.wiring, source.lights())
  }

  claim if result == layout.row_count { was_played(layout.wiring, source.lights()) }

  // It reports the rows that the engine says it played, all of which were filled.
  claim layout.row_count == 0
    or (last Dma.wait_for_stop() returned played
      and played <= Dma.fill.calls.size
      and result == min(8 * played, layout.row_count))

  // The engine has somewhere to stop.
  claim before Dma.wait_for_stop() { is_unlinked(buffer_for(Dma.fill.calls.size - 1)) }

  // Once the engine has stopped, the wires stay low for long enough to reset the strings.
  claim after Dma.start() returned _ { Dma.wait_for_stop returned _ }
  claim after Dma.wait_for_stop() returned _ {
    any Dma.pause(duration) returned _ { duration >= 280us }
  }

  claim before Dma.fill(_, _) { not Dma.wait_for_stop called }

  // The buffers take turns. Each is unlinked before it's filled, and the engine is done with it.
  claim before Dma.fill(buffer, _) { buffer == buffer_for(Dma.fill.calls.size) }
  claim before Dma.fill(buffer, _) { last Dma.unlink(unlinked) returned _ and unlinked == buffer }
  claim before Dma.fill(buffer, _) { is_unlinked(buffer) }

  claim before Dma.fill(buffer, _) {
    Dma.start.calls.size == 0
      or (last Dma.wait_for(awaited) returned :playing_other and awaited == buffer)
  }

  // The engine is only sent to a buffer that has been filled, and just once for each fill.
  claim before Dma.start() { Dma.start.calls.size == 0 and Dma.fill.calls.size >= 1 }
  claim before Dma.link(buffer) {
    Dma.fill.calls.size == Dma.link.calls.size + 2 and buffer == buffer_for(Dma.link.calls.size)
  }

  // No fill is passed over. The engine is started before the first is replaced, and is linked to
  // each of the others. So the count that it gives is of this pass's buffers.
  claim before Dma.start() { Dma.fill.calls.size <= 2 }
  claim before Dma.wait_for(_) { Dma.link.calls.size == Dma.fill.calls.size - 1 }
  claim before Dma.wait_for_stop() {
    Dma.start returned _ and Dma.link.calls.size == Dma.fill.calls.size - 1
  }

  rows = layout.row_count
  pieces = rows.ceil_div(lights_per_buffer)
  if pieces == 0 { return 0 }

  // These are locals of a `simd fn` so that they start on cache lines.
  var batch = [Levels {}; lights_per_batch]
  var words = [u16(0); words_per_batch], slots = [u16(0); slots_per_buffer]
  var filled: Size = 0
  for piece in 0..pieces {
    invariant every done, call in Dma.fill.calls {
      is_piece(call.args.slots, done, layout.wiring, source.lights())
    }

    invariant Dma.fill.calls.size == piece and Dma.link.calls.size == max(piece - 1, 0)
    invariant Dma.start.calls.size == if piece > min(pieces - 1, 1) { 1 } else { 0 }

    // The batch and its words are those that the piece before came from.
    invariant piece == 0 or is_transposed(batch, words, (piece - 1) / 8, layout, source.lights())

    buffer = buffer_for(piece)
    if piece >= 2 and Dma.wait_for(buffer) is :stopped { break }
    count = encode(layout, source, piece, edit batch, edit words, edit slots)
    Dma.unlink(buffer)
    Dma.fill(buffer, slots[..count])
    filled += 1
    if piece > 0 { Dma.link(buffer.other()) }
    if piece == min(pieces - 1, 1) { Dma.start() }
  }

  // Only the engine knows whether the last link came in time.
  played = Dma.wait_for_stop()
  if played > filled { panic("the engine played more buffers than it was given") }
  reset()
  if played == pieces { rows } else { played * lights_per_buffer }
}

// Works out what a buffer should hold, and returns how many slots that is. The batch and its words
// are kept from one piece to the next.
inline fn encode(
  layout: Layout,
  source: Pass,
  piece: Size,
  edit batch: [Levels],
  edit words: [u16],
  edit slots: [u16],
) -> Size {
  spec lights = source.lights()
  require batch.size == lights_per_batch,
    words.size == words_per_batch,
    slots.size == slots_per_buffer
  proved require source.levels.size == layout.light_count and 8 * piece < layout.row_count
  proved require piece == 0 or is_transposed(batch, words, (piece - 1) / 8, layout, lights)
  claim is_transposed(batch, words, piece / 8, layout, lights)
  claim result <= slots.size and is_piece(slots[..result], piece, layout.wiring, lights)

  first = piece * lights_per_buffer
  left = layout.row_count - first
  if first % rows_per_batch == 0 {
    source.gather(layout, first / rows_per_batch, edit batch)
    waveform.transpose(batch, min(left, rows_per_batch), edit words)
  }

  start = first % rows_per_batch * waveform.words_per_row
  waveform.make_pulses(words[start..start + words_per_buffer], edit slots)
  count = min(left, lights_per_buffer)
  prove every row in 0..count {
    every string in 0..16 {
      waveform.is_sent(
        slots[..72 * count],
        row,
        string,
        layout.wiring.levels_at(lights, string, first + row),
      )
    }
  } by {
    in_batch = first % 64 + row
    pass.batch_has(layout, lights, piece / 8, string, in_batch)
    prove waveform.is_light_at(words, 24 * in_batch, string, batch[64 * string + in_batch])
    waveform.transposed_light_is_sent(
      words[start..start + 192],
      slots,
      row,
      string,
      batch[64 * string + in_batch],
    )
  }

  count * slots_per_row
}

// Stops whatever an earlier program left playing, at the end of the buffer that it's in.
pub fn settle() {
  claim never uses Dma except [Dma.unlink, Dma.wait_for_stop, Dma.pause]

  // Whichever buffer the engine is in, it goes no further.
  claim before Dma.wait_for_stop() {
    Dma.unlink(:ping) returned _ and Dma.unlink(:pong) returned _
  }

  // Then the strings are reset.
  claim Dma.wait_for_stop returned _
  claim after Dma.wait_for_stop() returned _ {
    any Dma.pause(duration) returned _ { duration >= 280us }
  }

  Dma.unlink(:ping)
  Dma.unlink(:pong)
  _ = Dma.wait_for_stop()
  reset()
}

// Leaves the wires low until the lights have shown what they have, and expect a new frame.
fn reset() { Dma.pause(reset_time) }

fn buffer_for(piece: Int) -> Buffer {
  if piece % 2 == 0 { :ping } else { :pong }
}

// Whether a buffer's link has been cleared, and not set since.
spec fn is_unlinked(buffer: Buffer) -> Bool {
  Dma.unlink(buffer) returned _
    and after Dma.link(linked) returned _ { linked != buffer or Dma.unlink(buffer) returned _ }
}

// Whether the latest fills were the whole waveform of some levels, in order, and the engine says
// that it played them all.
pub spec fn was_played(float: Wiring, lights: [Levels]) -> Bool {
  pieces = float.longest_string().ceil_div(8)
  first = Dma.fill.calls.size - pieces
  pieces == 0
    or (first >= 0
      and (every piece in 0..pieces {
        is_piece(Dma.fill.calls[first + piece].args.slots, piece, float, lights)
      })
      and last Dma.wait_for_stop() returned played
      and played == pieces)
}

// Whether some slots are just what the lights need for one buffer's rows of all sixteen strings.
pub spec fn is_piece(slots: [u16], piece: Int, float: Wiring, lights: [Levels]) -> Bool {
  opaque
  rows = min(float.longest_string() - 8 * piece, 8)
  slots.size == 72 * rows and every row in 0..rows {
    every string in 0..16 {
      waveform.is_sent(slots, row, string, float.levels_at(lights, string, 8 * piece + row))
    }
  }
}

spec fn is_transposed(
  batch: [Levels],
  words: [u16],
  number: Int,
  layout: Layout,
  lights: [Levels],
) -> Bool {
  opaque
  batch == pass.batch_of(layout, lights, number)
    and every row in 0..min(layout.row_count - 64 * number, 64) {
      every string in 0..16 {
        waveform.is_light_at(words, 24 * row, string, batch[64 * string + row])
      }
    }
}
