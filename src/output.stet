// Gets levels onto the strings, and keeps track of what the lights show.

part proofs/output

import ./bridge { Bridge }
import ./color { Levels }
import ./layout { Layout }
import ./picture { Pass, Picture }
import ./transfer
import ./waveform { lights_per_batch, rows_per_batch }
import ./wiring

// Refills kept coming late, so some lights may still have their earlier colors.
pub data TooLate { max_resends: Size }

TooLate is Shown {
  fn text(self) -> Text {
    "gave up on a frame after late refills (max_resends is {@max_resends})"
  }
}

pub type Output {
  // Whether the lights show the latest levels. If not, they show `shown`.
  is_up_to_date: Bool = false,
  shown: List<Levels>,
  bridge: Bridge,
  max_resends: Size,
}

pub fn Output.new(float: Layout, max_resends: Size) -> Output {
  shown = List.filled(float.light_count, Levels {})
  Output { shown, bridge: Bridge.new(float), max_resends }
}

// Call this before the latest levels are replaced. To save a copy, it may take their list, and
// leave one of the same size.
pub fn Output.remember(edit self, edit levels: List<Levels>) {
  if @is_up_to_date { swap(edit @shown, edit levels) }
  @is_up_to_date = false
}

// Sends levels until they all get through in one piece, adding to the frame's count of resends.
// Returns whether they needed a bridge.
pub fn Output.deliver(edit self, float: Layout, levels: [Levels], edit resends: Size) -> Bool
    fails TooLate {
  require levels.size == float.light_count, @shown.size == float.light_count

  needs_bridge = @bridge.plan(float, levels)
  for pass in Pass.all {
    if pass is :bridge and not needs_bridge { continue }
    reached = @send(float, levels, pass, edit resends)
    if reached == float.row_count { continue }

    // The next frame has to start from the mixture that's left on the lights.
    if pass is :frame and needs_bridge { @record(float, levels, :bridge, float.row_count) }
    @record(float, levels, pass, reached)
    _ = @bridge.plan(float, @shown)
    fail TooLate { max_resends: @max_resends }
  }

  @is_up_to_date = true
  needs_bridge
}

// Sends a pass until it's complete, or there are no resends left. Returns the most rows that any
// try reached.
fn Output.send(self, float: Layout, levels: [Levels], pass: Pass, edit resends: Size) -> Size {
  proved require levels.size == float.light_count
  claim result <= float.row_count

  var reached: Size = 0
  loop {
    decreases @max_resends - resends

    sent = transfer.send(float, @picture(levels, pass))
    reached = max(reached, sent)
    if reached == float.row_count or resends >= @max_resends { return reached }
    resends += 1
  }
}

// Notes that the lights show a pass's first rows.
fn Output.record(edit self, float: Layout, levels: [Levels], pass: Pass, rows: Size) {
  spec sent = (old self).picture(levels, pass).lights(float)
  proved require levels.size == float.light_count and @shown.size == levels.size
  proved require rows <= float.row_count
  claim @shown == float.wiring.cut(sent, old @shown, rows)

  proof lights_are_on_rows(float)
  var batch = [Levels {}; lights_per_batch]
  for number in 0..rows.ceil_div(rows_per_batch) {
    invariant @shown.size == levels.size and every light in 0..levels.size {
      is_sent = float.wiring.position_of(light) < min(rows, 64 * number)
      @shown[light] == if is_sent { sent[light] } else { (old @shown)[light] }
    }

    invariant number == 0 or batch == picture.batch_of(float, sent, number - 1)

    // Holding a light back a second time changes nothing.
    prove @picture(levels, pass).lights(float) == sent
    @picture(levels, pass).gather(float, number, edit batch)
    spec before = @shown
    for done, index in float.batches[number] {
      invariant @shown.size == levels.size and every light in 0..levels.size {
        is_sent = float.wiring.position_of(light) < rows and is_done(float, number, done, light)
        @shown[light] == if is_sent { sent[light] } else { before[light] }
      }

      stretch = float.stretches[index]
      (first, place) = (stretch.first, Int(stretch.place))
      count = (rows - rows_per_batch * number - place % rows_per_batch).clamp(0, stretch.count)
      @shown[first..first + count].copy_from(batch[place..place + count])
      proof picture.stretch_is_in_its_batch(float, sent, index)
      prove every light in first..first + count { @shown[light] == sent[light] }
    }

    proof whole_batch_is_done(float, number)
  }
}

fn Output.picture(self, levels: [Levels], pass: Pass) -> Picture {
  Picture { pass, levels, shown: @shown, is_held: @bridge.is_held }
}
