// Gets levels onto the strings, and keeps track of what the lights show.

part proofs/output

import ./color { Levels }
import ./first_pass
import ./layout { Layout }
import ./lights { Lights }
import ./pass { Pass, Stage }
import ./risks { Risks }
import ./transfer
import ./waiting { Change, Waiting }
import ./waveform { lights_per_batch, rows_per_batch }
import ./wiring { Setting, Wiring }

// Refills kept coming late, so some lights may still have their earlier colors.
pub data TooLate { max_resends: Size }

TooLate is Shown {
  fn text(self) -> Text {
    "gave up on a frame after late refills (max_resends is {@max_resends})"
  }
}

pub type Output {
  pub readonly lights: Lights,

  // Whether the lights show the latest levels. If not, they show `shown`.
  pub readonly is_up_to_date: Bool = false,
  shown: List<Levels>,
  risks: Risks,
  waiting: Waiting,
  pub readonly max_resends: Size,
}

// Whether the lights are safe, and what's kept here agrees with them.
pub spec fn Output.suits(self, layout: Layout) -> Bool {
  layout.wiring.is_safe(@lights.showing)
    and (@lights.is_known or @lights.showing == layout.wiring.darkness())
    and (@is_up_to_date or @shown == @lights.showing)
    and @shown.size == layout.light_count
    and @risks.suits(layout)
    and @waiting.suits(layout)
    and @risks.levels == @lights.showing
}

pub fn Output.new(layout: Layout, max_resends: Size) -> Output {
  claim result.suits(layout) and not result.is_up_to_date and result.max_resends == max_resends

  proof darkness_is_safe(layout.wiring)
  shown = List.filled(layout.light_count, Levels {})
  (risks, waiting) = (Risks.new(layout), Waiting.new(layout))
  Output { lights: Lights.new(layout), shown, risks, waiting, max_resends }
}

// Call this before the latest levels are replaced. To save a copy, it may take their list, and
// leave one of the same size.
internal fn Output.remember(edit self, layout: ProofOnly<Layout>, edit levels: List<Levels>) {
  proved require @suits(layout) and (not @is_up_to_date or levels == @lights.showing)
  claim @suits(layout) and not @is_up_to_date and levels.size == (old levels).size

  if @is_up_to_date { swap(edit @shown, edit levels) }
  @is_up_to_date = false
}

// Sends levels until they all get through in one piece, adding to the frame's count of resends.
// Returns whether they needed a bridge.
internal fn Output.deliver(
  edit self,
  layout: Layout,
  float: Wiring,
  settings: [Setting],
  levels: [Levels],
  edit resends: Size,
) -> Bool fails TooLate {
  require levels.size == layout.light_count
  proved require @suits(layout) and not @is_up_to_date and layout.wiring.is_safe(levels)
  proved require identical(layout.wiring, float) and settings.size == float.spans.size
  proved require @lights.is_known or levels == layout.wiring.darkness()
  claim @suits(layout) and @is_up_to_date == succeeds
  claim if succeeds or old @lights.is_known { @lights.is_known }
  claim if succeeds { @lights.showing == levels } else { resends >= @max_resends }
  claim if succeeds { transfer.was_played(layout.wiring, levels) }
  claim if succeeds or fails { transfer.send.calls.size > resends - old resends }
  claim if succeeds or fails {
    transfer.send.calls.size == Lights.send.calls.size + resends - old resends
  }

  claim resends <= max(old resends, @max_resends)
  claim every light, now in @lights.showing {
    now == levels[light] or now == (old @lights.showing)[light]
  }

  claim every Lights.send(_, _, source, _, _) returned _ {
    first_pass.is_close(float, settings, source.lights(), levels, old @lights.showing)
  }

  needs_bridge = @risks.find(layout, levels)
  if needs_bridge {
    change = Change { float, settings, next: levels, shown: @shown }
    @waiting.choose(change, layout, @risks.is_at_risk)
    prove @pass(levels, :bridge).lights() == change.between(@waiting.waits)
    proof no_overload_is_safe(float, change.between(@waiting.waits), @shown)
    proof second_pass_is_safe(float, change.between(@waiting.waits), levels)
  }

  spec between = if needs_bridge { @pass(levels, :bridge).lights() } else { @shown }
  proof {
    if not needs_bridge { frame_is_safe(layout, @risks.is_at_risk, levels, @shown) }
    prove first_pass.is_close(float, settings, levels, levels, @shown)
    lights.rows_of_a_cut(layout, between, @shown)
    lights.rows_of_a_cut(layout, levels, between)
    prove @pass(levels, :frame).lights() == levels
  }

  spec (planned, start) = (@risks, @shown)
  for done, stage in Stage.all {
    invariant @lights.showing
      == if done == 0 { start } else if done == 1 { between } else { levels }

    if stage is :bridge and not needs_bridge { continue }
    source = Pass { stage, levels, shown: @shown, waits: @waiting.waits }
    reached = @lights.send(layout, source, @max_resends, edit resends)
    if reached == layout.row_count { continue }

    // The next frame has to start from the mixture that's left on the lights.
    if stage is :frame and needs_bridge { @record(layout, levels, :bridge, layout.row_count) }
    @record(layout, levels, stage, reached)

    // The record is right again, and it's one of the cuts that were shown to be safe.
    prove @shown == @lights.showing and layout.wiring.is_safe(@shown)
    @risks.start_from(layout, @shown)
    fail TooLate { max_resends: @max_resends }
  }

  @is_up_to_date = true
  needs_bridge
}

// Notes that the lights show a pass's first rows.
fn Output.record(edit self, layout: Layout, levels: [Levels], stage: Stage, rows: Size) {
  spec sent = (old self).pass(levels, stage).lights()
  proved require levels.size == layout.light_count and @shown.size == levels.size
  proved require rows <= layout.row_count
  claim @shown == layout.wiring.cut(sent, old @shown, rows)

  var batch = [Levels {}; lights_per_batch]
  for number in 0..rows.ceil_div(rows_per_batch) {
    invariant @shown.size == levels.size and every light in 0..levels.size {
      is_sent = layout.wiring.position_of(light) < min(rows, 64 * number)
      @shown[light] == if is_sent { sent[light] } else { (old @shown)[light] }
    }

    invariant number == 0 or batch == pass.batch_of(layout, sent, number - 1)

    // Holding a light back a second time changes nothing.
    prove @pass(levels, stage).lights() == sent
    @pass(levels, stage).gather(layout, number, edit batch)
    spec before = @shown
    for done, index in layout.batches[number] {
      invariant @shown.size == levels.size and every light in 0..levels.size {
        is_sent = layout.wiring.position_of(light) < rows and is_done(layout, number, done, light)
        @shown[light] == if is_sent { sent[light] } else { before[light] }
      }

      stretch = layout.stretches[index]
      (first, place) = (stretch.first, Int(stretch.place))
      count = (rows - rows_per_batch * number - place % rows_per_batch).clamp(0, stretch.count)
      @shown[first..first + count].copy_from(batch[place..place + count])
      proof pass.stretch_is_in_its_batch(layout, sent, index)
    }

    proof whole_batch_is_done(layout, number)
  }
}

fn Output.pass(self, levels: [Levels], stage: Stage) -> Pass {
  Pass { stage, levels, shown: @shown, waits: @waiting.waits }
}
