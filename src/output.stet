// Gets levels onto the strings, and keeps track of what the lights show.

part proofs/output

import ./color { Levels }
import ./first_pass
import ./layout { Layout }
import ./lights { Lights }
import ./pass { Pass, Stage }
import ./risks { Risks }
import ./transfer
import ./waiting { Change, Waiting }
import ./waveform { lights_per_batch, rows_per_batch }
import ./wiring { Setting, Wiring }

// Refills kept coming late, so some lights may still have their earlier colors.
pub data TooLate { max_resends: Size }

TooLate is Shown {
  fn text(self) -> Text {
    "gave up on a frame after late refills (max_resends is {@max_resends})"
  }
}

pub type Output {
  pub readonly layout: Layout,
  pub readonly lights: Lights,

  // Whether the lights show the latest levels. If not, they show `shown`.
  pub readonly is_up_to_date: Bool = false,
  shown: List<Levels>,
  risks: Risks,
  waiting: Waiting,
  pub readonly max_resends: Size,
}

// Whether the lights are safe, and what's kept here agrees with them.
pub spec fn Output.is_consistent(self) -> Bool {
  @layout.wiring.is_safe(@lights.showing)
    and (@lights.is_known or @lights.showing == @layout.wiring.darkness())
    and (@is_up_to_date or @shown == @lights.showing)
    and @shown.size == @layout.light_count
    and @risks.suits(@layout)
    and @waiting.suits(@layout)
    and @risks.levels == @lights.showing
}

pub fn Output.new(take layout: Layout, max_resends: Size) -> Output {
  claim identical(result.layout, layout) and result.max_resends == max_resends
  claim result.is_consistent() and not result.is_up_to_date

  proof darkness_is_safe(layout.wiring)
  shown = List.filled(layout.light_count, Levels {})
  (risks, waiting) = (Risks.new(layout), Waiting.new(layout))
  Output { lights: Lights.new(layout), shown, risks, waiting, max_resends, layout }
}

// Call this before the latest levels are replaced. To save a copy, it may take their list, and
// leave one of the same size.
internal fn Output.remember(edit self, edit levels: List<Levels>) {
  proved require @is_consistent() and (not @is_up_to_date or levels == @lights.showing)
  claim @is_consistent() and not @is_up_to_date and levels.size == (old levels).size

  if @is_up_to_date { swap(edit @shown, edit levels) }
  @is_up_to_date = false
}

// Sends levels until they all get through in one piece, adding to the frame's count of resends.
// Returns whether they took two passes.
internal fn Output.deliver(
  edit self,
  float: Wiring,
  settings: [Setting],
  levels: [Levels],
  edit resends: Size,
) -> Bool fails TooLate {
  require levels.size == float.light_count
  proved require @is_consistent() and not @is_up_to_date and float.is_safe(levels)
  proved require identical(@layout.wiring, float) and settings.size == float.spans.size
  proved require @lights.is_known or levels == float.darkness()
  claim @is_consistent() and @is_up_to_date == succeeds
  claim if succeeds or old @lights.is_known { @lights.is_known }
  claim if succeeds { @lights.showing == levels } else { resends >= @max_resends }
  claim if succeeds { transfer.was_played(float, levels) }
  claim if succeeds or fails { transfer.send.calls.size > resends - old resends }
  claim if succeeds or fails {
    transfer.send.calls.size == Lights.send.calls.size + resends - old resends
  }

  claim resends <= max(old resends, @max_resends)
  claim every light, now in @lights.showing {
    now == levels[light] or now == (old @lights.showing)[light]
  }

  claim every Lights.send(_, _, source, _, _) returned _ {
    first_pass.is_close(float, settings, source.lights(), levels, old @lights.showing)
  }

  is_bridged = @risks.find(@layout, levels)
  if is_bridged {
    @choose_waiting(float, settings, levels)
    @send(levels, :first, edit resends)
    @send(levels, :second, edit resends)
  } else {
    proof frame_is_safe(@layout, @risks.is_at_risk, levels, @shown)
    @send(levels, :only, edit resends)
  }

  @is_up_to_date = true
  is_bridged
}

// Has enough lights wait that both passes are safe, wherever they're cut short.
fn Output.choose_waiting(edit self, float: Wiring, settings: [Setting], levels: [Levels]) {
  proved require identical(@layout.wiring, float) and settings.size == float.spans.size
  proved require levels.size == float.light_count and @shown.size == levels.size
  proved require float.is_safe(levels) and float.is_safe(@shown) and @waiting.suits(@layout)
  proved require risks.has_every_risk(@layout, @risks.is_at_risk, levels, @shown)
  claim @waiting.suits(@layout)
  claim first_pass.is_close(float, settings, @pass(levels, :first).lights(), levels, @shown)
  claim lights.is_safe_to_send(float, @pass(levels, :first).lights(), @shown)
  claim lights.is_safe_to_send(float, levels, @pass(levels, :first).lights())

  change = Change { float, settings, next: levels, shown: @shown }
  @waiting.choose(change, @layout, @risks.is_at_risk)
  prove @pass(levels, :first).lights() == change.between(@waiting.waits)
  proof no_overload_is_safe(float, change.between(@waiting.waits), @shown)
  proof second_pass_is_safe(float, change.between(@waiting.waits), levels)
}

// Sends one pass of a frame, or gives up on the frame.
fn Output.send(edit self, levels: [Levels], stage: Stage, edit resends: Size) fails TooLate {
  spec sent = (old self).pass(levels, stage).lights()
  proved require levels.size == @layout.light_count and @shown.size == levels.size
  proved require @risks.suits(@layout) and @lights.showing == @showing_before(levels, stage)
  proved require lights.is_safe_to_send(@layout.wiring, sent, @lights.showing)
  proved require @lights.is_known or sent == @layout.wiring.darkness()
  claim if succeeds {
    @lights.showing == sent and @shown == old @shown and identical(@risks, old @risks)
  } else {
    @shown == @lights.showing
      and @layout.wiring.is_safe(@shown)
      and @risks.suits(@layout)
      and @risks.levels == @shown
  }

  source = Pass { stage, levels, shown: @shown, waits: @waiting.waits }
  proof lights.rows_of_a_cut(@layout, source.lights(), @lights.showing)
  reached = @lights.send(@layout, source, @max_resends, edit resends)
  if reached == @layout.row_count { return }
  @recover(levels, stage, reached)
  fail TooLate { max_resends: @max_resends }
}

// Works out the mixture that a pass left on the lights when it was given up on. The next frame has
// to start from that, and not from the levels whose risks were just found.
fn Output.recover(edit self, levels: [Levels], stage: Stage, rows: Size) {
  spec before = (old self).showing_before(levels, stage)
  proved require levels.size == @layout.light_count and @shown.size == levels.size
  proved require rows <= @layout.row_count and @risks.suits(@layout)
  claim @shown == @layout.wiring.cut((old self).pass(levels, stage).lights(), before, rows)
  claim @risks.suits(@layout) and @risks.levels == @shown

  proof lights.rows_of_a_cut(@layout, @pass(levels, :first).lights(), @shown)
  if stage is :second { @record(levels, :first, @layout.row_count) }
  @record(levels, stage, rows)
  @risks.start_from(@layout, @shown)
}

// Notes that the lights show a pass's first rows.
fn Output.record(edit self, levels: [Levels], stage: Stage, rows: Size) {
  spec sent = (old self).pass(levels, stage).lights()
  proved require levels.size == @layout.light_count and @shown.size == levels.size
  proved require rows <= @layout.row_count
  claim @shown == @layout.wiring.cut(sent, old @shown, rows)

  var batch = [Levels {}; lights_per_batch]
  for number in 0..rows.ceil_div(rows_per_batch) {
    invariant @shown.size == levels.size and every light in 0..levels.size {
      is_sent = @layout.wiring.position_of(light) < min(rows, 64 * number)
      @shown[light] == if is_sent { sent[light] } else { (old @shown)[light] }
    }

    invariant number == 0 or batch == pass.batch_of(@layout, sent, number - 1)

    // Holding a light back a second time changes nothing.
    prove @pass(levels, stage).lights() == sent
    @pass(levels, stage).gather(@layout, number, edit batch)
    spec before = @shown
    for done, index in @layout.batches[number] {
      invariant @shown.size == levels.size and every light in 0..levels.size {
        is_sent = @layout.wiring.position_of(light) < rows and is_done(@layout, number, done, light)
        @shown[light] == if is_sent { sent[light] } else { before[light] }
      }

      stretch = @layout.stretches[index]
      (first, place) = (stretch.first, Int(stretch.place))
      count = (rows - rows_per_batch * number - place % rows_per_batch).clamp(0, stretch.count)
      @shown[first..first + count].copy_from(batch[place..place + count])
      proof pass.stretch_is_in_its_batch(@layout, sent, index)
    }

    proof whole_batch_is_done(@layout, number)
  }
}

fn Output.pass(self, levels: [Levels], stage: Stage) -> Pass {
  Pass { stage, levels, shown: @shown, waits: @waiting.waits }
}
