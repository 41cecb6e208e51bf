// Gets levels onto the strings, and keeps track of what the lights show.
import ./bridge { Bridge }
import ./color { Levels }
import ./layout { Layout }
import ./transfer
import ./waveform { lights_per_batch, rows_per_batch }

const darkness = [Levels {}; rows_per_batch]

// Refills kept coming late, so some lights may still have their earlier colors.
pub data TooLate { max_resends: Size }

TooLate is Shown {
  fn text(self) -> Text {
    "gave up on a frame after late refills (max_resends is {@max_resends})"
  }
}

pub type Output {
  // Whether the lights show the latest levels. If not, they show `shown`.
  is_up_to_date: Bool = false,
  shown: List<Levels>,
  bridge: Bridge,

  // The numbers of each batch's stretches.
  batches: List<List<Size>>,
  max_resends: Size,
}

type Pass = bridge | frame

pub fn Output.new(float: Layout, max_resends: Size) -> Output {
  var batches = List.filled(float.batch_count(), List<Size>())
  for number, stretch in float.stretches { batches[stretch.batch].push(number) }
  shown = List.filled(float.light_count, Levels {})
  Output { shown, bridge: Bridge.new(float), batches, max_resends }
}

// Call this before the latest levels are replaced. To save a copy, it may take their list, and
// leave one of the same size.
pub fn Output.remember(edit self, edit levels: List<Levels>) {
  if @is_up_to_date { swap(edit @shown, edit levels) }
  @is_up_to_date = false
}

// Sends levels until they all get through in one piece, adding to the frame's count of resends.
// Returns whether they needed a bridge.
pub fn Output.deliver(edit self, float: Layout, levels: [Levels], edit resends: Size) -> Bool
    fails TooLate {
  needs_bridge = @bridge.plan(float, levels)
  for pass in Pass.all {
    if pass is :bridge and not needs_bridge { continue }
    reached = @send(float, levels, pass, edit resends)
    if reached == float.row_count { continue }

    // The next frame has to start from the mixture that's left on the lights.
    if pass is :frame and needs_bridge { @record(float, levels, :bridge, float.row_count) }
    @record(float, levels, pass, reached)
    _ = @bridge.plan(float, @shown)
    fail TooLate { max_resends: @max_resends }
  }

  @is_up_to_date = true
  needs_bridge
}

// Sends a pass until it's complete, or there are no resends left. Returns the most rows that any
// try reached.
fn Output.send(self, float: Layout, levels: [Levels], pass: Pass, edit resends: Size) -> Size {
  var reached: Size = 0
  loop {
    decreases @max_resends - resends

    sent = transfer.send(float.row_count, (number, edit batch) => {
      @gather(float, levels, pass, number, edit batch)
    })

    reached = max(reached, sent)
    if reached == float.row_count or resends >= @max_resends { return reached }
    resends += 1
  }
}

// Notes that the lights show a pass's first rows.
fn Output.record(edit self, float: Layout, levels: [Levels], pass: Pass, rows: Size) {
  var batch = [Levels {}; lights_per_batch]
  for number in 0..rows.ceil_div(rows_per_batch) {
    @gather(float, levels, pass, number, edit batch)
    for index in @batches[number] {
      stretch = float.stretches[index]
      (first, place) = (stretch.first, Int(stretch.place))
      count = (rows - rows_per_batch * number - place % rows_per_batch).clamp(0, stretch.count)
      @shown[first..first + count].copy_from(batch[place..place + count])
    }
  }
}

// Puts a batch's lights in place of those of the one before. A short string is padded with dark
// lights, so that all the strings end together, and their lights change at the same moment.
simd fn Output.gather(
  self,
  float: Layout,
  levels: [Levels],
  pass: Pass,
  number: Size,
  edit batch: [Levels],
) {
  require batch.size == lights_per_batch
  claim never allocates

  for string, length in float.string_lengths {
    if (length - rows_per_batch * number).abs() < rows_per_batch {
      batch.chunk(string, rows_per_batch).copy_from(darkness)
    }
  }

  for index in @batches[number] {
    stretch = float.stretches[index]
    (first, place) = (stretch.first, Int(stretch.place))

    // Most stretches are whole, and a copy of a known size needs no call.
    if stretch.count == rows_per_batch {
      batch[place..place + rows_per_batch].copy_from(levels[first..first + rows_per_batch])
    } else {
      batch[place..place + stretch.count].copy_from(levels[first..first + stretch.count])
    }

    if pass is :bridge and @bridge.is_held[stretch.node] {
      bridge.hold_back(
        @shown[first..first + stretch.count],
        float.draw,
        edit batch[place..place + stretch.count],
      )
    }
  }
}
