// What one pass of a frame sends to each light, and how that's gathered into batches.

part proofs/pass

import ./color { Levels }
import ./layout { Layout }
import ./waveform { lights_per_batch, rows_per_batch }
import ./wiring

const darkness = [Levels {}; rows_per_batch]

// A frame has only one pass, or if it's bridged, a first and a second.
pub type Stage = only | first | second

// A first pass's levels are never stored. They're worked out from the frame's and from those that
// the lights showed before it.
pub data Pass { stage: Stage = :only, levels: [Levels], shown: [Levels] = [], waits: [Bool] = [] }

// What the pass gives each light.
pub spec fn Pass.lights(self) -> [Levels] {
  opaque

  claim result.size == @levels.size
  claim every light, levels in result { levels == @light(light) }
  claim @stage is :first or result == @levels

  range_list(0, @levels.size).map(light => @light(light))
}

pub spec fn Pass.light(self, light: Int) -> Levels {
  is_waiting = @stage is :first and @waits.get(light) == true
  (if is_waiting { @shown } else { @levels }).get(light) else Levels {}
}

// The lights of one batch, string by string.
pub spec fn batch_of(layout: Layout, lights: [Levels], number: Int) -> [Levels] {
  opaque

  claim result.size == 1024

  range_list(0, 1024)
    .map(place => layout.wiring.levels_at(lights, place / 64, 64 * number + place % 64))
}

// Puts a batch's lights in place of those of the one before. A short string is padded with dark
// lights, so that all the strings end together, and their lights change at the same moment.
internal simd fn Pass.gather(self, layout: Layout, number: Size, edit batch: [Levels]) {
  spec wanted = batch_of(layout, @lights(), number)
  require batch.size == lights_per_batch
  proved require @levels.size == layout.light_count and number < layout.batches.size
  proved require number == 0 or batch == batch_of(layout, @lights(), number - 1)
  claim never allocates
  claim batch == wanted

  for string, length in layout.string_lengths {
    invariant every place in 0..1024 {
      is_cleared =
        place / 64 < string and (layout.string_lengths[place / 64] - 64 * number).abs() < 64
      batch[place] == if is_cleared { Levels {} } else { (old batch)[place] }
    }

    if (length - rows_per_batch * number).abs() < rows_per_batch {
      batch.chunk(string, rows_per_batch).copy_from(darkness)
    }
  }

  prove every place in 0..1024 {
    batch[place] == wanted[place] or is_to_come(layout, number, 0, place)
  } by {
    place_is_dark_or_to_come(layout, @lights(), number, place)
  }

  for done, index in layout.batches[number] {
    invariant every place in 0..1024 {
      batch[place] == wanted[place] or is_to_come(layout, number, done, place)
    }

    stretch = layout.stretches[index]
    (first, place) = (stretch.first, Int(stretch.place))

    // Most stretches are whole, and a copy of a known size needs no call.
    if stretch.count == rows_per_batch {
      batch[place..place + rows_per_batch].copy_from(@levels[first..first + rows_per_batch])
    } else {
      batch[place..place + stretch.count].copy_from(@levels[first..first + stretch.count])
    }

    if @stage is :first {
      end = first + stretch.count
      hold_back(@shown[first..end], @waits[first..end], edit batch[place..place + stretch.count])
    }

    proof stretch_is_in_its_batch(layout, @lights(), index)
  }
}

// Turns some lights of the next frame into those of its first pass.
simd fn hold_back(shown: [Levels], waits: [Bool], edit next: [Levels]) {
  require shown.size == next.size, waits.size == next.size
  claim never allocates
  claim every at, before in shown {
    next[at] == if waits[at] { before } else { (old next)[at] }
  }

  for at, before in shown {
    after = next[at]
    next[at] = Levels {
      red: if waits[at] { before.red } else { after.red },
      green: if waits[at] { before.green } else { after.green },
      blue: if waits[at] { before.blue } else { after.blue },
    }
  }
}
