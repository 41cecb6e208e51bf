// Says how close a bridged frame's first pass has to be to the frame. Nothing here is built.
//
// In these definitions, the lights go from `shown` to `next`, by way of `between`.

part proofs/first_pass

import ./color { Levels }
import ./wiring { Circuit, Draw, Setting, Wiring }

// Whether a picture holds back no more of a frame than it may.
pub spec fn is_close(
  float: Wiring,
  settings: [Setting],
  between: [Levels],
  next: [Levels],
  shown: [Levels],
) -> Bool {
  opaque

  claim if result and next == float.darkness() { between == next }
  claim if between == next { result }

  between == next
    or (between.size == next.size
      and held_ua(between, next, float.draw) < allowance_ua(float, next, shown)
      and every light, levels in between {
        levels == next[light]
          or (levels == at(shown, light) and may_wait(float, settings, light, next, shown))
      })
}

// Whether a light is about to draw more, and has a branch that the lower priorities can't save.
pub spec fn may_wait(
  float: Wiring,
  settings: [Setting],
  light: Int,
  next: [Levels],
  shown: [Levels],
) -> Bool {
  opaque

  claim not result or brightens(light, next, shown, float.draw)

  lower = lower_waiting(float, settings, priority_of(float, settings, light), next, shown)
  brightens(light, next, shown, float.draw) and any circuit in float.circuits {
    circuit.sections.has(float.section_of(light)) and overload_ua(float, circuit, lower, shown) > 0
  }
}

// The picture in which just the brightening lights below some priority wait.
pub spec fn lower_waiting(
  float: Wiring,
  settings: [Setting],
  priority: Int,
  next: [Levels],
  shown: [Levels],
) -> [Levels] {
  range_list(0, float.light_count).map(light => {
    is_lower = priority_of(float, settings, light) < priority
    at(if is_lower and brightens(light, next, shown, float.draw) { shown } else { next }, light)
  })
}

// What the waiting lights hold back.
pub spec fn held_ua(between: [Levels], next: [Levels], draw: Draw) -> Int {
  range_list(0, next.size)
    .sum(light => draw.estimate(next[light]) - draw.estimate(at(between, light)))
}

// They have to hold back less than this.
pub spec fn allowance_ua(float: Wiring, next: [Levels], shown: [Levels]) -> Int {
  float.circuits.sum(circuit => share_ua(float, circuit, next, shown))
}

// A branch that's at risk is allowed its worst overload, plus one light at full white.
pub spec fn share_ua(float: Wiring, circuit: Circuit, next: [Levels], shown: [Levels]) -> Int {
  overload = overload_ua(float, circuit, next, shown)
  if overload > 0 { overload + white_ua(float.draw) } else { 0 }
}

pub spec fn white_ua(draw: Draw) -> Int {
  draw.estimate(Levels { red: 255, green: 255, blue: 255 })
}

// The furthest that a branch goes over its limit if a picture is cut short at the end of a buffer.
// It's 0 or less if the branch is safe.
pub spec fn overload_ua(float: Wiring, circuit: Circuit, sent: [Levels], shown: [Levels]) -> Int {
  opaque

  spec most = float.longest_string().ceil_div(8)
  claim every buffers in 0..most + 1 {
    cut_ua(float, circuit, sent, shown, buffers) <= circuit.limit_ua + result
  }

  claim cut_ua(float, circuit, sent, shown, worst_cut(float, circuit, sent, shown, most))
    == circuit.limit_ua + result

  worst = worst_cut(float, circuit, sent, shown, float.longest_string().ceil_div(8))
  cut_ua(float, circuit, sent, shown, worst) - circuit.limit_ua
}

// The number of buffers, up to some most, after which a branch draws the most.
pub spec fn worst_cut(
  float: Wiring,
  circuit: Circuit,
  sent: [Levels],
  shown: [Levels],
  most: Int,
) -> Int {
  opaque

  decreases max(most, 0)
  claim 0 <= result <= max(most, 0) and every buffers in 0..most + 1 {
    cut_ua(float, circuit, sent, shown, buffers) <= cut_ua(float, circuit, sent, shown, result)
  }

  if most <= 0 { return 0 }
  earlier = worst_cut(float, circuit, sent, shown, most - 1)
  is_worse =
    cut_ua(float, circuit, sent, shown, most) > cut_ua(float, circuit, sent, shown, earlier)
  if is_worse { most } else { earlier }
}

// What a branch draws once some buffers of a picture have been played.
pub spec fn cut_ua(
  float: Wiring,
  circuit: Circuit,
  sent: [Levels],
  shown: [Levels],
  buffers: Int,
) -> Int {
  opaque
  float.estimate(circuit, float.cut(sent, shown, 8 * buffers))
}

pub spec fn brightens(light: Int, next: [Levels], shown: [Levels], draw: Draw) -> Bool {
  draw.estimate(at(shown, light)) < draw.estimate(at(next, light))
}

pub spec fn priority_of(float: Wiring, settings: [Setting], light: Int) -> Int {
  settings.get(float.section_of(light))?.priority else 0
}

pub spec fn at(picture: [Levels], light: Int) -> Levels { picture.get(light) else Levels {} }
