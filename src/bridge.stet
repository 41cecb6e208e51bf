// Keeps a frame that's cut short from overloading a branch.
//
// After a late refill, the lights before the cut show the new frame, and the rest the old one. If
// brightness has moved toward the start of the strings, that can draw more than either frame does.
// Then a bridge is sent first, in which the endangered branch's lights only change if that lowers
// their current. No cut of the bridge, or of the frame that follows it, overloads anything.
import ../dma { lights_per_buffer }
import ./color { Levels }
import ./wiring { Circuit, Wiring }

pub type Bridge {
  pub readonly levels: List<Levels>,

  // Working space: how much each buffer's lights add to one branch's current.
  rises_ua: List<Int>,
}

pub fn Bridge.new(float: Wiring) -> Bridge {
  Bridge {
    levels: List.filled(float.light_count, Levels {}),
    rises_ua: List.filled(float.longest_string().ceil_div(lights_per_buffer), 0),
  }
}

// Returns true if `levels` has to be sent on the way from `shown` to `next`.
pub fn Bridge.plan(edit self, float: Wiring, shown: [Levels], next: [Levels]) -> Bool {
  claim never allocates

  @levels.copy_from(next)
  var is_needed = false
  for circuit in float.circuits {
    if @worst_cut_ua(float, circuit, shown, next) <= circuit.limit_ua { continue }
    is_needed = true
    for section in circuit.sections {
      for light in float.spans[section].first..float.spans[section].end {
        if float.draw.lit_ua(shown[light]) < float.draw.lit_ua(next[light]) {
          @levels[light] = shown[light]
        }
      }
    }
  }

  is_needed
}

// Returns the most that a circuit would draw if `next` stopped at the end of any buffer.
fn Bridge.worst_cut_ua(
  edit self,
  float: Wiring,
  circuit: Circuit,
  shown: [Levels],
  next: [Levels],
) -> Int {
  @rises_ua.fill(0)
  for section in circuit.sections {
    span = float.spans[section]
    for light in span.first..span.end {
      piece = (span.position + light - span.first) / lights_per_buffer
      @rises_ua[piece] += Int(float.draw.lit_ua(next[light])) - float.draw.lit_ua(shown[light])
    }
  }

  var current = float.current_ua(circuit, shown), worst = current
  for rise in @rises_ua {
    current += rise
    worst = max(worst, current)
  }

  worst
}
