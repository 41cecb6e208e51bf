// Chooses the lights that keep their old colors until a bridged frame's second pass.
//
// Each branch at risk starts as if all of its brightening lights waited, which is safe. Then each
// priority, from the highest, lets go of all that it can while the lower ones still wait. A light
// that waits helps every cut after it, so those that stay are the nearest to the strings' start.
import ../dma { lights_per_buffer }
import ./color { Levels }
import ./layout { Indexes, Layout }
import ./wiring { Circuit, Priority, Setting, Span, Wiring, max_priority }

// A frame that's about to replace what the lights show.
pub data Change { float: read Wiring, settings: [Setting], next: [Levels], shown: [Levels] }

// Some of the changes in lights' currents: the falls, or the gains of one priority's lights that
// aren't waiting yet.
type Part = falls | gains(Priority)

pub type Waiting {
  pub readonly waits: List<Bool>,

  // Working space: what each buffer adds to one branch's current, and one priority's part of that.
  rises_ua: List<Int>,
  gains_ua: List<Int>,
}

pub fn Waiting.new(float: Layout) -> Waiting {
  buffers = float.row_count.ceil_div(lights_per_buffer)
  Waiting {
    waits: List.filled(float.light_count, false),
    rises_ua: List.filled(buffers, 0),
    gains_ua: List.filled(buffers, 0),
  }
}

// Takes whether each node is at risk. Thinner branches go first, since their lights relieve their
// feeders too.
internal fn Waiting.choose(edit self, change: Change, float: Layout, is_at_risk: [Bool]) {
  claim never allocates

  @waits.fill(false)
  for number, circuit in change.float.circuits {
    if float.circuit_nodes[number] is some(node) and is_at_risk[node] { @protect(change, circuit) }
  }
}

// Has enough more lights wait that no cut overloads a circuit.
fn Waiting.protect(edit self, change: Change, circuit: Circuit) {
  buffers = buffers_of(change.float, circuit)
  spare_ua = circuit.limit_ua - change.float.current_ua(circuit, change.shown)
  add_up(change, circuit, buffers, :falls, @waits, edit @rises_ua)
  var above = max_priority + 1
  while highest_below(above, circuit, change.settings) is some(priority) {
    decreases above + 100

    @take_turn(change, circuit, buffers, spare_ua, priority)
    above = priority
  }
}

// Lets one priority's lights brighten, apart from those that the circuit has no room for.
fn Waiting.take_turn(
  edit self,
  change: Change,
  circuit: Circuit,
  buffers: Indexes,
  spare_ua: Int,
  priority: Priority,
) {
  add_up(change, circuit, buffers, :gains(priority), @waits, edit @gains_ua)
  var added_ua = 0, worst_ua = 0
  for buffer in buffers.first..buffers.end {
    @rises_ua[buffer] += @gains_ua[buffer]
    added_ua += @rises_ua[buffer]
    worst_ua = max(worst_ua, added_ua)
  }

  // Whole buffers make up the overload, until some of the last one's lights can.
  var owed_ua = worst_ua - spare_ua, last = buffers.first
  if owed_ua <= 0 { return }
  while owed_ua > @gains_ua[last] {
    decreases buffers.end - last

    owed_ua -= @gains_ua[last]
    last += 1
  }

  @hold(change, circuit, priority, last, owed_ua)
}

// Has a priority's brightening lights wait if they're before some buffer, and in that buffer, until
// they hold back some amount.
fn Waiting.hold(
  edit self,
  change: Change,
  circuit: Circuit,
  priority: Priority,
  last: Size,
  amount_ua: Int,
) {
  var owed_ua = amount_ua
  for section in circuit.sections {
    if change.settings[section].priority != priority { continue }
    span = change.float.spans[section]
    for light in span.first..span.end {
      buffer = buffer_of(span, light)
      if buffer > last or (buffer == last and owed_ua <= 0) { break }
      gain_ua = change.part_ua(:gains(priority), @waits, light)
      if gain_ua == 0 { continue }
      @waits[light] = true
      @rises_ua[buffer] -= gain_ua
      if buffer == last { owed_ua -= gain_ua }
    }
  }
}

// Adds up a part of the change in a circuit's current, buffer by buffer.
inline fn add_up(
  change: Change,
  circuit: Circuit,
  buffers: Indexes,
  part: Part,
  waits: [Bool],
  edit totals_ua: [Int],
) {
  totals_ua[buffers.first..buffers.end].fill(0)
  for section in circuit.sections {
    if part is :gains(priority) and change.settings[section].priority != priority { continue }
    span = change.float.spans[section]
    for light in span.first..span.end {
      totals_ua[buffer_of(span, light)] += change.part_ua(part, waits, light)
    }
  }
}

inline fn Change.part_ua(self, part: Part, waits: [Bool], light: Size) -> Int {
  step_ua = Int(@float.draw.lit_ua(@next[light])) - @float.draw.lit_ua(@shown[light])
  match part {
    :falls => min(step_ua, 0)
    :gains(_) => if waits[light] { 0 } else { max(step_ua, 0) }
  }
}

// Returns the highest of a circuit's priorities that's below some number.
fn highest_below(above: Int, circuit: Circuit, settings: [Setting]) -> Priority? {
  var highest: Priority? = none
  for section in circuit.sections {
    priority = settings[section].priority
    if priority < above { highest = max(priority, highest else priority) }
  }

  highest
}

// Returns some buffers that have all of a circuit's lights.
fn buffers_of(float: Wiring, circuit: Circuit) -> Indexes {
  var first = Int.max_value(), end = 0
  for section in circuit.sections {
    span = float.spans[section]
    if span.first == span.end { continue }
    first = min(first, buffer_of(span, span.first))
    end = max(end, buffer_of(span, span.end - 1) + 1)
  }

  Indexes { first: min(first, end), end }
}

inline fn buffer_of(span: Span, light: Int) -> Int {
  (span.position + light - span.first) / lights_per_buffer
}
