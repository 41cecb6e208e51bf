// Chooses the lights that keep their old colors until a bridged frame's second pass.
//
// Each branch at risk starts as if all of its brightening lights waited, which is safe. Then each
// priority, from the highest, lets go of all that it can while the lower ones still wait. A light
// that waits helps every cut after it, so those that stay are the nearest to the strings' start.

part proofs/waiting

import ../dma { lights_per_buffer }
import ./color { Levels }
import ./first_pass { at }
import ./layout { Indexes, Layout, sections_are_listed_once }
import ./risks
import ./wiring { Circuit, Priority, Setting, Span, Wiring, max_priority }

// A frame that's about to replace what the lights show.
pub data Change { float: read Wiring, settings: [Setting], next: [Levels], shown: [Levels] }

// Some of the changes in lights' currents: the falls, or the gains of one priority's lights that
// aren't waiting yet.
type Part = falls | gains(Priority)

pub type Waiting {
  pub readonly waits: List<Bool>,

  // Working space: what each buffer adds to one branch's current, and one priority's part of that.
  deltas_ua: List<Int>,
  gains_ua: List<Int>,
}

pub fn Waiting.new(layout: Layout) -> Waiting {
  claim result.suits(layout)

  buffers = layout.row_count.ceil_div(lights_per_buffer)
  Waiting {
    waits: List.filled(layout.light_count, false),
    deltas_ua: List.filled(buffers, 0),
    gains_ua: List.filled(buffers, 0),
  }
}

// Takes whether each node is at risk. Thinner branches go first, since their lights relieve their
// feeders too.
internal fn Waiting.choose(edit self, change: Change, layout: Layout, is_at_risk: [Bool]) {
  proved require change.is_whole() and identical(layout.wiring, change.float) and @suits(layout)
  proved require change.float.is_safe(change.shown)
  proved require risks.has_every_risk(layout, is_at_risk, change.next, change.shown)
  claim never allocates
  claim @suits(layout)
  claim every circuit in change.float.circuits {
    change.overload_ua(circuit, change.between(@waits)) <= 0
  }

  claim every light, waits in @waits { not waits or change.step_ua(light) > 0 }
  claim first_pass.is_close(
    change.float,
    change.settings,
    change.between(@waits),
    change.next,
    change.shown,
  )

  @waits.fill(false)
  proof nothing_waits(change, @waits)
  for number, circuit in change.float.circuits {
    // More waiting lights never harm the circuits that are done, and each adds only its own share.
    invariant change.is_protected(number, @waits)

    spec before = @waits
    proof circuit_is_ready(change, layout, is_at_risk, number, @waits)
    if layout.circuit_nodes[number] is some(node) and is_at_risk[node] { @protect(change, circuit) }
    proof one_more_is_protected(change, number, before, @waits)
  }
}

// Has enough more lights wait that no cut overloads a circuit.
fn Waiting.protect(edit self, change: Change, circuit: Circuit) {
  proved require change.is_whole() and @waits.size == change.float.light_count
  proved require change.float.circuits.has(circuit) and wiring.lists_each_once(circuit)
  proved require change.float.estimate(circuit, change.shown) <= circuit.limit_ua
  claim change.overload_ua(circuit, change.between(@waits)) <= 0
  claim change.is_small_step(circuit, old @waits, @waits)

  buffers = buffers_of(change.float, circuit)
  spare_ua = circuit.limit_ua - change.float.current_ua(circuit, change.shown)
  add_up(change, circuit, buffers, :falls, @waits, edit @deltas_ua)
  proof first_trial_is_safe(change, circuit, @waits)
  var above = max_priority + 1
  spec var tight = 0
  while highest_below(above, circuit, change.settings) is some(priority) {
    invariant change.are_deltas(@deltas_ua, circuit, buffers, change.trial(circuit, @waits, above))
    invariant change.overload_ua(circuit, change.trial(circuit, @waits, above)) <= 0

    // All that waits for this circuit comes before the cut `tight`, which has no room to spare.
    invariant change.are_needed(circuit, above, tight, old @waits, @waits)
    decreases above + 100

    spec before = @waits
    proof no_turn_is_skipped(change, circuit, priority + 1, above, tight, old @waits, @waits)
    @take_turn(change, circuit, buffers, spare_ua, priority)
    proof turn_adds_needed_lights(change, circuit, priority, tight, old @waits, before, @waits)
    spec tight = change.later_cut(circuit, priority, tight, old @waits, before, @waits)
    above = priority
  }

  proof no_turn_is_skipped(change, circuit, -100, above, tight, old @waits, @waits)
  proof needed_lights_are_few(change, circuit, tight, old @waits, @waits)
}

// Lets one priority's lights brighten, apart from those that the circuit has no room for.
fn Waiting.take_turn(
  edit self,
  change: Change,
  circuit: Circuit,
  buffers: Indexes,
  spare_ua: Int,
  priority: Priority,
) {
  proved require change.is_whole() and @waits.size == change.float.light_count
  proved require wiring.lists_each_once(circuit)
  proved require are_buffers_of(buffers, change.float, circuit)
  proved require spare_ua == circuit.limit_ua - change.float.estimate(circuit, change.shown)
  proved require change.are_deltas(
    @deltas_ua,
    circuit,
    buffers,
    change.trial(circuit, @waits, priority + 1),
  )
  proved require change.overload_ua(circuit, change.trial(circuit, @waits, priority + 1)) <= 0
  claim change.are_deltas(@deltas_ua, circuit, buffers, change.trial(circuit, @waits, priority))
  claim change.overload_ua(circuit, change.trial(circuit, @waits, priority)) <= 0
  claim change.is_a_turn(circuit, priority, old @waits, @waits)

  spec (safe, free) =
    (change.trial(circuit, @waits, priority + 1), change.trial(circuit, @waits, priority))
  spec shown_ua = circuit.limit_ua - spare_ua
  spec overload = change.overload_ua(circuit, free)
  proof cuts_outside(change, circuit, buffers, safe)
  proof cuts_outside(change, circuit, buffers, free)
  proof part_is_a_difference(change, circuit, :gains(priority), @waits, free, safe)
  add_up(change, circuit, buffers, :gains(priority), @waits, edit @gains_ua)
  var added_ua = 0, worst_ua = 0
  for buffer in buffers.first..buffers.end {
    invariant @deltas_ua.size == (old @deltas_ua).size
      and every each in buffers.first..buffers.end {
        @deltas_ua[each] == change.delta_ua(circuit, if each < buffer { free } else { safe }, each)
      }

    invariant shown_ua + added_ua == change.cut_ua(circuit, free, buffer)
    invariant worst_ua - spare_ua <= overload and every count in 0..buffer + 1 {
      change.cut_ua(circuit, free, count) <= shown_ua + worst_ua
    }

    @deltas_ua[buffer] += @gains_ua[buffer]
    added_ua += @deltas_ua[buffer]
    worst_ua = max(worst_ua, added_ua)
  }

  // Whole buffers make up the overload, until some of the last one's lights can.
  var owed_ua = worst_ua - spare_ua, last = buffers.first
  if owed_ua <= 0 { return }
  spec worst = change.worst_cut(circuit, @waits, priority)
  while owed_ua > @gains_ua[last] {
    invariant buffers.first <= last < min(worst, buffers.end) and owed_ua > 0
    invariant owed_ua
      == overload - change.cut_ua(circuit, free, last) + change.cut_ua(circuit, safe, last)
    decreases buffers.end - last

    owed_ua -= @gains_ua[last]
    last += 1
  }

  @hold(change, circuit, priority, last, owed_ua)
  proof cuts_are_as_they_were(change, circuit, priority, old @waits, @waits, last, last)
  proof if change.all_wait(circuit, priority, last + 1, @waits) {
    cuts_are_as_they_were(change, circuit, priority, old @waits, @waits, last, last + 1)
  }
}

// Has a priority's brightening lights wait if they're before some buffer, and in that buffer, until
// they hold back some amount.
fn Waiting.hold(
  edit self,
  change: Change,
  circuit: Circuit,
  priority: Priority,
  last: Size,
  amount_ua: Int,
) {
  proved require change.is_whole() and @waits.size == change.float.light_count
  proved require wiring.lists_each_once(circuit)
  proved require last < change.buffer_count() and amount_ua > 0
  claim change.adds_only(circuit, priority, last + 1, old @waits, @waits)
  claim change.all_wait(circuit, priority, last, @waits)
  claim change.follows(circuit, priority, last, old @waits, @waits, old @deltas_ua, @deltas_ua)
  claim change.held_in(circuit, priority, last, old @waits, @waits)
    < amount_ua + first_pass.white_ua(change.float.draw)
  claim change.held_in(circuit, priority, last, old @waits, @waits) >= amount_ua
    or change.all_wait(circuit, priority, last + 1, @waits)

  var owed_ua = amount_ua
  for done, section in circuit.sections {
    invariant owed_ua == amount_ua - change.held_in(circuit, priority, last, old @waits, @waits)
    invariant owed_ua > -first_pass.white_ua(change.float.draw)

    if change.settings[section].priority != priority { continue }
    span = change.float.spans[section]
    for light in span.first..span.end {
      invariant change.follows(
        circuit,
        priority,
        last,
        old @waits,
        @waits,
        old @deltas_ua,
        @deltas_ua,
      )
      invariant owed_ua == amount_ua - change.held_in(circuit, priority, last, old @waits, @waits)
      invariant every each, waits in @waits {
        if (circuit.sections[..done].has(change.float.section_of(each))
              or span.first <= each < light)
            and change.is_due(circuit, priority, last, owed_ua, each) {
          waits
        }
      }

      buffer = buffer_of(span, light)
      if buffer > last or (buffer == last and owed_ua <= 0) { break }
      gain_ua = change.part_ua(:gains(priority), @waits, light)
      if gain_ua == 0 { continue }
      proof one_more_waits(change, circuit, priority, @waits, light)
      @waits[light] = true
      @deltas_ua[buffer] -= gain_ua
      if buffer == last { owed_ua -= gain_ua }
    }
  }
}

// Adds up a part of the change in a circuit's current, buffer by buffer.
inline fn add_up(
  change: Change,
  circuit: Circuit,
  buffers: Indexes,
  part: Part,
  waits: [Bool],
  edit totals_ua: [Int],
) {
  proved require change.is_whole()
  claim change.are_totals(totals_ua, buffers, part, waits, circuit.sections)

  totals_ua[buffers.first..buffers.end].fill(0)
  for section in circuit.sections {
    span = change.float.spans[section]
    if part is :gains(priority) and change.settings[section].priority != priority {
      prove every buffer in buffers.first..buffers.end {
        change.lights_ua(part, waits, buffer, span.first, span.end) == 0
      } by {
        others_count_nothing(change, priority, waits, span.first, span.end, buffer)
      }

      continue
    }

    spec earlier = totals_ua
    for light in span.first..span.end {
      invariant every buffer in buffers.first..buffers.end {
        totals_ua[buffer]
          == earlier[buffer] + change.lights_ua(part, waits, buffer, span.first, light)
      }

      totals_ua[buffer_of(span, light)] += change.part_ua(part, waits, light)
    }
  }
}

inline fn Change.part_ua(self, part: Part, waits: [Bool], light: Size) -> Int {
  step_ua = Int(@float.draw.lit_ua(@next[light])) - @float.draw.lit_ua(@shown[light])
  match part {
    :falls => min(step_ua, 0)
    :gains(_) => if waits[light] { 0 } else { max(step_ua, 0) }
  }
}

// Returns the highest of a circuit's priorities that's below some number.
fn highest_below(above: Int, circuit: Circuit, settings: [Setting]) -> Priority? {
  claim if result is some(priority) { priority < above }
  claim has_none_between((result else -101) + 1, above, circuit.sections, settings)

  var highest: Priority? = none
  for section in circuit.sections {
    priority = settings[section].priority
    if priority < above { highest = max(priority, highest else priority) }
  }

  highest
}

// Returns some buffers that have all of a circuit's lights.
fn buffers_of(float: Wiring, circuit: Circuit) -> Indexes {
  claim are_buffers_of(result, float, circuit)

  var first = Int.max_value(), end = 0
  for section in circuit.sections {
    span = float.spans[section]
    if span.first == span.end { continue }
    proof wiring.light_is_at_its_place(float, span.end - 1)
    first = min(first, buffer_of(span, span.first))
    end = max(end, buffer_of(span, span.end - 1) + 1)
  }

  Indexes { first: min(first, end), end }
}

inline fn buffer_of(span: Span, light: Int) -> Int {
  (span.position + light - span.first) / lights_per_buffer
}

// The first pass, in which these lights wait.
pub spec fn Change.between(self, waits: [Bool]) -> [Levels] {
  opaque

  claim result.size == @float.light_count and every light, levels in result {
    is_waiting = @step_ua(light) > 0 and waits.get(light) == true
    levels == at(if is_waiting { @shown } else { @next }, light)
  }

  range_list(0, @float.light_count).map(light => {
    is_waiting = @step_ua(light) > 0 and waits.get(light) == true
    at(if is_waiting { @shown } else { @next }, light)
  })
}
