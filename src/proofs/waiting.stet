part of waiting

pub spec fn Waiting.suits(self, layout: Layout) -> Bool { @waits.size == layout.light_count }

pub spec fn Change.is_whole(self) -> Bool {
  @settings.size == @float.spans.size
    and @next.size == @float.light_count
    and @shown.size == @float.light_count
}

spec fn Change.buffer_count(self) -> Int { @float.longest_string().ceil_div(8) }

spec fn Change.is_on(self, circuit: Circuit, light: Int) -> Bool {
  circuit.sections.has(@float.section_of(light))
}

spec fn Change.priority_of(self, light: Int) -> Int {
  first_pass.priority_of(@float, @settings, light)
}

// How much more a light is about to draw.
pub spec fn Change.step_ua(self, light: Int) -> Int {
  @float.draw.estimate(at(@next, light)) - @float.draw.estimate(at(@shown, light))
}

// Whether it's one of the brightening lights that a circuit has of some priority.
spec fn Change.has_turn(self, circuit: Circuit, priority: Int, light: Int) -> Bool {
  @is_on(circuit, light) and @priority_of(light) == priority and @step_ua(light) > 0
}

// The first pass, if a circuit's brightening lights below some priority waited too.
spec fn Change.trial(self, circuit: Circuit, waits: [Bool], priority: Int) -> [Levels] {
  opaque

  claim result.size == @float.light_count and every light, levels in result {
    is_lower = @is_on(circuit, light) and @priority_of(light) < priority
    is_waiting = @step_ua(light) > 0 and (is_lower or waits.get(light) == true)
    levels == at(if is_waiting { @shown } else { @next }, light)
  }

  range_list(0, @float.light_count).map(light => {
    is_lower = @is_on(circuit, light) and @priority_of(light) < priority
    is_waiting = @step_ua(light) > 0 and (is_lower or waits.get(light) == true)
    at(if is_waiting { @shown } else { @next }, light)
  })
}

spec fn Change.cut_ua(self, circuit: Circuit, sent: [Levels], buffers: Int) -> Int {
  first_pass.cut_ua(@float, circuit, sent, @shown, buffers)
}

pub spec fn Change.overload_ua(self, circuit: Circuit, sent: [Levels]) -> Int {
  first_pass.overload_ua(@float, circuit, sent, @shown)
}

// What one buffer of a picture adds to a circuit's current.
spec fn Change.delta_ua(self, circuit: Circuit, sent: [Levels], buffer: Int) -> Int {
  @cut_ua(circuit, sent, buffer + 1) - @cut_ua(circuit, sent, buffer)
}

spec fn Change.are_deltas(
  self,
  deltas_ua: [Int],
  circuit: Circuit,
  buffers: Indexes,
  sent: [Levels],
) -> Bool {
  buffers.end <= deltas_ua.size and every buffer in buffers.first..buffers.end {
    deltas_ua[buffer] == @delta_ua(circuit, sent, buffer)
  }
}

spec fn are_buffers_of(buffers: Indexes, float: Wiring, circuit: Circuit) -> Bool {
  opaque
  buffers.end <= float.longest_string().ceil_div(8) and every light in 0..float.light_count {
    not circuit.sections.has(float.section_of(light))
      or 8 * buffers.first <= float.position_of(light) < 8 * buffers.end
  }
}

// Whether the only lights that have begun to wait are those whose turn it is, in the first buffers.
spec fn Change.adds_only(
  self,
  circuit: Circuit,
  priority: Int,
  buffers: Int,
  before: [Bool],
  after: [Bool],
) -> Bool {
  before.size == @float.light_count and after.size == before.size and every light, waits in after {
    waits == before[light]
      or (waits and @has_turn(circuit, priority, light) and @float.position_of(light) < 8 * buffers)
  }
}

// Whether all the lights whose turn it is wait, in the first buffers.
spec fn Change.all_wait(
  self,
  circuit: Circuit,
  priority: Int,
  buffers: Int,
  waits: [Bool],
) -> Bool {
  every light, is_waiting in waits {
    if @has_turn(circuit, priority, light) and @float.position_of(light) < 8 * buffers {
      is_waiting
    }
  }
}

// What `add_up` counts of a light.
spec fn Change.counted_ua(self, part: Part, waits: [Bool], light: Int) -> Int {
  match part {
    :falls => min(@step_ua(light), 0)
    :gains(priority) => {
      is_counted = @priority_of(light) == priority and waits.get(light) != true
      if is_counted { max(@step_ua(light), 0) } else { 0 }
    }
  }
}

// What it counts in one buffer, of the lights `first..end`.
spec fn Change.lights_ua(
  self,
  part: Part,
  waits: [Bool],
  buffer: Int,
  first: Int,
  end: Int,
) -> Int {
  decreases max(end - first, 0)

  if end <= first { return 0 }
  is_in_buffer = 8 * buffer <= @float.position_of(end - 1) < 8 * buffer + 8
  @lights_ua(part, waits, buffer, first, end - 1)
    + if is_in_buffer { @counted_ua(part, waits, end - 1) } else { 0 }
}

spec fn Change.sections_ua(self, part: Part, waits: [Bool], buffer: Int, sections: [Size]) -> Int {
  section = sections.last() else return 0
  @sections_ua(part, waits, buffer, sections[..sections.size - 1])
    + if @float.spans.get(section) is some(span) {
      @lights_ua(part, waits, buffer, span.first, span.end)
    } else {
      0
    }
}

proof fn others_count_nothing(
  change: Change,
  priority: Priority,
  waits: [Bool],
  first: Int,
  end: Int,
  buffer: Int,
) {
  require every light in first..end { change.priority_of(light) != priority }
  decreases max(end - first, 0)
  claim change.lights_ua(:gains(priority), waits, buffer, first, end) == 0

  if first < end {
    others_count_nothing(change, priority, waits, first, end - 1, buffer)
  }
}

// Whether a part is just what one picture draws more than another, on a circuit.
spec fn Change.is_difference(
  self,
  circuit: Circuit,
  part: Part,
  waits: [Bool],
  higher: [Levels],
  lower: [Levels],
) -> Bool {
  every light in 0..@float.light_count {
    not @is_on(circuit, light)
      or @counted_ua(part, waits, light)
        == @float.draw.estimate(at(higher, light)) - @float.draw.estimate(at(lower, light))
  }
}

// What the lights `first..end` draw once some buffers of a picture have been played.
spec fn Change.span_ua(self, sent: [Levels], buffers: Int, first: Int, end: Int) -> Int {
  lights = @float.cut(sent, @shown, 8 * buffers)
  if not (0 <= first <= end <= lights.size) { return 0 }
  lights[first..end].sum(levels => @float.draw.estimate(levels))
}

proof fn lights_add_up(
  change: Change,
  circuit: Circuit,
  part: Part,
  waits: [Bool],
  higher: [Levels],
  lower: [Levels],
  buffer: Int,
  first: Int,
  end: Int,
) {
  require change.is_difference(circuit, part, waits, higher, lower)
  require 0 <= first <= end <= change.float.light_count
  require every light in first..end { change.is_on(circuit, light) }
  decreases end
  claim change.lights_ua(part, waits, buffer, first, end)
    == change.span_ua(higher, buffer + 1, first, end)
      - change.span_ua(higher, buffer, first, end)
      - change.span_ua(lower, buffer + 1, first, end)
      + change.span_ua(lower, buffer, first, end)

  if first < end {
    lights_add_up(change, circuit, part, waits, higher, lower, buffer, first, end - 1)
    span_grows(change, higher, buffer, first, end)
  }
}

proof fn span_grows(change: Change, sent: [Levels], buffers: Int, first: Int, end: Int) {
  require 0 <= first < end <= change.float.light_count

  spec is_sent = change.float.position_of(end - 1) < 8 * buffers
  claim change.span_ua(sent, buffers, first, end)
    == change.span_ua(sent, buffers, first, end - 1)
      + change.float.draw.estimate(at(if is_sent { sent } else { change.shown }, end - 1))
}

spec fn Change.first_sections_ua(
  self,
  circuit: Circuit,
  count: Int,
  sent: [Levels],
  buffers: Int,
) -> Int {
  if not (0 <= count <= circuit.sections.size) { return 0 }
  circuit.sections[..count].sum(
    section => @float.section_estimate(section, @float.cut(sent, @shown, 8 * buffers))
  )
}

proof fn sections_add_up(
  change: Change,
  circuit: Circuit,
  part: Part,
  waits: [Bool],
  higher: [Levels],
  lower: [Levels],
  buffer: Int,
  count: Int,
) {
  require change.is_difference(circuit, part, waits, higher, lower)
  require 0 <= count <= circuit.sections.size
  decreases count
  claim change.sections_ua(part, waits, buffer, circuit.sections[..count])
    == change.first_sections_ua(circuit, count, higher, buffer + 1)
      - change.first_sections_ua(circuit, count, higher, buffer)
      - change.first_sections_ua(circuit, count, lower, buffer + 1)
      + change.first_sections_ua(circuit, count, lower, buffer)

  if count > 0 {
    sections_add_up(change, circuit, part, waits, higher, lower, buffer, count - 1)
    if change.float.spans.get(circuit.sections[count - 1]) is some(span) {
      lights_add_up(change, circuit, part, waits, higher, lower, buffer, span.first, span.end)
    }
  }
}

proof fn part_is_a_difference(
  change: Change,
  circuit: Circuit,
  part: Part,
  waits: [Bool],
  higher: [Levels],
  lower: [Levels],
) {
  require change.is_difference(circuit, part, waits, higher, lower)
  claim every buffer in 0..change.buffer_count() {
    change.sections_ua(part, waits, buffer, circuit.sections)
      == change.delta_ua(circuit, higher, buffer) - change.delta_ua(circuit, lower, buffer)
  } by {
    sections_add_up(change, circuit, part, waits, higher, lower, buffer, circuit.sections.size)
  }
}

// While all of a circuit's brightening lights wait, its current only falls.
proof fn first_trial_is_safe(change: Change, circuit: Circuit, waits: [Bool]) {
  require change.is_whole()
  require change.float.estimate(circuit, change.shown) <= circuit.limit_ua

  spec trial = change.trial(circuit, waits, 101)
  claim change.overload_ua(circuit, trial) <= 0
  claim every buffer in 0..change.buffer_count() {
    change.sections_ua(:falls, waits, buffer, circuit.sections)
      == change.delta_ua(circuit, trial, buffer)
  }

  (float, shown) = (change.float, change.shown)
  prove every buffers in 0..change.buffer_count() + 1 {
    change.cut_ua(circuit, shown, buffers) == float.estimate(circuit, shown)
  }

  first_pass.dimmer_lights_overload_less(
    float,
    circuit,
    shown,
    change.trial(circuit, waits, 101),
    shown,
  )
  part_is_a_difference(change, circuit, :falls, waits, change.trial(circuit, waits, 101), shown)
}

// A circuit's current only changes in the buffers that its lights are in.
proof fn cuts_outside(change: Change, circuit: Circuit, buffers: Indexes, sent: [Levels]) {
  require change.is_whole(), are_buffers_of(buffers, change.float, circuit)
  claim buffers.end <= change.buffer_count()
  claim every count in 0..buffers.first + 1 {
    change.cut_ua(circuit, sent, count) == change.float.estimate(circuit, change.shown)
  } by {
    first_pass.cuts_compare(change.float, circuit, change.shown, sent, count, change.shown, 0)
    first_pass.cuts_compare(change.float, circuit, change.shown, change.shown, 0, sent, count)
  }

  claim every count in buffers.end..change.buffer_count() + 1 {
    change.cut_ua(circuit, sent, count) == change.cut_ua(circuit, sent, buffers.end)
  } by {
    first_pass.cuts_compare(change.float, circuit, change.shown, sent, count, sent, buffers.end)
    first_pass.cuts_compare(change.float, circuit, change.shown, sent, buffers.end, sent, count)
  }
}

proof fn one_more_waits(
  change: Change,
  circuit: Circuit,
  priority: Int,
  waits: [Bool],
  light: Int,
) {
  require change.is_whole(), wiring.lists_each_once(circuit)
  require waits.size == change.float.light_count, 0 <= light < waits.size
  require change.has_turn(circuit, priority, light), not waits[light]

  spec before = change.trial(circuit, waits, priority)
  spec after = change.trial(circuit, waits.with_item_at(light, true), priority)
  claim every buffers in 0..change.buffer_count() + 1 {
    change.cut_ua(circuit, before, buffers) - change.cut_ua(circuit, after, buffers)
      == if change.float.position_of(light) < 8 * buffers { change.step_ua(light) } else { 0 }
  } by {
    (float, shown) = (change.float, change.shown)
    cut = float.cut(before, shown, 8 * buffers)
    prove float.cut(after, shown, 8 * buffers) == cut.with_item_at(light, shown[light])
    first_pass.one_light_changes(float, circuit, cut, light, shown[light])
  }
}

// As far as all of a priority's lights wait, the cuts are as they were before its turn.
proof fn cuts_are_as_they_were(
  change: Change,
  circuit: Circuit,
  priority: Int,
  before: [Bool],
  after: [Bool],
  last: Int,
  buffers: Int,
) {
  require change.adds_only(circuit, priority, last + 1, before, after)
  require change.all_wait(circuit, priority, buffers, after)

  spec (now, safe) =
    (change.trial(circuit, after, priority), change.trial(circuit, before, priority + 1))
  claim every count in 0..buffers + 1 {
    change.cut_ua(circuit, now, count) == change.cut_ua(circuit, safe, count)
  } by {
    prove change.float.cut(now, change.shown, 8 * count)
      == change.float.cut(safe, change.shown, 8 * count)
  }
}

// Whether the lights that have begun to wait are allowed to, and are all before a cut at which the
// circuit has no room for another white light.
spec fn Change.are_needed(
  self,
  circuit: Circuit,
  priority: Int,
  buffers: Int,
  before: [Bool],
  after: [Bool],
) -> Bool {
  opaque
  after == before
    or (before.size == @float.light_count
      and after.size == before.size
      and 0 <= buffers <= @buffer_count()
      and @overload_ua(circuit, @next) > 0
      and @cut_ua(circuit, @trial(circuit, after, priority), buffers)
        > circuit.limit_ua - first_pass.white_ua(@float.draw)
      and every light, waits in after {
        waits == before[light]
          or (waits
            and @is_on(circuit, light)
            and @float.position_of(light) < 8 * buffers
            and first_pass.may_wait(@float, @settings, light, @next, @shown))
      })
}

// The cut that's worst for a circuit as a priority's turn begins.
spec fn Change.worst_cut(self, circuit: Circuit, waits: [Bool], priority: Int) -> Int {
  first_pass.worst_cut(@float, circuit, @trial(circuit, waits, priority), @shown, @buffer_count())
}

// Whether any lights that have begun to wait in a turn had to, and only just cure its worst cut.
spec fn Change.is_a_turn(
  self,
  circuit: Circuit,
  priority: Int,
  before: [Bool],
  after: [Bool],
) -> Bool {
  worst = @worst_cut(circuit, before, priority)
  after == before
    or (@adds_only(circuit, priority, worst, before, after)
      and @overload_ua(circuit, @trial(circuit, before, priority)) > 0
      and @cut_ua(circuit, @trial(circuit, after, priority), worst)
        > circuit.limit_ua - first_pass.white_ua(@float.draw))
}

proof fn turn_may_wait(change: Change, circuit: Circuit, priority: Int, waits: [Bool]) {
  require change.is_whole(), change.float.circuits.has(circuit)
  require change.overload_ua(circuit, change.trial(circuit, waits, priority)) > 0
  claim change.overload_ua(circuit, change.next) > 0
  claim every light in 0..change.float.light_count {
    if change.has_turn(circuit, priority, light) {
      first_pass.may_wait(change.float, change.settings, light, change.next, change.shown)
    }
  }

  (float, shown, trial) = (change.float, change.shown, change.trial(circuit, waits, priority))
  lower = first_pass.lower_waiting(float, change.settings, priority, change.next, shown)
  first_pass.dimmer_lights_overload_less(float, circuit, shown, trial, change.next)
  first_pass.dimmer_lights_overload_less(float, circuit, shown, trial, lower)
}

// A turn only raises the currents, so a cut that had no room still has none.
proof fn turn_adds_needed_lights(
  change: Change,
  circuit: Circuit,
  priority: Int,
  tight: Int,
  start: [Bool],
  before: [Bool],
  after: [Bool],
) {
  require change.is_whole(), change.float.circuits.has(circuit), 0 <= tight <= change.buffer_count()
  require change.are_needed(circuit, priority + 1, tight, start, before)
  require change.is_a_turn(circuit, priority, before, after)

  spec later = change.later_cut(circuit, priority, tight, start, before, after)
  claim 0 <= later <= change.buffer_count()
  claim change.are_needed(circuit, priority, later, start, after)

  if after != before { turn_may_wait(change, circuit, priority, before) }
  first_pass.cuts_compare(
    change.float,
    circuit,
    change.shown,
    change.trial(circuit, before, priority + 1),
    tight,
    change.trial(circuit, after, priority),
    tight,
  )
}

spec fn Change.later_cut(
  self,
  circuit: Circuit,
  priority: Int,
  tight: Int,
  start: [Bool],
  before: [Bool],
  after: [Bool],
) -> Int {
  worst = @worst_cut(circuit, before, priority)
  if after == before { tight } else if before == start { worst } else { max(tight, worst) }
}

// Before that cut, they hold back less than its overload plus one white light.
proof fn needed_lights_are_few(
  change: Change,
  circuit: Circuit,
  tight: Int,
  before: [Bool],
  after: [Bool],
) {
  require change.is_whole(), wiring.lists_each_once(circuit)
  require change.are_needed(circuit, -100, tight, before, after)
  claim change.is_small_step(circuit, before, after)

  if after != before {
    (float, shown, next) = (change.float, change.shown, change.next)
    (lower, higher) = (change.between(after), change.between(before))
    (lower_cut, higher_cut) =
      (float.cut(lower, shown, 8 * tight), float.cut(higher, shown, 8 * tight))
    prove change.trial(circuit, after, -100) == lower
    first_pass.circuit_saves_what_is_held(float, circuit, lower_cut, higher_cut, float.light_count)
    first_pass.same_changes_hold_the_same(lower, higher, lower_cut, higher_cut, float.draw)
    first_pass.held_is_a_difference(lower, higher, float.draw)
    first_pass.held_is_a_difference(lower, next, float.draw)
    first_pass.held_is_a_difference(higher, next, float.draw)
    first_pass.cuts_compare(float, circuit, shown, higher, tight, next, tight)
    unfold first_pass.cut_ua(float, circuit, lower, shown, tight)
    unfold first_pass.cut_ua(float, circuit, higher, shown, tight)
  }
}

// Whether any lights that have begun to wait may do so, and hold back less than a circuit's share.
spec fn Change.is_small_step(self, circuit: Circuit, before: [Bool], after: [Bool]) -> Bool {
  after == before
    or (after.size == before.size
      and @held_ua(after) - @held_ua(before) < first_pass.share_ua(@float, circuit, @next, @shown)
      and every light, waits in after {
        waits == before[light]
          or (waits and first_pass.may_wait(@float, @settings, light, @next, @shown))
      })
}

spec fn Change.held_ua(self, waits: [Bool]) -> Int {
  first_pass.held_ua(@between(waits), @next, @float.draw)
}

spec fn Change.are_totals(
  self,
  totals_ua: [Int],
  buffers: Indexes,
  part: Part,
  waits: [Bool],
  sections: [Size],
) -> Bool {
  buffers.end <= totals_ua.size and every buffer in buffers.first..buffers.end {
    totals_ua[buffer] == @sections_ua(part, waits, buffer, sections)
  }
}

// Whether no section has a priority in `first..end`.
spec fn has_none_between(first: Int, end: Int, sections: [Size], settings: [Setting]) -> Bool {
  every section in sections {
    not (first <= (settings.get(section)?.priority else 0) < end)
  }
}

proof fn no_turn_is_skipped(
  change: Change,
  circuit: Circuit,
  first: Int,
  end: Int,
  tight: Int,
  before: [Bool],
  after: [Bool],
) {
  require first <= end, has_none_between(first, end, circuit.sections, change.settings)
  require change.are_needed(circuit, end, tight, before, after)
  claim change.trial(circuit, after, first) == change.trial(circuit, after, end)
  claim change.are_needed(circuit, first, tight, before, after)
}

// Whether `hold` would have a light wait, while it still owes some amount.
spec fn Change.is_due(
  self,
  circuit: Circuit,
  priority: Int,
  last: Int,
  owed_ua: Int,
  light: Int,
) -> Bool {
  @has_turn(circuit, priority, light)
    and @float.position_of(light) < 8 * last + if owed_ua > 0 { 8 } else { 0 }
}

// What the lights that have begun to wait take off a cut.
spec fn Change.saved_ua(
  self,
  circuit: Circuit,
  priority: Int,
  buffers: Int,
  before: [Bool],
  after: [Bool],
) -> Int {
  @cut_ua(circuit, @trial(circuit, before, priority), buffers)
    - @cut_ua(circuit, @trial(circuit, after, priority), buffers)
}

// What they hold back in one buffer.
spec fn Change.held_in(
  self,
  circuit: Circuit,
  priority: Int,
  buffer: Int,
  before: [Bool],
  after: [Bool],
) -> Int {
  @saved_ua(circuit, priority, buffer + 1, before, after)
    - @saved_ua(circuit, priority, buffer, before, after)
}

// Whether the deltas have fallen by what's held back, of which there's none after the last buffer.
spec fn Change.follows(
  self,
  circuit: Circuit,
  priority: Int,
  last: Int,
  before: [Bool],
  after: [Bool],
  old_deltas_ua: [Int],
  deltas_ua: [Int],
) -> Bool {
  deltas_ua.size == old_deltas_ua.size
    and (every buffer in 0..min(deltas_ua.size, @buffer_count()) {
      deltas_ua[buffer]
        == old_deltas_ua[buffer] - @held_in(circuit, priority, buffer, before, after)
    })
    and every buffers in last + 1..@buffer_count() + 1 {
      @saved_ua(circuit, priority, buffers, before, after)
        == @saved_ua(circuit, priority, last + 1, before, after)
    }
}

// Whether the first circuits are safe, and what waits for them is within the rules.
spec fn Change.is_protected(self, count: Int, waits: [Bool]) -> Bool {
  opaque
  0 <= count <= @float.circuits.size
    and waits.size == @float.light_count
    and (every circuit in @float.circuits[..count] { @overload_ua(circuit, @between(waits)) <= 0 })
    and (every light, is_waiting in waits {
      not is_waiting or first_pass.may_wait(@float, @settings, light, @next, @shown)
    })
    and (@between(waits) == @next or @held_ua(waits) < @shares_ua(count))
}

spec fn Change.shares_ua(self, count: Int) -> Int {
  claim result >= 0

  if not (0 <= count <= @float.circuits.size) { return 0 }
  @float.circuits[..count].sum(circuit => first_pass.share_ua(@float, circuit, @next, @shown))
}

proof fn nothing_waits(change: Change, waits: [Bool]) {
  require change.is_whole(), waits.size == change.float.light_count, not waits.has(true)
  claim change.is_protected(0, waits)
}

// A circuit that isn't at risk is safe whichever lights wait.
proof fn circuit_is_ready(
  change: Change,
  layout: Layout,
  is_at_risk: [Bool],
  number: Int,
  waits: [Bool],
) {
  require change.is_whole(),
    identical(layout.wiring, change.float),
    change.float.is_safe(change.shown)
  require risks.has_every_risk(layout, is_at_risk, change.next, change.shown)
  require 0 <= number < change.float.circuits.size

  spec circuit = change.float.circuits[number]
  claim wiring.lists_each_once(circuit)
  claim change.float.estimate(circuit, change.shown) <= circuit.limit_ua
  claim (layout.circuit_nodes.get(number) is some(some(node)) and is_at_risk.get(node) == true)
    or change.overload_ua(circuit, change.between(waits)) <= 0

  sections_are_listed_once(layout, number)
  risks.circuit_is_at_risk_or_safe(layout, is_at_risk, change.next, change.shown, number)
  first_pass.dimmer_lights_overload_less(
    change.float,
    change.float.circuits[number],
    change.shown,
    change.between(waits),
    change.next,
  )
}

proof fn one_more_is_protected(change: Change, number: Int, before: [Bool], after: [Bool]) {
  require change.is_whole(), 0 <= number < change.float.circuits.size

  spec circuit = change.float.circuits[number]

  require change.is_protected(number, before), change.is_small_step(circuit, before, after)
  require change.overload_ua(circuit, change.between(after)) <= 0

  claim change.is_protected(number + 1, after)

  (lower, higher) = (change.between(after), change.between(before))
  prove every earlier in change.float.circuits[..number] {
    change.overload_ua(earlier, lower) <= 0
  } by {
    first_pass.dimmer_lights_overload_less(change.float, earlier, change.shown, lower, higher)
  }

  prove first_pass.held_ua(change.next, change.next, change.float.draw) == 0
}
