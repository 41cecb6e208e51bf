// Chooses how far to dim each section, when none has a priority or a floor.
//
// Adding up peaks is the slow part. So a model that ignores rounding goes first, and shows that
// most branches are within their limits, or will be once a feeder has been dimmed.

part proofs/limiter, proofs/fairness

import ./color { Color, Levels, Scale, full_scale }
import ./layout {
  Indexes, Layout, circuit_adds_up, ends_of_a_pass, is_node_of, node_of, runs_add_up,
  step_of_a_pass, totals_compare, totals_join,
}
import ./meter { light_peak }
import ./peak_current { capped, circuit_peak, is_within_limits, section_peak }
import ./search { Clues, Search }
import ./shares { best_cap, fed, has_fair_share, margin, peak, scale_of, through }
import ./wiring { Circuit, Draw }

// The model of a node's current near some cap. Nodes beyond it that are at their own limits draw
// `fixed_ua`, and the other lights would draw `scalable_ua` if they weren't dimmed.
type Line { fixed_ua: Int = 0, scalable_ua: Int = 0 }

// What's known about a node and those beyond it.
type Estimate {
  // The most that the model can be wrong by, which is about a level for each channel.
  margin_ua: Int = 0,
  own_ua: Int = 0,
  total_ua: Int = 0,
  line: Line = Line {},

  // A cap that none of its scales will be above. If that was searched for, this has its current.
  cap: Scale = full_scale,
  capped_ua: Int? = none,
  needs_search: Bool = false,
}

// This is only working space. Nothing in it lasts from one frame to the next but the margins.
pub type Limiter {
  branches: List<Estimate>,
  ranges: List<Indexes>,

  // Each node's cap before any search.
  ceilings: ProofOnly<List<Scale>> = proof_only([]),
}

pub fn Limiter.new(layout: Layout) -> Limiter {
  claim result.suits(layout)

  margin_per_light = Int(layout.draw.red_ua) + layout.draw.green_ua + layout.draw.blue_ua + 1
  var branches = List.filled(layout.nodes.size, Estimate {})
  proof ends_of_a_pass(layout)
  proof no_nodes_have_no_margin(layout)
  for number, node in reverse layout.nodes {
    invariant branches.size == layout.nodes.size and every at, each in layout.nodes {
      branches[at].margin_ua
        == margin(layout, if at >= number { at } else { layout.added_from(at, number) }, each.end)
    }

    lights = layout.runs[node.runs.first..node.runs.end].sum(run => Int(run.size()))
    proof {
      step_of_a_pass(layout, number)
      runs_count_lights(layout, number)
      shares.margins_join(layout, number, number + 1, node.end)
      if node.feeder is some(feeder) {
        shares.margins_join(layout, number, node.end, layout.nodes[feeder].end)
      }
    }

    branches[number].margin_ua += lights * margin_per_light
    if node.feeder is some(feeder) { branches[feeder].margin_ua += branches[number].margin_ua }
  }

  Limiter { branches, ranges: layout.runs }
}

// Sets each section's scale for a frame.
internal fn Limiter.choose_scales(edit self, layout: Layout, frame: [Color], edit scales: [Scale]) {
  require frame.size == layout.light_count, scales.size == layout.section_nodes.size
  proved require @suits(layout)
  claim never allocates
  claim @suits(layout)
  claim scales == shares.section_scales(layout, frame)

  // No branch is overloaded.
  claim every circuit in layout.wiring.circuits {
    circuit_peak(layout.wiring, circuit, frame, scales, full_scale) <= circuit.limit_ua
  }

  // A section that's within all its limits isn't dimmed, and any other gets its fair share.
  claim every section, scale in scales {
    scale == full_scale
      or (has_fair_share(layout.wiring, section, frame, scales)
        and not is_within_limits(layout.wiring, section, frame))
  }

  meter.with_padding(frame, padded => {
    prove padded == shares.padded(frame)
    @choose_caps(layout, padded)
  })

  for section, node in layout.section_nodes { scales[section] = @branches[node].cap }
  proof shares_are_safe_and_fair(layout, frame, shares.padded(frame), scales)
}

fn Limiter.choose_caps(edit self, layout: Layout, frame: [Color]) {
  proved require @suits(layout) and frame.size >= layout.light_count
  claim @suits(layout)
  claim every number, branch in @branches { branch.cap == scale_of(layout, frame, number) }

  @measure(layout, frame)
  for number in 0..layout.nodes.size {
    invariant every at in 0..number {
      has_ceiling(@branches[at], cap_above(@branches, layout, at), best_cap(layout, frame, at))
    }

    @set_ceiling(layout, proof_only(frame), number)
  }

  @ceilings = proof_only(@branches.map(branch => branch.cap))
  spec start = @branches

  // The outermost branches come first, since dimming one may be all that its feeder needs.
  for number in reverse 0..layout.nodes.size {
    invariant every at in 0..number {
      @branches[at].cap == start[at].cap
        and @branches[at].capped_ua is none
        and @branches[at].needs_search == start[at].needs_search
    }

    invariant every at in number..layout.nodes.size {
      is_settled(@branches[at], @ceilings, layout, frame, at)
    }

    if @branches[number].needs_search { @find_cap(layout, frame, number) }
  }

  for number, node in layout.nodes {
    invariant every at in 0..number {
      @branches[at].cap == scale_of(layout, frame, at) and @branches[at].cap <= @ceilings[at]
    }

    invariant every at in number..layout.nodes.size {
      @branches[at].cap == min(best_cap(layout, frame, at), above(@ceilings, layout, at))
    }

    proof unfold scale_of(layout, frame, number)
    if node.feeder is some(feeder) {
      @branches[number].cap = min(@branches[number].cap, @branches[feeder].cap)
    }
  }
}

simd fn Limiter.measure(edit self, layout: Layout, frame: [Color]) {
  proved require @suits(layout) and frame.size >= layout.light_count
  claim is_measured(@branches, layout, frame)

  // The end of a frame was probably painted last, and is the likeliest to be in the cache.
  for number, node in reverse layout.nodes {
    invariant @suits(layout) and every at in number..layout.nodes.size {
      is_reading(layout, frame, at, at + 1, @branches[at].own_ua)
        and @branches[at].total_ua == @branches[at].own_ua
    }

    edit branch = @branches[number]
    branch.own_ua =
      meter.unrounded_ua(frame, layout.runs[node.runs.first..node.runs.end], layout.draw)
    branch.total_ua = branch.own_ua
    proof runs_give_a_reading(layout, frame, number, branch.own_ua)
  }

  proof ends_of_a_pass(layout)
  proof no_nodes_ask_nothing(layout, frame)
  for number, node in reverse layout.nodes {
    invariant @suits(layout) and every at, each in layout.nodes {
      is_reading(layout, frame, at, at + 1, @branches[at].own_ua)
        and is_reading(
          layout,
          frame,
          layout.added_from(at, number),
          each.end,
          @branches[at].total_ua - @branches[at].own_ua,
        )
    }

    proof {
      step_of_a_pass(layout, number)
      branch = @branches[number]
      readings_join(
        layout,
        frame,
        number,
        number + 1,
        node.end,
        branch.own_ua,
        branch.total_ua - branch.own_ua,
      )
      if node.feeder is some(feeder) {
        so_far = @branches[feeder].total_ua - @branches[feeder].own_ua
        readings_join(
          layout,
          frame,
          number,
          node.end,
          layout.nodes[feeder].end,
          branch.total_ua,
          so_far,
        )
      }
    }

    if node.feeder is some(feeder) { @branches[feeder].total_ua += @branches[number].total_ua }
  }

  prove every at, branch in @branches {
    is_reading(layout, frame, at, layout.nodes[at].end, branch.total_ua)
  } by {
    readings_join(
      layout,
      frame,
      at,
      at + 1,
      layout.nodes[at].end,
      branch.own_ua,
      branch.total_ua - branch.own_ua,
    )
  }
}

// Gives a node its feeder's cap, or a lower one at which it's still sure to be overloaded, and says
// whether it needs a search.
inline fn Limiter.set_ceiling(
  edit self,
  layout: Layout,
  frame: ProofOnly<List<Color>>,
  number: Size,
) {
  proved require number < layout.nodes.size and is_measured(@branches, layout, frame)
  claim is_measured(@branches, layout, frame)
  claim has_ceiling(
    @branches[number],
    cap_above(old @branches, layout, number),
    best_cap(layout, frame, number),
  )
  claim every at in 0..number { @branches[at] == (old @branches)[at] }

  node = layout.nodes[number]
  ceiling: Scale = if node.feeder is some(feeder) { @branches[feeder].cap } else { full_scale }
  edit branch = @branches[number]
  (branch.cap, branch.capped_ua, branch.needs_search) = (ceiling, none, false)
  (safe_ua, unsafe_ua) = (node.room_ua - branch.margin_ua, node.room_ua + branch.margin_ua + 1)
  proof {
    shares.what_fits(layout, frame, number, ceiling)
    shares.through_is_at_most_peak(layout, frame, number, ceiling)
    reading_is_near(layout, frame, number, node.end, branch.total_ua, ceiling)
  }

  if Line { scalable_ua: branch.total_ua }.ua_at(ceiling) <= safe_ua { return }
  var line = @model(layout, frame, number, ceiling)
  if line.ua_at(ceiling) <= safe_ua { return }
  @branches[number].needs_search = true

  // This is Newton's method. If it hasn't arrived in a few steps, the feeder's cap will do.
  for _ in 0..4 {
    cap = min(line.cap_for(unsafe_ua) + 1, ceiling)
    if cap == ceiling { return }
    line = @model(layout, frame, number, cap)
    proof shares.what_fits(layout, frame, number, cap)
    if line.ua_at(cap) >= unsafe_ua {
      @branches[number].cap = cap
      return
    }
  }
}

// Works out the lines of a node and those beyond it, and returns the node's.
inline fn Limiter.model(
  edit self,
  layout: Layout,
  frame: ProofOnly<List<Color>>,
  top: Size,
  cap: Scale,
) -> Line {
  proved require top < layout.nodes.size and is_measured(@branches, layout, frame)
  claim differ_only_in_lines(old @branches, @branches, top)

  // The model is never wrong by more than the margin.
  claim (through(layout, frame, top, cap) - result.exact_ua_at(cap)).abs()
    <= @branches[top].margin_ua

  end = layout.nodes[top].end
  for edit branch in @branches[top..end] { branch.line = Line { scalable_ua: branch.own_ua } }

  prove every at in top..end {
    is_partly_modeled(layout, frame, at, layout.added_from(at, end), @branches[at].line, cap)
  } by {
    unfold layout.added_from(at, end)
    own_line_is_a_start(layout, frame, at, @branches[at].line, cap)
  }

  for number in reverse top + 1..end {
    invariant every at in top..end {
      is_partly_modeled(layout, frame, at, layout.added_from(at, number), @branches[at].line, cap)
    }

    (node, line) = (layout.nodes[number], @branches[number].line)
    proof step_of_a_pass(layout, number)
    edit sum = @branches[node.feeder else panic("it's beyond the top one")].line
    spec before = sum
    if line.ua_at(cap) > node.room_ua {
      sum.fixed_ua += node.room_ua
    } else {
      sum.fixed_ua += line.fixed_ua
      sum.scalable_ua += line.scalable_ua
    }

    proof adding_to_a_feeder(layout, frame, number, line, before, sum, cap)
  }

  proof step_of_a_pass(layout, top)
  proof whole_model_is_near(layout, frame, top, @branches[top].line, cap)
  @branches[top].line
}

inline fn Line.ua_at(self, cap: Scale) -> Int {
  claim result == @exact_ua_at(cap)

  @fixed_ua + Int((i128(@scalable_ua) * cap) >> 16)
}

inline fn Line.cap_per_ua(self) -> F64 { F64(full_scale) / F64(max(@scalable_ua, 1)) }

inline fn Line.cap_for(self, ua: Int) -> Scale {
  (F64(ua - @fixed_ua) * @cap_per_ua()).to_int_clamped(0, full_scale)
}

// Lowers a node's cap until it's within its limit. Those beyond it have had theirs found.
fn Limiter.find_cap(edit self, layout: Layout, frame: [Color], number: Size) {
  spec ceiling = (old @branches)[number].cap
  proved require @is_ready_to_search(layout, frame, number)
  claim @branches.size == (old @branches).size and every at, branch in @branches {
    if at == number {
      branch.margin_ua == (old @branches)[at].margin_ua
    } else {
      branch == (old @branches)[at]
    }
  }

  // It's the highest cap that fits, up to the ceiling.
  claim @branches[number].cap == min(best_cap(layout, frame, number), ceiling)
  claim @branches[number].capped_ua == through(layout, frame, number, @branches[number].cap)

  clues = @clues(layout, frame, number)
  proof shares.darkness_draws_nothing(layout, frame, number)
  var caps = Search.new(layout.nodes[number].room_ua, @branches[number].cap, clues)
  while not caps.is_done() {
    invariant caps.room_ua == layout.nodes[number].room_ua and caps.high <= ceiling + 1
    invariant caps.low.cap <= min(best_cap(layout, frame, number), ceiling) < caps.high
    decreases caps.high - caps.low.cap

    cap = caps.next_cap()
    (count, fixed_ua) = @list_scalable(layout, proof_only(frame), number, cap)
    proof shares.what_fits(layout, frame, number, cap)
    caps.record(cap, fixed_ua + meter.peak_ua(frame, @ranges[..count], cap, layout.draw))
  }

  (@branches[number].cap, @branches[number].capped_ua) = (caps.low.cap, caps.low.ua)
}

inline fn Limiter.clues(edit self, layout: Layout, frame: [Color], number: Size) -> Clues {
  proved require @is_ready_to_search(layout, frame, number)

  (room_ua, line) = (layout.nodes[number].room_ua, @branches[number].line)
  (count, _) = @list_scalable(layout, proof_only(frame), number, line.cap_for(room_ua))
  var common_values = [u16(0); 3], rounding_ua = 0
  if count > 0 {
    (front, back) = (@ranges[0], @ranges[count - 1])
    (one, other) = (frame[front.first], frame[(back.first + back.end) / 2])
    for channel, value in [one.red, one.green, one.blue] {
      if (value == other.red) | (value == other.green) | (value == other.blue) {
        common_values[channel] = value
      }
    }

    // On average, a channel that's lit is rounded up by half a level.
    lit = Levels {
      red: u8(min(one.red, 1)),
      green: u8(min(one.green, 1)),
      blue: u8(min(one.blue, 1)),
    }

    rounding_ua = @ranges[..count].sum(range => Int(range.size())) * layout.draw.lit_ua(lit) / 2
  }

  Clues { guess: line.cap_for(room_ua - rounding_ua), cap_per_ua: line.cap_per_ua(), common_values }
}

// Lists in `ranges` the lights that a cap on a node would set the scale of. Returns the number of
// ranges, and the current of its other lights, which have lower caps already.
inline fn Limiter.list_scalable(
  edit self,
  layout: Layout,
  frame: ProofOnly<List<Color>>,
  top: Size,
  cap: Scale,
) -> (Size, Int) {
  spec is_allowed = cap <= (old @branches)[top].cap
  proved require @is_ready_to_search(layout, frame, top)
  claim result.0 <= @ranges.size
  claim if is_allowed {
    result.1 + meter.ranges_peak(frame, @ranges[..result.0], cap, layout.draw)
      == through(layout, frame, top, cap)
  }

  var count: Size = 0, fixed_ua = 0, number = top
  while number < layout.nodes[top].end {
    spec end = layout.nodes[top].end
    spec left = if number == top {
      through(layout, frame, top, cap)
    } else {
      fed(layout, frame, number, end, cap)
    }

    invariant if is_allowed {
      fixed_ua + meter.ranges_peak(frame, @ranges[..count], cap, layout.draw) + left
        == through(layout, frame, top, cap)
    }

    invariant every at in top..number {
      not is_allowed or layout.nodes[at].end <= number or cap <= @ceilings[at]
    }

    decreases layout.nodes[top].end - number

    (node, branch) = (layout.nodes[number], @branches[number])
    proof {
      unfold through(layout, frame, number, cap)
      shares.fed_joins(layout, frame, number + 1, node.end, end, cap)
    }

    if branch.capped_ua is some(ua) and branch.cap <= cap {
      fixed_ua += ua
      number = node.end
      continue
    }

    count = list_runs(
      layout.runs[node.runs.first..node.runs.end],
      frame,
      proof_only(cap),
      proof_only(layout.draw),
      count,
      edit @ranges,
    )
    proof runs_have_peak(layout, frame, number, cap)
    number += 1
  }

  (count, fixed_ua)
}

// Adds runs to the first `listed` ranges, joining any that touch, and returns how many there are.
inline fn list_runs(
  runs: [Indexes],
  frame: ProofOnly<List<Color>>,
  cap: ProofOnly<Scale>,
  draw: ProofOnly<Draw>,
  listed: Size,
  edit ranges: [Indexes],
) -> Size {
  spec before = meter.ranges_peak(frame, (old ranges)[..listed], cap, draw)
  proved require are_in_frame(ranges, listed, frame.size)
    and are_in_frame(runs, runs.size, frame.size)
  claim are_in_frame(ranges, result, frame.size)
  claim meter.ranges_peak(frame, ranges[..result], cap, draw)
    == before + meter.ranges_peak(frame, runs, cap, draw)

  var count = listed
  for done, run in runs {
    invariant meter.ranges_peak(frame, ranges[..count], cap, draw)
      == before + meter.ranges_peak(frame, runs[..done], cap, draw)

    if count > 0 and ranges[count - 1].end == run.first {
      proof touching_ranges_join(frame, ranges[count - 1].first, run.first, run.end, cap, draw)
      ranges[count - 1].end = run.end
    } else {
      ranges[count] = run
      count += 1
    }
  }

  count
}
