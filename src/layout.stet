// A float's wiring, rearranged once into the lists that each frame's passes go through.
import ./waveform { rows_per_batch, string_count }
import ./wiring { Draw, Span, Wiring }

// Some neighboring items of a list.
pub data Indexes { first: Size, end: Size } where first <= end

pub fn Indexes.size(self) -> Size { @end - @first }

pub spec fn Indexes.of<T: Exact>(self, items: [T]) -> [T] {
  if @end <= items.size { items[@first..@end] } else { [] }
}

// A branch that has sections on it or beyond it.
pub data Node {
  // What's left of its limit once its idle current is taken off.
  room_ua: Size,
  feeder: Size?,

  // The nodes beyond this one come straight after it, and end here.
  end: Size,

  // These are its own, and not those of the nodes beyond it.
  runs: Indexes,
  stretches: Indexes,
}

// The part of a run that's in one batch. Its lights start at `first` in a frame, and at `place` in
// the batch.
pub data Stretch { first: Size, node: Size, batch: Size, place: u16, count: u8 }
  where 1 <= count and place % 64 + count <= 64 and place < 1024

pub type Layout {
  pub readonly draw: Draw,
  pub readonly light_count: Size,
  pub readonly string_lengths: [Size; string_count],
  pub readonly row_count: Size,
  pub readonly nodes: List<Node> = [],
  pub readonly section_nodes: List<Size>,

  // A run is made of sections on one branch that follow each other, both in a frame and along a
  // string. Nothing tells their lights apart. Runs and stretches are listed node by node.
  pub readonly runs: List<Indexes> = [],
  pub readonly stretches: List<Stretch> = [],
}

pub fn Layout.new(float: Wiring) -> Layout {
  (owners, feeders) = find_parents(float)
  var runs = List.filled(float.circuits.size, List<Span>())
  for section, span in float.spans {
    if span.first == span.end { continue }
    edit own = runs[owners[section]]
    if edit own.last() is some(run) and run.end == span.first and run.string == span.string {
      run.end = span.end
    } else {
      own.push(span)
    }
  }

  places = place_depth_first(float, feeders)
  var layout = Layout {
    draw: float.draw,
    light_count: float.light_count,
    string_lengths: float.string_lengths,
    row_count: float.longest_string(),
    section_nodes: owners.map(owner => places[owner].first),
  }

  circuits =
    List.filled_by(places.size, number => number).filter(number => places[number].size() > 0)
  for number in circuits.sorted_by(circuit => places[circuit].first) {
    circuit = float.circuits[number]
    (first_run, first_stretch) = (layout.runs.size, layout.stretches.size)
    for run in runs[number] { layout.add_run(run) }
    layout.nodes.push(Node {
      room_ua: circuit.limit_ua - circuit.idle_ua,
      feeder: feeders[number].map(feeder => places[feeder].first),
      end: places[number].end,
      runs: Indexes { first: first_run, end: layout.runs.size },
      stretches: Indexes { first: first_stretch, end: layout.stretches.size },
    })
  }

  layout
}

pub fn Layout.batch_count(self) -> Size { @row_count.ceil_div(rows_per_batch) }

// Returns the stretches of a node and of all the nodes beyond it.
pub fn Layout.stretches_through(self, node: Size) -> Indexes {
  Indexes { first: @nodes[node].stretches.first, end: @nodes[@nodes[node].end - 1].stretches.end }
}

// Gives a run to the node that's about to be added.
fn Layout.add_run(edit self, run: Span) {
  @runs.push(Indexes { first: run.first, end: run.end })
  var first = run.first
  while first < run.end {
    decreases run.end - first

    position = run.position + first - run.first
    (batch, row) = (position / rows_per_batch, position % rows_per_batch)
    count = u8(min(run.end - first, rows_per_batch - row))
    place = u16(rows_per_batch * run.string + row)
    @stretches.push(Stretch { first, node: @nodes.size, batch, place, count })
    first += count
  }
}

// Returns the circuit that each section is on, and the one that feeds each circuit that has any.
fn find_parents(float: Wiring) -> (List<Size>, List<Size?>) {
  var owners: List<Size?> = List.filled(float.spans.size, none)
  var feeders: List<Size?> = List.filled(float.circuits.size, none)
  for number, circuit in reverse float.circuits {
    for section in circuit.sections { feeders[number] = replace(edit owners[section], number) }
  }

  (owners.map(owner => owner else panic("every section is on a branch")), feeders)
}

// Returns the nodes that each circuit and those beyond it will be. One with no sections gets none.
fn place_depth_first(float: Wiring, feeders: [Size?]) -> List<Indexes> {
  var sizes = float.circuits.map(circuit => Int(not circuit.sections.is_empty()))
  var roots_end = sizes.sum()
  for number, fed_by in feeders {
    if fed_by is some(feeder) { sizes[feeder] += sizes[number] }
  }

  // Each circuit takes the last of its feeder's places that are still free.
  var places = List.filled(sizes.size, Indexes { first: 0, end: 0 })
  var free_ends = List.filled(sizes.size, 0)
  for number, fed_by in reverse feeders {
    end = if fed_by is some(feeder) { free_ends[feeder] } else { roots_end }
    first = end - sizes[number]
    if fed_by is some(feeder) { free_ends[feeder] = first } else { roots_end = first }
    places[number] = Indexes { first, end }
    free_ends[number] = end
  }

  places
}
