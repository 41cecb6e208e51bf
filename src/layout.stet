// A float's wiring, rearranged once into the lists that each frame's passes go through.

part proofs/layout, proofs/totals

import ./waveform { rows_per_batch, string_count }
import ./wiring { Circuit, Draw, Span, Wiring }

// Some neighboring items of a list.
pub data Indexes { first: Size, end: Size } where first <= end

pub fn Indexes.size(self) -> Size { @end - @first }

pub spec fn Indexes.of<T: Exact>(self, items: [T]) -> [T] {
  if @end <= items.size { items[@first..@end] } else { [] }
}

// A branch that has sections on it or beyond it.
pub data Node {
  // What's left of its limit once its idle current is taken off.
  room_ua: Size,
  feeder: Size?,

  // The nodes beyond this one come straight after it, and end here.
  end: Size,

  // These are its own, and not those of the nodes beyond it.
  runs: Indexes,
  stretches: Indexes,
}

// The part of a run that's in one batch. Its lights start at `first` in a frame, and at `place` in
// the batch.
pub data Stretch { first: Size, node: Size, batch: Size, place: u16, count: u8 }
  where 1 <= count and place % 64 + count <= 64 and place < 1024

pub spec fn Stretch.of<T: Exact>(self, items: [T]) -> [T] {
  if @first + @count <= items.size { items[@first..@first + @count] } else { [] }
}

pub type Layout {
  // What it was made from.
  pub readonly wiring: ProofOnly<Wiring>,
  pub readonly draw: Draw,
  pub readonly light_count: Size,
  pub readonly string_lengths: [Size; string_count],
  pub readonly row_count: Size,
  pub readonly nodes: List<Node>,
  pub readonly section_nodes: List<Size>,

  // A circuit with no sections has no node.
  pub readonly circuit_nodes: List<Size?>,

  // A run is made of sections on one branch that follow each other, both in a frame and along a
  // string. Nothing tells their lights apart. Runs and stretches are listed node by node.
  pub readonly runs: List<Indexes>,
  pub readonly stretches: List<Stretch>,

  // The numbers of each batch's stretches.
  pub readonly batches: List<List<Size>>,
}
  claim @draw == @wiring.draw and @light_count == @wiring.light_count
  claim @string_lengths == @wiring.string_lengths and @row_count == @wiring.longest_string()
  claim is_tree(@nodes)
  claim @section_nodes.size == @wiring.spans.size
  claim every node in @section_nodes { node < @nodes.size }
  // The nodes are just the circuits that have any sections, and have the same limits.
  claim have_circuits(@nodes, @section_nodes, @wiring)
  claim are_nodes_of_circuits(@circuit_nodes, @nodes, @section_nodes, @wiring)
  // A node's runs have just the lights of its own sections, once each, and so do its stretches.
  claim have_lights(@nodes, @section_nodes, @runs, @stretches, @wiring)
  claim are_listed_in_turn(@nodes, @runs.size, @stretches.size)
  claim every run in @runs { run.end <= @light_count }
  // Each stretch's place is where its lights are on the strings.
  claim every stretch in @stretches { stretch.is_placed(@wiring, @section_nodes) }
  claim @batches.size == @row_count.ceil_div(64) and are_batches_of(@batches, @stretches)

pub fn Layout.new(float: Wiring) -> Layout {
  claim identical(result.wiring, float)

  (owners, feeders) = find_parents(float)
  places = place_depth_first(float, feeders)
  section_nodes = owners.map(owner => places[owner].first)
  circuit_nodes: List<Size?> =
    places.map(place => if place.size() > 0 { place.first } else { none })
  in_use = List.filled_by(places.size, number => number).filter(number => places[number].size() > 0)
  circuits = in_use.sorted_by(circuit => places[circuit].first)
  joined = join_sections(float, section_nodes, circuits.size)
  var nodes = List<Node>(), runs = List<Indexes>(), stretches = List<Stretch>()
  for node, number in circuits {
    invariant nodes.size == node and are_listed_in_turn(nodes, runs.size, stretches.size)
    invariant have_lights(nodes, section_nodes, runs, stretches, float)
    invariant every run in runs { run.end <= float.light_count }
    invariant every stretch in stretches { stretch.is_placed(float, section_nodes) }

    circuit = float.circuits[number]
    (first_run, first_stretch) = (runs.size, stretches.size)
    spec (old_nodes, old_runs, old_stretches) = (nodes, runs, stretches)
    add_runs(joined[node], node, edit runs, edit stretches)
    nodes.push(Node {
      room_ua: circuit.limit_ua - circuit.idle_ua,
      feeder: feeders[number].map(feeder => places[feeder].first),
      end: places[number].end,
      runs: Indexes { first: first_run, end: runs.size },
      stretches: Indexes { first: first_stretch, end: stretches.size },
    })

    proof adding_a_node(
      old_nodes, nodes, section_nodes, old_runs, runs, old_stretches, stretches, float,
    )
    prove every stretch in stretches[first_stretch..] {
      stretch.is_placed(float, section_nodes)
    } by {
      piece_is_placed(stretch, joined[node], float, section_nodes)
    }
  }

  // How the tree was put in order isn't proved, so it's checked.
  if not (is_depth_first(nodes)
      and are_circuits(nodes, section_nodes, circuits, circuit_nodes, float)) {
    panic("the layout doesn't match the wiring")
  }

  Layout {
    wiring: proof_only(float),
    draw: float.draw,
    light_count: float.light_count,
    string_lengths: float.string_lengths,
    row_count: float.longest_string(),
    nodes,
    section_nodes,
    circuit_nodes,
    batches: list_batches(stretches, float.longest_string().ceil_div(rows_per_batch)),
    runs,
    stretches,
  }
}

// Returns the stretches of a node and of all the nodes beyond it.
pub fn Layout.stretches_through(self, node: Size) -> Indexes {
  Indexes { first: @nodes[node].stretches.first, end: @nodes[@nodes[node].end - 1].stretches.end }
}

// Returns each node's runs.
fn join_sections(float: Wiring, section_nodes: [Size], node_count: Size) -> List<List<Span>> {
  require section_nodes.size == float.spans.size, every node in section_nodes { node < node_count }
  claim result.size == node_count
  claim every node, own in result {
    are_runs_of(own, node, float.light_count, float, section_nodes)
  }

  var runs = List.filled(node_count, List<Span>())
  for section, span in float.spans {
    spec reached = wiring.end_of(float.spans[..section])

    invariant every node, own in runs { are_runs_of(own, node, reached, float, section_nodes) }
    invariant every own in runs { can_be_joined(own, float.spans[..section]) }

    spec before = runs
    if span.first == span.end { continue }
    edit own = runs[section_nodes[section]]
    if edit own.last() is some(run) and run.end == span.first and run.string == span.string {
      run.end = span.end
    } else {
      own.push(span)
    }

    prove every node, each in runs {
      are_runs_of(each, node, span.end, float, section_nodes)
        and can_be_joined(each, float.spans[..section + 1])
    } by {
      joining_a_section(before[node], each, node, section, float, section_nodes)
    }
  }

  runs
}

// Lists a node's runs, and the stretches that they're cut into.
fn add_runs(own: [Span], node: Size, edit runs: List<Indexes>, edit stretches: List<Stretch>) {
  claim (old runs).is_prefix_of(runs) and (old stretches).is_prefix_of(stretches)
  claim lights_of_runs(runs[(old runs).size..]) == lights_of_spans(own)
  claim every run in runs[(old runs).size..] {
    any each in own { run.end == each.end }
  }

  claim lights_of_stretches(stretches[(old stretches).size..]) == lights_of_spans(own)
  claim every stretch in stretches[(old stretches).size..] {
    stretch.node == node and any run in own { stretch.is_piece_of(run) }
  }

  for done, run in own {
    invariant (old runs).is_prefix_of(runs) and (old stretches).is_prefix_of(stretches)
    invariant lights_of_runs(runs[(old runs).size..]) == lights_of_spans(own[..done])
    invariant every added in runs[(old runs).size..] {
      any each in own { added.end == each.end }
    }

    invariant lights_of_stretches(stretches[(old stretches).size..]) == lights_of_spans(own[..done])
    invariant every stretch in stretches[(old stretches).size..] {
      stretch.node == node and any each in own { stretch.is_piece_of(each) }
    }

    runs.push(Indexes { first: run.first, end: run.end })
    pieces = cut_into_stretches(run, node)
    spec earlier = stretches[(old stretches).size..]
    stretches.extend(pieces)
    prove stretches[(old stretches).size..] == earlier + pieces
    prove lights_of_stretches(earlier + pieces)
      == lights_of_stretches(earlier) + lights_of_stretches(pieces)
  }
}

fn cut_into_stretches(run: Span, node: Size) -> List<Stretch> {
  claim lights_of_stretches(result) == range_list(run.first, run.end)
  claim every stretch in result { stretch.node == node and stretch.is_piece_of(run) }

  var stretches = List<Stretch>(), first = run.first
  while first < run.end {
    decreases run.end - first

    position = run.position + first - run.first
    (batch, row) = (position / rows_per_batch, position % rows_per_batch)
    count = u8(min(run.end - first, rows_per_batch - row))
    place = u16(rows_per_batch * run.string + row)
    stretches.push(Stretch { first, node, batch, place, count })
    first += count
  }

  stretches
}

fn list_batches(stretches: [Stretch], count: Size) -> List<List<Size>> {
  claim result.size == count and are_batches_of(result, stretches)

  var batches = List.filled(count, List<Size>())
  for number, stretch in stretches { batches[stretch.batch].push(number) }

  batches
}

fn is_depth_first(nodes: [Node]) -> Bool {
  claim result == is_tree(nodes)

  every number, node in nodes {
    number < node.end <= nodes.size
      and (node.feeder is none
        or (node.feeder is some(feeder) and feeder < number < nodes[feeder].end))
      and every beyond in number + 1..node.end {
        nodes[beyond].end <= node.end and nodes[beyond].feeder is some(feeder) and number <= feeder
      }
  }
}

// Whether each node has the limit and the sections of the circuit that's listed for it, and each
// circuit with a section has that node listed for it in turn.
fn are_circuits(
  nodes: [Node],
  section_nodes: [Size],
  circuits: [Int],
  circuit_nodes: [Size?],
  float: Wiring,
) -> Bool {
  require circuits.size == nodes.size, every node in section_nodes { node < nodes.size }
  require circuit_nodes.size == float.circuits.size
  proved require is_tree(nodes)
  claim if result { have_circuits(nodes, section_nodes, float) }
  claim if result {
    are_nodes_of_circuits(circuit_nodes, nodes, section_nodes, float)
  }

  carried = list_carried(nodes, section_nodes)
  for node, number in circuits {
    invariant every earlier, at in circuits[..node] {
      0 <= at < float.circuits.size
        and is_node_of(nodes, section_nodes, earlier, float.circuits[at])
    }

    circuit = float.circuits[number]
    if nodes[node].room_ua != circuit.limit_ua - circuit.idle_ua { return false }
    if carried[node] != circuit.sections { return false }
  }

  every number, circuit in float.circuits {
    if circuit_nodes[number] is some(node) {
      circuits.get(node) == number
    } else {
      circuit.sections.is_empty()
    }
  }
}

// Returns the sections that are on each node or beyond it.
fn list_carried(nodes: [Node], section_nodes: [Size]) -> List<List<Size>> {
  require every node in section_nodes { node < nodes.size }
  proved require is_tree(nodes)
  claim result.size == nodes.size and every number, node in nodes {
    result[number] == sections_on(section_nodes, number, node.end)
  }

  var carried = List.filled(nodes.size, List<Size>())
  for section, owner in section_nodes {
    spec before = carried
    var next: Size? = owner
    while next is some(at) {
      spec left = if next is some(lowest) { lowest + 1 } else { 0 }

      invariant left == 0 or (left - 1 <= owner < nodes[left - 1].end)
      invariant carried.size == nodes.size and every number, node in nodes {
        carried[number]
          == if left <= number <= owner < node.end {
            before[number] + [section]
          } else {
            before[number]
          }
      }

      decreases left

      carried[at].push(section)
      next = nodes[at].feeder
    }
  }

  carried
}

// Returns the circuit that each section is on, and the one that feeds each circuit that has any.
fn find_parents(float: Wiring) -> (List<Size>, List<Size?>) {
  var owners: List<Size?> = List.filled(float.spans.size, none)
  var feeders: List<Size?> = List.filled(float.circuits.size, none)
  for number, circuit in reverse float.circuits {
    for section in circuit.sections { feeders[number] = replace(edit owners[section], number) }
  }

  (owners.map(owner => owner else panic("every section is on a branch")), feeders)
}

// Returns the nodes that each circuit and those beyond it will be. One with no sections gets none.
fn place_depth_first(float: Wiring, feeders: [Size?]) -> List<Indexes> {
  var sizes = float.circuits.map(circuit => Int(not circuit.sections.is_empty()))
  var roots_end = sizes.sum()
  for number, fed_by in feeders {
    if fed_by is some(feeder) { sizes[feeder] += sizes[number] }
  }

  // Each circuit takes the last of its feeder's places that are still free.
  var places = List.filled(sizes.size, Indexes { first: 0, end: 0 })
  var free_ends = List.filled(sizes.size, 0)
  for number, fed_by in reverse feeders {
    end = if fed_by is some(feeder) { free_ends[feeder] } else { roots_end }
    first = end - sizes[number]
    if fed_by is some(feeder) { free_ends[feeder] = first } else { roots_end = first }
    places[number] = Indexes { first, end }
    free_ends[number] = end
  }

  places
}

// A Layout's claims are written in terms of these definitions.

// Whether the nodes beyond each one come straight after it, and its feeder is the nearest node that
// it's beyond.
pub spec fn is_tree(nodes: [Node]) -> Bool {
  every number, node in nodes {
    number < node.end <= nodes.size
      and (node.feeder is none
        or (node.feeder is some(feeder) and feeder < number < nodes[feeder].end))
      and every beyond in number + 1..node.end {
        nodes[beyond].end <= node.end and nodes[beyond].feeder is some(feeder) and number <= feeder
      }
  }
}

pub spec fn have_circuits(nodes: [Node], section_nodes: [Size], float: Wiring) -> Bool {
  opaque
  (every node in 0..nodes.size {
    any circuit in float.circuits { is_node_of(nodes, section_nodes, node, circuit) }
  })
    and every circuit in float.circuits {
      circuit.sections.is_empty()
        or any node in 0..nodes.size { is_node_of(nodes, section_nodes, node, circuit) }
    }
}

pub spec fn are_nodes_of_circuits(
  circuit_nodes: [Size?],
  nodes: [Node],
  section_nodes: [Size],
  float: Wiring,
) -> Bool {
  opaque
  circuit_nodes.size == float.circuits.size and every number, circuit in float.circuits {
    if circuit_nodes[number] is some(node) {
      is_node_of(nodes, section_nodes, node, circuit)
    } else {
      circuit.sections.is_empty()
    }
  }
}

pub spec fn is_node_of(nodes: [Node], section_nodes: [Size], node: Int, circuit: Circuit) -> Bool {
  0 <= node < nodes.size
    and nodes[node].room_ua == circuit.limit_ua - circuit.idle_ua
    and circuit.sections == sections_on(section_nodes, node, nodes[node].end)
}

// The sections that are on any of some neighboring nodes.
pub spec fn sections_on(section_nodes: [Size], first: Int, end: Int) -> [Int] {
  claim every section in result {
    0 <= section < section_nodes.size and first <= section_nodes[section] < end
  }

  claim every section, node in section_nodes {
    if first <= node < end { result.has(section) }
  }

  node = section_nodes.last() else return []
  section = section_nodes.size - 1
  earlier = sections_on(section_nodes[..section], first, end)
  if first <= node < end { earlier + [section] } else { earlier }
}

pub spec fn have_lights(
  nodes: [Node],
  section_nodes: [Size],
  runs: [Indexes],
  stretches: [Stretch],
  float: Wiring,
) -> Bool {
  opaque
  every number, node in nodes {
    own = lights_on(number, float.light_count, float, section_nodes)
    lights_of_runs(node.runs.of(runs)) == own
      and lights_of_stretches(node.stretches.of(stretches)) == own
  }
}

// Those of the first `count` lights that are on a node itself.
spec fn lights_on(node: Int, count: Int, float: Wiring, section_nodes: [Size]) -> [Int] {
  range_list(0, count).filter(light => node_of(light, float, section_nodes) == node)
}

pub spec fn node_of(light: Int, float: Wiring, section_nodes: [Size]) -> Int {
  section_nodes.get(float.section_of(light)) else 0
}

spec fn lights_of_runs(runs: [Indexes]) -> [Int] {
  runs.flat_map(run => range_list(run.first, run.end))
}

spec fn lights_of_stretches(stretches: [Stretch]) -> [Int] {
  stretches.flat_map(stretch => range_list(stretch.first, stretch.first + stretch.count))
}

// Whether each node's runs and stretches come straight after those of the one before.
pub spec fn are_listed_in_turn(nodes: [Node], run_count: Int, stretch_count: Int) -> Bool {
  (every number, node in nodes {
    node.runs.end <= run_count
      and node.stretches.end <= stretch_count
      and node.stretches.first == stretches_before(nodes, number)
  }) and stretch_count == stretches_before(nodes, nodes.size)
}

pub spec fn stretches_before(nodes: [Node], number: Int) -> Int {
  if 0 < number <= nodes.size { nodes[number - 1].stretches.end } else { 0 }
}

pub spec fn are_batches_of(batches: [List<Size>], stretches: [Stretch]) -> Bool {
  (every number, batch in batches {
    every index in batch { index < stretches.size and stretches[index].batch == number }
  })
    and every index, stretch in stretches {
      stretch.batch < batches.size and batches[stretch.batch].has(index)
    }
}

pub spec fn Stretch.is_placed(self, float: Wiring, section_nodes: [Size]) -> Bool {
  @first + @count <= float.light_count and every light in @first..@first + @count {
    node_of(light, float, section_nodes) == @node
      and float.string_of(light) == @place / 64
      and float.position_of(light) == 64 * @batch + @place % 64 + light - @first
  }
}

// Takes an amount for each light, and adds up those of the lights on the nodes `first..end`.
pub spec fn Layout.total(self, first: Int, end: Int, amounts: [Int]) -> Int {
  opaque
  amount = amounts.last() else return 0
  light = amounts.size - 1
  is_counted = first <= node_of(light, @wiring, @section_nodes) < end
  @total(first, end, amounts[..light]) + if is_counted { amount } else { 0 }
}

pub spec fn Layout.light_total(self, first: Int, end: Int) -> Int {
  @total(first, end, range_list(0, @light_count).map(_ => 1))
}
