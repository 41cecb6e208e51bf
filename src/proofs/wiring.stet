part of wiring

// Whether a route lists, once each, the branches that a branch's current passes through.
spec fn is_route(route: [Size], name: Text, branches: [Branch]) -> Bool {
  (every later in 0..route.size {
    every earlier in 0..later { route[earlier] != route[later] }
  })
    and (every at in route { at < branches.size })
    and every at, branch in branches {
      route.has(at) == draws_through(name, branch.name, branches, branches.size)
    }
}

// Whether each of these branches is fed by the next, and none is repeated.
spec fn is_path(path: [Size], branches: [Branch]) -> Bool {
  (every later in 0..path.size {
    every earlier in 0..later { path[earlier] != path[later] }
  })
    and (every at in path { at < branches.size })
    and every step in 1..path.size { branches[path[step - 1]].fed_by == branches[path[step]].name }
}

spec fn has_unique_names(branches: [Branch]) -> Bool {
  every later in 0..branches.size {
    every earlier in 0..later { branches[earlier].name != branches[later].name }
  }
}

proof fn whole_path_is_route(path: [Size], branches: [Branch]) {
  require has_unique_names(branches), is_path(path, branches), 0 < path.size <= branches.size
  require branches[path[path.size - 1]].fed_by is none
  claim is_route(path, branches[path[0]].name, branches)

  prove every at, branch in branches {
    path.has(at) == draws_through(branches[path[0]].name, branch.name, branches, branches.size)
  } by {
    rest_of_path(path, branches, 0, at, branches.size)
  }
}

proof fn rest_of_path(path: [Size], branches: [Branch], from: Int, at: Int, steps: Int) {
  require has_unique_names(branches), is_path(path, branches), 0 <= from < path.size
  require branches[path[path.size - 1]].fed_by is none
  require 0 <= at < branches.size, steps >= path.size - from
  decreases path.size - from
  claim draws_through(branches[path[from]].name, branches[at].name, branches, steps)
    == any step in from..path.size { path[step] == at }

  if from + 1 < path.size { rest_of_path(path, branches, from + 1, at, steps - 1) }
}

// Whether a path leads all the way from a branch to its supply.
spec fn is_whole_path(path: [Size], name: Text, branches: [Branch]) -> Bool {
  is_path(path, branches)
    and path.size > 0
    and branches[path[0]].name == name
    and branches[path[path.size - 1]].fed_by is none
}

// Two paths that meet go on together.
proof fn paths_merge(one: [Size], other: [Size], branches: [Branch], step: Int, other_step: Int) {
  require has_unique_names(branches), is_path(one, branches), is_path(other, branches)
  require 0 <= step < one.size, 0 <= other_step < other.size, one[step] == other[other_step]
  require branches[one[one.size - 1]].fed_by is none, branches[other[other.size - 1]].fed_by is none
  decreases one.size - step
  claim one.size - step == other.size - other_step
    and every at in step..one.size { one[at] == other[at - step + other_step] }

  if step + 1 < one.size and other_step + 1 < other.size {
    paths_merge(one, other, branches, step + 1, other_step + 1)
  }
}

spec fn are_routes(routes: Map<Text, List<Size>>, branches: [Branch]) -> Bool {
  has_unique_names(branches)
    and (every branch in branches { routes.has(branch.name) })
    and every name, route in routes {
      is_route(route, name, branches) and is_whole_path(route, name, branches)
    }
}

// A route that passes through a branch ends with that branch's own route.
proof fn route_ends_with(routes: Map<Text, List<Size>>, branches: [Branch], name: Text, at: Size) {
  require are_routes(routes, branches), routes.has(name), at < branches.size, routes[name].has(at)

  spec (route, own) = (routes[name], routes[branches[at].name])
  claim 0 < own.size <= route.size
    and own[0] == at
    and every step in 0..own.size { own[step] == route[route.size - own.size + step] }

  if route.find(at) is some(step) { paths_merge(own, route, branches, 0, step) }
}

// If some current passes through two branches, all that passes through the outer passes through
// both.
proof fn outer_leads_to_inner(
  routes: Map<Text, List<Size>>,
  branches: [Branch],
  outer: Size,
  inner: Size,
  through_both: Text,
  name: Text,
) {
  require are_routes(routes, branches), outer < branches.size, inner < branches.size
  require routes.has(through_both), routes.has(name)

  spec (long, short) = (routes[branches[outer].name], routes[branches[inner].name])

  require long.size >= short.size
  require routes[through_both].has(outer), routes[through_both].has(inner), routes[name].has(outer)

  claim routes[name].has(inner)

  route_ends_with(routes, branches, through_both, outer)

  // The shorter route is the end of the longer, and that's the end of any route through the outer.
  prove long[long.size - short.size] == inner
}

proof fn circuits_nest(
  outer: Circuit,
  inner: Circuit,
  routes: Map<Text, List<Size>>,
  branches: [Branch],
  sections: [Section],
  draw: Draw,
) {
  require are_routes(routes, branches), every section in sections { routes.has(section.branch) }
  require any branch in branches { is_circuit_of(outer, branch, branches, sections, draw) }
  require any branch in branches { is_circuit_of(inner, branch, branches, sections, draw) }
  require routes[outer.name].size >= routes[inner.name].size
  claim has_all_or_none(inner.sections, outer.sections)

  (from, to) = (routes[outer.name][0], routes[inner.name][0])
  if outer.sections.first_where(section => inner.sections.has(section)) is some(both) {
    prove every section in outer.sections { inner.sections.has(section) } by {
      outer_leads_to_inner(
        routes,
        branches,
        from,
        to,
        sections[both].branch,
        sections[section].branch,
      )
    }
  }
}

proof fn longer_routes_are_further_out(
  circuits: [Circuit],
  routes: Map<Text, List<Size>>,
  branches: [Branch],
  sections: [Section],
  draw: Draw,
) {
  require are_routes(routes, branches), every section in sections { routes.has(section.branch) }
  require every circuit in circuits {
    any branch in branches { is_circuit_of(circuit, branch, branches, sections, draw) }
  }

  require every later in 0..circuits.size {
    every earlier in 0..later {
      routes[circuits[earlier].name].size >= routes[circuits[later].name].size
    }
  }

  claim are_outermost_first(circuits)

  prove every later in 0..circuits.size {
    every earlier in 0..later {
      has_all_or_none(circuits[later].sections, circuits[earlier].sections)
    }
  } by {
    circuits_nest(circuits[earlier], circuits[later], routes, branches, sections, draw)
  }
}

proof fn later_spans_are_further_on(spans: [Span], number: Int, count: Int) {
  require follow_each_other(spans), 0 <= number < count <= spans.size
  decreases count

  spec span = spans[number]
  claim 0 <= span.position
    and span.position + span.end - span.first <= length_of(spans[..count], span.string)

  if number + 1 < count { later_spans_are_further_on(spans, number, count - 1) }
}

proof fn strings_have_no_gaps(spans: [Span], count: Int, string: Int, position: Int) {
  require follow_each_other(spans), 0 <= count <= spans.size
  require 0 <= position < length_of(spans[..count], string)
  decreases count
  claim any span in spans { span.covers(string, position) }

  if position < length_of(spans[..count - 1], string) {
    strings_have_no_gaps(spans, count - 1, string, position)
  }
}

// Each light has a place of its own.
pub proof fn light_is_at_its_place(float: Wiring, light: Int) {
  require 0 <= light < float.light_count

  spec (string, position) = (float.string_of(light), float.position_of(light))
  claim 0 <= string < string_count and 0 <= position < float.string_lengths[string]
  claim float.light_at(string, position) == light

  (spans, section) = (float.spans, float.section_of(light))
  later_spans_are_further_on(spans, section, spans.size)
  prove every other in 0..spans.size {
    other == section or not spans[other].covers(string, position)
  } by {
    if other < section { later_spans_are_further_on(spans, other, section) }
    if section < other { later_spans_are_further_on(spans, section, other) }
  }
}

// Each place along a string has a light.
pub proof fn place_has_its_light(float: Wiring, string: Int, position: Int) {
  require 0 <= string < string_count, 0 <= position
  claim (float.light_at(string, position) is none) == (position >= float.string_lengths[string])
  claim if float.light_at(string, position) is some(light) {
    0 <= light < float.light_count
      and float.string_of(light) == string
      and float.position_of(light) == position
  }

  if position < float.string_lengths[string] {
    strings_have_no_gaps(float.spans, float.spans.size, string, position)
  }

  if float.spans.find_where(each => each.covers(string, position)) is some(section) {
    later_spans_are_further_on(float.spans, section, float.spans.size)
  }
}
