part of wiring

// Whether a route lists, once each, the branches that a branch's current passes through.
spec fn is_route(route: [Size], name: Text, branches: [Branch]) -> Bool {
  (every later in 0..route.size {
    every earlier in 0..later { route[earlier] != route[later] }
  })
    and (every at in route { at < branches.size })
    and every at, branch in branches {
      route.has(at) == draws_through(name, branch.name, branches, branches.size)
    }
}

// Whether each of these branches is fed by the next, and none is repeated.
spec fn is_path(path: [Size], branches: [Branch]) -> Bool {
  (every later in 0..path.size {
    every earlier in 0..later { path[earlier] != path[later] }
  })
    and (every at in path { at < branches.size })
    and every step in 1..path.size { branches[path[step - 1]].fed_by == branches[path[step]].name }
}

spec fn has_unique_names(branches: [Branch]) -> Bool {
  every later in 0..branches.size {
    every earlier in 0..later { branches[earlier].name != branches[later].name }
  }
}

proof fn whole_path_is_route(path: [Size], branches: [Branch]) {
  require has_unique_names(branches), is_path(path, branches), 0 < path.size <= branches.size
  require branches[path[path.size - 1]].fed_by is none
  claim is_route(path, branches[path[0]].name, branches)

  prove every at, branch in branches {
    path.has(at) == draws_through(branches[path[0]].name, branch.name, branches, branches.size)
  } by {
    rest_of_path(path, branches, 0, at, branches.size)
  }
}

proof fn rest_of_path(path: [Size], branches: [Branch], from: Int, at: Int, steps: Int) {
  require has_unique_names(branches), is_path(path, branches), 0 <= from < path.size
  require branches[path[path.size - 1]].fed_by is none
  require 0 <= at < branches.size, steps >= path.size - from
  decreases path.size - from
  claim draws_through(branches[path[from]].name, branches[at].name, branches, steps)
    == any step in from..path.size { path[step] == at }

  if from + 1 < path.size { rest_of_path(path, branches, from + 1, at, steps - 1) }
}

proof fn later_spans_are_further_on(spans: [Span], number: Int, count: Int) {
  require follow_each_other(spans), 0 <= number < count <= spans.size
  decreases count

  spec span = spans[number]
  claim 0 <= span.position
    and span.position + span.end - span.first <= length_of(spans[..count], span.string)

  if number + 1 < count { later_spans_are_further_on(spans, number, count - 1) }
}

proof fn strings_have_no_gaps(spans: [Span], count: Int, string: Int, position: Int) {
  require follow_each_other(spans), 0 <= count <= spans.size
  require 0 <= position < length_of(spans[..count], string)
  decreases count
  claim any span in spans { span.covers(string, position) }

  if position < length_of(spans[..count - 1], string) {
    strings_have_no_gaps(spans, count - 1, string, position)
  }
}

// Each light has a place of its own.
pub proof fn light_is_at_its_place(float: Wiring, light: Int) {
  require 0 <= light < float.light_count

  spec (string, position) = (float.string_of(light), float.position_of(light))
  claim 0 <= string < string_count and 0 <= position < float.string_lengths[string]
  claim float.light_at(string, position) == light

  (spans, section) = (float.spans, float.section_of(light))
  later_spans_are_further_on(spans, section, spans.size)
  prove every other in 0..spans.size {
    other == section or not spans[other].covers(string, position)
  } by {
    if other < section { later_spans_are_further_on(spans, other, section) }
    if section < other { later_spans_are_further_on(spans, section, other) }
  }
}

// Each place along a string has a light.
pub proof fn place_has_its_light(float: Wiring, string: Int, position: Int) {
  require 0 <= string < string_count, 0 <= position
  claim (float.light_at(string, position) is none) == (position >= float.string_lengths[string])
  claim if float.light_at(string, position) is some(light) {
    0 <= light < float.light_count
      and float.string_of(light) == string
      and float.position_of(light) == position
  }

  if position < float.string_lengths[string] {
    strings_have_no_gaps(float.spans, float.spans.size, string, position)
  }

  if float.spans.find_where(each => each.covers(string, position)) is some(section) {
    later_spans_are_further_on(float.spans, section, float.spans.size)
  }
}
