part of wiring

// Whether a route lists, once each, the branches that a branch's current passes through.
spec fn is_route(route: [Size], name: Text, branches: [Branch]) -> Bool {
  (every later in 0..route.size {
    every earlier in 0..later { route[earlier] != route[later] }
  })
    and (every at in route { at < branches.size })
    and every at, branch in branches {
      route.has(at) == draws_through(name, branch.name, branches, branches.size)
    }
}

// Whether each of these branches is fed by the next, and none is repeated.
spec fn is_path(path: [Size], branches: [Branch]) -> Bool {
  (every later in 0..path.size {
    every earlier in 0..later { path[earlier] != path[later] }
  })
    and (every at in path { at < branches.size })
    and every step in 1..path.size { branches[path[step - 1]].fed_by == branches[path[step]].name }
}

spec fn has_unique_names(branches: [Branch]) -> Bool {
  every later in 0..branches.size {
    every earlier in 0..later { branches[earlier].name != branches[later].name }
  }
}

proof fn whole_path_is_route(path: [Size], branches: [Branch]) {
  require has_unique_names(branches), is_path(path, branches), 0 < path.size <= branches.size
  require branches[path[path.size - 1]].fed_by is none
  claim is_route(path, branches[path[0]].name, branches)

  prove every at, branch in branches {
    path.has(at) == draws_through(branches[path[0]].name, branch.name, branches, branches.size)
  } by {
    rest_of_path(path, branches, 0, at, branches.size)
  }
}

proof fn rest_of_path(path: [Size], branches: [Branch], from: Int, at: Int, steps: Int) {
  require has_unique_names(branches), is_path(path, branches), 0 <= from < path.size
  require branches[path[path.size - 1]].fed_by is none
  require 0 <= at < branches.size, steps >= path.size - from
  decreases path.size - from
  claim draws_through(branches[path[from]].name, branches[at].name, branches, steps)
    == any step in from..path.size { path[step] == at }

  name = branches[path[from]].name
  prove branches.first_where(each => each.name == name) == branches[path[from]]
  if from + 1 < path.size { rest_of_path(path, branches, from + 1, at, steps - 1) }
}
