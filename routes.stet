// Keeps track of who still has a route to the waiter, as others leave the graph one at a time.

part proofs/routes

import ./directions { Direction, is_step, steps }
import ./loops { all_loops_have, is_loop }
import ./overlap { in_both }
import ./policy { Id }
import ./waits { WaitGraph }

// Each member has a step to another member. Every loop goes through the waiter, so those steps lead
// there. A member is dropped when its last step is, and a step is only tried until it's dropped, so
// however many leave, nothing is searched twice.
pub type Routes {
  pub readonly direction: Direction,
  members: Set<Id>,

  // Each member's steps that haven't been dropped. The last is the one that its route takes.
  choices: Map<Id, List<Id>>,
}

// Each is one step from the one before it.
pub spec fn is_walk(graph: WaitGraph, direction: Direction, ids: [Id]) -> Bool {
  every i in 1..ids.size { is_step(graph, direction, ids[i - 1], ids[i]) }
}

// Each member's choices are real steps, and include all of its steps to members.
spec fn Routes.has_all_choices(self, graph: WaitGraph) -> Bool {
  every id: Id {
    if @members.has(id) { @choices.has(id) }
  }
    and every id: Id, to: Id {
      if @members.has(id) and @choices.get(id) is some(choices) {
        if choices.has(to) {
          is_step(graph, @direction, id, to)
        } else {
          not (@members.has(to) and is_step(graph, @direction, id, to))
        }
      }
    }
}

spec fn Routes.has_step(self, id: Id) -> Bool {
  @choices.get(id) is some(choices) and choices.size > 0 and @members.has(choices[choices.size - 1])
}

pub spec fn Routes.are_real(self, graph: WaitGraph) -> Bool {
  @has_all_choices(graph) and every id: Id {
    if @members.has(id) { @has_step(id) }
  }
}

pub spec fn Routes.has_all(self, chain: [Id]) -> Bool {
  every id in chain { @has(id) }
}

// Makes routes through `ids`. They prefer the earlier ones, so if those are nearer to the waiter, a
// route doesn't wind through a whole queue when one wait would get past it.
pub fn Routes.new(graph: WaitGraph, direction: Direction, ids: Set<Id>) -> Routes {
  claim result.direction == direction and result.are_real(graph)
  claim every chain: List<Id> {
    if is_loop(graph, chain) and (every id in chain { ids.has(id) }) { result.has_all(chain) }
  }

  var choices = Map<Id, List<Id>>()
  for id in ids {
    invariant every from: Id, to: Id {
      if choices.get(from) is some(list) {
        list.has(to) == (ids.has(to) and is_step(graph, direction, from, to))
      }
    }

    choices[id] = in_both(ids, steps(graph, direction, id)).reversed()
  }

  var routes = Routes { direction, members: ids, choices }
  routes.prune(graph, ids.keys())
  routes
}

pub fn Routes.has(self, id: Id) -> Bool { @members.has(id) }

// Drops `id`, and all that have no route without it.
pub fn Routes.remove(edit self, graph: WaitGraph, id: Id) {
  proved require @are_real(graph)

  claim @direction == old @direction and @are_real(graph)
  claim every other: Id {
    if @has(other) { (old self).has(other) and other != id }
  }

  claim every chain: List<Id> {
    if is_loop(graph, chain) and (old self).has_all(chain) and not chain.has(id) { @has_all(chain) }
  }

  @members.swap_remove(id)
  @prune(graph, @stepping_to(graph, id))
}

// Returns the members that have a step to `id`.
fn Routes.stepping_to(self, graph: WaitGraph, id: Id) -> List<Id> {
  claim every from: Id {
    result.has(from) == (@has(from) and is_step(graph, @direction, from, id))
  }

  in_both(steps(graph, @direction.opposite(), id), @members)
}

// Finds a step for each of the `doubtful`, or else drops it, which puts others in doubt.
fn Routes.prune(edit self, graph: WaitGraph, take doubtful: List<Id>) {
  proved require @has_all_choices(graph)
  proved require every id: Id {
    if @has(id) { @has_step(id) or doubtful.has(id) }
  }

  claim @direction == old @direction and @are_real(graph)
  claim every id: Id {
    if @has(id) { (old self).has(id) }
  }

  claim every chain: List<Id> {
    if is_loop(graph, chain) and (old self).has_all(chain) { @has_all(chain) }
  }

  while doubtful.pop() is some(id) {
    decreases (@members.size, doubtful.size)
    invariant @direction == old @direction and @has_all_choices(graph)
    invariant every other: Id {
      if @has(other) { @has_step(other) or doubtful.has(other) }
    }

    invariant every other: Id {
      if @has(other) { (old self).has(other) }
    }

    invariant every chain: List<Id> {
      if is_loop(graph, chain) and (old self).has_all(chain) { @has_all(chain) }
    }

    if @members.has(id) and not find_step(edit @choices[id], @members) {
      prove every to: Id { not (@has(to) and is_step(graph, @direction, id, to)) }
      prove every chain: List<Id> {
        if is_loop(graph, chain) and @has_all(chain) { not chain.has(id) }
      } by {
        if chain.has(id) { steps_within(graph, @direction, chain, id) }
      }

      @members.swap_remove(id)
      doubtful.append(@stepping_to(graph, id))
    }
  }
}

// Drops the last of `choices` until it's a member. Returns false if none is.
fn find_step(edit choices: List<Id>, members: Set<Id>) -> Bool {
  claim if result {
    choices.size > 0 and members.has(choices[choices.size - 1])
  } else {
    choices.size == 0
  }

  claim every id: Id {
    if choices.has(id) {
      (old choices).has(id)
    } else {
      not (members.has(id) and (old choices).has(id))
    }
  }

  while choices.last() is some(id) {
    decreases choices.size

    if members.has(id) { return true }
    choices.truncate(choices.size - 1)
  }

  false
}

// Returns those that a member's route goes through, between it and the waiter.
pub fn Routes.between(self, graph: WaitGraph, member: Id, waiter: Id) -> List<Id> {
  proved require @are_real(graph) and @has(member) and all_loops_have(graph, waiter)

  claim @has_all(result) and @has(waiter) and not result.has(waiter)
  claim is_walk(graph, @direction, result)
  claim is_step(graph, @direction, member, result.first() else waiter)
  claim is_step(graph, @direction, result.last() else member, waiter)

  var route = List<Id>(), next = @step_from(graph, member)
  while next != waiter {
    decreases @members.size - route.size
    invariant @has_all(route) and @has(next) and not route.has(waiter)
    invariant is_walk(graph, @direction, route)
    invariant is_step(graph, @direction, member, route.first() else next)
    invariant is_step(graph, @direction, route.last() else member, next)

    route.push(next)
    proof never_repeats(graph, @direction, waiter, route)
    proof pigeonhole(route, id => id, @members.keys())
    next = @step_from(graph, next)
  }

  route
}

fn Routes.step_from(self, graph: WaitGraph, member: Id) -> Id {
  proved require @are_real(graph) and @has(member)

  claim @has(result) and is_step(graph, @direction, member, result)

  choices = @choices[member]
  choices[choices.size - 1]
}
