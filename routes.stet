// Keeps track of who still has a route to the waiter, as others leave the graph one at a time.

import ./loops { is_loop }
import ./policy { Id }
import ./trail { Direction, is_step, steps }
import ./waits { WaitGraph }

// Each member has a step to another member. Every loop goes through the waiter, so those steps lead
// there. A member is dropped when its last step is, and a step is only tried until it's dropped, so
// however many leave, nothing is searched twice.
pub type Routes {
  pub readonly direction: Direction,
  members: Set<Id>,

  // Each member's steps that haven't been dropped. The last is the one that its route takes.
  choices: Map<Id, List<Id>>,
}

// Makes routes through `ids`. They prefer the earlier ones, so if those are nearer to the waiter, a
// route doesn't wind through a whole queue when one wait would get past it.
pub fn Routes.new(graph: WaitGraph, direction: Direction, ids: Set<Id>) -> Routes {
  var choices = Map<Id, List<Id>>()
  for id in ids {
    choices[id] = earliest_last(ids, steps(graph, direction, id))
  }

  var routes = Routes { direction, members: ids, choices }
  routes.prune(graph, ids.keys())
  routes
}

// Returns those of `some_ids` that are in `ids`, in the opposite of their order there.
fn earliest_last(ids: Set<Id>, some_ids: Set<Id>) -> List<Id> {
  some_ids.filter_map(id => ids.position(id)).sorted().reversed().map(at => ids.key_at(at))
}

pub fn Routes.has(self, id: Id) -> Bool { @members.has(id) }

// Drops `id`, and all that have no route without it.
pub fn Routes.remove(edit self, graph: WaitGraph, id: Id) {
  @members.swap_remove(id)
  @prune(graph, steps(graph, @direction.opposite(), id).keys())
}

// Finds a step for each of the `doubtful`, or else drops it, which puts others in doubt.
fn Routes.prune(edit self, graph: WaitGraph, take doubtful: List<Id>) {
  while doubtful.pop() is some(id) {
    decreases (@members.size, doubtful.size)

    if @members.has(id) and not find_step(edit @choices[id], @members) {
      @members.swap_remove(id)
      doubtful.append(steps(graph, @direction.opposite(), id).keys())
    }
  }
}

// Drops the last of `choices` until it's a member. Returns false if none is.
fn find_step(edit choices: List<Id>, members: Set<Id>) -> Bool {
  while choices.last() is some(id) {
    if members.has(id) { return true }
    choices.truncate(choices.size - 1)
  }

  false
}

// Returns those that a member's route goes through, between it and the waiter.
pub fn Routes.between(self, member: Id, waiter: Id) -> List<Id> {
  var route = List<Id>(), next = @step_from(member)
  while next != waiter {
    route.push(next)
    next = @step_from(next)
  }

  route
}

fn Routes.step_from(self, member: Id) -> Id {
  choices = @choices[member]
  choices[choices.size - 1]
}
