// The transactions that have been spared so far, among whom there's no loop through the waiter.

import ./loops { is_loop, is_path, joins_up }
import ./policy { Id }
import ./trail { Trail, stays_apart }
import ./waits { WaitGraph }

// `forward` has those that the waiter leads to by way of the spared, and `backward` has those that
// lead to it. A newcomer completes a loop if it links the two. They only grow, so however many
// victims there are, nothing is searched twice.
pub type Spared { pub readonly waiter: Id, ids: Set<Id>, forward: Trail, backward: Trail }

pub fn Spared.new(graph: WaitGraph, waiter: Id) -> Spared {
  claim result.waiter == waiter and result.is_searched(graph)
  claim every id: Id { not result.has(id) }

  var spared = Spared { waiter, ids: Set(), forward: Trail(:forward), backward: Trail(:backward) }
  spared.backward.grow(graph, spared.ids, waiter, 0)
  spared
}

pub spec fn Spared.has(self, id: Id) -> Bool { @ids.has(id) }

pub spec fn Spared.is_reached_forward(self, id: Id) -> Bool { @forward.has(id) }

// Both trails have gone everywhere that the spared lead, and haven't met.
pub spec fn Spared.is_searched(self, graph: WaitGraph) -> Bool {
  @forward.direction == :forward
    and @backward.direction == :backward
    and @forward.is_real(graph)
    and @backward.is_real(graph)
    and @forward.covers(graph, @ids)
    and @backward.covers(graph, @ids)
    and @forward.start() == (if @has(@waiter) { @waiter } else { none })
    and @backward.start() == @waiter
    and every id: Id {
      if @forward.has(id) { @has(id) }
    }
    and every id: Id {
      if @backward.has(id) { @has(id) or id == @waiter }
    }
    and every a: Id, b: Id {
      not (@forward.has(a) and graph.waits(a, b) and @backward.has(b))
    }
}

// Spares `candidate`, or else returns the loop through the waiter that it would complete.
pub fn Spared.admit(edit self, graph: WaitGraph, candidate: Id) -> List<Id>? {
  proved require @is_searched(graph) and not @has(candidate)

  claim @is_searched(graph) and @waiter == old @waiter
  claim every id: Id {
    @has(id) == ((old self).has(id) or (id == candidate and result is none))
  }

  claim if result is some(chain) {
    is_loop(graph, chain)
      and chain[0] == @waiter
      and chain.all_distinct(id => id)
      and chain.has(candidate)
      and every id in chain { id == candidate or @has(id) }
  }

  // The forward trail begins when the waiter is spared.
  from: Size? = if candidate == @waiter { 0 } else { @forward.find_link(graph, candidate) }
  to = @backward.find_link(graph, candidate)
  match (from, to) {
    (some(a), some(b)) => {
      way_out: List<Id> = if candidate == @waiter { [] } else { @forward.path_to(a) }
      way_back = @backward.path_to(b)[1..].reversed()
      prove is_path(graph, way_out) and is_path(graph, way_back)
      prove every id in way_back { id != @waiter and @backward.has(id) }
      prove every id in way_back { @has(id) and not @forward.has(id) }
      proof joins_up(graph, way_out, candidate, way_back)
      return way_out + [candidate] + way_back
    }
    (some(parent), none) => {
      @forward.grow(graph, @ids, candidate, parent)
      prove every id: Id {
        if @forward.has(id) and not (old @forward).has(id) { @backward.is_apart_from(graph, id) }
      } by {
        stays_apart(graph, @ids, old @forward, @forward, candidate, @backward, id)
      }
    }
    (none, some(parent)) => {
      @backward.grow(graph, @ids, candidate, parent)
      prove every id: Id {
        if @backward.has(id) and not (old @backward).has(id) { @forward.is_apart_from(graph, id) }
      } by {
        stays_apart(graph, @ids, old @backward, @backward, candidate, @forward, id)
      }
    }
    (none, none) => {}
  }

  @ids.add(candidate)
  none
}
