// The transactions that have been spared so far, among whom there's no loop through the waiter.

import ./loops { is_loop, is_path, joins_up }
import ./policy { Id }
import ./trail { Trail, stays_apart }
import ./waits { WaitGraph }

// `ahead` has those that the waiter leads to by way of the spared, and `behind` has those that lead
// to it. A newcomer completes a loop if it links the two. They only grow, so however many victims
// there are, nothing is searched twice.
pub type Spared { pub readonly waiter: Id, ids: Set<Id>, ahead: Trail, behind: Trail }

pub fn Spared.new(graph: WaitGraph, waiter: Id) -> Spared {
  claim result.waiter == waiter and result.is_searched(graph)
  claim every id: Id { not result.has(id) }

  var spared = Spared { waiter, ids: Set(), ahead: Trail(:ahead), behind: Trail(:behind) }
  spared.behind.grow(graph, spared.ids, waiter, 0)
  spared
}

pub spec fn Spared.has(self, id: Id) -> Bool { @ids.has(id) }

pub spec fn Spared.is_ahead(self, id: Id) -> Bool { @ahead.has(id) }

// Both trails have gone everywhere that the spared lead, and haven't met.
pub spec fn Spared.is_searched(self, graph: WaitGraph) -> Bool {
  @ahead.direction == :ahead
    and @behind.direction == :behind
    and @ahead.is_real(graph)
    and @behind.is_real(graph)
    and @ahead.covers(graph, @ids)
    and @behind.covers(graph, @ids)
    and @ahead.start() == (if @has(@waiter) { @waiter } else { none })
    and @behind.start() == @waiter
    and every id: Id {
      if @ahead.has(id) { @has(id) }
    }
    and every id: Id {
      if @behind.has(id) { @has(id) or id == @waiter }
    }
    and every a: Id, b: Id { not (@ahead.has(a) and graph.waits(a, b) and @behind.has(b)) }
}

// Spares `candidate`, or else returns the loop through the waiter that it would complete.
pub fn Spared.admit(edit self, graph: WaitGraph, candidate: Id) -> List<Id>? {
  proved require @is_searched(graph) and not @has(candidate)

  claim @is_searched(graph) and @waiter == old @waiter
  claim every id: Id {
    @has(id) == ((old self).has(id) or (id == candidate and result is none))
  }

  claim if result is some(chain) {
    is_loop(graph, chain)
      and chain[0] == @waiter
      and chain.all_distinct(id => id)
      and chain.has(candidate)
      and every id in chain { id == candidate or @has(id) }
  }

  // The trail ahead begins when the waiter is spared.
  from: Size? = if candidate == @waiter { 0 } else { @ahead.find_link(graph, candidate) }
  to = @behind.find_link(graph, candidate)
  match (from, to) {
    (some(a), some(b)) => {
      way_out: List<Id> = if candidate == @waiter { [] } else { @ahead.path_to(a) }
      way_back = @behind.path_to(b)[1..].reversed()
      prove is_path(graph, way_out) and is_path(graph, way_back)
      prove every id in way_back { id != @waiter and @behind.has(id) }
      prove every id in way_back { @has(id) and not @ahead.has(id) }
      proof joins_up(graph, way_out, candidate, way_back)
      return way_out + [candidate] + way_back
    }
    (some(parent), none) => {
      @ahead.grow(graph, @ids, candidate, parent)
      prove every id: Id {
        if @ahead.has(id) and not (old @ahead).has(id) { @behind.is_apart_from(graph, id) }
      } by {
        stays_apart(graph, @ids, old @ahead, @ahead, candidate, @behind, id)
      }
    }
    (none, some(parent)) => {
      @behind.grow(graph, @ids, candidate, parent)
      prove every id: Id {
        if @behind.has(id) and not (old @behind).has(id) { @ahead.is_apart_from(graph, id) }
      } by {
        stays_apart(graph, @ids, old @behind, @behind, candidate, @ahead, id)
      }
    }
    (none, none) => {}
  }

  @ids.add(candidate)
  none
}
