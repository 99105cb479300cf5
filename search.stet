// Finds out whether a wait has closed a loop, by searching both ways from the waiter.

import ./directions { Direction, is_step, misses_nobody, steps }
import ./loops { covers_loops, is_loop, is_waited_on, search_is_bounded }
import ./policy { Id }
import ./waits { WaitGraph }

// How many waits the forward search follows for each that the backward search does. If there is a
// loop, the backward search was wasted, and even turns would make a long one a third slower to
// break.
const forward_per_backward = 4

// Returns those that could be in a loop through `waiter`, which is nobody unless there is one. The
// nearest come first.
//
// Either search alone can rule a loop out, so they take turns until one of them runs out. With no
// loop, that takes time in proportion to the smaller side, however large the other is.
pub fn suspects(graph: WaitGraph, waiter: Id) -> Set<Id> {
  claim covers_loops(graph, waiter, result)

  if graph.waiters_on(waiter).is_empty() { return Set() }

  var forward = Search(:forward, waiter), backward = Search(:backward, waiter)

  // By how many waits `forward` will be over its share, after one more turn each. A turn is counted
  // before it's taken, since a single transaction may have a crowd on one side.
  var lead: Int = forward.next_cost(graph) - forward_per_backward * backward.next_cost(graph)
  while not forward.is_done() and not backward.is_done() {
    decreases 2 * (graph.everyone().size + 1) - forward.followed - backward.followed

    // Neither search has missed a step so far, so either can be trusted once it's done.
    invariant forward.is_under_way(graph, :forward, waiter)
    invariant backward.is_under_way(graph, :backward, waiter)

    if lead <= 0 {
      forward.advance(graph)
      lead += forward.next_cost(graph)
    } else {
      backward.advance(graph)
      lead -= forward_per_backward * backward.next_cost(graph)
    }
  }

  if backward.is_done() and not backward.finds_a_loop(graph) { return Set() }

  while not forward.is_done() {
    decreases graph.everyone().size + 1 - forward.followed

    forward.advance(graph)
  }

  if forward.finds_a_loop(graph) { forward.reached } else { Set() }
}

// A breadth-first search that goes one transaction at a time. directions.stet compares it with the
// other two.
type Search {
  direction: Direction,
  start: Id,
  reached: Set<Id>,

  // How many of `reached` have had their steps followed.
  followed: Size = 0,
}

fn Search.new(direction: Direction, start: Id) -> Search {
  Search { direction, start, reached: Set.of([start]) }
}

spec fn Search.is_under_way(self, graph: WaitGraph, direction: Direction, start: Id) -> Bool {
  @direction == direction
    and @start == start
    and @reached.has(start)
    and @followed <= @reached.size
    and every id: Id {
      if @reached.has(id) { id == start or graph.everyone().has(id) }
    }
    and every i in 0..@followed {
      every to: Id {
        if is_step(graph, direction, @reached.key_at(i), to) { @reached.has(to) }
      }
    }
}

fn Search.is_done(self) -> Bool { @followed >= @reached.size }

// Returns how many waits the next `advance` would follow.
fn Search.next_cost(self, graph: WaitGraph) -> Size {
  if @is_done() { 0 } else { steps(graph, @direction, @reached.key_at(@followed)).size }
}

fn Search.advance(edit self, graph: WaitGraph) {
  proved require @is_under_way(graph, @direction, @start) and not @is_done()

  claim @is_under_way(graph, old @direction, old @start)
  claim old @followed < @followed <= graph.everyone().size + 1

  proof search_is_bounded(graph, @start, @reached.keys())
  @reached.add_all(steps(graph, @direction, @reached.key_at(@followed)))
  @followed += 1
}

// Whether a search that's done has a step back to its start.
fn Search.finds_a_loop(self, graph: WaitGraph) -> Bool {
  proved require @is_under_way(graph, @direction, @start) and @is_done()

  claim every chain: List<Id> {
    if is_loop(graph, chain) and chain.has(@start) {
      result and every id in chain { @reached.has(id) }
    }
  } by {
    is_waited_on(graph, chain, @start)
    misses_nobody(graph, @direction, chain, @start, id => @reached.has(id))
  }

  @reached.has_any(steps(graph, @direction.opposite(), @start))
}
