// A breadth-first search that can be resumed, and rewound to an earlier point.

import ./policy { Id }
import ./waits { WaitGraph }

// The transactions that have been reached, in order. Each has the position of an earlier one that
// waits on it, apart from the first, where the search began.
pub type Trail { parents: Map<Id, Size> = Map() }

pub fn Trail.new() -> Trail { Trail {} }

// Looks for a loop back to `waiter` that `candidate` would complete if it joined the `spared`.
// The trail holds all of the spared that `waiter` reaches through them. If there's no such loop it
// grows to include what `candidate` leads to, so that part is never searched again.
pub fn Trail.admit(
  edit self,
  graph: WaitGraph,
  waiter: Id,
  spared: Set<Id>,
  candidate: Id,
) -> List<Id>? {
  start = @parents.size
  @parents[candidate] = if candidate == waiter { 0 } else { try @find_waiter_on(graph, candidate) }

  var at = start
  while at < @parents.size {
    holders = graph.holders_of(@parents.key_at(at))
    if holders.has(waiter) {
      chain = @path_to(at)
      @rewind(start)
      return chain
    }

    for holder in holders {
      if spared.has(holder) and not @parents.has(holder) { @parents[holder] = at }
    }

    at += 1
  }

  none
}

// Returns the position of a transaction on the trail that waits on `holder`.
fn Trail.find_waiter_on(self, graph: WaitGraph, holder: Id) -> Size? {
  for waiter in graph.waiters_on(holder) {
    if @parents.position(waiter) is some(at) { return at }
  }

  none
}

// Returns the chain of waits from the start of the trail to a position on it.
fn Trail.path_to(self, end: Size) -> List<Id> {
  var path: List<Id> = [@parents.key_at(end)], at = end
  while at > 0 {
    at = @parents.value_at(at)
    path.push(@parents.key_at(at))
  }

  path.reversed()
}

fn Trail.rewind(edit self, size: Size) {
  while @parents.size > size { @parents.swap_remove(@parents.key_at(@parents.size - 1)) }
}
