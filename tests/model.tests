// Compares the library with a slow model that lists every loop, and shares no code with it.

import deadlock { Abort, Breaker, Id, Transaction }
import random

type Model {
  patience: u32,
  waits: List<(Id, Id)> = [],
  reports: Map<Id, Transaction> = Map(),
  aborted: List<Id> = [],
}

fn Model.loops_from(self, path: List<Id>) -> List<List<Id>> {
  var loops = List<List<Id>>()
  for (waiter, holder) in @waits {
    if waiter != path[path.size - 1] { continue }
    if holder == path[0] { loops.push(path) }
    if not path.has(holder) { loops.append(@loops_from(path + [holder])) }
  }

  loops
}

// Lists each loop once for every member that it could begin with.
fn Model.loops(self) -> List<List<Id>> { @reports.keys().flat_map(id => @loops_from([id])) }

fn Model.is_cheaper(self, first: Id, second: Id) -> Bool {
  (a, b) = (@reports[first], @reports[second])
  match (a.retries >= @patience, b.retries >= @patience) {
    (false, false) => (a.work, a.retries, b.job, b.id) < (b.work, b.retries, a.job, a.id)
    (false, true) => true
    (true, false) => false
    (true, true) => (a.job, a.id) > (b.job, b.id)
  }
}

fn Model.cheapest(self, ids: [Id]) -> Id {
  ids.first_where(id => not ids.any(other => @is_cheaper(other, id))) else panic("no cheapest")
}

// Breaks the loop whose cheapest member costs most, and so on until none is left. The cheapest
// that's in every loop goes in place of several if that loses no more work, unless it's protected.
fn Model.victims(self) -> List<Id> {
  var loops = @loops(), victims = List<Id>()
  while not loops.is_empty() {
    var victim = @cheapest(loops[0])
    for chain in loops {
      if @is_cheaper(victim, @cheapest(chain)) { victim = @cheapest(chain) }
    }

    victims.push(victim)
    loops.retain(chain => not chain.has(victim))
  }

  if victims.size <= 1 { return victims }
  all_loops = @loops()
  alone = @reports[@cheapest(all_loops[0].filter(id => all_loops.all(chain => chain.has(id))))]
  lost = victims.sum(id => i128(@reports[id].work))
  if alone.retries < @patience and alone.work <= lost { return [alone.id] }
  victims
}

fn Model.stop_waiting(edit self, id: Id) {
  @waits.retain(pair => pair.0 != id)
  @reports.swap_remove(id)
}

fn Model.finish(edit self, id: Id) {
  @stop_waiting(id)
  @waits.retain(pair => pair.1 != id)
  @aborted.retain(each => each != id)
}

// Reports a wait to both, and returns the aborts once they've been checked.
fn check_wait(
  edit breaker: Breaker,
  edit model: Model,
  waiter: Transaction,
  holders: [Id],
) -> List<Abort> {
  if model.aborted.has(waiter.id) {
    expect breaker.wait(waiter, holders) fails :already_aborted
    return []
  }

  if holders.has(waiter.id) {
    expect breaker.wait(waiter, holders) fails :waits_on_itself
    return []
  }

  if waiter.job == 0 {
    expect breaker.wait(waiter, holders) fails :no_job
    return []
  }

  model.stop_waiting(waiter.id)
  model.reports[waiter.id] = waiter
  for holder in holders { model.waits.push_unique((waiter.id, holder)) }

  aborts = breaker.wait(waiter, holders)
  victims = aborts.map(abort => abort.victim)
  expect victims == model.victims()

  loops = model.loops()
  for abort in aborts {
    expect loops.has(abort.chain) and abort.chain[0] == waiter.id
    expect abort.chain.filter(id => victims.has(id)) == [abort.victim]
  }

  for victim in victims { model.stop_waiting(victim) }
  model.aborted.extend(victims)
  expect model.loops().is_empty()
  aborts
}

type Few = u64 where it < 5
type Step = wait(Transaction, Few, List<Few>) | stop_waiting(Few) | finish(Few)

test "any steps give the model's answers, and leave nothing behind" (patience: u32, steps: [Step]) {
  var breaker = Breaker(patience), model = Model { patience }
  for step in steps {
    match step {
      :wait(report, id, holders) => {
        ids = holders.map(holder => Id(holder))
        waiter = Transaction { ..report, id }
        _ = check_wait(edit breaker, edit model, waiter, ids)

        // The job is often drawn as 0, and refusals alone would leave few loops to break.
        if waiter.job == 0 {
          _ = check_wait(edit breaker, edit model, Transaction { ..waiter, job: 1 }, ids)
        }
      }
      :stop_waiting(id) => {
        breaker.stop_waiting(id)
        model.stop_waiting(id)
      }
      :finish(id) => {
        breaker.finish(id)
        model.finish(id)
      }
    }

    expect breaker.is_idle() == (model.reports.is_empty() and model.aborted.is_empty())
  }

  for id in u64(0)..5 { breaker.finish(id) }
  expect breaker.is_idle()
}

// Generated steps seldom close several loops at once, so this keeps eight transactions crowded.
test "a long, crowded run gives the model's answers" {
  patience = each(u32(0), 1, 2, 7, u32.max_value())

  // Retries fall on both sides of `patience`, wherever there's room.
  retry_counts = [-2, -1, 0, 1].filter_map(gap => u32.of(Int(patience) + gap))
  var breaker = Breaker(patience), model = Model { patience }
  var rng = random.new(1), multiple_aborts = 0
  for _ in 0..75_000 {
    id = Id(rng.below(8))
    if model.aborted.has(id) or rng.below(10) == 0 {
      breaker.finish(id)
      model.finish(id)
      continue
    }

    (job, work) = (u64(rng.below(5)), u64(rng.below(6)))
    retries = retry_counts[rng.below(retry_counts.size)]
    holders = List.filled_by(rng.below(5), _ => Id(rng.below(8))).filter(holder => holder != id)
    aborts = check_wait(edit breaker, edit model, Transaction { id, job, work, retries }, holders)
    if aborts.size > 1 { multiple_aborts += 1 }
  }

  expect multiple_aborts > 100
}
