// Compares the library with a slow model that lists every loop, and shares no code with it.

import deadlock { Abort, Breaker, Id, Pass, Refusal, Remedy, Transaction }
import random

type Model {
  patience: u32,
  waits: List<(Id, Id)> = [],
  reports: Map<Id, Transaction> = Map(),
  aborted: List<Id> = [],

  // The waits that are on one who's only ahead, and an entry for each call in which one was passed.
  places: List<(Id, Id)> = [],
  passed: List<Id> = [],
}

fn Model.loops_from(self, path: List<Id>) -> List<List<Id>> {
  var loops = List<List<Id>>()
  for (waiter, blocker) in @waits {
    if waiter != path[path.size - 1] { continue }
    if blocker == path[0] { loops.push(path) }
    if not path.has(blocker) { loops.append(@loops_from(path + [blocker])) }
  }

  loops
}

// Lists each loop once for every member that it could begin with.
fn Model.loops(self) -> List<List<Id>> { @reports.keys().flat_map(id => @loops_from([id])) }

fn Model.is_cheaper(self, first: Id, second: Id) -> Bool {
  (a, b) = (@reports[first], @reports[second])
  match (a.retries >= @patience, b.retries >= @patience) {
    (false, false) if a.is_background != b.is_background => a.is_background
    (false, false) => (a.work, a.retries, b.job, b.id) < (b.work, b.retries, a.job, a.id)
    (false, true) => true
    (true, false) => false
    (true, true) => (a.job, a.id) > (b.job, b.id)
  }
}

fn Model.cheapest(self, ids: [Id]) -> Id {
  ids.first_where(id => not ids.any(other => @is_cheaper(other, id))) else panic("no cheapest")
}

// Breaks the loop whose cheapest member costs most, and so on until none is left. The cheapest
// that's in every loop goes in place of several if that loses no more work, unless it's protected.
// If any of those is ordinary, only their work counts, and otherwise it has to be background too.
fn Model.victims(self) -> List<Id> {
  var loops = @loops(), victims = List<Id>()
  while not loops.is_empty() {
    var victim = @cheapest(loops[0])
    for chain in loops {
      if @is_cheaper(victim, @cheapest(chain)) { victim = @cheapest(chain) }
    }

    victims.push(victim)
    loops.retain(chain => not chain.has(victim))
  }

  if victims.size <= 1 { return victims }
  all_loops = @loops()
  alone = @reports[@cheapest(all_loops[0].filter(id => all_loops.all(chain => chain.has(id))))]
  ordinary = victims.filter(id => not @reports[id].is_background)
  if ordinary.is_empty() and not alone.is_background { return victims }
  counted = if ordinary.is_empty() { victims } else { ordinary }
  lost = counted.sum(id => i128(@reports[id].work))
  if alone.retries < @patience and alone.work <= lost { return [alone.id] }
  victims
}

fn Model.may_pass(self, id: Id) -> Bool {
  @waits.all(pair => pair.0 != id or @places.has(pair))
    and not @places.any(pair => pair.0 == id and @passed.count(each => each == pair.1) >= @patience)
}

fn Model.next_passer(self) -> Id? {
  @loops().map(chain => chain[0]).filter(id => @may_pass(id)).min_by(id => (@reports[id].job, id))
}

fn Model.report(edit self, waiter: Transaction, holders: [Id], ahead: [Id]) {
  @waits.retain(pair => pair.0 != waiter.id)
  @places.retain(pair => pair.0 != waiter.id)
  @reports[waiter.id] = waiter
  for id in holders + ahead {
    @waits.push_unique((waiter.id, id))
    if not holders.has(id) and @reports.has(id) { @places.push_unique((waiter.id, id)) }
  }
}

fn Model.stop_waiting(edit self, id: Id) {
  @waits.retain(pair => pair.0 != id)
  @places.retain(pair => pair.0 != id and pair.1 != id)
  @passed.retain(each => each != id)
  @reports.swap_remove(id)
}

fn Model.finish(edit self, id: Id) {
  @stop_waiting(id)
  @waits.retain(pair => pair.1 != id)
  @aborted.retain(each => each != id)
}

fn Model.refusal(self, waiter: Transaction, named: [Id]) -> Refusal? {
  if @aborted.has(waiter.id) { return :already_aborted }
  if named.has(waiter.id) { return :waits_on_itself }
  if waiter.job == 0 { return :no_job }
  none
}

// Reports a wait to both, and returns the aborts once they've been checked.
fn check_wait(
  edit breaker: Breaker,
  edit model: Model,
  waiter: Transaction,
  holders: [Id],
) -> List<Abort> {
  refusal = model.refusal(waiter, holders)
  aborts = breaker.wait(waiter, holders) catch e {
    expect refusal == e
    return []
  }

  expect refusal is none
  model.report(waiter, holders, [])
  check_aborts(edit model, waiter, aborts)
  aborts
}

fn check_queued(
  edit breaker: Breaker,
  edit model: Model,
  waiter: Transaction,
  holders: [Id],
  ahead: [Id],
) -> Remedy {
  refusal = model.refusal(waiter, holders + ahead)
  remedy = breaker.wait_queued(waiter, holders, ahead) catch e {
    expect refusal == e
    return Remedy {}
  }

  expect refusal is none
  model.report(waiter, holders, ahead)
  check_passes(edit model, waiter, remedy.passes)
  check_aborts(edit model, waiter, remedy.aborts)
  remedy
}

fn check_passes(edit model: Model, waiter: Transaction, passes: [Pass]) {
  var passed = List<Id>()
  for pass in passes {
    expect model.next_passer() == pass.passer
    expect model.loops().has(pass.chain)
      and pass.chain[0] == waiter.id
      and pass.chain.has(pass.passer)
    for (_, ahead) in model.places.filter(pair => pair.0 == pass.passer) {
      model.waits.push_unique((ahead, pass.passer))
      passed.push_unique(ahead)
    }

    model.stop_waiting(pass.passer)
  }

  expect model.next_passer() is none
  model.passed.extend(passed)
}

fn check_aborts(edit model: Model, waiter: Transaction, aborts: [Abort]) {
  victims = aborts.map(abort => abort.victim)
  expect victims == model.victims()

  loops = model.loops()
  for abort in aborts {
    expect loops.has(abort.chain) and abort.chain[0] == waiter.id
    expect abort.chain.filter(id => victims.has(id)) == [abort.victim]
  }

  for victim in victims { model.stop_waiting(victim) }
  model.aborted.extend(victims)
  expect model.loops().is_empty()
}

type Few = u64 where it < 5

type Step =
  | wait(Transaction, Few, List<Few>)
  | wait_queued(Transaction, Few, List<Few>, List<Few>)
  | stop_waiting(Few)
  | finish(Few)

fn as_ids(ids: [Few]) -> List<Id> { ids.map(id => Id(id)) }

// The job is often drawn as 0, and refusals alone would leave few loops to break. So such a waiter
// tries again with a job.
fn attempts(report: Transaction, id: Id) -> List<Transaction> {
  waiter = Transaction { ..report, id }
  if waiter.job == 0 { [waiter, Transaction { ..waiter, job: 1 }] } else { [waiter] }
}

test "any steps give the model's answers, and leave nothing behind" (patience: u32, steps: [Step]) {
  var breaker = Breaker(patience), model = Model { patience }
  for step in steps {
    match step {
      :wait(report, id, holders) => {
        for waiter in attempts(report, id) {
          _ = check_wait(edit breaker, edit model, waiter, as_ids(holders))
        }
      }
      :wait_queued(report, id, holders, ahead) => {
        for waiter in attempts(report, id) {
          _ = check_queued(edit breaker, edit model, waiter, as_ids(holders), as_ids(ahead))
        }
      }
      :stop_waiting(id) => {
        breaker.stop_waiting(id)
        model.stop_waiting(id)
      }
      :finish(id) => {
        breaker.finish(id)
        model.finish(id)
      }
    }

    expect breaker.is_idle() == (model.reports.is_empty() and model.aborted.is_empty())
  }

  for id in u64(0)..5 { breaker.finish(id) }
  expect breaker.is_idle()
}

// Generated steps seldom close several loops at once, so this keeps eight transactions crowded.
test "a long, crowded run gives the model's answers" {
  patience = each(u32(0), 1, 2, 7, u32.max_value())

  // Retries fall on both sides of `patience`, wherever there's room.
  retry_counts = [-2, -1, 0, 1].filter_map(gap => u32.of(Int(patience) + gap))
  var breaker = Breaker(patience), model = Model { patience }
  var rng = random.new(1), multiple_aborts = 0
  for _ in 0..75_000 {
    id = Id(rng.below(8))
    if model.aborted.has(id) or rng.below(10) == 0 {
      breaker.finish(id)
      model.finish(id)
      continue
    }

    (job, work) = (u64(rng.below(5)), u64(rng.below(6)))
    retries = retry_counts[rng.below(retry_counts.size)]
    holders = List.filled_by(rng.below(5), _ => Id(rng.below(8))).filter(holder => holder != id)
    aborts = check_wait(edit breaker, edit model, Transaction { id, job, work, retries }, holders)
    if aborts.size > 1 { multiple_aborts += 1 }
  }

  expect multiple_aborts > 100
}

// Most of the queued waits name no holder, or few could pass. 0 names many, to close several loops.
test "a long, crowded run with queues gives the model's answers" {
  patience = each(u32(0), 1, 2, u32.max_value())
  var breaker = Breaker(patience), model = Model { patience }
  var rng = random.new(1), multiple_passes = 0, mixed = 0
  for _ in 0..100_000 {
    id = Id(rng.below(8))
    if model.aborted.has(id) or rng.below(12) == 0 {
      breaker.finish(id)
      model.finish(id)
      continue
    }

    if rng.below(20) == 0 {
      breaker.stop_waiting(id)
      model.stop_waiting(id)
      continue
    }

    waiter = Transaction {
      id,
      job: u64(rng.below(9)),
      work: u64(rng.below(6)),
      retries: u32(rng.below(3)),
    }

    count = if id == 0 { 8 } else { 1 + rng.below(2) }
    named = List.filled_by(count, _ => Id(rng.below(8))).filter(other => other != id)
    if rng.below(8) == 0 {
      _ = check_wait(edit breaker, edit model, waiter, named)
      continue
    }

    (holders, ahead) = if rng.below(3) > 0 {
      (List<Id>(), named.filter(other => model.reports.has(other)))
    } else {
      (copy named.first_items(rng.below(count + 1)), copy named.last_items(rng.below(count + 1)))
    }

    remedy = check_queued(edit breaker, edit model, waiter, holders, ahead)
    if remedy.passes.size > 1 { multiple_passes += 1 }
    if remedy.passes.size > 0 and remedy.aborts.size > 0 { mixed += 1 }
  }

  expect patience == 0 or (multiple_passes > 100 and mixed > 100)
}

// 0 closes all the loops, and each of the others waits on some of the next few, so that the loops
// part and meet again. The twin hears the same waits, but other amounts of background work.
test "braids with marks give the model's answers, whatever the background work" {
  var rng = random.new(1), mixed = 0
  patience = each(u32(0), 2, 3)
  for _ in 0..10_000 {
    var breaker = Breaker(patience), twin = Breaker(patience), model = Model { patience }
    var ordinary = List<Id>()
    size = 3 + rng.below(6)
    for place in reverse 0..size {
      (job, work, retries) = (u64(1 + rng.below(3)), u64(rng.below(6)), u32(rng.below(3)))
      waiter = Transaction { id: Id(place), job, work, retries, is_background: rng.below(3) == 0 }
      if not waiter.is_background { ordinary.push(waiter.id) }
      other_work = if waiter.is_background { u64(rng.below(20)) } else { work }
      named = List
        .filled_by(1 + rng.below(3), _ => Id(min(place + 1 + rng.below(3), size) % size))
        .filter(id => id != waiter.id)
      (holders, ahead) = if rng.below(8) == 0 { (List<Id>(), named) } else { (named, List<Id>()) }

      remedy = check_queued(edit breaker, edit model, waiter, holders, ahead)
      other = twin.wait_queued(Transaction { ..waiter, work: other_work }, holders, ahead)
      lost = remedy.aborts.map(abort => abort.victim).filter(id => ordinary.has(id))
      expect lost == other.aborts.map(abort => abort.victim).filter(id => ordinary.has(id))
      expect remedy.passes == other.passes
      if 0 < lost.size < remedy.aborts.size { mixed += 1 }
    }
  }

  expect mixed > 100
}
