// Reports waits for the worked cases, and returns each answer as its log lines.

import deadlock { Breaker, Id, Transaction }

fn line(action: Str, chain: [Id]) -> Text {
  path = (chain + [chain[0]]).map(id => "{id}").join(" -> ")
  "{action} to break {path}"
}

pub fn queued(
  edit breaker: Breaker,
  waiter: Transaction,
  holders: [Id],
  ahead: [Id],
) -> List<Text> {
  remedy = breaker.wait_queued(waiter, holders, ahead)
  remedy.passes.map(pass => line("let {pass.passer} pass", pass.chain))
    + remedy.aborts.map(abort => line("abort {abort.victim}", abort.chain))
}

pub fn plain(edit breaker: Breaker, waiter: Transaction, holders: [Id]) -> List<Text> {
  breaker.wait(waiter, holders).map(abort => line("abort {abort.victim}", abort.chain))
}
