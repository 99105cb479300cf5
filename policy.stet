// Decides which of two deadlocked transactions to abort.

pub type Id = u64

// What the service knows about a transaction when it starts to wait.
pub data Transaction {
  id: Id,

  // Stays the same when the job is retried, and is lower for a job that began earlier. A wait with
  // 0 is refused, since that's what a host sends if it forgets. The id of the job's first attempt
  // will do, if ids rise and start above 0.
  job: u64,

  // What an abort would lose, in any unit that the service uses for all its transactions.
  work: u64,

  // How often the job has been aborted before.
  retries: u32 = 0,

  // Nobody is waiting for its result, so it's aborted before an ordinary one, until it's protected.
  is_background: Bool = false,
}

// A job is protected once it has been retried `patience` times.
pub data Policy { patience: u32 }

pub fn Policy.protects(self, transaction: Transaction) -> Bool { transaction.retries >= @patience }

// Of two transactions, the one with the lower rank is aborted.
//
// Among protected jobs only age counts. Work starts over and retries grow with each loss, so
// ranking by either could let two jobs take turns to abort each other forever. Ranking by the mark
// would let a stream of ordinary jobs abort a background one forever.
pub fn Policy.rank(self, transaction: Transaction) -> (u8, u64, u32, u64, u64) {
  Transaction { id, job, work, retries, is_background } = transaction
  (job_age, id_age) = (u64.max_value() - job, u64.max_value() - id)
  if @protects(transaction) {
    (2, 0, 0, job_age, id_age)
  } else {
    (if is_background { 0 } else { 1 }, work, retries, job_age, id_age)
  }
}

// The same order in the words of the README, for claims: whether `a` is aborted rather than `b`.
pub spec fn Policy.loses_to(self, a: Transaction, b: Transaction) -> Bool {
  is_younger = a.job > b.job or (a.job == b.job and a.id > b.id)
  if a.retries >= @patience { return b.retries >= @patience and is_younger }
  if b.retries >= @patience { return true }
  if a.is_background != b.is_background { return a.is_background }
  if a.work != b.work { return a.work < b.work }
  if a.retries != b.retries { return a.retries < b.retries }
  is_younger
}

pub proof fn rank_follows_the_rule(policy: Policy, a: Transaction, b: Transaction) {
  claim (policy.rank(a) < policy.rank(b)) == policy.loses_to(a, b)

  // There's never a tie.
  claim if a.id != b.id { policy.loses_to(a, b) != policy.loses_to(b, a) }
}
