// Spots a deadlock as it forms, and names the transactions to abort.

pub module

import ./policy

pub type Id = policy.Id
pub type Transaction = policy.Transaction
