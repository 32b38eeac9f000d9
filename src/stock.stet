// Where the units are at the end of the log: what to recall, and what to hold.
import ./grid { Batch, Grid }
import ./weeks { Week }

// Each unit that was made in the weeks from `first` to `last` is in just one of the last three.
pub type Account {
  pub readonly first: Week,
  pub readonly last: Week,
  pub readonly made: Int,
  pub readonly failed: Int,
  pub readonly in_service: Int,
  pub readonly in_stock: Int,
}
  claim @made == @failed + @in_service + @in_stock
  claim @failed >= 0 and @in_service >= 0 and @in_stock >= 0

// Returns an account for each batch that has units and was made by the end of the log, in order.
pub fn by_batch(counted: Grid) -> List<Account> {
  claim every account in result {
    any batch in counted.batches { is_account_of(batch, account) }
  }

  claim every batch in counted.batches {
    if batch.made > 0 and batch.week <= weeks.of(counted.as_of) {
      any account in result { account.first == batch.week }
    }
  }

  claim is_in_order(result)

  counted.batches.filter(batch => batch.made > 0 and not batch.sold.is_empty()).map(batch => {
    (sold, failed) = (batch.sold[batch.sold.size - 1], batch.failures.sum())
    Account {
      first: batch.week,
      last: batch.week,
      made: batch.made,
      failed,
      in_service: sold - failed,
      in_stock: batch.made - sold,
    }
  })
}

pub spec fn is_account_of(batch: Batch, account: Account) -> Bool {
  account.first == account.last == batch.week
    and account.made == batch.made
    and account.failed == batch.failures.sum()
    and batch.sold.last() is some(sold)
    and account.in_stock == batch.made - sold
}

pub spec fn is_in_order(accounts: [Account]) -> Bool {
  every later in 0..accounts.size {
    every earlier in 0..later { accounts[earlier].first < accounts[later].first }
  }
}

// Adds up the accounts of the batches from `first` to `last`.
pub fn total(batches: [Account], first: Week, last: Week) -> Account {
  inside = batches.filter(batch => first <= batch.first <= last)
  Account {
    first,
    last,
    made: inside.sum(batch => batch.made),
    failed: inside.sum(batch => batch.failed),
    in_service: inside.sum(batch => batch.in_service),
    in_stock: inside.sum(batch => batch.in_stock),
  }
}

// An account for each stretch of batches that have had nothing sold. A shutdown has no account, so
// it doesn't break one.
pub fn unsold(batches: [Account]) -> List<Account> {
  stretches = batches.chunks_by(batch => batch.is_unsold()).filter(same => same[0].is_unsold())
  stretches.map(stretch => total(stretch, stretch[0].first, stretch[stretch.size - 1].last))
}

fn Account.is_unsold(self) -> Bool { @in_stock == @made }
