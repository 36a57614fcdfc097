// A report can take seconds, for which nobody else's calls should have to wait. So it reads through
// `run`, loads in `serving.yielding`, and computes in `request.compute`.
import error
import server/db { Tx }
import server/marks
import server/slots

// Like `db.snapshot`, but it waits its turn. Reports get half of the usual 16 connections, and one
// account's get half of those.
pub fn run<R: Owned>(report: marks.Snapshot<Tx, R>) -> R {
  slots.run_when_free("reports", () => 8, 30s, max_per_tenant: 4, () => db.snapshot(tx => {
    allow_long_pauses(edit tx)
    report(edit tx)
  })) else fail error.unavailable()
}

// Lets this transaction compute between statements for as long as its request may last. Postgres
// would end it after 3 s, to free the locks of a server that has frozen, so only use it for reads.
fn allow_long_pauses(edit tx: Tx) {
  _ = tx.one<Text>("select set_config('idle_in_transaction_session_timeout', '30s', true)")
}
