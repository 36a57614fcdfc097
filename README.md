# Parallel Count Reconciliation

An HTTP service on Postgres for election observers. SPEC.md says what it's for.
