# compost

An HTTP service on Postgres that keeps a compost yard's records. SPEC.md says what it's for.
