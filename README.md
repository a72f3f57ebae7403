# Who Can Save This Seed

A seed library's HTTP service, on Postgres. SPEC.md says what it's for.
