# Milk yield herd rankings

An HTTP service on Postgres for one dairy herd. SPEC.md says what it's for, and NOTES.md has its rules.
