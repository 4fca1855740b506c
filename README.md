# Check-digit asset tags
An HTTP service on Postgres that issues a school district's asset tags. SPEC.md describes it.
