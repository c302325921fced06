# Chaplains' On-Call Claims

An HTTP service on Postgres that matches chaplains' callout claims to the duty roster. SPEC.md has
the brief, and NOTES.md has the rules.
