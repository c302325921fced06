# Notes

## Open questions
SPEC.md is a brief, so these were decided here. Each changes what somebody is paid.

- **What does a second call earn if the chaplain arrives after the minimum has run out?** The call
  came within the minimum, so it starts no other. It earns the minutes on site, and the wait in
  between earns standby.
- **Can a late claim be paid after its month has closed?** No. A closed month is final, so the
  coordinator should chase its unclaimed calls first.
- **Can the coordinator approve an unsupported claim?** Only by mending the evidence: adding the
  missing call slip or shift.
- **Is travelling paid?** By the mile only. Callout pay runs from arrival.
- **Does every rota need cover at all hours?** Yes, so any minute without a shift is reported.

## Rules that must always hold
1. A second call within a minimum period that's already paid never starts another minimum.
2. No minute earns both standby and callout pay, and no minute is paid twice.
3. A chaplain who is called in is paid for every minute on site, and for at least the minimum.
4. A swap moves the standby pay only after both chaplains have accepted it.
5. A claim is paid only if the switchboard logged the call and the chaplain was on call, and one
   call slip never supports two claims.
6. Once a month is closed, its figures never change.
7. Nothing about anyone visited is stored, and a chaplain sees only their own claims and pay.
