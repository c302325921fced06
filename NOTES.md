# Notes

## Open questions
SPEC.md is a brief, so these were decided here. Each changes what somebody is paid.

- **What does a second call earn if the chaplain arrives after the minimum has run out?** The call
  came within the minimum, so it starts no other. It earns the minutes on site, and the wait in
  between earns standby.
- **Can a late claim be paid after its month has closed?** No. A closed month is final, so the
  coordinator should chase its unclaimed calls first.
- **Should claims be paired with slips so that as many as possible are paid?** Each takes its nearest.
  With slips at 10:00 and 10:10, and claims that say 10:08 and 10:18, the second is unsupported until
  the chaplain corrects the times.
- **Should a journey that an earlier release paid short be made up?** Its month is closed, so it stays
  as it is. If the journey runs on into an open month, a claim there earns its own miles less those
  that were really paid. So after closed claims of 0 and 12 that were paid 0, a claim of 5 earns 5, and
  not 12. That's the one exception to rule 9.
- **Should a coordinator be able to sign in as a chaplain?** They hand out the tokens, so they can, and
  then accept a swap or claim for them. The only sign is that the chaplain's own token stops working.
- **Can the coordinator approve an unsupported claim?** Only by mending the evidence: adding the
  missing call slip or shift.
- **Is travelling paid?** By the mile only. Callout pay runs from arrival.
- **Does every rota need cover at all hours?** Yes, so any minute without a shift is reported,
  even from before the rota was added or after it fell out of use.

## Rules that must always hold
1. A second call within a minimum period that's already paid never starts another minimum.
2. No minute earns both standby and callout pay, and no minute is paid twice.
3. A chaplain who is called in is paid for every minute on site, and for at least the minimum.
4. A swap moves the standby pay only after both chaplains have accepted it.
5. A claim is paid only if the switchboard logged the call and the chaplain was on call, and one
   call slip never supports two claims.
6. Once a month is closed, its figures never change, even if the rules of pay do.
7. Nothing about anyone visited is stored, and a chaplain sees only their own claims and pay.
8. An offer made before a shift began never moves it once it has begun.
9. A journey's paid miles add up to exactly its largest supported claim's, even across a close.

## Other rules
- Each claim takes the free slip nearest to its `called_at`, within 15 minutes. Claims choose in
  order of arrival, and the earlier slip wins a tie. The slip's time says who was on call.
- A slip that no claim took is an unclaimed call, even if it came during a visit. So a chaplain claims
  for each call, and those claims may overlap.
- If a month closes while the next month's claim has one of its slips, and that claim is then withdrawn
  or takes another, the call is listed as unclaimed in the next month.
- An unsupported claim earns nothing, and leaves the standby pay as it was.
- A report's `unsupported_next_month` has each unsupported claim that arrived at or after the month's
  end, and whose `called_at` or slip is from before it. It doesn't stop the close, and the claim is
  still in its own month's `unsupported_claims`. A closed month keeps the list as it stood then, and
  it's empty for one that closed before reports had it.
- The minimum is a period at the callout rate. It runs from arrival, with the length in force then.
- A call joins a visit if it came during that visit's paid time, or if the chaplain arrived for it
  during that time or just as they finished the last. A call just as the paid time ends is a new visit.
- A call that could join two visits joins the one that the chaplain last arrived for.
- A supported claim shares a journey with the one before if the chaplain hadn't left. In order of
  arrival, its `paid_miles` are its miles less those already paid for the journey, and never below 0.
- A chaplain who is on two rotas at once earns standby once.
- A claim and its paid miles belong to the month of arrival. Each minute is paid in the month that it
  falls in, at that month's rate. Each of a month's three amounts is rounded once, with a half going up.
- An open month's figures include the standby that's rostered for the rest of it.
- Slips and claims can't be in the future, and a chaplain has one of each for any minute of call. To
  correct one, delete it and send it again.
- A slip that a closed month paid for can't be deleted, even if it's from the next month's first
  minutes. That refusal tells the switchboard that the call was claimed.
- Slips and claims have random ids, so that a chaplain can't count other people's.
- A claim spans at most 48 hours, from call to departure. A chaplain can have 5,000 in open months.
- A chaplain who proposes a swap has accepted it. A coordinator can't accept for anyone.
- A coordinator changes the roster without a swap by cancelling a shift and adding another.
- A pending swap lapses the first time, after it was proposed, that either of its shifts begins or
  ends. It can be proposed during or after a shift, to record what happened. One from before the
  service kept proposal times counts as proposed before its shifts began.
- It also lapses if one of its shifts is swapped, split or cancelled, or began in a month that
  closes. Cancelling one shift of an agreed swap doesn't return the other.
- A month can't close until 48 hours after its end, by when anyone who arrived in it has left. The
  refusal says when it can, in UTC.
- Months close in order, starting no later than the first with any record. A refusal names the month
  after the last closed one or, if none is closed, that of the earliest shift, slip or arrival.
- A shift that began in a closed month can only be split, at or after that month's end.
- A chaplain who is taken off a rota keeps the shifts that they hold.
