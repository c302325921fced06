# Notes

## Open questions
- **Should a journey that an earlier release paid short be made up?** Its month is closed, so it stays
  as it is. If the journey runs on into an open month, a claim there earns its own miles less those
  that were really paid. So after closed claims of 0 and 12 that were paid 0, a claim of 5 earns 5, and
  not 12. That's the one exception to rule 9.
- **Should the report warn of a claim that says it was called in the next month's first 15 minutes?**
  If it has no slip, it isn't in `unsupported_next_month`. But the call may really have come before
  midnight, and the close then stops that slip from being logged.

## Rules that must always hold
1. A second call within a minimum period that's already paid never starts another minimum.
2. No minute earns both standby and callout pay, and no minute is paid twice.
3. A chaplain who is called in is paid for every minute on site, and for at least the minimum.
4. A swap moves the standby pay only after both chaplains have accepted it.
5. A claim is paid only if the switchboard logged the call and the chaplain was on call, and one
   call slip never supports two claims.
6. Once a month is closed, its figures never change, even if the rules of pay do.
7. Nothing about anyone visited is stored, and a chaplain sees only their own claims and pay.
8. An offer made before a shift began never moves it once it has begun.
9. A journey's paid miles add up to exactly its largest supported claim's, even across a close.

## Other rules
- Each claim takes the free slip nearest to its `called_at`, within 15 minutes, since the times can't
  say which call was meant. That's so even if another pairing would pay more claims. Claims choose in
  order of arrival, and the earlier slip wins a tie. The slip's time says who was on call.
- A slip that no claim took is an unclaimed call, even if it came during a visit. So a chaplain claims
  for each call, and those claims may overlap.
- If a month closes while the next month's claim has one of its slips, and that claim is then withdrawn
  or takes another, the call is listed as unclaimed in the next month.
- An unsupported claim earns nothing, and leaves the standby pay as it was. Only evidence mends it,
  such as the missing slip or shift, so a coordinator can't approve it.
- A report's `unsupported_next_month` has each unsupported claim that arrived at or after the month's
  end, and whose `called_at` or slip is from before it. It doesn't stop the close, and the claim is
  still in its own month's `unsupported_claims`. A closed month keeps the list as it stood then, and
  it's empty for one that closed before reports had it.
- The minimum is a period at the callout rate. It runs from arrival, with the length in force then.
- A call joins a visit if it came during that visit's paid time, or if the chaplain arrived for it
  during that time or just as they finished the last. A call just as the paid time ends is a new visit.
- A call that could join two visits joins the one that the chaplain last arrived for.
- A call that comes within a minimum, and is attended after it has run out, earns its minutes on site.
  The wait in between earns standby.
- Travel is paid by the mile only. Callout pay runs from arrival.
- A supported claim shares a journey with the one before if the chaplain hadn't left. In order of
  arrival, its `paid_miles` are its miles less those already paid for the journey, and never below 0.
- A chaplain who is on two rotas at once earns standby once.
- A claim and its paid miles belong to the month of arrival. Each minute is paid in the month that it
  falls in, at that month's rate. Each of a month's three amounts is rounded once, with a half going up.
- A claim that arrived in a closed month is refused.
- Every rota needs cover at all hours, so any minute without a shift is reported, even from before the
  rota was added or after it fell out of use.
- An open month's figures include the standby that's rostered for the rest of it.
- Slips and claims can't be in the future, and a chaplain has one of each for any minute of call. To
  correct one, delete it and send it again.
- A slip that a closed month paid for can't be deleted, even if it's from the next month's first
  minutes. That refusal tells the switchboard that the call was claimed.
- Slips and claims have random ids, so that a chaplain can't count other people's.
- A claim spans at most 48 hours, from call to departure. A chaplain can have 5,000 in open months.
- A chaplain who proposes a swap has accepted it. A coordinator can't accept for anyone.
- Coordinators are trusted with tokens, so nothing stops one from signing in as a chaplain.
- A coordinator changes the roster without a swap by cancelling a shift and adding another.
- A pending swap lapses the first time, after it was proposed, that either of its shifts begins or
  ends. It can be proposed during or after a shift, to record what happened. One from before the
  service kept proposal times counts as proposed before its shifts began.
- It also lapses if one of its shifts is swapped, split or cancelled, or began in a month that
  closes. Cancelling one shift of an agreed swap doesn't return the other.
- A month can't close until 48 hours after its end, by when anyone who arrived in it has left. The
  refusal says when it can, in UTC.
- Months close in order, starting no later than the first with any record. A refusal names the month
  after the last closed one or, if none is closed, that of the earliest shift, slip or arrival.
- A shift that began in a closed month can only be split, at or after that month's end.
- A chaplain who is taken off a rota keeps the shifts that they hold.
