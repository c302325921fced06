# Notes

## Open questions
None.

## Rules that must always hold
1. A second call within a minimum period that's already paid never starts another minimum, even
   across a month and its arrears.
2. No minute earns both standby and callout pay, and no minute is paid twice, even across a month and
   its arrears.
3. A chaplain who is called in is paid for every minute on site, and for at least the minimum. A phone
   claim never earns a minimum or any mileage.
4. A swap moves the standby pay only after both chaplains have accepted it.
5. An offer made before a shift began never moves it once it has begun.
6. A claim is paid only if the switchboard logged the call and the chaplain was on call, and one
   call slip never supports two claims.
7. A closed month's report and statements never change, their arrears included, even if the rules of
   pay do.
8. Nothing about anyone visited is stored, and a chaplain sees only their own claims and pay.
9. A journey's paid miles add up to exactly its largest supported claim's, even across a close. The
   exception is one that an earlier release paid short, in a month that's no longer correctable.
10. A correctable month's pay and all its arrears add up to exactly what it would have paid had today's
    claims and slips come on time. Being late gains nothing and loses nothing, and nothing is paid twice.
    The exception is a late slip that a claim from a month too old to correct would have taken.
11. Every pending swap that a close ends is in that month's report.
12. If a claim that was paid becomes unsupported, the month that takes its pay back lists it.

## Other rules
These are the ones that neither SPEC.md nor README.md gives. A month is *correctable* while it's one of
the last three to have closed.

### The roster and swaps
- A coordinator changes the roster without a swap by cancelling a shift and adding another.
- A chaplain who is taken off a rota keeps the shifts that they hold.
- A shift that began in a closed month can only be split, at or after that month's end.
- A stored shift that ends after the year 9999 is still listed, with the year +010000, and can be cancelled.
- A chaplain who proposes a swap has accepted it. A coordinator can't accept for anyone.
- A swap can be proposed during or after a shift, to record what happened.
- A pending swap lapses the first time, after it was proposed, that either of its shifts begins or ends.
  It also lapses if one of them is swapped, split or cancelled, or began in a month that closes. One from
  before the service kept proposal times counts as proposed before its shifts began.
- Cancelling one shift of an agreed swap doesn't return the other.

### Slips and claims
- Slips and claims can't be in the future, and a chaplain has one of each for any minute of call. To
  correct one, delete it and send it again.
- Slips and claims have random ids, so that a chaplain can't count other people's.
- A claim spans at most 48 hours, from call to departure, and so does a phone claim. A stored
  conversation of over four hours is shown and paid in full. A `by_phone` of null gets 400.
- A chaplain can have 5,000 claims that are in open months, or came late since the last close.
- Claims choose their slips in order of arrival, and then of call. Each takes its nearest free slip even
  if another pairing would pay more claims, since the times can't say which call was meant.
- A slip that no claim took is an unclaimed call, even if it came during a visit. So a chaplain claims
  for each call, and those claims may overlap.
- An unsupported claim earns nothing, and leaves the standby pay as it was. Only evidence mends it,
  such as the missing slip or shift, so a coordinator can't approve it.
- A slip that a closed month paid for can't be deleted even if it's from the next month's first minutes.
  That refusal tells the switchboard that the call was claimed.

### Pay
- Callout pay runs from arrival, so travel is paid by the mile only. The minimum is a period at the
  callout rate, with the length in force on arrival.
- A visit's paid time is its minimum and its minutes on site. A call joins the visit if it came during
  that time, or if the chaplain arrived for it during that time or just as they finished the last call.
  So a call that comes just as the paid time ends, or before the chaplain has first arrived, gets a minimum
  of its own if they leave and come back for it once the paid time is over. A call that could join two
  visits joins the one that the chaplain last arrived for.
- A call that joins a visit, and is attended after the minimum has run out, earns its minutes on site.
  The wait in between earns standby.
- A supported claim shares a journey with the one before if the chaplain hadn't left. A journey's claims
  get their `paid_miles` in order of arrival.
- A phone call can join a visit, and then has its `visit_id`. Any other has its own claim's id. It never
  starts or lengthens a visit or a journey, even if it began within a minimum and outlasted it. So a
  chaplain who is called in during a conversation, or arrives as it ends, gets the minimum and the miles
  that they would without it.
- A minute is paid once, even if it's in two conversations, or in a conversation and a visit, or the
  chaplain is on two rotas.
- A claim and its paid miles belong to the month of arrival. Each minute is paid in the month that it
  falls in, at that month's rate. Each of a month's three amounts is rounded once, with a half going up.

### Reports and closing
- An open month's figures include the standby that's rostered for the rest of it. They leave out any visit
  that began before the first month with terms.
- Every rota needs cover at all hours, so any minute without a shift is reported, even from before the
  rota was added or after it fell out of use.
- A report's `unsupported_next_month` has each unsupported claim that arrived at or after the month's
  end, and whose `called_at` or slip is from before it. The claim is still in its own month's
  `unsupported_claims`.
- A report's `pending_swaps` has each pending swap with a shift, or a return shift, that starts before
  the month's end, in order of id.
- A closed month keeps both lists as they stood just before its close, and each is empty for a month that
  closed before reports had it.
- A close that's too soon is told when the month can close, in UTC.
- The first month to close is no later than the first with any record. A close that's out of order is told
  the month after the last closed one or, if none is closed, that of the earliest shift, slip or arrival.

### Late records and arrears
- A record from before the correctable months gets `too_late` even if it's a duplicate, or is from before
  the first month that closed.
- Each correctable month is reworked with the period and terms that it closed with. A change to a slip or
  a shift in an open month's first minutes can cause arrears too, as can a journey that an earlier release
  paid short.
- A month that's too old to correct stands as it was last reworked, and its claims keep the slips that they
  had then. So a late slip that one of them would have taken can go to a later claim. The call is still
  paid once.
- `arrears` have an entry for each correctable month whose reworked pay or paid calls differ from those
  last made final. So a claim that's deleted and sent again unchanged gives an entry of zeros, since its
  id is new.
- A `not_on_call` claim isn't listed again if only its slip changes, and its new slip is then in no
  statement.
- In a report, every chaplain's late claims and slips come ahead of the month's own, by chaplain and
  then by time.
