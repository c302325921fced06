# Reviews

## 2027-01-09, after phone claims (98055dd)
**No bug found.**

### What was tried
All of it was against the built server, on Postgres.
- 240 random histories of eight closes, in five time zones, with calls around each month's end. They had
  phone claims, late and deleted records, splits, swaps, changing terms and restarts. The dues matched a
  separate model's in 239. The other had a late slip next to a month too old to correct, which rule 10
  excepts, and was out by 0.27. Each close matched its preview, and no closed report changed.
- Odd names, times, miles, `by_phone` values, filters and pages. A stranger, another chaplain and the
  switchboard on routes that aren't theirs. Repeats under one key, and an offer left until its shift began.
- Two closes at once while eight chaplains claimed, a kill during a close, and a change of time zone.
  Nothing was lost or paid twice. Under that flood of writes a close can get 503, and works when sent again.
- 500 chaplains with 30 claims a month close in 0.4 s, and ten with 5,000 a month in 3.3 s.
- README.md's example, which gives the figures that it says.

### For the owner to decide
Each of these follows NOTES.md, but could hurt someone. They're in 2026, with README.md's terms, and Ann
holds 5 January 17:00 to 09:00. A claim's times are called, arrived and left.

1. **A phone claim can take a visit's slip.** Ann has a slip at 19:00, and claims 19:00, 19:40, 20:00 and
   12 miles, for 107.40. She also claims 19:10, 19:10, 19:15 by phone, for a call that wasn't logged. That
   began first, so it takes the slip, though the visit has the slip's exact time. She gets 50.25, and the
   visit is listed as `no_call_slip`. Logging the second slip or deleting the phone claim mends it. Should
   the claim that's nearest to a slip have it?
2. **Pay can be taken back with nothing listed to chase.** Her visit from 1 has no slip when January
   closes, and is listed. A late slip pays it 59.40 in February. In March she sends the phone claim from 1.
   March's arrears are -57.15, and it lists no unsupported claim, since January listed that one. The last
   ticket settled that a claim is listed once. Should that hold for one that has been paid since?
3. **A mistake in the roster or the terms can't be put right after the close.** Bob was called in on
   7 January, for a shift that was never entered. Once January has closed, adding the shift gets 409, so
   his claim stays `not_on_call` and earns nothing. A wrong rate stays too, and so does a wrong slip, which
   can still support a late claim. Should these be correctable for three months, as claims are?
4. **A mistyped day on a phone claim is paid without a warning.** 19:00, 19:05 and 19:25 *the next day*
   makes her month 736.25 in place of 57.00. Should a conversation have a shorter limit than 48 hours?
5. **A call can go unpaid and never be listed as unclaimed.** Ann, on call, has a slip on 31 January at
   23:50, and her claim arrives at 00:20. January to April close, and she deletes the claim. May takes back
   59.40, but no month lists the slip, since January is too old to correct. She can still claim for it then.
6. **The limits allow more than a close can handle,** though far more than a real office has. With 50
   chaplains who each have 5,000 claims in January and again in February, January closes. February's report
   and close then get 503 on every try, after 5 s. Should README.md give a size?

Two oddities change nobody's pay:
- A conversation that begins in the minute that a visit does, for an earlier call, has its own `visit_id`.
  By NOTES.md it could be read as joining that visit.
- Until December has terms, January's preview ignores a visit that began on 31 December, and can show a
  second minimum. January can't close until December has, and its figures are right by then.
