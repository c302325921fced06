# Reviews
The owner has since decided the cases below. Cases 2, 4, 5, 6, 7 and 8 are mended, README.md warns of 11,
and the rest stay as they are.

## 2027-01-09, after phone claims (98055dd)
**No bug found.**

### What was tried
All of it was against the built server, on Postgres.
- 240 random histories of eight closes, in five time zones, with calls around each month's end. They had
  phone claims, late and deleted records, splits, swaps, changing terms and restarts. The dues matched a
  separate model's in 239. The other had a late slip next to a month too old to correct, which rule 10
  excepts, and was out by 0.27. Each close matched its preview, and no closed report changed.
- Odd names, times, miles, `by_phone` values, filters and pages. A stranger, another chaplain and the
  switchboard on routes that aren't theirs. Repeats under one key, and an offer left until its shift began.
- Two closes at once while eight chaplains claimed, a kill during a close, and a change of time zone.
  Nothing was lost or paid twice. Under that flood of writes a close can get 503, and works when sent again.
- 500 chaplains with 30 claims a month close in 0.4 s, and ten with 5,000 a month in 3.3 s.
- README.md's example, which gives the figures that it says.

### For the owner to decide
Each of these follows NOTES.md, but could hurt someone. They're in 2026, with README.md's terms, and Ann
holds 5 January 17:00 to 09:00. A claim's times are called, arrived and left.

1. **A phone claim can take a visit's slip.** Ann has a slip at 19:00, and claims 19:00, 19:40, 20:00 and
   12 miles, for 107.40. She also claims 19:10, 19:10, 19:15 by phone, for a call that wasn't logged. That
   began first, so it takes the slip, though the visit has the slip's exact time. She gets 50.25, and the
   visit is listed as `no_call_slip`. Logging the second slip or deleting the phone claim mends it. Should
   the claim that's nearest to a slip have it?
2. **Pay can be taken back with nothing listed to chase.** Her visit from 1 has no slip when January
   closes, and is listed. A late slip pays it 59.40 in February. In March she sends the phone claim from 1.
   March's arrears are -57.15, and it lists no unsupported claim, since January listed that one. The last
   ticket settled that a claim is listed once. Should that hold for one that has been paid since?
3. **A mistake in the roster or the terms can't be put right after the close.** Bob was called in on
   7 January, for a shift that was never entered. Once January has closed, adding the shift gets 409, so
   his claim stays `not_on_call` and earns nothing. A wrong rate stays too, and so does a wrong slip, which
   can still support a late claim. Should these be correctable for three months, as claims are?
4. **A mistyped day on a phone claim is paid without a warning.** 19:00, 19:05 and 19:25 *the next day*
   makes her month 736.25 in place of 57.00. Should a conversation have a shorter limit than 48 hours?
5. **A call can go unpaid and never be listed as unclaimed.** Ann, on call, has a slip on 31 January at
   23:50, and her claim arrives at 00:20. January to April close, and she deletes the claim. May takes back
   59.40, but no month lists the slip, since January is too old to correct. She can still claim for it then.
6. **The limits allow more than a close can handle,** though far more than a real office has. With 50
   chaplains who each have 5,000 claims in January and again in February, January closes. February's report
   and close then get 503 on every try, after 5 s. Should README.md give a size?

Two oddities change nobody's pay:
- A conversation that begins in the minute that a visit does, for an earlier call, has its own `visit_id`.
  By NOTES.md it could be read as joining that visit.
- Until December has terms, January's preview ignores a visit that began on 31 December, and can show a
  second minimum. January can't close until December has, and its figures are right by then.

## 2027-01-09, a second look (5f15e92)
**No bug found.**

### What was tried
This looked where the review above didn't, against the built server on Postgres.
- **Upgrades.** 300 random histories of eight closes, each begun on one of three earlier releases (dfbcfbc,
  ac13ddd and d285b74) and finished on this one. After each close on this one, a separate model agreed with
  the dues, with each paid call's slip, minimum and miles, and with the lists to chase. No closed report
  changed, and nothing was listed twice. The one difference is case 5 above, an unlisted slip from a month
  too old to correct. That came up in 59 histories, whose calls were all near a month's end.
- **Swaps that race.** Eight callers proposed, accepted, declined, split and cancelled through two copies of
  the server, across a close, while the database's connections were cut. About 800 swaps were agreed. Each
  had both acceptances, no retry made a second swap, and the roster and the standby pay followed from them.
- **Five years of an office** with 30 chaplains, six rotas and 21,912 claims. The total was right to the
  penny, and no close took over 0.1 s. A close that's repeated under its key gets the same report, or 409
  `already_done` if that's very large.
- **Eight months' starts in each of 598 time zones.** They matched Python's, apart from Morocco's and Western
  Sahara's. The program has newer zone data than Python had here, and that also moves December 2026 in Cuba.
- Shifts from 1970 to the year 9999, odd rates, huge ids, one key used by two chaplains, and a repeat with
  a revoked token. A name in a key, a field or a query didn't reach the log, and the key was stored as a hash.

### For the owner to decide
None of these breaks a rule in NOTES.md. They have the same terms and shift as the cases above.

7. **A close ends a pending swap for good, and the report doesn't warn of it.** Bob works Ann's night, and
   has no calls. She proposes the swap afterward, and he hasn't accepted by the close. The report shows
   nothing amiss, and pays her 48.00 and him 0.00. His acceptance then gets 409, and so does a new swap, so
   arrears can't mend it. Only `GET /swaps?status=pending` showed it, and README.md's advice on closing
   doesn't mention swaps. Should the report list the swaps that its close would end?
8. **A late slip can seem to mend a claim, and not.** Ann claims 16:55, 17:30, 18:00 and 12 miles, and January
   closes with it listed as `no_call_slip`. The switchboard then logs 16:55, just before her shift, and gets
   201. She's paid nothing for it, and February lists neither the claim nor the slip. The only reason that she
   ever sees is `no_call_slip`, which is no longer true. Should a claim be listed again if its reason changes?
9. **Terms that are set for the wrong month can't be removed.** Callout of 35 is put under 2026-09 by mistake,
   and then under 2026-06 as was meant. A rise to 40 from 2026-08 then lasts a month, and September goes back
   to 35. Setting 2026-09 again mends it, but only before that closes. Should an open month's terms be deletable?
10. **A second call that comes on the way in can earn a second minimum.** Ann claims 19:00, 19:30, 19:50 and
    12 miles. She's called again at 19:29, and comes back for it from 21:30 to 21:50, with 12 miles. Her month
    is 166.80. Had that call come at 19:30, it would be 121.80, and had she stayed for it, 107.40. Should a
    call between the first call and the arrival count as within its minimum?
11. **The release before phone claims still runs on this database, and pays them as visits.** Ann claims 19:00,
    19:05 and 19:25 by phone, for 57.00. If d285b74 is then started, or a copy of it is still running, it gives
    102.00, and can close January at that. This release takes back the 45.00 in February. Should the older
    one refuse to run, or README.md warn against going back?

These did as NOTES.md says, and the report shows their effect before the close: a true claim that loses its
slip to a nearer one, a swap in mid-shift that leaves the first chaplain's visit `not_on_call`, cancelling one
shift of an exchange, and a mistyped rota, which can't be removed and is uncovered in every month.
