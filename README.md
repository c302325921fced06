# Chaplains' On-Call Claims

An HTTP service on Postgres for a chaplaincy office. It matches chaplains' callout claims to the duty
roster, accepted swaps and the switchboard's call slips, joins nearby calls into paid visits, and
works out each month's standby, callout and mileage pay. Late claims and corrections are settled as
arrears in the next pay. NOTES.md has the exact rules.

## Running it
Build it with `stet build`, which writes tmp/main. Then, with an empty Postgres 14 or later database
in DATABASE_URL:

    export ADMIN_TOKEN=$(openssl rand -hex 16)
    TIME_ZONE=Europe/London tmp/main &

ADMIN_TOKEN signs in as the first coordinator. No route can replace or revoke it, so to end it, change
the setting and restart. TIME_ZONE says when months begin, and is UTC if it isn't set. The server
listens on HOST and PORT, or 127.0.0.1:8080.

**Never run an earlier release on this database,** and stop every copy of one before you upgrade. It
would still start, but one from before phone claims would pay them as visits, with a minimum, and
could close a month at that.

This pays Ann for one night:

    api() { token=$1 path=$2; shift 2; curl -s "127.0.0.1:8080$path" -H "Authorization: Bearer $token" "$@"; }
    api $ADMIN_TOKEN /terms/2026-01 -X PUT --json '{"standby_per_hour": 3, "callout_per_hour": 30, "per_mile": 0.45, "minimum_minutes": 120}'
    api $ADMIN_TOKEN /accounts --json '{"name": "Ann", "role": "chaplain"}'
    ANN=$(api $ADMIN_TOKEN /accounts/2/token -X POST | cut -d'"' -f4)
    api $ADMIN_TOKEN /rotas --json '{"name": "Any faith"}'
    api $ADMIN_TOKEN /rotas/1/chaplains/2 -X PUT
    api $ADMIN_TOKEN /shifts --json '{"rota_id": 1, "chaplain_id": 2, "starts_at": "2026-01-05T17:00:00Z", "ends_at": "2026-01-06T09:00:00Z"}'
    api $ADMIN_TOKEN /slips --json '{"chaplain_id": 2, "called_at": "2026-01-05T23:00:00Z"}'
    api $ANN /claims --json '{"called_at": "2026-01-05T23:05:00Z", "arrived_at": "2026-01-05T23:30:00Z", "left_at": "2026-01-06T00:10:00Z", "miles": 12}'
    api $ADMIN_TOKEN /months/2026-01/close -X POST
    api $ANN /months/2026-01/statements/2

Her total is 107.40: 14 hours of standby, the two-hour minimum, and 12 miles.

She was called again that night, and it only comes to light after the close:

    api $ADMIN_TOKEN /slips --json '{"chaplain_id": 2, "called_at": "2026-01-06T04:00:00Z"}'
    api $ANN /claims --json '{"called_at": "2026-01-06T04:00:00Z", "arrived_at": "2026-01-06T04:30:00Z", "left_at": "2026-01-06T05:00:00Z", "miles": 12}'
    api $ANN /months/2026-02/statements/2

January still shows 107.40. February's `arrears` have an entry for 2026-01, and her `due` is 59.40:
another minimum and 12 miles, less two hours of standby.

**Only the last three closed months can be corrected.** A claim that arrived in one can be sent or
deleted, and a slip from one can be logged. Anything earlier gets 409 `too_late`. Arrears are in the
first open month, and become final when it closes. Pay each chaplain their `due`, which is the month's
own total plus its arrears. If that's negative, payroll recovers it, since it isn't carried forward.

### Claiming for a phone call
For a call that's dealt with by phone, send `"by_phone": true` and 0 `miles`. `arrived_at` and `left_at`
are when the conversation began and ended, and it gets 400 if they're over four hours apart. It needs a
slip and a shift, as any claim does:

    api $ADMIN_TOKEN /slips --json '{"chaplain_id": 2, "called_at": "2026-01-05T19:00:00Z"}'
    api $ANN /claims --json '{"called_at": "2026-01-05T19:00:00Z", "arrived_at": "2026-01-05T19:05:00Z", "left_at": "2026-01-05T19:25:00Z", "miles": 0, "by_phone": true}'

**It earns callout pay for the minutes of the conversation, with no minimum and no mileage.** Here that's
10.00 in place of 1.00 of standby, so her `due` for February rises to 68.40. The claim is shown with
`"by_phone": true`, and other claims are shown without that field.

A call has one claim, so a chaplain who talks and then comes in for the same call claims the visit. If
they've sent the phone claim already, they delete it first.

## Routes
An account is a `chaplain`, the `switchboard` or a `coordinator`. Times are RFC 3339, in whole
minutes, and one in a body gets 400 unless it's from 1970 to 9999 in UTC. Lists take `limit` and `after`.
A write can be retried safely under an `Idempotency-Key`.

| Route | Who | What |
|-|-|-|
| `GET /accounts`, `/rotas`, `/terms` | Anyone signed in | |
| `POST /accounts` | Coordinator | `name`, `role` |
| `POST`, `DELETE /accounts/:id/token` | Coordinator | Replaces or revokes a token |
| `PUT /terms/:month` | Coordinator | The rates and the minimum, from that month on |
| `POST /rotas` | Coordinator | `name`. A rota is one on-call list, such as a faith's |
| `PUT`, `DELETE /rotas/:id/chaplains/:chaplain_id` | Coordinator | Who may hold its shifts |
| `GET /shifts` | Anyone signed in | By `rota_id`, `chaplain_id`, `from`, `to` |
| `POST /shifts`, `DELETE /shifts/:id` | Coordinator | `rota_id`, `chaplain_id`, `starts_at`, `ends_at` |
| `POST /shifts/:id/split` | Its chaplain, coordinator | `at`. To swap or cancel a part of it |
| `GET /swaps` | Its chaplains, coordinator | By `status` |
| `POST /swaps` | Its chaplains, coordinator | `shift_id`, `to_chaplain_id`, and perhaps `return_shift_id` |
| `POST /swaps/:id/accept` | Its chaplains | |
| `POST /swaps/:id/decline` | Its chaplains, coordinator | |
| `GET /slips` | Its chaplain, switchboard, coordinator | By `chaplain_id`, `from`, `to` |
| `POST /slips`, `DELETE /slips/:id` | Switchboard, coordinator | `chaplain_id`, `called_at` |
| `POST /claims` | Chaplain | `called_at`, `arrived_at`, `left_at`, `miles`, and perhaps `by_phone` |
| `GET /claims`, `DELETE /claims/:id` | Its chaplain, coordinator | By `chaplain_id`, `from`, `to` |
| `GET /months/:month` | Coordinator | Pay and dues, unclaimed calls, unsupported claims, pending swaps and uncovered hours |
| `POST /months/:month/close` | Coordinator | Makes that report final, from 48 hours after the month ends |
| `GET /months/:month/statements/:chaplain_id` | That chaplain, coordinator | Their pay and arrears, call by call |

Coordinators hand out the tokens, so they can act as a chaplain, and accept a swap or claim for them.
The only sign is that the chaplain's own token stops working.

Each claim takes its nearest slip, which can turn down a true claim. With slips at 10:00 and 10:10,
and claims that say 10:08 and 10:18, the first takes 10:10 and the second has none. To mend that, the
chaplain deletes the claims and sends them again with their slips' times, which `GET /slips` shows.

Before you close a month, chase its `unclaimed_calls`, and mend its `unsupported_claims` and its
`unsupported_next_month`, which are the claims whose call came before the month's end and whose
chaplain arrived after it. **Have its `pending_swaps` accepted or declined too.** They don't stop the
close, but it ends them for good, and arrears can't move their pay afterward. The close also stops any
shift or swap from being added to the month. Slips and claims can still come late, and the first open
month lists any that newly need chasing, ahead of its own.

### How large an office can be
There's no limit on chaplains. **The largest office that's been seen to close has 100 chaplains, each with
5,000 supported claims a month,** for six months running (slow/largest_office.py). On a four-core machine
its slowest close took 38 s, and the server used 170 MB. Ten such chaplains take 4 s, and 500 with 30
claims a month take under 1 s. Eleven with the most claims and slips that the limits allow took 38 s.

A close starts again if a slip, a claim or another record is saved meanwhile. If that keeps happening, other
writes wait for up to 10 s while it runs alone. A close that takes longer than that, as it would for about
25 such chaplains, can get 503 instead. Send it again when the office is quiet.

A larger office takes longer in proportion. A report or a close has 10 minutes, and 1 GiB, which is mostly
for its lists to chase. Past that time the report gets 504 and the close 503, and past that memory they get
507 and 500. The month then stays open, with nothing saved, and no later one can close. Each chaplain's
statement can still be read. To go on, use a faster machine or raise those limits in src/months.stet.

## How sure it is
### Proved
The proofs are about working out pay from the records that are given, and not about whether an answer
comes in time. Loading the right records and terms, picking out each month's, and showing the answer are
only tested. So a record that was wrongly left out would break no proof.

Below, a call's time is its slip's. To *rework* a closed month is to work it out again from today's
records, and later months follow on from the reworked one.

**In every statement,** apart from its arrears and the late records that it lists (`draw_up`, in
src/statements.stet):
- Each paid claim has a slip within 15 minutes of it, for a call that came while the chaplain was on
  call. No other paid claim has that slip, and the last closed month didn't use it.
- A call within an earlier call's minimum never starts another, and no two minimums overlap. That
  goes for the month's own calls, and those of the last closed month.
- Each of the month's claims is either paid or listed as unsupported.
- A claim that was called before the month's end and arrived after it is in `unsupported_next_month`
  if no slip and shift could support it. Each claim there has its call or its slip before the month's
  end. That the list has all such claims that end up unsupported, and no others, is only tested.
- If either list says `not_on_call`, the chaplain was off duty at the time of the slip that it shows.
- Each amount is the month's rate times the minutes or miles, to the nearest penny.

**Also, when a month is closed,** and in a preview unless an earlier open month has claims. For other
previews these are only tested:
- Every minute on site, on the phone or in a minimum, for a paid claim, earns callout pay. Every other
  minute on call earns standby, and none earns both or is counted twice. That includes a visit or a
  conversation that began in the last closed month.
- Each call that the chaplain came in for either joins a visit, by the rules in NOTES.md, or gets the
  whole minimum that was in force on arrival. It earns its miles, less those already paid for its
  journey, and never below 0. A phone call never lengthens a visit or a journey.
- A journey's paid miles add up to exactly its largest supported claim's. That includes a journey that
  began in a closed month, unless an earlier release paid it short there. Finding its calls in the
  closed months is only tested.
- A claim is turned down for having no slip only if other claims took every slip near it.
- A visit that runs past a month's end is paid once for each minute, and the two months share no slip
  (`months_join_up`). That assumes that no claim outlasts a whole month.

**Of late records** (`reckon`, in src/arrears.stet):
- For a month that can still be corrected, its pay and all its arrears add up to exactly the reworked
  month's, in minutes, miles and money. Its latest entry of arrears has the reworked month's paid calls.
  That the reworked month is just what would have been paid on time is only tested.
- Of the open months, only the first has arrears.
- In each reworked month and the first open one, every claim is either paid or found to be unsupported.
  A paid one has a slip and a shift, and shares that slip with no other there or in the month before.
- In those months, a call within a minimum never starts another, even if the month before began it.
  Every minute on site, on the phone or in a minimum earns callout pay, every other minute on call earns
  standby, and none earns both.
- The first open month lists exactly the reworked months' unsupported claims, apart from those that the
  closed months last listed with the same reason and haven't paid since. That a claim is therefore
  listed whenever its pay is taken back is only tested.
- It lists exactly the slips that no claim takes and no closed month has listed, from the reworked months
  or less than 48 hours and 15 minutes before them. Finding what the month before them listed is only
  tested, and so is the order of both lists.

**Of single steps:**
- A claim takes the nearest free slip, and the earlier on a tie (src/matching.stet). That claims
  choose in order of arrival is only tested.
- A rota's gaps are exactly the minutes that none of its shifts cover (src/minutes.stet). The total of
  those minutes is only tested.
- A chaplain's acceptance counts only for themselves, and a swap's shifts are exchanged only when both
  have accepted (src/swaps.stet). That the acceptance is the real caller's is only tested.

### Checked on every paid call, as it's made or read back
- A phone claim has no minimum and no paid miles (`PaidCall`, in src/visits.stet).

### Checked by the database on every write
- A phone claim has 0 miles.
- A shift changes hands only by its latest agreed swap, so a swap can't be used twice. A swap is
  agreed only with both acceptances. Its shifts and chaplains can't be edited, and nor can its
  outcome. The database can't tell who recorded an acceptance.
- A swap that was proposed before one of its shifts began can't be agreed by an acceptance from after
  it began. The database takes the server's word for both times.
- A rota's shifts don't overlap.
- A month's statements are saved as it closes, with their arrears. Afterward none can be added, edited or deleted. That
  every chaplain gets one is only tested.
- A closed month's terms can't be added to, edited or deleted. Nor can a shift that began in it, apart
  from where it ends after that month.
- A closed month's claims and slips can't be edited. Outside the last three closed months, none can be
  added, and no claim deleted.
- A closed month's slip can't be deleted unless it came late, since the last close. The database takes
  the server's word for when it came. A slip that a closed month paid for can't be deleted.

### Only tested
- Loading records, saving a statement and reading it back, and adding up a `due` and a month's report.
  The server is compared with a minute-by-minute model (src/model.tests), from before a month closes
  until it's too old to correct.
- That a chaplain's dues add up to what the same records would have earned on time, for any order of
  calls, corrections and closes. NOTES.md has the one exception.
- That a chaplain with no phone claims is paid as before there were any, and that only phone claims are
  shown with `by_phone`.
- When a pending swap lapses, and how it's then listed. That a report has just the swaps that its close ends.
- That an upgrade leaves the months that are already closed as they were.
- That months close in order and no sooner than they may, time zones, and the limits on a claim.
  slow/late_claims.py gives one month the most claims that it can get.
- That a very busy office gets its report and closes (test/busy_office.py, and the scripts in slow/).
- Races, lost replies and crashes.
- That a slip or a claim can't name anyone.
- Who may see and change what, on every route. Scenes are also played with and without a claim or a
  call, and what other chaplains are sent has to be the same. They don't compare how long replies take.
  The roster and the terms aren't private, so a colleague's rostered standby can be worked out.
