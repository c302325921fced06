# Chaplains' On-Call Claims

This is an HTTP service that works out what a chaplaincy office owes its on-call chaplains each month.
The office keeps its duty roster here, the switchboard logs each call that it makes, and chaplains claim
for the calls that they answer. The service checks each claim against the roster and the log, and shows
the coordinator everyone's pay and anything that doesn't match. The coordinator then closes the month,
which makes its pay final. The data is kept in Postgres, and has nothing about anyone who was visited.

## The words that it uses
- A **rota** is one on-call list, such as a faith's. A **shift** is a time when one chaplain is on call
  for it, and the **roster** is all the shifts. A **swap** hands a shift to another chaplain, once both
  have accepted.
- A **slip** is the switchboard's record that it rang a chaplain at a certain minute.
- A **claim** is the chaplain's own record of that call. It says when they were called, when they arrived
  and left, and how many miles they traveled.
- A claim is **supported** if it has a slip of its own within 15 minutes of its call, and the chaplain was
  on call at the slip's time. Only supported claims are paid. A slip with no claim is an **unclaimed call**.
- **Standby** is the small hourly rate for being on call. **Callout** is the higher rate for attending,
  which is paid in its place. The **minimum** is the least time at that rate that a chaplain gets for
  coming in. The **terms** are those two rates, the minimum and the rate for a mile.
- A **visit** is one or more calls that share one minimum. A second call joins the visit if, for example,
  it comes while the first call's minimum is still running.
- A **journey** is one trip in, with all the calls that the chaplain attends before leaving. Its miles
  are paid once.
- A **statement** shows one chaplain's month, call by call, and a **report** shows the whole office's.
- **Arrears** are what a later month pays, or takes back, when a closed month's records are corrected. A
  chaplain's **due** is the month's own total plus its arrears.

NOTES.md has the rules that must always hold, and the finer points that this page leaves out.

## Starting the server
You need Stet, and the address of an empty database on Postgres 14 or later in DATABASE_URL. The examples
also use openssl, and curl 7.82 or later. This builds the server, starts it and waits until it's ready:

    stet build
    export ADMIN_TOKEN=$(openssl rand -hex 16)
    TIME_ZONE=Europe/London tmp/main &
    curl -s --retry 10 --retry-connrefused 127.0.0.1:8080/healthz

To try it without a database of your own, write `kit/bin/with-database tmp/main` in place of `tmp/main`.

ADMIN_TOKEN signs in as the first coordinator. No route can replace or revoke it, so to end it, change
the setting and restart. TIME_ZONE says when months begin, and is UTC if it isn't set. The server
listens on HOST and PORT, or 127.0.0.1:8080.

**Never run an earlier release on this database,** and stop every copy of one before you upgrade. It
would still start, but one from before phone claims would pay them as visits, with a minimum, and
could close a month at that.

## A month, from its roster to its close
These steps take January 2026 through to its close. Run them in order, in the shell that started the
server. The database is new, so the ids are the ones shown.

### 1. Set up the office
The coordinator sets the terms, which hold from that month on, and adds two chaplains and the switchboard.
Each is given a token to sign in with.

    api() { token=$1 route=$2; shift 2; curl -s "127.0.0.1:8080$route" -H "Authorization: Bearer $token" "$@"; echo; }
    api $ADMIN_TOKEN /terms/2026-01 -X PUT --json '{"standby_per_hour": 3, "callout_per_hour": 30, "per_mile": 0.45, "minimum_minutes": 120}'
    api $ADMIN_TOKEN /accounts --json '{"name": "Ann", "role": "chaplain"}'
    api $ADMIN_TOKEN /accounts --json '{"name": "Bob", "role": "chaplain"}'
    api $ADMIN_TOKEN /accounts --json '{"name": "Front desk", "role": "switchboard"}'
    ANN=$(api $ADMIN_TOKEN /accounts/2/token -X POST | cut -d'"' -f4)
    BOB=$(api $ADMIN_TOKEN /accounts/3/token -X POST | cut -d'"' -f4)
    DESK=$(api $ADMIN_TOKEN /accounts/4/token -X POST | cut -d'"' -f4)

Since coordinators hand out the tokens, they can act as a chaplain, and accept a swap or claim for them.
The only sign is that the chaplain's own token stops working.

### 2. Fill in the roster
Ann and Bob join a rota, and Ann is given two nights. She offers the second to Bob, and he accepts.

    api $ADMIN_TOKEN /rotas --json '{"name": "Any faith"}'
    api $ADMIN_TOKEN /rotas/1/chaplains/2 -X PUT
    api $ADMIN_TOKEN /rotas/1/chaplains/3 -X PUT
    api $ADMIN_TOKEN /shifts --json '{"rota_id": 1, "chaplain_id": 2, "starts_at": "2026-01-05T17:00:00Z", "ends_at": "2026-01-06T09:00:00Z"}'
    api $ADMIN_TOKEN /shifts --json '{"rota_id": 1, "chaplain_id": 2, "starts_at": "2026-01-06T17:00:00Z", "ends_at": "2026-01-07T09:00:00Z"}'
    api $ANN /swaps --json '{"shift_id": 2, "to_chaplain_id": 3}'
    api $BOB /swaps/1/accept -X POST

### 3. Log the calls, and claim for them
The switchboard rings Ann at 23:00. She comes in for 40 minutes, and claims afterward.

    api $DESK /slips --json '{"chaplain_id": 2, "called_at": "2026-01-05T23:00:00Z"}'
    api $ANN /claims --json '{"called_at": "2026-01-05T23:05:00Z", "arrived_at": "2026-01-05T23:30:00Z", "left_at": "2026-01-06T00:10:00Z", "miles": 12}'
    api $ANN /months/2026-01/statements/2

Her statement's total is 107.40. That's 42.00 for 14 hours of standby, 60.00 for the two-hour minimum and
5.40 for her miles.

### 4. Check the report before you close

    api $ADMIN_TOKEN /months/2026-01

Its `payments` show 107.40 for Ann and 48.00 for Bob, and `uncovered` shows the hours when nobody was on
call. It also has four lists to work through, which are all empty here. None of them stops the close.

- **Have the `pending_swaps` accepted or declined.** The close ends them for good, and arrears can't move
  their pay afterward.
- **Chase the `unclaimed_calls`,** by asking each chaplain for their claim.
- **Mend the `unsupported_claims`,** by logging the missing slip or putting the roster right. Do the roster
  now, since no shift or swap can be added to a closed month, and its terms can't be changed.
- **Mend those in `unsupported_next_month` too.** Their call came before the month's end and their chaplain
  arrived after it, so the missing slip or shift may belong in this month.

Each claim takes its nearest slip, which can turn down a true claim. With slips at 10:00 and 10:10,
and claims that say 10:08 and 10:18, the first takes 10:10 and the second has none. To mend that, the
chaplain deletes the claims and sends them again with their slips' times, which `GET /slips` shows.

### 5. Close the month
Months close in order, and each can close from 48 hours after its end.

    api $ADMIN_TOKEN /months/2026-01/close -X POST

The reply is the final report, whose total is 155.40. It never changes, and nor do the month's statements.
Pay each chaplain their `due`. If that's negative, payroll recovers it, since it isn't carried forward.

## Correcting a closed month
Ann was called again that night, and it only comes to light after the close:

    api $DESK /slips --json '{"chaplain_id": 2, "called_at": "2026-01-06T04:00:00Z"}'
    api $ANN /claims --json '{"called_at": "2026-01-06T04:00:00Z", "arrived_at": "2026-01-06T04:30:00Z", "left_at": "2026-01-06T05:00:00Z", "miles": 12}'
    api $ANN /months/2026-02/statements/2

January still shows 107.40. February's `arrears` have an entry for 2026-01, and her `due` is 59.40. That's
another minimum and 12 miles, less two hours of standby.

**Only the last three closed months can be corrected.** A claim that arrived in one can be sent or
deleted, and a slip from one can be logged. Anything earlier gets 409 `too_late`. Arrears are in the
first open month, and become final when it closes. That month also lists the closed months' slips and
claims that newly need chasing, ahead of its own.

## Claiming for a phone call
For a call that's dealt with by phone, send `"by_phone": true` and 0 `miles`. `arrived_at` and `left_at`
are when the conversation began and ended, and it gets 400 if they're over four hours apart. It needs a
slip and a shift, as any claim does:

    api $DESK /slips --json '{"chaplain_id": 2, "called_at": "2026-01-05T19:00:00Z"}'
    api $ANN /claims --json '{"called_at": "2026-01-05T19:00:00Z", "arrived_at": "2026-01-05T19:05:00Z", "left_at": "2026-01-05T19:25:00Z", "miles": 0, "by_phone": true}'
    api $ANN /months/2026-02/statements/2

**It earns callout pay for the minutes of the conversation, with no minimum and no mileage.** Here that's
10.00 in place of 1.00 of standby, so her `due` for February rises to 68.40. The claim is shown with
`"by_phone": true`, and other claims are shown without that field.

A call has one claim, so a chaplain who talks and then comes in for the same call claims the visit. If
they've sent the phone claim already, they delete it first.

## Routes
An account is a `chaplain`, the `switchboard` or a `coordinator`. Times are RFC 3339, in whole
minutes, and one in a body gets 400 unless it's from 1970 to 9999 in UTC. Lists take `limit` and `after`.
A write can be retried safely under an `Idempotency-Key`. A close that's repeated under its key gets the
same report, or 409 `already_done` if that's very large.

| Route | Who | What |
|-|-|-|
| `GET /accounts`, `/rotas`, `/terms` | Anyone signed in | |
| `POST /accounts` | Coordinator | `name`, `role` |
| `POST`, `DELETE /accounts/:id/token` | Coordinator | Replaces or revokes a token |
| `PUT /terms/:month` | Coordinator | The rates and the minimum, from that month on |
| `POST /rotas` | Coordinator | `name`. A rota is one on-call list, such as a faith's |
| `PUT`, `DELETE /rotas/:id/chaplains/:chaplain_id` | Coordinator | Who may hold its shifts |
| `GET /shifts` | Anyone signed in | By `rota_id`, `chaplain_id`, `from`, `to` |
| `POST /shifts`, `DELETE /shifts/:id` | Coordinator | `rota_id`, `chaplain_id`, `starts_at`, `ends_at` |
| `POST /shifts/:id/split` | Its chaplain, coordinator | `at`. To swap or cancel a part of it |
| `GET /swaps` | Its chaplains, coordinator | By `status` |
| `POST /swaps` | Its chaplains, coordinator | `shift_id`, `to_chaplain_id`, and perhaps `return_shift_id` |
| `POST /swaps/:id/accept` | Its chaplains | |
| `POST /swaps/:id/decline` | Its chaplains, coordinator | |
| `GET /slips` | Its chaplain, switchboard, coordinator | By `chaplain_id`, `from`, `to` |
| `POST /slips`, `DELETE /slips/:id` | Switchboard, coordinator | `chaplain_id`, `called_at` |
| `POST /claims` | Chaplain | `called_at`, `arrived_at`, `left_at`, `miles`, and perhaps `by_phone` |
| `GET /claims`, `DELETE /claims/:id` | Its chaplain, coordinator | By `chaplain_id`, `from`, `to` |
| `GET /months/:month` | Coordinator | Pay and dues, unclaimed calls, unsupported claims, pending swaps and uncovered hours |
| `POST /months/:month/close` | Coordinator | Makes that report final, from 48 hours after the month ends |
| `GET /months/:month/statements/:chaplain_id` | That chaplain, coordinator | Their pay and arrears, call by call |

## How large an office can be
There's no limit on chaplains. **The largest office that's been seen to close has 100 chaplains, each with
5,000 supported claims a month,** for six months running (slow/largest_office.py). On a four-core machine
its slowest close took 38 s, and the server used 170 MB. Ten such chaplains take 4 s, and 500 with 30
claims a month take under 1 s. Eleven with the most claims and slips that the limits allow took 38 s.

A close starts again if a slip, a claim or another record is saved meanwhile. If that keeps happening, other
writes wait for up to 10 s while it runs alone. A close that takes longer than that, as it would for about
25 such chaplains, can get 503 instead. Send it again when the office is quiet.

A larger office takes longer in proportion. A report or a close has 10 minutes, and 1 GiB, which is mostly
for its lists to chase. Past that time the report gets 504 and the close 503, and past that memory they get
507 and 500. The month then stays open, with nothing saved, and no later one can close. Each chaplain's
statement can still be read. To go on, use a faster machine or raise those limits in src/months.stet.

## What is proved, and what is only tested
A proved rule holds for any records at all, and a tested one has only been tried on examples. The proofs
are about working out pay from the records that they're given. **Loading the right records and terms,
picking out each month's, saving the answer and showing it are only tested.** So a record that was wrongly
left out would break no proof. Nor do the proofs say that an answer comes in time.

Below, the time of a call is the time on its slip.

### Proved of a month's own pay
These hold in every statement, leaving aside its arrears and the late records that it lists:
- A claim is paid only if it has a slip within 15 minutes of its call, and the chaplain was on call then.
  No other paid claim has that slip, and the last closed month didn't use it.
- No claim is lost. Each of the month's claims is either paid or listed as unsupported.
- If a claim is turned down as `not_on_call`, the chaplain really was off duty at the time of its slip.
- A call that comes within an earlier call's minimum never starts another, and no two minimums overlap.
  That's so even if the earlier call was in the last closed month.
- Each amount is the month's rate times the minutes or miles, to the nearest penny.
- If a chaplain was called before the month's end and arrived after it, and no slip and shift could support
  the claim, it's in `unsupported_next_month`. Each claim in that list has its call or its slip before the
  month's end, and its `not_on_call` is true too. That the list has all such claims that end up
  unsupported, and no others, is only tested.

These hold whenever a month is closed. They also hold while it's open, unless the chaplain has claims in
an earlier month that's still open, and then they're only tested:
- Every minute that a paid claim spends on site, on the phone or in a minimum earns callout pay. Every
  other minute on call earns standby. No minute earns both, or is counted twice, even if its visit or
  conversation began in the last closed month.
- Each paid call that the chaplain came in for either joins a visit, by the rules in NOTES.md, or gets the
  whole minimum that was in force on arrival. It earns its miles, less those already paid for its
  journey, and never below 0. A phone call never lengthens a visit or a journey.
- A journey is paid exactly the miles of its largest supported claim. That's so even if it began in a
  closed month, unless an earlier release paid it short there. Finding its calls in the closed months is
  only tested.
- A claim is turned down for having no slip only if other claims took every slip near it.
- A visit that runs past a month's end is paid once for each minute, and the two months never pay for the
  same slip. This assumes that no claim outlasts a whole month.

### Proved of corrections
To find arrears, the service *reworks* each month that can still be corrected, which means that it works
the month out again from today's records. Later months then follow on from the reworked one.
- What such a month paid, and all its arrears since, add up to exactly what the reworked month pays, in
  minutes, miles and money. Its latest entry of arrears shows the reworked month's paid calls. That the
  reworked month is just what would have been paid on time is only tested.
- Of the open months, only the first has arrears.
- The main rules of pay hold in each reworked month, and in the first open one. Every claim is either paid
  or found to be unsupported. A paid claim has a slip and a shift, and shares that slip with no other paid
  there or in the month before. A call within a minimum never starts another, even if the month before began
  it. Every minute on site, on the phone or in a minimum earns callout pay, every other minute on call earns
  standby, and none earns both.
- The first open month lists exactly the claims that are unsupported in the reworked months, apart from
  those that the closed months last listed with the same reason and haven't paid since. That a claim is
  therefore listed whenever its pay is taken back is only tested.
- It also lists exactly the slips that no claim takes and no closed month has listed, if they're from the
  reworked months or less than 48 hours and 15 minutes before them. Finding what the month before those
  listed is only tested, and so is the order of both lists.

### Proved of matching, cover and swaps
- A claim takes the nearest slip that's still free, and the earlier one on a tie. That claims choose in
  order of arrival is only tested.
- A rota's gaps are exactly the minutes that none of its shifts cover. The total of those minutes is only
  tested.
- A chaplain's acceptance of a swap counts only for themselves, and its shifts are exchanged only when both
  have accepted. That the acceptance really comes from that chaplain is only tested.

### Checked as it runs
These aren't proved, but a change that would break one is stopped. The server checks every paid phone
claim, as it's worked out or read back, for having no minimum and no paid miles. The database checks the
rest on every write:
- A phone claim has 0 miles.
- A rota's shifts don't overlap.
- A shift changes hands only by its latest agreed swap, so a swap can't be used twice. A swap is
  agreed only with both acceptances. Its shifts and chaplains can't be edited, and nor can its
  outcome. The database can't tell who recorded an acceptance.
- A swap that was proposed before one of its shifts began can't be agreed by an acceptance from after
  it began. The database takes the server's word for both times.
- A month's statements are saved as it closes, with their arrears. Afterward none can be added, edited or
  deleted. That every chaplain gets one is only tested.
- A closed month's terms can't be added to, edited or deleted. Nor can a shift that began in it, apart
  from where it ends after that month.
- A closed month's claims and slips can't be edited. Outside the last three closed months, none can be
  added, and no claim deleted.
- A closed month's slip can't be deleted unless it came late, since the last close. The database takes
  the server's word for when it came. A slip that a closed month paid for can't be deleted.

### Only tested
- The whole server, with its loading, saving and adding up of dues and reports, is compared with a separate
  model that counts single minutes. That goes from before a month closes until it's too old to correct.
- A chaplain's dues add up to what the same records would have earned on time, in whatever order the calls,
  corrections and closes come. NOTES.md has the one exception.
- Phone claims don't change what's paid to a chaplain who has none, and only they are shown with `by_phone`.
- A pending swap lapses when it should and is then listed as lapsed, and a report has just the swaps that
  its close ends.
- An upgrade leaves the months that are already closed as they were.
- Months close in order, no sooner than they may, and by the office's time zone. A claim keeps to its limits.
- A very busy office gets its report and closes, and so does a month with the most claims that it can get.
- Requests that race, replies that are lost and crashes leave the records right.
- A slip or a claim can't name anyone.
- Every route lets people see and change only what they may. The tests also run with and without a claim or
  a call, and what other chaplains are sent has to be the same. They don't compare how long replies take.
  The roster and the terms aren't private, so a colleague's rostered standby can be worked out.

## Working on it
`stet prove --thorough` checks the proofs, and `stet test --thorough --scripts` runs the tests. The scripts
in slow/ are run by hand, and each says how. AGENTS.md says where things are in the code.
