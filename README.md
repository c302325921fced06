# Chaplains' On-Call Claims

An HTTP service on Postgres for a chaplaincy office. It matches chaplains' callout claims to the duty
roster, accepted swaps and the switchboard's call slips, joins nearby calls into paid visits, and
works out each month's standby, callout and mileage pay. NOTES.md has the exact rules.

## Running it
Build it with `stet build`, which writes tmp/main. Then, with an empty Postgres 14 or later database
in DATABASE_URL:

    export ADMIN_TOKEN=$(openssl rand -hex 16)
    TIME_ZONE=Europe/London tmp/main &

ADMIN_TOKEN signs in as the first coordinator. TIME_ZONE says when months begin, and is UTC if it
isn't set. It listens on HOST and PORT, or 127.0.0.1:8080. This pays Ann for one night:

    api() { token=$1 path=$2; shift 2; curl -s "127.0.0.1:8080$path" -H "Authorization: Bearer $token" "$@"; }
    api $ADMIN_TOKEN /terms/2026-01 -X PUT --json '{"standby_per_hour": 3, "callout_per_hour": 30, "per_mile": 0.45, "minimum_minutes": 120}'
    api $ADMIN_TOKEN /accounts --json '{"name": "Ann", "role": "chaplain"}'
    ANN=$(api $ADMIN_TOKEN /accounts/2/token -X POST | cut -d'"' -f4)
    api $ADMIN_TOKEN /rotas --json '{"name": "Any faith"}'
    api $ADMIN_TOKEN /rotas/1/chaplains/2 -X PUT
    api $ADMIN_TOKEN /shifts --json '{"rota_id": 1, "chaplain_id": 2, "starts_at": "2026-01-05T17:00:00Z", "ends_at": "2026-01-06T09:00:00Z"}'
    api $ADMIN_TOKEN /slips --json '{"chaplain_id": 2, "called_at": "2026-01-05T23:00:00Z"}'
    api $ANN /claims --json '{"called_at": "2026-01-05T23:05:00Z", "arrived_at": "2026-01-05T23:30:00Z", "left_at": "2026-01-06T00:10:00Z", "miles": 12}'
    api $ADMIN_TOKEN /months/2026-01/close -X POST
    api $ANN /months/2026-01/statements/2

Her total is 107.40: 14 hours of standby, the two-hour minimum, and 12 miles.

## Routes
An account is a `chaplain`, the `switchboard` or a `coordinator`. Times are RFC 3339, in whole
minutes. Lists take `limit` and `after`. A write can be retried safely under an `Idempotency-Key`.

| Route | Who | What |
|-|-|-|
| `GET /accounts`, `/rotas`, `/terms` | Anyone signed in | |
| `POST /accounts` | Coordinator | `name`, `role` |
| `POST`, `DELETE /accounts/:id/token` | Coordinator | Replaces or revokes a token |
| `PUT /terms/:month` | Coordinator | The rates and the minimum, from that month on |
| `POST /rotas` | Coordinator | `name`. A rota is one on-call list, such as a faith's |
| `PUT`, `DELETE /rotas/:id/chaplains/:chaplain_id` | Coordinator | Who may hold its shifts |
| `GET /shifts` | Anyone signed in | By `rota_id`, `chaplain_id`, `from`, `to` |
| `POST /shifts`, `DELETE /shifts/:id` | Coordinator | `rota_id`, `chaplain_id`, `starts_at`, `ends_at` |
| `POST /shifts/:id/split` | Its chaplain, coordinator | `at`. To swap or cancel a part of it |
| `GET /swaps` | Its chaplains, coordinator | By `status` |
| `POST /swaps` | Its chaplains, coordinator | `shift_id`, `to_chaplain_id`, and perhaps `return_shift_id` |
| `POST /swaps/:id/accept` | Its chaplains | |
| `POST /swaps/:id/decline` | Its chaplains, coordinator | |
| `GET /slips` | Its chaplain, switchboard, coordinator | By `chaplain_id`, `from`, `to` |
| `POST /slips`, `DELETE /slips/:id` | Switchboard, coordinator | `chaplain_id`, `called_at` |
| `POST /claims` | Chaplain | `called_at`, `arrived_at`, `left_at`, `miles` |
| `GET /claims`, `DELETE /claims/:id` | Its chaplain, coordinator | By `chaplain_id`, `from`, `to` |
| `GET /months/:month` | Coordinator | Pay, unclaimed calls, unsupported claims and uncovered hours |
| `POST /months/:month/close` | Coordinator | Makes that report final |
| `GET /months/:month/statements/:chaplain_id` | That chaplain, coordinator | Their pay, call by call |

## How sure it is
**Proved,** of the function that makes each decision, for any records that it's given:
- A claim is supported only by a slip within 15 minutes of it, for a call that came while the
  chaplain was on call. No slip supports two claims. A claim is turned down only if no such slip is
  free, or if the slip that it was matched to came while they were off duty (src/matching.stet).
- A second call within an earlier call's minimum never starts another, and no two minimums overlap.
  A call that's separate from all earlier ones gets the full minimum (src/visits.stet).
- Every minute on site or in a minimum earns callout pay, every other minute on call earns standby,
  and no minute earns both or is counted twice. Each amount is its rate times the minutes or miles,
  to the nearest penny (src/pay.stet).
- A rota's gaps are exactly the minutes that none of its shifts cover (src/minutes.stet).
- A chaplain's acceptance counts only for themselves, and the step that exchanges a swap's shifts is
  only reached with both acceptances (src/swaps.stet).

**Checked by the database on every write:** a shift changes hands only by a swap that both have
accepted, and a rota's shifts don't overlap. A closed month's saved figures can't be edited or
deleted. No shift in it can be added, cancelled or swapped, and no slip, claim or terms added or deleted.

**Only tested:** loading the right records and passing them from one of those steps to the next,
carrying a visit or a used slip past a closed month, choosing the nearest slip, listing unclaimed
calls, time zones, who may see what, and that a claim can't name anyone. Statements are compared
with a minute-by-minute model, and the server is tested with races, lost replies and crashes.
