"""Starts the built server and calls it, for the scripts here and in slow/. It isn't a test itself."""
import http.client
import json
import os
import subprocess
import time
from datetime import datetime, timedelta, timezone

ADMIN = "the admin's token for this script"
MONTH_MINUTES = 31 * 24 * 60


def with_server(scene):
    with open("server.log", "w") as log:
        server = subprocess.Popen([os.environ["PROGRAM"]], env={**os.environ, "ADMIN_TOKEN": ADMIN}, stderr=log)
        try:
            wait_until_up()
            scene()
        finally:
            server.terminate()
            server.wait()


def wait_until_up():
    for _ in range(300):
        try:
            return call(ADMIN, "GET", "/terms")
        except ConnectionError:
            time.sleep(0.1)
    raise SystemExit("the server didn't start")


def call(token, method, path, body=None):
    connection = http.client.HTTPConnection("127.0.0.1", int(os.environ["PORT"]), timeout=600)
    headers = {"authorization": f"Bearer {token}", "content-type": "application/json"}
    connection.request(method, path, body and json.dumps(body), headers)
    reply = connection.getresponse()
    text = reply.read()
    connection.close()
    assert reply.status < 300, (method, path, reply.status, text)
    return json.loads(text) if text else None


def timed(method, path):
    began = time.monotonic()
    reply = call(ADMIN, method, path)
    print(f"{method} {path} took {time.monotonic() - began:.2f} s")
    return reply


def sql(statement):
    subprocess.run(["psql", "-qX", os.environ["DATABASE_URL"], "-c", statement], check=True)


def at(minute):
    """Scripts count minutes from the start of 2024."""
    return (datetime(2024, 1, 1, tzinfo=timezone.utc) + timedelta(minutes=minute)).isoformat()


def set_terms(per_mile, minimum_minutes):
    rates = {"standby_per_hour": 3, "callout_per_hour": 30, "per_mile": per_mile}
    call(ADMIN, "PUT", "/terms/2024-01", {**rates, "minimum_minutes": minimum_minutes})


def add_chaplain(number, on_call_until=MONTH_MINUTES):
    id = call(ADMIN, "POST", "/accounts", {"name": f"Chaplain {number}", "role": "chaplain"})["id"]
    rota = call(ADMIN, "POST", "/rotas", {"name": f"Rota {number}"})["id"]
    call(ADMIN, "PUT", f"/rotas/{rota}/chaplains/{id}")
    shift = {"rota_id": rota, "chaplain_id": id, "starts_at": at(0), "ends_at": at(on_call_until)}
    call(ADMIN, "POST", "/shifts", shift)
    return id, call(ADMIN, "POST", f"/accounts/{id}/token")["token"]


def call_out(chaplain, minute, stay=5, miles=2, **rest):
    id, token = chaplain
    call(ADMIN, "POST", "/slips", {"chaplain_id": id, "called_at": at(minute)})
    times = {"called_at": at(minute), "arrived_at": at(minute), "left_at": at(minute + stay)}
    call(token, "POST", "/claims", {**times, "miles": miles, **rest})


def report_and_close(month):
    preview = timed("GET", f"/months/{month}")
    closed = timed("POST", f"/months/{month}/close")
    assert closed == timed("GET", f"/months/{month}") == {**preview, "closed_at": closed["closed_at"]}
    return closed
