"""Plans and approves the largest night there can be on the built server, and then restarts it."""
import contextlib
import json
import os
import socket
import subprocess
import sys
import tempfile
import time
from datetime import date, timedelta
from urllib import request

LOGIN = {"email": "marta@example.com", "password": "a long test password"}
NIGHT = str(date.today() + timedelta(days=2))

with socket.create_server(("127.0.0.1", 0)) as probe:
    PORT = probe.getsockname()[1]

SITE = f"http://127.0.0.1:{PORT}"
browser = request.build_opener(request.ProxyHandler({}), request.HTTPCookieProcessor())


def call(export, **arguments):
    headers = {"content-type": "application/json", "origin": SITE}
    sent = request.Request(f"{SITE}/_calls/{export}", json.dumps(arguments).encode(), headers)
    with browser.open(sent, timeout=30) as reply:
        return json.loads(reply.read() or "null")


def wait_until_serving():
    for _ in range(300):
        with contextlib.suppress(OSError):
            return browser.open(f"{SITE}/healthz", timeout=5).close()
        time.sleep(0.1)
    sys.exit("The server didn't start.")


@contextlib.contextmanager
def server(**settings):
    process = subprocess.Popen([sys.argv[1]], env={**os.environ, "PORT": str(PORT), **settings})
    try:
        wait_until_serving()
        yield
    finally:
        process.kill()
        process.wait()


def plan_largest_night():
    beach = {"name": "Larga", "first_marker": 1, "last_marker": 400, "spacing": 5, "landmarks": []}
    call("survey/describe", change={"was": None, "now": beach})
    call("nights/open", first=NIGHT, count=31, terms={"starts": "12:00", "ends": "11:59", "limit": 9})
    stops = [{"id": i, "marker": 1 if i % 2 else 400, "rest": 5} for i in range(40)]
    for i in range(12):
        walk = {"team": f"Team {i}", "start": "13:00", "start_marker": 1, "pace": 6, "stops": stops}
        call("walks/add", date=NIGHT, walk=walk)


with tempfile.TemporaryDirectory() as data:
    # It has to start with no coordinator, no mail and no data.
    with server(DATA=data):
        pass

    with server(DATA=data, ADMIN_EMAIL=LOGIN["email"], ADMIN_PASSWORD=LOGIN["password"]):
        call("account/sign_in", **LOGIN)
        plan_largest_night()
        call("approvals/approve", seen=call("nights/plan", date=NIGHT))
        approved = call("nights/plan", date=NIGHT)
        assert len(approved["walks"]) == 12 and approved["approval"]["by"] == "Coordinator"

    with server(DATA=data):
        assert call("nights/plan", date=NIGHT) == approved
