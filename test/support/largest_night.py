"""Plans and approves the largest night there can be on the built server, and then restarts it.
Then its leader fills the coming year with that night, and is disabled. Before that, they
report as many turtles as tonight takes."""
import re
import sys
import tempfile
import time
from datetime import date, timedelta
from urllib import error

from built_server import ADMIN, LOGIN, call, date_of_tonight, server

LEADER = {**LOGIN, "email": "ana@example.com"}
YEAR = [str(date.today() + timedelta(days=days)) for days in range(2, 364)]
NIGHT = YEAR[0]


def invite_leader(log):
    call("people/invite", name="Ana", email=LEADER["email"], role="leader")
    for _ in range(300):
        with open(log.name) as printed:
            if link := re.search(r"/reset#([\w.-]+)", printed.read()):
                return call("reset/set_password", code=link[1], password=LEADER["password"])
        time.sleep(0.1)
    sys.exit("No invitation was printed.")


def plan_largest_night():
    beach = {"name": "Larga", "first_marker": 1, "last_marker": 400, "spacing": 5, "landmarks": []}
    call("survey/describe", change={"was": None, "now": beach})
    terms = {"starts": "12:00", "ends": "11:59", "limit": 9}
    for i in range(0, len(YEAR), 31):
        call("nights/open", first=YEAR[i], count=len(YEAR[i:i + 31]), terms=terms)
    call("account/sign_in", **LEADER)
    stops = [{"id": i, "marker": 1 if i % 2 else 400, "rest": 5} for i in range(40)]
    for i in range(12):
        walk = {"team": f"Team {i}", "start": "13:00", "start_marker": 1, "pace": 6, "stops": stops}
        call("walks/add", date=NIGHT, walk=walk)


def is_refused(export, **arguments):
    try:
        call(export, **arguments)
    except error.HTTPError as refusal:
        return refusal.code == 400
    return False


def report_most_turtles(plan):
    tonight = date_of_tonight()
    call("nights/open", first=tonight, count=1, terms=plan["terms"])
    call("account/sign_in", **LEADER)
    walks = [{**planned["walk"], "start": "12:00"} for planned in plan["walks"]]
    ids = [call("walks/add", date=tonight, walk=walk) for walk in walks]
    for i in range(101):
        # A team reaches the next marker three seconds after it leaves a turtle.
        turtle = {"marker": 1 + i // 12, "pass": 1, "minute": i // 12, "minutes": 1}
        report = {"date": tonight, "id": ids[i % 12], "turtle": turtle}
        assert is_refused("turtles/report", **report) == (i == 100)

    latest = {"date": tonight, "id": ids[0], "seen": turtle}
    for minutes in [0, 241, 240]:
        assert is_refused("turtles/correct", **latest, minutes=minutes) == (minutes != 240)
    call("account/sign_in", **LOGIN)
    call("approvals/approve", seen=call("nights/plan", date=tonight))
    call("turtles/withdraw", **{**latest, "seen": {**turtle, "minutes": 240}})
    reported = call("nights/plan", date=tonight)
    assert len(reported["turtles"]) == 99 and "approval" in reported
    return reported


def fill_year_and_leave(plan):
    call("account/sign_in", **LEADER)
    for planned in plan["walks"]:
        call("walks/copy_to", date=NIGHT, id=planned["id"], seen=planned["walk"], targets=YEAR[1:])
    leader_id = call("account/me")["id"]
    call("account/sign_in", **LOGIN)
    count = call("people/count_coming_walks", id=leader_id)
    assert count == 12 * (len(YEAR) + 1)
    leaving = {"id": leader_id, "is_disabled": True}
    assert is_refused("people/set_disabled", **leaving, agreed={"up_to": count - 1})
    call("people/set_disabled", **leaving, agreed={"up_to": count})
    for night in YEAR:
        left = call("nights/plan", date=night)
        assert not left["walks"] and "approval" not in left


with tempfile.TemporaryDirectory() as data, tempfile.NamedTemporaryFile() as log:
    # It has to start with no coordinator, no mail and no data.
    with server(DATA=data):
        pass

    with server(log, DATA=data, SMTP="log", **ADMIN):
        call("account/sign_in", **LOGIN)
        invite_leader(log)
        plan_largest_night()
        call("account/sign_in", **LOGIN)
        call("approvals/approve", seen=call("nights/plan", date=NIGHT))
        approved = call("nights/plan", date=NIGHT)
        assert len(approved["walks"]) == 12 and approved["approval"]["by"] == "Coordinator"
        tonight = report_most_turtles(approved)

    with server(DATA=data):
        assert call("nights/plan", date=NIGHT) == approved
        assert call("nights/plan", date=tonight["date"]) == tonight
        fill_year_and_leave(approved)
        left = call("nights/plan", date=tonight["date"])
        assert not left["walks"] and len(left["turtles"]) == 99
