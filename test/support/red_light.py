"""Reads every pixel of red light in Chromium, with emoji in the names. To keep the pictures, set
PICTURES to a folder."""
import os
import tempfile
from pathlib import Path

from built_server import ADMIN, LOGIN, SITE, call, cookies, date_of_tonight, server
from chromium import open_tab, pixels

faults = []


def look(tab, name):
    picture = tab.screenshot()
    if folder := os.environ.get("PICTURES"):
        Path(folder, f"{name}.png").write_bytes(picture)
    return pixels(picture)


def check_red(tab, name):
    shown = look(tab, name)
    if count := sum(1 for _, green, blue in shown if green or blue):
        faults.append(f"{name}: {count} pixels have green or blue")
    if sum(1 for red, _, _ in shown if red > 200) < 500:
        faults.append(f"{name}: there's too little red to read")


def plan_tonight():
    landmarks = [
        {"id": 1, "marker": 0, "name": "Station 🏠"},
        {"id": 2, "marker": 10, "name": "White post ⚪"},
    ]
    beach = {"name": "Baula", "first_marker": 0, "last_marker": 10, "spacing": 100}
    call("survey/describe", change={"was": None, "now": {**beach, "landmarks": landmarks}})
    tonight = date_of_tonight()
    call("nights/open", first=tonight, count=1, terms={"starts": "12:00", "ends": "11:59", "limit": 60})
    return tonight


def open_timetable(tab, tonight, team):
    stops = [{"id": 1, "marker": 10, "rest": 10}, {"id": 2, "marker": 0, "rest": 0}]
    walk = {"team": team, "start": "12:00", "start_marker": 0, "pace": 3, "stops": stops}
    walk_id = call("walks/add", date=tonight, walk=walk)
    tab.send("Page.navigate", url=f"{SITE}/nights/{tonight}/walks/{walk_id}?light=red")
    tab.until("document.querySelector('dialog:modal')")
    tab.wait_for(team)


def check_names(tab, tonight):
    open_timetable(tab, tonight, "Norte 🐢")
    check_red(tab, "timetable")
    tab.click("Report a turtle")
    tab.wait_for("A turtle for Norte")
    check_red(tab, "report")
    tab.click("Cancel")

    # The rest of the screen is blue and gray. Without a font for emoji, this would show nothing.
    tab.click("Leave red light")
    tab.until("!document.querySelector('.red-light')")
    if not any(green > max(red, blue) + 40 for red, green, blue in look(tab, "white light")):
        faults.append("white light: the turtle isn't green")


with tempfile.TemporaryDirectory() as data, server(DATA=data, **ADMIN), open_tab() as tab:
    call("account/sign_in", **LOGIN)
    for cookie in cookies:
        tab.send("Network.setCookie", url=SITE, name=cookie.name, value=cookie.value)
    tonight = plan_tonight()
    check_names(tab, tonight)

assert not faults, "\n".join(faults)
