"""Reads every pixel of red light in Chromium, with emoji in the names. To keep the pictures, set
PICTURES to a folder."""
import os
import tempfile
from pathlib import Path

from built_server import ADMIN, LOGIN, SITE, call, cookies, date_of_tonight, server
from chromium import open_tab, pixels

# A plain emoji, a flag, a keycap, a skin tone, a joined one, and a symbol that asks for color.
EMOJI = "⚪🇨🇷1️⃣👍🏻🧑‍🔬☀️"

faults = []


def look(tab, name):
    picture = tab.screenshot()
    if folder := os.environ.get("PICTURES"):
        Path(folder, f"{name}.png").write_bytes(picture)
    return pixels(picture)


def check_red(tab, name):
    shown = look(tab, name)
    if count := sum(1 for _, green, blue in shown if green or blue):
        faults.append(f"{name}: {count} pixels have green or blue")
    if sum(1 for red, _, _ in shown if red > 200) < 500:
        faults.append(f"{name}: there's too little red to read")


def plan_tonight():
    landmarks = [
        {"id": 1, "marker": 0, "name": "Station 🏠"},
        {"id": 2, "marker": 10, "name": "White post ⚪"},
    ]
    beach = {"name": "Baula", "first_marker": 0, "last_marker": 10, "spacing": 100}
    call("survey/describe", change={"was": None, "now": {**beach, "landmarks": landmarks}})
    tonight = date_of_tonight()
    call("nights/open", first=tonight, count=1, terms={"starts": "12:00", "ends": "11:59", "limit": 60})
    return tonight


def open_timetable(tab, tonight, team):
    stops = [{"id": 1, "marker": 10, "rest": 10}, {"id": 2, "marker": 0, "rest": 0}]
    walk = {"team": team, "start": "12:00", "start_marker": 0, "pace": 3, "stops": stops}
    walk_id = call("walks/add", date=tonight, walk=walk)
    tab.send("Page.navigate", url=f"{SITE}/nights/{tonight}/walks/{walk_id}?light=red")
    tab.until("document.querySelector('dialog:modal')")
    tab.wait_for(team)
    return {"date": tonight, "id": walk_id, "seen": walk}


def check_names(tab, tonight):
    open_timetable(tab, tonight, "Norte 🐢")
    check_red(tab, "timetable")
    tab.click("Report a turtle")
    tab.wait_for("A turtle for Norte")
    check_red(tab, "report")
    tab.click("Cancel")

    # Nothing else below the page's header is green. This also shows that there's a font for emoji.
    tab.click("Leave red light")
    tab.until("!document.querySelector('.red-light')")
    below_header = look(tab, "white light")[390 * 60:]
    if not any(green > red + 10 and green > blue + 60 for red, green, blue in below_header):
        faults.append("white light: no emoji is green")


def check_selected_too(tab, name):
    check_red(tab, name)
    tab.run("document.execCommand('selectAll')")
    check_red(tab, f"{name}, selected")
    tab.run("getSelection().collapseToEnd()")


def type_emoji(tab, field):
    tab.run(f"document.querySelector('dialog [name={field}]').focus()")
    tab.send("Input.insertText", text=EMOJI)


def set_signal(tab, has_signal):
    speeds = {"latency": 0, "downloadThroughput": -1, "uploadThroughput": -1}
    tab.send("Network.emulateNetworkConditions", offline=not has_signal, **speeds)


def check_all_that_can_show(tab, tonight):
    planned = open_timetable(tab, tonight, f"Sur {EMOJI}")
    check_selected_too(tab, "every kind of emoji")
    tab.click("Report a turtle")
    tab.click("Report")
    tab.click("Withdraw")
    tab.wait_for("Withdraw her")
    check_selected_too(tab, "question")
    tab.click("Cancel")

    tab.click("Correct")
    type_emoji(tab, "minutes")
    tab.click("Save")
    tab.wait_for("Enter a whole number.")
    check_selected_too(tab, "mistake")

    # The form goes with its walk, and a notice quotes what was typed in it.
    call("walks/remove", **planned)
    tab.wait_for("That walk has been removed.")
    tab.wait_for(EMOJI)
    check_selected_too(tab, "notice")

    tab.send("Network.clearBrowserCookies")
    set_signal(tab, False)
    set_signal(tab, True)
    tab.wait_for("Your session has ended.")
    type_emoji(tab, "email")
    check_selected_too(tab, "signing in again")


with tempfile.TemporaryDirectory() as data, server(DATA=data, **ADMIN), open_tab() as tab:
    call("account/sign_in", **LOGIN)
    for cookie in cookies:
        tab.send("Network.setCookie", url=SITE, name=cookie.name, value=cookie.value)
    tonight = plan_tonight()
    check_names(tab, tonight)
    check_all_that_can_show(tab, tonight)

assert not faults, "\n".join(faults)
