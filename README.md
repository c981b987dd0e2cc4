# Night Beach Patrols

A patrol plan for a turtle beach. Leaders plan their teams' walks, and a chart of distance against time shades every gap in which a turtle could come ashore, nest and leave unseen. A leader can preview an earlier or later start, copy a walk to other nights, and take its timetable onto the beach in red light. The coordinator sets each night's hours and limit, and approves it. NOTES.md has the rules and the open questions.

## Starting it

    ADMIN_EMAIL=you@example.com ADMIN_PASSWORD='a long password' stet run --watch

Sign in at http://127.0.0.1:8081 with those, describe the beach and open some nights. Then invite people, or let in those who have created an account. Until mail is set up, their links and codes are printed. A coordinator can demote or disable any other.

To check it, run `stet prove --thorough` and `stet test --thorough --scripts`. The tests need Node 22.15 or later, Python 3 and Chromium.

## What's proved, and what's tested

Proved for every mutation, in src/state.stet:
- Only a leader or a coordinator saves a walk, and only their own. Only its leader or a coordinator removes one.
- Any change to a night's walks, hours, limit or beach leaves it unapproved.
- Only a coordinator describes the beach, or opens, sets, cancels or approves a night.
- The plan of a night that has ended never changes. Working out when it ends, in Costa Rica's time, is only tested.

Proved for every input, in share/coverage.stet and share/shifts.stet:
- Given the teams' passes, each long gap that's found is over the limit, has no pass inside it, and runs from a pass or the night's start to a pass or the night's end. Every unvisited stretch that's over the limit, at any marker, lies in one of them. Working out the passes from a walk is only tested, by hand and against a model that walks a minute at a time.
- The suggested start has the lowest score of those that were tried. Scoring them is only tested.

That each walk stays on its night's beach, meets its hours and is over by noon is checked on every write. Walks and history are private rows, and the compiler checks that only one function, and those checks, can open them.

The rest is only tested: that outsiders learn nothing of a plan, that an approval is of the plan that was shown, that allowed changes are accepted, what happens in races, lost replies and crashes, and all that the page shows.

## Finding your way
- share/ has the beach, walks and gaps as plain values, which both sides use. Start at walk.stet and coverage.stet.
- src/ is the server. state.stet has the data and its rules, and access.stet says who may do what. The page's tests are here too, since they run against the server.
- site/ is the page, which starts in site/src/app.stet.

The page uses Stet's look, data table, sortable list, dialogs, menus, tabs, toasts, tooltips and icons. Stet has no chart, so that's SVG. It doesn't use `zoomable`, which would carry the chart's axes out of view; `panes`, since the screens scroll, and stack on a phone; or `combobox`, since a marker is just a number and the nights to copy to are quicker to tick than to type.

## Putting it online
Stet's pages are experimental.

For a hosting service, run `stet release --verify --target x86_64-linux-gnu` and then `stet deploy docker`, which adds a Dockerfile and out/backup. Ship everything in out/, and give it these settings. `stet doc DEPLOY BACKUPS` has the rest.
- HOST=0.0.0.0 serves other machines, and PORT is 8080 by default. HOSTS lists the names that people call it by, separated by commas, such as notes.example.com or a router's nas.lan or nas.fritz.box. The server refuses any other, apart from an address or a local name such as localhost.
- STET_BEHIND_PROXY=https says that a proxy in front of it handles TLS. With no proxy, as on a local network, set it to `none`. Passwords and cookies then travel unencrypted.
- DATA is the folder that it saves in, which has to be on a disk that lasts. After the first start, set DATA_THERE=1, so that it won't start empty if that disk is missing. Back it up with `out/backup --from FOLDER --to NEW_FOLDER`, and never with cp.
- ADMIN_EMAIL and ADMIN_PASSWORD add a coordinator. Use an address that's yours, since its mail can reset the password. If no coordinator can sign in, a new address adds another.
- SMTP is the mail relay's HOST:PORT, and SMTP_LOGIN is user:password@HOST if it needs a login. MAIL_FROM is the sender's address, and SITE_URL is where a mail's links lead.
