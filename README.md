# Night Beach Patrols

A patrol plan for a turtle beach. Leaders plan their teams' walks, and a chart of distance against time shades every gap in which a turtle could come ashore, nest and leave unseen. It also warns of sand that nobody walks, and of a leader who has two teams out at once. A leader can preview an earlier or later start, copy a walk to other nights, and take its timetable onto the beach in red light. When a team stays with a turtle, its leader reports her, and everyone sees the gaps that she leaves. During a night, "From now" shows just what's left of it. The coordinator sets each night's hours and limit, and approves it. A night with long gaps or warnings can be approved too, after a question that repeats them. NOTES.md has the detailed rules.

A plan shows when the beach is unwatched, which is just what an egg poacher wants to know. So an account alone shows nothing, and a coordinator gives each person a role.

| Who | May |
|-|-|
| A visitor | Sign in, or create an account |
| Someone waiting to be let in | See and change their own name and password |
| A volunteer | Also see the beach, every night and its turtles, and preview another start for any walk that has none |
| A patrol leader | Also plan walks, and change, copy or remove their own, and report, correct or withdraw their own teams' turtles |
| A coordinator | Also describe the beach, open and cancel nights, set their hours and limit, approve them, remove any walk, withdraw any team's turtle, and invite people, let them in, or demote or disable anyone else |

## Starting it

    ADMIN_EMAIL=you@example.com ADMIN_PASSWORD='a long password' stet run --watch

Sign in at http://127.0.0.1:8081 with those, describe the beach and open some nights. Then invite people, or let in those who have created an account. Until mail is set up, their links and codes are printed. A coordinator can demote or disable any other. Someone who can no longer lead loses their coming walks.

To check it, run `stet prove --thorough` and `stet test --thorough --scripts`. The tests need Node 22.15 or later, Python 3, Chromium and a color font for emoji. After changing how a night is approved, run slow/blind_approvals.py too.

## What's proved, and what's tested

The proofs are about calls that don't panic. They trust Stet's store and sign-in, which says who is calling, and keeps all but coordinators from an export that takes `Staff`.

**Who sees a plan** (src/privacy.stet). It's proved that:
- Someone who hasn't been let in is refused every query about the beach or a night, and every change to a walk or a turtle, in the same words whatever is saved. Seeing and changing their own name depends on nothing else that's saved.
- Someone who has been let in gets an answer to each of those queries, unless they ask for the plan of a night that isn't open.

That covers only the exports that the file lists, and says nothing of how long a reply takes. Visitors, joining, signing in, passwords and any export that's added later are only tested, by a test that finds each route and compares its replies with and without a plan. The compiler checks that only one function sets a member's role, and that only one function and the store's own checks open a saved walk, turtle or history row.

**How a plan may change** (src/state.stet). It's proved, for every mutation, that:
- Only a leader or a coordinator changes a night or a walk in any way. They save only their own walks, and only its leader or a coordinator removes one.
- Any change to a night's walks, hours, limit or beach leaves it unapproved.
- Only a coordinator describes the beach, or opens, sets, cancels or approves a night.
- The plan of a night that has ended, by Costa Rica's time, never changes. No night is opened or set to end in the past.
- Whenever a walk is saved, or its night's hours or spacing change, it meets those hours and is over by noon. That says nothing of a walk that an earlier release left otherwise, until one of those happens.

That each walk has an open night and stays on its beach, and that a team's, a person's, the beach's or a landmark's name can be seen when it's saved, is checked at run time on every write. So is that a night's history is in its authors' names, isn't rewritten and doesn't grow past 100 rows. That allowed changes are accepted is only tested.

**Turtles** (src/state.stet, src/turtles.stet and share/turtle.stet). It's proved, for every mutation, that:
- No turtle's marker or time changes. A walk loses at most one turtle at a time, and never in a change that touches a walk or a night.
- A change that adds, corrects or withdraws a turtle changes no planned walk and no approval.
- Only a walk's leader adds or corrects its turtles, and only they or a coordinator take one away. Once the walk has gone, only a coordinator does. None changes after her night has ended.

It's also proved that:
- A report adds just that turtle, later than the walk's last one. A correction changes just the latest turtle's minutes. A withdrawal removes just the turtle that was chosen, who has to be the latest unless her walk has gone. None of these touches another walk's turtles.
- A turtle holds her team at her marker from her time, counting any earlier turtles. The route stays the same, nothing before her moves, and everything after her is later by just her minutes.
- A walk is said to miss a turtle only if it doesn't arrive at her marker at her time. If it arrives twice in that minute, which arrival she goes with is only tested.

That each turtle is on her night's beach, that her team still arrives at her marker at her time and finishes by noon, and that a night has at most 100, is checked at run time on every write. When a report is allowed, which passes are offered, that one is ticked and is the one saved, the list's order, and that allowed reports are accepted are only tested.

**Someone who leaves** (src/people.stet and walks.stet). It's proved that:
- Disabling someone, or giving them a role below patrol leader, removes all of their walks from the nights that haven't ended, and those nights' approvals. No other walk or night changes.
- No more walks go than the number that came with the call. Removing them is refused only if there are more than that, and never if the call agrees to however many.
- Enabling someone, or giving them a role that leads, changes no plan.

The compiler checks that nothing else disables or demotes anyone, or removes an account other than an unused invitation. None of that covers the walks of someone whom an earlier release disabled or demoted. The history of the removal is only tested. So are the page's two questions, that it sends the number that it showed, and that it agrees to however many only after the second.

**What's shown and approved** (src/nights.stet, calendar.stet and approvals.stet). It's proved that:
- A night's plan is sent, alone or in a week, with its saved beach, hours and limit, and with all of its walks and turtles and no others. It says that it's approved just when it is.
- Approve succeeds only if the plan that came with it has just those, and it approves no other night.
- An old approval can't be reused, and approving one night changes no other.

The compiler checks that only state.stet can build an approval, that only Approve asks it for one, and that the server never calls `Seen.of` to make up the plan that was seen. slow/blind_approvals.py adds five exports that try to get around those, and checks that each is refused. That the page sends back the plan that it showed is only tested. So are which nights a week has, and who is named as a walk's leader or a night's approver.

**The gaps** (share/walk.stet, patrols.stet, coverage.stet, sand.stet and shifts.stet). It's proved, for any walks, that:
- A team passes each marker between one stop and the next. It does so at its start, plus its earlier rests, plus the whole distance so far at its pace, to the nearest minute. It stays only at a stop, for that stop's rest. Every team's passes count, and nothing else does.
- A marker's gaps are just the stretches of the night with no pass inside, that run from a pass or the night's start to a pass or its end.
- Each gap that's over the limit is listed once, and no other is. If a turtle could stay unseen at a marker for longer than the limit, within the night's hours and going by those whole minutes, her stay is inside a listed gap.
- The sand that's called unwalked is just the sand between neighboring markers that no team crosses within the night's hours. It's given in whole runs, lowest first.
- The longest gap is a real one, and none is longer. The markers over the limit are those that have a listed gap, and the time over it is what those gaps exceed it by, added up.
- "From now" leaves out just the gaps that have ended. One that's under way keeps its real start, and adds only its time over the limit that's still to come.
- The starts that are tried are all those within two hours, in steps of five minutes, whose times could be saved. Each is scored by the time over the limit that it would leave in the whole night.
- The best start has the lowest score. Of equals, it's the smallest move, and then the earlier. Until the night has ended, it's chosen from the starts that haven't passed, and there's none only if they all have.

**The page** (site/src/plot.stet, preview.stet and warnings.stet). It's proved that:
- A chart counts every walk of its plan, each held up by its own turtles and no other team's.
- A preview or an edit counts the new walk in place of the old one, with the old one's turtles.
- A chart's gaps, figures and unwalked sand come from just the walks that it counts.
- The walks that are set beside a team's, to find its best start, are just the other teams', with their turtles.
- "From now" keeps a chart's walks, hours and limit, measures from now, and drops just the turtles whose minutes are up. Without it, the whole night is measured.

The compiler checks that only the editor and a preview's Save button can edit a saved walk.

It's only tested that each screen starts from the right plan, that a preview or an edit tries the walk that was asked for, and that "As planned" leaves out the turtles. So are which turtles a chart marks in the first place, the table's rows, when "From now" is offered, and that it changes nothing that's saved and no other page.

**What time it is isn't proved.** "From now" and the best start are right only if the page's "now" is. That it follows the server's clock, whatever the device's is set to, and catches up after a sleep, is only tested, on simulated clocks.

The rest is only tested: all that the page draws and words, which of a leader's walks overlap, which of two equally long gaps is named, the limits on sizes, team names, what the history says, keeping unsaved work, that only its leader changes a half-planned walk, and what happens in races, lost replies and crashes. test/red_light.sh reads red light's pixels in Chromium, with emoji in the names and fields. The passes, turtles' delays, gaps, figures and unwalked sand are also tested, by hand and against models that follow each team step by step, in case a claim defines them wrongly.

## Known limits
- **One fault is known.** After a night's hours change, a chosen spot on the chart that's now outside them reads "a team is here". A chosen spot on a marker that the beach has lost keeps its reading.
- **The limit applies only at the markers.** The sand between them is checked for being walked, and not for how often.
- **Passes are rounded to the nearest minute.** A gap that's less than a minute over the limit may be rounded to within it, and then isn't shaded.
- **A walk can be changed until its night ends, even once it has begun.** Unless that would move a turtle, it also moves the passes that are already past. A start that has passed can be previewed and saved too.
- **After a device wakes with no signal, its page's time may be behind by as long as it slept.** A page goes by the device's clock only until the server has told it the time, and then counts for itself. On many devices that count stops during sleep, and a page can't tell a sleep from a clock that was set. It doesn't warn of that, and puts itself right within about 20 seconds of the signal's return.
- **Reporting a turtle needs a signal.** Nothing is queued to send later, and a turtle that wasn't reported or corrected by the night's end never can be.
- **Red light can't color everything.** A reload with no signal shows the browser's own error page, since nothing is kept for use offline. A phone's own keyboard, menus and bars keep their colors, and no browser but Chromium has been tried.
- **Anyone can take another's name,** and the history then shows that name for their changes, even the earlier ones.
- **A night's history keeps only its latest 100 changes.**
- **Data from an earlier release may break today's rules.** For instance, the walks of someone whom it disabled still count as cover. NOTES.md lists these exceptions.

## Finding your way
- share/ has the beach, walks, turtles and gaps as plain values, which both sides use. Start at walk.stet, turtle.stet, patrols.stet and coverage.stet.
- src/ is the server. state.stet has the data and its rules, and access.stet says who may do what. The page's tests are here too, since they run against the server.
- site/ is the page, which starts in site/src/app.stet.

The page uses Stet's look, data table, sortable list, dialogs, menus, tabs, toasts, tooltips and icons. Stet has no chart, so that's SVG. It doesn't use `zoomable`, which would carry the chart's axes out of view; `panes`, since the screens scroll, and stack on a phone; or `combobox`, since a marker is just a number and the nights to copy to are quicker to tick than to type. A turtle's pass is chosen by radio buttons, and her numbers have plus and minus buttons, since a phone's own picker and keyboard aren't red. The turtles are a plain list and not a data table, since they have one order and sit in a narrow column.

## Putting it online
Stet's pages are experimental. A release from before turtles refuses data that has them, so take a backup before you upgrade.

For a hosting service, run `stet release --verify --target x86_64-linux-gnu` and then `stet deploy docker`, which adds a Dockerfile and out/backup. Ship everything in out/, and give it these settings. `stet doc DEPLOY BACKUPS` has the rest.
- HOST=0.0.0.0 serves other machines, and PORT is 8080 by default. HOSTS lists the names that people call it by, separated by commas, such as notes.example.com or a router's nas.lan or nas.fritz.box. The server refuses any other, apart from an address or a local name such as localhost.
- STET_BEHIND_PROXY=https says that a proxy in front of it handles TLS. With no proxy, as on a local network, set it to `none`. Passwords and cookies then travel unencrypted.
- DATA is the folder that it saves in, which has to be on a disk that lasts. After the first start, set DATA_THERE=1, so that it won't start empty if that disk is missing. Back it up with `out/backup --from FOLDER --to NEW_FOLDER`, and never with cp.
- ADMIN_EMAIL and ADMIN_PASSWORD add a coordinator. Use an address that's yours, since its mail can reset the password. If no coordinator can sign in, a new address adds another.
- SMTP is the mail relay's HOST:PORT, and SMTP_LOGIN is user:password@HOST if it needs a login. MAIL_FROM is the sender's address, and SITE_URL is where a mail's links lead.
